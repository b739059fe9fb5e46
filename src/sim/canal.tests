import /share/layout { Dimensions }
import /share/samples { ash, birch, dave, even_layout, kate, layout_of, usual }
import /share/wire { Action }

const uncut: Action = :open_paddle(Cutoffs { floor: -99_000, ceiling: 99_000 })

// Carries out each order, and gives it time to finish.
fn Canal.work(edit self, orders: [(Int, Action)]) {
  for (gate, action) in orders {
    @carry_out(Order { gate, action })
    @advance(1h)
  }
}

fn Canal.gauges(self) -> List<Int> { @levels.map(level => Int(gauge(level))) }

test "two chambers meet at the level that their areas give, and the paddle drops" {
  var canal = Canal(layout_of([Dimensions { ..usual, length_mm: 40_000 }, usual]))
  canal.work([(2, uncut), (1, uncut)])
  expect canal.gauges() == [2_000, 2_000]
  expect canal.sense(0).above.paddle is :shut
}

test "a paddle drops at its floor or its ceiling, whichever comes first" {
  (floor, ceiling, levels) = each((5_000, 3_000, [1_000, 5_000]), (3_000, 400, [400, 5_600]))
  var canal = Canal(even_layout(2))
  canal.work([(2, uncut), (1, :open_paddle(Cutoffs { floor, ceiling }))])
  expect canal.gauges() == levels
}

test "a chamber fills in about two minutes, quickly at first" {
  var canal = Canal(even_layout(1))
  canal.carry_out(Order { gate: 1, action: uncut })
  canal.advance(65s)
  expect canal.gauges() == [2_246]
  for _ in 0..66 { canal.advance(1s) }
  expect canal.gauges() == [3_000]
  expect canal.sense(0).above.paddle is :shut
}

test "a stop holds the water and the gate, and lets a boat finish its move" {
  var canal = Canal(even_layout(3))
  canal.work([(0, :open_gate)])
  canal.carry_out(Order { gate: 0, action: :wave(kate) })
  canal.carry_out(Order { gate: 3, action: uncut })
  canal.advance(10s)
  levels = canal.gauges()
  for chamber in 0..3 { canal.stop(chamber) }
  canal.advance(1h)
  expect canal.gauges() == levels
  expect canal.sense(0).boats == [kate]

  canal.carry_out(Order { gate: 0, action: :shut_gate })
  canal.advance(10s)
  canal.stop(0)
  canal.advance(1h)
  expect canal.sense(0).below.gate is :ajar
  expect canal.mishap is none
}

test "each kind of mishap is noticed" {
  entry: List<(Int, Action)> = [(0, :open_gate), (0, :wave(kate))]
  cases: List<(List<(Int, Action)>, Mishap)> = [
    ([(1, :open_gate)], :gate_forced(1)),
    ([(0, :open_gate), (1, uncut)], :gate_and_paddle_open(0)),
    ([(2, uncut), (1, uncut), (2, uncut), (1, uncut)], :flooded(0)),
    (entry + [(0, :shut_gate), (2, uncut), (2, :open_gate), (2, :wave(dave))], :opposed_boats),
    ([(0, :open_gate), (0, :wave(Boat { ..kate, draft: 1_500 }))], :grounded(0)),
    ([(0, :wave(kate))], :boat_hit_gate(0)),
    ([(0, :open_gate), (0, :wave(dave))], :no_such_boat(0)),
    (entry + [(0, :wave(kate))], :collision(0)),
  ]

  (orders, mishap) = cases[each(0..cases.size)]
  var canal = Canal(even_layout(2))
  canal.work(orders)
  expect canal.mishap == mishap
}

test "shutting a gate on a boat is noticed" {
  var canal = Canal(even_layout(1))
  canal.work([(0, :open_gate)])
  for action in [Action.wave(kate), :shut_gate] { canal.carry_out(Order { gate: 0, action }) }
  expect canal.mishap == :boat_hit_gate(0)
}

test "a paddle whose cutoff has already been passed lets no water through" {
  (floor, ceiling) = each((6_001, 3_000), (3_000, -1))
  var canal = Canal(even_layout(2))
  canal.work([(2, uncut), (1, :open_paddle(Cutoffs { floor, ceiling }))])
  expect canal.gauges() == [0, 6_000]
  expect canal.sense(0).above.paddle is :shut
}

test "a gate is forced by 2 mm of water, and not by 1" {
  head = each(1, 2)
  var canal = Canal(even_layout(1))
  canal.work([(1, :open_paddle(Cutoffs { floor: 3_000, ceiling: head })), (0, :open_gate)])
  expect canal.mishap == if head == 2 { :gate_forced(0) } else { none }
}

test "a chamber floods when the water reaches the top of its wall" {
  ceiling = each(3_499, 3_500)
  var canal = Canal(even_layout(2))
  for _ in 0..2 {
    canal.work([(2, uncut), (1, :open_paddle(Cutoffs { floor: 0, ceiling }))])
  }

  expect canal.mishap == if ceiling == 3_500 { :flooded(0) } else { none }
}

test "boats are opposed from when they start through the gates, before either is in a chamber" {
  var canal = Canal(even_layout(2))
  canal.work([(2, uncut), (2, :open_gate), (0, :open_gate)])
  canal.carry_out(Order { gate: 0, action: :wave(kate) })
  expect canal.mishap is none
  canal.carry_out(Order { gate: 2, action: :wave(dave) })
  expect canal.mishap == :opposed_boats
}

test "an absent boat ignores being waved in, but goes on once it's inside" {
  var canal = Canal(even_layout(1))
  canal.set_absent("Kate", true)
  canal.work([(0, :open_gate), (0, :wave(kate))])
  expect canal.boats[0].is_empty()

  canal.set_absent("Kate", false)
  canal.set_absent("Dave", true)
  canal.work([(0, :wave(kate))])
  expect canal.boats[0] == [kate]

  canal.set_absent("Kate", true)
  canal.work([(0, :shut_gate), (1, uncut), (1, :open_gate), (1, :wave(kate))])
  expect canal.boats[0].is_empty() and canal.mishap is none
}

test "two boats are carried in the order that they came in, and leave one at a time" {
  var canal = Canal(even_layout(1))
  canal.work([(0, :open_gate), (0, :wave(birch)), (0, :wave(ash))])
  expect canal.sense(0).boats == [birch, ash]
  canal.work([(0, :shut_gate), (1, uncut), (1, :open_gate), (1, :wave(birch))])
  expect canal.sense(0).boats == [ash] and canal.mishap is none
}

test "a third boat, two that don't fit their chamber, or either one grounding is a mishap" {
  barge = Boat { ..kate, length: 9_750, beam: 4_000 }
  cases: List<(List<Boat>, Mishap?)> = [
    ([ash, birch], none),
    ([ash, ash], :collision(0)),
    ([ash, Boat { ..birch, beam: 1_951 }], :collision(0)),
    ([barge, Boat { ..birch, length: 9_750 }], none),
    ([barge, Boat { ..birch, length: 9_751 }], :collision(0)),
    ([ash, birch, Boat { ..kate, length: 1, beam: 1 }], :collision(0)),
    ([ash, Boat { ..birch, draft: 1_500 }], :grounded(0)),
    ([Boat { ..ash, draft: 1_500 }, birch], :grounded(0)),
  ]

  (boats, mishap) = cases[each(0..cases.size)]
  var canal = Canal(layout_of([usual, Dimensions { ..usual, length_mm: 18_000, width_mm: 3_000 }]))
  canal.work([(0, :open_gate)])
  for boat in boats { canal.work([(0, :wave(boat))]) }
  expect canal.mishap == mishap
}
