import /share/samples { ash, birch, dave, even_layout, kate, readings_at }
import /share/wire { Action, Gate, Paddle }

fn Interlock.hear(edit self, readings: [Reading]) {
  for chamber, reading in readings {
    poll = @poll(chamber, Clock.monotonic()) else continue
    :poll(serial) = poll.command else panic("that isn't a poll")
    expect @record(chamber, Report { serial, reading }, Clock.monotonic())
  }
}

// A running interlock that has confirmed these readings.
fn showing(readings: [Reading]) -> Interlock {
  var interlock = Interlock(even_layout(readings.size))
  for chamber in 0..readings.size { expect interlock.connect(chamber) }
  interlock.resume()
  for _ in 0..2 { interlock.hear(readings) }
  interlock
}

fn Interlock.allows(self, gate: Int, action: Action) -> Bool {
  @permits(Order { gate, action }, Clock.monotonic())
}

fn Interlock.stops(self, gate: Int) -> Bool { @stop_for(gate, Clock.monotonic()) is not none }

fn paddle(floor: Int, ceiling: Int) -> Action { :open_paddle(Cutoffs { floor, ceiling }) }

// Gates 1 and 3 have equal levels on both sides, and gates 0, 2 and 4 don't.
fn four_chambers() -> List<Reading> { readings_at([0, 3_000, 3_000, 9_000, 9_000, 12_000]) }

test "a gate opens at equal levels, and not a millimeter apart" {
  expect showing(readings_at([0, 3_000, 3_000, 6_000])).allows(1, :open_gate)
  expect not showing(readings_at([0, 3_000, 3_001, 6_000])).allows(1, :open_gate)
  expect not showing(readings_at([0, 1, 3_000, 6_000])).allows(0, :open_gate)
  expect not showing(readings_at([0, 0, 5_999, 6_000])).allows(2, :open_gate)
}

test "a gate stays shut on stale readings, a halt, or neighbors that disagree" {
  var readings = four_chambers(), interlock = showing(readings)
  expect interlock.issue(Order { gate: 1, action: :open_gate }, Clock.monotonic() + 2s) is none
  interlock.halt()
  expect not interlock.allows(1, :open_gate)

  readings[1].level = 3_500
  readings[1].below.beyond = 3_500
  expect not showing(readings).allows(1, :open_gate)
}

test "a gate stays shut once a paddle of either chamber has been ordered open" {
  var interlock = showing(four_chambers())
  order =
    each(Order { gate: 0, action: paddle(0, 0) }, Order { gate: 2, action: paddle(6_000, 6_000) })
  expect interlock.issue(order, Clock.monotonic()) is not none
  expect not interlock.allows(1, :open_gate)
}

test "a paddle keeps 50 mm of wall above the water, and 100 mm of water under a boat" {
  var readings = four_chambers()
  readings[2].boats = [kate]
  interlock = showing(readings)
  expect interlock.allows(2, paddle(5_400, 6_450))
  expect not interlock.allows(2, paddle(5_399, 6_450))
  expect not interlock.allows(2, paddle(5_400, 6_451))
}

test "a paddle keeps 100 mm of water under the deeper of two boats" {
  var readings = four_chambers()
  deep = Boat { ..birch, draft: 1_200 }
  readings[2].boats = if each(true, false) { [ash, deep] } else { [deep, ash] }
  expect showing(readings).allows(2, paddle(5_800, 6_450))
  expect not showing(readings).allows(2, paddle(5_799, 6_450))
}

test "a paddle stays shut while any gate of its chambers isn't" {
  var readings = four_chambers()
  gate = each(1, 3)
  readings[gate - 1].above.gate = :ajar
  readings[gate].below.gate = :ajar
  expect not showing(readings).allows(2, paddle(6_000, 6_000))
  expect showing(readings).allows(gate, :shut_gate)
}

test "a boat isn't let in against another, into a full chamber, or past a lost controller" {
  var readings = readings_at([0, 0, 3_000, 6_000, 9_000])
  readings[0].below.gate = :open
  readings[2].boats = [Boat { ..kate, name: "Leader" }]
  var interlock = showing(readings)
  expect interlock.allows(0, :wave(kate))
  expect not interlock.allows(0, :wave(Boat { ..kate, draft: 1_401 }))
  interlock.disconnect(2)
  expect not interlock.allows(0, :wave(kate))

  readings[2].boats = [dave]
  expect not showing(readings).allows(0, :wave(kate))
  readings[2].boats = []
  readings[0].boats = [Boat { ..kate, name: "Leader" }]
  expect not showing(readings).allows(0, :wave(kate))
}

test "a boat only joins one other, of its own heading, that it fits abreast or in line with" {
  barge = Boat { ..kate, length: 9_750, beam: 4_000 }
  cases: List<(List<Boat>, Boat, Bool)> = [
    ([ash], birch, true),
    ([ash], Boat { ..birch, beam: 1_951 }, false),
    ([barge], Boat { ..birch, length: 9_750 }, true),
    ([barge], Boat { ..birch, length: 9_751 }, false),
    ([ash], Boat { ..birch, draft: 1_401 }, false),
    ([Boat { ..ash, heading: :down }], birch, false),
    ([ash, birch], Boat { ..kate, length: 1, beam: 1 }, false),
  ]

  (inside, boat, is_allowed) = cases[each(0..cases.size)]
  expect across_open_gate([boat], inside).allows(1, :wave(boat)) == is_allowed
}

test "of two boats in a chamber, the one that came in first leaves first" {
  expect across_open_gate([ash, birch], []).allows(1, :wave(ash))
  expect not across_open_gate([ash, birch], []).allows(1, :wave(birch))
}

fn across_open_gate(lower: [Boat], upper: [Boat]) -> Interlock {
  var readings = readings_at([0, 3_000, 3_000, 6_000])
  readings[0].above.gate = :open
  readings[1].below.gate = :open
  readings[0].boats = copy lower
  readings[1].boats = copy upper
  showing(readings)
}

test "a gate is only shut after a wave once both sides were polled over 5 seconds later" {
  var readings = readings_at([0, 3_000, 3_000, 6_000])
  readings[0].boats = [kate]
  readings[0].above.gate = each(:open, :ajar)
  readings[1].below.gate = readings[0].above.gate
  var interlock = across_open_gate([kate], [])
  start = Clock.monotonic()
  expect interlock.issue(Order { gate: 1, action: :wave(kate) }, start) is not none
  interlock.hear(readings)

  waits = [each(5s, 5_001ms), each(5s, 5_001ms)]
  for chamber, reading in readings {
    some(:poll(serial)) =
      interlock.poll(chamber, start + waits[chamber])?.command else panic("no poll was sent")
    expect interlock.record(chamber, Report { serial, reading }, start + waits[chamber])
  }

  expect interlock.permits(Order { gate: 1, action: :shut_gate }, start + 5_500ms)
    == waits.all(wait => wait > 5s)
}

test "a boat that no reading shows yet keeps out one that's heading the other way" {
  var readings = readings_at([0, 0, 3_000, 9_000, 9_000])
  readings[0].below.gate = :open
  readings[2].above.gate = :open
  var interlock = showing(readings)
  expect interlock.allows(3, :wave(dave))
  expect interlock.issue(Order { gate: 0, action: :wave(kate) }, Clock.monotonic()) is not none
  expect not interlock.allows(3, :wave(dave))
}

test "work is stopped by a halt or the loss of either chamber, and not by a distant one" {
  var interlock = showing(four_chambers())
  expect interlock.issue(Order { gate: 1, action: :open_gate }, Clock.monotonic()) is not none
  interlock.disconnect(3)
  expect not interlock.stops(1)
  expect interlock.stop_for(1, Clock.monotonic() + 2s) is not none

  match each(0..3) {
    2 => interlock.halt()
    chamber => interlock.disconnect(chamber)
  }

  expect interlock.stops(1)
}

test "a paddle that overruns its cutoffs is stopped" {
  var interlock = showing(four_chambers())
  order = Order { gate: 2, action: paddle(6_000, 6_000) }
  expect interlock.issue(order, Clock.monotonic()) is not none
  (lower, upper, is_overrun) =
    each((5_000, 7_000, false), (6_451, 7_000, true), (4_000, 4_599, true))
  var readings = readings_at([0, 3_000, lower, upper, 9_000, 12_000])
  readings[1].above.paddle = :open
  readings[2].below.paddle = :open
  interlock.hear(readings)
  expect interlock.stops(2) == is_overrun
}

test "losing a distant controller doesn't let a boat in against one that no reading shows yet" {
  var readings = readings_at([0, 0, 3_000, 6_000, 12_000, 12_000])
  readings[0].below.gate = :open
  readings[3].above.gate = :open
  var interlock = showing(readings)
  (first, second) = each(((0, kate), (4, dave)), ((4, dave), (0, kate)))
  expect interlock.issue(Order { gate: first.0, action: :wave(first.1) }, Clock.monotonic())
    is not none
  interlock.disconnect(1)
  expect interlock.connect(1)
  interlock.hear(readings)
  expect not interlock.allows(second.0, :wave(second.1))
}

test "nothing is ordered at a gate that its two controllers see differently" {
  var readings = four_chambers()
  readings[0].above.gate = :open
  readings[1].below.gate = :open
  expect showing(readings).allows(1, :shut_gate)

  match each(0..4) {
    0 => readings[0].above.gate = :ajar
    1 => readings[1].below.gate = :ajar
    2 => readings[0].above.beyond += 1
    else => readings[1].below.beyond += 1
  }

  expect not showing(readings).allows(1, :shut_gate)
}

test "a paddle that overruns its floor is stopped before the boat above it grounds" {
  var readings = four_chambers()
  readings[2].boats = [kate]
  var interlock = showing(readings)
  order = Order { gate: 2, action: paddle(6_000, 6_000) }
  expect interlock.issue(order, Clock.monotonic()) is not none
  readings[2].level = each(5_400, 5_399)
  readings[2].below.paddle = :open
  interlock.hear(readings)
  expect interlock.stops(2) == (readings[2].level == 5_399)
}

test "an order for a gate doesn't excuse its paddle's moving, or the other way around" {
  (action, gate, paddle_state, is_stopped) = each(
    (Action.open_gate, Gate.swinging, Paddle.shut, false),
    (Action.open_gate, Gate.swinging, Paddle.open, true),
    (Action.open_gate, Gate.open, Paddle.open, true),
    (Action.open_gate, Gate.crossing, Paddle.shut, true),
    (paddle(6_000, 6_000), Gate.shut, Paddle.open, false),
    (paddle(6_000, 6_000), Gate.swinging, Paddle.open, true),
    (paddle(6_000, 6_000), Gate.swinging, Paddle.shut, true),
    (paddle(6_000, 6_000), Gate.ajar, Paddle.open, true),
  )

  at = if action is :open_gate { 1 } else { 2 }
  var readings = four_chambers(), interlock = showing(readings)
  expect interlock.issue(Order { gate: at, action }, Clock.monotonic()) is not none
  readings[at - 1].above = End { ..readings[at - 1].above, gate, paddle: paddle_state }
  readings[at].below = End { ..readings[at].below, gate, paddle: paddle_state }
  interlock.hear(readings)
  expect interlock.stops(at) == is_stopped
}

test "work is stopped when something moves by itself at the other end of either chamber" {
  (order, far_gate, far_paddle) = each(
    (Order { gate: 2, action: paddle(6_000, 6_000) }, Gate.swinging, Paddle.shut),
    (Order { gate: 2, action: paddle(6_000, 6_000) }, Gate.ajar, Paddle.shut),
    (Order { gate: 1, action: :open_gate }, Gate.shut, Paddle.open),
  )

  var readings = four_chambers(), interlock = showing(readings)
  expect interlock.issue(order, Clock.monotonic()) is not none
  edit lower = readings[order.gate - 1].above
  if order.action is :open_gate { lower.gate = :swinging } else { lower.paddle = :open }
  readings[order.gate].below = End { ..lower, beyond: readings[order.gate - 1].level }
  interlock.hear(readings)
  expect not interlock.stops(order.gate)

  edit far = if each(true, false) {
    readings[order.gate - 1].below
  } else {
    readings[order.gate].above
  }

  far = End { ..far, gate: far_gate, paddle: far_paddle }
  interlock.hear(readings)
  expect interlock.stops(order.gate)
}
