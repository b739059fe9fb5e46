// Two boats that share the chambers as a pair.
import server/scenarios { wait }
import /share/layout { Dimensions, Hull }
import /share/samples { ash, birch, even_layout, layout_of, usual }
import /share/wire { Action, Boat, Cutoffs, Heading, Order }
import ../harness/draws { Lengths, Pick, Step }
import ../harness/rig { Rig, narrowboat }
import ../harness/scene { down, expect_reply, keeper, lines_of, status, up, waved_in, with_queue }
import ../sim/canal { Canal }

const narrow = Hull { length: 15_000, beam: 1_950, draft: 800 }

// Ash and Birch are waiting, and may share.
fn two_waiting(size: Size = 3, heading: Heading = :up) -> Rig {
  var rig = Rig(even_layout(size))
  for name in ["Ash", "Birch"] { rig.control.request(name, heading, narrow) }
  rig
}

// Runs a tick, and checks that no gate has parted a pair. `pairs` has all that have ever shared.
fn Rig.tick_with_pairs(edit self, edit pairs: List<(Boat, Boat)>) {
  @tick()
  for chamber, inside in @canal.boats {
    if inside is [first, partner] { pairs.push_unique((first, partner)) }
    if inside is [boat] and pairs.any(pair => pair.1 == boat) {
      reading = @canal.sense(chamber)
      ahead = if boat.heading is :up { reading.above } else { reading.below }
      expect ahead.gate is :open | :crossing
    }
  }
}

fn number_of(name: Str) -> Int { name.to_int() else panic("names are numbers") }

// The boats in the order that they were first waved. It checks that none got in before the first
// promoted boat, unless it had asked earlier and been passed three times.
fn Rig.waved_in(self) -> List<Int> {
  var waved = List<Int>(), promoted = List<Int>()
  for event in @events {
    [kind, name, ..] = event.words().list() else continue
    if kind == "promoted" { promoted.push_unique(number_of(name)) }
    if kind != "proceed" or waved.has(number_of(name)) { continue }
    number = number_of(name)
    if promoted.first() is some(next) and next != number {
      expect number < next and waved.count(other => other > number) == 3
    }

    promoted.retain(other => other != number)
    waved.push(number)
  }

  waved
}

test "a boat goes on by itself if a lost or silent controller keeps its partner out" {
  var rig = two_waiting()
  rig.run_until_event("proceed Ash")
  if each(true, false) {
    rig.cut(2)
  } else {
    rig.stall(2, :reports)
    rig.control.halt(rig.now)
    rig.run_for(2s)
    rig.control.resume()
  }

  rig.run_until_event("ordered shut-gate 0")
  rig.repair()
  rig.run_until_empty()
  expect rig.events_of("sharing").is_empty() and rig.events_of("done") == ["Ash", "Birch"]
}

test "a partner that has been waved in is waited for, whichever controller is lost" {
  var rig = two_waiting()
  rig.canal.set_absent("Birch", true)
  rig.run_until_event("sharing")
  rig.cut(each(0..3))
  rig.run_for(1m)
  expect rig.events_of("ordered shut-gate").is_empty()

  rig.canal.set_absent("Birch", false)
  rig.repair()
  rig.run_until_empty()
  expect rig.events_of("sharing") == ["Ash Birch"]
  expect rig.events_of("ordered open-gate") == ["0", "1", "2", "3"]
}

test "a boat that asks in a halt becomes a partner, unless the entrance has begun to shut" {
  is_shutting = each(false, true)
  var rig = Rig(even_layout(2))
  rig.control.request("Ash", :up, narrow)
  rig.run_until_event(if is_shutting { "ordered shut-gate 0" } else { "proceed Ash" })
  rig.control.halt(rig.now)
  rig.run_for(5s)
  rig.control.request("Birch", :up, narrow)
  rig.control.resume()
  rig.run_until_empty()
  expect rig.events_of("sharing").is_empty() == is_shutting
}

test "a partner whose strike lapses goes through with the first boat" {
  size = each(1, 3)
  var rig = two_waiting(size, each(Heading.all))
  is_unseen = each(false, true)
  rig.canal.set_absent("Birch", is_unseen)
  rig.run_until_event("sharing")
  rig.control.strike("Birch")
  if is_unseen { rig.come_late() }
  rig.repair()
  rig.run_until_empty()
  expect rig.events_of("done") == ["Ash", "Birch"]
  expect rig.events_of("ordered open-gate").size == size + 1
}

test "if either boat of a pair vanishes, only that one is lost" {
  (gone, left) = each((ash, birch), (birch, ash))
  var rig = Rig(even_layout(each(1, 2)))
  rig.put_inside([ash, birch])
  rig.run_until_event("arrived Birch")
  for chamber in 0..rig.lines.size { rig.cut(chamber) }
  rig.canal = Canal(rig.control.staircase())
  rig.put_inside([left])
  rig.repair()
  rig.run_until_event("halted")
  rig.control.resume()
  rig.run_until_empty()
  expect rig.events_of("lost") == [gone.name] and rig.events_of("done") == [left.name]
}

test "a gate that's opened by hand between two boats doesn't make them a pair" {
  var rig = Rig(even_layout(3))
  (is_ash_alone, is_birch_alone) = (each(false, true), each(false, true))
  rig.control.request("Ash", :up, narrow, is_ash_alone)
  rig.run_until_event("arrived Ash chamber 1")
  rig.control.request("Birch", :up, narrow, is_birch_alone)

  // Ash is held where she is, by an order that keeps being lost, until Birch is in behind her.
  while not rig.events.has("arrived Birch chamber 0") {
    rig.tick_server()
    rig.drop_orders(2)
    rig.tick_canal()
  }

  for chamber in 0..3 { rig.cut(chamber) }
  level = Action.open_paddle(Cutoffs { floor: 3_000, ceiling: 9_000 })
  for (gate, action) in [
    (0, Action.shut_gate),
    (3, level),
    (2, level),
    (1, level),
    (1, Action.open_gate),
  ] {
    rig.canal.carry_out(Order { gate, action })
    rig.canal.advance(1h)
  }

  rig.repair()
  rig.run_until_event("proceed Birch gate 1")
  expect rig.canal.boats[1].is_empty()
}

// Narrowboats share abreast, and tugs in line. A barge never can, and a loner won't.
table Kind   | length: Int | beam: Int {
  narrowboat | 15_000      | 1_950
  tug        | 7_250       | 4_000
  barge      | 15_000      | 4_000
  loner      | 7_250       | 1_950
}

type Spell = Int where 0 <= it <= 40
type Fleet = List<(Kind, Heading)> where it.size <= 7
type Act = absent(Pick) | strike | promote(Pick) | restart

// After each step, the staircase runs for a while, is repaired, and runs again.
type Story = List<(Step<Act>, Spell, Spell)> where it.size <= 15

test "whatever fails, only boats that may share do, they stay together, and turns are fair" (
  lengths: Lengths,
  heading: Heading,
  others: Fleet,
  story: Story,
) {
  set_time_limit(120s)
  var rig = Rig(layout_of(lengths.map(n => Dimensions { ..usual, length_mm: 15_000 + 600 * n })))
  fleet = List.filled(3, (Kind.narrowboat, heading)) + others
  for number, (kind, way) in fleet {
    hull = Hull { length: kind.length, beam: kind.beam, draft: 1_380 - number % 3 * 400 }
    rig.control.request("{number}", way, hull, kind is :loner)
  }

  var pairs = List<(Boat, Boat)>()
  for (step, broken, repaired) in story {
    match step {
      :fault(fault) => rig.suffer(fault)
      :act(:absent(pick)) => rig.canal.set_absent("{pick}", true)
      :act(:strike) => rig.strike_entering()
      :act(:promote(pick)) => rig.control.promote("{pick % fleet.size}") catch _ {}
      :act(:restart) => rig.restart_server()
    }

    for _ in 0..broken { rig.tick_with_pairs(edit pairs) }
    rig.repair()
    for _ in 0..repaired { rig.tick_with_pairs(edit pairs) }
  }

  for number in 0..fleet.size { rig.canal.set_absent("{number}", false) }
  deadline = rig.now + 1h
  while not rig.is_empty() {
    expect rig.now < deadline
    rig.tick_with_pairs(edit pairs)
  }

  expect rig.events_of("lost").is_empty()
  if not story.any(part => part.0 is :act(:restart)) {
    ended = (rig.events_of("done") + rig.events_of("canceled")).map(name => number_of(name))
    expect ended.sorted() == List.filled_by(fleet.size, number => number)
  }

  announced = rig.events_of("sharing")
  for (first, partner) in pairs {
    expect announced.count(line => line == "{first.name} {partner.name}") == 1
    asked = fleet[number_of(first.name)]
    expect asked == fleet[number_of(partner.name)] and asked.0 is :narrowboat | :tug
  }

  waved = rig.waved_in()
  for place, number in waved {
    passers = waved[..place].filter(other => other > number)
    expect passers.size <= 3
    for other in passers {
      expect fleet[other].1 != fleet[number].1
        or announced.any(line => line.ends_with(" {other}"))
        or rig.events.has("promoted {other}")
    }
  }
}

test "two boats go through as a pair, and each gate is opened once" with scenarios {
  with_queue(["Ash {up}", "Birch {up}"], _ => {
    var events = keeper("resume\n", "arrived Birch chamber 1\n")
    events += status()
    expect lines_of(events, "chamber 1")[0].ends_with(" boat=Ash,up boat=Birch,up")
    events += keeper("", "done Birch\n")
    expect events.contains("ordered wave 0 Birch up 17000 2100 800\n")
    expect lines_of(events, "ordered open-gate") == ["0", "1", "2", "3"]

    passage = events.lines().filter(line => {
      line.cut(' ').0 is not "ordered" | "status" | "chamber" | "end"
    })

    expect passage.join("\n") == """
      resumed
      proceed Ash gate 0
      arrived Ash chamber 0
      sharing Ash Birch
      proceed Birch gate 0
      arrived Birch chamber 0
      proceed Ash gate 1
      arrived Ash chamber 1
      proceed Birch gate 1
      arrived Birch chamber 1
      proceed Ash gate 2
      arrived Ash chamber 2
      proceed Birch gate 2
      arrived Birch chamber 2
      proceed Ash gate 3
      done Ash
      proceed Birch gate 3
      done Birch
      """

    for name in ["Ash", "Birch"] {
      told = expect_reply(name, "", "done")
      expect told.lines() == passage.filter(line => line == "resumed" or line.contains(name))
    }
  })
}

test "six boats go as three pairs, and no other boater hears of a pair" with scenarios {
  hull = each(up, down)
  with_queue(List.filled_by(6, number => "B{number} {hull}"), _ => {
    expect lines_of(keeper("resume\n", "done B5"), "sharing") == ["B0 B1", "B2 B3", "B4 B5"]
    expect lines_of(expect_reply("B2", "", "done"), "sharing") == ["B2 B3"]
  })
}

test "boats share if they fit abreast or in line, to the millimeter" with scenarios {
  (first, second, pairs) = each(
    ("17000 2150", "17000 2150", 1),
    ("17000 2150", "17000 2151", 0),
    ("9250 4000", "9250 4000", 1),
    ("9250 4000", "9251 4000", 0),
  )

  with_queue(["Ash up {first} 800", "Birch up {second} 800"], _ => {
    events = keeper("resume\n", "done Birch\n")
    expect lines_of(events, "sharing").size == pairs
    expect lines_of(events, "done") == ["Ash", "Birch"]
  })
}

test "a partner passes a boat that doesn't fit, and one that goes alone" with scenarios {
  with_queue(["Ash {up}", "Barge up 18000 4000 800", "Skiff {up} alone", "Birch {up}"], _ => {
    expect lines_of(status(), "waiting") == ["Ash up", "Barge up", "Skiff up alone", "Birch up"]
    events = keeper("resume\n", "done Skiff\n")
    expect waved_in(events) == "Ash Birch Barge Skiff"
    expect lines_of(events, "sharing") == ["Ash Birch"]
  })
}

test "a partner is never the fourth to pass a boat" with scenarios {
  others = ["Birch", "Cedar", "Dove", "Elm"].map(name => "{name} {up}")
  with_queue(["Ash {up} alone", "Heron {down}"] + others, _ => {
    events = keeper("resume\n", "done Elm\n")
    expect waved_in(events) == "Ash Birch Cedar Dove Heron Elm"
    expect lines_of(events, "sharing") == ["Birch Cedar"]
  })
}

test "a boat waits for its partner until that's struck off, and gets no other" with scenarios {
  with_queue(["Ash {up}", "Ghost {up}", "Wren {up}"], _ => {
    var before = keeper("resume\n", "sharing Ash Ghost\n")
    wait(12s)
    before += status()
    expect lines_of(before, "sharing") == ["Ash Ghost"] and not before.contains("shut-gate")
    expect lines_of(before, "chamber 0")[0].contains("gates=open,shut")
    expect before.ends_with("entering Ghost up\nwaiting Wren up\nend\n")

    events = keeper("strike Ghost\n", "done Wren\n")
    expect events.starts_with("striking Ghost\nordered shut-gate 0\ncanceled Ghost\n")
    expect lines_of(events, "done") == ["Ash", "Wren"] and not events.contains("sharing")
  })
}

test "neither boat of a pair is grounded, and an opposing boat waits for both" with scenarios {
  (first, second) = each((600, 1_280), (1_280, 600))
  with_queue(["Ash down 17000 2100 {first}", "Birch down 17000 2100 {second}", "Heron {up}"], _ => {
    events = keeper("resume\n", "proceed Heron")
    expect lines_of(events, "sharing") == ["Ash Birch"]
    expect events.cut_text("proceed Heron").0.contains("done Birch\n")
    for chamber, bed in [-1_500, 1_600, 4_100] {
      since = events.cut_text("arrived Ash chamber {chamber}").1 else panic("Ash never came")
      orders =
        lines_of(since.cut_text("proceed Birch gate {chamber}").0, "ordered open-paddle {chamber}")
      expect not orders.is_empty()
      for cutoffs in orders {
        expect cutoffs.cut(' ').0.to_int() is some(floor) and floor >= bed + 1_380
      }
    }
  })
}
