import server/scenarios { wait }
import /share/layout { Dimensions, Level }
import /share/samples { even_layout, kate, layout_of, readings_at, usual }
import /share/wire { Boats, Order }
import ./harness/draws { Lengths, Pick, Step, Ticks }
import ./harness/rig { Rig, mid_transfer }
import ./sim/canal { Canal }

test "a boat is guided through each chamber in turn, and the gates are left shut" {
  var rig = Rig(even_layout(2))
  rig.request("Dave", :down)
  rig.run_until_empty()
  expect rig.events.filter(event => event.contains("Dave") and not event.starts_with("ordered"))
    == [
      "queued Dave down 1",
      "proceed Dave gate 2",
      "arrived Dave chamber 1",
      "proceed Dave gate 1",
      "arrived Dave chamber 0",
      "proceed Dave gate 0",
      "done Dave",
    ]

  rig.run_for(2s)
  expect rig.canal.sense(0).below.gate is :shut
}

test "boats of one heading share the staircase, and then the other side has its turn" {
  var rig = Rig(even_layout(5))
  rig.request("U1", :up)
  rig.request("D1", :down)
  for number in 2..=5 { rig.request("U{number}", :up) }
  rig.run_until(now => now.canal.boats.count(inside => not inside.is_empty()) == 2)
  rig.run_until_empty()
  expect rig.events_of("done") == ["U1", "U2", "U3", "U4", "D1", "U5"]
}

test "a boat that doesn't fit, or whose name is taken, is refused" {
  var rig = Rig(even_layout(2))
  fits = Hull { length: 20_000, beam: 4_000, draft: 1_380 }
  expect rig.control.request("Kate", :up, Hull { ..fits, length: 20_001 }) fails :too_long
  expect rig.control.request("Kate", :up, Hull { ..fits, beam: 4_001 }) fails :too_wide
  expect rig.control.request("Kate", :up, Hull { ..fits, draft: 1_381 }) fails :too_deep
  rig.control.request("Kate", :up, fits)
  expect rig.control.request("Kate", :down, fits) fails :name_in_use
  rig.run_until_event("proceed Kate")
  expect rig.control.request("Kate", :down, fits) fails :name_in_use
}

test "a boat may cancel until it's waved in" {
  var rig = Rig(even_layout(2))
  for name in ["Kate", "Lena"] { rig.request(name, :up) }
  rig.run_until_event("proceed Kate")
  expect not rig.control.cancel("Kate")
  expect rig.control.cancel("Lena")
  rig.run_until_empty()
  expect rig.events_of("done") == ["Kate"]
}

fn Rig.gauges(self) -> List<Text> {
  List.filled_by(
    @lines.size,
    chamber => Report { serial: 0, reading: @canal.sense(chamber) }.line(),
  )
}

test "a transfer stops when either of its controllers is lost, and is finished when it's back" {
  var rig = mid_transfer()
  rig.cut(each(0, 1))
  rig.tick()
  stopped = rig.gauges()
  expect rig.canal.sense(0).level < 3_000
  rig.run_for(1m)
  expect rig.gauges() == stopped

  rig.repair()
  rig.run_until_empty()
  expect rig.events_of("done") == ["Kate"]
}

test "a boat far from a lost controller carries on, but no new one is let in" {
  var rig = Rig(even_layout(4))
  rig.request("Dave", :down)
  rig.run_until_event("arrived Dave chamber 2")
  rig.run_for(2s)
  rig.cut(3)
  rig.request("Eric", :down)
  rig.run_until_event("done Dave")
  rig.run_for(1m)
  expect rig.control.turns.has("Eric")
}

test "an order that's held up on the network isn't carried out when it arrives" {
  var rig = Rig(even_layout(1))
  rig.run_for(1s)
  rig.stall(0, :commands)
  rig.request("Kate", :up)
  rig.run_for(5s)
  expect rig.events_of("ordered") == ["open-gate 0"]

  rig.abandon(0)
  rig.drop_stops(0)
  rig.stall(0, :nothing)
  rig.run_for(5s)
  expect rig.canal.sense(0).below.gate is :shut

  rig.repair()
  rig.run_until_event("done Kate")
}

test "a halt holds the water where it is until the lockkeeper resumes" {
  var rig = mid_transfer()
  level = rig.canal.sense(0).level
  rig.control.halt(rig.now)
  rig.run_for(1m)
  expect rig.canal.sense(0).level == level

  rig.control.resume()
  rig.run_until_event("done Kate")
}

test "a boat that vanishes is reported lost, and the staircase halts" {
  var rig = Rig(even_layout(each(1, 2)))
  rig.request("Kate", :up)
  rig.run_until_event("arrived Kate chamber 0")
  for chamber in 0..rig.lines.size { rig.cut(chamber) }
  rig.canal = Canal(rig.control.staircase())
  rig.repair()
  rig.run_until_event("lost Kate")
  expect rig.control.interlock.is_halted
}

type Act = request(Heading) | absent(Pick) | present(Pick) | connect(Pick) | restart | repair
type Story = List<(Step<Act>, Ticks)> where it.size <= 25

test "whatever fails, there's no mishap, and every boat gets through once it's repaired" (
  lengths: Lengths,
  story: Story,
) {
  size = lengths.size
  var rig = Rig(layout_of(lengths.map(n => Dimensions { ..usual, length_mm: 15_000 + 2_000 * n })))
  var names: List<Name> = ["First"], expected: List<Text> = ["First"]
  rig.request("First", :up)
  for at, (step, ticks) in story {
    match step {
      :fault(fault) => rig.suffer(fault)
      :act(:request(heading)) => {
        rig.request("Boat{at}", heading)
        names.push("Boat{at}")
        expected.push("Boat{at}")
      }
      :act(:absent(pick)) => rig.canal.set_absent(names[pick % names.size], true)
      :act(:present(pick)) => rig.canal.set_absent(names[pick % names.size], false)
      :act(:connect(pick)) => rig.connect(pick % size)
      :act(:restart) => {
        rig.restart_server()

        // The queue isn't saved. The boats inside are checked by `run_until_empty`.
        expected.clear()
      }
      :act(:repair) => rig.repair()
    }

    rig.run_for(tick_interval * ticks)
    rig.expect_full_status()
  }

  for name in names { rig.canal.set_absent(name, false) }
  rig.repair()
  rig.run_until_empty()
  expect rig.events_of("lost").is_empty()
  for name in expected {
    expect rig.events_of("done").count(done => done == name) == 1
  }
}

type Mischance = strike_entering | strike(Pick) | come_late | repair
type Fleet = List<(Heading, Bool)> where 2 <= it.size <= 5
type Mischances = List<(Step<Mischance>, Ticks)> where it.size <= 25

test "whatever fails around a strike, no boat that comes is forgotten, and the others get through" (
  size_pick: Pick,
  fleet: Fleet,
  story: Mischances,
) {
  size = size_pick % 4 + 1
  var rig = Rig(even_layout(size)), struck = Set<Text>(), absent = Set<Text>()
  for number, (heading, is_absent) in fleet {
    rig.request("{number}", heading)
    rig.canal.set_absent("{number}", is_absent)
    if is_absent { absent.add("{number}") }
  }

  rig.run_until_event("proceed")
  for (step, ticks) in story {
    match step {
      :fault(fault) => rig.suffer(fault)
      :act(:strike_entering) => if rig.strike_entering() is some(name) { struck.add(name) }
      :act(:strike(pick)) => {
        name: Name = "{pick % fleet.size}"
        struck.add(name)
        rig.control.strike(name) catch _ {}
      }
      :act(:come_late) => rig.come_late()
      :act(:repair) => rig.repair()
    }

    rig.run_for(tick_interval * ticks)
    rig.expect_full_status()
  }

  // The lockkeeper then strikes each absent boat that's still to come, once.
  rig.repair()
  deadline = rig.now + 1h
  while not rig.control.turns.waiting.is_empty() or not rig.control.passages.is_empty() {
    expect rig.now < deadline
    if rig.control.entering() is some(passage)
        and not passage.is_struck
        and absent.has(passage.boat.name) {
      struck.add(passage.boat.name)
      rig.control.strike(passage.boat.name)
    }

    rig.tick()
  }

  rig.run_for(10s)
  (done, canceled) = (rig.events_of("done"), rig.events_of("canceled"))
  expect (done + canceled).sorted() == List.filled_by(fleet.size, number => "{number}")
  expect struck.has_all(Set.of(canceled)) and rig.canal.boats.all(inside => inside.is_empty())
  expect rig.events_of("lost").is_empty()
}

// Runs until Kate, who stays away, has been waved in. Dave is waiting to go the other way.
fn without_kate(heading: Heading) -> Rig {
  var rig = Rig(even_layout(each(1, 3)))
  rig.canal.set_absent("Kate", true)
  rig.request("Kate", heading)
  rig.request("Dave", if heading is :up { :down } else { :up })
  rig.run_until_event("proceed Kate")
  rig
}

test "a boat that doesn't come is never struck off by the server itself" {
  var rig = without_kate(:up)
  rig.run_for(1h)
  expect rig.control.entering()?.boat.name == "Kate" and rig.control.turns.has("Dave")
}

test "a struck boat that slips in unseen is guided through, before any opposing boat" {
  var rig = without_kate(each(Heading.all))
  rig.run_for(tick_interval * each(0..5))
  rig.control.strike("Kate")
  rig.come_late()
  rig.run_for(each(0s, 1m))
  rig.repair()
  rig.run_until_empty()
  expect rig.events_of("done") == ["Kate", "Dave"] and rig.events_of("canceled").is_empty()
}

test "a struck boat whose wave was held up on the network is guided through if it comes" {
  var rig = Rig(even_layout(2))
  rig.request("Kate", :up)
  rig.request("Dave", :down)
  while rig.control.entering() is none {
    rig.tick_canal()
    rig.tick_server()
  }

  rig.stall(0, :commands)
  rig.control.strike("Kate")
  delay = each(0ms, 500ms, 2s)
  rig.run_for(delay)
  rig.repair()
  rig.run_until_empty()
  expect rig.events_of("done") + rig.events_of("canceled")
    == if delay < 1s { ["Kate", "Dave"] } else { ["Dave", "Kate"] }
}

test "a strike stays pending wherever a halt catches the gate, even if it's shut" {
  var rig = without_kate(each(Heading.all))
  rig.control.strike("Kate")
  rig.run_until_event("ordered shut-gate")
  rig.run_for(tick_interval * each(0..=5))
  rig.control.halt(rig.now)
  rig.run_for(1m)
  expect rig.events_of("canceled").is_empty()
  rig.control.resume()
  rig.run_until_empty()
  expect rig.events_of("canceled") == ["Kate"] and rig.events_of("done") == ["Dave"]
}

test "a boat inside carries on while a strike is pending behind it" {
  var rig = Rig(even_layout(4))
  rig.canal.set_absent("Eric", true)
  for name in ["Dave", "Eric"] { rig.request(name, :down) }
  rig.run_until_event("proceed Eric")
  rig.cut(3)
  rig.control.strike("Eric")
  rig.run_until_event("done Dave")
  expect rig.events_of("canceled").is_empty()
  rig.repair()
  rig.run_until_event("canceled Eric")
}

type Sightings = List<(Pick, Level, Boats, Gate)> where it.size <= 12

// A panic in a tick would end the server. Neighbors are made to agree, so that orders get through.
test "no readings make a tick panic, even on the largest chambers" (sightings: Sightings) {
  largest = Dimensions { ..usual, length_mm: 1_000_000, width_mm: 100_000, rise_mm: 50_000 }
  var rig = Rig(layout_of([largest, largest, largest]))
  var levels: List<Level> = [0, 0, 50_000, 100_000, 150_000]
  var boats: List<Boats> = [[], [], []]
  var gates: List<Gate> = List.filled(4, :shut)
  rig.request("Kate", :up)
  for (pick, level, inside, gate) in sightings {
    levels[pick % 5] = level
    boats[pick % 3] = inside
    gates[pick % 4] = gate
    rig.control.resume()
    for _ in 0..4 {
      rig.control.tick(rig.now)
      var readings = readings_at(levels)
      for chamber, edit reading in readings {
        reading.boats = boats[chamber]
        reading.below.gate = gates[chamber]
        reading.above.gate = gates[chamber + 1]
        poll = rig.control.interlock.picture.posts[chamber].awaited else panic("it wasn't polled")
        expect rig.control.record(chamber, Report { serial: poll.serial, reading }, rig.now)
      }
    }
  }
}

test "a gate that swings without an order is stopped partway, and then shut" {
  var rig = Rig(even_layout(1))
  rig.run_for(1s)
  rig.canal.carry_out(Order { gate: 0, action: :open_gate })
  rig.run_until(now => now.canal.sense(0).below.gate is not :swinging)
  expect rig.canal.sense(0).below.gate is :ajar
  rig.run_for(2s)
  expect rig.canal.sense(0).below.gate is :shut
}

type Arrivals = List<(Heading, Ticks)> where it.size <= 10

test "no boat is passed by one of its own heading, or by more than three others" (
  arrivals: Arrivals,
) {
  var rig = Rig(even_layout(3)), headings: List<Heading> = [:up, :down]

  // The first two are there to be followed and to be passed.
  for number, heading in headings { rig.request("{number}", heading) }
  for (heading, ticks) in arrivals {
    rig.request("{headings.size}", heading)
    headings.push(heading)
    rig.run_for(tick_interval * ticks)
  }

  rig.run_until_empty()
  finished = rig.events_of("done").map(name => name.to_int() else panic("names are numbers"))
  expect finished.sorted() == List.filled_by(headings.size, number => number)
  for place, number in finished {
    passers = finished[..place].filter(other => other > number)
    expect passers.size <= 3
    expect passers.all(other => headings[other] != headings[number])
  }
}

test "a boat gets its turn while others never stop coming the other way" {
  (heading, opposite) = each((Heading.up, Heading.down), (Heading.down, Heading.up))
  var rig = Rig(even_layout(3))
  rig.request("Other0", opposite)
  rig.request("Lone", heading)
  for number in 1..=4 {
    rig.request("Other{number}", opposite)
    rig.run_until_event("proceed Other{number - 1}")
  }

  rig.run_until_event("done Lone")
  expect rig.events_of("done") == ["Other0", "Other1", "Other2", "Other3", "Lone"]
}

test "a boat that was waved in but never got the signal keeps its turn, and keeps others out" {
  var rig = Rig(even_layout(2))
  rig.request("Kate", :up)
  rig.request("Dave", :down)
  while rig.control.passage_of("Kate") is none {
    rig.tick_server()
    if rig.control.passage_of("Kate") is none { rig.tick_canal() }
  }

  rig.cut(0)
  rig.run_for(5s)
  expect rig.canal.boats[0].is_empty()
  rig.repair()
  rig.run_until_empty()
  expect rig.events_of("proceed")[..2] == ["Kate gate 0", "Kate gate 0"]
  expect rig.events_of("done") == ["Kate", "Dave"]
}

// Runs the server on these readings, in place of the simulated canal's, until they're confirmed.
fn Rig.show(edit self, readings: [Reading]) {
  for _ in 0..4 {
    @tick_server()
    for chamber, reading in readings {
      poll = @control.interlock.picture.posts[chamber].awaited else continue
      expect @control.record(chamber, Report { serial: poll.serial, reading }, @now)
    }
  }
}

// Two chambers, where Kate is in one, with the gate ahead of her open.
fn kate_at_open_gate(chamber: Int) -> List<Reading> {
  level = 3_000 * (chamber + 1)
  var readings = readings_at([0, 3_000, level, 6_000])
  readings[chamber].boats = [kate]
  readings[chamber].above.gate = :open
  if chamber == 0 { readings[1].below.gate = :open }
  readings
}

test "a boat that's waved into a chamber and never arrives is lost, and isn't done" {
  var rig = Rig(even_layout(2)), readings = kate_at_open_gate(0)
  rig.show(readings)
  waved_at = rig.waved_at.get(("Kate", 1)) else panic("she wasn't waved")
  expect rig.control.passages == [
    Passage {
      boat: kate,
      company: :taken_over,
      chamber: 0,
      has_arrived: true,
      waved_at,
      is_waved: true,
    },
  ]
  readings[0].boats = []
  rig.show(readings)
  expect rig.events_of("lost") == ["Kate"] and rig.events_of("done").is_empty()
  expect rig.control.interlock.is_halted
}

test "a boat isn't lost while the chamber ahead of it can't be seen" {
  var rig = Rig(even_layout(2)), readings = kate_at_open_gate(0)
  rig.control.halt(rig.now)
  rig.show(readings)
  rig.cut(1)
  readings[0].boats = []
  readings[1].boats = [kate]
  rig.show(readings)
  rig.connect(1)
  rig.show(readings)
  expect rig.events_of("arrived") == ["Kate chamber 0", "Kate chamber 1"]
  expect rig.events_of("lost").is_empty()
}

test "a boat that stayed put after a wave is lost if it then vanishes with its gates shut" {
  var rig = Rig(even_layout(2)), readings = kate_at_open_gate(1)
  rig.show(readings)
  expect rig.events_of("proceed").has("Kate gate 2")
  (is_halted, gate) = each((true, Gate.open), (true, Gate.shut), (false, Gate.shut))
  if is_halted { rig.control.halt(rig.now) }
  readings[1].above.gate = gate
  rig.show(readings)
  readings[1].above.gate = :shut
  readings[1].boats = []
  rig.show(readings)
  expect rig.events.last_items(2) == ["lost Kate", "halted"] and rig.events_of("done").is_empty()
}

test "a boat that leaves while its controller is away is done, though the gate is shut behind it" {
  var rig = Rig(even_layout(2)), readings = kate_at_open_gate(1)
  rig.show(readings)
  if each(false, true) {
    rig.control.halt(rig.now)
    rig.show(readings)
    readings[1].above.gate = :crossing
    rig.show(readings)
  }

  rig.cut(1)
  readings[1].boats = []
  readings[1].above.gate = :shut
  for _ in 0..20 { rig.show(readings) }
  rig.connect(1)
  rig.show(readings)
  expect rig.events_of("done") == ["Kate"] and rig.events_of("lost").is_empty()
}

test "a boat that's slow to leave is done, and isn't lost, whenever it goes between two waves" {
  var rig = Rig(even_layout(2)), readings = kate_at_open_gate(1)
  rig.show(readings)
  if each(false, true) {
    rig.control.halt(rig.now)
    rig.show(readings)
    rig.control.resume()
  }

  for _ in 0..each(1..15) { rig.show(readings) }
  readings[1].boats = []
  rig.show(readings)
  expect rig.events_of("done") == ["Kate"] and rig.events_of("lost").is_empty()
}

type Interlude = wait(Ticks) | halt | resume | outage | start_out | move_gate(Pick)
type Interludes = List<Interlude> where it.size <= 10

test "whatever comes between its wave and its going, a boat is done if its exit stayed open" (
  story: Interludes,
) {
  var rig = Rig(even_layout(2)), readings = kate_at_open_gate(1), moved_at = rig.now
  rig.show(readings)
  for step in story {
    var other = copy readings
    match step {
      :wait(ticks) => for _ in 0..ticks { rig.show(readings) }
      :halt => rig.control.halt(rig.now)
      :resume => rig.control.resume()
      :outage => {
        rig.cut(1)
        rig.show(readings)
        rig.connect(1)
      }
      :start_out => {
        other[1].above.gate = :crossing
        rig.show(other)
      }
      :move_gate(pick) => {
        other[1].above.gate = [Gate.shut, :swinging, :ajar][pick % 3]
        for _ in 0..13 { rig.show(other) }
        moved_at = rig.now
        rig.show(readings)
      }
    }
  }

  readings[1].boats = []
  for _ in 0..2 { rig.show(readings) }
  endings = rig.events.filter(event => event is "done Kate" | "lost Kate")
  expect endings == [if rig.waved_at[("Kate", 2)] > moved_at { "done Kate" } else { "lost Kate" }]
}

test "a wave is repeated after 5 seconds, and the gate is kept open meanwhile" {
  var rig = Rig(even_layout(2))
  rig.canal.set_absent("Kate", true)
  rig.request("Kate", :up)
  rig.run_until_event("proceed Kate")
  rig.events.clear()
  rig.run_for(4_900ms)
  expect rig.events.is_empty()
  rig.tick()
  expect rig.events == ["ordered wave 0 Kate up 20000 4000 1380", "proceed Kate gate 0"]
}

test "a name that two chambers report stays with the first" {
  var rig = Rig(even_layout(2)), readings = kate_at_open_gate(0)
  readings[1].boats = [kate]
  rig.show(readings)
  expect rig.events_of("arrived") == ["Kate chamber 0"]
}

// README.md promises controllers a poll ten times a second.
expect tick_interval == 100ms
