// Following a boat through the readings, until it's done or lost.
import server/scenarios { wait }
import /share/layout { Dimensions, Level }
import /share/samples { even_layout, kate, layout_of, readings_at, usual }
import /share/wire { Boat, Boats, Gate, Reading, Report }
import ../harness/draws { Pick, Ticks }
import ../harness/puppets { Puppets, sample_at_rest }
import ../harness/rig { Rig, ash_waved }
import ../harness/scene { receive, send, sign_in_keeper, with_sample_server }
import ../passage { Passage }
import ../sim/canal { Canal }

// Runs the server on these readings, in place of the simulated canal's, until they're confirmed.
fn Rig.show(edit self, readings: [Reading]) {
  for _ in 0..4 {
    @tick_server()
    for chamber, reading in readings {
      poll = @control.interlock.picture.posts[chamber].awaited else continue
      expect @control.record(chamber, Report { serial: poll.serial, reading }, @now)
    }
  }
}

// Two chambers, where Kate is in one, with the gate ahead of her open.
fn kate_at_open_gate(chamber: Int) -> List<Reading> {
  level = 3_000 * (chamber + 1)
  var readings = readings_at([0, 3_000, level, 6_000])
  readings[chamber].boats = [kate]
  readings[chamber].above.gate = :open
  if chamber == 0 { readings[1].below.gate = :open }
  readings
}

test "a boat that vanishes is reported lost, and the staircase halts" {
  var rig = Rig(even_layout(each(1, 2)))
  rig.request("Kate", :up)
  rig.run_until_event("arrived Kate chamber 0")
  for chamber in 0..rig.lines.size { rig.cut(chamber) }
  rig.canal = Canal(rig.control.staircase())
  rig.repair()
  rig.run_until_event("lost Kate")
  expect rig.control.interlock.is_halted
}

test "a boat that's waved into a chamber and never arrives is lost, and isn't done" {
  var rig = Rig(even_layout(2)), readings = kate_at_open_gate(0)
  rig.show(readings)
  waved_at = rig.waved_at.get(("Kate", 1)) else panic("she wasn't waved")
  expect rig.control.passages
    == [Passage { boat: kate, company: :taken_over, stage: :arrived(0), course: :going, waved_at }]
  readings[0].boats = []
  rig.show(readings)
  expect rig.events_of("lost") == ["Kate"] and rig.events_of("done").is_empty()
  expect rig.control.interlock.is_halted
}

test "a boat isn't lost while the chamber ahead of it can't be seen" {
  var rig = Rig(even_layout(2)), readings = kate_at_open_gate(0)
  rig.control.halt(rig.now)
  rig.show(readings)
  rig.cut(1)
  readings[0].boats = []
  readings[1].boats = [kate]
  rig.show(readings)
  rig.connect(1)
  rig.show(readings)
  expect rig.events_of("arrived") == ["Kate chamber 0", "Kate chamber 1"]
  expect rig.events_of("lost").is_empty()
}

test "a boat that stayed put after a wave is lost if it then vanishes with its gates shut" {
  var rig = Rig(even_layout(2)), readings = kate_at_open_gate(1)
  rig.show(readings)
  expect rig.events_of("proceed").has("Kate gate 2")
  (is_halted, gate) = each((true, Gate.open), (true, Gate.shut), (false, Gate.shut))
  if is_halted { rig.control.halt(rig.now) }
  readings[1].above.gate = gate
  rig.show(readings)
  readings[1].above.gate = :shut
  readings[1].boats = []
  rig.show(readings)
  expect rig.events.last_items(2) == ["lost Kate", "halted"] and rig.events_of("done").is_empty()
}

test "a boat that leaves while its controller is away is done, though the gate is shut behind it" {
  var rig = Rig(even_layout(2)), readings = kate_at_open_gate(1)
  rig.show(readings)
  if each(false, true) {
    rig.control.halt(rig.now)
    rig.show(readings)
    readings[1].above.gate = :crossing
    rig.show(readings)
  }

  rig.cut(1)
  readings[1].boats = []
  readings[1].above.gate = :shut
  for _ in 0..20 { rig.show(readings) }
  rig.connect(1)
  rig.show(readings)
  expect rig.events_of("done") == ["Kate"] and rig.events_of("lost").is_empty()
}

test "a boat that's slow to leave is done, and isn't lost, whenever it goes between two waves" {
  var rig = Rig(even_layout(2)), readings = kate_at_open_gate(1)
  rig.show(readings)
  if each(false, true) {
    rig.control.halt(rig.now)
    rig.show(readings)
    rig.control.resume()
  }

  for _ in 0..each(1..15) { rig.show(readings) }
  readings[1].boats = []
  rig.show(readings)
  expect rig.events_of("done") == ["Kate"] and rig.events_of("lost").is_empty()
}

type Interlude = wait(Ticks) | halt | resume | outage | start_out | move_gate(Pick)
type Interludes = List<Interlude> where it.size <= 10

test "whatever comes between its wave and its going, a boat is done if its exit stayed open" (
  story: Interludes,
) {
  var rig = Rig(even_layout(2)), readings = kate_at_open_gate(1), moved_at = rig.now
  rig.show(readings)
  for step in story {
    var other = copy readings
    match step {
      :wait(ticks) => for _ in 0..ticks { rig.show(readings) }
      :halt => rig.control.halt(rig.now)
      :resume => rig.control.resume()
      :outage => {
        rig.cut(1)
        rig.show(readings)
        rig.connect(1)
      }
      :start_out => {
        other[1].above.gate = :crossing
        rig.show(other)
      }
      :move_gate(pick) => {
        other[1].above.gate = [Gate.shut, :swinging, :ajar][pick % 3]
        for _ in 0..13 { rig.show(other) }
        moved_at = rig.now
        rig.show(readings)
      }
    }
  }

  readings[1].boats = []
  for _ in 0..2 { rig.show(readings) }
  endings = rig.events.filter(event => event is "done Kate" | "lost Kate")
  expect endings == [if rig.waved_at[("Kate", 2)] > moved_at { "done Kate" } else { "lost Kate" }]
}

test "a boat that leaves just as its wave is due to be repeated is done" {
  var rig = ash_waved(3, 250ms, 4_500ms + 100ms * each(0..=5))
  rig.run_until_empty()
  expect rig.events_of("done") == ["Ash"] and rig.events_of("lost").is_empty()
  expect not rig.events.has("halted")
}

test "a boat that leaves just after a halt is done during the halt" {
  var rig = ash_waved(3, 0s, 1_500ms)
  rig.run_for(1s)
  rig.control.halt(rig.now)
  rig.run_until_empty()
  expect rig.events.last_items(2) == ["halted", "done Ash"]
}

test "a name that two chambers report stays with the first" {
  var rig = Rig(even_layout(2)), readings = kate_at_open_gate(0)
  readings[1].boats = [kate]
  rig.show(readings)
  expect rig.events_of("arrived") == ["Kate chamber 0"]
}

test "a boat that's lost while a chamber out of its way shows it is taken over there at once" {
  var rig = Rig(even_layout(3)), readings = readings_at([0, 0, 3_000, 6_000, 9_000])
  readings[0].boats = [kate]
  rig.control.halt(rig.now)
  rig.show(readings)
  rig.events.clear()
  readings[0].boats = []
  readings[2].boats = [kate]
  rig.show(readings)
  expect rig.events == ["lost Kate", "halted", "arrived Kate chamber 2"]
}

test "a strike takes a lost boat to be inside, while an offline chamber's last reading has it" {
  var rig = Rig(even_layout(3)), readings = readings_at([0, 0, 3_000, 6_000, 9_000])
  for chamber in [0, 2] { readings[chamber].boats = [kate] }
  rig.control.halt(rig.now)
  rig.show(readings)
  rig.cut(2)
  readings[0].boats = []
  rig.show(readings)
  expect rig.events_of("lost") == ["Kate"] and rig.control.passages.is_empty()
  expect rig.control.strike("Kate") fails :inside
}

type Sightings = List<(Pick, Level, Boats, Gate)> where it.size <= 12

// A panic in a tick would end the server. Neighbors are made to agree, so that orders get through.
test "no readings make a tick panic, even on the largest chambers" (sightings: Sightings) {
  largest = Dimensions { ..usual, length_mm: 1_000_000, width_mm: 100_000, rise_mm: 50_000 }
  var rig = Rig(layout_of([largest, largest, largest]))
  var levels: List<Level> = [0, 0, 50_000, 100_000, 150_000]
  var boats: List<Boats> = [[], [], []]
  var gates: List<Gate> = List.filled(4, :shut)
  rig.request("Kate", :up)
  for (pick, level, inside, gate) in sightings {
    levels[pick % 5] = level
    boats[pick % 3] = inside
    gates[pick % 4] = gate
    rig.control.resume()
    for _ in 0..4 {
      rig.control.tick(rig.now)
      var readings = readings_at(levels)
      for chamber, edit reading in readings {
        reading.boats = boats[chamber]
        reading.below.gate = gates[chamber]
        reading.above.gate = gates[chamber + 1]
        poll = rig.control.interlock.picture.posts[chamber].awaited else panic("it wasn't polled")
        expect rig.control.record(chamber, Report { serial: poll.serial, reading }, rig.now)
      }
    }
  }
}

test "a boat that's in just one reading is taken over, and is then lost" with scenarios {
  with_sample_server(() => {
    var puppets = Puppets(3), haunted = sample_at_rest()
    puppets.answer(sample_at_rest())
    expect sign_in_keeper().count("confirmed") == 3
    haunted[1].boats = [Boat { ..kate, name: "Ghost" }]
    puppets.answer(haunted, polls: 1)
    puppets.answer(sample_at_rest())
    expect receive("keeper") == "arrived Ghost chamber 1\nlost Ghost\nhalted\n"
    expect send("Ghost", "follow Ghost\n") == "refused not-inside\n"
  })
}
