import /share/layout { Dimensions }
import /share/samples { even_layout, layout_of, usual }
import /share/wire { Order }
import ./harness/draws { Lengths, Pick, Step, Ticks }
import ./harness/rig { Rig, mid_transfer }

test "a boat is guided through each chamber in turn, and the gates are left shut" {
  var rig = Rig(even_layout(2))
  rig.request("Dave", :down)
  rig.run_until_empty()
  expect rig.events.filter(event => event.contains("Dave") and not event.starts_with("ordered"))
    == [
      "queued Dave down 1",
      "proceed Dave gate 2",
      "arrived Dave chamber 1",
      "proceed Dave gate 1",
      "arrived Dave chamber 0",
      "proceed Dave gate 0",
      "done Dave",
    ]

  rig.run_for(2s)
  expect rig.canal.sense(0).below.gate is :shut
}

test "boats of one heading share the staircase, and then the other side has its turn" {
  var rig = Rig(even_layout(5))
  rig.request("U1", :up)
  rig.request("D1", :down)
  for number in 2..=5 { rig.request("U{number}", :up) }
  rig.run_until(now => now.canal.boats.count(inside => not inside.is_empty()) == 2)
  rig.run_until_empty()
  expect rig.events_of("done") == ["U1", "U2", "U3", "U4", "D1", "U5"]
}

test "a boat that doesn't fit, or whose name is taken, is refused" {
  var rig = Rig(even_layout(2))
  fits = Hull { length: 20_000, beam: 4_000, draft: 1_380 }
  expect rig.control.request("Kate", :up, Hull { ..fits, length: 20_001 }) fails :too_long
  expect rig.control.request("Kate", :up, Hull { ..fits, beam: 4_001 }) fails :too_wide
  expect rig.control.request("Kate", :up, Hull { ..fits, draft: 1_381 }) fails :too_deep
  rig.control.request("Kate", :up, fits)
  expect rig.control.request("Kate", :down, fits) fails :name_in_use
  rig.run_until_event("proceed Kate")
  expect rig.control.request("Kate", :down, fits) fails :name_in_use
}

test "a boat may cancel until it's waved in" {
  var rig = Rig(even_layout(2))
  for name in ["Kate", "Lena"] { rig.request(name, :up) }
  rig.run_until_event("proceed Kate")
  expect not rig.control.cancel("Kate")
  expect rig.control.cancel("Lena")
  rig.run_until_empty()
  expect rig.events_of("done") == ["Kate"]
}

fn Rig.gauges(self) -> List<Text> {
  List.filled_by(
    @lines.size,
    chamber => Report { serial: 0, reading: @canal.sense(chamber) }.line(),
  )
}

test "a transfer stops when either of its controllers is lost, and is finished when it's back" {
  var rig = mid_transfer()
  rig.cut(each(0, 1))
  rig.tick()
  stopped = rig.gauges()
  expect rig.canal.sense(0).level < 3_000
  rig.run_for(1m)
  expect rig.gauges() == stopped

  rig.repair()
  rig.run_until_empty()
  expect rig.events_of("done") == ["Kate"]
}

test "a boat far from a lost controller carries on, but no new one is let in" {
  var rig = Rig(even_layout(4))
  rig.request("Dave", :down)
  rig.run_until_event("arrived Dave chamber 2")
  rig.run_for(2s)
  rig.cut(3)
  rig.request("Eric", :down)
  rig.run_until_event("done Dave")
  rig.run_for(1m)
  expect rig.control.turns.has("Eric")
}

test "an order that's held up on the network isn't carried out when it arrives" {
  var rig = Rig(even_layout(1))
  rig.run_for(1s)
  rig.stall(0, :commands)
  rig.request("Kate", :up)
  rig.run_for(5s)
  expect rig.events_of("ordered") == ["open-gate 0"]

  rig.abandon(0)
  rig.drop_stops(0)
  rig.stall(0, :nothing)
  rig.run_for(5s)
  expect rig.canal.sense(0).below.gate is :shut

  rig.repair()
  rig.run_until_event("done Kate")
}

test "a halt holds the water where it is until the lockkeeper resumes" {
  var rig = mid_transfer()
  level = rig.canal.sense(0).level
  rig.control.halt(rig.now)
  rig.run_for(1m)
  expect rig.canal.sense(0).level == level

  rig.control.resume()
  rig.run_until_event("done Kate")
}

type Act = request(Heading) | absent(Pick) | present(Pick) | connect(Pick) | restart | repair
type Story = List<(Step<Act>, Ticks)> where it.size <= 25

test "whatever fails, there's no mishap, and every boat gets through once it's repaired" (
  lengths: Lengths,
  story: Story,
) {
  size = lengths.size
  var rig = Rig(layout_of(lengths.map(n => Dimensions { ..usual, length_mm: 15_000 + 2_000 * n })))
  var names: List<Name> = ["First"], expected: List<Text> = ["First"]
  rig.request("First", :up)
  for at, (step, ticks) in story {
    match step {
      :fault(fault) => rig.suffer(fault)
      :act(:request(heading)) => {
        rig.request("Boat{at}", heading)
        names.push("Boat{at}")
        expected.push("Boat{at}")
      }
      :act(:absent(pick)) => rig.canal.set_absent(names[pick % names.size], true)
      :act(:present(pick)) => rig.canal.set_absent(names[pick % names.size], false)
      :act(:connect(pick)) => rig.connect(pick % size)
      :act(:restart) => {
        rig.restart_server()

        // The queue isn't saved. The boats inside are checked by `run_until_empty`.
        expected.clear()
      }
      :act(:repair) => rig.repair()
    }

    rig.run_for(tick_interval * ticks)
    rig.expect_full_status()
  }

  for name in names { rig.canal.set_absent(name, false) }
  rig.repair()
  rig.run_until_empty()
  expect rig.events_of("lost").is_empty()
  for name in expected {
    expect rig.events_of("done").count(done => done == name) == 1
  }
}

test "a gate that swings without an order is stopped partway, and then shut" {
  var rig = Rig(even_layout(1))
  rig.run_for(1s)
  rig.canal.carry_out(Order { gate: 0, action: :open_gate })
  rig.run_until(now => now.canal.sense(0).below.gate is not :swinging)
  expect rig.canal.sense(0).below.gate is :ajar
  rig.run_for(2s)
  expect rig.canal.sense(0).below.gate is :shut
}

type Arrivals = List<(Heading, Ticks)> where it.size <= 10

test "no boat is passed by one of its own heading, or by more than three others" (
  arrivals: Arrivals,
) {
  var rig = Rig(even_layout(3)), headings: List<Heading> = [:up, :down]

  // The first two are there to be followed and to be passed.
  for number, heading in headings { rig.request("{number}", heading) }
  for (heading, ticks) in arrivals {
    rig.request("{headings.size}", heading)
    headings.push(heading)
    rig.run_for(tick_interval * ticks)
  }

  rig.run_until_empty()
  finished = rig.events_of("done").map(name => name.to_int() else panic("names are numbers"))
  expect finished.sorted() == List.filled_by(headings.size, number => number)
  for place, number in finished {
    passers = finished[..place].filter(other => other > number)
    expect passers.size <= 3
    expect passers.all(other => headings[other] != headings[number])
  }
}

test "a boat gets its turn while others never stop coming the other way" {
  (heading, opposite) = each((Heading.up, Heading.down), (Heading.down, Heading.up))
  var rig = Rig(even_layout(3))
  rig.request("Other0", opposite)
  rig.request("Lone", heading)
  for number in 1..=4 {
    rig.request("Other{number}", opposite)
    rig.run_until_event("proceed Other{number - 1}")
  }

  rig.run_until_event("done Lone")
  expect rig.events_of("done") == ["Other0", "Other1", "Other2", "Other3", "Lone"]
}

// README.md promises controllers a poll ten times a second.
expect tick_interval == 100ms
