// Boats that take time to act on a wave, or miss it.
import server/scenarios { wait }
import /share/layout { Dimensions, Length }
import /share/samples { even_layout, layout_of, usual }
import /share/wire { Heading }
import ../control { tick_interval }
import ../harness/draws { Fault, Lengths }
import ../harness/rig { Rig, ash_waved, narrowboat }
import ../harness/scene {
  chamber_line, expect_reply, receive, request, sign_in_and_resume, start_canal, survey_file, up,
  with_sample, with_server,
}

test "a wave is repeated after 5 seconds, and the gate is kept open meanwhile" {
  var rig = Rig(even_layout(2))
  rig.canal.set_absent("Kate", true)
  rig.request("Kate", :up)
  rig.run_until_event("proceed Kate")
  rig.events.clear()
  rig.run_for(4_900ms)
  expect rig.events.is_empty()
  rig.tick()
  expect rig.events == ["ordered wave 0 Kate up 20000 4000 1380", "proceed Kate gate 0"]
}

test "a boat that was waved in but never got the signal keeps its turn, and keeps others out" {
  var rig = Rig(even_layout(2))
  rig.request("Kate", :up)
  rig.request("Dave", :down)
  while rig.control.passage_of("Kate") is none {
    rig.tick_server()
    if rig.control.passage_of("Kate") is none { rig.tick_canal() }
  }

  rig.cut(0)
  rig.run_for(5s)
  expect rig.canal.boats[0].is_empty()
  rig.repair()
  rig.run_until_empty()
  expect rig.events_of("proceed")[..2] == ["Kate gate 0", "Kate gate 0"]
  expect rig.events_of("done") == ["Kate", "Dave"]
}

test "a boat that starts 3 seconds after each wave reaches it is waved once at each gate" {
  var rig = ash_waved(0, 400ms, 3s)
  waved_at = rig.now
  rig.run_until(now => now.gate(0) is :crossing)
  expect rig.now - waved_at == 3_200ms
  rig.run_until_event("done Ash")
  expect rig.events_of("proceed") == ["Ash gate 0", "Ash gate 1", "Ash gate 2", "Ash gate 3"]
}

test "a gate isn't shut on a boat when a distant controller is lost, or the boat is struck" {
  var rig = ash_waved(0, 120ms, each(1_100ms, 4s))
  rig.run_for(1s)
  if each(true, false) { rig.cut(2) } else { rig.control.strike("Ash") }
  rig.run_until_event("ordered shut-gate 0")
  expect rig.canal.sense(0).shows("Ash")
  rig.repair()
  rig.run_until_empty()
  expect rig.events_of("done") == ["Ash"] and rig.events_of("canceled").is_empty()
}

test "a struck boat that never comes is waved no more, and is shut out once its wave has run out" {
  var rig = Rig.sample()
  rig.set_round_trips(120ms)
  rig.canal.set_absent("Ash", true)
  rig.control.request("Ash", :up, narrowboat)
  rig.run_until_event("proceed Ash")
  waved_at = rig.now
  rig.run_for(1s)
  rig.events.clear()
  rig.control.strike("Ash")
  rig.run_until_event("ordered shut-gate 0")
  expect 5s < rig.now - waved_at < 6s
  rig.run_until_empty()
  expect rig.events == ["striking Ash", "ordered shut-gate 0", "canceled Ash"]
}

test "a boat that needs water waits for a wave behind it to run out, and no longer" {
  lengths: List<Length> = [24_000, 19_000, 19_000, 19_000]
  var rig =
    Rig(layout_of(lengths.map(length_mm => Dimensions { ..usual, length_mm, width_mm: 4_400 })))
  rig.speed = 30
  rig.canal.set_absent("Birch", true)
  for name in ["Ash", "Birch"] { rig.control.request(name, :down, narrowboat, is_alone: true) }
  rig.run_until_event("proceed Birch gate 4")
  rig.run_until_event("ordered shut-gate 4")
  expect rig.now - rig.waved_at[("Birch", 4)] > 5s
  rig.run_until_event("done Ash")
  rig.canal.set_absent("Birch", false)
  rig.run_until_event("done Birch")
}

type Tenths = Int where 0 <= it <= 50
type Fleet = List<(Heading, Bool)> where 2 <= it.size <= 4

// The other faults could hold a wave up, and so make its boat start more than 5 seconds after it.
type CutOrHalt = Fault where it is :cut(_) | :halt
type Act = nothing | strike
type Upset = fault(CutOrHalt) | act(Act)

// For each wave, how late the boat starts, what goes wrong, and how long after the wave that is.
type Story = List<(Tenths, Upset, Tenths)> where it.size <= 12

// The canal has a mishap if a gate is shut on a boat, or a boat starts at one that's shutting.
test "whatever follows a wave, a boat that starts within 5 seconds gets through, and is done" (
  lengths: Lengths,
  round_trip: Tenths,
  fleet: Fleet,
  story: Story,
) {
  set_time_limit(120s)
  var rig = Rig(layout_of(lengths.map(n => {
    Dimensions { ..usual, length_mm: 17_000 + 1_000 * n, width_mm: 4_400 }
  })))

  rig.speed = 27
  rig.set_round_trips(9ms * round_trip)
  for number, (heading, is_alone) in fleet {
    rig.control.request("{number}", heading, narrowboat, is_alone)
  }

  for (lateness, upset, wait) in story {
    rig.start_delay = 100ms * lateness
    since = rig.events.size
    rig.run_until(
      now => now.is_empty() or now.events[since..].any(line => line.starts_with("proceed"))
    )
    rig.run_for(tick_interval * wait)
    match upset {
      :fault(fault) => rig.suffer(fault)
      :act(:nothing) => {}
      :act(:strike) => rig.strike_entering()
    }

    rig.run_for(2s)
    rig.repair()
  }

  rig.run_until_empty()
  expect (rig.events_of("done") + rig.events_of("canceled")).sorted()
    == List.filled_by(fleet.size, number => "{number}")
}

test "a boat that doesn't come is waved three times in 12 seconds" with scenarios {
  with_sample(_ => {
    request("Ghost {up}")
    first = expect_reply("Ghost", "", "proceed")
    wait(12s)
    expect first + receive("Ghost") == "proceed Ghost gate 0\n".repeat(3)
  })
}

test "a boat that's absent stays outside until it's present again" with scenarios {
  with_server(2, () => {
    simulation = start_canal(survey_file(2))
    simulation.type_text("absent Kate\n")
    sign_in_and_resume()
    _ = expect_reply("Kate", "request Kate up 17000 2100 800\n", "proceed Kate gate 0")
    wait(3s)
    expect not chamber_line(0).contains("boat=")
    simulation.type_text("present Kate\n")
    _ = expect_reply("Kate", "", "done Kate")
  })
}
