// Boats that take time to act on a wave. These tests run Control against the simulated canal.
import /share/layout { Dimensions, Length }
import /share/samples { layout_of, usual }
import /share/wire { Heading }
import ./control { tick_interval }
import ./harness/draws { Fault, Lengths }
import ./harness/rig { Rig, ash_waved, narrowboat }

test "a boat that starts 3 seconds after each wave reaches it is waved once at each gate" {
  var rig = ash_waved(0, 400ms, 3s)
  waved_at = rig.now
  rig.run_until(now => now.gate(0) is :crossing)
  expect rig.now - waved_at == 3_200ms
  rig.run_until_event("done Ash")
  expect rig.events_of("proceed") == ["Ash gate 0", "Ash gate 1", "Ash gate 2", "Ash gate 3"]
}

test "a gate isn't shut on a boat when a distant controller is lost, or the boat is struck" {
  var rig = ash_waved(0, 120ms, each(1_100ms, 4s))
  rig.run_for(1s)
  if each(true, false) { rig.cut(2) } else { rig.control.strike("Ash") }
  rig.run_until_event("ordered shut-gate 0")
  expect rig.canal.sense(0).shows("Ash")
  rig.repair()
  rig.run_until_empty()
  expect rig.events_of("done") == ["Ash"] and rig.events_of("canceled").is_empty()
}

test "a struck boat that never comes is waved no more, and is shut out once its wave has run out" {
  var rig = Rig.sample()
  rig.set_round_trips(120ms)
  rig.canal.set_absent("Ash", true)
  rig.control.request("Ash", :up, narrowboat)
  rig.run_until_event("proceed Ash")
  waved_at = rig.now
  rig.run_for(1s)
  rig.events.clear()
  rig.control.strike("Ash")
  rig.run_until_event("ordered shut-gate 0")
  expect 5s < rig.now - waved_at < 6s
  rig.run_until_empty()
  expect rig.events == ["striking Ash", "ordered shut-gate 0", "canceled Ash"]
}

test "a boat that needs water waits for a wave behind it to run out, and no longer" {
  lengths: List<Length> = [24_000, 19_000, 19_000, 19_000]
  var rig =
    Rig(layout_of(lengths.map(length_mm => Dimensions { ..usual, length_mm, width_mm: 4_400 })))
  rig.speed = 30
  rig.canal.set_absent("Birch", true)
  for name in ["Ash", "Birch"] { rig.control.request(name, :down, narrowboat, is_alone: true) }
  rig.run_until_event("proceed Birch gate 4")
  rig.run_until_event("ordered shut-gate 4")
  expect rig.now - rig.waved_at[("Birch", 4)] > 5s
  rig.run_until_event("done Ash")
  rig.canal.set_absent("Birch", false)
  rig.run_until_event("done Birch")
}

test "a boat that leaves just as its wave is due to be repeated is done" {
  var rig = ash_waved(3, 250ms, 4_500ms + 100ms * each(0..=5))
  rig.run_until_empty()
  expect rig.events_of("done") == ["Ash"] and rig.events_of("lost").is_empty()
  expect not rig.events.has("halted")
}

test "a boat that leaves just after a halt is done during the halt" {
  var rig = ash_waved(3, 0s, 1_500ms)
  rig.run_for(1s)
  rig.control.halt(rig.now)
  rig.run_until_empty()
  expect rig.events.last_items(2) == ["halted", "done Ash"]
}

type Tenths = Int where 0 <= it <= 50
type Fleet = List<(Heading, Bool)> where 2 <= it.size <= 4

// The other faults could hold a wave up, and so make its boat start more than 5 seconds after it.
type CutOrHalt = Fault where it is :cut(_) | :halt
type Act = nothing | strike
type Upset = fault(CutOrHalt) | act(Act)

// For each wave, how late the boat starts, what goes wrong, and how long after the wave that is.
type Story = List<(Tenths, Upset, Tenths)> where it.size <= 12

// The canal has a mishap if a gate is shut on a boat, or a boat starts at one that's shutting.
test "whatever follows a wave, a boat that starts within 5 seconds gets through, and is done" (
  lengths: Lengths,
  round_trip: Tenths,
  fleet: Fleet,
  story: Story,
) {
  set_time_limit(120s)
  var rig = Rig(layout_of(lengths.map(n => {
    Dimensions { ..usual, length_mm: 17_000 + 1_000 * n, width_mm: 4_400 }
  })))

  rig.speed = 27
  rig.set_round_trips(9ms * round_trip)
  for number, (heading, is_alone) in fleet {
    rig.control.request("{number}", heading, narrowboat, is_alone)
  }

  for (lateness, upset, wait) in story {
    rig.start_delay = 100ms * lateness
    since = rig.events.size
    rig.run_until(
      now => now.is_empty() or now.events[since..].any(line => line.starts_with("proceed"))
    )
    rig.run_for(tick_interval * wait)
    match upset {
      :fault(fault) => rig.suffer(fault)
      :act(:nothing) => {}
      :act(:strike) => rig.strike_entering()
    }

    rig.run_for(2s)
    rig.repair()
  }

  rig.run_until_empty()
  expect (rig.events_of("done") + rig.events_of("canceled")).sorted()
    == List.filled_by(fleet.size, number => "{number}")
}
