// Boats that take time to act on a wave. These tests run Control against the simulated canal.
import ./rig { Rig, narrowboat }

// Runs the sample staircase until Ash, who is going up, has been waved through this gate.
fn ash_waved(gate: Int, round_trip: Duration, start_delay: Duration) -> Rig {
  var rig = Rig { ..Rig.sample(), start_delay }
  rig.set_round_trips(round_trip)
  rig.control.request("Ash", :up, narrowboat)
  rig.run_until_event("proceed Ash gate {gate}")
  rig
}

test "a boat that starts 3 seconds after each wave reaches it is waved once at each gate" {
  var rig = ash_waved(0, 400ms, 3s)
  waved_at = rig.now
  rig.run_until(now => now.gate(0) is :crossing)
  expect rig.now - waved_at == 3_200ms
  rig.run_until_event("done Ash")
  expect rig.events_of("proceed") == ["Ash gate 0", "Ash gate 1", "Ash gate 2", "Ash gate 3"]
}
