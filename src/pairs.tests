// Two boats that share the chambers. These tests run Control against the simulated canal.
import /share/layout { Dimensions }
import /share/samples { ash, birch, even_layout, layout_of, usual }
import /share/wire { Action, Boat, Order }
import ./control { tick_interval }
import ./rig { Rig }

// Puts boats in chamber 0 before the server has had a reading.
fn Rig.put_inside(edit self, boats: [Boat]) {
  var actions: List<Action> = [:open_gate]
  for boat in boats { actions.push(:wave(boat)) }
  for action in actions {
    @canal.carry_out(Order { gate: 0, action })
    @canal.advance(1h)
  }
}

test "a pair that's found inside goes through together, wherever a restart then catches it" {
  var rig = Rig(even_layout(2))
  rig.put_inside([birch, ash])
  rig.run_until_event("proceed Birch gate 1")
  rig.run_for(tick_interval * each(0..90))
  rig.restart_server()
  rig.repair()
  rig.run_until_empty()
  expect rig.events_of("proceed") == ["Birch gate 1", "Ash gate 1", "Birch gate 2", "Ash gate 2"]
  expect rig.events_of("ordered open-gate").count(gate => gate == "1") == 1
}

test "two boats that are found in a chamber, and don't fit the next, go on one at a time" {
  var rig = Rig(layout_of([usual, Dimensions { ..usual, width_mm: 3_999 }]))
  rig.put_inside([ash, birch])
  rig.run_until_empty()
  expect rig.events_of("proceed") == ["Ash gate 1", "Ash gate 2", "Birch gate 1", "Birch gate 2"]
}
