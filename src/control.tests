import /share/samples { even_layout }
import ./rig { Rig }

test "a boat is guided through each chamber in turn, and the gates are left shut" {
  var rig = Rig(even_layout(2))
  rig.request("Dave", :down)
  rig.run_until_empty()
  expect rig.events.filter(event => event.contains("Dave") and not event.starts_with("ordered"))
    == [
      "queued Dave down 1",
      "proceed Dave gate 2",
      "arrived Dave chamber 1",
      "proceed Dave gate 1",
      "arrived Dave chamber 0",
      "proceed Dave gate 0",
      "done Dave",
    ]

  rig.run_for(2s)
  expect rig.canal.sense(0).below.gate is :shut
}

test "boats of one heading share the staircase, and then the other side has its turn" {
  var rig = Rig(even_layout(5))
  rig.request("U1", :up)
  rig.request("D1", :down)
  for number in 2..=5 { rig.request("U{number}", :up) }
  rig.run_until(now => now.canal.boats.count(boat => boat is not none) == 2)
  rig.run_until_empty()
  expect rig.events_of("done") == ["U1", "U2", "U3", "U4", "D1", "U5"]
}

test "a boat that doesn't fit, or whose name is taken, is refused" {
  var rig = Rig(even_layout(2))
  fits = Hull { length: 20_000, beam: 4_000, draft: 1_380 }
  expect rig.control.request("Kate", :up, Hull { ..fits, length: 20_001 }) fails :too_long
  expect rig.control.request("Kate", :up, Hull { ..fits, beam: 4_001 }) fails :too_wide
  expect rig.control.request("Kate", :up, Hull { ..fits, draft: 1_381 }) fails :too_deep
  rig.control.request("Kate", :up, fits)
  expect rig.control.request("Kate", :down, fits) fails :name_in_use
  rig.run_until_event("proceed Kate")
  expect rig.control.request("Kate", :down, fits) fails :name_in_use
}

test "a boat may cancel until it's waved in" {
  var rig = Rig(even_layout(2))
  for name in ["Kate", "Lena"] { rig.request(name, :up) }
  rig.run_until_event("proceed Kate")
  expect rig.control.cancel("Kate") fails :not_waiting
  rig.control.cancel("Lena")
  rig.run_until_empty()
  expect rig.events_of("done") == ["Kate"]
}
