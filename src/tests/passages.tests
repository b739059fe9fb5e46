// Boats that ask, take their turns and are guided through.
import tasks
import server/scenarios { close, wait, write_bytes, write_bytes_until }
import /share/layout { Hull }
import /share/samples { even_layout }
import /share/wire { Heading }
import ../control { tick_interval }
import ../harness/draws { Ticks }
import ../harness/rig { Rig }
import ../harness/scene {
  down, expect_reply, receive, request, send, sign_in_and_resume, sign_in_keeper, start_canal,
  survey_file, up, with_server,
}

test "a boat is guided through each chamber in turn, and the gates are left shut" {
  var rig = Rig(even_layout(2))
  rig.request("Dave", :down)
  rig.run_until_empty()
  expect rig.events.filter(event => event.contains("Dave") and not event.starts_with("ordered"))
    == [
      "queued Dave down 1",
      "proceed Dave gate 2",
      "arrived Dave chamber 1",
      "proceed Dave gate 1",
      "arrived Dave chamber 0",
      "proceed Dave gate 0",
      "done Dave",
    ]

  rig.run_for(2s)
  expect rig.canal.sense(0).below.gate is :shut
}

test "a boat that doesn't fit, or whose name is taken, is refused" {
  var rig = Rig(even_layout(2))
  fits = Hull { length: 20_000, beam: 4_000, draft: 1_380 }
  expect rig.control.request("Kate", :up, Hull { ..fits, length: 20_001 }) fails :too_long
  expect rig.control.request("Kate", :up, Hull { ..fits, beam: 4_001 }) fails :too_wide
  expect rig.control.request("Kate", :up, Hull { ..fits, draft: 1_381 }) fails :too_deep
  rig.control.request("Kate", :up, fits)
  expect rig.control.request("Kate", :down, fits) fails :name_in_use
  rig.run_until_event("proceed Kate")
  expect rig.control.request("Kate", :down, fits) fails :name_in_use
}

test "a boat may cancel until it's waved in" {
  var rig = Rig(even_layout(2))
  for name in ["Kate", "Lena"] { rig.request(name, :up) }
  rig.run_until_event("proceed Kate")
  expect not rig.control.cancel("Kate")
  expect rig.control.cancel("Lena")
  rig.run_until_empty()
  expect rig.events_of("done") == ["Kate"]
}

test "boats of one heading share the staircase, and then the other side has its turn" {
  var rig = Rig(even_layout(5))
  rig.request("U1", :up)
  rig.request("D1", :down)
  for number in 2..=5 { rig.request("U{number}", :up) }
  rig.run_until(now => now.canal.boats.count(inside => not inside.is_empty()) == 2)
  rig.run_until_empty()
  expect rig.events_of("done") == ["U1", "U2", "U3", "U4", "D1", "U5"]
}

test "a boat gets its turn while others never stop coming the other way" {
  (heading, opposite) = each((Heading.up, Heading.down), (Heading.down, Heading.up))
  var rig = Rig(even_layout(3))
  rig.request("Other0", opposite)
  rig.request("Lone", heading)
  for number in 1..=4 {
    rig.request("Other{number}", opposite)
    rig.run_until_event("proceed Other{number - 1}")
  }

  rig.run_until_event("done Lone")
  expect rig.events_of("done") == ["Other0", "Other1", "Other2", "Other3", "Lone"]
}

type Arrivals = List<(Heading, Ticks)> where it.size <= 10

test "with no partners or promotions, a boat is passed only by opposing ones, three at most" (
  arrivals: Arrivals,
) {
  var rig = Rig(even_layout(3)), headings: List<Heading> = [:up, :down]

  // The first two are there to be followed and to be passed.
  for number, heading in headings { rig.request("{number}", heading) }
  for (heading, ticks) in arrivals {
    rig.request("{headings.size}", heading)
    headings.push(heading)
    rig.run_for(tick_interval * ticks)
  }

  rig.run_until_empty()
  finished = rig.events_of("done").map(name => name.to_int() else panic("names are numbers"))
  expect finished.sorted() == List.filled_by(headings.size, number => number)
  for place, number in finished {
    passers = finished[..place].filter(other => other > number)
    expect passers.size <= 3
    expect passers.all(other => headings[other] != headings[number])
  }
}

test "boats from both ends are guided through, one after the other" with scenarios {
  with_server(2, () => {
    simulation = start_canal(survey_file(2))
    wait(1s)
    sign_in_and_resume()
    expect request("Kate {up}") == "queued Kate up 1\n"
    request("Dave {down}")
    expect expect_reply("Kate", "", "done") == """
      proceed Kate gate 0
      arrived Kate chamber 0
      proceed Kate gate 1
      arrived Kate chamber 1
      proceed Kate gate 2
      done Kate

      """
    last = write_bytes_until("Dave", "", 2m, reply => reply.is_closed())
    expect last.is_closed() and last.bytes().ends_with("done Dave\n")
    expect simulation.exit_code() is none
  })
}

test "a boater is told its place and what's holding it up, and may try again if refused"
    with scenarios {
  with_server(1, () => {
    expect request("Kate {up}") == "halted\noffline 0\nqueued Kate up 1\n"
    expect send("Dave", "request Dave down 17000 2100 1381\n") == "refused too-deep\n"
    expect send("Dave", "request Dave down 9223372036854775807 1 1\n") == "refused too-long\n"
    expect send("Dave", "request Kate down 17000 2100 800\n") == "refused name-in-use\n"
    expect send("Dave", "follow Kate\n") == "refused not-inside\n"
    expect request("Dave {down}").ends_with("queued Dave down 2\n")
    expect send("Eric", "request Eric down 17000 2100 0\n") == "error bad-line\n"

    expect sign_in_keeper().ends_with("waiting Kate up\nwaiting Dave down\nend\n")
    _ = send("keeper", "resume\n")
    expect receive("Kate") == "resumed\n"
  })
}

test "a request may end in `alone`, which the status shows, and in nothing else" with scenarios {
  with_server(1, () => {
    expect send("Skiff", "request Skiff up 17000 2100 800 alone\n").ends_with("queued Skiff up 1\n")
    ending = each("solo", "alone alone", "alone please")
    expect send("Punt", "request Punt up 17000 2100 800 {ending}\n") == "error bad-line\n"
    expect sign_in_keeper().ends_with("offline\nwaiting Skiff up alone\nend\n")
  })
}

test "a waiting boat loses its place when its boater cancels or disconnects" with scenarios {
  with_server(1, () => {
    for name in ["Kate", "Lena", "Mary"] { request("{name} {up}") }
    reply = write_bytes("Kate", "cancel\n", 1s)
    expect reply.bytes() == "canceled Kate\n" and reply.is_closed()
    close("Lena")
    wait(2m)  // A boater who's waiting isn't dropped for being idle.
    expect sign_in_keeper() == "status halted\nchamber 0 offline\nwaiting Mary up\nend\n"
  })
}

test "boaters who ask at once each get a different place" with scenarios {
  with_server(1, () => {
    replies = simulate(only: [], () => tasks.map_index(3, i => request("Boat{i} {up}")))
    expect replies.map(reply => reply.last_bytes(2)).sorted() == ["1\n", "2\n", "3\n"]
  })
}
