// Boats that a lockkeeper strikes off, such as those that are waved in and don't come.
import tasks
import server/scenarios { close, wait, write_bytes }
import /share/samples { even_layout }
import /share/wire { Boat, Heading, Name }
import ../control { tick_interval }
import ../harness/draws { Pick, Step, Ticks }
import ../harness/rig { Rig, narrowboat }
import ../harness/scene {
  down, expect_reply, keeper, keeper_token, last_words, receive, request, send, sign_in_keeper,
  start_canal, status, survey_file, up, with_sample, with_server,
}

// Runs until Kate, who stays away, has been waved in. Dave is waiting to go the other way.
fn without_kate(heading: Heading) -> Rig {
  var rig = Rig(even_layout(each(1, 3)))
  rig.canal.set_absent("Kate", true)
  rig.request("Kate", heading)
  rig.request("Dave", if heading is :up { :down } else { :up })
  rig.run_until_event("proceed Kate")
  rig
}

// Runs until Ghost has been waved in, with Heron and Wren behind it.
fn queue_behind_ghost() {
  for boat in ["Ghost {up}", "Heron {down}", "Wren {up}"] { request(boat) }
  _ = keeper("", "proceed Ghost gate 0\n")
}

// Ghost has been struck, and the lockkeeper has heard `so_far` since `striking`.
fn expect_queue_goes_on_without_ghost(so_far: Str) {
  events = so_far + keeper("", "done Wren\n")
  expect events.starts_with("ordered shut-gate 0\ncanceled Ghost\n")
  expect events.lines().filter(line => line.starts_with("done")) == ["done Heron", "done Wren"]
  expect not events.contains("proceed Ghost")
  expect last_words("Ghost").ends_with("canceled Ghost\n")
  expect request("Ghost {up}") == "queued Ghost up 1\n"
}

test "a boat that doesn't come is never struck off by the server itself" {
  var rig = without_kate(:up)
  rig.run_for(1h)
  expect rig.control.entering()?.boat.name == "Kate" and rig.control.turns.has("Dave")
}

test "a struck boat that slips in unseen is guided through, before any opposing boat" {
  var rig = without_kate(each(Heading.all))
  rig.run_for(tick_interval * each(0..5))
  rig.control.strike("Kate")
  rig.come_late()
  rig.run_for(each(0s, 1m))
  rig.repair()
  rig.run_until_empty()
  expect rig.events_of("done") == ["Kate", "Dave"] and rig.events_of("canceled").is_empty()
}

test "a struck boat whose wave was held up on the network is guided through if it comes" {
  var rig = Rig(even_layout(2))
  rig.request("Kate", :up)
  rig.request("Dave", :down)
  while rig.control.entering() is none {
    rig.tick_canal()
    rig.tick_server()
  }

  rig.stall(0, :commands)
  rig.control.strike("Kate")
  delay = each(0ms, 500ms, 2s)
  rig.run_for(delay)
  rig.repair()
  rig.run_until_empty()
  expect rig.events_of("done") + rig.events_of("canceled")
    == if delay < 1s { ["Kate", "Dave"] } else { ["Dave", "Kate"] }
}

test "a strike stays pending wherever a halt catches the gate, even if it's shut" {
  var rig = without_kate(each(Heading.all))
  rig.control.strike("Kate")
  rig.run_until_event("ordered shut-gate")
  rig.run_for(tick_interval * each(0..=5))
  rig.control.halt(rig.now)
  rig.run_for(1m)
  expect rig.events_of("canceled").is_empty()
  rig.control.resume()
  rig.run_until_empty()
  expect rig.events_of("canceled") == ["Kate"] and rig.events_of("done") == ["Dave"]
}

test "a strike stays pending while the entrance's controller is slow" {
  var rig = Rig.sample()
  rig.canal.set_absent("Ash", true)
  rig.control.request("Ash", :up, narrowboat)
  rig.run_until_event("proceed Ash gate 0")
  rig.round_trips[0] = 600ms
  rig.run_until_event("slow 0")
  rig.events.clear()
  rig.control.strike("Ash")
  rig.run_for(30s)
  expect rig.events == ["striking Ash"]
  expect rig.status().ends_with("entering Ash up struck\nend\n")

  rig.events.clear()
  rig.round_trips[0] = 0s
  rig.run_for(30s)
  expect rig.events == ["online 0", "ordered shut-gate 0", "canceled Ash"]
}

test "a boat inside carries on while a strike is pending behind it" {
  var rig = Rig(even_layout(4))
  rig.canal.set_absent("Eric", true)
  for name in ["Dave", "Eric"] { rig.request(name, :down) }
  rig.run_until_event("proceed Eric")
  rig.cut(3)
  rig.control.strike("Eric")
  rig.run_until_event("done Dave")
  expect rig.events_of("canceled").is_empty()
  rig.repair()
  rig.run_until_event("canceled Eric")
}

type Mischance = strike_entering | strike(Pick) | come_late | repair
type Fleet = List<(Heading, Bool)> where 2 <= it.size <= 5
type Mischances = List<(Step<Mischance>, Ticks)> where it.size <= 25

test "whatever fails around a strike, no boat that comes is forgotten, and the others get through" (
  size_pick: Pick,
  fleet: Fleet,
  story: Mischances,
) {
  size = size_pick % 4 + 1
  var rig = Rig(even_layout(size)), struck = Set<Text>(), absent = Set<Text>()
  for number, (heading, is_absent) in fleet {
    rig.request("{number}", heading)
    rig.canal.set_absent("{number}", is_absent)
    if is_absent { absent.add("{number}") }
  }

  rig.run_until_event("proceed")
  for (step, ticks) in story {
    match step {
      :fault(fault) => rig.suffer(fault)
      :act(:strike_entering) => if rig.strike_entering() is some(name) { struck.add(name) }
      :act(:strike(pick)) => {
        name: Name = "{pick % fleet.size}"
        struck.add(name)
        rig.control.strike(name) catch _ {}
      }
      :act(:come_late) => rig.come_late()
      :act(:repair) => rig.repair()
    }

    rig.run_for(tick_interval * ticks)
    rig.expect_full_status()
  }

  // The lockkeeper then strikes each absent boat that's still to come, once.
  rig.repair()
  deadline = rig.now + 1h
  while not rig.control.turns.waiting.is_empty() or not rig.control.passages.is_empty() {
    expect rig.now < deadline
    if rig.control.entering() is some(passage)
        and passage.stage is not :struck
        and absent.has(passage.boat.name) {
      struck.add(passage.boat.name)
      rig.control.strike(passage.boat.name)
    }

    rig.tick()
  }

  rig.run_for(10s)
  (done, canceled) = (rig.events_of("done"), rig.events_of("canceled"))
  expect (done + canceled).sorted() == List.filled_by(fleet.size, number => "{number}")
  expect struck.has_all(Set.of(canceled)) and rig.canal.boats.all(inside => inside.is_empty())
  expect rig.events_of("lost").is_empty()
}

test "the status lists a boat that's entering, between the chambers and the queue" with scenarios {
  with_sample(_ => {
    queue_behind_ghost()
    lines = status().lines().map(line => Text(line)).last_items(5)
    expect lines[0].starts_with("chamber 2 ")
    expect lines[1..] == ["entering Ghost up", "waiting Heron down", "waiting Wren up", "end"]
  })
}

test "a boat that never comes is struck off, and the others go through" with scenarios {
  with_sample(_ => {
    queue_behind_ghost()
    wait(12s)
    _ = receive("keeper")
    reply = keeper("strike Ghost\n", "\n")
    expect reply.starts_with("striking Ghost\n")
    expect_queue_goes_on_without_ghost(reply.trim_prefix("striking Ghost\n"))
  })
}

test "a strike stays pending through a halt, and only lockkeepers hear of it" with scenarios {
  with_sample(_ => {
    request("Ghost {down}")
    _ = keeper("", "proceed Ghost gate 3\n")
    _ = expect_reply("relief", "keeper {keeper_token}\n", "end\n")
    events = "halted\nstriking Ghost\nstriking Ghost\n"
    expect keeper("halt\nstrike Ghost\nstrike Ghost\n", "striking") == events
    wait(5s)
    expect receive("keeper") == "" and receive("relief") == events
    expect status()
      .ends_with("gates=shut,open paddles=shut,shut\nentering Ghost down struck\nend\n")
    expect expect_reply("Ghost", "cancel\n", "refused")
      == "proceed Ghost gate 3\nhalted\nrefused not-waiting\n"

    expect keeper("resume\n", "canceled") == "resumed\nordered shut-gate 3\ncanceled Ghost\n"
    expect last_words("Ghost") == "resumed\ncanceled Ghost\n"
  })
}

test "a strike stays pending while the entrance's controller is lost" with scenarios {
  with_sample(simulation => {
    queue_behind_ghost()
    simulation.type_text("cut 0\n")
    _ = keeper("", "offline 0\n")
    expect keeper("strike Ghost\n", "\n") == "striking Ghost\n"
    wait(1m)
    expect receive("keeper") == ""

    simulation.type_text("restore 0\n")
    reply = keeper("", "\n")
    expect reply.starts_with("online 0\n")
    expect_queue_goes_on_without_ghost(reply.trim_prefix("online 0\n"))
  })
}

test "a boat that's struck as it crosses the entrance is guided through" with scenarios {
  with_sample(_ => {
    request("Slow {up}")
    request("Heron {down}")
    _ = keeper("", "proceed Slow gate 0\n")
    expect status().contains("gates=crossing,shut")
    events = keeper("strike Slow\n", "proceed Heron")
    expect events.starts_with("striking Slow\n")
    expect not events.cut_text("arrived Slow chamber 0\n").0.contains("shut-gate")
    expect events.cut_text("proceed Heron").0.contains("done Slow\n")

    told = last_words("Slow")
    expect told.contains("arrived Slow chamber 0\n") and told.ends_with("done Slow\n")
    expect not told.contains("canceled")
  })
}

test "a waiting boat is struck off at once, even in a halt" with scenarios {
  with_sample(_ => {
    _ = keeper("halt\n", "halted")
    for name in ["Ash", "Birch", "Cedar"] { request("{name} {up}") }
    _ = receive("keeper")
    expect keeper("strike Birch\n", "\n") == "canceled Birch\n"
    expect last_words("Birch") == "canceled Birch\n"
    expect status().ends_with("shut\nwaiting Ash up\nwaiting Cedar up\nend\n")
  })
}

test "a strike of a boat that's inside or unknown is refused, and nobody else hears"
    with scenarios {
  with_sample(_ => {
    _ = expect_reply("relief", "keeper {keeper_token}\n", "end\n")
    request("Ash {up}")
    _ = keeper("", "arrived Ash chamber 1\n")
    expect keeper("strike Ash\nstrike Nobody\nstatus\n", "end\n")
      .contains("refused inside\nrefused no-such-boat\nstatus running\n")
    for connection in ["Ash", "relief"] {
      events = expect_reply(connection, "", "done Ash\n")
      expect not events.contains("refused") and not events.contains("striking")
    }
  })
}

type Conduct = comes | stays_away | stays_away_and_hangs_up
type Conducts = List<(Heading, Conduct)> where 1 <= it.size <= 4

test "whichever boats stay away, a lockkeeper can get all the others through" (fleet: Conducts)
    with scenarios {
  set_time_limit(120s)
  with_server(2, () => {
    simulation = start_canal(survey_file(2))
    _ = keeper("keeper {keeper_token}\n", "end\n")
    var conducts = Map<Text, Conduct>()
    for number, (heading, conduct) in fleet {
      conducts["Boat{number}"] = conduct
      if conduct is not :comes { simulation.type_text("absent Boat{number}\n") }
      request("Boat{number} {if heading is :up { up } else { down }}")
    }

    var orders = "resume\n"
    while not conducts.is_empty() {
      for event in keeper(replace(edit orders, ""), "\n").lines() {
        match event.words().list() {
          ["proceed", name, ..] if conducts.get(name) != :comes => {
            if conducts.get(name) == :stays_away_and_hangs_up { close(name) }
            orders.add("strike {name}\n")
          }
          ["done", name] => expect conducts.swap_remove(name) == :comes
          ["canceled", name] =>
            expect conducts.swap_remove(name) is some(:stays_away | :stays_away_and_hangs_up)
          [kind, ..] => expect kind is not "error" | "refused" | "lost"
          [] => {}
        }
      }
    }

    expect simulation.exit_code() is none
  })
}

test "a strike has to give just one name" with scenarios {
  with_server(1, () => {
    request("Ash {up}")
    _ = sign_in_keeper()
    reply = write_bytes("keeper", each("strike\n", "strike Ash now\n", "strike Ash!\n"), 1s)
    expect reply.bytes() == "refused bad-line\n" and not reply.is_closed()
    expect receive("Ash") == ""
  })
}

test "a boat that two lockkeepers strike as its boater cancels is canceled once" with scenarios {
  with_server(1, () => {
    for name in ["Ash", "Birch"] { request("{name} {up}") }
    for keeper in ["first", "second"] { _ = send(keeper, "keeper {keeper_token}\n") }
    lines = [("first", "strike Ash\n"), ("second", "strike Ash\n"), ("Ash", "cancel\n")]
    replies = simulate(only: [], () => tasks.map(lines, ((client, line)) => send(client, line)))
    refused = "canceled Ash\nrefused no-such-boat\n"
    expect replies.has(refused)
    expect replies[..2].all(reply => reply == refused or reply == "canceled Ash\n")
    expect replies[2] == "canceled Ash\n"
    expect sign_in_keeper() == "status halted\nchamber 0 offline\nwaiting Birch up\nend\n"
  })
}
