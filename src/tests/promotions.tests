// Boats that a lockkeeper promotes.
import tasks
import server/scenarios { HostProcess, close, wait }
import ../harness/scene {
  down, expect_reply, keeper, keeper_token, lines_of, receive, request, send, sign_in_keeper,
  status, up, waved_in, with_queue, with_server,
}

fn promote(name: Str) {
  expect keeper("promote {name}\n", "\n") == "promoted {name}\n"
}

fn alone(names: [Str]) -> List<Text> { names.map(name => "{name} {up} alone") }

// Both lines were heard, and in this order.
fn expect_in_order(events: Str, earlier: Str, later: Str) {
  expect events.contains(later) and events.cut_text(later).0.contains(earlier)
}

// Promotes the third boat while Ash is entering, and returns the events up to `done Birch`.
fn promote_behind_ash(simulation: HostProcess, name: Str) -> Text {
  simulation.type_text("absent Ash\n")
  before = keeper("resume\n", "proceed Ash gate 0\n")
  expect keeper("promote Ash\n", "\n") == "refused not-waiting\n"
  promote(name)
  simulation.type_text("present Ash\n")
  before + keeper("", "done Birch\n")
}

test "a promoted boat is listed first and goes first, and no other boater hears of it"
    with scenarios {
  with_queue(alone(["Ash", "Birch", "Cedar"]), _ => {
    _ = expect_reply("relief", "keeper {keeper_token}\n", "end\n")
    promote("Cedar")
    for connection in ["Cedar", "relief"] {
      expect expect_reply(connection, "", "\n") == "promoted Cedar\n"
    }

    wait(5s)
    halted = status()
    expect halted.starts_with("status halted\n") and not halted.contains("ordered")
    expect lines_of(halted, "waiting")
      == ["Cedar up alone promoted", "Ash up alone", "Birch up alone"]
    expect waved_in(keeper("resume\n", "done Birch\n")) == "Cedar Ash Birch"
    for name in ["Ash", "Birch"] {
      expect not expect_reply(name, "", "done").contains("promoted")
    }
  })
}

test "promoted boats go in the order that they were first promoted" with scenarios {
  with_queue(alone(["Ash", "Birch", "Cedar"]), _ => {
    for name in ["Cedar", "Birch", "Cedar"] { promote(name) }
    expect waved_in(keeper("resume\n", "done Ash\n")) == "Cedar Birch Ash"
    expect lines_of(expect_reply("Cedar", "", "done"), "promoted") == ["Cedar", "Cedar"]
  })
}

test "a promotion ends when the boat leaves the queue" with scenarios {
  with_queue(alone(["Ash", "Birch"]), _ => {
    promote("Birch")
    too_long = "x".repeat(513) + "\n"
    (client, line) =
      each(("Birch", "cancel\n"), ("keeper", "strike Birch\n"), ("Birch", too_long[..]))
    _ = expect_reply(client, line, if line == too_long { "error" } else { "canceled Birch\n" })
    close("Birch")
    expect expect_reply("Birch", "request Birch {up} alone\n", "queued")
      == "halted\nqueued Birch up 2\n"
    expect lines_of(status(), "waiting") == ["Ash up alone", "Birch up alone"]
    expect waved_in(keeper("resume\n", "done Birch\n")) == "Ash Birch"
  })
}

test "a promoted boat goes ahead of a pair that's heading the other way" with scenarios {
  with_queue(["Ash {up}", "Birch {up}", "Heron {down}"], _ => {
    promote("Heron")
    events = keeper("resume\n", "done Birch\n")
    expect waved_in(events) == "Heron Ash Birch"
    expect_in_order(events, "done Heron\n", "proceed Ash")
    expect lines_of(events, "sharing") == ["Ash Birch"]
  })
}

test "a promoted boat is given a partner" with scenarios {
  with_queue(["Ash {up}", "Birch {up}", "Cedar {up}"], _ => {
    promote("Cedar")
    events = keeper("resume\n", "done Birch\n")
    expect waved_in(events) == "Cedar Ash Birch"
    expect lines_of(events, "sharing") == ["Cedar Ash"]
  })
}

test "a boat that's entering carries on, and none joins or follows it past a promoted boat"
    with scenarios {
  with_queue(["Ash {up}", "Birch {up}", "Heron {down}"], simulation => {
    events = promote_behind_ash(simulation, "Heron")
    expect not events.contains("sharing")
    expect_in_order(events, "done Ash\n", "proceed Heron")
    expect_in_order(events, "done Heron\n", "proceed Birch")
  })
}

test "a promoted boat is the partner of one that has just come in" with scenarios {
  with_queue(["Ash {up}", "Birch {up}", "Cedar {up}"], simulation => {
    events = promote_behind_ash(simulation, "Cedar")
    expect waved_in(events) == "Ash Cedar Birch"
    expect lines_of(events, "sharing") == ["Ash Cedar"]
  })
}

test "a promotion can't call back a boat that's inside" with scenarios {
  with_queue(["Ash {up}"], _ => {
    _ = keeper("resume\n", "arrived Ash chamber 1\n")
    expect lines_of(keeper("promote Ash\n", "done Ash\n"), "refused") == ["not-waiting"]
  })
}

test "a fourth promoted boat is listed behind the boat that the others pass, and waits for it"
    with scenarios {
  with_queue(alone(["Ash", "Birch", "Cedar", "Dove", "Elm"]), _ => {
    for name in ["Birch", "Cedar", "Dove", "Elm"] { promote(name) }
    expect lines_of(status(), "waiting")[2..]
      == ["Dove up alone promoted", "Ash up alone", "Elm up alone promoted"]
    expect waved_in(keeper("resume\n", "done Elm\n")) == "Birch Cedar Dove Ash Elm"
  })
}

test "a boat gets its turn, though each newcomer is promoted past it" with scenarios {
  with_queue(["Heron {down}"], _ => {
    var events = ""
    for number in 1..=4 {
      request("B{number} {up} alone")
      next = if number < 4 { "B{number} gate 0" } else { Text("Heron") }
      events += keeper("promote B{number}\nresume\n", "proceed {next}")
      events += keeper("halt\n", "halted")
    }

    events += keeper("resume\n", "done B4\n")
    expect waved_in(events) == "B1 B2 B3 Heron B4"
  })
}

test "a promotion that's refused or isn't understood changes nothing" with scenarios {
  (client, line, refusal) = each(
    ("keeper", "promote Nobody", "refused not-waiting"),
    ("keeper", "promote", "refused bad-line"),
    ("keeper", "promote a.b", "refused bad-line"),
    ("keeper", "promote Ash now", "refused bad-line"),
    ("stranger", "promote Ash", "error bad-line"),
  )

  with_server(1, () => {
    request("Ash {up}")
    _ = sign_in_keeper()
    _ = send("relief", "keeper {keeper_token}\n")
    expect send(client, "{line}\n") == "{refusal}\n"
    expect receive("Ash") == ""
    expect send("relief", "status\n") == "status halted\nchamber 0 offline\nwaiting Ash up\nend\n"
  })
}

test "boats that lockkeepers promote at once, as one cancels, are listed as they were announced"
    with scenarios {
  with_server(1, () => {
    for name in ["Ash", "Birch", "Cedar", "Dove"] { request("{name} {up}") }
    for keeper in ["first", "second", "relief"] { _ = send(keeper, "keeper {keeper_token}\n") }
    lines = [
      ("first", "promote Cedar\n"),
      ("second", "promote Dove\npromote Birch\n"),
      ("Dove", "cancel\n"),
    ]

    replies = simulate(only: [], () => tasks.map(lines, ((client, line)) => send(client, line)))
    events = receive("relief")
    expect replies[1].contains("refused not-waiting\n") != events.contains("promoted Dove\n")
    expect replies[2] == events.lines().filter(line => line.ends_with("Dove")).join("\n") + "\n"

    promoted = events.lines().filter(line => not line.ends_with("Dove"))
    expect promoted.sorted() == ["promoted Birch", "promoted Cedar"]
    front = promoted.map(line => "waiting {line.trim_prefix("promoted ")} up promoted\n").join("")
    expect sign_in_keeper() == "status halted\nchamber 0 offline\n{front}waiting Ash up\nend\n"
  })
}
