// Boats that a lockkeeper promotes. These tests run the real server and the real simulator.
import server/scenarios { close, wait }
import ./scene { expect_reply, keeper, keeper_token, lines_of, status, up, waved_in, with_queue }

fn promote(name: Str) {
  expect keeper("promote {name}\n", "\n") == "promoted {name}\n"
}

fn alone(names: [Str]) -> List<Text> { names.map(name => "{name} {up} alone") }

test "a promoted boat is listed first and goes first, and no other boater hears of it"
    with scenarios {
  with_queue(alone(["Ash", "Birch", "Cedar"]), _ => {
    _ = expect_reply("relief", "keeper {keeper_token}\n", "end\n")
    promote("Cedar")
    for connection in ["Cedar", "relief"] {
      expect expect_reply(connection, "", "\n") == "promoted Cedar\n"
    }

    wait(5s)
    halted = status()
    expect halted.starts_with("status halted\n") and not halted.contains("ordered")
    expect lines_of(halted, "waiting")
      == ["Cedar up alone promoted", "Ash up alone", "Birch up alone"]
    expect waved_in(keeper("resume\n", "done Birch\n")) == "Cedar Ash Birch"
    for name in ["Ash", "Birch"] {
      expect not expect_reply(name, "", "done").contains("promoted")
    }
  })
}

test "promoted boats go in the order that they were first promoted" with scenarios {
  with_queue(alone(["Ash", "Birch", "Cedar"]), _ => {
    for name in ["Cedar", "Birch", "Cedar"] { promote(name) }
    expect waved_in(keeper("resume\n", "done Ash\n")) == "Cedar Birch Ash"
    expect lines_of(expect_reply("Cedar", "", "done"), "promoted") == ["Cedar", "Cedar"]
  })
}

test "a promotion ends when the boat leaves the queue" with scenarios {
  with_queue(alone(["Ash", "Birch"]), _ => {
    promote("Birch")
    (client, line) = each(("Birch", "cancel\n"), ("keeper", "strike Birch\n"), ("Birch", "ahoy\n"))
    _ = expect_reply(client, line, if line == "ahoy\n" { "error" } else { "canceled Birch\n" })
    close("Birch")
    expect expect_reply("Birch", "request Birch {up} alone\n", "queued")
      == "halted\nqueued Birch up 2\n"
    expect lines_of(status(), "waiting") == ["Ash up alone", "Birch up alone"]
    expect waved_in(keeper("resume\n", "done Birch\n")) == "Ash Birch"
  })
}
