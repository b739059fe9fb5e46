// Boats that are inside when the server restarts. These tests run the real server and the real
// simulator.
import server/scenarios { wait }
import ./harness/scene {
  expect_reply, keeper, keeper_token, lines_of, request, restart_server, status, up, with_sample,
}

// Returns the first status that shows Ash.
fn restart_until_ash_shows() -> Text {
  restart_server(["keeper", "Ash"])
  var text = keeper("keeper {keeper_token}\n", "end\n")
  while not text.contains("boat=Ash,up") { text = status() }
  text
}

test "a boat is inside once the status shows it, though the controller above it is away"
    with scenarios {
  with_sample(simulation => {
    request("Ash {up}")
    _ = keeper("", "arrived Ash chamber 0\n")
    _ = keeper("halt\n", "halted")
    simulation.type_text("cut 1\n")
    _ = restart_until_ash_shows()
    expect expect_reply("Ash", "request Ash {up}\n", "\n") == "refused name-in-use\n"
    expect keeper("promote Ash\n", "\n") == "refused not-waiting\n"
    expect keeper("strike Ash\n", "\n") == "refused inside\n"
    expect expect_reply("Ash", "follow Ash\n", "\n")
      == "halted\noffline 1\nfollowing Ash chamber 0\n"

    simulation.type_text("restore 1\n")
    _ = keeper("resume\n", "resumed")
    told = expect_reply("Ash", "", "done Ash\n")
    expect lines_of(told, "proceed Ash gate") == ["1", "2", "3"]
    expect lines_of(told, "arrived Ash chamber") == ["0", "1", "2"]
  })
}

test "a boat that's found crossing its exit can be followed, and is done with no resume"
    with scenarios {
  with_sample(_ => {
    request("Ash {up}")
    _ = keeper("", "proceed Ash gate 3\n")
    expect lines_of(restart_until_ash_shows(), "chamber 2")[0].contains("gates=shut,crossing")
    expect expect_reply("Ash", "follow Ash\n", "\n") == "halted\nfollowing Ash chamber 2\n"
    wait(10s)
    expect expect_reply("Ash", "", "\n") == "done Ash\n"
    expect keeper("", "\n") == "done Ash\n"
  }, speed: 15)
}
