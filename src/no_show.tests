// Boats that are waved in and don't come. These tests run the real server and the real simulator.
import server/scenarios { close, wait, write_bytes_until }
import /share/wire { Boat, Heading }
import ./harness/scene {
  down, expect_reply, keeper, keeper_token, receive, request, start_canal, status, survey_file, up,
  with_sample, with_server,
}

test "a boat that doesn't come is waved three times in 12 seconds" with scenarios {
  with_sample(_ => {
    request("Ghost {up}")
    first = expect_reply("Ghost", "", "proceed")
    wait(12s)
    expect first + receive("Ghost") == "proceed Ghost gate 0\n".repeat(3)
  })
}

// Runs until Ghost has been waved in, with Heron and Wren behind it.
fn queue_behind_ghost() {
  for boat in ["Ghost {up}", "Heron {down}", "Wren {up}"] { request(boat) }
  _ = keeper("", "proceed Ghost gate 0\n")
}

test "the status lists a boat that's entering, between the chambers and the queue" with scenarios {
  with_sample(_ => {
    queue_behind_ghost()
    lines = status().lines().map(line => Text(line)).last_items(5)
    expect lines[0].starts_with("chamber 2 ")
    expect lines[1..] == ["entering Ghost up", "waiting Heron down", "waiting Wren up", "end"]
  })
}

// Returns the rest of what a boater hears, up to the end of its connection.
fn last_words(name: Str) -> Text {
  reply = write_bytes_until(name, "", 2m, so_far => so_far.is_closed())
  expect reply.is_closed()
  close(name)
  reply.bytes().utf8_lossy()
}

// Ghost has been struck, and the lockkeeper has heard `so_far` since `striking`.
fn expect_queue_goes_on_without_ghost(so_far: Str) {
  events = so_far + keeper("", "done Wren\n")
  expect events.starts_with("ordered shut-gate 0\ncanceled Ghost\n")
  expect events.lines().filter(line => line.starts_with("done")) == ["done Heron", "done Wren"]
  expect not events.contains("proceed Ghost")
  expect last_words("Ghost").ends_with("canceled Ghost\n")
  expect request("Ghost {up}") == "queued Ghost up 1\n"
}

test "a boat that never comes is struck off, and the others go through" with scenarios {
  with_sample(_ => {
    queue_behind_ghost()
    wait(12s)
    _ = receive("keeper")
    reply = keeper("strike Ghost\n", "\n")
    expect reply.starts_with("striking Ghost\n")
    expect_queue_goes_on_without_ghost(reply.trim_prefix("striking Ghost\n"))
  })
}

test "a strike stays pending through a halt, and only lockkeepers hear of it" with scenarios {
  with_sample(_ => {
    request("Ghost {down}")
    _ = keeper("", "proceed Ghost gate 3\n")
    _ = expect_reply("relief", "keeper {keeper_token}\n", "end\n")
    events = "halted\nstriking Ghost\nstriking Ghost\n"
    expect keeper("halt\nstrike Ghost\nstrike Ghost\n", "striking") == events
    wait(5s)
    expect receive("keeper") == "" and receive("relief") == events
    expect status()
      .ends_with("gates=shut,open paddles=shut,shut\nentering Ghost down struck\nend\n")
    expect expect_reply("Ghost", "cancel\n", "refused")
      == "proceed Ghost gate 3\nhalted\nrefused not-waiting\n"

    expect keeper("resume\n", "canceled") == "resumed\nordered shut-gate 3\ncanceled Ghost\n"
    expect last_words("Ghost") == "resumed\ncanceled Ghost\n"
  })
}

test "a strike stays pending while the entrance's controller is lost" with scenarios {
  with_sample(simulation => {
    queue_behind_ghost()
    simulation.type_text("cut 0\n")
    _ = keeper("", "offline 0\n")
    expect keeper("strike Ghost\n", "\n") == "striking Ghost\n"
    wait(1m)
    expect receive("keeper") == ""

    simulation.type_text("restore 0\n")
    reply = keeper("", "\n")
    expect reply.starts_with("online 0\n")
    expect_queue_goes_on_without_ghost(reply.trim_prefix("online 0\n"))
  })
}

test "a boat that's struck as it crosses the entrance is guided through" with scenarios {
  with_sample(_ => {
    request("Slow {up}")
    request("Heron {down}")
    _ = keeper("", "proceed Slow gate 0\n")
    expect status().contains("gates=crossing,shut")
    events = keeper("strike Slow\n", "proceed Heron")
    expect events.starts_with("striking Slow\n")
    expect not events.cut_text("arrived Slow chamber 0\n").0.contains("shut-gate")
    expect events.cut_text("proceed Heron").0.contains("done Slow\n")

    told = last_words("Slow")
    expect told.contains("arrived Slow chamber 0\n") and told.ends_with("done Slow\n")
    expect not told.contains("canceled")
  })
}

test "a waiting boat is struck off at once, even in a halt" with scenarios {
  with_sample(_ => {
    _ = keeper("halt\n", "halted")
    for name in ["Ash", "Birch", "Cedar"] { request("{name} {up}") }
    _ = receive("keeper")
    expect keeper("strike Birch\n", "\n") == "canceled Birch\n"
    expect last_words("Birch") == "canceled Birch\n"
    expect status().ends_with("shut\nwaiting Ash up\nwaiting Cedar up\nend\n")
  })
}

test "a strike of a boat that's inside or unknown is refused, and nobody else hears"
    with scenarios {
  with_sample(_ => {
    _ = expect_reply("relief", "keeper {keeper_token}\n", "end\n")
    request("Ash {up}")
    _ = keeper("", "arrived Ash chamber 1\n")
    expect keeper("strike Ash\nstrike Nobody\nstatus\n", "end\n")
      .contains("refused inside\nrefused no-such-boat\nstatus running\n")
    for connection in ["Ash", "relief"] {
      events = expect_reply(connection, "", "done Ash\n")
      expect not events.contains("refused") and not events.contains("striking")
    }
  })
}

type Conduct = comes | stays_away | stays_away_and_hangs_up
type Fleet = List<(Heading, Conduct)> where 1 <= it.size <= 4

test "whichever boats stay away, a lockkeeper can get all the others through" (fleet: Fleet)
    with scenarios {
  set_time_limit(120s)
  with_server(2, () => {
    simulation = start_canal(survey_file(2))
    _ = keeper("keeper {keeper_token}\n", "end\n")
    var conducts = Map<Text, Conduct>()
    for number, (heading, conduct) in fleet {
      conducts["Boat{number}"] = conduct
      if conduct is not :comes { simulation.type_text("absent Boat{number}\n") }
      request("Boat{number} {if heading is :up { up } else { down }}")
    }

    var orders = "resume\n"
    while not conducts.is_empty() {
      for event in keeper(replace(edit orders, ""), "\n").lines() {
        match event.words().list() {
          ["proceed", name, ..] if conducts.get(name) != :comes => {
            if conducts.get(name) == :stays_away_and_hangs_up { close(name) }
            orders.add("strike {name}\n")
          }
          ["done", name] => expect conducts.swap_remove(name) == :comes
          ["canceled", name] =>
            expect conducts.swap_remove(name) is some(:stays_away | :stays_away_and_hangs_up)
          [kind, ..] => expect kind is not "error" | "refused" | "lost"
          [] => {}
        }
      }
    }

    expect simulation.exit_code() is none
  })
}
