// Boats that are waved in and don't come. These tests run the real server and the real simulator.
import server/scenarios { HostProcess, close, wait, write_bytes_until }
import /share/wire { Heading }
import ./scene { expect_reply, keeper_token, start_canal, survey_file, with_server, with_survey }

const sample_file: [u8] = embed "../staircase.json"
const sample: Text = sample_file.utf8_lossy()

// Runs the sample staircase. It gives `scenario` the simulator, once every controller is connected
// and the lockkeeper has resumed. Ghost is absent.
fn with_sample(scenario: fn(HostProcess)) {
  with_survey(sample, () => {
    simulation = start_canal(sample)
    simulation.type_text("absent Ghost\n")
    wait(1s)
    _ = expect_reply("keeper", "keeper {keeper_token}\nresume\n", "resumed")
    scenario(simulation)
    expect simulation.exit_code() is none
  })
}

// Each boater's connection has the name of its boat.
fn request(name: Str, heading: Str) -> Text {
  expect_reply(name, "request {name} {heading} 17000 2100 800\n", "queued {name}")
}

// Returns all that has arrived on the connection by now.
fn heard(connection: Str) -> Text { expect_reply(connection, "", "") }

test "a boat that doesn't come is waved three times in 12 seconds" with scenarios {
  with_sample(_ => {
    _ = request("Ghost", "up")
    first = expect_reply("Ghost", "", "proceed")
    wait(12s)
    expect first + heard("Ghost") == "proceed Ghost gate 0\n".repeat(3)
  })
}

fn status() -> Text { expect_reply("keeper", "status\n", "end\n") }

// Runs until Ghost has been waved in, with Heron and Wren behind it.
fn queue_behind_ghost() {
  for (name, heading) in [("Ghost", "up"), ("Heron", "down"), ("Wren", "up")] {
    _ = request(name, heading)
  }

  _ = expect_reply("keeper", "", "proceed Ghost gate 0\n")
}

test "the status lists a boat that's entering, between the chambers and the queue" with scenarios {
  with_sample(_ => {
    queue_behind_ghost()
    lines = status().lines().map(line => Text(line)).last_items(5)
    expect lines[0].starts_with("chamber 2 ")
    expect lines[1..] == ["entering Ghost up", "waiting Heron down", "waiting Wren up", "end"]
  })
}

// Returns the rest of what a boater hears, up to the end of its connection.
fn last_words(name: Str) -> Text {
  reply = write_bytes_until(name, "", 2m, so_far => so_far.is_closed())
  expect reply.is_closed()
  close(name)
  reply.bytes().utf8_lossy()
}

// Ghost has been struck, and the lockkeeper has heard `so_far` since `striking`.
fn expect_queue_goes_on_without_ghost(so_far: Str) {
  events = so_far + expect_reply("keeper", "", "done Wren\n")
  expect events.starts_with("ordered shut-gate 0\ncanceled Ghost\n")
  expect events.lines().filter(line => line.starts_with("done")) == ["done Heron", "done Wren"]
  expect not events.contains("proceed Ghost")
  expect last_words("Ghost").ends_with("canceled Ghost\n")
  expect request("Ghost", "up") == "queued Ghost up 1\n"
}

test "a boat that never comes is struck off, and the others go through" with scenarios {
  with_sample(_ => {
    queue_behind_ghost()
    wait(12s)
    _ = heard("keeper")
    reply = expect_reply("keeper", "strike Ghost\n", "\n")
    expect reply.starts_with("striking Ghost\n")
    expect_queue_goes_on_without_ghost(reply.trim_prefix("striking Ghost\n"))
  })
}

type Conduct = comes | stays_away | stays_away_and_hangs_up
type Fleet = List<(Heading, Conduct)> where 1 <= it.size <= 4

test "whichever boats stay away, a lockkeeper can get all the others through" (fleet: Fleet)
    with scenarios {
  set_time_limit(120s)
  with_server(2, () => {
    simulation = start_canal(survey_file(2))
    _ = expect_reply("keeper", "keeper {keeper_token}\n", "end\n")
    var conducts = Map<Text, Conduct>()
    for number, (heading, conduct) in fleet {
      conducts["Boat{number}"] = conduct
      if conduct is not :comes { simulation.type_text("absent Boat{number}\n") }
      _ = request("Boat{number}", heading.name)
    }

    var orders = "resume\n"
    while not conducts.is_empty() {
      for event in expect_reply("keeper", replace(edit orders, ""), "\n").lines() {
        match event.words().list() {
          ["proceed", name, ..] if conducts.get(name) != :comes => {
            if conducts.get(name) == :stays_away_and_hangs_up { close(name) }
            orders.add("strike {name}\n")
          }
          ["done", name] => expect conducts.swap_remove(name) == :comes
          ["canceled", name] =>
            expect conducts.swap_remove(name) is some(:stays_away | :stays_away_and_hangs_up)
          [kind, ..] => expect kind is not "error" | "refused" | "lost"
          [] => {}
        }
      }
    }

    expect simulation.exit_code() is none
  })
}
