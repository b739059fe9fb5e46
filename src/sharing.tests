// Boats that share the sample staircase. These tests run the real server and the real simulator.
import server/scenarios { HostProcess }
import ./scene { expect_reply, keeper_token, with_sample }

const up = "up 17000 2100 800"
const down = "down 17000 2100 800"

// Each boater's connection has the name of its boat.
fn request(boat: Str) {
  _ = expect_reply(boat.cut(' ').0, "request {boat}\n", "queued")
}

// Halts the staircase, and has these boats ask in turn.
fn with_queue(boats: [Text], scenario: fn(HostProcess)) {
  with_sample(simulation => {
    _ = keeper("halt\n", "halted")
    for boat in boats { request(boat) }
    _ = status()
    scenario(simulation)
  })
}

fn keeper(text: Str, expected: Str) -> Text { expect_reply("keeper", text, expected) }

fn status() -> Text { keeper("status\n", "end\n") }

// The rest of each line that begins with these words.
fn lines_of(events: Str, kind: Str) -> List<Text> {
  events.lines().filter_map(line => line.strip_prefix("{kind} ").map(rest => Text(rest)))
}

test "two boats go through as a pair, and each gate is opened once" with scenarios {
  with_queue(["Ash {up}", "Birch {up}"], _ => {
    var events = keeper("resume\n", "arrived Birch chamber 1\n")
    events += status()
    expect lines_of(events, "chamber 1")[0].ends_with(" boat=Ash,up boat=Birch,up")
    events += keeper("", "done Birch\n")
    expect events.contains("ordered wave 0 Birch up 17000 2100 800\n")
    expect lines_of(events, "ordered open-gate") == ["0", "1", "2", "3"]

    passage = events.lines().filter(line => {
      line.cut(' ').0 is not "ordered" | "status" | "chamber" | "end"
    })

    expect passage.join("\n") == """
      resumed
      proceed Ash gate 0
      arrived Ash chamber 0
      sharing Ash Birch
      proceed Birch gate 0
      arrived Birch chamber 0
      proceed Ash gate 1
      arrived Ash chamber 1
      proceed Birch gate 1
      arrived Birch chamber 1
      proceed Ash gate 2
      arrived Ash chamber 2
      proceed Birch gate 2
      arrived Birch chamber 2
      proceed Ash gate 3
      done Ash
      proceed Birch gate 3
      done Birch
      """

    for name in ["Ash", "Birch"] {
      told = expect_reply(name, "", "done")
      expect told.lines() == passage.filter(line => line == "resumed" or line.contains(name))
    }
  })
}

test "six boats go as three pairs, and no other boater hears of a pair" with scenarios {
  hull = each(up, down)
  with_queue(List.filled_by(6, number => "B{number} {hull}"), _ => {
    expect lines_of(keeper("resume\n", "done B5"), "sharing") == ["B0 B1", "B2 B3", "B4 B5"]
    expect lines_of(expect_reply("B2", "", "done"), "sharing") == ["B2 B3"]
  })
}
