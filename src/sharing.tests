// Boats that share the sample staircase. These tests run the real server and the real simulator.
import server/scenarios { wait }
import ./harness/scene { down, expect_reply, keeper, lines_of, status, up, waved_in, with_queue }

test "two boats go through as a pair, and each gate is opened once" with scenarios {
  with_queue(["Ash {up}", "Birch {up}"], _ => {
    var events = keeper("resume\n", "arrived Birch chamber 1\n")
    events += status()
    expect lines_of(events, "chamber 1")[0].ends_with(" boat=Ash,up boat=Birch,up")
    events += keeper("", "done Birch\n")
    expect events.contains("ordered wave 0 Birch up 17000 2100 800\n")
    expect lines_of(events, "ordered open-gate") == ["0", "1", "2", "3"]

    passage = events.lines().filter(line => {
      line.cut(' ').0 is not "ordered" | "status" | "chamber" | "end"
    })

    expect passage.join("\n") == """
      resumed
      proceed Ash gate 0
      arrived Ash chamber 0
      sharing Ash Birch
      proceed Birch gate 0
      arrived Birch chamber 0
      proceed Ash gate 1
      arrived Ash chamber 1
      proceed Birch gate 1
      arrived Birch chamber 1
      proceed Ash gate 2
      arrived Ash chamber 2
      proceed Birch gate 2
      arrived Birch chamber 2
      proceed Ash gate 3
      done Ash
      proceed Birch gate 3
      done Birch
      """

    for name in ["Ash", "Birch"] {
      told = expect_reply(name, "", "done")
      expect told.lines() == passage.filter(line => line == "resumed" or line.contains(name))
    }
  })
}

test "six boats go as three pairs, and no other boater hears of a pair" with scenarios {
  hull = each(up, down)
  with_queue(List.filled_by(6, number => "B{number} {hull}"), _ => {
    expect lines_of(keeper("resume\n", "done B5"), "sharing") == ["B0 B1", "B2 B3", "B4 B5"]
    expect lines_of(expect_reply("B2", "", "done"), "sharing") == ["B2 B3"]
  })
}

test "boats share if they fit abreast or in line, to the millimeter" with scenarios {
  (first, second, pairs) = each(
    ("17000 2150", "17000 2150", 1),
    ("17000 2150", "17000 2151", 0),
    ("9250 4000", "9250 4000", 1),
    ("9250 4000", "9251 4000", 0),
  )

  with_queue(["Ash up {first} 800", "Birch up {second} 800"], _ => {
    events = keeper("resume\n", "done Birch\n")
    expect lines_of(events, "sharing").size == pairs
    expect lines_of(events, "done") == ["Ash", "Birch"]
  })
}

test "a partner passes a boat that doesn't fit, and one that goes alone" with scenarios {
  with_queue(["Ash {up}", "Barge up 18000 4000 800", "Skiff {up} alone", "Birch {up}"], _ => {
    expect lines_of(status(), "waiting") == ["Ash up", "Barge up", "Skiff up alone", "Birch up"]
    events = keeper("resume\n", "done Skiff\n")
    expect waved_in(events) == "Ash Birch Barge Skiff"
    expect lines_of(events, "sharing") == ["Ash Birch"]
  })
}

test "a partner is never the fourth to pass a boat" with scenarios {
  others = ["Birch", "Cedar", "Dove", "Elm"].map(name => "{name} {up}")
  with_queue(["Ash {up} alone", "Heron {down}"] + others, _ => {
    events = keeper("resume\n", "done Elm\n")
    expect waved_in(events) == "Ash Birch Cedar Dove Heron Elm"
    expect lines_of(events, "sharing") == ["Birch Cedar"]
  })
}

test "a boat waits for its partner until that's struck off, and gets no other" with scenarios {
  with_queue(["Ash {up}", "Ghost {up}", "Wren {up}"], _ => {
    var before = keeper("resume\n", "sharing Ash Ghost\n")
    wait(12s)
    before += status()
    expect lines_of(before, "sharing") == ["Ash Ghost"] and not before.contains("shut-gate")
    expect lines_of(before, "chamber 0")[0].contains("gates=open,shut")
    expect before.ends_with("entering Ghost up\nwaiting Wren up\nend\n")

    events = keeper("strike Ghost\n", "done Wren\n")
    expect events.starts_with("striking Ghost\nordered shut-gate 0\ncanceled Ghost\n")
    expect lines_of(events, "done") == ["Ash", "Wren"] and not events.contains("sharing")
  })
}

test "neither boat of a pair is grounded, and an opposing boat waits for both" with scenarios {
  (first, second) = each((600, 1_280), (1_280, 600))
  with_queue(["Ash down 17000 2100 {first}", "Birch down 17000 2100 {second}", "Heron {up}"], _ => {
    events = keeper("resume\n", "proceed Heron")
    expect lines_of(events, "sharing") == ["Ash Birch"]
    expect events.cut_text("proceed Heron").0.contains("done Birch\n")
    for chamber, bed in [-1_500, 1_600, 4_100] {
      since = events.cut_text("arrived Ash chamber {chamber}").1 else panic("Ash never came")
      orders =
        lines_of(since.cut_text("proceed Birch gate {chamber}").0, "ordered open-paddle {chamber}")
      expect not orders.is_empty()
      for cutoffs in orders {
        expect cutoffs.cut(' ').0.to_int() is some(floor) and floor >= bed + 1_380
      }
    }
  })
}
