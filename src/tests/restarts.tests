// Boats that are inside when the server restarts, and so are taken over from the readings.
import server/scenarios { close, wait }
import /share/layout { Dimensions, Hull }
import /share/samples { ash, birch, dave, even_layout, layout_of, usual }
import /share/wire { Boat, Heading, Name }
import ../control { tick_interval }
import ../harness/draws { Pick, Ticks }
import ../harness/puppets { Puppets, sample_at_rest }
import ../harness/rig { Rig, mid_transfer }
import ../harness/scene {
  down, expect_held, expect_reply, keeper, keeper_token, last_words, lines_of, receive, request,
  restart_server, send, sign_in_keeper, start_transfer, status, up, with_queue, with_sample,
  with_server,
}

// The names in the status's lines for the chambers.
fn Rig.shown_inside(self) -> List<Name> {
  @status().words().filter_map(word => Name.of((try word.strip_prefix("boat=")).cut(',').0))
}

// Returns the first status that shows Ash.
fn restart_until_ash_shows() -> Text {
  restart_server(["keeper", "Ash"])
  var text = keeper("keeper {keeper_token}\n", "end\n")
  while not text.contains("boat=Ash,up") { text = status() }
  text
}

// Halts as Ash crosses the gate, and restarts the server once Ash is through.
fn restart_behind_ash(gate: Int) {
  _ = keeper("resume\n", "proceed Ash gate {gate}\n")
  expect status().contains("crossing")
  _ = keeper("halt\n", "arrived Ash chamber {gate}\n")
  restart_server(["keeper", "Ash"])
  wait(2s)
  expect keeper("keeper {keeper_token}\n", "end\n").count("confirmed") == 3
}

test "a server that restarts takes over the boat inside, and keeps opposing boats out" {
  var rig = mid_transfer()
  rig.restart_server()
  rig.request("Dave", :down)
  rig.repair()
  rig.run_until_empty()
  expect rig.events_of("done") == ["Kate", "Dave"]
}

test "after a restart, nothing is ordered until every controller has reported" {
  var rig = Rig(even_layout(4))
  rig.request("Kate", :up)
  rig.run_until_event("arrived Kate chamber 0")
  rig.restart_server()
  rig.events.clear()
  rig.control.resume()
  for chamber in 0..3 { rig.connect(chamber) }
  rig.run_for(1m)
  expect rig.events_of("ordered").is_empty()
  rig.connect(3)
  rig.run_until_event("done Kate")
}

test "after a restart, a boat that's reported but not yet confirmed counts as inside" {
  var rig = mid_transfer()
  rig.restart_server()
  rig.connect(0)
  rig.run_for(1s)
  expect rig.control.interlock.picture.confirmed(0, rig.now) is none
  expect rig.control.strike("Kate") fails :inside
  expect rig.control.strike("Dave") fails :no_such_boat
}

type HeadStart = Int where 0 <= it <= 300

test "wherever a restart finds a boat, it's inside once the status shows it, and is done once" (
  heading: Heading,
  head_start: HeadStart,
  outages: [Ticks; 3],
  asks_again: Bool,
) {
  var rig = Rig(even_layout(3)), shown = List<Name>()
  hull = Hull { length: 17_000, beam: 1_950, draft: 800 }
  for name in ["Ash", "Birch"] { rig.control.request(name, heading, hull) }
  rig.run_until_event("proceed Ash")
  rig.run_for(tick_interval * head_start)
  rig.restart_server()
  rig.events.clear()
  if asks_again { rig.control.request("Ash", heading, hull) }
  for ticks in 0..=80 {
    for chamber, outage in outages {
      if outage == ticks { rig.connect(chamber) }
    }

    rig.tick()
    for name in rig.shown_inside() {
      shown.push_unique(name)
      expect rig.control.passage_of(name) is some(passage)
        and rig.control.chamber_of(passage) is some(chamber)
        and rig.control.interlock.picture.posts[chamber].shows(name)
      expect rig.control.request(name, heading, hull) fails :name_in_use
      expect rig.control.promote(name) fails :not_waiting
      expect rig.control.strike(name) fails :inside
    }
  }

  rig.repair()
  rig.run_until_empty()
  for name in shown {
    expect rig.events_of("done").count(done => done == name) == 1
  }
}

test "a boat that asks again after a restart, and is then found inside, goes through once" {
  var rig = mid_transfer()
  rig.restart_server()
  rig.request("Kate", :up)
  rig.repair()
  rig.run_until_empty()
  expect rig.events_of("done") == ["Kate"]
}

test "a boater whose name turns out to be that of another boat inside is told it has no place" {
  var rig = mid_transfer()
  rig.restart_server()
  rig.events.clear()
  rig.request("Kate", :down)
  rig.repair()
  rig.run_until_event("arrived Kate")
  expect rig.events.filter(event => event.contains("Kate")).first_items(3)
    == ["queued Kate down 1", "canceled Kate", "arrived Kate chamber 0"]
}

test "a waiting namesake of another length or beam isn't the boat inside" {
  var rig = mid_transfer()
  rig.restart_server()
  hull: Hull = rig.control.staircase().largest_hull()
  other = each(Hull { ..hull, length: hull.length - 1 }, Hull { ..hull, beam: hull.beam - 1 })
  rig.control.request("Kate", :up, other)
  rig.repair()
  rig.run_until_event("arrived Kate")
  expect rig.events_of("canceled") == ["Kate"]
}

type Askers = List<(Pick, Heading, Bool, Pick)> where it.size <= 6

test "a boat that was queued is waiting or being guided, until its boater hears otherwise" (
  head_start: Ticks,
  askers: Askers,
) {
  var rig = Rig(even_layout(3)), owed = List<Boat>()
  for name in ["0", "1"] { rig.request(name, :up) }
  rig.run_for(tick_interval * head_start * 3)
  rig.restart_server()

  // Boats ask before and after the controllers are back, often under a name that's inside.
  largest = rig.control.staircase().largest_hull()
  var pending = copy askers, ticks = 0
  while not pending.is_empty() or not owed.is_empty() {
    rig.events.clear()
    while pending.last() is some((pick, heading, is_deep, delay)) and delay <= ticks {
      draft = if is_deep { largest.draft } else { 800 }
      boat = Boat { name: "{pick % 3}", heading, length: largest.length, beam: largest.beam, draft }
      _ = pending.pop()
      rig.control.request(boat.name, heading, Hull { ..largest, draft: boat.draft }) catch _ {
        continue
      }

      owed.push(boat)
    }

    rig.repair()
    rig.tick()
    ticks += 1
    expect ticks < 10_000
    ended = rig.events_of("done") + rig.events_of("canceled")
    owed.retain(boat => not ended.has(boat.name))
    for boat in owed {
      expect rig.control.turns.waiting.any(ticket => ticket.boat == boat)
        or rig.control.passages.any(passage => passage.boat == boat)
    }
  }
}

test "a pair that's found inside goes through together, wherever a restart then catches it" {
  var rig = Rig(even_layout(2))
  rig.put_inside([birch, ash])
  rig.run_until_event("proceed Birch gate 1")
  rig.run_for(tick_interval * each(0..90))
  rig.restart_server()
  rig.repair()
  rig.run_until_empty()
  expect rig.events_of("proceed") == ["Birch gate 1", "Ash gate 1", "Birch gate 2", "Ash gate 2"]
  expect rig.events_of("ordered open-gate").count(gate => gate == "1") == 1
}

test "two boats that are found in a chamber, and don't fit the next, go on one at a time" {
  var rig = Rig(layout_of([usual, Dimensions { ..usual, width_mm: 3_999 }]))
  rig.put_inside([ash, birch])
  rig.run_until_empty()
  expect rig.events_of("proceed") == ["Ash gate 1", "Ash gate 2", "Birch gate 1", "Birch gate 2"]
}

test "a server that was killed comes back halted, and the boater can follow its boat"
    with scenarios {
  with_server(2, () => {
    _ = start_transfer()
    restart_server(["keeper", "Kate"])
    _ = keeper("keeper {keeper_token}\n", "status halted")
    expect_held()

    expect expect_reply("Kate", "follow Kate\n", "chamber") == "halted\nfollowing Kate chamber 0\n"
    _ = expect_reply("impostor", "follow Kate\n", "refused name-in-use")
    _ = expect_reply("Kate", "cancel\n", "refused not-waiting")
    _ = keeper("resume\n", "resumed")
    _ = expect_reply("Kate", "", "done Kate")
  })
}

test "a boat is inside once the status shows it, though the controller above it is away"
    with scenarios {
  with_sample(simulation => {
    request("Ash {up}")
    _ = keeper("", "arrived Ash chamber 0\n")
    _ = keeper("halt\n", "halted")
    simulation.type_text("cut 1\n")
    _ = restart_until_ash_shows()
    expect expect_reply("Ash", "request Ash {up}\n", "\n") == "refused name-in-use\n"
    expect keeper("promote Ash\n", "\n") == "refused not-waiting\n"
    expect keeper("strike Ash\n", "\n") == "refused inside\n"
    expect expect_reply("Ash", "follow Ash\n", "\n")
      == "halted\noffline 1\nfollowing Ash chamber 0\n"

    simulation.type_text("restore 1\n")
    _ = keeper("resume\n", "resumed")
    told = expect_reply("Ash", "", "done Ash\n")
    expect lines_of(told, "proceed Ash gate") == ["1", "2", "3"]
    expect lines_of(told, "arrived Ash chamber") == ["0", "1", "2"]
  })
}

test "a boat that's found crossing its exit can be followed, and is done with no resume"
    with scenarios {
  with_sample(_ => {
    request("Ash {up}")
    _ = keeper("", "proceed Ash gate 3\n")
    expect lines_of(restart_until_ash_shows(), "chamber 2")[0].contains("gates=shut,crossing")
    expect expect_reply("Ash", "follow Ash\n", "\n") == "halted\nfollowing Ash chamber 2\n"
    wait(10s)
    expect expect_reply("Ash", "", "\n") == "done Ash\n"
    expect keeper("", "\n") == "done Ash\n"
  }, speed: 15)
}

test "a pair that a restart finds on both sides of a gate finishes as a pair" with scenarios {
  with_queue(["Ash {up}", "Birch {up}"], _ => {
    restart_behind_ash(1)
    close("Birch")
    expect expect_reply("Ash", "follow Ash\n", "chamber") == "halted\nfollowing Ash chamber 1\n"
    expect expect_reply("Birch", "follow Birch\n", "chamber")
      == "halted\nfollowing Birch chamber 0\n"

    events = keeper("resume\n", "done Birch\n")
    expect events.cut_text("shut-gate 1").0.contains("arrived Birch chamber 1\n")
    expect lines_of(events, "proceed")
      == ["Birch gate 1", "Ash gate 2", "Birch gate 2", "Ash gate 3", "Birch gate 3"]
  })
}

test "a boat that's taken over gets no new partner" with scenarios {
  with_queue(["Ash {up}"], _ => {
    restart_behind_ash(0)
    request("Birch {up}")
    events = keeper("resume\n", "done Birch\n")
    expect events.cut_text("proceed Birch").0.contains("shut-gate 0\n")
    expect events.cut_text("proceed Birch").0.contains("arrived Ash chamber 1\n")
    expect lines_of(events, "done") == ["Ash", "Birch"] and not events.contains("sharing")
  })
}

test "both boats of a pair that's found at its open exit are done with no resume" with scenarios {
  with_queue(["Ash {down}", "Birch {down}"], simulation => {
    _ = keeper("resume\n", "proceed Ash gate 0\n")

    // The simulator's boats start at once, so puppets take its place.
    simulation.type_text("cut 0\ncut 1\ncut 2\n")
    restart_server(["keeper", "Ash", "Birch"])
    var puppets = Puppets(3), readings = sample_at_rest()
    readings[0].below.gate = :open
    readings[0].boats = [Boat { ..dave, name: "Ash" }, Boat { ..dave, name: "Birch" }]
    puppets.answer(readings)
    expect sign_in_keeper().count("confirmed") == 3
    expect send("Birch", "follow Birch\n") == "halted\nfollowing Birch chamber 0\n"

    for _ in 0..2 {
      readings[0].below.gate = :crossing
      puppets.answer(readings)
      readings[0].below.gate = :open
      readings[0].boats.remove(0)
      puppets.answer(readings)
    }

    expect receive("keeper") == "done Ash\ndone Birch\n"
    expect last_words("Birch") == "done Birch\n"
  })
}
