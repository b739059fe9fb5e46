import /share/samples { even_layout, kate, readings_at }
import /share/wire { Reading }

const narrowboat = Hull { length: 17_000, beam: 2_100, draft: 800 }

fn take_outbox(id: SessionId) -> Outbox { change((state, _, _) => state.take_outbox(id)) }

fn open_controller() -> SessionId {
  change((state, _, _) => state.open_controller(0)) else panic("the chamber is taken")
}

fn tick() { change((state, tx, now) => state.tick(edit tx, now)) }

// Answers a poll for a staircase of one chamber, which is level with the lower pound.
fn answer(id: SessionId, serial: Int) {
  report = Report { serial, reading: readings_at([0, 0, 3_000])[0] }
  change((state, tx, now) => state.record(edit tx, id, report, now))
}

fn is_online() -> Bool {
  shared_state.read(Shared, state => state.control.interlock.picture.posts[0].is_online)
}

test "an outbox holds 256 KB, and a byte more ends the session"
    with Shared = new(even_layout(1), 100) {
  id = change((state, _, now) => state.open_keeper(now))
  _ = take_outbox(id)
  full = "x".repeat(262_144)
  change((state, tx, _) => state.tell(edit tx, id, full))
  expect take_outbox(id) == Outbox { text: full }

  for text in [full[..], "y", "z"] { change((state, tx, _) => state.tell(edit tx, id, text)) }
  expect take_outbox(id) == Outbox { text: "{full}error too-far-behind\n", is_last: true }
}

test "an order that wasn't sent is dropped with its controller, and the next one never gets it"
    with Shared = new(even_layout(1), 100) {
  first = open_controller()
  change((state, _, _) => state.control.resume())
  _ = change((state, _, _) => state.open_boater("Kate", :up, narrowboat))
  for serial in 1..=2 {
    tick()
    answer(first, serial)
  }

  tick()
  unsent = shared_state.read(Shared, state => state.sessions.at(first).outbox.text)
  expect unsent.ends_with("order 2 open-gate 0\npoll 3\n")
  answer(first, 9)
  expect take_outbox(first) == Outbox { text: "error not-polled\n", is_last: true }

  // For all that the server knows, the gate may be moving, so it sends a stop.
  second = open_controller()
  tick()
  expect take_outbox(second).text == "welcome 1 20000 4000 -1500 0 3000 3500\nstop\npoll 4\n"
}

test "a controller that was dismissed can't report for its successor, or take it offline"
    with Shared = new(even_layout(1), 100) {
  first = open_controller()
  answer(first, 9)
  _ = open_controller()
  tick()
  answer(first, 1)
  change((state, _, now) => state.close(first, now))
  post = shared_state.read(Shared, state => state.control.interlock.picture.posts[0])
  expect post.is_online and post.reading is none
}

test "a controller has 3 seconds to answer a poll" with Shared = new(even_layout(1), 100) {
  _ = open_controller()
  start = Clock.monotonic()
  for (waited, is_kept) in [(0s, true), (3s, true), (3001ms, false)] {
    change((state, tx, _) => state.tick(edit tx, start + waited))
    expect is_online() == is_kept
  }
}

test "boaters leave a connection for each controller, and 32 more"
    with Shared = new(even_layout(3), 37) {
  first = change((state, _, _) => state.open_boater("Kate", :up, narrowboat))
  _ = change((state, _, _) => state.open_boater("Lena", :up, narrowboat))
  expect change((state, _, _) => state.open_boater("Mary", :up, narrowboat)) fails :queue_full
  change((state, _, now) => state.close(first, now))
  expect change((state, _, _) => state.open_boater("Mary", :up, narrowboat)) succeeds
}

// Has the controller answer its polls with this reading, until that's confirmed and acted on.
fn show(id: SessionId, reading: Reading) {
  for _ in 0..4 {
    change((state, tx, now) => {
      state.tick(edit tx, now)
      poll = state.control.interlock.picture.posts[0].awaited else panic("it wasn't polled")
      state.record(edit tx, id, Report { serial: poll.serial, reading }, now)
    })
  }
}

test "a boater may follow a boat that's entering, if there's room, and hears last that it's lost"
    with Shared = new(even_layout(1), 34) {
  controller = open_controller()
  change((state, _, _) => state.control.resume())
  boater = change((state, _, _) => state.open_boater("Kate", :up, narrowboat))
  var reading = copy readings_at([0, 0, 3_000])[0]
  reading.below.gate = :open
  show(controller, reading)
  change((state, _, now) => state.close(boater, now))

  other = change((state, _, _) => state.open_boater("Lena", :up, narrowboat))
  expect change((state, _, _) => state.open_follower("Kate")) fails :queue_full
  change((state, _, now) => state.close(other, now))
  follower = change((state, _, _) => state.open_follower("Kate"))
  expect take_outbox(follower) == Outbox { text: "following Kate entering\n" }

  // She's waved again first, since she hasn't moved in 5 seconds.
  _ = tasks.sleep(5s)
  show(controller, reading)
  show(controller, Reading { ..reading, boats: [kate] })
  show(controller, reading)
  expect take_outbox(follower)
    == Outbox { text: "proceed Kate gate 0\narrived Kate chamber 0\nlost Kate\n", is_last: true }
}
