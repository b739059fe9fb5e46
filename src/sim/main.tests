// These tests run the real simulator at life's own speed, and play the server. The last one runs
// the real server too.
import server/scenarios { HostProcess, checkpoint, listen_at, start_command, wait, write_bytes }
import /share/samples { even_layout }
import /share/wire { Reading }
import ../harness/scene { controller_token, keeper_token, start_canal, survey_file, with_server }

const too_long_token = "x".repeat(600)

fn with_simulator(scenario: fn(HostProcess)) {
  survey = survey_file(1)
  scenarios.run(main, autostart: false, files: [("staircase.json", survey.bytes)], () => {
    listen_at("line", 7400)
    arguments = "--server 127.0.0.1:7400 --layout staircase.json --speed 1"
    scenario(start_command("CONTROLLER_TOKEN={controller_token} {arguments}"))
  })
}

fn welcome() {
  expect write_bytes("line", "", 1s).bytes() == "controller 0 {controller_token}\n"
  _ = write_bytes("line", "{wire.welcome(even_layout(1), 0)}\n", 10ms)
}

fn poll(serial: Int) -> Reading {
  reply = write_bytes("line", "poll {serial}\n", 1s)
  (wire.parse_report(reply.bytes().trim()) else panic("that isn't a reading")).reading
}

// Starts to fill the chamber, which would take two minutes.
fn open_paddle() {
  welcome()
  _ = poll(1)
  _ = write_bytes("line", "order 1 open-paddle 1 3000 3000\n", 10ms)
  expect poll(2).above.paddle is :open
}

fn reconnect() {
  listen_at("line", 7400)
  welcome()
}

test "a controller bears with 2 seconds of silence, and then hangs up and drops its paddle"
    with scenarios {
  with_simulator(_ => {
    open_paddle()
    wait(1_800ms)  // Each reply is followed by 100 ms more.
    expect poll(3).above.paddle is :open

    wait(1_800ms)
    expect write_bytes("line", "", 200ms).is_closed()
    reconnect()
    expect poll(4).above.paddle is :shut
  })
}

test "a controller drops its paddle when its connection ends, or it's sent what it can't obey"
    with scenarios {
  ending: Str? = each(none, "ahoy", "order 2 open-gate 2", "order 2 open-gate -1")
  with_simulator(_ => {
    open_paddle()
    if ending is some(line) { expect write_bytes("line", "{line}\n", 100ms).is_closed() }
    reconnect()
    expect poll(3).above.paddle is :shut
  })
}

test "an order that relies on a reading from the last connection is ignored" with scenarios {
  with_simulator(_ => {
    welcome()
    asked_at = checkpoint().at
    _ = poll(1)
    reconnect()
    expect checkpoint().at - asked_at < 1_000  // So it isn't just ignored for its age.
    _ = write_bytes("line", "order 1 open-gate 0\n", 10ms)
    expect poll(2).below.gate is :shut
  })
}

test "the simulator exits with 1 after a mishap" with scenarios {
  with_simulator(simulation => {
    welcome()
    _ = poll(1)
    _ = write_bytes("line", "order 1 open-gate 1\n", 10ms)
    expect simulation.wait_for_exit(1s) == 1
    expect simulation.stderr().contains("mishap")
  })
}

test "at a speed of 1, a gate takes its 20 seconds to swing" with scenarios {
  with_simulator(_ => {
    welcome()
    _ = poll(0)
    _ = write_bytes("line", "order 0 open-gate 0\n", 10ms)
    for second in 1..=21 {
      wait(890ms)  // With the 100 ms after each reply, the polls are just under a second apart.
      expect poll(second).below.gate == if second <= 20 { :swinging } else { :open }
    }
  })
}

test "the simulator gives up on a wrong token or other dimensions" with scenarios {
  (size, token, complaint) = each(
    (1, controller_token, "other dimensions"),
    (2, keeper_token, "bad-token"),
    (2, too_long_token[..], "bad-line"),
  )
  with_server(2, () => {
    simulation = start_canal(survey_file(size), token)
    expect simulation.wait_for_exit(5s) == 1
    expect simulation.stderr().contains(complaint)
  })
}
