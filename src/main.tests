// These tests run the real main on a simulated network and clock.
import json
import server/scenarios { checkpoint, run_command, send_sigterm, write_bytes }
import /share/samples { usual }

fn survey_file(size: Size) -> Text { json.encode(Survey { chambers: List.filled(size, usual) }) }

// Starts the server on a staircase of equal chambers, and runs `scenario` against it.
fn with_server(size: Size, scenario: fn()) {
  survey = survey_file(size)
  scenarios.run(
    main,
    settings: ["--listen", "127.0.0.1:8090", "--layout", "staircase.json"],
    files: [("staircase.json", survey.bytes)],
    scenario,
  )
}

// Sends text on the named connection, which stays open, and returns what arrives within a second.
fn send(connection: Str, text: Str) -> Text {
  write_bytes(connection, text, 1s).bytes().utf8_lossy()
}

test "anyone may ask how large a boat fits, and a bad line closes the connection" with scenarios {
  with_server(2, () => {
    expect send("ann", "limits\n") == "limits 20000 4000 1380\n"

    reply = write_bytes("ann", "ahoy\nlimits\n", 1s)
    expect reply.bytes() == "error bad-line\n"
    expect reply.is_closed()
  })
}

test "the server doesn't start on dimensions that it can't work with" with scenarios {
  (survey, complaint) =
    each((`{"chambers":[]}`, "1 to 100 chambers"), (survey_file(1).replace("3000", "0"), "rise_mm"))

  scenarios.run(main, autostart: false, files: [("bad.json", survey.bytes)], () => {
    outcome = run_command("--listen 127.0.0.1:8090 --layout bad.json")
    expect outcome.exit_code == 2
    expect outcome.stderr.contains(complaint)
  })
}

test "a shutdown doesn't wait for an idle client" with scenarios {
  with_server(2, () => {
    _ = send("ann", "limits\n")
    since = checkpoint()
    send_sigterm()
    expect since.exit_codes() == [0]
    elapsed_ms = checkpoint().at - since.at
    expect elapsed_ms < 1000
  })
}
