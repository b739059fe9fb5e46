// How the server starts and stops. The tests of what it does in between are in src/tests.
import server/scenarios { HostProcess, checkpoint, run_command, send_sigterm, start_command }
import ./harness/scene {
  controller_token, keeper_token, send, server_arguments, survey_file, token_settings, with_program,
  with_server,
}

// Starts the server with these tokens, and gives `scenario` its process.
fn with_tokens(keeper: Str, controller: Str, scenario: fn(HostProcess)) {
  with_program(
    main,
    survey_file(1),
    () => scenario(start_command(server_arguments)),
    tokens: token_settings(keeper, controller),
    autostart: false,
  )
}

// For the tests of crowds, which can't reach `serve` themselves.
pub const few_connections = 40

fn cramped_main() -> u8 {
  serve(listener.Options { ..talk.options, max_connections: few_connections }) catch _ { return 1 }
  0
}

pub fn with_cramped_server(scenario: fn()) { with_program(cramped_main, survey_file(1), scenario) }

test "the server doesn't start on dimensions that it can't work with" with scenarios {
  (survey, complaint) =
    each((`{"chambers":[]}`, "1 to 100 chambers"), (survey_file(1).replace("3000", "0"), "rise_mm"))

  scenarios.run(main, autostart: false, files: [("bad.json", survey.bytes)], () => {
    outcome = run_command("--listen 127.0.0.1:8090 --layout bad.json")
    expect outcome.exit_code == 2
    expect outcome.stderr.contains(complaint)
  })
}

test "the server doesn't start if a controller's token would also make it a lockkeeper"
    with scenarios {
  with_tokens(controller_token, controller_token, server => {
    expect server.wait_for_exit(1s) == 2
    expect server.stderr().contains("KEEPER_TOKEN")
      and not server.stderr().contains(controller_token)
  })
}

test "the server doesn't start with a token that no line could carry" with scenarios {
  token = each(Text("a passphrase of several words"), "x".repeat(600))
  (keeper, controller, name) = each(
    (token[..], controller_token, "KEEPER_TOKEN"),
    (keeper_token, token[..], "CONTROLLER_TOKEN"),
  )

  with_tokens(keeper, controller, server => {
    expect server.wait_for_exit(1s) == 2
    expect server.stderr().contains(name) and not server.stderr().contains(token)
  })
}

test "any token that the server starts with can be used to sign in" (middle: Char) with scenarios {
  (odd, size) = (each(middle, ' ', '\t', '\u{7f}'), each(20, 498, 499, 506))
  if Int(odd) == 0 { return }  // No variable can hold it.
  token = "a{odd}" + "z".repeat(size - 1 - odd.utf8_size())
  (keeper, controller, opening, reply) = each(
    (token[..], controller_token, "keeper", "status halted"),
    (keeper_token, token[..], "controller 99", "error no-such-chamber"),
  )

  with_tokens(keeper, controller, server => {
    if server.wait_for_exit(1s) == 2 {
      expect size > 498 or Int(odd) <= 32 or Int(odd) == 127
    } else {
      expect send("client", "{opening} {token}\n").starts_with(reply)
    }
  })
}

test "a shutdown doesn't wait for an idle client" with scenarios {
  with_server(2, () => {
    _ = send("ann", "limits\n")
    since = checkpoint()
    send_sigterm()
    expect since.exit_codes() == [0]
    elapsed_ms = checkpoint().at - since.at
    expect elapsed_ms < 1000
  })
}
