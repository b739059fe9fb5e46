// These tests run the real main on a simulated network and clock.
import server/scenarios {
  HostProcess, checkpoint, close, kill, run_command, send_sigterm, start, start_command, wait,
  write_bytes, write_bytes_until,
}
import ./harness/scene {
  controller_token, keeper_token, receive, request, send, send_blind, server_arguments,
  sign_in_keeper, survey_file, token_settings, until_poll, up, with_program, with_queue,
  with_server,
}

test "anyone may ask how large a boat fits, and a bad line closes the connection" with scenarios {
  with_server(2, () => {
    expect send("ann", "limits\n") == "limits 20000 4000 1380\n"

    reply = write_bytes("ann", each("ahoy\nlimits\n", "\nlimits\n"), 1s)
    expect reply.bytes() == "error bad-line\n"
    expect reply.is_closed()
  })
}

test "the server doesn't start on dimensions that it can't work with" with scenarios {
  (survey, complaint) =
    each((`{"chambers":[]}`, "1 to 100 chambers"), (survey_file(1).replace("3000", "0"), "rise_mm"))

  scenarios.run(main, autostart: false, files: [("bad.json", survey.bytes)], () => {
    outcome = run_command("--listen 127.0.0.1:8090 --layout bad.json")
    expect outcome.exit_code == 2
    expect outcome.stderr.contains(complaint)
  })
}

// Starts the server with these tokens, and gives `scenario` its process.
fn with_tokens(keeper: Str, controller: Str, scenario: fn(HostProcess)) {
  with_program(
    main,
    survey_file(1),
    () => scenario(start_command(server_arguments)),
    tokens: token_settings(keeper, controller),
    autostart: false,
  )
}

test "the server doesn't start if a controller's token would also make it a lockkeeper"
    with scenarios {
  with_tokens(controller_token, controller_token, server => {
    expect server.wait_for_exit(1s) == 2
    expect server.stderr().contains("KEEPER_TOKEN")
      and not server.stderr().contains(controller_token)
  })
}

test "the server doesn't start with a token that no line could carry" with scenarios {
  token = each(Text("a passphrase of several words"), "x".repeat(600))
  (keeper, controller, name) = each(
    (token[..], controller_token, "KEEPER_TOKEN"),
    (keeper_token, token[..], "CONTROLLER_TOKEN"),
  )

  with_tokens(keeper, controller, server => {
    expect server.wait_for_exit(1s) == 2
    expect server.stderr().contains(name) and not server.stderr().contains(token)
  })
}

test "any token that the server starts with can be used to sign in" (middle: Char) with scenarios {
  (odd, size) = (each(middle, ' ', '\t', '\u{7f}'), each(20, 498, 499, 506))
  if Int(odd) == 0 { return }  // No variable can hold it.
  token = "a{odd}" + "z".repeat(size - 1 - odd.utf8_size())
  (keeper, controller, opening, reply) = each(
    (token[..], controller_token, "keeper", "status halted"),
    (keeper_token, token[..], "controller 99", "error no-such-chamber"),
  )

  with_tokens(keeper, controller, server => {
    if server.wait_for_exit(1s) == 2 {
      expect size > 498 or Int(odd) <= 32 or Int(odd) == 127
    } else {
      expect send("client", "{opening} {token}\n").starts_with(reply)
    }
  })
}

test "a shutdown doesn't wait for an idle client" with scenarios {
  with_server(2, () => {
    _ = send("ann", "limits\n")
    since = checkpoint()
    send_sigterm()
    expect since.exit_codes() == [0]
    elapsed_ms = checkpoint().at - since.at
    expect elapsed_ms < 1000
  })
}

test "only the right token gives a role, and only a lockkeeper can halt or resume" with scenarios {
  (line, refusal) = each(
    ("keeper {controller_token}", "bad-token"),
    ("controller 0 {keeper_token}", "bad-token"),
    ("controller 2 {controller_token}", "no-such-chamber"),
    ("controller -1 {controller_token}", "no-such-chamber"),
    ("resume", "bad-line"),
    ("halt", "bad-line"),
  )

  with_server(2, () => {
    reply = write_bytes("stranger", "{line}\nresume\n", 1s)
    expect reply.bytes() == "error {refusal}\n"
    expect reply.is_closed()
    expect sign_in_keeper() == "status halted\nchamber 0 offline\nchamber 1 offline\nend\n"
  })
}

test "a boater can't give a lockkeeper's instruction" with scenarios {
  line = each("resume\n", "halt\n", "status\n", "strike Ash\n", "promote Ash\n")
  with_server(1, () => {
    for name in ["Ash", "Kate"] { request("{name} {up}") }
    expect send("Kate", line) == "refused bad-line\n"
    expect sign_in_keeper()
      == "status halted\nchamber 0 offline\nwaiting Ash up\nwaiting Kate up\nend\n"
  })
}

test "a controller can't give a lockkeeper's instruction" with scenarios {
  with_server(1, () => {
    _ = until_poll("client", "controller 0 {controller_token}\n")
    reply = write_bytes_until("client", "resume\n", 1s, so_far => so_far.is_closed())
    expect reply.bytes().ends_with("error bad-line\n") and reply.is_closed()
    expect sign_in_keeper() == "status halted\nchamber 0 offline\nend\n"
  })
}

test "a stranger or a controller can't strike or promote a boat" with scenarios {
  opening = each("limits", "controller 0 {controller_token}")
  line = each("strike Ash\n", "promote Ash\n")
  with_server(1, () => {
    request("Ash {up}")
    _ = write_bytes_until("client", "{opening}\n", 1s, reply => reply.contains("\n"))
    reply = write_bytes_until("client", line, 1s, so_far => so_far.is_closed())
    expect reply.bytes().ends_with("error bad-line\n") and reply.is_closed()
    expect sign_in_keeper() == "status halted\nchamber 0 offline\nwaiting Ash up\nend\n"
  })
}

// Starts the server afresh with these tokens, has both used, and returns all that outsiders hear.
fn overheard(keeper: Str, controller: Str) -> List<Text> {
  kill()
  since = checkpoint()
  start(token_settings(keeper, controller))
  var heard: List<Text> = [request("Kate {up}")]
  expect send("keeper", "keeper {keeper}\nresume\n").contains("resumed")
  expect until_poll("c", "controller 0 {controller}\n").starts_with("welcome")

  // These guesses are close to the usual tokens, and far from any others.
  for line in [
    "limits",
    "keeper {keeper_token.first_bytes(keeper_token.size - 1)}",
    "keeper {keeper_token}x",
    "controller 0 {controller_token.upper_ascii()}",
    "controller 7 {controller_token}x",
    "follow {keeper_token}",
  ] {
    heard.push(send("stranger", "{line}\n"))
    close("stranger")
  }

  heard.push(receive("Kate"))
  expect since.places_reached("resumed") == [:log]
  for token in [keeper, controller] { expect since.places_reached(token).is_empty() }
  for connection in ["Kate", "keeper", "c"] { close(connection) }
  heard
}

test "nothing that an outsider hears depends on the tokens, and they aren't logged" with scenarios {
  with_server(1, () => {
    expect overheard(keeper_token, controller_token)
      == overheard("another-secret-of-another-length", "yet-another-secret")
  })
}

test "a lockkeeper who stops reading is dropped, and holds nobody up" with scenarios {
  with_server(1, () => {
    _ = sign_in_keeper()
    _ = send("relief", "keeper {keeper_token}\n")

    // This is 490 KB of events, which is more than an outbox and the network hold together.
    make_events(49)
    reply = write_bytes_until("keeper", "", 10s, so_far => so_far.is_closed())
    expect reply.bytes().ends_with("resumed\nerror too-far-behind\n") and reply.is_closed()
  })
}

// Has the lockkeeper called relief make this many batches of events, each of 10 KB.
fn make_events(batches: Int) {
  for _ in 0..batches {
    expect send("relief", "resume\n".repeat(1_250)) == "resumed\n".repeat(1_250)
  }
}

test "a lockkeeper who has fallen behind with reading can still halt" with scenarios {
  with_server(1, () => {
    _ = sign_in_keeper()
    _ = send("relief", "keeper {keeper_token}\n")
    make_events(15)
    send_blind("keeper", "halt\n")
    expect receive("relief") == "halted\n"
  })
}

test "however far behind a client is, its line takes effect at once if it's still connected"
    with scenarios {
  set_time_limit(120s)
  batches = each(0, 7, 15, 30, 45)
  (opening, line, event) = each(
    ("keeper {keeper_token}", "halt", "halted"),
    ("keeper {keeper_token}", "resume", "resumed"),
    ("request Kate up 17000 2100 800", "cancel", "canceled Kate"),
  )

  with_server(1, () => {
    _ = send("client", "{opening}\n")
    _ = send("relief", "keeper {keeper_token}\n")
    make_events(batches)
    send_blind("client", "{line}\n")
    expect receive("relief") == "{event}\n"
  })
}

test "a client with no role is dropped after an idle minute, and a lockkeeper isn't"
    with scenarios {
  with_server(1, () => {
    _ = sign_in_keeper()
    _ = send("ann", "limits\n")
    expect not write_bytes("ann", "", 59s).is_closed()
    expect write_bytes("ann", "", 2s).is_closed()
    expect send("keeper", "halt\n") == "halted\n"
  })
}

test "a line may have 512 bytes, and no more" with scenarios {
  with_server(1, () => {
    if each(false, true) { request("ann {up}") }
    expect send("ann", "{"limits".pad_end(512)}\n") == "limits 20000 4000 1380\n"
    reply = write_bytes("ann", "{"limits".pad_end(513)}\n", 1s)
    expect reply.bytes() == "error bad-line\n" and reply.is_closed()
  })
}

test "a lockkeeper's slip of the pen doesn't resume the staircase" with scenarios {
  with_server(1, () => {
    _ = sign_in_keeper()
    reply = write_bytes("keeper", each("hlat\n", "\n", "resume later\n"), 1s)
    expect reply.bytes() == "refused bad-line\n" and not reply.is_closed()
    expect send("relief", "keeper {keeper_token}\n").starts_with("status halted\n")
  })
}

test "a lockkeeper's halt is obeyed after stray lines, and only a long one ends its connection"
    with scenarios {
  with_server(1, () => {
    _ = send("keeper", "keeper {keeper_token}\nresume\n")
    expect send("keeper", "\nHALT\nstrike a.b\nhalt\n")
      == "refused bad-line\n".repeat(3) + "halted\n"
    expect send("keeper", "status\n").starts_with("status halted\n")
    reply = write_bytes("keeper", "{"x".repeat(513)}\n", 1s)
    expect reply.bytes() == "error bad-line\n" and reply.is_closed()
  })
}

test "a waiting boater keeps its place after stray lines, and may ask for the limits"
    with scenarios {
  with_queue(["Ash {up}", "Birch {up}"], _ => {
    expect send("Ash", "\nlimits\nresume\n")
      == "refused bad-line\nlimits 19000 4400 1280\nrefused bad-line\n"
    status = send("keeper", "status\n")
    expect status.starts_with("status halted\n")
    expect status.ends_with("waiting Ash up\nwaiting Birch up\nend\n")
  })
}

type Verb = status | halt | resume | strike | promote | limits | follow | request | keeper
type Strays = List<(Verb?, List<u8>, Bool)> where it.size <= 6

// Each line has any bytes, which may follow one of the protocol's words, and may fill all 512.
fn stray_lines(strays: Strays) -> List<u8> {
  strays.flat_map(((verb, junk, is_full)) => {
    var line = concat([verb.map(word => "{word.name} ") else "", junk.filter(byte => byte != '\n')])
    if is_full { line.grow_to(512, ' ') }
    concat([line.first_items(512), "\n"])
  })
}

test "whatever lines a lockkeeper sends first, its halt is obeyed" (strays: Strays) with scenarios {
  with_server(1, () => {
    _ = send("keeper", "keeper {keeper_token}\nresume\n")
    reply = write_bytes("keeper", concat([stray_lines(strays), "halt\nstatus\n"]), 1s)
    expect reply.bytes().ends_with("halted\nstatus halted\nchamber 0 offline\nend\n")
    expect not reply.is_closed()
  })
}

test "whatever a waiting boater sends but `cancel`, it's answered, and nothing changes" (
  strays: Strays,
) with scenarios {
  with_server(1, () => {
    for name in ["Ash", "Birch"] { request("{name} {up}") }
    before = sign_in_keeper()
    reply = write_bytes("Ash", stray_lines(strays), 1s)
    answers = reply.bytes().utf8_lossy()
    expect answers.lines().size == strays.size and not reply.is_closed()
    expect answers.lines().all(line => line is "refused bad-line" | "limits 20000 4000 1380")
    expect send("keeper", "status\n") == before
  })
}

const few_connections = 40

// The replies to this are more than the network holds.
const unread = "limits\n".repeat(9_000)

fn cramped_main() -> u8 {
  serve(listener.Options { ..talk.options, max_connections: few_connections }) catch _ { return 1 }
  0
}

fn with_cramped_server(scenario: fn()) { with_program(cramped_main, survey_file(1), scenario) }

// Fills the server with strangers, who each send `opening` and then `chatter` every few seconds. A
// lockkeeper and a controller then have to get in.
fn expect_way_through_crowd(opening: Str, chatter: Str) {
  with_cramped_server(() => {
    for round in 0..4 {
      for stranger in 0..few_connections {
        text = if round == 0 { opening.replace("NAME", "Boat{stranger}") } else { Text(chatter) }
        if round == 0 or not text.is_empty() { send_blind("stranger{stranger}", text) }
      }

      wait(2s)
    }

    expect sign_in_keeper().starts_with("status halted\n")
    expect until_poll("c", "controller 0 {controller_token}\n").starts_with("welcome")
  })
}

test "a stranger is only sent away while fewer than 32 connections are free" with scenarios {
  with_cramped_server(() => {
    limits = "limits 20000 4000 1380\n"
    for stranger in 0..8 { expect send("stranger{stranger}", "limits\n") == limits }
    reply = write_bytes("ninth", "limits\n", 1s)
    expect reply.bytes() == "{limits}error full\n" and reply.is_closed()

    close("stranger0")
    expect send("Kate", "limits\n") == limits
    expect request("Kate {up}").ends_with("queued Kate up 1\n")
  })
}

test "a stranger who stops talking or reading makes way in a full server, and no lockkeeper does"
    with scenarios {
  with_cramped_server(() => {
    send_blind("stranger", each("limits\n", unread[..]))
    keepers = List.filled_by(few_connections - 1, number => "keeper{number}")
    for keeper in keepers { _ = send(keeper, "keeper {keeper_token}\n") }
    wait(6s)
    expect until_poll("c", "controller 0 {controller_token}\n").starts_with("welcome")
    expect write_bytes_until("stranger", "", 1s, reply => reply.is_closed()).is_closed()
    for keeper in keepers { expect not write_bytes(keeper, "", 100ms).is_closed() }
  })
}

test "clients that keep asking for the limits can't keep out a lockkeeper or a controller"
    with scenarios {
  expect_way_through_crowd("limits\n", "limits\n")
}

test "whatever a crowd without tokens sends, a lockkeeper and a controller get in" with scenarios {
  set_time_limit(120s)
  opening =
    each("", "lim", "limits\n", "follow NAME\n", "request NAME up 1 1 1\n", "ahoy\n", unread[..])
  chatter = each("", " ", "limits\n", "follow Kate\n", "request Kate up 99999 1 1\n", "cancel\n")
  expect_way_through_crowd(opening, chatter)
}
