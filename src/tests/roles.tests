// Who may do what, and what the tokens give away.
import server/scenarios { checkpoint, close, kill, start, write_bytes, write_bytes_until }
import ../harness/scene {
  controller_token, keeper_token, receive, request, send, sign_in_keeper, token_settings,
  until_poll, up, with_server,
}

// Starts the server afresh with these tokens, has both used, and returns all that outsiders hear.
fn overheard(keeper: Str, controller: Str) -> List<Text> {
  kill()
  since = checkpoint()
  start(token_settings(keeper, controller))
  var heard: List<Text> = [request("Kate {up}")]
  expect send("keeper", "keeper {keeper}\nresume\n").contains("resumed")
  expect until_poll("c", "controller 0 {controller}\n").starts_with("welcome")

  // These guesses are close to the usual tokens, and far from any others.
  for line in [
    "limits",
    "keeper {keeper_token.first_bytes(keeper_token.size - 1)}",
    "keeper {keeper_token}x",
    "controller 0 {controller_token.upper_ascii()}",
    "controller 7 {controller_token}x",
    "follow {keeper_token}",
  ] {
    heard.push(send("stranger", "{line}\n"))
    close("stranger")
  }

  heard.push(receive("Kate"))
  expect since.places_reached("resumed") == [:log]
  for token in [keeper, controller] { expect since.places_reached(token).is_empty() }
  for connection in ["Kate", "keeper", "c"] { close(connection) }
  heard
}

test "only the right token gives a role, and only a lockkeeper can halt or resume" with scenarios {
  (line, refusal) = each(
    ("keeper {controller_token}", "bad-token"),
    ("controller 0 {keeper_token}", "bad-token"),
    ("controller 2 {controller_token}", "no-such-chamber"),
    ("controller -1 {controller_token}", "no-such-chamber"),
    ("resume", "bad-line"),
    ("halt", "bad-line"),
  )

  with_server(2, () => {
    reply = write_bytes("stranger", "{line}\nresume\n", 1s)
    expect reply.bytes() == "error {refusal}\n"
    expect reply.is_closed()
    expect sign_in_keeper() == "status halted\nchamber 0 offline\nchamber 1 offline\nend\n"
  })
}

test "a boater can't give a lockkeeper's instruction" with scenarios {
  line = each("resume\n", "halt\n", "status\n", "strike Ash\n", "promote Ash\n")
  with_server(1, () => {
    for name in ["Ash", "Kate"] { request("{name} {up}") }
    expect send("Kate", line) == "refused bad-line\n"
    expect sign_in_keeper()
      == "status halted\nchamber 0 offline\nwaiting Ash up\nwaiting Kate up\nend\n"
  })
}

test "a controller can't give a lockkeeper's instruction" with scenarios {
  with_server(1, () => {
    _ = until_poll("client", "controller 0 {controller_token}\n")
    reply = write_bytes_until("client", "resume\n", 1s, so_far => so_far.is_closed())
    expect reply.bytes().ends_with("error bad-line\n") and reply.is_closed()
    expect sign_in_keeper() == "status halted\nchamber 0 offline\nend\n"
  })
}

test "a stranger or a controller can't strike or promote a boat" with scenarios {
  opening = each("limits", "controller 0 {controller_token}")
  line = each("strike Ash\n", "promote Ash\n")
  with_server(1, () => {
    request("Ash {up}")
    _ = write_bytes_until("client", "{opening}\n", 1s, reply => reply.contains("\n"))
    reply = write_bytes_until("client", line, 1s, so_far => so_far.is_closed())
    expect reply.bytes().ends_with("error bad-line\n") and reply.is_closed()
    expect sign_in_keeper() == "status halted\nchamber 0 offline\nwaiting Ash up\nend\n"
  })
}

test "nothing that an outsider hears depends on the tokens, and they aren't logged" with scenarios {
  with_server(1, () => {
    expect overheard(keeper_token, controller_token)
      == overheard("another-secret-of-another-length", "yet-another-secret")
  })
}
