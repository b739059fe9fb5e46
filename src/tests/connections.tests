// Clients that stop reading, sit idle or crowd the server.
import server/scenarios { close, wait, write_bytes, write_bytes_until }
import ../harness/scene {
  controller_token, keeper_token, receive, request, send, send_blind, sign_in_keeper, until_poll,
  up, with_server,
}
import ../main { few_connections, with_cramped_server }

// The replies to this are more than the network holds.
const unread = "limits\n".repeat(9_000)

// Has the lockkeeper called relief make this many batches of events, each of 10 KB.
fn make_events(batches: Int) {
  for _ in 0..batches {
    expect send("relief", "resume\n".repeat(1_250)) == "resumed\n".repeat(1_250)
  }
}

// Fills the server with strangers, who each send `opening` and then `chatter` every few seconds. A
// lockkeeper and a controller then have to get in.
fn expect_way_through_crowd(opening: Str, chatter: Str) {
  with_cramped_server(() => {
    for round in 0..4 {
      for stranger in 0..few_connections {
        text = if round == 0 { opening.replace("NAME", "Boat{stranger}") } else { Text(chatter) }
        if round == 0 or not text.is_empty() { send_blind("stranger{stranger}", text) }
      }

      wait(2s)
    }

    expect sign_in_keeper().starts_with("status halted\n")
    expect until_poll("c", "controller 0 {controller_token}\n").starts_with("welcome")
  })
}

test "a lockkeeper who stops reading is dropped, and holds nobody up" with scenarios {
  with_server(1, () => {
    _ = sign_in_keeper()
    _ = send("relief", "keeper {keeper_token}\n")

    // This is 490 KB of events, which is more than an outbox and the network hold together.
    make_events(49)
    reply = write_bytes_until("keeper", "", 10s, so_far => so_far.is_closed())
    expect reply.bytes().ends_with("resumed\nerror too-far-behind\n") and reply.is_closed()
  })
}

test "a lockkeeper who has fallen behind with reading can still halt" with scenarios {
  with_server(1, () => {
    _ = sign_in_keeper()
    _ = send("relief", "keeper {keeper_token}\n")
    make_events(15)
    send_blind("keeper", "halt\n")
    expect receive("relief") == "halted\n"
  })
}

test "however far behind a client is, its line takes effect at once if it's still connected"
    with scenarios {
  set_time_limit(120s)
  batches = each(0, 7, 15, 30, 45)
  (opening, line, event) = each(
    ("keeper {keeper_token}", "halt", "halted"),
    ("keeper {keeper_token}", "resume", "resumed"),
    ("request Kate up 17000 2100 800", "cancel", "canceled Kate"),
  )

  with_server(1, () => {
    _ = send("client", "{opening}\n")
    _ = send("relief", "keeper {keeper_token}\n")
    make_events(batches)
    send_blind("client", "{line}\n")
    expect receive("relief") == "{event}\n"
  })
}

test "a client with no role is dropped after an idle minute, and a lockkeeper isn't"
    with scenarios {
  with_server(1, () => {
    _ = sign_in_keeper()
    _ = send("ann", "limits\n")
    expect not write_bytes("ann", "", 59s).is_closed()
    expect write_bytes("ann", "", 2s).is_closed()
    expect send("keeper", "halt\n") == "halted\n"
  })
}

test "a stranger is only sent away while fewer than 32 connections are free" with scenarios {
  with_cramped_server(() => {
    limits = "limits 20000 4000 1380\n"
    for stranger in 0..8 { expect send("stranger{stranger}", "limits\n") == limits }
    reply = write_bytes("ninth", "limits\n", 1s)
    expect reply.bytes() == "{limits}error full\n" and reply.is_closed()

    close("stranger0")
    expect send("Kate", "limits\n") == limits
    expect request("Kate {up}").ends_with("queued Kate up 1\n")
  })
}

test "a stranger who stops talking or reading makes way in a full server, and no lockkeeper does"
    with scenarios {
  with_cramped_server(() => {
    send_blind("stranger", each("limits\n", unread[..]))
    keepers = List.filled_by(few_connections - 1, number => "keeper{number}")
    for keeper in keepers { _ = send(keeper, "keeper {keeper_token}\n") }
    wait(6s)
    expect until_poll("c", "controller 0 {controller_token}\n").starts_with("welcome")
    expect write_bytes_until("stranger", "", 1s, reply => reply.is_closed()).is_closed()
    for keeper in keepers { expect not write_bytes(keeper, "", 100ms).is_closed() }
  })
}

test "clients that keep asking for the limits can't keep out a lockkeeper or a controller"
    with scenarios {
  expect_way_through_crowd("limits\n", "limits\n")
}

test "whatever a crowd without tokens sends, a lockkeeper and a controller get in" with scenarios {
  set_time_limit(120s)
  opening =
    each("", "lim", "limits\n", "follow NAME\n", "request NAME up 1 1 1\n", "ahoy\n", unread[..])
  chatter = each("", " ", "limits\n", "follow Kate\n", "request Kate up 99999 1 1\n", "cancel\n")
  expect_way_through_crowd(opening, chatter)
}
