// Lines that aren't understood, or are too long.
import server/scenarios { close, write_bytes }
import ../harness/scene {
  keeper, keeper_token, last_words, request, send, sign_in_keeper, up, with_queue, with_sample,
  with_server,
}

type Verb = status | halt | resume | strike | promote | limits | follow | request | keeper
type Strays = List<(Verb?, List<u8>, Bool)> where it.size <= 6

// Each line has any bytes, which may follow one of the protocol's words, and may fill all 512.
fn stray_lines(strays: Strays) -> List<u8> {
  strays.flat_map(((verb, junk, is_full)) => {
    var line = concat([verb.map(word => "{word.name} ") else "", junk.filter(byte => byte != '\n')])
    if is_full { line.grow_to(512, ' ') }
    concat([line.first_items(512), "\n"])
  })
}

test "a client with no role may ask for the limits, and a bad line closes its connection"
    with scenarios {
  with_server(2, () => {
    expect send("ann", "limits\n") == "limits 20000 4000 1380\n"

    reply = write_bytes("ann", each("ahoy\nlimits\n", "\nlimits\n"), 1s)
    expect reply.bytes() == "error bad-line\n"
    expect reply.is_closed()
  })
}

test "a line may have 512 bytes, and no more" with scenarios {
  with_server(1, () => {
    if each(false, true) { request("ann {up}") }
    expect send("ann", "{"limits".pad_end(512)}\n") == "limits 20000 4000 1380\n"
    reply = write_bytes("ann", "{"limits".pad_end(513)}\n", 1s)
    expect reply.bytes() == "error bad-line\n" and reply.is_closed()
  })
}

test "a lockkeeper's slip of the pen doesn't resume the staircase" with scenarios {
  with_server(1, () => {
    _ = sign_in_keeper()
    reply = write_bytes("keeper", each("hlat\n", "\n", "resume later\n"), 1s)
    expect reply.bytes() == "refused bad-line\n" and not reply.is_closed()
    expect send("relief", "keeper {keeper_token}\n").starts_with("status halted\n")
  })
}

test "a lockkeeper's halt is obeyed after stray lines, and only a long one ends its connection"
    with scenarios {
  with_server(1, () => {
    _ = send("keeper", "keeper {keeper_token}\nresume\n")
    expect send("keeper", "\nHALT\nstrike a.b\nhalt\n")
      == "refused bad-line\n".repeat(3) + "halted\n"
    expect send("keeper", "status\n").starts_with("status halted\n")
    reply = write_bytes("keeper", "{"x".repeat(513)}\n", 1s)
    expect reply.bytes() == "error bad-line\n" and reply.is_closed()
  })
}

test "a waiting boater keeps its place after stray lines, and may ask for the limits"
    with scenarios {
  with_queue(["Ash {up}", "Birch {up}"], _ => {
    expect send("Ash", "\nlimits\nresume\n")
      == "refused bad-line\nlimits 19000 4400 1280\nrefused bad-line\n"
    status = send("keeper", "status\n")
    expect status.starts_with("status halted\n")
    expect status.ends_with("waiting Ash up\nwaiting Birch up\nend\n")
  })
}

test "a follower whose lines end in CR LF is understood, and keeps its boat after stray ones"
    with scenarios {
  with_sample(simulation => {
    simulation.type_text("absent Ash\n")
    request("Ash {up}")
    _ = keeper("", "proceed Ash gate 0\n")
    _ = keeper("halt\n", "halted")
    close("Ash")
    expect send("follower", "follow Ash\r\n") == "halted\nfollowing Ash entering\n"
    expect send("follower", "limits\r\nfollow Ash\r\nrequest Birch {up}\r\ncancel\r\n")
      == "limits 19000 4400 1280\n" + "refused bad-line\n".repeat(2) + "refused not-waiting\n"

    _ = keeper("strike Ash\r\nresume\r\n", "canceled Ash\n")
    expect last_words("follower") == "resumed\ncanceled Ash\n"
  })
}

test "whatever lines a lockkeeper sends first, its halt is obeyed" (strays: Strays) with scenarios {
  with_server(1, () => {
    _ = send("keeper", "keeper {keeper_token}\nresume\n")
    reply = write_bytes("keeper", concat([stray_lines(strays), "halt\nstatus\n"]), 1s)
    expect reply.bytes().ends_with("halted\nstatus halted\nchamber 0 offline\nend\n")
    expect not reply.is_closed()
  })
}

test "whatever a waiting boater sends but `cancel`, it's answered, and nothing changes" (
  strays: Strays,
) with scenarios {
  with_server(1, () => {
    for name in ["Ash", "Birch"] { request("{name} {up}") }
    before = sign_in_keeper()
    reply = write_bytes("Ash", stray_lines(strays), 1s)
    answers = reply.bytes().utf8_lossy()
    expect answers.lines().size == strays.size and not reply.is_closed()
    expect answers.lines().all(line => line is "refused bad-line" | "limits 20000 4000 1380")
    expect send("keeper", "status\n") == before
  })
}
