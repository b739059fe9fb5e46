// Describes the state of the staircase to clients.
import /share/wire { Reading }
import ./control { Control }
import ./events { Event }
import ./picture { Picture }

// The lockkeeper's view of everything.
pub fn describe(staircase: Control, now: MonotonicTime) -> Text {
  seen = staircase.interlock.picture
  var text = "status {if staircase.interlock.is_halted { "halted" } else { "running" }}\n"
  for chamber, post in seen.posts {
    details = if post.reading is some(reading) { describe_reading(reading) } else { "" }
    text.add("chamber {chamber} {trust(seen, chamber, now)}{details}\n")
  }

  if staircase.entering() is some(passage) {
    mark = if passage.stage is :struck { " struck" } else { "" }
    text.add("entering {passage.boat.name} {passage.boat.heading.name}{mark}\n")
  }

  for ticket in staircase.turns.lineup() {
    alone = if ticket.is_alone { " alone" } else { "" }
    promoted = if ticket.promotion is none { "" } else { " promoted" }
    text.add("waiting {ticket.boat.name} {ticket.boat.heading.name}{alone}{promoted}\n")
  }

  text + "end\n"
}

fn trust(seen: Picture, chamber: Int, now: MonotonicTime) -> Str {
  if not seen.posts[chamber].is_online { return "offline" }
  if seen.posts[chamber].pace.is_slow { return "slow" }
  if seen.fresh(chamber, now) is none { return "stale" }
  if seen.confirmed(chamber, now) is none { "unsettled" } else { "confirmed" }
}

fn describe_reading(reading: Reading) -> Text {
  boats = reading.boats.map(boat => " boat={boat.name},{boat.heading.name}").join("")
  " level={reading.level} gates={reading.below.gate.name},{reading.above.gate.name}"
    + " paddles={reading.below.paddle.name},{reading.above.paddle.name}{boats}"
}

// What a boater who has just connected has missed, and may be held up by.
pub fn holdups(staircase: Control) -> Text {
  var text = ""
  if staircase.interlock.is_halted { text.add("{Event.halted.line()}\n") }
  for chamber, post in staircase.interlock.picture.posts {
    if not post.is_online { text.add("{Event.offline(chamber).line()}\n") }
    if post.pace.is_slow { text.add("{Event.slow(chamber).line()}\n") }
  }

  text
}
