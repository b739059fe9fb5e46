// The terms in which the interlock's claims state the spec's rules. They're written from the spec,
// and use none of the interlock's functions or constants, so one slip can't change both.
import /share/wire { Boat, Cutoffs, End, Heading }
import ./picture { Picture }

// The chamber's controller is connected, isn't slow, and has answered a poll that was sent in the
// last second.
pub spec fn is_fresh(seen: Picture, chamber: Int, now: MonotonicTime) -> Bool {
  seen.posts.get(chamber) is some(post)
    and post.is_online
    and not post.pace.is_slow
    and post.reading is not none
    and post.answered is some(poll)
    and now - poll.sent_at <= 1s
}

// That poll was also sent after the last work at both of the chamber's gates was seen to be over.
pub spec fn is_known(seen: Picture, chamber: Int, now: MonotonicTime) -> Bool {
  is_fresh(seen, chamber, now)
    and seen.posts[chamber].answered is some(poll)
    and seen.gates[chamber].motion is :settled
    and seen.gates[chamber].after < poll.serial
    and seen.gates[chamber + 1].motion is :settled
    and seen.gates[chamber + 1].after < poll.serial
}

pub spec fn is_all_known(seen: Picture, now: MonotonicTime) -> Bool {
  every chamber in 0..seen.posts.size { is_known(seen, chamber, now) }
}

pub spec fn must_stop(seen: Picture, is_halted: Bool, gate: Int, now: MonotonicTime) -> Bool {
  match seen.gates[gate].motion {
    :settled => false
    :unexplained => true
    :ordered(_) => is_halted
      or has_lost_sight(seen, gate, now)
      or overruns(seen, gate)
      or is_disturbed(seen, gate)
  }
}

spec fn has_lost_sight(seen: Picture, gate: Int, now: MonotonicTime) -> Bool {
  (gate > 0 and not is_fresh(seen, gate - 1, now))
    or (gate < seen.posts.size and not is_fresh(seen, gate, now))
}

// The gate's paddle is open, with the water below it less than 50 mm from the top of the wall, or
// the water above it too shallow.
spec fn overruns(seen: Picture, gate: Int) -> Bool {
  (seen.posts.get(gate - 1)?.reading is some(lower)
      and lower.above.paddle is :open
      and lower.level + 50 > seen.staircase.chambers[gate - 1].wall)
    or (seen.posts.get(gate)?.reading is some(upper)
      and upper.below.paddle is :open
      and not holds_water(seen, gate, upper.level))
}

// At the far end of a chamber beside the gate, something is moving, or a gate isn't shut though
// this one's paddle is open.
spec fn is_disturbed(seen: Picture, gate: Int) -> Bool {
  (seen.posts.get(gate - 1)?.reading is some(lower) and disturbs(lower.below, lower.above))
    or (seen.posts.get(gate)?.reading is some(upper) and disturbs(upper.above, upper.below))
}

spec fn disturbs(far: End, near: End) -> Bool {
  far.paddle is :open
    or far.gate is :swinging | :crossing
    or (near.paddle is :open and far.gate is not :shut)
}

// The controllers on the two sides of a gate report the same gate, paddle and levels.
spec fn neighbors_agree(seen: Picture, gate: Int) -> Bool {
  if 0 < gate < seen.posts.size {
    seen.posts[gate - 1].reading is some(lower)
      and seen.posts[gate].reading is some(upper)
      and lower.above.gate == upper.below.gate
      and lower.above.paddle == upper.below.paddle
      and lower.above.beyond == upper.level
      and upper.below.beyond == lower.level
  }
}

// The gate exists, the chambers beside it are known and agree, and its controller has no poll to
// answer that would make it ignore an order.
pub spec fn is_ready(seen: Picture, gate: Int, now: MonotonicTime) -> Bool {
  top = seen.posts.size
  0 <= gate <= top
    and (gate == 0 or is_known(seen, gate - 1, now))
    and (gate == top or is_known(seen, gate, now))
    and neighbors_agree(seen, gate)
    and seen.posts[min(gate, top - 1)].awaited is none
}

// Both of the chamber's paddles are shut. A pound has none of its own.
spec fn is_calm(seen: Picture, chamber: Int) -> Bool {
  if seen.posts.get(chamber) is some(post) {
    post.reading is some(reading)
      and reading.below.paddle is :shut
      and reading.above.paddle is :shut
  }
}

// So are both of its gates.
spec fn is_closed_up(seen: Picture, chamber: Int) -> Bool {
  is_calm(seen, chamber)
    and if seen.posts.get(chamber) is some(post) {
      post.reading is some(reading) and reading.below.gate is :shut and reading.above.gate is :shut
    }
}

// The level in a chamber by its own gauge, or in a pound by that of the chamber next to it.
spec fn level(seen: Picture, chamber: Int) -> Int? {
  if chamber < 0 {
    seen.posts.first()?.reading?.below.beyond
  } else if chamber < seen.posts.size {
    seen.posts[chamber].reading?.level
  } else {
    seen.posts.last()?.reading?.above.beyond
  }
}

spec fn is_level(seen: Picture, gate: Int) -> Bool {
  level(seen, gate) is not none and level(seen, gate - 1) == level(seen, gate)
}

pub spec fn gate_may_open(seen: Picture, gate: Int) -> Bool {
  is_level(seen, gate) and is_closed_up(seen, gate - 1) and is_closed_up(seen, gate)
}

// The gate is standing open or ajar, so there's no boat in it.
pub spec fn gate_may_shut(seen: Picture, gate: Int) -> Bool {
  is_calm(seen, gate - 1)
    and is_calm(seen, gate)
    and (if seen.posts.get(gate - 1) is some(post) {
      post.reading?.above.gate is some(:open | :ajar)
    })
    and (if seen.posts.get(gate) is some(post) { post.reading?.below.gate is some(:open | :ajar) })
}

// A wave is spent once the readings on both sides of its gate show that the boat has gone through,
// or were asked for more than 5 seconds after it.
pub spec fn is_spent(seen: Picture, gate: Int, boat: Boat, waved_at: MonotonicTime) -> Bool {
  (behind, ahead) = if boat.heading is :up { (gate - 1, gate) } else { (gate, gate - 1) }
  (reports(seen, behind, boat, false) and reports(seen, ahead, boat, true))
    or (outlasts_wave(seen, behind, waved_at) and outlasts_wave(seen, ahead, waved_at))
}

// The chamber's reading has the boat's name exactly if `is_inside` is set. A pound has no reading.
spec fn reports(seen: Picture, chamber: Int, boat: Boat, is_inside: Bool) -> Bool {
  if seen.posts.get(chamber) is some(post) {
    post.reading is some(reading)
      and is_inside == any other in reading.boats { other.name == boat.name }
  }
}

spec fn outlasts_wave(seen: Picture, chamber: Int, waved_at: MonotonicTime) -> Bool {
  if seen.posts.get(chamber) is some(post) {
    post.answered is some(poll) and poll.sent_at - waved_at > 5s
  }
}

// Water only runs down, so the upper chamber can't flood and a boat in the lower one can't ground.
pub spec fn paddle_may_open(seen: Picture, gate: Int, cutoffs: Cutoffs) -> Bool {
  is_closed_up(seen, gate - 1)
    and is_closed_up(seen, gate)
    and level(seen, gate - 1) is some(lower)
    and level(seen, gate) is some(upper)
    and lower < upper
    and (if seen.staircase.chambers.get(gate - 1) is some(shape) {
      cutoffs.ceiling + 50 <= shape.wall
    })
    and holds_water(seen, gate, cutoffs.floor)
}

// At this level there are 100 mm of water over the chamber's bed, and under each boat that's in it.
spec fn holds_water(seen: Picture, chamber: Int, water: Int) -> Bool {
  (if seen.staircase.chambers.get(chamber) is some(shape) { water - shape.bed >= 100 })
    and (if seen.posts.get(chamber)?.reading is some(reading) {
      every boat in reading.boats { floats(seen, chamber, boat, water) }
    })
}

spec fn floats(seen: Picture, chamber: Int, boat: Boat, water: Int) -> Bool {
  if seen.staircase.chambers.get(chamber) is some(shape) { water - boat.draft - shape.bed >= 100 }
}

// The gate is open, no water is running, the boat is the first behind it, and the chamber ahead
// has room and is deep enough.
pub spec fn boat_may_cross(seen: Picture, gate: Int, boat: Boat) -> Bool {
  (behind, ahead) = if boat.heading is :up { (gate - 1, gate) } else { (gate, gate - 1) }
  is_level(seen, gate)
    and is_calm(seen, gate - 1)
    and is_calm(seen, gate)
    and (if seen.posts.get(gate - 1) is some(post) { post.reading?.above.gate == :open })
    and (if seen.posts.get(gate) is some(post) { post.reading?.below.gate == :open })
    and (if seen.posts.get(behind) is some(post) {
      post.reading is some(reading) and reading.boats.first() == boat
    })
    and (if seen.posts.get(ahead) is some(post) {
      post.reading is some(reading)
        and has_room(seen, reading.boats, boat)
        and floats(seen, ahead, boat, reading.level)
    })
}

// A chamber is empty, or has just one boat of this heading, and the two fit every chamber abreast
// or else every chamber in line.
pub spec fn has_room(seen: Picture, inside: [Boat], boat: Boat) -> Bool {
  shapes = seen.staircase.chambers
  inside.size == 0
    or (inside.size == 1
      and inside[0].heading == boat.heading
      and ((every shape in shapes { inside[0].beam + boat.beam + 100 <= shape.width })
        or (every shape in shapes { inside[0].length + boat.length + 500 <= shape.length })))
}

// The first boat in the chamber that `boat` would enter by this gate.
pub spec fn occupant(seen: Picture, gate: Int, boat: Boat) -> Boat? {
  ahead = if boat.heading is :up { gate } else { gate - 1 }
  if seen.posts.get(ahead)?.reading is some(reading) { reading.boats.first() } else { none }
}

pub spec fn enters(seen: Picture, gate: Int, boat: Boat) -> Bool {
  if boat.heading is :up { gate == 0 } else { gate == seen.posts.size }
}

// Every chamber has a fresh reading, and none shows a boat that's heading the other way.
pub spec fn is_unopposed(seen: Picture, heading: Heading, now: MonotonicTime) -> Bool {
  every chamber in 0..seen.posts.size {
    is_fresh(seen, chamber, now)
      and seen.posts[chamber].reading is some(reading)
      and every boat in reading.boats { boat.heading == heading }
  }
}

// The boat's entrance is known to be shut, and no chamber was last seen to hold a boat of its name.
pub spec fn is_shut_out(seen: Picture, boat: Boat, now: MonotonicTime) -> Bool {
  top = seen.posts.size - 1
  (every post in seen.posts {
    if post.reading is some(reading) {
      every other in reading.boats { other.name != boat.name }
    }
  })
    and if boat.heading is :up {
      is_known(seen, 0, now) and seen.posts[0].reading?.below.gate == :shut
    } else {
      is_known(seen, top, now) and seen.posts[top].reading?.above.gate == :shut
    }
}
