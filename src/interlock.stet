// The safety rules. Everything that's sent to a controller is a Dispatch, and only this module can
// make one, so a mistake in the planner can hold boats up but can't get past these rules.
import /share/layout { Hull, Layout, keel_clearance, wall_clearance }
import /share/wire { Boat, Command, Cutoffs, End, Heading, Order, Reading, Report }
import ./picture { Picture, Poll }
import ./promises

// The room that's left between two boats that lie abreast, or in line.
const side_clearance = 100
const end_clearance = 500

// How long a boat has to act on a wave. Control also waits this long before it repeats one.
pub const wave_lifetime = 5s

// Whether two boats may be in one chamber. `limits` is the largest boat that fits every chamber.
pub fn may_share(first: Boat, second: Boat, limits: Hull) -> Bool {
  first.heading == second.heading
    and (first.beam + second.beam + side_clearance <= limits.beam
      or first.length + second.length + end_clearance <= limits.length)
}

// A command for one chamber's controller.
pub type Dispatch { pub readonly chamber: Int, pub readonly command: Command }

// A boat was told to go through a gate.
data Wave { gate: Int, boat: Boat, at: MonotonicTime }

// It starts halted, since an earlier run of the server may have been halted for a reason.
// `traffic` is the heading of the last boat that was waved through a gate.
//
// `waves` has every wave that a boat may yet act on, so that its gate isn't shut. A Passage has its
// boat's latest wave too, but only to space the repeats and to tell `done` from `lost`. It forgets
// that as the boat arrives or is lost, and no safety rule may depend on Control's bookkeeping.
pub type Interlock {
  pub readonly picture: Picture,
  pub readonly is_halted: Bool = true,
  traffic: Heading? = none,
  waves: List<Wave> = [],
}
  claim every method { @picture.staircase == old @picture.staircase }
  claim every method except [resume] {
    if old @is_halted { @is_halted }
  }

  // Only an order changes the traffic or the waves, and only a report or an order changes what a
  // gate is doing.
  claim every method except [issue] { @traffic == old @traffic and @waves == old @waves }
  claim every method except [issue, record] { @picture.gates == old @picture.gates }

spec fn are_spent(waves: [Wave], seen: Picture, gate: Int) -> Bool {
  every wave in waves {
    wave.gate != gate or promises.is_spent(seen, gate, wave.boat, wave.at)
  }
}

pub fn Interlock.new(staircase: Layout) -> Interlock {
  claim result.is_halted and result.picture.staircase == staircase
  claim result.traffic is none

  Interlock { picture: Picture(staircase) }
}

pub fn Interlock.halt(edit self) {
  claim @is_halted

  @is_halted = true
}

pub fn Interlock.resume(edit self) { @is_halted = false }

pub fn Interlock.connect(edit self, chamber: Int) -> Bool { @picture.connect(chamber) }

pub fn Interlock.disconnect(edit self, chamber: Int) {
  claim not @picture.posts[chamber].is_online

  @picture.disconnect(chamber)
}

pub fn Interlock.record(edit self, chamber: Int, report: Report, now: MonotonicTime) -> Bool {
  @picture.record(chamber, report, now)
}

pub fn Interlock.poll(edit self, chamber: Int, now: MonotonicTime) -> Dispatch? {
  // It's only ever a poll, and the reading that answers it will be dated from now.
  claim if result is some(sent) {
    sent.chamber == chamber
      and sent.command is :poll(serial)
      and serial > old @picture.last_serial
      and @picture.posts[chamber].awaited == Poll { serial, sent_at: now }
  }

  Dispatch { chamber, command: :poll(try @picture.poll(chamber, now)) }
}

// Returns the order for sending, or none if it isn't safe now.
pub fn Interlock.issue(edit self, order: Order, now: MonotonicTime) -> Dispatch? {
  spec seen = old @picture
  spec gate = order.gate
  claim if result is none { identical(self, old self) }
  claim if old @is_halted { result is none }
  claim if result is some(sent) {
    sent.chamber == min(gate, seen.posts.size - 1)
      and sent.command is :order(serial, carried)
      and carried == order
      and seen.posts[sent.chamber].answered?.serial == serial
  }

  claim if result is not none {
    every chamber in 0..seen.posts.size {
      if chamber == gate - 1 or chamber == gate {
        promises.is_known(seen, chamber, now) and not promises.is_known(@picture, chamber, now)
      }
    }
  }

  // The gate is then watched for anything but this work.
  claim if result is not none {
    @picture.gates[gate].after == seen.last_serial
      and @picture.gates[gate].motion is :ordered(work)
      and (work is :transfer) == (order.action is :open_paddle(_))
      and (work is :crossing) == (order.action is :wave(_))
  }

  claim if result is not none { promises.is_ready(seen, gate, now) }
  claim if result is not none and order.action is :open_gate { promises.gate_may_open(seen, gate) }
  claim if result is not none and order.action is :shut_gate { promises.gate_may_shut(seen, gate) }
  claim if result is not none and order.action is :open_paddle(cutoffs) {
    promises.paddle_may_open(seen, gate, cutoffs)
  }

  claim if result is not none and order.action is :wave(boat) {
    promises.boat_may_cross(seen, gate, boat)
  }

  claim if result is not none and order.action is :wave(boat) {
    @traffic == boat.heading
  } else {
    @traffic == old @traffic
  }

  claim if result is not none
      and order.action is :wave(boat)
      and promises.enters(seen, gate, boat) {
    promises.is_unopposed(seen, boat.heading, now)
      and if old @traffic != boat.heading { promises.is_all_known(seen, now) }
  }

  // No gate is shut while a boat may still act on a wave there.
  claim if result is not none and order.action is :shut_gate { are_spent(old @waves, seen, gate) }

  // Each wave is kept until confirmed readings show that it's spent, and none is made up.
  claim if result is not none and order.action is :wave(boat) {
    @waves.has(Wave { gate, boat, at: now })
  }

  claim every wave in old @waves {
    @waves.has(wave) or (wave.gate == gate and promises.is_spent(seen, gate, wave.boat, wave.at))
  }

  claim every wave in @waves {
    (old @waves).has(wave)
      or (order == Order { gate: wave.gate, action: :wave(wave.boat) } and wave.at == now)
  }

  // An order that keeps those rules is never refused.
  claim if not old @is_halted and promises.is_ready(seen, gate, now) and match order.action {
    :open_gate => promises.gate_may_open(seen, gate)
    :shut_gate => promises.gate_may_shut(seen, gate) and are_spent(old @waves, seen, gate)
    :open_paddle(cutoffs) => promises.paddle_may_open(seen, gate, cutoffs)
    :wave(boat) => promises.boat_may_cross(seen, gate, boat)
      and (not promises.enters(seen, gate, boat) or (old self).may_admit(boat.heading, now))
  } {
    result is not none
  }

  if not @permits(order, now) { return none }
  chamber = @picture.staircase.operator(order.gate)
  basis = @picture.posts[chamber].answered else panic("a confirmed chamber has answered a poll")
  @waves = @waves.filter(wave => wave.gate != order.gate or not @is_spent(wave))
  @picture.note_order(order.gate, match order.action {
    :open_gate | :shut_gate => :swing
    :open_paddle(_) => :transfer
    :wave(_) => :crossing
  })

  if order.action is :wave(boat) {
    @traffic = boat.heading
    @waves.push(Wave { gate: order.gate, boat, at: now })
  }

  Dispatch { chamber, command: :order(basis.serial, order) }
}

fn Interlock.permits(self, order: Order, now: MonotonicTime) -> Bool {
  (gate, top) = (order.gate, @picture.staircase.size())
  if @is_halted or not 0 <= gate <= top { return false }

  // A controller ignores an order unless it relies on its latest reading.
  if @picture.posts[@picture.staircase.operator(gate)].awaited is not none { return false }

  lower = if gate > 0 { @picture.confirmed(gate - 1, now) } else { none }
  upper = if gate < top { @picture.confirmed(gate, now) } else { none }
  if lower is some(below) and upper is some(above) and not agree(below, above) { return false }
  if order.action is :wave(boat) and not @may_travel(gate, boat.heading, now) { return false }
  if order.action is :shut_gate and @waves.any(wave => wave.gate == gate and not @is_spent(wave)) {
    return false
  }

  (gate == 0 or (lower is some(reading) and @suits(gate - 1, reading, order)))
    and (gate == top or (upper is some(reading) and @suits(gate, reading, order)))
}

// Whether the boat has gone through, or has let its time run out. That goes by when the readings
// were asked for and not by the clock, since an older one could miss a boat that has just started.
fn Interlock.is_spent(self, wave: Wave) -> Bool {
  sides = @picture.staircase.beside(wave.gate)
  ahead = wave.boat.heading.chamber_ahead(wave.gate)
  sides.all(side => @picture.posts[side].reading?.shows(wave.boat.name) == (side == ahead))
    or sides.all(side => {
      @picture.posts[side].answered is some(poll) and poll.sent_at - wave.at > wave_lifetime
    })
}

// Whether two neighbors tell the same story about their levels and the gate between them.
fn agree(lower: Reading, upper: Reading) -> Bool {
  lower.above == End { ..upper.below, beyond: upper.level } and upper.below.beyond == lower.level
}

// Whether an order is safe for one of the chambers beside its gate.
fn Interlock.suits(self, chamber: Int, reading: Reading, order: Order) -> Bool {
  is_upper = chamber == order.gate
  (near, far) = if is_upper {
    (reading.below, reading.above)
  } else {
    (reading.above, reading.below)
  }

  if near.paddle is :open or far.paddle is :open { return false }

  is_level = reading.level == near.beyond
  is_sealed = near.gate is :shut and far.gate is :shut
  match order.action {
    :open_gate => is_sealed and is_level
    :shut_gate => near.gate is :open | :ajar
    :open_paddle(cutoffs) => is_sealed
      and if is_upper {
        near.beyond < reading.level and cutoffs.floor >= @least_level(chamber, reading.boats)
      } else {
        reading.level < near.beyond and cutoffs.ceiling <= @greatest_level(chamber)
      }
    :wave(boat) => {
      is_source = chamber == boat.heading.chamber_behind(order.gate)
      may_enter = @has_room(reading.boats, boat) and reading.level >= @least_level(chamber, [boat])
      near.gate is :open
        and is_level
        and if is_source { reading.boats.first() == boat } else { may_enter }
    }
  }
}

fn Interlock.has_room(self, inside: [Boat], boat: Boat) -> Bool {
  claim result == promises.has_room(@picture, inside, boat)

  match inside {
    [] => true
    [first] => may_share(first, boat, @picture.staircase.largest_hull())
    else => false
  }
}

fn Interlock.least_level(self, chamber: Int, boats: [Boat]) -> Int {
  deepest = boats.max_by(boat => boat.draft)
  @picture.staircase.chambers[chamber].bed + keel_clearance + (deepest?.draft else 0)
}

fn Interlock.greatest_level(self, chamber: Int) -> Int {
  @picture.staircase.chambers[chamber].wall - wall_clearance
}

// A boat that's already inside may always go on, since it was let in with no opposing boat.
fn Interlock.may_travel(self, gate: Int, heading: Heading, now: MonotonicTime) -> Bool {
  gate != heading.entrance(@picture.staircase) or @may_admit(heading, now)
}

// Readings are taken at different moments, so they can all miss a boat that's changing chambers.
// That's why the traffic only turns around when everything is confirmed to be still.
pub fn Interlock.may_admit(self, heading: Heading, now: MonotonicTime) -> Bool {
  claim result
    == (promises.is_unopposed(@picture, heading, now)
      and (@traffic == heading or promises.is_all_known(@picture, now)))

  for chamber in 0..@picture.staircase.size() {
    reading = @picture.fresh(chamber, now) else return false
    if reading.boats.any(boat => boat.heading != heading) { return false }
    if @traffic != heading and @picture.confirmed(chamber, now) is none { return false }
  }

  true
}

// Returns a stop for the gate's operator, if anything may be moving there that shouldn't be.
pub fn Interlock.stop_for(self, gate: Int, now: MonotonicTime) -> Dispatch? {
  claim if result is some(sent) {
    sent.chamber == min(gate, @picture.posts.size - 1) and sent.command is :stop
  }

  claim (result is not none) == promises.must_stop(@picture, @is_halted, gate, now)

  must_stop = match @picture.gates[gate].motion {
    :settled => false
    :unexplained => true
    :ordered(_) =>
      @is_halted or not @picture.staircase.beside(gate).all(c => @may_go_on(c, gate, now))
  }

  if not must_stop { return none }
  Dispatch { chamber: @picture.staircase.operator(gate), command: :stop }
}

// Work at a gate goes on while this chamber keeps reporting, its other end stays as it was, and no
// paddle takes its water past a safe level.
fn Interlock.may_go_on(self, chamber: Int, gate: Int, now: MonotonicTime) -> Bool {
  reading = @picture.fresh(chamber, now) else return false
  (near, far, is_level_safe) = if chamber == gate {
    (reading.below, reading.above, reading.level >= @least_level(chamber, reading.boats))
  } else {
    (reading.above, reading.below, reading.level <= @greatest_level(chamber))
  }

  far.is_still() and (near.paddle is :shut or (far.gate is :shut and is_level_safe))
}
