// What the server knows of the staircase, and how far that can be trusted.
//
// Controllers only speak when polled. Polls are numbered in one series, so a serial number shows
// whether a reading was asked for after some event, however long it then spent on the network.
import /share/layout { Layout }
import /share/wire { End, Reading, Report }

// A reading's age counts from when its poll was sent.
const reading_lifetime = 1s

// A controller is polled again only once it has answered, so with answers slower than this, each
// reading goes stale before the next one comes.
const max_answer_time = 500ms
const answers_to_become_slow = 3
const answers_to_recover = 10

// `streak` counts the answers in a row that have gone against `is_slow`.
pub data Pace { is_slow: Bool = false, streak: Int = 0 }

fn Pace.updated(self, answer_time: Duration) -> Pace {
  is_late = answer_time > max_answer_time
  streak = if is_late == @is_slow { 0 } else { @streak + 1 }
  needed = if @is_slow { answers_to_recover } else { answers_to_become_slow }
  if streak == needed { Pace { is_slow: is_late } } else { Pace { ..self, streak } }
}

pub data Poll { serial: Int, sent_at: MonotonicTime }

// One chamber's controller. `reading` outlasts the connection, as the last that was known, but
// `answered`, the poll that it answered, doesn't.
pub data Post {
  is_online: Bool = false,
  awaited: Poll? = none,
  answered: Poll? = none,
  reading: Reading? = none,
  pace: Pace = Pace {},
}

pub fn Post.shows(self, name: Str) -> Bool { @reading is some(reading) and reading.shows(name) }

// What an order sets moving: the gate, the water or a boat.
pub type Work = swing | transfer | crossing

pub type Motion =
  | ordered(Work)  // An order is on its way, or is being carried out.
  | unexplained    // Something may be moving that this server didn't order.
  | settled

// What a gate and its paddle have been doing since the poll numbered `after`.
pub data Activity { motion: Motion, after: Int }

pub type Picture {
  pub readonly staircase: Layout,
  pub readonly posts: List<Post>,
  pub readonly gates: List<Activity>,
  pub readonly last_serial: Int = 0,
}
  claim @posts.size == @staircase.chambers.size and @gates.size == @posts.size + 1
  claim every post in @posts { was_sent(post.awaited, @last_serial) }
  claim every post in @posts { was_sent(post.answered, @last_serial) }
  // A lost controller's polls are forgotten, so one that comes back has to be asked again.
  claim every post in @posts {
    post.is_online or (post.awaited is none and post.answered is none)
  }
  // A gate doesn't count as settled if a reading that was asked for since shows anything moving.
  claim every chamber, post in @posts {
    if post.answered is some(poll) and post.reading is some(reading) {
      bears_out(reading.below, poll, @gates[chamber])
        and bears_out(reading.above, poll, @gates[chamber + 1])
    }
  }

  claim every method {
    @staircase == old @staircase and @last_serial >= old @last_serial
  }
  // A poll keeps the number and the time that it was sent with.
  claim every method except [poll] {
    every chamber, post in @posts {
      post.awaited is none or post.awaited == (old @posts)[chamber].awaited
    }
  }

  // Nothing but a controller's report gives a reading, refreshes one or settles a gate.
  claim every method except [record] {
    (every chamber, post in @posts {
      post.reading == (old @posts)[chamber].reading
        and (post.answered is none or post.answered == (old @posts)[chamber].answered)
    })
      and (every gate, activity in @gates {
        activity.motion is :ordered(_) or activity == (old @gates)[gate]
      })
  }

spec fn was_sent(poll: Poll?, last_serial: Int) -> Bool {
  if poll is some(sent) { sent.serial <= last_serial }
}

spec fn is_moving(end: End) -> Bool { end.paddle is :open or end.gate is :swinging | :crossing }

// An order for the gate, the paddle or a boat is no excuse for either of the other two.
spec fn is_unordered(end: End, motion: Motion) -> Bool {
  motion is not :unexplained
    and ((end.paddle is :open and motion is not :ordered(:transfer))
      or (end.gate is :swinging and motion is not :ordered(:swing))
      or (end.gate is :crossing and motion is not :ordered(:crossing))
      or (end.gate is not :shut and motion is :ordered(:transfer))
      or (end.gate is :shut | :ajar and motion is :ordered(:crossing)))
}

spec fn bears_out(end: End, poll: Poll, activity: Activity) -> Bool {
  if activity.motion is :settled and activity.after < poll.serial { not is_moving(end) }
}

pub fn Picture.new(staircase: Layout) -> Picture {
  claim result.staircase == staircase
  claim every post in result.posts { not post.is_online and post.reading is none }
  claim every activity in result.gates { activity.motion is :unexplained }

  Picture {
    staircase,
    posts: List.filled(staircase.size(), Post {}),
    gates: List.filled(staircase.size() + 1, Activity { motion: :unexplained, after: 0 }),
  }
}

// Returns false if the chamber already has a controller.
pub fn Picture.connect(edit self, chamber: Int) -> Bool {
  claim result == not (old @posts)[chamber].is_online
  claim if result {
    @posts[chamber].answered is none and @posts[chamber].awaited is none
  }

  if @posts[chamber].is_online { return false }
  @posts[chamber] = Post { is_online: true, reading: copy @posts[chamber].reading }
  true
}

pub fn Picture.disconnect(edit self, chamber: Int) {
  claim not @posts[chamber].is_online
  claim @gates == old @gates  // An order that's unaccounted for stays so.

  @posts[chamber] = Post { reading: copy @posts[chamber].reading }
}

// Returns the serial number of a new poll, unless the controller is away or still owes an answer.
pub fn Picture.poll(edit self, chamber: Int, now: MonotonicTime) -> Int? {
  claim if result is some(serial) {
    serial > old @last_serial and @posts[chamber].awaited == Poll { serial, sent_at: now }
  }

  claim every other, post in @posts {
    (other == chamber and result is not none) or post == (old @posts)[other]
  }

  if not @posts[chamber].is_online or @posts[chamber].awaited is not none { return none }
  @last_serial += 1
  @posts[chamber].awaited = Poll { serial: @last_serial, sent_at: now }
  @last_serial
}

// Returns false, and learns nothing, unless the report answers the poll that's awaited.
pub fn Picture.record(edit self, chamber: Int, report: Report, now: MonotonicTime) -> Bool {
  claim result == ((old @posts)[chamber].awaited?.serial == report.serial)
  claim if not result { identical(self, old self) }
  claim if result { @posts[chamber].answered == (old @posts)[chamber].awaited }
  claim if result { @posts[chamber].reading == report.reading }
  claim every other, post in @posts { other == chamber or post == (old @posts)[other] }

  // Work at a gate is only over when its operator, polled since the order, shows nothing moving.
  claim every gate, was in old @gates {
    if was.motion is not :settled and @gates[gate].motion is :settled {
      end = if gate == chamber { report.reading.below } else { report.reading.above }
      chamber == min(gate, @posts.size - 1)
        and report.serial > was.after
        and @gates[gate].after == @last_serial
        and not is_moving(end)
    }
  }

  // Either chamber beside a gate can show that something has moved there without an order.
  claim every gate, was in old @gates {
    end = if gate == chamber { report.reading.below } else { report.reading.above }
    if not result or not chamber <= gate <= chamber + 1 or report.serial <= was.after {
      @gates[gate] == was
    } else if is_unordered(end, was.motion) {
      @gates[gate] == Activity { motion: :unexplained, after: @last_serial }
    } else {
      @gates[gate] == was or (was.motion is not :settled and @gates[gate].motion is :settled)
    }
  }

  poll = @posts[chamber].awaited else return false
  if poll.serial != report.serial { return false }
  pace = @posts[chamber].pace.updated(now - poll.sent_at)
  @posts[chamber] = Post { is_online: true, answered: poll, reading: report.reading, pace }
  for (gate, end) in [(chamber, report.reading.below), (chamber + 1, report.reading.above)] {
    is_operator = @staircase.operator(gate) == chamber
    @gates[gate] = @gates[gate].updated(poll.serial, end, is_operator, @last_serial)
  }

  true
}

// Only a gate's operator can say that an order is over, since a neighbor that sees nothing moving
// may have looked before the order arrived.
fn Activity.updated(self, serial: Int, end: End, is_operator: Bool, last_serial: Int) -> Activity {
  if serial <= @after { return self }
  if not @motion.allows(end) { return Activity { motion: :unexplained, after: last_serial } }
  is_over = @motion is not :settled and is_operator and end.is_still()
  if is_over { Activity { motion: :settled, after: last_serial } } else { self }
}

// Whether a gate with this motion may look like this.
fn Motion.allows(self, end: End) -> Bool {
  match self {
    :ordered(:swing) => end.paddle is :shut and end.gate is not :crossing
    :ordered(:transfer) => end.gate is :shut
    :ordered(:crossing) => end.paddle is :shut and end.gate is :open | :crossing
    :unexplained => true
    :settled => end.is_still()
  }
}

pub fn Picture.note_order(edit self, gate: Int, work: Work) {
  claim @gates[gate] == Activity { motion: :ordered(work), after: @last_serial }

  @gates[gate] = Activity { motion: :ordered(work), after: @last_serial }
}

// The chamber's reading, if it's recent and came over the connection that's open now. A slow
// controller has none, like a lost one.
pub fn Picture.fresh(self, chamber: Int, now: MonotonicTime) -> read Reading? {
  post = @posts[chamber]
  poll = try post.answered
  if not post.is_online or post.pace.is_slow or now - poll.sent_at > reading_lifetime {
    return none
  }

  try post.reading
}

// The chamber's reading, if it's fresh and was asked for after both of its gates had settled. Such
// a reading shows the chamber as it is now, and as it will stay until the next order.
pub fn Picture.confirmed(self, chamber: Int, now: MonotonicTime) -> read Reading? {
  poll = try @posts[chamber].answered
  if not @gates[chamber].settled_before(poll) or not @gates[chamber + 1].settled_before(poll) {
    return none
  }

  @fresh(chamber, now)
}

fn Activity.settled_before(self, poll: Poll) -> Bool {
  @motion is :settled and @after < poll.serial
}

// Whether the boat is in the chamber, or none if the chamber isn't confirmed.
pub fn Picture.holds(self, chamber: Int, name: Str, now: MonotonicTime) -> Bool? {
  (try @confirmed(chamber, now)).shows(name)
}

// Whether any chamber's last reading, however old, has a boat of this name.
pub fn Picture.shows(self, name: Str) -> Bool { @posts.any(post => post.shows(name)) }

// The last reading from each chamber, however old, or none until every chamber has sent one.
pub fn Picture.last_readings(self) -> List<Reading>? {
  claim if result is some(all) {
    all.size == @posts.size and every chamber, post in @posts { post.reading == all[chamber] }
  }

  readings = @posts.filter_map(post => post.reading)
  if readings.size == @posts.size { readings } else { none }
}
