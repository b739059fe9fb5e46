// Sequences the passages. It takes requests, readings and the time, and leaves what's to be sent in
// `outputs`, so the server and the tests drive it in the same way.
//
// This file has the state, its rules and the tick. The parts are one module with it, so that the
// claims on every method cover them too.
import /share/layout { Hull, Layout }
import /share/wire { Boat, Heading, Name, Reading, Report }
import ./events { Event }
import ./interlock { Dispatch, Interlock, may_share }
import ./passage { Company, Passage }
import ./picture { Picture }
import ./planner { Approach }
import ./promises
import ./turns { Ticket, Turns, is_promoted }

part control/requests, control/orders, control/pairing, control/tracking

pub const tick_interval = 100ms

pub type Output = command(Dispatch) | event(Event)

// The queue is Frozen because the server copies a Control for each change, and few of them edit it.
pub type Control {
  pub readonly interlock: Interlock,
  pub readonly turns: Frozen<Turns>,
  pub readonly passages: List<Passage> = [],
  outputs: List<Output> = [],
}
  claim every method {
    @interlock.picture.staircase == old @interlock.picture.staircase
  }

  // Only a resume ends a halt, and until then no order is added to the outputs.
  claim every method except [resume] {
    if old @interlock.is_halted {
      @interlock.is_halted and @outputs.count(is_order) <= (old @outputs).count(is_order)
    }
  }

  // Orders are only put out by a tick.
  claim every method except [tick, send_orders] {
    every output in @outputs { not is_order(output) or (old @outputs).has(output) }
  }

  // Each name has one passage at most.
  claim every at, passage in @passages {
    every other in 0..at { @passages[other].boat.name != passage.boat.name }
  }

  // Nothing but a strike marks a boat as struck.
  claim every method except [strike] {
    every passage in @passages {
      passage.stage is not :struck or is_struck(old @passages, passage.boat.name)
    }
  }

  // Nothing but a promotion marks a boat as promoted.
  claim every method except [promote] {
    every ticket in @turns.waiting {
      ticket.promotion is none or any was in old @turns.waiting {
        was.boat == ticket.boat and was.promotion == ticket.promotion
      }
    }
  }

  // Only a tick ends a passage.
  claim every method except [tick, note_departures, settle_strike] {
    every passage in old @passages { is_tracked(@passages, passage.boat.name) }
  }

spec fn is_tracked(passages: [Passage], name: Name) -> Bool {
  any passage in passages { passage.boat.name == name }
}

spec fn is_entering(passage: Passage) -> Bool { passage.stage is :entering | :struck }

spec fn is_struck(passages: [Passage], name: Name) -> Bool {
  any passage in passages { passage.boat.name == name and passage.stage is :struck }
}

// These outputs include a stop for the controller that works the gate.
spec fn has_stop(outputs: [Output], seen: Picture, gate: Int) -> Bool {
  any output in outputs {
    output is :command(sent)
      and sent.command is :stop
      and sent.chamber == min(gate, seen.posts.size - 1)
  }
}

// They have one for every gate where work has to stop.
spec fn has_stops(outputs: [Output], interlock: Interlock, now: MonotonicTime) -> Bool {
  every gate in 0..interlock.picture.gates.size {
    if promises.must_stop(interlock.picture, interlock.is_halted, gate, now) {
      has_stop(outputs, interlock.picture, gate)
    }
  }
}

spec fn is_order(output: Output) -> Bool {
  output is :command(sent) and sent.command is :order(_, _)
}

pub fn Control.new(staircase: Layout) -> Control {
  claim result.interlock.picture.staircase == staircase

  Control { interlock: Interlock(staircase), turns: Frozen.of(Turns()) }
}

pub fn Control.staircase(self) -> read Layout { @interlock.picture.staircase }

pub fn Control.take_outputs(edit self) -> List<Output> { replace(edit @outputs, []) }

fn Control.announce(edit self, take event: Event) { @outputs.push(:event(event)) }

pub fn Control.passage_of(self, name: Str) -> read Passage? {
  @passages.first_where(passage => passage.boat.name == name)
}

// The boat that has been waved in, and hasn't yet been seen inside. The next one waits until it
// has.
pub fn Control.entering(self) -> read Passage? {
  @passages.first_where(passage => passage.chamber() is none)
}

pub fn Control.halt(edit self, now: MonotonicTime) {
  spec seen = old @interlock.picture
  claim @interlock.is_halted
  claim every gate, activity in seen.gates {
    activity.motion is :settled or has_stop(@outputs, seen, gate)
  }

  @interlock.halt()
  @send_stops(now)
  @announce(:halted)
}

pub fn Control.resume(edit self) {
  @interlock.resume()
  @announce(:resumed)
}

// Returns false if the chamber already has a controller.
pub fn Control.connect(edit self, chamber: Int) -> Bool {
  if not @interlock.connect(chamber) { return false }
  @announce(:online(chamber))
  true
}

pub fn Control.disconnect(edit self, chamber: Int, now: MonotonicTime) {
  spec seen = old @interlock.picture
  claim not @interlock.picture.posts[chamber].is_online
  claim every gate in chamber..=chamber + 1 {
    seen.gates[gate].motion is :settled or has_stop(@outputs, seen, gate)
  }

  @interlock.disconnect(chamber)
  @send_stops(now)
  @announce(:offline(chamber))
}

// Returns false if the report doesn't answer the controller's poll.
pub fn Control.record(edit self, chamber: Int, report: Report, now: MonotonicTime) -> Bool {
  claim if result { @interlock.picture.posts[chamber].reading == report.reading }
  claim if @interlock.picture.posts[chamber].pace.is_slow
      and not (old @interlock.picture.posts)[chamber].pace.is_slow {
    has_stops(@outputs, @interlock, now)
  }

  // Every boat that a reading shows is then being guided.
  claim if result {
    every boat in report.reading.boats { is_tracked(@passages, boat.name) }
  }

  was_slow = @interlock.picture.posts[chamber].pace.is_slow
  if not @interlock.record(chamber, report, now) { return false }
  @note_pace(chamber, was_slow, now)
  @note_reading(chamber, report.reading)
  true
}

// A controller that has just become slow stops work at once, as a lost one does.
fn Control.note_pace(edit self, chamber: Int, was_slow: Bool, now: MonotonicTime) {
  is_slow = @interlock.picture.posts[chamber].pace.is_slow
  if is_slow and not was_slow {
    @send_stops(now)
    @announce(:slow(chamber))
  } else if was_slow and not is_slow {
    @announce(:online(chamber))
  }
}

// Polls come last, so that an order reaches its controller while its reading is still the latest.
pub fn Control.tick(edit self, now: MonotonicTime) {
  claim has_stops(@outputs, old @interlock, now)

  // A reading will be dated from now, and so can't seem fresher than it is.
  claim before Interlock.poll(_, _, at) { at == now }

  // Each new order is one that the interlock has just issued, at this time.
  claim every output in @outputs {
    if is_order(output) and not (old @outputs).has(output) {
      output is :command(sent)
        and any Interlock.issue(_, _, at) returned issued { issued == sent and at == now }
    }
  }

  // A boat on its way in is only forgotten if it was struck and can no longer come in.
  claim every passage in old @passages {
    if is_entering(passage) and not is_tracked(@passages, passage.boat.name) {
      passage.stage is :struck
        and not old @interlock.is_halted
        and promises.is_shut_out(old @interlock.picture, passage.boat, now)
    }
  }

  @send_stops(now)
  @note_departures(now)
  @note_arrivals(now)
  @settle_strike(now)
  @send_orders(now)
  for chamber in 0..@staircase().size() {
    if @interlock.poll(chamber, now) is some(poll) { @outputs.push(:command(poll)) }
  }
}

fn Control.send_stops(edit self, now: MonotonicTime) {
  claim has_stops(@outputs, @interlock, now)

  for gate in 0..=@staircase().size() {
    if @interlock.stop_for(gate, now) is some(stop) { @outputs.push(:command(stop)) }
  }
}
