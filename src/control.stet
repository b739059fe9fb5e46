// Sequences the passages. It takes requests, readings and the time, and leaves what's to be sent in
// `outputs`, so the server and the tests drive it in the same way.
import /share/layout { Hull, Layout }
import /share/wire { Boat, Heading, Name, Reading, Report }
import ./events { Event }
import ./interlock { Dispatch, Interlock, may_share }
import ./passage { Company, Passage }
import ./picture { Picture }
import ./planner { Approach }
import ./promises
import ./turns { Ticket, Turns, is_promoted }

pub const tick_interval = 100ms
const max_waiting = 1_000

pub type Output = command(Dispatch) | event(Event)

pub type Refusal =
  | too_long
  | too_wide
  | too_deep
  | name_in_use
  | queue_full
  | not_waiting
  | not_inside
  | inside
  | no_such_boat

pub fn Refusal.line(self) -> Text { "refused {@name.replace("_", "-")}\n" }

// The queue is Frozen because the server copies a Control for each change, and few of them edit it.
pub type Control {
  pub readonly interlock: Interlock,
  pub readonly turns: Frozen<Turns>,
  pub readonly passages: List<Passage> = [],
  outputs: List<Output> = [],
}
  claim every method {
    @interlock.picture.staircase == old @interlock.picture.staircase
  }

  // Only a resume ends a halt, and until then no order is added to the outputs.
  claim every method except [resume] {
    if old @interlock.is_halted {
      @interlock.is_halted and @outputs.count(is_order) <= (old @outputs).count(is_order)
    }
  }

  // Orders are only put out by a tick.
  claim every method except [tick, send_orders] {
    every output in @outputs { not is_order(output) or (old @outputs).has(output) }
  }

  // Each name has one passage at most.
  claim every at, passage in @passages {
    every other in 0..at { @passages[other].boat.name != passage.boat.name }
  }

  // Nothing but a strike marks a boat as struck.
  claim every method except [strike] {
    every passage in @passages {
      passage.stage is not :struck or is_struck(old @passages, passage.boat.name)
    }
  }

  // Nothing but a promotion marks a boat as promoted.
  claim every method except [promote] {
    every ticket in @turns.waiting {
      ticket.promotion is none or any was in old @turns.waiting {
        was.boat == ticket.boat and was.promotion == ticket.promotion
      }
    }
  }

  // Only a tick ends a passage.
  claim every method except [tick, note_departures, settle_strike] {
    every passage in old @passages { is_tracked(@passages, passage.boat.name) }
  }

spec fn is_tracked(passages: [Passage], name: Name) -> Bool {
  any passage in passages { passage.boat.name == name }
}

spec fn is_entering(passage: Passage) -> Bool { passage.stage is :entering | :struck }

spec fn is_struck(passages: [Passage], name: Name) -> Bool {
  any passage in passages { passage.boat.name == name and passage.stage is :struck }
}

// These outputs include a stop for the controller that works the gate.
spec fn has_stop(outputs: [Output], seen: Picture, gate: Int) -> Bool {
  any output in outputs {
    output is :command(sent)
      and sent.command is :stop
      and sent.chamber == min(gate, seen.posts.size - 1)
  }
}

// They have one for every gate where work has to stop.
spec fn has_stops(outputs: [Output], interlock: Interlock, now: MonotonicTime) -> Bool {
  every gate in 0..interlock.picture.gates.size {
    if promises.must_stop(interlock.picture, interlock.is_halted, gate, now) {
      has_stop(outputs, interlock.picture, gate)
    }
  }
}

spec fn is_order(output: Output) -> Bool {
  output is :command(sent) and sent.command is :order(_, _)
}

pub fn Control.new(staircase: Layout) -> Control {
  claim result.interlock.picture.staircase == staircase

  Control { interlock: Interlock(staircase), turns: Frozen.of(Turns()) }
}

pub fn Control.staircase(self) -> read Layout { @interlock.picture.staircase }

pub fn Control.take_outputs(edit self) -> List<Output> { replace(edit @outputs, []) }

fn Control.announce(edit self, take event: Event) { @outputs.push(:event(event)) }

pub fn Control.passage_of(self, name: Str) -> read Passage? {
  @passages.first_where(passage => passage.boat.name == name)
}

// The boat that has been waved in, and hasn't yet been seen inside. The next one waits until it
// has.
pub fn Control.entering(self) -> read Passage? {
  @passages.first_where(passage => passage.chamber() is none)
}

// Where a boat is, or none if it's entering. One that was taken over may have crossed to a chamber
// that can't be confirmed yet.
pub fn Control.chamber_of(self, passage: Passage) -> Int? {
  (chamber, posts) = (try passage.chamber(), @interlock.picture.posts)
  if passage.company is not :taken_over or posts[chamber].shows(passage.boat.name) {
    return chamber
  }

  posts.find_where(post => post.shows(passage.boat.name)) else chamber
}

pub fn Control.request(edit self, name: Name, heading: Heading, hull: Hull, is_alone: Bool = false)
    fails Refusal {
  // A boat is queued, behind all the others, exactly if it fits every chamber, its name is free and
  // there's room.
  claim succeeds
    == ((every chamber in @interlock.picture.staircase.chambers {
      hull.length <= chamber.length
        and hull.beam <= chamber.width
        and hull.draft + 120 <= chamber.low - chamber.bed
    })
      and (old @turns.waiting).all(ticket => ticket.boat.name != name)
      and @passages.all(passage => passage.boat.name != name)
      and old @turns.waiting.size < 1_000)

  claim if succeeds {
    asked = Boat { name, heading, length: hull.length, beam: hull.beam, draft: hull.draft }
    @turns.waiting == old @turns.waiting + [Ticket { boat: asked, is_alone }]
  } else {
    identical(self, old self)
  }

  largest = @staircase().largest_hull()
  if hull.length > largest.length { fail Refusal.too_long }
  if hull.beam > largest.beam { fail Refusal.too_wide }
  if hull.draft > largest.draft { fail Refusal.too_deep }
  if @turns.has(name) or @passage_of(name) is not none { fail Refusal.name_in_use }
  if @turns.waiting.size >= max_waiting { fail Refusal.queue_full }

  boat = Boat { name, heading, length: hull.length, beam: hull.beam, draft: hull.draft }
  @turns.edit_value(queue => queue.join(boat, is_alone))
  @announce(:queued(boat, @turns.waiting.size))
}

// Returns false unless the boat was waiting. One that has been waved in can't be called back.
pub fn Control.cancel(edit self, name: Name) -> Bool {
  if not @turns.has(name) { return false }
  @turns.edit_value(queue => queue.leave(name))
  @announce(:canceled(name))
  true
}

pub fn Control.promote(edit self, name: Name) fails Refusal {
  // It's refused exactly if the boat isn't waiting, and then nothing changes.
  claim succeeds == (old @turns.waiting).any(ticket => ticket.boat.name == name)
  claim if fails { identical(self, old self) }

  // It sends nothing to any controller, and leaves alone the boats that have been waved in.
  claim identical(@interlock, old @interlock) and @passages == old @passages
  claim if succeeds {
    is_promoted(old @turns.waiting, name, @turns.waiting)
      and @outputs == old @outputs + [:event(:promoted(name))]
  }

  if not @turns.edit_value(queue => queue.promote(name)) { fail Refusal.not_waiting }
  @announce(:promoted(name))
}

// A boat that's entering may be on its way, so it's only marked, and `settle_strike` cancels it.
pub fn Control.strike(edit self, name: Name) fails Refusal {
  // It sends nothing to any controller, and leaves every boat where it was.
  claim identical(@interlock, old @interlock)
  claim every output in @outputs { output is :event(_) or (old @outputs).has(output) }
  claim @passages.size == old @passages.size
  claim every at, was in old @passages {
    @passages[at] == was
      or (was.boat.name == name
        and is_entering(was)
        and @passages[at] == Passage { ..was, stage: :struck })
  }

  // Every other waiting boat keeps its place.
  claim @turns.waiting == (old @turns.waiting).filter(ticket => ticket.boat.name != name)

  // It's refused exactly if the boat is neither waiting nor entering, and then nothing changes.
  claim succeeds
    == ((old @turns.waiting).any(ticket => ticket.boat.name == name)
      or (old @passages).any(passage => passage.boat.name == name and is_entering(passage)))
  claim if fails { identical(self, old self) }
  claim if succeeds and not (old @turns).has(name) { is_struck(@passages, name) }

  if @cancel(name) { return }
  at = @passages.find_where(passage => passage.boat.name == name)
    else fail if @interlock.picture.shows(name) { Refusal.inside } else { Refusal.no_such_boat }
  if @passages[at].chamber() is not none { fail Refusal.inside }
  @passages[at].stage = :struck
  @announce(:striking(name))
}

pub fn Control.halt(edit self, now: MonotonicTime) {
  spec seen = old @interlock.picture
  claim @interlock.is_halted
  claim every gate, activity in seen.gates {
    activity.motion is :settled or has_stop(@outputs, seen, gate)
  }

  @interlock.halt()
  @send_stops(now)
  @announce(:halted)
}

pub fn Control.resume(edit self) {
  @interlock.resume()
  @announce(:resumed)
}

// Returns false if the chamber already has a controller.
pub fn Control.connect(edit self, chamber: Int) -> Bool {
  if not @interlock.connect(chamber) { return false }
  @announce(:online(chamber))
  true
}

pub fn Control.disconnect(edit self, chamber: Int, now: MonotonicTime) {
  spec seen = old @interlock.picture
  claim not @interlock.picture.posts[chamber].is_online
  claim every gate in chamber..=chamber + 1 {
    seen.gates[gate].motion is :settled or has_stop(@outputs, seen, gate)
  }

  @interlock.disconnect(chamber)
  @send_stops(now)
  @announce(:offline(chamber))
}

// Returns false if the report doesn't answer the controller's poll.
pub fn Control.record(edit self, chamber: Int, report: Report, now: MonotonicTime) -> Bool {
  claim if result { @interlock.picture.posts[chamber].reading == report.reading }
  claim if @interlock.picture.posts[chamber].pace.is_slow
      and not (old @interlock.picture.posts)[chamber].pace.is_slow {
    has_stops(@outputs, @interlock, now)
  }

  // Every boat that a reading shows is then being guided.
  claim if result {
    every boat in report.reading.boats { is_tracked(@passages, boat.name) }
  }

  was_slow = @interlock.picture.posts[chamber].pace.is_slow
  if not @interlock.record(chamber, report, now) { return false }
  is_slow = @interlock.picture.posts[chamber].pace.is_slow
  if is_slow and not was_slow {
    @send_stops(now)
    @announce(:slow(chamber))
  } else if was_slow and not is_slow {
    @announce(:online(chamber))
  }

  for boat in report.reading.boats {
    if @passage_of(boat.name) is none { @take_over(boat, chamber, report.reading) }
  }

  for edit passage in @passages {
    if passage.chamber() == chamber { passage.note_reading(report.reading) }
  }

  true
}

// Polls come last, so that an order reaches its controller while its reading is still the latest.
pub fn Control.tick(edit self, now: MonotonicTime) {
  claim has_stops(@outputs, old @interlock, now)

  // A reading will be dated from now, and so can't seem fresher than it is.
  claim before Interlock.poll(_, _, at) { at == now }

  // Each new order is one that the interlock has just issued, at this time.
  claim every output in @outputs {
    if is_order(output) and not (old @outputs).has(output) {
      output is :command(sent)
        and any Interlock.issue(_, _, at) returned issued { issued == sent and at == now }
    }
  }

  // A boat on its way in is only forgotten if it was struck and can no longer come in.
  claim every passage in old @passages {
    if is_entering(passage) and not is_tracked(@passages, passage.boat.name) {
      passage.stage is :struck
        and not old @interlock.is_halted
        and promises.is_shut_out(old @interlock.picture, passage.boat, now)
    }
  }

  @send_stops(now)
  @note_departures(now)
  @note_arrivals(now)
  @settle_strike(now)
  @send_orders(now)
  for chamber in 0..@staircase().size() {
    if @interlock.poll(chamber, now) is some(poll) { @outputs.push(:command(poll)) }
  }
}

fn Control.send_stops(edit self, now: MonotonicTime) {
  claim has_stops(@outputs, @interlock, now)

  for gate in 0..=@staircase().size() {
    if @interlock.stop_for(gate, now) is some(stop) { @outputs.push(:command(stop)) }
  }
}

fn Control.send_orders(edit self, now: MonotonicTime) {
  // While a boat is entering, no other is waved in, and once it's struck, nor is that one.
  claim before Interlock.issue(_, order, _) {
    if order.action is :wave(boat)
        and promises.enters(old @interlock.picture, order.gate, boat)
        and (old @passages).first_where(passage => is_entering(passage)) is some(entering) {
      boat == entering.boat and entering.stage is not :struck
    }
  }

  // A boat is only waved in beside another if neither is known to have asked to go alone.
  claim before Interlock.issue(_, order, _) {
    if order.action is :wave(boat)
        and promises.occupant(old @interlock.picture, order.gate, boat) is some(first) {
      (old self).will_share(first) and (old self).will_share(boat)
    }
  }

  readings = @interlock.picture.last_readings() else return
  (arrival, partners) = (@arrival(now), @partners(readings, now))
  for order in planner.propose(@staircase(), readings, arrival, partners) {
    if order.action is :wave(boat) and @passage_of(boat.name)?.was_just_waved(now) == true {
      continue
    }

    dispatch = @interlock.issue(order, now) else continue
    @outputs.push(:command(dispatch))
    @announce(:ordered(order))
    if order.action is :wave(boat) {
      @note_wave(boat, order.gate, planner.boat_ahead(readings, order.gate, boat), now)
    }
  }
}

fn Control.heading_inside(self) -> Heading? { @passages.first()?.boat.heading }

// The boat to make the entrance ready for. One that was waved in but never came is tried again.
// There's none while a strike is pending, so the planner shuts the entrance.
fn Control.arrival(self, now: MonotonicTime) -> Boat? {
  if @entering()?.stage == :struck { return none }
  entering: Boat? = @entering()?.boat
  next: Boat? = @turns.next(@heading_inside())
  boat = try (entering else next)
  if @interlock.may_admit(boat.heading, now) { boat } else { none }
}

// The boat is inside or waiting, and isn't down as going alone.
spec fn Control.will_share(self, boat: Boat) -> Bool {
  (any passage in @passages {
    passage.boat.name == boat.name and passage.company is not :alone
  }) or (any ticket in @turns.waiting { ticket.boat == boat and not ticket.is_alone })
}

spec fn Control.may_join(self, partner: Approach, readings: [Reading]) -> Bool {
  way_in = if partner.boat.heading is :up { 0 } else { readings.size }
  planner.boat_ahead(readings, partner.gate, partner.boat) is some(first)
    and @will_share(first)
    and @will_share(partner.boat)
    and if partner.gate == way_in and @entering() is some(entering) {
      partner.boat == entering.boat and entering.stage is not :struck
    }
}

// Each boat that's to join another, and the gate that's between them.
fn Control.partners(self, readings: [Reading], now: MonotonicTime) -> List<Approach> {
  claim every partner in result { @may_join(partner, readings) }

  var partners = List<Approach>()
  for chamber, reading in readings {
    [first] = reading.boats else continue
    gate = first.heading.gate_behind(chamber)
    if readings.get(first.heading.chamber_behind(gate)) is some(behind) {
      boat = behind.boats.first() else continue
      if @is_pair(first, boat) { partners.push(Approach { boat, gate }) }
    } else if @partner_outside(first, now) is some(boat) {
      partners.push(Approach { boat, gate })
    }
  }

  partners
}

// The boat that's to join `first` from the pound. Once that has been waved in, `first` waits for it
// until it's struck, even if a controller is lost.
fn Control.partner_outside(self, first: Boat, now: MonotonicTime) -> Boat? {
  claim if result is some(boat) {
    boat.heading == first.heading
      and @will_share(first)
      and @will_share(boat)
      and if @entering() is some(entering) {
        boat == entering.boat and entering.stage is not :struck
      }
  }

  if @entering() is some(passage) {
    return if passage.stage is not :struck and @is_pair(first, passage.boat) {
      passage.boat
    } else {
      none
    }
  }

  if not @takes_partner(first) or not @interlock.may_admit(first.heading, now) { return none }
  @turns.partner(first, @staircase().largest_hull())
}

// A partner is only by itself at an open entrance if it has been parted from its own first boat.
fn Control.takes_partner(self, boat: Boat) -> Bool {
  @passage_of(boat.name)?.company is some(:willing | :partner_of(_))
}

// Any two that were taken over count, since only a pair can have an open gate between them.
fn Control.is_pair(self, first: Boat, second: Boat) -> Bool {
  claim if result {
    first.heading == second.heading and @will_share(first) and @will_share(second)
  }

  belongs = match @passage_of(second.name)?.company else return false {
    :alone | :willing => false
    :partner_of(name) => name == first.name and @takes_partner(first)
    :taken_over => first.name != second.name and @passage_of(first.name)?.company == :taken_over
  }

  belongs and may_share(first, second, @staircase().largest_hull())
}

// `first` is the boat that it's to join beyond the gate.
fn Control.note_wave(edit self, boat: Boat, gate: Int, first: Boat?, now: MonotonicTime) {
  is_exit = gate == boat.heading.exit(@staircase())
  if edit @passages.first_where(passage => passage.boat.name == boat.name) is some(passage) {
    passage.note_wave(is_exit, now)
  } else {
    company = @call_in(boat, first)
    @passages.push(passage.waved_in(boat, company, now))
  }

  @announce(:proceed(boat.name, gate))
}

// Takes a boat out of the queue as it's first waved in.
fn Control.call_in(edit self, boat: Boat, first: Boat?) -> Company {
  if first is some(other) {
    limits = @staircase().largest_hull()
    @turns.edit_value(queue => queue.call_partner(other, limits))
    @announce(:sharing(other.name, boat.name))
    return :partner_of(other.name)
  }

  inside = @heading_inside()
  ticket = @turns.edit_value(queue => queue.call_next(inside))
  if ticket.is_alone { :alone } else { :willing }
}

fn Control.note_arrivals(edit self, now: MonotonicTime) {
  claim identical(@interlock, old @interlock)
  claim every passage in @passages { not is_entering(passage) or (old @passages).has(passage) }

  for chamber in 0..@staircase().size() {
    reading = copy (@interlock.picture.confirmed(chamber, now) else continue)
    for boat in reading.boats { @note_boat(boat, chamber, reading, now) }
  }
}

fn Control.note_boat(edit self, boat: Boat, chamber: Int, reading: Reading, now: MonotonicTime) {
  claim identical(@interlock, old @interlock)
  claim every passage in @passages { not is_entering(passage) or (old @passages).has(passage) }

  // It may have just been reported lost from another chamber.
  if @passage_of(boat.name) is none { @take_over(boat, chamber, reading) }
  at = @passages.find_where(passage => passage.boat.name == boat.name)
    else panic("it was just added")

  // If two chambers report the same name, the passage stays with the first.
  if @passages[at].chamber() is some(other)
      and other != chamber
      and @interlock.picture.holds(other, boat.name, now) == true {
    return
  }

  if @passages[at].stage != :arrived(chamber) { @announce(:arrived(boat.name, chamber)) }
  @passages[at].note_confirmed(boat, chamber, reading, @interlock.is_halted, now)
}

// Cancels a struck boat once its entrance is confirmed shut with the boat outside. Until then it
// could still come in, however long ago it was waved.
fn Control.settle_strike(edit self, now: MonotonicTime) {
  spec first = (old @passages).first_where(passage => is_entering(passage))
  claim if first is some(passage)
      and passage.stage is :struck
      and not @interlock.is_halted
      and promises.is_shut_out(@interlock.picture, passage.boat, now) {
    @passages == (old @passages).filter(other => other.boat.name != passage.boat.name)
      and @outputs == old @outputs + [:event(:canceled(passage.boat.name))]
  } else {
    identical(self, old self)
  }

  passage = @entering() else return
  (boat, seen) = (passage.boat, @interlock.picture)
  if passage.stage is not :struck or @interlock.is_halted or seen.shows(boat.name) { return }
  reading = seen.confirmed(boat.heading.first_chamber(@staircase()), now) else return
  if reading.gate_behind(boat.heading) is not :shut { return }

  @passages.retain(other => other.boat.name != boat.name)
  @announce(:canceled(boat.name))
}

// A boat that this server didn't let in, as after a restart, is taken over where it's found.
//
// A waiting boat with the same name is either this one, whose boater has asked again, or a namesake
// that can't be told apart from it in any message, and so loses its place.
fn Control.take_over(edit self, boat: Boat, chamber: Int, reading: Reading) {
  require @passage_of(boat.name) is none

  if @turns.waiting.any(ticket => ticket.boat == boat) {
    @turns.edit_value(queue => queue.leave(boat.name))
  } else {
    _ = @cancel(boat.name)
  }

  @passages.push(passage.found(boat, chamber, reading, @staircase()))
}

// A boat that goes missing, other than by its exit, means that a sensor is wrong or someone has
// moved it, so that halts the staircase until a lockkeeper has looked.
fn Control.note_departures(edit self, now: MonotonicTime) {
  claim identical(@interlock.picture, old @interlock.picture)
  claim every passage in old @passages { not is_entering(passage) or @passages.has(passage) }

  for passage in copy @passages {
    fate = passage.fate(@interlock.picture, now) else continue
    name = passage.boat.name
    @passages.retain(other => other.boat.name != name)
    match fate {
      :done => @announce(:done(name))
      :lost => {
        @announce(:lost(name))
        @halt(now)
      }
    }
  }
}
