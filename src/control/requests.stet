// What boaters and lockkeepers ask about a boat: to queue, cancel, promote or strike it.
part of control

const max_waiting = 1_000

pub type Refusal =
  | too_long
  | too_wide
  | too_deep
  | name_in_use
  | queue_full
  | not_waiting
  | not_inside
  | inside
  | no_such_boat

pub fn Refusal.line(self) -> Text { "refused {@name.replace("_", "-")}\n" }

pub fn Control.request(edit self, name: Name, heading: Heading, hull: Hull, is_alone: Bool = false)
    fails Refusal {
  // A boat is queued, behind all the others, exactly if it fits every chamber, its name is free and
  // there's room.
  claim succeeds
    == ((every chamber in @interlock.picture.staircase.chambers {
      hull.length <= chamber.length
        and hull.beam <= chamber.width
        and hull.draft + 120 <= chamber.low - chamber.bed
    })
      and (old @turns.waiting).all(ticket => ticket.boat.name != name)
      and @passages.all(passage => passage.boat.name != name)
      and old @turns.waiting.size < 1_000)

  claim if succeeds {
    asked = Boat { name, heading, length: hull.length, beam: hull.beam, draft: hull.draft }
    @turns.waiting == old @turns.waiting + [Ticket { boat: asked, is_alone }]
  } else {
    identical(self, old self)
  }

  largest = @staircase().largest_hull()
  if hull.length > largest.length { fail Refusal.too_long }
  if hull.beam > largest.beam { fail Refusal.too_wide }
  if hull.draft > largest.draft { fail Refusal.too_deep }
  if @turns.has(name) or @passage_of(name) is not none { fail Refusal.name_in_use }
  if @turns.waiting.size >= max_waiting { fail Refusal.queue_full }

  boat = Boat { name, heading, length: hull.length, beam: hull.beam, draft: hull.draft }
  @turns.edit_value(queue => queue.join(boat, is_alone))
  @announce(:queued(boat, @turns.waiting.size))
}

// Returns false unless the boat was waiting. One that has been waved in can't be called back.
pub fn Control.cancel(edit self, name: Name) -> Bool {
  if not @turns.has(name) { return false }
  @turns.edit_value(queue => queue.leave(name))
  @announce(:canceled(name))
  true
}

pub fn Control.promote(edit self, name: Name) fails Refusal {
  // It's refused exactly if the boat isn't waiting, and then nothing changes.
  claim succeeds == (old @turns.waiting).any(ticket => ticket.boat.name == name)
  claim if fails { identical(self, old self) }

  // It sends nothing to any controller, and leaves alone the boats that have been waved in.
  claim identical(@interlock, old @interlock) and @passages == old @passages
  claim if succeeds {
    is_promoted(old @turns.waiting, name, @turns.waiting)
      and @outputs == old @outputs + [:event(:promoted(name))]
  }

  if not @turns.edit_value(queue => queue.promote(name)) { fail Refusal.not_waiting }
  @announce(:promoted(name))
}

// A boat that's entering may be on its way, so it's only marked, and `settle_strike` cancels it.
pub fn Control.strike(edit self, name: Name) fails Refusal {
  // It sends nothing to any controller, and leaves every boat where it was.
  claim identical(@interlock, old @interlock)
  claim every output in @outputs { output is :event(_) or (old @outputs).has(output) }
  claim @passages.size == old @passages.size
  claim every at, was in old @passages {
    @passages[at] == was
      or (was.boat.name == name
        and is_entering(was)
        and @passages[at] == Passage { ..was, stage: :struck })
  }

  // Every other waiting boat keeps its place.
  claim @turns.waiting == (old @turns.waiting).filter(ticket => ticket.boat.name != name)

  // It's refused exactly if the boat is neither waiting nor entering, and then nothing changes.
  claim succeeds
    == ((old @turns.waiting).any(ticket => ticket.boat.name == name)
      or (old @passages).any(passage => passage.boat.name == name and is_entering(passage)))
  claim if fails { identical(self, old self) }
  claim if succeeds and not (old @turns).has(name) { is_struck(@passages, name) }

  if @cancel(name) { return }

  // A boat can be in a reading and have no passage, if it was lost or done in one chamber while
  // another that isn't confirmed still showed it. That lasts until the other reports again.
  at = @passages.find_where(passage => passage.boat.name == name)
    else fail if @interlock.picture.shows(name) { Refusal.inside } else { Refusal.no_such_boat }
  if @passages[at].chamber() is not none { fail Refusal.inside }
  @passages[at].stage = :struck
  @announce(:striking(name))
}

// Cancels a struck boat once its entrance is confirmed shut with the boat outside. Until then it
// could still come in, however long ago it was waved.
fn Control.settle_strike(edit self, now: MonotonicTime) {
  spec first = (old @passages).first_where(passage => is_entering(passage))
  claim if first is some(passage)
      and passage.stage is :struck
      and not @interlock.is_halted
      and promises.is_shut_out(@interlock.picture, passage.boat, now) {
    @passages == (old @passages).filter(other => other.boat.name != passage.boat.name)
      and @outputs == old @outputs + [:event(:canceled(passage.boat.name))]
  } else {
    identical(self, old self)
  }

  passage = @entering() else return
  (boat, seen) = (passage.boat, @interlock.picture)
  if passage.stage is not :struck or @interlock.is_halted or seen.shows(boat.name) { return }
  reading = seen.confirmed(boat.heading.first_chamber(@staircase()), now) else return
  if reading.gate_behind(boat.heading) is not :shut { return }

  @passages.retain(other => other.boat.name != boat.name)
  @announce(:canceled(boat.name))
}
