// Follows the boats through the readings. src/passage.stet has the rules for each one.
part of control

// Where a boat is, or none if it's entering. One that was taken over may have crossed to a chamber
// that can't be confirmed yet.
pub fn Control.chamber_of(self, passage: Passage) -> Int? {
  (chamber, posts) = (try passage.chamber(), @interlock.picture.posts)
  if passage.company is not :taken_over or posts[chamber].shows(passage.boat.name) {
    return chamber
  }

  posts.find_where(post => post.shows(passage.boat.name)) else chamber
}

// A boat that this server didn't let in, as after a restart, is taken over where it's found.
//
// A waiting boat with the same name is either this one, whose boater has asked again, or a namesake
// that can't be told apart from it in any message, and so loses its place.
fn Control.take_over(edit self, boat: Boat, chamber: Int, reading: Reading) {
  require @passage_of(boat.name) is none

  if @turns.waiting.any(ticket => ticket.boat == boat) {
    @turns.edit_value(queue => queue.leave(boat.name))
  } else {
    _ = @cancel(boat.name)
  }

  @passages.push(passage.found(boat, chamber, reading, @staircase()))
}

// A boat that goes missing, other than by its exit, means that a sensor is wrong or someone has
// moved it, so that halts the staircase until a lockkeeper has looked.
fn Control.note_departures(edit self, now: MonotonicTime) {
  claim identical(@interlock.picture, old @interlock.picture)
  claim every passage in old @passages { not is_entering(passage) or @passages.has(passage) }

  for passage in copy @passages {
    fate = passage.fate(@interlock.picture, now) else continue
    name = passage.boat.name
    @passages.retain(other => other.boat.name != name)
    match fate {
      :done => @announce(:done(name))
      :lost => {
        @announce(:lost(name))
        @halt(now)
      }
    }
  }
}

fn Control.note_arrivals(edit self, now: MonotonicTime) {
  claim identical(@interlock, old @interlock)
  claim every passage in @passages { not is_entering(passage) or (old @passages).has(passage) }

  for chamber in 0..@staircase().size() {
    reading = copy (@interlock.picture.confirmed(chamber, now) else continue)
    for boat in reading.boats { @note_boat(boat, chamber, reading, now) }
  }
}

fn Control.note_boat(edit self, boat: Boat, chamber: Int, reading: Reading, now: MonotonicTime) {
  claim identical(@interlock, old @interlock)
  claim every passage in @passages { not is_entering(passage) or (old @passages).has(passage) }

  // It may have just been reported lost from another chamber.
  if @passage_of(boat.name) is none { @take_over(boat, chamber, reading) }
  at = @passages.find_where(passage => passage.boat.name == boat.name)
    else panic("it was just added")

  // If two chambers report the same name, the passage stays with the first.
  if @passages[at].chamber() is some(other)
      and other != chamber
      and @interlock.picture.holds(other, boat.name, now) == true {
    return
  }

  if @passages[at].stage != :arrived(chamber) { @announce(:arrived(boat.name, chamber)) }
  @passages[at].note_confirmed(boat, chamber, reading, @interlock.is_halted, now)
}
