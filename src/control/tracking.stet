// Follows the boats through the readings. src/passage.stet has the rules for each one.
part of control

// Where a boat is, or none if it's entering. One that was taken over may have crossed to a chamber
// that can't be confirmed yet.
pub fn Control.chamber_of(self, passage: Passage) -> Int? {
  (chamber, posts) = (try passage.chamber(), @interlock.picture.posts)
  if passage.company is not :taken_over or posts[chamber].shows(passage.boat.name) {
    return chamber
  }

  posts.find_where(post => post.shows(passage.boat.name)) else chamber
}

// Takes in a reading as it comes, whether or not its chamber is confirmed.
fn Control.note_reading(edit self, chamber: Int, reading: Reading) {
  @take_over(chamber, reading)
  for edit passage in @passages {
    if passage.chamber() == chamber { passage.note_reading(reading) }
  }
}

// Starts a passage for each boat in the reading that has none, as after a restart.
//
// A waiting boat with the same name is either this one, whose boater has asked again, or a namesake
// that can't be told apart from it in any message, and so loses its place.
fn Control.take_over(edit self, chamber: Int, reading: Reading) {
  for boat in reading.boats {
    if @passage_of(boat.name) is not none { continue }
    if @turns.waiting.any(ticket => ticket.boat == boat) {
      @turns.edit_value(queue => queue.leave(boat.name))
    } else {
      _ = @cancel(boat.name)
    }

    @passages.push(passage.found(boat, chamber, reading, @staircase()))
  }
}

// A boat that goes missing, other than by its exit, means that a sensor is wrong or someone has
// moved it, so that halts the staircase until a lockkeeper has looked.
fn Control.note_departures(edit self, now: MonotonicTime) {
  claim identical(@interlock.picture, old @interlock.picture)
  claim every passage in old @passages { not is_entering(passage) or @passages.has(passage) }

  for passage in copy @passages {
    fate = passage.fate(@interlock.picture, now) else continue
    name = passage.boat.name
    @passages.retain(other => other.boat.name != name)
    match fate {
      :done => @announce(:done(name))
      :lost => {
        @announce(:lost(name))
        @halt(now)
      }
    }
  }
}

fn Control.note_arrivals(edit self, now: MonotonicTime) {
  claim identical(@interlock, old @interlock)
  claim every passage in @passages { not is_entering(passage) or (old @passages).has(passage) }

  for chamber in 0..@staircase().size() {
    reading = copy (@interlock.picture.confirmed(chamber, now) else continue)

    // This tick may have ended a passage, in another chamber, for a boat that this one shows.
    @take_over(chamber, reading)
    for boat in reading.boats { @note_arrival(boat, chamber, reading, now) }
  }
}

fn Control.note_arrival(edit self, boat: Boat, chamber: Int, reading: Reading, now: MonotonicTime) {
  claim identical(@interlock, old @interlock)
  claim every passage in @passages { not is_entering(passage) or (old @passages).has(passage) }

  at = @passages.find_where(passage => passage.boat.name == boat.name)
    else panic("every boat in the reading has a passage")

  // If two chambers report the same name, the passage stays with the first.
  if @passages[at].chamber() is some(other)
      and other != chamber
      and @interlock.picture.holds(other, boat.name, now) == true {
    return
  }

  if @passages[at].stage != :arrived(chamber) { @announce(:arrived(boat.name, chamber)) }
  @passages[at].note_confirmed(boat, chamber, reading, @interlock.is_halted, now)
}
