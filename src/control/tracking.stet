// Follows the boats through the readings. src/passage.stet has the rules for each one.
part of control

// Where a boat is, or none if it's entering. One that was taken over may have crossed to a chamber
// that can't be confirmed yet.
pub fn Control.chamber_of(self, passage: Passage) -> Int? {
  (chamber, posts) = (try passage.chamber(), @interlock.picture.posts)
  if passage.company is not :taken_over or posts[chamber].shows(passage.boat.name) {
    return chamber
  }

  posts.find_where(post => post.shows(passage.boat.name)) else chamber
}

// Takes in a reading as it comes, whether or not its chamber is confirmed.
fn Control.note_reading(edit self, chamber: Int, reading: Reading) {
  claim every boat in reading.boats { is_tracked(@passages, boat.name) }

  for boat in reading.boats { _ = @find_or_take_over(boat, chamber, reading) }
  for edit passage in @passages { passage.watch_exit(chamber, reading) }
}

// Returns the index of the boat's passage. One that has none, as after a restart, is taken over.
//
// A waiting boat with the same name is either this one, whose boater has asked again, or a namesake
// that can't be told apart from it in any message, and so loses its place.
fn Control.find_or_take_over(edit self, boat: Boat, chamber: Int, reading: Reading) -> Int {
  claim 0 <= result < @passages.size and @passages[result].boat.name == boat.name

  if @passages.find_where(passage => passage.boat.name == boat.name) is some(at) { return at }
  if @turns.waiting.any(ticket => ticket.boat == boat) {
    @turns.edit_value(queue => queue.leave(boat.name))
  } else {
    _ = @cancel(boat.name)
  }

  @passages.push(passage.found(boat, chamber, reading, @staircase()))
  @passages.size - 1
}

// A boat that goes missing, other than by its exit, means that a sensor is wrong or someone has
// moved it, so that halts the staircase until a lockkeeper has looked.
fn Control.note_departures(edit self, now: MonotonicTime) {
  claim identical(@interlock.picture, old @interlock.picture)
  claim every passage in old @passages { not is_entering(passage) or @passages.has(passage) }

  endings = @passages.filter_map(passage => {
    passage.fate(@interlock.picture, now).map(fate => (copy passage.boat.name, fate))
  })

  for (name, fate) in endings {
    @passages.retain(other => other.boat.name != name)
    match fate {
      :done => @announce(:done(name))
      :lost => {
        @announce(:lost(name))
        @halt(now)
      }
    }
  }
}

fn Control.note_arrivals(edit self, now: MonotonicTime) {
  claim identical(@interlock, old @interlock)
  claim every passage in @passages { not is_entering(passage) or (old @passages).has(passage) }

  for chamber in 0..@staircase().size() {
    reading = copy (@interlock.picture.confirmed(chamber, now) else continue)
    for boat in reading.boats {
      // It has no passage if this tick has just found it lost, or done, in another chamber.
      at = @find_or_take_over(boat, chamber, reading)

      // If two chambers report the same name, the passage stays with the first.
      if @passages[at].chamber() is some(other)
          and other != chamber
          and @interlock.picture.holds(other, boat.name, now) == true {
        continue
      }

      if @passages[at].stage != :arrived(chamber) { @announce(:arrived(boat.name, chamber)) }
      @passages[at].note_confirmed(boat, chamber, reading, @interlock.is_halted, now)
    }
  }
}
