// One boat's way through the staircase, from its first wave or its takeover until it's gone.
import /share/layout { Layout }
import /share/wire { Boat, Name, Reading }
import ./interlock { wave_lifetime }
import ./picture { Picture }

// How a boat came to be inside, which decides whom it may share with.
pub type Company =
  | alone             // It asked never to share.
  | willing           // It came in by itself, and may be given a partner.
  | partner_of(Name)  // It was waved in to join that boat.
  | taken_over        // It keeps a partner that it was found with, and gets no new one.

// How far a boat has got.
pub type Stage =
  | entering      // It has been waved in, and hasn't been seen inside.
  | struck        // It's entering, and is to be canceled unless it's seen inside first.
  | found(Int)    // It was taken over in this chamber, and hasn't been confirmed there.
  | arrived(Int)  // It was last confirmed in this chamber.

// What a boat is expected to do next. If it goes from its last chamber, this decides its `fate`.
pub type Course =
  | staying    // It has no wave that stands.
  | going      // Its wave stands, but not at an exit that has stayed open.
  | leaving    // It's on its way out, by an exit that has stayed open.
  | lingering  // It was leaving, and has let its wave lapse, but the exit has still stayed open.

// What can change a boat's course, short of its reaching the next chamber.
type Sign =
  | waved_on       // It's waved through any gate but its exit.
  | waved_out      // It's waved through its exit.
  | exit_crossing  // A reading shows a boat in the gateway of its exit.
  | exit_not_open  // A reading shows that gate shut, swinging or ajar.
  | wave_stands    // It's confirmed where it was, and may yet act on its wave.
  | wave_lapsed    // It's confirmed where it was, and is halted, shut in or out of time.

table next_course(course: Course, sign: Sign) -> Course {
  _                      | :waved_on                        => :going
  _                      | :waved_out                       => :leaving
  :staying or :going     | :wave_stands                     => :going
  :staying or :going     | :wave_lapsed                     => :staying
  :staying or :going     | :exit_crossing or :exit_not_open => course
  :leaving or :lingering | :wave_stands or :exit_crossing   => :leaving
  :leaving or :lingering | :wave_lapsed                     => :lingering
  :leaving               | :exit_not_open                   => :going
  :lingering             | :exit_not_open                   => :staying
}

pub type Fate = done | lost

pub data Passage {
  boat: Boat,
  company: Company,
  stage: Stage,
  course: Course = :staying,
  waved_at: MonotonicTime? = none,  // its latest wave, unless it has arrived anywhere since
}

pub fn waved_in(boat: Boat, company: Company, now: MonotonicTime) -> Passage {
  Passage { boat, company, stage: :entering, course: :going, waved_at: now }
}

// If its exit is open, an earlier run of the server may have waved it out.
pub fn found(boat: Boat, chamber: Int, reading: Reading, staircase: Layout) -> Passage {
  is_leaving = chamber == boat.heading.last_chamber(staircase)
    and reading.gate_ahead(boat.heading) is :open | :crossing
  course: Course = if is_leaving { :leaving } else { :staying }
  Passage { boat, company: :taken_over, stage: :found(chamber), course }
}

// It's none while the boat is entering, whether or not it's struck.
pub fn Passage.chamber(self) -> Int? {
  match @stage {
    :entering | :struck => none
    :found(chamber) | :arrived(chamber) => chamber
  }
}

// Whether the boat may still act on its latest wave. The next isn't sent until then, so the same
// time spaces the repeats.
pub fn Passage.was_just_waved(self, now: MonotonicTime) -> Bool {
  @waved_at is some(at) and now - at < wave_lifetime
}

fn Passage.note(edit self, sign: Sign) { @course = next_course(@course, sign) }

pub fn Passage.note_wave(edit self, is_exit: Bool, now: MonotonicTime) {
  @waved_at = now
  @note(if is_exit { :waved_out } else { :waved_on })
}

// Every reading of its chamber counts here, since none is confirmed while a gate or a boat moves.
pub fn Passage.watch_exit(edit self, chamber: Int, reading: Reading) {
  if @course is not :leaving | :lingering or @chamber() != chamber { return }
  match reading.gate_ahead(@boat.heading) {
    :open => {}
    :crossing => @note(:exit_crossing)
    :shut | :swinging | :ajar => @note(:exit_not_open)
  }
}

// The chamber's confirmed reading shows the boat, as `boat`.
pub fn Passage.note_confirmed(
  edit self,
  boat: Boat,
  chamber: Int,
  reading: Reading,
  is_halted: Bool,
  now: MonotonicTime,
) {
  if @chamber() == chamber {
    is_held = is_halted or reading.gate_ahead(boat.heading) is :shut
    @note(if @was_just_waved(now) and not is_held { :wave_stands } else { :wave_lapsed })
  } else {
    @course = :staying
    @waved_at = none
  }

  @boat = boat
  @stage = :arrived(chamber)
}

// How the passage ends, or none while the boat may still be inside or on its way in.
pub fn Passage.fate(self, seen: Picture, now: MonotonicTime) -> Fate? {
  (chamber, name) = (try @chamber(), @boat.name)
  is_missing = seen.holds(chamber, name, now) == false
  if chamber != @boat.heading.last_chamber(seen.staircase) {
    ahead = chamber + @boat.heading.step
    return if is_missing and seen.holds(ahead, name, now) == false { :lost } else { none }
  }

  match @course {
    // Any reading without the boat will do, even one that is never confirmed.
    :leaving | :lingering => if seen.posts[chamber].shows(name) { none } else { :done }
    // It may have left unseen, and had the gate shut behind it.
    :going => if is_missing { :done } else { none }
    :staying => if is_missing { :lost } else { none }
  }
}
