// The queue of waiting boats. They go in the order that they asked, except that a boat may follow
// others of its heading that are already inside, which saves resetting every chamber, be called as
// a partner, or be promoted.
import /share/layout { Hull }
import /share/wire { Boat, Heading }
import ./interlock { may_share }

const max_overtakes = 3

// `overtaken` counts the boats that asked later and were let in first. `is_alone` is set if the
// boat asked never to share a chamber. Promotions are numbered in the order that they were made.
pub data Ticket { boat: Boat, is_alone: Bool, overtaken: Int = 0, promotion: Int? = none }

// `waiting` stays in the order that the boats asked, even if some are promoted, since that's what
// decides who has passed whom.
pub type Turns { pub readonly waiting: List<Ticket> = [], last_promotion: Int = 0 }
  claim every ticket in @waiting { ticket.overtaken <= 3 }
  claim every ticket in @waiting {
    if ticket.promotion is some(number) { number <= @last_promotion }
  }

pub fn Turns.new() -> Turns { Turns {} }

pub fn Turns.has(self, name: Str) -> Bool { @waiting.any(ticket => ticket.boat.name == name) }

pub fn Turns.join(edit self, boat: Boat, is_alone: Bool) {
  claim @waiting == old @waiting + [Ticket { boat, is_alone }]

  @waiting.push(Ticket { boat, is_alone })
}

pub fn Turns.leave(edit self, name: Str) {
  claim @waiting == (old @waiting).filter(ticket => ticket.boat.name != name)

  @waiting.retain(ticket => ticket.boat.name != name)
}

// Returns false unless the boat is waiting. One that's already promoted keeps its place.
pub fn Turns.promote(edit self, name: Str) -> Bool {
  claim result == (old @waiting).any(ticket => ticket.boat.name == name)
  claim if result { is_promoted(old @waiting, name, @waiting) } else { identical(self, old self) }

  at = @waiting.find_where(ticket => ticket.boat.name == name) else return false
  if @waiting[at].promotion is none {
    @last_promotion += 1
    @waiting[at].promotion = @last_promotion
  }

  true
}

// The boat is now promoted, after any that were before. No boat is dropped or moved, and nothing
// else about any of them changes.
pub spec fn is_promoted(was: [Ticket], name: Str, now: [Ticket]) -> Bool {
  now.size == was.size
    and (any ticket in now { ticket.boat.name == name and ticket.promotion is not none })
    and every place, ticket in was {
      now[place] == ticket
        or (ticket.boat.name == name
          and ticket.promotion is none
          and now[place].promotion is some(number)
          and now[place] == Ticket { ..ticket, promotion: number }
          and every other in was {
            if other.promotion is some(earlier) { earlier < number }
          })
    }
}

// The place of the boat that was promoted first.
fn Turns.promoted_place(self) -> Int? {
  claim if result is some(place) {
    0 <= place < @waiting.size
      and @waiting[place].promotion is some(number)
      and every ticket in @waiting { number <= (ticket.promotion else number) }
  } else {
    every ticket in @waiting { ticket.promotion is none }
  }

  var first: Int? = none, earliest = 0
  for place, ticket in @waiting {
    invariant if first is some(at) { 0 <= at < place and @waiting[at].promotion == earliest }

    number = ticket.promotion else continue
    if first is none or number < earliest {
      first = place
      earliest = number
    }
  }

  first
}

// While a promoted boat is waiting, only the boat at this place may come in. That's the promoted
// one, unless it would be the fourth to pass another, which then goes first.
fn Turns.reserved_place(self) -> Int? {
  claim if @promoted_place() is some(promoted) {
    result is some(place)
      and 0 <= place <= promoted
      and (place == promoted or @waiting[place].overtaken == 3)
      and every earlier in 0..place { @waiting[earlier].overtaken < 3 }
  } else {
    result is none
  }

  promoted = try @promoted_place()
  @waiting[..promoted].find_where(ticket => ticket.overtaken >= max_overtakes) else promoted
}

// The queue from front to back. That's the order in which the boats would go, if none followed
// boats inside or came in as a partner. Here `overtaken` includes the passes that are to come.
pub fn Turns.lineup(self) -> List<Ticket> {
  var front = List<Ticket>(), rest = copy self
  while rest.reserved_place() is some(place) { front.push(rest.call(place)) }
  front + rest.waiting
}

// The boat whose turn it is. `inside` is the heading of the boats in the staircase.
pub fn Turns.next(self, inside: Heading?) -> read Boat? {
  claim if @waiting.is_empty() {
    result is none
  } else {
    result == @waiting[@next_place(inside)].boat
  }

  @waiting.get(@next_place(inside))?.boat
}

fn Turns.next_place(self, inside: Heading?) -> Int {
  // Unless one is promoted, no boat is passed by one that's going its own way, or when the
  // staircase is empty.
  claim if @reserved_place() is some(reserved) {
    result == reserved
  } else {
    (inside is not none or result == 0) and every place in 0..result {
      @waiting[place].boat.heading != @waiting[result].boat.heading
    }
  }

  if @reserved_place() is some(place) { return place }
  for place, ticket in @waiting {
    if ticket.boat.heading == inside { return place }
    if ticket.overtaken >= max_overtakes { break }
  }

  0
}

// Takes the boat that `next` returns out of the queue.
pub fn Turns.call_next(edit self, inside: Heading?) -> Ticket {
  require not @waiting.is_empty()
  spec called = (old self).next_place(inside)
  claim result == (old @waiting)[called] and is_called(old @waiting, called, @waiting)

  @call(@next_place(inside))
}

// The boat that's to share with `first`.
pub fn Turns.partner(self, first: Boat, limits: Hull) -> read Boat? {
  claim if @partner_place(first, limits) is some(place) {
    result == @waiting[place].boat and not @waiting[place].is_alone
  } else {
    result is none
  }

  @waiting[try @partner_place(first, limits)].boat
}

fn Turns.partner_place(self, first: Boat, limits: Hull) -> Int? {
  // It's the earliest that may share, and there's none if that would be the fourth to pass a boat.
  // While a promoted boat is waiting, it can only be the one that's to come in next.
  claim if result is some(place) { 0 <= place < @waiting.size }
  claim every place, ticket in @waiting {
    (result == place)
      == (ticket.suits(first, limits)
        and if @reserved_place() is some(reserved) {
          place == reserved
        } else {
          every earlier in 0..place {
            not @waiting[earlier].suits(first, limits) and @waiting[earlier].overtaken < 3
          }
        })
  }

  if @reserved_place() is some(place) {
    return if @waiting[place].suits(first, limits) { place } else { none }
  }

  for place, ticket in @waiting {
    if ticket.suits(first, limits) { return place }
    if ticket.overtaken >= max_overtakes { break }
  }

  none
}

fn Ticket.suits(self, first: Boat, limits: Hull) -> Bool {
  not @is_alone and may_share(first, @boat, limits)
}

// Takes the boat that `partner` returns out of the queue.
pub fn Turns.call_partner(edit self, first: Boat, limits: Hull) {
  claim (old self).partner_place(first, limits) is some(called)
    and is_called(old @waiting, called, @waiting)

  _ = @call(@partner_place(first, limits) else panic("only a boat that has a partner calls it"))
}

// Everyone else keeps their order, and each boat that's passed has it counted.
spec fn is_called(was: [Ticket], called: Int, left: [Ticket]) -> Bool {
  0 <= called < was.size
    and left.size == was.size - 1
    and left[called..] == was[called + 1..]
    and every place in 0..called {
      left[place].boat == was[place].boat
        and left[place].is_alone == was[place].is_alone
        and left[place].promotion == was[place].promotion
        and left[place].overtaken == was[place].overtaken + 1
    }
}

fn Turns.call(edit self, chosen: Int) -> Ticket {
  proved require 0 <= chosen < @waiting.size
  proved require every place in 0..chosen { @waiting[place].overtaken < 3 }
  claim result == (old @waiting)[chosen] and is_called(old @waiting, chosen, @waiting)

  for place in 0..chosen { @waiting[place].overtaken += 1 }
  @waiting.remove(chosen)
}
