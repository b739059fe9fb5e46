// The queue of waiting boats. They go in the order that they asked, except that a boat may follow
// others of its heading that are already inside, which saves resetting every chamber.
import /share/wire { Boat, Heading }

const max_overtakes = 3

// `overtaken` counts the boats that asked later and were let in first. `is_alone` is set if the
// boat asked never to share a chamber.
pub data Ticket { boat: Boat, is_alone: Bool, overtaken: Int = 0 }

pub type Turns { pub readonly waiting: List<Ticket> = [] }
  claim every ticket in @waiting { ticket.overtaken <= 3 }

pub fn Turns.new() -> Turns { Turns {} }

pub fn Turns.has(self, name: Str) -> Bool { @waiting.any(ticket => ticket.boat.name == name) }

pub fn Turns.join(edit self, boat: Boat, is_alone: Bool) {
  claim @waiting == old @waiting + [Ticket { boat, is_alone }]

  @waiting.push(Ticket { boat, is_alone })
}

pub fn Turns.leave(edit self, name: Str) {
  claim @waiting == (old @waiting).filter(ticket => ticket.boat.name != name)

  @waiting.retain(ticket => ticket.boat.name != name)
}

// The boat whose turn it is. `inside` is the heading of the boats in the staircase.
pub fn Turns.next(self, inside: Heading?) -> read Boat? {
  claim if @waiting.is_empty() {
    result is none
  } else {
    result == @waiting[@next_place(inside)].boat
  }

  @waiting.get(@next_place(inside))?.boat
}

fn Turns.next_place(self, inside: Heading?) -> Int {
  // No boat is passed by one that's going its own way, or when the staircase is empty.
  claim every place in 0..result {
    @waiting[place].boat.heading != @waiting[result].boat.heading
  }

  claim if inside is none { result == 0 }

  for place, ticket in @waiting {
    if ticket.boat.heading == inside { return place }
    if ticket.overtaken >= max_overtakes { break }
  }

  0
}

// Takes the boat that `next` returns out of the queue.
pub fn Turns.call_next(edit self, inside: Heading?) {
  require not @waiting.is_empty()
  spec was = old @waiting
  spec called = (old self).next_place(inside)

  // Everyone else keeps their order, and each boat that's passed has it counted.
  claim @waiting.size == was.size - 1 and @waiting[called..] == was[called + 1..]
  claim every place in 0..called {
    @waiting[place] == Ticket { ..was[place], overtaken: was[place].overtaken + 1 }
  }

  chosen = @next_place(inside)
  for place in 0..chosen { @waiting[place].overtaken += 1 }
  _ = @waiting.remove(chosen)
}
