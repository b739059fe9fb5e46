import /share/samples { ash, birch, even_layout, kate }
import ./harness/draws { Pick }

// Queues a boat for each letter, U for up and D for down, and returns the order in which they go if
// each is called while the one before is still inside.
fn calling_order(letters: Str) -> Text {
  var turns = Turns(), inside: Heading? = none, names = List<Text>()
  for at, letter in letters.bytes {
    heading: Heading = if letter == 'U' { :up } else { :down }
    turns.join(Boat { ..kate, name: "{Char(letter)}{at}", heading }, is_alone: false)
  }

  while turns.next(inside) is some(next) {
    boat = copy next
    expect turns.call_next(inside).boat == boat
    expect not turns.has(boat.name)
    names.push(boat.name)
    inside = boat.heading
  }

  names.join(" ")
}

test "boats follow each other, until one that's waiting has been passed three times" {
  expect calling_order("UDUUUUU") == "U0 U2 U3 U4 D1 U5 U6"
  expect calling_order("UDUDUDUDUD") == "U0 U2 U4 U6 D1 D3 D5 D7 D9 U8"
}

test "with nobody inside, the boat that asked first goes first" {
  expect calling_order("DUU") == "D0 U1 U2"
  expect calling_order("") == ""
}

const limits: Hull = even_layout(1).largest_hull()

test "the partner is the earliest boat that may share, and each that it passes has that counted" {
  var turns = Turns()
  turns.join(kate, is_alone: false)
  turns.join(Boat { ..birch, name: "Heron", heading: :down }, is_alone: false)
  turns.join(Boat { ..birch, name: "Skiff" }, is_alone: true)
  expect turns.partner(ash, limits) is none

  for number in 1..=4 {
    turns.join(Boat { ..birch, name: "{number}" }, is_alone: false)
  }

  for number in 1..=3 {
    expect turns.partner(ash, limits)?.name == "{number}"
    turns.call_partner(ash, limits)
  }

  expect turns.waiting.map(ticket => ticket.overtaken) == [3, 3, 3, 0]
  expect turns.partner(ash, limits) is none
}

test "a boat that has been passed three times can still be a partner itself" {
  var turns = Turns()
  turns.join(kate, is_alone: false)
  for _ in 0..3 {
    turns.join(birch, is_alone: false)
    turns.call_partner(ash, limits)
  }

  expect turns.partner(Boat { ..ash, beam: 1_800 }, limits) == kate
}

// Queues a boat for each letter of `asked`, and promotes those of `promoted` in turn. Any two of
// them may share, except that H is going down.
fn queue_of(asked: Str, promoted: Str) -> Turns {
  var turns = Turns()
  for letter in asked.chars {
    heading: Heading = if letter == 'H' { :down } else { :up }
    turns.join(Boat { ..birch, name: "{letter}", heading }, is_alone: false)
  }

  for letter in promoted.chars { expect turns.promote("{letter}") }
  turns
}

fn Turns.letters(self) -> Text { @lineup().map(ticket => ticket.boat.name).join("") }

test "promoted boats go first, in the order that they were first promoted" {
  (promoted, order) =
    each(("", "ABCH"), ("A", "ABCH"), ("C", "CABH"), ("CBC", "CBAH"), ("HB", "HBAC"))
  var turns = queue_of("ABCH", promoted)
  expect not turns.promote("Nobody") and turns.letters() == order
  for letter in order.chars { expect turns.call_next(:up).boat.name == "{letter}" }
}

test "no boat gets in before a promoted one as a partner, even if it's promoted too" {
  expect queue_of("ABH", "B").partner(ash, limits)?.name == "B"
  expect queue_of("ABH", "H").partner(ash, limits) is none
  expect queue_of("ABH", "HB").partner(ash, limits) is none
}

test "a boat that has been passed three times goes before a promoted one that asked later" {
  (promoted, order) = each(("CDEF", "CDEABF"), ("FEDCBA", "FEDABC"), ("DEFBC", "DEFABC"))
  var turns = queue_of("ABCDEF", promoted)
  expect turns.letters() == order
  for letter in order.chars {
    expect turns.partner(ash, limits)?.name == "{letter}"
    expect turns.call_next(each(Heading.up, Heading.down)).boat.name == "{letter}"
  }
}

test "passes by followers, partners and promoted boats all count toward the same three" {
  var turns = queue_of("HABCD", "")
  _ = turns.call_next(:up)
  turns.call_partner(ash, limits)
  expect turns.promote("D") and turns.promote("C")
  expect turns.letters() == "DHC"
}

test "a promoted boat that leaves the queue has passed nobody, and is promoted no more" {
  var turns = queue_of("ABCDE", "BCDE")
  expect turns.letters() == "BCDAE"
  turns.leave("B")
  turns.join(Boat { ..birch, name: "B" }, is_alone: false)
  expect turns.letters() == "CDEAB"
}

// A slow model of the queue. `line` is in the ticket's order, with promoted boats moved to the
// front. Each boat has the number that it asked as, and `gone` has those that were let in.
data Entry { number: Int, heading: Heading, is_alone: Bool, is_promoted: Bool = false }
data Model { line: List<Entry> = [], gone: List<Int> = [] }

fn Model.may_go(self, entry: Entry) -> Bool {
  @line.all(other => {
    other.number >= entry.number or @gone.count(number => number > other.number) < 3
  })
}

// The first boat that's wanted and may go. While any is promoted, there's only one to choose from.
fn Model.choose(self, is_wanted: fn(Entry) -> Bool) -> Entry? {
  front = try @line.first()
  if not front.is_promoted {
    return @line.first_where(entry => is_wanted(entry) and @may_go(entry))
  }

  next = if @may_go(front) { front } else { try @line.min_by(entry => entry.number) }
  if is_wanted(next) { next } else { none }
}

fn Model.let_in(edit self, entry: Entry) {
  @line.retain(other => other.number != entry.number)
  @gone.push(entry.number)
}

fn Model.promote(edit self, number: Int) -> Bool {
  at = @line.find_where(entry => entry.number == number) else return false
  if not @line[at].is_promoted {
    entry = @line.remove(at)
    @line.insert(@line.count(other => other.is_promoted), Entry { ..entry, is_promoted: true })
  }

  true
}

fn Model.lineup(self) -> List<Text> {
  var rest = copy self, lines = List<Text>()
  while rest.choose(_ => true) is some(entry) {
    lines.push("{entry.number} {entry.is_promoted}")
    rest.let_in(entry)
  }

  lines
}

fn Turns.all_but(self, name: Str) -> List<Boat> {
  @lineup().map(ticket => ticket.boat).filter(boat => boat.name != name)
}

type Step = join(Heading, Bool) | promote(Pick) | leave(Pick) | call(Heading?) | partner(Heading)

test "the queue agrees with a model, and a promotion leaves the others in their order" (
  steps: List<Step>,
) {
  var turns = Turns(), model = Model {}, asked = 0
  start = List.filled_by(8, at => Step.join(if at % 3 == 0 { :down } else { :up }, false))
  for step in start + steps {
    match step {
      :join(heading, is_alone) => {
        turns.join(Boat { ..birch, name: "{asked}", heading }, is_alone)
        model.line.push(Entry { number: asked, heading, is_alone })
        asked += 1
      }
      :promote(pick) => {
        number = asked - 1 - pick
        others = turns.all_but("{number}")
        expect turns.promote("{number}") == model.promote(number)
        expect turns.all_but("{number}") == others
      }
      :leave(pick) => {
        turns.leave("{asked - 1 - pick}")
        model.line.retain(entry => entry.number != asked - 1 - pick)
      }
      :call(inside) => {
        entry = (model.choose(other => other.heading == inside) else model.choose(_ => true))
          else continue
        expect turns.call_next(inside).boat.name == "{entry.number}"
        model.let_in(entry)
      }
      :partner(heading) => {
        first = Boat { ..ash, heading }
        if model.choose(other => other.heading == heading and not other.is_alone) is some(entry) {
          expect turns.partner(first, limits)?.name == "{entry.number}"
          turns.call_partner(first, limits)
          model.let_in(entry)
        } else {
          expect turns.partner(first, limits) is none
        }
      }
    }

    listed = turns.lineup().map(ticket => "{ticket.boat.name} {ticket.promotion is not none}")
    expect listed == model.lineup()
  }
}
