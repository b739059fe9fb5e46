// The messages between the server and a chamber's controller. Each is one line of words.
import ./layout { Layout, Length, Level, Width }

pub const max_line_size = 512

pub table Heading | step: Int {
  up              | 1
  down            | -1
}

// The gate by which a boat with this heading comes in.
pub fn Heading.entrance(self, staircase: Layout) -> Int {
  if self is :up { 0 } else { staircase.size() }
}

// The gate by which it leaves.
pub fn Heading.exit(self, staircase: Layout) -> Int { staircase.size() - @entrance(staircase) }

// The chamber that it comes into first, and the one that it leaves from.
pub fn Heading.first_chamber(self, staircase: Layout) -> Int {
  @chamber_ahead(@entrance(staircase))
}

pub fn Heading.last_chamber(self, staircase: Layout) -> Int { @chamber_behind(@exit(staircase)) }

// The gates in front of it and behind it, while it's in this chamber.
pub fn Heading.gate_ahead(self, chamber: Int) -> Int {
  if self is :up { chamber + 1 } else { chamber }
}

pub fn Heading.gate_behind(self, chamber: Int) -> Int {
  if self is :up { chamber } else { chamber + 1 }
}

// The chambers that it enters and leaves as it crosses this gate. A pound counts as chamber -1, or
// as the one after the top.
pub fn Heading.chamber_ahead(self, gate: Int) -> Int {
  if self is :up { gate } else { gate - 1 }
}

pub fn Heading.chamber_behind(self, gate: Int) -> Int {
  if self is :up { gate - 1 } else { gate }
}

pub type Name = Text where is_name(it)
pub type Draft = Int where 1 <= it <= 1_000_000

fn is_name(text: Str) -> Bool {
  1 <= text.size <= 32 and text.bytes.all(b => b is 'a'..='z' | 'A'..='Z' | '0'..='9' | '-' | '_')
}

// A controller senses all of this about each boat in its chamber, so a server that restarts can
// take over the boats that are inside.
pub data Boat { name: Name, heading: Heading, length: Length, beam: Width, draft: Draft }

// A gate is `ajar` if it was stopped partway, and `crossing` while a boat moves through it.
pub type Gate = shut | swinging | ajar | open | crossing
pub type Paddle = shut | open

// One end of a chamber. `beyond` is the level on the far side of its gate.
pub data End { gate: Gate, paddle: Paddle, beyond: Level }

pub fn End.is_still(self) -> Bool { @paddle is :shut and @gate is :shut | :ajar | :open }

// The boats in one chamber, in the order that they came in.
pub type Boats = List<Boat> where it.size <= 2

// A boat that's crossing a gate is reported in the chamber that it's leaving.
pub data Reading { level: Level, below: End, above: End, boats: Boats = [] }

pub fn Reading.shows(self, name: Str) -> Bool { @boats.any(boat => boat.name == name) }

// How the gates stand in front of a boat with this heading, and behind it.
pub fn Reading.gate_ahead(self, heading: Heading) -> Gate {
  if heading is :up { @above.gate } else { @below.gate }
}

pub fn Reading.gate_behind(self, heading: Heading) -> Gate {
  if heading is :up { @below.gate } else { @above.gate }
}

// A paddle drops by itself when the water above it falls to `floor`, the water below it rises to
// `ceiling`, or the two are level.
pub data Cutoffs { floor: Level, ceiling: Level }

pub type Action = open_gate | shut_gate | open_paddle(Cutoffs) | wave(Boat)
pub data Order { gate: Int, action: Action }

// A reading repeats the serial number of the poll that it answers, and an order repeats that of the
// reading that it relies on.
pub type Command = poll(serial: Int) | order(serial: Int, order: Order) | stop
pub data Report { serial: Int, reading: Reading }

// The server's first line to a controller, which checks that they mean the same chamber.
pub fn welcome(staircase: Layout, chamber: Int) -> Text {
  shape = staircase.chambers[chamber]
  levels = "{shape.bed} {shape.low} {shape.high} {shape.wall}"
  "welcome {staircase.size()} {shape.length} {shape.width} {levels}"
}

pub fn Boat.line(self) -> Text { "{@name} {@heading.name} {@length} {@beam} {@draft}" }

fn End.line(self) -> Text { "{@gate.name} {@paddle.name} {@beyond}" }

pub fn Report.line(self) -> Text {
  boats = @reading.boats.map(boat => " {boat.line()}").join("")
  "reading {@serial} {@reading.level} {@reading.below.line()} {@reading.above.line()}{boats}"
}

pub fn Order.line(self) -> Text {
  match @action {
    :open_gate => "open-gate {@gate}"
    :shut_gate => "shut-gate {@gate}"
    :open_paddle(cutoffs) => "open-paddle {@gate} {cutoffs.floor} {cutoffs.ceiling}"
    :wave(boat) => "wave {@gate} {boat.line()}"
  }
}

pub fn Command.line(self) -> Text {
  match self {
    :poll(serial) => "poll {serial}"
    :order(serial, order) => "order {serial} {order.line()}"
    :stop => "stop"
  }
}

fn parse_level(word: Str) -> Level? { Level.of(try word.to_int()) }

pub fn parse_boat(words: [Str]) -> Boat? {
  [name, heading, length, beam, draft] = words else return none
  Boat {
    name: try Name.of(name),
    heading: try Heading.from_name(heading),
    length: try Length.of(try length.to_int()),
    beam: try Width.of(try beam.to_int()),
    draft: try Draft.of(try draft.to_int()),
  }
}

fn parse_end(words: [Str]) -> End? {
  [gate, paddle, beyond] = words else return none
  End {
    gate: try Gate.from_name(gate),
    paddle: try Paddle.from_name(paddle),
    beyond: try parse_level(beyond),
  }
}

pub fn parse_report(line: [u8]) -> Report? {
  words = (try line.utf8()).words().list()
  if words.size < 9 or words[0] != "reading" { return none }
  var reading = Reading {
    level: try parse_level(words[2]),
    below: try parse_end(words[3..6]),
    above: try parse_end(words[6..9]),
  }

  var boats = List<Boat>()
  for boat_words in words[9..].chunks(5) { boats.push(try parse_boat(boat_words)) }
  reading.boats = try Boats.of(boats)
  Report { serial: try words[1].to_int(), reading }
}

fn parse_order(words: [Str]) -> Order? {
  action: Action = match words {
    ["open-gate", _] => :open_gate
    ["shut-gate", _] => :shut_gate
    ["open-paddle", _, floor, ceiling] =>
      :open_paddle(Cutoffs { floor: try parse_level(floor), ceiling: try parse_level(ceiling) })
    ["wave", _, ..] => :wave(try parse_boat(words[2..]))
    else => return none
  }

  Order { gate: try words[1].to_int(), action }
}

pub fn parse_command(line: [u8]) -> Command? {
  words = (try line.utf8()).words().list()
  match words {
    ["poll", serial] => :poll(try serial.to_int())
    ["order", serial, ..] => :order(try serial.to_int(), try parse_order(words[2..]))
    ["stop"] => :stop
    else => none
  }
}
