import /share/layout { Dimensions }
import /share/samples { ash, birch, dave, even_layout, kate, layout_of, readings_at, usual }
import /share/wire { Heading }
import ./sim/canal { Canal }

// Takes a boat through the simulated water, and returns the orders that it took.
fn passage(edit canal: Canal, staircase: Layout, boat: Boat) -> List<Text> {
  var arrival: Boat? = boat, lines = List<Text>()
  loop {
    readings = List.filled_by(staircase.size(), chamber => canal.sense(chamber))
    order = propose(staircase, readings, arrival).first() else break
    if order.action is :wave(_) { arrival = none }
    canal.carry_out(order)
    canal.advance(24h)
    lines.push(order.line())
    expect canal.mishap is none
    expect lines.size < 10_000
  }

  expect arrival is none and canal.boats.all(inside => inside.is_empty())
  lines
}

test "a boat goes up two empty chambers, with water fetched from the top" {
  staircase = even_layout(2)
  var canal = Canal(staircase)
  expect passage(edit canal, staircase, kate) == [
    "open-gate 0",
    "wave 0 Kate up 17000 2100 800",
    "shut-gate 0",
    "open-paddle 2 6000 6000",
    "open-paddle 1 2980 3020",
    "open-gate 1",
    "wave 1 Kate up 17000 2100 800",
    "shut-gate 1",
    "open-paddle 2 6000 6000",
    "open-gate 2",
    "wave 2 Kate up 17000 2100 800",
    "shut-gate 2",
  ]
}

test "water that a small chamber has no room for is spilled through it" {
  staircase = layout_of([usual, Dimensions { ..usual, length_mm: 25_000 }])
  var readings = readings_at([0, 0, 6_000, 6_000])
  readings[1].boats = [dave]
  expect propose(staircase, readings, none).map(Order.line) == ["open-paddle 1 3000 3000"]

  readings = readings_at([0, 3_000, 3_600, 6_000])
  readings[1].boats = [dave]
  expect propose(staircase, readings, none).map(Order.line) == ["open-paddle 0 2250 0"]
}

test "a follower keeps off the chambers that the leader needs, and works behind them" {
  follower = Boat { ..kate, name: "Follower" }
  var readings = readings_at([0, 0, 6_000, 9_000, 9_000])
  readings[1].boats = [kate]
  expect propose(even_layout(3), readings, follower).map(order => order.gate) == [1]

  readings = readings_at([0, 3_000, 3_000, 9_000, 9_000])
  readings[1].boats = [kate]
  expect propose(even_layout(3), readings, follower).map(order => order.gate) == [2, 0]
}

test "a gate is kept open for a partner, though the leader needs to spill through its chambers" {
  var readings = readings_at([0, 3_000, 3_000, 9_000, 12_000, 15_000, 15_000])
  readings[0].above.gate = :open
  readings[1].below.gate = :open
  for (chamber, boat) in [(0, birch), (1, ash), (3, kate)] { readings[chamber].boats = [boat] }
  orders = propose(even_layout(5), readings, none, [Approach { boat: birch, gate: 1 }])
  expect orders.map(Order.line) == ["wave 1 Birch up 17000 1950 800", "open-paddle 2 6000 6000"]
}

// These are kept within a factor of 30 in area, since the number of transfers grows with it.
data Shape {
  length: Int where 10_000 <= it <= 60_000,
  width: Int where 2_000 <= it <= 10_000,
  rise: Int where 100 <= it <= 5_000,
}

type Shapes = List<Shape> where 1 <= it.size <= 5
type Headings = List<Heading> where it.size <= 4

test "the deepest boat gets through any staircase, whatever earlier boats left" (
  shapes: Shapes,
  headings: Headings,
) {
  staircase = layout_of(shapes.map(shape => Dimensions {
    length_mm: shape.length,
    width_mm: shape.width,
    rise_mm: shape.rise,
    depth_mm: 200,
    freeboard_mm: 100,
  }))

  var canal = Canal(staircase)
  for heading in headings {
    _ = passage(edit canal, staircase, Boat {
      ..kate,
      heading,
      draft: staircase.largest_hull().draft,
    })
  }
}
