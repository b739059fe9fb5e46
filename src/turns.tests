import /share/samples { kate }

// Queues a boat for each letter, U for up and D for down, and returns the order in which they go if
// each is called while the one before is still inside.
fn calling_order(letters: Str) -> Text {
  var turns = Turns(), inside: Heading? = none, names = List<Text>()
  for at, letter in letters.bytes {
    heading: Heading = if letter == 'U' { :up } else { :down }
    turns.join(Boat { ..kate, name: "{Char(letter)}{at}", heading }, is_alone: false)
  }

  while turns.next(inside) is some(next) {
    boat = copy next
    turns.call_next(inside)
    expect not turns.has(boat.name)
    names.push(boat.name)
    inside = boat.heading
  }

  names.join(" ")
}

test "boats follow each other, until one that's waiting has been passed three times" {
  expect calling_order("UDUUUUU") == "U0 U2 U3 U4 D1 U5 U6"
  expect calling_order("UDUDUDUDUD") == "U0 U2 U4 U6 D1 D3 D5 D7 D9 U8"
}

test "with nobody inside, the boat that asked first goes first" {
  expect calling_order("DUU") == "D0 U1 U2"
  expect calling_order("") == ""
}
