import ./samples { ash, birch, even_layout, kate }

expect welcome(even_layout(3), 1) == "welcome 3 20000 4000 1500 3000 6000 6500"

test "each heading has its own ends, and its own sides of a chamber and of a gate" {
  staircase = even_layout(3)
  expect Heading.all.map(heading => heading.first_chamber(staircase)) == [0, 2]
  expect Heading.all.map(heading => heading.last_chamber(staircase)) == [2, 0]
  expect Heading.all.map(heading => heading.gate_ahead(1)) == [2, 1]
  expect Heading.all.map(heading => heading.gate_behind(1)) == [1, 2]
  expect Heading.all.map(heading => heading.chamber_ahead(0)) == [0, -1]
  expect Heading.all.map(heading => heading.chamber_behind(3)) == [2, 3]
}

test "a reading gives the level, each end and any boat" {
  expect parse_report("reading 7 3000 shut open 0 ajar shut 6000 Kate up 17000 2100 800")
    == Report {
      serial: 7,
      reading: Reading {
        level: 3_000,
        below: End { gate: :shut, paddle: :open, beyond: 0 },
        above: End { gate: :ajar, paddle: :shut, beyond: 6_000 },
        boats: [Boat { name: "Kate", heading: :up, length: 17_000, beam: 2_100, draft: 800 }],
      },
    }
}

test "a reading has up to two boats, in the order that they came in" {
  line = "reading 7 3000 shut shut 0 shut shut 6000 Birch up 17000 1950 800 Ash up 17000 1950 800"
  expect parse_report(line)?.reading.boats == [birch, ash]
  expect parse_report(line.trim_suffix(" 800")) is none
  expect parse_report("{line} Kate up 17000 2100 800") is none
}

test "a paddle order gives its floor and then its ceiling" {
  order = Order { gate: 2, action: :open_paddle(Cutoffs { floor: 5_980, ceiling: 6_020 }) }
  expect Command.order(7, order).line() == "order 7 open-paddle 2 5980 6020"
}

test "a damaged reading is refused, and is never taken for an empty chamber" {
  expect parse_report(
    each(
      "",
      "reading 7 3000 shut shut 0 shut shut",
      "reading 7 3000 shut shut 0 shut shut 6000 Kate up",
      "reading 7 3000 shut shut 0 shut shut 6000 Kate up 800",
      "reading 7 3000 shut shut 0 shut shut 6000 Kate up 0 2100 800",
      "reading 7 3000 shut shut 0 shut shut 6000 Kate up 17000 0 800",
      "reading 7 3000 shut shut 0 shut shut 6000 Kate up 17000 2100 0",
      "reading 7 3000 shut shut 0 shut shut 6000 Ka\u{1b}te up 17000 2100 800",
      "reading 7 3000 shut ajar 0 shut shut 6000",
      "reading 7 10000001 shut shut 0 shut shut 6000",
    )
  ) is none
}

test "a damaged command is refused" {
  expect parse_command(each("order", "order 7", "order 7 open-paddle 2 5980", "order 7 wave 0"))
    is none
}

test "a wave gives the boat's length, beam and draft, and is refused with only a draft" {
  expect parse_command("order 7 wave 0 Kate up 17000 2100 800")
    == Command.order(7, Order { gate: 0, action: :wave(kate) })
  expect parse_command("order 7 wave 0 Kate up 800") is none
}

test "a report reads back as it was written" (report: Report) {
  expect parse_report(report.line()) == report
}

test "a command reads back as it was written" (command: Command) {
  expect parse_command(command.line()) == command
}
