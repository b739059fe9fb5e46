import /share/samples { even_layout, readings_at }

const at_rest: List<Reading> = readings_at([0, 0, 3_000, 6_000])

fn Picture.hear(edit self, chamber: Int, reading: Reading) {
  serial = @poll(chamber, Clock.monotonic()) else panic("no poll was sent")
  expect @record(chamber, Report { serial, reading }, Clock.monotonic())
}

fn Picture.hear_all(edit self) {
  for chamber, reading in at_rest { @hear(chamber, reading) }
}

fn Picture.is_confirmed(self, chamber: Int) -> Bool {
  @confirmed(chamber, Clock.monotonic()) is not none
}

// Two chambers that are both confirmed.
fn known() -> Picture {
  var picture = Picture(even_layout(2))
  for chamber in 0..2 { expect picture.connect(chamber) }
  picture.hear_all()
  expect not picture.is_confirmed(0) and not picture.is_confirmed(1)
  picture.hear_all()
  expect picture.is_confirmed(0) and picture.is_confirmed(1)
  picture
}

test "a reading's age counts from its poll, so one that was delayed is stale as it arrives" {
  var picture = known()
  asked_at = Clock.monotonic()
  serial = picture.poll(0, asked_at) else panic("no poll was sent")
  expect picture.record(0, Report { serial, reading: at_rest[0] }, Clock.monotonic())
  expect picture.confirmed(0, asked_at + 1s) is not none
  expect picture.confirmed(0, asked_at + 1001ms) is none
}

test "a controller that comes back has to report again, and can't answer an old poll" {
  var picture = known()
  serial = picture.poll(1, Clock.monotonic()) else panic("no poll was sent")
  expect not picture.connect(1)
  picture.disconnect(1)
  expect picture.is_confirmed(0) and not picture.is_confirmed(1)

  expect picture.connect(1)
  expect not picture.record(1, Report { serial, reading: at_rest[1] }, Clock.monotonic())
  expect not picture.is_confirmed(1)
  picture.hear(1, at_rest[1])
  expect picture.is_confirmed(1)
}

type Count = Int where 1 <= it <= 11
type Runs = List<(Count, Count)> where it.size <= 6

test "a controller is slow from three late answers in a row, until ten aren't or it reconnects" (
  runs: Runs,
) {
  var picture = known(), history = "", is_slow = false
  now = Clock.monotonic()
  for (late, prompt) in runs {
    for time in List.filled(late, 501ms) + List.filled(prompt, 500ms) {
      serial = picture.poll(0, now) else panic("no poll was sent")
      expect picture.record(0, Report { serial, reading: at_rest[0] }, now + time)
      history.add(if time == 501ms { "L" } else { "p" })
      if history.ends_with("LLL") { is_slow = true }
      if history.ends_with("p".repeat(10)) { is_slow = false }
      expect picture.is_confirmed(0) == not is_slow
    }
  }

  picture.disconnect(0)
  expect picture.posts[0].pace == Pace {}
  expect picture.connect(0)
  picture.hear(0, at_rest[0])
  expect picture.is_confirmed(0)
}

test "a neighbor can't vouch for an order that went to a lost controller" {
  var picture = known()
  picture.note_order(1, :swing)
  picture.disconnect(1)
  for _ in 0..3 { picture.hear(0, at_rest[0]) }
  expect not picture.is_confirmed(0)

  expect picture.connect(1)
  picture.hear(1, at_rest[1])
  expect not picture.is_confirmed(0)
  picture.hear(0, at_rest[0])
  expect picture.is_confirmed(0)
}

test "a reading that was asked for before an order doesn't settle it" {
  var picture = known()
  serial = picture.poll(1, Clock.monotonic()) else panic("no poll was sent")
  picture.note_order(1, :swing)
  expect picture.record(1, Report { serial, reading: at_rest[1] }, Clock.monotonic())
  expect picture.gates[1].motion is :ordered(:swing)
}

test "a gate that swings or is crossed without an order leaves both of its chambers unconfirmed" {
  var picture = known(), readings = copy at_rest
  readings[0].above.gate = each(:swinging, :crossing)
  readings[1].below.gate = readings[0].above.gate
  witness = each(0, 1)
  picture.hear(witness, readings[witness])
  expect picture.gates[1].motion is :unexplained
  expect not picture.is_confirmed(0) and not picture.is_confirmed(1)
}

test "a paddle that opens by itself leaves both of its chambers unconfirmed" {
  var picture = known(), leaking = copy at_rest[0]
  leaking.above.paddle = :open
  picture.hear(0, leaking)
  expect picture.gates[1].motion is :unexplained
  expect not picture.is_confirmed(0) and not picture.is_confirmed(1)
}
