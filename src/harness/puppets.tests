// Controllers that a scene plays itself, to give readings that the simulator never would.
import tasks
import /share/samples { readings_at }
import /share/wire { Reading, Report }
import ./scene { controller_token, until_poll }

// `sent` has all that each chamber's controller has been sent.
pub data Puppets { sent: List<Text> }

pub fn Puppets.new(size: Size) -> Puppets {
  Puppets {
    sent: tasks.map_index(size, chamber => {
      until_poll("puppet{chamber}", "controller {chamber} {controller_token}\n")
    }),
  }
}

// Each answers this many polls with its reading. By default, that's enough to confirm it.
pub fn Puppets.answer(edit self, readings: [Reading], polls: Int = 4) {
  for _ in 0..polls {
    tasks.each(edit @sent, (chamber, sent) => {
      some(:poll(serial)) = sent.lines()
          .filter_map(line => wire.parse_command(line))
          .last_where(command => command is :poll(_))
        else panic("it wasn't polled")
      report = Report { serial, reading: readings[chamber] }
      sent.add(until_poll("puppet{chamber}", "{report.line()}\n"))
    })
  }
}

// The sample staircase, empty and shut, with each chamber at its low level.
pub fn sample_at_rest() -> List<Reading> { readings_at([0, 0, 3_000, 5_600, 9_000]) }
