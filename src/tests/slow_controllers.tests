// Controllers that are slow to answer.
import server/scenarios { checkpoint, wait }
import /share/wire { Heading }
import ../control { tick_interval }
import ../harness/rig { Rig, narrowboat }
import ../harness/scene {
  controller_token, receive, request, send, sign_in_keeper, until_poll, up, with_server,
}
import ../status

test "nothing is ordered over a slow link, everyone is told, and work goes on when it recovers" {
  var rig = Rig.sample()
  rig.round_trips[0] = 550ms

  // It's polled every 600 ms from the first tick, so its third answer comes just after the 18th.
  rig.run_for(1_700ms)
  expect rig.events_of("slow").is_empty()
  rig.events.clear()
  rig.tick()
  rig.control.request("Ash", :up, narrowboat)
  rig.deliver()
  expect rig.events == ["slow 0", "queued Ash up 1"]
  expect status.holdups(rig.control) == "slow 0\n"
  expect rig.status().contains("chamber 0 slow level=0 gates=shut,shut paddles=shut,shut\n")

  rig.events.clear()
  rig.run_for(30s)
  expect rig.events.is_empty()
  rig.round_trips[0] = 0s
  rig.run_until_event("done Ash")
  expect rig.events[0] == "online 0" and rig.events_of("online") == ["0"]
}

test "a link with a round trip of up to 500 ms isn't slow, and gets a boat through" {
  var rig = Rig.sample()
  rig.round_trips[each(0..3)] = each(450ms, 499ms)
  rig.control.request("Ash", :up, narrowboat)
  rig.run_until_event("done Ash")
  expect rig.events_of("slow").is_empty()
  expect rig.events_of("ordered open-gate") == ["0", "1", "2", "3"]
}

test "a boat that's held up inside by a slow link is told so, and goes on when it recovers" {
  var rig = Rig.sample()
  rig.control.request("Ash", :up, narrowboat)
  rig.run_until_event("arrived Ash chamber 0")
  rig.round_trips[1] = 800ms
  rig.run_for(2m)
  expect rig.events.last() == "slow 1"
  rig.round_trips[1] = 0s
  rig.run_until_event("done Ash")
}

test "a slow controller whose connection ends is just offline, and isn't slow when it's back" {
  var rig = Rig.sample()
  rig.round_trips[1] = 600ms
  rig.run_until_event("slow 1")
  rig.events.clear()
  rig.cut(1)
  rig.control.request("Ash", :up, narrowboat)
  rig.deliver()
  expect rig.events == ["offline 1", "queued Ash up 1"]
  expect status.holdups(rig.control) == "offline 1\n"

  rig.round_trips[1] = 0s
  rig.connect(1)
  expect not rig.status().contains("slow")
  rig.run_until_event("done Ash")
  expect rig.events_of("online") == ["1"] and rig.events_of("slow").is_empty()
}

type Chamber = Int where 0 <= it <= 2
type Ticks = Int where 0 <= it <= 300
type Twentieths = Int where 0 <= it <= 58

test "whenever a link changes speed, a boat gets through, or is told why not and is left alone" (
  heading: Heading,
  head_start: Ticks,
  chamber: Chamber,
  delay: Twentieths,
) {
  var rig = Rig.sample()
  rig.control.request("Ash", heading, narrowboat)
  rig.run_for(tick_interval * head_start)
  rig.round_trips[chamber] = 50ms * delay + 48ms
  if rig.round_trips[chamber] > 500ms {
    rig.run_until_event("slow {chamber}")
    since = rig.events.size
    rig.run_for(3s)
    held = rig.canal.sense(chamber)
    expect held.below.is_still() and held.above.is_still()
    rig.run_for(30s)
    for event in rig.events[since..] {
      expect not event.starts_with("slow")
      if event.words().list() is ["ordered", _, gate, ..] {
        expect gate != "{chamber}" and gate != "{chamber + 1}"
      }
    }

    rig.round_trips[chamber] = 0s
  }

  rig.run_until_empty()
  expect rig.events_of("done") == ["Ash"]
}

test "boaters and lockkeepers hear that a controller is slow, and that it has recovered"
    with scenarios {
  with_server(1, () => {
    since = checkpoint()
    request("Ash {up}")
    _ = sign_in_keeper()
    _ = until_poll("c", "controller 0 {controller_token}\n")
    for serial in 1..=15 {
      if serial == 5 {
        expect request("Birch {up}") == "halted\nslow 0\nqueued Birch up 2\n"
        expect send("keeper", "status\n").starts_with(
          "online 0\nslow 0\nqueued Birch up 2\nstatus halted\nchamber 0 slow level=0 "
        )
      }

      if serial <= 5 { wait(500ms) }
      _ = until_poll("c", "reading {serial} 0 shut shut 0 shut shut 3000\n")
    }

    expect receive("Ash") == "online 0\nslow 0\nonline 0\n"
    for client in ["Birch", "keeper"] { expect receive(client) == "online 0\n" }
    expect since.log_lines() == ["online 0", "slow 0", "online 0"]
  })
}
