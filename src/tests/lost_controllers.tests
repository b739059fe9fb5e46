// Controllers that connect, and are cut off, fall silent or have their messages held up.
import tasks
import server/scenarios { checkpoint, close, heal_network, host, partition, wait, write_bytes }
import /share/layout { Dimensions }
import /share/samples { even_layout, layout_of, usual }
import /share/wire { Heading, Name, Report }
import ../control { tick_interval }
import ../harness/draws { Lengths, Pick, Step, Ticks }
import ../harness/rig { Rig, mid_transfer }
import ../harness/scene {
  controller_token, expect_held, expect_reply, keeper, keeper_token, receive, request, send,
  sign_in_keeper, start_transfer, until_poll, with_server,
}

fn Rig.gauges(self) -> List<Text> {
  List.filled_by(
    @lines.size,
    chamber => Report { serial: 0, reading: @canal.sense(chamber) }.line(),
  )
}

test "a transfer stops when either of its controllers is lost, and is finished when it's back" {
  var rig = mid_transfer()
  rig.cut(each(0, 1))
  rig.tick()
  stopped = rig.gauges()
  expect rig.canal.sense(0).level < 3_000
  rig.run_for(1m)
  expect rig.gauges() == stopped

  rig.repair()
  rig.run_until_empty()
  expect rig.events_of("done") == ["Kate"]
}

test "a boat far from a lost controller carries on, but no new one is let in" {
  var rig = Rig(even_layout(4))
  rig.request("Dave", :down)
  rig.run_until_event("arrived Dave chamber 2")
  rig.run_for(2s)
  rig.cut(3)
  rig.request("Eric", :down)
  rig.run_until_event("done Dave")
  rig.run_for(1m)
  expect rig.control.turns.has("Eric")
}

test "an order that's held up on the network isn't carried out when it arrives" {
  var rig = Rig(even_layout(1))
  rig.run_for(1s)
  rig.stall(0, :commands)
  rig.request("Kate", :up)
  rig.run_for(5s)
  expect rig.events_of("ordered") == ["open-gate 0"]

  rig.abandon(0)
  rig.drop_stops(0)
  rig.stall(0, :nothing)
  rig.run_for(5s)
  expect rig.canal.sense(0).below.gate is :shut

  rig.repair()
  rig.run_until_event("done Kate")
}

type Act = request(Heading) | absent(Pick) | present(Pick) | connect(Pick) | restart | repair
type Story = List<(Step<Act>, Ticks)> where it.size <= 25

test "whatever fails, there's no mishap, and every boat gets through once it's repaired" (
  lengths: Lengths,
  story: Story,
) {
  size = lengths.size
  var rig = Rig(layout_of(lengths.map(n => Dimensions { ..usual, length_mm: 15_000 + 2_000 * n })))
  var names: List<Name> = ["First"], expected: List<Text> = ["First"]
  rig.request("First", :up)
  for at, (step, ticks) in story {
    match step {
      :fault(fault) => rig.suffer(fault)
      :act(:request(heading)) => {
        rig.request("Boat{at}", heading)
        names.push("Boat{at}")
        expected.push("Boat{at}")
      }
      :act(:absent(pick)) => rig.canal.set_absent(names[pick % names.size], true)
      :act(:present(pick)) => rig.canal.set_absent(names[pick % names.size], false)
      :act(:connect(pick)) => rig.connect(pick % size)
      :act(:restart) => {
        rig.restart_server()

        // The queue isn't saved. The boats inside are checked by `run_until_empty`.
        expected.clear()
      }
      :act(:repair) => rig.repair()
    }

    rig.run_for(tick_interval * ticks)
    rig.expect_full_status()
  }

  for name in names { rig.canal.set_absent(name, false) }
  rig.repair()
  rig.run_until_empty()
  expect rig.events_of("lost").is_empty()
  for name in expected {
    expect rig.events_of("done").count(done => done == name) == 1
  }
}

// README.md promises controllers a poll ten times a second.
expect tick_interval == 100ms

test "a controller is polled, and is dropped when it falls silent" with scenarios {
  with_server(1, () => {
    expect until_poll("c", "controller 0 {controller_token}\n")
      == "welcome 1 20000 4000 -1500 0 3000 3500\nstop\nstop\npoll 1\n"
    _ = until_poll("c", "reading 1 1200 shut shut 0 shut shut 3000 Kate up 17000 2100 800\n")
    _ = until_poll("c", "reading 2 1200 shut shut 0 shut shut 3000 Kate up 17000 2100 800\n")
    details = "level=1200 gates=shut,shut paddles=shut,shut boat=Kate,up"
    expect sign_in_keeper() == "status halted\nchamber 0 confirmed {details}\nend\n"

    wait(1s)
    expect send("keeper", "status\n").contains("chamber 0 stale")
    wait(2s)
    expect receive("keeper") == "offline 0\n"
    expect receive("c") == "error silent\n"
  })
}

test "a controller that answers the wrong poll is dropped" with scenarios {
  with_server(1, () => {
    _ = until_poll("c", "controller 0 {controller_token}\n")
    reply = write_bytes("c", "reading 9 0 shut shut 0 shut shut 3000\n", 1s)
    expect reply.contains("error not-polled\n") and reply.is_closed()
    expect sign_in_keeper() == "status halted\nchamber 0 offline\nend\n"
  })
}

test "of the controllers that claim a chamber at once, one gets it" with scenarios {
  with_server(1, () => {
    replies = simulate(only: [], () => tasks.map_index(3, i => {
      until_poll("c{i}", "controller 0 {controller_token}\n")
    }))

    expect replies.count(reply => reply.starts_with("welcome")) == 1
    expect replies.count(reply => reply == "error chamber-taken\n") == 2
  })
}

test "a transfer waits for a controller whose line is cut, and the boater is told" with scenarios {
  with_server(2, () => {
    simulation = start_transfer()
    _ = expect_reply("Kate", "", "arrived")
    simulation.type_text("cut 1\n")
    _ = expect_reply("Kate", "", "offline 1")
    expect_held()
    simulation.type_text("restore 1\n")
    expect expect_reply("Kate", "", "done Kate").starts_with("online 1\n")
  })
}

test "a boat gets through after a partition, even if its boater has gone" with scenarios {
  with_server(2, () => {
    simulation = start_transfer()
    close("Kate")
    partition([host("canal")])
    _ = keeper("", "offline 1")
    wait(10s)
    heal_network()
    _ = keeper("", "done Kate")
    expect simulation.exit_code() is none
  })
}

// Crashes are left out, since killing the simulator takes the water and the boats with it. The
// tests of restarts kill the server.
test "whatever the network does during a transfer, the boat gets through unharmed" with scenarios {
  set_time_limit(120s)
  with_server(2, () => {
    simulation = start_transfer()
    since = checkpoint()
    simulate(
      only: [:lost_request, :lost_reply, :slow, :outage, :silence, :cut_short],
      () => wait(3s),
    )

    // The earlier clients may have been cut off too. Dave can't come in until Kate has left.
    expect expect_reply("Dave", "request Dave down 17000 2100 800\n", "done Dave")
      .contains("queued")
    status = expect_reply("relief", "keeper {keeper_token}\n", "end\n")
    expect status.starts_with("status running\n") and not status.contains("boat=")
    expect not since.was_logged("lost")
    expect simulation.exit_code() is none
  })
}
