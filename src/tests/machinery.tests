// Gates, paddles and gauges that go wrong.
import server/scenarios
import /share/samples { even_layout }
import /share/wire { Order }
import ../harness/rig { Rig }
import ../harness/scene { controller_token, sign_in_keeper, until_poll, with_server }

// Plays a controller that answers each poll with this reading, and returns all that it's sent.
fn answer_polls(count: Int, opening: Str, reading: Str) -> Text {
  var sent = until_poll("c", opening)
  for _ in 0..count {
    poll = sent.lines().last_where(line => line.starts_with("poll ")) else panic("it wasn't polled")
    sent.add(until_poll("c", "reading {poll.trim_prefix("poll ")} {reading}\n"))
  }

  sent
}

test "a gate that swings without an order is stopped partway, and then shut" {
  var rig = Rig(even_layout(1))
  rig.run_for(1s)
  rig.canal.carry_out(Order { gate: 0, action: :open_gate })
  rig.run_until(now => now.canal.sense(0).below.gate is not :swinging)
  expect rig.canal.sense(0).below.gate is :ajar
  rig.run_for(2s)
  expect rig.canal.sense(0).below.gate is :shut
}

test "a paddle that opens by itself is told to stop, and its chamber shows as unsettled"
    with scenarios {
  with_server(1, () => {
    sent = answer_polls(3, "controller 0 {controller_token}\n", "900 shut shut 0 shut open 3000")
    expect sent.contains("poll 3\nstop\n")
    expect sign_in_keeper()
      == "status halted\nchamber 0 unsettled level=900 gates=shut,shut paddles=shut,open\nend\n"
  })
}
