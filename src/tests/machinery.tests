// Gates, paddles and gauges that go wrong.
import server/scenarios { checkpoint }
import /share/samples { even_layout, readings_at }
import /share/wire { Order }
import ../harness/puppets { Puppets, sample_at_rest }
import ../harness/rig { Rig, narrowboat }
import ../harness/scene {
  lines_of, sign_in_and_resume, sign_in_keeper, status, with_sample_server, with_server,
}

test "a gate that swings without an order is stopped partway, and then shut" {
  var rig = Rig(even_layout(1))
  rig.run_for(1s)
  rig.canal.carry_out(Order { gate: 0, action: :open_gate })
  rig.run_until(now => now.canal.sense(0).below.gate is not :swinging)
  expect rig.canal.sense(0).below.gate is :ajar
  rig.run_for(2s)
  expect rig.canal.sense(0).below.gate is :shut
}

test "a gauge that's a millimeter out holds a boat up with no word, until it's put right" {
  var rig = Rig.sample()
  rig.gauge_errors[1] = 1
  rig.control.request("Ash", :up, narrowboat)
  rig.run_until_event("arrived Ash chamber 0")
  rig.events.clear()
  rig.run_for(15s)
  expect not rig.events.any(event => event.contains("Ash"))
  rig.events.clear()
  rig.run_for(30s)
  expect rig.events.is_empty()
  expect rig.status().starts_with("status running\n") and rig.status().count("confirmed") == 3

  rig.gauge_errors.clear()
  rig.run_until_event("done Ash")
}

test "a paddle that opens by itself is told to stop, and its chamber shows as unsettled"
    with scenarios {
  with_server(1, () => {
    var puppets = Puppets(1), readings = readings_at([0, 900, 3_000])
    readings[0].above.paddle = :open
    puppets.answer(readings, polls: 3)
    expect puppets.sent[0].contains("poll 3\nstop\n")
    expect sign_in_keeper()
      == "status halted\nchamber 0 unsettled level=900 gates=shut,shut paddles=shut,open\nend\n"
  })
}

test "a paddle that jams open is told to stop ten times a second, and raises no alarm"
    with scenarios {
  with_sample_server(() => {
    var puppets = Puppets(3), readings = sample_at_rest()
    puppets.answer(readings)
    sign_in_and_resume()
    readings[0].above.paddle = :open
    readings[1].below.paddle = :open
    puppets.answer(readings)

    before = puppets.sent.map(sent => sent.count("stop\n"))
    start = checkpoint().at
    while checkpoint().at - start < 10_000 { puppets.answer(readings, polls: 1) }
    stops = List.filled_by(3, chamber => puppets.sent[chamber].count("stop\n") - before[chamber])
    expect stops[0] == 0 and 99 <= stops[1] <= 103 and stops[2] == 0

    report = status()
    expect report.starts_with("status running\n")
    expect lines_of(report, "chamber").map(line => Text(line.cut_text(" level").0))
      == ["0 unsettled", "1 unsettled", "2 confirmed"]
  })
}
