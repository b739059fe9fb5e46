// These tests run the real server and the real simulator together, on two simulated machines.
import server/scenarios {
  checkpoint, close, heal_network, host, partition, wait, write_bytes_until,
}
import ./harness/scene {
  controller_token, down, expect_held, expect_reply, keeper, keeper_token, request,
  sign_in_and_resume, start_canal, start_transfer, survey_file, up, with_server,
}

test "boats from both ends are guided through, one after the other" with scenarios {
  with_server(2, () => {
    simulation = start_canal(survey_file(2))
    wait(1s)
    sign_in_and_resume()
    expect request("Kate {up}") == "queued Kate up 1\n"
    request("Dave {down}")
    expect expect_reply("Kate", "", "done") == """
      proceed Kate gate 0
      arrived Kate chamber 0
      proceed Kate gate 1
      arrived Kate chamber 1
      proceed Kate gate 2
      done Kate

      """
    last = write_bytes_until("Dave", "", 2m, reply => reply.is_closed())
    expect last.is_closed() and last.bytes().ends_with("done Dave\n")
    expect simulation.exit_code() is none
  })
}

test "a transfer waits for a controller whose line is cut, and the boater is told" with scenarios {
  with_server(2, () => {
    simulation = start_transfer()
    _ = expect_reply("Kate", "", "arrived")
    simulation.type_text("cut 1\n")
    _ = expect_reply("Kate", "", "offline 1")
    expect_held()
    simulation.type_text("restore 1\n")
    expect expect_reply("Kate", "", "done Kate").starts_with("online 1\n")
  })
}

test "a halt stops a transfer until the lockkeeper resumes" with scenarios {
  with_server(2, () => {
    _ = start_transfer()
    _ = keeper("halt\n", "halted")
    expect_held()
    _ = keeper("resume\n", "resumed")
    _ = expect_reply("Kate", "", "done Kate")
  })
}

test "a boat gets through after a partition, even if its boater has gone" with scenarios {
  with_server(2, () => {
    simulation = start_transfer()
    close("Kate")
    partition([host("canal")])
    _ = keeper("", "offline 1")
    wait(10s)
    heal_network()
    _ = keeper("", "done Kate")
    expect simulation.exit_code() is none
  })
}

const too_long_token = "x".repeat(600)

test "the simulator gives up on a wrong token or other dimensions" with scenarios {
  (size, token, complaint) = each(
    (1, controller_token, "other dimensions"),
    (2, keeper_token, "bad-token"),
    (2, too_long_token[..], "bad-line"),
  )
  with_server(2, () => {
    simulation = start_canal(survey_file(size), token)
    expect simulation.wait_for_exit(5s) == 1
    expect simulation.stderr().contains(complaint)
  })
}

// Crashes are left out, since killing the simulator takes the water and the boats with it. A test
// above kills the server.
test "whatever the network does during a transfer, the boat gets through unharmed" with scenarios {
  set_time_limit(120s)
  with_server(2, () => {
    simulation = start_transfer()
    since = checkpoint()
    simulate(
      only: [:lost_request, :lost_reply, :slow, :outage, :silence, :cut_short],
      () => wait(3s),
    )

    // The earlier clients may have been cut off too. Dave can't come in until Kate has left.
    expect expect_reply("Dave", "request Dave down 17000 2100 800\n", "done Dave")
      .contains("queued")
    status = expect_reply("relief", "keeper {keeper_token}\n", "end\n")
    expect status.starts_with("status running\n") and not status.contains("boat=")
    expect not since.was_logged("lost")
    expect simulation.exit_code() is none
  })
}
