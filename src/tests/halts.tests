// A lockkeeper's halt and resume.
import server/scenarios { checkpoint }
import ../harness/rig { mid_transfer }
import ../harness/scene {
  expect_held, expect_reply, keeper, keeper_token, receive, send, sign_in_keeper, start_transfer,
  with_server,
}

test "a halt holds the water where it is until the lockkeeper resumes" {
  var rig = mid_transfer()
  level = rig.canal.sense(0).level
  rig.control.halt(rig.now)
  rig.run_for(1m)
  expect rig.canal.sense(0).level == level

  rig.control.resume()
  rig.run_until_event("done Kate")
}

test "every lockkeeper hears of a resume and a halt, and they're logged" with scenarios {
  with_server(1, () => {
    since = checkpoint()
    _ = sign_in_keeper()
    _ = send("relief", "keeper {keeper_token}\n")
    expect send("keeper", "resume\nstatus\n") == "resumed\nstatus running\nchamber 0 offline\nend\n"
    expect send("keeper", "halt\n") == "halted\n"
    expect receive("relief") == "resumed\nhalted\n"
    expect since.log_lines() == ["resumed", "halted"]
  })
}

test "a halt stops a transfer until the lockkeeper resumes" with scenarios {
  with_server(2, () => {
    _ = start_transfer()
    _ = keeper("halt\n", "halted")
    expect_held()
    _ = keeper("resume\n", "resumed")
    _ = expect_reply("Kate", "", "done Kate")
  })
}
