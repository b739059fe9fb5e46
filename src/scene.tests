// Sets up the tests that run the real programs on a simulated network and clock.
import json
import server/scenarios
import /share/layout { Survey }
import /share/samples { usual }
import ./main as server
import ./sim/main as simulator

pub const keeper_token = "keeper-token-for-tests"
pub const controller_token = "controller-token-for-tests"

pub fn survey_file(size: Size) -> Text {
  json.encode(Survey { chambers: List.filled(size, usual) })
}

// Starts the server on a staircase of equal chambers, and runs `scenario` against it.
pub fn with_server(size: Size, scenario: fn()) {
  survey = survey_file(size)
  scenarios.run(
    server.main,
    settings: [
      "KEEPER_TOKEN={keeper_token}",
      "CONTROLLER_TOKEN={controller_token}",
      "--listen",
      "0.0.0.0:8090",
      "--layout",
      "staircase.json",
    ],
    files: [("staircase.json", survey.bytes)],
    other_programs: _ => simulator.main(),
    scenario,
  )
}
