// Sets up the tests that run the real programs on a simulated network and clock.
import json
import server/scenarios {
  HostProcess, close, host, kill, start, wait, write_bytes, write_bytes_until,
}
import /share/layout { Survey }
import /share/samples { usual }
import ../main as server
import ../sim/main as simulator

pub const keeper_token = "keeper-token-for-tests"
pub const controller_token = "controller-token-for-tests"

pub fn survey_file(size: Size) -> Text {
  json.encode(Survey { chambers: List.filled(size, usual) })
}

pub fn token_settings(keeper: Str, controller: Str) -> List<Text> {
  ["KEEPER_TOKEN={keeper}", "CONTROLLER_TOKEN={controller}"]
}

pub const server_arguments = "--listen 0.0.0.0:8090 --layout staircase.json"

// Runs `scenario` on a machine that has `program` as its server, and the simulator.
pub fn with_program(
  program: concurrent fn() -> u8,
  survey: Str,
  scenario: fn(),
  tokens: [Text] = token_settings(keeper_token, controller_token),
  autostart: Bool = true,
) {
  settings = tokens.map(token => token[..]) + server_arguments.words().list()
  scenarios.run(
    program,
    autostart,
    settings,
    files: [("staircase.json", survey.bytes)],
    other_programs: _ => simulator.main(),
    scenario,
  )
}

// Starts the server on a staircase of equal chambers, and runs `scenario` against it.
pub fn with_server(size: Size, scenario: fn()) {
  with_program(server.main, survey_file(size), scenario)
}

// Kills the server and starts it again. These clients then reconnect when they next send.
pub fn restart_server(connections: [Str]) {
  kill()
  start([])
  for connection in connections { close(connection) }
}

pub fn start_canal(survey: Str, token: Str = controller_token, speed: Int = 50) -> HostProcess {
  host("canal").write_file("staircase.json", survey)
  arguments = "--server server:8090 --layout staircase.json --speed {speed} --console"
  host("canal").start_command("CONTROLLER_TOKEN={token} {arguments}", program: "sim")
}

// Sends text on the named connection, which stays open, and returns what arrives within a second.
pub fn send(connection: Str, text: Str) -> Text {
  write_bytes(connection, text, 1s).bytes().utf8_lossy()
}

pub fn receive(connection: Str) -> Text { send(connection, "") }

// Sends text, and returns what arrives up to the expected words.
pub fn expect_reply(connection: Str, text: Str, expected: Str) -> Text {
  reply = write_bytes_until(connection, text, 2m, so_far => so_far.contains(expected))
  expect reply.contains(expected)
  reply.bytes().utf8_lossy()
}

// Returns the rest of what a boater hears, up to the end of its connection.
pub fn last_words(name: Str) -> Text {
  reply = write_bytes_until(name, "", 2m, so_far => so_far.is_closed())
  expect reply.is_closed()
  close(name)
  reply.bytes().utf8_lossy()
}

// Sends text, and reads only what the network already holds.
pub fn send_blind(connection: Str, text: Str) { _ = write_bytes(connection, text, 0s) }

// Sends a controller's line, and returns what arrives up to the next poll.
pub fn until_poll(connection: Str, line: Str) -> Text {
  write_bytes_until(connection, line, 1s, reply => reply.contains("poll")).bytes().utf8_lossy()
}

const sample_file: [u8] = embed "../../staircase.json"
const sample: Text = sample_file.utf8_lossy()

// Starts the server on the sample staircase, with no simulator.
pub fn with_sample_server(scenario: fn()) { with_program(server.main, sample, scenario) }

// Runs the sample staircase. It gives `scenario` the simulator, once every controller is connected
// and the lockkeeper has resumed. Ghost is absent.
pub fn with_sample(scenario: fn(HostProcess), speed: Int = 50) {
  with_sample_server(() => {
    simulation = start_canal(sample, speed: speed)
    simulation.type_text("absent Ghost\n")
    wait(1s)
    sign_in_and_resume()
    scenario(simulation)
    expect simulation.exit_code() is none
  })
}

pub const up = "up 17000 2100 800"
pub const down = "down 17000 2100 800"

// Queues a boat, and returns what its boater has heard. The connection has the name of the boat.
pub fn request(boat: Str) -> ignorable Text {
  name = boat.cut(' ').0
  expect_reply(name, "request {boat}\n", "queued {name}")
}

// Halts the staircase, and has these boats ask in turn.
pub fn with_queue(boats: [Text], scenario: fn(HostProcess)) {
  with_sample(simulation => {
    _ = keeper("halt\n", "halted")
    for boat in boats { request(boat) }
    _ = status()
    scenario(simulation)
  })
}

pub fn keeper(text: Str, expected: Str) -> Text { expect_reply("keeper", text, expected) }

pub fn sign_in_keeper() -> Text { send("keeper", "keeper {keeper_token}\n") }

pub fn sign_in_and_resume() { _ = keeper("keeper {keeper_token}\nresume\n", "resumed") }

pub fn status() -> Text { keeper("status\n", "end\n") }

// The rest of each line that begins with these words.
pub fn lines_of(events: Str, kind: Str) -> List<Text> {
  events.lines().filter_map(line => line.strip_prefix("{kind} ").map(rest => Text(rest)))
}

// The boats in the order that they were first waved.
pub fn waved_in(events: Str) -> Text {
  var names = List<Text>()
  for line in lines_of(events, "proceed") { names.push_unique(line.cut(' ').0) }
  names.join(" ")
}

pub fn chamber_line(chamber: Int) -> Text {
  status().lines().first_where(line => line.starts_with("chamber {chamber}"))
    else panic("no such chamber")
}

// Starts the simulator for a server of two chambers, and runs until Kate is in chamber 0 and water
// has begun to run into it.
pub fn start_transfer() -> HostProcess {
  simulation = start_canal(survey_file(2))
  sign_in_and_resume()
  request("Kate {up}")
  _ = keeper("", "ordered open-paddle 1")
  wait(300ms)
  simulation
}

// Kate's transfer has stopped partway.
pub fn expect_held() {
  wait(1s)
  held = chamber_line(0)
  expect held.contains("paddles=shut,shut") and not held.contains("level=3000")
  wait(10s)
  expect chamber_line(0) == held
}
