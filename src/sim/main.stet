// The simulator: one canal, and a controller for each chamber with its own connection to the
// server.
import cli
import error
import io
import net
import settings
import tasks
import server/listener
import /share/layout { Layout, Survey }
import /share/wire { Name, Order, max_line_size }
import ./controller { patience }
import ./site { Site, Speed, World }

const retry_interval = 500ms

// Simulates a staircase's water and controllers. Set CONTROLLER_TOKEN as for the server.
data Options is cli.Cli {
  server: settings.Peer,  // where the server listens
  layout: cli.File,       // the same file of dimensions that the server has
  speed: Speed = 30,      // how many times faster than life the water, gates and boats move
  console: Bool,          // read `cut`, `restore`, `absent` and `present` lines from standard input
}

// It runs until it's stopped, or exits with 1 after a mishap or a refusal that won't go away.
fn main() {
  options = cli.read<Options>("sim")
  staircase = Layout.new(settings.json_file<Survey>(options.layout.path()))
  token = settings.secret("CONTROLLER_TOKEN") else fail error.other("CONTROLLER_TOKEN isn't set")
  with World = Site(staircase, options.speed) {
    _ = tasks.all(
      () => tasks.each_index(staircase.size(), chamber => {
        keep_connected(options.server, token, staircase, chamber)
      }),
      () => if options.console { read_console(staircase) },
    )
  }
}

fn keep_connected(server: settings.Peer, token: settings.Secret, staircase: Layout, chamber: Int) {
  var is_outage_logged = false
  loop {
    if not World.is_cut(chamber) {
      was_welcomed = work(server, token, staircase, chamber)
      World.hang_up(chamber)
      if was_welcomed or not is_outage_logged { Log.line("chamber {chamber} is offline") }
      is_outage_logged = true
    }

    if tasks.sleep(retry_interval) is not :woke { return }
  }
}

// Runs one connection to its end, and returns whether the server accepted it.
fn work(server: settings.Peer, token: settings.Secret, staircase: Layout, chamber: Int) -> Bool {
  socket = tasks.limit_waits(patience, () => net.connect(server.host, server.port)) catch _ {
    return false
  }

  var connection = listener.wrap_outgoing(socket.id(), patience)
  greeting = {
    connection.send("controller {chamber} {token.expose()}\n")
    connection.read_line(max_line_size).utf8_lossy()
  } catch _ {
    return false
  }

  if greeting is "error bad-token" | "error bad-line" | "error no-such-chamber" {
    give_up("the server said {greeting}")
  }

  if not greeting.starts_with("welcome ") { return false }
  if greeting != wire.welcome(staircase, chamber) {
    give_up("the server has other dimensions for chamber {chamber}")
  }

  Log.line("chamber {chamber} is online")
  follow_commands(edit connection, staircase, chamber) catch _ {}
  true
}

// Returns at the first line that isn't a command for this chamber.
fn follow_commands(edit connection: listener.Connection, staircase: Layout, chamber: Int) {
  loop {
    command = wire.parse_command(connection.read_line(max_line_size)) else return
    if World.is_cut(chamber) { return }
    if command is :order(_, Order { gate, .. }) {
      if gate > staircase.size() or staircase.operator(gate) != chamber { return }
    }

    report = World.obey(chamber, command)
    if World.mishap() is some(mishap) { give_up("mishap: {mishap}") }
    if report is some(answer) { connection.send("{answer.line()}\n") }
  }
}

fn give_up(why: LogLine) -> never {
  Log.line(why)
  tasks.quit(1)
}

fn read_console(staircase: Layout) {
  io.each_stdin_line(line => {
    words = line.utf8_lossy().words().map(word => Text(word))
    if words is [verb, number]
        and verb is "cut" | "restore"
        and number.to_int() is some(chamber)
        and 0 <= chamber < staircase.size() {
      World.set_cut(chamber, verb == "cut")
    } else if words is [verb, word]
        and verb is "absent" | "present"
        and Name.of(word) is some(name) {
      World.set_absent(name, verb == "absent")
    } else {
      Log.line("type `cut CHAMBER`, `restore CHAMBER`, `absent NAME` or `present NAME`")
    }
  })
}
