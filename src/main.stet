// The server, which guides boats through a staircase of locks. README.md has its protocol.
import cli
import net
import settings
import tasks
import server/config
import server/listener
import /share/layout { Layout, Survey }
import ./control { tick_interval }
import ./interlock
import ./picture
import ./sessions { Shared }
import ./talk

// Guides boats through a staircase of canal locks. Set KEEPER_TOKEN and CONTROLLER_TOKEN to two
// different secrets, with which lockkeepers and controllers sign in.
data Options is cli.Cli {
  listen: net.Address,  // where boaters, controllers and lockkeepers connect
  layout: cli.File,     // a JSON file of the chambers' dimensions
}

// handle_connection's claims say who may take a role and act in it, and there's no other way to.
claim never uses sessions.State.open_keeper except [talk.handle_connection]
claim never uses sessions.State.instruct except [talk.handle_connection]
claim never uses sessions.State.open_controller except [talk.handle_connection]
claim never uses sessions.State.record except [talk.handle_connection]

// Nothing but a lockkeeper's instruction can end a halt.
claim never uses interlock.Interlock.resume except [sessions.State.instruct]

// Nor can anything else strike a boat.
claim never uses control.Control.strike except [sessions.State.instruct]

// No reading is made up, and no order skips the tick that's proved to clear it with the interlock.
claim never uses picture.Picture.record except [sessions.State.record]
claim never uses control.Control.send_orders except [control.Control.tick]

// The exit code is 2 for a bad option, and 1 for any other failure.
fn main() { serve(talk.options) }

fn serve(listening: listener.Options) {
  options = cli.read<Options>("staircase")
  staircase = Layout.new(settings.json_file<Survey>(options.layout.path()))
  access = read_access()
  address = options.listen
  with Shared = sessions.new(staircase, listening.effective_max_connections()) {
    has_listened = listener.serve(
      address.host,
      address.port,
      listening,
      port => Console.line("listening on {address.line_with_port(port)}"),
      connection => talk.handle_connection(edit connection, staircase, access),
      talk.send_goodbye,
      background: keep_time,
    )
    if not has_listened { tasks.quit(1) }
  }
}

fn read_access() -> talk.Access {
  keepers = config.token_from_env("KEEPER_TOKEN", "keeper")
  controllers = config.token_from_env("CONTROLLER_TOKEN", "controller")
  check_token("KEEPER_TOKEN")
  check_token("CONTROLLER_TOKEN")
  if keepers.overlaps(controllers) {
    fail settings.invalid("KEEPER_TOKEN", "it has to differ from CONTROLLER_TOKEN")
  }

  talk.Access { keepers, controllers }
}

// A token is sent as the last word of a line, so nobody could sign in with any other kind.
fn check_token(name: Literal) {
  token = settings.secret(name) else fail settings.invalid(name, "it isn't set")
  if token.expose().words().count() != 1 or token.expose().size > talk.max_token_size {
    fail settings.invalid(name, "it has to be one word, of at most {talk.max_token_size} bytes")
  }
}

// A panic here ends the server, which is the safe outcome, since every controller then stops.
fn keep_time() {
  while tasks.sleep(tick_interval) is :woke {
    sessions.change((state, tx, now) => state.tick(edit tx, now))
  }
}
