// The server, which guides boats through a staircase of locks. README.md has its protocol.
import cli
import net
import settings
import tasks
import server/listener
import /share/layout { Layout, Survey }
import ./talk

// Guides boats through a staircase of canal locks.
data Options is cli.Cli {
  listen: net.Address,  // where boaters, controllers and lockkeepers connect
  layout: cli.File,     // a JSON file of the chambers' dimensions
}

// The exit code is 2 for a bad option, and 1 for any other failure.
fn main() {
  options = cli.read<Options>("staircase")
  staircase = Layout.new(settings.json_file<Survey>(options.layout.path()))
  address = options.listen
  has_listened = listener.serve(
    address.host,
    address.port,
    talk.options,
    port => Console.line("listening on {address.line_with_port(port)}"),
    connection => talk.handle_connection(edit connection, staircase),
    talk.send_goodbye,
  )
  if not has_listened { tasks.quit(1) }
}
