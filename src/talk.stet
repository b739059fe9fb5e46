// Handles one connection: it reads each line, parses it, and sends the reply.
import net
import tasks
import server/listener
import /share/layout { Layout }

const max_line_size = 512

pub const options: listener.Options = listener.Options {
  shutdown_timeout: 4s,
  files_per_connection: 0,
  limits: tasks.Limits { cpu: :per_slice(10s), memory: 8 << 20 },
}

pub fn handle_connection(edit connection: listener.Connection, staircase: Layout) {
  loop {
    connection.mark_idle()
    line = connection.read_line(max_line_size)

    // A bad line closes the connection, since the client may be speaking some other protocol.
    if line != "limits".bytes { return connection.send("error bad-line\n") }
    hull = staircase.largest_hull()
    connection.send("limits {hull.length} {hull.beam} {hull.draft}\n")
  }
}

// The listener calls this whenever a connection ends, unless handle_connection returned normally.
pub fn send_goodbye(socket: net.Conn, reason: listener.EndReason) {
  match reason {
    :full => _ = Net.write(socket, "error full\n")
    :too_long => _ = Net.write(socket, "error bad-line\n")
    :draining | :idle | :stopped(_) | :closed | :aborted => {}
  }
}
