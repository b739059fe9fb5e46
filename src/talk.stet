// Handles one connection. Its first lines say who is calling, and it then keeps that role.
import net
import shared_state
import tasks
import server/auth_throttle
import server/config
import server/listener
import /share/layout { Hull, Layout, max_chambers }
import /share/wire { Heading, Name, max_line_size }
import ./sessions { Instruction, SessionId, Shared }

// An idle client with no role can be evicted, so that it can't keep a controller from coming back.
pub const options: listener.Options = listener.Options {
  shutdown_timeout: 4s,
  files_per_connection: 0,
  evict_when_full: :any_idle,
  limits: tasks.Limits { cpu: :per_slice(10s), memory: 8 << 20 },
}

// The listener can't evict a client while it's waiting to write to it.
const stranger_write_timeout = 5s

// An error closes the connection. A bad line gets one if the client may speak some other protocol,
// or the line is too long. Otherwise it's only refused, so that a slip can't cost a lockkeeper a
// halt, or a boater its place.
const bad_line_error = "error bad-line\n"
const bad_line_refusal = "refused bad-line\n"
const full_error = "error full\n"

pub const max_token_size = max_line_size - "controller {max_chambers - 1} ".size

// No token gives both roles, or a controller could end a lockkeeper's halt.
pub data Access { keepers: config.Tokens, controllers: config.Tokens }
  where not keepers.overlaps(controllers)

type Opening =
  | limits
  | request(name: Name, heading: Heading, hull: Hull, is_alone: Bool)
  | follow(Name)
  | keeper(token: Text)
  | controller(chamber: Int, token: Text)

fn parse_size(word: Str) -> Int? {
  if word.to_int() is some(size) and size > 0 { size } else { none }
}

fn parse_opening(line: [u8]) -> Opening? {
  words = (try line.utf8()).words().list()
  match words {
    ["limits"] => :limits
    ["request", name, heading, length, beam, draft, ..] => {
      is_alone = match words[6..] {
        [] => false
        ["alone"] => true
        else => return none
      }

      hull = Hull {
        length: try parse_size(length),
        beam: try parse_size(beam),
        draft: try parse_size(draft),
      }

      :request(try Name.of(name), try Heading.from_name(heading), hull, is_alone)
    }
    ["follow", name] => :follow(try Name.of(name))
    ["keeper", token] => :keeper(token)
    ["controller", chamber, token] => :controller(try chamber.to_int(), token)
    else => none
  }
}

fn parse_instruction(line: [u8]) -> Instruction? {
  match (try line.utf8()).words().list() {
    ["status"] => :status
    ["halt"] => :halt
    ["resume"] => :resume
    ["strike", name] => :strike(try Name.of(name))
    ["promote", name] => :promote(try Name.of(name))
    else => none
  }
}

fn limits_line(staircase: Layout) -> Text {
  hull = staircase.largest_hull()
  "limits {hull.length} {hull.beam} {hull.draft}\n"
}

pub fn handle_connection(edit connection: listener.Connection, staircase: Layout, access: Access) {
  // A connection only acts in a role once it has given that role's token.
  claim before sessions.State.open_keeper(_, _) {
    any signs_in(_, _, tokens) returned is_valid { is_valid and identical(tokens, access.keepers) }
  }

  claim before sessions.State.instruct(_, _, _, _, _) {
    any signs_in(_, _, tokens) returned is_valid { is_valid and identical(tokens, access.keepers) }
  }

  claim before sessions.State.open_controller(_, _) {
    any signs_in(_, _, tokens) returned is_valid {
      is_valid and identical(tokens, access.controllers)
    }
  }

  claim before sessions.State.record(_, _, _, _, _) {
    any signs_in(_, _, tokens) returned is_valid {
      is_valid and identical(tokens, access.controllers)
    }
  }

  _caller = count_caller()
  connection.write_timeout = stranger_write_timeout
  var has_spoken = false
  loop {
    // The listener only evicts clients that are idle. So one that keeps talking without a role is
    // sent away here, if a lockkeeper or a controller may need its connection.
    if has_spoken and shared_state.read(Shared, state => state.is_crowded()) {
      connection.send(full_error)
      connection.flush()
      fail listener.EndReason.closed  // After a return, it could hold on for 8 seconds by talking.
    }

    connection.mark_idle()
    line = connection.read_line(max_line_size)
    has_spoken = true
    match parse_opening(line) else return connection.send(bad_line_error) {
      :limits => connection.send(limits_line(staircase))
      :request(name, heading, hull, is_alone) => {
        id = sessions.change(
          (state, _, _) => state.open_boater(name, heading, hull, is_alone)
        ) catch refusal {
          connection.send(refusal.line())
          continue
        }

        return serve_boater(edit connection, SessionHandle { id }, staircase)
      }
      :follow(name) => {
        id = sessions.change((state, _, _) => state.open_follower(name)) catch refusal {
          connection.send(refusal.line())
          continue
        }

        return serve_boater(edit connection, SessionHandle { id }, staircase)
      }
      :keeper(token) => {
        if signs_in(edit connection, token, access.keepers) { serve_keeper(edit connection) }
        return
      }
      :controller(chamber, token) => {
        if not signs_in(edit connection, token, access.controllers) { return }
        if not 0 <= chamber < staircase.size() { return connection.send("error no-such-chamber\n") }
        return serve_controller(edit connection, chamber)
      }
    }
  }
}

// Every connection holds one of these, which counts it until it ends.
unique type Caller {} cleanup forget_caller()

fn count_caller() -> Caller {
  shared_state.change(Shared, (state, _) => state.count_connection())
  Caller {}
}

fn forget_caller() {
  shared_state.change(Shared, (state, _) => state.forget_connection())
}

// Tells the client if its token is refused.
fn signs_in(edit connection: listener.Connection, token: Str, tokens: config.Tokens) -> Bool {
  claim if succeeds {
    result == any auth_throttle.verify_token_text(_, given, known) returned outcome {
      outcome is :valid(_) and given == token and identical(known, tokens)
    }
  }

  match auth_throttle.verify_token_text(connection.socket, token, tokens) {
    :valid(_) => return true
    :invalid => connection.send("error bad-token\n")
    :try_later => connection.send("error try-later\n")
  }

  false
}

fn serve_boater(
  edit connection: listener.Connection,
  take session: SessionHandle,
  staircase: Layout,
) {
  converse(edit connection, session, line => {
    match line.trim().utf8() {
      some("cancel") => sessions.change((state, tx, _) => state.cancel(edit tx, session.id))
      some("limits") => session.reply(limits_line(staircase))
      else => session.reply(bad_line_refusal)
    }
  })
}

fn serve_keeper(edit connection: listener.Connection) {
  session = SessionHandle { id: sessions.change((state, _, now) => state.open_keeper(now)) }
  converse(edit connection, session, line => {
    if parse_instruction(line) is some(instruction) {
      sessions.change((state, tx, now) => state.instruct(edit tx, session.id, instruction, now))
    } else {
      session.reply(bad_line_refusal)
    }
  })
}

fn serve_controller(edit connection: listener.Connection, chamber: Int) {
  id = sessions.change((state, _, _) => state.open_controller(chamber))
    else return connection.send("error chamber-taken\n")
  session = SessionHandle { id }
  converse(edit connection, session, line => {
    report = wire.parse_report(line) else fail BadLine {}
    sessions.change((state, tx, now) => state.record(edit tx, session.id, report, now))
  })
}

// A connection's hold on its session in the shared state. However the connection ends, even in a
// panic, this is dropped, and that closes the session.
unique type SessionHandle { id: SessionId } cleanup close(id)

fn close(id: SessionId) { sessions.change((state, _, now) => state.close(id, now)) }

fn SessionHandle.reply(self, text: Str) {
  sessions.change((state, tx, _) => state.tell(edit tx, @id, text))
}

// A line that ends the conversation, with `bad_line_error`.
type BadLine {}

// Passes each of the client's lines to `obey`, until one is a BadLine or the session is over.
// Another task does the writing, so that a client that has stopped reading is still heard.
fn converse(
  edit connection: listener.Connection,
  session: SessionHandle,
  obey: fn([u8]) fails BadLine,
) {
  connection.idle_timeout = forever  // A client may only listen. TCP keepalive drops a dead one.
  connection.evict_when_full = :never
  connection.flush()
  (socket, id) = (connection.socket, session.id)
  tasks.cancel_when(
    () => {
      var farewell: Str = ""
      hear(edit connection, obey) catch _ { farewell = bad_line_error }
      sessions.change((state, tx, now) => state.finish(edit tx, id, farewell, now))
      _ = tasks.sleep(forever)  // That ends when the last of the output has been sent.
    },
    () => send_output(socket, id),
  )
}

// Returns when the client has no more lines.
fn hear(edit connection: listener.Connection, obey: fn([u8]) fails BadLine) {
  loop {
    connection.mark_idle()
    line = connection.read_line(max_line_size) catch reason {
      if reason is :too_long { fail BadLine {} }
      return
    }

    obey(line)

    // The reply gets a chance to go out, or a burst of lines could overflow the outbox.
    _ = tasks.sleep(0s)
  }
}

// Returns after the session's last output, or when the client has read nothing for too long.
fn send_output(socket: net.ConnId, id: SessionId) {
  key = sessions.output_key(id)
  while key.wait_until(test: () => shared_state.read(Shared, state => state.has_output(id))) {
    outbox = shared_state.change(Shared, (state, _) => state.take_outbox(id))
    outcome = tasks.idle_write_timeout(options.write_timeout, () => Net.write(socket, outbox.text))

    // A client that has hung up may have left lines, such as a halt, that are still to be heard.
    if outcome is not :sent | :closed or outbox.is_last { return }
  }
}

// The listener calls this whenever a connection ends, unless handle_connection returned normally.
pub fn send_goodbye(socket: net.Conn, reason: listener.EndReason) {
  match reason {
    :full => _ = Net.write(socket, full_error)
    :too_long => _ = Net.write(socket, bad_line_error)
    :draining | :idle | :stopped(_) | :closed | :aborted => {}
  }
}
