// The state that all connections share: the staircase's Control, and an outbox for each client.
// An outbox ends with its connection, so nothing is kept to send to a controller that comes back.
import shared_state { SharedState, Table, Tx, Visitor }
import system
import tasks
import /share/layout { Hull, Layout }
import /share/wire { Heading, Name, Report }
import ./control { Control, Refusal }
import ./events { Event }
import ./status

// A client that falls further behind than this is disconnected.
const max_outbox_size = 256 << 10

// A controller that leaves a poll unanswered for this long is disconnected, to make way for its
// return. Work around it has stopped well before, when its reading went stale.
const max_silence = 3s

// For lockkeepers, and for clients that are arriving or leaving.
const spare_connections = 32

const output_added = tasks.Notify.new()

pub type SessionId = distinct Int
pub type Role = keeper | controller(chamber: Int) | boater(Name)

// What a client has yet to be sent. If `is_last` is set, its connection ends after that.
pub data Outbox { text: Text = "", is_last: Bool = false }

// A session that's closing has no role.
data Session { role: Role?, outbox: Outbox = Outbox {} }

pub shared port Shared = SharedState<State>

pub type State {
  control: Control,
  max_connections: Int,
  connections: Int = 0,  // all that are open, whether or not they have a session
  sessions: Table<SessionId, Session> = Table(),
  controllers: Map<Int, SessionId> = Map(),
  last_id: Int = 0,
}
  // Only a lockkeeper's instruction ends a halt.
  claim every method except [instruct] {
    if old @control.interlock.is_halted { @control.interlock.is_halted }
  }

  // Nor does anything else promote a boat.
  claim every method except [instruct] { Control.promote never called }

fn State.visit_tables(edit self, edit visitor: Visitor) { @sessions.visit(edit visitor) }

pub fn new(staircase: Layout, max_connections: Int) -> SharedState<State> {
  shared_state.new(State { control: Control(staircase), max_connections }, State.visit_tables)
}

// Makes a change at the current time, and passes on whatever Control has to say about it.
pub fn change<R: Owned, E>(f: pure fn(edit State, edit Tx, MonotonicTime) -> R fails E) -> R {
  shared_state.change(Shared, (state, tx) => {
    now = Clock.monotonic()
    outcome = f(edit state, edit tx, now)
    state.deliver(edit tx)
    outcome
  })
}

pub fn output_key(id: SessionId) -> tasks.Notify { output_added.derive(Int(id)) }

pub fn State.has_output(self, id: SessionId) -> Bool { @sessions.at(id).outbox != Outbox {} }

pub fn State.take_outbox(edit self, id: SessionId) -> Outbox {
  replace(edit @sessions.at_to_edit(id).outbox, Outbox {})
}

fn State.open(edit self, role: Role, greeting: Str) -> SessionId {
  @last_id += 1
  @sessions.put(SessionId(@last_id), Session { role, outbox: Outbox { text: greeting } })
  SessionId(@last_id)
}

pub fn State.tell(edit self, edit tx: Tx, id: SessionId, text: Str) {
  edit outbox = @sessions.at_to_edit(id).outbox
  if outbox.is_last { return }
  outbox.is_last = outbox.text.size + text.size > max_outbox_size
  outbox.text.add(if outbox.is_last { "error too-far-behind\n" } else { text })
  tx.wake_all(output_key(id))
}

// Gives up what the session holds.
fn State.release(edit self, id: SessionId, now: MonotonicTime) {
  claim if (old @sessions).get(id)?.role is some(:controller(chamber)) {
    Control.disconnect(_, chamber, now) called
  }

  match @sessions.at_to_edit(id).role.take() else return {
    :keeper => {}
    :controller(chamber) => {
      @controllers.swap_remove(chamber)
      @control.disconnect(chamber, now)
    }
    :boater(name) => _ = @control.cancel(name)  // A boat inside is still guided.
  }
}

// Ends a session once it has been sent what's in its outbox, and then `farewell`.
pub fn State.finish(edit self, edit tx: Tx, id: SessionId, farewell: Str, now: MonotonicTime) {
  @release(id, now)
  @tell(edit tx, id, farewell)
  @sessions.at_to_edit(id).outbox.is_last = true
}

pub fn State.close(edit self, id: SessionId, now: MonotonicTime) {
  @release(id, now)
  @sessions.remove(id)
}

fn State.deliver(edit self, edit tx: Tx) {
  for output in @control.take_outputs() {
    match output {
      :command(sent) => {
        id = @controllers.get(sent.chamber) else continue
        @tell(edit tx, id, "{sent.command.line()}\n")
      }
      :event(event) => @publish(edit tx, event)
    }
  }
}

fn State.publish(edit self, edit tx: Tx, event: Event) {
  line = event.line()
  if event is :halted | :resumed | :online(_) | :offline(_) | :slow(_) | :lost(_) {
    tx.log_after_commit(system.unquoted_line(line))
  }

  for id in @sessions.keys_where((_, session) => session.role is some(role) and role.hears(event)) {
    @tell(edit tx, id, "{line}\n")
    edit session = @sessions.at_to_edit(id)
    if session.role is some(:boater(_)) and event is :canceled(_) | :done(_) | :lost(_) {
      session.role = none
      session.outbox.is_last = true
    }
  }
}

// Boaters hear about their own boat, and about whatever may hold it up.
fn Role.hears(self, event: Event) -> Bool {
  match self {
    :keeper => true
    :controller(_) => false
    :boater(own) => match event {
      :halted | :resumed | :online(_) | :offline(_) | :slow(_) => true
      :ordered(_) | :striking(_) => false
      :queued(boat, _) => boat.name == own
      :promoted(name) => name == own
      :sharing(first, partner) => first == own or partner == own
      :canceled(name) | :proceed(name, _) | :arrived(name, _) | :done(name) | :lost(name) =>
        name == own
    }
  }
}

pub fn State.tick(edit self, edit tx: Tx, now: MonotonicTime) {
  claim Control.tick called
  claim before Control.tick(_, at) { at == now }

  for chamber, id in copy @controllers {
    poll = @control.interlock.picture.posts[chamber].awaited else continue
    if now - poll.sent_at > max_silence { @dismiss(edit tx, id, "error silent\n", now) }
  }

  @control.tick(now)
}

// Ends a session, and drops what it hasn't been sent.
fn State.dismiss(edit self, edit tx: Tx, id: SessionId, farewell: Str, now: MonotonicTime) {
  _ = @take_outbox(id)
  @finish(edit tx, id, farewell, now)
}

// Returns none if the chamber already has a controller.
pub fn State.open_controller(edit self, chamber: Int) -> SessionId? {
  if not @control.connect(chamber) { return none }
  id = @open(:controller(chamber), "{wire.welcome(@control.staircase(), chamber)}\n")
  @controllers[chamber] = id
  id
}

pub fn State.record(edit self, edit tx: Tx, id: SessionId, report: Report, now: MonotonicTime) {
  // A report only ever counts for its sender's own chamber.
  claim before Control.record(_, reported, given, _) {
    (old @sessions).get(id)?.role == Role.controller(reported) and given == report
  }

  // A controller that has been dismissed no longer speaks for its chamber.
  some(:controller(chamber)) = @sessions.at(id).role else return
  if not @control.record(chamber, report, now) { @dismiss(edit tx, id, "error not-polled\n", now) }
}

pub fn State.open_keeper(edit self, now: MonotonicTime) -> SessionId {
  @open(:keeper, status.describe(@control, now))
}

pub type Instruction = status | halt | resume | strike(Name) | promote(Name)

pub fn State.instruct(
  edit self,
  edit tx: Tx,
  id: SessionId,
  instruction: Instruction,
  now: MonotonicTime,
) {
  claim @control.interlock.is_halted == match instruction {
    :status | :strike(_) | :promote(_) => old @control.interlock.is_halted
    :halt => true
    :resume => false
  }

  claim before Control.strike(_, name) { instruction == :strike(name) }
  claim before Control.promote(_, name) { instruction == :promote(name) }

  match instruction {
    :status => @tell(edit tx, id, status.describe(@control, now))
    :halt => @control.halt(now)
    :resume => @control.resume()
    :strike(name) => @control.strike(name) catch refusal { @tell(edit tx, id, refusal.line()) }
    :promote(name) => @control.promote(name) catch refusal { @tell(edit tx, id, refusal.line()) }
  }
}

pub fn State.count_connection(edit self) { @connections += 1 }

pub fn State.forget_connection(edit self) { @connections -= 1 }

// Whether any of the spare connections is in use.
pub fn State.is_crowded(self) -> Bool { @connections > @max_connections - spare_connections }

// Boaters never get the last of the listener's connections, or a long queue could keep out the
// lockkeeper, or the very controller that it's waiting for.
fn State.has_room_for_boater(self) -> Bool {
  max_boaters = @max_connections - @control.staircase().size() - spare_connections
  @sessions.count((_, session) => session.role is some(:boater(_))) < max_boaters
}

pub fn State.open_boater(
  edit self,
  name: Name,
  heading: Heading,
  hull: Hull,
  is_alone: Bool = false,
) -> SessionId fails Refusal {
  if not @has_room_for_boater() { fail Refusal.queue_full }
  @control.request(name, heading, hull, is_alone)
  @open(:boater(name), status.holdups(@control))
}

// Reunites a boater with a boat that's inside, after a lost connection or a restart.
pub fn State.open_follower(edit self, name: Name) -> SessionId fails Refusal {
  passage = @control.passage_of(name) else fail Refusal.not_inside
  if @sessions.any((_, session) => session.role == Role.boater(name)) { fail Refusal.name_in_use }
  if not @has_room_for_boater() { fail Refusal.queue_full }
  place = if @control.chamber_of(passage) is some(chamber) {
    "chamber {chamber}"
  } else {
    "entering"
  }

  @open(:boater(name), "{status.holdups(@control)}following {name} {place}\n")
}

pub fn State.cancel(edit self, edit tx: Tx, id: SessionId) {
  some(:boater(name)) = @sessions.at(id).role else return
  if not @control.cancel(name) { @tell(edit tx, id, Refusal.not_waiting.line()) }
}
