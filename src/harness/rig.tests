// The real Control and the simulated controllers and water, joined by a network that a test can
// delay, hold up or cut. Every tick checks that the water has seen no mishap, that no wave is
// repeated within 5 seconds, and that nobody is waved in while a strike is pending.
import json
import /share/layout { Hull, Layout, Survey }
import /share/samples { even_layout }
import /share/wire { Action, Boat, Command, Gate, Heading, Name, Order, Report }
import ../control { Control, tick_interval }
import ../events { Event }
import ../sim/canal { Canal }
import ../sim/controller { Controller }
import ../status
import ./draws { Fault, Stall }

// Each message has the time at which it's due to arrive.
data Line {
  controller: Controller,
  to_controller: List<(MonotonicTime, Command)> = [],
  to_server: List<(MonotonicTime, Report)> = [],
  stall: Stall = :nothing,
  is_abandoned: Bool = false,  // The server has hung up, and the controller doesn't know yet.
}

pub data Rig {
  control: Control,
  canal: Canal,
  lines: List<Line?>,
  round_trips: List<Duration>,
  gauge_errors: Map<Int, Int> = Map(),  // how far too high a chamber reads its own level
  now: MonotonicTime,
  speed: Int = 50,  // how much faster the water runs than the network
  start_delay: Duration? = none,  // for boats that take time to act on a wave
  starts: Map<Name, (MonotonicTime, Order)> = Map(),  // the waves that boats have yet to act on
  events: List<Text> = [],
  waved_at: Map<(Name, Int), MonotonicTime> = Map(),  // by boat and gate
  outside: Map<Name, Text> = Map(),  // the status line that's due to each boat that isn't in yet
}

// A running staircase with every controller connected.
pub fn Rig.new(staircase: Layout) -> Rig {
  var rig = Rig {
    control: Control(staircase),
    canal: Canal(staircase),
    lines: List.filled(staircase.size(), none),
    round_trips: List.filled(staircase.size(), 0s),
    now: Clock.monotonic(),
  }

  rig.repair()
  rig
}

const sample_file: [u8] = embed "../../staircase.json"

// The staircase of staircase.json, where a boat takes 1.5 seconds to cross a gate.
pub fn Rig.sample() -> Rig {
  Rig { ..Rig(Layout.new(json.decode<Survey>(sample_file))), speed: 27 }
}

pub const narrowboat = Hull { length: 17_000, beam: 2_100, draft: 800 }

// Asks for the largest boat that fits.
pub fn Rig.request(edit self, name: Str, heading: Heading) {
  hull: Hull = @control.staircase().largest_hull()
  @control.request(name, heading, hull)
}

pub fn Rig.connect(edit self, chamber: Int) {
  if @lines[chamber]?.is_abandoned == true { @cut(chamber) }
  if @control.connect(chamber) { @lines[chamber] = Line { controller: Controller(chamber) } }
}

// The server hangs up, but what it has sent may still arrive.
pub fn Rig.abandon(edit self, chamber: Int) {
  edit line = @lines[chamber] else return
  if line.is_abandoned { return }
  line.is_abandoned = true
  @control.disconnect(chamber, @now)
}

// Both ends hang up, and what was on its way is lost.
pub fn Rig.cut(edit self, chamber: Int) {
  @abandon(chamber)
  @lines[chamber] = none
  @canal.stop(chamber)
}

pub fn Rig.stall(edit self, chamber: Int, stall: Stall) {
  if edit @lines[chamber] is some(line) { line.stall = stall }
}

pub fn Rig.suffer(edit self, fault: Fault) {
  match fault {
    :cut(pick) => @cut(pick % @lines.size)
    :abandon(pick) => @abandon(pick % @lines.size)
    :stall(pick, stall) => @stall(pick % @lines.size, stall)
    :halt => @control.halt(@now)
  }
}

// Strikes the boat that's entering, if there is one, and returns its name.
pub fn Rig.strike_entering(edit self) -> ignorable Name? {
  name: Name = try @control.entering()?.boat.name
  @control.strike(name)
  name
}

pub fn Rig.set_round_trips(edit self, time: Duration) {
  @round_trips = List.filled(@lines.size, time)
}

// Loses the stops that are on their way, so that they can't hide what came before them.
pub fn Rig.drop_stops(edit self, chamber: Int) {
  if edit @lines[chamber] is some(line) {
    line.to_controller.retain(((_, command)) => command is not :stop)
  }
}

pub fn Rig.drop_orders(edit self, chamber: Int) {
  if edit @lines[chamber] is some(line) {
    line.to_controller.retain(((_, command)) => command is not :order(_, _))
  }
}

// If the entrance is open, the entering boat comes in without a new wave, just as that chamber's
// controller is lost. So the server gets no sign of it.
pub fn Rig.come_late(edit self) {
  boat = @control.entering()?.boat else return
  gate = boat.heading.entrance(@control.staircase())
  chamber = boat.heading.first_chamber(@control.staircase())
  @cut(chamber)
  reading = @canal.sense(chamber)
  if reading.gate_behind(boat.heading) is not :open or reading.shows(boat.name) { return }
  @canal.set_absent(boat.name, false)
  @canal.carry_out(Order { gate, action: :wave(boat) })
}

// Puts boats in chamber 0 before the server has had a reading.
pub fn Rig.put_inside(edit self, boats: [Boat]) {
  var actions: List<Action> = [:open_gate]
  for boat in boats { actions.push(:wave(boat)) }
  for action in actions {
    @canal.carry_out(Order { gate: 0, action })
    @canal.advance(1h)
  }
}

pub fn Rig.restart_server(edit self) {
  for chamber in 0..@lines.size { @abandon(chamber) }
  @deliver()
  @control = Control(@control.staircase())
  @waved_at.clear()
  @outside.clear()
}

pub fn Rig.repair(edit self) {
  for chamber in 0..@lines.size {
    @connect(chamber)
    @stall(chamber, :nothing)
  }

  if @control.interlock.is_halted { @control.resume() }
}

// Puts the server's outputs on the lines that it has open.
pub fn Rig.deliver(edit self) {
  for output in @control.take_outputs() {
    match output {
      :event(event) => @hear(event)
      :command(sent) => if edit @lines[sent.chamber] is some(line) and not line.is_abandoned {
        line.to_controller.push((@now + @round_trips[sent.chamber] / 2, sent.command))
      }
    }
  }
}

fn Rig.hear(edit self, event: Event) {
  @events.push(event.line())
  match event {
    :queued(boat, _) => {
      @waved_at.retain((key, _) => key.0 != boat.name)  // It's a new passage.
      @outside[boat.name] = "waiting {boat.name} {boat.heading.name}"
    }
    :proceed(name, _) => if @outside.has(name) {
      expect not @outside.any((_, line) => line.ends_with(" struck"))
      @outside[name] = @outside[name].replace("waiting ", "entering ")
    }
    :striking(name) => @outside[name] = "{@outside[name].trim_suffix(" struck")} struck"
    :arrived(name, _) | :canceled(name) => @outside.retain((other, _) => other != name)
    :ordered(order) => if order.action is :wave(boat) {
      if @waved_at.get((boat.name, order.gate)) is some(last) { expect @now - last >= 5s }
      @waved_at[(boat.name, order.gate)] = @now
    }
    else => {}
  }
}

pub fn Rig.status(self) -> Text { status.describe(@control, @now) }

// After the chambers, the status has every boat that the events have left outside, and no other.
pub fn Rig.expect_full_status(edit self) {
  @deliver()
  text = @status()
  due = @outside.values().sorted_by(line => line.starts_with("waiting"))
  expect text.lines()[1 + @lines.size..].join("\n") == (due + ["end"]).join("\n")
}

pub fn Rig.tick(edit self) {
  @tick_server()
  @tick_canal()
}

pub fn Rig.tick_server(edit self) {
  @now += tick_interval
  @control.tick(@now)
  @deliver()
}

// Does all that's due before the server's next tick.
pub fn Rig.tick_canal(edit self) {
  for name, (due, wave) in copy @starts {
    if due >= @now + tick_interval { continue }
    @starts.swap_remove(name)
    @canal.carry_out(wave)
  }

  for chamber in 0..@lines.size {
    var line = @lines[chamber].take() else continue
    while line.stall is not :commands
        and next_due(edit line.to_controller, @now) is some((at, command)) {
      var report = @obey(edit line.controller, command, at) else continue
      report.reading.level += @gauge_errors.get(chamber) else 0
      line.to_server.push((at + @round_trips[chamber] / 2, report))
    }

    if line.stall is not :reports and not line.is_abandoned {
      while next_due(edit line.to_server, @now) is some((at, report)) {
        expect @control.record(chamber, report, at)
      }
    }

    @lines[chamber] = line
  }

  @deliver()
  @canal.advance(tick_interval * @speed)
  expect @canal.mishap is none
}

// Takes the first message, if it arrives in the tick that begins now.
fn next_due<T>(edit messages: List<(MonotonicTime, T)>, now: MonotonicTime) -> (MonotonicTime, T)? {
  if (try messages.first()).0 >= now + tick_interval { return none }
  (due, message) = messages.remove(0)
  (max(due, now), message)
}

// The simulator's boats start at once. So a wave for one that takes its time is tried on a copy of
// the canal, and is kept for later if it would have set the boat moving.
fn Rig.obey(
  edit self,
  edit controller: Controller,
  command: Command,
  at: MonotonicTime,
) -> Report? {
  if @start_delay is some(delay) and command is :order(_, order) and order.action is :wave(boat) {
    var trial = copy @canal
    _ = controller.obey(edit trial, command, at)
    if @gate(order.gate) is not :crossing and gate_of(trial, order.gate) is :crossing {
      _ = @starts.get_or_insert(boat.name, (at + delay, order))
    }

    return none
  }

  controller.obey(edit @canal, command, at)
}

fn gate_of(canal: Canal, gate: Int) -> Gate {
  if gate == 0 { canal.sense(0).below.gate } else { canal.sense(gate - 1).above.gate }
}

pub fn Rig.gate(self, gate: Int) -> Gate { gate_of(@canal, gate) }

pub fn Rig.run_for(edit self, time: Duration) {
  for _ in 0..time / tick_interval { @tick() }
}

pub fn Rig.run_until(edit self, is_reached: fn(Rig) -> Bool) {
  deadline = @now + 1h
  while not is_reached(self) {
    expect @now < deadline
    @tick()
  }
}

pub fn Rig.run_until_event(edit self, line: Str) {
  since = @events.size
  @run_until(rig => rig.events[since..].any(event => event.starts_with(line)))
}

pub fn Rig.is_empty(self) -> Bool {
  @control.turns.waiting.is_empty()
    and @control.passages.is_empty()
    and @canal.boats.all(inside => inside.is_empty())
}

pub fn Rig.run_until_empty(edit self) { @run_until(rig => rig.is_empty()) }

pub fn Rig.events_of(self, kind: Str) -> List<Text> {
  @events.filter_map(event => event.strip_prefix("{kind} ").map(rest => Text(rest)))
}

// Runs until water is passing from chamber 1 to chamber 0, where Kate is.
pub fn mid_transfer() -> Rig {
  var rig = Rig(even_layout(3))
  rig.request("Kate", :up)
  rig.run_until(now => now.canal.sense(0).level > 1_000)
  expect rig.canal.sense(0).above.paddle is :open
  rig
}

// Runs the sample staircase until Ash, who is going up, has been waved through this gate.
pub fn ash_waved(gate: Int, round_trip: Duration, start_delay: Duration) -> Rig {
  var rig = Rig { ..Rig.sample(), start_delay }
  rig.set_round_trips(round_trip)
  rig.control.request("Ash", :up, narrowboat)
  rig.run_until_event("proceed Ash gate {gate}")
  rig
}
