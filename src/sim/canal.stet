// The simulated water, gates, paddles and boats. It does whatever it's told, however dangerous, and
// notes the first mishap. It shares no rule with the server, so that it can be the judge of it.
import /share/layout { Layout, Level }
import /share/wire { Boat, Boats, Cutoffs, End, Gate, Name, Order, Reading }

const swing_time = 20s
const crossing_time = 40s

// The room that two boats need between them, in millimeters.
const side_gap = 100
const end_gap = 500

// A paddle is an orifice with a hundredth of the area of the smaller chamber beside it.
const paddle_share = 0.01
const discharge_coefficient = 0.6
const gravity = 9_810.0  // in millimeters per second squared

pub type Mishap =
  | gate_forced(gate: Int)  // opened against a head of water
  | gate_and_paddle_open(chamber: Int)
  | flooded(chamber: Int)
  | grounded(chamber: Int)
  | boat_hit_gate(gate: Int)
  | no_such_boat(gate: Int)
  | collision(chamber: Int)  // a third boat, or two that don't fit
  | opposed_boats

type Swing = still | opening | closing
data Crossing { boat: Boat, time_left: Duration }

// A gate and its paddle. The gate is shut when `swung` is 0s, and the paddle when it has no
// cutoffs.
data Works {
  swung: Duration = 0s,
  swing: Swing = :still,
  cutoffs: Cutoffs? = none,
  crossing: Crossing? = none,
}

fn Works.gate(self) -> Gate {
  if @crossing is not none { return :crossing }
  if @swing is not :still { return :swinging }
  if @swung == 0s { :shut } else if @swung == swing_time { :open } else { :ajar }
}

fn Works.end(self, beyond: F64) -> End {
  End { gate: @gate(), paddle: if @cutoffs is none { :shut } else { :open }, beyond: gauge(beyond) }
}

fn gauge(level: F64) -> Level {
  level.round().to_int() else panic("a level stays between the two pounds")
}

pub type Canal {
  staircase: Layout,
  levels: List<F64>,
  works: List<Works>,
  absent: Set<Name> = Set(),
  pub readonly boats: List<Boats>,
  pub readonly mishap: Mishap? = none,
}

// Everything starts shut, with each chamber at its low level.
pub fn Canal.new(staircase: Layout) -> Canal {
  Canal {
    staircase,
    levels: staircase.chambers.map(chamber => F64(chamber.low)),
    works: List.filled(staircase.size() + 1, Works {}),
    boats: List.filled(staircase.size(), []),
  }
}

// Here and below, the pounds count as chambers -1 and `size`. They're too large for their levels to
// change.
fn Canal.is_pound(self, chamber: Int) -> Bool { chamber < 0 or chamber == @staircase.size() }

fn Canal.level(self, chamber: Int) -> F64 {
  if chamber < 0 { return 0.0 }
  if @is_pound(chamber) { F64(@staircase.chambers[chamber - 1].high) } else { @levels[chamber] }
}

fn Canal.head(self, gate: Int) -> F64 { @level(gate) - @level(gate - 1) }

fn Canal.rise_per_volume(self, chamber: Int) -> F64 {
  if @is_pound(chamber) { 0.0 } else { 1.0 / F64(@staircase.chambers[chamber].area()) }
}

fn Canal.set_level(edit self, chamber: Int, level: F64) {
  if not @is_pound(chamber) { @levels[chamber] = level }
}

// What a chamber's sensors show.
pub fn Canal.sense(self, chamber: Int) -> Reading {
  Reading {
    level: gauge(@levels[chamber]),
    below: @works[chamber].end(@level(chamber - 1)),
    above: @works[chamber + 1].end(@level(chamber + 1)),
    boats: @boats[chamber],
  }
}

pub fn Canal.carry_out(edit self, order: Order) {
  gate = order.gate
  match order.action {
    :open_gate => {
      if @head(gate).abs() > 1.0 { @note(:gate_forced(gate)) }
      @works[gate].swing = :opening
    }
    :shut_gate => {
      if @works[gate].crossing is not none { @note(:boat_hit_gate(gate)) }
      @works[gate].swing = :closing
    }
    :open_paddle(cutoffs) => @works[gate].cutoffs = cutoffs
    :wave(boat) => @start_crossing(gate, boat)
  }

  @inspect()
}

// The chambers that a boat leaves and enters as it crosses a gate.
fn route(gate: Int, boat: Boat) -> (Int, Int) {
  if boat.heading is :up { (gate - 1, gate) } else { (gate, gate - 1) }
}

// An absent boat ignores being waved in. One that's already inside still goes on.
pub fn Canal.set_absent(edit self, name: Name, is_absent: Bool) {
  if is_absent { @absent.add(name) } else { @absent.swap_remove(name) }
}

fn Canal.start_crossing(edit self, gate: Int, boat: Boat) {
  (source, _) = route(gate, boat)
  if @is_pound(source) and @absent.has(boat.name) { return }
  if @works[gate].gate() is not :open { @note(:boat_hit_gate(gate)) }
  if not @is_pound(source) and not @boats[source].has(boat) { @note(:no_such_boat(gate)) }
  @works[gate].crossing = Crossing { boat, time_left: crossing_time }
}

// Drops the paddles and stills the gates that a chamber's controller works. A boat that's under way
// finishes its move.
pub fn Canal.stop(edit self, chamber: Int) {
  claim @is_stopped(chamber)

  for gate in chamber..=chamber + 1 {
    if @staircase.operator(gate) != chamber { continue }
    @works[gate].cutoffs = none
    @works[gate].swing = :still
  }
}

pub spec fn Canal.is_stopped(self, chamber: Int) -> Bool {
  every gate, works in @works {
    if 0 <= gate <= @staircase.chambers.size
        and min(gate, @staircase.chambers.size - 1) == chamber {
      works.cutoffs is none and works.swing is :still
    }
  }
}

pub fn Canal.advance(edit self, time: Duration) {
  for gate in 0..@works.size {
    @swing(gate, time)
    @flow(gate, time)
    @cross(gate, time)
  }

  @inspect()
}

fn Canal.swing(edit self, gate: Int, time: Duration) {
  edit works = @works[gate]
  match works.swing {
    :still => return
    :opening => works.swung = min(works.swung + time, swing_time)
    :closing => works.swung = max(works.swung - time, 0s)
  }

  end = if works.swing is :opening { swing_time } else { 0s }
  if works.swung == end { works.swing = :still }
}

// By Torricelli's law the square root of the head falls at a steady rate, so a step of any length
// is exact.
fn Canal.flow(edit self, gate: Int, time: Duration) {
  cutoffs = @works[gate].cutoffs else return
  (lower, upper) = (@level(gate - 1), @level(gate))
  (rise, fall) = (@rise_per_volume(gate - 1), @rise_per_volume(gate))

  // The volume that may pass before the paddle drops.
  to_level = (upper - lower) / (rise + fall)
  var allowed = to_level
  if rise > 0.0 {
    allowed = min(allowed, (F64(cutoffs.ceiling) - lower) / rise)
  }

  if fall > 0.0 { allowed = min(allowed, (upper - F64(cutoffs.floor)) / fall) }
  if allowed <= 0.0 {
    @works[gate].cutoffs = none
    return
  }

  opening = discharge_coefficient * paddle_share / max(rise, fall)
  rate = opening * (gravity / 2.0).sqrt() * (rise + fall)
  root_left = max((upper - lower).sqrt() - rate * time.float_seconds(), 0.0)
  volume = min(to_level - root_left * root_left / (rise + fall), allowed)
  if volume == allowed { @works[gate].cutoffs = none }

  new_lower = if fall == 0.0 and volume == to_level { upper } else { lower + volume * rise }
  @set_level(gate - 1, new_lower)
  @set_level(gate, if volume == to_level { new_lower } else { upper - volume * fall })
}

fn Canal.cross(edit self, gate: Int, time: Duration) {
  Crossing { boat, time_left } = @works[gate].crossing.take() else return
  if time_left > time {
    @works[gate].crossing = Crossing { boat, time_left: time_left - time }
    return
  }

  (source, target) = route(gate, boat)
  if not @is_pound(source) { @boats[source].retain(other => other != boat) }
  if @is_pound(target) { return }
  if @has_room(target, boat) { @boats[target].push(boat) } else { @note(:collision(target)) }
}

fn Canal.has_room(self, chamber: Int, boat: Boat) -> Bool {
  shape = @staircase.chambers[chamber]
  match @boats[chamber] {
    [] => true
    [other] if other != boat => shape.width - other.beam - boat.beam >= side_gap
      or shape.length - other.length - boat.length >= end_gap
    else => false
  }
}

fn Canal.inspect(edit self) {
  for chamber in 0..@levels.size {
    if @mishap_in(chamber) is some(mishap) { @note(mishap) }
  }

  afloat = @boats.flat_map(boats => boats.map(boat => boat.heading))
    + @works.filter_map(works => works.crossing?.boat.heading)
  if afloat.has(:up) and afloat.has(:down) { @note(:opposed_boats) }
}

fn Canal.mishap_in(self, chamber: Int) -> Mishap? {
  shape = @staircase.chambers[chamber]
  ends = @works[chamber..chamber + 2]
  if ends.any(end => end.cutoffs is not none) and ends.any(end => end.gate() is not :shut) {
    return :gate_and_paddle_open(chamber)
  }

  if @levels[chamber] >= F64(shape.wall) { return :flooded(chamber) }
  if @boats[chamber].any(boat => @levels[chamber] <= F64(shape.bed + boat.draft)) {
    return :grounded(chamber)
  }

  none
}

fn Canal.note(edit self, mishap: Mishap) {
  if @mishap is none { @mishap = mishap }
}
