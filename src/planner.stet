// Works out what each boat needs next. It keeps no plan and goes only by the readings, so after any
// interruption it carries on from the actual state. It only proposes, and the interlock decides.
//
// Each chamber is kept between its low and high levels, give or take `level_slack`, where any boat
// that was accepted floats. So water may be passed through a chamber with a boat in it.
import /share/layout { Layout, level_slack }
import /share/wire { Boat, Cutoffs, Gate, Order, Reading }

// Levels within this of the mark are good enough. It's under `level_slack`, so that two chambers
// that are this close to balanced come level before either cutoff is reached.
const tolerance = 10

type Scene { staircase: Layout, readings: List<Reading> }

// A boat, and the gate in front of it.
pub data Approach { boat: Boat, gate: Int }

spec fn is_way_in(gate: Int, boat: Boat, top: Int) -> Bool {
  gate == if boat.heading is :up { 0 } else { top }
}

spec fn admits_only(arrival: Boat?, order: Order, top: Int) -> Bool {
  if order.action is :wave(boat) and is_way_in(order.gate, boat, top) { boat == arrival }
}

// Returns the orders that would help now, most urgent first. `arrival` is a boat that's to be let
// in from its pound, and each of `partners` is to join the boat beyond its gate.
pub fn propose(
  staircase: Layout,
  readings: [Reading],
  arrival: Boat?,
  partners: [Approach] = [],
) -> List<Order> {
  // Apart from partners, no boat but `arrival` is waved in, and none into an occupied chamber.
  claim every order in result {
    if order.action is :wave(boat) and not partners.has(Approach { boat, gate: order.gate }) {
      admits_only(arrival, order, readings.size) and boat_ahead(readings, order.gate, boat) is none
    }
  }

  scene = Scene { staircase, readings: copy readings }
  var orders = List<Order>(), reserved = Set<Int>()

  // A gate is never opened for a partner, but it's kept open, whoever else needs those chambers.
  for partner in partners {
    if scene.gate(partner.gate) is :open {
      orders.push(Order { gate: partner.gate, action: :wave(partner.boat) })
    }
  }

  for approach in scene.approaches(arrival) {
    order = scene.next_order(approach) else continue

    // A boat leaves alone the chambers that one ahead of it needs, even while that one is waiting.
    // So the leader is never starved, and nobody undoes its work.
    var is_free = true
    for chamber in min(order.gate, approach.gate) - 1..=max(order.gate, approach.gate) {
      if not reserved.add(chamber) { is_free = false }
    }

    if is_free { orders.push(order) }
  }

  var closings = List<Order>()
  for gate in 0..=staircase.size() {
    is_wanted = orders.any(order => order.gate == gate and order.action is :wave(_))
    if scene.gate(gate) is :open | :ajar and not is_wanted {
      closings.push(Order { gate, action: :shut_gate })
    }
  }

  closings + orders
}

// The first boat in each chamber, starting with the leader, and then the arrival.
fn Scene.approaches(self, arrival: Boat?) -> List<Approach> {
  claim every approach in result {
    if is_way_in(approach.gate, approach.boat, @readings.size) { approach.boat == arrival }
  }

  var approaches = List<Approach>()
  for chamber, reading in @readings {
    boat = reading.boats.first() else continue
    approaches.push(Approach { boat, gate: boat.heading.gate_ahead(chamber) })
  }

  approaches.sort_by(approach => -approach.gate * approach.boat.heading.step)
  if arrival is some(boat) {
    approaches.push(Approach { boat, gate: boat.heading.entrance(@staircase) })
  }

  approaches
}

fn Scene.gate(self, gate: Int) -> Gate {
  if gate < @readings.size { @readings[gate].below.gate } else { @readings[gate - 1].above.gate }
}

// The first boat in the chamber that `boat` would enter by this gate.
pub fn boat_ahead(readings: [Reading], gate: Int, boat: Boat) -> Boat? {
  (try readings.get(boat.heading.chamber_ahead(gate))).boats.first()
}

// Returns none while another boat is in the chamber ahead.
fn Scene.next_order(self, approach: Approach) -> Order? {
  claim if result is some(order) and order.action is :wave(waved) {
    waved == approach.boat
      and order.gate == approach.gate
      and boat_ahead(@readings, order.gate, waved) is none
  }

  Approach { boat, gate } = approach
  if boat_ahead(@readings, gate, boat) is not none { return none }
  if @gate(gate) is :open { return Order { gate, action: :wave(boat) } }

  if gate == 0 {
    return meet(gate, @readings[0].level, @readings[0].below.beyond)
  }

  lower = @readings[gate - 1]
  if gate == @readings.size { return meet(gate, lower.level, lower.above.beyond) }
  @balance(gate)
}

// Brings a chamber level with a pound, which has all the water and all the room that it could need.
fn meet(gate: Int, level: Int, pound: Int) -> Order {
  if level == pound { Order { gate, action: :open_gate } } else { pour(gate, pound, pound) }
}

// Two chambers meet at their gate's mark if the upper one has as much water over the mark as the
// lower one has room under it. Otherwise the difference is fetched from above or spilled below.
fn Scene.balance(self, gate: Int) -> Order {
  (lower, upper) = (@readings[gate - 1].level, @readings[gate].level)
  (lower_area, upper_area) = (@area(gate - 1), @area(gate))
  mark = @staircase.chambers[gate].low
  if lower == upper and (upper - mark).abs() <= level_slack {
    return Order { gate, action: :open_gate }
  }

  surplus = (upper - mark) * upper_area - (mark - lower) * lower_area
  if surplus.abs() <= tolerance * (lower_area + upper_area) {
    return pour(gate, mark - level_slack, mark + level_slack)
  }

  if upper > mark + tolerance and lower < mark - tolerance { return pour(gate, mark, mark) }
  if surplus < 0 { @fetch(gate, -surplus) } else { @spill(gate - 1, surplus) }
}

// Moves `volume` one step toward `chamber`, from the nearest water above it.
fn Scene.fetch(self, chamber: Int, volume: Int) -> Order {
  var source = chamber + 1
  while source < @readings.size and @is_empty(source) { source += 1 }
  target = @staircase.chambers[source - 1]
  wanted = @readings[source - 1].level + @height_of(volume, source - 1)
  pour(source, target.high, min(wanted, target.high))
}

// Moves `volume` one step away from `chamber`, starting at the nearest room below it.
fn Scene.spill(self, chamber: Int, volume: Int) -> Order {
  var source = chamber
  while source > 0 and @is_full(source - 1) { source -= 1 }
  mark = @staircase.chambers[source].low
  wanted = @readings[source].level - @height_of(volume, source)
  pour(source, max(wanted, mark), mark)
}

fn Scene.is_empty(self, chamber: Int) -> Bool {
  @readings[chamber].level <= @staircase.chambers[chamber].low + tolerance
}

fn Scene.is_full(self, chamber: Int) -> Bool {
  @readings[chamber].level >= @staircase.chambers[chamber].high - tolerance
}

fn Scene.area(self, chamber: Int) -> Int { @staircase.chambers[chamber].area() }

// It's never less than `tolerance`, or a small volume would take many transfers to show in a large
// chamber.
fn Scene.height_of(self, volume: Int, chamber: Int) -> Int {
  max(volume.ceil_div(@area(chamber)), tolerance)
}

fn pour(gate: Int, floor: Int, ceiling: Int) -> Order {
  Order { gate, action: :open_paddle(Cutoffs { floor, ceiling }) }
}
