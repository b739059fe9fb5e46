// Which boats are to join others, and so share their chambers.
part of control

// The boat is inside or waiting, and isn't down as going alone.
spec fn Control.will_share(self, boat: Boat) -> Bool {
  (any passage in @passages {
    passage.boat.name == boat.name and passage.company is not :alone
  }) or (any ticket in @turns.waiting { ticket.boat == boat and not ticket.is_alone })
}

spec fn Control.may_join(self, partner: Approach, readings: [Reading]) -> Bool {
  way_in = if partner.boat.heading is :up { 0 } else { readings.size }
  planner.boat_ahead(readings, partner.gate, partner.boat) is some(first)
    and @will_share(first)
    and @will_share(partner.boat)
    and if partner.gate == way_in and @entering() is some(entering) {
      partner.boat == entering.boat and entering.stage is not :struck
    }
}

// Each boat that's to join another, and the gate that's between them.
fn Control.partners(self, readings: [Reading], now: MonotonicTime) -> List<Approach> {
  claim every partner in result { @may_join(partner, readings) }

  var partners = List<Approach>()
  for chamber, reading in readings {
    [first] = reading.boats else continue
    gate = first.heading.gate_behind(chamber)
    if readings.get(first.heading.chamber_behind(gate)) is some(behind) {
      boat = behind.boats.first() else continue
      if @is_pair(first, boat) { partners.push(Approach { boat, gate }) }
    } else if @partner_outside(first, now) is some(boat) {
      partners.push(Approach { boat, gate })
    }
  }

  partners
}

// The boat that's to join `first` from the pound. Once that has been waved in, `first` waits for it
// until it's struck, even if a controller is lost.
fn Control.partner_outside(self, first: Boat, now: MonotonicTime) -> Boat? {
  claim if result is some(boat) {
    boat.heading == first.heading
      and @will_share(first)
      and @will_share(boat)
      and if @entering() is some(entering) {
        boat == entering.boat and entering.stage is not :struck
      }
  }

  if @entering() is some(passage) {
    return if passage.stage is not :struck and @is_pair(first, passage.boat) {
      passage.boat
    } else {
      none
    }
  }

  if not @takes_partner(first) or not @interlock.may_admit(first.heading, now) { return none }
  @turns.partner(first, @staircase().largest_hull())
}

// A partner is only by itself at an open entrance if it has been parted from its own first boat.
fn Control.takes_partner(self, boat: Boat) -> Bool {
  @passage_of(boat.name)?.company is some(:willing | :partner_of(_))
}

// Any two that were taken over count, since only a pair can have an open gate between them.
fn Control.is_pair(self, first: Boat, second: Boat) -> Bool {
  claim if result {
    first.heading == second.heading and @will_share(first) and @will_share(second)
  }

  belongs = match @passage_of(second.name)?.company else return false {
    :alone | :willing => false
    :partner_of(name) => name == first.name and @takes_partner(first)
    :taken_over => first.name != second.name and @passage_of(first.name)?.company == :taken_over
  }

  belongs and may_share(first, second, @staircase().largest_hull())
}
