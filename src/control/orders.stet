// Turns the planner's proposals into orders, and lets in the boat whose turn it is.
part of control

fn Control.send_orders(edit self, now: MonotonicTime) {
  // While a boat is entering, no other is waved in, and once it's struck, nor is that one.
  claim before Interlock.issue(_, order, _) {
    if order.action is :wave(boat)
        and promises.enters(old @interlock.picture, order.gate, boat)
        and (old @passages).first_where(passage => is_entering(passage)) is some(entering) {
      boat == entering.boat and entering.stage is not :struck
    }
  }

  // A boat is only waved in beside another if neither is known to have asked to go alone.
  claim before Interlock.issue(_, order, _) {
    if order.action is :wave(boat)
        and promises.occupant(old @interlock.picture, order.gate, boat) is some(first) {
      (old self).will_share(first) and (old self).will_share(boat)
    }
  }

  readings = @interlock.picture.last_readings() else return
  (arrival, partners) = (@arrival(now), @partners(readings, now))
  for order in planner.propose(@staircase(), readings, arrival, partners) {
    if order.action is :wave(boat) and @passage_of(boat.name)?.was_just_waved(now) == true {
      continue
    }

    dispatch = @interlock.issue(order, now) else continue
    @outputs.push(:command(dispatch))
    @announce(:ordered(order))
    if order.action is :wave(boat) {
      @note_wave(boat, order.gate, planner.boat_ahead(readings, order.gate, boat), now)
    }
  }
}

fn Control.heading_inside(self) -> Heading? { @passages.first()?.boat.heading }

// The boat to make the entrance ready for. One that was waved in but never came is tried again.
// There's none while a strike is pending, so the planner shuts the entrance.
fn Control.arrival(self, now: MonotonicTime) -> Boat? {
  if @entering()?.stage == :struck { return none }
  entering: Boat? = @entering()?.boat
  next: Boat? = @turns.next(@heading_inside())
  boat = try (entering else next)
  if @interlock.may_admit(boat.heading, now) { boat } else { none }
}

// `first` is the boat that it's to join beyond the gate.
fn Control.note_wave(edit self, boat: Boat, gate: Int, first: Boat?, now: MonotonicTime) {
  is_exit = gate == boat.heading.exit(@staircase())
  if edit @passages.first_where(passage => passage.boat.name == boat.name) is some(passage) {
    passage.note_wave(is_exit, now)
  } else {
    company = @call_in(boat, first)
    @passages.push(passage.waved_in(boat, company, now))
  }

  @announce(:proceed(boat.name, gate))
}

// Takes a boat out of the queue as it's first waved in.
fn Control.call_in(edit self, boat: Boat, first: Boat?) -> Company {
  if first is some(other) {
    limits = @staircase().largest_hull()
    @turns.edit_value(queue => queue.call_partner(other, limits))
    @announce(:sharing(other.name, boat.name))
    return :partner_of(other.name)
  }

  inside = @heading_inside()
  ticket = @turns.edit_value(queue => queue.call_next(inside))
  if ticket.is_alone { :alone } else { :willing }
}
