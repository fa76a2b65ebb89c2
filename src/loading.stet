// Loads the stored data in the form that the planning code takes.
part of state

// A booking has the priority that its equipment has today.
pub fn State.to_plan(self, id: Str, saved: SavedBooking) -> Booking {
  Equipment { running, surge, priority, .. } = @equipment_of(saved)
  Booking {
    id,
    equipment: saved.equipment,
    span: saved.span,
    running,
    surge,
    priority,
    paused: saved.paused,
    found_paused_in: saved.found_paused_in,
  }
}

// Whether it's saved for that equipment and time, and has its equipment's figures.
spec fn State.has_figures_of(self, booking: Booking) -> Bool {
  @bookings.row(booking.id) is some(saved)
    and (saved.equipment, saved.span) == (booking.equipment, booking.span)
    and @equipment.row(saved.equipment) is some(it)
    and (it.running, it.surge, it.priority) == (booking.running, booking.surge, booking.priority)
}

// Whether it's just as it was saved, with its pauses too.
spec fn State.has_exactly(self, booking: Booking) -> Bool {
  @has_figures_of(booking)
    and @bookings.row(booking.id) is some(saved)
    and (saved.paused, saved.found_paused_in) == (booking.paused, booking.found_paused_in)
}

// Whether it's saved as booked, with those figures. Its pauses may have been worked out since.
pub spec fn State.has_booked(self, booking: Booking) -> Bool {
  @has_figures_of(booking) and @bookings.row(booking.id)?.status is some(:booked)
}

spec fn State.waits_for(self, id: Text, reason: Shortage) -> Bool {
  @bookings.row(id)?.status is some(:waiting(wait)) and wait.reason == reason
}

// The bookings that are under way in the half hour `now` or still to come, in the order in which
// they were made.
pub fn State.standing(self, now: Slot) -> List<Booking> {
  // The rules read this too, so they'd never notice a booking that it left out.
  claim every booking in result { @has_booked(booking) and booking.span.end > now }
  claim every booking in result { @has_exactly(booking) }
  claim every id: Text {
    if @stands(id, now) {
      any booking in result { booking.id == id }
    }
  }

  rows = @bookings.all_by(it => it.standing_until).after(now).to_list()
  prove every row in rows { @bookings.row(row.0) == row.1 }
  prove every row in rows { row.1.status is :booked and row.1.span.end > now }
  prove every id: Text {
    if @stands(id, now) {
      any row in rows { row.0 == id }
    }
  }

  var found = List<Booking>()
  for done, (id, saved) in rows {
    invariant found.size == done
    invariant every i in 0..done {
      found[i].id == rows[i].0
        and found[i].span.end > now
        and @has_booked(found[i])
        and @has_exactly(found[i])
    }

    found.push(@to_plan(id, saved))
  }

  prove every id: Text {
    if @stands(id, now) {
      any booking in found { booking.id == id }
    }
  }

  found.sorted_by(booking => booking.id[..])
}

spec fn State.stands(self, id: Text, now: Slot) -> Bool {
  @bookings.row(id) is some(saved) and saved.status is :booked and saved.span.end > now
}

// The bookings that still wait in the half hour `now`, in the council's order.
pub fn State.waiting(self, now: Slot) -> List<Waiting> {
  claim waiting_list.is_in_order(result)
  claim every it in result {
    @waits_for(it.booking.id, it.reason) and it.booking.span.start > now
  }

  claim every it in result { @has_exactly(it.booking) }
  claim every id: Text {
    if @waits(id, now) {
      any it in result { it.booking.id == id }
    }
  }

  rows = @bookings.all_by(it => it.waiting_from).after(now).to_list()
  prove every row in rows { @bookings.row(row.0) == row.1 }
  prove every row in rows { row.1.status is :waiting(_) and row.1.span.start > now }
  prove every id: Text {
    if @waits(id, now) {
      any row in rows { row.0 == id }
    }
  }

  var found = List<Waiting>()
  for done, (id, saved) in rows {
    invariant found.size == done
    invariant every i in 0..done {
      found[i].booking.id == rows[i].0
        and found[i].booking.span.start > now
        and @waits_for(found[i].booking.id, found[i].reason)
        and @has_exactly(found[i].booking)
    }

    reason = saved.status.reason() else panic("a waiting booking has a reason")
    found.push(Waiting { booking: @to_plan(id, saved), reason })
  }

  prove every id: Text {
    if @waits(id, now) {
      any it in found { it.booking.id == id }
    }
  }

  waiting_list.in_order(found)
}

spec fn State.waits(self, id: Text, now: Slot) -> Bool {
  @bookings.row(id) is some(saved) and saved.status is :waiting(_) and saved.span.start > now
}

// The bookings that stand, in the council's order, with their pauses worked out afresh.
pub fn State.planned(self) -> List<Booking> {
  claim every booking in result { @has_booked(booking) }
  claim every id: Text {
    if @stands(id, @grid.now) {
      any booking in result { booking.id == id }
    }
  }

  claim is_within_capacity(@grid.station, @grid.now, result.filter(it => it.is_essential()))

  pauses.work_out(@grid.station, @grid.now, in_order(@standing(@grid.now)))
}

// The saved grid is as of the last change. This is the grid as of a later half hour.
pub fn State.grid_at(self, now: Slot) -> Grid {
  var grid = @grid
  if now > grid.now { grid.catch_up(@standing(grid.now), now) }
  grid
}
