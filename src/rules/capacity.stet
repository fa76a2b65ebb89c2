// The rules about the generators' capacity, and the pauses that keep demand within it.
part of state

fn demand_fits(change: Change) -> Bool {
  grid = change.after.grid
  capacity.fits(grid.station, grid.now, change.standing)
}

fn pauses_are_up_to_date(change: Change) -> Bool {
  (grid, ordered) = (change.after.grid, in_order(change.standing))
  pauses.work_out(grid.station, grid.now, ordered).map(it => it.paused)
    == ordered.map(it => it.paused)
}

fn past_pauses_stay(before: State, after: State, tx: Tx) -> Bool {
  now = slot_at(tx.now)
  all_edited(before, after, (id, was, saved) => {
    after.to_plan(id, was).past_pauses(now) == after.to_plan(id, saved).past_pauses(now)
  })
}

fn stopped_load_needs_its_surge(before: State, after: State) -> Bool {
  all_edited(before, after, (id, was, saved) => {
    saved.status is not :booked
      or not has_to_start(after.to_plan(id, was), after.grid.now)
      or has_to_start(after.to_plan(id, saved), after.grid.now)
  })
}

// Whether it can only run in this half hour with room for its surge.
fn has_to_start(booking: Booking, slot: Slot) -> Bool {
  not booking.span.has(slot) or booking.is_paused(slot) or booking.draw(slot).peak == booking.surge
}
