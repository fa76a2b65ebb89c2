// The rules about the waiting list, and about what's held for those on it that wait for fuel.
part of state

fn essentials_never_wait(change: Change) -> Bool {
  not change.waiting.any(it => it.booking.is_essential())
}

// No optional booking gets diesel while one ahead waits for it. One that moves may keep the diesel
// that it had, and is judged before any grants.
fn diesel_goes_in_turn(change: Change) -> Bool {
  Change { before, after, waiting, accepted, .. } = change
  ship = after.grid.tank?.ship else return true
  moved = after.changed_since(before, (was, saved) => {
    saved.is_moved_since(was) and not after.is_essential(saved)
  })

  made_or_granted = accepted.filter(booking => not moved.has(booking))
  waiting_list.check_none_jumped(waiting, made_or_granted, ship)
    and not moved.any(booking => change.move_takes_diesel(booking))
}

// Whether this booking's move takes diesel from one that was waiting for it.
fn Change.move_takes_diesel(self, moved: Booking) -> Bool {
  grid = @after.grid
  was = @before.to_plan(moved.id, @before.booking(moved.id))
  others = @before.standing(grid.now).filter(it => it.id != moved.id)
  ahead = fuel_queue.find_ahead_of_move(@before.waiting(grid.now), moved)
  fuel_queue.move_would_take_diesel(grid, ahead, others, was, moved)
}

// The bookings that a change accepts leave their room to those ahead of them all that wait for
// fuel, or did until now.
fn room_goes_in_turn(change: Change) -> Bool {
  Change { before, after, waiting, accepted, .. } = change
  best = accepted.min_by(it => it.place()) else return true
  ahead = waiting.filter_map(it => {
    reason_was = before.bookings.get(it.booking.id)?.status.reason()
    is_for_fuel = it.reason is :no_fuel or reason_was is some(:no_fuel)
    if is_for_fuel and it.booking.goes_before(best) { some(it.booking) } else { none }
  })

  if ahead.is_empty() { return true }
  old_times = accepted.filter_map(it => {
    was = try before.bookings.get(it.id)
    if was.status is :booked { some(before.to_plan(it.id, was)) } else { none }
  })

  others = change.standing_without_accepted()
  not fuel_queue.would_take_room(after.grid, ahead, others + old_times, others + accepted)
}

fn waiting_ends_at_the_start(before: State, after: State, tx: Tx) -> Bool {
  all_saved(before, after, (was, saved) => {
    has_started = saved.span.start <= slot_at(tx.now)
    match saved.status {
      :waiting(_) => not has_started
      :withdrawn(_, _) => has_started and saved.withdrawal_since(was) is not none
      :lapsed(_) => has_started and was?.status is some(:waiting(_))
      :booked => not (has_started and saved.is_accepted_since(was))
      :cancelled(_) => true
    }
  })
}
