// Decides whether a booking may move to another time. `others` is the rest of those that stand.
import ./demand { Booking }
import ./pauses
import ./plan { Grid, Refusal }
import ./waiting_list { Waiting }

// Fails unless the booking `was` may become `moved`, which has no pauses. Pauses and withdrawals
// still have to be settled afterwards.
pub fn check(grid: Grid, others: [Booking], waiting: [Waiting], was: Booking, moved: Booking) {
  if plan.is_double_booked(others, waiting, moved) { fail Refusal.already_booked }
  if moved.is_essential() {
    if pauses.move_adds_a_pause(grid.station, grid.now, others, moved) { fail Refusal.no_capacity }
    return
  }

  // A new request would come last among its equals, so the waiting list is looked at separately.
  _ = grid.book(others, [], moved)
  if jumps_queue(grid, others, waiting, was, moved) { fail Refusal.others_waiting }
}

// Whether an optional booking would take more than the diesel that it gives up, while one ahead of
// it waits for fuel. One that was for after the ship has none to give up.
pub fn jumps_queue(
  grid: Grid,
  others: [Booking],
  waiting: [Waiting],
  was: Booking,
  moved: Booking,
) -> Bool {
  tank = grid.tank else return false
  grid.starts_before_ship(moved)
    and waiting.any(it => it.reason is :no_fuel and it.booking.goes_before(moved))
    and (not grid.starts_before_ship(was)
      or tank.left_at_ship(grid.station, grid.now, others + [moved])
        < tank.left_at_ship(grid.station, grid.now, others + [was]))
}
