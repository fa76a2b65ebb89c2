// Decides whether a booking may move to another time. `others` is the rest of those that stand.
import ./capacity { is_within_capacity }
import ./demand { Booking }
import ./fuel
import ./pauses
import ./plan { clashes, Grid, Refusal }
import ./waiting_list { Waiting }

spec fn is_behind_for_fuel(waiting: [Waiting], booking: Booking) -> Bool {
  any it in waiting { it.reason is :no_fuel and it.booking.outranks(booking) }
}

spec fn leaves_less(grid: Grid, others: [Booking], was: Booking, moved: Booking) -> Bool {
  grid.tank is some(tank)
    and tank.projected(grid.station, grid.now, others + [moved])
      < tank.projected(grid.station, grid.now, others + [was])
}

spec fn is_out_of_turn(
  grid: Grid,
  others: [Booking],
  waiting: [Waiting],
  was: Booking,
  moved: Booking,
) -> Bool {
  grid.tank is some(tank)
    and moved.span.start < tank.ship
    and is_behind_for_fuel(waiting, moved)
    and (was.span.start >= tank.ship or leaves_less(grid, others, was, moved))
}

spec fn takes_room(
  grid: Grid,
  others: [Booking],
  waiting: [Waiting],
  was: Booking,
  moved: Booking,
) -> Bool {
  any it in waiting {
    it.reason is :no_fuel
      and it.booking.outranks(moved)
      and grid.loses_room(others + [was], others + [moved], it.booking)
  }
}

// Fails unless the booking `was` may become `moved`, which has no pauses. Pauses and withdrawals
// still have to be settled afterwards.
pub fn check(grid: Grid, others: [Booking], waiting: [Waiting], was: Booking, moved: Booking) {
  claim if succeeds { not clashes(others, waiting, moved) }
  claim if not moved.is_essential() {
    succeeds
      == (grid.can_add_optional(others, moved)
        and not clashes(others, waiting, moved)
        and not is_out_of_turn(grid, others, waiting, was, moved)
        and not takes_room(grid, others, waiting, was, moved))
  }

  // The harms: an overload, a broken reserve, and less diesel or no room for one that's waiting for
  // fuel ahead of it.
  claim if not moved.is_essential()
      and succeeds
      and is_within_capacity(grid.station, grid.now, others) {
    is_within_capacity(grid.station, grid.now, others + [moved])
  }

  claim if not moved.is_essential() and succeeds {
    grid.is_above_reserve(others + [moved])
      and not (is_behind_for_fuel(waiting, moved) and leaves_less(grid, others, was, moved))
      and not takes_room(grid, others, waiting, was, moved)
  }

  if plan.is_double_booked(others, waiting, moved) { fail Refusal.already_booked }
  if moved.is_essential() {
    if pauses.move_adds_a_pause(grid.station, grid.now, others, moved) { fail Refusal.no_capacity }
    return
  }

  // A new request would come last among its equals, so the waiting list is looked at separately.
  _ = grid.book(others, [], moved)
  if jumps_queue(grid, others, waiting, was, moved) { fail Refusal.others_waiting }
  ahead = waiting.filter(it => it.reason is :no_fuel and it.booking.goes_before(moved))
  if grid.any_loses_room(others + [was], others + [moved], ahead.map(it => it.booking)) {
    fail Refusal.others_waiting
  }

  // A time after the ship burns nothing before it.
  prove if not grid.starts_before_ship(moved) { not leaves_less(grid, others, was, moved) } by {
    if grid.tank is some(tank) {
      fuel.bystanders_burn_nothing(tank, grid.station, grid.now, others, [moved], others + [moved])
      fuel.fewer_leave_more(tank, grid.station, grid.now, others, [was], others + [was])
    }
  }
}

// Whether an optional booking would take more than the diesel that it gives up, while one ahead of
// it waits for fuel. One that was for after the ship has none to give up.
pub fn jumps_queue(
  grid: Grid,
  others: [Booking],
  waiting: [Waiting],
  was: Booking,
  moved: Booking,
) -> Bool {
  claim result == is_out_of_turn(grid, others, waiting, was, moved)

  tank = grid.tank else return false
  grid.starts_before_ship(moved)
    and waiting.any(it => it.reason is :no_fuel and it.booking.goes_before(moved))
    and (not grid.starts_before_ship(was)
      or tank.left_at_ship(grid.station, grid.now, others + [moved])
        < tank.left_at_ship(grid.station, grid.now, others + [was]))
}
