// Decides whether a booking may move to another time. `others` is the rest of those that stand.
import ./capacity { is_within_capacity }
import ./demand { Booking }
import ./fuel
import ./fuel_queue { ahead_of_move, is_move_held_back, loses_room, move_burns_more }
import ./pauses
import ./plan { clashes, Grid, Refusal }
import ./waiting_list { Waiting }

// Fails unless the booking `was` may become `moved`, which has no pauses. Pauses and withdrawals
// still have to be settled afterwards.
pub fn check(grid: Grid, others: [Booking], waiting: [Waiting], was: Booking, moved: Booking) {
  claim if succeeds { not clashes(others, waiting, moved) }
  claim if not moved.is_essential() {
    succeeds
      == (grid.can_add_optional(others, moved)
        and not clashes(others, waiting, moved)
        and not is_move_held_back(grid, ahead_of_move(waiting, moved), others, was, moved))
  }

  // The harms: an overload, a broken reserve, and less diesel or no room for one that's waiting for
  // fuel ahead of it.
  claim if not moved.is_essential()
      and succeeds
      and is_within_capacity(grid.station, grid.now, others) {
    is_within_capacity(grid.station, grid.now, others + [moved])
  }

  claim if not moved.is_essential() and succeeds {
    grid.is_above_reserve(others + [moved]) and every it in waiting {
      if it.reason is :no_fuel and it.booking.outranks(moved) {
        not move_burns_more(grid, others, was, moved)
          and not loses_room(grid, others + [was], others + [moved], it.booking)
      }
    }
  }

  if plan.is_double_booked(others, waiting, moved) { fail Refusal.already_booked }
  if moved.is_essential() {
    if pauses.move_adds_a_pause(grid.station, grid.now, others, moved) { fail Refusal.no_capacity }
    return
  }

  grid.check_spare(others, moved)
  if fuel_queue.holds_back_move(grid, waiting, others, was, moved) { fail Refusal.others_waiting }

  // A time after the ship burns nothing before it.
  prove if not grid.is_before_ship(moved.span.start) {
    not move_burns_more(grid, others, was, moved)
  } by {
    if grid.tank is some(tank) {
      fuel.bystanders_burn_nothing(tank, grid.station, grid.now, others, [moved], others + [moved])
      fuel.fewer_leave_more(tank, grid.station, grid.now, others, [was], others + [was])
    }
  }
}
