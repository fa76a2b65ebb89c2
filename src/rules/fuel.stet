// The rules about the reserve.
part of state

fn accepting_leaves_the_reserve(change: Change) -> Bool {
  change.accepted.is_empty() or change.after.grid.has_fuel_for(change.standing)
}

// The fuel is enough, or no optional booking stands before the ship.
fn fuel_is_rationed(change: Change) -> Bool {
  // Here `accepting_leaves_the_reserve` asks for more, and a second projection would be slow.
  if not change.accepted.is_empty() { return true }

  grid = change.after.grid
  tank = grid.tank else return true
  tank.check_enough_have_gone(grid.station, grid.now, change.standing)
}
