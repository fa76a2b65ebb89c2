// The rules about withdrawals. They have to be right without the bookings that the same change
// accepts, so that a grant costs no booking anything.
part of state

fn essentials_are_never_withdrawn(before: State, after: State) -> Bool {
  all_saved(before, after, (was, saved) => {
    is_withdrawn = saved.status is :withdrawn(_, _) or saved.withdrawal_since(was) is not none
    not (is_withdrawn and after.is_essential(saved))
  })
}

fn capacity_is_withdrawn_in_order(change: Change) -> Bool {
  (grid, gone) = (change.after.grid, in_order(change.withdrawn_for(:no_capacity)))
  gone.is_empty()
    or capacity.check_crowded_out(grid.station, grid.now, change.standing_without_accepted(), gone)
}

fn fuel_is_withdrawn_in_order(change: Change) -> Bool {
  (grid, gone) = (change.after.grid, in_order(change.withdrawn_for(:no_fuel)))
  gone.is_empty()
    or (grid.tank is some(tank)
      and tank.check_each_had_to_go(
        grid.station,
        grid.now,
        change.standing_without_accepted(),
        gone,
      ))
}

fn Change.withdrawn_for(self, shortage: Shortage) -> List<Booking> {
  @after.changed_since(@before, (was, saved) => saved.withdrawal_since(was) == shortage)
}
