// The rules about who may do what. rules/moves.stet says who may move a booking.
part of state

// Anyone's change may bring the grid up to date.
fn operator_changes_the_grid(before: State, after: State, tx: Tx) -> Bool {
  access.is_operator(tx)
    or (after.grid == before.grid_at(after.grid.now) and after.reading == before.reading)
}

fn owner_books(before: State, after: State, tx: Tx) -> Bool {
  all_saved(before, after, (was, saved) => {
    was is not none
      or (saved.owner == after.equipment_of(saved).owner and access.may_book(tx, saved.owner))
  })
}

fn owner_or_operator_cancels(before: State, after: State, tx: Tx) -> Bool {
  all_saved(before, after, (_, saved) => {
    saved.status is not :cancelled(_) or access.may_cancel(tx, saved.owner)
  })
}

fn council_sets_priorities(before: State, after: State, tx: Tx) -> Bool {
  access.is_council(tx) or keeps_priorities(before, after)
}

fn registrant_owns_equipment(before: State, after: State, tx: Tx) -> Bool {
  after.equipment.all_new_values(before.equipment, row => row.owner, id => id == tx.user_id)
}
