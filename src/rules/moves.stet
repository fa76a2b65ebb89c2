// The rules that are only about moving a booking. Those about the reserve and the waiting list
// count a move as accepting it.
part of state

fn owner_moves(before: State, after: State, tx: Tx) -> Bool {
  all_edited(before, after, (_, was, saved) => {
    was.span == saved.span
      or (access.may_move(tx, was.owner)
        and saved.span.end - saved.span.start == was.span.end - was.span.start)
  })
}

fn moves_are_between_times_to_come(before: State, after: State, tx: Tx) -> Bool {
  all_edited(before, after, (_, was, saved) => {
    was.span == saved.span
      or (was.status is :booked and min(was.span.start, saved.span.start) > slot_at(tx.now))
  })
}

fn moved_booking_stands(before: State, after: State) -> Bool {
  all_saved(before, after, (was, saved) => {
    not saved.is_moved_since(was) or (saved.status is :booked and saved.paused.is_empty())
  })
}
