// The steps of a change that edit many bookings at once. Each saves what the planning code decides,
// and claims how little else it touches.
import ./demand { Booking }
import ./granting
import ./half_hours { slot_at }
import ./plan { Revision }
import ./state { SavedBooking, State, Status, Wait }

// Whether nothing has changed but some bookings, each of which passes a test of `was` and `saved`.
spec fn only_edits(
  before: State,
  after: State,
  is_allowed: fn(SavedBooking, SavedBooking) -> Bool,
) -> Bool {
  identical(after, State { ..before, bookings: after.bookings }) and every id: Text {
    after.bookings.row(id) == before.bookings.row(id)
      or (before.bookings.row(id) is some(was)
        and after.bookings.row(id) is some(saved)
        and is_allowed(was, saved))
  }
}

// Whether it waited, and only its status has changed.
spec fn is_new_status_of_waiter(was: SavedBooking, saved: SavedBooking) -> Bool {
  was.status is :waiting(_) and was == SavedBooking { ..saved, status: was.status }
}

// Whether it stood, and only its pauses have changed.
spec fn is_change_of_pauses(was: SavedBooking, saved: SavedBooking) -> Bool {
  was.status is :booked
    and was == SavedBooking { ..saved, paused: was.paused, found_paused_in: was.found_paused_in }
}

// Whether it stood and is optional, and has only been withdrawn.
spec fn is_optional_withdrawal(state: State, was: SavedBooking, saved: SavedBooking) -> Bool {
  saved.status is :withdrawn(_, _) | :waiting(_)
    and was == SavedBooking { ..saved, status: :booked }
    and state.equipment.row(was.equipment) is some(equipment)
    and equipment.priority is not :essential(_)
}

// Saves as lapsed the waiting bookings whose time has come. Otherwise a clock that's set back could
// revive one whose equipment has since been booked again.
pub fn save_lapses(edit state: State, now: Moment) {
  claim only_edits(old state, state, (was, saved) => {
    is_new_status_of_waiter(was, saved) and saved.status is :lapsed(_)
  })

  for id in state.bookings.all_by(it => it.waiting_from).through(slot_at(now)).keys() {
    _ = state.bookings.update(id, saved => {
      if saved.status is :waiting(wait) { saved.status = :lapsed(wait) }
    })
  }
}

// Works the pauses out afresh, and then withdraws the optional bookings that have to go. Returns
// their ids.
pub fn settle(edit state: State, now: Moment) -> List<Text> {
  claim only_edits(old state, state, (was, saved) => {
    with_new_pauses = SavedBooking { ..saved, status: :booked }
    is_change_of_pauses(was, with_new_pauses)
      and (saved.status is :booked or is_optional_withdrawal(old state, with_new_pauses, saved))
  })

  claim if result.is_empty() { only_edits(old state, state, is_change_of_pauses) }

  planned = state.planned()
  save_pauses(edit state, planned)
  withdraw(edit state, state.grid.revise(planned), now)
}

fn save_pauses(edit state: State, planned: [Booking]) {
  proved require every booking in planned { state.has_booked(booking) }
  claim only_edits(old state, state, is_change_of_pauses)

  for booking in planned {
    saved = state.booking(booking.id)
    Booking { paused, found_paused_in, .. } = booking
    if saved.paused != paused or saved.found_paused_in != found_paused_in {
      state.bookings.put(booking.id, SavedBooking { ..saved, paused, found_paused_in })
    }
  }
}

spec fn is_withdrawn(state: State, id: Text) -> Bool {
  state.bookings.row(id) is some(saved) and saved.status is :withdrawn(_, _) | :waiting(_)
}

spec fn has_id(bookings: [Booking], id: Text) -> Bool {
  any booking in bookings { booking.id == id }
}

// Saves a revision's withdrawals, and returns their ids. For each reason, the least important comes
// first.
pub fn withdraw(edit state: State, revision: Revision, now: Moment) -> List<Text> {
  proved require every booking in revision.no_capacity + revision.no_fuel {
    state.has_booked(booking) and booking.priority is not :essential(_)
  }

  claim only_edits(old state, state, (was, saved) => is_optional_withdrawal(old state, was, saved))
  claim result.size == revision.no_capacity.size + revision.no_fuel.size
  claim every id: Text {
    is_withdrawn(state, id)
      == (is_withdrawn(old state, id)
        or has_id(revision.no_capacity, id)
        or has_id(revision.no_fuel, id))
  }

  for done, booking in revision.no_capacity {
    invariant only_edits(
      old state,
      state,
      (was, saved) => is_optional_withdrawal(old state, was, saved),
    )
    invariant every id: Text {
      is_withdrawn(state, id)
        == (is_withdrawn(old state, id) or has_id(revision.no_capacity[..done], id))
    }

    _ = state.bookings.update(booking.id, saved => saved.withdraw(now, :no_capacity))
  }

  for booking in revision.no_fuel {
    _ = state.bookings.update(booking.id, saved => saved.withdraw(now, :no_fuel))
  }

  withdrawn = revision.no_capacity.reversed() + revision.no_fuel.reversed()
  withdrawn.map(booking => booking.id)
}

// Grants the waiting bookings whose equipment has become essential, and returns their ids.
pub fn grant_essential(edit state: State) -> List<Text> {
  claim only_edits(old state, state, (was, saved) => {
    is_new_status_of_waiter(was, saved) and saved.status is :booked
  })

  essential = state.waiting(state.grid.now).filter(it => it.booking.is_essential())
  for it in essential {
    _ = state.bookings.update(it.booking.id, saved => { saved.status = :booked })
  }

  essential.map(it => it.booking.id)
}

// Tries the waiting bookings, apart from those that this change has `withdrawn`. Returns the ids of
// those that are granted.
pub fn grant_optional(edit state: State, withdrawn: [Text], now: Moment) -> List<Text> {
  claim only_edits(old state, state, (was, saved) => {
    is_new_status_of_waiter(was, saved)
      and (saved.status is :waiting(_)
        or (saved.status is :booked and state.grid.now == slot_at(now)))
  })

  waiting = state.waiting(state.grid.now)
  if waiting.is_empty() { return [] }

  turns = granting.take_turns(
    state.grid,
    state.standing(state.grid.now),
    waiting,
    Set.of(withdrawn),
    is_on_time: state.grid.now == slot_at(now),
  )
  for turn in turns {
    saved = state.booking(turn.booking.id)
    if saved.status is :waiting(wait) and turn.reason != wait.reason {
      status: Status = match turn.reason {
        some(reason) => :waiting(Wait { ..wait, reason })
        none => :booked
      }

      state.bookings.put(turn.booking.id, SavedBooking { ..saved, status })
    }
  }

  turns.filter(turn => turn.reason is none).map(turn => turn.booking.id)
}
