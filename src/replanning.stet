// Applies a change to the generators, the fuel or the priorities, along with the pauses,
// withdrawals and grants that follow from it.
import error
import json { Json }
import server/http { Request, Response, SignedIn }
import server/saved_state { Tx }
import ./access { Council, Operator }
import ./demand { Booking, in_order }
import ./granting
import ./half_hours { slot_at }
import ./plan { Grid, Revision }
import ./state { database, SavedBooking, State, Status, Wait }
import ./views { BookingView, FuelView }

// With ?preview=true, an entry shows what it would do, and saves nothing. A route that takes this
// has to be listed in queries.stet.
pub data Mode is http.Query { preview: Bool = false }

data Outcome is Json {
  preview: Bool,
  withdrawn: List<BookingView>,
  granted: List<BookingView>,
  paused: List<BookingView>,
  fuel: FuelView?,
}

pub fn as_operator(
  request: Request,
  operator: Operator,
  mode: Mode,
  change: saved_state.Edit<State>,
) -> Response {
  replan(request, http.caller_of_staff(operator), mode, (state, tx) => {
    access.require_role(tx, :operator)
    change(edit state, edit tx)
  })
}

pub fn as_council(
  request: Request,
  council: Council,
  mode: Mode,
  change: saved_state.Edit<State>,
) -> Response {
  replan(request, council.caller, mode, (state, tx) => {
    access.require_role(tx, :council)
    change(edit state, edit tx)
  })
}

fn replan(
  request: Request,
  caller: SignedIn<Text>,
  mode: Mode,
  change: saved_state.Edit<State>,
) -> Response {
  database.write(request, caller, (state, tx) => {
    // The time until now is charged as it was planned, before the change can alter that.
    catch_up(edit state, tx.now)
    change(edit state, edit tx)
    check_clock(state.grid, tx.now)  // This comes second, since a reading can take the plan back.

    essential = grant_essential(edit state)
    withdrawn = settle(edit state, tx.now)
    optional = grant(edit state, withdrawn, tx.now)
    granted = views.bookings_by_id(state, essential + optional)
    paused = still_paused(state)
    fuel = views.fuel_outlook(state, state.grid)
    if mode.preview { tx.dry_run() }
    http.json_of(200, Outcome { preview: mode.preview, withdrawn, granted, paused, fuel })
  })
}

// Every change to the plan begins with this.
pub fn catch_up(edit state: State, now: Moment) {
  state.grid = state.grid_at(slot_at(now))
  save_lapses(edit state, now)
}

// Whether the only change is to the statuses of bookings that waited, and each new one passes a
// test.
spec fn only_moves_waiting(before: State, after: State, is_allowed: fn(Status) -> Bool) -> Bool {
  identical(after, State { ..before, bookings: after.bookings }) and every id: Text {
    after.bookings.row(id) == before.bookings.row(id)
      or (before.bookings.row(id) is some(was)
        and after.bookings.row(id) is some(saved)
        and was.status is :waiting(_)
        and is_allowed(saved.status)
        and was == SavedBooking { ..saved, status: was.status })
  }
}

// Otherwise a clock that's set back could revive one whose equipment has since been booked again.
fn save_lapses(edit state: State, now: Moment) {
  claim only_moves_waiting(old state, state, status => status is :lapsed(_))

  for id in state.bookings.all_by(it => it.waiting_from).through(slot_at(now)).keys() {
    _ = state.bookings.update(id, saved => {
      if saved.status is :waiting(wait) { saved.status = :lapsed(wait) }
    })
  }
}

// The bookings with a pause that isn't over. The most important comes first.
fn still_paused(state: State) -> List<BookingView> {
  now = state.grid.now
  paused = state.standing(now).filter(booking => booking.pauses().any(pause => pause.end > now))
  in_order(paused).map(booking => views.booking_by_id(state, booking.id))
}

// If the clock has been set back, nobody knows whether the half hours between its time and the
// plan's are over, and so what's booked in them or what they'll burn.
pub fn check_clock(grid: Grid, now: Moment) {
  if grid.now > slot_at(now) {
    fail error.conflict(
      "The clock has been set back. If it's wrong, correct it. If not, enter a fuel reading.",
      code: "clock_set_back",
    )
  }
}

// Whether the only change is to the pauses of bookings that stand.
spec fn only_moves_pauses(before: State, after: State) -> Bool {
  identical(after, State { ..before, bookings: after.bookings }) and every id: Text {
    after.bookings.row(id) == before.bookings.row(id)
      or (before.bookings.row(id) is some(was)
        and after.bookings.row(id) is some(saved)
        and was.status is :booked
        and was
          == SavedBooking { ..saved, paused: was.paused, found_paused_in: was.found_paused_in })
  }
}

// The same, except that optional ones may be withdrawn too.
spec fn only_settles(before: State, after: State) -> Bool {
  identical(after, State { ..before, bookings: after.bookings }) and every id: Text {
    after.bookings.row(id) == before.bookings.row(id)
      or (before.bookings.row(id) is some(was)
        and after.bookings.row(id) is some(saved)
        and was == SavedBooking {
          ..saved,
          status: :booked,
          paused: was.paused,
          found_paused_in: was.found_paused_in,
        }
        and (saved.status is :booked
          or (saved.status is :withdrawn(_, _) | :waiting(_)
            and before.equipment.row(was.equipment) is some(equipment)
            and equipment.priority is not :essential(_))))
  }
}

// Works the pauses out afresh, and then withdraws and returns the optional bookings that have to
// go.
pub fn settle(edit state: State, now: Moment) -> List<BookingView> {
  claim only_settles(old state, state)
  claim if result.is_empty() { only_moves_pauses(old state, state) }

  planned = state.planned()
  save_pauses(edit state, planned)
  withdraw(edit state, state.grid.revise(planned), now)
}

fn save_pauses(edit state: State, planned: [Booking]) {
  proved require every booking in planned { state.has_booked(booking) }
  claim only_moves_pauses(old state, state)

  for booking in planned {
    saved = state.booking(booking.id)
    Booking { paused, found_paused_in, .. } = booking
    if saved.paused != paused or saved.found_paused_in != found_paused_in {
      state.bookings.put(booking.id, SavedBooking { ..saved, paused, found_paused_in })
    }
  }
}

// Whether the only change is that some optional bookings which stood are now withdrawn.
spec fn only_withdraws_optional(before: State, after: State) -> Bool {
  identical(after, State { ..before, bookings: after.bookings }) and every id: Text {
    after.bookings.row(id) == before.bookings.row(id)
      or (before.bookings.row(id) is some(was)
        and after.bookings.row(id) is some(saved)
        and saved.status is :withdrawn(_, _) | :waiting(_)
        and was == SavedBooking { ..saved, status: :booked }
        and before.equipment.row(was.equipment) is some(equipment)
        and equipment.priority is not :essential(_))
  }
}

spec fn is_withdrawn(state: State, id: Text) -> Bool {
  state.bookings.row(id) is some(saved) and saved.status is :withdrawn(_, _) | :waiting(_)
}

spec fn has_id(bookings: [Booking], id: Text) -> Bool {
  any booking in bookings { booking.id == id }
}

// Saves a revision's withdrawals, and returns them. For each reason, the least important comes
// first.
pub fn withdraw(edit state: State, revision: Revision, now: Moment) -> List<BookingView> {
  proved require every booking in revision.no_capacity + revision.no_fuel {
    state.has_booked(booking) and booking.priority is not :essential(_)
  }

  claim only_withdraws_optional(old state, state)
  claim result.size == revision.no_capacity.size + revision.no_fuel.size
  claim every id: Text {
    is_withdrawn(state, id)
      == (is_withdrawn(old state, id)
        or has_id(revision.no_capacity, id)
        or has_id(revision.no_fuel, id))
  }

  for done, booking in revision.no_capacity {
    invariant only_withdraws_optional(old state, state)
    invariant every id: Text {
      is_withdrawn(state, id)
        == (is_withdrawn(old state, id) or has_id(revision.no_capacity[..done], id))
    }

    _ = state.bookings.update(booking.id, saved => saved.withdraw(now, :no_capacity))
  }

  for booking in revision.no_fuel {
    _ = state.bookings.update(booking.id, saved => saved.withdraw(now, :no_fuel))
  }

  withdrawn = revision.no_capacity.reversed() + revision.no_fuel.reversed()
  withdrawn.map(booking => views.booking_by_id(state, booking.id))
}

// Grants the waiting bookings whose equipment has become essential, and returns their ids.
fn grant_essential(edit state: State) -> List<Text> {
  claim only_moves_waiting(old state, state, status => status is :booked)

  essential = state.waiting(state.grid.now).filter(it => it.booking.is_essential())
  for it in essential {
    _ = state.bookings.update(it.booking.id, saved => { saved.status = :booked })
  }

  essential.map(it => it.booking.id)
}

// Every change to the plan ends with this. It tries the waiting bookings, apart from those that the
// change has `withdrawn`, and returns the ids of those that are granted.
pub fn grant(edit state: State, withdrawn: [BookingView], now: Moment) -> List<Text> {
  claim only_moves_waiting(old state, state, status => {
    status is :waiting(_) or (status is :booked and state.grid.now == slot_at(now))
  })

  waiting = state.waiting(state.grid.now)
  if waiting.is_empty() { return [] }

  turns = granting.take_turns(
    state.grid,
    state.standing(state.grid.now),
    waiting,
    Set.of(withdrawn.map(it => it.id)),
    is_on_time: state.grid.now == slot_at(now),
  )
  for turn in turns {
    saved = state.booking(turn.booking.id)
    if saved.status is :waiting(wait) and turn.reason != wait.reason {
      status: Status = match turn.reason {
        some(reason) => :waiting(Wait { ..wait, reason })
        none => :booked
      }

      state.bookings.put(turn.booking.id, SavedBooking { ..saved, status })
    }
  }

  turns.filter(turn => turn.reason is none).map(turn => turn.booking.id)
}
