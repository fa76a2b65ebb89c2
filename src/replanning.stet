// Applies a change to the generators, the fuel or the priorities, along with the withdrawals that
// it forces.
import error
import json { Json }
import server/http { Request, Response, SignedIn }
import server/saved_state { Tx }
import ./access { Council, Operator }
import ./demand { Booking }
import ./half_hours { slot_at }
import ./plan { Grid, Revision }
import ./state { database, SavedBooking, State }
import ./views { BookingView, FuelView }

// A withdrawal is final, so ?preview=true shows what an entry would do, and saves nothing.
pub data Mode is http.Query { preview: Bool = false }

data Outcome is Json { preview: Bool, withdrawn: List<BookingView>, fuel: FuelView? }
data Stranded is Json { error: Text, message: Text, bookings: List<BookingView> }

pub fn as_operator(
  request: Request,
  operator: Operator,
  mode: Mode,
  change: saved_state.Edit<State>,
) -> Response {
  replan(request, http.caller_of_staff(operator), mode, (state, tx) => {
    access.require_role(tx, :operator)
    change(edit state, edit tx)
  })
}

pub fn as_council(
  request: Request,
  council: Council,
  mode: Mode,
  change: saved_state.Edit<State>,
) -> Response {
  replan(request, council.caller, mode, (state, tx) => {
    access.require_role(tx, :council)
    change(edit state, edit tx)
  })
}

fn replan(
  request: Request,
  caller: SignedIn<Text>,
  mode: Mode,
  change: saved_state.Edit<State>,
) -> Response {
  database.write(request, caller, (state, tx) => {
    // The time until now is charged as it was planned, before the change can alter that.
    state.grid = state.grid_at(slot_at(tx.now))
    change(edit state, edit tx)
    check_clock(state.grid, tx.now)  // This comes second, since a reading can take the plan back.

    revision = state.grid.revise(state.standing(state.grid.now)) catch stranded {
      return refuse(state, stranded.bookings)
    }

    withdrawn = withdraw(edit state, revision, tx.now)
    fuel = views.fuel_outlook(state, state.grid)
    if mode.preview { tx.dry_run() }
    http.json_of(200, Outcome { preview: mode.preview, withdrawn, fuel })
  })
}

// If the clock has been set back, nobody knows whether the half hours between its time and the
// plan's are over, and so what's booked in them or what they'll burn.
pub fn check_clock(grid: Grid, now: Moment) {
  if grid.now > slot_at(now) {
    fail error.conflict(
      "The clock has been set back. If it's wrong, correct it. If not, enter a fuel reading.",
      code: "clock_set_back",
    )
  }
}

fn refuse(state: State, essentials: [Booking]) -> Response {
  stranded = Stranded {
    error: "essentials_dont_fit",
    message: "Nothing was saved. First cancel these essential bookings, or others at their times.",
    bookings: essentials.map(booking => views.booking_by_id(state, booking.id)),
  }

  http.json(409, json.encode(stranded))
}

// Whether the only change is that some optional bookings which stood are now withdrawn.
spec fn only_withdraws_optional(before: State, after: State) -> Bool {
  identical(after, State { ..before, bookings: after.bookings }) and every id: Text {
    after.bookings.row(id) == before.bookings.row(id)
      or (before.bookings.row(id) is some(was)
        and after.bookings.row(id) is some(saved)
        and saved.status is :withdrawn(_, _)
        and was == SavedBooking { ..saved, status: :booked }
        and before.equipment.row(was.equipment) is some(equipment)
        and equipment.priority is not :essential(_))
  }
}

spec fn is_withdrawn(state: State, id: Text) -> Bool {
  state.bookings.row(id) is some(saved) and saved.status is :withdrawn(_, _)
}

spec fn has_id(bookings: [Booking], id: Text) -> Bool {
  any booking in bookings { booking.id == id }
}

// Saves a revision's withdrawals, and returns them. For each reason, the least important comes
// first.
pub fn withdraw(edit state: State, revision: Revision, now: Moment) -> List<BookingView> {
  proved require every booking in revision.no_capacity + revision.no_fuel {
    state.holds(booking) and booking.priority is not :essential(_)
  }

  claim only_withdraws_optional(old state, state)
  claim every id: Text {
    is_withdrawn(state, id)
      == (is_withdrawn(old state, id)
        or has_id(revision.no_capacity, id)
        or has_id(revision.no_fuel, id))
  }

  for done, booking in revision.no_capacity {
    invariant only_withdraws_optional(old state, state)
    invariant every id: Text {
      is_withdrawn(state, id)
        == (is_withdrawn(old state, id) or has_id(revision.no_capacity[..done], id))
    }

    _ = state.bookings.update(booking.id, saved => { saved.status = :withdrawn(now, :no_capacity) })
  }

  for done, booking in revision.no_fuel {
    invariant only_withdraws_optional(old state, state)
    invariant every id: Text {
      is_withdrawn(state, id)
        == (is_withdrawn(old state, id)
          or has_id(revision.no_capacity, id)
          or has_id(revision.no_fuel[..done], id))
    }

    _ = state.bookings.update(booking.id, saved => { saved.status = :withdrawn(now, :no_fuel) })
  }

  withdrawn = revision.no_capacity.reversed() + revision.no_fuel.reversed()
  withdrawn.map(booking => views.booking_by_id(state, booking.id))
}
