// Applies a change to the generators, the fuel or the priorities, along with the withdrawals that
// it forces.
import json { Json }
import server/http { Request, Response, SignedIn }
import server/saved_state { Tx }
import ./demand { Booking }
import ./half_hours { slot_at }
import ./plan { Revision }
import ./state { database, Shortage, State }
import ./views { BookingView, FuelView }

// A withdrawal is final, so ?preview=true shows what an entry would do, and saves nothing.
pub data Mode is http.Query { preview: Bool = false }

data Outcome is Json { preview: Bool, withdrawn: List<BookingView>, fuel: FuelView? }
data Stranded is Json { error: Text, message: Text, bookings: List<BookingView> }

pub fn replan(
  request: Request,
  caller: SignedIn<Text>,
  mode: Mode,
  change: saved_state.Edit<State>,
) -> Response {
  database.write(request, caller, (state, tx) => {
    // The time until now is charged as it was planned, before the change can alter that.
    state.grid = state.grid_at(slot_at(tx.now))
    change(edit state, edit tx)

    revision = state.grid.revise(state.standing(state.grid.now)) catch stranded {
      return refuse(state, stranded.bookings)
    }

    withdrawn = withdraw(edit state, revision, tx.now)
    fuel = views.fuel_outlook(state, state.grid)
    if mode.preview { tx.dry_run() }
    http.json_of(200, Outcome { preview: mode.preview, withdrawn, fuel })
  })
}

fn refuse(state: State, essentials: [Booking]) -> Response {
  stranded = Stranded {
    error: "essentials_dont_fit",
    message: "Nothing was saved. First cancel these essential bookings, or others at their times.",
    bookings: essentials.map(booking => views.booking_by_id(state, booking.id)),
  }

  http.json(409, json.encode(stranded))
}

// Saves a revision's withdrawals, and returns them.
pub fn withdraw(edit state: State, revision: Revision, now: Moment) -> List<BookingView> {
  for_capacity = withdraw_for(edit state, revision.no_capacity, :no_capacity, now)
  for_capacity + withdraw_for(edit state, revision.no_fuel, :no_fuel, now)
}

// The least important comes first in the result.
fn withdraw_for(
  edit state: State,
  bookings: [Booking],
  shortage: Shortage,
  now: Moment,
) -> List<BookingView> {
  bookings.reversed().map(booking => {
    _ = state.bookings.update(booking.id, saved => { saved.status = :withdrawn(now, shortage) })
    views.booking_by_id(state, booking.id)
  })
}
