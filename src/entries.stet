// What the routes for entries share. An entry is a change to the generators, the base load, the
// outages, the fuel or the priorities.
import json { Json }
import server/http { Request, Response, SignedIn }
import server/saved_state
import ./access { Council, Operator }
import ./demand { in_order }
import ./replanning
import ./state { database, State }
import ./views { BookingView, FuelView }

// With ?preview=true, an entry shows what it would do, and saves nothing. A route that takes this
// has to be listed in queries.stet.
pub data Mode is http.Query { preview: Bool = false }

data Outcome is Json {
  preview: Bool,
  withdrawn: List<BookingView>,
  granted: List<BookingView>,
  paused: List<BookingView>,
  fuel: FuelView?,
}

pub fn as_operator(
  request: Request,
  operator: Operator,
  mode: Mode,
  entry: saved_state.Edit<State>,
) -> Response {
  write(request, http.caller_of_staff(operator), mode, (state, tx) => {
    access.require_role(tx, :operator)
    entry(edit state, edit tx)
  })
}

pub fn as_council(
  request: Request,
  council: Council,
  mode: Mode,
  entry: saved_state.Edit<State>,
) -> Response {
  write(request, council.caller, mode, (state, tx) => {
    access.require_role(tx, :council)
    entry(edit state, edit tx)
  })
}

fn write(
  request: Request,
  caller: SignedIn<Text>,
  mode: Mode,
  entry: saved_state.Edit<State>,
) -> Response {
  database.write(request, caller, (state, tx) => {
    effects = replanning.enter(edit state, edit tx, entry)
    if mode.preview { tx.dry_run() }
    http.json_of(200, Outcome {
      preview: mode.preview,
      withdrawn: views.bookings_by_id(state, effects.withdrawn),
      granted: views.bookings_by_id(state, effects.granted),
      paused: still_paused(state),
      fuel: views.fuel_outlook(state, state.grid),
    })
  })
}

// The bookings with a pause that isn't over. The most important comes first.
fn still_paused(state: State) -> List<BookingView> {
  now = state.grid.now
  paused = state.standing(now).filter(booking => booking.pauses().any(pause => pause.end > now))
  in_order(paused).map(booking => views.booking_by_id(state, booking.id))
}
