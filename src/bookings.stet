// The routes that make and show bookings.
import error
import json { Json }
import time { Timestamp }
import server/http { Created, Reply, Request, Response, SignedIn }
import server/verbs { Verbs }
import ./access
import ./half_hours { horizon, max_booking_slots, Slot, slot_at, slot_from, Span }
import ./plan { Refusal }
import ./replanning
import ./state { database, SavedBooking, State }
import ./views { BookingView }

const max_standing_per_account = 250
const max_ever_per_account = 50_000

pub fn add_routes(edit router: http.Router<Text>) {
  router.write("POST /bookings", create)
  router.read("GET /bookings/:id", show)
}

data NewBooking is Json { equipment: Text, start: Timestamp, end: Timestamp }

// `withdrawn` has the optional bookings that an essential one displaced.
data Booked is Json { booking: BookingView, withdrawn: List<BookingView>, fuel: views.FuelView? }

fn create(caller: SignedIn<Text>, request: Request, new: NewBooking) -> Response {
  database.write(request, caller, (state, tx) => {
    state.grid = state.grid_at(slot_at(tx.now))
    equipment = error.found(state.equipment.get(new.equipment))
    if not access.may_book(tx, equipment.owner) {
      fail error.forbidden("That isn't your equipment.")
    }

    span = read_span(new, state.grid.now, tx.now)
    check_quota(state, tx.user_id, max_standing_per_account, max_ever_per_account)

    id = tx.new_id()
    saved = SavedBooking { owner: equipment.owner, equipment: new.equipment, span }
    revision = state.grid.book(
      state.standing(state.grid.now),
      state.to_plan(id, saved),
    ) catch refusal {
      fail explain(refusal)
    }

    state.bookings.insert(id, saved)
    withdrawn = replanning.withdraw(edit state, revision, tx.now)
    fuel = views.fuel_outlook(state, state.grid)
    Created(Booked { booking: views.booking_by_id(state, id), withdrawn, fuel }).respond()
  })
}

fn read_span(new: NewBooking, current: Slot, now: Moment) -> Span {
  start = error.check_field(
    "start",
    half_hours.slot_starting(new.start),
    "must be on the hour or half past",
  )
  end = error.check_field(
    "end",
    half_hours.slot_starting(new.end),
    "must be on the hour or half past",
  )

  // The half hour that's under way has already been charged to the tank.
  if start <= current { fail error.bad_request("start must be in the future") }
  if not (start < end <= start + max_booking_slots) {
    fail error.bad_request("end must be after start, by at most 7 days")
  }

  if end > slot_from(now + horizon) { fail error.bad_request("end must be within 366 days") }

  Span { start, end }
}

fn check_quota(state: State, owner: Str, max_standing: Int, max_ever: Int) {
  standing = state.bookings.all_by(it => it.standing_until).after(state.grid.now).values()
  if standing.count(booking => booking.owner == owner) >= max_standing
      or state.bookings.count_by(it => it.owner, owner) >= max_ever {
    fail error.conflict("This account has too many bookings.", code: "too_many_bookings")
  }
}

pub fn explain(refusal: Refusal) -> error.Error {
  error.conflict(refusal_message(refusal), code: "{refusal}")
}

table refusal_message(refusal: Refusal) -> error.Sentence {
  :already_booked => "That equipment is already booked for some of that time."
  :no_capacity    => "The generators can't carry that load, with its surge, for all of that time."
  :fuel_unknown   => "The operator hasn't entered a fuel reading yet."
  :ship_overdue   => "The ship's date has passed, and the operator hasn't entered the next."
  :below_reserve  => "The fuel would fall below the reserve before the ship arrives."
}

fn show(_: SignedIn<Text>, request: Request, id: Str) -> BookingView {
  now = slot_at(Clock.now())
  database.read(
    request,
    state => views.booking(state, id, error.found(state.bookings.get(id)), now),
  )
}
