// The routes that make, show, move and cancel bookings.
import error
import format { Flat }
import json { Json }
import time { Timestamp }
import server/http { Accepted, Created, Reply, Request, Response, SignedIn }
import server/verbs { Verbs }
import ./access
import ./half_hours { horizon, max_booking_slots, Slot, slot_at, slot_from, Span }
import ./plan { Refusal }
import ./replanning { Effects }
import ./state { database, SavedBooking, State }
import ./views { BookingView, Stage }

const max_open_per_account = 250  // That stand or wait.
const max_ever_per_account = 50_000

pub fn add_routes(edit router: http.Router<Text>) {
  router.write("POST /bookings", create)
  router.read("GET /bookings", list)
  router.read("GET /bookings/:id", show)
  router.write("PATCH /bookings/:id", move)
  router.write("DELETE /bookings/:id", cancel)
}

data NewBooking is Json { equipment: Text, start: Timestamp, end: Timestamp, wait: Bool = false }

// `withdrawn` has the optional bookings that an essential one displaced, or that gave way as its
// move lifted a pause.
data Booked is Json {
  booking: BookingView,
  withdrawn: List<BookingView>,
  granted: List<BookingView>,
  fuel: views.FuelView?,
}

fn Booked.new(state: State, id: Str, effects: Effects, now: Moment) -> Booked {
  fuel = views.fuel_outlook(state, state.grid_at(slot_at(now)))
  Booked {
    booking: views.describe(state, id, state.booking(id), slot_at(now), fuel?.reserve_reached),
    withdrawn: views.bookings_by_id(state, effects.withdrawn),
    granted: views.bookings_by_id(state, effects.granted),
    fuel,
  }
}

fn create(caller: SignedIn<Text>, request: Request, new: NewBooking) -> Response {
  database.write(request, caller, (state, tx) => {
    equipment = error.found(state.equipment.get(new.equipment))
    if not access.may_book(tx, equipment.owner) {
      fail error.forbidden("That isn't your equipment.")
    }

    replanning.check_clock(state.grid, tx.now)
    span = check_span(read_slot("start", new.start), read_slot("end", new.end), tx.now)
    check_quota(state, tx.user_id, slot_at(tx.now), max_open_per_account, max_ever_per_account)

    id = tx.new_id()
    wanted = SavedBooking { owner: equipment.owner, equipment: new.equipment, span }
    effects = replanning.request(edit state, id, wanted, new.wait, tx.now) catch refusal {
      fail views.explain(refusal)
    }

    reply = Booked(state, id, effects, tx.now)
    if state.booking(id).began_waiting {
      Accepted(reply).respond()
    } else {
      Created(reply).respond()
    }
  })
}

fn read_slot(field: Literal, at: Timestamp) -> Slot {
  error.check_field(field, half_hours.slot_starting(at), "must be on the hour or half past")
}

fn check_span(start: Slot, end: Int, now: Moment) -> Span {
  // The half hour that's under way has already been charged to the tank.
  if start <= slot_at(now) { fail error.bad_request("start must be in the future") }
  if not (start < end <= start + max_booking_slots) {
    fail error.bad_request("end must be after start, by at most 7 days")
  }

  if end > slot_from(now + horizon) { fail error.bad_request("end must be within 366 days") }

  Span { start, end }
}

fn check_quota(state: State, owner: Str, now: Slot, max_open: Int, max_ever: Int) {
  standing = state.bookings.all_by(it => it.standing_until).after(now).values()
  waiting = state.bookings.all_by(it => it.waiting_from).after(now).values()
  if (standing + waiting).count(booking => booking.owner == owner) >= max_open
      or state.bookings.count_by(it => it.owner, owner) >= max_ever {
    fail error.conflict("This account has too many bookings.", code: "too_many_bookings")
  }
}

fn show(_: SignedIn<Text>, request: Request, id: Str) -> BookingView {
  now = slot_at(Clock.now())
  database.read(
    request,
    state => views.booking(state, id, error.found(state.bookings.get(id)), now),
  )
}

type PageSize = Int where 1 <= it <= 200

data Filter is http.Query {
  owner: Text? = none,
  status: Stage? = none,
  cursor: Text = "",
  limit: PageSize = 50,
}

data BookingPage is Json { bookings: List<BookingView>, next: Text? }

// The newest comes first.
fn list(_: SignedIn<Text>, request: Request, filter: Filter) -> BookingPage {
  now = slot_at(Clock.now())
  database.read(request, state => {
    page = state.bookings.all().reversed().page(filter.cursor, filter.limit, (id, saved) => {
      if filter.owner is some(owner) and owner != saved.owner { return none }
      if filter.status is some(stage) and stage != views.stage_of(saved, now) { return none }
      (id, saved)
    })

    BookingPage { bookings: views.bookings(state, page.items, now), next: page.next }
  })
}

data NewTime is Json { start: Timestamp }

fn move(caller: SignedIn<Text>, request: Request, id: Str, new: NewTime) -> Response {
  database.write(request, caller, (state, tx) => {
    was = error.found(state.bookings.get(id))
    if not access.may_move(tx, was.owner) { fail error.forbidden("That isn't your booking.") }
    if was.status is not :booked or was.span.start <= slot_at(tx.now) {
      fail error.conflict(
        "Only a booking that's booked and hasn't started can be moved.",
        code: "not_movable",
      )
    }

    // This isn't a change, so it saves no lapse and grants nothing.
    if new.start == half_hours.start_of(was.span.start) {
      return http.json_of(200, Booked(state, id, Effects {}, tx.now))
    }

    replanning.check_clock(state.grid, tx.now)
    start = read_slot("start", new.start)
    span = check_span(start, start + (was.span.end - was.span.start), tx.now)
    effects = replanning.move(edit state, id, span, tx.now) catch refusal {
      fail views.explain(refusal)
    }

    http.json_of(200, Booked(state, id, effects, tx.now))
  })
}

// `withdrawn` has the optional bookings that gave way as a pause was lifted.
data Cancelled is Json {
  booking: Flat<BookingView>,
  withdrawn: List<BookingView>,
  granted: List<BookingView>,
}

fn cancel(caller: SignedIn<Text>, request: Request, id: Str) -> Response {
  database.write(request, caller, (state, tx) => {
    saved = error.found(state.bookings.get(id))
    if not access.may_cancel(tx, saved.owner) { fail error.forbidden("That isn't your booking.") }

    // This goes by the clock, as the lists do, even while the plan is waiting for it.
    stage = views.stage_of(saved, slot_at(tx.now))
    if stage is not :booked | :waiting {
      fail error.conflict("That booking is already {stage}.", code: "not_standing")
    }

    effects = replanning.cancel(edit state, id, tx.now)
    http.json_of(200, Cancelled {
      booking: Flat(views.booking_by_id(state, id)),
      withdrawn: views.bookings_by_id(state, effects.withdrawn),
      granted: views.bookings_by_id(state, effects.granted),
    })
  })
}
