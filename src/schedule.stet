// The routes that look ahead through the half hours.
import error
import json { Json }
import time { Timestamp }
import server/http { Request, SignedIn }
import server/verbs { Verbs }
import ./demand { Booking, Demand }
import ./half_hours {
  horizon, max_booking_slots, Slot, slot_at, slot_from, slots_per_day, Span, start_of,
}
import ./plan { Grid }
import ./state { database, Equipment }
import ./suggestions { Suggestion, Wish }
import ./units { Thousandths }
import ./views

pub fn add_routes(edit router: http.Router<Text>) {
  router.read("GET /schedule", show)
  router.read("GET /equipment/:id/suggestions", suggest)
}

data Period is http.Query { from: Timestamp? = none, until: Timestamp? = none }

// The half hours that lie wholly in the period, from `earliest` on and as far as can be booked.
fn Period.slots(self, earliest: Slot, default_length: Int, now: Moment) -> Span {
  start = max(@from.map(from => slot_from(from.moment())) else earliest, earliest)
  wanted_end = @until.map(until => slot_at(until.moment())) else start + default_length
  end = min(wanted_end, slot_from(now + horizon))
  if end <= start {
    fail error.bad_request("that period has no half hour in the next 366 days")
  }

  Span { start, end }
}

data HalfHour {
  start: Timestamp,
  base_kw: Thousandths,
  booked_kw: Thousandths,
  peak_kw: Thousandths,
  available_kw: Thousandths,
  generators: List<Int>,
  litres: Thousandths,
  litres_left: Thousandths?,  // At its end. Nobody knows it for the time after the ship.
}

data Schedule is Json { half_hours: List<HalfHour> }

fn show(_: SignedIn<Text>, request: Request, period: Period) -> Schedule {
  now = Clock.now()
  database.read(request, state => {
    grid = state.grid_at(slot_at(now))
    span = period.slots(grid.now, slots_per_day, now)
    Schedule { half_hours: describe(grid, state.standing(grid.now), span) }
  })
}

fn describe(grid: Grid, bookings: [Booking], span: Span) -> List<HalfHour> {
  (station, demand) = (grid.station, Demand(grid.now, bookings))
  var rows = List<HalfHour>(), burned = 0
  for slot in grid.now..span.end {
    booked = demand.at(slot)
    dispatch = station.dispatch(slot, booked)
    if slot > grid.now { burned += dispatch.diesel }  // The tank has been charged for `now`.
    if slot < span.start { continue }

    left = if grid.tank is some(tank) and slot < tank.ship {
      some(tank.left - burned)
    } else {
      none
    }

    rows.push(HalfHour {
      start: start_of(slot),
      base_kw: Thousandths.units(station.base_at(slot)),
      booked_kw: Thousandths.units(booked.running),
      peak_kw: Thousandths.units(station.base_at(slot) + booked.peak),
      available_kw: Thousandths.units(station.capacity_at(slot)),
      generators: station.running(dispatch.lineup, slot).map(number => Int(number)),
      litres: Thousandths.units(dispatch.diesel),
      litres_left: left.map(amount => Thousandths.units(amount)),
    })
  }

  rows
}

type Minutes = Int
  where 30 <= it <= 30 * max_booking_slots and it % 30 == 0,
    "must be a multiple of 30, up to 7 days"

type Count = Int where 1 <= it <= 200

data Wanted is http.Query {
  minutes: Minutes,
  from: Timestamp? = none,
  until: Timestamp? = none,
  limit: Count = 5,
}

data SuggestionView { start: Timestamp, end: Timestamp, extra_litres: Thousandths }
data Suggestions is Json { suggestions: List<SuggestionView> }

fn suggest(_: SignedIn<Text>, request: Request, id: Str, wanted: Wanted) -> Suggestions {
  now = Clock.now()
  database.read(request, state => {
    Equipment { running, surge, priority, .. } = error.found(state.equipment.get(id))
    grid = state.grid_at(slot_at(now))
    within =
      Period { from: wanted.from, until: wanted.until }.slots(grid.now + 1, max_booking_slots, now)
    wish = Wish { equipment: id, running, surge, priority, length: wanted.minutes / 30, within }
    (standing, waiting) = (state.standing(grid.now), state.waiting(grid.now))
    found = suggestions.suggest(grid, standing, waiting, wish, wanted.limit) catch refusal {
      fail views.explain(refusal)
    }

    Suggestions { suggestions: found.map(view) }
  })
}

fn view(suggestion: Suggestion) -> SuggestionView {
  SuggestionView {
    start: start_of(suggestion.span.start),
    end: start_of(suggestion.span.end),
    extra_litres: Thousandths.units(suggestion.extra_diesel),
  }
}
