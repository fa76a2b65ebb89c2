// The routes that look ahead through the half hours.
import error
import json { Json }
import time { Timestamp }
import server/http { Request, SignedIn }
import server/verbs { Verbs }
import ./demand { Booking, Demand }
import ./half_hours { horizon, Slot, slot_at, slot_from, slots_per_day, Span, start_of }
import ./plan { Grid }
import ./state { database }
import ./units { Thousandths }

pub fn add_routes(edit router: http.Router<Text>) { router.read("GET /schedule", show) }

data Period is http.Query { from: Timestamp? = none, until: Timestamp? = none }

// The half hours that lie wholly in the period, from `earliest` on and as far as can be booked.
fn Period.slots(self, earliest: Slot, default_length: Int, now: Moment) -> Span {
  start = max(@from.map(from => slot_from(from.moment())) else earliest, earliest)
  wanted_end = @until.map(until => slot_at(until.moment())) else start + default_length
  end = min(wanted_end, slot_from(now + horizon))
  if end <= start {
    fail error.bad_request("that period has no half hour in the next 366 days")
  }

  Span { start, end }
}

data HalfHour {
  start: Timestamp,
  base_kw: Thousandths,
  booked_kw: Thousandths,
  peak_kw: Thousandths,
  available_kw: Thousandths,
  generators: List<Int>,
  litres: Thousandths,
  litres_left: Thousandths?,  // At its end. Nobody knows it for the time after the ship.
}

data Schedule is Json { half_hours: List<HalfHour> }

fn show(_: SignedIn<Text>, request: Request, period: Period) -> Schedule {
  now = Clock.now()
  database.read(request, state => {
    grid = state.grid_at(slot_at(now))
    span = period.slots(grid.now, slots_per_day, now)
    Schedule { half_hours: describe(grid, state.standing(grid.now), span) }
  })
}

fn describe(grid: Grid, bookings: [Booking], span: Span) -> List<HalfHour> {
  (station, demand) = (grid.station, Demand(grid.now, bookings))
  var rows = List<HalfHour>(), burned = 0
  for slot in grid.now..span.end {
    booked = demand.at(slot)
    dispatch = station.dispatch(slot, booked)
    if slot > grid.now { burned += dispatch.diesel }  // The tank has been charged for `now`.
    if slot < span.start { continue }

    left = if grid.tank is some(tank) and slot < tank.ship {
      some(tank.left - burned)
    } else {
      none
    }

    rows.push(HalfHour {
      start: start_of(slot),
      base_kw: Thousandths.units(station.base_at(slot)),
      booked_kw: Thousandths.units(booked.running),
      peak_kw: Thousandths.units(station.base_at(slot) + booked.peak),
      available_kw: Thousandths.units(station.capacity_at(slot)),
      generators: station.running(dispatch.lineup, slot).map(number => Int(number)),
      litres: Thousandths.units(dispatch.diesel),
      litres_left: left.map(amount => Thousandths.units(amount)),
    })
  }

  rows
}
