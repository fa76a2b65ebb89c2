// The routes for fuel readings, the reserve and the ship's date.
import error
import json { Json }
import time { Timestamp }
import server/http { Request, Response, SignedIn }
import server/verbs { Verbs }
import ./access { Operator }
import ./fuel { Tank }
import ./half_hours { horizon, Slot, slot_at, slot_from }
import ./entries { Mode }
import ./state { database, Reading, State }
import ./units { Litres }
import ./views { FuelView }

pub fn add_routes(edit router: http.Router<Text>) {
  router.read("GET /fuel", show)
  router.write("PATCH /fuel", enter)
}

fn show(_: SignedIn<Text>, request: Request) -> FuelView {
  now = slot_at(Clock.now())
  database.read(request, state => {
    views.fuel_outlook(state, state.grid_at(now))
      else fail error.new(404, "No fuel reading has been entered yet.", code: "fuel_unknown")
  })
}

// These come in one entry because a delivery changes both the level and the ship's date, and the
// new date alone would withdraw bookings for nothing.
data Entry { litres: Litres?, reserve_litres: Litres?, ship_arrives: Timestamp? }
Entry is Json { null_is_none = false }

fn enter(operator: Operator, request: Request, mode: Mode, entry: Entry) -> Response {
  entries.as_operator(request, operator, mode, (state, tx) => apply(edit state, entry, tx.now))
}

fn apply(edit state: State, entry: Entry, now: Moment) {
  was = state.grid.tank
  reserve = error.check_field(
    "reserve_litres",
    entry.reserve_litres?.units else was?.reserve,
    "is needed the first time",
  )
  arrival = entry.ship_arrives.map(arrives => ship_slot(arrives.moment(), now))
  ship = error.check_field("ship_arrives", arrival else was?.ship, "is needed the first time")
  measured =
    entry.litres.map(litres => take_reading(edit state, Reading { amount: litres.units, at: now }))
  tank = Tank {
    left: error.check_field("litres", measured else was?.left, "is needed the first time"),
    reserve,
    ship,
  }

  // With no date to project to, even an empty tank would withdraw nothing.
  if tank.is_ship_due(slot_at(now)) {
    fail error.conflict("The ship's date has passed. Give ship_arrives too.", code: "ship_overdue")
  }

  // The date was kept, so either it or this entry was made under a clock that's far out.
  if tank.ship > slot_from(now + horizon) {
    fail error.conflict(
      "The ship's date is over 366 days away. Check the clock, or give ship_arrives too.",
      code: "ship_too_far",
    )
  }

  state.grid.tank = tank
}

fn ship_slot(arrives: Moment, now: Moment) -> Slot {
  if not (now < arrives <= now + horizon) {
    fail error.bad_request("ship_arrives must be within the next 366 days")
  }

  slot_from(arrives)
}

// Returns what will be left at the end of this half hour, as if none of it had been burned yet.
fn take_reading(edit state: State, reading: Reading) -> Int {
  // This may go back, which is how the plan recovers from a clock that was wrongly set ahead.
  now = slot_at(reading.at)
  state.grid.now = now
  for edit outage in state.grid.station.outages {
    if outage.began_at_entry { outage.from = min(outage.from, now) }
  }

  state.reading = reading
  reading.amount - fuel.burned(state.grid.station, state.planned(), now, now + 1)
}
