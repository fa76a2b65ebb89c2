// How bookings, the fuel and refusals appear in replies.
import error
import json { Json }
import time { Timestamp }
import ./half_hours { Slot, start_of }
import ./plan { Grid, Refusal }
import ./state { SavedBooking, State }
import ./units { Thousandths }
import ./waiting_list { Shortage }

pub type Stage = booked | finished | cancelled | withdrawn | waiting | lapsed

pub data PauseView { start: Timestamp, end: Timestamp }

pub data BookingView is Json {
  id: Text,
  owner: Text,
  equipment: Text,
  equipment_name: Text,
  start: Timestamp,
  end: Timestamp,
  status: Stage,
  paused: List<PauseView>,
  needs_ship: Bool,
  reason: Shortage? = none,
  stopped_at: Timestamp? = none,  // When it was cancelled or withdrawn. A pause doesn't set it.
}

pub fn stage_of(saved: SavedBooking, now: Slot) -> Stage {
  match saved.status {
    :booked => if saved.span.end <= now { :finished } else { :booked }
    :cancelled(_) => :cancelled
    :withdrawn(_, _) => :withdrawn
    :waiting(_) => if saved.span.start <= now { :lapsed } else { :waiting }
    :lapsed(_) => :lapsed
  }
}

fn is_standing_optional(state: State, saved: SavedBooking, now: Slot) -> Bool {
  stage_of(saved, now) is :booked and not state.is_essential(saved)
}

// The projection is slow, so it's made once for all of them, and only as far as they need it.
pub fn bookings(state: State, rows: [(Text, SavedBooking)], now: Slot) -> List<BookingView> {
  ends = rows.filter(row => is_standing_optional(state, row.1, now)).map(row => row.1.span.end)
  reached = if ends.max() is some(until) {
    reserve_reached(state, state.grid_at(now), until)
  } else {
    none
  }

  rows.map(((id, saved)) => describe(state, id, saved, now, reached))
}

fn reserve_reached(state: State, grid: Grid, until: Slot) -> Timestamp? {
  tank = try grid.tank
  start_of(try tank.reserve_reached(grid.station, grid.now, state.standing(grid.now), until))
}

pub fn booking(state: State, id: Str, saved: SavedBooking, now: Slot) -> BookingView {
  bookings(state, [(id, saved)], now)[0]
}

// `reached` is when the reserve would be reached if no ship came.
pub fn describe(
  state: State,
  id: Str,
  saved: SavedBooking,
  now: Slot,
  reached: Timestamp?,
) -> BookingView {
  view = BookingView {
    id,
    owner: saved.owner,
    equipment: saved.equipment,
    equipment_name: state.equipment_of(saved).name,
    start: start_of(saved.span.start),
    end: start_of(saved.span.end),
    status: stage_of(saved, now),
    paused: state.to_plan(id, saved).pauses().map(pause => {
      PauseView { start: start_of(pause.start), end: start_of(pause.end) }
    }),
    needs_ship: is_standing_optional(state, saved, now)
      and reached is some(at)
      and at < start_of(saved.span.end),
  }

  match saved.status {
    :booked => view
    :cancelled(at) => BookingView { ..view, stopped_at: Timestamp.of(at) }
    :withdrawn(at, reason) => BookingView { ..view, reason, stopped_at: Timestamp.of(at) }
    :waiting(wait) | :lapsed(wait) => {
      stopped_at = wait.withdrawn_at.map(at => Timestamp.of(at))
      BookingView { ..view, reason: wait.reason, stopped_at }
    }
  }
}

// For an id that came from the state itself.
pub fn booking_by_id(state: State, id: Str) -> BookingView {
  booking(state, id, state.booking(id), state.grid.now)
}

pub fn bookings_by_id(state: State, ids: [Text]) -> List<BookingView> {
  bookings(state, state.bookings.get_all(ids), state.grid.now)
}

pub data FuelView {
  reading_litres: Thousandths,
  reading_at: Timestamp,
  estimated_litres: Thousandths,
  reserve_litres: Thousandths,
  ship_arrives: Timestamp,
  ship_overdue: Bool,
  litres_at_ship: Thousandths,
  below_reserve: Bool,
  reserve_reached: Timestamp?,
}

pub FuelView is Json { writes_null = true }

// Returns none before the first reading.
pub fn fuel_outlook(state: State, grid: Grid) -> FuelView? {
  (reading, tank) = (try state.reading, try grid.tank)
  standing = state.standing(grid.now)
  at_ship = tank.left_at_ship(grid.station, grid.now, standing)
  reached = tank.reserve_reached(grid.station, grid.now, standing)
  FuelView {
    reading_litres: Thousandths.units(reading.amount),
    reading_at: Timestamp.of(reading.at),
    estimated_litres: Thousandths.units(tank.left),
    reserve_litres: Thousandths.units(tank.reserve),
    ship_arrives: start_of(tank.ship),
    ship_overdue: tank.is_ship_due(grid.now),
    litres_at_ship: Thousandths.units(at_ship),
    below_reserve: at_ship < tank.reserve,
    reserve_reached: reached.map(slot => start_of(slot)),
  }
}

pub fn explain(refusal: Refusal) -> error.Error {
  error.conflict(refusal_message(refusal), code: "{refusal}")
}

table refusal_message(refusal: Refusal) -> error.Sentence {
  :already_booked => "That equipment is already booked for some of that time."
  :no_capacity    => "The generators can't carry that load, with its surge, for all of that time."
  :fuel_unknown   => "The operator hasn't entered a fuel reading yet."
  :ship_overdue   => "The ship's date has passed, and the operator hasn't entered the next."
  :below_reserve  => "The fuel would fall below the reserve before the ship arrives."
  :others_waiting => "A booking that's ahead of this one is waiting for diesel."
}
