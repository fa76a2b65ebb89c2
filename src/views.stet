// How bookings appear in replies.
import json { Json }
import time { Timestamp }
import ./half_hours { Slot, start_of }
import ./state { SavedBooking, Shortage, State }

pub type Stage = booked | finished | cancelled | withdrawn

pub data BookingView is Json {
  id: Text,
  owner: Text,
  equipment: Text,
  equipment_name: Text,
  start: Timestamp,
  end: Timestamp,
  status: Stage,
  reason: Shortage? = none,
  stopped_at: Timestamp? = none,
}

pub fn booking(state: State, id: Str, saved: SavedBooking, now: Slot) -> BookingView {
  equipment = state.equipment_of(saved)
  view = BookingView {
    id,
    owner: equipment.owner,
    equipment: saved.equipment,
    equipment_name: equipment.name,
    start: start_of(saved.span.start),
    end: start_of(saved.span.end),
    status: :booked,
  }

  match saved.status {
    :booked => if saved.span.end <= now { BookingView { ..view, status: :finished } } else { view }
    :cancelled(at) => BookingView { ..view, status: :cancelled, stopped_at: Timestamp.of(at) }
    :withdrawn(at, reason) => BookingView {
      ..view,
      status: :withdrawn,
      reason,
      stopped_at: Timestamp.of(at),
    }
  }
}

// For an id that came from the state itself.
pub fn booking_by_id(state: State, id: Str) -> BookingView {
  booking(
    state,
    id,
    state.bookings.get(id) else panic("a booking is never removed"),
    state.grid.now,
  )
}
