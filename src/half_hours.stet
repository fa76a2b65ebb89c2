// All planning is in half hours.
import time { Timestamp }

const slot_seconds = 1_800
pub const slots_per_day = 48

// How far ahead a ship, a booking or the end of an outage may be.
pub const horizon = 24h * 366
pub const horizon_slots = 366 * slots_per_day
pub const max_booking_slots = 7 * slots_per_day

// A half hour, numbered from the start of 1970 in UTC. The range covers every Moment.
pub type Slot = Int where -400_000_000 <= it <= 400_000_000

// The half hours from `start` up to `end`, which isn't one of them.
pub data Span { start: Slot, end: Slot } where start < end

pub fn Span.has(self, slot: Int) -> Bool { @start <= slot < @end }

pub fn Span.overlaps(self, other: Span) -> Bool { @start < other.end and other.start < @end }

// The half hour that is under way at this moment.
pub fn slot_at(moment: Moment) -> Slot { moment.micros().floor_div(slot_seconds * 1_000_000) }

// The first half hour that starts at this moment or later.
pub fn slot_from(moment: Moment) -> Slot { moment.micros().ceil_div(slot_seconds * 1_000_000) }

// Returns none unless a half hour starts at exactly this time.
pub fn slot_starting(at: Timestamp) -> Slot? {
  slot = slot_at(at.moment())
  if start_of(slot) == at { slot } else { none }
}

pub fn start_of(slot: Slot) -> Timestamp { Timestamp.of(Moment.from_seconds(slot * slot_seconds)) }
