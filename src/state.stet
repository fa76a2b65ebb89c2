// The types of the stored data. The parts load it for planning, upgrade it and guard its changes.
part loading, upgrades
part rules, rules/clock, rules/capacity, rules/fuel, rules/withdrawals
part rules/records, rules/moves, rules/waiting, rules/rights

import server/saved_state { Tx }
import server/store
import ./access
import ./capacity { is_within_capacity }
import ./demand { Booking, in_order, Priority, Rank }
import ./fuel_queue
import ./half_hours { horizon, Slot, slot_at, slot_from, Span }
import ./notices { Notice, Notices }
import ./pauses
import ./plan { Grid }
import ./units { Millilitres, Name, Watts }
import ./waiting_list { Shortage, Waiting }

// `surge` is all that it draws while it starts, and not an amount on top of `running`.
pub data Equipment {
  owner: Text,
  name: Name,
  running: Watts,
  surge: Watts,
  priority: Priority = :unranked,
} where 0 < running <= surge

pub data EquipmentIndexes { owner: store.Index<Text> }

pub EquipmentIndexes is store.Indexes<Text, Equipment> {
  fn add_keys(edit self, _id: Text, equipment: Equipment) { @owner.add(equipment.owner) }
}

pub data Wait { reason: Shortage, withdrawn_at: Moment? = none }

// One that's saved as waiting has lapsed once its time has come. The next change saves that.
pub type Status =
  | booked
  | cancelled(Moment)
  | withdrawn(Moment, Shortage)
  | waiting(Wait)
  | lapsed(Wait)

pub fn Status.reason(self) -> Shortage? {
  match self {
    :booked | :cancelled(_) => none
    :withdrawn(_, reason) => reason
    :waiting(wait) | :lapsed(wait) => wait.reason
  }
}

pub data SavedBooking {
  owner: Text,
  equipment: Text,
  span: Span,
  status: Status = :booked,
  began_waiting: Bool = false,  // Its request got 202, though that same change may have granted it.
  // These are as in `Booking`.
  paused: List<Bool> = [],
  found_paused_in: Slot? = none,
}

pub SavedBooking is store.Row { found_paused_in as "stopped_in" }

// That's final only if it's under way.
pub fn SavedBooking.withdraw(edit self, now: Moment, reason: Shortage) {
  @status = if @span.start <= slot_at(now) {
    :withdrawn(now, reason)
  } else {
    :waiting(Wait { reason, withdrawn_at: now })
  }
}

// Why it was withdrawn, if it has been since it was as in `was`. It may now be waiting.
pub fn SavedBooking.withdrawal_since(self, was: SavedBooking?) -> Shortage? {
  if was?.status is some(:booked) { @status.reason() } else { none }
}

pub fn SavedBooking.is_moved_since(self, was: SavedBooking?) -> Bool {
  was is some(row) and row.span != @span
}

// Whether it has been made, granted or moved since it was as in `was`.
fn SavedBooking.is_accepted_since(self, was: SavedBooking?) -> Bool {
  @is_moved_since(was) or (@status is :booked and was?.status is not some(:booked))
}

pub data BookingIndexes {
  owner: store.Index<Text>,
  standing_until: store.Index<Int>,
  waiting_from: store.Index<Int>,
}

pub BookingIndexes is store.Indexes<Text, SavedBooking> {
  fn add_keys(edit self, _id: Text, booking: SavedBooking) {
    @owner.add(booking.owner)
    if booking.status is :booked { @standing_until.add(booking.span.end) }
    if booking.status is :waiting(_) { @waiting_from.add(booking.span.start) }
  }
}

pub data Reading { amount: Millilitres, at: Moment }

pub type State {
  pub grid: Grid = Grid {},
  pub reading: Reading? = none,  // The latest, which the grid's tank was last set from.
  pub equipment: store.Table<Text, Equipment, store.InMemory, EquipmentIndexes> = store.Table(),
  pub bookings: store.Table<Text, SavedBooking, store.InMemory, BookingIndexes> = store.Table(),
  pub notices: Notices = Notices(),
}

pub State is store.Tables

pub const database = saved_state.Database<State>.new()

// For an id that came from the state itself.
pub fn State.booking(self, id: Str) -> SavedBooking {
  @bookings.get(id) else panic("a booking is never removed")
}

pub fn State.equipment_of(self, booking: SavedBooking) -> Equipment {
  @equipment.get(booking.equipment) else panic("equipment that has been booked is never removed")
}

pub fn State.is_essential(self, booking: SavedBooking) -> Bool {
  @equipment_of(booking).priority is :essential(_)
}
