// The stored data. rules.stet has what every change to it has to pass.
part rules, rules/clock, rules/capacity, rules/fuel, rules/withdrawals
part rules/records, rules/moves, rules/waiting, rules/rights

import server/saved_state { Tx }
import server/store
import ./access
import ./capacity { is_within_capacity }
import ./demand { Booking, in_order, Priority, Rank }
import ./half_hours { horizon, Slot, slot_at, slot_from, Span }
import ./moving
import ./notices { Notice, Notices }
import ./pauses
import ./plan { Grid }
import ./units { Millilitres, Name, Watts }
import ./waiting_list { Shortage, Waiting }

// `surge` is all that it draws while it starts, and not an amount on top of `running`.
pub data Equipment {
  owner: Text,
  name: Name,
  running: Watts,
  surge: Watts,
  priority: Priority = :unranked,
} where 0 < running <= surge

pub Equipment is store.Row {
  version = 2

  // Equipment of the same rank goes by id, which is the order that version 1 showed.
  fn upgrade(take old: EquipmentV1) -> Equipment {
    priority: Priority = match old.priority {
      :essential => :essential(1)
      :ranked(rank) => :ranked(rank)
      :unranked => :unranked
    }

    Equipment { owner: old.owner, name: old.name, running: old.running, surge: old.surge, priority }
  }
}

type PriorityV1 = essential | ranked(Rank) | unranked

data EquipmentV1 {
  owner: Text,
  name: Name,
  running: Watts,
  surge: Watts,
  priority: PriorityV1 = :unranked,
} where 0 < running <= surge

pub EquipmentV1 is store.Row

pub data EquipmentIndexes { owner: store.Index<Text> }

pub EquipmentIndexes is store.Indexes<Text, Equipment> {
  fn add_keys(edit self, _id: Text, equipment: Equipment) { @owner.add(equipment.owner) }
}

pub data Wait { reason: Shortage, withdrawn_at: Moment? = none }

// One that's saved as waiting has lapsed once its time has come. The next change saves that.
pub type Status =
  | booked
  | cancelled(Moment)
  | withdrawn(Moment, Shortage)
  | waiting(Wait)
  | lapsed(Wait)

pub fn Status.reason(self) -> Shortage? {
  match self {
    :booked | :cancelled(_) => none
    :withdrawn(_, reason) => reason
    :waiting(wait) | :lapsed(wait) => wait.reason
  }
}

pub data SavedBooking {
  owner: Text,
  equipment: Text,
  span: Span,
  status: Status = :booked,
  began_waiting: Bool = false,  // Its request got 202, though that same change may have granted it.
  // These are as in `Booking`.
  paused: List<Bool> = [],
  stopped_in: Slot? = none,
}

// That's final only if it's under way.
pub fn SavedBooking.withdraw(edit self, now: Moment, reason: Shortage) {
  @status = if @span.start <= slot_at(now) {
    :withdrawn(now, reason)
  } else {
    :waiting(Wait { reason, withdrawn_at: now })
  }
}

// Why it was withdrawn, if it has been since it was as in `was`. It may now be waiting.
pub fn SavedBooking.withdrawal_since(self, was: SavedBooking?) -> Shortage? {
  if was is some(first) and first.status is :booked { @status.reason() } else { none }
}

pub fn SavedBooking.is_moved_since(self, was: SavedBooking?) -> Bool {
  was is some(first) and first.span != @span
}

// Whether it has been made, granted or moved since it was as in `was`.
fn SavedBooking.is_accepted_since(self, was: SavedBooking?) -> Bool {
  @is_moved_since(was) or (@status is :booked and was?.status is not some(:booked))
}

pub data BookingIndexes {
  owner: store.Index<Text>,
  standing_until: store.Index<Int>,
  waiting_from: store.Index<Int>,
}

pub BookingIndexes is store.Indexes<Text, SavedBooking> {
  fn add_keys(edit self, _id: Text, booking: SavedBooking) {
    @owner.add(booking.owner)
    if booking.status is :booked { @standing_until.add(booking.span.end) }
    if booking.status is :waiting(_) { @waiting_from.add(booking.span.start) }
  }
}

pub data Reading { amount: Millilitres, at: Moment }

pub type State {
  pub grid: Grid = Grid {},
  pub reading: Reading? = none,  // The latest, which the grid's tank was last set from.
  pub equipment: store.Table<Text, Equipment, store.InMemory, EquipmentIndexes> = store.Table(),
  pub bookings: store.Table<Text, SavedBooking, store.InMemory, BookingIndexes> = store.Table(),
  pub notices: Notices = Notices(),
}

pub State is store.Tables

pub const database = saved_state.Database<State>.new()

// For an id that came from the state itself.
pub fn State.booking(self, id: Str) -> SavedBooking {
  @bookings.get(id) else panic("a booking is never removed")
}

pub fn State.equipment_of(self, booking: SavedBooking) -> Equipment {
  @equipment.get(booking.equipment) else panic("equipment that has been booked is never removed")
}

// A booking has the priority that its equipment has today.
pub fn State.to_plan(self, id: Str, saved: SavedBooking) -> Booking {
  Equipment { running, surge, priority, .. } = @equipment_of(saved)
  Booking {
    id,
    equipment: saved.equipment,
    span: saved.span,
    running,
    surge,
    priority,
    paused: saved.paused,
    stopped_in: saved.stopped_in,
  }
}

// Whether it's saved for that time, is neither cancelled nor withdrawn, and has its equipment's
// figures.
pub spec fn State.holds(self, booking: Booking) -> Bool {
  @bookings.row(booking.id) is some(saved)
    and saved.status is :booked
    and (saved.equipment, saved.span) == (booking.equipment, booking.span)
    and @equipment.row(saved.equipment) is some(it)
    and (it.running, it.surge, it.priority) == (booking.running, booking.surge, booking.priority)
}

pub spec fn State.holds_pauses(self, booking: Booking) -> Bool {
  @bookings.row(booking.id) is some(saved)
    and (saved.paused, saved.stopped_in) == (booking.paused, booking.stopped_in)
}

// The bookings that are under way in the half hour `now` or still to come, in the order in which
// they were made.
pub fn State.standing(self, now: Slot) -> List<Booking> {
  // The rules below read this too, so they'd never notice a booking that it left out.
  claim every booking in result { @holds(booking) and booking.span.end > now }
  claim every booking in result { @holds_pauses(booking) }
  claim every id: Text {
    if @stands(id, now) {
      any booking in result { booking.id == id }
    }
  }

  rows = @bookings.all_by(it => it.standing_until).after(now).to_list()
  prove every row in rows { @bookings.row(row.0) == row.1 }
  prove every row in rows { row.1.status is :booked and row.1.span.end > now }
  prove every id: Text {
    if @stands(id, now) {
      any row in rows { row.0 == id }
    }
  }

  var found = List<Booking>()
  for done, (id, saved) in rows {
    invariant found.size == done
    invariant every i in 0..done {
      found[i].id == rows[i].0
        and found[i].span.end > now
        and @holds(found[i])
        and @holds_pauses(found[i])
    }

    found.push(@to_plan(id, saved))
  }

  prove every id: Text {
    if @stands(id, now) {
      any booking in found { booking.id == id }
    }
  }

  found.sorted_by(booking => booking.id[..])
}

spec fn State.stands(self, id: Text, now: Slot) -> Bool {
  @bookings.row(id) is some(saved) and saved.status is :booked and saved.span.end > now
}

// The bookings that still wait in the half hour `now`, in the council's order.
pub fn State.waiting(self, now: Slot) -> List<Waiting> {
  claim waiting_list.is_in_order(result)
  claim every it in result { @holds_waiting(it) and it.booking.span.start > now }
  claim every id: Text {
    if @waits(id, now) {
      any it in result { it.booking.id == id }
    }
  }

  rows = @bookings.all_by(it => it.waiting_from).after(now).to_list()
  prove every row in rows { @bookings.row(row.0) == row.1 }
  prove every row in rows { row.1.status is :waiting(_) and row.1.span.start > now }
  prove every id: Text {
    if @waits(id, now) {
      any row in rows { row.0 == id }
    }
  }

  var found = List<Waiting>()
  for done, (id, saved) in rows {
    invariant found.size == done
    invariant every i in 0..done {
      found[i].booking.id == rows[i].0
        and found[i].booking.span.start > now
        and @holds_waiting(found[i])
    }

    reason = saved.status.reason() else panic("a waiting booking has a reason")
    found.push(Waiting { booking: @to_plan(id, saved), reason })
  }

  prove every id: Text {
    if @waits(id, now) {
      any it in found { it.booking.id == id }
    }
  }

  waiting_list.in_order(found)
}

spec fn State.waits(self, id: Text, now: Slot) -> Bool {
  @bookings.row(id) is some(saved) and saved.status is :waiting(_) and saved.span.start > now
}

// Whether it's saved as waiting for that time and reason, and has its equipment's figures.
pub spec fn State.holds_waiting(self, waiting: Waiting) -> Bool {
  Waiting { booking, reason } = waiting
  @bookings.row(booking.id) is some(saved)
    and saved.status is :waiting(wait)
    and (saved.equipment, saved.span, wait.reason) == (booking.equipment, booking.span, reason)
    and (saved.paused, saved.stopped_in) == (booking.paused, booking.stopped_in)
    and @equipment.row(saved.equipment) is some(it)
    and (it.running, it.surge, it.priority) == (booking.running, booking.surge, booking.priority)
}

// The bookings that stand, in the council's order, with their pauses worked out afresh.
pub fn State.planned(self) -> List<Booking> {
  claim every booking in result { @holds(booking) }
  claim every id: Text {
    if @stands(id, @grid.now) {
      any booking in result { booking.id == id }
    }
  }

  claim is_within_capacity(@grid.station, @grid.now, result.filter(it => it.is_essential()))

  pauses.work_out(@grid.station, @grid.now, in_order(@standing(@grid.now)))
}

// The saved grid is as of the last change. This is the grid as of a later half hour.
pub fn State.grid_at(self, now: Slot) -> Grid {
  var grid = @grid
  if now > grid.now { grid.catch_up(@standing(grid.now), now) }
  grid
}

pub fn State.is_essential(self, booking: SavedBooking) -> Bool {
  @equipment_of(booking).priority is :essential(_)
}
