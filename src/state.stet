// The stored data, and the rules that every change to it has to pass.
import server/saved_state { Tx }
import server/store
import ./access
import ./capacity { is_within_capacity }
import ./demand { Booking, in_order, Priority, Rank }
import ./half_hours { horizon, Slot, slot_at, slot_from, Span }
import ./moving
import ./notices { Notice, Notices }
import ./pauses
import ./plan { Grid }
import ./units { Millilitres, Name, Watts }
import ./waiting_list { Shortage, Waiting }

// `surge` is all that it draws while it starts, and not an amount on top of `running`.
pub data Equipment {
  owner: Text,
  name: Name,
  running: Watts,
  surge: Watts,
  priority: Priority = :unranked,
} where 0 < running <= surge

pub Equipment is store.Row {
  version = 2

  // Equipment of the same rank goes by id, which is the order that version 1 showed.
  fn upgrade(take old: EquipmentV1) -> Equipment {
    priority: Priority = match old.priority {
      :essential => :essential(1)
      :ranked(rank) => :ranked(rank)
      :unranked => :unranked
    }

    Equipment { owner: old.owner, name: old.name, running: old.running, surge: old.surge, priority }
  }
}

type PriorityV1 = essential | ranked(Rank) | unranked

data EquipmentV1 {
  owner: Text,
  name: Name,
  running: Watts,
  surge: Watts,
  priority: PriorityV1 = :unranked,
} where 0 < running <= surge

pub EquipmentV1 is store.Row

pub data EquipmentIndexes { owner: store.Index<Text> }

pub EquipmentIndexes is store.Indexes<Text, Equipment> {
  fn add_keys(edit self, _id: Text, equipment: Equipment) { @owner.add(equipment.owner) }
}

pub data Wait { reason: Shortage, withdrawn_at: Moment? = none }

// One that's saved as waiting has lapsed once its time has come. The next change saves that.
pub type Status =
  | booked
  | cancelled(Moment)
  | withdrawn(Moment, Shortage)
  | waiting(Wait)
  | lapsed(Wait)

pub fn Status.reason(self) -> Shortage? {
  match self {
    :booked | :cancelled(_) => none
    :withdrawn(_, reason) => reason
    :waiting(wait) | :lapsed(wait) => wait.reason
  }
}

pub data SavedBooking {
  owner: Text,
  equipment: Text,
  span: Span,
  status: Status = :booked,
  began_waiting: Bool = false,  // Its request got 202, though that same change may have granted it.
  // These are as in `Booking`.
  paused: List<Bool> = [],
  stopped_in: Slot? = none,
}

// That's final only if it's under way.
pub fn SavedBooking.withdraw(edit self, now: Moment, reason: Shortage) {
  @status = if @span.start <= slot_at(now) {
    :withdrawn(now, reason)
  } else {
    :waiting(Wait { reason, withdrawn_at: now })
  }
}

// Why it was withdrawn, if it has been since it was as in `was`. It may now be waiting.
pub fn SavedBooking.withdrawal_since(self, was: SavedBooking?) -> Shortage? {
  if was is some(first) and first.status is :booked { @status.reason() } else { none }
}

pub fn SavedBooking.is_moved_since(self, was: SavedBooking?) -> Bool {
  was is some(first) and first.span != @span
}

// Whether it has been accepted, granted or moved since then.
fn SavedBooking.is_accepted_since(self, was: SavedBooking?) -> Bool {
  @is_moved_since(was) or (@status is :booked and was?.status is not some(:booked))
}

pub data BookingIndexes {
  owner: store.Index<Text>,
  standing_until: store.Index<Int>,
  waiting_from: store.Index<Int>,
}

pub BookingIndexes is store.Indexes<Text, SavedBooking> {
  fn add_keys(edit self, _id: Text, booking: SavedBooking) {
    @owner.add(booking.owner)
    if booking.status is :booked { @standing_until.add(booking.span.end) }
    if booking.status is :waiting(_) { @waiting_from.add(booking.span.start) }
  }
}

pub data Reading { amount: Millilitres, at: Moment }

pub type State {
  pub grid: Grid = Grid {},
  pub reading: Reading? = none,  // The latest, which the grid's tank was last set from.
  pub equipment: store.Table<Text, Equipment, store.InMemory, EquipmentIndexes> = store.Table(),
  pub bookings: store.Table<Text, SavedBooking, store.InMemory, BookingIndexes> = store.Table(),
  pub notices: Notices = Notices(),
}

pub State is store.Tables

pub const database = saved_state.Database<State>.new()

pub fn State.equipment_of(self, booking: SavedBooking) -> Equipment {
  @equipment.get(booking.equipment) else panic("equipment that has been booked is never removed")
}

// A booking has the priority that its equipment has today.
pub fn State.to_plan(self, id: Str, saved: SavedBooking) -> Booking {
  Equipment { running, surge, priority, .. } = @equipment_of(saved)
  Booking {
    id,
    equipment: saved.equipment,
    span: saved.span,
    running,
    surge,
    priority,
    paused: saved.paused,
    stopped_in: saved.stopped_in,
  }
}

// Whether it's saved for that time, is neither cancelled nor withdrawn, and has its equipment's
// figures.
pub spec fn State.holds(self, booking: Booking) -> Bool {
  @bookings.row(booking.id) is some(saved)
    and saved.status is :booked
    and (saved.equipment, saved.span) == (booking.equipment, booking.span)
    and @equipment.row(saved.equipment) is some(it)
    and (it.running, it.surge, it.priority) == (booking.running, booking.surge, booking.priority)
}

pub spec fn State.holds_pauses(self, booking: Booking) -> Bool {
  @bookings.row(booking.id) is some(saved)
    and (saved.paused, saved.stopped_in) == (booking.paused, booking.stopped_in)
}

// The bookings that are under way in the half hour `now` or still to come, in the order in which
// they were made.
pub fn State.standing(self, now: Slot) -> List<Booking> {
  // The rules below read this too, so they'd never notice a booking that it left out.
  claim every booking in result { @holds(booking) and booking.span.end > now }
  claim every booking in result { @holds_pauses(booking) }
  claim every id: Text {
    if @stands(id, now) {
      any booking in result { booking.id == id }
    }
  }

  rows = @bookings.all_by(it => it.standing_until).after(now).to_list()
  prove every row in rows { @bookings.row(row.0) == row.1 }
  prove every row in rows { row.1.status is :booked and row.1.span.end > now }
  prove every id: Text {
    if @stands(id, now) {
      any row in rows { row.0 == id }
    }
  }

  var found = List<Booking>()
  for done, (id, saved) in rows {
    invariant found.size == done
    invariant every i in 0..done {
      found[i].id == rows[i].0
        and found[i].span.end > now
        and @holds(found[i])
        and @holds_pauses(found[i])
    }

    found.push(@to_plan(id, saved))
  }

  prove every id: Text {
    if @stands(id, now) {
      any booking in found { booking.id == id }
    }
  }

  found.sorted_by(booking => booking.id[..])
}

spec fn State.stands(self, id: Text, now: Slot) -> Bool {
  @bookings.row(id) is some(saved) and saved.status is :booked and saved.span.end > now
}

// The bookings that still wait in the half hour `now`, in the council's order.
pub fn State.waiting(self, now: Slot) -> List<Waiting> {
  claim waiting_list.is_in_order(result)
  claim every it in result { @holds_waiting(it) and it.booking.span.start > now }
  claim every id: Text {
    if @waits(id, now) {
      any it in result { it.booking.id == id }
    }
  }

  rows = @bookings.all_by(it => it.waiting_from).after(now).to_list()
  prove every row in rows { @bookings.row(row.0) == row.1 }
  prove every row in rows { row.1.status is :waiting(_) and row.1.span.start > now }
  prove every id: Text {
    if @waits(id, now) {
      any row in rows { row.0 == id }
    }
  }

  var found = List<Waiting>()
  for done, (id, saved) in rows {
    invariant found.size == done
    invariant every i in 0..done {
      found[i].booking.id == rows[i].0
        and found[i].booking.span.start > now
        and @holds_waiting(found[i])
    }

    reason = saved.status.reason() else panic("a waiting booking has a reason")
    found.push(Waiting { booking: @to_plan(id, saved), reason })
  }

  prove every id: Text {
    if @waits(id, now) {
      any it in found { it.booking.id == id }
    }
  }

  waiting_list.in_order(found)
}

spec fn State.waits(self, id: Text, now: Slot) -> Bool {
  @bookings.row(id) is some(saved) and saved.status is :waiting(_) and saved.span.start > now
}

// Whether it's saved as waiting for that time and reason, and has its equipment's figures.
pub spec fn State.holds_waiting(self, waiting: Waiting) -> Bool {
  Waiting { booking, reason } = waiting
  @bookings.row(booking.id) is some(saved)
    and saved.status is :waiting(wait)
    and (saved.equipment, saved.span, wait.reason) == (booking.equipment, booking.span, reason)
    and (saved.paused, saved.stopped_in) == (booking.paused, booking.stopped_in)
    and @equipment.row(saved.equipment) is some(it)
    and (it.running, it.surge, it.priority) == (booking.running, booking.surge, booking.priority)
}

// The bookings that stand, in the council's order, with their pauses worked out afresh.
pub fn State.planned(self) -> List<Booking> {
  claim every booking in result { @holds(booking) }
  claim every id: Text {
    if @stands(id, @grid.now) {
      any booking in result { booking.id == id }
    }
  }

  claim is_within_capacity(@grid.station, @grid.now, result.filter(it => it.is_essential()))

  pauses.work_out(@grid.station, @grid.now, in_order(@standing(@grid.now)))
}

// The saved grid is as of the last change. This is the grid as of a later half hour.
pub fn State.grid_at(self, now: Slot) -> Grid {
  var grid = @grid
  if now > grid.now { grid.catch_up(@standing(grid.now), now) }
  grid
}

pub State is saved_state.Stored {
  keeps_members = true

  // Notices come from what a change did to the bookings, so no route can forget one, and they're
  // saved with it.
  fn add_to_change(before: State, edit after: State, edit tx: Tx) {
    for booking in in_order(after.changed_since(before, (_, _) => true)) {
      now = after.bookings.get(booking.id) else panic("a booking is never removed")
      was = before.bookings.get(booking.id)
      if was is some(first) and now.is_moved_since(was) {
        after.notices.keep_times(now.owner, booking.id, first.span)
      }

      event = notices.event_of(was, now, tx) else continue
      after.notices.add(now.owner, Notice { at: tx.now, booking: booking.id, event })
    }
  }

  // The routes don't rely on these, which are for the day that one of them has a bug. All are
  // checked at each change, and those that use `keeps_rule` are also proved of every route.
  fn rules(before: State, after: State, edit tx: Tx) {
    State { grid, reading, equipment, bookings, .. } = after
    standing = after.standing(grid.now)

    keeps_priorities = equipment.all_changes(before.equipment, (_, was, now) => {
      (was?.priority else :unranked) == (now?.priority else :unranked)
    })

    // The other rules look ahead from the plan's half hour, so they'd miss any before it that are
    // really still to come. A cancellation may still move pauses, and change why a booking waits.
    decides_nothing = grid == before.grid
      and reading == before.reading
      and keeps_priorities
      and bookings.all_changes(before.bookings, (_, was, now) => {
        was is not none
          and now is some(booking)
          and booking.withdrawal_since(was) is none
          and not booking.is_accepted_since(was)
      })

    is_on_time = decides_nothing or grid.now == slot_at(tx.now)
    kept_time = tx.keeps_rule("the plan is only changed as of the clock's half hour", is_on_time)
    proved require kept_time

    is_no_fuel_entry = reading == before.reading and grid.tank?.ship == before.grid.tank?.ship
    is_ship_near = is_no_fuel_entry
      or (grid.tank.map(tank => tank.ship <= slot_from(tx.now + horizon)) else true)
    kept_ship = tx.keeps_rule("a fuel entry leaves the ship within 366 days", is_ship_near)
    proved require kept_ship

    fits = capacity.fits(grid.station, grid.now, standing)
    tx.guard_rule("booked demand is within the available capacity", fits)

    ordered = in_order(standing)
    is_up_to_date = pauses.work_out(grid.station, grid.now, ordered).map(it => it.paused)
      == ordered.map(it => it.paused)
    tx.guard_rule("a booking is paused just where it's essential and has no room", is_up_to_date)

    keeps_past = bookings.all_changes(before.bookings, (id, was, now) => {
      (first, last) = (was else return true, now else return true)
      clock = slot_at(tx.now)
      after.to_plan(id, first).resumed(clock).paused
        == after.to_plan(id, last).resumed(clock).paused
    })

    tx.guard_rule("pauses that are over stay as they were", keeps_past)

    counts_starts = bookings.all_changes(before.bookings, (id, was, now) => {
      (first, last) =
        (after.to_plan(id, was else return true), after.to_plan(id, now else return true))
      now?.status is not some(:booked)
        or not has_to_start(first, grid.now)
        or has_to_start(last, grid.now)
    })

    tx.guard_rule(
      "a load that has stopped needs its surge for the rest of the half hour",
      counts_starts,
    )

    added = after.changed_since(before, (was, now) => {
      now.is_accepted_since(was) and not after.is_essential(now)
    })

    adds_optional = not added.is_empty()
    keeps_reserve = not adds_optional or grid.has_fuel_for(standing)
    tx.guard_rule("a new, granted or moved optional booking leaves the reserve", keeps_reserve)

    // The rule above asks for more, and a second projection would be slow.
    is_rationed = adds_optional
      or (grid.tank.map(tank => tank.check_enough_have_gone(grid.station, grid.now, standing))
        else true)
    tx.guard_rule("the fuel is enough, or no optional booking stands before the ship", is_rationed)

    keeps_essentials = bookings.all_changes(before.bookings, (_, was, now) => {
      not (now is some(booking)
        and (booking.status is :withdrawn(_, _) or booking.withdrawal_since(was) is not none)
        and after.is_essential(booking))
    })

    kept_essentials = tx.keeps_rule("an essential booking is never withdrawn", keeps_essentials)
    proved require kept_essentials

    waiting = after.waiting(grid.now)
    tx.guard_rule(
      "an essential booking never waits",
      not waiting.any(it => it.booking.is_essential()),
    )

    // One that moves may keep the diesel that it had, and is judged before any grants.
    moved = after.changed_since(before, (was, now) => now.is_moved_since(was))
    arrived = added.filter(booking => not moved.has(booking))
    is_in_turn = (grid.tank.map(tank => waiting_list.check_none_jumped(waiting, arrived, tank.ship))
        else true)
      and not moved.any(booking => not booking.is_essential() and before.is_jump(grid, booking))
    tx.guard_rule("no optional booking gets diesel while one ahead waits for it", is_in_turn)

    // The withdrawals have to be right without these, so that a grant costs no booking anything.
    added_ids = Set.of(added.map(booking => booking.id))
    kept = standing.filter(booking => not added_ids.has(booking.id))
    crowded_out = after.withdrawn_since(before, :no_capacity)
    had_no_room = capacity.check_crowded_out(grid.station, grid.now, kept, in_order(crowded_out))
    tx.guard_rule("capacity is only withdrawn in favour of more important bookings", had_no_room)

    rationed = in_order(after.withdrawn_since(before, :no_fuel))
    had_to_go = match grid.tank {
      some(tank) => tank.check_each_had_to_go(grid.station, grid.now, kept, rationed)
      none => rationed.is_empty()
    }

    tx.guard_rule("fuel is withdrawn from the bottom of the order, and no further", had_to_go)

    keeps_room = not before.is_room_taken(grid, kept, added, waiting)
    tx.guard_rule("no optional booking takes the room of one ahead that waits for fuel", keeps_room)

    is_only_ended = bookings.all_changes(before.bookings, (_, was, now) => {
      if was is some(first) {
        now is some(last)
          and first.status is :booked | :waiting(_)
          and first == SavedBooking {
            ..last,
            span: first.span,
            status: first.status,
            paused: first.paused,
            stopped_in: first.stopped_in,
          }
      } else {
        true
      }
    })

    kept_bookings = tx.keeps_rule(
      "a booking is never removed or edited, except to move or pause it, have it wait or end it once",
      is_only_ended,
    )
    proved require kept_bookings

    is_moved_by_right = bookings.all_changes(before.bookings, (_, was, now) => {
      (first, last) = (was else return true, now else return true)
      first.span == last.span
        or (access.may_move(tx, first.owner)
          and last.span.end - last.span.start == first.span.end - first.span.start)
    })

    kept_mover = tx.keeps_rule(
      "only its owner moves a booking, and its length never changes",
      is_moved_by_right,
    )
    proved require kept_mover

    is_moved_in_time = bookings.all_changes(before.bookings, (_, was, now) => {
      (first, last) = (was else return true, now else return true)
      first.span == last.span
        or (first.status is :booked and min(first.span.start, last.span.start) > slot_at(tx.now))
    })

    kept_started =
      tx.keeps_rule("only a booking that stands is moved, between times to come", is_moved_in_time)
    proved require kept_started

    is_moved_whole = bookings.all_changes(before.bookings, (_, was, now) => {
      booking = now else return true
      not booking.is_moved_since(was) or (booking.status is :booked and booking.paused.is_empty())
    })

    tx.guard_rule("a move leaves its booking standing, with no pauses", is_moved_whole)

    ends_on_time = bookings.all_changes(before.bookings, (_, was, now) => {
      booking = now else return true
      has_started = booking.span.start <= slot_at(tx.now)
      match booking.status {
        :waiting(_) => not has_started
        :withdrawn(_, _) => has_started and booking.withdrawal_since(was) is not none
        :lapsed(_) => has_started and was?.status is some(:waiting(_))
        :booked => not (has_started and booking.is_accepted_since(was))
        :cancelled(_) => true
      }
    })

    tx.guard_rule("a booking waits until it starts, and no longer", ends_on_time)

    // The order among equals goes by id.
    is_newest = bookings.all_changes(before.bookings, (id, was, _) => {
      was is not none or before.bookings.all().after(id).limit(1).count() == 0
    })

    tx.guard_rule("a new booking's id sorts after every earlier one", is_newest)

    // Anyone's change may bring the grid up to date.
    is_by_operator =
      access.is_operator(tx) or (grid == before.grid_at(grid.now) and reading == before.reading)
    kept_grid =
      tx.keeps_rule("only the operator changes the generators or the fuel", is_by_operator)
    proved require kept_grid

    is_booked_by_owner = bookings.all_changes(before.bookings, (_, was, now) => {
      booking = now else return true
      was is not none
        or (booking.owner == after.equipment_of(booking).owner
          and access.may_book(tx, booking.owner))
    })

    kept_booker = tx.keeps_rule("only its owner books a piece of equipment", is_booked_by_owner)
    proved require kept_booker

    is_cancelled_by_right = bookings.all_changes(before.bookings, (_, _, now) => {
      booking = now else return true
      booking.status is not :cancelled(_) or access.may_cancel(tx, booking.owner)
    })

    kept_canceller =
      tx.keeps_rule("only its owner or the operator cancels a booking", is_cancelled_by_right)
    proved require kept_canceller

    is_ranked_by_council = access.is_council(tx) or keeps_priorities
    kept_ranks = tx.keeps_rule("only the council sets a priority", is_ranked_by_council)
    proved require kept_ranks

    // Bookings were accepted, and priorities given, for the figures that it was registered with.
    is_fixed = equipment.all_changes(before.equipment, (_, was, now) => {
      first = was else return true
      now is some(last) and first == Equipment { ..last, priority: first.priority }
    })

    kept_equipment =
      tx.keeps_rule("equipment is never removed or edited, except for its priority", is_fixed)
    proved require kept_equipment

    is_own = equipment.all_new_values(before.equipment, row => row.owner, id => id == tx.user_id)
    kept_owner = tx.keeps_rule("equipment belongs to the account that registered it", is_own)
    proved require kept_owner
  }
}

pub fn State.is_essential(self, booking: SavedBooking) -> Bool {
  @equipment_of(booking).priority is :essential(_)
}

// Whether it can only run in this half hour with room for its surge.
fn has_to_start(booking: Booking, slot: Slot) -> Bool {
  not booking.span.has(slot) or booking.is_paused(slot) or booking.draw(slot).peak == booking.surge
}

// The bookings that have been added or edited, and pass a test of how they were and how they are.
fn State.changed_since(
  self,
  before: State,
  is_wanted: fn(SavedBooking?, SavedBooking) -> Bool,
) -> List<Booking> {
  var changed = List<Booking>()
  _ = @bookings.all_changes(before.bookings, (id, was, now) => {
    if now is some(saved) and is_wanted(was, saved) { changed.push(@to_plan(id, saved)) }
    true
  })

  changed
}

// Whether taking one of these bookings to the time of `moved` would jump the queue for fuel.
fn State.is_jump(self, grid: Grid, moved: Booking) -> Bool {
  was = @to_plan(moved.id, @bookings.get(moved.id) else panic("only a saved booking is moved"))
  others = @standing(grid.now).filter(it => it.id != moved.id)
  moving.jumps_queue(grid, others, @waiting(grid.now), was, moved)
}

// Whether the optional bookings that a change has `added` to those it `kept` take the room of one
// that waits for fuel, or did until now, and is ahead of them all.
fn State.is_room_taken(
  self,
  grid: Grid,
  kept: [Booking],
  added: [Booking],
  waiting: [Waiting],
) -> Bool {
  first = added.min_by(it => it.place()) else return false
  ahead = waiting.filter(it => {
    reason_was = @bookings.get(it.booking.id)?.status.reason()
    it.booking.goes_before(first) and (it.reason is :no_fuel or reason_was is some(:no_fuel))
  })

  old_times = added.filter_map(it => {
    was = try @bookings.get(it.id)
    if was.status is :booked { some(@to_plan(it.id, was)) } else { none }
  })

  not ahead.is_empty()
    and grid.any_loses_room(kept + old_times, kept + added, ahead.map(it => it.booking))
}

fn State.withdrawn_since(self, before: State, shortage: Shortage) -> List<Booking> {
  @changed_since(before, (was, now) => now.withdrawal_since(was) == shortage)
}
