// Decides which bookings are accepted and which are withdrawn. Each function here is given the
// bookings that stand, in any order.
import ./capacity { Headroom, is_crowded_out, is_within_capacity, Split }
import ./demand { Booking, Demand, in_order, is_in_order }
import ./fuel { Budget, bystanders_burn_nothing, Tank }
import ./fuel_queue { ahead_of_request, is_held_back, loses_room }
import ./half_hours { Slot, Span }
import ./station { Station }
import ./waiting_list { Waiting }

// Everything but the bookings, as of the half hour `now`. There's no tank until the first reading.
pub data Grid { station: Station = Station {}, now: Slot = 0, tank: Tank? = none }

// Moves on to a later half hour, and takes what has been burned meanwhile from the tank. It doesn't
// go back if the clock does, since those half hours would then be charged twice.
pub fn Grid.catch_up(edit self, bookings: [Booking], now: Slot) {
  claim @now == max(old @now, now) and identical(@station, old @station)
  claim if old @tank is some(was) {
    @tank is some(tank)
      and tank.reserve == was.reserve
      and tank.ship == was.ship
      and tank.left
        == was.left - range_list(old @now + 1, now + 1)
          .sum(slot => fuel.burned_in(old @station, bookings, slot))
  }

  // So time passing can't by itself take the projection below the reserve.
  claim if old @tank is some(was) and @tank is some(tank) and @now < tank.ship {
    tank.projected(@station, @now, bookings) == was.projected(@station, old @now, bookings)
  }

  if now <= @now { return }
  if edit @tank is some(tank) {
    tank.left -= fuel.burned(@station, bookings, @now + 1, now + 1)
  }

  @now = now
}

// The bookings that still stand, and those that are withdrawn, by the reason.
pub data Revision {
  kept: List<Booking>,
  no_capacity: List<Booking> = [],
  no_fuel: List<Booking> = [],
}

pub spec fn Grid.is_above_reserve(self, bookings: [Booking]) -> Bool {
  @tank is some(tank) and tank.projected(@station, @now, bookings) >= tank.reserve
}

// What holds of the bookings after any revision of them.
pub spec fn Grid.is_sound(self, bookings: [Booking], revision: Revision) -> Bool {
  Revision { kept, no_capacity, no_fuel } = revision
  is_within_capacity(@station, @now, kept)
    and is_permutation(kept + no_fuel + no_capacity, bookings)
    and (every booking in no_capacity + no_fuel { booking.priority is not :essential(_) })
    and (every booking in no_capacity { is_crowded_out(@station, @now, kept, booking) })
    and match @tank {
      some(tank) => tank.is_fair(@station, @now, kept, no_fuel)
      none => no_fuel.is_empty()
    }
}

// Withdraws the optional bookings that the generators or the fuel can no longer serve. The
// essential ones have already been paused wherever they have no room.
pub fn Grid.revise(self, bookings: [Booking]) -> Revision {
  proved require is_within_capacity(@station, @now, bookings.filter(it => it.is_essential()))
  claim succeeds  // An entry is a fact, which has to be recorded whatever is booked.
  claim @is_sound(bookings, result)
  claim if is_within_capacity(@station, @now, bookings) { result.no_capacity.is_empty() }

  by_capacity = capacity.share(@station, @now, in_order(bookings))
  prove if is_within_capacity(@station, @now, bookings) { by_capacity.dropped.is_empty() } by {
    if by_capacity.dropped.first() is some(booking) {
      capacity.crowding_needs_a_shortage(@station, @now, by_capacity, bookings, booking)
    }
  }

  prove every booking in by_capacity.dropped { not booking.is_essential() } by {
    if booking.is_essential() {
      capacity.essentials_dont_fit(@station, @now, by_capacity, bookings, booking)
    }
  }

  tank = @tank else return Revision { kept: by_capacity.kept, no_capacity: by_capacity.dropped }
  by_fuel = tank.ration(@station, @now, by_capacity.kept)
  proof capacity.fewer_stay_within_capacity(@station, @now, by_fuel, by_capacity.kept)

  if by_fuel.dropped.is_empty() {
    proof fuel.fewer_leave_more(tank, @station, @now, by_capacity.kept, [], by_fuel.kept)
    return Revision { kept: by_capacity.kept, no_capacity: by_capacity.dropped }
  }

  if by_capacity.dropped.is_empty() {
    return Revision { kept: by_fuel.kept, no_fuel: by_fuel.dropped }
  }

  @share_again(tank, bookings, by_capacity, by_fuel)
}

// What's withdrawn for fuel frees capacity, so that's shared again among the bookings below the
// last to go. Only those that burn nothing before the ship may take it.
fn Grid.share_again(
  self,
  tank: Tank,
  bookings: [Booking],
  by_capacity: Split,
  by_fuel: Split,
) -> Revision {
  proved require @tank == tank and not by_fuel.dropped.is_empty()
  proved require is_permutation(by_capacity.kept + by_capacity.dropped, bookings)
  proved require is_permutation(by_fuel.kept + by_fuel.dropped, by_capacity.kept)
  proved require is_within_capacity(@station, @now, by_fuel.kept)
  proved require tank.is_fair(@station, @now, by_fuel.kept, by_fuel.dropped)
  proved require every booking in by_capacity.dropped {
    not booking.is_essential() and is_crowded_out(@station, @now, by_capacity.kept, booking)
  }

  claim @is_sound(bookings, result)

  (station, now, last) = (@station, @now, by_fuel.dropped[0])
  settled = by_fuel.kept.filter(it => it.goes_before(last) or tank.can_ration(now, it))
  bystanders = by_fuel.kept.filter(it => not (it.goes_before(last) or tank.can_ration(now, it)))
  crowded_above = by_capacity.dropped.filter(it => it.goes_before(last))
  crowded_below = by_capacity.dropped.filter(it => not it.goes_before(last))
  prove is_permutation(settled + bystanders, by_fuel.kept)
  prove is_permutation(crowded_above + crowded_below, by_capacity.dropped)
  prove is_permutation([last] + by_fuel.dropped[1..], by_fuel.dropped)
  proof capacity.fewer_stay_within_capacity(
    station,
    now,
    Split { kept: settled, dropped: bystanders },
    by_fuel.kept,
  )

  below = in_order(by_fuel.dropped[1..] + bystanders[..] + crowded_below)
  prove every it in below { not it.outranks(last) and not it.is_essential() }
  prove every it in settled { not last.outranks(it) }
  again = capacity.share_rest(station, now, settled, below, Span { start: now + 1, end: tank.ship })
  kept = settled[..] + again.kept[..]

  // Whatever crowded out a booking above `last` is settled.
  prove every booking in crowded_above { is_crowded_out(station, now, kept, booking) } by {
    split = Split { kept: settled, dropped: bystanders + by_fuel.dropped }
    capacity.stays_crowded_out(station, now, split, by_capacity.kept, again.kept, booking)
  }

  // The diesel is as it was after the rationing, with or without `last`.
  prove every it in again.kept { not it.is_essential() and not tank.is_at_stake(now, it) }
  prove every it in again.passed_over { tank.can_ration(now, it) and not it.outranks(last) }
  prove tank.projected(station, now, kept) == tank.projected(station, now, by_fuel.kept) by {
    bystanders_burn_nothing(tank, station, now, settled, bystanders, by_fuel.kept)
    bystanders_burn_nothing(tank, station, now, settled, again.kept, kept)
  }

  prove tank.projected(station, now, kept + [last]) < tank.reserve by {
    bystanders_burn_nothing(tank, station, now, settled + [last], bystanders, by_fuel.kept + [last])
    bystanders_burn_nothing(tank, station, now, settled + [last], again.kept, kept + [last])
  }

  prove is_in_order([last] + again.passed_over)
  prove every it in kept {
    if tank.is_at_stake(now, it) { not last.outranks(it) }
  }

  prove every gone in [last] + again.passed_over {
    every it in kept {
      if tank.is_at_stake(now, it) { not gone.outranks(it) }
    }
  }

  Revision { kept, no_capacity: crowded_above + again.dropped, no_fuel: [last] + again.passed_over }
}

// Unless a cancellation moves a pause, the bookings that are left still fit, and if the reserve was
// safe then it still is.
pub proof fn cancelling_harms_nobody(grid: Grid, bookings: [Booking], index: Int) {
  require 0 <= index < bookings.size

  spec rest = bookings.without(index)
  claim if is_within_capacity(grid.station, grid.now, bookings) {
    is_within_capacity(grid.station, grid.now, rest)
  }

  claim if grid.is_above_reserve(bookings) { grid.is_above_reserve(rest) }

  if grid.tank is some(tank) {
    fuel.fewer_leave_more(tank, grid.station, grid.now, rest, [bookings[index]], bookings)
  }
}

pub type Refusal =
  | already_booked
  | no_capacity
  | fuel_unknown
  | ship_overdue
  | below_reserve
  | others_waiting

// Whether its equipment is already booked for some of that time, even if that booking is paused or
// waiting.
pub spec fn clashes(bookings: [Booking], waiting: [Waiting], new: Booking) -> Bool {
  any slot in new.span.start..new.span.end { is_taken(bookings, waiting, new.equipment, slot) }
}

pub spec fn is_taken(bookings: [Booking], waiting: [Waiting], equipment: Text, slot: Int) -> Bool {
  (any it in bookings { it.equipment == equipment and it.span.has(slot) }) or any it in waiting {
    it.booking.equipment == equipment and it.booking.span.has(slot)
  }
}

// The times for which a piece of equipment is booked.
pub fn times_taken(bookings: [Booking], waiting: [Waiting], equipment: Str) -> List<Span> {
  claim every slot: Int {
    (any span in result { span.has(slot) }) == is_taken(bookings, waiting, equipment, slot)
  }

  bookings.filter(it => it.equipment == equipment).map(it => it.span)
    + waiting.filter(it => it.booking.equipment == equipment).map(it => it.booking.span)
}

pub fn is_double_booked(bookings: [Booking], waiting: [Waiting], new: Booking) -> Bool {
  claim result == clashes(bookings, waiting, new)

  taken = times_taken(bookings, waiting, new.equipment)
  prove every span in taken {
    if span.overlaps(new.span) {
      is_taken(bookings, waiting, new.equipment, max(span.start, new.span.start))
    }
  }

  taken.any(span => span.overlaps(new.span))
}

// The tank that an optional booking is judged by. It fails if the fuel can't be projected.
pub fn Grid.known_tank(self) -> Tank {
  tank = @tank else fail Refusal.fuel_unknown
  if tank.is_ship_due(@now) { fail Refusal.ship_overdue }
  tank
}

// Whether the fuel can be projected, and stays at or above the reserve with these bookings.
pub fn Grid.has_fuel_for(self, bookings: [Booking]) -> Bool {
  claim result == (@tank is some(tank) and @now < tank.ship and @is_above_reserve(bookings))

  @tank is some(tank)
    and not tank.is_ship_due(@now)
    and tank.keeps_reserve(@station, @now, bookings)
}

// Returns none if the fuel can't be projected.
pub fn Grid.budget(self, bookings: [Booking]) -> Budget? {
  tank = try @tank
  if tank.is_ship_due(@now) { none } else { Budget(tank, @station, @now, bookings) }
}

pub fn Grid.is_before_ship(self, slot: Slot) -> Bool { @tank is some(tank) and slot < tank.ship }

pub spec fn Grid.has_room_for(self, bookings: [Booking], new: Booking) -> Bool {
  every slot in max(new.span.start, @now)..new.span.end {
    peak = bookings.sum(booking => booking.peak_at(slot)) + new.peak_at(slot)
    if new.runs_in(slot) { @station.base_at(slot) + peak <= @station.available(slot) }
  }
}

pub spec fn Grid.can_add_optional(self, bookings: [Booking], new: Booking) -> Bool {
  @has_room_for(bookings, new)
    and @tank is some(tank)
    and @now < tank.ship
    and @is_above_reserve(bookings + [new])
}

// Fails unless there's room and diesel to spare for an optional booking, whoever may be waiting.
pub fn Grid.check_spare(self, bookings: [Booking], new: Booking) {
  claim succeeds == @can_add_optional(bookings, new)

  if not capacity.has_room(@station, Demand(@now, bookings), new) { fail Refusal.no_capacity }
  if not @known_tank().keeps_reserve(@station, @now, bookings + [new]) {
    fail Refusal.below_reserve
  }
}

// Whether it can be booked without taking another booking's capacity.
pub spec fn Grid.is_open_to(self, bookings: [Booking], waiting: [Waiting], new: Booking) -> Bool {
  not clashes(bookings, waiting, new)
    and if new.priority is :essential(_) {
      @has_room_for(bookings, new)
    } else {
      @can_add_optional(bookings, new)
        and not is_held_back(self, ahead_of_request(waiting, new), bookings, new)
    }
}

// Adds a booking. An essential one takes capacity and fuel from optional ones, and may burn the
// reserve. It has to fit beside the essential ones that run, so it changes no pause. An optional
// one gets only what's spare, whatever its rank, and neither the diesel nor the room of one that
// waits for fuel ahead of it.
pub fn Grid.book(self, bookings: [Booking], waiting: [Waiting], new: Booking) -> Revision {
  claim if succeeds { result.kept.has(new) and not clashes(bookings, waiting, new) }
  claim if succeeds and is_within_capacity(@station, @now, bookings) {
    is_within_capacity(@station, @now, result.kept)
  }

  claim if new.is_essential() and succeeds { @is_sound(bookings + [new], result) }
  claim if new.is_essential() and fails {
    clashes(bookings, waiting, new)
      or not is_within_capacity(@station, @now, (bookings + [new]).filter(it => it.is_essential()))
  }

  claim if not new.is_essential() {
    succeeds
      == (@can_add_optional(bookings, new)
        and not clashes(bookings, waiting, new)
        and not is_held_back(self, ahead_of_request(waiting, new), bookings, new))
  }

  claim if not new.is_essential() and succeeds {
    result.kept == bookings + [new] and result.no_capacity.is_empty() and result.no_fuel.is_empty()
  }

  claim if @is_open_to(bookings, waiting, new) and is_within_capacity(@station, @now, bookings) {
    succeeds and result.no_capacity.is_empty()
  }

  // The harm: one that waits for fuel is left waiting for room, and so loses its turn for diesel.
  claim if not new.is_essential() and succeeds {
    every it in waiting {
      if it.reason is :no_fuel and not new.outranks(it.booking) {
        not loses_room(self, bookings, result.kept, it.booking)
      }
    }
  }

  if is_double_booked(bookings, waiting, new) { fail Refusal.already_booked }
  if new.is_essential() {
    with_new = bookings + [new]
    essentials = with_new.filter(it => it.is_essential())
    if not capacity.fits(@station, @now, essentials) { fail Refusal.no_capacity }
    return @revise(with_new)
  }

  @check_spare(bookings, new)
  if fuel_queue.holds_back_request(self, waiting, bookings, new) { fail Refusal.others_waiting }
  Revision { kept: bookings + [new] }
}
