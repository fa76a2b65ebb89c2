// Projects the diesel until the next ship, and rations it when it would fall below the reserve.
import ./capacity { Split }
import ./demand { Booking, Demand, is_in_order }
import ./half_hours { horizon_slots, Slot }
import ./station { Draw, more_load_never_burns_less, Station, Supply }
import ./units { Millilitres }

pub data Tank {
  // A half hour is charged in full as it begins, so `left` is what there'll be at the end of the
  // one that's under way. It's negative if the plan has burned more than the last reading found.
  left: Int,
  reserve: Millilitres,
  ship: Slot,  // The first half hour that can burn the next ship's diesel.
}

// What the bookings draw in one half hour. No real list of them comes near the largest Size.
pub spec fn drawn_in(bookings: [Booking], slot: Int) -> Draw {
  Draw {
    running: bookings.sum(booking => booking.running_at(slot)).clamp(0, 1 << 56),
    peak: bookings.sum(booking => booking.peak_at(slot)).clamp(0, 1 << 56),
  }
}

// What the station burns in one half hour.
pub spec fn burned_in(station: Station, bookings: [Booking], at: Int) -> Int {
  slot = Slot.of(at) else return 0  // No real time is outside this type.
  station.dispatch(slot, drawn_in(bookings, slot)).diesel
}

// The millilitres that the station burns in the half hours from `from` up to `until`.
pub fn burned(station: Station, bookings: [Booking], from: Slot, until: Slot) -> Int {
  claim result == range_list(from, until).sum(slot => burned_in(station, bookings, slot))

  demand = Demand(from, bookings)
  var total = 0
  for slot in from..until {
    invariant total == range_list(from, slot).sum(done => burned_in(station, bookings, done))

    total += station.dispatch(slot, demand.at(slot)).diesel
  }

  total
}

pub spec fn Tank.projected(self, station: Station, now: Slot, bookings: [Booking]) -> Int {
  @left - range_list(now + 1, @ship).sum(slot => burned_in(station, bookings, slot))
}

// What will be left when the ship arrives. The level only falls until then, so that's its lowest.
pub fn Tank.left_at_ship(self, station: Station, now: Slot, bookings: [Booking]) -> Int {
  claim result == @projected(station, now, bookings)

  @left - burned(station, bookings, now + 1, @ship)
}

// Whether a half hour would end below the reserve if no ship came.
pub spec fn Tank.ends_short(
  self,
  station: Station,
  now: Slot,
  bookings: [Booking],
  slot: Int,
) -> Bool {
  @left - range_list(now + 1, slot + 1).sum(it => burned_in(station, bookings, it)) < @reserve
}

// The first that would, of the half hours that start within 366 days and before `until`.
pub fn Tank.reserve_reached(
  self,
  station: Station,
  now: Slot,
  bookings: [Booking],
  until: Int = Int.max_value(),
) -> Slot? {
  spec end = min(until, now + 366 * 48 + 1)
  claim if result is some(slot) {
    now <= slot < end and @ends_short(station, now, bookings, slot)
  }

  claim every slot in now..(result else end) { not @ends_short(station, now, bookings, slot) }

  demand = Demand(now, bookings)
  var left = @left
  for slot in now..min(until, now + horizon_slots + 1) {
    invariant left
      == @left - range_list(now + 1, slot).sum(done => burned_in(station, bookings, done))
    invariant every done in now..slot { not @ends_short(station, now, bookings, done) }

    if slot > now { left -= station.dispatch(slot, demand.at(slot)).diesel }
    if left < @reserve { return slot }
  }

  none
}

// How much more the station burns in one half hour if `new` is booked too.
pub spec fn extra_in(station: Station, bookings: [Booking], new: Booking, slot: Int) -> Int {
  burned_in(station, bookings + [new], slot) - burned_in(station, bookings, slot)
}

// The same, from its start up to `until`.
pub spec fn extra_until(station: Station, bookings: [Booking], new: Booking, until: Int) -> Int {
  range_list(new.span.start, until).sum(slot => extra_in(station, bookings, new, slot))
}

pub proof fn extra_comes_off_the_projection(
  tank: Tank,
  station: Station,
  now: Slot,
  bookings: [Booking],
  new: Booking,
) {
  require new.span.start > now
  claim tank.projected(station, now, bookings + [new])
    == tank.projected(station, now, bookings)
      - extra_until(station, bookings, new, min(new.span.end, tank.ship))

  prove every slot in now + 1..tank.ship {
    if not new.span.has(slot) { extra_in(station, bookings, new, slot) == 0 }
  }

  (start, end) = (new.span.start, min(new.span.end, tank.ship))
  if start < end {
    prove range_list(now + 1, start).sum(slot => extra_in(station, bookings, new, slot)) == 0
    prove range_list(end, tank.ship).sum(slot => extra_in(station, bookings, new, slot)) == 0
    prove range_list(now + 1, tank.ship)
      == range_list(now + 1, start) + range_list(start, end) + range_list(end, tank.ship)
  } else {
    prove range_list(now + 1, tank.ship).sum(slot => extra_in(station, bookings, new, slot)) == 0
  }

  prove range_list(now + 1, tank.ship).sum(slot => extra_in(station, bookings, new, slot))
    == extra_until(station, bookings, new, end)
}

// The diesel that's spare at the ship, for adding many bookings in turn without a projection for
// each. `supplies` has the half hours from `now` up to the ship.
pub type Budget {
  pub readonly tank: Tank,
  pub readonly now: Slot,
  pub readonly station: ProofOnly<Station>,
  pub readonly bookings: ProofOnly<List<Booking>>,
  spare: Int,
  supplies: List<Supply>,
}
  claim @spare == @tank.projected(@station, @now, @bookings) - @tank.reserve
  claim @supplies.size == @tank.ship - @now
  claim every slot in @now..@tank.ship { @supplies[slot - @now] == @station.supply(slot) }

pub spec fn Budget.is_for(
  self,
  tank: Tank,
  station: Station,
  now: Slot,
  bookings: [Booking],
) -> Bool {
  @tank == tank and identical(@station, station) and @now == now and @bookings == bookings
}

pub fn Budget.new(tank: Tank, station: Station, now: Slot, bookings: [Booking]) -> Budget {
  require now < tank.ship
  claim result.is_for(tank, station, now, bookings)

  Budget {
    tank,
    now,
    station: proof_only(station),
    bookings: proof_only(bookings),
    spare: tank.left_at_ship(station, now, bookings) - tank.reserve,
    supplies: List.filled_by(tank.ship - now, i => station.supply(now + i)),
  }
}

// Takes what `new` would burn before the ship, if that much is spare.
pub fn Budget.try_spend(edit self, demand: Demand, new: Booking) -> Bool {
  proved require demand.first == @now and demand.is_total_of(@bookings) and new.span.start > @now
  spec with_new = old @bookings + [new]
  claim result == (@tank.projected(@station, @now, with_new) >= @tank.reserve)
  claim @is_for(old @tank, old @station, old @now, if result { with_new } else { old @bookings })

  var extra = 0
  for slot in new.span.start..min(new.span.end, @tank.ship) {
    invariant extra == extra_until(@station, @bookings, new, slot)

    (supply, booked) = (@supplies[slot - @now], demand.at(slot))
    total = booked.plus(new.draw(slot))
    prove booked == drawn_in(@bookings, slot) and total == drawn_in(with_new, slot)
    extra += supply.dispatch(total).diesel - supply.dispatch(booked).diesel
  }

  proof extra_comes_off_the_projection(@tank, @station, @now, @bookings, new)
  if extra > @spare { return false }
  @spare -= extra
  @bookings = proof_only(with_new)
  true
}

// Bookings are judged only by the level at the ship. This shows that that's enough: the island
// isn't into its reserve at any earlier time either.
pub proof fn reserve_is_kept_throughout(
  tank: Tank,
  station: Station,
  now: Slot,
  bookings: [Booking],
  until: Slot,
) {
  require tank.projected(station, now, bookings) >= tank.reserve, now < until <= tank.ship
  claim tank.left - range_list(now + 1, until).sum(slot => burned_in(station, bookings, slot))
    >= tank.reserve
}

// Cancelling or withdrawing bookings never leaves less diesel at the ship.
pub proof fn fewer_leave_more(
  tank: Tank,
  station: Station,
  now: Slot,
  kept: [Booking],
  gone: [Booking],
  whole: [Booking],
) {
  require is_permutation(kept + gone, whole)
  claim tank.projected(station, now, kept) >= tank.projected(station, now, whole)

  prove every slot in now + 1..tank.ship {
    burned_in(station, kept, slot) <= burned_in(station, whole, slot)
  } by {
    more_load_never_burns_less(station, slot, drawn_in(kept, slot), drawn_in(whole, slot))
  }
}

pub fn Tank.keeps_reserve(self, station: Station, now: Slot, bookings: [Booking]) -> Bool {
  claim result == (@projected(station, now, bookings) >= @reserve)

  @left_at_ship(station, now, bookings) >= @reserve
}

// Nothing can be projected then, until the operator says when the next ship comes.
pub fn Tank.is_ship_due(self, now: Slot) -> Bool { @ship <= now }

// Whether a booking is optional, and is for a half hour that's still to begin before the ship.
pub spec fn Tank.is_at_stake(self, now: Slot, booking: Booking) -> Bool {
  booking.priority is not :essential(_) and any slot in now + 1..@ship { booking.span.has(slot) }
}

pub fn Tank.can_ration(self, now: Slot, booking: Booking) -> Bool {
  claim result == @is_at_stake(now, booking)

  first = max(booking.span.start, now + 1)
  not booking.is_essential() and first < min(booking.span.end, @ship)
}

// Optional bookings that aren't at stake make no difference to the diesel at the ship.
pub proof fn bystanders_burn_nothing(
  tank: Tank,
  station: Station,
  now: Slot,
  others: [Booking],
  bystanders: [Booking],
  whole: [Booking],
) {
  require is_permutation(others + bystanders, whole)
  require every it in bystanders { not it.is_essential() and not tank.is_at_stake(now, it) }
  claim tank.projected(station, now, others) == tank.projected(station, now, whole)

  prove every slot in now + 1..tank.ship {
    burned_in(station, others, slot) == burned_in(station, whole, slot)
  } by {
    prove bystanders.sum(booking => booking.running_at(slot)) == 0
    prove bystanders.sum(booking => booking.peak_at(slot)) == 0
  }
}

// Whether bookings were dropped from the bottom of the council's order until the reserve was safe,
// and no further.
pub spec fn Tank.is_fair(
  self,
  station: Station,
  now: Slot,
  kept: [Booking],
  dropped: [Booking],
) -> Bool {
  @enough_have_gone(station, now, kept) and @each_had_to_go(station, now, kept, dropped)
}

pub spec fn Tank.enough_have_gone(self, station: Station, now: Slot, kept: [Booking]) -> Bool {
  @projected(station, now, kept) >= @reserve
    or every booking in kept { not @is_at_stake(now, booking) }
}

// `dropped[0]` is the most important that went, and so the last to go.
pub spec fn Tank.each_had_to_go(
  self,
  station: Station,
  now: Slot,
  kept: [Booking],
  dropped: [Booking],
) -> Bool {
  only_optional_go = every booking in dropped { @is_at_stake(now, booking) }
  lowest_go_first = every gone in dropped {
    every booking in kept {
      if @is_at_stake(now, booking) { not gone.outranks(booking) }
    }
  }

  last_had_to_go = dropped.is_empty() or @projected(station, now, kept + [dropped[0]]) < @reserve
  only_optional_go and lowest_go_first and is_in_order(dropped) and last_had_to_go
}

// Checks `enough_have_gone` on what's stored, without the code that does the rationing.
pub fn Tank.check_enough_have_gone(self, station: Station, now: Slot, kept: [Booking]) -> Bool {
  claim result == @enough_have_gone(station, now, kept)

  not kept.any(booking => @can_ration(now, booking)) or @keeps_reserve(station, now, kept)
}

// The same for `each_had_to_go`.
pub fn Tank.check_each_had_to_go(
  self,
  station: Station,
  now: Slot,
  kept: [Booking],
  dropped: [Booking],
) -> Bool {
  proved require is_in_order(dropped)
  claim result == @each_had_to_go(station, now, kept, dropped)

  last = dropped.first() else return true
  dropped.all(booking => @can_ration(now, booking))
    and not kept.any(booking => @can_ration(now, booking) and last.goes_before(booking))
    and not @keeps_reserve(station, now, kept + [last])
}

// "And no further": a fair rationing couldn't have stopped at any earlier point, and so it drops
// nothing if the reserve was safe to begin with.
pub proof fn no_fewer_would_do(tank: Tank, station: Station, now: Slot, split: Split, spared: Int) {
  require tank.is_fair(station, now, split.kept, split.dropped), 1 <= spared <= split.dropped.size
  claim tank.projected(station, now, split.kept + split.dropped[..spared]) < tank.reserve

  Split { kept, dropped } = split
  fewer_leave_more(
    tank,
    station,
    now,
    kept + [dropped[0]],
    dropped[1..spared],
    kept + dropped[..spared],
  )
}

// Drops optional bookings from the bottom of the order, until the reserve is safe or none is left.
pub fn Tank.ration(self, station: Station, now: Slot, ordered: [Booking]) -> Split {
  proved require is_in_order(ordered)
  claim is_permutation(result.kept + result.dropped, ordered)
  claim @is_fair(station, now, result.kept, result.dropped)

  safe = ordered.filter(booking => not @can_ration(now, booking))
  at_stake = ordered.filter(booking => @can_ration(now, booking))
  count = @count_affordable(station, now, safe, at_stake)
  Split { kept: safe + at_stake[..count], dropped: copy at_stake[count..] }
}

// How many of the first of `at_stake` can be kept beside `safe`. More load never burns less, so
// this can search by halves.
fn Tank.count_affordable(
  self,
  station: Station,
  now: Slot,
  safe: [Booking],
  at_stake: [Booking],
) -> Size {
  claim result <= at_stake.size
  claim result == 0 or @projected(station, now, safe + at_stake[..result]) >= @reserve
  claim result == at_stake.size
    or @projected(station, now, safe + at_stake[..result + 1]) < @reserve

  var enough = 0, too_many = at_stake.size + 1, tried = at_stake.size  // They usually all fit.
  while enough + 1 < too_many {
    invariant if enough + 1 < too_many { enough < tried < too_many }

    // The reserve is safe with `enough` of them, and isn't with `too_many`, once each was tried.
    invariant (enough == 0 or @projected(station, now, safe + at_stake[..enough]) >= @reserve)
      and (too_many > at_stake.size
        or @projected(station, now, safe + at_stake[..too_many]) < @reserve)

    if @keeps_reserve(station, now, safe + at_stake[..tried]) {
      enough = tried
    } else {
      too_many = tried
    }

    tried = (enough + too_many) / 2
  }

  enough
}
