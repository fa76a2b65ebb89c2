// Keeps booked demand within the capacity of the generators.
import ./demand { Booking, Demand, in_order, is_in_order }
import ./half_hours { Slot, Span }
import ./station { Station }

// Whether the bookings, their surges and the homes fit in each half hour from `now` on. One in
// which no booking runs always passes, whatever the homes draw.
pub spec fn is_within_capacity(station: Station, now: Slot, bookings: [Booking]) -> Bool {
  every slot: Slot {
    peak = bookings.sum(booking => booking.peak_at(slot))
    if slot >= now and peak > 0 { station.base_at(slot) + peak <= station.available(slot) }
  }
}

pub fn fits(station: Station, now: Slot, bookings: [Booking]) -> Bool {
  claim result == is_within_capacity(station, now, bookings)

  demand = Demand(now, bookings)
  for slot in now..demand.end() {
    peak = demand.at(slot).peak
    if peak > 0 and station.base_at(slot) + peak > station.capacity_at(slot) { return false }
  }

  true
}

// What the generators can carry on top of the base load, in each half hour from `first`. It's
// worked out once, since going through the outages for each booking's half hours is slow.
pub type Headroom { first: Slot, watts: List<Int> }

spec fn Headroom.is_of(self, station: Station) -> Bool {
  every slot: Slot {
    if @first <= slot < @first + @watts.size {
      @watts[slot - @first] == station.available(slot) - station.base_at(slot)
    }
  }
}

pub fn Headroom.new(station: Station, first: Slot, end: Slot) -> Headroom {
  claim result.first == first and result.watts.size >= end - first and result.is_of(station)

  watts = List.filled_by(
    max(end - first, 0),
    i => station.capacity_at(first + i) - station.base_at(first + i),
  )
  Headroom { first, watts }
}

pub spec fn Headroom.covers(self, slot: Int) -> Bool { @first <= slot < @first + @watts.size }

pub fn Headroom.at(self, slot: Slot) -> Int { @watts[slot - @first] }

pub fn Headroom.can_add(self, demand: Demand, booking: Booking) -> Bool {
  require booking.span.end <= @first + @watts.size
  claim result == every slot in max(booking.span.start, @first)..booking.span.end {
    if booking.runs_in(slot) {
      demand.at(slot).peak + booking.peak_at(slot) <= @watts[slot - @first]
    }
  }

  for slot in max(booking.span.start, @first)..booking.span.end {
    peak = booking.draw(slot).peak
    if peak > 0 and demand.at(slot).peak + peak > @at(slot) { return false }
  }

  true
}

// Whether the generators can carry this booking, for what's left of it, on top of the demand.
pub fn has_room(station: Station, demand: Demand, booking: Booking) -> Bool {
  claim result == every slot in max(booking.span.start, demand.first)..booking.span.end {
    peak = demand.at(slot).peak + booking.peak_at(slot)
    if booking.runs_in(slot) { station.base_at(slot) + peak <= station.available(slot) }
  }

  Headroom(station, max(booking.span.start, demand.first), booking.span.end)
    .can_add(demand, booking)
}

pub data Split { kept: List<Booking> = [], dropped: List<Booking> = [] }

// What those of `others` that are at least as important as `booking` draw.
spec fn peak_ahead(others: [Booking], booking: Booking, slot: Int) -> Int {
  others.sum(other => if booking.outranks(other) { 0 } else { other.peak_at(slot) })
}

// Whether `booking` would have no room even if all the less important ones were dropped.
pub spec fn is_crowded_out(station: Station, now: Slot, kept: [Booking], booking: Booking) -> Bool {
  any slot in max(booking.span.start, now)..booking.span.end {
    peak = peak_ahead(kept, booking, slot) + booking.peak_at(slot)
    booking.runs_in(slot) and station.base_at(slot) + peak > station.available(slot)
  }
}

// Checks that on what's stored, without the code that does the sharing.
pub fn check_crowded_out(station: Station, now: Slot, kept: [Booking], dropped: [Booking]) -> Bool {
  proved require is_in_order(dropped)
  claim result == every booking in dropped { is_crowded_out(station, now, kept, booking) }

  if dropped.is_empty() { return true }
  headroom = Headroom(station, now, dropped.map(booking => booking.span.end).max() else now)
  ordered = in_order(kept)
  var ahead = Demand(now, []), count = 0
  for booking in dropped {
    invariant 0 <= count <= ordered.size
      and ahead.first == now
      and ahead.is_total_of(ordered[..count])

    while count < ordered.size and not booking.goes_before(ordered[count]) {
      invariant 0 <= count <= ordered.size
        and ahead.first == now
        and ahead.is_total_of(ordered[..count])
      invariant every i in 0..count { not booking.outranks(ordered[i]) }

      ahead.add(ordered[count])
      count += 1
    }

    prove every i in count..ordered.size { booking.outranks(ordered[i]) }
    prove every slot: Slot {
      peak_ahead(kept, booking, slot) == ordered[..count].sum(other => other.peak_at(slot))
    } by {
      prove peak_ahead(ordered[count..], booking, slot) == 0
      prove peak_ahead(ordered[..count], booking, slot)
        == ordered[..count].sum(other => other.peak_at(slot))
    }

    if headroom.can_add(ahead, booking) { return false }
  }

  true
}

// Gives the capacity to the most important bookings first, and drops those that then have no room.
pub fn share(station: Station, now: Slot, ordered: [Booking]) -> Split {
  proved require is_in_order(ordered)
  claim is_within_capacity(station, now, result.kept)
  claim every booking in result.dropped { is_crowded_out(station, now, result.kept, booking) }
  claim is_in_order(result.kept)
  claim is_permutation(result.kept + result.dropped, ordered)

  Shares { kept, dropped, .. } = share_rest(station, now, [], ordered, none)
  Split { kept, dropped }
}

// Those in `passed_over` had room, but were barred.
pub data Shares {
  kept: List<Booking> = [],
  dropped: List<Booking> = [],
  passed_over: List<Booking> = [],
}

pub fn is_barred(booking: Booking, barred: Span?) -> Bool {
  barred is some(span) and booking.span.overlaps(span)
}

// Shares out the capacity that `settled` leaves, among bookings that are less important than those.
// None of it goes to a booking that overlaps `barred`.
pub fn share_rest(
  station: Station,
  now: Slot,
  settled: [Booking],
  ordered: [Booking],
  barred: Span?,
) -> Shares {
  proved require is_within_capacity(station, now, settled) and is_in_order(ordered)
  proved require every booking in ordered {
    every other in settled { not booking.outranks(other) }
  }

  claim is_within_capacity(station, now, settled + result.kept)
  claim every booking in result.dropped {
    is_crowded_out(station, now, settled + result.kept, booking)
  }

  claim is_in_order(result.kept) and is_in_order(result.passed_over)
  claim every booking in result.kept { not is_barred(booking, barred) }
  claim every booking in result.passed_over { is_barred(booking, barred) }
  claim is_permutation(result.kept + result.dropped + result.passed_over, ordered)

  headroom = Headroom(station, now, ordered.map(booking => booking.span.end).max() else now)
  var shares = Shares {}, demand = Demand(now, settled)
  for done, booking in ordered {
    invariant demand.first == now and demand.is_total_of(settled + shares.kept)
    invariant is_within_capacity(station, now, settled + shares.kept)
    invariant every other in shares.dropped {
      is_crowded_out(station, now, settled + shares.kept, other)
    }

    invariant is_in_order(shares.kept) and is_in_order(shares.passed_over)
    invariant every other in shares.kept {
      not is_barred(other, barred)
        and every next in done..ordered.size { not ordered[next].outranks(other) }
    }

    invariant every other in shares.passed_over {
      is_barred(other, barred)
        and every next in done..ordered.size { not ordered[next].outranks(other) }
    }

    invariant is_permutation(shares.kept + shares.dropped + shares.passed_over, ordered[..done])

    if not headroom.can_add(demand, booking) {
      shares.dropped.push(booking)
    } else if is_barred(booking, barred) {
      shares.passed_over.push(booking)
    } else {
      demand.add(booking)
      shares.kept.push(booking)
    }
  }

  shares
}

pub proof fn fewer_stay_within_capacity(
  station: Station,
  now: Slot,
  split: Split,
  whole: [Booking],
) {
  require is_permutation(split.kept + split.dropped, whole), is_within_capacity(station, now, whole)
  claim is_within_capacity(station, now, split.kept)
}

// Nothing is crowded out while everything fits.
pub proof fn crowding_needs_a_shortage(
  station: Station,
  now: Slot,
  split: Split,
  whole: [Booking],
  booking: Booking,
) {
  require is_permutation(split.kept + split.dropped, whole), split.dropped.has(booking)
  require is_crowded_out(station, now, split.kept, booking)
  claim not is_within_capacity(station, now, whole)
}

// Only essential bookings are as important as an essential one, so only they can crowd it out.
pub proof fn essentials_dont_fit(
  station: Station,
  now: Slot,
  split: Split,
  whole: [Booking],
  booking: Booking,
) {
  require is_permutation(split.kept + split.dropped, whole)
  require booking.is_essential(), split.dropped.has(booking)
  require is_crowded_out(station, now, split.kept, booking)
  claim not is_within_capacity(station, now, whole.filter(other => other.is_essential()))

  prove every slot in max(booking.span.start, now)..booking.span.end {
    whole.filter(other => other.is_essential()).sum(other => other.peak_at(slot))
        >= peak_ahead(split.kept, booking, slot) + booking.peak_at(slot)
      and peak_ahead(split.kept, booking, slot) >= 0
  } by {
    filter_sum(whole, other => other.is_essential(), other => other.peak_at(slot))
    prove whole.filter(other => other.is_essential()).sum(other => other.peak_at(slot))
      >= peak_ahead(whole, booking, slot)
    permutation_sum(split.kept + split.dropped, whole, other => if booking.outranks(other) {
      0
    } else {
      other.peak_at(slot)
    })

    prove peak_ahead(split.dropped, booking, slot) >= booking.peak_at(slot)
  }
}

// A booking is still crowded out as long as all of those that are at least as important stay.
pub proof fn stays_crowded_out(
  station: Station,
  now: Slot,
  split: Split,
  whole: [Booking],
  added: [Booking],
  booking: Booking,
) {
  require is_permutation(split.kept + split.dropped, whole)
  require is_crowded_out(station, now, whole, booking)
  require every other in split.dropped { booking.outranks(other) }
  claim is_crowded_out(station, now, split.kept + added, booking)

  prove every slot in max(booking.span.start, now)..booking.span.end {
    peak_ahead(split.kept + added, booking, slot) >= peak_ahead(whole, booking, slot)
  }
}
