// Pauses essential bookings for the half hours in which they have no room.
import ./capacity { Headroom, is_within_capacity }
import ./demand { Booking, Demand, in_order, is_in_order }
import ./half_hours { Slot }
import ./station { Station }

// Whether it has room to run in this half hour, beside the homes and the bookings in `ahead`.
spec fn has_room_in(station: Station, ahead: [Booking], booking: Booking, slot: Slot) -> Bool {
  station.base_at(slot) + ahead.sum(other => other.peak_at(slot)) + booking.need_at(slot)
    <= station.available(slot)
}

// From `now` on, it's paused just where it's essential and has no room beside the essential ones
// in `ahead`. So no optional booking has any part in a pause.
spec fn is_paused_rightly(station: Station, now: Slot, ahead: [Booking], booking: Booking) -> Bool {
  every slot in max(booking.span.start, now)..booking.span.end {
    booking.runs_in(slot)
      == (booking.priority is not :essential(_)
        or has_room_in(station, ahead.filter(it => it.is_essential()), booking, slot))
  }
}

// Returns the bookings with their pauses worked out afresh from the half hour `now`.
pub fn work_out(station: Station, now: Slot, ordered: [Booking]) -> List<Booking> {
  proved require is_in_order(ordered)
  claim result.size == ordered.size and is_in_order(result)
  claim every i in 0..result.size { result[i].is_same_before(ordered[i], now) }
  claim every i in 0..result.size { is_paused_rightly(station, now, result[..i], result[i]) }
  claim is_within_capacity(station, now, result.filter(it => it.is_essential()))

  // The harm: a load starts with no room for its surge. One that has stopped in this half hour, or
  // has started in it, needs that room for the rest of it. Any other needs what it did.
  claim every i in 0..result.size {
    was = ordered[i]
    if was.span.has(now) {
      result[i].need_at(now) == if was.runs_in(now) { was.need_at(now) } else { was.surge }
    }
  }

  // Only more important bookings and its own past decide whether one runs. So taking the bookings
  // in turn comes to the same as taking the half hours in turn.
  end = ordered.filter(it => it.is_essential()).map(it => it.span.end).max() else now
  headroom = Headroom(station, now, end)
  var planned = List<Booking>(), ahead = Demand(now, [])
  for done, booking in ordered {
    invariant planned.size == done
    invariant ahead.first == now and ahead.is_total_of(planned.filter(it => it.is_essential()))
    invariant every i in 0..done { planned[i].is_same_before(ordered[i], now) }
    invariant every i in 0..done { is_paused_rightly(station, now, planned[..i], planned[i]) }
    invariant is_within_capacity(station, now, planned.filter(it => it.is_essential()))

    var next = booking.reset_for_planning(now)
    if next.is_essential() {
      pause_where_full(edit next, headroom, ahead)
      ahead.add(next)
    }

    prove is_paused_rightly(station, now, planned, next)
    planned.push(next)
  }

  planned
}

fn pause_where_full(edit booking: Booking, headroom: Headroom, ahead: Demand) {
  spec from = max((old booking).span.start, ahead.first)
  proved require every slot in from..booking.span.end {
    booking.runs_in(slot) and headroom.covers(slot)
  }

  claim booking.is_same_before(old booking, ahead.first)
  claim every slot in from..booking.span.end {
    booking.runs_in(slot) == (ahead.at(slot).peak + booking.need_at(slot) <= headroom.at(slot))
  }

  for slot in max(booking.span.start, ahead.first)..booking.span.end {
    invariant every later in slot..booking.span.end { booking.runs_in(later) }

    if ahead.at(slot).peak + booking.draw(slot).peak > headroom.at(slot) { booking.pause(slot) }
  }
}

// Whether an essential booking would be paused at its new time, or would pause one of the `others`.
// It may keep room that it has now, and what follows from giving up the rest isn't held against it.
// So each half hour has to be no worse than it is now, or no worse than after a cancellation.
pub fn move_adds_a_pause(station: Station, now: Slot, others: [Booking], moved: Booking) -> Bool {
  as_now = in_order(others + [moved])
  as_if_cancelled = in_order(work_out(station, now, in_order(others)) + [moved])
  planned = work_out(station, now, as_now)
  newly_paused(as_now, planned).has_any(newly_paused(as_if_cancelled, planned))
}

// The half hours in which some booking is paused in `after` and not in `before`. They list the same
// bookings in the same order.
fn newly_paused(before: [Booking], after: [Booking]) -> Set<Int> {
  var slots = Set<Int>()
  for i, booking in after {
    for slot in booking.span.start..booking.span.start + booking.paused.size {
      if booking.is_paused(slot) and not before[i].is_paused(slot) { slots.add(slot) }
    }
  }

  slots
}
