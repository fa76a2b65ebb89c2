// Pauses essential bookings for the half hours in which they have no room.
import ./capacity { Headroom, is_within_capacity }
import ./demand { Booking, Demand, is_in_order }
import ./half_hours { Slot }
import ./station { Station }

// Whether it has room to run in this half hour, beside the homes and the bookings in `ahead`.
spec fn has_room_in(station: Station, ahead: [Booking], booking: Booking, slot: Slot) -> Bool {
  station.base_at(slot) + ahead.sum(other => other.peak_at(slot)) + booking.need_at(slot)
    <= station.available(slot)
}

// From `now` on, it's paused just where it's essential and has no room beside the essential ones
// in `ahead`. So no optional booking has any part in a pause.
spec fn is_paused_rightly(station: Station, now: Slot, ahead: [Booking], booking: Booking) -> Bool {
  every slot in max(booking.span.start, now)..booking.span.end {
    booking.runs_in(slot)
      == (booking.priority is not :essential(_)
        or has_room_in(station, ahead.filter(it => it.is_essential()), booking, slot))
  }
}

// Returns the bookings with their pauses worked out afresh from the half hour `now`.
pub fn work_out(station: Station, now: Slot, ordered: [Booking]) -> List<Booking> {
  proved require is_in_order(ordered)
  claim result.size == ordered.size and is_in_order(result)
  claim every i in 0..result.size { result[i].is_same_before(ordered[i], now) }
  claim every i in 0..result.size { is_paused_rightly(station, now, result[..i], result[i]) }
  claim is_within_capacity(station, now, result.filter(it => it.is_essential()))

  // Only more important bookings and its own past decide whether one runs. So taking the bookings
  // in turn comes to the same as taking the half hours in turn.
  end = ordered.filter(it => it.is_essential()).map(it => it.span.end).max() else now
  headroom = Headroom(station, now, end)
  var planned = List<Booking>(), ahead = Demand(now, [])
  for booking in ordered {
    var next = booking.resumed(now)
    if next.is_essential() {
      for slot in max(next.span.start, now)..next.span.end {
        if ahead.at(slot).peak + next.draw(slot).peak > headroom.at(slot) { next.pause(slot) }
      }

      ahead.add(next)
    }

    planned.push(next)
  }

  planned
}
