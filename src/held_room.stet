// The room that's held for bookings which wait for fuel. It's for trying many bookings or times
// against a long queue, where `fuel_queue.would_take_room` would be too slow.
import ./capacity { Headroom }
import ./demand { Booking, Demand }
import ./fuel_queue { takes_room }
import ./half_hours { Slot }
import ./plan { Grid }

// In each half hour from `first` on. Each booking only has to fit by itself, so what's held is the
// largest of their peaks, and not the total.
pub type HeldRoom { pub readonly first: Slot, watts: List<Size> = [] }

pub fn HeldRoom.at(self, slot: Slot) -> Size { @watts.get(slot - @first) else 0 }

// Whether it's held for just those of `ahead` that have room beside what's `booked`.
pub spec fn HeldRoom.is_for(self, grid: Grid, booked: [Booking], ahead: [Booking]) -> Bool {
  opaque
  @first == grid.now and every slot: Slot {
    is_enough = every it in ahead {
      if has_room(grid, booked, it) { it.peak_at(slot) <= @at(slot) }
    }

    is_needed = any it in ahead { has_room(grid, booked, it) and it.peak_at(slot) == @at(slot) }
    if slot >= @first { is_enough and (@at(slot) == 0 or is_needed) }
  }
}

spec fn has_room(grid: Grid, booked: [Booking], waiter: Booking) -> Bool {
  opaque
  grid.has_room_for(booked, waiter)
}

pub fn HeldRoom.new(grid: Grid, booked: [Booking], ahead: [Booking]) -> HeldRoom {
  claim result.is_for(grid, booked, ahead)

  var held = HeldRoom { first: grid.now }
  end = ahead.map(it => it.span.end).max() else return held
  (headroom, demand) = (Headroom(grid.station, grid.now, end), Demand(grid.now, booked))
  for done, waiter in ahead {
    // This is what `holding_one_more` carries from each waiter to the next.
    invariant held.is_for(grid, booked, ahead[..done])

    spec was = held
    if headroom.can_add(demand, waiter) { held.hold(waiter) }
    proof holding_one_more(was, held, grid, booked, ahead[..done], waiter)
  }

  held
}

// Whether it's what `was` held, and the waiter's room too.
pub spec fn HeldRoom.is_with(self, was: HeldRoom, waiter: Booking) -> Bool {
  @first == was.first and every slot: Slot {
    if slot >= @first { @at(slot) == max(was.at(slot), waiter.peak_at(slot)) }
  }
}

pub fn HeldRoom.hold(edit self, waiter: Booking) {
  claim @is_with(old self, waiter)

  if waiter.span.end <= @first { return }
  @watts.grow_to(waiter.span.end - @first, 0)
  for slot in max(waiter.span.start, @first)..waiter.span.end {
    @watts[slot - @first] = max(@watts[slot - @first], waiter.draw(slot).peak)
  }
}

// Whether `new` doesn't fit beside both what's `booked` and what's held.
pub spec fn HeldRoom.is_needed_by(self, grid: Grid, booked: [Booking], new: Booking) -> Bool {
  any slot in max(new.span.start, grid.now)..new.span.end {
    peak = booked.sum(it => it.peak_at(slot)) + new.peak_at(slot) + @at(slot)
    @at(slot) > 0 and grid.station.base_at(slot) + peak > grid.station.available(slot)
  }
}

// Whether `new` would take some of it, on top of the demand.
pub fn HeldRoom.is_taken_by(self, headroom: Headroom, demand: Demand, new: Booking) -> Bool {
  proved require every slot in max(new.span.start, @first)..new.span.end { headroom.covers(slot) }
  claim result == any slot in max(new.span.start, @first)..new.span.end {
    @at(slot) > 0 and demand.at(slot).peak + new.peak_at(slot) + @at(slot) > headroom.at(slot)
  }

  for slot in max(new.span.start, @first)..new.span.end {
    held = @at(slot)
    if held > 0 and demand.at(slot).peak + new.draw(slot).peak + held > headroom.at(slot) {
      return true
    }
  }

  false
}

pub proof fn holding_one_more(
  was: HeldRoom,
  held: HeldRoom,
  grid: Grid,
  booked: [Booking],
  ahead: [Booking],
  waiter: Booking,
) {
  require was.is_for(grid, booked, ahead)
  require if grid.has_room_for(booked, waiter) { held.is_with(was, waiter) } else { held == was }
  claim held.is_for(grid, booked, ahead + [waiter])
}

// A booking needs room that's held just when it would leave one of those ahead without room. If it
// doesn't, the same room is held once it's booked.
pub proof fn held_room_is_theirs(
  held: HeldRoom,
  grid: Grid,
  booked: [Booking],
  ahead: [Booking],
  new: Booking,
) {
  require held.is_for(grid, booked, ahead)
  claim held.first == grid.now
  claim held.is_needed_by(grid, booked, new) == takes_room(grid, ahead, booked, booked + [new])
  claim if not held.is_needed_by(grid, booked, new) { held.is_for(grid, booked + [new], ahead) }
}
