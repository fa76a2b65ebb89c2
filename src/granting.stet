// Decides which of the waiting bookings are granted.
import ./capacity { Headroom, is_within_capacity }
import ./demand { Booking, Demand }
import ./fuel { Budget }
import ./fuel_queue { ahead_of_grant, is_held_back, loses_room, takes_room }
import ./held_room { HeldRoom }
import ./plan { Grid }
import ./waiting_list { Shortage, Turn, Waiting }

spec fn granted(turns: [Turn]) -> [Booking] {
  turns.filter(turn => turn.reason is none).map(turn => turn.booking)
}

spec fn starts_before_ship(grid: Grid, booking: Booking) -> Bool {
  grid.tank is some(tank) and booking.span.start < tank.ship
}

// Why a booking still waits once those in `earlier` have had their turns, or none if it's granted.
spec fn verdict(
  grid: Grid,
  standing: [Booking],
  earlier: [Turn],
  booking: Booking,
  is_on_time: Bool,
) -> Shortage? {
  booked = standing + granted(earlier)
  if not grid.has_room_for(booked, booking) { return :no_capacity }
  is_in_turn = not is_held_back(grid, ahead_of_grant(earlier), booked, booking)
  if is_on_time and is_in_turn and grid.can_add_optional(booked, booking) { none } else { :no_fuel }
}

spec fn is_right(
  grid: Grid,
  standing: [Booking],
  earlier: [Turn],
  next: Waiting,
  just_withdrawn: Set<Text>,
  is_on_time: Bool,
  turn: Turn,
) -> Bool {
  opaque
  if just_withdrawn.has(next.booking.id) { return turn.reason == next.reason }
  turn.reason == verdict(grid, standing, earlier, next.booking, is_on_time)
}

// Whether each that was left waiting for fuel still has any room that it had at its turn.
spec fn none_lost_room(grid: Grid, standing: [Booking], turns: [Turn]) -> Bool {
  opaque
  every i in 0..turns.size {
    if turns[i].reason is some(:no_fuel) {
      not loses_room(
        grid,
        standing + granted(turns[..i]),
        standing + granted(turns),
        turns[i].booking,
      )
    }
  }
}

proof fn no_turn_takes_room(grid: Grid, standing: [Booking], earlier: [Turn], turn: Turn) {
  spec booked = standing + granted(earlier)

  require none_lost_room(grid, standing, earlier)
  require turn.reason is not none
    or not takes_room(grid, ahead_of_grant(earlier), booked, booked + [turn.booking])

  claim none_lost_room(grid, standing, earlier + [turn])

  turns = earlier + [turn]
  prove standing + granted(turns)
    == if turn.reason is none { booked + [turn.booking] } else { booked }
  prove every i in 0..earlier.size {
    if turns[i].reason is some(:no_fuel) {
      not loses_room(
        grid,
        standing + granted(turns[..i]),
        standing + granted(turns),
        turns[i].booking,
      )
    }
  } by {
    prove turns[..i] == earlier[..i]
    if earlier[i].reason is some(:no_fuel) {
      prove ahead_of_grant(earlier).has(earlier[i].booking)
      prove not loses_room(grid, standing + granted(earlier[..i]), booked, earlier[i].booking)
    }
  }
}

// Tries the waiting bookings one by one. Those in `just_withdrawn` keep their places and their
// reasons. A new request is refused unless the plan is at the clock's time, and so are these.
pub fn take_turns(
  grid: Grid,
  standing: [Booking],
  waiting: [Waiting],
  just_withdrawn: Set<Text>,
  is_on_time: Bool,
) -> List<Turn> {
  proved require waiting_list.is_in_order(waiting)
  proved require every it in waiting { it.booking.span.start > grid.now }
  claim result.size == waiting.size
  claim every i in 0..result.size {
    result[i].booking == waiting[i].booking
      and is_right(grid, standing, result[..i], waiting[i], just_withdrawn, is_on_time, result[i])
  }

  claim is_on_time or every turn in result { turn.reason is not none }

  // The harms: an overload, a broken reserve, and diesel or room that goes out of turn.
  claim if is_within_capacity(grid.station, grid.now, standing) {
    is_within_capacity(grid.station, grid.now, standing + granted(result))
  }

  claim granted(result).is_empty() or grid.is_above_reserve(standing + granted(result))
  claim every turn in result {
    every other in result {
      if turn.reason is none
          and starts_before_ship(grid, turn.booking)
          and other.reason is some(:no_fuel) {
        not other.booking.outranks(turn.booking)
      }
    }
  }

  claim none_lost_room(grid, standing, result)

  (station, now) = (grid.station, grid.now)
  headroom = Headroom(station, now, waiting.map(it => it.booking.span.end).max() else now)
  var budget = if is_on_time { grid.budget(standing) } else { none }
  var turns = List<Turn>(), demand = Demand(now, standing)
  var ahead = List<Booking>(), held = HeldRoom(grid, standing, [])
  for done, next in waiting {
    spec booked = standing + granted(turns)

    invariant turns.size == done
    invariant demand.first == now and demand.is_total_of(booked)
    invariant ahead == ahead_of_grant(turns)
    invariant held.is_for(grid, booked, ahead)
    invariant (budget is not none) == (is_on_time and grid.tank is some(tank) and now < tank.ship)
    invariant if budget is some(it) and grid.tank is some(tank) {
      it.is_for(tank, station, now, booked)
    }

    invariant every i in 0..done {
      is_right(grid, standing, turns[..i], waiting[i], just_withdrawn, is_on_time, turns[i])
    }

    invariant is_on_time or every turn in turns { turn.reason is not none }
    invariant if is_within_capacity(station, now, standing) {
      is_within_capacity(station, now, booked)
    }

    invariant granted(turns).is_empty() or grid.is_above_reserve(booked)
    invariant every i in 0..done { turns[i].booking == waiting[i].booking }
    invariant every i in 0..done {
      if turns[i].reason is none and starts_before_ship(grid, turns[i].booking) {
        every j in 0..i { turns[j].reason is not some(:no_fuel) }
      }
    }

    invariant none_lost_room(grid, standing, turns)

    booking = next.booking
    has_room = headroom.can_add(demand, booking)
    spec held_before = held
    proof held_room.held_room_is_theirs(held, grid, booked, ahead, booking)
    reason: Shortage? = if just_withdrawn.has(booking.id) {
      next.reason
    } else if not has_room {
      :no_capacity
    } else if fuel_queue.would_take_diesel(grid, ahead, booking.span) {
      :no_fuel
    } else if held.is_taken_by(headroom, demand, booking) {
      :no_fuel
    } else if edit budget is some(diesel) and diesel.try_spend(demand, booking) {
      none
    } else {
      :no_fuel
    }

    if reason is none { demand.add(booking) }
    if reason is some(:no_fuel) {
      if has_room { held.hold(booking) }
      proof held_room.holding_one_more(held_before, held, grid, booked, ahead, booking)
      ahead.push(booking)
    }

    prove is_right(grid, standing, turns, next, just_withdrawn, is_on_time, Turn {
      booking,
      reason,
    })

    proof no_turn_takes_room(grid, standing, turns, Turn { booking, reason })
    turns.push(Turn { booking, reason })
  }

  turns
}
