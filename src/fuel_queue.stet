// What's held for the bookings that wait for fuel. Those that come before an optional booking in
// the council's order are *ahead* of it. It's *held back* if it would take their diesel, by
// starting before the ship, or would take the room of one of them.
//
// A request, a move and a grant differ in who is ahead, and in what they already have:
// - A request has no place yet, and so comes last among its equals. A suggestion counts as one.
// - A move keeps its booking's place among its equals. It already has diesel and room, so it's held
//   back only for what it would take beyond those of its old time.
// - A grant keeps its place too. But the saved reasons are out of date while the waiting list is
//   being tried, so those ahead of it are the ones that earlier turns have just left waiting for
//   fuel.
//
// Grants and suggestions try many bookings against one queue, so they ask held_room.stet about the
// room. The checks in rules/waiting.stet find who is ahead of a request or a grant for themselves,
// so that they'd catch a slip here.
import ./capacity { Headroom }
import ./demand { Booking, Demand, Priority }
import ./half_hours { Span }
import ./plan { Grid }
import ./waiting_list { Turn, Waiting }

pub spec fn ahead_of_request(waiting: [Waiting], new: Booking) -> [Booking] {
  waiting
    .filter(it => {
      it.reason is :no_fuel and (it.booking.priority == new.priority or it.booking.outranks(new))
    })
    .map(it => it.booking)
}

pub spec fn ahead_of_move(waiting: [Waiting], moved: Booking) -> [Booking] {
  waiting.filter(it => it.reason is :no_fuel and it.booking.outranks(moved)).map(it => it.booking)
}

pub spec fn ahead_of_grant(earlier: [Turn]) -> [Booking] {
  earlier.filter(turn => turn.reason is some(:no_fuel)).map(turn => turn.booking)
}

// For a request for optional equipment of this priority.
pub fn find_ahead_of_request(waiting: [Waiting], priority: Priority) -> List<Booking> {
  claim every new: Booking {
    if new.priority == priority and not new.is_essential() {
      result == ahead_of_request(waiting, new)
    }
  }

  waiting
    .filter(it => it.reason is :no_fuel and it.booking.priority.level() <= priority.level())
    .map(it => it.booking)
}

pub fn find_ahead_of_move(waiting: [Waiting], moved: Booking) -> List<Booking> {
  claim result == ahead_of_move(waiting, moved)

  waiting
    .filter(it => it.reason is :no_fuel and it.booking.goes_before(moved))
    .map(it => it.booking)
}

pub spec fn takes_diesel(grid: Grid, ahead: [Booking], span: Span) -> Bool {
  grid.tank is some(tank) and span.start < tank.ship and not ahead.is_empty()
}

pub fn would_take_diesel(grid: Grid, ahead: [Booking], span: Span) -> Bool {
  claim result == takes_diesel(grid, ahead, span)

  not ahead.is_empty() and grid.is_before_ship(span.start)
}

pub spec fn move_burns_more(grid: Grid, others: [Booking], was: Booking, moved: Booking) -> Bool {
  grid.tank is some(tank)
    and tank.projected(grid.station, grid.now, others + [moved])
      < tank.projected(grid.station, grid.now, others + [was])
}

// A move may keep the diesel that it had. One that was for after the ship had none.
pub spec fn move_takes_diesel(
  grid: Grid,
  ahead: [Booking],
  others: [Booking],
  was: Booking,
  moved: Booking,
) -> Bool {
  takes_diesel(grid, ahead, moved.span)
    and grid.tank is some(tank)
    and (was.span.start >= tank.ship or move_burns_more(grid, others, was, moved))
}

pub fn move_would_take_diesel(
  grid: Grid,
  ahead: [Booking],
  others: [Booking],
  was: Booking,
  moved: Booking,
) -> Bool {
  claim result == move_takes_diesel(grid, ahead, others, was, moved)

  tank = grid.tank else return false
  would_take_diesel(grid, ahead, moved.span)
    and (not grid.is_before_ship(was.span.start)
      or tank.left_at_ship(grid.station, grid.now, others + [moved])
        < tank.left_at_ship(grid.station, grid.now, others + [was]))
}

// Whether a waiting booking has room beside the bookings `before`, and none beside those `after`.
pub spec fn loses_room(grid: Grid, before: [Booking], after: [Booking], waiter: Booking) -> Bool {
  grid.has_room_for(before, waiter) and not grid.has_room_for(after, waiter)
}

pub spec fn takes_room(grid: Grid, ahead: [Booking], before: [Booking], after: [Booking]) -> Bool {
  any waiter in ahead { loses_room(grid, before, after, waiter) }
}

pub fn would_take_room(grid: Grid, ahead: [Booking], before: [Booking], after: [Booking]) -> Bool {
  claim result == takes_room(grid, ahead, before, after)

  end = ahead.map(it => it.span.end).max() else return false
  (headroom, was, will_be) =
    (Headroom(grid.station, grid.now, end), Demand(grid.now, before), Demand(grid.now, after))
  for waiter in ahead {
    if not headroom.can_add(will_be, waiter) and headroom.can_add(was, waiter) { return true }
  }

  false
}

// For a request or a grant, which would be added to what's `booked`.
pub spec fn is_held_back(grid: Grid, ahead: [Booking], booked: [Booking], new: Booking) -> Bool {
  takes_diesel(grid, ahead, new.span) or takes_room(grid, ahead, booked, booked + [new])
}

// For a move. `others` is the rest of those that stand.
pub spec fn is_move_held_back(
  grid: Grid,
  ahead: [Booking],
  others: [Booking],
  was: Booking,
  moved: Booking,
) -> Bool {
  move_takes_diesel(grid, ahead, others, was, moved)
    or takes_room(grid, ahead, others + [was], others + [moved])
}

pub fn holds_back_request(grid: Grid, waiting: [Waiting], booked: [Booking], new: Booking) -> Bool {
  proved require not new.is_essential()
  claim result == is_held_back(grid, ahead_of_request(waiting, new), booked, new)

  ahead = find_ahead_of_request(waiting, new.priority)
  if ahead.is_empty() { return false }
  would_take_diesel(grid, ahead, new.span) or would_take_room(grid, ahead, booked, booked + [new])
}

pub fn holds_back_move(
  grid: Grid,
  waiting: [Waiting],
  others: [Booking],
  was: Booking,
  moved: Booking,
) -> Bool {
  claim result == is_move_held_back(grid, ahead_of_move(waiting, moved), others, was, moved)

  ahead = find_ahead_of_move(waiting, moved)
  if ahead.is_empty() { return false }
  move_would_take_diesel(grid, ahead, others, was, moved)
    or would_take_room(grid, ahead, others + [was], others + [moved])
}
