// Finds the times at which a run of some equipment would burn the least extra diesel.
import ./demand { Booking, Demand, Priority }
import ./fuel { burned_in, extra_in, extra_until }
import ./fuel_queue { ahead_of_request, takes_diesel }
import ./half_hours { max_booking_slots, Slot, Span }
import ./held_room { HeldRoom }
import ./plan { clashes, Grid, is_taken }
import ./station { Draw, Station }
import ./units { Watts }
import ./waiting_list { Waiting }

pub type Length = Int where 1 <= it <= max_booking_slots

// A run of `length` half hours, anywhere in `within`.
pub data Wish {
  equipment: Text,
  running: Watts,
  surge: Watts,
  priority: Priority,
  length: Length,
  within: Span,
} where 0 < running <= surge

pub data Suggestion { span: Span, extra_diesel: Int }

spec fn Wish.allows(self, span: Span) -> Bool {
  @within.start <= span.start and span.end <= @within.end and span.end == span.start + @length
}

// The booking that its owner would make for that time. Its id makes no difference.
spec fn Wish.booking(self, span: Span) -> Booking {
  Booking {
    id: "",
    equipment: @equipment,
    span,
    running: @running,
    surge: @surge,
    priority: @priority,
  }
}

// Whether it's a time that was asked for and can be booked. `Grid.book` claims to accept those.
spec fn is_possible(
  grid: Grid,
  bookings: [Booking],
  waiting: [Waiting],
  wish: Wish,
  span: Span,
) -> Bool {
  opaque
  wish.allows(span) and grid.is_open_to(bookings, waiting, wish.booking(span))
}

spec fn extra_for(grid: Grid, bookings: [Booking], wish: Wish, span: Span) -> Int {
  opaque
  extra_until(grid.station, bookings, wish.booking(span), span.end)
}

spec fn Suggestion.beats(self, span: Span, extra_diesel: Int) -> Bool {
  @extra_diesel < extra_diesel or (@extra_diesel == extra_diesel and @span.start < span.start)
}

// Returns the best times that could be booked without taking capacity from another booking,
// cheapest first, and then earliest first. It fails if the load is optional and the fuel can't be
// projected.
pub fn suggest(
  grid: Grid,
  bookings: [Booking],
  waiting: [Waiting],
  wish: Wish,
  limit: Size,
) -> List<Suggestion> {
  require wish.within.start > grid.now
  claim succeeds
    == (wish.priority is :essential(_) or (grid.tank is some(tank) and grid.now < tank.ship))

  // Each one can be booked, and costs what it says.
  claim if succeeds {
    every found in result {
      is_possible(grid, bookings, waiting, wish, found.span)
        and found.extra_diesel == extra_for(grid, bookings, wish, found.span)
    }
  }

  // A time that could be booked is left out only if the list is full of better ones.
  claim if succeeds {
    every span: Span {
      if is_possible(grid, bookings, waiting, wish, span)
          and not result.any(found => found.span == span) {
        result.size == limit
          and every found in result { found.beats(span, extra_for(grid, bookings, wish, span)) }
      }
    }
  }

  claim if succeeds { result.size <= limit and is_best_first(result) }

  found = possible_times(grid, bookings, waiting, wish)
  ranked = found[..].sorted_by(it => (it.extra_diesel, it.span.start))
  copy ranked.first_items(limit)
}

spec fn is_best_first(found: [Suggestion]) -> Bool {
  every later in 0..found.size {
    every earlier in 0..later {
      found[earlier].beats(found[later].span, found[later].extra_diesel)
    }
  }
}

// The earliest comes first.
fn possible_times(
  grid: Grid,
  bookings: [Booking],
  waiting: [Waiting],
  wish: Wish,
) -> List<Suggestion> {
  require wish.within.start > grid.now
  claim succeeds
    == (wish.priority is :essential(_) or (grid.tank is some(tank) and grid.now < tank.ship))
  claim if succeeds {
    lists_all_before(grid, bookings, waiting, wish, result, wish.within.end)
  }

  is_optional = wish.priority is not :essential(_)
  ahead = if is_optional { fuel_queue.find_ahead_of_request(waiting, wish.priority) } else { [] }
  allowance = if is_optional { some(allowance_for_optional(grid, bookings)) } else { none }
  held = HeldRoom(grid, bookings, ahead)
  costs = Costs(grid, bookings, waiting, held, wish)
  var found = List<Suggestion>()
  for start in wish.within.start..wish.within.end - wish.length + 1 {
    invariant lists_all_before(grid, bookings, waiting, wish, found, start)

    span = Span { start, end: start + wish.length }
    proof price_is_right(grid, bookings, waiting, ahead, held, wish, costs, allowance, span)
    if fuel_queue.would_take_diesel(grid, ahead, span) { continue }
    price = costs.price(span, allowance)
    if price is some(extra_diesel) { found.push(Suggestion { span, extra_diesel }) }
  }

  found
}

spec fn lists_all_before(
  grid: Grid,
  bookings: [Booking],
  waiting: [Waiting],
  wish: Wish,
  found: [Suggestion],
  until: Int,
) -> Bool {
  each_is_right = every it in found {
    it.span.start < until
      and is_possible(grid, bookings, waiting, wish, it.span)
      and it.extra_diesel == extra_for(grid, bookings, wish, it.span)
  }

  none_is_missing = every span: Span {
    if span.start < until and is_possible(grid, bookings, waiting, wish, span) {
      any it in found { it.span == span }
    }
  }

  each_is_right and none_is_missing and found.all_distinct(it => it.span.start)
}

// How much more may be burned before the ship.
data Allowance { diesel: Int, ship: Slot }

spec fn Allowance.is_for(self, grid: Grid, bookings: [Booking]) -> Bool {
  grid.tank is some(tank)
    and grid.now < tank.ship
    and @ship == tank.ship
    and @diesel == tank.projected(grid.station, grid.now, bookings) - tank.reserve
}

fn allowance_for_optional(grid: Grid, bookings: [Booking]) -> Allowance {
  claim succeeds == (grid.tank is some(tank) and grid.now < tank.ship)
  claim if succeeds { result.is_for(grid, bookings) }

  tank = grid.known_tank()
  Allowance {
    diesel: tank.left_at_ship(grid.station, grid.now, bookings) - tank.reserve,
    ship: tank.ship,
  }
}

// The extra diesel for the equipment to start in a half hour, or to keep running through it. It's
// none if there's no room for that.
data Cost { to_start: Int? = none, to_continue: Int? = none }

// Those of each half hour from `first` on.
data Costs { first: Slot, by_slot: List<Cost> }

// Whether it has room in this half hour beside what's held, and its equipment is free then.
spec fn is_free(
  station: Station,
  bookings: [Booking],
  waiting: [Waiting],
  held: HeldRoom,
  new: Booking,
  slot: Slot,
) -> Bool {
  peak = bookings.sum(other => other.peak_at(slot)) + new.peak_at(slot) + held.at(slot)
  station.base_at(slot) + peak <= station.available(slot)
    and not is_taken(bookings, waiting, new.equipment, slot)
}

// Whether it's right for every run that covers this half hour.
spec fn Cost.is_right(
  self,
  station: Station,
  bookings: [Booking],
  waiting: [Waiting],
  held: HeldRoom,
  wish: Wish,
  slot: Slot,
) -> Bool {
  opaque
  every span: Span {
    if span.has(slot) {
      new = wish.booking(span)
      match if slot == span.start { @to_start } else { @to_continue } {
        some(extra) => is_free(station, bookings, waiting, held, new, slot)
          and extra == extra_in(station, bookings, new, slot)
        none => not is_free(station, bookings, waiting, held, new, slot)
      }
    }
  }
}

spec fn Costs.are_right(
  self,
  station: Station,
  bookings: [Booking],
  waiting: [Waiting],
  held: HeldRoom,
  wish: Wish,
) -> Bool {
  @first == wish.within.start
    and @by_slot.size == wish.within.end - @first
    and every slot in @first..wish.within.end {
      @by_slot[slot - @first].is_right(station, bookings, waiting, held, wish, slot)
    }
}

fn Costs.new(
  grid: Grid,
  bookings: [Booking],
  waiting: [Waiting],
  held: HeldRoom,
  wish: Wish,
) -> Costs {
  claim result.are_right(grid.station, bookings, waiting, held, wish)

  (station, first) = (grid.station, wish.within.start)
  demand = Demand(first, bookings)
  taken = plan.times_taken(bookings, waiting, wish.equipment)
  var by_slot = List<Cost>()
  for slot in first..wish.within.end {
    invariant by_slot.size == slot - first
    invariant every done in first..slot {
      by_slot[done - first].is_right(station, bookings, waiting, held, wish, done)
    }

    is_booked = taken.any(span => span.has(slot))
    prove is_booked == is_taken(bookings, waiting, wish.equipment, slot)

    cost = if is_booked {
      Cost {}
    } else {
      Cost {
        to_start: cost_to_add(station, slot, demand.at(slot), held.at(slot), Draw {
          running: wish.running,
          peak: wish.surge,
        }),
        to_continue: cost_to_add(station, slot, demand.at(slot), held.at(slot), Draw {
          running: wish.running,
          peak: wish.running,
        }),
      }
    }

    prove cost.is_right(station, bookings, waiting, held, wish, slot)
    by_slot.push(cost)
  }

  Costs { first, by_slot }
}

fn cost_to_add(station: Station, slot: Slot, booked: Draw, held: Size, added: Draw) -> Int? {
  total = booked.plus(added)
  if station.base_at(slot) + total.peak + held > station.capacity_at(slot) { return none }
  station.dispatch(slot, total).diesel - station.dispatch(slot, booked).diesel
}

// What one half hour costs, in a run from `start`.
spec fn Costs.step(self, start: Int, slot: Int) -> Int? {
  cost = try @by_slot.get(slot - @first)
  if slot == start { cost.to_start } else { cost.to_continue }
}

spec fn Costs.has_room(self, start: Int, until: Int) -> Bool {
  every slot in start..until { @step(start, slot) is not none }
}

spec fn Costs.sum(self, start: Int, until: Int) -> Int {
  range_list(start, until).sum(slot => @step(start, slot) else 0)
}

fn Costs.total(self, start: Slot, until: Slot) -> Int? {
  claim (result is not none) == @has_room(start, until)
  claim if result is some(total) { total == @sum(start, until) }

  var total = 0
  for slot in start..until {
    cost = @by_slot[slot - @first]
    step = if slot == start { cost.to_start } else { cost.to_continue }
    total += try step
  }

  total
}

spec fn Costs.can_afford(self, span: Span, allowance: Allowance?) -> Bool {
  limit = allowance else return @has_room(span.start, span.end)
  @has_room(span.start, span.end) and @sum(span.start, min(span.end, limit.ship)) <= limit.diesel
}

// Returns none if the run has no room, or the allowance doesn't cover it.
fn Costs.price(self, span: Span, allowance: Allowance?) -> Int? {
  claim (result is not none) == @can_afford(span, allowance)
  claim if result is some(extra) { extra == @sum(span.start, span.end) }

  extra = try @total(span.start, span.end)
  limit = allowance else return extra
  before_ship = @total(span.start, min(span.end, limit.ship)) else panic("the whole run fits")
  if before_ship > limit.diesel { none } else { extra }
}

// The table of costs says of a run just what the plan would.
proof fn price_is_right(
  grid: Grid,
  bookings: [Booking],
  waiting: [Waiting],
  ahead: [Booking],
  held: HeldRoom,
  wish: Wish,
  costs: Costs,
  allowance: Allowance?,
  span: Span,
) {
  require wish.within.start > grid.now,
    wish.allows(span),
    costs.are_right(grid.station, bookings, waiting, held, wish)
  require (allowance is none) == (wish.priority is :essential(_))
  require if allowance is some(limit) { limit.is_for(grid, bookings) }
  require ahead
    == if allowance is none { [] } else { ahead_of_request(waiting, wish.booking(span)) }
  require held.is_for(grid, bookings, ahead)
  claim is_possible(grid, bookings, waiting, wish, span)
    == (costs.can_afford(span, allowance) and not takes_diesel(grid, ahead, span))
  claim if costs.has_room(span.start, span.end) {
    costs.sum(span.start, span.end) == extra_for(grid, bookings, wish, span)
  }

  (station, new) = (grid.station, wish.booking(span))
  prove every slot in span.start..span.end {
    (costs.step(span.start, slot) is not none)
        == is_free(station, bookings, waiting, held, new, slot)
      and if costs.step(span.start, slot) is some(extra) {
        extra == extra_in(station, bookings, new, slot)
      }
  }

  held_room.held_room_is_theirs(held, grid, bookings, ahead, new)
  prove costs.has_room(span.start, span.end)
    == (grid.has_room_for(bookings, new)
      and not held.is_needed_by(grid, bookings, new)
      and not clashes(bookings, waiting, new))
  if costs.has_room(span.start, span.end) {
    prove costs.sum(span.start, span.end) == extra_until(station, bookings, new, span.end)
    if allowance is some(limit) and grid.tank is some(tank) {
      until = min(span.end, limit.ship)
      prove costs.sum(span.start, until) == extra_until(station, bookings, new, until)
      fuel.extra_comes_off_the_projection(tank, station, grid.now, bookings, new)
    }
  }
}
