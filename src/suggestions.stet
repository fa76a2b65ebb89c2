// Finds the times at which a run of some equipment would burn the least extra diesel.
import ./demand { Booking, Demand }
import ./half_hours { max_booking_slots, Slot, Span }
import ./plan { Grid }
import ./station { Draw, Station }
import ./units { Watts }

pub type Length = Int where 1 <= it <= max_booking_slots

// A run of `length` half hours, anywhere in `within`.
pub data Wish {
  equipment: Text,
  running: Watts,
  surge: Watts,
  is_essential: Bool,
  length: Length,
  within: Span,
}

pub data Suggestion { span: Span, extra_diesel: Int }

// Returns every time that could be booked without taking capacity from another booking, cheapest
// first, and then earliest first. It fails if the load is optional and the fuel can't be projected.
pub fn suggest(grid: Grid, bookings: [Booking], wish: Wish) -> List<Suggestion> {
  require wish.within.start > grid.now

  allowance = if wish.is_essential { none } else { some(allowance_for_optional(grid, bookings)) }
  costs = costs_by_slot(grid, bookings, wish)
  var found = List<Suggestion>()
  for start in wish.within.start..=wish.within.end - wish.length {
    run = costs[start - wish.within.start..][..wish.length]
    extra_diesel = cost_of(run) else continue
    if allowance is some(limit) {
      before_ship =
        cost_of(run.first_items(max(limit.ship - start, 0))) else panic("the whole run fits")
      if before_ship > limit.diesel { continue }
    }

    found.push(Suggestion { span: Span { start, end: start + wish.length }, extra_diesel })
  }

  found.sorted_by(suggestion => suggestion.extra_diesel)
}

// How much more may be burned before the ship.
data Allowance { diesel: Int, ship: Slot }

fn allowance_for_optional(grid: Grid, bookings: [Booking]) -> Allowance {
  tank = grid.known_tank()
  Allowance {
    diesel: tank.left_at_ship(grid.station, grid.now, bookings) - tank.reserve,
    ship: tank.ship,
  }
}

// The extra diesel for the equipment to start in a half hour, or to keep running through it. It's
// none if there's no room for that.
data Cost { to_start: Int? = none, to_continue: Int? = none }

fn costs_by_slot(grid: Grid, bookings: [Booking], wish: Wish) -> List<Cost> {
  first = wish.within.start
  demand = Demand(first, bookings)
  own = Demand(first, bookings.filter(booking => booking.equipment == wish.equipment))
  List.filled_by(wish.within.end - first, index => {
    slot = first + index
    if own.at(slot).running > 0 { return Cost {} }
    Cost {
      to_start: cost_to_add(grid.station, slot, demand.at(slot), Draw {
        running: wish.running,
        peak: wish.surge,
      }),
      to_continue: cost_to_add(grid.station, slot, demand.at(slot), Draw {
        running: wish.running,
        peak: wish.running,
      }),
    }
  })
}

fn cost_to_add(station: Station, slot: Slot, booked: Draw, added: Draw) -> Int? {
  total = booked.plus(added)
  if station.base_at(slot) + total.peak > station.capacity_at(slot) { return none }
  station.dispatch(slot, total).diesel - station.dispatch(slot, booked).diesel
}

fn cost_of(run: [Cost]) -> Int? {
  var total = 0
  for index, cost in run {
    total += try if index == 0 { cost.to_start } else { cost.to_continue }
  }

  total
}
