import ./samples { booking, ids }
import ./station { Outage }

// In half hour 0, with nine to go before the ship's. The homes burn 20.25 litres in those.
fn grid_with(spare: Int) -> Grid {
  tank = Tank { left: 100_000 + 20_250 + spare, reserve: 100_000, ship: 10 }
  Grid { station: samples.station(), now: 0, tank }
}

fn without_large_generator(take grid: Grid) -> Grid {
  grid.station.outages.push(Outage { id: "breakdown", generator: 3, from: 0, until: none })
  grid
}

test "time that passes is charged to the tank once, even if the clock goes back" {
  var grid = grid_with(0)
  grid.station.outages.push(Outage { id: "service", generator: 1, from: 1, until: 2 })
  bookings = [booking("ice", 2, 5, 8, 8, :unranked)]
  for now in [2, 1, 2, 3] { grid.catch_up(bookings, now) }

  expect grid.tank?.left == 120_250 - 2_750 - 3_250 - 3_250
  expect grid.now == 3 and grid.station.outages.is_empty()
}

test "among equals, the booking that was made last is withdrawn first" {
  bookings = [
    booking("first", 1, 2, 8, 8, :unranked),
    booking("second", 2, 3, 8, 8, :unranked),
    booking("ranked", 3, 4, 8, 8, :ranked(7)),
  ]

  expect ids(grid_with(2_000).revise(bookings).no_fuel) == ["second"]
}

test "diesel that a breakdown frees is counted before any more is withdrawn" {
  bookings = [booking("lathe", 1, 2, 8, 8, :unranked), booking("ice", 2, 9, 60, 60, :ranked(1))]
  revision = without_large_generator(grid_with(1_000)).revise(bookings)
  expect ids(revision.kept) == ["lathe"] and ids(revision.no_capacity) == ["ice"]
}

test "a revision fails if the essential bookings alone don't fit" {
  (pump, clinic) =
    (booking("pump", 1, 3, 30, 30, :essential), booking("clinic", 2, 4, 30, 30, :essential))
  expect without_large_generator(grid_with(0)).revise([pump, clinic]) fails e
    and ids(e.bookings) == ["clinic"]
}
