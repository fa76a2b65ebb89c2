import ./samples { booking, grid_with, ids }
import ./station { Outage }

fn without_large_generator(take grid: Grid) -> Grid {
  grid.station.outages.push(Outage { id: "breakdown", generator: 3, from: 0, until: none })
  grid
}

test "time that passes is charged to the tank once, even if the clock goes back" {
  var grid = grid_with(0)
  grid.station.outages.push(Outage { id: "service", generator: 1, from: 1, until: 2 })
  bookings = [booking("ice", 2, 5, 8, 8, :unranked)]
  for now in [2, 1, 2, 3] { grid.catch_up(bookings, now) }

  expect grid.tank?.left == 120_250 - 2_750 - 3_250 - 3_250
  expect grid.now == 3
}

test "among equals, the booking that was made last is withdrawn first" {
  bookings = [
    booking("first", 1, 2, 8, 8, :unranked),
    booking("second", 2, 3, 8, 8, :unranked),
    booking("ranked", 3, 4, 8, 8, :ranked(7)),
  ]

  expect ids(grid_with(2_000).revise(bookings).no_fuel) == ["second"]
  expect ids(grid_with(2_000).revise(bookings.reversed()).no_fuel) == ["second"]
}

test "diesel that a breakdown frees is counted before any more is withdrawn" {
  bookings = [booking("lathe", 1, 2, 8, 8, :unranked), booking("ice", 2, 9, 60, 60, :ranked(1))]
  revision = without_large_generator(grid_with(1_000)).revise(bookings)
  expect ids(revision.kept) == ["lathe"] and ids(revision.no_capacity) == ["ice"]
}

test "capacity that a fuel withdrawal frees goes to the most important booking that needs it" {
  // The ice maker runs past the ship's arrival. Of the others, only the saw burns diesel before it.
  revision = without_large_generator(grid_with(0)).revise([
    booking("ice", 8, 12, 30, 30, :ranked(1)),
    booking("kiln", 11, 13, 30, 30, :ranked(2)),
    booking("lathe", 12, 14, 30, 30, :ranked(3)),
    booking("saw", 8, 9, 30, 30, :unranked),
  ])

  expect ids(revision.kept) == ["kiln"]
  expect ids(revision.no_capacity) == ["lathe"] and ids(revision.no_fuel) == ["ice", "saw"]
}

test "an optional booking may have the room of a paused one, and gives way when that starts again" {
  pump = Booking { ..booking("pump", 1, 4, 10, 45, :essential(1)), paused: [false, true] }
  (during, after) =
    (booking("during", 2, 3, 50, 50, :unranked), booking("after", 3, 4, 6, 6, :unranked))
  expect without_large_generator(grid_with(900_000)).revise([pump, during, after])
    == Revision { kept: [pump, during], no_capacity: [after] }
}

test "an optional booking may take the tank down to the reserve, and no further" {
  ice = booking("ice", 2, 5, 8, 8, :ranked(1))
  expect grid_with(3_000).book([], [], ice) == Revision { kept: [ice] }
  expect grid_with(2_999).book([], [], ice) fails :below_reserve
}

test "a booking for after the ship needs no diesel now, but waits while the reserve is short" {
  later = booking("ice", 10, 15, 8, 8, :ranked(1))
  expect ids(grid_with(0).book([], [], later).kept) == ["ice"]
  expect grid_with(-1).book([], [], later) fails :below_reserve
}

test "only essential bookings are accepted while the fuel can't be projected" {
  (ice, pump) =
    (booking("ice", 12, 15, 8, 8, :ranked(1)), booking("pump", 12, 15, 8, 8, :essential(1)))
  (unread, overdue) =
    (Grid { ..grid_with(9_000), tank: none }, Grid { ..grid_with(9_000), now: 10 })
  expect unread.book([], [], ice) fails :fuel_unknown
  expect overdue.book([], [], ice) fails :ship_overdue
  expect unread.book([], [], pump).kept == [pump] and overdue.book([], [], pump).kept == [pump]
}

test "an optional booking displaces nothing, even with a better rank" {
  lathe = booking("lathe", 2, 4, 60, 60, :unranked)
  expect grid_with(900_000)
    .book([lathe], [], booking("ice", 3, 5, 51, 51, :ranked(1))) fails :no_capacity
}

test "an essential booking displaces optional ones, but never an essential one" {
  (lathe, kiln) =
    (booking("lathe", 2, 4, 60, 60, :unranked), booking("kiln", 6, 7, 8, 8, :ranked(1)))
  pump = booking("pump", 3, 5, 51, 51, :essential(1))
  revision = grid_with(0).book([lathe, kiln], [], pump)
  expect revision == Revision { kept: [pump], no_capacity: [lathe], no_fuel: [kiln] }
  expect grid_with(0)
    .book([pump], [], booking("clinic", 4, 5, 60, 60, :essential(1))) fails :no_capacity
}

test "equipment can't be booked twice for the same half hour" {
  (grid, first) = (grid_with(900_000), booking("ice", 2, 4, 8, 8, :essential(1)))
  expect grid.book([first], [], booking("ice", 3, 5, 8, 8, :essential(1))) fails :already_booked
  expect grid.book([first], [], booking("ice", 4, 5, 8, 8, :essential(1))).kept.size == 2
}
