import ./samples { booking, grid_with }

// An hour of a 12 kW freezer, which is too much for the small generator, as (start, millilitres).
fn times(
  grid: Grid,
  bookings: [Booking],
  until: Slot,
  priority: Priority = :unranked,
) -> List<(Int, Int)> {
  within = Span { start: 1, end: until }
  wish = Wish { equipment: "ice", running: 12_000, surge: 30_000, priority, length: 2, within }
  suggest(grid, bookings, [], wish, 200).map(found => (Int(found.span.start), found.extra_diesel))
}

test "it's cheapest when a generator that has room is running anyway" {
  var grid = grid_with(900_000)
  for slot in [3, 4] { grid.station.base_load[slot] = 21_000 }

  // The medium generator has room for it in those two half hours, but not for its surge.
  expect times(grid, [], 7) == [(2, 3_500), (3, 3_500), (1, 4_000), (4, 4_000), (5, 4_000)]
}

test "a time isn't suggested if there's no room, or the equipment is booked already" {
  bookings = [booking("kiln", 2, 3, 90, 90, :unranked), booking("ice", 5, 6, 12, 30, :unranked)]
  expect times(grid_with(900_000), bookings, 8).map(found => found.0).sorted() == [1, 3, 6]
}

test "only what's burned before the ship counts against the reserve" {
  expect times(grid_with(4_000), [], 12).size == 10
  expect times(grid_with(2_000), [], 12) == [(9, 4_000), (10, 4_000)]
  expect times(grid_with(1_999), [], 12) == [(10, 4_000)]
  expect times(grid_with(-1), [], 12).is_empty()
  expect times(grid_with(-1), [], 12, priority: :essential(1)).size == 10
  expect times(grid_with(4_000), [], 2).is_empty()
}

test "equipment isn't free while its booking is paused" {
  paused = Booking { ..booking("ice", 3, 4, 12, 30, :essential(1)), paused: [true] }
  expect times(grid_with(900_000), [paused], 6, priority: :essential(1)).map(found => found.0)
    == [1, 4]
}
