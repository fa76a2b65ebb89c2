// The decision on a move by itself. move_route.tests has moves through the server.
import ./demand { Priority, in_order }
import ./half_hours { Slot, Span }
import ./samples { booking, grid_with }
import ./waiting_list { Shortage }

// Moves the booking that's listed first, once the pauses are worked out. Returns the refusal, or
// "".
fn refusal(grid: Grid, bookings: [Booking], waiting: [Waiting], start: Slot) -> Text {
  was = bookings[0]
  planned = pauses.work_out(grid.station, grid.now, in_order(bookings))
  moved = Booking { ..was, span: Span { start, end: start + was.span.end - was.span.start } }
  check(grid, planned.filter(it => it.id != was.id), waiting, was, moved) catch e { return "{e}" }
  ""
}

test "an optional booking can use the room and diesel that it gives up, and displaces nothing" {
  (ice, lathe) = (booking("ice", 2, 4, 8, 110, :ranked(1)), booking("lathe", 6, 7, 8, 8, :unranked))
  expect refusal(grid_with(6_500), [ice, lathe], [], 3) == ""
  expect refusal(grid_with(6_499), [ice, lathe], [], 3) == "below_reserve"
  expect refusal(grid_with(900_000), [ice, lathe], [], 6) == "no_capacity"
}

test "a booking can't move onto another of its equipment's, even one that waits" {
  ice = booking("ice", 2, 4, 8, 8, each(Priority.essential(1), Priority.unranked))
  more = Booking { ..ice, id: "more", span: Span { start: 6, end: 7 } }
  waiting = [Waiting { booking: more, reason: :no_capacity }]
  for (start, expected) in [(4, ""), (5, "already_booked"), (7, "")] {
    expect refusal(grid_with(900_000), [ice, more], [], start) == expected
    expect refusal(grid_with(900_000), [ice], waiting, start) == expected
  }
}

test "only an essential booking moves while the reserve is short or the fuel can't be projected" {
  (grid, expected) = each(
    (grid_with(-1), "below_reserve"),
    (Grid { ..grid_with(9_000), now: 10 }, "ship_overdue"),
    (Grid { ..grid_with(9_000), tank: none }, "fuel_unknown"),
  )

  expect refusal(grid, [booking("ice", 12, 14, 8, 8, :ranked(1))], [], 13) == expected
  expect refusal(grid, [booking("pump", 12, 14, 8, 8, :essential(1))], [], 13) == ""
}

test "a move takes no more diesel while one ahead of it waits for fuel" {
  // The ship comes at 10. Beside the kiln, the saw needs a larger generator.
  kiln = booking("kiln", 6, 7, 8, 8, :ranked(1))
  for (from, start, takes_more) in [
    (2, 3, false),
    (2, 9, false),
    (2, 12, false),
    (10, 12, false),
    (2, 6, true),
    (9, 8, true),
    (10, 9, true),
  ] {
    saw = booking("m", from, from + 2, 8, 8, :ranked(2))
    for (id, rank, reason, holds_back) in [
      ("z", 1, Shortage.no_fuel, true),
      ("a", 2, Shortage.no_fuel, true),
      ("z", 2, Shortage.no_fuel, false),
      ("a", 3, Shortage.no_fuel, false),
      ("a", 1, Shortage.no_capacity, false),
    ] {
      waiting = [Waiting { booking: booking(id, 1, 9, 50, 50, :ranked(rank)), reason }]
      expect refusal(grid_with(9_000), [saw, kiln], waiting, start)
        == if takes_more and holds_back { "others_waiting" } else { "" }
    }
  }
}

test "an essential booking may move onto an optional one, but not be paused or pause another" {
  rank = each(1, 3)
  bookings = [
    booking("pump", 1, 3, 60, 60, :essential(rank)),
    booking("fridge", 4, 5, 60, 60, :essential(2)),
    booking("ice", 7, 8, 60, 60, :ranked(1)),
  ]

  expect [2, 3, 4, 5, 6].map(start => refusal(grid_with(0), bookings, [], start))
    == ["", "no_capacity", "no_capacity", "", ""]
}

test "an essential booking keeps room for which another is already paused, and takes no more" {
  bookings = [
    booking("fridge", 2, 4, 60, 60, :essential(1)),
    booking("pump", 2, 4, 60, 60, :essential(2)),
  ]
  expect refusal(grid_with(0), bookings, [], 3) == ""

  longer = [bookings[0], booking("pump", 2, 5, 60, 60, :essential(2))]
  expect refusal(grid_with(0), longer, [], 3) == "no_capacity"
}

test "another load's second start, which its old time caused, doesn't count against a booking" {
  // The pump is paused in 2, and needs all 110 kW to restart in 3.
  bookings = [
    booking("fridge", 2, 3, 55, 55, :essential(1)),
    booking("still", 2, 3, 10, 10, :essential(2)),
    booking("pump", 1, 6, 50, 110, :essential(3)),
  ]

  expect refusal(grid_with(0), bookings, [], 3) == ""
}

test "a pause that a cancellation would cause is allowed, but not one that the new surge causes" {
  // The pump is paused beside the fridge. Without the fridge it runs, and the still has no room.
  rest = [
    booking("pump", 2, 4, 80, 80, :essential(2)),
    booking("still", 2, 4, 40, 40, :essential(3)),
  ]
  for (surge_kw, start, expected) in [(70, 6, ""), (70, 3, ""), (71, 3, "no_capacity")] {
    fridge = booking("fridge", 1, 4, 40, surge_kw, :essential(1))
    expect refusal(grid_with(0), [fridge] + rest, [], start) == expected
  }
}

test "a move takes no room that one waiting for fuel ahead of it has as the plan stands" {
  // After the ship, the kiln needs 60 of the 110 kW, and the saw 51.
  for (id, rank, reason, from, holds_back) in [
    ("z", 1, Shortage.no_fuel, 20, true),
    ("a", 2, Shortage.no_fuel, 20, true),
    ("z", 2, Shortage.no_fuel, 20, false),
    ("a", 3, Shortage.no_fuel, 20, false),
    ("a", 1, Shortage.no_capacity, 20, false),
    ("a", 1, Shortage.no_fuel, 11, false),
  ] {
    waiting = [Waiting { booking: booking(id, 9, 14, 60, 60, :ranked(rank)), reason }]
    saw = booking("m", from, from + 1, 8, 51, :ranked(2))
    expect refusal(grid_with(0), [saw], waiting, 12)
      == if holds_back { "others_waiting" } else { "" }
    expect refusal(grid_with(0), [Booking { ..saw, surge: 50_000 }], waiting, 12) == ""
  }
}
