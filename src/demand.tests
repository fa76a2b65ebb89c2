import ./samples { booking }

test "essential bookings go by the council's list, and by their equipment if it shares a rank" {
  ordered = in_order([
    booking("ice", 1, 2, 1, 1, :ranked(1)),
    booking("clinic", 1, 2, 1, 1, :essential(2)),
    Booking { ..booking("made first", 1, 2, 1, 1, :essential(1)), equipment: "registered second" },
    Booking { ..booking("made second", 1, 2, 1, 1, :essential(1)), equipment: "registered first" },
  ])

  expect samples.ids(ordered) == ["made second", "made first", "clinic", "ice"]
}

test "a surge counts only in the half hour in which a booking starts" {
  demand = Demand(10, [
    booking("finished", 2, 10, 1, 9, :unranked),
    booking("under way", 8, 12, 2, 9, :unranked),
    booking("later", 11, 13, 5, 20, :essential(1)),
  ])

  expect [10, 11, 12, 13].map(slot => demand.at(slot).running) == [2_000, 7_000, 5_000, 0]
  expect [10, 11, 12, 13].map(slot => demand.at(slot).peak) == [2_000, 22_000, 5_000, 0]
}

test "a paused booking draws nothing, and needs its surge again after each pause" {
  pump = Booking {
    ..booking("pump", 1, 7, 2, 9, :essential(1)),
    paused: [true, false, false, true],
  }

  demand = Demand(1, [pump])
  expect [1, 2, 3, 4, 5, 6].map(slot => demand.at(slot).running / 1_000) == [0, 2, 2, 0, 2, 2]
  expect [1, 2, 3, 4, 5, 6].map(slot => demand.at(slot).peak / 1_000) == [0, 9, 2, 0, 9, 2]
}
