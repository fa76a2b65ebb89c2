import ./samples { booking }

test "a surge counts only in the half hour in which a booking starts" {
  demand = Demand(10, [
    booking("finished", 2, 10, 1, 9, :unranked),
    booking("under way", 8, 12, 2, 9, :unranked),
    booking("later", 11, 13, 5, 20, :essential),
  ])

  expect [10, 11, 12, 13].map(slot => demand.at(slot).running) == [2_000, 7_000, 5_000, 0]
  expect [10, 11, 12, 13].map(slot => demand.at(slot).peak) == [2_000, 22_000, 5_000, 0]
}
