import ./samples { booking, ids, tank_with }

test "the projection runs from the next half hour to the ship" {
  (station, tank) = (samples.station(), tank_with(0))
  expect tank.left_at_ship(station, 0, []) == 100_000 and tank.keeps_reserve(station, 0, [])
  expect not tank_with(-1).keeps_reserve(station, 0, [])

  // Each half hour of 8 kW burns a litre. Only those numbered 1 and 9 count here.
  edges = [booking("early", -3, 2, 8, 8, :unranked), booking("late", 9, 20, 8, 8, :unranked)]
  expect tank.left_at_ship(station, 0, edges) == 98_000

  // This surge also needs the medium generator, which idles at a litre an hour more.
  expect tank.left_at_ship(station, 0, [booking("ice", 2, 4, 8, 24, :unranked)]) == 97_500
}

// These burn 1, 3, 1, 1 and 0 litres before the ship.
fn rationed(spare: Int) -> List<Text> {
  split = tank_with(spare).ration(samples.station(), 0, [
    booking("pump", 1, 2, 8, 8, :essential(1)),
    booking("ice", 2, 5, 8, 8, :ranked(1)),
    booking("kiln", 5, 6, 8, 8, :ranked(2)),
    booking("lathe", 6, 7, 8, 8, :unranked),
    booking("after the ship", 10, 12, 8, 8, :unranked),
  ])

  ids(split.dropped)
}

test "bookings are dropped from the bottom until the reserve is safe" {
  expect rationed(6_000).is_empty()
  expect rationed(5_999) == ["lathe"] and rationed(5_000) == ["lathe"]
  expect rationed(4_999) == ["kiln", "lathe"]
}

test "a lesser booking isn't kept on the diesel that a greater one has to give up" {
  expect rationed(3_999) == ["ice", "kiln", "lathe"]
}

test "an essential booking is kept even if the tank runs dry" {
  expect rationed(-120_000) == ["ice", "kiln", "lathe"]
}
