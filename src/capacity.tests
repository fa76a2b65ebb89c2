import ./samples { booking, ids }
import ./station { Outage }

// The sample station has 110 kW to spare.
test "a booking has room up to the last kilowatt, with the surges that start together" {
  demand = Demand(0, [booking("ice", 4, 8, 30, 90, :unranked)])
  expect has_room(samples.station(), demand, booking("lathe", 4, 5, 5, 20, :unranked))
  expect not has_room(samples.station(), demand, booking("lathe", 4, 5, 5, 21, :unranked))
  expect has_room(samples.station(), demand, booking("lathe", 5, 6, 5, 80, :unranked))
  expect not has_room(samples.station(), demand, booking("lathe", 3, 6, 21, 21, :unranked))
}

test "a booking that can't run anyway doesn't take a lesser one with it" {
  var station = samples.station()
  station.outages.push(Outage { id: "breakdown", generator: 3, from: 0, until: none })
  split = share(station, 0, [
    booking("pump", 4, 8, 20, 20, :essential(1)),
    booking("ice", 4, 8, 20, 31, :ranked(1)),
    booking("kiln", 4, 8, 20, 20, :ranked(2)),
    booking("lathe", 4, 8, 11, 11, :unranked),
  ])

  expect ids(split.kept) == ["pump", "kiln"] and ids(split.dropped) == ["ice", "lathe"]
}

test "a booking needs no room while it's paused, even if the homes alone have too little" {
  var station = samples.station()
  station.base_load[4] = 121_000
  pump = booking("pump", 4, 6, 20, 20, :essential(1))
  expect not has_room(station, Demand(0, []), pump)
  expect has_room(station, Demand(0, []), Booking { ..pump, paused: [true] })
}
