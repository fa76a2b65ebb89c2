import ./samples

// Returns the generators that run, and the millilitres that they burn.
fn run(station: Station, slot: Slot, running: Size, peak: Size) -> (List<GeneratorNumber>, Int) {
  dispatch = station.dispatch(slot, Draw { running, peak })
  (station.running(dispatch.lineup, slot), dispatch.diesel)
}

test "the cheapest generators that can carry the peak run" {
  station = samples.station()
  expect run(station, 0, 0, 0) == ([1], 2_250)
  expect run(station, 0, 10_000, 10_000) == ([1], 3_500)
  expect run(station, 0, 10_000, 10_001) == ([2], 4_000)
  expect run(station, 0, 10_000, 50_000) == ([3], 4_500)
  expect run(station, 0, 10_000, 50_001) == ([1, 3], 5_500)
  expect run(station, 0, 110_000, 110_000) == ([1, 2, 3], 19_500)
}

test "nothing runs for no load" {
  expect run(Station { ..samples.station(), base_load: [0; 48] }, 0, 0, 0) == ([], 0)
  expect run(Station {}, 0, 0, 0) == ([], 0)
}

test "generators share a load by their capacities, and fuel is rounded up" {
  var station = Station {}
  station.generators[0] = Generator { name: "old", capacity: 10_000, idle: 1, per_kwh: 400 }
  station.generators[2] = Generator { name: "new", capacity: 30_000, idle: 0, per_kwh: 200 }

  // In half an hour, the old one delivers 4.5 kWh and the new one 13.5.
  expect run(station, 0, 36_000, 36_000) == ([1, 3], 1_800 + 2_700 + 1)
}

test "a generator doesn't count during an outage" {
  var station = samples.station()
  station.outages.push(Outage { id: "service", generator: 1, from: 5, until: 7 })
  station.outages.push(Outage { id: "breakdown", generator: 3, from: 6, until: none })
  capacities = [4, 5, 6, 7, 9_999].map(slot => station.capacity_at(slot))
  expect capacities == [120_000, 100_000, 40_000, 60_000, 60_000]
  expect run(station, 5, 0, 0) == ([2], 2_750)
}

test "if the homes draw more than is available, what's left runs flat out" {
  var station = Station { ..samples.station(), base_load: [90_000; 48] }
  station.outages.push(Outage { id: "breakdown", generator: 3, from: 0, until: none })
  expect run(station, 0, 0, 0) == ([1, 2], 10_000)
}

test "a generator that has no capacity burns nothing, even when the rest run flat out" {
  var station = Station { ..samples.station(), base_load: [90_000; 48] }
  station.generators[2] = Generator { name: "retired", capacity: 0, idle: 4_000, per_kwh: 250 }
  expect run(station, 0, 0, 0) == ([1, 2], 10_000)
}

test "the base load repeats each day" {
  var station = Station {}
  station.base_load[47] = 5
  expect [-1, 0, 47, 48, 95].map(slot => station.base_at(slot)) == [5, 0, 5, 0, 5]
}

test "more load never burns less" (station: Station, slot: Slot, a: Watts, b: Watts, c: Watts) {
  diesel = station.dispatch(slot, Draw { running: a, peak: a + b }).diesel
  expect diesel <= station.dispatch(slot, Draw { running: a + c, peak: a + b + c }).diesel
}
