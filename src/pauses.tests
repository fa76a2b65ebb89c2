import ./samples { booking }
import ./station { Outage }

// The sample station has 110 kW to spare, and 50 in these half hours.
fn without_large_generator(from: Slot, until: Slot) -> Station {
  Station { ..samples.station(), outages: [Outage { id: "breakdown", generator: 3, from, until }] }
}

// Each booking's pauses, as (start, end).
fn pauses_of(station: Station, now: Slot, ordered: [Booking]) -> List<List<(Int, Int)>> {
  work_out(station, now, ordered).map(planned => {
    planned.pauses().map(span => (Int(span.start), Int(span.end)))
  })
}

test "room goes down the council's list, and a smaller load may fit where a larger one didn't" {
  expect pauses_of(without_large_generator(3, 5), 0, [
    booking("clinic", 1, 8, 30, 30, :essential(1)),
    booking("pump", 1, 8, 21, 21, :essential(2)),
    booking("fridge", 1, 8, 20, 20, :essential(3)),
  ]) == [[], [(3, 5)], []]
}

test "a booking stays paused until there's room for its surge" {
  expect pauses_of(without_large_generator(3, 8), 0, [
    booking("clinic", 4, 5, 45, 45, :essential(1)),
    booking("pump", 1, 9, 10, 51, :essential(2)),
  ]) == [[], [(4, 8)]]
}

test "the surge of a load that starts again can pause a lesser booking" {
  expect pauses_of(without_large_generator(3, 4), 0, [
    booking("pump", 1, 8, 51, 100, :essential(1)),
    booking("fridge", 2, 8, 11, 11, :essential(2)),
  ]) == [[(3, 4)], [(4, 5)]]
}

test "pauses that are over stay, and the rest are worked out afresh" {
  pump = booking("pump", 1, 9, 51, 51, each(:essential(1), :unranked))
  was = Booking { ..pump, paused: [true, false, true, true, true] }
  expect pauses_of(samples.station(), 4, [was]) == [[(1, 2), (3, 4)]]
  expect work_out(samples.station(), 3, [was])
    == [Booking { ..pump, paused: [true], found_paused_in: 3 }]
  expect work_out(samples.station(), 0, [was]) == [pump]
}

test "an optional booking is never paused, even if it has no room" {
  expect pauses_of(without_large_generator(0, 9), 0, [booking("ice", 1, 8, 51, 51, :ranked(1))])
    == [[]]
}

test "a stop counts in its own half hour, and is forgotten if the plan goes back before it" {
  pump = booking("pump", 1, 9, 10, 51, :essential(1))
  (stopped, short) = (Booking { ..pump, found_paused_in: 4 }, without_large_generator(3, 7))
  expect [3, 4, 5].map(now => pauses_of(short, now, [stopped])[0]) == [[], [(4, 7)], []]
  expect work_out(short, 3, [stopped]) == [pump]
}
