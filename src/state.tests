// A sample state, which rules.tests shares, and tests of loading and upgrading.
import ./samples

pub fn machine(owner: Str, priority: Priority) -> Equipment {
  Equipment { owner, name: "machine", running: 8_000, surge: 60_000, priority }
}

pub fn book(edit state: State, id: Str, equipment: Str, start: Slot, end: Slot) {
  state.bookings.put(id, SavedBooking { owner: "ann", equipment, span: Span { start, end } })
}

pub fn set_status(edit state: State, id: Str, status: Status) {
  expect state.bookings.update(id, booking => { booking.status = status })
}

// Ann's freezer and her essential pump have a booking each, and there's fuel for one more of half
// an hour. Each burns 3 litres, and the homes burn 20.25.
pub fn sample() -> State {
  var state = State { grid: samples.grid_with(9_000) }
  state.equipment.put("freezer", machine("ann", :unranked))
  state.equipment.put("pump", machine("ann", :essential(1)))
  book(edit state, "ice", "freezer", 1, 2)
  book(edit state, "water", "pump", 2, 3)
  state
}

test "the bookings that stand are those that are booked and not yet over, oldest first" {
  var state = sample()
  book(edit state, "a long one", "freezer", 3, 9)
  expect samples.ids(state.standing(1)) == ["a long one", "ice", "water"]
  set_status(edit state, "a long one", :cancelled(Moment.epoch()))
  expect samples.ids(state.standing(2)) == ["water"]
  expect state.grid_at(3).tank?.left == 129_250 - 3 * 2_250 - 6_000
}

test "equipment that was saved before the essential list had an order keeps its priority" {
  (was, priority) = each(
    (PriorityV1.essential, Priority.essential(1)),
    (PriorityV1.ranked(7), Priority.ranked(7)),
    (PriorityV1.unranked, Priority.unranked),
  )

  saved = EquipmentV1 {
    owner: "ann",
    name: "machine",
    running: 8_000,
    surge: 60_000,
    priority: was,
  }

  expect Equipment.upgrade(saved) == machine("ann", priority)
}
