// Tests that cover every route at once.
import json
import server/access_test { Customer }
import server/request_search
import server/scenarios
import ./scenes { open_account, register, set_up_fuel, set_up_station, with_server }

// This runs for two customers on one server. Their bookings leave little fuel or capacity, so that
// a few more requests can run out of either.
fn set_up_customer(name: Str) -> Customer {
  operator = set_up_station()
  set_up_fuel(operator, 170)
  owner = open_account(operator, name)
  council = open_account(operator, "council-{name}", "council")
  (freezer, pump) = (register(owner, 8, 25), register(owner, 8, 25))
  expect scenes.set_priorities(council, [pump.id], [freezer.id]).status() == 200
  _ = freezer.book("10:00", "11:00")
  _ = pump.book("10:00", "11:00")

  unchanged =
    json.object().put("old_password", "{name} password").put("password", "{name} password")
  expect owner.put("/password", unchanged.finish()).status() == 200
  Customer { people: [scenes.log_in(name)], staff: [operator, council] }
}

// This sends thousands of generated requests, and fails if one breaks a rule in state.stet, causes
// a panic or gets a 500.
test "no sequence of requests breaks a rule" (seed: request_search.Seed) with scenarios {
  request_search.run(with_server, seed, set_up_customer)
}
