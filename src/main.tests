// Tests that cover every route at once.
import server/access_test { Customer }
import server/request_search
import server/scenarios
import ./scenes { open_account, register, set_up_fuel, set_up_station, with_server }

// Fuel and capacity are both scarce here, so that a few requests can run out of either.
fn set_up_customer(name: Str) -> Customer {
  operator = set_up_station()
  set_up_fuel(operator, 170)
  owner = open_account(operator, name)
  _ = register(owner, 8, 50).book("10:00", "11:00")
  Customer { people: [owner], staff: [operator] }
}

// This sends thousands of generated requests, and fails if one breaks a rule in state.stet, causes
// a panic or gets a 500.
test "no sequence of requests breaks a rule" (seed: request_search.Seed) with scenarios {
  request_search.run(with_server, seed, set_up_customer)
}
