// Tests that cover every route at once.
import server/access_test { Customer }
import server/request_search
import server/scenarios
import ./scenes { log_in, try_register, with_server }

fn set_up_customer(_name: Str) -> Customer {
  operator = log_in("operator")
  _ = try_register(operator, "10", "30")
  Customer { people: [operator] }
}

// This sends thousands of generated requests, and fails if one breaks a rule in state.stet, causes
// a panic or gets a 500.
test "no sequence of requests breaks a rule" (seed: request_search.Seed) with scenarios {
  request_search.run(with_server, seed, set_up_customer)
}
