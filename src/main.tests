// Tests of the whole server: who may use each route, and what survives a failure.
import json
import tasks
import server/access_test { Customer }
import server/request_search
import server/scenarios { anonymous }
import ./island { book, Island }
import ./scenes { Machine, open_account, register, set_up_fuel, set_up_station, with_server }

// This runs for two customers on one server. Their bookings leave little fuel or capacity, so that
// a few more requests can run out of either.
fn set_up_customer(name: Str) -> Customer {
  operator = set_up_station()
  set_up_fuel(operator, 170)
  owner = open_account(operator, name)
  council = open_account(operator, "council-{name}", "council")
  (freezer, pump) = (register(owner, 8, 25), register(owner, 8, 25))
  expect scenes.set_priorities(council, [pump.id], [freezer.id]).status() == 200
  _ = freezer.book("10:00", "11:00")
  water = pump.book("10:30", "11:30")
  expect scenes.try_move(owner, water, scenes.today("10:00")).status() == 200

  unchanged =
    json.object().put("old_password", "{name} password").put("password", "{name} password")
  expect owner.put("/password", unchanged.finish()).status() == 200
  Customer { people: [scenes.log_in(name)], staff: [operator, council] }
}

// This sends thousands of generated requests, and fails if one breaks a rule in rules.stet, causes
// a panic or gets a 500.
test "no sequence of requests breaks a rule" (seed: request_search.Seed) with scenarios {
  request_search.run(with_server, seed, set_up_customer)
}

test "a stranger can use no route but the login and the health check" with scenarios {
  with_server(() => {
    for route in [
      "GET /accounts",
      "POST /accounts",
      "PUT /accounts/x/password",
      "PUT /password",
      "GET /equipment",
      "POST /equipment",
      "GET /equipment/x/suggestions?minutes=30",
      "GET /station",
      "PUT /generators/1",
      "PUT /base-load",
      "GET /outages",
      "PUT /outages/x",
      "DELETE /outages/x",
      "GET /fuel",
      "PATCH /fuel",
      "GET /priorities",
      "PUT /priorities",
      "GET /schedule",
      "GET /bookings",
      "POST /bookings",
      "GET /bookings/x",
      "PATCH /bookings/x",
      "DELETE /bookings/x",
      "GET /notices",
    ] {
      (method, path) = route.cut(' ')
      target = path else panic("no path")
      expect anonymous().call(method, target, "").status() == 401
      expect anonymous().call(method, "{target}?unknown", "").status() == 401
    }
  })
}

// This runs many times, with a crash, a power loss or a disk fault at each write in turn.
test "whatever fails, a confirmed booking is kept, and a retry gets the same one" with scenarios {
  with_server(() => {
    operator = set_up_station()
    set_up_fuel(operator, 200)
    ice = open_account(operator, "ice")
    machines = ["a", "b"].map(key => register(ice, 8, 8).with_key(key))
    replies = simulate(() => tasks.map_index(2, i => machines[i].try_book("10:00", "11:00")))

    saved = ice.get("/bookings")
    for reply in replies {
      if reply.end is :status(201) { expect saved.contains(reply.text_at("booking.id")) }
    }

    for machine in machines { expect machine.try_book("10:00", "11:00").status() == 201 }
    expect ice.get("/bookings").int_at("bookings.size") == 2
  })
}

fn Machine.with_key(self, key: Str) -> Machine {
  Machine { ..self, owner: @owner.with_header("idempotency-key", key) }
}

test "whatever fails, a reading, its withdrawals and their notices are saved together"
    with scenarios {
  with_server(() => {
    operator = set_up_station()
    set_up_fuel(operator, 200)
    id = register(operator, 8, 8).book("10:00", "11:00")
    reply = simulate(() => operator.patch("/fuel", `{"litres":120}`))

    is_saved = operator.get("/fuel").json_at("reading_litres") == "120.000"
    expect scenes.status_of(operator, id) == if is_saved { "waiting" } else { "booked" }
    expect operator.get("/notices").int_at("notices.size") == if is_saved { 1 } else { 0 }
    if reply.end is :status(200) { expect is_saved }
  })
}

test "a booking that races a breakdown or a low reading doesn't stand" with scenarios {
  with_server(() => {
    operator = set_up_station()
    set_up_fuel(operator, 200)
    freezer = register(open_account(operator, "ice"), 8, 60)
    (method, path, body) =
      each(("PUT", "/outages/broken", `{"generator":3}`), ("PATCH", "/fuel", `{"litres":146}`))

    (_, entered) = simulate(only: [], () => {
      tasks.all(() => freezer.try_book("10:00", "11:00"), () => operator.call(method, path, body))
    })

    expect entered.status() == 200
    expect operator.get("/bookings?status=booked").int_at("bookings.size") == 0
  })
}

test "a retry whose first reply was very large gets already_done" with scenarios {
  with_server(() => {
    Island { operator, council, pump, saw, ice_maker, .. } = Island(5_000)
    expect scenes.set_priorities(council, [pump.id, saw.id, ice_maker.id], []).status() == 200
    for i, machine in [pump, saw, ice_maker] {
      for week in 0..50 {
        start = 1 + i + 168 * week  // There's no room for all three surges at once.
        _ = book(machine, start, start + 168)
      }
    }

    // This pauses them all in every second half hour.
    (keyed, kw) =
      (operator.with_header("idempotency-key", "key"), List.filled_by(48, i => 80 * (i % 2)))
    expect scenes.set_base_load(keyed, 0, kw).int_at("paused.size") == 150
    retried = scenes.set_base_load(keyed, 0, kw)
    expect retried.status() == 409 and retried.text_at("error") == "already_done"
  })
}
