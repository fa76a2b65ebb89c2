import tasks
import server/scenarios { kill, move_clock, power_loss }
import ./scenes {
  Machine, open_account, register, set_up_fuel, set_up_station, status_of, today, with_server,
}

test "a booking is confirmed, counted in the projection, and finished when its time has passed"
    with scenarios {
  with_server(() => {
    operator = set_up_station()
    set_up_fuel(operator, 200)
    reply = register(open_account(operator, "ice"), 8, 24).try_book("10:00", "11:00")
    expect reply.status() == 201 and reply.text_at("booking.end") == today("11:00")
    expect reply.json_at("fuel.litres_at_ship") == "152.500"

    id = reply.text_at("booking.id")
    move_clock(119m)
    expect status_of(operator, id) == "booked"
    move_clock(1m)
    expect status_of(operator, id) == "finished"
    expect operator.get("/fuel").json_at("litres_at_ship") == "152.500"
  })
}

test "each refusal says why" with scenarios {
  with_server(() => {
    operator = set_up_station()
    ice = open_account(operator, "ice")
    (freezer, crusher) = (register(ice, 8, 8), register(ice, 8, 103))
    expect freezer.try_book("10:00", "11:00").text_at("error") == "fuel_unknown"

    set_up_fuel(operator, 147)
    expect freezer.try_book("10:00", "11:30").text_at("error") == "below_reserve"
    expect freezer.try_book("10:00", "11:00").status() == 201
    expect freezer.try_book("10:30", "11:00").text_at("error") == "already_booked"
    expect crusher.try_book("10:30", "11:00").text_at("error") == "no_capacity"
    expect Machine { ..freezer, owner: operator }.try_book("12:00", "12:30").status() == 403
    expect Machine { ..freezer, id: "nothing" }.try_book("12:00", "12:30").status() == 404

    move_clock(10h)
    expect freezer.try_book("20:00", "21:00").text_at("error") == "ship_overdue"
  })
}

test "a booking is for whole half hours in the future, for up to a week and within a year"
    with scenarios {
  with_server(() => {
    operator = set_up_station()
    set_up_fuel(operator, 200)
    freezer = register(operator, 1, 1)
    for (start, end, status) in [
      ("2027-03-01T09:00:00Z", "2027-03-01T10:00:00Z", 400),
      ("2027-03-01T10:15:00Z", "2027-03-01T11:00:00Z", 400),
      ("2027-03-01T10:00:00Z", "2027-03-01T11:00:00.000000001Z", 400),
      ("2027-03-01T10:00:00Z", "2027-03-01T10:00:00Z", 400),
      ("2027-03-01T21:30:00+12:00", "2027-03-08T10:00:00Z", 400),
      ("2027-03-01T21:30:00+12:00", "2027-03-08T09:30:00Z", 201),
      ("2028-03-01T09:00:00Z", "2028-03-01T10:00:00Z", 400),
      ("2028-03-01T08:00:00Z", "2028-03-01T09:00:00Z", 201),
      ("0000-01-01T00:00:00Z", "9999-12-31T23:30:00Z", 400),
    ] {
      expect freezer.try_book_between(start, end).status() == status
    }
  })
}

test "a low reading or a later ship withdraws bookings, unless it's a preview" with scenarios {
  with_server(() => {
    operator = set_up_station()
    set_up_fuel(operator, 200)
    freezer = register(open_account(operator, "ice"), 8, 8)
    (first, second) = (freezer.book("12:00", "13:00"), freezer.book("10:00", "11:00"))

    expect operator.patch("/fuel?preview=true", `{"litres":10}`).int_at("withdrawn.size") == 2
    expect status_of(operator, first) == "booked"

    low = operator.patch("/fuel", `{"litres":148}`)
    expect low.int_at("withdrawn.size") == 1 and low.text_at("withdrawn.0.id") == second
    late = operator.patch("/fuel", `{"ship_arrives":"2027-03-01T19:30:00Z"}`)
    expect late.text_at("withdrawn.0.id") == first
      and late.text_at("withdrawn.0.reason") == "no_fuel"

    set_up_fuel(operator, 900)
    expect status_of(operator, first) == "booked"
  })
}

test "among equals the last one made goes first, across a server restart and a clock set back"
    with scenarios {
  with_server(() => {
    operator = set_up_station()
    freezer = register(operator, 8, 8)
    var made = List<Text>()
    (stop, step_back) = (each("never", "kill", "power loss"), each(0s, 30s, 20m, 72h))
    for (start, end) in [("12:00", "12:30"), ("10:00", "10:30"), ("11:00", "11:30")] {
      set_up_fuel(operator, 2_000)  // Nothing is booked until a reading has taken the plan back.
      made.push(freezer.book(start, end))
      if stop == "kill" { kill() }
      if stop == "power loss" { power_loss() }
      move_clock(-step_back)
      if stop != "never" { scenarios.start([]) }
    }

    move_clock(step_back * 3)
    for (litres, last) in [(147, made[2]), (146, made[1]), (145, made[0])] {
      reply = operator.patch("/fuel", json.object().put("litres", litres).finish())
      expect reply.int_at("withdrawn.size") == 1 and reply.text_at("withdrawn.0.id") == last
    }
  })
}

test "when three ask at once for the last of the capacity or the fuel, one gets it" with scenarios {
  with_server(() => {
    operator = set_up_station()
    (litres, surge_kw) = each((900, 60), (146, 8))
    set_up_fuel(operator, litres)
    machines =
      ["ice", "workshop", "school"].map(name => register(open_account(operator, name), 8, surge_kw))
    statuses = simulate(only: [], () => {
      tasks.map_index(3, i => machines[i].try_book("10:00", "10:30").status())
    })

    expect statuses.sorted() == [201, 409, 409]
  })
}

test "an account's quotas count its own bookings: those that stand, and all of them" {
  var state = State {}
  for (id, owner, end) in [("a", "ann", 0), ("b", "ann", 1), ("c", "bo", 1)] {
    state.bookings.put(id, SavedBooking { owner, equipment: "x", span: Span { start: -1, end } })
  }

  check_quota(state, "ann", 0, 2, 3)
  expect check_quota(state, "ann", 0, 1, 3) fails error.Error { status: 409, .. }
  expect check_quota(state, "ann", 0, 2, 2) fails error.Error { status: 409, .. }
}

test "its owner or the operator cancels a booking, which frees its room" with scenarios {
  with_server(() => {
    operator = set_up_station()
    set_up_fuel(operator, 900)
    (ice, school) = (open_account(operator, "ice"), open_account(operator, "school"))
    (freezer, kiln) = (register(ice, 60, 60), register(school, 60, 60))
    id = freezer.book("10:00", "11:00")
    expect school.delete("/bookings/{id}").status() == 403
    expect kiln.try_book("10:00", "11:00").status() == 409
    expect each(ice, operator).delete("/bookings/{id}").text_at("status") == "cancelled"
    expect ice.delete("/bookings/{id}").text_at("error") == "not_standing"

    instead = kiln.book("10:00", "11:00")
    move_clock(2h)
    expect school.delete("/bookings/{instead}").text_at("message")
      == "That booking is already finished."
  })
}

test "a booking that's cancelled partway is still charged for the half hours that it began"
    with scenarios {
  with_server(() => {
    operator = set_up_station()
    set_up_fuel(operator, 200)
    id = register(operator, 8, 8).book("10:00", "14:00")
    move_clock(100m)
    expect operator.delete("/bookings/{id}").status() == 200
    expect operator.get("/fuel").json_at("litres_at_ship") == "153.000"
  })
}

test "bookings are listed in pages, newest first, by owner and by status" with scenarios {
  with_server(() => {
    operator = set_up_station()
    set_up_fuel(operator, 900)
    ice = open_account(operator, "ice")
    freezer = register(ice, 8, 8)
    (first, second) = (freezer.book("12:00", "13:00"), freezer.book("10:00", "11:00"))
    _ = register(operator, 8, 8).book("10:00", "11:00")
    owner = ice.delete("/bookings/{first}").text_at("owner")

    page = ice.get("/bookings?owner={owner}&limit=1")
    expect page.text_at("bookings.0.id") == second
    rest = ice.get("/bookings?owner={owner}&cursor={page.text_at("next")}")
    expect rest.int_at("bookings.size") == 1 and rest.text_at("bookings.0.id") == first
    expect ice.get("/bookings?status=booked").int_at("bookings.size") == 2
    expect ice.get("/bookings?status=cancelled").text_at("bookings.0.id") == first
  })
}
