import server/scenarios { move_clock }
import ./scenes {
  after, open_account, register, set_priorities, set_up_fuel, set_up_station, status_of, today,
  with_server,
}

with scenarios

test "a service withdraws the bookings that needed that generator, in each half hour that it touches" {
  with_server(() => {
    operator = set_up_station()
    set_up_fuel(operator, 900)
    ice = open_account(operator, "ice")
    (freezer, lathe) = (register(ice, 51, 51), register(ice, 5, 5))
    before = freezer.book("10:00", "11:00")
    during = freezer.book("12:00", "12:30")
    after = freezer.book("12:30", "13:00")
    small = lathe.book("11:00", "13:00")

    service = `{"generator":3,"from":"2027-03-01T11:10:00Z","until":"2027-03-01T12:10:00Z"}`
    expect ice.put("/outages/service", service).status() == 403
    expect operator.put("/outages/service", service).text_at("withdrawn.0.reason") == "no_capacity"
    expect [before, during, after, small].map(id => status_of(ice, id))
      == ["booked", "waiting", "booked", "booked"]
    expect freezer.try_book("11:00", "11:30").text_at("error") == "no_capacity"
    expect ice.get("/outages").text_at("outages.0.until") == today("12:30")

    move_clock(210m)
    expect ice.get("/outages").int_at("outages.size") == 0
  })
}

test "a breakdown stops a booking that's under way, and lasts until it's removed" {
  with_server(() => {
    operator = set_up_station()
    set_up_fuel(operator, 900)
    freezer = register(operator, 51, 51)
    id = freezer.book("10:00", "11:00")
    move_clock(100m)
    expect operator.put("/outages/broken", `{"generator":3}`).text_at("withdrawn.0.id") == id
    expect freezer.try_book("18:00", "18:30").status() == 409
    expect operator.delete("/outages/broken").status() == 200
    expect operator.delete("/outages/broken").status() == 404
    expect freezer.try_book("18:00", "18:30").status() == 201
  })
}

test "any entry that leaves an essential booking no room is saved, and pauses it" {
  with_server(() => {
    operator = set_up_station()
    set_up_fuel(operator, 900)
    (council, owner) =
      (open_account(operator, "council", "council"), open_account(operator, "owner"))
    (pump, clinic) = (register(owner, 30, 30), register(owner, 30, 30))
    expect set_priorities(council, [pump.id, clinic.id], []).status() == 200
    (water, vaccines) = (pump.book("10:00", "11:00"), clinic.book("10:00", "11:00"))

    reply = match each("outage", "generator", "base load") {
      "outage" => operator.put("/outages/broken", `{"generator":3}`)
      "generator" => scenes.set_generator(operator, 3, 5, 4)
      else => scenes.set_base_load(operator, 0, [61; 48])
    }

    expect reply.int_at("paused.size") == 1 and reply.text_at("paused.0.id") == vaccines
    expect operator.get("/bookings/{vaccines}").int_at("paused.size") == 1

    expect operator.delete("/bookings/{water}").status() == 200
    expect operator.get("/bookings/{vaccines}").int_at("paused.size") == 0
    expect status_of(owner, vaccines) == "booked"
  })
}

test "outages that have ended don't count toward the 100" {
  with_server(() => {
    operator = set_up_station()
    for i in 0..100 {
      until = if i == 50 { `,"until":"2027-03-01T10:00:00Z"` } else { "" }
      expect operator.put("/outages/{i}", "\{\"generator\":1{until}}").status() == 200
    }

    move_clock(1h)
    expect operator.put("/outages/100", `{"generator":1}`).status() == 200
    expect operator.put("/outages/101", `{"generator":1}`).text_at("error") == "too_many_outages"
    expect operator.get("/outages").int_at("outages.size") == 100
  })
}

test "an outage is of a real generator and ends in the future, and there are at most 100" {
  with_server(() => {
    operator = scenes.log_in("operator")
    expect scenes.set_generator(operator, 1, 20, 2).status() == 200
    for body in [
      `{"generator":2}`,
      `{"generator":4}`,
      `{"generator":1,"until":"2027-03-01T09:00:00Z"}`,
      `{"generator":1,"from":"2027-03-02T09:00:00Z","until":"2027-03-02T09:00:00Z"}`,
      `{"generator":1,"until":"9999-12-31T23:59:59Z"}`,
    ] {
      expect operator.put("/outages/x", body).status() == 400
    }

    for i in 0..100 {
      expect operator.put("/outages/{i}", `{"generator":1}`).status() == 200
    }

    expect operator.put("/outages/100", `{"generator":1}`).text_at("error") == "too_many_outages"
    expect operator.put("/outages/99", `{"generator":1}`).status() == 200
  })
}
