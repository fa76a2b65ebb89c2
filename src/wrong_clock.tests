// What happens when the machine's clock is wrong for a while, and is then put right. The test of a
// move under such a clock is with the other refused moves, in move_route.tests.
import json
import server/scenarios { move_clock, TestClient }
import ./island { BookedIsland }
import ./scenes {
  column, open_account, register, set_priorities, set_up_fuel, set_up_station, status_of, today,
  with_server,
}

with scenarios

fn while_clock_is_off(error: Duration, steps: fn()) {
  move_clock(error)
  steps()
  move_clock(-error)
}

// Any entry takes the plan to the clock's time, and this one changes nothing else.
fn put_plan_ahead(operator: TestClient, error: Duration) {
  while_clock_is_off(error, () => {
    expect scenes.set_generator(operator, 1, 20, 2).status() == 200
  })
}

test "a breakdown isn't recorded while a booking that needs the generator is left standing" {
  with_server(() => {
    operator = set_up_station()
    set_up_fuel(operator, 900)
    id = register(operator, 51, 51).book("10:00", "11:00")
    put_plan_ahead(operator, 12h)

    refused = operator.put("/outages/broken", `{"generator":3}`)
    expect refused.status() == 409 and refused.text_at("error") == "clock_set_back"
    set_up_fuel(operator, 900)
    expect operator.put("/outages/broken", `{"generator":3}`).text_at("withdrawn.0.id") == id
  })
}

test "a later ship doesn't pass over a lesser booking that only seems to be finished" {
  with_server(() => {
    operator = set_up_station()
    set_up_fuel(operator, 150)
    (freezer, lathe) = (register(operator, 8, 8), register(operator, 8, 8))
    council = open_account(operator, "council", "council")
    expect set_priorities(council, [], [freezer.id]).status() == 200
    bookings = [freezer.book("17:00", "18:00"), lathe.book("10:00", "11:00")]
    put_plan_ahead(operator, 3h)

    _ = operator.patch("/fuel", `{"ship_arrives":"2027-03-01T19:30:00Z"}`)
    expect bookings.map(id => status_of(operator, id)) == ["booked", "booked"]
    _ = operator.patch("/fuel", `{"litres":150,"ship_arrives":"2027-03-01T19:30:00Z"}`)
    expect bookings.map(id => status_of(operator, id)) == ["booked", "waiting"]
  })
}

test "a reading that was dated too late doesn't let a booking into the reserve" {
  with_server(() => {
    operator = set_up_station()
    freezer = register(operator, 8, 8)

    // The homes really burn 108 litres before that ship, and seem to burn 54.
    reading = `{"litres":180,"reserve_litres":100,"ship_arrives":"2027-03-02T09:00:00Z"}`
    while_clock_is_off(12h, () => { expect operator.patch("/fuel", reading).status() == 200 })
    refused = freezer.try_book("22:00", "23:00")
    expect refused.status() == 409 and refused.text_at("error") == "clock_set_back"

    expect operator.patch("/fuel", reading).status() == 200
    expect freezer.try_book("22:00", "23:00").text_at("error") == "below_reserve"
  })
}

test "while the plan is ahead, a cancellation lifts a pause but withdraws nothing" {
  with_server(() => {
    operator = set_up_station()
    set_up_fuel(operator, 900)
    (clinic, pump, saw) =
      (register(operator, 30, 30), register(operator, 40, 40), register(operator, 20, 20))
    council = open_account(operator, "council", "council")
    expect set_priorities(council, [clinic.id, pump.id], []).status() == 200
    (early, late) = (clinic.book("10:00", "11:00"), clinic.book("17:00", "18:00"))
    (between, water) = (clinic.book("14:00", "15:00"), pump.book("14:00", "18:00"))
    expect operator.put("/outages/broken", `{"generator":3}`).int_at("paused.0.paused.size") == 2
    planks = saw.book("17:00", "18:00")
    put_plan_ahead(operator, 3h)

    for id in [early, between] { expect operator.delete("/bookings/{id}").status() == 200 }
    expect operator.get("/bookings/{water}").text_at("paused.0.start") == today("17:00")
    expect operator.delete("/bookings/{late}").text_at("error") == "clock_set_back"
    expect [late, planks].map(id => status_of(operator, id)) == ["booked", "booked"]

    set_up_fuel(operator, 900)
    expect operator.delete("/bookings/{late}").text_at("withdrawn.0.id") == planks
  })
}

test "a coming outage is listed while the plan is ahead of the clock" {
  with_server(() => {
    operator = set_up_station()
    service = `{"generator":3,"from":"2027-03-01T11:00:00Z","until":"2027-03-01T12:00:00Z"}`
    expect operator.put("/outages/service", service).status() == 200
    put_plan_ahead(operator, 12h)
    expect operator.get("/outages").text_at("outages.0.from") == today("11:00")
  })
}

test "a reading withdraws nothing when a power cut has reset the clock by years" {
  with_server(() => {
    operator = set_up_station()
    set_up_fuel(operator, 900)
    freezer = register(operator, 8, 8)
    bookings = [freezer.book("10:00", "11:00"), freezer.book("15:00", "16:00")]
    move_clock(3h)

    var answer = ""
    while_clock_is_off(-24h * 365 * 27, () => {
      answer = scenes.log_in("operator").patch("/fuel", `{"litres":890}`).body
    })

    expect bookings.map(id => status_of(operator, id)) == ["finished", "booked"]
    expect answer.contains(`"error":"ship_too_far"`)
  })
}

test "a breakdown that was entered under a fast clock still counts once that's put right" {
  with_server(() => {
    operator = set_up_station()
    while_clock_is_off(12h, () => {
      expect operator.put("/outages/broken", `{"generator":3}`).status() == 200
    })

    set_up_fuel(operator, 900)
    expect register(operator, 51, 51).try_book("11:00", "11:30").status() == 409
    expect operator.get("/outages").text_at("outages.0.from") == today("09:00")
  })
}

test "once the clock is put right, an entry means what it would have under the right clock" {
  with_server(() => {
    operator = set_up_station()
    set_up_fuel(operator, 900)
    (method, path, body) = each(
      ("PUT", "/outages/x", `{"generator":1}`),
      ("PUT", "/outages/x", `{"generator":1,"until":"2027-03-05T00:00:00Z"}`),
      ("PUT", "/outages/x", `{"generator":1,"from":"2027-03-01T10:00:00Z"}`),
      (
        "PUT",
        "/base-load",
        json.object().put("utc_offset_minutes", 0).put("kw", [30; 48]).finish(),
      ),
      ("PATCH", "/fuel", `{"reserve_litres":50,"ship_arrives":"2027-03-05T00:00:00Z"}`),
    )

    while_clock_is_off(each(30m, 12h, 72h), () => {
      expect operator.call(method, path, body).status() == 200
    })

    corrected = outlook_after_a_reading(operator)
    expect operator.call(method, path, body).status() == 200
    expect corrected == outlook_after_a_reading(operator)
  })
}

fn outlook_after_a_reading(operator: TestClient) -> List<Text> {
  expect operator.patch("/fuel", `{"litres":900}`).status() == 200
  ["/outages", "/schedule?until=2027-03-06T00:00:00Z"].map(path => operator.get(path).body)
}

test "a fast clock doesn't erase a coming outage when old ones have filled the list" {
  with_server(() => {
    operator = set_up_station()
    service = `{"generator":3,"from":"2027-03-01T11:00:00Z","until":"2027-03-01T12:00:00Z"}`
    expect operator.put("/outages/service", service).status() == 200
    for i in 0..99 {
      brief = `{"generator":1,"until":"2027-03-01T09:30:00Z"}`
      expect operator.put("/outages/{i}", brief).status() == 200
    }

    move_clock(1h)
    while_clock_is_off(12h, () => {
      next_month = `{"generator":1,"from":"2027-04-01T11:00:00Z"}`
      expect operator.put("/outages/overhaul", next_month).status() == 200
    })

    set_up_fuel(operator, 900)
    expect register(operator, 51, 51).try_book("11:00", "11:30").status() == 409
  })
}

test "an outage isn't forgotten because the clock was wrongly set ahead for a while" {
  with_server(() => {
    operator = set_up_station()
    set_up_fuel(operator, 900)
    service = `{"generator":3,"from":"2027-03-01T11:00:00Z","until":"2027-03-01T12:00:00Z"}`
    expect operator.put("/outages/service", service).status() == 200
    move_clock(72h)
    expect scenes.set_generator(operator, 1, 20, 2).status() == 200
    expect operator.delete("/outages/service").status() == 404
    move_clock(-72h)
    set_up_fuel(operator, 900)

    expect register(operator, 51, 51).try_book("11:00", "11:30").status() == 409
    expect operator.get("/outages").text_at("outages.0.id") == "service"
  })
}

test "a reading that puts the clock right pauses an essential booking that seemed to be over" {
  with_server(() => {
    operator = set_up_station()
    set_up_fuel(operator, 900)
    pump = register(operator, 51, 51)
    expect set_priorities(open_account(operator, "council", "council"), [pump.id], []).status()
      == 200
    water = pump.book("10:00", "11:00")
    move_clock(72h)
    expect scenes.set_generator(operator, 3, 0, 4).status() == 200
    move_clock(-72h)

    expect operator.patch("/fuel", `{"litres":900}`).text_at("paused.0.id") == water
    expect operator.get("/bookings/{water}").text_at("paused.0.end") == today("11:00")
  })
}

test "a reading puts the plan right after the clock was wrongly set ahead" {
  with_server(() => {
    operator = set_up_station()
    set_up_fuel(operator, 200)
    move_clock(72h)
    expect scenes.set_generator(operator, 1, 20, 2).json_at("fuel.ship_overdue") == "true"
    move_clock(-72h)
    expect operator.patch("/fuel", `{"litres":200}`).json_at("fuel.litres_at_ship") == "155.000"
  })
}

test "while the plan is ahead of the clock, a cancellation goes through and grants nothing" {
  with_server(() => {
    BookedIsland { island, early_ice, late_ice, planks } = BookedIsland()
    operator = island.operator
    _ = island.read(1_105)
    move_clock(3h)
    expect operator.patch("/fuel", "\{}").status() == 200
    move_clock(-3h)
    expect operator.delete("/bookings/{early_ice}").json_at("granted") == "[]"
    expect column(island.read(1_105), "granted", "id") == [late_ice, planks]
  })
}
