import server/scenarios { move_clock }
import ./scenes { open_account, set_up_fuel, set_up_station, with_server }

with scenarios

test "the first entry needs the level, the reserve and the ship, and only the operator makes it" {
  with_server(() => {
    operator = set_up_station()
    school = open_account(operator, "school")
    expect school.get("/fuel").text_at("error") == "fuel_unknown"
    partial = `{"litres":500,"ship_arrives":"2027-03-09T00:00:00Z"}`
    expect operator.patch("/fuel", partial).text_at("field") == "reserve_litres"

    set_up_fuel(operator, 200)
    expect school.patch("/fuel", `{"litres":500}`).status() == 403
    shown = school.get("/fuel")
    expect shown.json_at("estimated_litres") == "197.750"
      and shown.json_at("litres_at_ship") == "155.000"
    expect shown.json_at("below_reserve") == "false"
  })
}

test "the estimate falls as time passes, and a later change doesn't rewrite what was burned" {
  with_server(() => {
    operator = set_up_station()
    set_up_fuel(operator, 200)
    move_clock(2h)
    expect operator.get("/fuel").json_at("estimated_litres") == "188.750"
    expect operator.get("/fuel").json_at("litres_at_ship") == "155.000"

    changed = scenes.set_base_load(operator, 0, [0; 48])
    expect changed.json_at("fuel.litres_at_ship") == "188.750"
    expect operator.patch("/fuel", `{"litres":99.5}`).json_at("fuel.below_reserve") == "true"
  })
}

test "a ship's time is rounded up, and has to be within the next 366 days" {
  with_server(() => {
    operator = set_up_station()
    set_up_fuel(operator, 200)
    later = operator.patch("/fuel", `{"ship_arrives":"2027-03-02T07:01:00+12:00"}`)
    expect later.text_at("fuel.ship_arrives") == "2027-03-01T19:30:00Z"
    expect later.json_at("fuel.litres_at_ship") == "152.750"

    for arrives in [
      "2027-03-01T08:59:00Z", "2028-03-01T10:00:00Z", "9999-12-31T23:59:59Z", "soon",
    ] {
      expect operator.patch("/fuel", "\{\"ship_arrives\":\"{arrives}\"}").status() == 400
    }
  })
}

test "once the ship is due, a reading has to come with its next date" {
  with_server(() => {
    operator = set_up_station()
    set_up_fuel(operator, 200)
    move_clock(10h)
    expect operator.get("/fuel").json_at("ship_overdue") == "true"
    expect operator.patch("/fuel", `{"litres":5000}`).text_at("error") == "ship_overdue"

    delivered = operator.patch("/fuel", `{"litres":5000,"ship_arrives":"2027-03-11T19:00:00Z"}`)
    expect delivered.json_at("fuel.litres_at_ship") == "3920.000"
  })
}
