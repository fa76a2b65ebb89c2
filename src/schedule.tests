import server/scenarios
import ./scenes { register, set_up_fuel, set_up_station, today, with_server }

with scenarios

test "the schedule shows the generators that each half hour needs, and the fuel that's left" {
  with_server(() => {
    operator = set_up_station()
    set_up_fuel(operator, 200)
    _ = register(operator, 8, 55).book("10:00", "11:00")

    day = operator.get("/schedule")
    expect day.int_at("half_hours.size") == 48
      and day.text_at("half_hours.0.start") == today("09:00")
    expect [1, 2, 3].map(i => day.json_at("half_hours.{i}.generators")) == ["[1]", "[1,3]", "[1]"]
    expect day.json_at("half_hours.19.litres_left")
      == operator.get("/fuel").json_at("litres_at_ship")
    expect not day.json_at("half_hours.20").contains("litres_left")

    one = operator.get("/schedule?from={today("09:45")}&until={today("10:45")}")
    expect one.json_at("half_hours")
      == `[{"start":"2027-03-01T10:00:00Z","base_kw":10.000,`
        + `"booked_kw":8.000,"peak_kw":65.000,"available_kw":120.000,"generators":[1,3],`
        + `"litres":5.250,"litres_left":190.250}]`
  })
}

test "a period has to have a half hour in the next 366 days" {
  with_server(() => {
    operator = scenes.log_in("operator")
    expect operator.get("/schedule?from=2020-01-01T00:00:00Z").text_at("half_hours.0.start")
      == today("09:00")
    expect operator.get("/schedule?until=2020-01-01T00:00:00Z").status() == 400
    expect operator.get("/schedule?from=9999-12-31T23:59:59Z").status() == 400
  })
}

test "a suggestion can be booked, and costs what it said" {
  with_server(() => {
    operator = set_up_station()
    (kiln, freezer) = (register(operator, 12, 12), register(operator, 12, 15))
    path = "/equipment/{freezer.id}/suggestions"
    expect operator.get("{path}?minutes=60").text_at("error") == "fuel_unknown"
    set_up_fuel(operator, 200)
    expect kiln.try_book("14:00", "15:00").json_at("fuel.litres_at_ship") == "151.000"

    found = operator.get("{path}?minutes=60")
    expect found.int_at("suggestions.size") == 5
    expect found.json_at("suggestions.0")
      == `{"start":"2027-03-01T14:00:00Z","end":"2027-03-01T15:00:00Z","extra_litres":3.000}`
    expect freezer.try_book("14:00", "15:00").json_at("fuel.litres_at_ship") == "148.000"

    expect operator.get("{path}?minutes=60&until={today("11:00")}").int_at("suggestions.size") == 2
    expect operator.get("{path}?minutes=45").status() == 400
    expect operator.get("/equipment/nothing/suggestions?minutes=60").status() == 404
  })
}
