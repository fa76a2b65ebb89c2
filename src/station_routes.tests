import server/scenarios
import ./scenes { open_account, set_up_station, with_server }

with scenarios

test "the operator describes the station, and everyone can see it" {
  with_server(() => {
    school = open_account(set_up_station(), "school")
    expect scenes.set_generator(school, 1, 500, 1).status() == 403
    expect scenes.set_base_load(school, 0, [0; 48]).status() == 403

    shown = school.get("/station")
    expect shown.int_at("generators.size") == 3
    expect shown.json_at("generators.1")
      == `{"number":2,"name":"generator 2","capacity_kw":40.000,`
        + `"idle_litres_per_hour":3.000,"litres_per_kwh":0.250}`
  })
}

test "the base load is given from local midnight" {
  with_server(() => {
    operator = set_up_station()
    rising = List.filled_by(48, i => i)
    for (offset, at_midnight_utc) in [(780, "26.000"), (-660, "26.000"), (30, "1.000")] {
      expect scenes.set_base_load(operator, offset, rising).status() == 200
      expect operator.get("/station").json_at("base_load_kw_from_midnight_utc.0") == at_midnight_utc
    }

    expect scenes.set_base_load(operator, 765, rising).status() == 400
    expect scenes.set_base_load(operator, 0, rising[1..]).status() == 400
  })
}

test "there are three generators, and none has a negative figure" {
  with_server(() => {
    operator = set_up_station()
    expect scenes.set_generator(operator, 4, 20, 1).status() == 404
    expect scenes.set_generator(operator, 1, -20, 1).status() == 400
    expect scenes.set_generator(operator, 1, 20, -1).status() == 400
  })
}

test "a preview saves nothing" {
  with_server(() => {
    operator = set_up_station()
    body = `{"name":"new","capacity_kw":5,"idle_litres_per_hour":1,"litres_per_kwh":0.3}`
    expect operator.put("/generators/1?preview=true", body).json_at("preview") == "true"
    expect operator.get("/station").text_at("generators.0.name") == "generator 1"
  })
}
