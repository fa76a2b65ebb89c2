// A load that's paused has stopped, even if its pause is lifted within the half hour.
import server/scenarios { move_clock, Reply }
import ./island { Island }
import ./scenes {
  column, half_past, hour, Machine, one_pause, pauses_of, put_out, restart_server, set_generator,
  set_priorities, status_of, with_server,
}

with scenarios

fn book_until_six(machine: Machine) -> Text {
  machine.try_book_between(half_past(0), hour(6)).text_at("booking.id")
}

fn Island.peak_at(self, start: Str) -> Text {
  @operator.get("/schedule?from={start}").json_at("half_hours.0.peak_kw")
}

test "a pump that has stopped stays paused until there's room for its surge" {
  with_server(() => {
    island = Island(5_000)
    operator = island.operator
    expect set_generator(operator, 2, 10, 3).status() == 200
    expect set_generator(operator, 3, 40, 3).status() == 200
    water = book_until_six(island.pump)
    move_clock(1h)
    for generator in [1, 3] { _ = put_out(operator, generator) }
    expect pauses_of(operator, water) == one_pause(hour(1), hour(6))

    scenarios.start([])
    expect operator.delete("/outages/1").status() == 200
    expect pauses_of(operator, water) == one_pause(hour(1), hour(6))
      and island.peak_at(hour(1)) == "16.000"

    estimate = operator.get("/fuel").json_at("estimated_litres")
    expect operator.delete("/outages/3").json_at("fuel.estimated_litres") == estimate
    for _ in 0..2 {
      expect pauses_of(operator, water) == "[]"
      expect island.peak_at(hour(1)) == "46.000" and island.peak_at(half_past(1)) == "26.000"
      restart_server()
      expect operator.patch("/fuel", "\{}").status() == 200
    }
  })
}

test "a preview stops nothing, and an optional booking gives way to a load that starts again" {
  with_server(() => {
    island = Island(5_000)
    operator = island.operator
    (water, planks) = (book_until_six(island.pump), book_until_six(island.saw))
    move_clock(1h)
    broken = put_out(operator, 2)
    expect broken.json_at("paused") == "[]" and broken.json_at("withdrawn") == "[]"

    weak = `{"name":"weak","capacity_kw":22,"idle_litres_per_hour":2,"litres_per_kwh":0.25}`
    expect column(operator.put("/generators/1?preview=true", weak), "paused", "id") == [water]
    expect island.peak_at(hour(1)) == "30.000"
    expect column(operator.put("/generators/1", weak), "paused", "id") == [water]
    expect status_of(operator, planks) == "booked"

    mended = set_generator(operator, 1, 48, 2)
    expect mended.json_at("paused") == "[]" and column(mended, "withdrawn", "id") == [planks]
    expect mended.text_at("withdrawn.0.reason") == "no_capacity"
    expect island.peak_at(hour(1)) == "46.000"
  })
}

test "a planned pause stops a load once it begins, even if it's then made optional" {
  with_server(() => {
    island = Island(5_000)
    Island { operator, council, pump, .. } = island
    water = book_until_six(pump)
    expect set_generator(operator, 1, 20, 2).status() == 200
    _ = put_out(operator, 2, (hour(2), hour(3)))
    move_clock(2h)

    // That's room to run, but not to start.
    expect set_generator(operator, 1, 45, 2).status() == 200
    expect pauses_of(operator, water) == one_pause(hour(2), hour(3))
    expect column(set_priorities(council, [], [pump.id]), "withdrawn", "id") == [water]
  })
}

test "a booking that has just been paused can be cancelled" {
  with_server(() => {
    island = Island(5_000)
    water = book_until_six(island.pump)
    move_clock(1h)
    for generator in [1, 2] { _ = put_out(island.operator, generator) }
    move_clock(each(0m, -30m))
    expect island.pump.owner.delete("/bookings/{water}").status() == 200
    expect pauses_of(island.operator, water) == "[]"
  })
}
