// A load that's paused has stopped, even if its pause is lifted within the half hour.
import json
import server/scenarios { move_clock, Reply }
import ./atoll { column }
import ./island { half_past, hour, Island }
import ./scenes { Machine, set_generator, set_priorities, status_of, with_server }

with scenarios

fn book_until_six(machine: Machine) -> Text {
  machine.try_book_between(half_past(0), hour(6)).text_at("booking.id")
}

fn Island.put_out(self, generator: Int) -> Reply {
  @operator.put("/outages/{generator}", json.object().put("generator", generator).finish())
}

fn Island.peak_at(self, start: Str) -> Text {
  @operator.get("/schedule?from={start}").json_at("half_hours.0.peak_kw")
}

fn Island.pauses(self, id: Str) -> Text { @operator.get("/bookings/{id}").json_at("paused") }

fn only(start: Str, end: Str) -> Text {
  "[{json.object().put("start", start).put("end", end).finish()}]"
}

test "a pump that has stopped stays paused until there's room for its surge" {
  with_server(() => {
    island = Island.with_nothing_booked(5_000)
    operator = island.operator
    expect set_generator(operator, 2, 10, 3).status() == 200
    expect set_generator(operator, 3, 40, 3).status() == 200
    water = book_until_six(island.pump)
    move_clock(1h)
    for generator in [1, 3] { expect island.put_out(generator).status() == 200 }
    expect island.pauses(water) == only(hour(1), hour(6))

    scenarios.start([])
    expect operator.delete("/outages/1").status() == 200
    expect island.pauses(water) == only(hour(1), hour(6)) and island.peak_at(hour(1)) == "16.000"

    estimate = operator.get("/fuel").json_at("estimated_litres")
    expect operator.delete("/outages/3").json_at("fuel.estimated_litres") == estimate
    for _ in 0..2 {
      expect island.pauses(water) == "[]"
      expect island.peak_at(hour(1)) == "46.000" and island.peak_at(half_past(1)) == "26.000"
      scenarios.power_loss()
      scenarios.start([])
      expect operator.patch("/fuel", "\{}").status() == 200
    }
  })
}

test "a preview stops nothing, and an optional booking gives way to a restart" {
  with_server(() => {
    island = Island.with_nothing_booked(5_000)
    operator = island.operator
    (water, planks) = (book_until_six(island.pump), book_until_six(island.saw))
    move_clock(1h)
    broken = island.put_out(2)
    expect broken.json_at("paused") == "[]" and broken.json_at("withdrawn") == "[]"

    weak = `{"name":"weak","capacity_kw":22,"idle_litres_per_hour":2,"litres_per_kwh":0.25}`
    expect column(operator.put("/generators/1?preview=true", weak), "paused", "id") == [water]
    expect island.peak_at(hour(1)) == "30.000"
    expect column(operator.put("/generators/1", weak), "paused", "id") == [water]
    expect status_of(operator, planks) == "booked"

    mended = set_generator(operator, 1, 48, 2)
    expect mended.json_at("paused") == "[]" and column(mended, "withdrawn", "id") == [planks]
    expect mended.text_at("withdrawn.0.reason") == "no_capacity"
    expect island.peak_at(hour(1)) == "46.000"
  })
}

test "a planned pause stops a load once it begins, even if it's then made optional" {
  with_server(() => {
    island = Island.with_nothing_booked(5_000)
    Island { operator, council, pump, .. } = island
    water = book_until_six(pump)
    expect set_generator(operator, 1, 20, 2).status() == 200
    service = json.object().put("generator", 2).put("from", hour(2)).put("until", hour(3))
    expect operator.put("/outages/2", service.finish()).status() == 200
    move_clock(2h)

    // That's room to run, but not to start.
    expect set_generator(operator, 1, 45, 2).status() == 200
    expect island.pauses(water) == only(hour(2), hour(3))
    expect column(set_priorities(council, [], [pump.id]), "withdrawn", "id") == [water]
  })
}

test "a booking that has just been paused can be cancelled" {
  with_server(() => {
    island = Island.with_nothing_booked(5_000)
    water = book_until_six(island.pump)
    move_clock(1h)
    for generator in [1, 2] { expect island.put_out(generator).status() == 200 }
    move_clock(each(0m, -30m))
    expect island.pump.owner.delete("/bookings/{water}").status() == 200
    expect island.pauses(water) == "[]"
  })
}
