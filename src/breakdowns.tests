// What happens when the essential bookings alone have too little room.
import tasks
import server/scenarios { move_clock, Reply }
import ./island { Island }
import ./scenes {
  column, Machine, one_pause, pauses_of, put_out, register, restart_server, set_priorities,
  status_of, with_server,
}

with scenarios

fn tomorrow(hour_and_minute: Str) -> Text { "2027-03-02T{hour_and_minute}:00Z" }

fn try_book(machine: Machine, start: Str, end: Str) -> Reply {
  machine.try_book_between(tomorrow(start), tomorrow(end))
}

fn book(machine: Machine, start: Str, end: Str) -> Text {
  try_book(machine, start, end).text_at("booking.id")
}

// The island, with a fridge that's essential ahead of the pump. The ids are of tomorrow's bookings
// of the pump, the fridge and the ice maker.
data Day { island: Island, fridge: Machine, water: Text, vaccines: Text, ice: Text }

fn Day.new() -> Day {
  island = Island.with_one_owner(ship_at: 18 * 24)
  Island { council, pump, ice_maker, saw, .. } = island
  fridge = register(pump.owner, 6, 8)
  expect set_priorities(council, [fridge.id, pump.id], [ice_maker.id, saw.id]).status() == 200
  (water, vaccines) = (book(pump, "08:00", "14:00"), book(fridge, "08:00", "14:00"))
  Day { island, fridge, water, vaccines, ice: book(ice_maker, "12:00", "13:00") }
}

fn ten_until(end: Str) -> (Text, Text) { (tomorrow("10:00"), tomorrow(end)) }

fn paused_from_ten_until(end: Str) -> Text { one_pause(tomorrow("10:00"), tomorrow(end)) }

// The schedule's booked_kw, peak_kw, generators and litres.
fn Day.half_hour(self, start: Str) -> List<Text> {
  reply = @island.operator.get("/schedule?from={tomorrow(start)}")
  ["booked_kw", "peak_kw", "generators", "litres"].map(name => reply.json_at("half_hours.0.{name}"))
}

// Generator 2 is out from 10:00 to 12:00, and the saw has the room that the pump can't use.
fn day_with_saw() -> (Day, Text) {
  day = Day()
  _ = put_out(day.island.operator, 2, ten_until("12:00"))
  (day, book(day.island.saw, "10:00", "12:00"))
}

test "a breakdown is recorded, and pauses the essential booking that has no room" {
  with_server(() => {
    day = Day()
    operator = day.island.operator
    for is_preview in [true, false] {
      expect operator.get("/outages").int_at("outages.size") == 0
      expect status_of(operator, day.ice) == "booked"

      reply = put_out(day.island.operator, 2, ten_until("12:00"), is_preview)
      expect column(reply, "paused", "id") == [day.water]
      expect reply.text_at("paused.0.status") == "booked"
      expect reply.json_at("paused.0.paused") == paused_from_ten_until("12:00")
      expect column(reply, "withdrawn", "id") == [day.ice]
      expect reply.text_at("withdrawn.0.reason") == "no_capacity"
      expect pauses_of(day.island.operator, day.water)
        == if is_preview { "[]" } else { paused_from_ten_until("12:00") }
    }

    expect day.half_hour("10:00") == ["6.000", "22.000", "[1]", "3.750"]
    expect day.half_hour("12:00") == ["16.000", "52.000", "[1,2]", "6.500"]
  })
}

test "optional bookings get only what the essential ones that run leave, across a server restart" {
  with_server(() => {
    (day, planks) = day_with_saw()
    for _ in 0..2 {
      expect try_book(day.island.ice_maker, "10:30", "11:30").text_at("error") == "no_capacity"
      expect try_book(day.island.pump, "10:30", "11:00").text_at("error") == "already_booked"
      expect status_of(day.island.operator, planks) == "booked"
      expect pauses_of(day.island.operator, day.water) == paused_from_ten_until("12:00")
      restart_server()
    }
  })
}

test "a repair lifts the pause, and brings back what was withdrawn" {
  with_server(() => {
    (day, planks) = day_with_saw()
    operator = day.island.operator
    expect operator.delete("/outages/2").json_at("paused") == "[]"
    expect pauses_of(day.island.operator, day.water) == "[]"
    expect [planks, day.ice].map(id => status_of(operator, id)) == ["booked", "booked"]
  })
}

test "a cancellation lifts a pause, and an optional booking gives way" {
  with_server(() => {
    (day, planks) = day_with_saw()
    reply = day.fridge.owner.delete("/bookings/{day.vaccines}")
    expect reply.text_at("status") == "cancelled"
    expect column(reply, "withdrawn", "id") == [planks]
    expect reply.text_at("withdrawn.0.reason") == "no_capacity"
    expect pauses_of(day.island.operator, day.water) == "[]"
  })
}

test "the council's order says which essential booking is paused" {
  with_server(() => {
    (day, planks) = day_with_saw()
    Island { council, pump, ice_maker, saw, .. } = day.island
    reply = set_priorities(council, [pump.id, day.fridge.id], [ice_maker.id, saw.id])
    expect column(reply, "withdrawn", "id") == [planks]
    expect reply.text_at("withdrawn.0.reason") == "no_capacity"
    expect pauses_of(day.island.operator, day.vaccines) == paused_from_ten_until("12:00")
      and pauses_of(day.island.operator, day.water) == "[]"
  })
}

test "a new essential booking pauses no other, but a second breakdown does" {
  with_server(() => {
    day = Day()
    _ = put_out(day.island.operator, 2, ten_until("12:00"))
    Island { council, pump, ice_maker, saw, .. } = day.island
    steriliser = register(pump.owner, 9, 9)
    expect set_priorities(council, [steriliser.id, day.fridge.id, pump.id], [ice_maker.id, saw.id])
        .status()
      == 200
    refused = try_book(steriliser, "10:00", "11:00")
    expect refused.status() == 409 and refused.text_at("error") == "no_capacity"
    period = "from={tomorrow("09:30")}&until={tomorrow("12:30")}"
    suggested = council.get("/equipment/{steriliser.id}/suggestions?minutes=30&{period}")
    expect column(suggested, "suggestions", "start") == [tomorrow("09:30"), tomorrow("12:00")]

    expect column(put_out(day.island.operator, 1, ten_until("11:00")), "paused", "id")
      == [day.vaccines, day.water]
    expect pauses_of(day.island.operator, day.vaccines) == paused_from_ten_until("11:00")
    expect pauses_of(day.island.operator, day.water) == paused_from_ten_until("12:00")
    expect day.half_hour("11:00")[1] == "24.000"
  })
}

test "the part of a pause that's over stays, however the rest of it ends" {
  with_server(() => {
    day = Day()
    _ = put_out(day.island.operator, 2, ten_until("12:00"))
    move_clock(26h + 10m)
    Island { operator, council, .. } = day.island
    (reply, status) = match each("repaired", "cancelled", "made optional") {
      "repaired" => (operator.delete("/outages/2"), "booked")
      "cancelled" => (operator.delete("/bookings/{day.water}"), "cancelled")
      else => (set_priorities(council, [day.fridge.id], []), "withdrawn")
    }

    expect reply.status() == 200 and status_of(operator, day.water) == status
    expect pauses_of(day.island.operator, day.water) == paused_from_ten_until("11:00")
    expect day.half_hour("11:00")[1] == if status == "booked" { "52.000" } else { "22.000" }
    expect operator.patch("/fuel", "\{}").json_at("paused") == "[]"
  })
}

test "the diesel for a lifted pause comes out of the optional bookings" {
  with_server(() => {
    day = Day()
    _ = put_out(day.island.operator, 2, ten_until("12:00"))
    operator = day.island.operator
    planks = book(day.island.saw, "15:00", "16:00")
    at_ship = operator.get("/fuel").json_at("litres_at_ship")
    expect operator.patch("/fuel", "\{\"reserve_litres\":{at_ship}}").json_at("withdrawn") == "[]"

    reply = operator.delete("/outages/2")
    expect column(reply, "withdrawn", "id") == [planks]
    expect reply.text_at("withdrawn.0.reason") == "no_fuel"
  })
}

test "an optional booking that races a cancellation doesn't keep a pause from lifting" {
  with_server(() => {
    day = Day()
    _ = put_out(day.island.operator, 2, ten_until("12:00"))
    Island { operator, saw, .. } = day.island
    (booked, cancelled) = simulate(only: [], () => {
      tasks.all(
        () => try_book(saw, "10:00", "12:00"),
        () => operator.delete("/bookings/{day.vaccines}"),
      )
    })

    expect cancelled.int_at("withdrawn.size") == if booked.status() == 201 { 1 } else { 0 }
    expect column(cancelled, "granted", "id") == [day.ice]  // The pump's second surge is gone.
    expect column(operator.get("/bookings?status=booked"), "bookings", "id") == [day.ice, day.water]
    expect pauses_of(day.island.operator, day.water) == "[]"
  })
}

test "whatever fails, a cancellation is saved together with all that follows from it" {
  with_server(() => {
    (day, planks) = day_with_saw()
    operator = day.island.operator
    reply = simulate(() => operator.delete("/bookings/{day.vaccines}"))

    is_saved = status_of(operator, day.vaccines) == "cancelled"
    expect status_of(operator, planks) == if is_saved { "waiting" } else { "booked" }
    expect status_of(operator, day.ice) == if is_saved { "booked" } else { "waiting" }
    events: List<Text> = ["cancelled", "pauses_changed", "granted", "withdrawn"]
    expect column(day.island.saw.owner.get("/notices?after=2"), "notices", "event")
      == if is_saved { events } else { [] }
    expect pauses_of(day.island.operator, day.water)
      == if is_saved { "[]" } else { paused_from_ten_until("12:00") }
    if reply.end is :status(200) { expect is_saved }
  })
}
