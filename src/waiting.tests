// The waiting list, through the server.
import json
import tasks
import server/scenarios { move_clock, Reply }
import ./island { book, BookedIsland, Island, try_book, try_wait, wait_for }
import ./scenes {
  column, half_past, hour, notices_of, put_out, register, restart_server, set_priorities, status_of,
  with_server,
}

with scenarios

test "a booking that's withdrawn before it starts waits, holds its equipment and can be cancelled" {
  with_server(() => {
    BookedIsland { island, early_ice, late_ice, planks } = BookedIsland()
    Island { operator, saw, .. } = island
    reply = island.read(1_105)
    expect column(reply, "withdrawn", "id") == [planks, late_ice]
    expect column(reply, "withdrawn", "status") == ["waiting", "waiting"]
    expect column(reply, "withdrawn", "reason") == ["no_fuel", "no_fuel"]
    expect island.listed("booked") == [early_ice] and island.listed("waiting") == [late_ice, planks]
    expect island.at_ship() == "805.000"
    expect try_book(saw, 30, 31).text_at("error") == "already_booked"

    expect island.ice_maker.owner.delete("/bookings/{planks}").status() == 403
    expect each(saw.owner, operator).delete("/bookings/{planks}").text_at("status") == "cancelled"
    expect island.listed("waiting") == [late_ice]
  })
}

test "one that's under way is withdrawn for good, and one that waits too long lapses" {
  with_server(() => {
    BookedIsland { island, early_ice, late_ice, planks } = BookedIsland()
    Island { operator, ice_maker, .. } = island
    move_clock(10h + 30m)
    expect column(island.read(100), "withdrawn", "status") == ["waiting", "waiting", "withdrawn"]
    move_clock(9h + 29m)
    expect status_of(operator, late_ice) == "waiting"
    move_clock(1m)
    expect status_of(operator, late_ice) == "lapsed"
    expect operator.delete("/bookings/{late_ice}").text_at("error") == "not_standing"

    expect column(island.read(5_000), "granted", "id") == [planks]
    expect island.listed("lapsed") == [late_ice] and island.listed("withdrawn") == [early_ice]
    expect notices_of(ice_maker.owner) == [(early_ice, "withdrawn"), (late_ice, "withdrawn")]

    // Its equipment is free again, and so it mustn't come back with the clock.
    _ = book(ice_maker, 21, 22)
    move_clock(-2h)
    _ = island.read(5_000)
    expect status_of(operator, late_ice) == "lapsed"
  })
}

test "correcting a mistyped reading brings the bookings back, and their owners are told" {
  with_server(() => {
    BookedIsland { island, early_ice, late_ice, planks } = BookedIsland()
    Island { operator, ice_maker, saw, .. } = island
    mistyped = island.read(114)
    expect column(mistyped, "withdrawn", "id") == [planks, late_ice, early_ice]
    expect column(mistyped, "withdrawn", "reason") == ["no_fuel", "no_fuel", "no_fuel"]
    for is_preview in [true, false] {
      expect island.listed("waiting") == [early_ice, late_ice, planks]
      corrected = island.read(1_114, is_preview)
      expect column(corrected, "granted", "id") == [early_ice, late_ice, planks]
      expect corrected.json_at("fuel.litres_at_ship") == "800.000"
    }

    for _ in 0..2 {
      expect island.listed("booked") == [early_ice, late_ice, planks]
        and island.at_ship() == "800.000"
      expect notices_of(ice_maker.owner) == [
        (early_ice, "withdrawn"),
        (late_ice, "withdrawn"),
        (early_ice, "granted"),
        (late_ice, "granted"),
      ]
      expect column(ice_maker.owner.get("/notices?after=2"), "notices", "number") == ["3", "4"]
      expect column(saw.owner.get("/notices"), "notices", "number") == ["1", "2"]
      expect notices_of(saw.owner) == [(planks, "withdrawn"), (planks, "granted")]
      expect notices_of(operator).is_empty()
      restart_server()
    }
  })
}

test "a booking that waits for room holds nobody back, and is granted once it has room" {
  with_server(() => {
    BookedIsland { island, early_ice, .. } = BookedIsland()
    Island { operator, pump, saw, .. } = island
    _ = island.read(5_000)
    water = book(pump, 10, 12)
    broken = put_out(operator, 2, (hour(9), hour(13)))
    expect column(broken, "paused", "id") == [water]
    expect broken.text_at("withdrawn.0.reason") == "no_capacity"
      and island.listed("waiting") == [early_ice]
    shelves = book(saw, 10, 11)
    refused = try_wait(pump, 9, 10)
    expect refused.status() == 409 and refused.text_at("error") == "no_capacity"

    repaired = operator.delete("/outages/2")
    expect repaired.json_at("paused") == "[]" and repaired.json_at("granted") == "[]"
    expect column(saw.owner.delete("/bookings/{shelves}"), "granted", "id") == [early_ice]
    expect notices_of(pump.owner) == [(water, "pauses_changed"), (water, "pauses_changed")]
  })
}

test "a change never grants what it has just withdrawn, and time alone grants nothing" {
  with_server(() => {
    BookedIsland { island, early_ice, late_ice, planks } = BookedIsland()
    operator = island.operator
    move_clock(10h + 30m)

    // That's over the reserve without any of them. The early ice is gone, so it holds nobody back.
    expect operator.delete("/bookings/{late_ice}").status() == 200
    reply = island.read(1_030)
    expect column(reply, "withdrawn", "id") == [planks, early_ice]
      and reply.json_at("granted") == "[]"
    move_clock(2h)
    expect island.listed("waiting") == [planks]
    expect column(operator.patch("/fuel", "\{}"), "granted", "id") == [planks]
  })
}

test "diesel goes strictly in order, to waiting bookings and new requests alike" {
  with_server(() => {
    BookedIsland { island, late_ice, planks, .. } = BookedIsland()
    Island { operator, saw, welder, ice_maker, .. } = island
    _ = island.read(1_105)
    expect island.read(1_105).json_at("granted") == "[]"  // There's enough for just the planks.
    start = each(40, 47)
    refused = try_book(saw, start, start + 2)
    expect refused.status() == 409 and refused.text_at("error") == "others_waiting"
    expect try_book(welder, 40, 41).text_at("error") == "below_reserve"
    suggested =
      operator.get("/equipment/{saw.id}/suggestions?minutes=60&until={hour(50)}&limit=200")
    expect suggested.int_at("suggestions.size") == 3
    expect suggested.text_at("suggestions.0.start") == hour(48)
    _ = book(saw, 48, 49)

    // A new request comes last among its equals, but goes before those of a lower rank.
    lamp = register(saw.owner, 1, 1)
    expect set_priorities(island.council, [], []).status() == 200
    expect try_book(lamp, 40, 41).text_at("error") == "others_waiting"
    expect set_priorities(island.council, [], [lamp.id, ice_maker.id]).status() == 200
    _ = book(lamp, 40, 41)
    expect island.listed("waiting") == [late_ice, planks]
  })
}

// After a reading of 1,105, the early ice stands, and the late ice and the planks wait. This adds
// the shelves, which wait behind them, and a booking for after the ship.
fn Island.queue_up(self) -> (Text, Text) {
  _ = @read(1_105)
  expect try_book(@saw, 40, 41).text_at("error") == "others_waiting"
  shelves = wait_for("no_fuel", @saw, 40, 41)
  expect try_wait(@saw, 30, 31).text_at("error") == "already_booked"
  after_ship = try_wait(@saw, 50, 51)
  expect after_ship.status() == 201 and @at_ship() == "805.000"
  (shelves, after_ship.text_at("booking.id"))
}

test "a cancellation or a new order lets those behind have their turns" {
  with_server(() => {
    BookedIsland { island, early_ice, late_ice, planks } = BookedIsland()
    Island { council, pump, ice_maker, saw, .. } = island
    (shelves, _) = island.queue_up()
    (reply, granted, left): (Reply, List<Text>, List<Text>) = match each(0..3) {
      0 => (ice_maker.owner.delete("/bookings/{late_ice}"), [planks, shelves], [])
      1 => (ice_maker.owner.delete("/bookings/{early_ice}"), [late_ice, planks, shelves], [])
      else =>
        (set_priorities(council, [pump.id], [saw.id, ice_maker.id]), [planks, shelves], [late_ice])
    }

    expect column(reply, "granted", "id") == granted and reply.json_at("withdrawn") == "[]"
    expect island.listed("waiting") == left and island.at_ship() == "802.000"
  })
}

test "a waiting booking whose equipment becomes essential is granted, even into the reserve" {
  with_server(() => {
    BookedIsland { island, early_ice, late_ice, planks } = BookedIsland()
    Island { council, pump, ice_maker, saw, .. } = island
    (shelves, after_ship) = island.queue_up()
    reply = set_priorities(council, [pump.id, ice_maker.id], [saw.id])
    expect column(reply, "granted", "id") == [late_ice]
    expect reply.json_at("fuel.litres_at_ship") == "793.000"
    expect island.listed("waiting") == [planks, shelves]
      and island.listed("booked") == [early_ice, late_ice, after_ship]
  })
}

test "a request that waits for room displaces nothing, and gets it when that's cancelled" {
  with_server(() => {
    BookedIsland { island, .. } = BookedIsland()
    Island { operator, ice_maker, welder, .. } = island
    _ = island.read(5_000)
    welding = book(welder, 14, 16)
    ice = wait_for("no_capacity", ice_maker, 14, 15)
    expect status_of(operator, welding) == "booked"

    expect column(operator.delete("/bookings/{welding}"), "granted", "id") == [ice]
    expect notices_of(welder.owner) == [(welding, "cancelled")]
    expect notices_of(ice_maker.owner) == [(ice, "granted")]
  })
}

test "waiting bookings count among an account's 250" {
  with_server(() => {
    BookedIsland { island, planks, .. } = BookedIsland()
    saw = island.saw
    _ = island.read(114)
    for start in 50..50 + 249 { _ = wait_for("no_fuel", saw, start, start + 1) }
    refused = try_wait(saw, 300, 301)
    expect refused.status() == 409 and refused.text_at("error") == "too_many_bookings"
    expect saw.owner.delete("/bookings/{planks}").status() == 200
    _ = wait_for("no_fuel", saw, 300, 301)
  })
}

test "a request that was held back only by a lapse is granted with those ahead of it" {
  with_server(() => {
    BookedIsland { island, planks, .. } = BookedIsland()
    saw = island.saw
    _ = island.read(1_105)
    move_clock(20h)
    expect try_book(saw, 40, 41).text_at("error") == "others_waiting"
    reply = try_wait(saw, 40, 41)
    expect reply.status() == 202 and reply.text_at("booking.status") == "booked"
    expect column(reply, "granted", "id") == [planks, reply.text_at("booking.id")]
  })
}

test "a request that's granted in its own 202 gets a notice in its turn, and a 201 gets none" {
  with_server(() => {
    island = Island(1_099)
    Island { ice_maker, saw, welder, .. } = island
    expect ice_maker.book_or_wait(half_past(0), half_past(5)).text_at("booking.reason") == "no_fuel"
    planks = wait_for("no_fuel", saw, 30, 32)
    behind: List<Text> = if each(false, true) {
      [welder.book_or_wait(hour(34), half_past(34)).text_at("booking.id")]
    } else {
      []
    }

    move_clock(30m)
    reply = try_wait(saw, 40, 41)
    granted = [planks, reply.text_at("booking.id")] + behind
    expect reply.status() == 202 and column(reply, "granted", "id") == granted

    expect try_wait(saw, 50, 51).status() == 201
    expect notices_of(saw.owner).map(it => it.0) == granted
    expect notices_of(saw.owner).all(it => it.1 == "granted")
  })
}

test "a request doesn't wait for a ship that's overdue" {
  with_server(() => {
    BookedIsland { island, .. } = BookedIsland()
    move_clock(48h)
    expect try_wait(island.saw, 50, 51).text_at("error") == "ship_overdue"
  })
}

test "whoever races the correction of a reading doesn't get the diesel first" {
  with_server(() => {
    BookedIsland { island, early_ice, late_ice, planks } = BookedIsland()
    Island { saw, welder, .. } = island
    _ = island.read(114)
    (shelves, _, welding) = simulate(only: [], () => {
      tasks.all(
        () => try_wait(saw, 40, 41),
        () => island.read(1_114),
        () => try_book(welder, 40, 41),
      )
    })

    expect shelves.status() == 202 and welding.status() == 409
    expect island.listed("booked") == [early_ice, late_ice, planks]
      and island.at_ship() == "800.000"
  })
}

test "a clash that's days off withdraws a running booking at once, and the rest can be booked" {
  with_server(() => {
    island = Island(5_000)
    ice = book(island.ice_maker, 1, 72)
    move_clock(2h)
    _ = put_out(island.operator, 2, (hour(70), hour(71)))
    expect island.listed("withdrawn") == [ice]
    _ = book(island.ice_maker, 3, 70)
  })
}

test "deleting a mistaken outage doesn't take back the diesel that it gave to others" {
  with_server(() => {
    BookedIsland { island, late_ice, planks, .. } = BookedIsland()
    operator = island.operator
    _ = island.read(1_112)
    expect column(put_out(operator, 2, (hour(20), hour(21))), "granted", "id") == [planks]
    expect operator.delete("/outages/2").json_at("withdrawn") == "[]"
    expect status_of(operator, planks) == "booked"
    expect operator.get("/bookings/{late_ice}").text_at("reason") == "no_fuel"
  })
}

// Those of `reason` and `stopped_at` that a booking shows.
fn Island.stop_fields(self, id: Str) -> List<Str> {
  body = @operator.get("/bookings/{id}").body
  ["reason", "stopped_at"].filter(field => body.contains("\"{field}\":"))
}

test "a booking shows a reason only while it waits, and a time only if it was withdrawn" {
  with_server(() => {
    island = Island(1_114)
    ice = book(island.ice_maker, 10, 12)
    expect island.stop_fields(ice).is_empty()

    reading_at = island.read(1_099).text_at("fuel.reading_at")
    shown = island.operator.get("/bookings/{ice}")
    expect shown.text_at("status") == "waiting" and shown.text_at("reason") == "no_fuel"
    expect shown.text_at("stopped_at") == reading_at
    planks = wait_for("no_fuel", island.saw, 30, 32)
    expect island.stop_fields(planks) == ["reason"]

    expect column(island.read(1_114), "granted", "id") == [ice, planks]
    for id in [ice, planks] { expect island.stop_fields(id).is_empty() }
    expect island.at_ship() == "812.000"
  })
}

fn fields_of(reply: Reply) -> List<Text> {
  json.parse(reply.body).root().entries().map(member => copy member.name)
}

test "before the first reading, a request waits only for room, and that reading grants it" {
  with_server(() => {
    island = Island.without_fuel()
    Island { operator, saw, pump, welder, .. } = island
    refused = try_wait(saw, 2, 4)
    expect refused.status() == 409 and refused.text_at("error") == "fuel_unknown"
    booked = try_book(pump, 2, 4)
    expect booked.status() == 201 and fields_of(booked) == ["booking", "withdrawn", "granted"]
    welding = wait_for("no_capacity", welder, 2, 4)

    water = booked.text_at("booking.id")
    cancelled = pump.owner.delete("/bookings/{water}")
    expect cancelled.status() == 200 and cancelled.text_at("id") == water
    expect fields_of(cancelled)
      == fields_of(operator.get("/bookings/{water}")) + ["withdrawn", "granted"]
    expect cancelled.json_at("withdrawn") == "[]" and cancelled.json_at("granted") == "[]"
    expect operator.get("/bookings/{welding}").text_at("reason") == "no_fuel"
    expect column(island.enter_fuel(5_000), "granted", "id") == [welding]
  })
}

test "a new order grants what has become essential first, and then the optional bookings" {
  with_server(() => {
    island = Island(1_099)
    Island { operator, council, ice_maker, saw, welder, pump } = island
    (ice, planks) = (wait_for("no_fuel", ice_maker, 10, 14), wait_for("no_fuel", saw, 30, 32))
    requested = welder.book_or_wait(hour(40), half_past(40))
    expect requested.status() == 202 and requested.text_at("booking.reason") == "no_fuel"
    welding = requested.text_at("booking.id")

    reply = set_priorities(council, [pump.id, welder.id], [saw.id, ice_maker.id])
    expect column(reply, "granted", "id") == [welding, planks]
    expect notices_of(saw.owner) == [(welding, "granted"), (planks, "granted")]
    expect island.listed("waiting") == [ice] and island.at_ship() == "803.750"
    expect operator.get("/bookings/{ice}").text_at("reason") == "no_fuel"
  })
}
