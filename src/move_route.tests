// Moving a booking by PATCH /bookings/:id. moving.tests has the decision by itself, with no server.
import json
import tasks
import server/scenarios { move_clock, Reply, TestClient }
import ./island { book, BookedIsland, Island, wait_for }
import ./scenes { after, column, hour, Machine, notices_of, put_out, restart_server, with_server }

with scenarios

// All that a move could change.
fn Island.everything(self) -> List<Text> {
  [@operator.get("/bookings").body, @operator.get("/fuel").body]
    + [@ice_maker, @saw, @pump].map(machine => machine.owner.get("/notices").body)
}

fn try_move(machine: Machine, id: Str, start: Int) -> Reply {
  scenes.try_move(machine.owner, id, hour(start))
}

fn move(machine: Machine, id: Str, start: Int) -> Reply {
  reply = try_move(machine, id, start)
  expect reply.status() == 200 and reply.text_at("booking.id") == id
  expect reply.text_at("booking.start") == hour(start)
  expect reply.text_at("booking.status") == "booked" and reply.json_at("booking.paused") == "[]"
  reply
}

// Returns the error of a move that gets 409, and changes nothing.
fn Island.refusal(self, machine: Machine, id: Str, start: Int) -> Text {
  before = @everything()
  reply = try_move(machine, id, start)
  expect reply.status() == 409 and @everything() == before
  reply.text_at("error")
}

fn times_of(client: TestClient, id: Str) -> (Text, Text) {
  reply = client.get("/bookings/{id}")
  (reply.text_at("start"), reply.text_at("end"))
}

test "a booking keeps its id and its length, and may overlap its old time but no other" {
  with_server(() => {
    BookedIsland { island, early_ice, .. } = BookedIsland()
    Island { operator, ice_maker, saw, pump, .. } = island
    for _ in 0..2 {
      reply = move(ice_maker, early_ice, 11)
      expect reply.text_at("booking.end") == hour(13)
      expect reply.json_at("fuel.litres_at_ship") == "800.000"
      expect reply.json_at("withdrawn") == "[]" and reply.json_at("granted") == "[]"
    }

    for machine in [ice_maker, saw, pump] { expect notices_of(machine.owner).is_empty() }
    expect island.refusal(ice_maker, early_ice, 19) == "already_booked"
    restart_server()
    expect times_of(operator, early_ice) == (hour(11), hour(13))
  })
}

test "a booking keeps its diesel from those that wait, until it moves past the ship" {
  with_server(() => {
    BookedIsland { island, early_ice, late_ice, planks } = BookedIsland()
    ice_maker = island.ice_maker
    _ = island.read(1_105)
    expect island.listed("waiting") == [late_ice, planks]
    expect island.refusal(ice_maker, late_ice, each(24, 20)) == "not_movable"

    later = move(ice_maker, early_ice, 14)
    expect later.json_at("granted") == "[]" and later.json_at("fuel.litres_at_ship") == "805.000"
    past = move(ice_maker, early_ice, 50)
    expect column(past, "granted", "id") == [late_ice, planks]
    expect past.json_at("fuel.litres_at_ship") == "803.000"
    expect past.json_at("booking.needs_ship") == "true"
    expect island.refusal(ice_maker, early_ice, 14) == "below_reserve"
  })
}

test "an optional booking displaces nothing, and the room that it leaves is granted" {
  with_server(() => {
    BookedIsland { island, .. } = BookedIsland()
    Island { ice_maker, welder, .. } = island
    _ = island.read(5_000)
    welding = book(welder, 14, 16)
    more_ice = wait_for("no_capacity", ice_maker, 14, 15)
    expect island.refusal(welder, welding, 11) == "no_capacity"
      and island.listed("waiting") == [more_ice]

    reply = move(welder, welding, 16)
    expect column(reply, "granted", "id") == [more_ice]
    expect reply.json_at("fuel.litres_at_ship") == "4662.000"
    expect notices_of(ice_maker.owner) == [(more_ice, "granted")]
      and notices_of(welder.owner).is_empty()
  })
}

test "an essential booking displaces an optional one, which comes back when it moves away" {
  with_server(() => {
    BookedIsland { island, .. } = BookedIsland()
    Island { pump, welder, .. } = island
    _ = island.read(5_000)
    (welding, water) = (book(welder, 14, 16), book(pump, 2, 4))
    reply = move(pump, water, 14)
    expect column(reply, "withdrawn", "id") == [welding]
    expect reply.text_at("withdrawn.0.status") == "waiting"
    expect reply.text_at("withdrawn.0.reason") == "no_capacity"

    expect column(move(pump, water, 2), "granted", "id") == [welding]
    expect notices_of(welder.owner) == [(welding, "withdrawn"), (welding, "granted")]
  })
}

test "a paused booking moves to where it has room, and loses its pauses without a notice" {
  with_server(() => {
    BookedIsland { island, .. } = BookedIsland()
    pump = island.pump
    _ = island.read(5_000)
    water = book(pump, 2, 4)
    expect column(put_out(island.operator, 2, (hour(1), hour(8))), "paused", "id") == [water]
    expect island.refusal(pump, water, 5) == "no_capacity"
    expect try_move(pump, water, 2).int_at("booking.paused.size") == 1
    _ = move(pump, water, 8)

    expect notices_of(pump.owner) == [(water, "pauses_changed")]
    notices = pump.owner.get("/notices")
    expect notices.text_at("notices.0.start") == hour(2)
    expect notices.text_at("notices.0.end") == hour(4)
  })
}

test "each notice keeps its times through later moves" {
  with_server(() => {
    BookedIsland { island, early_ice, late_ice, .. } = BookedIsland()
    ice_maker = island.ice_maker
    for (id, start) in [(early_ice, 11), (early_ice, 12), (late_ice, 21)] {
      _ = island.read(114)
      _ = island.read(1_114)
      _ = move(ice_maker, id, start)
    }

    restart_server()
    starts = [10, 20, 10, 20, 11, 20, 11, 20, 12, 20, 12, 20]
    notices = ice_maker.owner.get("/notices")
    expect column(notices, "notices", "start") == starts.map(start => hour(start))
    expect column(notices, "notices", "end") == starts.map(start => hour(start + 2))
  })
}

test "a move lifts another's pause, which withdraws an optional booking, and their owner is told" {
  with_server(() => {
    BookedIsland { island, .. } = BookedIsland()
    Island { council, pump, saw, .. } = island
    _ = island.read(5_000)
    still = scenes.register(pump.owner, 8, 8)
    big = scenes.register(saw.owner, 12, 12)
    expect scenes.set_priorities(council, [still.id, big.id], []).status() == 200
    (water, work) = (book(still, 2, 4), book(big, 2, 4))
    expect column(put_out(island.operator, 2, (hour(1), hour(8))), "paused", "id") == [work]
    shelves = book(saw, 2, 4)

    expect column(move(still, water, 3), "withdrawn", "id") == [shelves]
    expect saw.owner.get("/bookings/{work}").text_at("paused.0.start") == hour(3)
    expect notices_of(saw.owner)
      == [(work, "pauses_changed"), (work, "pauses_changed"), (shelves, "withdrawn")]
    expect notices_of(pump.owner).is_empty()
  })
}

test "only its owner moves a booking, to a time that a new one could have" {
  with_server(() => {
    BookedIsland { island, early_ice, .. } = BookedIsland()
    Island { operator, council, ice_maker, saw, .. } = island
    before = island.everything()
    for other in [operator, council, saw.owner] {
      for start in [10, 11] {
        expect scenes.try_move(other, early_ice, hour(start)).status() == 403
      }
    }

    expect try_move(ice_maker, "nothing", 11).status() == 404
    for start in [
      hour(0),
      "2027-03-01T19:15:00Z",
      hour(366 * 24 - 1),
      "0000-01-01T00:00:00Z",
      "9999-12-31T23:30:00Z",
      "soon",
    ] {
      expect scenes.try_move(ice_maker.owner, early_ice, start).status() == 400
    }

    expect try_move(ice_maker, "{early_ice}?preview=true", 11).status() == 400
    longer = json.object().put("start", hour(11)).put("end", hour(14))
    for body in ["\{}", longer.finish()] {
      expect ice_maker.owner.patch("/bookings/{early_ice}", body).status() == 400
    }

    expect island.everything() == before
    _ = move(ice_maker, early_ice, 366 * 24 - 2)
  })
}

test "a move is refused for its caller, then for its booking's status, and then for its time" {
  with_server(() => {
    Island { ice_maker, saw, .. } = Island(1_099)
    (ice, planks) = (wait_for("no_fuel", ice_maker, 10, 14), book(saw, 50, 51))
    quarter_past = after(52h + 15m)
    expect scenes.try_move(saw.owner, ice, quarter_past).status() == 403
    waiting = scenes.try_move(ice_maker.owner, ice, quarter_past)
    expect waiting.status() == 409 and waiting.text_at("error") == "not_movable"
    misaligned = scenes.try_move(saw.owner, planks, quarter_past)
    expect misaligned.status() == 400 and misaligned.text_at("field") == "start"
  })
}

test "a booking can't be moved once it has started or been cancelled" {
  with_server(() => {
    BookedIsland { island, early_ice, late_ice, .. } = BookedIsland()
    ice_maker = island.ice_maker
    move_clock(9h + 59m)
    _ = move(ice_maker, early_ice, 10)
    move_clock(each(1m, 31m, 3h))
    for start in [10, 14] {
      expect island.refusal(ice_maker, early_ice, start) == "not_movable"
    }

    expect ice_maker.owner.delete("/bookings/{late_ice}").status() == 200
    expect island.refusal(ice_maker, late_ice, 24) == "not_movable"
  })
}

test "quotas don't apply to a move" {
  with_server(() => {
    BookedIsland { island, planks, .. } = BookedIsland()
    saw = island.saw
    for start in 50..50 + 249 { _ = book(saw, start, start + 1) }
    expect saw.try_book_between(hour(300), hour(301)).text_at("error") == "too_many_bookings"
    _ = move(saw, planks, 300)
  })
}

test "giving its present start changes nothing, and so grants nothing after a lapse" {
  with_server(() => {
    BookedIsland { island, late_ice, planks, .. } = BookedIsland()
    saw = island.saw
    _ = island.read(1_105)
    after_ship = book(saw, 50, 51)
    move_clock(20h)
    before = island.everything()
    reply = move(saw, after_ship, 50)
    expect reply.json_at("fuel") == island.operator.get("/fuel").body
    expect reply.json_at("granted") == "[]" and island.everything() == before
    expect island.listed("lapsed") == [late_ice]
    expect column(move(saw, after_ship, 51), "granted", "id") == [planks]
  })
}

test "a move takes no more diesel while one ahead waits for it, and keeps what it had" {
  with_server(() => {
    BookedIsland { island, planks, .. } = BookedIsland()
    Island { ice_maker, saw, .. } = island
    _ = island.read(1_120)
    more_ice = wait_for("no_fuel", ice_maker, 40, 42)
    after_ship = book(saw, 50, 51)
    expect island.refusal(saw, after_ship, 44) == "others_waiting"
    _ = move(saw, planks, 31)
    _ = move(saw, planks, 47)
    expect island.refusal(saw, planks, 31) == "others_waiting"
      and island.listed("waiting") == [more_ice]
  })
}

test "nothing moves while the plan is ahead of the clock" {
  with_server(() => {
    BookedIsland { island, early_ice, .. } = BookedIsland()
    Island { operator, ice_maker, pump, .. } = island
    water = book(pump, 50, 51)
    move_clock(each(3h, 11h))
    expect operator.patch("/fuel", "\{}").status() == 200
    move_clock(-2h)
    expect island.refusal(ice_maker, early_ice, 14) == "clock_set_back"
    expect island.refusal(pump, water, 52) == "clock_set_back"
    _ = move(ice_maker, early_ice, 10)
    _ = island.read(5_000)
    _ = move(ice_maker, early_ice, 14)
  })
}

test "of two moves and a request that race for the same room, just one gets it" {
  with_server(() => {
    BookedIsland { island, early_ice, late_ice, .. } = BookedIsland()
    Island { operator, ice_maker, welder, .. } = island
    _ = island.read(5_000)
    (first, second, welding) = simulate(only: [], () => {
      tasks.all(
        () => try_move(ice_maker, early_ice, 14),
        () => try_move(ice_maker, late_ice, 14),
        () => welder.try_book_between(hour(14), hour(16)),
      )
    })

    expect [first, second, welding].count(reply => reply.status() == 409) == 2
    expect times_of(operator, early_ice).0 == hour(if first.status() == 200 { 14 } else { 10 })
    expect times_of(operator, late_ice).0 == hour(if second.status() == 200 { 14 } else { 20 })
  })
}

test "a move that races a cancellation doesn't bring the booking back" {
  with_server(() => {
    BookedIsland { island, early_ice, .. } = BookedIsland()
    Island { operator, ice_maker, .. } = island
    (moved, cancelled) = simulate(only: [], () => {
      tasks.all(
        () => try_move(ice_maker, early_ice, 14),
        () => operator.delete("/bookings/{early_ice}"),
      )
    })

    expect cancelled.status() == 200 and scenes.status_of(operator, early_ice) == "cancelled"
    start = hour(if moved.status() == 200 { 14 } else { 10 })
    expect times_of(operator, early_ice).0 == start
    expect column(ice_maker.owner.get("/notices"), "notices", "start") == [start]
  })
}

test "whatever fails, a move, its grants and their notices are saved together" {
  with_server(() => {
    BookedIsland { island, early_ice, late_ice, planks } = BookedIsland()
    Island { operator, ice_maker, saw, .. } = island
    _ = island.read(1_105)
    reply = simulate(() => try_move(ice_maker, early_ice, 50))

    is_saved = times_of(operator, early_ice).0 == hour(50)
    expect island.listed("booked")
      == if is_saved { [early_ice, late_ice, planks] } else { [early_ice] }
    expect notices_of(saw.owner).size == if is_saved { 2 } else { 1 }
    if reply.end is :status(200) { expect is_saved }
  })
}
