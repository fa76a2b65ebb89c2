// A booking that waits for fuel keeps its room from the optional bookings behind it.
import server/scenarios
import ./island { book, Island, try_book, wait_for }
import ./scenes { column, half_past, hour, try_move, with_server }

with scenarios

fn Island.reason(self, id: Str) -> Text { @operator.get("/bookings/{id}").text_at("reason") }

test "a move can't take the room of a booking that waits for fuel, but may share its time" {
  with_server(() => {
    island = Island(1_114)
    Island { ice_maker, saw, welder, .. } = island
    welding = book(welder, 2, 4)
    (ice, planks) = (wait_for("no_fuel", ice_maker, 10, 14), wait_for("no_fuel", saw, 30, 32))
    for start in [hour(10), half_past(13)] {
      refused = try_move(welder.owner, welding, start)
      expect refused.status() == 409 and refused.text_at("error") == "others_waiting"
    }

    for start in [9, 2] {
      moved = try_move(welder.owner, welding, hour(start))
      expect moved.status() == 200 and moved.json_at("granted") == "[]"
    }

    expect column(island.read(1_130), "granted", "id") == [ice]
    expect island.listed("waiting") == [planks] and island.at_ship() == "800.000"
  })
}

test "its room after the ship isn't booked, suggested or granted" {
  with_server(() => {
    island = Island(1_099)
    Island { operator, ice_maker, saw, welder, .. } = island
    (ice, planks) = (wait_for("no_fuel", ice_maker, 46, 50), wait_for("no_fuel", saw, 30, 32))
    refused = try_book(welder, 48, 49)
    expect refused.status() == 409 and refused.text_at("error") == "others_waiting"
    period = "from={hour(48)}&until={hour(52)}"
    suggested = operator.get("/equipment/{welder.id}/suggestions?minutes=60&{period}")
    expect column(suggested, "suggestions", "start") == [hour(50), half_past(50), hour(51)]

    _ = book(saw, 48, 49)
    welding = wait_for("no_fuel", welder, 48, 49)
    expect column(island.read(1_100), "granted", "id") == [ice]
    expect island.reason(welding) == "no_capacity" and island.reason(planks) == "no_fuel"
    expect island.at_ship() == "800.000"
  })
}

test "nor is it taken by a move between two times after the ship" {
  with_server(() => {
    island = Island(1_099)
    Island { ice_maker, welder, .. } = island
    _ = wait_for("no_fuel", ice_maker, 46, 50)
    welding = book(welder, 52, 53)
    refused = try_move(welder.owner, welding, hour(49))
    expect refused.status() == 409 and refused.text_at("error") == "others_waiting"
    expect try_move(welder.owner, welding, hour(50)).status() == 200
  })
}

test "a booking that's ahead of it, or is essential, may still take its room" {
  with_server(() => {
    island = Island(1_099)
    welding = wait_for("no_fuel", island.welder, 10, 14)
    (machine, at_ship) = each((island.ice_maker, "805.000"), (island.pump, "808.000"))
    _ = book(machine, 10, 11)
    expect island.reason(welding) == "no_capacity" and island.at_ship() == at_ship
  })
}

test "those that wait each keep room for themselves, and not for all of them together" {
  with_server(() => {
    island = Island(5_000)
    Island { ice_maker, saw, .. } = island
    kiln = scenes.register(saw.owner, 44, 44)
    (ice, planks) = (book(ice_maker, 46, 50), book(saw, 47, 50))
    firing = wait_for("no_capacity", kiln, 48, 50)

    // The kiln fits beside either of them, though not both.
    reply = island.read(1_088)
    expect column(reply, "withdrawn", "id") == [planks, ice]
    expect column(reply, "granted", "id") == [firing]
  })
}

test "a booking that's withdrawn for fuel keeps its room from one that was waiting for it" {
  with_server(() => {
    island = Island(5_000)
    ice = book(island.ice_maker, 46, 50)
    welding = wait_for("no_capacity", island.welder, 48, 49)
    expect island.read(1_099).json_at("granted") == "[]" and island.reason(welding) == "no_fuel"
    expect column(island.read(1_100), "granted", "id") == [ice]
  })
}
