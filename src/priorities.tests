import server/scenarios
import ./island { book, Island, try_book }
import ./scenes {
  column, open_account, register, set_priorities, set_up_fuel, set_up_station, status_of,
  with_server,
}

with scenarios

test "only the council sets the order, and each piece of equipment has one place in it" {
  with_server(() => {
    operator = set_up_station()
    (council, ice) = (open_account(operator, "council", "council"), open_account(operator, "ice"))
    (a, b, c) = (register(ice, 8, 8).id, register(ice, 8, 8).id, register(ice, 8, 8).id)
    expect set_priorities(ice, [a], []).status() == 403
    expect set_priorities(operator, [a], []).status() == 403
    expect set_priorities(council, [a], [a]).status() == 400
    expect set_priorities(council, [], ["nothing"]).status() == 400

    expect set_priorities(council, [b], [c, a]).status() == 200
    expect ice.get("/priorities").body == json.encode(Order { essential: [b], optional: [c, a] })
    expect ice.get("/equipment").json_at("equipment.1.essential") == "true"
    expect ice.get("/equipment").int_at("equipment.0.rank") == 2

    expect set_priorities(council, [], [a]).status() == 200
    expect ice.get("/priorities").body == json.encode(Order { essential: [], optional: [a] })
  })
}

test "the essential list keeps the council's order" {
  with_server(() => {
    operator = set_up_station()
    council = open_account(operator, "council", "council")
    (pump, fridge) = (register(operator, 10, 30).id, register(operator, 6, 8).id)
    expect set_priorities(council, [fridge, pump], []).status() == 200
    expect council.get("/priorities").body
      == json.encode(Order { essential: [fridge, pump], optional: [] })
  })
}

test "withdrawals follow today's order, and stop at the essential bookings" {
  with_server(() => {
    operator = set_up_station()
    set_up_fuel(operator, 200)
    (council, owner) =
      (open_account(operator, "council", "council"), open_account(operator, "owner"))
    [lathe, kiln, freezer, pump] =
      List.filled_by(4, _ => register(owner, 8, 8))[..] else panic("four")
    bookings = [
      lathe.book("10:00", "11:00"),
      kiln.book("11:00", "12:00"),
      freezer.book("12:00", "13:00"),
      pump.book("13:00", "14:00"),
    ]
    expect set_priorities(council, [pump.id], [freezer.id, kiln.id]).int_at("withdrawn.size") == 0

    for (litres, gone) in [(153, 0), (152, 1), (150, 2), (148, 3), (0, 3)] {
      expect operator.patch("/fuel", json.object().put("litres", litres).finish()).status() == 200
      for i, id in bookings {
        expect status_of(owner, id) == if i < gone { "waiting" } else { "booked" }
      }
    }

    // It's only safe for as long as the council calls it essential.
    expect set_priorities(council, [], [pump.id]).text_at("withdrawn.0.id") == bookings[3]
  })
}

test "an essential booking displaces an optional one, and may burn the reserve" {
  with_server(() => {
    operator = set_up_station()
    set_up_fuel(operator, 165)
    (council, owner) =
      (open_account(operator, "council", "council"), open_account(operator, "owner"))
    (lathe, pump, clinic) =
      (register(owner, 60, 60), register(owner, 60, 60), register(owner, 60, 60))
    expect set_priorities(council, [pump.id, clinic.id], []).status() == 200
    displaced = lathe.book("10:00", "11:00")

    reply = pump.try_book("10:30", "13:00")
    expect reply.text_at("withdrawn.0.id") == displaced
      and reply.text_at("withdrawn.0.reason") == "no_capacity"
    expect reply.json_at("fuel.below_reserve") == "true"
    expect clinic.try_book("12:30", "13:00").text_at("error") == "no_capacity"
    expect status_of(owner, reply.text_at("booking.id")) == "booked"
  })
}

test "an essential booking's reply lists what lost its room and then its fuel, least important first" {
  with_server(() => {
    island = Island(1_120)
    Island { council, ice_maker, saw, welder, pump, .. } = island
    (welding, early_ice) = (book(welder, 20, 21), book(ice_maker, 21, 22))
    (planks, late_ice) = (book(saw, 30, 32), book(ice_maker, 40, 42))
    kiln = register(pump.owner, 50, 60)
    expect set_priorities(council, [pump.id, kiln.id], [ice_maker.id, saw.id]).status() == 200

    reply = try_book(kiln, 20, 22)
    expect reply.status() == 201 and reply.json_at("granted") == "[]"
    expect column(reply, "withdrawn", "id") == [welding, early_ice, planks, late_ice]
    expect column(reply, "withdrawn", "reason")
      == ["no_capacity", "no_capacity", "no_fuel", "no_fuel"]
    expect reply.json_at("fuel.litres_at_ship") == "801.000"
  })
}
