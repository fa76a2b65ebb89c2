import json
import server/scenarios { move_clock }
import ./island { Island }
import ./scenes { after, notices_of, today, with_server }

with scenarios

test "a notice says what happened to which booking, and only its owner reads it" {
  with_server(() => {
    Island { operator, council, saw, .. } = Island.with_one_owner(ship_at: 10)
    id = saw.book("10:00", "11:00")
    reply = operator.patch("/fuel", `{"litres":1}`)
    notice = json.object()
      .put("number", 1)
      .put("at", reply.text_at("fuel.reading_at"))
      .put("booking", id)
      .put("equipment_name", "owner's machine")
      .put("start", today("10:00"))
      .put("end", today("11:00"))
      .put("event", "withdrawn")
      .put("reason", "no_fuel")
    expect saw.owner.get("/notices").json_at("notices") == "[{notice.finish()}]"

    owner = reply.text_at("withdrawn.0.owner")
    for other in [operator, council] {
      for query in ["", "?owner={owner}", "?after=-9223372036854775808"] {
        expect other.get("/notices{query}").body == `{"notices":[]}`
      }
    }
  })
}

test "a change gives its notices in the council's order, and a preview or a repeat gives none" {
  with_server(() => {
    Island { operator, pump, ice_maker, saw, .. } = Island.with_one_owner(ship_at: 10)
    (planks, ice) = (saw.book("10:00", "11:00"), ice_maker.book("12:00", "13:00"))
    water = pump.book("14:00", "15:00")
    for number in [1, 2] {
      expect operator.put("/outages/a?preview=true", "\{\"generator\":{number}}").status() == 200
    }

    expect notices_of(saw.owner).is_empty()
    keyed = operator.with_header("idempotency-key", "key")
    for _ in 0..2 {
      expect scenes.set_base_load(keyed, 0, [80; 48]).status() == 200
    }

    expect notices_of(saw.owner)
      == [(water, "pauses_changed"), (ice, "withdrawn"), (planks, "withdrawn")]
  })
}

test "a cancellation is an event only if it's someone else's, even when pauses go with it" {
  with_server(() => {
    Island { operator, pump, .. } = Island.with_one_owner(ship_at: 10)
    (own, other) = (pump.book("10:00", "11:00"), pump.book("12:00", "13:00"))
    expect operator.put("/outages/a", `{"generator":2}`).int_at("paused.size") == 2
    expect pump.owner.delete("/bookings/{own}").status() == 200
    expect operator.delete("/bookings/{other}").status() == 200
    expect notices_of(pump.owner)[2..] == [(other, "cancelled")]
  })
}

test "an account keeps its latest 1,000 notices, and reads 200 at a time" {
  with_server(() => {
    Island { operator, pump, .. } = Island.with_one_owner(ship_at: 10)
    for day in 10..31 {
      expect pump.try_book_between("2027-03-{day}T10:00:00Z", "2027-03-{day}T11:00:00Z").status()
        == 201
    }

    // Each of these changes the pauses of all 21.
    for _ in 0..25 {
      expect operator.put("/outages/a", `{"generator":2}`).status() == 200
      expect operator.delete("/outages/a").status() == 200
    }

    for (after, first, size) in [(0, 51, 200), (250, 251, 200), (1_048, 1_049, 2)] {
      reply = pump.owner.get("/notices?after={after}")
      expect reply.int_at("notices.size") == size
      for i in 0..size { expect reply.int_at("notices.{i}.number") == first + i }
    }

    for after in [1_050, Int.max_value()] {
      expect pump.owner.get("/notices?after={after}").int_at("notices.size") == 0
    }
  })
}
