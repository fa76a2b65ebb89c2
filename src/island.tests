// An island that's short of diesel, for the scenes in which bookings wait.
import json
import server/scenarios { Reply, TestClient }
import ./scenes { column, hour, Machine, open_account, register, set_priorities }

pub fn try_book(machine: Machine, start: Int, end: Int) -> Reply {
  machine.try_book_between(hour(start), hour(end))
}

pub fn book(machine: Machine, start: Int, end: Int) -> Text {
  reply = try_book(machine, start, end)
  expect reply.status() == 201
  reply.text_at("booking.id")
}

pub fn try_wait(machine: Machine, start: Int, end: Int) -> Reply {
  machine.book_or_wait(hour(start), hour(end))
}

pub fn wait_for(reason: Str, machine: Machine, start: Int, end: Int) -> Text {
  reply = try_wait(machine, start, end)
  expect reply.status() == 202 and reply.text_at("booking.status") == "waiting"
  expect reply.text_at("booking.reason") == reason
  reply.text_at("booking.id")
}

// The bookings a, b and c leave just the reserve at the ship, which is due at hour 48.
pub data Island {
  operator: TestClient,
  council: TestClient,
  ice_maker: Machine,
  saw: Machine,
  welder: Machine,
  pump: Machine,
  a: Text = "",
  b: Text = "",
  c: Text = "",
}

pub fn Island.new() -> Island {
  island = Island.with_nothing_booked(1_114)
  Island { ice_maker, saw, .. } = island
  (a, b, c) = (book(ice_maker, 10, 12), book(ice_maker, 20, 22), book(saw, 30, 32))
  expect island.at_ship() == "800.000"
  Island { ..island, a, b, c }
}

pub fn Island.with_nothing_booked(litres: Int) -> Island {
  operator = scenes.log_in("operator")
  expect scenes.set_generator(operator, 1, 30, 2).status() == 200
  expect scenes.set_generator(operator, 2, 50, 3).status() == 200
  expect scenes.set_base_load(operator, 0, [16; 48]).status() == 200
  fuel =
    json.object().put("litres", litres).put("reserve_litres", 800).put("ship_arrives", hour(48))
  expect operator.patch("/fuel", fuel.finish()).status() == 200

  (council, workshop) =
    (open_account(operator, "council", "council"), open_account(operator, "workshop"))
  (saw, welder) = (register(workshop, 4, 6), register(workshop, 30, 50))
  ice_maker = register(open_account(operator, "ice"), 20, 30)
  pump = register(open_account(operator, "clinic"), 10, 30)
  expect set_priorities(council, [pump.id], [ice_maker.id, saw.id]).status() == 200
  Island { operator, council, ice_maker, saw, welder, pump }
}

pub fn Island.read(self, litres: Int, is_preview: Bool = false) -> Reply {
  reply =
    @operator.patch("/fuel?preview={is_preview}", json.object().put("litres", litres).finish())
  expect reply.status() == 200
  reply
}

// The oldest comes first.
pub fn Island.listed(self, status: Str) -> List<Text> {
  column(@operator.get("/bookings?status={status}"), "bookings", "id").reversed()
}

pub fn Island.at_ship(self) -> Text { @operator.get("/fuel").json_at("litres_at_ship") }
