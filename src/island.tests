// An island with two generators and four machines. Its times are hours from the start of the scene.
import json
import server/scenarios { Reply, TestClient }
import ./scenes { column, hour, Machine, open_account, register, set_priorities }

pub fn try_book(machine: Machine, start: Int, end: Int) -> Reply {
  machine.try_book_between(hour(start), hour(end))
}

pub fn book(machine: Machine, start: Int, end: Int) -> Text {
  reply = try_book(machine, start, end)
  expect reply.status() == 201
  reply.text_at("booking.id")
}

pub fn try_wait(machine: Machine, start: Int, end: Int) -> Reply {
  machine.book_or_wait(hour(start), hour(end))
}

pub fn wait_for(reason: Str, machine: Machine, start: Int, end: Int) -> Text {
  reply = try_wait(machine, start, end)
  expect reply.status() == 202 and reply.text_at("booking.status") == "waiting"
  expect reply.text_at("booking.reason") == reason
  reply.text_at("booking.id")
}

// The generators have 30 and 50 kW, and the homes draw 16. The pump is essential, the ice maker and
// then the saw are optional, and the welder isn't listed.
pub data Island {
  operator: TestClient,
  council: TestClient,
  ice_maker: Machine,
  saw: Machine,
  welder: Machine,
  pump: Machine,
}

// The reserve is 800 litres. The homes burn 288 until hour 48.
pub fn Island.new(litres: Int, ship_at: Int = 48) -> Island {
  island = Island.without_fuel()
  _ = island.enter_fuel(litres, ship_at)
  island
}

// The ice plant has the ice maker, the workshop the saw and the welder, and the clinic the pump.
pub fn Island.without_fuel() -> Island {
  operator = scenes.log_in("operator")
  owners = ["ice", "workshop", "clinic"].map(name => open_account(operator, name))
  set_up(operator, ice_plant: owners[0], workshop: owners[1], clinic: owners[2])
}

// The account "owner" has every machine, and so gets every notice. There's diesel for them all.
pub fn Island.with_one_owner(ship_at: Int) -> Island {
  operator = scenes.log_in("operator")
  owner = open_account(operator, "owner")
  island = set_up(operator, ice_plant: owner, workshop: owner, clinic: owner)
  _ = island.enter_fuel(5_000, ship_at)
  island
}

fn set_up(
  operator: TestClient,
  ice_plant: TestClient,
  workshop: TestClient,
  clinic: TestClient,
) -> Island {
  expect scenes.set_generator(operator, 1, 30, 2).status() == 200
  expect scenes.set_generator(operator, 2, 50, 3).status() == 200
  expect scenes.set_base_load(operator, 0, [16; 48]).status() == 200

  (saw, welder) = (register(workshop, 4, 6), register(workshop, 30, 50))
  (ice_maker, pump) = (register(ice_plant, 20, 30), register(clinic, 10, 30))
  council = open_account(operator, "council", "council")
  expect set_priorities(council, [pump.id], [ice_maker.id, saw.id]).status() == 200
  Island { operator, council, ice_maker, saw, welder, pump }
}

pub fn Island.enter_fuel(self, litres: Int, ship_at: Int = 48) -> Reply {
  fuel = json.object()
    .put("litres", litres)
    .put("reserve_litres", 800)
    .put("ship_arrives", hour(ship_at))
  reply = @operator.patch("/fuel", fuel.finish())
  expect reply.status() == 200
  reply
}

// An island whose bookings leave just the reserve at the ship. Each lot of ice burns 12 litres, and
// the planks burn 2.
pub data BookedIsland { island: Island, early_ice: Text, late_ice: Text, planks: Text }

pub fn BookedIsland.new() -> BookedIsland {
  island = Island(1_114)
  (early_ice, late_ice) = (book(island.ice_maker, 10, 12), book(island.ice_maker, 20, 22))
  planks = book(island.saw, 30, 32)
  expect island.at_ship() == "800.000"
  BookedIsland { island, early_ice, late_ice, planks }
}

pub fn Island.read(self, litres: Int, is_preview: Bool = false) -> Reply {
  reply =
    @operator.patch("/fuel?preview={is_preview}", json.object().put("litres", litres).finish())
  expect reply.status() == 200
  reply
}

// The oldest comes first.
pub fn Island.listed(self, status: Str) -> List<Text> {
  column(@operator.get("/bookings?status={status}"), "bookings", "id").reversed()
}

pub fn Island.at_ship(self) -> Text { @operator.get("/fuel").json_at("litres_at_ship") }
