// An atoll with two generators, for the scenes about breakdowns, late ships and previews.
import json
import server/scenarios { Reply, TestClient }
import ./scenes { Machine, open_account, register, set_priorities }

pub data Atoll {
  operator: TestClient,
  council: TestClient,
  pump: Machine,
  fridge: Machine,
  ice_maker: Machine,
  saw: Machine,
}

// The generators have 30 and 50 kW, and the homes draw 16. The fridge and then the pump are
// essential, and the ice maker and then the saw are optional.
pub fn Atoll.new(litres: Int, ship_arrives: Str) -> Atoll {
  operator = scenes.log_in("operator")
  expect scenes.set_generator(operator, 1, 30, 2).status() == 200
  expect scenes.set_generator(operator, 2, 50, 3).status() == 200
  expect scenes.set_base_load(operator, 0, [16; 48]).status() == 200
  fuel =
    json.object().put("litres", litres).put("reserve_litres", 800).put("ship_arrives", ship_arrives)
  expect operator.patch("/fuel", fuel.finish()).status() == 200

  (council, owner) = (open_account(operator, "council", "council"), open_account(operator, "owner"))
  (pump, fridge) = (register(owner, 10, 30), register(owner, 6, 8))
  (ice_maker, saw) = (register(owner, 20, 30), register(owner, 4, 6))
  expect set_priorities(council, [fridge.id, pump.id], [ice_maker.id, saw.id]).status() == 200
  Atoll { operator, council, pump, fridge, ice_maker, saw }
}
