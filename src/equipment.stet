// The routes for the heavy equipment that can be booked.
import error
import json { Json }
import server/http { Created, Reply, Request, Response, SignedIn }
import server/verbs { Verbs }
import ./state { database, Equipment }
import ./units { Kilowatts, Name, Thousandths }

const max_equipment_per_account = 100

pub fn add_routes(edit router: http.Router<Text>) {
  router.write("POST /equipment", register)
  router.read("GET /equipment", list)
}

data EquipmentView is Json {
  id: Text,
  owner: Text,
  name: Text,
  running_kw: Thousandths,
  surge_kw: Thousandths,
  essential: Bool,
  rank: Int?,
}

fn view(id: Str, equipment: Equipment) -> EquipmentView {
  EquipmentView {
    id,
    owner: equipment.owner,
    name: equipment.name,
    running_kw: Thousandths.units(equipment.running),
    surge_kw: Thousandths.units(equipment.surge),
    essential: equipment.priority is :essential(_),
    rank: if equipment.priority is :ranked(rank) { rank } else { none },
  }
}

data NewEquipment is Json { name: Name, running_kw: Kilowatts, surge_kw: Kilowatts }

fn register(caller: SignedIn<Text>, request: Request, new: NewEquipment) -> Response {
  (running, surge) = (new.running_kw.units, new.surge_kw.units)
  if running == 0 { fail error.bad_request("running_kw must be more than 0") }
  if surge < running {
    fail error.bad_request("surge_kw is the whole draw at the start, so at least running_kw")
  }

  database.write(request, caller, (state, tx) => {
    if state.equipment.count_by(it => it.owner, tx.user_id) >= max_equipment_per_account {
      fail error.conflict("This account has too much equipment.", code: "too_much_equipment")
    }

    id = tx.new_id()
    equipment = Equipment { owner: tx.user_id, name: new.name, running, surge }
    state.equipment.insert(id, equipment)
    Created(view(id, equipment)).respond()
  })
}

data EquipmentList is Json { equipment: List<EquipmentView> }

fn list(_: SignedIn<Text>, request: Request) -> EquipmentList {
  database.read(request, state => {
    EquipmentList { equipment: state.equipment.all().to_list().map(((id, row)) => view(id, row)) }
  })
}
