// The routes for the island council's order of priority.
import error
import json { Json }
import server/http { Request, Response, SignedIn }
import server/verbs { Verbs }
import ./access { Council }
import ./demand { Priority, Rank }
import ./entries { Mode }
import ./state { database, Equipment, State }

pub fn add_routes(edit router: http.Router<Text>) {
  router.read("GET /priorities", show)

  // There's room for the ids of all the equipment that the quotas allow.
  router.with(http.Options { max_body: 200_000 }, group => group.write("PUT /priorities", set))
}

// Ids of equipment, with the most important of each list first. What isn't listed comes last.
data Order is Json { essential: List<Text>, optional: List<Text> }

fn set(council: Council, request: Request, mode: Mode, order: Order) -> Response {
  entries.as_council(request, council, mode, (state, _) => {
    priorities = read_order(state, order)
    save(edit state, priorities)
  })
}

fn save(edit state: State, priorities: Map<Text, Priority>) {
  claim identical(state, State { ..old state, equipment: state.equipment })
  claim every id: Text {
    match ((old state).equipment.row(id), state.equipment.row(id)) {
      (some(was), some(saved)) => was == Equipment { ..saved, priority: was.priority }
      (was, saved) => was == saved
    }
  }

  for id in state.equipment.all().keys() {
    priority = priorities.get(id) else :unranked
    _ = state.equipment.update(id, equipment => { equipment.priority = priority })
  }
}

fn read_order(state: State, order: Order) -> Map<Text, Priority> {
  listed = order.essential + order.optional
  if not listed.all(id => state.equipment.has(id)) {
    fail error.bad_request("an id isn't that of any equipment")
  }

  if Set.of(listed).size < listed.size { fail error.bad_request("an id is listed twice") }

  var priorities = Map<Text, Priority>()
  for index, id in order.essential { priorities[id] = :essential(rank_at(index)) }
  for index, id in order.optional { priorities[id] = :ranked(rank_at(index)) }

  priorities
}

fn rank_at(index: Size) -> Rank {
  Rank.of(index + 1) else panic("the quotas allow less equipment than ranks")
}

fn show(_: SignedIn<Text>, request: Request) -> Order {
  database.read(request, state => {
    var essential = List<(Rank, Text)>(), ranked = List<(Rank, Text)>()
    for row in state.equipment.all() {
      match row.value().priority {
        :essential(rank) => essential.push((rank, row.key()))
        :ranked(rank) => ranked.push((rank, row.key()))
        :unranked => {}
      }
    }

    Order { essential: ids_in_order(essential), optional: ids_in_order(ranked) }
  })
}

fn ids_in_order(listed: [(Rank, Text)]) -> List<Text> { listed.sorted().map(((_, id)) => id) }
