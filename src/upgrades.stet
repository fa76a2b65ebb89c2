// How rows that an earlier release saved are read.
part of state

pub Equipment is store.Row {
  version = 2

  // Equipment of the same rank goes by id, which is the order that version 1 showed.
  fn upgrade(take old: EquipmentV1) -> Equipment {
    priority: Priority = match old.priority {
      :essential => :essential(1)
      :ranked(rank) => :ranked(rank)
      :unranked => :unranked
    }

    Equipment { owner: old.owner, name: old.name, running: old.running, surge: old.surge, priority }
  }
}

type PriorityV1 = essential | ranked(Rank) | unranked

data EquipmentV1 {
  owner: Text,
  name: Name,
  running: Watts,
  surge: Watts,
  priority: PriorityV1 = :unranked,
} where 0 < running <= surge

pub EquipmentV1 is store.Row
