// The stored data, and the rules that every change to it has to pass.
import server/saved_state { Tx }
import server/store
import ./units { Name, Watts }

// `surge` is all that it draws while it starts, and not an amount on top of `running`.
pub data Equipment { owner: Text, name: Name, running: Watts, surge: Watts }
  where 0 < running <= surge

pub data EquipmentIndexes { owner: store.Index<Text> }

pub EquipmentIndexes is store.Indexes<Text, Equipment> {
  fn add_keys(edit self, _id: Text, equipment: Equipment) { @owner.add(equipment.owner) }
}

pub type State {
  pub equipment: store.Table<Text, Equipment, store.InMemory, EquipmentIndexes> = store.Table(),
}

pub State is store.Tables

pub const database = saved_state.Database<State>.new()

pub State is saved_state.Stored {
  keeps_members = true

  fn rules(before: State, after: State, edit tx: Tx) {
    State { equipment } = after

    is_own = equipment.all_new_values(before.equipment, row => row.owner, id => id == tx.user_id)
    tx.guard_rule("equipment belongs to the account that registered it", is_own)
  }
}
