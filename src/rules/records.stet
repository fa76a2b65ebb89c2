// The rules about what may be added, edited or removed at all.
part of state

fn bookings_are_kept(before: State, after: State) -> Bool {
  after.bookings.all_changes(before.bookings, (_, was, saved) => {
    is_allowed_edit(was else return true, saved else return false)
  })
}

fn is_allowed_edit(was: SavedBooking, saved: SavedBooking) -> Bool {
  SavedBooking { span, status, paused, found_paused_in, .. } = was
  status is :booked | :waiting(_)
    and was == SavedBooking { ..saved, span, status, paused, found_paused_in }
}

// The order among equals goes by id.
fn new_id_sorts_last(before: State, after: State) -> Bool {
  after.bookings.all_changes(before.bookings, (id, was, _) => {
    was is not none or before.bookings.all().after(id).limit(1).count() == 0
  })
}

// Bookings were accepted, and priorities given, for the figures that it was registered with.
fn equipment_is_kept(before: State, after: State) -> Bool {
  after.equipment.all_changes(before.equipment, (_, was, saved) => {
    is_same_but_for_priority(was else return true, saved else return false)
  })
}

fn is_same_but_for_priority(was: Equipment, saved: Equipment) -> Bool {
  was == Equipment { ..saved, priority: was.priority }
}
