// The rules about the clock.
part of state

// The other rules look ahead from the plan's half hour, so they'd miss any before it that are
// really still to come. A cancellation may still move pauses, and change why a booking waits.
fn plan_is_on_time(before: State, after: State, tx: Tx) -> Bool {
  decides_nothing = after.grid == before.grid
    and after.reading == before.reading
    and keeps_priorities(before, after)
    and after.bookings.all_changes(before.bookings, (_, was, saved) => {
      was is not none
        and saved is some(booking)
        and booking.withdrawal_since(was) is none
        and not booking.is_accepted_since(was)
    })

  decides_nothing or after.grid.now == slot_at(tx.now)
}

fn ship_is_near(before: State, after: State, tx: Tx) -> Bool {
  tank = after.grid.tank
  is_no_fuel_entry = after.reading == before.reading and tank?.ship == before.grid.tank?.ship
  is_no_fuel_entry or (tank.map(it => it.ship <= slot_from(tx.now + horizon)) else true)
}
