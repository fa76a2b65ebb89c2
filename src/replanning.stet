// The four ways in which the plan changes: an entry, a request, a move and a cancellation. Each
// catches up with the clock, makes its own edit, withdraws what no longer fits, and then tries the
// waiting list. They differ in three ways, all of which are meant:
// - A request and a move are refused at once if the clock has been set back. An entry is checked
//   after its edit, since a reading can take the plan back. A cancellation is refused only if it
//   would withdraw another booking.
// - A request can't change a pause, and deciding on it has already found what it displaces. So it
//   doesn't settle the whole plan again, as the others do.
// - Only an entry can make a waiting booking essential, so only an entry grants those.
import error
import server/saved_state { Tx }
import ./half_hours { slot_at, Span }
import ./moving
import ./plan { Grid, Refusal }
import ./saving
import ./state { SavedBooking, State, Wait }
import ./waiting_list { Shortage }

// The ids of the bookings that a change withdrew and granted, in the order that its reply gives.
pub data Effects { withdrawn: List<Text> = [], granted: List<Text> = [] }

// If the clock has been set back, nobody knows whether the half hours between its time and the
// plan's are over, and so what's booked in them or what they'll burn.
pub fn check_clock(grid: Grid, now: Moment) {
  if grid.now > slot_at(now) {
    fail error.conflict(
      "The clock has been set back. If it's wrong, correct it. If not, enter a fuel reading.",
      code: "clock_set_back",
    )
  }
}

// `entry` edits the generators, the fuel or the priorities.
pub fn enter(edit state: State, edit tx: Tx, entry: saved_state.Edit<State>) -> Effects {
  catch_up(edit state, tx.now)
  entry(edit state, edit tx)
  check_clock(state.grid, tx.now)
  essential = saving.grant_essential(edit state)
  effects = settle_and_grant(edit state, tx.now)
  Effects { ..effects, granted: essential + effects.granted }
}

// Adds a booking, which stands or waits, or else fails with a Refusal. The route checks the clock,
// since that refusal comes before those for its dates.
pub fn request(
  edit state: State,
  id: Str,
  new: SavedBooking,
  may_wait: Bool,
  now: Moment,
) -> Effects {
  proved require state.grid.now <= slot_at(now)

  catch_up(edit state, now)
  (standing, waiting) = (state.standing(state.grid.now), state.waiting(state.grid.now))
  revision = state.grid.book(standing, waiting, state.to_plan(id, new)) catch refusal {
    if not may_wait or state.is_essential(new) { fail refusal }
    wait = Wait { reason: reason_to_wait(refusal) else fail refusal }
    state.bookings.insert(id, SavedBooking { ..new, status: :waiting(wait), began_waiting: true })
    return grant(edit state, [], now)
  }

  state.bookings.insert(id, new)
  withdrawn = saving.withdraw(edit state, revision, now)
  grant(edit state, withdrawn, now)
}

table reason_to_wait(refusal: Refusal) -> Shortage? {
  :no_capacity                                      => :no_capacity
  :below_reserve or :others_waiting                 => :no_fuel
  :already_booked or :fuel_unknown or :ship_overdue => none
}

// Gives a booking that stands a new time, or else fails with a Refusal. The route checks the clock,
// as for a request.
pub fn move(edit state: State, id: Str, span: Span, now: Moment) -> Effects {
  proved require state.grid.now <= slot_at(now)

  catch_up(edit state, now)
  was = state.booking(id)
  moved = SavedBooking { ..was, span, paused: [] }
  moving.check(
    state.grid,
    state.standing(state.grid.now).filter(it => it.id != id),
    state.waiting(state.grid.now),
    state.to_plan(id, was),
    state.to_plan(id, moved),
  )
  state.bookings.put(id, moved)
  settle_and_grant(edit state, now)
}

// Cancels a booking that stands or waits.
pub fn cancel(edit state: State, id: Str, now: Moment) -> Effects {
  catch_up(edit state, now)
  was = state.booking(id)
  paused = state.to_plan(id, was).past_pauses(slot_at(now))
  state.bookings.put(id, SavedBooking { ..was, status: :cancelled(now), paused })
  effects = settle_and_grant(edit state, now)
  if not effects.withdrawn.is_empty() { check_clock(state.grid, now) }
  effects
}

// The time until now is charged as it was planned, before a change can alter that.
fn catch_up(edit state: State, now: Moment) {
  state.grid = state.grid_at(slot_at(now))
  saving.save_lapses(edit state, now)
}

fn settle_and_grant(edit state: State, now: Moment) -> Effects {
  withdrawn = saving.settle(edit state, now)
  grant(edit state, withdrawn, now)
}

fn grant(edit state: State, take withdrawn: List<Text>, now: Moment) -> Effects {
  granted = saving.grant_optional(edit state, withdrawn, now)
  Effects { withdrawn, granted }
}
