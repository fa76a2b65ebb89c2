// The rules that every change to the stored data has to pass. The routes don't rely on them, since
// they're for the day that a route has a bug. All are checked at each change, and those that use
// `keeps_rule` are also proved of every route.
//
// In every rule, `before` and `after` are the whole state. `was` is a row as it was before the
// change, and `saved` is that row as it's about to be saved.
part of state

pub State is saved_state.Stored {
  keeps_members = true

  // Notices come from what a change did to the bookings, so no route can forget one, and they're
  // saved with it.
  fn add_to_change(before: State, edit after: State, edit tx: Tx) {
    for booking in in_order(after.changed_since(before, (_, _) => true)) {
      saved = after.booking(booking.id)
      was = before.bookings.get(booking.id)
      if was is some(row) and saved.is_moved_since(row) {
        after.notices.keep_times(saved.owner, booking.id, row.span)
      }

      event = notices.event_of(was, saved, tx) else continue
      after.notices.add(saved.owner, Notice { at: tx.now, booking: booking.id, event })
    }
  }

  // This only lists the rules. Each is a function in the file that's named above it. If a change
  // breaks several, the log names the first.
  fn rules(before: State, after: State, edit tx: Tx) {
    change = Change(before, after)

    // rules/clock.stet
    kept_time = tx.keeps_rule(
      "the plan is only changed as of the clock's half hour",
      plan_is_on_time(before, after, tx),
    )
    proved require kept_time
    kept_ship =
      tx.keeps_rule("a fuel entry leaves the ship within 366 days", ship_is_near(before, after, tx))
    proved require kept_ship

    // rules/capacity.stet
    tx.guard_rule("booked demand is within the available capacity", demand_fits(change))
    tx.guard_rule(
      "a booking is paused just where it's essential and has no room",
      pauses_are_up_to_date(change),
    )
    tx.guard_rule("pauses that are over stay as they were", past_pauses_stay(before, after, tx))
    tx.guard_rule(
      "a load that has stopped needs its surge for the rest of the half hour",
      stopped_load_needs_its_surge(before, after),
    )

    // rules/fuel.stet
    tx.guard_rule(
      "a new, granted or moved optional booking leaves the reserve",
      accepting_leaves_the_reserve(change),
    )
    tx.guard_rule(
      "the fuel is enough, or no optional booking stands before the ship",
      fuel_is_rationed(change),
    )

    // rules/withdrawals.stet
    kept_essentials = tx.keeps_rule(
      "an essential booking is never withdrawn",
      essentials_are_never_withdrawn(before, after),
    )
    proved require kept_essentials
    tx.guard_rule(
      "capacity is only withdrawn in favour of more important bookings",
      capacity_is_withdrawn_in_order(change),
    )
    tx.guard_rule(
      "fuel is withdrawn from the bottom of the order, and no further",
      fuel_is_withdrawn_in_order(change),
    )

    // rules/records.stet
    kept_bookings = tx.keeps_rule(
      "a booking is never removed or edited, except to move or pause it, have it wait or end it once",
      bookings_are_kept(before, after),
    )
    proved require kept_bookings
    tx.guard_rule(
      "a new booking's id sorts after every earlier one",
      new_id_sorts_last(before, after),
    )
    kept_equipment = tx.keeps_rule(
      "equipment is never removed or edited, except for its priority",
      equipment_is_kept(before, after),
    )
    proved require kept_equipment

    // rules/moves.stet
    kept_mover = tx.keeps_rule(
      "only its owner moves a booking, and its length never changes",
      owner_moves(before, after, tx),
    )
    proved require kept_mover
    kept_started = tx.keeps_rule(
      "only a booking that stands is moved, between times to come",
      moves_are_between_times_to_come(before, after, tx),
    )
    proved require kept_started
    tx.guard_rule(
      "a move leaves its booking standing, with no pauses",
      moved_booking_stands(before, after),
    )

    // rules/waiting.stet
    tx.guard_rule("an essential booking never waits", essentials_never_wait(change))
    tx.guard_rule(
      "no optional booking gets diesel while one ahead waits for it",
      diesel_goes_in_turn(change),
    )
    tx.guard_rule(
      "no optional booking takes the room of one ahead that waits for fuel",
      room_goes_in_turn(change),
    )
    tx.guard_rule(
      "a booking waits until it starts, and no longer",
      waiting_ends_at_the_start(before, after, tx),
    )

    // rules/rights.stet
    kept_grid = tx.keeps_rule(
      "only the operator changes the generators or the fuel",
      operator_changes_the_grid(before, after, tx),
    )
    proved require kept_grid
    kept_booker =
      tx.keeps_rule("only its owner books a piece of equipment", owner_books(before, after, tx))
    proved require kept_booker
    kept_canceller = tx.keeps_rule(
      "only its owner or the operator cancels a booking",
      owner_or_operator_cancels(before, after, tx),
    )
    proved require kept_canceller
    kept_ranks =
      tx.keeps_rule("only the council sets a priority", council_sets_priorities(before, after, tx))
    proved require kept_ranks
    kept_owner = tx.keeps_rule(
      "equipment belongs to the account that registered it",
      registrant_owns_equipment(before, after, tx),
    )
    proved require kept_owner
  }
}

// One change, with the lists that several rules read. They're loaded once, since that's slow.
type Change {
  before: read State,
  after: read State,
  standing: List<Booking>,
  waiting: List<Waiting>,
  accepted: List<Booking>,  // The optional bookings that it makes, moves or grants.
}
  claim waiting_list.is_in_order(@waiting)

fn Change.new(before: State, after: State) -> Change {
  Change {
    before,
    after,
    standing: after.standing(after.grid.now),
    waiting: after.waiting(after.grid.now),
    accepted: after.changed_since(before, (was, saved) => {
      saved.is_accepted_since(was) and not after.is_essential(saved)
    }),
  }
}

fn Change.standing_without_accepted(self) -> List<Booking> {
  ids = Set.of(@accepted.map(booking => booking.id))
  @standing.filter(booking => not ids.has(booking.id))
}

// Whether each booking that a change adds or edits passes a test of `was` and `saved`.
fn all_saved(
  before: State,
  after: State,
  is_allowed: fn(SavedBooking?, SavedBooking) -> Bool,
) -> Bool {
  after.bookings.all_changes(before.bookings, (_, was, saved) => {
    is_allowed(was, saved else return true)
  })
}

// The same, for just those that it edits. The test is given the id too.
fn all_edited(
  before: State,
  after: State,
  is_allowed: fn(Str, SavedBooking, SavedBooking) -> Bool,
) -> Bool {
  after.bookings.all_changes(before.bookings, (id, was, saved) => {
    is_allowed(id, was else return true, saved else return true)
  })
}

fn keeps_priorities(before: State, after: State) -> Bool {
  after.equipment.all_changes(before.equipment, (_, was, saved) => {
    (was?.priority else :unranked) == (saved?.priority else :unranked)
  })
}

// The bookings that have been added or edited, and pass a test of how they were and how they are.
fn State.changed_since(
  self,
  before: State,
  is_wanted: fn(SavedBooking?, SavedBooking) -> Bool,
) -> List<Booking> {
  var changed = List<Booking>()
  _ = @bookings.all_changes(before.bookings, (id, was, row) => {
    if row is some(saved) and is_wanted(was, saved) { changed.push(@to_plan(id, saved)) }
    true
  })

  changed
}
