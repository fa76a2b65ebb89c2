// These tests break each rule on purpose. The routes never do, so nothing else would notice if a
// rule were weakened or removed.
import ./access { Role }
import ./half_hours { Span }
import ./state { book, machine, Reading, sample, set_status, Status, Wait }
import ./station { Outage }

const next_id = "z"  // It sorts after the sample's.

const for_fuel = Wait { reason: :no_fuel }

fn withdraw(edit state: State, id: Str, shortage: Shortage) {
  expect state.bookings.update(id, booking => booking.withdraw(Moment.epoch(), shortage))
}

// Leaves this many millilitres over the reserve at the ship, with the bookings that stand.
fn set_spare_fuel(edit state: State, spare: Int) {
  (station, standing) = (state.grid.station, state.standing(0))
  edit tank = state.grid.tank else panic("the sample has a tank")
  tank.left += tank.reserve + spare - tank.left_at_ship(station, 0, standing)
}

fn set_ship(edit state: State, ship: Slot) {
  edit tank = state.grid.tank else panic("the sample has a tank")
  tank.ship = ship
}

// Returns the name of a rule that this edit breaks, or "".
fn broken_in(before: State, user_id: Str, role: Role, make_edit: fn(edit State)) -> Text {
  broken_at(0, before, user_id, role, make_edit)
}

// The same, when the clock is in this half hour.
fn broken_at(
  clock: Slot,
  before: State,
  user_id: Str,
  role: Role,
  make_edit: fn(edit State),
) -> Text {
  now = half_hours.start_of(clock).moment()
  var after = copy before, tx = saved_state.fake_tx(user_id, now, role.number)
  make_edit(edit after)
  saved_state.run_rules(before, after, edit tx)
  if tx.broken_rule is some(rule) { "{rule}" } else { "" }
}

fn broken_by(user_id: Str, role: Role, make_edit: fn(edit State)) -> Text {
  broken_in(sample(), user_id, role, make_edit)
}

fn broken_by_ann(make_edit: fn(edit State)) -> Text { broken_by("ann", :customer, make_edit) }

fn broken_by_operator(make_edit: fn(edit State)) -> Text { broken_by("op", :operator, make_edit) }

test "the plan is only changed as of the clock's half hour" {
  (clock, rule) = (each(-1, 1), "clock's half hour")
  expect broken_at(clock, sample(), "ann", :customer, state => {
    book(edit state, next_id, "freezer", 4, 5)
  }).contains(rule)

  expect broken_at(clock, sample(), "op", :operator, state => set_ship(edit state, 11))
    .contains(rule)
  expect broken_at(clock, sample(), "council", :council, state => {
    state.equipment.put("freezer", machine("ann", :ranked(1)))
  }).contains(rule)

  expect broken_at(clock, sample(), "ann", :customer, state => {
    set_status(edit state, "ice", :cancelled(Moment.epoch()))
    state.equipment.put("new", machine("ann", :unranked))
  }) == ""
}

test "a fuel entry leaves the ship within 366 days" {
  (limit, rule) = (366 * 48, "within 366 days")
  var far = sample()
  set_ship(edit far, limit + 1)
  set_spare_fuel(edit far, 0)
  expect broken_in(sample(), "op", :operator, state => state.grid = far.grid).contains(rule)
  expect broken_in(far, "op", :operator, state => set_ship(edit state, limit)) == ""
  expect broken_in(far, "op", :operator, state => {
    state.reading = Reading { amount: 0, at: Moment.epoch() }
  }).contains(rule)
}

test "booked demand is within the available capacity" {
  expect broken_by_ann(state => book(edit state, next_id, "pump", 1, 2)).contains("capacity")
  breakdown = Outage { id: "breakdown", generator: 3, from: 2, until: none }
  expect broken_by("op", :operator, state => state.grid.station.outages.push(breakdown))
    .contains("capacity")
}

fn pause(edit state: State, id: Str) {
  expect state.bookings.update(id, booking => { booking.paused = [true] })
}

// The pump has no room in half hour 2.
fn break_down(edit state: State) {
  state.grid.station.outages.push(Outage { id: "breakdown", generator: 3, from: 2, until: none })
  pause(edit state, "water")
}

test "a booking is paused just where it's essential and has no room" {
  expect broken_by_operator(break_down) == ""
  expect broken_by_operator(state => pause(edit state, each("water", "ice")))
    .contains("paused just")

  var broken = sample()
  break_down(edit broken)
  expect broken_in(broken, "op", :operator, state => state.grid.station.outages.clear())
    .contains("paused just")
}

test "pauses that are over stay as they were" {
  var later = sample()
  later.grid = later.grid_at(3)
  expect broken_at(3, later, "op", :operator, state => pause(edit state, "water")).contains("over")
}

test "a load that has stopped needs its surge for the rest of the half hour" {
  var stopped = sample()
  book(edit stopped, "water", "pump", -1, 3)
  set_spare_fuel(edit stopped, 100_000)
  expect stopped.bookings.update("water", booking => { booking.paused = [false, true] })
  expect broken_in(stopped, "op", :operator, state => book(edit state, "water", "pump", -1, 3))
    .contains("needs its surge")

  var restarted = copy stopped
  book(edit restarted, "water", "pump", -1, 3)
  expect restarted.bookings.update("water", booking => { booking.found_paused_in = 0 })
  expect broken_in(stopped, "op", :operator, state => state = copy restarted) == ""
  expect broken_in(restarted, "op", :operator, state => book(edit state, "water", "pump", -1, 3))
    .contains("needs its surge")
}

test "a new optional booking leaves the reserve" {
  expect broken_by_ann(state => book(edit state, next_id, "freezer", 4, 5)) == ""
  expect broken_by_ann(state => book(edit state, next_id, "freezer", 4, 6)).contains("reserve")
  expect broken_by_ann(state => {
    book(edit state, next_id, "pump", 4, 6)
    withdraw(edit state, "ice", :no_fuel)
  }) == ""
}

test "the fuel is enough, or no optional booking stands before the ship" {
  expect broken_by_operator(state => set_spare_fuel(edit state, 0)) == ""
  expect broken_by_operator(state => set_spare_fuel(edit state, -1)).contains("fuel is enough")
  expect broken_by_operator(state => set_ship(edit state, 11)) == ""
  expect broken_by_operator(state => set_ship(edit state, 12)).contains("fuel is enough")
  expect broken_by_ann(state => book(edit state, next_id, "pump", 4, 6)).contains("fuel is enough")
  expect broken_by_operator(state => {
    set_spare_fuel(edit state, -100_000)
    withdraw(edit state, "ice", :no_fuel)
  }) == ""
}

test "an essential booking is never withdrawn" {
  expect broken_by_operator(state => {
    set_spare_fuel(edit state, -1)
    withdraw(edit state, "ice", :no_fuel)
  }) == ""

  withdrawn = each(Status.withdrawn(Moment.epoch(), :no_fuel), Status.waiting(for_fuel))
  expect broken_by_ann(state => set_status(edit state, "water", withdrawn)).contains("essential")
}

// The sample, with bookings of Ann's ranked kiln and of her freezer that were made after the
// others.
fn busy_sample() -> State {
  var state = sample()
  state.equipment.put("kiln", Equipment { ..machine("ann", :ranked(1)), surge: 8_000 })
  book(edit state, "x firing", "kiln", 1, 2)
  book(edit state, "y more ice", "freezer", 5, 6)
  book(edit state, "z after the ship", "freezer", 10, 11)
  set_spare_fuel(edit state, 0)
  state
}

// The operator makes an entry, and these bookings are withdrawn with it.
fn broken_by_withdrawing(ids: [Str], shortage: Shortage, entry: fn(edit State)) -> Text {
  broken_in(busy_sample(), "op", :operator, state => {
    entry(edit state)
    for id in ids { withdraw(edit state, id, shortage) }
  })
}

fn broken_by_rationing(spare: Int, ids: [Str]) -> Text {
  broken_by_withdrawing(ids, :no_fuel, state => set_spare_fuel(edit state, spare))
}

test "fuel is withdrawn from the bottom of the order, and no further" {
  expect broken_by_rationing(-1, ["y more ice"]) == ""
  expect broken_by_rationing(-3_001, ["y more ice", "ice"]) == ""
  expect broken_by_rationing(-100_000, ["y more ice", "ice", "x firing"]) == ""

  rule = "bottom of the order"
  expect broken_by_rationing(0, ["y more ice"]).contains(rule)
  expect broken_by_rationing(-3_000, ["y more ice", "ice"]).contains(rule)
  expect broken_by_rationing(-1, ["ice"]).contains(rule)
  expect broken_by_rationing(-1, ["x firing"]).contains(rule)
  expect broken_by_rationing(-1, ["y more ice", "z after the ship"]).contains(rule)
  expect broken_by_withdrawing(["ice"], :no_fuel, state => state.grid.tank = none).contains(rule)
}

// The freezer starts in half hour 1, when the kiln runs too. Together they need 68 kW.
fn broken_by_crowding(spare_kw: Int, ids: [Str]) -> Text {
  broken_by_withdrawing(ids, :no_capacity, state => {
    state.grid.station.base_load[1] = 120_000 - spare_kw * 1_000
    set_spare_fuel(edit state, 0)
  })
}

test "capacity is only withdrawn in favour of more important bookings" {
  expect broken_by_crowding(67, ["ice"]) == ""
  expect broken_by_crowding(7, ["ice", "x firing"]) == ""

  rule = "in favour of more important"
  expect broken_by_crowding(68, ["ice"]).contains(rule)
  expect broken_by_crowding(67, ["x firing"]).contains(rule)
  expect broken_by_crowding(8, ["ice", "x firing"]).contains(rule)
  expect broken_by_crowding(67, ["ice", "y more ice"]).contains(rule)
}

// The busy sample, with the kiln's booking waiting and just enough diesel to grant it.
fn waiting_sample() -> State {
  var state = busy_sample()
  set_status(edit state, "x firing", :waiting(for_fuel))
  state
}

fn grant(edit state: State) { set_status(edit state, "x firing", :booked) }

test "a grant is made on time, leaves the reserve and costs no other booking anything" {
  expect broken_in(waiting_sample(), "ann", :customer, grant) == ""
  expect broken_at(-1, waiting_sample(), "ann", :customer, grant).contains("clock's half hour")

  var short = waiting_sample()
  set_spare_fuel(edit short, 0)
  expect broken_in(short, "ann", :customer, grant).contains("reserve")
  expect broken_in(short, "ann", :customer, state => {
    grant(edit state)
    withdraw(edit state, "y more ice", :no_fuel)
  }).contains("bottom of the order")

  var full = waiting_sample()
  full.grid.station.base_load[1] = 53_000
  set_spare_fuel(edit full, 100_000)
  expect broken_in(full, "ann", :customer, grant).contains("within the available")
  expect broken_in(full, "ann", :customer, state => {
    grant(edit state)
    withdraw(edit state, "ice", :no_capacity)
  }).contains("in favour of more important")
}

test "no optional booking gets diesel while one ahead waits for it" {
  var before = waiting_sample()
  expect broken_in(before, "ann", :customer, state => book(edit state, "zz", "freezer", 12, 13))
    == ""
  set_spare_fuel(edit before, 100_000)
  add = each("a request", "a grant")
  for reason in Shortage.all {
    set_status(edit before, "x firing", :waiting(Wait { reason }))
    set_status(edit before, "y more ice", :waiting(for_fuel))
    broken = broken_in(before, "ann", :customer, state => {
      if add == "a grant" {
        set_status(edit state, "y more ice", :booked)
      } else {
        book(edit state, "zz", "kiln", 9, 11)
      }
    })

    expect if reason is :no_fuel { broken.contains("one ahead") } else { broken == "" }
  }
}

test "no optional booking takes the room of one ahead that waits for fuel" {
  // The kiln waits for the ship's half hour, and needs 60 of the 110 kW. So does the freezer.
  var before = sample()
  before.equipment.put("kiln", machine("ann", :ranked(1)))
  book(edit before, "x firing", "kiln", 10, 11)
  book(edit before, "y more ice", "freezer", 12, 13)
  way = each("a request", "a move", "a grant")
  if way == "a grant" {
    book(edit before, "y more ice", "freezer", 10, 11)
    set_status(edit before, "y more ice", :waiting(for_fuel))
  }

  for reason in Shortage.all {
    set_status(edit before, "x firing", :waiting(Wait { reason }))
    broken = broken_in(before, "ann", :customer, state => {
      book(edit state, if way == "a request" { next_id } else { "y more ice" }, "freezer", 10, 11)
      set_status(edit state, "x firing", :waiting(Wait { reason: :no_capacity }))
    })

    expect if reason is :no_fuel { broken.contains("takes the room") } else { broken == "" }
  }
}

test "an essential booking never waits" {
  expect broken_in(waiting_sample(), "council", :council, state => {
    expect state.equipment.update("kiln", kiln => { kiln.priority = :essential(2) })
  }).contains("never waits")
}

test "a booking is never removed, or given other equipment" {
  expect broken_by_ann(state => state.bookings.remove("ice")).contains("never removed")
  expect broken_by_ann(state => book(edit state, "ice", "pump", 1, 2)).contains("never removed")
}

fn move(edit state: State, id: Str, start: Slot, end: Slot) {
  expect state.bookings.update(id, booking => { booking.span = Span { start, end } })
}

test "only its owner moves a booking, and its length never changes" {
  rule = "owner moves"
  expect broken_by_ann(state => move(edit state, "ice", 4, 5)) == ""
  expect broken_by_operator(state => move(edit state, "ice", 4, 5)).contains(rule)
  expect broken_by_ann(state => move(edit state, "water", 2, 4)).contains(rule)
}

test "only a booking that stands is moved, between times to come" {
  rule = "times to come"
  expect broken_by_ann(state => move(edit state, "ice", 0, 1)).contains(rule)
  expect broken_in(waiting_sample(), "ann", :customer, state => {
    grant(edit state)
    move(edit state, "x firing", 12, 13)
  }).contains(rule)

  var later = sample()
  later.grid = later.grid_at(1)
  expect broken_at(1, later, "ann", :customer, state => move(edit state, "ice", 4, 5))
    .contains(rule)
}

test "a move leaves its booking standing, with no pauses" {
  var broken = sample()
  break_down(edit broken)
  expect broken_in(broken, "ann", :customer, state => move(edit state, "water", 4, 5))
    .contains("no pauses")
  expect broken_by_ann(state => {
    move(edit state, "ice", 4, 5)
    set_status(edit state, "ice", :cancelled(Moment.epoch()))
  }).contains("standing")
}

test "a move is made on time, leaves the reserve and takes no diesel out of turn" {
  expect broken_at(-1, sample(), "ann", :customer, state => move(edit state, "ice", 4, 5))
    .contains("clock's half hour")
  expect broken_in(busy_sample(), "ann", :customer, state => {
    move(edit state, "z after the ship", 8, 9)
  }).contains("reserve")

  var before = waiting_sample()
  set_spare_fuel(edit before, 100_000)
  expect broken_in(before, "ann", :customer, state => move(edit state, "y more ice", 8, 9)) == ""
  expect broken_in(before, "ann", :customer, state => move(edit state, "z after the ship", 8, 9))
    .contains("one ahead")
}

test "a booking that has ended stays as it is" {
  var ended = sample()
  status = each(
    Status.cancelled(Moment.epoch()),
    Status.withdrawn(Moment.epoch(), :no_fuel),
    Status.lapsed(for_fuel),
  )

  set_status(edit ended, "ice", status)
  next = each(Status.booked, Status.waiting(for_fuel))
  expect broken_in(ended, "ann", :customer, state => set_status(edit state, "ice", next))
    .contains("never removed")
}

test "a booking waits until it starts, and no longer" {
  rule = "until it starts"
  expect broken_by_operator(state => {
    set_spare_fuel(edit state, -1)
    set_status(edit state, "ice", :withdrawn(Moment.epoch(), :no_fuel))
  }).contains(rule)

  var waiting = sample()
  set_status(edit waiting, "ice", :waiting(for_fuel))
  for (clock, status, is_right) in [
    (0, Status.lapsed(for_fuel), false),
    (0, Status.waiting(Wait { reason: :no_capacity }), true),
    (0, Status.booked, true),
    (1, Status.lapsed(for_fuel), true),
    (1, Status.waiting(Wait { reason: :no_capacity }), false),
    (1, Status.booked, false),
  ] {
    waiting.grid = waiting.grid_at(clock)
    broken =
      broken_at(clock, waiting, "ann", :customer, state => set_status(edit state, "ice", status))
    expect if is_right { broken == "" } else { broken.contains(rule) }
  }
}

test "a new booking's id sorts after every earlier one" {
  expect broken_by_ann(state => book(edit state, "water 2", "pump", 4, 5)) == ""
  expect broken_by_ann(state => book(edit state, "juice", "pump", 4, 5)).contains("sorts after")
}

test "only the operator changes the generators or the fuel" {
  expect broken_by("op", :operator, state => state.grid.tank = none) == ""
  expect broken_by("council", :council, state => state.grid.tank = none).contains("operator")
  expect broken_by_ann(state => state.grid.station.base_load[0] = 0).contains("operator")
  expect broken_at(5, sample(), "ann", :customer, state => state.grid = state.grid_at(5)) == ""
}

test "only its owner books a piece of equipment" {
  expect broken_by("bo", :customer, state => book(edit state, next_id, "pump", 4, 5))
    .contains("owner books")
  in_bos_name = SavedBooking { owner: "bo", equipment: "pump", span: Span { start: 4, end: 5 } }
  expect broken_by("bo", :customer, state => state.bookings.put(next_id, in_bos_name))
    .contains("owner books")
}

test "only its owner or the operator cancels a booking" {
  cancelled: Status = :cancelled(Moment.epoch())
  expect broken_by_ann(state => set_status(edit state, "water", cancelled)) == ""
  expect broken_by("op", :operator, state => set_status(edit state, "water", cancelled)) == ""
  expect broken_by("bo", :council, state => set_status(edit state, "water", cancelled))
    .contains("cancels")
}

test "only the council sets a priority" {
  promoted = machine("ann", :essential(1))
  expect broken_by("council", :council, state => state.equipment.put("freezer", promoted)) == ""
  expect broken_by("op", :operator, state => state.equipment.put("freezer", promoted))
    .contains("council")
  expect broken_by_ann(state => state.equipment.put("new", promoted)).contains("council")
}

test "equipment is never edited, except for its priority" {
  lighter = Equipment { ..machine("ann", :unranked), surge: 8_000 }
  expect broken_by_ann(state => state.equipment.put("freezer", lighter)).contains("never removed")
}

test "equipment belongs to the account that registered it" {
  expect broken_by_ann(state => state.equipment.put("new", machine("ann", :unranked))) == ""
  expect broken_by_ann(state => state.equipment.put("new", machine("bo", :unranked)))
    .contains("belongs")
}
