# Notes

## Rules that must always hold
1. In any half hour in which bookings run, they fit within the capacity of the generators that are
   available, with the homes' base load and the surge of every start and restart.
2. An optional booking is accepted, moved or granted only on what's spare. It never takes the fuel
   below the reserve before the ship arrives, and never displaces another booking. Nor does it take the
   room or the diesel of one that waits for fuel ahead of it. While there is such a one, it can't start
   before the ship, unless it's moving from a time before the ship to one that burns no more until then.
3. An essential booking is never withdrawn, and no optional booking ever causes or lengthens a pause.
4. When fuel is short, bookings are withdrawn from the bottom of the council's order, until the
   reserve is safe and no further.
5. A booking that was confirmed is never lost: it stands, or it says why it doesn't. Its length never
   changes, and a move that's refused leaves every booking as it was.
6. Only the operator enters facts about generators and fuel, and only the council sets priorities.
   Only its owner moves a booking, and only its owner or the operator cancels it. Only the operator
   named at the last start can reset another operator's password.
7. Bookings are accepted, moved, granted and withdrawn, and entries saved, only as of the clock's half
   hour.
8. A fuel entry leaves the ship within 366 days of the clock.
9. A request that asks for a preview never changes anything.
10. A change and its notices are saved together or not at all, and only their owner reads them.

## Other rules
Bookings
- A booking starts after the half hour that's under way, lasts at most 7 days and ends within 366
  days. Each has its own surge, even straight after another.
- A new essential booking gets `no_capacity` if it would be paused, or would pause another.
- While the projection is below the reserve, or there's no reading, or the ship's date has passed,
  no optional booking is accepted for any date, or moved, even between two times after the ship.
- An essential load may be booked at a time that isn't suggested because it would take another
  booking's room.
- The reply to a booking or a move has `booking`, `withdrawn` and `granted`, and `fuel` once there's a
  reading. A cancellation's has the booking's own fields, beside `withdrawn` and `granted`.
- `withdrawn` has those with no room and then those with no fuel, each with the least important first.
  `granted` and an entry's `paused` are in the council's order. The fuel figures include the grants.
- Equipment can't be edited or removed. If its figures change, register it again.

Moving
- A move is refused with the first that applies of 403, even for the operator; 409 `not_movable`,
  unless it's `booked` and hasn't started; `clock_set_back`; 400, for a time that a new booking couldn't
  have; and a booking's other errors. Quotas don't apply, and the new time may overlap the old.
- Giving a booking's present start gets 200 and changes nothing. That's so even while the clock is set back,
  and it doesn't have the waiting list tried.
- Pauses, withdrawals and grants follow a move as they do a cancellation.
- A move is judged by the waiting list as it stands. So one that waits for room doesn't hold it back,
  even if the move gives it that room and leaves it waiting for fuel. One that waits for fuel
  holds its room against a move only if it has that room with the booking at its old time.
- An essential move gets `no_capacity` if it would be paused or would pause another. It doesn't count as
  pausing another in a half hour if all that are then paused are paused now, or all would be if it were
  cancelled.

Pauses
- In each half hour, room goes down the council's `essential` list, and a smaller load may fit where a
  larger one didn't. A paused booking draws and burns nothing.
- Each entry, move and cancellation works the pauses out afresh, apart from those that are over.
- A load that has been paused in the half hour under way has stopped, though not by a preview. It stays
  paused until there's room for its surge. The schedule then shows that surge for the rest of the half
  hour, and optional bookings give way to it.
- A booking that's cancelled or withdrawn keeps the pauses that were over by then, and loses the
  rest. The half hour that's under way doesn't count as over.
- A pause that's lifted during the half hour in which it began leaves no trace in `paused`.
- A load that has stopped needs its surge even if the council then makes it optional. With no room for
  that, it's withdrawn. Its restart can also pause a less important essential booking.
- Equipment is still booked while it's paused, so it gets `already_booked` for that time.
- Lifting a pause can withdraw optional bookings for fuel, as well as for capacity.

Withdrawals
- A booking has its equipment's current priority.
- An essential list that was saved before its order was kept is in the order in which the equipment
  was registered, until the council next sets it.
- For fuel the order is strict, so a small booking goes before a more important large one, even if
  that then has to go too. For capacity, a booking stays if it fits beside the more important ones
  that stay, so it can have the room of one that goes for fuel. If it has no room, that's the reason
  given, even when fuel is short too.

Waiting
- A waiting booking holds its equipment, and can be cancelled. One that was withdrawn before there was a
  waiting list is `withdrawn` for good.
- The list is tried once pauses and withdrawals are settled. Quotas don't apply to a grant.
- If the council makes a waiting booking's equipment essential, it's granted first, and is then like
  any other essential booking. So it may be paused, pause another or burn the reserve.
- A new request comes last among its equals, and gets `others_waiting` only if nothing else refuses it.
  One that's held back and waits does so with `no_fuel`. Waiting with `no_capacity` holds nobody back.
- Others may share the time of a booking that waits for fuel, if it still fits. Each waiting booking
  only has to fit by itself, beside those that stand.
- A change doesn't try what it has just withdrawn, which keeps the reason that it was withdrawn for.
  If that's `no_fuel` and it waits, it holds back those behind it at once. But one that stands already
  isn't withdrawn to leave it room.
- A request that gets 202 is tried in the same change. So if a booking that held it back has lapsed
  since the last change, the 202 can show it as `booked`, under `granted` and with a notice.
- A request with `wait` that has no room waits even if there's no reading or the ship's date has
  passed, since its refusal would be `no_capacity`.
- A waiting or lapsed booking shows its last `reason`, and `stopped_at` if it was withdrawn. A lapsed
  one can't be cancelled.

Notices
- A notice has `number`, `at`, `booking` (its id), `equipment_name`, `start`, `end` and `event`. That's
  the first that applies of `cancelled`, `withdrawn` (with `reason`), `granted` and `pauses_changed`. A
  change gives one for each booking to which any applies, in the council's order.
- A booking gets no notice for a 201, for being moved or for being cancelled by its owner, even if it
  loses pauses. Lapsing and a changed `reason` give none, and nor do previews and repeats under an
  idempotency key.
- A notice keeps the times that it gave when its booking is moved.
- Each account keeps its latest 1,000, which are numbered from 1, and no number is used twice.

Generators and fuel
- A running generator burns its idle rate plus its rate for each kWh, and generators share a load in
  proportion to their capacities. A surge needs capacity but no energy, and starting a generator
  costs nothing. A generator with no capacity never runs. The base load is zero until it's entered.
- An outage counts for every half hour that it touches. If the homes alone need more than is
  available, nothing can be booked then, and what's left is taken to run flat out.
- Between readings, each half hour's planned diesel is taken off the estimate as it begins, and
  isn't given back, or added to if a pause then lifts. A reading is charged all of the half hour that
  it's entered in, as the schedule then shows it, and so with any generator that a restart needs. A
  negative estimate or projection is a shortfall.
- The ship's time is rounded up to a half hour. Once it has passed, a fuel entry has to give the
  next.
- `reserve_reached` is the start of a half hour, with the bookings run as planned. It's looked for as
  far as the one that starts 366 days after the current one, and is null if there's none.
- When a new outage needs room among the 100, the one that ended first is forgotten.

The clock
- If it's set back to before the half hour of the plan's last change, the plan waits for it. A fuel
  reading takes the plan back, with the bookings and outages that had only seemed to be over. An
  outage that was entered with no start begins no later than that reading. Only a booking's latest
  stop is remembered, and that's forgotten if it's in a later half hour than the reading.
- A reading gets 409 `ship_too_far` if the clock is so far back that the ship seems over 366 days away.
- While the plan waits, the schedule, suggestions and fuel are shown from the plan's time. Bookings
  and outages are listed by the clock's, and a booking can be cancelled until that says it has
  ended. That works the pauses out from the plan's time. But if it would withdraw another booking it
  gets `clock_set_back`, because of rule 7. For the same reason it grants nothing, and a waiting
  booking that then has room gets `no_fuel` until the next change.
- A lapse is saved by the next entry, booking, move or cancellation. After that, setting the clock
  back doesn't undo it.

Requests
- A write with an unknown query parameter gets 401 if the route needs a login and the caller has none,
  and 403 if it's one of the operator's routes and the caller has another role. Otherwise it gets 400
  with the name in `field`, even from an account that couldn't use `PUT /priorities`. A GET ignores
  such a parameter.

Accounts
- `OPERATOR_NAME` is matched whatever its case, and gives no rights to an account that isn't an
  operator. `OPERATOR_PASSWORD` never changes an existing account's password.
- No operator can reset their own password, which takes `PUT /password` and the old one.

Quotas
- `OPERATOR_NAME` can add an operator even when there are 20 accounts.
- There are at most 100 outages. An account may have 100 pieces of equipment, 250 bookings that stand or
  wait, and 50,000 in all.
