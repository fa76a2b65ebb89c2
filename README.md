# Heavy Loads on the Atoll

An HTTP service that books an atoll's large electrical loads into times when the generators have
room, and keeps enough diesel to last until the next ship. It works out which of the three
generators each half hour needs, suggests the times that burn the least extra diesel, and withdraws
bookings in the island council's order when fuel or capacity runs short. Those wait for their turn to
come back, and their owners get notices. NOTES.md has the rules.

## Running it

    stet build
    OPERATOR_NAME=operator OPERATOR_PASSWORD='a long password' tmp/main

It listens on `HOST` and `PORT` (127.0.0.1:8080), and saves its data in the folder `DATA` (data/).
Back that up before an upgrade, since an earlier release can't open it afterwards.
This example needs curl and GNU date:

```sh
api() { curl -s -w '\n' -X "$2" "127.0.0.1:8080$3" -H "Authorization: Bearer $1" ${4:+--json "$4"}; }
field() { grep -o "\"$1\":\"[^\"]*" | head -1 | cut -d'"' -f4; }
login() { curl -s 127.0.0.1:8080/login -d "name=$1&password=a long password" | field token; }
in_days() { date -u -d "$1 days" +%FT%TZ; }

# The operator describes the station, enters the fuel, and opens accounts.
op=$(login operator)
api $op PUT /generators/1 '{"name":"Small","capacity_kw":30,"idle_litres_per_hour":2,"litres_per_kwh":0.26}'
api $op PUT /generators/2 '{"name":"Big","capacity_kw":80,"idle_litres_per_hour":5,"litres_per_kwh":0.24}'
kw=$(for i in $(seq 0 47); do [ $i -ge 36 ] && [ $i -lt 44 ] && echo 40 || echo 15; done | paste -sd,)
api $op PUT /base-load '{"utc_offset_minutes":720,"kw":['$kw']}'
api $op PATCH /fuel '{"litres":5000,"reserve_litres":800,"ship_arrives":"'$(in_days 20)'"}'
api $op POST /accounts '{"name":"ice","password":"a long password","role":"customer"}'
api $op POST /accounts '{"name":"council","password":"a long password","role":"council"}'

# The ice plant registers its ice maker, and the council ranks it.
ice=$(login ice)
maker=$(api $ice POST /equipment '{"name":"Ice maker","running_kw":18,"surge_kw":35}' | field id)
api $(login council) PUT /priorities '{"essential":[],"optional":["'$maker'"]}'

# The cheapest three hours are in the evening, when the big generator is running anyway.
best=$(api $ice GET "/equipment/$maker/suggestions?minutes=180&limit=1")
echo $best
api $ice POST /bookings '{"equipment":"'$maker'","start":"'$(echo $best | field start)'","end":"'$(echo $best | field end)'"}'

# The ship is delayed, and the booking is withdrawn. A better reading brings it back.
api $op PATCH /fuel '{"ship_arrives":"'$(in_days 30)'"}'
api $op PATCH /fuel '{"litres":9000}'
api $ice GET /notices
```

### Replacing an operator

1. Restart the service with a name that no account has in `OPERATOR_NAME`, and a password in
   `OPERATOR_PASSWORD`. That adds an operator. The old one can still sign in.
2. Sign in as the new operator, find the old one's id in `GET /accounts`, and send a password that they
   don't know to `PUT /accounts/:id/password`. That ends their sessions.
3. Reset any other account whose password they may know, such as one that they opened.

Only the operator whom `OPERATOR_NAME` named at the last start may reset another operator's password,
so keep it set. Any other gets 403. The name gives no rights to an account that isn't an operator, and
`OPERATOR_PASSWORD` never changes an existing account's password.

## Routes

Every account may use every GET. Times are RFC 3339, with any offset, and come back in UTC.
Kilowatts and litres have up to three decimal places. A `?` marks what may be left out.

| Route | Who | Takes |
|-|-|-|
| `POST /login`, `POST /logout` | anyone | `name`, `password`. Send the `token` as a bearer token |
| `PUT /password` | any account | `old_password`, `password` |
| `POST /accounts`, `GET /accounts` | operator | `name`, `password`, `role` (`customer` or `council`) |
| `PUT /accounts/:id/password` | operator | `password` |
| `PUT /generators/:number`, `GET /station` | operator | `name`, `capacity_kw`, `idle_litres_per_hour`, `litres_per_kwh`, for number 1, 2 or 3 |
| `PUT /base-load` | operator | `utc_offset_minutes`, and in `kw` what the homes draw in the 48 half hours from local midnight |
| `PUT /outages/:id`, `DELETE /outages/:id`, `GET /outages` | operator | `generator`, `from`?, `until`?, under an id of your choosing |
| `PATCH /fuel`, `GET /fuel` | operator | `litres`?, `reserve_litres`?, `ship_arrives`?. Give all three the first time, and after a delivery give the level and the next ship together |
| `PUT /priorities`, `GET /priorities` | council | `essential` and `optional`, which are lists of equipment ids, most important first |
| `POST /equipment`, `GET /equipment` | any account | `name`, `running_kw`, and `surge_kw`, its whole draw as it starts |
| `GET /equipment/:id/suggestions` | | `minutes`, `from`?, `until`? (a week later), `limit`? (5) |
| `POST /bookings` | its owner | `equipment`, `start`, `end`, `wait`? (false) |
| `PATCH /bookings/:id` | its owner | `start` |
| `DELETE /bookings/:id` | its owner or the operator | |
| `GET /bookings`, `GET /bookings/:id` | | `owner`?, `status`? (`booked`, `finished`, `cancelled`, `withdrawn`, `waiting` or `lapsed`), `limit`?, `cursor`? (a reply's `next`) |
| `GET /notices` | | `after`?, a notice's number. It shows only the caller's own |
| `GET /schedule` | | `from`?, `until`? (a day later). It shows each half hour's load, generators and diesel |
| `GET /healthz` | anyone | |

A change to the generators, base load, outages, fuel or priorities is an *entry*. It replies with the
bookings that it withdrew or granted, those that stand with a pause that isn't over (`paused`), and
the new fuel projection. Add `?preview=true` to see that without saving anything. Only entries have a
preview. Any request that can change data gets 400 for a query parameter that its route doesn't take,
with the name in `field`, and changes nothing.

An essential booking is **paused** for just the half hours in which it has no room. In each half
hour, room goes down the council's `essential` list, and a smaller load may fit where a larger one
didn't. A paused booking draws and burns nothing, and needs its surge again to restart. It stays
`booked`, and every booking lists its pauses, by `start` and `end`, under `paused`. Each entry, move and
cancellation works them out afresh, apart from those that are over. Optional bookings may use the
room that's left, and give way when a pause lifts, so a cancellation's reply has `withdrawn` too. A
new essential booking gets `no_capacity` if it would be paused, or would pause another.

A load that has been paused in the half hour under way has stopped. It runs again in that half hour
only if there's room for its surge, and otherwise stays paused until a half hour that has that room.
The surge then counts for the rest of the half hour, so the schedule shows it and optional bookings
give way to it. A preview stops nothing.

**Don't run a booking while its `needs_ship` is true.** A late ship withdraws nothing until the
operator enters its new date, so look before you start. The fuel figures have `reserve_reached`,
which is the start of the first half hour that would end below the reserve if no ship came and the
bookings ran as planned, or null if there's none within 366 days. `needs_ship` is true of a standing
optional booking that ends after that time, and turns false once enough diesel has been entered.

A refused booking gets 409, with `no_capacity`, `below_reserve`, `already_booked`, `fuel_unknown`,
`ship_overdue`, `others_waiting` or `too_many_bookings` as its `error`. Send an `idempotency-key`
header to make a retry safe.

If the machine's clock has been set back, bookings, moves and entries get 409 `clock_set_back` until
it catches up, or the operator enters a fuel reading. So after correcting the clock, enter a reading.
It gets 409 `ship_too_far` if the clock is so far back that the ship seems over 366 days away.

## Moving a booking

To run a booking at another time, send its new `start` to `PATCH /bookings/:id`. Don't cancel and book
again, since its room and diesel would go to the waiting list first. It keeps its id, its length and
its place among its equals, and **a move that's refused leaves every booking as it was.**

- Only its owner may move it. Anyone else gets 403, even the operator.
- It has to be `booked` and not yet started, or it gets 409 `not_movable`.
- The new time has to be one that a new booking could have, or it gets 400. Quotas don't apply.
  Giving its present start gets 200, and changes nothing.
- Its old time doesn't count against it. The two may overlap, and it can use the room and diesel that
  it gives up. Otherwise it's judged as a new booking is, and gets the same errors.
- An optional booking displaces nothing. While one ahead of it waits with `no_fuel`, it gets
  `others_waiting` if it would burn more before the ship, would move from after the ship to before, or
  would leave that one without room.
- An essential booking displaces optional ones, and gets `no_capacity` if it would be paused or would
  pause another. One that's already paused for it may stay so.

The reply is 200, with `booking`, `withdrawn`, `granted` and `fuel`, as for a new booking. Pauses,
withdrawals, grants and their notices follow as after a cancellation. The moved booking gets no
notice, even if it loses pauses, and its earlier notices keep the times that they gave.

## The waiting list

A booking that's withdrawn before it starts is listed under `withdrawn`, with the status `waiting`.
One that's under way is `withdrawn` for good, as are those from before there was a waiting list.
With `"wait":true`, an optional request that would get `no_capacity`, `below_reserve` or
`others_waiting` gets 202, and waits too. Essential requests never wait.

**Don't run a booking while it's `waiting`.** It hasn't been given room or diesel. But it holds its
equipment, counts among the account's 250, and can be cancelled. If it's still waiting when its first
half hour begins, it's `lapsed` for good.

After every entry, booking, move and cancellation, once pauses and withdrawals are settled, the waiting
bookings are tried one by one in the council's order, and among equals the oldest first.
- Each is **granted** if a new request for it would be accepted, quotas and itself aside. It's then
  `booked` under the same id, and displaces nothing. The reply lists those under `granted`, in the
  council's order, and its fuel figures include them.
- Any other gets the `reason` `no_capacity` if it has no room, and otherwise `no_fuel`.
- A change never grants what it has just withdrawn, and time alone grants nothing.
- If the council makes a waiting booking's equipment essential, it's granted first, and is then like
  any other essential booking. So it may be paused, pause another or burn the reserve.

**Diesel goes strictly in order.** While a booking waits with `no_fuel`, no optional booking behind
it that starts before the ship is granted, accepted or suggested. A new request comes last among its
equals, and gets `others_waiting` if nothing else refuses it. Waiting with `no_capacity` holds nobody
back.

**A booking that waits with `no_fuel` keeps its room** from the optional bookings behind it, before and
after the ship. A request or move that would leave it without room gets `others_waiting` if nothing else
refuses it, and that time isn't suggested. A request with `wait`, or a booking that's already waiting,
waits with `no_fuel` instead. They may share its time if it still fits. Each waiting booking only has to
fit by itself, beside those that stand. Essential bookings and those ahead of it may still take its room.

## Notices

`GET /notices` gives the caller's own `notices`, oldest first and 200 at most. Pass the last `number`
that you've seen as `after` to get the next. Each account keeps its latest 1,000, which are numbered
from 1, and no number is used twice. Nothing is sent, so owners have to ask.

A notice has `number`, `at`, `booking` (its id), `equipment_name`, `start`, `end` and `event`. That's
the first that applies of `cancelled` (by someone other than the owner), `withdrawn` (with `reason`),
`granted` and `pauses_changed`. A change gives one for each booking to which any applies, in the
council's order. Making or moving a booking, cancelling one's own, lapsing and a changed `reason`
aren't events, but a request that's granted in its own 202 gets a `granted` notice like any other. A
201 gives none for its booking. Previews and repeats under an idempotency key give no notices.

## Limits

- **A surge counts only on starting,** in a booking's first half hour and as it restarts after a pause.
  Equipment that restarts by itself, such as a compressor on a thermostat, isn't allowed for. And a
  breakdown at 10:25 can stop a booking that began at 10:00, if its surge no longer fits.
- **Optional loads may be booked for after the ship,** which is assumed to bring their diesel. If
  it's late they still stand, and only `needs_ship` says not to run them.
- **A large waiting request holds back lower ranks** until it's granted, is cancelled or lapses, even
  if there's diesel enough for them. It holds back later requests of its own rank too. After a lapse,
  those behind it wait for the next entry, booking, move or cancellation. The operator can cancel it,
  or send `{}` to `PATCH /fuel` to have the list tried.
- **Withdrawing a booking that's under way is final,** even if the cause was a mistyped reading. It's
  withdrawn at once, even if its clash is days off. Its owner can book the free part again.
- **Deleting a mistaken outage doesn't take back diesel that it gave to others.** So a booking that it
  withdrew may be left waiting with `no_fuel`, while a lower rank stands. Preview an outage first.
- **A pause that's lifted within a half hour adds no diesel to it.** Planning is in whole half hours, so
  the estimate is a little high until the next reading.
- **An essential booking may empty the tank.** It's accepted without the operator's consent, and only
  the fuel figures say so.
- **An operator may reset any customer's or council's password,** and so can sign in as the council.
- **The machine's clock is trusted,** so have it set by GPS or a network. A reading under a clock
  that's weeks slow can withdraw bookings for nothing, and one under a fast clock leaves the estimate
  too high until the next reading. A change under a fast clock can lapse waiting bookings early.

## What's proved, and what's tested

**Proved of the planning code,** which makes the decisions, for any generators and bookings:

Booking and moving
- Accepting a booking never takes demand, with surges and the base load, over the available capacity.
- An optional booking is accepted exactly when it has room, its equipment is free, a ship is expected,
  the projected fuel stays at or above the reserve until then, and it isn't held back by one that waits
  for fuel. It displaces nothing.
- A new essential booking is refused only if its equipment is already booked, or it doesn't fit beside
  the essential bookings as they now run.
- An optional booking may move exactly when its new time has room beside the others, its equipment is
  free, a ship is expected, the reserve is kept, and `others_waiting` doesn't apply (see "Moving a
  booking"). So its move never takes demand over capacity or the projection below the reserve.
- While one ahead of it waits for fuel, a moved optional booking burns no more before the ship than it
  did. That covers only its own diesel, and not what's granted to others after the move.
- No booking is made or moved onto a time for which its equipment is already booked.

The waiting list
- When a waiting optional booking is tried, it's granted exactly when it has room and fuel beside those
  that stand and those granted ahead of it, it isn't held back, and the clock hasn't been set back.
  Otherwise its reason is `no_capacity` if it has no room, and `no_fuel` if it has. What was just
  withdrawn isn't granted.
- Granting optional bookings never takes demand over capacity or the projection below the reserve.
- No optional booking that starts before the ship is granted while one ahead of it is left waiting with
  `no_fuel`.
- No optional booking is accepted, moved or granted so as to leave one that waits with `no_fuel` ahead of
  it without the room that it had. An essential booking or a better rank can, and those behind it may then
  get the diesel.

Pauses and withdrawals
- From the current half hour on, a booking is paused exactly where it's essential and has no room
  beside the homes and the more important essential bookings that run. So optional bookings have no
  part in a pause. Earlier pauses stay as they were, and the essential bookings that run always fit.
- When the pauses are worked out, a load that was paused in the current half hour, or had restarted in
  it, needs room for its surge in that half hour. Any other needs just what it did.
- Working out the withdrawals never fails, and never withdraws an essential booking. Each booking is
  either kept or reported as withdrawn, and those that are kept fit within the capacity.
- A booking is withdrawn for capacity only if it has no room beside the more important ones that
  stay.
- Bookings are withdrawn for fuel from the bottom of the order, until the reserve is safe or no
  optional one is left before the ship. Stopping any sooner would have broken the reserve.
- The order is the essential list, then the optional list, then unlisted equipment. Among equals, the
  booking with the lower id comes first.

Diesel and suggestions
- Each half hour uses the generators that burn least, of those that can carry its peak.
- More load never burns less. So a cancellation that changes no pause leaves the other bookings within
  capacity, and leaves the reserve safe if it was.
- Time passing doesn't change the projection, until the ship is due.
- The time at which the reserve is reached is the first half hour within 366 days that would end
  below it if no ship came, and there's none only if no such half hour would.
- A suggested time is one that the plan would accept, without taking another booking's capacity, and
  burns the extra diesel that it says. No such time in the period is left out for a dearer one, or
  for a later one that costs the same. A booking for it may still be refused for a quota, its dates or
  a clock that's been set back.

All of these have three gaps:
- They hold for what the planning code is given. It's proved that loading finds every booking that
  stands or waits, with its saved figures. It's only tested that none is loaded twice, and that each
  route passes on the right ones, as when a move leaves out its old time.
- They count surges only as "Limits" says.
- They take as given that `burn_formula` in src/station.stet is how generators burn diesel. That's
  only tested, against worked examples and a plain model of the rules.

**Proved of every route,** and also checked before each change is saved:
- No booking is withdrawn while its equipment is essential.
- No booking is removed, and only its time, pauses and status are edited. One that's cancelled, lapsed
  or withdrawn for good is never edited again. A lapse counts only once a later change has saved it.
  Until then, setting the clock back can undo it.
- Equipment is never removed, and only its priority is edited.
- Only its owner moves a booking, and its length never changes. It has to be booked and not yet
  started, and its new start has to be in the future.
- Only the operator changes the generators or the fuel, only the council sets priorities, only its
  owner books equipment, and only the owner or the operator cancels a booking.
- Nothing is booked, moved, granted, withdrawn or entered unless the plan is at the clock's half hour.
  After the clock is set back, a fuel reading is still taken, since it takes the plan back too.
- No reading or ship's date is saved with the ship more than 366 days away.

These proofs trust the store to keep its tables, the server library to say who the caller is, and the
clock to tell the time. They also rely on two things that are only tested: the checks of role and
ownership in src/access.stet, and the step that brings the stored fuel estimate up to date. That the
routes accept valid requests is only tested too.

**Proved of saving:** saving withdrawals takes away just the bookings that were chosen, and saving grants
edits only bookings that wait. That each grant and reason is saved as it was decided is only tested. At
the limit of 100 outages, making room forgets only the first to end, and only if it has ended.

**Checked at run time,** on the stored data before each change is saved, and not proved of the routes:
- Demand is within capacity, and a new or granted optional booking leaves the reserve. If it starts
  before the ship, none ahead of it waits for fuel.
- A change's new, moved and granted optional bookings don't take the room of one that waits for fuel
  ahead of them all.
- A moved booking stands, with no pauses. If it's optional, it leaves the reserve, and takes no more
  diesel while one ahead of it was waiting for fuel.
- No essential booking waits. A booking waits or is granted only before it starts, and lapses or is
  withdrawn for good only after.
- The saved pauses are those that the planning code works out, and those that are over stay as they
  were. A load that has stopped in the current half hour needs its surge for the rest of it.
- The reserve is safe, or no optional booking stands before the ship.
- Each withdrawal had to be made even without the change's optional grants, and follows the council's
  order.
- A new booking's id sorts after the earlier ones, so the order among equals is that in which they
  were made. This is also tested across kills, power losses and a clock that's set back.

The functions that check capacity, fuel and order are proved to accept just what the claims above
allow. Picking out a change's new, moved, granted and withdrawn bookings for them is only tested.

**Only tested:**
- Turning requests into half hours, watts, outages and fuel readings, and the council's lists into ranks.
- The schedule and the replies, with their lists of pauses and `needs_ship`.
- Previews, refusing unknown query parameters, quotas, logging in, and which refusals can wait.
- Who may reset whose password.
- Which notices a change gives, who reads them, and that they keep their times.
- Which essential moves get `no_capacity`, and that a refused move changes nothing.
- That a new essential booking which fits beside those that run pauses none of them.
- That a reading puts the plan right after a fast clock.

The server is compared with a plain model over random histories, which vary the generators, the base
load and the reserve, break generators down, keep long queues, move bookings, preview entries, restart
the server and set the clock back. It's also run through simulated crashes, disk faults and races, in
which a change and its notices have to be saved together.

With every account's 250 bookings a week long and a ship a year away, granting them all took 0.5 s, and
a move 0.1 s. The slowest requests measured took about a second. They were entries that paused every
booking in every second half hour, and a reply to one can be over 100 MB.
