# Heavy Loads on the Atoll

This is an HTTP service for an atoll that has three small generators and gets its diesel by an
irregular ship. The ice plant, the workshop and the school use it to book their heavy equipment. It
accepts a booking only if the generators have room, and suggests the times that burn the least extra
diesel. When the diesel won't last until the ship, it withdraws the least important bookings, and
brings them back if things improve.

## How it works

There are three kinds of account. The **operator** runs the power station, the **council** decides
which equipment matters most, and **customers** register equipment and book it.

- **The plan** is what the service expects in each half hour to come: the homes' load, the bookings,
  the generators that they need and the diesel that those burn. Bookings are for whole half hours.
- A **surge** is all that a machine draws as it starts. A booking has **room** if the generators can
  carry it and its surge, beside the homes and the other bookings.
- A booking **stands** if it has been accepted, and hasn't finished or been cancelled or withdrawn.
  Its status is then `booked`.
- The **reserve** is the diesel that should still be in the tank when the ship arrives.
- Equipment on the council's `essential` list is **essential**. Its bookings displace optional ones,
  may burn the reserve, and are never withdrawn. Where one has no room, it's **paused** instead.
- All other equipment is **optional**. Its bookings get only the room and diesel that are spare, and
  displace nothing, whatever their rank. They're **withdrawn** when room or diesel runs short.
- **The council's order** is its `essential` list, then its `optional` list, and then unlisted
  equipment. Among equals, the older booking comes first.
- An **entry** is a change to the generators, the homes' load, the outages, the fuel or the council's
  order. The service works the plan out again after each.

## Running it

    stet build
    OPERATOR_NAME=operator OPERATOR_PASSWORD='a long password' tmp/main

The service listens on `HOST` and `PORT` (127.0.0.1:8080), and saves its data in the folder `DATA`
(data/). Back that up before an upgrade, since an earlier release may not open it afterwards.

With a new, empty service running, paste this into another terminal. It needs curl and GNU date.

```sh
api() { curl -s -w '\n' -X "$2" "127.0.0.1:8080$3" -H "Authorization: Bearer $1" ${4:+--json "$4"}; }
field() { grep -o "\"$1\":\"[^\"]*" | cut -d'"' -f4; }
login() { curl -s 127.0.0.1:8080/login -d "name=$1&password=a long password" | field token; }
in_days() { date -u -d "$1 days" +%FT%TZ; }

# The operator describes the station, enters the fuel, and opens accounts.
op=$(login operator)
kw=$(for i in $(seq 0 47); do [ $i -ge 36 ] && [ $i -lt 44 ] && echo 40 || echo 15; done | paste -sd,)
{
  api $op PUT /generators/1 '{"name":"Small","capacity_kw":30,"idle_litres_per_hour":2,"litres_per_kwh":0.26}'
  api $op PUT /generators/2 '{"name":"Big","capacity_kw":80,"idle_litres_per_hour":5,"litres_per_kwh":0.24}'
  api $op PUT /base-load '{"utc_offset_minutes":720,"kw":['$kw']}'
  api $op PATCH /fuel '{"litres":5000,"reserve_litres":800,"ship_arrives":"'$(in_days 20)'"}'
  api $op POST /accounts '{"name":"ice","password":"a long password","role":"customer"}'
  api $op POST /accounts '{"name":"council","password":"a long password","role":"council"}'
} > /dev/null

# The ice plant registers its ice maker, and the council ranks it.
ice=$(login ice)
maker=$(api $ice POST /equipment '{"name":"Ice maker","running_kw":18,"surge_kw":35}' | field id)
api $(login council) PUT /priorities '{"essential":[],"optional":["'$maker'"]}' > /dev/null

# The ice plant asks for the cheapest three hours, and books them.
best=$(api $ice GET "/equipment/$maker/suggestions?minutes=180&limit=1")
echo "$best"
start=$(echo "$best" | field start) end=$(echo "$best" | field end)
api $ice POST /bookings '{"equipment":"'$maker'","start":"'$start'","end":"'$end'"}' | field status

# The ship is delayed by ten days, and then a new reading finds more diesel.
api $op PATCH /fuel '{"ship_arrives":"'$(in_days 30)'"}' | field status
api $op PATCH /fuel '{"litres":9000}' | field status
api $ice GET /notices | field event
```

It prints this, though your date and hour may differ:

```
{"suggestions":[{"start":"2027-01-10T06:00:00Z","end":"2027-01-10T09:00:00Z","extra_litres":12.960}]}
booked
waiting
booked
withdrawn
granted
```

The cheapest time is in the atoll's evening, when the big generator is running anyway. The booking is
accepted, has to wait when the ship is delayed, and comes back with the better reading. The last two
lines are the notices that tell the ice plant so.

### Replacing an operator

1. Restart the service with a name that no account has in `OPERATOR_NAME`, and a password in
   `OPERATOR_PASSWORD`. That adds an operator. The old one can still sign in.
2. Sign in as the new operator, find the old one's id in `GET /accounts`, and send a password that they
   don't know to `PUT /accounts/:id/password`. That ends their sessions.
3. Reset any other account whose password they may know, such as one that they opened.

Only the operator whom `OPERATOR_NAME` named at the last start may reset another operator's password,
so keep it set. Any other gets 403.

## Routes

Every account may use every GET, so "Who" is about the other methods. Times are RFC 3339, with any
offset, and come back in UTC. Kilowatts and litres have up to three decimal places. A `?` marks what
may be left out.

| Route | Who | Takes |
|-|-|-|
| `POST /login` | anyone | `name`, `password`. Send the reply's `token` as a bearer token |
| `POST /logout` | any account | nothing, and ends just that token's session |
| `PUT /password` | any account | `old_password`, `password` |
| `POST /accounts`, `GET /accounts` | operator | `name`, `password`, `role` (`customer` or `council`) |
| `PUT /accounts/:id/password` | operator | `password` |
| `PUT /generators/:number`, `GET /station` | operator | `name`, `capacity_kw`, `idle_litres_per_hour`, `litres_per_kwh`, for number 1, 2 or 3 |
| `PUT /base-load` | operator | `utc_offset_minutes`, and in `kw` what the homes draw in the 48 half hours from local midnight |
| `PUT /outages/:id`, `DELETE /outages/:id`, `GET /outages` | operator | `generator`, `from`?, `until`?, under an id of your choosing |
| `PATCH /fuel`, `GET /fuel` | operator | `litres`?, `reserve_litres`?, `ship_arrives`?. Give all three the first time, and after a delivery give the level and the next ship together |
| `PUT /priorities`, `GET /priorities` | council | `essential` and `optional`, which are lists of equipment ids, most important first |
| `POST /equipment`, `GET /equipment` | any account | `name`, `running_kw`, and `surge_kw`, its whole draw as it starts |
| `GET /equipment/:id/suggestions` | | `minutes`, `from`?, `until`? (a week later), `limit`? (5). The cheapest come first, and then the earliest |
| `POST /bookings` | its owner | `equipment`, `start`, `end`, `wait`? (false) |
| `PATCH /bookings/:id` | its owner | `start` |
| `DELETE /bookings/:id` | its owner or the operator | |
| `GET /bookings`, `GET /bookings/:id` | | `owner`?, `status`? (`booked`, `finished`, `cancelled`, `withdrawn`, `waiting` or `lapsed`), `limit`?, `cursor`? (a reply's `next`) |
| `GET /notices` | | `after`?, a notice's number. It shows only the caller's own |
| `GET /schedule` | | `from`?, `until`? (a day later). It shows each half hour's load, generators and diesel |
| `GET /healthz` | anyone | |

An entry's reply lists the bookings that it has `withdrawn` or `granted`, those that stand with a pause
that isn't over (`paused`), and the new `fuel` figures. Add `?preview=true` to see that without saving
anything. Only entries have a preview. A request that can change data is refused if it has a query
parameter that its route doesn't take, so a misspelt preview saves nothing.

### Refusals

- A refused booking gets 409, with `no_capacity`, `below_reserve`, `already_booked`, `fuel_unknown`,
  `ship_overdue`, `others_waiting` or `too_many_bookings` as its `error`.
- Send an `idempotency-key` header to make a retry safe. The retry gets the first reply again. If that
  reply was very large, it gets 409 `already_done` instead, which means that the change was saved.
- There can be 20 accounts, counting the operator's. Opening a 21st gets 507 `full`.
- If the machine's clock has been set back, bookings, moves and entries get 409 `clock_set_back` until
  it catches up, or the operator enters a fuel reading. So after correcting the clock, enter a reading.

## What can happen to a booking

NOTES.md has the finer rules for each of these.

**It can be moved.** Its owner sends a new `start` to `PATCH /bookings/:id`, before it has started.
Don't cancel and book again, since its room and diesel would go to the waiting list first. It keeps its
id, its length and its place among its equals. It can use the room and diesel that it gives up, and is
otherwise judged as a new booking is. A move that's refused leaves every booking as it was.

**An essential booking can be paused,** for just the half hours in which it has no room. It stays
`booked`, and lists those times under `paused`. It needs its surge again to restart. Optional bookings
may use the room that's left, and give way when the pause lifts.

**An optional booking can wait.** One that's withdrawn before it starts is `waiting`, and one that's
under way is `withdrawn` for good. With `"wait":true`, an optional request that would get `no_capacity`,
`below_reserve` or `others_waiting` gets 202, and waits too. A waiting booking's `reason` is
`no_capacity` if it has no room, and otherwise `no_fuel`. If it's still waiting when its time comes,
it's `lapsed` for good.

**A waiting booking can be granted,** and then it's `booked` under the same id. After every entry,
booking, move and cancellation, the waiting bookings are tried in the council's order. Time alone
grants nothing. A booking that waits with `no_fuel` **holds back** the optional ones behind it: they
get no more diesel before the ship than they already have, and can't take its room at any time. That's
what `others_waiting` means.

**Its owner gets a notice** when it's `withdrawn`, `granted` or `cancelled` by someone else, and when
its pauses change (`pauses_changed`). Nothing is sent, so owners have to ask `GET /notices`. That gives
up to 200, oldest first. Pass the last `number` that you've seen as `after` to get the next.

## Warnings

- **Don't run a booking while it's `waiting`.** It hasn't been given room or diesel.
- **Don't run a booking while its `needs_ship` is true.** Optional loads may be booked for after the
  ship, which is assumed to bring their diesel. A late ship withdraws nothing until the operator enters
  its new date, so look before you start. The flag is true of a standing optional booking that ends
  after `reserve_reached`, which is when the fuel would fall below the reserve if no ship came.
- **A surge counts only on starting,** in a booking's first half hour and as it restarts after a pause.
  Equipment that restarts by itself, such as a compressor on a thermostat, isn't allowed for. And a
  breakdown at 10:25 can stop a booking that began at 10:00, if its surge no longer fits.
- **A large waiting request holds back lower ranks** until it's granted, is cancelled or lapses, even
  if there's diesel enough for them. It holds back later requests of its own rank too. After a lapse,
  those behind it wait for the next entry, booking, move or cancellation. The operator can cancel it,
  or send `{}` to `PATCH /fuel` to have the list tried.
- **Withdrawing a booking that's under way is final,** even if the cause was a mistyped reading. It's
  withdrawn at once, even if its clash is days off. Its owner can book the free part again.
- **Deleting a mistaken outage doesn't take back diesel that it gave to others.** So a booking that it
  withdrew may be left waiting with `no_fuel`, while a lower rank stands. Preview an outage first.
- **A pause that's lifted within a half hour adds no diesel to it.** Planning is in whole half hours, so
  the estimate is a little high until the next reading.
- **An essential booking may empty the tank.** It's accepted without the operator's consent, and only
  the fuel figures say so.
- **An operator may reset any customer's or council's password,** and so can sign in as the council.
- **The machine's clock is trusted,** so have it set by GPS or a network. A reading under a clock
  that's weeks slow can withdraw bookings for nothing, and one under a fast clock leaves the estimate
  too high until the next reading. A change under a fast clock can lapse waiting bookings early.

## What's proved, and what's tested

A proof covers every input, and the compiler checks it. A test covers only the cases that it tries.

### Proved of the planning code

This is the code that makes the decisions. These hold for any generators and bookings.

- **Capacity.** Accepting a booking, or moving or granting an optional one, never takes demand over the
  available capacity, counting surges and the homes. No equipment is booked or moved onto a time for
  which it's already booked.
- **Optional bookings.** One is accepted, moved or granted exactly when it has room, a ship is expected,
  the fuel stays at or above the reserve until then, and it isn't held back. A request or a move also
  needs its equipment to be free, and a request displaces nothing. A grant also needs a clock that hasn't
  been set back, and isn't made by the change that withdrew the booking. One that's tried and isn't
  granted gets `no_capacity` if it has no room, and `no_fuel` if it has.
- **Essential bookings.** A new one is refused only if its equipment is already booked, or it doesn't
  fit beside the essential bookings as they now run.
- **The queue for fuel.** While a booking waits with `no_fuel`, no optional one behind it is accepted or
  granted for a start before the ship. None is moved so as to burn more before the ship, though that
  doesn't cover what's granted to others after the move. None takes the waiting booking's room. An
  essential booking or a better rank can take it, and those behind may then get the diesel.
- **Pauses.** From the current half hour on, a booking is paused exactly where it's essential and has no
  room beside the homes and the more important essential bookings that run. Earlier pauses stay as they
  were. A load that has stopped in the current half hour needs its surge for the rest of it.
- **Withdrawals.** Working them out never fails, and never withdraws an essential booking. Each booking
  is either kept or reported, and those that are kept fit. One goes for capacity only if it has no room
  beside the more important ones that stay. They go for fuel from the bottom of the council's order,
  until the reserve is safe or no optional one is left before the ship, and no further.
- **Diesel.** Each half hour uses the generators that burn least, of those that can carry its peak. More
  load never burns less, so a cancellation that changes no pause can't break the capacity or the
  reserve. Time passing doesn't change the fuel expected at the ship, until that's due.
  `reserve_reached` is the first half hour within 366 days that would end below the reserve if no ship
  came.
- **Suggestions.** Each is a time that the plan would accept without taking another booking's room, and
  burns the extra diesel that it says. None is left out for a dearer one, or for a later one that costs
  the same. Booking it may still be refused for a quota, its dates or a clock that's been set back.

These proofs have three gaps:
- They hold for what the planning code is given. It's proved that loading finds every booking that
  stands or waits, with its saved figures. It's only tested that none is loaded twice, and that each
  route passes on the right ones, as when a move leaves out its old time.
- They count surges only as "Warnings" says.
- They take as given that `burn_formula` in src/station.stet is how generators burn diesel. That's
  only tested, against worked examples and a plain model of the rules.

### Proved of every route

These are also checked before each change is saved.

- No booking is withdrawn while its equipment is essential.
- No booking is removed, and only its time, pauses and status are edited. One that's cancelled, lapsed
  or withdrawn for good is never edited again. A lapse counts only once a later change has saved it.
  Until then, setting the clock back can undo it.
- Equipment is never removed, and only its priority is edited.
- Only its owner moves a booking, and its length never changes. It has to be booked and not yet
  started, and its new start has to be in the future.
- Only the operator changes the generators or the fuel, only the council sets priorities, only its
  owner books equipment, and only the owner or the operator cancels a booking.
- Nothing is booked, moved, granted, withdrawn or entered unless the plan is at the clock's half hour.
  After the clock is set back, a fuel reading is still taken, since it takes the plan back too.
- No reading or ship's date is saved with the ship more than 366 days away.

These proofs trust the store to keep its tables, the server library to say who the caller is, and the
clock to tell the time. They also rely on two things that are only tested: the checks of role and
ownership in src/access.stet, and the step that brings the stored fuel estimate up to date.

It's also proved that saving withdrawals takes away just the bookings that were chosen, and that saving
grants edits only bookings that wait. At the limit of 100 outages, making room forgets only the first
to end, and only if it has ended.

### Checked before each change is saved

These aren't proved of the routes, but a change that broke one would get 500 and save nothing.

- Demand is within capacity, and the saved pauses are those that the planning code works out. Those
  that are over stay as they were, and a load that has stopped needs its surge.
- A new, moved or granted optional booking leaves the reserve, and takes no diesel out of turn. It takes
  no room from one that waits for fuel ahead of all that the change accepts.
- The reserve is safe, or no optional booking stands before the ship.
- Each withdrawal follows the council's order, and had to be made even without the change's optional
  grants.
- A moved booking stands, with no pauses. No essential booking waits. A booking waits or is granted only
  before it starts, and lapses or is withdrawn for good only after.
- A new booking's id sorts after the earlier ones, which is how the older of two equals is known.

The functions that check capacity, fuel and order are proved to accept just what the proofs above
allow. Picking out a change's new, moved, granted and withdrawn bookings for them is only tested.

### Only tested

- The routes accept valid requests, and turn them into the right half hours, watts, outages, readings
  and ranks.
- Each grant and reason is saved as it was decided.
- The schedule and the replies are right, with their lists of pauses and `needs_ship`.
- Previews, quotas, logging in, resetting passwords and refusing unknown query parameters work as
  described, and the right refusals can wait.
- A change gives the right notices, only their owner reads them, and they keep their times.
- The right essential moves get `no_capacity`, and a refused move changes nothing.
- A new essential booking that fits beside those that run pauses none of them.
- A reading puts the plan right after a fast clock.

The tests compare the server with a plain model over random histories, which have breakdowns, long
queues, moves, previews, server restarts and a clock that's set back. They also put it through simulated
crashes, disk faults and races. `stet prove` checks the proofs, and `stet test --scripts` runs the tests.

## Speed

With every account's 250 bookings a week long and a ship a year away, granting them all took 0.5 s, and
a move 0.1 s. The slowest requests measured took about a second. They were entries that paused every
booking in every second half hour, and a reply to one can be over 100 MB.
