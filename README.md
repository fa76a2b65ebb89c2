# Heavy Loads on the Atoll

An HTTP service that books an atoll's large electrical loads into times when the generators have
room, and keeps enough diesel to last until the next ship. It works out which of the three
generators each half hour needs, suggests the times that burn the least extra diesel, and withdraws
bookings in the island council's order when fuel or capacity runs short. NOTES.md has the rules.

## Running it

    stet build
    OPERATOR_NAME=operator OPERATOR_PASSWORD='a long password' tmp/main

It listens on `HOST` and `PORT` (127.0.0.1:8080), and saves its data in the folder `DATA` (data/).
Back that up before an upgrade, since an earlier release can't open it afterwards.
This example needs curl and GNU date:

```sh
api() { curl -s -w '\n' -X "$2" "127.0.0.1:8080$3" -H "Authorization: Bearer $1" ${4:+--json "$4"}; }
field() { grep -o "\"$1\":\"[^\"]*" | head -1 | cut -d'"' -f4; }
login() { curl -s 127.0.0.1:8080/login -d "name=$1&password=a long password" | field token; }
in_days() { date -u -d "$1 days" +%FT%TZ; }

# The operator describes the station, enters the fuel, and opens accounts.
op=$(login operator)
api $op PUT /generators/1 '{"name":"Small","capacity_kw":30,"idle_litres_per_hour":2,"litres_per_kwh":0.26}'
api $op PUT /generators/2 '{"name":"Big","capacity_kw":80,"idle_litres_per_hour":5,"litres_per_kwh":0.24}'
kw=$(for i in $(seq 0 47); do [ $i -ge 36 ] && [ $i -lt 44 ] && echo 40 || echo 15; done | paste -sd,)
api $op PUT /base-load '{"utc_offset_minutes":720,"kw":['$kw']}'
api $op PATCH /fuel '{"litres":5000,"reserve_litres":800,"ship_arrives":"'$(in_days 20)'"}'
api $op POST /accounts '{"name":"ice","password":"a long password","role":"customer"}'
api $op POST /accounts '{"name":"council","password":"a long password","role":"council"}'

# The ice plant registers its ice maker, and the council ranks it.
ice=$(login ice)
maker=$(api $ice POST /equipment '{"name":"Ice maker","running_kw":18,"surge_kw":35}' | field id)
api $(login council) PUT /priorities '{"essential":[],"optional":["'$maker'"]}'

# The cheapest three hours are in the evening, when the big generator is running anyway.
best=$(api $ice GET "/equipment/$maker/suggestions?minutes=180&limit=1")
echo $best
api $ice POST /bookings '{"equipment":"'$maker'","start":"'$(echo $best | field start)'","end":"'$(echo $best | field end)'"}'

# The ship is delayed, and the booking is withdrawn.
api $op PATCH /fuel '{"ship_arrives":"'$(in_days 30)'"}'
```

## Routes

Every account may use every GET. Times are RFC 3339, with any offset, and come back in UTC.
Kilowatts and litres have up to three decimal places. A `?` marks what may be left out.

| Route | Who | Takes |
|-|-|-|
| `POST /login`, `POST /logout` | anyone | `name`, `password`. Send the `token` as a bearer token |
| `PUT /password` | any account | `old_password`, `password` |
| `POST /accounts`, `GET /accounts` | operator | `name`, `password`, `role` (`customer` or `council`) |
| `PUT /accounts/:id/password` | operator | `password` |
| `PUT /generators/:number`, `GET /station` | operator | `name`, `capacity_kw`, `idle_litres_per_hour`, `litres_per_kwh`, for number 1, 2 or 3 |
| `PUT /base-load` | operator | `utc_offset_minutes`, and in `kw` what the homes draw in the 48 half hours from local midnight |
| `PUT /outages/:id`, `DELETE /outages/:id`, `GET /outages` | operator | `generator`, `from`?, `until`?, under an id of your choosing |
| `PATCH /fuel`, `GET /fuel` | operator | `litres`?, `reserve_litres`?, `ship_arrives`?. Give all three the first time, and after a delivery give the level and the next ship together |
| `PUT /priorities`, `GET /priorities` | council | `essential` and `optional`, which are lists of equipment ids, most important first |
| `POST /equipment`, `GET /equipment` | any account | `name`, `running_kw`, and `surge_kw`, its whole draw as it starts |
| `GET /equipment/:id/suggestions` | | `minutes`, `from`?, `until`? (a week later), `limit`? (5) |
| `POST /bookings` | its owner | `equipment`, `start`, `end` |
| `DELETE /bookings/:id` | its owner or the operator | |
| `GET /bookings`, `GET /bookings/:id` | | `owner`?, `status`? (`booked`, `finished`, `cancelled` or `withdrawn`), `limit`?, `cursor`? (a reply's `next`) |
| `GET /schedule` | | `from`?, `until`? (a day later). It shows each half hour's load, generators and diesel |
| `GET /healthz` | anyone | |

A change to the generators, base load, outages, fuel or priorities is an *entry*. It replies with the
bookings that it withdrew, those that stand with a pause that isn't over (`paused`), and the new
fuel projection. Add `?preview=true` to see that without saving anything. Only entries have a
preview. Any request that can change data gets 400 for a query parameter that its route doesn't take,
with the name in `field`, and changes nothing.

An essential booking is **paused** for just the half hours in which it has no room. In each half
hour, room goes down the council's `essential` list, and a smaller load may fit where a larger one
didn't. A paused booking draws and burns nothing, and needs its surge again to restart. It stays
`booked`, and every booking lists its pauses, by `start` and `end`, under `paused`. Each entry and
cancellation works them out afresh, apart from those that are over. Optional bookings may use the
room that's left, and give way when a pause lifts, so a cancellation's reply has `withdrawn` too. A
new essential booking gets `no_capacity` if it would be paused, or would pause another.

**Don't run a booking while its `needs_ship` is true.** A late ship withdraws nothing until the
operator enters its new date, so look before you start. The fuel figures have `reserve_reached`,
which is the start of the first half hour that would end below the reserve if no ship came and the
bookings ran as planned, or null if there's none within 366 days. `needs_ship` is true of a standing
optional booking that ends after that time, and turns false once enough diesel has been entered.

A refused booking gets 409, with `no_capacity`, `below_reserve`, `already_booked`, `fuel_unknown`,
`ship_overdue` or `too_many_bookings` as its `error`. Send an `idempotency-key` header to make a
retry safe.

If the machine's clock has been set back, bookings and entries get 409 `clock_set_back` until it
catches up, or the operator enters a fuel reading. So after correcting the clock, enter a reading.
It gets 409 `ship_too_far` if the clock is so far back that the ship seems over 366 days away.

## Limits

- **A surge counts only on starting,** in a booking's first half hour and in the first after a pause.
  Equipment that restarts by itself, such as a compressor on a thermostat, isn't allowed for. And a
  breakdown at 10:25 can stop a booking that began at 10:00, if its surge no longer fits.
- **Optional loads may be booked for after the ship,** which is assumed to bring their diesel. If
  it's late they still stand, and only `needs_ship` says not to run them.
- **A withdrawal is final,** even if its cause is undone, and the owner isn't notified. A mistyped
  reading, or an essential booking that's cancelled a minute later, can cost others their bookings.
- **An essential booking may empty the tank.** It's accepted without the operator's consent, and only
  the fuel figures say so.
- **The operator may reset any password,** and so can sign in as the council.
- **The machine's clock is trusted,** so have it set by GPS or a network. A reading under a clock
  that's weeks slow can withdraw bookings for nothing, and one under a fast clock leaves the estimate
  too high until the next reading.

## What's proved, and what's tested

**Proved** of the planning code, for every station and list of bookings that it's given:
- Accepting a booking never takes demand, with surges and the base load, over the available capacity,
  and what's kept after a revision is within it.
- An optional booking is accepted exactly when it has room, its equipment is free, a ship is expected
  and the projected fuel stays at or above the reserve until then. It displaces nothing.
- From the current half hour on, a booking is paused exactly where it's essential and has no room
  beside the homes and the more important essential bookings that run. So optional bookings have no
  part in a pause. Earlier pauses stay as they were, and the essential bookings that run always fit.
- No revision fails, and no essential booking is withdrawn. One is refused only if its equipment is
  already booked, or it doesn't fit beside the essential bookings as they now run.
- A booking is withdrawn for capacity only if it has no room beside the more important ones that
  stay.
- Bookings are withdrawn for fuel from the bottom of the order, until the reserve is safe or no
  optional one is left before the ship. Stopping any sooner would have broken the reserve.
- The order is the essential list, then the optional list, then unlisted, and among equals by id.
- Each booking is either kept or reported as withdrawn.
- More load never burns less. So a cancellation that moves no pause leaves the other bookings within
  capacity, and leaves the reserve safe if it was. Time passing doesn't change the projection, until
  the ship is due.
- The time at which the reserve is reached is the first half hour within 366 days that would end
  below it if no ship came, and there's none only if no such half hour would.
- A suggested time is one that the plan would accept, without taking another booking's capacity, and
  burns the extra diesel that it says. No such time in the period is left out for a dearer one, or
  for a later one that costs the same. Quotas, the route's limits on dates and a clock that's been
  set back aren't part of this.
- Each half hour uses the generators that burn least, of those that can carry its peak.

The claims state the order, overlaps and what can be rationed in their own words, and not by the
code's helpers. They take as given that `burn_formula` in src/station.stet is how generators burn
diesel. That's only tested against worked examples and the model.

**Proved of every route,** and also checked before each change is saved:
- No booking is withdrawn while its equipment is essential.
- No booking is removed or edited, except to change its pauses or end it once. Equipment is never
  removed, and only its priority is edited.
- Only the operator changes the generators or the fuel, only the council sets priorities, only its
  owner books equipment, and only the owner or the operator cancels a booking.
- Nothing is booked, withdrawn or entered while the plan's time differs from the clock's.
- No reading or ship's date is saved with the ship more than 366 days away.

It's also proved that the plan is given every booking that stands, with its saved figures, and that
just the bookings which it withdraws are saved as withdrawn. That it's given none twice is only
tested. At the limit of 100 outages, it's proved that making room forgets only the first to end.

These proofs take the store's word for its tables, the server library's for who the caller is, and
the clock's for the time. They share two things with the routes, which are only tested: the tests of
role and ownership in src/access.stet, and the step that brings the stored fuel estimate up to date.
That valid requests are accepted by the routes is only tested too.

**Checked at run time,** on the stored data before each change is saved, and not proved of the routes:
- Demand is within capacity, and a new optional booking leaves the reserve.
- The saved pauses are those that the planning code works out, and those that are over stay as they
  were.
- The reserve is safe, or no optional booking stands before the ship.
- Each withdrawal had to be made, and follows the council's order.
- A new booking's id sorts after the earlier ones, so the order among equals is that in which they
  were made. This is also tested across kills, power losses and a clock that's set back.

The functions that check capacity, fuel and order are proved to accept just what the claims above
allow. Picking out a change's new and withdrawn bookings for them is only tested.

**Only tested:** the schedule, turning requests into half hours, watts and fuel readings, the
replies (with their lists of pauses and `needs_ship`), previews, refusing unknown query parameters,
quotas, logging in, that a reading puts the plan right after a fast clock, and that fitting beside
the essential bookings that run is the same as pausing none of them. The server is compared with a
plain model over random histories, which vary the generators, the base load and the reserve, break
generators down, preview entries, restart the server and set the clock back. It's also run through
simulated crashes, disk faults and races. With every account's 250 bookings a week long and a ship a
year away, the slowest request measured took 0.2 to 0.7 s. That was an entry which paused all of
them in every second half hour, and its reply was 54 MB.
