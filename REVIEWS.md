# Reviews

## 2027-01-09, of 2cbad7d
One bug was found. The examples use this island. Generator 1 has 30 kW and idles at 2 litres an hour,
generator 2 has 50 kW and idles at 3, and both burn 0.25 litres a kWh. The homes draw 16 kW. With
running and surge kW, the ice plant has an ice maker (20, 30), the workshop a saw (4, 6) and a welder
(30, 50), and the clinic a pump (10, 30). The pump is essential, the ice maker ranks above the saw,
and the welder is unlisted. Times are hours from the start of the current half hour. The ship is due
at 48, the reserve is 800 litres, the reading is 1,114, and nothing is booked.

### Bug: moving a booking there and back jumps the queue for diesel
1. The workshop books the welder from 2 to 4. `litres_at_ship` is 808.
2. The ice plant asks for the ice maker from 10 to 14, with `wait`. It waits with `no_fuel`.
3. The workshop asks for the saw from 30 to 32, with `wait`. It waits behind the ice maker.
4. The workshop moves the welder's booking to 10, and then back to 2.
5. The operator enters a reading of 1,130.

**Right answer:** the saw still waits after step 4, and step 5 grants the ice maker, as it does when
step 4 is left out. README.md says that diesel goes strictly in order, and rule 10 that nothing is
granted while one ahead of it waits for fuel. The ice maker was short of diesel throughout.

**What it did:** the first move got 200 with the saw under `granted`, `litres_at_ship` fell to 806, and
the ice maker's reason became `no_capacity`. The second got 200, and the reason became `no_fuel` again.
So the welder was where it began, and the saw was booked while the ice maker waited for fuel. Step 5
granted nothing, with 822 litres at the ship, 2 short of what the ice maker needs. The ice plant got
no notice.

NOTES.md's open question lets a move take a waiting booking's *room*, and waiting for room holds nobody
back. But nothing says that a customer may use the two to take its *diesel*, against the council's order.

### For the owner to decide
README.md or NOTES.md allows each of these. Each was tried, and could hurt a user.
- **A restart can overload the generators without warning.** With generator 2 at 10 kW and a third of
  40, the pump is running when generators 1 and 3 break down, and is paused. Generator 1 is back within
  the same half hour, and the pause is lifted. The schedule shows a peak of 26 kW, but restarting the
  pump takes 46 of the 40 available. SPEC.md says that surges never exceed the capacity.
- **A booking can't be put off when the ship is late.** At 49, moving the ice maker from 52 to 76 gets
  `ship_overdue`, though its `needs_ship` says not to run it. While the projection is below the
  reserve, it gets `below_reserve`, though neither time burns anything before the ship. Its owner can
  only keep the time or cancel.
- **A move can take the diesel from a better rank that it was keeping out.** With a reading of 1,106,
  the welder stands from 47.5 to 49.5, and the ice maker waits for its room from 47.5 to 48. Moving the
  welder to 10 takes all 12.75 spare litres, and leaves the ice maker waiting with `no_fuel`.
- **An essential move can stop work for good, and has no preview.** At 3, the pump is moved to 7, where
  it crowds out a booking that's running from 1.5 to 8. That's withdrawn at once, four hours before
  the clash, and moving the pump straight back doesn't restore it.
- **An essential move can get another essential booking paused.** Moving the pump away lifted a large
  freezer's pause, and the freezer then took the room of a less important fridge. The move got 200, and
  its reply doesn't list pauses. The fridge's owner has only the notice.

### What was tried, with no other fault
All of it ran against the built server.
- 260 random histories of 300 steps, compared with a separate model of the documented rules. They had
  moves, waiting, pauses, outages, previews, restarts, and a clock that went forward and back. Statuses,
  errors, fuel, `needs_ship`, notices, the schedule and suggestions all agreed.
- Moves by a stranger and by each other role, with UTC offsets, fractions of a second, extra fields, and
  dates at and past the limits. Repeated and reused idempotency keys, 21 spellings of `?preview`, and odd
  outage ids, dates and cursors.
- Two owners moving into the same room at once, 200 times: just one got it each time. Killing the server
  during moves, 15 times: none that was confirmed was lost.
- Data saved by the builds from before moving and from before the waiting list. Both opened, their
  bookings could be moved, and old notices kept their times. A second server on the same data is refused.
- 20 accounts with 250 week-long bookings each, 100 outages and a ship a year away, with the bookings
  standing, waiting, essential and paused. No request took over 1.2 s. A 21st account gets 507 `full`,
  which README.md doesn't mention.

## 2027-01-09, a second review, of 0a15121
This looked where the review above didn't, and uses its island. It found another way to that review's
bug, and one small new bug.

### Bug: the queue for diesel can be jumped without a move
So mending moves alone won't end the bug above. The reading is 1,099, which leaves 11 litres spare.
1. The ice plant asks for the ice maker from 46 to 50, with `wait`. It needs 12 litres before the ship,
   and waits with `no_fuel`.
2. The workshop asks for the saw from 30 to 32, with `wait`. It waits behind the ice maker.
3. The workshop books the welder from 48 to 49, which is after the ship, and cancels it at once.
4. The operator enters a reading of 1,100.

**Right answer:** the saw still waits after step 3, and step 4 grants the ice maker, as it does when
step 3 is left out. README.md says that diesel goes strictly in order, and the ice maker was short of
diesel throughout.

**What it did:** the welder's booking got 201 with the saw under `granted`, and the ice maker's reason
became `no_capacity`. After the cancellation it was `no_fuel` again, and the saw was still booked. Step 4
granted nothing, with 810 litres at the ship. The ice plant got no notice. Each step follows the letter
of the rules, but README.md and NOTES.md name only a move as a way to take a waiting booking's room.

### Small bug: a request that's granted in its own 202 gets no notice
1. The ice plant asks for the ice maker from 0.5 to 5.5, with `wait`. It waits with `no_fuel`.
2. The workshop asks for the saw from 30 to 32, with `wait`. It waits behind the ice maker.
3. At 0.5 the ice maker's booking lapses. The workshop then asks for the saw from 40 to 41, with `wait`.

**Right answer:** the workshop has two `granted` notices. NOTES.md says of just this case that "the 202
can show it as `booked`, under `granted` and with a notice".

**What it did:** the 202 had both of the saw's bookings under `granted`, but `GET /notices` had only the
one from 30 to 32. So a client that takes a 202 to mean "wait for a notice" never hears that it may run.
README.md says that making a booking isn't an event, so the owner may prefer to correct NOTES.md.

### For the owner to decide
Each of these looks deliberate, was tried, and could hurt a user.
- **A mistaken outage can give a standing booking's diesel to a lower rank.** With a reading of 1,112,
  the ice maker stands from 10 to 12 and from 20 to 22, and the saw waits for fuel from 30 to 32. An
  outage of generator 2 from 20 to 21 withdraws the ice maker's second booking and grants the saw.
  Deleting it straight away leaves the saw booked, and the ice maker waiting with `no_fuel`. Making and
  cancelling an essential booking (10, 45) at 20 did the same, and a customer can do that.
- **Planning a service can stop today's work for good.** The ice maker is running, from 0.5 to 72.5. An
  outage of generator 2 from 70 to 71 withdraws it at once, nearly three days before the clash.
- **A running booking can be stopped for good while there's diesel for it.** The saw is running from 0.5
  to 4.5, and the ice maker stands from 10 to 22. A reading of 1,120 at 0.5 withdraws both, and leaves
  34.5 litres spare. The saw needed 3.5 more.
- **The council's most important load can be refused for a lesser one.** With generator 2 at 40 kW, the
  essential list is a fridge (6, 8), the pump and then the welder. Once the welder is booked from 2 to 4,
  the fridge gets `no_capacity` for that time.
- **An operator who has left can't be shut out.** Starting with a new `OPERATOR_NAME` adds a second
  operator, who gets 403 `outranked` for resetting the first one's password. The first can still enter
  readings, and no route removes an account. README.md says that the operator may reset any password.

### What was tried, with no other fault
All of it ran against the built server, on the real clock.
- Each data file removed, emptied, cut short or with a bit changed, after a kill and after a clean stop.
  The server kept everything or refused to start, with one exception. If the journal is cut short after
  a kill, it starts without the lost changes, and only its log says so.
- The data folder behind a link, which works. The folder moved, replaced or removed while in use, where
  a booking gets 503. A limit on the size of files, where it gets 507, and none that was confirmed is lost.
- 36 random plans saved by three older builds, from before pauses and the waiting list, back to the first
  layout. Each read the same after the upgrade, and took 100 more changes with no 5xx.
- 13,771 moves, entries and reads from 14 callers as a half hour turned. All got 200, and the half hour
  was charged once.
- Nearly full quotas, with logins, new equipment, and 75 requests at once, of which the slowest took
  2.5 s. An account with 50,000 bookings was refused the next, and slowed nothing.
- Retrying an entry under its idempotency key. One with a reply of 81 KB got that again. One of 3.7 MB or
  more got 409 `already_done`, which README.md doesn't mention.
- README.md's example as it's written, odd numbers, names and passwords, password resets by each role,
  UTC offsets from -720 to 840, and periods out to the year 9999.
