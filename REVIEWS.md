# Reviews

## 2027-01-09, of 2cbad7d
One bug was found. The examples use this island. Generator 1 has 30 kW and idles at 2 litres an hour,
generator 2 has 50 kW and idles at 3, and both burn 0.25 litres a kWh. The homes draw 16 kW. With
running and surge kW, the ice plant has an ice maker (20, 30), the workshop a saw (4, 6) and a welder
(30, 50), and the clinic a pump (10, 30). The pump is essential, the ice maker ranks above the saw,
and the welder is unlisted. Times are hours from the start of the current half hour. The ship is due
at 48, the reserve is 800 litres, the reading is 1,114, and nothing is booked.

### Bug: moving a booking there and back jumps the queue for diesel
1. The workshop books the welder from 2 to 4. `litres_at_ship` is 808.
2. The ice plant asks for the ice maker from 10 to 14, with `wait`. It waits with `no_fuel`.
3. The workshop asks for the saw from 30 to 32, with `wait`. It waits behind the ice maker.
4. The workshop moves the welder's booking to 10, and then back to 2.
5. The operator enters a reading of 1,130.

**Right answer:** the saw still waits after step 4, and step 5 grants the ice maker, as it does when
step 4 is left out. README.md says that diesel goes strictly in order, and rule 10 that nothing is
granted while one ahead of it waits for fuel. The ice maker was short of diesel throughout.

**What it did:** the first move got 200 with the saw under `granted`, `litres_at_ship` fell to 806, and
the ice maker's reason became `no_capacity`. The second got 200, and the reason became `no_fuel` again.
So the welder was where it began, and the saw was booked while the ice maker waited for fuel. Step 5
granted nothing, with 822 litres at the ship, 2 short of what the ice maker needs. The ice plant got
no notice.

NOTES.md's open question lets a move take a waiting booking's *room*, and waiting for room holds nobody
back. But nothing says that a customer may use the two to take its *diesel*, against the council's order.

### For the owner to decide
README.md or NOTES.md allows each of these. Each was tried, and could hurt a user.
- **A restart can overload the generators without warning.** With generator 2 at 10 kW and a third of
  40, the pump is running when generators 1 and 3 break down, and is paused. Generator 1 is back within
  the same half hour, and the pause is lifted. The schedule shows a peak of 26 kW, but restarting the
  pump takes 46 of the 40 available. SPEC.md says that surges never exceed the capacity.
- **A booking can't be put off when the ship is late.** At 49, moving the ice maker from 52 to 76 gets
  `ship_overdue`, though its `needs_ship` says not to run it. While the projection is below the
  reserve, it gets `below_reserve`, though neither time burns anything before the ship. Its owner can
  only keep the time or cancel.
- **A move can take the diesel from a better rank that it was keeping out.** With a reading of 1,106,
  the welder stands from 47.5 to 49.5, and the ice maker waits for its room from 47.5 to 48. Moving the
  welder to 10 takes all 12.75 spare litres, and leaves the ice maker waiting with `no_fuel`.
- **An essential move can stop work for good, and has no preview.** At 3, the pump is moved to 7, where
  it crowds out a booking that's running from 1.5 to 8. That's withdrawn at once, four hours before
  the clash, and moving the pump straight back doesn't restore it.
- **An essential move can get another essential booking paused.** Moving the pump away lifted a large
  freezer's pause, and the freezer then took the room of a less important fridge. The move got 200, and
  its reply doesn't list pauses. The fridge's owner has only the notice.

### What was tried, with no other fault
All of it ran against the built server.
- 260 random histories of 300 steps, compared with a separate model of the documented rules. They had
  moves, waiting, pauses, outages, previews, restarts, and a clock that went forward and back. Statuses,
  errors, fuel, `needs_ship`, notices, the schedule and suggestions all agreed.
- Moves by a stranger and by each other role, with UTC offsets, fractions of a second, extra fields, and
  dates at and past the limits. Repeated and reused idempotency keys, 21 spellings of `?preview`, and odd
  outage ids, dates and cursors.
- Two owners moving into the same room at once, 200 times: just one got it each time. Killing the server
  during moves, 15 times: none that was confirmed was lost.
- Data saved by the builds from before moving and from before the waiting list. Both opened, their
  bookings could be moved, and old notices kept their times. A second server on the same data is refused.
- 20 accounts with 250 week-long bookings each, 100 outages and a ship a year away, with the bookings
  standing, waiting, essential and paused. No request took over 1.2 s. A 21st account gets 507 `full`,
  which README.md doesn't mention.
