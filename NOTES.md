# Notes

## Open questions
1. **What gives way when a breakdown leaves too little capacity for the essential loads alone?**
   Rules 1 and 3 can't both hold then, unless a person steps in. The service refuses the operator's
   entry and names the essential bookings that no longer fit. The operator cancels the ones that
   can't run, and makes the entry again. Until then the breakdown isn't recorded.
2. **Does a surge come only at the start of a booking?** It's counted in a booking's first half
   hour, with all of that half hour's starts at once. Equipment that restarts by itself, such as a
   compressor on a thermostat, would need it counted throughout.
3. **May optional loads be booked for after the ship is due?** They may, and it's assumed that the
   ship brings their diesel. If it's late, they stand until the operator enters the later date.

## Rules that must always hold
1. Booked demand, with its starting surges and the homes' base load, never exceeds the capacity of
   the generators that are available.
2. No optional booking is accepted if the fuel would fall below the reserve before the ship arrives.
3. An essential booking is never withdrawn.
4. When fuel is short, bookings are withdrawn from the bottom of the council's order, until the
   reserve is safe and no further.
5. Only the operator enters facts about generators and fuel, only the council sets priorities, and
   only its owner or the operator cancels a booking.
6. A booking that was confirmed is never lost: it stands, or it says why it doesn't.
