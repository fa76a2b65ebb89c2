// Bookings as the planning code sees them, and what they draw in each half hour.
import ./half_hours { Slot, Span }
import ./station { Draw, Station }
import ./units { Watts }

const last_rank = 10_000

pub type Rank = Int where 1 <= it <= last_rank

// Where the council has put a piece of equipment. Rank 1 is the most important of each list.
pub type Priority = essential(Rank) | ranked(Rank) | unranked

pub data Booking {
  id: Text,
  equipment: Text,
  span: Span,
  running: Watts,
  surge: Watts,
  priority: Priority,
  // Whether it's paused in each of its half hours, from the first up to the last in which it is.
  paused: List<Bool> = [],
  // The last half hour in which it was found paused while that was under way. It had stopped, even
  // if that pause has been lifted.
  found_paused_in: Slot? = none,
} where 0 < running <= surge

pub fn Booking.is_essential(self) -> Bool { @priority is :essential(_) }

// The council's order as README.md gives it. Claims use this, and never the code's `place`, so that
// a slip there can't go unnoticed.
pub spec fn Booking.outranks(self, other: Booking) -> Bool {
  match (@priority, other.priority) {
    // Essential equipment shares a rank only if it was saved before that list had an order.
    (:essential(mine), :essential(theirs)) if mine != theirs => mine < theirs
    (:essential(_), :essential(_)) if @equipment != other.equipment => @equipment < other.equipment
    (mine, theirs) if mine == theirs => @id < other.id  // Ids sort by when they were made.
    (:essential(_), _) | (_, :unranked) => true
    (:ranked(mine), :ranked(theirs)) => mine < theirs
    else => false
  }
}

// Its place in the council's two lists, taken as one. A lower one is more important.
pub fn Priority.level(self) -> Int {
  match self {
    :essential(rank) => rank
    :ranked(rank) => last_rank + rank
    :unranked => 2 * last_rank + 1
  }
}

pub fn Booking.place(self) -> (Int, Str, Str) {
  (@priority.level(), if @is_essential() { @equipment[..] } else { "" }, @id[..])
}

pub fn Booking.goes_before(self, other: Booking) -> Bool {
  claim result == @outranks(other)

  @place() < other.place()
}

pub spec fn is_in_order(bookings: [Booking]) -> Bool {
  every later in 0..bookings.size {
    every earlier in 0..later { not bookings[later].outranks(bookings[earlier]) }
  }
}

// The most important comes first.
pub fn in_order(bookings: [Booking]) -> List<Booking> {
  claim is_in_order(result) and is_permutation(result, bookings)

  bookings.sorted_by(booking => booking.place())
}

pub spec fn Booking.runs_in(self, slot: Int) -> Bool {
  index = slot - @span.start
  @span.start <= slot < @span.end and not (index < @paused.size and @paused[index])
}

pub spec fn Booking.running_at(self, slot: Int) -> Int {
  if @runs_in(slot) { @running } else { 0 }
}

// The capacity that it takes to run in this half hour. It has to start if it didn't run in the
// last, or has stopped in this one.
pub spec fn Booking.need_at(self, slot: Int) -> Int {
  if @runs_in(slot - 1) and @found_paused_in != slot { @running } else { @surge }
}

pub spec fn Booking.peak_at(self, slot: Int) -> Int {
  if @runs_in(slot) { @need_at(slot) } else { 0 }
}

pub fn Booking.is_paused(self, slot: Int) -> Bool { @paused.get(slot - @span.start) else false }

// In time order, with neighbouring half hours joined.
pub fn Booking.pauses(self) -> List<Span> {
  var spans = List<Span>()
  for index, is_paused in @paused {
    if not is_paused { continue }
    slot = @span.start + index
    if edit spans.last() is some(last) and last.end == slot {
      last.end = slot + 1
    } else {
      spans.push(Span { start: slot, end: slot + 1 })
    }
  }

  spans
}

pub fn Booking.pause(edit self, slot: Slot) {
  require @span.has(slot)
  claim self == Booking { ..old self, paused: @paused }
  claim every other: Int {
    @runs_in(other) == ((old self).runs_in(other) and other != slot)
  }

  @paused.grow_to(slot - @span.start + 1, false)
  @paused[slot - @span.start] = true
}

// Whether the two differ only in `found_paused_in`, and in their pauses from `now` on.
pub spec fn Booking.is_same_before(self, other: Booking, now: Slot) -> Bool {
  self == Booking { ..other, paused: @paused, found_paused_in: @found_paused_in }
    and every slot in @span.start..now { @runs_in(slot) == other.runs_in(slot) }
}

// Its `paused`, with only the half hours before `now`.
pub fn Booking.past_pauses(self, now: Slot) -> List<Bool> {
  over = @paused.first_items(max(now - @span.start, 0))
  last = over.find_last_where(is_paused => is_paused) else -1
  copy over[..last + 1]
}

// The booking as it's handed in to have its pauses worked out afresh. It has none from `now` on,
// but remembers if it was paused in `now`, since it then has to start again.
pub fn Booking.reset_for_planning(self, now: Slot) -> Booking {
  claim result.is_same_before(self, now)
  claim every slot in max(@span.start, now)..@span.end { result.runs_in(slot) }

  // If the plan has been taken back, a later half hour had only seemed to be under way.
  earlier = if @found_paused_in is some(slot) and slot <= now { some(slot) } else { none }
  found_paused_in = if @is_paused(now) { some(now) } else { earlier }
  Booking { ..self, paused: @past_pauses(now), found_paused_in }
}

// What it draws in one of its own half hours.
pub fn Booking.draw(self, slot: Slot) -> Draw {
  claim if @span.has(slot) {
    result.running == @running_at(slot) and result.peak == @peak_at(slot)
  }

  // This only makes it faster. Most half hours come after a booking's start and all of its pauses.
  if slot > @span.start + @paused.size and @found_paused_in != slot {
    return Draw { running: @running, peak: @running }
  }

  if @is_paused(slot) { return Draw {} }
  is_starting = slot == @span.start or @is_paused(slot - 1) or @found_paused_in == slot
  Draw { running: @running, peak: if is_starting { @surge } else { @running } }
}

// What some bookings draw together, in each half hour from `first` on.
pub type Demand { pub readonly first: Slot, draws: List<Draw> = [] }

// Nothing is booked from this half hour on.
pub fn Demand.end(self) -> Slot { @first + @draws.size }

pub fn Demand.at(self, slot: Slot) -> Draw { @draws.get(slot - @first) else Draw {} }

pub spec fn Demand.is_total_of(self, bookings: [Booking]) -> Bool {
  every slot: Slot {
    if slot >= @first {
      @at(slot).running == bookings.sum(booking => booking.running_at(slot))
        and @at(slot).peak == bookings.sum(booking => booking.peak_at(slot))
    }
  }
}

pub fn Demand.add(edit self, booking: Booking) {
  claim @first == old @first
  claim every slot: Slot {
    if slot >= @first {
      @at(slot).running == (old self).at(slot).running + booking.running_at(slot)
        and @at(slot).peak == (old self).at(slot).peak + booking.peak_at(slot)
    }
  }

  if booking.span.end <= @first { return }
  @draws.grow_to(booking.span.end - @first, Draw {})
  for next in max(booking.span.start, @first)..booking.span.end {
    @draws[next - @first] = @draws[next - @first].plus(booking.draw(next))
  }
}

pub fn Demand.new(first: Slot, bookings: [Booking]) -> Demand {
  claim result.first == first and result.is_total_of(bookings)

  var demand = Demand { first }
  for booking in bookings { demand.add(booking) }

  demand
}
