// A slow, plain version of the service, which shares no code with it. It counts in kilowatts,
// millilitres and half hours from the start of a scene, which is at 09:00 UTC.

pub data Engine { kw: Int, idle: Int, per_kwh: Int }
pub data Stop { generator: Int, from: Int?, until: Int? }
pub data Load { kw: Int, surge: Int, place: Int }  // The lowest place is the most important.

pub fn Load.is_essential(self) -> Bool { @place < 0 }

// `fate` is "booked", "cancelled", "withdrawn", "waiting" or "lapsed". The last three have a
// reason.
pub data Run {
  load: Size,
  start: Int,
  end: Int,
  fate: Text = "booked",
  reason: Text = "",
  paused: List<Int> = [],
  stopped: Int? = none,  // The latest half hour that was under way while it was paused.
}

pub data Model {
  loads: List<Load>,
  engines: [Engine; 3] = [Engine { kw: 0, idle: 0, per_kwh: 0 }; 3],
  homes: List<Int> = List.filled(48, 0),  // From local midnight.
  utc_offset_minutes: Int = 0,
  stops: Map<Text, Stop> = Map(),
  runs: List<Run> = [],
  now: Int = 0,
  left: Int = 0,
  reserve: Int = 0,
  ship: Int = 0,
}

fn numbers(from: Int, until: Int) -> List<Int> {
  List.filled_by(max(until - from, 0), i => from + i)
}

fn Run.is_for(self, slot: Int) -> Bool { @fate == "booked" and @start <= slot < @end }

pub fn Run.is_on(self, slot: Int) -> Bool { @is_for(slot) and not @paused.has(slot) }

pub fn Model.status(self, run: Run) -> Text {
  match run.fate {
    "booked" => if run.end <= @now { "finished" } else { "booked" }
    "waiting" => if run.start <= @now { "lapsed" } else { "waiting" }
    else => run.fate
  }
}

fn Model.save_lapses(edit self) {
  for edit run in @runs {
    if run.fate == "waiting" and run.start <= @now { run.fate = "lapsed" }
  }
}

fn Model.withdraw(edit self, index: Int, reason: Str) {
  @runs[index].fate = if @runs[index].start <= @now { "withdrawn" } else { "waiting" }
  @runs[index].reason = reason
}

pub fn Model.base_kw(self, slot: Int) -> Int {
  local_minutes = 9 * 60 + 30 * slot + @utc_offset_minutes
  @homes[local_minutes.floor_mod(24 * 60) / 30]
}

pub fn Model.kw(self, slot: Int, with_surges: Bool) -> Int {
  @base_kw(slot) + @runs.filter(run => run.is_on(slot)).sum(run => {
    if with_surges and (not run.is_on(slot - 1) or run.stopped == slot) {
      @loads[run.load].surge
    } else {
      @loads[run.load].kw
    }
  })
}

fn Model.working(self, slot: Int) -> List<Int> {
  [1, 2, 3].filter(n => {
    @engines[n - 1].kw > 0 and not @stops.any((_, stop) => {
      stop.generator == n and (stop.from else slot) <= slot < (stop.until else slot + 1)
    })
  })
}

fn Model.capacity(self, choice: [Int]) -> Int { choice.sum(n => @engines[n - 1].kw) }

pub fn Model.available_kw(self, slot: Int) -> Int { @capacity(@working(slot)) }

// Each generator delivers its own part of the load, which is kw / capacity of it.
fn Model.burn_with(self, choice: [Int], load: Int) -> Int {
  capacity = @capacity(choice)
  if capacity == 0 { return 0 }
  hourly_times_capacity = choice.sum(n => {
    engine = @engines[n - 1]
    engine.idle * capacity + engine.per_kwh * min(load, capacity) * engine.kw
  })

  hourly_times_capacity.ceil_div(2 * capacity)
}

// A tie goes to fewer generators, and then to lower numbers.
pub fn Model.running(self, slot: Int) -> List<Int> {
  (load, peak) = (@kw(slot, false), @kw(slot, true))
  var choices: List<List<Int>> = [[]]
  for n in @working(slot) { choices = choices + choices.map(choice => choice + [n]) }
  enough = choices.filter(choice => @capacity(choice) >= peak)
  enough.min_by(choice => (@burn_with(choice, load), choice.size, choice.sum())) else @working(slot)
}

pub fn Model.burn_between(self, from: Int, until: Int) -> Int {
  numbers(from, until).sum(slot => @burn_with(@running(slot), @kw(slot, false)))
}

pub fn Model.at_ship(self) -> Int { @left - @burn_between(@now + 1, @ship) }

// The first half hour that would end below the reserve if no ship came.
pub fn Model.reserve_reached(self) -> Int? {
  var left = @left
  for slot in @now..=@now + 366 * 48 {
    if left < @reserve { return slot }
    left -= @burn_between(slot + 1, slot + 2)
  }

  none
}

pub fn Model.needs_ship(self, run: Run, reserve_reached: Int?) -> Bool {
  is_optional = not @loads[run.load].is_essential()
  @status(run) == "booked" and is_optional and run.end > (reserve_reached else run.end)
}

fn Model.is_overloaded(self) -> Bool {
  @runs.any(run => {
    numbers(max(run.start, @now), run.end)
      .any(slot => { run.is_on(slot) and @kw(slot, true) > @available_kw(slot) })
  })
}

pub fn Model.wait(edit self, slots: Int) {
  @left -= @burn_between(@now + 1, @now + slots + 1)
  @now += slots
}

pub fn Model.measure(edit self, millilitres: Int) {
  @pause()
  @left = millilitres - @burn_between(@now, @now + 1)
}

// The runs that stand, with the most important first.
pub fn Model.order(self) -> List<Int> {
  standing = numbers(0, @runs.size).filter(i => @status(@runs[i]) == "booked")
  standing.sorted_by(i => @loads[@runs[i].load].place)
}

// Takes the half hours in time order. In each, it stops every run, and starts the essential ones
// that fit, from the top of the order.
fn Model.pause(edit self) {
  order = @order()
  for i in order {
    if (@runs[i].stopped else @now) > @now { @runs[i].stopped = none }  // The clock went back.
    if @runs[i].paused.has(@now) { @runs[i].stopped = @now }
    @runs[i].paused = @runs[i].paused.filter(slot => slot < @now)
  }

  for slot in @now..(@runs.map(run => run.end).max() else 0) {
    due = order.filter(i => @runs[i].is_for(slot))
    for i in due { @runs[i].paused.push(slot) }
    for i in due.filter(i => @loads[@runs[i].load].is_essential()) {
      _ = @runs[i].paused.pop()
      if @kw(slot, true) > @available_kw(slot) { @runs[i].paused.push(slot) }
    }

    for i in due.filter(i => not @loads[@runs[i].load].is_essential()) { _ = @runs[i].paused.pop() }
  }
}

pub fn Model.revise(edit self) {
  @save_lapses()
  for i in @queue().filter(i => @loads[@runs[i].load].is_essential()) { @grant(i) }
  waited = @queue()
  @settle()
  for i in @queue().filter(i => waited.has(i)) { @try_to_grant(i) }
}

// The runs that wait, with the most important first.
pub fn Model.queue(self) -> List<Int> {
  waiting = numbers(0, @runs.size).filter(i => @status(@runs[i]) == "waiting")
  waiting.sorted_by(i => @loads[@runs[i].load].place)
}

fn Model.grant(edit self, index: Int) {
  @runs[index].fate = "booked"
  @runs[index].reason = ""
}

// Whether a run that waits would fit.
fn Model.has_room_for(self, run: Run) -> Bool {
  numbers(run.start, run.end).all(slot => {
    need = if slot == run.start { @loads[run.load].surge } else { @loads[run.load].kw }
    @kw(slot, true) + need <= @available_kw(slot)
  })
}

fn Model.waiting_for_fuel_ahead_of(self, index: Int) -> List<Run> {
  place = @loads[@runs[index].load].place
  ahead = @queue().filter(i => (@loads[@runs[i].load].place, i) < (place, index))
  ahead.map(i => @runs[i]).filter(run => run.reason == "no_fuel")
}

// Whether an optional run that stands here has taken room that one of those had `before`.
fn Model.has_taken_room(self, index: Int, before: Model) -> Bool {
  @waiting_for_fuel_ahead_of(index).any(run => before.has_room_for(run) and not @has_room_for(run))
}

// What a request for an optional run would be refused for, or "".
fn Model.refusal(self, index: Int, before: Model) -> Text {
  var with_it = copy self
  with_it.grant(index)
  if with_it.is_overloaded() { return "no_capacity" }
  if @ship <= @now { return "ship_overdue" }
  if with_it.at_ship() < @reserve { return "below_reserve" }
  takes_diesel = @runs[index].start < @ship and not @waiting_for_fuel_ahead_of(index).is_empty()
  if takes_diesel or with_it.has_taken_room(index, before) { "others_waiting" } else { "" }
}

fn Model.try_to_grant(edit self, index: Int) {
  match @refusal(index, self) {
    "" => @grant(index)
    "no_capacity" => @runs[index].reason = "no_capacity"
    else => @runs[index].reason = "no_fuel"
  }
}

// Works out the pauses. Then it takes every optional run out, and puts them back from the top of
// the order.
fn Model.settle(edit self) {
  @pause()
  order = @order().filter(i => not @loads[@runs[i].load].is_essential())
  for i in order { @runs[i].fate = "taken out" }
  var is_short = false
  for i in order {
    @runs[i].fate = "booked"
    run = @runs[i]
    burns_before_ship = numbers(@now + 1, @ship).any(slot => run.is_on(slot))
    if @is_overloaded() {
      @withdraw(i, "no_capacity")
    } else if burns_before_ship and (is_short or @at_ship() < @reserve) {
      is_short = true
      @withdraw(i, "no_fuel")
    }
  }
}

pub fn Model.cancel(edit self, index: Int) {
  @runs[index].fate = "cancelled"
  @runs[index].reason = ""
  @runs[index].paused = @runs[index].paused.filter(slot => slot < @now)
  @revise()
}

// What one change did to each run, with the most important first. Only the operator cancels.
pub fn Model.events_since(self, before: Model) -> List<(Int, Text)> {
  order = numbers(0, before.runs.size).sorted_by(i => @loads[@runs[i].load].place)
  order.filter_map(i => {
    (was, run) = (before.runs[i], @runs[i])
    event: Text = if run.fate == "cancelled" and was.fate != "cancelled" {
      "cancelled"
    } else if was.fate == "booked" and run.fate != "booked" {
      "withdrawn"
    } else if was.fate == "waiting" and run.fate == "booked" {
      "granted"
    } else if was.paused != run.paused and was.start == run.start {
      "pauses_changed"
    } else {
      return none
    }

    (i, event)
  })
}

pub data Refused { code: Text }

fn Model.is_busy(self, new: Run) -> Bool {
  @runs.any(run => {
    run.load == new.load
      and @status(run) is "booked" | "waiting"
      and numbers(new.start, new.end).any(slot => run.start <= slot < run.end)
  })
}

pub fn Model.with_run(self, new: Run, may_wait: Bool = false) -> Model {
  var next = Model { ..self, runs: @runs + [new] }
  if @is_busy(new) { fail Refused { code: "already_booked" } }
  if @loads[new.load].is_essential() {
    next.revise()
    for i, was in @runs + [new] {
      if not next.runs[i].paused.all(slot => was.paused.has(slot)) {
        fail Refused { code: "no_capacity" }
      }
    }

    return next
  }

  code = next.refusal(@runs.size, self)
  if may_wait and code is "no_capacity" | "below_reserve" | "others_waiting" {
    next.runs[@runs.size].fate = "waiting"
  } else if code != "" {
    fail Refused { code }
  }

  next.revise()
  next
}

fn Model.paused_in(self, slot: Int) -> Set<Int> {
  Set.of(@order().filter(i => @runs[i].paused.has(slot)))
}

pub fn Model.with_move(self, index: Int, start: Int) -> Model {
  was = @runs[index]
  if was.fate != "booked" or was.start <= @now { fail Refused { code: "not_movable" } }
  if start == was.start { return self }

  run = Run { load: was.load, start, end: start + was.end - was.start }
  var without = copy self, next = copy self
  without.runs[index].fate = "taken out"
  next.runs[index] = run
  if without.is_busy(run) { fail Refused { code: "already_booked" } }
  if @loads[run.load].is_essential() {
    without.pause()
    next.pause()
    for slot in @now..(next.runs.map(it => it.end).max() else 0) {
      paused = next.paused_in(slot)
      is_worse =
        not @paused_in(slot).has_all(paused) and not without.paused_in(slot).has_all(paused)
      if paused.has(index) or is_worse { fail Refused { code: "no_capacity" } }
    }
  } else {
    code = next.refusal(index, self)
    has_the_diesel = was.start < @ship and next.at_ship() >= @at_ship()
    is_in_turn = has_the_diesel and not next.has_taken_room(index, self)
    if code != "" and not (code == "others_waiting" and is_in_turn) { fail Refused { code } }
  }

  next.revise()
  next
}

// Tries every start in the next ten half hours, and returns (extra millilitres, start).
pub fn Model.suggestions(self, load: Size, length: Int) -> List<(Int, Int)> {
  var found = List<(Int, Int)>()
  for start in @now + 1..=@now + 11 - length {
    run = Run { load, start, end: start + length }
    added = Model { ..self, runs: @runs + [run] }
    _ = @with_run(run) catch _ { continue }
    if added.is_overloaded() { continue }
    found.push((added.burn_between(start, run.end) - @burn_between(start, run.end), start))
  }

  found.sorted()
}
