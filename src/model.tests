// A slow, plain version of the service, which shares no code with it. It has the sample station,
// and counts in kilowatts, millilitres and half hours from the start of a scene.

pub data Load { kw: Int, surge: Int, place: Int }  // Place 0 is essential.
pub data Run { load: Size, start: Int, end: Int, status: Text = "booked" }

pub data Model {
  loads: List<Load>,
  runs: List<Run> = [],
  outages: [(Int, Int); 3] = [(0, 0); 3],
  now: Int = 0,
  left: Int = 0,
  ship: Int = 20,
}

const reserve = 100_000

// The homes draw more in every third half hour.
pub fn base_kw(slot: Int) -> Int {
  if slot % 3 == 0 { 25 } else { 10 }
}

fn Run.is_on(self, slot: Int) -> Bool { @status == "booked" and @start <= slot < @end }

fn Model.kw(self, slot: Int, with_surges: Bool) -> Int {
  base_kw(slot) + @runs.filter(run => run.is_on(slot)).sum(run => {
    if with_surges and run.start == slot { @loads[run.load].surge } else { @loads[run.load].kw }
  })
}

// Generator n has 20 * n kW, and idles at n + 1 litres an hour.
fn Model.working(self, slot: Int) -> List<Int> {
  [1, 2, 3].filter(n => not (@outages[n - 1].0 <= slot < @outages[n - 1].1))
}

fn Model.burn(self, slot: Int) -> Int {
  var choices: List<List<Int>> = [[]]
  for n in @working(slot) { choices = choices + choices.map(choice => choice + [n]) }
  enough = choices.filter(choice => 20 * choice.sum() >= @kw(slot, true))
  running = enough.min_by(choice => choice.sum(n => n + 1)) else @working(slot)
  500 * running.sum(n => n + 1) + 125 * min(@kw(slot, false), 20 * running.sum())
}

fn Model.burn_between(self, from: Int, until: Int) -> Int {
  List.filled_by(max(until - from, 0), i => @burn(from + i)).sum()
}

pub fn Model.at_ship(self) -> Int { @left - @burn_between(@now + 1, @ship) }

fn Model.is_overloaded(self) -> Bool {
  List.filled_by(30, i => @now + i).any(slot => {
    @runs.any(run => run.is_on(slot)) and @kw(slot, true) > 20 * @working(slot).sum()
  })
}

pub fn Model.wait(edit self, slots: Int) {
  @left -= @burn_between(@now + 1, @now + slots + 1)
  @now += slots
  for edit run in @runs {
    if run.status == "booked" and run.end <= @now { run.status = "finished" }
  }
}

pub fn Model.measure(edit self, millilitres: Int) { @left = millilitres - @burn(@now) }

// Returns false if an essential run doesn't fit, and the model is then to be thrown away.
pub fn Model.revise(edit self) -> Bool {
  standing = List.filled_by(@runs.size, i => i).filter(i => @runs[i].status == "booked")
  order = standing.sorted_by(i => @loads[@runs[i].load].place)
  for i in order { @runs[i].status = "waiting" }
  var is_short = false
  for i in order {
    @runs[i].status = "booked"
    run = @runs[i]
    is_essential = @loads[run.load].place == 0
    burns_before_ship =
      List.filled_by(30, k => @now + 1 + k).any(slot => run.is_on(slot) and slot < @ship)
    if @is_overloaded() {
      if is_essential { return false }
      @runs[i].status = "withdrawn"
    } else if not is_essential and burns_before_ship and (is_short or @at_ship() < reserve) {
      is_short = true
      @runs[i].status = "withdrawn"
    }
  }

  true
}

// Returns the model with this run, or none if it's refused.
pub fn Model.with_run(self, new: Run) -> Model? {
  is_busy = @runs.any(run => {
    run.load == new.load and run.status == "booked" and run.start < new.end and new.start < run.end
  })

  var next = Model { ..self, runs: @runs + [new] }
  if is_busy { return none }
  if @loads[new.load].place == 0 {
    return if next.revise() { next } else { none }
  }

  if next.is_overloaded() or @ship <= @now or next.at_ship() < reserve { none } else { next }
}

// Tries every start in the next ten half hours, and returns (extra millilitres, start).
pub fn Model.suggestions(self, load: Size, length: Int) -> List<(Int, Int)> {
  var found = List<(Int, Int)>()
  for start in @now + 1..=@now + 11 - length {
    run = Run { load, start, end: start + length }
    added = Model { ..self, runs: @runs + [run] }
    if @with_run(run) is none or added.is_overloaded() { continue }
    found.push((added.burn_between(start, run.end) - @burn_between(start, run.end), start))
  }

  found.sorted()
}
