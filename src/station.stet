// The power station: which generators a half hour needs, and how much diesel they burn.
import ./half_hours { Slot, slots_per_day }
import ./units { Name, Watts }

pub type GeneratorNumber = Int where 1 <= it <= 3
pub type MlPerHour = Int where 0 <= it <= 1_000_000
pub type MlPerKwh = Int where 0 <= it <= 5_000

// While it runs, a generator burns `idle`, and `per_kwh` on top for what it delivers.
pub data Generator { name: Name, capacity: Watts, idle: MlPerHour, per_kwh: MlPerKwh }

// With no `until`, the generator is out until the outage is removed.
pub data Outage {
  id: Text,
  generator: GeneratorNumber,
  from: Slot,
  until: Slot?,
  began_at_entry: Bool = false,  // Then `from` is the clock's time, and not the operator's word.
}

pub data Station {
  generators: [Generator?; 3] = [none, none, none],
  outages: List<Outage> = [],
  // What the homes draw without booking, in each half hour from midnight UTC.
  base_load: [Watts; slots_per_day] = [0; slots_per_day],
}

pub fn Station.base_at(self, slot: Slot) -> Watts {
  // Half hour 0 began at midnight UTC, and so does every 48th.
  claim every index, watts in @base_load {
    if (slot - index) % 48 == 0 { result == watts }
  }

  @base_load[slot.floor_mod(slots_per_day)]
}

fn Outage.covers(self, slot: Slot) -> Bool {
  @from <= slot and (@until is none or (@until is some(end) and slot < end))
}

pub fn Outage.has_ended(self, now: Slot) -> Bool { @until is some(end) and end <= now }

// Totals for some generators that run together. They share a load in proportion to their
// capacities, so each one's fuel per kWh is weighted by its capacity.
data Pool { capacity: Size = 0, idle: Size = 0, weighted_per_kwh: Size = 0 }

// One generator by itself, or an empty pool if it isn't available.
fn Station.offer(self, number: GeneratorNumber, slot: Slot) -> Pool {
  claim result.capacity == @capacity_of(number, slot)
  claim result.idle == @part(number, true, slot, it => it.idle)
  claim result.weighted_per_kwh == @part(number, true, slot, it => it.capacity * it.per_kwh)

  generator = @generators[number - 1] else return Pool {}
  if @outages.any(outage => outage.generator == number and outage.covers(slot)) { return Pool {} }
  Generator { capacity, idle, per_kwh, .. } = generator
  if capacity == 0 { return Pool {} }  // It has been retired, and never idles.
  Pool { capacity, idle, weighted_per_kwh: capacity * per_kwh }
}

pub spec fn Station.capacity_of(self, number: GeneratorNumber, slot: Slot) -> Int {
  is_out = any outage in @outages {
    outage.generator == number and outage.from <= slot < (outage.until else slot + 1)
  }

  if not is_out and @generators[number - 1] is some(generator) { generator.capacity } else { 0 }
}

pub spec fn Station.available(self, slot: Slot) -> Int {
  @capacity_of(1, slot) + @capacity_of(2, slot) + @capacity_of(3, slot)
}

pub fn Station.capacity_at(self, slot: Slot) -> Int {
  claim result == @available(slot)

  @offer(1, slot).capacity + @offer(2, slot).capacity + @offer(3, slot).capacity
}

// Smaller lineups come first, so that a tie goes to the one with fewer generators.
pub table Lineup   | first: Bool | second: Bool | third: Bool {
  off              | false       | false        | false
  only_first       | true        | false        | false
  only_second      | false       | true         | false
  only_third       | false       | false        | true
  first_and_second | true        | true         | false
  first_and_third  | true        | false        | true
  second_and_third | false       | true         | true
  all_three        | true        | true         | true
}

fn Pool.plus(self, other: Pool, is_running: Bool) -> Pool {
  if not is_running { return self }
  Pool {
    capacity: @capacity + other.capacity,
    idle: @idle + other.idle,
    weighted_per_kwh: @weighted_per_kwh + other.weighted_per_kwh,
  }
}

fn Lineup.pool(self, offers: [Pool; 3]) -> Pool {
  Pool {}.plus(offers[0], @first).plus(offers[1], @second).plus(offers[2], @third)
}

// The millilitres that it burns in half an hour, rounded up. It can't deliver more than its
// capacity, even if the base load asks for more.
fn Pool.burn(self, load: Int) -> Int {
  claim result == burn_formula(@capacity, @idle, @weighted_per_kwh, load)

  if @capacity == 0 { return 0 }
  delivered = min(load, @capacity)
  (@idle * @capacity * 1_000 + delivered * @weighted_per_kwh).ceil_div(@capacity * 2_000)
}

// The total of one figure, over the generators of a lineup that have any capacity in this half
// hour.
spec fn Station.total(self, lineup: Lineup, slot: Slot, figure: fn(Generator) -> Int) -> Int {
  @part(1, lineup.first, slot, figure)
    + @part(2, lineup.second, slot, figure)
    + @part(3, lineup.third, slot, figure)
}

spec fn Station.part(
  self,
  number: GeneratorNumber,
  is_chosen: Bool,
  slot: Slot,
  figure: fn(Generator) -> Int,
) -> Int {
  generator = @generators[number - 1] else return 0
  if is_chosen and @capacity_of(number, slot) > 0 { figure(generator) } else { 0 }
}

spec fn Station.can_carry(self, lineup: Lineup, slot: Slot, peak: Int) -> Bool {
  @base_at(slot) + peak <= @total(lineup, slot, it => it.capacity)
}

// What a lineup burns, worked out from the generators themselves and not from a `Pool`.
spec fn Station.burn_of(self, lineup: Lineup, slot: Slot, running: Int) -> Int {
  burn_formula(
    @total(lineup, slot, it => it.capacity),
    @total(lineup, slot, it => it.idle),
    @total(lineup, slot, it => it.capacity * it.per_kwh),
    @base_at(slot) + running,
  )
}

spec fn burn_formula(capacity: Int, idle: Int, weighted_per_kwh: Int, load: Int) -> Int {
  opaque
  if capacity <= 0 { return 0 }
  (idle * capacity * 1_000 + min(load, capacity) * weighted_per_kwh).ceil_div(capacity * 2_000)
}

// What booked equipment draws in one half hour. `peak` has the surges of whatever starts in it.
pub data Draw { running: Size = 0, peak: Size = 0 }

pub fn Draw.plus(self, other: Draw) -> Draw {
  Draw { running: @running + other.running, peak: @peak + other.peak }
}

pub data Dispatch { lineup: Lineup, diesel: Int }

// Chooses the lineup that burns least, of those that can carry the base load and the booked peak.
// If none can, everything that's available runs.
pub fn Station.dispatch(self, slot: Slot, booked: Draw) -> Dispatch {
  claim never panics
  claim result.diesel >= 0
  claim result.diesel == @burn_of(result.lineup, slot, booked.running)
  claim if @base_at(slot) + booked.peak <= @available(slot) {
    @can_carry(result.lineup, slot, booked.peak)
  } else {
    result.lineup is :all_three
  }

  claim every lineup in Lineup.all {
    if lineup is :all_three or @can_carry(lineup, slot, booked.peak) {
      result.diesel <= @burn_of(lineup, slot, booked.running)
    }
  }

  @supply(slot).dispatch(booked)
}

// The station in one half hour. It's worth keeping if that's dispatched many times, since going
// through the outages is slow.
pub type Supply { base: Watts, offers: [Pool; 3] }

pub fn Station.supply(self, slot: Slot) -> Supply {
  Supply { base: @base_at(slot), offers: [@offer(1, slot), @offer(2, slot), @offer(3, slot)] }
}

pub fn Supply.dispatch(self, booked: Draw) -> Dispatch {
  (load, peak) = (@base + booked.running, @base + booked.peak)
  var best = Dispatch { lineup: :all_three, diesel: Lineup.all_three.pool(@offers).burn(load) }
  for lineup in reverse Lineup.all {
    pool = lineup.pool(@offers)
    if pool.capacity < peak { continue }
    diesel = pool.burn(load)
    if diesel <= best.diesel { best = Dispatch { lineup, diesel } }
  }

  best
}

// Whatever could carry the greater draw could carry the lesser, and would burn no more for it.
pub proof fn more_load_never_burns_less(station: Station, slot: Slot, less: Draw, more: Draw) {
  require less.running <= more.running, less.peak <= more.peak
  claim station.dispatch(slot, less).diesel <= station.dispatch(slot, more).diesel

  lineup = station.dispatch(slot, more).lineup
  burn_rises_with_load(
    station.total(lineup, slot, it => it.capacity),
    station.total(lineup, slot, it => it.idle),
    station.total(lineup, slot, it => it.capacity * it.per_kwh),
    station.base_at(slot) + less.running,
    station.base_at(slot) + more.running,
  )
}

proof fn burn_rises_with_load(capacity: Int, idle: Int, weighted: Int, less: Int, more: Int) {
  require weighted >= 0, less <= more
  claim burn_formula(capacity, idle, weighted, less) <= burn_formula(capacity, idle, weighted, more)
}

// The generators of a lineup that are available to run.
pub fn Station.running(self, lineup: Lineup, slot: Slot) -> List<GeneratorNumber> {
  is_chosen = [lineup.first, lineup.second, lineup.third]
  numbers: List<GeneratorNumber> = [1, 2, 3]
  numbers.filter(number => is_chosen[number - 1] and @offer(number, slot).capacity > 0)
}
