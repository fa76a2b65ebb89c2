// Takes random steps on the real server and on model.tests, and compares them after each.
import json
import random { Rng }
import server/scenarios { move_clock, Reply, TestClient }
import ./scenes {
  after, column, Machine, open_account, register, restart_server, set_base_load, set_generator,
  with_server,
}
import ./model { Engine, Load, Model, Run, Stop }

type Thousandths = Decimal(3)

type World {
  operator: TestClient,
  council: TestClient,
  machines: List<Machine>,
  ids: List<Text> = [],  // Of the model's runs.
  model: Model,
  notices: List<(Int, Text, Int)> = [],  // The run, the event and the run's start at the time.
  rng: Rng,
  may_preview: Bool = false,
}

fn time_of(slot: Int) -> Text { after(30m * slot) }

fn litres(millilitres: Int) -> Thousandths { Thousandths.units(millilitres) }

fn World.new(seed: u64) -> World {
  operator = scenes.log_in("operator")
  owner = open_account(operator, "owner")
  loads = [(4, 4), (8, 30), (15, 55), (30, 45), (50, 70)].map(((kw, surge)) => Load {
    kw,
    surge,
    place: 9,
  })

  var world = World {
    operator,
    council: open_account(operator, "council", "council"),
    machines: loads.map(load => register(owner, load.kw, load.surge)),
    model: Model { loads },
    rng: random.new(seed),
  }

  for number in 1..=3 { world.set_generator(number) }
  world.set_base_load()
  world.enter_fuel(is_whole: true)
  world.may_preview = true
  world
}

// Takes the model through a change that was saved.
fn World.save(edit self, take next: Model) {
  @notices.append(next.events_since(@model).map(((i, event)) => (i, event, next.runs[i].start)))
  @model = next
}

fn World.one_in(edit self, n: Int) -> Bool { @rng.below(n) == 0 }

// Expects the reply to list the runs that stand now and don't in `next`, each with its reason, and
// those that wait now and stand in `next`.
fn World.compare_withdrawals_and_grants(self, reply: Reply, next: Model) {
  var expected = List<(Text, Text)>()
  for i, run in @model.runs {
    if run.fate == "booked" and next.runs[i].reason != "" {
      expected.push((@ids[i], next.runs[i].reason))
    }
  }

  listed = List.filled_by(reply.int_at("withdrawn.size"), i => {
    (reply.text_at("withdrawn.{i}.id"), reply.text_at("withdrawn.{i}.reason"))
  })

  expect listed.sorted() == expected.sorted()

  granted = next.order().filter(i => @model.runs[i].fate == "waiting")
  expect column(reply, "granted", "id") == granted.map(i => @ids[i])
  reached = if granted.is_empty() { none } else { next.reserve_reached() }
  for at, i in granted {
    expect reply.json_at("granted.{at}.needs_ship") == "{next.needs_ship(next.runs[i], reached)}"
  }
}

fn compare_projection(reply: Reply, next: Model) {
  if next.ship != 0 {
    expect reply.json_at("fuel.litres_at_ship") == "{litres(next.at_ship())}"
    expect reply.json_at("fuel.reserve_reached") == time_as_json(next.reserve_reached())
  }
}

fn time_as_json(slot: Int?) -> Text { slot.map(it => json.quote(time_of(it))) else "null" }

fn pauses_as_json(run: Run) -> Text {
  starts = run.paused.filter(slot => not run.paused.has(slot - 1))
  lasts = run.paused.filter(slot => not run.paused.has(slot + 1))
  spans = List.filled_by(starts.size, i => {
    json.object().put("start", time_of(starts[i])).put("end", time_of(lasts[i] + 1)).finish()
  })

  "[{spans.join(",")}]"
}

// Expects the reply to list the runs that stand in `next` with a pause that isn't over.
fn World.compare_paused(self, reply: Reply, next: Model) {
  var expected = List<(Text, Text)>()
  for i, run in next.runs {
    if run.fate == "booked" and run.paused.any(slot => slot >= next.now) {
      expected.push((@ids[i], pauses_as_json(run)))
    }
  }

  listed = List.filled_by(reply.int_at("paused.size"), i => {
    (reply.text_at("paused.{i}.id"), reply.json_at("paused.{i}.paused"))
  })

  expect listed.sorted() == expected.sorted()
}

fn World.book(edit self, may_wait: Bool = false) {
  start = @model.now + 1 + @rng.below(8)
  @request(Run { load: @rng.below(5), start, end: start + 1 + @rng.below(4) }, may_wait)
}

fn World.request(edit self, run: Run, may_wait: Bool) {
  (machine, from, until) = (@machines[run.load], time_of(run.start), time_of(run.end))
  reply = if may_wait {
    machine.book_or_wait(from, until)
  } else {
    machine.try_book_between(from, until)
  }

  next = @model.with_run(run, may_wait) catch refused {
    expect reply.status() == 409 and reply.text_at("error") == refused.code
    return
  }

  fate = (@model.with_run(run).runs[@ids.size].fate catch _ { "waiting" })
  expect reply.status() == if fate == "booked" { 201 } else { 202 }
  made = next.runs[@ids.size]
  expect reply.text_at("booking.status") == made.fate
  expect reply.json_at("booking.needs_ship") == "{next.needs_ship(made, next.reserve_reached())}"
  @ids.push(reply.text_at("booking.id"))
  @model.runs.push(Run { ..run, fate })
  @compare_withdrawals_and_grants(reply, next)
  compare_projection(reply, next)
  @save(next)
}

// It's usually one that could move, and often to a time that overlaps its old one.
fn World.move(edit self) {
  coming = @model.order().filter(i => @model.runs[i].start > @model.now)
  if coming.is_empty() { return }
  index = if @one_in(8) { @rng.below(@ids.size) } else { coming[@rng.below(coming.size)] }
  near = max(@model.runs[index].start - 2 + @rng.below(5), @model.now + 1)
  start = if @one_in(2) { near } else { @model.now + 1 + @rng.below(12) }
  reply = scenes.try_move(@machines[0].owner, @ids[index], time_of(start))
  next = @model.with_move(index, start) catch refused {
    expect reply.status() == 409 and reply.text_at("error") == refused.code
    return
  }

  expect reply.status() == 200 and reply.text_at("booking.start") == time_of(start)
  expect reply.json_at("booking.needs_ship")
    == "{next.needs_ship(next.runs[index], next.reserve_reached())}"
  @compare_withdrawals_and_grants(reply, next)
  compare_projection(reply, next)
  @save(next)
}

fn World.cancel_any(edit self) {
  if not @ids.is_empty() { @cancel(@rng.below(@ids.size)) }
}

fn World.cancel_an_open_one(edit self) {
  open = @model.order() + @model.queue()
  if not open.is_empty() { @cancel(open[@rng.below(open.size)]) }
}

// Cancels the most important run whose half hours include another's pause.
fn World.cancel_beside_a_pause(edit self) {
  runs = copy @model.runs
  beside = @model.order().first_where(i => {
    runs.any(
      other => other.load != runs[i].load
        and other.paused.any(slot => slot >= @model.now and runs[i].is_on(slot))
    )
  })

  if beside is some(index) { @cancel(index) }
}

fn World.cancel_a_paused_one(edit self) {
  paused = @model.order().first_where(i => @model.runs[i].paused.has(@model.now))
  if paused is some(index) { @cancel(index) }
}

fn World.cancel(edit self, index: Int) {
  is_open = @model.status(@model.runs[index]) is "booked" | "waiting"
  reply = @operator.delete("/bookings/{@ids[index]}")
  expect reply.status() == if is_open { 200 } else { 409 }
  if not is_open { return }

  var next = copy @model
  next.cancel(index)
  @compare_withdrawals_and_grants(reply, next)
  @save(next)
}

// Makes an entry on the server, or sometimes only previews it. `next` is the model with that entry.
fn World.enter(edit self, method: Str, path: Str, body: Str, take next: Model) {
  client = if path == "/priorities" { @council } else { @operator }
  is_preview = @may_preview and @one_in(4)
  reply = client.call(method, "{path}?preview={is_preview}", body)
  next.revise()
  expect reply.status() == 200
  @compare_withdrawals_and_grants(reply, next)
  @compare_paused(reply, next)
  compare_projection(reply, next)
  if not is_preview { @save(next) }
}

// The levels are near what's needed, and are often just enough or a millilitre short.
fn World.enter_fuel(edit self, is_whole: Bool = false) {
  var next = copy @model, body = json.object()
  if is_whole or @model.ship <= @model.now or @one_in(2) {
    next.ship = next.now + 1 + @rng.below(14)
    body = body.put("ship_arrives", time_of(next.ship))
  }

  if is_whole or @one_in(3) {
    next.reserve = 80_000 + @rng.below(40_000)
    body = body.put("reserve_litres", litres(next.reserve))
  }

  if is_whole or not @one_in(3) {
    spare = if @one_in(4) { -@rng.below(2) } else { @rng.below(120_000) - 30_000 }
    level = next.reserve + next.burn_between(next.now, next.ship) + spare
    next.measure(level)
    body = body.put("litres", litres(level))
  }

  @enter("PATCH", "/fuel", body.finish(), next)
}

// Some have the same figures, so that lineups tie, and some have no capacity.
fn World.set_generator(edit self, number: Int) {
  engine = if @one_in(4) {
    Engine { kw: 40, idle: 3_000, per_kwh: 250 }
  } else {
    kw = if @one_in(10) { 0 } else { 10 + @rng.below(60) }
    Engine { kw, idle: @rng.below(6_000), per_kwh: 150 + @rng.below(250) }
  }

  body = json.object()
    .put("name", "generator")
    .put("capacity_kw", engine.kw)
    .put("idle_litres_per_hour", litres(engine.idle))
    .put("litres_per_kwh", litres(engine.per_kwh))
  var next = copy @model
  next.engines[number - 1] = engine
  @enter("PUT", "/generators/{number}", body.finish(), next)
}

fn World.set_base_load(edit self) {
  homes = List.filled_by(48, _ => @rng.below(30))
  utc_offset_minutes = 30 * (@rng.below(53) - 24)
  body = json.object().put("utc_offset_minutes", utc_offset_minutes).put("kw", homes)
  @enter("PUT", "/base-load", body.finish(), Model { ..@model, homes, utc_offset_minutes })
}

fn World.enter_outage(edit self) {
  id = "stop{@rng.below(3)}"
  from = if @one_in(3) { none } else { some(@model.now + @rng.below(6)) }
  until = if @one_in(5) { none } else { some((from else @model.now) + 1 + @rng.below(4)) }
  stop = Stop { generator: 1 + @rng.below(3), from, until }
  var next = copy @model
  var body = json.object().put("generator", stop.generator)
  if from is some(start) { body = body.put("from", time_of(start)) }
  if until is some(end) { body = body.put("until", time_of(end)) }
  next.stops[id] = stop
  @enter("PUT", "/outages/{id}", body.finish(), next)
}

fn World.remove_outage(edit self) {
  id = "stop{@rng.below(3)}"
  var next = copy @model
  if next.stops.swap_remove(id) is some(stop) and (stop.until else next.now + 1) > next.now {
    @enter("DELETE", "/outages/{id}", "", next)
  } else {
    expect @operator.delete("/outages/{id}").status() == 404
  }
}

// The first `count` loads are essential, the next two are ranked, and the rest aren't listed.
fn World.reorder(edit self, count: Int) {
  var order: List<Int> = [0, 1, 2, 3, 4], next = copy @model
  @rng.shuffle(edit order)
  ids = order.map(load => @machines[load].id)
  for at, load in order {
    next.loads[load].place = if at < count + 2 { at - count } else { 9 }
  }

  body = json.object().put("essential", ids[..count]).put("optional", ids[count..count + 2])
  @enter("PUT", "/priorities", body.finish(), next)
  @compare_priorities()
}

fn World.wait(edit self) {
  slots = 1 + @rng.below(4)
  move_clock(30m * slots)
  @model.wait(slots)
}

// The clock is set back, and a reading takes the plan back with it. If that reading isn't saved,
// the clock is set forward again.
fn World.set_clock_back(edit self) {
  (slots, was) = (1 + @rng.below(3), copy @model)
  if was.now < slots { return }
  move_clock(-30m * slots)
  @model.now -= slots
  @enter_fuel(is_whole: true)
  if @model == Model { ..was, now: was.now - slots } {
    move_clock(30m * slots)
    @model = was
  }
}

fn World.compare_suggestions(edit self) {
  (load, length, limit) = (@rng.below(5), 1 + @rng.below(3), 1 + @rng.below(20))
  query = "minutes={30 * length}&until={time_of(@model.now + 11)}&limit={limit}"
  reply = @operator.get("/equipment/{@machines[load].id}/suggestions?{query}")
  if @model.ship <= @model.now and not @model.loads[load].is_essential() {
    expect reply.text_at("error") == "ship_overdue"
    return
  }

  expected = @model.suggestions(load, length)
  expect reply.int_at("suggestions.size") == min(expected.size, limit)
  for i, (extra, start) in expected.first_items(limit) {
    expect reply.text_at("suggestions.{i}.start") == time_of(start)
    expect reply.json_at("suggestions.{i}.extra_litres") == "{litres(extra)}"
  }
}

fn World.compare_schedule(edit self) {
  from = @model.now + @rng.below(3)
  reply = @operator.get("/schedule?from={time_of(from)}&until={time_of(from + 12)}")
  expect reply.int_at("half_hours.size") == 12
  for slot in from..from + 12 {
    var row = json.object()
      .put("start", time_of(slot))
      .put("base_kw", kilowatts(@model.base_kw(slot)))
      .put("booked_kw", kilowatts(@model.kw(slot, false) - @model.base_kw(slot)))
      .put("peak_kw", kilowatts(@model.kw(slot, true)))
      .put("available_kw", kilowatts(@model.available_kw(slot)))
      .put("generators", @model.running(slot))
      .put("litres", litres(@model.burn_between(slot, slot + 1)))
    if slot < @model.ship {
      row = row.put(
        "litres_left",
        litres(@model.left - @model.burn_between(@model.now + 1, slot + 1)),
      )
    }

    expect reply.json_at("half_hours.{slot - from}") == row.finish()
  }
}

fn World.compare_priorities(self) {
  order = [0, 1, 2, 3, 4].sorted_by(load => @model.loads[load].place)
  ids = order.filter(load => @model.loads[load].place < 9).map(load => @machines[load].id)
  count = @model.loads.count(load => load.is_essential())
  expect @operator.get("/priorities").body
    == json.object().put("essential", ids[..count]).put("optional", ids[count..]).finish()
}

fn kilowatts(whole: Int) -> Thousandths { Thousandths.units(whole * 1_000) }

fn World.step(edit self) {
  match @rng.below(32) {
    0 | 1 => @cancel_any()
    2..=5 => @enter_fuel()
    6 | 7 => @enter_outage()
    8 => @remove_outage()
    9 | 10 => @reorder(@rng.below(4))
    11 => @set_generator(1 + @rng.below(3))
    12 => @set_base_load()
    13 | 14 => @wait()
    15 => if @one_in(2) { @set_clock_back() } else { restart_server() }
    16 | 17 => @compare_suggestions()
    18 | 19 => @compare_schedule()
    else => @book()
  }

  @compare_fuel_and_bookings()
}

// Few of those steps lead to a pause, so this fills the plan and then breaks the generators.
fn World.go_through_breakdowns(edit self) {
  for number in 1..=3 { @set_generator(number) }
  @enter_fuel(is_whole: true)
  @reorder(3)
  for _ in 0..25 { @book() }
  for _ in 0..25 {
    match @rng.below(16) {
      0..=3 => @enter_outage()
      4 => @remove_outage()
      5..=7 => @cancel_beside_a_pause()
      8 => @reorder(2 + @rng.below(2))
      9 => @wait()
      10 => if @one_in(2) { @set_clock_back() } else { @enter_fuel() }
      11 => if @one_in(2) { @compare_suggestions() } else { @compare_schedule() }
      else => @book()
    }

    @compare_fuel_and_bookings()
  }
}

// Few lift a pause that has begun, so this makes many entries in each half hour of a full plan.
fn World.go_through_stopped_loads(edit self) {
  @reorder(3)
  for _ in 0..15 { @book() }
  for _ in 0..3 {
    @wait()
    for _ in 0..12 {
      match @rng.below(16) {
        0..=6 => @set_generator(1 + @rng.below(3))
        7..=10 => @set_base_load()
        11 => if @one_in(2) { @cancel_beside_a_pause() } else { @cancel_a_paused_one() }
        12 | 13 => @reorder(2 + @rng.below(2))
        else => if @one_in(4) { @set_clock_back() } else { @enter_fuel() }
      }

      @compare_schedule()
      @compare_fuel_and_bookings()
    }
  }
}

// Few lead to a long queue either, so this keeps one, and frees diesel and room a little at a time.
fn World.go_through_shortages(edit self) {
  for _ in 0..60 {
    match @rng.below(24) {
      0..=3 => @enter_fuel()
      4..=7 => @cancel_an_open_one()
      8 | 9 => @reorder(@rng.below(2))
      10 => if @one_in(2) { @enter_outage() } else { @remove_outage() }
      11 => if @one_in(3) { @set_clock_back() } else { @wait() }
      12 | 13 => @compare_suggestions()
      else => @book(may_wait: not @one_in(4))
    }

    @compare_fuel_and_bookings()
  }
}

// Moves bookings about on a full plan, with breakdowns and a queue.
fn World.go_through_moves(edit self) {
  @enter_fuel(is_whole: true)
  @reorder(@rng.below(4))
  for _ in 0..15 { @book(may_wait: true) }
  for _ in 0..50 {
    match @rng.below(24) {
      0 | 1 => @enter_fuel()
      2 | 3 => @enter_outage()
      4 => @reorder(@rng.below(4))
      5 => if @one_in(3) { @set_clock_back() } else { @wait() }
      6..=8 => @book(may_wait: true)
      else => @move()
    }

    @compare_fuel_and_bookings()
  }
}

// Enters a ship that's due soon, and a reading that leaves at most a few litres spare.
fn World.enter_shortage(edit self) {
  var next = Model { ..@model, ship: @model.now + 4 + @rng.below(4) }
  level = next.reserve + next.burn_between(next.now, next.ship) + @rng.below(6_000) - 1_000
  next.measure(level)
  body = json.object().put("litres", litres(level)).put("ship_arrives", time_of(next.ship))
  @enter("PATCH", "/fuel", body.finish(), next)
}

// Keeps bookings waiting for fuel as the ship nears, while others come and go in their room.
fn World.go_through_last_hours(edit self) {
  @reorder(0)
  @enter_shortage()
  for _ in 0..40 {
    match @rng.below(20) {
      0 => @enter_shortage()
      1..=3 => @cancel_an_open_one()
      4 | 5 => @compare_suggestions()
      6..=11 => @move()
      else => @book(may_wait: not @one_in(4))
    }

    @compare_fuel_and_bookings()
  }
}

fn World.request_a_little(edit self) {
  start = @model.now + 2 + @rng.below(4)
  @request(Run { load: @rng.below(2), start, end: start + 1 }, may_wait: not @one_in(6))
}

// Lets a large request lapse with small ones behind it, so that the next finds the queue out of
// date.
fn World.go_through_a_lapse(edit self) {
  @reorder(0)
  @enter_shortage()
  @request(Run { load: 3, start: @model.now + 1, end: @model.now + 4 }, may_wait: true)
  for _ in 0..2 { @request_a_little() }
  move_clock(30m)
  @model.wait(1)
  @request_a_little()
  @compare_fuel_and_bookings()
  @wait()
}

fn World.compare_notices(self) {
  reply = @machines[0].owner.get("/notices?after={max(@notices.size - 200, 0)}")
  expect column(reply, "notices", "booking") == @notices.last_items(200).map(it => @ids[it.0])
  expect column(reply, "notices", "event") == @notices.last_items(200).map(it => it.1)
  expect column(reply, "notices", "start") == @notices.last_items(200).map(it => time_of(it.2))
  expect @operator.get("/notices").int_at("notices.size") == 0
}

fn World.compare_fuel_and_bookings(self) {
  @compare_notices()
  fuel = @operator.get("/fuel")
  expect fuel.json_at("estimated_litres") == "{litres(@model.left)}"
  expect fuel.json_at("litres_at_ship") == "{litres(@model.at_ship())}"
  expect fuel.json_at("below_reserve") == "{@model.at_ship() < @model.reserve}"
  reserve_reached = @model.reserve_reached()
  expect fuel.json_at("reserve_reached") == time_as_json(reserve_reached)

  listed = @operator.get("/bookings?limit=200")
  expect listed.int_at("bookings.size") == @ids.size
  for i, run in @model.runs.reversed() {
    expect listed.text_at("bookings.{i}.status") == @model.status(run)
    expect listed.text_at("bookings.{i}.start") == time_of(run.start)
    expect listed.text_at("bookings.{i}.end") == time_of(run.end)
    if run.reason != "" { expect listed.text_at("bookings.{i}.reason") == run.reason }
    expect listed.json_at("bookings.{i}.paused") == pauses_as_json(run)
    expect listed.json_at("bookings.{i}.needs_ship") == "{@model.needs_ship(run, reserve_reached)}"
  }
}

test "the server agrees with a plain model" with scenarios {
  set_time_limit(120s)
  with_server(() => {
    var world = World(u64(each(0..40)))
    for _ in 0..100 { world.step() }
  })
}

test "the server agrees with the model through many breakdowns" with scenarios {
  set_time_limit(120s)
  with_server(() => {
    var world = World(u64(each(100..140)))
    for _ in 0..3 { world.go_through_breakdowns() }
  })
}

test "the server agrees with the model as many loads stop and start again" with scenarios {
  set_time_limit(120s)
  with_server(() => {
    var world = World(u64(each(400..430)))
    for _ in 0..2 { world.go_through_stopped_loads() }
  })
}

test "the server agrees with the model through long queues" with scenarios {
  set_time_limit(120s)
  with_server(() => {
    var world = World(u64(each(200..240)))
    for _ in 0..2 { world.go_through_shortages() }
  })
}

test "the server agrees with the model through many moves" with scenarios {
  set_time_limit(120s)
  with_server(() => {
    var world = World(u64(each(300..340)))
    for _ in 0..3 { world.go_through_moves() }
  })
}

test "the server agrees with the model in the last hours before the ship" with scenarios {
  set_time_limit(120s)
  with_server(() => {
    var world = World(u64(each(500..540)))
    for _ in 0..2 { world.go_through_last_hours() }
  })
}

test "the server agrees with the model after many lapses" with scenarios {
  set_time_limit(120s)
  with_server(() => {
    var world = World(u64(each(600..630)))
    for _ in 0..15 { world.go_through_a_lapse() }
  })
}
