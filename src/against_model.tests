// Takes random steps on the real server and on model.tests, and compares them after each.
import json
import random { Rng }
import time { Timestamp }
import server/scenarios { move_clock, TestClient }
import ./model { Load, Model, Run }
import ./scenes { Machine, open_account, register, set_up_fuel, set_up_station, with_server }

type Litres = Decimal(3)

type World {
  operator: TestClient,
  council: TestClient,
  machines: List<Machine>,
  ids: List<Text> = [],  // Of the model's runs.
  model: Model,
  rng: Rng,
}

fn time_of(slot: Int) -> Text {
  first = time.parse(scenes.today("09:00")) else panic("that's a time")
  "{Timestamp.of(first + 30m * slot)}"
}

fn World.new(seed: u64) -> World {
  operator = set_up_station()
  expect scenes.set_base_load(operator, -540, List.filled_by(48, slot => model.base_kw(slot)))
      .status()
    == 200
  set_up_fuel(operator, 220)
  owner = open_account(operator, "owner")
  loads = [(4, 4), (8, 30), (15, 55), (30, 45), (50, 70)].map(((kw, surge)) => Load {
    kw,
    surge,
    place: 9,
  })

  var start = Model { loads }
  start.measure(220_000)
  World {
    operator,
    council: open_account(operator, "council", "council"),
    machines: loads.map(load => register(owner, load.kw, load.surge)),
    model: start,
    rng: random.new(seed),
  }
}

fn World.book(edit self) {
  start = @model.now + 1 + @rng.below(8)
  run = Run { load: @rng.below(5), start, end: start + 1 + @rng.below(4) }
  reply = @machines[run.load].try_book_between(time_of(run.start), time_of(run.end))
  next = @model.with_run(run)
  expect reply.status() == if next is none { 409 } else { 201 }
  @model = next else return
  @ids.push(reply.text_at("booking.id"))
}

fn World.cancel(edit self) {
  if @ids.is_empty() { return }
  index = @rng.below(@ids.size)
  stands = @model.runs[index].status == "booked"
  expect @operator.delete("/bookings/{@ids[index]}").status() == if stands { 200 } else { 409 }
  if stands { @model.runs[index].status = "cancelled" }
}

// Makes the edit in the model, for which the server gave this status.
fn World.revise(edit self, status: Int, change: fn(edit Model)) {
  var next = copy @model
  change(edit next)
  is_accepted = next.revise()
  expect status == if is_accepted { 200 } else { 409 }
  if is_accepted { @model = next }
}

fn World.enter_fuel(edit self) {
  (ship, litres, has_reading) =
    (@model.now + 1 + @rng.below(14), 120 + @rng.below(120), @rng.below(3) > 0)
  body = json.object().put("ship_arrives", time_of(ship))
  reply = @operator.patch(
    "/fuel",
    if has_reading { body.put("litres", litres).finish() } else { body.finish() },
  )
  @revise(reply.status(), next => {
    next.ship = ship
    if has_reading { next.measure(litres * 1_000) }
  })
}

fn World.enter_outage(edit self) {
  (number, from) = (1 + @rng.below(3), @model.now + @rng.below(6))
  until = from + 1 + @rng.below(4)
  body =
    json.object().put("generator", number).put("from", time_of(from)).put("until", time_of(until))
  reply = @operator.put("/outages/{number}", body.finish())
  @revise(reply.status(), next => next.outages[number - 1] = (from, until))
}

// Up to two loads are essential, the next two are ranked, and the rest aren't listed.
fn World.reorder(edit self) {
  var order: List<Int> = [0, 1, 2, 3, 4]
  @rng.shuffle(edit order)
  (ids, count) = (order.map(load => @machines[load].id), @rng.below(3))
  reply = scenes.set_priorities(@council, ids[..count], ids[count..count + 2])
  @revise(reply.status(), next => {
    for at, load in order {
      next.loads[load].place = if at < count { 0 } else if at < count + 2 { at + 1 } else { 9 }
    }
  })
}

fn World.compare_suggestions(edit self) {
  (load, length) = (@rng.below(5), 1 + @rng.below(3))
  query = "minutes={30 * length}&until={time_of(@model.now + 11)}&limit=20"
  reply = @operator.get("/equipment/{@machines[load].id}/suggestions?{query}")
  if @model.ship <= @model.now and @model.loads[load].place > 0 {
    expect reply.text_at("error") == "ship_overdue"
    return
  }

  expected = @model.suggestions(load, length)
  expect reply.int_at("suggestions.size") == expected.size
  for i, (extra, start) in expected {
    expect reply.text_at("suggestions.{i}.start") == time_of(start)
    expect reply.json_at("suggestions.{i}.extra_litres") == "{Litres.units(extra)}"
  }
}

fn World.step(edit self) {
  match @rng.below(12) {
    0 => @cancel()
    1 | 2 => @enter_fuel()
    3 => @enter_outage()
    4 => @reorder()
    5 => @compare_suggestions()
    6 => {
      slots = 1 + @rng.below(4)
      move_clock(30m * slots)
      @model.wait(slots)
    }
    else => @book()
  }

  expect @operator.get("/fuel").json_at("litres_at_ship") == "{Litres.units(@model.at_ship())}"
  listed = @operator.get("/bookings?limit=200")
  expect listed.int_at("bookings.size") == @ids.size
  for i, run in @model.runs.reversed() {
    expect listed.text_at("bookings.{i}.status") == run.status
  }
}

test "the server agrees with a plain model" with scenarios {
  set_time_limit(120s)
  with_server(() => {
    var world = World(u64(each(0..30)))
    for _ in 0..80 { world.step() }
  })
}
