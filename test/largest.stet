// Fills two accounts of the built server to their quotas, with week-long bookings, a ship that's a
// year away and the most outages. Then it sends the largest requests, and kills the server.
// slow/all_accounts.stet does the same with every account.
import exec
import json
import settings
import web

const equipment_per_account = 100
const bookings_per_account = 250
const password = "a long password"

fn start() -> exec.Child {
  program = settings.program("PROGRAM") else panic("PROGRAM isn't set")
  options = exec.Start {
    env: [
      exec.Variable { name: "OPERATOR_NAME", value: "operator" },
      exec.Variable { name: "OPERATOR_PASSWORD", value: password },
    ],
    output: :pipe,
    overrides: exec.any_environment(),
  }

  :started(server) = exec.start(program, options) else panic("the server didn't start")
  if Exec.stream(server, :output)?.next() is none { panic("the server didn't start") }
  server
}

fn log_in(name: Str) -> web.Client {
  url = settings.url("URL") else panic("URL isn't set")
  var api = web.Client { site: web.site(url) }
  reply = send(api, "POST", "/login", json.object().put("name", name).put("password", password))
  api.auth = web.bearer_from_secret(reply.at("token").text(), url)
  api
}

// Fails unless the status is 2xx.
fn send(api: web.Client, method: Str, path: Url, take body: json.Writer) -> json.Doc {
  api.request(path, web.Request { method, body: :json(body.finish()), max_body: 128 << 20 }).json()
}

fn expect_size(reply: json.Doc, list: Str, size: Int) {
  found = reply.at(list).items().count()
  if found != size { panic("expected {size} items, and found {found}") }
}

fn timed<T, E>(name: Str, work: fn() -> T fails E) -> T {
  began = Clock.monotonic()
  result = work()
  Console.print("{name}: {(Clock.monotonic() - began).ms()} ms")
  result
}

fn set_generators(operator: web.Client, kw: Int) {
  for number in 1..=3 {
    generator = json.object()
      .put("name", "generator")
      .put("capacity_kw", kw)
      .put("idle_litres_per_hour", 100)
      .put("litres_per_kwh", 5)
    _ = send(operator, "PUT", "/generators/{number}", generator)
  }
}

fn set_up_station(operator: web.Client, first: Moment) {
  set_generators(operator, 10_000)

  for i in 0..100 {
    from = first + 72h * i
    outage = json.object().put("generator", 1 + i % 3).put("from", from).put("until", from + 24h)
    _ = send(operator, "PUT", "/outages/{i}", outage)
  }

  fuel = json.object()
    .put("litres", 10_000_000)
    .put("reserve_litres", 1_000)
    .put("ship_arrives", first + 24h * 365)
  _ = send(operator, "PATCH", "/fuel", fuel)
}

// Returns the ids of the account's equipment.
fn fill_account(owner: web.Client, first: Moment) -> List<Text> {
  ids = List.filled_by(equipment_per_account, _ => {
    machine = json.object().put("name", "m".repeat(80)).put("running_kw", 1).put("surge_kw", 3)
    send(owner, "POST", "/equipment", machine).at("id").text()
  })

  for i in 0..bookings_per_account {
    from = first + 34h * i
    booking =
      json.object().put("equipment", ids[i % ids.size]).put("start", from).put("end", from + 168h)
    _ = send(owner, "POST", "/bookings", booking)
  }

  ids
}

fn set_base_load(operator: web.Client, kw: List<Int>) -> json.Doc {
  send(operator, "PUT", "/base-load", json.object().put("utc_offset_minutes", 0).put("kw", kw))
}

// The id of the operator's newest booking that has this status.
fn own_booking(operator: web.Client, status: Str) -> Text {
  owner = operator.get("/equipment").json().at("equipment").item(0).at("owner").text()
  page = operator.get("/bookings?status={status}&owner={owner}").json()
  page.at("bookings").item(0).at("id").text()
}

fn move(name: Str, owner: web.Client, id: Str, to: Moment) -> json.Doc {
  promptly(name, owner, "PATCH", "/bookings/{id}", json.object().put("start", to))
}

// Pauses every booking in every second half hour, which makes for the most pauses. Then it cancels
// one booking, tries to move another, and lifts them all.
fn pause_everything(
  operator: web.Client,
  council: web.Client,
  ids: List<Text>,
  first: Moment,
  total: Int,
) {
  order = json.object().put("essential", ids).put("optional", List<Text>())
  _ = send(council, "PUT", "/priorities", order)
  set_generators(operator, 3_000)
  paused = timed("the most pauses", () => {
    set_base_load(operator, List.filled_by(48, i => 10_000 * (i % 2)))
  })

  expect_size(paused, "paused", total)
  page = timed("a page of paused bookings", () => operator.get("/bookings?limit=200").json())
  newest = page.at("bookings").item(0).at("id").text()
  cancelled =
    timed("a cancellation", () => send(operator, "DELETE", "/bookings/{newest}", json.object()))
  expect_size(cancelled, "withdrawn", 0)

  own = own_booking(operator, "booked")
  body = json.object().put("start", first + 24h * 355).finish()
  refused = timed("a move that would be paused", () => {
    operator.send("/bookings/{own}", web.Request { method: "PATCH", body: :json(body) })
  })

  :response(reply) = refused else panic("the move got no reply")
  if reply.json().at("error").text() != "no_capacity" { panic("the move wasn't refused") }

  expect_size(timed("lifting them", () => set_base_load(operator, List.filled(48, 0))), "paused", 0)
  set_generators(operator, 10_000)
  expect_size(move("an essential move", operator, own, first + 24h * 355), "withdrawn", 0)
}

// Fails unless the whole reply comes within two seconds.
fn promptly(
  name: Str,
  api: web.Client,
  method: Str,
  path: Url,
  take body: json.Writer,
) -> json.Doc {
  request = web.Request { method, body: :json(body.finish()), max_body: 128 << 20 }
  began = Clock.monotonic()
  reply = timed(name, () => api.request(path, request))
  if Clock.monotonic() - began >= 2s { panic("a request took two seconds") }
  reply.json()
}

fn enter_reading(name: Str, operator: web.Client, litres: Int) -> json.Doc {
  promptly(name, operator, "PATCH", "/fuel", json.object().put("litres", litres))
}

// The owner's equipment `id` comes last, so the room of all that wait for fuel is held from it.
fn look_past_the_queue(owner: web.Client, id: Str, ship: Moment) {
  suggested = timed("suggestions behind the queue", () => {
    owner.get("/equipment/{id}/suggestions?minutes=30&until=9999-01-01T00:00:00Z").json()
  })

  expect_size(suggested, "suggestions", 5)
  booking = json.object().put("equipment", id).put("start", ship).put("end", ship + 1h)
  booked = promptly("a request behind the queue", owner, "POST", "/bookings", booking)
  own = booked.at("booking").at("id").text()
  _ = move("a move behind the queue", owner, own, ship + 1h)
  _ = send(owner, "DELETE", "/bookings/{own}", json.object())
}

// All of the optional bookings wait at the start. The last entry makes them essential, and so lists
// each with the most pauses under both `granted` and `paused`.
fn work_through_the_queue(
  operator: web.Client,
  council: web.Client,
  last_owner: web.Client,
  ids: List<Text>,
  first: Moment,
  waiting: Int,
) {
  own = own_booking(operator, "waiting")
  _ = promptly("cancelling one that waits", operator, "DELETE", "/bookings/{own}", json.object())
  last = first + 24h * 364
  booking = json.object()
    .put("equipment", ids[1])
    .put("start", last)
    .put("end", last + 24h)
    .put("wait", true)
  _ = promptly("joining the queue", operator, "POST", "/bookings", booking)

  _ = enter_reading("granting half", operator, 400_000 + waiting * 420)
  _ = move("a move beside the queue", operator, own_booking(operator, "booked"), first + 24h * 359)
  look_past_the_queue(last_owner, ids[ids.size - 1], first + 24h * 365)
  _ = enter_reading("withdrawing them", operator, 0)
  expect_size(enter_reading("granting all", operator, 10_000_000), "granted", waiting)
  expect_size(enter_reading("withdrawing all", operator, 0), "withdrawn", waiting)
  expect_size(timed("notices", () => council.get("/notices").json()), "notices", 200)

  set_generators(operator, 3_000)
  _ = set_base_load(operator, List.filled_by(48, i => 10_000 * (i % 2)))
  order = json.object().put("essential", ids).put("optional", List<Text>())
  expect_size(
    promptly("the largest reply", council, "PUT", "/priorities", order),
    "granted",
    waiting,
  )
}

fn main() { run(accounts: 2) }

pub fn run(accounts: Int) {
  var server = start()
  first = (Clock.now() + 1h).round_up(30m)
  operator = log_in("operator")
  set_up_station(operator, first)

  var ids = fill_account(operator, first)
  for i in 1..accounts {
    role = if i == 1 { "council" } else { "customer" }
    account = json.object().put("name", "account{i}").put("password", password).put("role", role)
    _ = send(operator, "POST", "/accounts", account)
    ids.append(timed("account {i}", () => fill_account(log_in("account{i}"), first)))
  }

  (council, total) = (log_in("account1"), accounts * bookings_per_account)
  pause_everything(operator, council, ids, first, total)
  order = json.object().put("essential", ids[..1]).put("optional", ids[1..])
  expect_size(
    timed("priorities", () => send(council, "PUT", "/priorities", copy order)),
    "withdrawn",
    0,
  )

  _ = timed("schedule", () => operator.get("/schedule?until=9999-01-01T00:00:00Z"))
  _ = timed("a page of bookings", () => operator.get("/bookings?limit=200"))
  _ = timed("equipment", () => operator.get("/equipment"))
  suggested = timed("suggestions", () => {
    operator.get(
      "/equipment/{ids[1]}/suggestions?minutes=10080&until=9999-01-01T00:00:00Z&limit=200"
    ).json()
  })

  expect_size(suggested, "suggestions", 200)

  // This is enough for about half of the bookings, which makes for the longest search.
  _ = timed("a low reading", () => {
    send(
      operator,
      "PATCH",
      "/fuel?preview=true",
      json.object().put("litres", 400_000 + total * 420),
    )
  })

  emptied =
    timed("an empty tank", () => send(operator, "PATCH", "/fuel", json.object().put("litres", 0)))
  expect_size(emptied, "withdrawn", total - 4)  // One was cancelled.

  // The three essential bookings are really on the disk, and so are the withdrawals.
  _ = exec.stop(server, :kill, 0s)
  server = timed("restarting the server", () => start())
  expect_size(operator.get("/bookings?status=booked").json(), "bookings", 3)

  work_through_the_queue(operator, council, log_in("account{accounts - 1}"), ids, first, total - 4)
  if exec.stop(server, :term, 10s) is not :exited(0) { panic("the server didn't stop cleanly") }
}
