// Helpers for the tests that run the real server on a simulated network, disk and clock.
import json
import time { Timestamp }
import server/scenarios { Reply, TestClient, anonymous, as_user }
import ./main

pub fn with_server(scene: fn()) {
  settings = ["OPERATOR_NAME=operator", "OPERATOR_PASSWORD=operator password"]
  scenarios.run(main.main, settings: settings, scene)
}

// After a power loss, so that only what was really saved is left.
pub fn restart_server() {
  scenarios.power_loss()
  scenarios.start([])
}

// A time on the day on which a scene begins, just after 09:00.
pub fn today(hour_and_minute: Str) -> Text { "2027-03-01T{hour_and_minute}:00Z" }

// This long after the start of the half hour in which a scene begins.
pub fn after(offset: Duration) -> Text {
  "{Timestamp.of((time.parse(today("09:00")) else panic("that's a time")) + offset)}"
}

pub fn hour(hours: Int) -> Text { after(1h * hours) }

pub fn half_past(hours: Int) -> Text { after(1h * hours + 30m) }

pub fn try_log_in(name: Str, password: Str) -> Reply {
  anonymous().post("/login", json.object().put("name", name).put("password", password).finish())
}

pub fn log_in(name: Str) -> TestClient {
  as_user(name).with_login(try_log_in(name, "{name} password"))
}

pub fn try_open_account(operator: TestClient, name: Str, role: Str) -> Reply {
  body = json.object().put("name", name).put("password", "{name} password").put("role", role)
  operator.post("/accounts", body.finish())
}

pub fn open_account(operator: TestClient, name: Str, role: Str = "customer") -> TestClient {
  expect try_open_account(operator, name, role).status() == 201
  log_in(name)
}

pub fn try_register(owner: TestClient, running_kw: Str, surge_kw: Str) -> Reply {
  name = "{owner.name}'s machine"
  owner.post(
    "/equipment",
    "\{\"name\":\"{name}\",\"running_kw\":{running_kw},\"surge_kw\":{surge_kw}}",
  )
}

pub fn set_generator(operator: TestClient, number: Int, kw: Int, idle_litres: Int) -> Reply {
  body = json.object()
    .put("name", "generator {number}")
    .put("capacity_kw", kw)
    .put("idle_litres_per_hour", idle_litres)
    .put("litres_per_kwh", 0.25)
  operator.put("/generators/{number}", body.finish())
}

pub fn set_base_load(operator: TestClient, utc_offset_minutes: Int, kw: [Int]) -> Reply {
  body = json.object().put("utc_offset_minutes", utc_offset_minutes).put("kw", copy kw)
  operator.put("/base-load", body.finish())
}

// Enters an outage, whose id is the generator's number. With no times, it starts now and has no
// end.
pub fn put_out(
  operator: TestClient,
  generator: Int,
  times: (Text, Text)? = none,
  is_preview: Bool = false,
) -> Reply {
  var outage = json.object().put("generator", generator)
  if times is some((from, until)) { outage = outage.put("from", from).put("until", until) }
  reply = operator.put("/outages/{generator}?preview={is_preview}", outage.finish())
  expect reply.status() == 200
  reply
}

// Enters the station that samples.tests has, and returns the operator.
pub fn set_up_station() -> TestClient {
  operator = log_in("operator")
  for n in 1..=3 {
    expect set_generator(operator, n, 20 * n, 1 + n).status() == 200
  }

  expect set_base_load(operator, 720, [10; 48]).status() == 200
  operator
}

// Enters a reserve of 100 litres, and a ship at 19:00. The homes burn 45 litres until then.
pub fn set_up_fuel(operator: TestClient, litres: Int) {
  body = json.object()
    .put("litres", litres)
    .put("reserve_litres", 100)
    .put("ship_arrives", today("19:00"))
  expect operator.patch("/fuel", body.finish()).status() == 200
}

// A piece of equipment, with a client for its owner.
pub data Machine { owner: TestClient, id: Text }

pub fn register(owner: TestClient, running_kw: Int, surge_kw: Int) -> Machine {
  Machine { owner, id: try_register(owner, "{running_kw}", "{surge_kw}").text_at("id") }
}

pub fn Machine.try_book_between(self, start: Str, end: Str) -> Reply {
  @owner.post(
    "/bookings",
    json.object().put("equipment", @id).put("start", start).put("end", end).finish(),
  )
}

pub fn Machine.book_or_wait(self, start: Str, end: Str) -> Reply {
  body = json.object().put("equipment", @id).put("start", start).put("end", end).put("wait", true)
  @owner.post("/bookings", body.finish())
}

pub fn Machine.try_book(self, start: Str, end: Str) -> Reply {
  @try_book_between(today(start), today(end))
}

// Returns the booking's id.
pub fn Machine.book(self, start: Str, end: Str) -> Text {
  @try_book(start, end).text_at("booking.id")
}

pub fn try_move(client: TestClient, booking: Str, start: Str) -> Reply {
  client.patch("/bookings/{booking}", json.object().put("start", start).finish())
}

pub fn status_of(client: TestClient, booking: Str) -> Text {
  client.get("/bookings/{booking}").text_at("status")
}

// A booking's `paused`, as JSON.
pub fn pauses_of(client: TestClient, booking: Str) -> Text {
  client.get("/bookings/{booking}").json_at("paused")
}

// What that is for a booking with just this pause.
pub fn one_pause(start: Str, end: Str) -> Text {
  "[{json.object().put("start", start).put("end", end).finish()}]"
}

pub fn set_priorities(council: TestClient, essential: List<Text>, optional: List<Text>) -> Reply {
  council.put(
    "/priorities",
    json.object().put("essential", essential).put("optional", optional).finish(),
  )
}

// A client's notices, as (booking, event).
pub fn notices_of(client: TestClient) -> List<(Text, Text)> {
  reply = client.get("/notices")
  List.filled_by(reply.int_at("notices.size"), i => {
    (reply.text_at("notices.{i}.booking"), reply.text_at("notices.{i}.event"))
  })
}

// One field of each item in a reply's list.
pub fn column(reply: Reply, list: Str, field: Str) -> List<Text> {
  List.filled_by(reply.int_at("{list}.size"), i => reply.text_at("{list}.{i}.{field}"))
}
