import json
import server/scenarios { anonymous, Reply, TestClient }
import ./island { Island }
import ./scenes { today, with_server }

with scenarios

// All that a client can see of the data.
fn everything(client: TestClient) -> List<Text> {
  [
    "/accounts", "/station", "/outages", "/fuel", "/equipment", "/priorities", "/bookings",
    "/notices",
  ].map(path => client.get(path).body)
}

test "a misspelt preview, or one that the route doesn't have, is refused by name" {
  with_server(() => {
    Island { operator, saw, .. } = Island.with_one_owner(ship_at: 10)
    id = saw.book("10:00", "11:00")
    before = everything(operator)
    booking =
      "\{\"equipment\":\"{saw.id}\",\"start\":\"{today("12:00")}\",\"end\":\"{today("13:00")}\"}"
    (reply, name) = match each(0..4) {
      0 => (operator.patch("/fuel?preveiw=true", `{"litres":1}`), "preveiw")
      1 => (operator.patch("/fuel?Preview=true", `{"litres":1}`), "Preview")
      2 => (saw.owner.post("/bookings?preview=true", booking), "preview")
      else => (saw.owner.delete("/bookings/{id}?preview=true"), "preview")
    }

    expect reply.status() == 400 and reply.text_at("field") == name
    expect everything(operator) == before
  })
}

data Write { client: TestClient, method: Text, path: Text, body: Text = "", is_entry: Bool = false }

fn Write.send(self, query: Str) -> Reply { @client.call(@method, "{@path}{query}", @body) }

// A valid request for each route that can change data. They can be sent in this order.
fn every_write() -> List<Write> {
  Island { operator, council, saw, .. } = Island.with_one_owner(ship_at: 10)
  (owner, id) = (saw.owner, saw.book("10:00", "11:00"))
  expect operator.put("/outages/old", `{"generator":1}`).status() == 200
  school = scenes.try_open_account(operator, "school", "customer").text_at("id")
  booking =
    json.object().put("equipment", saw.id).put("start", today("12:00")).put("end", today("13:00"))
  base_load = json.object().put("utc_offset_minutes", 0).put("kw", [9; 48])
  generator = `{"name":"new","capacity_kw":5,"idle_litres_per_hour":1,"litres_per_kwh":0.3}`
  others: List<(TestClient, Str, Text, Text)> = [
    (anonymous(), "POST", "/login", `{"name":"owner","password":"owner password"}`),
    (operator, "POST", "/accounts", `{"name":"shop","password":"shop password","role":"customer"}`),
    (operator, "PUT", "/accounts/{school}/password", `{"password":"a new password"}`),
    (owner, "POST", "/equipment", `{"name":"kiln","running_kw":1,"surge_kw":1}`),
    (owner, "POST", "/bookings", booking.finish()),
    (owner, "PATCH", "/bookings/{id}", json.object().put("start", today("10:30")).finish()),
    (owner, "DELETE", "/bookings/{id}", ""),
    (owner, "PUT", "/password", `{"old_password":"owner password","password":"a new password"}`),
    (council, "POST", "/logout", ""),
  ]

  entries: List<(TestClient, Str, Text, Text)> = [
    (operator, "PUT", "/generators/3", generator),
    (operator, "PUT", "/base-load", base_load.finish()),
    (operator, "PUT", "/outages/new", `{"generator":1}`),
    (operator, "DELETE", "/outages/old", ""),
    (operator, "PATCH", "/fuel", `{"litres":4000}`),
    (council, "PUT", "/priorities", `{"essential":[],"optional":[]}`),
  ]

  entries.map(((client, method, path, body)) => Write {
    client,
    method,
    path,
    body,
    is_entry: true,
  }) + others.map(((client, method, path, body)) => Write { client, method, path, body })
}

test "every route that can change data refuses a parameter that it doesn't take" {
  with_server(() => {
    writes = every_write()
    operator = writes[0].client
    for write in writes {
      before = everything(operator)
      for (query, name) in [
        ("?dry_run=true", "dry_run"),
        ("?PREVIEW", "PREVIEW"),
        ("?preview%20=true", "preview "),
        ("??preview=true", "?preview"),
        ("?a;preview=true", "a;preview"),
        ("?&limit=5&preview=true", "limit"),
        ("?preview=false&x=", if write.is_entry { "x" } else { "preview" }),
      ] {
        reply = write.send(query)
        expect reply.status() == 400 and reply.text_at("field") == name
      }

      expect everything(operator) == before
      expect write.send("?").status() < 300
    }
  })
}

test "however a preview is asked for, it's either shown or refused, and changes nothing" {
  with_server(() => {
    writes = every_write()
    operator = writes[0].client
    before = everything(operator)
    for write in writes {
      keyed = Write { ..write, client: write.client.with_header("idempotency-key", "key") }
      for query in ["preview=true", "pr%65view=true&", "preview=True", "preview=1", "preview=on"] {
        expect keyed.send("?{query}").status() == if write.is_entry { 200 } else { 400 }
      }

      for query in [
        "preview", "preview=", "preview=true;", "=preview", "preview=true&preview=false",
        "preview=false&preview=true",
      ] {
        expect write.send("?{query}").status() == 400
      }

      expect everything(operator) == before
    }
  })
}

test "an unknown parameter is refused after a login or the operator's role, and a GET ignores it" {
  with_server(() => {
    Island { operator, saw, .. } = Island(5_000)
    workshop = saw.owner
    for (caller, status) in [(anonymous(), 401), (workshop, 403), (operator, 400)] {
      expect caller.patch("/fuel?x=1", `{"litres":1}`).status() == status
    }

    refused = workshop.put("/priorities?x=1", `{"essential":[],"optional":[]}`)
    expect refused.status() == 400 and refused.text_at("field") == "x"
    shown = workshop.get("/fuel?x=1")
    expect shown.status() == 200 and shown.json_at("reading_litres") == "5000.000"
  })
}
