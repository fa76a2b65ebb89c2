import server/scenarios { TestClient }
import ./atoll { Atoll }
import ./scenes { today, with_server }

with scenarios

// All that a client can see of the data.
fn everything(client: TestClient) -> List<Text> {
  ["/accounts", "/station", "/outages", "/fuel", "/equipment", "/priorities", "/bookings"].map(
    path => client.get(path).body
  )
}

test "a misspelt preview, or one that the route doesn't have, is refused by name" {
  with_server(() => {
    Atoll { operator, saw, .. } = Atoll(5_000, today("19:00"))
    id = saw.book("10:00", "11:00")
    before = everything(operator)
    booking =
      "\{\"equipment\":\"{saw.id}\",\"start\":\"{today("12:00")}\",\"end\":\"{today("13:00")}\"}"
    (reply, name) = match each(0..4) {
      0 => (operator.patch("/fuel?preveiw=true", `{"litres":1}`), "preveiw")
      1 => (operator.patch("/fuel?Preview=true", `{"litres":1}`), "Preview")
      2 => (saw.owner.post("/bookings?preview=true", booking), "preview")
      else => (saw.owner.delete("/bookings/{id}?preview=true"), "preview")
    }

    expect reply.status() == 400 and reply.text_at("field") == name
    expect everything(operator) == before
  })
}
