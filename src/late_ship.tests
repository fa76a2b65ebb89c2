// How owners are told which bookings depend on the ship.
import json
import server/scenarios { move_clock, TestClient }
import ./island { Island }
import ./scenes { after, Machine, status_of, with_server }

with scenarios

fn book_an_hour(machine: Machine, wait: Duration) -> Text {
  machine.try_book_between(after(wait), after(wait + 1h)).text_at("booking.id")
}

fn needs_ship(client: TestClient, id: Str) -> Bool {
  client.get("/bookings/{id}").json_at("needs_ship") == "true"
}

fn reserve_reached(client: TestClient) -> Text { client.get("/fuel").text_at("reserve_reached") }

test "a booking that ends after the reserve is reached needs the ship, until the delivery" {
  with_server(() => {
    Island { operator, saw, .. } = Island(1_100, ship_at: 24)
    expect reserve_reached(operator) == after(50h)
    bookings = [book_an_hour(saw, 30h), book_an_hour(saw, 60h)]
    expect reserve_reached(operator) == after(49h + 30m)
    expect bookings.map(id => needs_ship(operator, id)) == [false, true]

    delivery = json.object().put("litres", 5_000).put("ship_arrives", after(24h * 20))
    expect operator.patch("/fuel", delivery.finish()).status() == 200
    expect bookings.map(id => needs_ship(operator, id)) == [false, false]
  })
}

test "when the ship is late, the optional bookings that stand are marked and not withdrawn" {
  with_server(() => {
    Island { operator, saw, pump, .. } = Island(1_100, ship_at: 24)
    (finished, essential) = (book_an_hour(saw, 60h), book_an_hour(pump, 210h))
    (cancelled, optional) = (book_an_hour(saw, 205h), book_an_hour(saw, 210h))
    expect operator.delete("/bookings/{cancelled}").json_at("needs_ship") == "false"

    move_clock(203h)
    expect operator.get("/fuel").json_at("estimated_litres") == "-122.000"
    expect reserve_reached(operator) == after(203h)
    expect [finished, essential, cancelled, optional].filter(id => needs_ship(operator, id))
      == [optional]
    expect status_of(operator, optional) == "booked"
  })
}

test "the reserve is looked for as far as 366 days ahead" {
  with_server(() => {
    // The homes burn 3 litres each half hour.
    Island { operator, .. } = Island(800 + 3 * 48 * 366, ship_at: 24)
    expect reserve_reached(operator) == after(24h * 366)
    expect operator.patch("/fuel", `{"reserve_litres":797}`).json_at("fuel.reserve_reached")
      == "null"
  })
}
