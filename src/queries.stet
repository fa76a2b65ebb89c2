// Refuses a query parameter that a write doesn't take. The server library would ignore it, and so
// a misspelt ?preview would really save.
import error
import url
import server/http { Request, Response }

// The routes whose handlers take a `entries.Mode`. No other write takes any parameter.
const previewed: List<Text> = [
  "PUT /generators/:number",
  "PUT /base-load",
  "PUT /outages/:id",
  "DELETE /outages/:id",
  "PATCH /fuel",
  "PUT /priorities",
]

// Every request passes through this, so a new route can't forget it.
pub data StrictWrites {}

pub StrictWrites is http.Order<Text> {
  fn answer(self, edit arrived: http.Arrived<Text>, steps: http.OrderSteps<Text>) -> Response {
    arrived.require_path()
    route = arrived.require_route()
    if route.writes {
      takes_preview = previewed.has("{route.method} {arrived.pattern(route)}")
      if unknown_parameter(arrived.request(), takes_preview) is some(name) {
        if route.needs_caller { arrived.require_caller() }
        fail error.with_field(error.bad_request("this route has no such query parameter"), name)
      }
    }

    arrived.run(steps, route)
  }
}

fn unknown_parameter(request: Request, takes_preview: Bool) -> Text? {
  (_, query) = request.target().cut('?')
  names = url.parse_query(try query).map(parameter => parameter.name)
  names.first_where(name => not (takes_preview and name == "preview"))
}
