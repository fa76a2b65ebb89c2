// The routes for the times when a generator is out of service.
import error
import json { Json }
import time { Timestamp }
import server/http { Request, Response, SignedIn }
import server/verbs { Verbs }
import ./access { Operator }
import ./half_hours { horizon, Slot, slot_at, slot_from, start_of }
import ./entries { Mode }
import ./state { database }
import ./station { GeneratorNumber, Outage }
import ./units { Name }

const max_outages = 100

pub fn add_routes(edit router: http.Router<Text>) {
  router.read("GET /outages", list)
  router.write("PUT /outages/:id", set)
  router.write("DELETE /outages/:id", remove)
}

// It starts now unless it has `from`, and lasts until it's removed unless it has `until`.
data NewOutage is Json { generator: GeneratorNumber, from: Timestamp?, until: Timestamp? }

// The operator chooses the id, and uses it again to correct the entry.
fn set(operator: Operator, request: Request, mode: Mode, id: Name, new: NewOutage) -> Response {
  entries.as_operator(request, operator, mode, (state, tx) => {
    now = slot_at(tx.now)
    edit station = state.grid.station
    if station.generators[new.generator - 1] is none {
      fail error.bad_request("there's no such generator")
    }

    station.outages.retain(outage => outage.id != id)

    if station.outages.size >= max_outages { make_room(edit station.outages, now) }
    if station.outages.size >= max_outages {
      fail error.conflict("There are too many outages.", code: "too_many_outages")
    }

    station.outages.push(read_outage(id, new, tx.now))
  })
}

// The clock may be wrongly ahead, so no more is forgotten than has to be.
fn make_room(edit outages: List<Outage>, now: Slot) {
  spec had = old outages
  claim if had.any(outage => outage.has_ended(now)) {
    any index, gone in had {
      outages == had.without(index)
        and gone.until is some(end)
        and end <= now
        and every other in had { end <= (other.until else end) }
    }
  } else {
    outages == had
  }

  first = outages.find_min_by(outage => outage.until else now + 1) else return
  if outages[first].has_ended(now) { _ = outages.remove(first) }
}

// A generator doesn't count for any half hour that the outage touches.
fn read_outage(id: Str, new: NewOutage, now: Moment) -> Outage {
  (from, until) = (new.from.map(at => at.moment()) else now, new.until.map(at => at.moment()))
  if until is some(end) and not (max(from, now) < end <= now + horizon) {
    fail error.bad_request("until must be after from, and within the next 366 days")
  }

  Outage {
    id,
    generator: new.generator,
    from: slot_at(from),
    until: until.map(end => slot_from(end)),
    began_at_entry: new.from is none,
  }
}

fn remove(operator: Operator, request: Request, mode: Mode, id: Name) -> Response {
  entries.as_operator(request, operator, mode, (state, tx) => {
    now = slot_at(tx.now)
    edit outages = state.grid.station.outages
    index = outages.find_where(outage => outage.id == id and not outage.has_ended(now))
    _ = outages.remove(error.found(index))
  })
}

data OutageView { id: Text, generator: Int, from: Timestamp, until: Timestamp? }
data OutageList is Json { outages: List<OutageView> }

fn list(_: SignedIn<Text>, request: Request) -> OutageList {
  now = slot_at(Clock.now())
  database.read(request, state => {
    outages = state.grid.station.outages.filter(outage => not outage.has_ended(now)).map(outage => {
      Outage { id, generator, from, until, .. } = outage
      OutageView { id, generator, from: start_of(from), until: until.map(end => start_of(end)) }
    })

    OutageList { outages }
  })
}
