// The routes by which the operator describes the generators and the homes' base load.
import json { Json }
import server/http { Request, Response, SignedIn }
import server/verbs { Verbs }
import ./access { Operator }
import ./half_hours { slots_per_day }
import ./entries { Mode }
import ./state { database }
import ./station { Generator, GeneratorNumber }
import ./units { Kilowatts, Name, Thousandths }

pub fn add_routes(edit router: http.Router<Text>) {
  router.read("GET /station", show)
  router.write("PUT /generators/:number", set_generator)
  router.write("PUT /base-load", set_base_load)
}

type LitresPerHour = Thousandths where 0 <= it <= 1_000
type LitresPerKwh = Thousandths where 0 <= it <= 5

data NewGenerator is Json {
  name: Name,
  capacity_kw: Kilowatts,
  idle_litres_per_hour: LitresPerHour,
  litres_per_kwh: LitresPerKwh,
}

fn set_generator(
  operator: Operator,
  request: Request,
  mode: Mode,
  number: GeneratorNumber,
  new: NewGenerator,
) -> Response {
  entries.as_operator(request, operator, mode, (state, _) => {
    state.grid.station.generators[number - 1] = Generator {
      name: new.name,
      capacity: new.capacity_kw.units,
      idle: new.idle_litres_per_hour.units,
      per_kwh: new.litres_per_kwh.units,
    }
  })
}

type UtcOffset = Int
  where -720 <= it <= 840 and it % 30 == 0, "must be a multiple of 30, from -720 to 840"

// `kw` has each half hour from local midnight.
data BaseLoad is Json { utc_offset_minutes: UtcOffset, kw: [Kilowatts; slots_per_day] }

fn set_base_load(operator: Operator, request: Request, mode: Mode, new: BaseLoad) -> Response {
  entries.as_operator(request, operator, mode, (state, _) => {
    for local, kw in new.kw {
      in_utc = (local - new.utc_offset_minutes / 30).floor_mod(slots_per_day)
      state.grid.station.base_load[in_utc] = kw.units
    }
  })
}

data GeneratorView {
  number: Int,
  name: Text,
  capacity_kw: Thousandths,
  idle_litres_per_hour: Thousandths,
  litres_per_kwh: Thousandths,
}

data StationView is Json {
  generators: List<GeneratorView>,
  base_load_kw_from_midnight_utc: List<Thousandths>,
}

fn show(_: SignedIn<Text>, request: Request) -> StationView {
  database.read(request, state => {
    station = state.grid.station
    var generators = List<GeneratorView>()
    for index, installed in station.generators {
      generator = installed else continue
      generators.push(GeneratorView {
        number: index + 1,
        name: generator.name,
        capacity_kw: Thousandths.units(generator.capacity),
        idle_litres_per_hour: Thousandths.units(generator.idle),
        litres_per_kwh: Thousandths.units(generator.per_kwh),
      })
    }

    StationView {
      generators,
      base_load_kw_from_midnight_utc: station.base_load.map(watts => Thousandths.units(watts)),
    }
  })
}
