// The atoll that the tests of the planning code use.
import ./demand { Booking, Priority }
import ./fuel { Tank }
import ./half_hours { Slot, Span }
import ./plan { Grid }
import ./station { Generator, Station }

// Generators of 20, 40 and 60 kW, which idle at 2, 3 and 4 litres an hour and burn 0.25 a kWh. The
// homes draw 10 kW, so the smallest burns 2.25 litres each half hour for them.
pub fn station() -> Station {
  Station {
    generators: [
      Generator { name: "small", capacity: 20_000, idle: 2_000, per_kwh: 250 },
      Generator { name: "medium", capacity: 40_000, idle: 3_000, per_kwh: 250 },
      Generator { name: "large", capacity: 60_000, idle: 4_000, per_kwh: 250 },
    ],
    base_load: [10_000; 48],
  }
}

// For half hour 0, with nine to go before the ship's. The homes burn 20.25 litres in those, and
// leave `spare` millilitres over the reserve.
pub fn tank_with(spare: Int) -> Tank {
  Tank { left: 100_000 + 20_250 + spare, reserve: 100_000, ship: 10 }
}

// That station and tank. The homes leave 110 kW.
pub fn grid_with(spare: Int) -> Grid { Grid { station: station(), now: 0, tank: tank_with(spare) } }

// A booking of equipment that has the same id.
pub fn booking(
  id: Str,
  start: Slot,
  end: Slot,
  kw: Int,
  surge_kw: Int,
  priority: Priority,
) -> Booking {
  (running, surge) = (kw * 1_000, surge_kw * 1_000)
  Booking { id, equipment: id, span: Span { start, end }, running, surge, priority }
}

pub fn ids(bookings: [Booking]) -> List<Text> { bookings.map(each_one => each_one.id) }
