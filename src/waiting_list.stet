// Optional bookings that wait for room or diesel. They take neither, but hold their equipment.
// fuel_queue.stet says what more is held for those that wait for fuel.
import ./demand { Booking }
import ./half_hours { Slot }

pub type Shortage = no_capacity | no_fuel

pub data Waiting { booking: Booking, reason: Shortage }

// What became of a waiting booking. It was granted if it has no reason to wait.
pub data Turn { booking: Booking, reason: Shortage? }

pub spec fn is_in_order(waiting: [Waiting]) -> Bool {
  every later in 0..waiting.size {
    every earlier in 0..later {
      not waiting[later].booking.outranks(waiting[earlier].booking)
    }
  }
}

// The most important comes first.
pub fn in_order(waiting: [Waiting]) -> List<Waiting> {
  claim is_in_order(result) and is_permutation(result, waiting)

  waiting.sorted_by(it => it.booking.place())
}

// Checks on what's stored that no diesel went out of turn, without the code that gives it out.
pub fn check_none_jumped(waiting: [Waiting], accepted: [Booking], ship: Slot) -> Bool {
  proved require is_in_order(waiting)
  claim result == every booking in accepted {
    every it in waiting {
      not (booking.span.start < ship and it.reason is :no_fuel and it.booking.outranks(booking))
    }
  }

  first = waiting.first_where(it => it.reason is :no_fuel) else return true
  not accepted.any(booking => booking.span.start < ship and first.booking.goes_before(booking))
}
