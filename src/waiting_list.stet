// Optional bookings that wait for room or diesel. They take neither, but hold their equipment.
import ./demand { Booking, Priority }
import ./half_hours { Slot }

pub type Shortage = no_capacity | no_fuel

pub data Waiting { booking: Booking, reason: Shortage }

pub spec fn is_in_order(waiting: [Waiting]) -> Bool {
  every later in 0..waiting.size {
    every earlier in 0..later {
      not waiting[later].booking.outranks(waiting[earlier].booking)
    }
  }
}

// The most important comes first.
pub fn in_order(waiting: [Waiting]) -> List<Waiting> {
  claim is_in_order(result) and is_permutation(result, waiting)

  waiting.sorted_by(it => it.booking.place())
}

// Those that wait for fuel and are ahead of a new request, which comes last among its equals.
pub spec fn ahead_for_fuel(waiting: [Waiting], new: Booking) -> [Booking] {
  waiting
    .filter(it => {
      it.reason is :no_fuel and (it.booking.priority == new.priority or it.booking.outranks(new))
    })
    .map(it => it.booking)
}

// The same, for a request for optional equipment of this priority.
pub fn awaiting_fuel(waiting: [Waiting], priority: Priority) -> List<Booking> {
  claim every new: Booking {
    if new.priority == priority and not new.is_essential() {
      result == ahead_for_fuel(waiting, new)
    }
  }

  waiting
    .filter(it => it.reason is :no_fuel and it.booking.priority.level() <= priority.level())
    .map(it => it.booking)
}

// Checks on what's stored that no diesel went out of turn, without the code that gives it out.
pub fn check_none_jumped(waiting: [Waiting], accepted: [Booking], ship: Slot) -> Bool {
  proved require is_in_order(waiting)
  claim result == every booking in accepted {
    every it in waiting {
      not (booking.span.start < ship and it.reason is :no_fuel and it.booking.outranks(booking))
    }
  }

  first = waiting.first_where(it => it.reason is :no_fuel) else return true
  not accepted.any(booking => booking.span.start < ship and first.booking.goes_before(booking))
}
