// Optional bookings that wait for room or diesel. They take neither, but hold their equipment.
import ./demand { Booking }

pub type Shortage = no_capacity | no_fuel

pub data Waiting { booking: Booking, reason: Shortage }

pub spec fn is_in_order(waiting: [Waiting]) -> Bool {
  every later in 0..waiting.size {
    every earlier in 0..later {
      not waiting[later].booking.outranks(waiting[earlier].booking)
    }
  }
}

// The most important comes first.
pub fn in_order(waiting: [Waiting]) -> List<Waiting> {
  claim is_in_order(result) and is_permutation(result, waiting)

  waiting.sorted_by(it => it.booking.place())
}
