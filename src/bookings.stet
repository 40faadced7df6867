// Picks out what happens in one place, for that place's sheet.
import ./plan { Plan }
import ./schedule { Place, Step }

pub data Booking { step: Step, start: Int, end: Int }

// What happens in one place, in order of starting.
pub fn bookings_at(place: Place, plan: Plan) -> List<Booking> {
  claim every at, slot in plan.slots {
    if slot.place == place {
      any booking in result { is_booking_of(plan, at, booking) }
    }
  }

  claim every booking in result {
    any at, slot in plan.slots { slot.place == place and is_booking_of(plan, at, booking) }
  }

  claim result.size == plan.slots.count(slot => slot.place == place)
  claim every b in 0..result.size {
    every a in 0..b { result[a].start <= result[b].start }
  }

  var bookings = List<Booking>()
  for at, slot in plan.slots {
    if slot.place != place { continue }
    step = plan.job.steps[at]
    bookings.push(Booking { step, start: slot.start, end: slot.start + step.minutes })
  }

  bookings.sort_by(booking => booking.start)
  bookings
}

pub spec fn is_booking_of(plan: Plan, at: Int, booking: Booking) -> Bool {
  booking.step == plan.job.steps[at]
    and booking.start == plan.slots[at].start
    and booking.end == booking.start + booking.step.minutes
}
