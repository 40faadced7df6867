// Picks out what happens in one place, for that place's sheet.
import ./plan { Plan }
import ./schedule { Place, Step }

// A bake is left in if its batch's next step stays in.
pub data Booking { step: Step, start: Int, end: Int, is_left_in: Bool }

// What happens in one place, in order of starting.
pub fn bookings_at(place: Place, plan: Plan) -> List<Booking> {
  claim every at, slot in plan.slots {
    if slot.place == place {
      any booking in result { is_booking_of(plan, at, booking) }
    }
  }

  claim every booking in result {
    any at, slot in plan.slots { slot.place == place and is_booking_of(plan, at, booking) }
  }

  claim result.size == plan.slots.count(slot => slot.place == place)
  claim every b in 0..result.size {
    every a in 0..b { result[a].start <= result[b].start }
  }

  var bookings = List<Booking>()
  for at, slot in plan.slots {
    if slot.place != place { continue }
    step = plan.job.steps[at]
    is_left_in = not step.is_last and plan.job.steps[at + 1].stays_in()
    bookings.push(Booking { step, start: slot.start, end: slot.start + step.minutes, is_left_in })
  }

  bookings.sort_by(booking => booking.start)
  bookings
}

pub spec fn is_booking_of(plan: Plan, at: Int, booking: Booking) -> Bool {
  booking.step == plan.job.steps[at]
    and booking.start == plan.slots[at].start
    and booking.end == booking.start + booking.step.minutes
    and booking.is_left_in
      == (at + 1 < plan.slots.size and plan.job.steps[at + 1].stays_in_from is not none)
}
