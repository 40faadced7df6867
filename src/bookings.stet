// Picks out what happens in one place, for that place's sheet.
import ./menu { Cupboard }
import ./plan { Plan }
import ./rules { due_after, end_of, is_held, trays_in_cupboard }
import ./schedule { Place, Step }

// A bake is left in if its batch's next step stays in.
pub data Booking { step: Step, start: Int, end: Int, is_left_in: Bool }

// What happens in one place, in order of starting.
pub fn bookings_at(place: Place, plan: Plan) -> List<Booking> {
  claim every at, slot in plan.slots {
    if slot.place == place {
      any booking in result { is_booking_of(plan, at, booking) }
    }
  }

  claim every booking in result {
    any at, slot in plan.slots { slot.place == place and is_booking_of(plan, at, booking) }
  }

  claim result.size == plan.slots.count(slot => slot.place == place)
  claim every b in 0..result.size {
    every a in 0..b { result[a].start <= result[b].start }
  }

  var bookings = List<Booking>()
  for at, slot in plan.slots {
    if slot.place != place { continue }
    step = plan.job.steps[at]
    is_left_in = not step.is_last and plan.job.steps[at + 1].stays_in()
    bookings.push(Booking { step, start: slot.start, end: slot.start + step.minutes, is_left_in })
  }

  bookings.sort_by(booking => booking.start)
  bookings
}

pub spec fn is_booking_of(plan: Plan, at: Int, booking: Booking) -> Bool {
  booking.step == plan.job.steps[at]
    and booking.start == plan.slots[at].start
    and booking.end == booking.start + booking.step.minutes
    and booking.is_left_in
      == (at + 1 < plan.slots.size and plan.job.steps[at + 1].stays_in_from is not none)
}

// What goes in the cupboard, in order of starting. Each hold is booked as a bake at its
// temperature.
pub fn holds_in(cupboard: Cupboard, plan: Plan) -> List<Booking> {
  require plan.job.cupboard == cupboard
  claim every at in 0..plan.slots.size {
    if is_held(plan.job, plan.slots, at) {
      any booking in result { is_hold_after(cupboard, plan, at, booking) }
    }
  }

  claim every booking in result {
    any at in 0..plan.slots.size {
      is_held(plan.job, plan.slots, at) and is_hold_after(cupboard, plan, at, booking)
    }
  }

  claim every b in 0..result.size {
    every a in 0..b { result[a].start <= result[b].start }
  }

  // Whoever follows this list never has more trays in the cupboard than it has room for.
  claim every minute: Int {
    trays = result.sum(booking => trays_during(booking, minute))
    trays == trays_in_cupboard(plan.job, plan.slots, minute, plan.slots.size)
      and trays <= cupboard.trays
  }

  var bookings = List<Booking>()
  for at, before in plan.job.steps {
    invariant every minute: Int {
      bookings.sum(booking => trays_during(booking, minute))
        == trays_in_cupboard(plan.job, plan.slots, minute, at)
    }

    hold = plan.job.hold_after(plan.slots, at) else continue
    step = Step {
      ..before,
      task: "Hold",
      minutes: hold.until - hold.from,
      need: :heat(cupboard.celsius),
      stays_in_from: none,
    }

    bookings.push(Booking { step, start: hold.from, end: hold.until, is_left_in: false })
  }

  bookings.sort_by(booking => booking.start)
  bookings
}

// All of a batch's trays go in as a step ends, and come out when the next step or serving is due.
pub spec fn is_hold_after(cupboard: Cupboard, plan: Plan, at: Int, booking: Booking) -> Bool {
  booking.step.batch == plan.job.steps[at].batch
    and booking.step.trays == plan.job.steps[at].trays
    and booking.step.need == :heat(cupboard.celsius)
    and booking.step.stays_in_from is none
    and booking.start == end_of(plan.job, plan.slots, at)
    and booking.end == due_after(plan.job, plan.slots, at)
    and booking.end == booking.start + booking.step.minutes
    and not booking.is_left_in
}

spec fn trays_during(booking: Booking, minute: Int) -> Int {
  if booking.start <= minute < booking.end { booking.step.trays } else { 0 }
}
