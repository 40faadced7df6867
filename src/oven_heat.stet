// The harm that the dial's settings are there to prevent: food in an oven that's too hot or cold.
// This follows a thermometer in the oven from minute to minute, knowing only when the dial is
// turned and to what. It uses none of the code's sums for how long a change takes.
import ./dial { Setting, celsius_before, covers, cupboard_settings, leave_time, settings_for }
import ./menu { Oven, room_celsius }
import ./plan { Plan }
import ./rules { can_reach, due_after, end_of }

// The thermometer shows a dish's temperature from the moment it goes in until it comes out. The one
// exception is a dish that stays in, until the oven has had time to make its turn.
pub proof fn every_bake_is_at_its_temperature(plan: Plan, at: Size, number: Size, minute: Int) {
  require at < plan.slots.size
    and plan.slots[at].place == :oven(number)
    and number < plan.job.ovens.size
  require plan.slots[at].start <= minute <= plan.slots[at].start + plan.job.steps[at].minutes
  require if plan.job.steps[at].stays_in_from is some(before)
      and plan.job.steps[at].need is :heat(celsius) {
    can_reach(plan.job.ovens[number], before, celsius, minute - plan.slots[at].start)
  }

  claim if settings_for(plan, number) returns settings {
    plan.job.steps[at].need is :heat(celsius)
      and thermometer(plan.job.ovens[number], settings, minute) == celsius
  }

  if settings_for(plan, number) returns settings {
    prove every which in 0..settings.size {
      if covers(plan.job.ovens[number], settings[which], plan.job.steps[at], plan.slots[at].start) {
        thermometer(plan.job.ovens[number], settings, minute) == settings[which].celsius
      }
    } by {
      holds_once_ready(plan.job.ovens[number], settings, which, minute)
    }
  }
}

// It also shows what the dial says at each "Ready at" time.
pub proof fn ready_means_ready(plan: Plan, number: Size) {
  require number < plan.job.ovens.size
  claim if settings_for(plan, number) returns settings {
    every setting in settings {
      thermometer(plan.job.ovens[number], settings, setting.ready) == setting.celsius
    }
  }

  if settings_for(plan, number) returns settings {
    prove every which in 0..settings.size {
      thermometer(plan.job.ovens[number], settings, settings[which].ready)
        == settings[which].celsius
    } by {
      holds_once_ready(plan.job.ovens[number], settings, which, settings[which].ready)
    }
  }
}

// A dish that waits for longer than it may outside is kept safe. From the end of its step until
// it's wanted again, a thermometer in the cupboard shows the menu's temperature, which is 63 or
// more.
pub proof fn every_long_wait_is_hot(plan: Plan, at: Size, minute: Int) {
  require at < plan.slots.size
  require end_of(plan.job, plan.slots, at) <= minute <= due_after(plan.job, plan.slots, at)
  require due_after(plan.job, plan.slots, at) - end_of(plan.job, plan.slots, at)
    > plan.job.steps[at].may_wait

  claim plan.job.cupboard is some(cupboard) and cupboard.celsius >= 63
  claim if plan.job.cupboard is some(cupboard)
      and cupboard_settings(plan, cupboard) returns settings {
    thermometer(cupboard.as_oven(), settings, minute) == cupboard.celsius
  }

  if plan.job.cupboard is some(cupboard) and cupboard_settings(plan, cupboard) returns settings {
    prove every which in 0..settings.size {
      if settings[which].ready <= minute <= settings[which].until {
        thermometer(cupboard.as_oven(), settings, minute) == settings[which].celsius
      }
    } by {
      holds_once_ready(cupboard.as_oven(), settings, which, minute)
    }
  }
}

// An oven is cold until it's switched on. Then each minute takes it toward what the dial says.
spec fn thermometer(oven: Oven, settings: [Setting], minute: Int) -> Int {
  decreases if settings.is_empty() { 0 } else { minute - settings[0].from }

  if settings.is_empty() or minute <= settings[0].from { return room_celsius }
  before = thermometer(oven, settings, minute - 1)
  wanted = dial_at(settings, settings.size, minute - 1)
  wanted.clamp(before - oven.cools_per_minute, before + oven.heats_per_minute)
}

// Where the first `count` settings have left the dial at `minute`. Off is room temperature.
spec fn dial_at(settings: [Setting], count: Int, minute: Int) -> Int {
  if count <= 0 or count > settings.size { return room_celsius }
  last = settings[count - 1]
  if minute < last.from { return dial_at(settings, count - 1, minute) }
  if minute < last.until { last.celsius } else { room_celsius }
}

proof fn holds_once_ready(oven: Oven, settings: [Setting], at: Int, minute: Int) {
  require leave_time(oven, settings) and 0 <= at < settings.size
  require settings[at].ready <= minute <= settings[at].until
  claim thermometer(oven, settings, minute) == settings[at].celsius
  decreases at

  setting = settings[at]
  if at > 0 {
    emptied = settings[at - 1].until
    holds_once_ready(oven, settings, at - 1, emptied)
    approaches(oven, settings, at - 1, room_celsius, emptied, setting.from - emptied)
  }

  approaches(oven, settings, at, setting.celsius, setting.from, minute - setting.from)
}

// After the dial is turned to a setting, or off at its end, the oven changes at its full rate until
// it gets there.
proof fn approaches(
  oven: Oven,
  settings: [Setting],
  at: Int,
  wanted: Int,
  since: Int,
  minutes: Int,
) {
  require leave_time(oven, settings) and 0 <= at < settings.size
  require minutes >= 0 and since >= settings[at].from
  require if wanted != room_celsius {
    wanted == settings[at].celsius and since + minutes <= settings[at].until
  } else {
    at + 1 < settings.size and settings[at].until <= since <= settings[at + 1].from - minutes
  }

  spec start = thermometer(oven, settings, since)
  claim thermometer(oven, settings, since + minutes) == min(
    max(wanted, start - minutes * oven.cools_per_minute),
    start + minutes * oven.heats_per_minute,
  )

  decreases minutes

  if minutes > 0 {
    approaches(oven, settings, at, wanted, since, minutes - 1)
    in_order(oven, settings, 0, at)
    is_left_alone(oven, settings, at, settings.size, since + minutes - 1)
  }
}

proof fn is_left_alone(oven: Oven, settings: [Setting], at: Int, count: Int, minute: Int) {
  require leave_time(oven, settings) and 0 <= at < count <= settings.size
  require at + 1 == settings.size or minute < settings[at + 1].from
  claim dial_at(settings, count, minute) == dial_at(settings, at + 1, minute)
  decreases count

  if at < count - 1 {
    in_order(oven, settings, at + 1, count - 1)
    is_left_alone(oven, settings, at, count - 1, minute)
  }
}

proof fn in_order(oven: Oven, settings: [Setting], a: Int, b: Int) {
  require leave_time(oven, settings) and 0 <= a <= b < settings.size
  claim settings[a].from <= settings[b].from and settings[a].until <= settings[b].until
  decreases b - a

  if a < b { in_order(oven, settings, a, b - 1) }
}
