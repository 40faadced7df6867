// Works out when an oven or the cupboard is switched on, turned to another temperature and switched
// off.
import ./bookings { Booking, bookings_at, holds_in }
import ./menu { Celsius, Cupboard, Oven, room_celsius }
import ./plan { Plan }
import ./rules {
  can_bake_after, can_open_at, can_reach, due_after, end_of, is_held, is_ready_after,
}
import ./schedule { Step, minutes_to_reach }

// An empty oven isn't switched off for less time than this.
const min_minutes_off = 60

// The dial is turned at `from`. At `until` the oven is switched off, unless the next setting takes
// over then.
pub data Setting { celsius: Celsius, from: Int, ready: Int, until: Int }

// An oven is switched on as late as it can be. Its dial is turned as soon as the last bake at the
// old temperature is over, unless there's time to switch it off and let it go cold.
pub fn settings_for(plan: Plan, number: Size) -> List<Setting> {
  require number < plan.job.ovens.size
  claim leave_time(plan.job.ovens[number], result)
  claim every at, slot in plan.slots {
    if slot.place == :oven(number) {
      any setting in result {
        covers(plan.job.ovens[number], setting, plan.job.steps[at], slot.start)
      }
    }
  }

  // Nobody has to come in before the kitchen's start to switch it on.
  claim every minute: Int {
    if can_open_at(plan.job, plan.slots, minute) and result.size > 0 { minute <= result[0].from }
  }

  // It's off for any hour or more that its bakes can spare.
  claim every off: Int, on: Int {
    if on - off >= 60 and every at, slot in plan.slots {
      if slot.place == :oven(number) {
        can_spare(plan.job.ovens[number], plan.job.steps[at], slot.start, off, on)
      }
    } {
      every setting in result { setting.until <= off or on <= setting.from }
    }
  }

  bakes = bookings_at(:oven(number), plan)
  settings_for_bakes(plan.job.ovens[number], bakes)
}

// The cupboard is run as an oven would be, if its holds were bakes.
pub fn cupboard_settings(plan: Plan, cupboard: Cupboard) -> List<Setting> {
  require plan.job.cupboard == cupboard
  claim leave_time(cupboard.as_oven(), result)
  claim every at in 0..plan.slots.size {
    if is_held(plan.job, plan.slots, at) {
      any setting in result {
        setting.celsius == cupboard.celsius
          and setting.ready <= end_of(plan.job, plan.slots, at)
          and due_after(plan.job, plan.slots, at) <= setting.until
      }
    }
  }

  // Nobody has to come in before the kitchen's start to switch it on.
  claim every minute: Int {
    if can_open_at(plan.job, plan.slots, minute) and result.size > 0 { minute <= result[0].from }
  }

  // It's off for any hour or more that its holds can spare.
  claim every off: Int, on: Int {
    if on - off >= 60 and every at in 0..plan.slots.size {
      if is_held(plan.job, plan.slots, at) { can_hold_spare(cupboard, plan, at, off, on) }
    } {
      every setting in result { setting.until <= off or on <= setting.from }
    }
  }

  settings_for_bakes(cupboard.as_oven(), holds_in(cupboard, plan))
}

fn settings_for_bakes(oven: Oven, bakes: [Booking]) -> List<Setting> {
  proved require every bake in bakes {
    bake.step.need is :heat(_)
      and bake.end == bake.start + bake.step.minutes
      and is_ready_after(oven, bake.step, bake.step.minutes)
  }

  proved require every b in 0..bakes.size {
    if bakes[b].step.stays_in_from is some(before) {
      any a in 0..b {
        bakes[a].end == bakes[b].start and bakes[a].step.need == :heat(before)
      }
    }
  }

  proved require every b in 0..bakes.size {
    every a in 0..b { can_follow(oven, bakes[a], bakes[b]) }
  }

  claim leave_time(oven, result)
  claim every bake in bakes {
    any setting in result { covers(oven, setting, bake.step, bake.start) }
  }

  claim result.is_empty() == bakes.is_empty()
  claim if bakes.size > 0 and bakes[0].step.need is :heat(celsius) {
    result[0].from == bakes[0].start - minutes_to_reach(oven, room_celsius, celsius)
  }

  claim every off: Int, on: Int {
    if on - off >= 60 and every bake in bakes { can_spare(oven, bake.step, bake.start, off, on) } {
      every setting in result { setting.until <= off or on <= setting.from }
    }
  }

  first = bakes.first() else return []
  var settings = List<Setting>(), current = from_cold(oven, first)
  for at, bake in bakes {
    // Each bake so far is covered, by the current setting or an earlier one.
    invariant every done in 0..at {
      covers(oven, current, bakes[done].step, bakes[done].start)
        or any setting in settings { covers(oven, setting, bakes[done].step, bakes[done].start) }
    }

    // The current setting lasts until the last of them is over.
    invariant every done in 0..at {
      bakes[done].end < current.until
        or (bakes[done].end == current.until and bakes[done].step.need == :heat(current.celsius))
    }

    // Each bake to come can join the current setting, or leaves time to change after it.
    invariant every later in at..bakes.size {
      can_join(oven, current, bakes[later].step, bakes[later].start)
        or (bakes[later].step.heat() is some(heat)
          and can_reach(oven, current.celsius, heat.before, bakes[later].start - current.until))
    }

    // The oven has been off for each stretch that can be spared, or is free to go off for it.
    invariant every off: Int, on: Int {
      if on - off >= 60
          and every any_bake in bakes { can_spare(oven, any_bake.step, any_bake.start, off, on) } {
        every setting in settings { setting.until <= off or on <= setting.from }
          and (on <= current.from
            or (current.until <= off
              and can_reach(oven, current.celsius, room_celsius, on - current.until)))
      }
    }

    wanted = celsius_of(bake)
    restart = from_cold(oven, bake)
    cooling = minutes_to_reach(oven, current.celsius, room_celsius)
    if restart.from - current.until >= max(min_minutes_off, cooling) {
      settings.push(current)
      current = restart
    } else if wanted != current.celsius {
      settings.push(current)
      ready = current.until + minutes_to_reach(oven, current.celsius, wanted)
      current = Setting { celsius: wanted, from: current.until, ready, until: bake.end }
    }

    current.until = max(current.until, bake.end)
  }

  settings.push(current)
  settings
}

// Switches a cold oven on at the last minute for a bake.
fn from_cold(oven: Oven, bake: Booking) -> Setting {
  celsius = celsius_of(bake)
  from = bake.start - minutes_to_reach(oven, room_celsius, celsius)
  Setting { celsius, from, ready: bake.start, until: bake.end }
}

fn celsius_of(bake: Booking) -> Celsius {
  :heat(celsius) = bake.step.need else panic("a Plan only has bakes in its ovens")
  celsius
}

// Each setting takes over from the one before, or from an oven that has been off for an hour and
// has gone cold. It lasts until the oven has had time to get ready.
pub spec fn leave_time(oven: Oven, settings: [Setting]) -> Bool {
  every at, setting in settings {
    (at == 0
        or setting.from == settings[at - 1].until
        or goes_cold(oven, settings[at - 1], setting))
      and can_reach(
        oven,
        celsius_before(settings, at),
        setting.celsius,
        setting.ready - setting.from,
      )
      and setting.ready <= setting.until
  }
}

spec fn goes_cold(oven: Oven, before: Setting, after: Setting) -> Bool {
  minutes_off = after.from - before.until
  minutes_off >= 60 and can_reach(oven, before.celsius, room_celsius, minutes_off)
}

pub spec fn celsius_before(settings: [Setting], at: Int) -> Int {
  if at <= 0 or settings[at - 1].until < settings[at].from {
    room_celsius
  } else {
    settings[at - 1].celsius
  }
}

// The oven is ready for a bake, and is left alone until that's over.
pub spec fn covers(oven: Oven, setting: Setting, step: Step, start: Int) -> Bool {
  can_join(oven, setting, step, start) and start + step.minutes <= setting.until
}

// The oven is ready at a bake's temperature before it starts. If it has a turn, the dial is turned
// as it starts, and the oven is ready as soon as it can be.
spec fn can_join(oven: Oven, setting: Setting, step: Step, start: Int) -> Bool {
  heat = step.heat() else return false
  heat.celsius == setting.celsius
    and setting.ready <= start + heat.turn_minutes(oven)
    and (heat.before == heat.celsius or setting.from == start)
}

// A bake is out by `off`, with time for its oven to go cold by `on`. Or else it goes in late enough
// for an oven that's switched on at `on`.
spec fn can_spare(oven: Oven, step: Step, start: Int, off: Int, on: Int) -> Bool {
  :heat(celsius) = step.need else return false
  end = start + step.minutes
  (end <= off and can_reach(oven, celsius, room_celsius, on - end))
    or can_reach(oven, room_celsius, step.stays_in_from else celsius, start - on)
}

// The same, for the hold after a step.
spec fn can_hold_spare(cupboard: Cupboard, plan: Plan, at: Int, off: Int, on: Int) -> Bool {
  start = end_of(plan.job, plan.slots, at)
  end = due_after(plan.job, plan.slots, at)
  (end <= off and can_reach(cupboard.as_oven(), cupboard.celsius, room_celsius, on - end))
    or can_reach(cupboard.as_oven(), room_celsius, cupboard.celsius, start - on)
}

// What a valid schedule guarantees of two bakes in one oven.
spec fn can_follow(oven: Oven, earlier: Booking, later: Booking) -> Bool {
  earlier.start <= later.start
    and can_bake_after(oven, earlier.step, later.step, later.start - earlier.start)
}
