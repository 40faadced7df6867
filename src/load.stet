// The proof that the check needn't count the trays in every minute. An oven or the cupboard only
// gets fuller when something goes in, so those are the only times to count them.
import ./rules { end_of, is_held, trays_in_cupboard, trays_in_oven }
import ./schedule { Job, Slot }

// Whether a step's oven, if it has one, is within its limit just after the step has gone in.
pub spec fn has_room(job: Job, slots: [Slot], at: Int) -> Bool {
  :oven(oven) = slots[at].place else return true
  oven >= job.ovens.size
    or trays_in_oven(job.steps, slots, oven, slots[at].start, slots.size) <= job.ovens[oven].trays
}

// Whether the cupboard is within its limit in the first minute of any hold after a step.
pub spec fn has_room_to_hold(job: Job, slots: [Slot], at: Int) -> Bool {
  cupboard = job.cupboard else return true
  not is_held(job, slots, at)
    or trays_in_cupboard(job, slots, end_of(job, slots, at), slots.size) <= cupboard.trays
}

pub proof fn fullest_at_a_start(job: Job, slots: [Slot]) {
  require slots.size == job.steps.size
  claim rules.is_never_overfull(job, slots)
    == every at in 0..slots.size { has_room(job, slots, at) }

  if every at in 0..slots.size { has_room(job, slots, at) } {
    prove every oven in 0..job.ovens.size {
      every minute: Int {
        trays_in_oven(job.steps, slots, oven, minute, slots.size) <= job.ovens[oven].trays
      }
    } by {
      fullest_as_something_goes_in(job, slots, :oven(oven), job.ovens[oven].trays, minute)
    }
  }
}

pub proof fn fullest_as_a_hold_starts(job: Job, slots: [Slot]) {
  require slots.size == job.steps.size
  claim rules.is_cupboard_never_overfull(job, slots)
    == every at in 0..slots.size { has_room_to_hold(job, slots, at) }

  if job.cupboard is some(cupboard)
      and every at in 0..slots.size { has_room_to_hold(job, slots, at) } {
    prove every minute: Int {
      trays_in_cupboard(job, slots, minute, slots.size) <= cupboard.trays
    } by {
      fullest_as_something_goes_in(job, slots, :cupboard, cupboard.trays, minute)
    }
  }
}

spec type Appliance = oven(Int) | cupboard

// Whether a step's trays go in at all, for its bake or for a hold after it.
spec fn goes_in(job: Job, slots: [Slot], appliance: Appliance, at: Int) -> Bool {
  match appliance {
    :oven(oven) => slots[at].place is :oven(number) and number == oven
    :cupboard => is_held(job, slots, at)
  }
}

spec fn minute_in(job: Job, slots: [Slot], appliance: Appliance, at: Int) -> Int {
  match appliance {
    :oven(_) => slots[at].start
    :cupboard => end_of(job, slots, at)
  }
}

// The trays that the first `count` steps have in there during one minute.
spec fn trays_in(job: Job, slots: [Slot], appliance: Appliance, minute: Int, count: Int) -> Int {
  match appliance {
    :oven(oven) => trays_in_oven(job.steps, slots, oven, minute, count)
    :cupboard => trays_in_cupboard(job, slots, minute, count)
  }
}

// The argument itself. In any minute, there are no more trays than when the last ones went in.
proof fn fullest_as_something_goes_in(
  job: Job,
  slots: [Slot],
  appliance: Appliance,
  room: Int,
  minute: Int,
) {
  require slots.size == job.steps.size and room >= 0
  require every at in 0..slots.size {
    if goes_in(job, slots, appliance, at) {
      trays_in(job, slots, appliance, minute_in(job, slots, appliance, at), slots.size) <= room
    }
  }

  claim trays_in(job, slots, appliance, minute, slots.size) <= room

  last = last_in(job, slots, appliance, minute, slots.size)
  since = if last >= 0 { minute_in(job, slots, appliance, last) } else { minute }
  no_fuller_since(job, slots, appliance, since, minute, slots.size)
}

spec fn has_gone_in(job: Job, slots: [Slot], appliance: Appliance, at: Int, minute: Int) -> Bool {
  goes_in(job, slots, appliance, at) and minute_in(job, slots, appliance, at) <= minute
}

// Which of the first `count` steps was the last to go in by `minute`, or -1 if none has.
spec fn last_in(job: Job, slots: [Slot], appliance: Appliance, minute: Int, count: Int) -> Int {
  require 0 <= count <= slots.size and slots.size == job.steps.size
  claim -1 <= result < count
  claim if result >= 0 { has_gone_in(job, slots, appliance, result, minute) }
  claim every at in 0..count {
    if has_gone_in(job, slots, appliance, at, minute) {
      result >= 0
        and minute_in(job, slots, appliance, at) <= minute_in(job, slots, appliance, result)
    }
  }

  if count == 0 { return -1 }
  at = count - 1
  last = last_in(job, slots, appliance, minute, at)
  is_later = has_gone_in(job, slots, appliance, at, minute)
    and (last < 0 or minute_in(job, slots, appliance, at) > minute_in(job, slots, appliance, last))
  if is_later { at } else { last }
}

proof fn no_fuller_since(
  job: Job,
  slots: [Slot],
  appliance: Appliance,
  since: Int,
  minute: Int,
  count: Int,
) {
  require 0 <= count <= slots.size and slots.size == job.steps.size and since <= minute
  require every at in 0..count {
    if has_gone_in(job, slots, appliance, at, minute) {
      minute_in(job, slots, appliance, at) <= since
    }
  }

  claim trays_in(job, slots, appliance, minute, count)
    <= trays_in(job, slots, appliance, since, count)
  claim if every at in 0..count { not has_gone_in(job, slots, appliance, at, minute) } {
    trays_in(job, slots, appliance, minute, count) == 0
  }

  if count > 0 {
    no_fuller_since(job, slots, appliance, since, minute, count - 1)
  }
}
