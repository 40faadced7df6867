// The proof that the check needn't count the cupboard's trays in every minute.
import ./rules { end_of, is_cupboard_never_overfull, is_held, trays_in_cupboard }
import ./schedule { Job, Slot }

// Whether the cupboard is within its limit in the first minute of any hold after a step.
pub spec fn has_room_to_hold(job: Job, slots: [Slot], at: Int) -> Bool {
  cupboard = job.cupboard else return true
  not is_held(job, slots, at)
    or trays_in_cupboard(job, slots, end_of(job, slots, at), slots.size) <= cupboard.trays
}

// Like an oven, the cupboard only gets fuller when something goes in.
pub proof fn fullest_as_a_hold_starts(job: Job, slots: [Slot]) {
  require slots.size == job.steps.size
  claim is_cupboard_never_overfull(job, slots)
    == every at in 0..slots.size { has_room_to_hold(job, slots, at) }

  if job.cupboard is some(cupboard)
      and every at in 0..slots.size { has_room_to_hold(job, slots, at) } {
    prove every minute: Int {
      trays_in_cupboard(job, slots, minute, slots.size) <= cupboard.trays
    } by {
      last = last_in(job, slots, minute, slots.size)
      since = if last >= 0 { end_of(job, slots, last) } else { minute }
      no_fuller_since(job, slots, since, minute, slots.size)
    }
  }
}

// Which of the first `count` steps had the last hold to start by `minute`, or -1 if none has.
spec fn last_in(job: Job, slots: [Slot], minute: Int, count: Int) -> Int {
  require 0 <= count <= slots.size and slots.size == job.steps.size
  claim -1 <= result < count
  claim if result >= 0 { has_gone_in(job, slots, result, minute) }
  claim every at in 0..count {
    if has_gone_in(job, slots, at, minute) {
      result >= 0 and end_of(job, slots, at) <= end_of(job, slots, result)
    }
  }

  if count == 0 { return -1 }
  at = count - 1
  last = last_in(job, slots, minute, at)
  is_later = has_gone_in(job, slots, at, minute)
    and (last < 0 or end_of(job, slots, at) > end_of(job, slots, last))
  if is_later { at } else { last }
}

spec fn has_gone_in(job: Job, slots: [Slot], at: Int, minute: Int) -> Bool {
  is_held(job, slots, at) and end_of(job, slots, at) <= minute
}

proof fn no_fuller_since(job: Job, slots: [Slot], since: Int, minute: Int, count: Int) {
  require 0 <= count <= slots.size and slots.size == job.steps.size and since <= minute
  require every at in 0..count {
    if has_gone_in(job, slots, at, minute) { end_of(job, slots, at) <= since }
  }

  claim trays_in_cupboard(job, slots, minute, count) <= trays_in_cupboard(job, slots, since, count)
  claim if every at in 0..count { not has_gone_in(job, slots, at, minute) } {
    trays_in_cupboard(job, slots, minute, count) == 0
  }

  if count > 0 { no_fuller_since(job, slots, since, minute, count - 1) }
}
