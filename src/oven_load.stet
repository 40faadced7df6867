// The proof that the check needn't count an oven's trays in every minute.
import ./rules
import ./schedule { Job, Slot, Step }

// Whether a step's oven, if it has one, is within its limit just after the step has gone in.
pub spec fn has_room(job: Job, slots: [Slot], at: Int) -> Bool {
  :oven(oven) = slots[at].place else return true
  oven >= job.ovens.size
    or rules.trays_in_oven(job.steps, slots, oven, slots[at].start, slots.size)
      <= job.ovens[oven].trays
}

// An oven only gets fuller when something goes in, so those are the only times to count its trays.
pub proof fn fullest_at_a_start(job: Job, slots: [Slot]) {
  require slots.size == job.steps.size
  claim rules.is_never_overfull(job, slots)
    == every at in 0..slots.size { has_room(job, slots, at) }

  if every at in 0..slots.size { has_room(job, slots, at) } {
    prove every oven in 0..job.ovens.size {
      every minute: Int {
        rules.trays_in_oven(job.steps, slots, oven, minute, slots.size) <= job.ovens[oven].trays
      }
    } by {
      last = last_in(slots, oven, minute, slots.size)
      no_fuller_since(
        job.steps,
        slots,
        oven,
        if last >= 0 { slots[last].start } else { minute },
        minute,
        slots.size,
      )
    }
  }
}

// Which of the first `count` steps was the last to go into an oven by `minute`, or -1 if none has.
spec fn last_in(slots: [Slot], oven: Int, minute: Int, count: Int) -> Int {
  claim -1 <= result < slots.size
  claim if result >= 0 { has_gone_in(slots[result], oven, minute) }
  claim if count <= slots.size {
    every at in 0..count {
      if has_gone_in(slots[at], oven, minute) {
        result >= 0 and slots[at].start <= slots[result].start
      }
    }
  }

  if count <= 0 or count > slots.size { return -1 }
  at = count - 1
  last = last_in(slots, oven, minute, at)
  is_later =
    has_gone_in(slots[at], oven, minute) and (last < 0 or slots[at].start > slots[last].start)
  if is_later { at } else { last }
}

spec fn has_gone_in(slot: Slot, oven: Int, minute: Int) -> Bool {
  slot.place is :oven(number) and number == oven and slot.start <= minute
}

proof fn no_fuller_since(
  steps: [Step],
  slots: [Slot],
  oven: Int,
  since: Int,
  minute: Int,
  count: Int,
) {
  require 0 <= count <= slots.size and slots.size == steps.size and since <= minute
  require every at in 0..count {
    if has_gone_in(slots[at], oven, minute) { slots[at].start <= since }
  }

  claim rules.trays_in_oven(steps, slots, oven, minute, count)
    <= rules.trays_in_oven(steps, slots, oven, since, count)
  claim if every at in 0..count { not has_gone_in(slots[at], oven, minute) } {
    rules.trays_in_oven(steps, slots, oven, minute, count) == 0
  }

  if count > 0 {
    no_fuller_since(steps, slots, oven, since, minute, count - 1)
  }
}
