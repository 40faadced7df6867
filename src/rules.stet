// The kitchen's rules, as the proofs use them. None of this runs, and it calls none of the code
// that it judges. check.stet is proved to accept exactly the schedules that `is_valid` does.
import ./menu { Oven, room_celsius }
import ./schedule { Job, Slot, Step }

pub spec fn is_valid(job: Job, slots: [Slot]) -> Bool {
  slots.size == job.steps.size
    and every at in 0..slots.size { is_in_place(job, slots, at) and is_on_time(job, slots, at) }
    and every b in 0..slots.size {
      every a in 0..b { can_coexist(job, slots, a, b) }
    }
    and is_never_overfull(job, slots)
}

// A step has a cook or an oven that exists, if it needs one.
pub spec fn is_in_place(job: Job, slots: [Slot], at: Int) -> Bool {
  match job.steps[at].need {
    :hands => slots[at].place is :cook(number) and number < job.cooks.size
    :heat(_) => slots[at].place is :oven(number) and number < job.ovens.size
    :nothing => slots[at].place is :counter
  }
}

// A step is over when the next step or serving is due, and no longer before than its recipe
// permits.
pub spec fn is_on_time(job: Job, slots: [Slot], at: Int) -> Bool {
  step = job.steps[at]
  end = slots[at].start + step.minutes
  due = if step.is_last { 0 } else { slots[at + 1].start }
  end <= due <= end + step.may_wait
}

// Two steps in one place have to follow each other, unless they're resting or at one temperature.
pub spec fn can_coexist(job: Job, slots: [Slot], a: Int, b: Int) -> Bool {
  slots[a].place != slots[b].place
    or if slots[a].start <= slots[b].start {
      leaves_time(job, slots, a, b)
    } else {
      leaves_time(job, slots, b, a)
    }
}

pub spec fn leaves_time(job: Job, slots: [Slot], earlier: Int, later: Int) -> Bool {
  gap = slots[later].start - (slots[earlier].start + job.steps[earlier].minutes)
  match (slots[earlier].place, job.steps[earlier].need, job.steps[later].need) {
    (:cook(_), _, _) => gap >= 0
    (:oven(number), :heat(current), :heat(wanted)) if number < job.ovens.size =>
      current == wanted or can_reach(job.ovens[number], current, wanted, gap)
    else => true
  }
}

pub spec fn can_reach(oven: Oven, current: Int, wanted: Int, minutes: Int) -> Bool {
  minutes >= 0
    and wanted - current <= minutes * oven.heats_per_minute
    and current - wanted <= minutes * oven.cools_per_minute
}

pub spec fn is_never_overfull(job: Job, slots: [Slot]) -> Bool {
  every oven in 0..job.ovens.size {
    every minute: Int {
      trays_held(job.steps, slots, oven, minute, slots.size) <= job.ovens[oven].trays
    }
  }
}

// The trays that the first `count` steps have in an oven during one minute.
pub spec fn trays_held(steps: [Step], slots: [Slot], oven: Int, minute: Int, count: Int) -> Int {
  claim result >= 0

  if count <= 0 or count > slots.size or count > steps.size { return 0 }
  at = count - 1
  is_inside = slots[at].place is :oven(number)
    and number == oven
    and is_under_way(steps[at], slots[at], minute)
  trays_held(steps, slots, oven, minute, at) + if is_inside { steps[at].trays } else { 0 }
}

pub spec fn is_under_way(step: Step, slot: Slot, minute: Int) -> Bool {
  slot.start <= minute < slot.start + step.minutes
}

// Whether a schedule can be followed by people who arrive at `minute` to cold ovens.
pub spec fn can_open_at(job: Job, slots: [Slot], minute: Int) -> Bool {
  slots.size == job.steps.size
    and every at in 0..slots.size { can_prepare(job, job.steps[at], slots[at], minute) }
}

pub spec fn can_prepare(job: Job, step: Step, slot: Slot, minute: Int) -> Bool {
  if step.need is :heat(celsius) and slot.place is :oven(number) and number < job.ovens.size {
    return can_reach(job.ovens[number], room_celsius, celsius, slot.start - minute)
  }

  minute <= slot.start
}
