// The kitchen's rules, as the proofs use them. None of this runs, and it calls none of the code
// that it judges. check.stet is proved to accept exactly the schedules that `is_valid` does.
import ./menu { Oven, room_celsius }
import ./schedule { Job, Slot, Step }

pub spec fn is_valid(job: Job, slots: [Slot]) -> Bool {
  slots.size == job.steps.size
    and every at in 0..slots.size { is_in_place(job, slots, at) and is_on_time(job, slots, at) }
    and every at in 0..slots.size { is_left_in(job, slots, at) and can_turn(job, slots, at) }
    and every at in 0..slots.size { is_within_total_hold(job, slots, at) }
    and every b in 0..slots.size {
      every a in 0..b { can_coexist(job, slots, a, b) }
    }
    and is_never_overfull(job, slots)
    and is_cupboard_never_overfull(job, slots)
}

// A step has a cook or an oven that exists, if it needs one.
pub spec fn is_in_place(job: Job, slots: [Slot], at: Int) -> Bool {
  match job.steps[at].need {
    :hands => slots[at].place is :cook(number) and number < job.cooks.size
    :heat(_) => slots[at].place is :oven(number) and number < job.ovens.size
    :nothing => slots[at].place is :counter
  }
}

// A step is over when the next step or serving is due, and no longer before than its recipe
// permits, either outside or in the cupboard.
pub spec fn is_on_time(job: Job, slots: [Slot], at: Int) -> Bool {
  step = job.steps[at]
  wait = due_after(job, slots, at) - end_of(job, slots, at)
  0 <= wait <= if is_held(job, slots, at) { step.may_hold } else { step.may_wait }
}

pub spec fn end_of(job: Job, slots: [Slot], at: Int) -> Int {
  slots[at].start + job.steps[at].minutes
}

pub spec fn due_after(job: Job, slots: [Slot], at: Int) -> Int {
  if job.steps[at].is_last { 0 } else { slots[at + 1].start }
}

// Whether a batch spends its wait after a step in the cupboard.
pub spec fn is_held(job: Job, slots: [Slot], at: Int) -> Bool {
  step = job.steps[at]
  job.cupboard is not none
    and step.may_hold > step.may_wait
    and due_after(job, slots, at) - end_of(job, slots, at) > step.may_wait
}

// By the time that a batch is served, its holds add up to no more than its largest `may_hold`.
pub spec fn is_within_total_hold(job: Job, slots: [Slot], at: Int) -> Bool {
  not job.steps[at].is_last or minutes_held(job, slots, at) <= largest_may_hold(job.steps, at)
}

// The minutes of a batch's holds, up to and including any after this step.
pub spec fn minutes_held(job: Job, slots: [Slot], at: Int) -> Int {
  claim result >= 0

  if not (0 <= at < slots.size and slots.size == job.steps.size) { return 0 }
  earlier = if starts_batch(job.steps, at) { 0 } else { minutes_held(job, slots, at - 1) }
  wait = due_after(job, slots, at) - end_of(job, slots, at)
  earlier + if is_held(job, slots, at) { wait } else { 0 }
}

// The largest `may_hold` of a batch's steps, up to and including this one.
pub spec fn largest_may_hold(steps: [Step], at: Int) -> Int {
  claim result >= 0

  if not (0 <= at < steps.size) { return 0 }
  earlier = if starts_batch(steps, at) { 0 } else { largest_may_hold(steps, at - 1) }
  max(earlier, steps[at].may_hold)
}

pub spec fn starts_batch(steps: [Step], at: Int) -> Bool { at == 0 or steps[at - 1].is_last }

pub spec fn holds_nothing(job: Job, slots: [Slot]) -> Bool {
  slots.size == job.steps.size and every at in 0..slots.size { not is_held(job, slots, at) }
}

// A bake that stays in starts in the minute that its batch's last bake ends, and in the same oven.
pub spec fn is_left_in(job: Job, slots: [Slot], at: Int) -> Bool {
  before = job.steps[at].stays_in_from else return true
  at > 0
    and not job.steps[at - 1].is_last
    and job.steps[at - 1].need == :heat(before)
    and slots[at - 1].place == slots[at].place
    and slots[at - 1].start + job.steps[at - 1].minutes == slots[at].start
}

// An oven that's turned with a dish in reaches the new temperature by the end of the bake.
pub spec fn can_turn(job: Job, slots: [Slot], at: Int) -> Bool {
  :oven(number) = slots[at].place else return true
  number >= job.ovens.size
    or is_ready_after(job.ovens[number], job.steps[at], job.steps[at].minutes)
}

// Whether an oven has had time for a bake's turn, some minutes into it. Most bakes have no turn.
pub spec fn is_ready_after(oven: Oven, step: Step, minutes: Int) -> Bool {
  :heat(celsius) = step.need else return true
  can_reach(oven, step.stays_in_from else celsius, celsius, minutes)
}

// Two steps in one place have to follow each other, unless they're resting or can share an oven.
pub spec fn can_coexist(job: Job, slots: [Slot], a: Int, b: Int) -> Bool {
  slots[a].place != slots[b].place
    or if slots[a].start <= slots[b].start {
      leaves_time(job, slots, a, b)
    } else {
      leaves_time(job, slots, b, a)
    }
}

pub spec fn leaves_time(job: Job, slots: [Slot], earlier: Int, later: Int) -> Bool {
  delay = slots[later].start - slots[earlier].start
  match slots[earlier].place {
    :cook(_) => delay >= job.steps[earlier].minutes
    :oven(number) if number < job.ovens.size =>
      can_bake_after(job.ovens[number], job.steps[earlier], job.steps[later], delay)
    else => true
  }
}

// Whether one bake can start `delay` minutes after another does. The earlier has to be over, with
// time to change temperature, unless they bake at the same one. Then the later can join it once the
// oven is ready, or make the same turn in the same minute.
pub spec fn can_bake_after(oven: Oven, earlier: Step, later: Step, delay: Int) -> Bool {
  (:heat(current), :heat(wanted)) = (earlier.need, later.need) else return true
  before = later.stays_in_from else wanted
  if can_reach(oven, current, before, delay - earlier.minutes) { return true }
  if current != wanted { return false }
  if before == wanted { return is_ready_after(oven, earlier, delay) }
  earlier.stays_in_from == later.stays_in_from and delay == 0
}

pub spec fn can_reach(oven: Oven, current: Int, wanted: Int, minutes: Int) -> Bool {
  minutes >= 0
    and wanted - current <= minutes * oven.heats_per_minute
    and current - wanted <= minutes * oven.cools_per_minute
}

pub spec fn is_never_overfull(job: Job, slots: [Slot]) -> Bool {
  every oven in 0..job.ovens.size {
    every minute: Int {
      trays_in_oven(job.steps, slots, oven, minute, slots.size) <= job.ovens[oven].trays
    }
  }
}

// The trays that the first `count` steps have in an oven during one minute.
pub spec fn trays_in_oven(steps: [Step], slots: [Slot], oven: Int, minute: Int, count: Int) -> Int {
  claim result >= 0

  if count <= 0 or count > slots.size or count > steps.size { return 0 }
  at = count - 1
  is_inside = slots[at].place is :oven(number)
    and number == oven
    and is_under_way(steps[at], slots[at], minute)
  trays_in_oven(steps, slots, oven, minute, at) + if is_inside { steps[at].trays } else { 0 }
}

pub spec fn is_under_way(step: Step, slot: Slot, minute: Int) -> Bool {
  slot.start <= minute < slot.start + step.minutes
}

pub spec fn is_cupboard_never_overfull(job: Job, slots: [Slot]) -> Bool {
  cupboard = job.cupboard else return true
  every minute: Int {
    trays_in_cupboard(job, slots, minute, slots.size) <= cupboard.trays
  }
}

// The trays that are held after the first `count` steps, during one minute.
pub spec fn trays_in_cupboard(job: Job, slots: [Slot], minute: Int, count: Int) -> Int {
  claim result >= 0

  if count <= 0 or count > slots.size or slots.size != job.steps.size { return 0 }
  at = count - 1
  is_inside =
    is_held(job, slots, at) and end_of(job, slots, at) <= minute < due_after(job, slots, at)
  trays_in_cupboard(job, slots, minute, at) + if is_inside { job.steps[at].trays } else { 0 }
}

// Whether a schedule can be followed by people who arrive at `minute` to find everything cold.
pub spec fn can_open_at(job: Job, slots: [Slot], minute: Int) -> Bool {
  slots.size == job.steps.size
    and every at in 0..slots.size { can_prepare(job, job.steps[at], slots[at], minute) }
    and every at in 0..slots.size { can_warm_up(job, slots, at, minute) }
}

// A cupboard that's switched on at `minute` is hot in time for any hold after a step.
pub spec fn can_warm_up(job: Job, slots: [Slot], at: Int, minute: Int) -> Bool {
  cupboard = job.cupboard else return true
  not is_held(job, slots, at)
    or cupboard.celsius - room_celsius
      <= (end_of(job, slots, at) - minute) * cupboard.heats_per_minute
}

pub spec fn can_prepare(job: Job, step: Step, slot: Slot, minute: Int) -> Bool {
  if step.need is :heat(celsius) and slot.place is :oven(number) and number < job.ovens.size {
    before = step.stays_in_from else celsius
    return can_reach(job.ovens[number], room_celsius, before, slot.start - minute)
  }

  minute <= slot.start
}
