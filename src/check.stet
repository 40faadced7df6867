// Finds the rules that a schedule breaks. Both the old schedule and the new one come through here.
import ./load { fullest_as_a_hold_starts, fullest_at_a_start, has_room, has_room_to_hold }
import ./menu { Oven }
import ./rules
import ./schedule { Job, Slot, Step, minutes_to_reach, wait_after }

// Each number is a position in the job's steps.
pub type Fault =
  | misplaced(Size)  // it has no cook or oven of the kind that it needs
  | unfinished(Size)  // it isn't over when the next step or serving is due
  | waits_too_long(Size)  // its dish waits for too long after it
  | held_too_long(Size)  // its dish is in the cupboard for too long after it
  | no_room_to_hold(Size)  // the cupboard has too many trays once its dish has gone in
  | held_too_long_in_all(Size)  // it ends a batch whose holds add up to too much
  | overfull(Size)  // its oven has too many trays once it has gone in
  | not_left_in(Size)  // it should stay in, and doesn't follow on in the same oven
  | slow_turn(Size)  // it stays in, and is over before its oven has reached its temperature
  | cook_clash(Size, Size)
  | heat_clash(Size, Size)  // one oven has both temperatures, or no time to change between them

pub fn faults(job: Job, slots: [Slot]) -> List<Fault> {
  require slots.size == job.steps.size
  claim result.is_empty() == rules.is_valid(job, slots)

  var found = List<Fault>()
  for at in 0..slots.size {
    if own_fault(job, slots, at) is some(fault) { found.push(fault) }
    if stay_fault(job, slots, at) is some(fault) { found.push(fault) }
    if not can_go_in_cupboard(job, slots, at) { found.push(:no_room_to_hold(at)) }
    if is_held_too_long_in_all(job, slots, at) { found.push(:held_too_long_in_all(at)) }
    for other in 0..at {
      invariant found.is_empty()
        == (is_faultless(job, slots, at, other)
          and every done in 0..at { is_faultless(job, slots, done, done) })

      if clash(job, slots, other, at) is some(fault) { found.push(fault) }
    }
  }

  proof fullest_at_a_start(job, slots)
  proof fullest_as_a_hold_starts(job, slots)
  found
}

// Whether a step has no fault of its own, and no clash with any of the first `others` steps.
spec fn is_faultless(job: Job, slots: [Slot], at: Int, others: Int) -> Bool {
  rules.is_in_place(job, slots, at)
    and rules.is_on_time(job, slots, at)
    and has_room(job, slots, at)
    and rules.is_left_in(job, slots, at)
    and rules.can_turn(job, slots, at)
    and has_room_to_hold(job, slots, at)
    and rules.is_within_total_hold(job, slots, at)
    and every other in 0..others { rules.can_coexist(job, slots, other, at) }
}

fn own_fault(job: Job, slots: [Slot], at: Size) -> Fault? {
  require at < slots.size and slots.size == job.steps.size
  claim (result is none)
    == (rules.is_in_place(job, slots, at)
      and rules.is_on_time(job, slots, at)
      and has_room(job, slots, at))

  step = job.steps[at]
  slot = slots[at]
  is_placed = match slot.place {
    :cook(number) => step.need is :hands and number < job.cooks.size
    :oven(number) => step.need is :heat(_) and number < job.ovens.size
    :counter => step.need is :nothing
  }

  if not is_placed { return :misplaced(at) }

  if slot.place is :oven(number)
      and trays_in(job.steps, slots, number, slot.start) > job.ovens[number].trays {
    return :overfull(at)
  }

  wait = wait_after(job.steps, slots, at)
  if wait < 0 { return :unfinished(at) }
  if job.can_hold(step) {
    return if wait > step.may_hold { :held_too_long(at) } else { none }
  }

  if wait > step.may_wait { :waits_too_long(at) } else { none }
}

fn stay_fault(job: Job, slots: [Slot], at: Size) -> Fault? {
  require at < slots.size and slots.size == job.steps.size
  claim (result is none) == (rules.is_left_in(job, slots, at) and rules.can_turn(job, slots, at))

  step = job.steps[at]
  before = step.stays_in_from else return none
  follows_on = at > 0
    and not job.steps[at - 1].is_last
    and job.steps[at - 1].need == :heat(before)
    and slots[at - 1].place == slots[at].place
    and wait_after(job.steps, slots, at - 1) == 0
  if not follows_on { return :not_left_in(at) }

  // `own_fault` reports a step that doesn't belong here.
  (some(heat), :oven(number)) = (step.heat(), slots[at].place) else return none
  oven = job.ovens.get(number) else return none
  if heat.turn_minutes(oven) > step.minutes { :slow_turn(at) } else { none }
}

fn trays_in(steps: [Step], slots: [Slot], oven: Size, minute: Int) -> Int {
  require slots.size == steps.size
  claim result == rules.trays_in_oven(steps, slots, oven, minute, slots.size)

  var trays = 0
  for at, slot in slots {
    if slot.place == :oven(oven) and slot.start <= minute < slot.start + steps[at].minutes {
      trays += steps[at].trays
    }
  }

  trays
}

// Whether the cupboard has room in the first minute of any hold after a step.
pub fn can_go_in_cupboard(job: Job, slots: [Slot], at: Size) -> Bool {
  require at < slots.size and slots.size == job.steps.size
  claim result == has_room_to_hold(job, slots, at)

  (some(cupboard), some(hold)) = (job.cupboard, job.hold_after(slots, at)) else return true
  var trays = 0
  for other, step in job.steps {
    if job.hold_after(slots, other) is some(inside) and inside.from <= hold.from < inside.until {
      trays += step.trays
    }
  }

  trays <= cupboard.trays
}

// A batch is judged at its last step, so that this fault follows any others about its holds.
fn is_held_too_long_in_all(job: Job, slots: [Slot], at: Size) -> Bool {
  require at < slots.size and slots.size == job.steps.size
  claim if result { not rules.is_within_total_hold(job, slots, at) }
  claim if not result and every done in 0..at + 1 { rules.is_on_time(job, slots, done) } {
    rules.is_within_total_hold(job, slots, at)
  }

  job.steps[at].is_last and job.hold_total(slots, at).excess() > 0
}

fn clash(job: Job, slots: [Slot], a: Size, b: Size) -> Fault? {
  require a < slots.size and b < slots.size and slots.size == job.steps.size
  claim (result is none) == rules.can_coexist(job, slots, a, b)

  if slots[a].place != slots[b].place { return none }

  (earlier, later) = if slots[a].start <= slots[b].start { (a, b) } else { (b, a) }
  delay = slots[later].start - slots[earlier].start
  match slots[a].place {
    :cook(_) => if delay < job.steps[earlier].minutes { return :cook_clash(a, b) }
    :oven(number) => if job.ovens.get(number) is some(oven)
        and not can_follow(oven, job.steps[earlier], job.steps[later], delay) {
      return :heat_clash(a, b)
    }
    :counter => {}
  }

  none
}

fn can_follow(oven: Oven, earlier: Step, later: Step, delay: Int) -> Bool {
  claim result == rules.can_bake_after(oven, earlier, later, delay)

  // `own_fault` reports a step that doesn't belong in an oven.
  (some(first), some(second)) = (earlier.heat(), later.heat()) else return true
  if second.is_turn() {
    if first == second and delay == 0 { return true }
  } else if first.celsius == second.celsius and delay >= first.turn_minutes(oven) {
    return true
  }

  delay >= earlier.minutes + minutes_to_reach(oven, first.celsius, second.before)
}
