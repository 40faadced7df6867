// Decides which schedule the kitchen gets. The Python and the search only propose schedules, and
// nothing reaches the sheets without passing the check here.
import ./check
import ./rules { can_open_at, is_under_way, is_valid, trays_in_oven }
import ./schedule { Job, Slot }

pub type Source = old_planner | search

// A schedule that keeps every rule.
pub type Plan { pub readonly job: Job, pub readonly slots: List<Slot>, pub readonly source: Source }
  claim is_valid(@job, @slots)

// Returns the valid schedule that starts later, or the new one if they tie.
pub fn choose(job: Job, old_slots: [Slot], new_slots: [Slot]) -> Plan? {
  require old_slots.size == job.steps.size and new_slots.size == job.steps.size
  claim (result is not none) == (is_valid(job, old_slots) or is_valid(job, new_slots))
  claim if result is some(plan) {
    plan.job == job and plan.slots == if plan.source == :search { new_slots } else { old_slots }
  }

  // Whatever time was early enough for a valid schedule, old or new, is early enough for the plan.
  claim if result is some(plan) {
    every minute: Int {
      if (is_valid(job, old_slots) and can_open_at(job, old_slots, minute))
          or (is_valid(job, new_slots) and can_open_at(job, new_slots, minute)) {
        can_open_at(job, plan.slots, minute)
      }
    }
  }

  is_old_valid = check.faults(job, old_slots).is_empty()
  is_new_valid = check.faults(job, new_slots).is_empty()
  if is_old_valid
      and (not is_new_valid or job.kitchen_start(old_slots) > job.kitchen_start(new_slots)) {
    return Plan { job, slots: old_slots, source: :old_planner }
  }

  if is_new_valid { Plan { job, slots: new_slots, source: :search } } else { none }
}

// The harm that the rules are there to prevent. Look into the kitchen at any minute, and pick two
// steps that are under way in one place: they don't share a cook, or want different temperatures.
pub proof fn nothing_collides(plan: Plan, minute: Int, a: Size, b: Size) {
  require a < b < plan.slots.size and plan.slots[a].place == plan.slots[b].place
  require is_under_way(plan.job.steps[a], plan.slots[a], minute)
  require is_under_way(plan.job.steps[b], plan.slots[b], minute)
  claim plan.slots[a].place is not :cook(_)
  claim plan.job.steps[a].need == plan.job.steps[b].need
}

// In each minute from the start of one bake to the end of one that stays in after it, the batch is
// in the first one's oven. Its trays are counted there, and the oven isn't overfull.
pub proof fn never_leaves_its_oven(plan: Plan, at: Size, minute: Int) {
  require at + 1 < plan.slots.size and plan.job.steps[at + 1].stays_in_from is not none
  require plan.slots[at].start <= minute < plan.slots[at + 1].start + plan.job.steps[at + 1].minutes

  spec steps = plan.job.steps
  spec now = if is_under_way(steps[at], plan.slots[at], minute) { at } else { at + 1 }
  claim is_under_way(steps[now], plan.slots[now], minute)
  claim plan.slots[now].place == plan.slots[at].place
  claim plan.slots[at].place is :oven(oven)
    and steps[now].trays
      <= trays_in_oven(steps, plan.slots, oven, minute, plan.slots.size)
      <= plan.job.ovens[oven].trays
}

// When the guests sit down, nothing is still being made.
pub proof fn nothing_is_late(plan: Plan, at: Size) {
  require at < plan.slots.size
  claim plan.slots[at].start + plan.job.steps[at].minutes <= 0
  decreases plan.slots.size - at

  if not plan.job.steps[at].is_last { nothing_is_late(plan, at + 1) }
}
