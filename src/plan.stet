// Decides which schedule the kitchen gets. The Python and the search only propose schedules, and
// nothing reaches the sheets without passing the check here.
import ./check
import ./schedule { Job, Slot }

pub type Source = old_planner | search

// A schedule that keeps every rule.
pub type Plan { pub readonly job: Job, pub readonly slots: List<Slot>, pub readonly source: Source }

// Returns the valid schedule that starts later, or the new one if they tie.
pub fn choose(job: Job, old_slots: [Slot], new_slots: [Slot]) -> Plan? {
  require old_slots.size == job.steps.size and new_slots.size == job.steps.size

  is_old_valid = check.faults(job, old_slots).is_empty()
  is_new_valid = check.faults(job, new_slots).is_empty()
  if is_old_valid
      and (not is_new_valid or job.kitchen_start(old_slots) > job.kitchen_start(new_slots)) {
    return Plan { job, slots: old_slots, source: :old_planner }
  }

  if is_new_valid { Plan { job, slots: new_slots, source: :search } } else { none }
}
