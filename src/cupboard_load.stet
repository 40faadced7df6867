// The proof that the check needn't count the cupboard's trays in every minute.
import ./rules { end_of, is_cupboard_never_overfull, is_held, trays_in_cupboard }
import ./schedule { Job, Slot }

// Whether the cupboard is within its limit in the first minute of any hold after a step.
pub spec fn has_room_to_hold(job: Job, slots: [Slot], at: Int) -> Bool {
  cupboard = job.cupboard else return true
  not is_held(job, slots, at)
    or trays_in_cupboard(job, slots, end_of(job, slots, at), slots.size) <= cupboard.trays
}

// Like an oven, the cupboard only gets fuller when something goes in.
pub proof fn fullest_as_a_hold_starts(job: Job, slots: [Slot]) {
  require slots.size == job.steps.size
  claim is_cupboard_never_overfull(job, slots)
    == every at in 0..slots.size { has_room_to_hold(job, slots, at) }
}
