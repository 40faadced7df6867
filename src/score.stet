// What makes one proposal better than another.
import ./schedule { Job, Slot, wait_after }

// A schedule that's better has a lower score. The fields are in order of importance.
pub data Score {
  excess: Int,      // how far it is from keeping the rules on waiting, which is 0 if it keeps them
  lead: Int,        // the minutes from the kitchen's start to serving
  total_held: Int,  // the minutes that batches spend in the cupboard
  total_wait: Int,  // the minutes that batches wait, in the cupboard or outside
}

pub Score is Ordered

// The excess adds up the minutes by which waits are too long, those by which a batch's holds are
// too long in all, and `overload`, which is the minutes that trays spend in the cupboard without
// room.
pub fn score_of(job: Job, slots: [Slot], overload: Int = 0) -> Score {
  var excess = overload, total_held = 0, total_wait = 0
  for at, step in job.steps {
    wait = wait_after(job.steps, slots, at)
    excess += max(wait - job.longest_wait(step), 0)
    if job.is_hold(step, wait) { total_held += wait }
    total_wait += wait

    // The search scores every order that it tries, so it saves adding up a batch's holds while
    // nothing has been held. Their excess would be 0.
    if step.is_last and total_held > 0 { excess += job.hold_total(slots, at).excess() }
  }

  Score { excess, lead: -job.kitchen_start(slots), total_held, total_wait }
}
