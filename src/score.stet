// What makes one proposal better than another.
import ./schedule { Job, Slot, wait_after }

// A schedule that's better has a lower score. The fields are in order of importance.
pub data Score { excess_wait: Int, lead: Int, total_held: Int, total_wait: Int }

pub Score is Ordered

// `overload` is the minutes that trays spend in the cupboard without room, which count as excess.
pub fn score_of(job: Job, slots: [Slot], overload: Int = 0) -> Score {
  var excess_wait = overload, total_held = 0, total_wait = 0
  for at, step in job.steps {
    wait = wait_after(job.steps, slots, at)
    excess_wait += max(wait - job.longest_wait(step), 0)
    if job.can_hold(step) and wait > step.may_wait { total_held += wait }
    total_wait += wait
    if step.is_last and total_held > 0 { excess_wait += job.holding(slots, at).excess() }
  }

  Score { excess_wait, lead: -job.kitchen_start(slots), total_held, total_wait }
}
