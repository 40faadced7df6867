// Decides whether holding food saves enough time to be worth drying it out.
import ./check
import ./menu { Count }
import ./schedule { Job, Slot }
import ./score { score_of }

// A schedule that holds nothing, and how many minutes later the kitchen could start by holding.
pub data Unheld { slots: List<Slot>, saving: Int }

// Of the proposals that are valid and hold nothing, returns the best. It returns none if there's no
// such proposal, or if it's better to go on with `found`, which the search made with the cupboard.
pub fn weigh(
  job: Job,
  min_saving: Count,
  old_slots: [Slot],
  found: [Slot],
  proposals: [List<Slot>],
) -> Unheld? {
  bare = job.without_cupboard()
  slots = try proposals
    .filter(proposal => check.faults(bare, proposal).is_empty())
    .min_by(proposal => score_of(job, proposal))
  start = job.kitchen_start(slots)

  // However little it saves, the kitchen never starts earlier than under a valid old schedule.
  if minutes_later(job, old_slots, start) > 0 { return none }

  saving = minutes_later(job, found, start)
  if saving < min_saving { Unheld { slots, saving } } else { none }
}

// How much later than `start` a schedule lets the kitchen start. One that's invalid gains nothing.
fn minutes_later(job: Job, slots: [Slot], start: Int) -> Int {
  if check.faults(job, slots).is_empty() { max(job.kitchen_start(slots) - start, 0) } else { 0 }
}
