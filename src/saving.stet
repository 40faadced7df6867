// Decides whether holding food saves enough time to be worth drying it out.
import ./check
import ./crew
import ./menu { Count }
import ./schedule { Job, Slot }
import ./score { score_of }
import ./search

// A schedule that holds nothing, and how many minutes later the kitchen could start by holding.
pub data Unheld { slots: List<Slot>, saving: Int }

// Returns the schedule to take in place of `found`, which the search made with the cupboard, if
// holding food would save less than the menu's `min_saving`.
pub fn unheld_instead(job: Job, old_slots: [Slot], found: [Slot], lookups: Int) -> Unheld? {
  min_saving = try job.cupboard?.min_saving

  // Even if `found` holds nothing, the search may do better when there's no cupboard to try.
  without = search.propose(job.without_cupboard(), old_slots, lookups)
  var proposals: List<List<Slot>> = [found, without]
  if check.faults(job, old_slots).is_empty() {
    var reassigned = copy old_slots
    crew.assign_cooks(job, edit reassigned)
    proposals.push(reassigned)
  }

  weigh(job, min_saving, old_slots, found, proposals)
}

// Of the proposals that are valid and hold nothing, returns the best. It returns none if there's no
// such proposal, or if it's better to go on with `found`.
fn weigh(
  job: Job,
  min_saving: Count,
  old_slots: [Slot],
  found: [Slot],
  proposals: [List<Slot>],
) -> Unheld? {
  bare = job.without_cupboard()
  slots = try proposals
    .filter(proposal => check.faults(bare, proposal).is_empty())
    .min_by(proposal => score_of(job, proposal))
  start = job.kitchen_start(slots)

  // However little it saves, the kitchen never starts earlier than under a valid old schedule.
  if minutes_later(job, old_slots, start) > 0 { return none }

  saving = minutes_later(job, found, start)
  if saving < min_saving { Unheld { slots, saving } } else { none }
}

// How much later than `start` a schedule lets the kitchen start. One that's invalid gains nothing.
fn minutes_later(job: Job, slots: [Slot], start: Int) -> Int {
  if check.faults(job, slots).is_empty() { max(job.kitchen_start(slots) - start, 0) } else { 0 }
}
