// Decides whether holding food saves enough time to be worth drying it out.
import ./check
import ./crew
import ./menu { Count }
import ./rules { can_open_at, due_after, end_of, holds_nothing, is_valid, trays_in_cupboard }
import ./schedule { Job, Slot }
import ./score { score_of }
import ./search

// A schedule that holds nothing, and how many minutes later the kitchen could start by holding.
pub data Unheld { slots: List<Slot>, saving: Int }

// Returns the schedule to take in place of `found`, which the search made with the cupboard, if
// holding food would save less than the menu's `min_saving`.
pub fn unheld_instead(job: Job, old_slots: [Slot], found: [Slot], lookups: Int) -> Unheld? {
  claim if job.cupboard?.min_saving is none { result is none }
  claim if result is some(unheld) {
    is_unheld(job, unheld.slots)
      and job.cupboard?.min_saving is some(minutes)
      and 0 <= unheld.saving < minutes
      and unheld.saving == gain(job, found, job.kitchen_start(unheld.slots))
      and gain(job, old_slots, job.kitchen_start(unheld.slots)) == 0
  }

  // With the cupboard off, no batch waits for longer than it may outside.
  claim if result is some(unheld) {
    every at, step in job.steps {
      due_after(job, unheld.slots, at) - end_of(job, unheld.slots, at) <= step.may_wait
    }
  }

  // A valid schedule without the cupboard is matched, unless there's another to go on with.
  claim after search.propose(searched, _, _) returned proposed {
    if is_valid(searched, proposed) {
      if result is some(unheld) {
        job.kitchen_start(unheld.slots) >= job.kitchen_start(proposed)
      } else {
        is_valid(job, old_slots) or is_valid(job, found)
      }
    }
  }

  min_saving = try job.cupboard?.min_saving

  // Even if `found` holds nothing, the search may do better when there's no cupboard to try.
  without = search.propose(job.without_cupboard(), old_slots, lookups)
  proof valid_without_cupboard(job, job.without_cupboard(), without)
  var proposals: List<List<Slot>> = [found, without]
  if check.faults(job, old_slots).is_empty() {
    var reassigned = copy old_slots
    crew.assign_cooks(job, edit reassigned)
    proposals.push(reassigned)
  }

  weigh(job, min_saving, old_slots, found, proposals)
}

// Of the proposals that are valid and hold nothing, returns the best. It returns none if there's no
// such proposal, or if it's better to go on with `found`.
fn weigh(
  job: Job,
  min_saving: Count,
  old_slots: [Slot],
  found: [Slot],
  proposals: [List<Slot>],
) -> Unheld? {
  claim if result is some(unheld) {
    start = job.kitchen_start(unheld.slots)
    is_unheld(job, unheld.slots)
      and every other in proposals {
        if is_unheld(job, other) { job.kitchen_start(other) <= start }
      }
      and unheld.saving == gain(job, found, start)
      and unheld.saving < min_saving
      and gain(job, old_slots, start) == 0
  }

  // Holding only goes ahead if it saves enough over every such proposal, or the old schedule wins.
  claim if result is none {
    every other in proposals {
      if is_unheld(job, other) {
        start = job.kitchen_start(other)
        gain(job, found, start) >= min_saving or gain(job, old_slots, start) > 0
      }
    }
  }

  bare = job.without_cupboard()
  prove every other in proposals { is_valid(bare, other) == is_unheld(job, other) } by {
    valid_without_cupboard(job, bare, other)
  }

  slots = try proposals
    .filter(proposal => check.faults(bare, proposal).is_empty())
    .min_by(proposal => (-job.kitchen_start(proposal), score_of(job, proposal).total_wait))
  start = job.kitchen_start(slots)

  // However little it saves, the kitchen never starts earlier than under a valid old schedule.
  if minutes_later(job, old_slots, start) > 0 { return none }

  saving = minutes_later(job, found, start)
  if saving < min_saving { Unheld { slots, saving } } else { none }
}

// How much later than `start` a schedule lets the kitchen start. One that's invalid gains nothing.
fn minutes_later(job: Job, slots: [Slot], start: Int) -> Int {
  claim result == gain(job, slots, start)

  if check.faults(job, slots).is_empty() { max(job.kitchen_start(slots) - start, 0) } else { 0 }
}

spec fn gain(job: Job, slots: [Slot], start: Int) -> Int {
  if is_valid(job, slots) { max(job.kitchen_start(slots) - start, 0) } else { 0 }
}

spec fn is_unheld(job: Job, slots: [Slot]) -> Bool {
  is_valid(job, slots) and holds_nothing(job, slots)
}

// Taking the cupboard away leaves just the valid schedules that hold nothing, and moves no start.
proof fn valid_without_cupboard(job: Job, bare: Job, slots: [Slot]) {
  require bare == Job { ..job, cupboard: none }
  claim is_valid(bare, slots) == is_unheld(job, slots)
  claim if is_valid(bare, slots) {
    every minute: Int {
      can_open_at(bare, slots, minute) == can_open_at(job, slots, minute)
    }
  }

  if holds_nothing(job, slots) {
    prove every minute: Int { trays_in_cupboard(job, slots, minute, slots.size) == 0 }
  }
}
