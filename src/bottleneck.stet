// Finds the steps that make a schedule as bad as it is. Those are the ones worth reordering.
import ./check { can_go_in_cupboard }
import ./schedule { Heat, Job, Slot, minutes_to_reach, wait_after }

// Returns the steps after which a dish waits too long or has no room in the cupboard or, if there
// are none, those that open the kitchen. With them come the steps that stop those from being later,
// and so on to serving time.
pub fn forcing_steps(job: Job, slots: [Slot]) -> List<Size> {
  all: List<Size> = List.filled_by(slots.size, at => at)
  var found = all.filter(at => {
    wait_after(job.steps, slots, at) > job.longest_wait(job.steps[at])
      or not can_go_in_cupboard(job, slots, at)
      or (job.hold_after(slots, at) is not none
        and job.holding(slots, job.last_of_batch(at)).excess() > 0)
  })

  if found.is_empty() {
    start = job.kitchen_start(slots)
    found = all.filter(at => job.opening_at(slots, at) == start)
  }

  var is_found = List.filled(slots.size, false), followed = 0
  for at in found { is_found[at] = true }
  while followed < found.size {
    held = found[followed]
    followed += 1
    for other in all {
      if not is_found[other] and holds_back(job, slots, other, held) {
        is_found[other] = true
        found.push(other)
      }
    }
  }

  found
}

// Whether `held` can't be a minute later unless `other` moves too.
fn holds_back(job: Job, slots: [Slot], other: Size, held: Size) -> Bool {
  steps = job.steps
  if other == held + 1 and not steps[held].is_last { return wait_after(steps, slots, held) == 0 }
  if other + 1 == held and not steps[other].is_last {
    wait = wait_after(steps, slots, other)
    return wait == steps[other].may_wait or wait >= job.longest_wait(steps[other])
  }

  // Cook 0 stands for every cook here, as in placement.stet.
  if slots[other].place != slots[held].place { return false }
  gap = slots[other].start - (slots[held].start + steps[held].minutes)
  if steps[held].need is :hands { return gap == 0 }

  :oven(number) = slots[held].place else return false
  (some(current), some(next)) = (steps[held].heat(), steps[other].heat()) else return false
  oven = job.ovens[number]
  if gap == minutes_to_reach(oven, current.celsius, next.before) { return true }

  // A turn is also held back by a batch that makes it too, or that goes in as soon as it's over.
  delay = slots[other].start - slots[held].start
  current.is_turn()
    and if next == current {
      delay == 0
    } else {
      next == Heat.steady(current.celsius) and delay == current.turn_minutes(oven)
    }
}
