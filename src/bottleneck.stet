// Finds the steps that make a schedule as bad as it is. Those are the ones worth reordering.
import ./check { can_go_in_cupboard }
import ./schedule { Heat, Job, Slot, minutes_to_reach, wait_after }

// Returns the steps whose waits break a rule or, if there are none, those that open the kitchen.
// With them come the steps that stop those from being later, and so on to serving time.
pub fn forcing_steps(job: Job, slots: [Slot]) -> List<Size> {
  all: List<Size> = List.filled_by(slots.size, at => at)
  var found = all.filter(at => has_faulty_wait(job, slots, at))
  if found.is_empty() {
    start = job.kitchen_start(slots)
    found = all.filter(at => job.opening_at(slots, at) == start)
  }

  var is_found = List.filled(slots.size, false), followed = 0
  for at in found { is_found[at] = true }
  while followed < found.size {
    blocked = found[followed]
    followed += 1
    for other in all {
      if not is_found[other] and blocks(job, slots, other, blocked) {
        is_found[other] = true
        found.push(other)
      }
    }
  }

  found
}

// Whether the wait after a step is too long, or is a hold that has no room, or is one of a batch's
// holds that are too long in all.
fn has_faulty_wait(job: Job, slots: [Slot], at: Size) -> Bool {
  wait_after(job.steps, slots, at) > job.longest_wait(job.steps[at])
    or not can_go_in_cupboard(job, slots, at)
    or (job.hold_after(slots, at) is not none
      and job.hold_total(slots, job.last_of_batch(at)).excess() > 0)
}

// Whether `blocked` can't be a minute later unless `other` moves too.
fn blocks(job: Job, slots: [Slot], other: Size, blocked: Size) -> Bool {
  steps = job.steps
  if other == blocked + 1 and not steps[blocked].is_last {
    return wait_after(steps, slots, blocked) == 0
  }

  if other + 1 == blocked and not steps[other].is_last {
    wait = wait_after(steps, slots, other)
    return wait == steps[other].may_wait or wait >= job.longest_wait(steps[other])
  }

  // Cook 0 stands for every cook here, as in placement.stet.
  if slots[other].place != slots[blocked].place { return false }
  gap = slots[other].start - (slots[blocked].start + steps[blocked].minutes)
  if steps[blocked].need is :hands { return gap == 0 }

  :oven(number) = slots[blocked].place else return false
  (some(current), some(next)) = (steps[blocked].heat(), steps[other].heat()) else return false
  oven = job.ovens[number]
  if gap == minutes_to_reach(oven, current.celsius, next.before) { return true }

  // A turn is also blocked by a batch that makes it too, or that goes in as soon as it's over.
  delay = slots[other].start - slots[blocked].start
  current.is_turn()
    and if next == current {
      delay == 0
    } else {
      next == Heat.steady(current.celsius) and delay == current.turn_minutes(oven)
    }
}
