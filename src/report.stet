// Says in words what the check found in a schedule.
import ./check { Fault }
import ./clock { WallClock }
import ./plan { Plan }
import ./rules { holds_nothing }
import ./schedule { HoldTotal, Job, Slot, Step, wait_after }

// A line such as "The old schedule starts at 14:14 and keeps every rule.", and one for each fault.
pub fn verdict(title: Str, job: Job, slots: [Slot], wall: WallClock) -> Text {
  faults = check.faults(job, slots)
  opening = "{title} starts at {wall.show(job.kitchen_start(slots))}"
  if faults.is_empty() { return "{opening} and keeps every rule.\n" }

  var text = "{opening}, but can't be used:\n"
  for fault in faults { text.add("  {describe(fault, job, slots)}\n") }
  text
}

// Says which schedule is on the sheets, after any minutes that were given up to hold nothing.
pub fn decision(plan: Plan, wall: WallClock, saving: Int) -> Text {
  // The cupboard is only said to stay off if it does.
  proved require saving == 0 or holds_nothing(plan.job, plan.slots)

  source = match plan.source {
    :search => "the new schedule"
    :old_planner => "the old schedule, since no better one was found"
  }

  line = "These sheets follow {source}. Serve at {wall.show(0)}.\n"
  if saving == 0 { return line }
  "Holding food would save only {saving} min, so the cupboard stays off.\n{line}"
}

fn describe(fault: Fault, job: Job, slots: [Slot]) -> Text {
  steps = job.steps
  match fault {
    :misplaced(at) => "{label(steps[at])} is booked in the wrong place."
    :unfinished(at) => "{label(steps[at])} isn't over in time."
    :waits_too_long(at) => {
      step = steps[at]
      wait = wait_after(steps, slots, at)
      "{step.batch} waits {wait} min after \"{step.task}\", and may only wait {step.may_wait}."
    }
    :held_too_long(at) => {
      Step { batch, task, may_hold, .. } = steps[at]
      held = wait_after(steps, slots, at)
      "{batch} is held {held} min after \"{task}\", and may only be held {may_hold}."
    }
    :no_room_to_hold(at) =>
      "{steps[at].batch} has no room in the cupboard after \"{steps[at].task}\"."
    :held_too_long_in_all(at) => {
      HoldTotal { minutes, limit, .. } = job.hold_total(slots, at)
      "{steps[at].batch} is held {minutes} min in all, and may only be held {limit}."
    }
    :overfull(at) => "{label(steps[at])} goes into an oven that has no room for it."
    :not_left_in(at) => "{label(steps[at])} doesn't stay in from the bake before it."
    :slow_turn(at) => "{label(steps[at])} is over before its oven has changed temperature."
    :cook_clash(a, b) => "{label(steps[a])} and {label(steps[b])} need the same cook at once."
    :heat_clash(a, b) =>
      "{label(steps[a])} and {label(steps[b])} leave their oven no time to change temperature."
  }
}

fn label(step: Step) -> Text { "\"{step.task}\" for {step.batch}" }
