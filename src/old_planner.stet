// Calls the old planner in legacy/planner.py. old_planner.py answers the port.
import glue
import tasks
import ./expansion { Mismatch }
import ./menu { Menu }
import ./recipe_rules { is_each_dish_few_loads, is_job_for, makes_menu }
import ./schedule { Job, Slot, Step }

// A menu's timed steps, and the old planner's schedule for them, which may break any rule.
pub data OldPlan { steps: List<Step>, slots: List<Slot> }
  where steps.size > 0 and steps[steps.size - 1].is_last, slots.size == steps.size

pub port OldPlanner {
  plan(menu: Menu) readonly within forever -> ok(OldPlan) | failed(glue.LibraryError)
}

pub type OldPlannerError = raised(glue.LibraryError) | crashed | no_answer | not_the_menu(Mismatch)

OldPlannerError is Shown {
  fn text(self) -> LogLine {
    match self {
      :raised(error) => "the old planner failed: {error}"
      :crashed => "the old planner failed: it stopped without an answer"
      :no_answer => "the old planner gave no usable answer"
      :not_the_menu(mismatch) => "the old planner's steps don't match the menu: {mismatch}"
    }
  }
}

// Returns the job that a menu expands to, and the old schedule for it.
pub fn expand_and_book(menu: Menu) -> (Job, List<Slot>) {
  // The old planner has no time limit, and takes minutes over a dish with hundreds of batches.
  proved require is_each_dish_few_loads(menu)

  claim if succeeds { is_job_for(menu, result.0) }
  claim if succeeds {
    any OldPlanner.plan(asked) returned answer {
      asked == menu
        and answer is :ok(plan)
        and plan.steps == result.0.steps
        and plan.slots == result.1
    }
  }

  // Unless the call itself is stopped, an answer is only refused if its steps are wrong.
  claim if fails and not (fails :crashed) {
    every OldPlanner.plan(_) returned answer {
      not (answer is :ok(plan) and makes_menu(menu, plan.steps))
    }
  }

  // The call panics if the Python's process dies.
  reply = tasks.isolated(() => OldPlanner.plan(menu)) catch tasks.StopReport(_) {
    fail OldPlannerError.crashed
  }

  plan = match reply {
    :ok(answer) => answer
    :failed(error) => fail OldPlannerError.raised(error)
    :timed_out | :canceled | :malformed => fail OldPlannerError.no_answer
  }

  if expansion.mismatch(menu, plan.steps) is some(mismatch) {
    fail OldPlannerError.not_the_menu(mismatch)
  }

  (
    Job { cooks: menu.cooks, ovens: menu.ovens, steps: plan.steps, cupboard: menu.cupboard },
    plan.slots,
  )
}
