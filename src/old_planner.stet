// Calls the old planner in legacy/planner.py. old_planner.py answers the port.
import glue
import ./menu { Menu }
import ./schedule { Job, Slot, Step }

// A menu's timed steps, and the old planner's schedule for them, which may break any rule.
pub data OldPlan { steps: List<Step>, slots: List<Slot> }
  where steps.size > 0 and steps[steps.size - 1].is_last, slots.size == steps.size

pub port OldPlanner {
  plan(menu: Menu) readonly within forever -> ok(OldPlan) | failed(glue.LibraryError)
}

pub type OldPlannerError = raised(glue.LibraryError) | no_answer

OldPlannerError is Shown {
  fn text(self) -> LogLine {
    match self {
      :raised(error) => "the old planner failed: {error}"
      :no_answer => "the old planner gave no usable answer"
    }
  }
}

// Returns the job that a menu expands to, and the old schedule for it.
pub fn expand_and_book(menu: Menu) -> (Job, List<Slot>) {
  match OldPlanner.plan(menu) {
    :ok(plan) => (Job { cooks: menu.cooks, ovens: menu.ovens, steps: plan.steps }, plan.slots)
    :failed(error) => fail OldPlannerError.raised(error)
    :timed_out | :canceled | :malformed => fail OldPlannerError.no_answer
  }
}
