// What the command does if the old planner fails, or hands back something wrong.
import server/scenarios { CommandResult, run_command }
import ../main { supper, with_file }
import ../menu
import ../old_planner
import ../samples { job_of, slots_at }
import ../schedule { Place, Slot, Step }

test "a failure of the old planner ends with 3" with scenarios {
  old_planner.OldPlanner.plan.answer_next(:malformed)
  with_file(supper, () => {
    expect run_command("menu.json")
      == CommandResult { exit_code: 3, stderr: "ovens: the old planner gave no usable answer\n" }
  })
}

// Runs supper with an old planner that answers with these steps.
fn expect_refusal(steps: [Step], complaint: Str) {
  slots = slots_at(job_of(steps), List.filled(steps.size, -60))
  old_planner.OldPlanner.plan.answer_next(:ok(old_planner.OldPlan { steps, slots }))
  with_file(supper, () => {
    expect run_command("menu.json") == CommandResult {
      exit_code: 3,
      stderr: "ovens: the old planner's steps don't match the menu: {complaint}\n",
    }
  })
}

fn supper_steps() -> List<Step> { old_planner.expand_and_book(menu.read(supper)).0.steps }

test "an expansion that drops a dish gets no verdict and no sheets" with scenarios {
  expect_refusal(
    supper_steps().filter(step => step.batch != "Crumble"),
    "there isn't enough Crumble",
  )
}

test "an expansion that lets dishes wait longer gets no verdict and no sheets" with scenarios {
  expect_refusal(
    supper_steps().map(step => Step { ..step, may_wait: step.may_wait + 30 }),
    "a batch of Chicken doesn't follow its recipe, or fits no oven",
  )
}

test "an old schedule with cooks and ovens that don't exist is reported, and replaced"
    with scenarios {
  steps = supper_steps()
  slots = List.filled(steps.size, Slot { start: -60, place: each(Place.cook(1), Place.oven(1)) })
  old_planner.OldPlanner.plan.answer_next(:ok(old_planner.OldPlan { steps, slots }))
  with_file(supper, () => {
    run = run_command("menu.json --effort 1")
    expect run.exit_code == 0 and run.stdout.starts_with("""
      The old schedule starts at 17:00, but can't be used:
        "Season" for Chicken is booked in the wrong place.
      """)
    expect run.stdout.contains("The new schedule starts at 16:12 and keeps every rule.\n")
  })
}
