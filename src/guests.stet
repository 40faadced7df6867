// The harm that the menu's rules are there to prevent, as the guests would see it.
import ./menu { Dish, Menu }
import ./plan { Plan }
import ./recipe_rules { is_as_written, is_batch, is_job_for, is_within_max_trays, makes_the_rest }
import ./rules { due_after, end_of, is_held, largest_may_hold, minutes_held, starts_batch }
import ./schedule { Step }

// Every dish on the menu reaches the table, with a portion for everyone.
pub proof fn nobody_goes_without(menu: Menu, plan: Plan, number: Size) {
  require is_job_for(menu, plan.job) and number < menu.dishes.size
  claim portions_served(menu.dishes[number], plan.job.steps, 0) >= menu.dishes[number].portions

  rest_is_served(menu, plan.job.steps, 0, 0, 0, 0, number)
}

// Each step on the sheets is in the recipe of the dish that it's named after, and the dish waits no
// longer after it than the menu file says. Only a menu with a cupboard can allow `may_hold`.
pub proof fn nothing_spoils(menu: Menu, plan: Plan, at: Size) {
  require is_job_for(menu, plan.job) and at < plan.slots.size
  claim any dish in menu.dishes {
    any written in dish.recipe {
      step = plan.job.steps[at]
      due = if step.is_last { 0 } else { plan.slots[at + 1].start }
      end = plan.slots[at].start + written.minutes + step.trays * written.minutes_per_tray
      is_of(dish, step)
        and step.task == written.task
        and 0 <= due - end
        and (due - end <= written.may_wait
          or (menu.cupboard is not none
            and is_held(plan.job, plan.slots, at)
            and due - end <= written.may_hold))
    }
  }

  spec (number, first) = batch_of(menu, plan.job.steps, 0, 0, 0, 0, at)
  prove is_as_written(plan.job.steps[at], menu.dishes[number].recipe[at - first])
}

// From any step of a batch to any later one, the batch spends no longer in the cupboard, in all,
// than some one `may_hold` in its dish's recipe.
pub proof fn nothing_dries_out(menu: Menu, plan: Plan, from: Size, to: Size) {
  require is_job_for(menu, plan.job) and from <= to < plan.slots.size
  require every at in from..to { not plan.job.steps[at].is_last }
  claim any dish in menu.dishes {
    is_of(dish, plan.job.steps[to])
      and any written in dish.recipe { minutes_in_cupboard(plan, from, to) <= written.may_hold }
  }

  spec (number, first) = batch_of(menu, plan.job.steps, 0, 0, 0, 0, to)
  spec dish = menu.dishes[number]
  counted_as_held(plan, from, to, first + dish.recipe.size - 1)
  limit_is_written(menu, dish, plan.job.steps, first, dish.recipe.size - 1)
}

// No step on the sheets is for more trays than its dish's `max_trays`.
pub proof fn no_batch_is_too_large(menu: Menu, plan: Plan, at: Size) {
  require is_job_for(menu, plan.job) and at < plan.slots.size
  claim any dish in menu.dishes {
    step = plan.job.steps[at]
    is_of(dish, step) and if dish.max_trays is some(most) { step.trays <= most }
  }

  spec (number, _) = batch_of(menu, plan.job.steps, 0, 0, 0, 0, at)
  prove is_within_max_trays(menu.dishes[number], plan.job.steps[at])
}

// Adds up the waits after some steps that are too long to be spent outside.
spec fn minutes_in_cupboard(plan: Plan, from: Int, to: Int) -> Int {
  if not (0 <= from <= to < plan.slots.size) { return 0 }
  wait = due_after(plan.job, plan.slots, to) - end_of(plan.job, plan.slots, to)
  minutes_in_cupboard(plan, from, to - 1)
    + if wait > plan.job.steps[to].may_wait { wait } else { 0 }
}

spec fn is_of(dish: Dish, step: Step) -> Bool {
  step.batch == dish.name or (dish.name.bytes + " (".bytes).is_prefix_of(step.batch.bytes)
}

// The portions of a dish that the steps from `at` on send to the table.
spec fn portions_served(dish: Dish, steps: [Step], at: Int) -> Int {
  claim result >= 0
  decreases steps.size - at

  if at < 0 or at >= steps.size { return 0 }
  is_served = steps[at].is_last and is_of(dish, steps[at])
  portions_served(dish, steps, at + 1)
    + if is_served { steps[at].trays * dish.portions_per_tray } else { 0 }
}

proof fn served_from_earlier(dish: Dish, steps: [Step], earlier: Int, later: Int) {
  require 0 <= earlier <= later
  claim portions_served(dish, steps, earlier) >= portions_served(dish, steps, later)
  decreases later - earlier

  if earlier < later { served_from_earlier(dish, steps, earlier + 1, later) }
}

proof fn rest_is_served(
  menu: Menu,
  steps: [Step],
  at: Int,
  number: Int,
  batches: Int,
  portions: Int,
  wanted: Int,
) {
  require 0 <= number <= wanted < menu.dishes.size and at >= 0
  require makes_the_rest(menu, steps, at, number, batches, portions)
  claim portions_served(menu.dishes[wanted], steps, at)
    >= menu.dishes[wanted].portions - if number == wanted { portions } else { 0 }
  decreases (menu.dishes.size - number, steps.size - at)

  dish = menu.dishes[number]
  if portions < dish.portions {
    next = at + dish.recipe.size
    made = portions + steps[at].trays * dish.portions_per_tray
    rest_is_served(menu, steps, next, number, batches + 1, made, wanted)
    served_from_earlier(menu.dishes[wanted], steps, at, next - 1)
  } else if number < wanted {
    rest_is_served(menu, steps, at, number + 1, 0, 0, wanted)
  }
}

// The number of the dish that a step belongs to, and the first step of its batch.
spec fn batch_of(
  menu: Menu,
  steps: [Step],
  at: Int,
  number: Int,
  batches: Int,
  portions: Int,
  wanted: Int,
) -> (Int, Int) {
  require 0 <= at <= wanted < steps.size and number >= 0 and starts_batch(steps, at)
  require makes_the_rest(menu, steps, at, number, batches, portions)
  claim 0 <= result.0 < menu.dishes.size and is_batch(menu, menu.dishes[result.0], steps, result.1)
  claim is_of(menu.dishes[result.0], steps[wanted])
  claim is_within_max_trays(menu.dishes[result.0], steps[wanted])
  claim starts_batch(steps, result.1) and 0 <= wanted - result.1 < menu.dishes[result.0].recipe.size
  decreases (menu.dishes.size - number, steps.size - at)

  dish = menu.dishes[number]
  if portions >= dish.portions { return batch_of(menu, steps, at, number + 1, 0, 0, wanted) }
  next = at + dish.recipe.size
  if wanted < next { return (number, at) }
  made = portions + steps[at].trays * dish.portions_per_tray
  batch_of(menu, steps, next, number, batches + 1, made, wanted)
}

proof fn counted_as_held(plan: Plan, from: Int, to: Int, last: Int) {
  require 0 <= from <= to <= last < plan.slots.size
  require every at in from..last { not plan.job.steps[at].is_last }
  claim minutes_in_cupboard(plan, from, to) <= minutes_held(plan.job, plan.slots, last)
  decreases last

  if from < last { counted_as_held(plan, from, min(to, last - 1), last - 1) }
}

proof fn limit_is_written(menu: Menu, dish: Dish, steps: [Step], first: Int, stage: Int) {
  require is_batch(menu, dish, steps, first) and starts_batch(steps, first)
  require 0 <= stage < dish.recipe.size
  claim any written in dish.recipe { largest_may_hold(steps, first + stage) == written.may_hold }
  decreases stage

  if stage > 0 { limit_is_written(menu, dish, steps, first, stage - 1) }
}
