// What it means for a job to be a menu's. As in rules.stet, none of this runs, and it calls none of
// the code that it judges. expansion.stet is proved to accept exactly the steps that `makes_menu`
// does.
import ./menu { Dish, Menu, Oven, RecipeStep }
import ./rules { can_reach }
import ./schedule { Job, Step }

pub spec fn is_job_for(menu: Menu, job: Job) -> Bool {
  job.cooks == menu.cooks
    and job.ovens == menu.ovens
    and job.cupboard == menu.cupboard
    and makes_menu(menu, job.steps)
}

// No baked dish is more than 100 loads of the largest oven, or of its `max_trays`. Other dishes
// aren't split. This says nothing of the limit of 200 batches in all, which is only tested.
pub spec fn is_each_dish_few_loads(menu: Menu) -> Bool {
  every dish in menu.dishes {
    if any written in dish.recipe { written.kind == :bake } { is_few_loads(dish, menu.ovens) }
  }
}

pub spec fn is_few_loads(dish: Dish, ovens: [Oven]) -> Bool {
  any oven in ovens { dish.portions <= 100 * oven.trays * dish.portions_per_tray }
    and if dish.max_trays is some(most) { dish.portions <= 100 * most * dish.portions_per_tray }
}

// The steps make every portion of each dish in turn, and nothing else. How a dish is split into
// batches is left to the old planner, within `max_trays`.
pub spec fn makes_menu(menu: Menu, steps: [Step]) -> Bool {
  makes_the_rest(menu, steps, 0, 0, 0, 0)
}

// Whether the steps from `at` on finish the menu, once the dishes before `number` are made, and
// `batches` of that one have given `portions`.
pub spec fn makes_the_rest(
  menu: Menu,
  steps: [Step],
  at: Int,
  number: Int,
  batches: Int,
  portions: Int,
) -> Bool {
  decreases (menu.dishes.size - number, steps.size - at)

  if number < 0 or number >= menu.dishes.size { return at == steps.size }
  dish = menu.dishes[number]
  if portions >= dish.portions { return makes_the_rest(menu, steps, at, number + 1, 0, 0) }
  if not is_batch(menu, dish, steps, at) { return false }

  made = portions + steps[at].trays * dish.portions_per_tray
  has_no_spare_tray = made - dish.portions_per_tray < dish.portions
  has_no_spare_tray
    and is_within_max_trays(dish, steps[at])
    and is_named(steps[at], dish, batches + 1, made >= dish.portions)
    and makes_the_rest(menu, steps, at + dish.recipe.size, number, batches + 1, made)
}

pub spec fn is_within_max_trays(dish: Dish, step: Step) -> Bool {
  if dish.max_trays is some(most) { step.trays <= most } else { true }
}

// The steps from `first` on take one batch through the whole of a dish's recipe.
pub spec fn is_batch(menu: Menu, dish: Dish, steps: [Step], first: Int) -> Bool {
  0 <= first <= steps.size - dish.recipe.size and every stage in 0..dish.recipe.size {
    is_stage(menu, dish, steps[first], steps[first + stage], stage)
  }
}

pub spec fn is_stage(menu: Menu, dish: Dish, first: Step, step: Step, stage: Int) -> Bool {
  step.batch == first.batch
    and step.trays == first.trays
    and step.is_last == (stage == dish.recipe.size - 1)
    and is_as_written(step, dish.recipe[stage])
    and step.stays_in_from
      == if dish.recipe[stage].stays_in { dish.recipe[stage - 1].celsius } else { none }
    and (step.need is not :heat(_) or any oven in menu.ovens { can_bake(oven, dish, step.trays) })
}

// An oven has room for a batch, and can make each of its turns by the end of that bake.
pub spec fn can_bake(oven: Oven, dish: Dish, trays: Int) -> Bool {
  trays <= oven.trays and every stage in 1..dish.recipe.size {
    written = dish.recipe[stage]
    if written.stays_in
        and dish.recipe[stage - 1].celsius is some(before)
        and written.celsius is some(celsius) {
      can_reach(oven, before, celsius, written.minutes + trays * written.minutes_per_tray)
    }
  }
}

pub spec fn is_as_written(step: Step, written: RecipeStep) -> Bool {
  step.task == written.task
    and step.minutes == written.minutes + step.trays * written.minutes_per_tray
    and step.may_wait == written.may_wait
    and step.may_hold == written.may_hold
    and match step.need {
      :hands => written.kind == :work
      :heat(celsius) => written.kind == :bake and written.celsius == celsius
      :nothing => written.kind == :rest
    }
}

// A dish that's made all at once goes by its name. Otherwise its batches are numbered from 1.
pub spec fn is_named(step: Step, dish: Dish, batch: Int, is_final: Bool) -> Bool {
  if batch == 1 and is_final { return step.batch == dish.name }
  (dish.name.bytes + " (".bytes + signed_decimal(batch) + " of ".bytes).is_prefix_of(
    step.batch.bytes
  )
}
