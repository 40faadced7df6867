// Compares the steps that the old planner hands back with the menu's recipes. The check in
// check.stet only sees those steps, so its verdict is about the menu only if they pass here.
import ./menu { Dish, Menu, RecipeStep }
import ./recipe_rules { is_as_written, is_batch, is_named, is_stage, makes_menu, makes_the_rest }
import ./schedule { Step }

// Each case but the last names a dish.
pub type Mismatch =
  | too_little(Text)
  | too_much(Text)
  | over_max_trays(Text)
  | misnamed(Text)
  | off_recipe(Text)  // a step is wrong, missing or out of order, or a bake fits no oven
  | extra_steps

Mismatch is Shown {
  fn text(self) -> LogLine {
    match self {
      :too_little(dish) => "there isn't enough {dish}"
      :too_much(dish) => "there's a tray too many of {dish}"
      :over_max_trays(dish) => "a batch of {dish} has more trays than its max_trays"
      :misnamed(dish) => "a batch of {dish} has the wrong name"
      :off_recipe(dish) => "a batch of {dish} doesn't follow its recipe, or fits no oven"
      :extra_steps => "there are steps after the last dish"
    }
  }
}

// Returns the first way in which the steps aren't the menu's.
pub fn mismatch(menu: Menu, steps: [Step]) -> Mismatch? {
  claim (result is none) == makes_menu(menu, steps)

  var at: Size = 0
  for number, dish in menu.dishes {
    var batches = 0, portions = 0
    while portions < dish.portions {
      invariant makes_menu(menu, steps)
        == makes_the_rest(menu, steps, at, number, batches, portions)

      first = steps.get(at) else return :too_little(dish.name)
      if not follows_recipe(menu, dish, steps, at) { return :off_recipe(dish.name) }
      if dish.max_trays is some(most) and first.trays > most { return :over_max_trays(dish.name) }
      batches += 1
      portions += first.trays * dish.portions_per_tray
      if portions - dish.portions >= dish.portions_per_tray { return :too_much(dish.name) }
      if not has_name(first, dish, batches, portions >= dish.portions) {
        return :misnamed(dish.name)
      }

      at += dish.recipe.size
    }
  }

  if at == steps.size { none } else { :extra_steps }
}

fn follows_recipe(menu: Menu, dish: Dish, steps: [Step], at: Size) -> Bool {
  claim result == is_batch(menu, dish, steps, at)

  if steps.size - at < dish.recipe.size { return false }
  for stage, written in dish.recipe {
    step = steps[at + stage]
    if step.batch != steps[at].batch or step.trays != steps[at].trays { return false }
    if step.is_last != (stage + 1 == dish.recipe.size) or not follows(step, written) {
      return false
    }

    if step.stays_in_from != dish.stays_in_from(stage) { return false }
    if written.kind == :bake and not menu.ovens.any(oven => dish.can_bake_in(oven, step.trays)) {
      return false
    }
  }

  true
}

fn follows(step: Step, written: RecipeStep) -> Bool {
  claim result == is_as_written(step, written)

  has_need = match written.kind {
    :work => step.need is :hands
    :bake => step.need is :heat(celsius) and written.celsius == celsius
    :rest => step.need is :nothing
  }

  has_need
    and step.task == written.task
    and step.may_wait == written.may_wait
    and step.may_hold == written.may_hold
    and step.minutes - written.minutes == step.trays * written.minutes_per_tray
}

fn has_name(step: Step, dish: Dish, batch: Int, is_final: Bool) -> Bool {
  claim result == is_named(step, dish, batch, is_final)

  if batch == 1 and is_final {
    step.batch == dish.name
  } else {
    step.batch.starts_with("{dish.name} ({batch} of ")
  }
}
