// Builds the menus that the end-to-end tests give to the command.
import ../menu { Amount, Celsius, Count, Cupboard, Dish, Menu, Oven, RecipeStep }

// Ana cooks alone, and serves at six.
pub fn menu_of(dishes: [Dish], ovens: [Oven], cupboard: Cupboard? = none) -> Menu {
  Menu { serve_at: "18:00", cooks: ["Ana"], ovens, cupboard, dishes }
}

pub fn range(trays: Count, cools_per_minute: Count = 4) -> Oven {
  Oven { name: "Range", trays, heats_per_minute: 10, cools_per_minute }
}

// Ten portions fill a tray.
pub fn dish(name: Str, portions: Count, recipe: [RecipeStep], max_trays: Count? = none) -> Dish {
  Dish { name, portions, portions_per_tray: 10, max_trays, recipe }
}

pub fn work_step(
  task: Str,
  minutes: Amount,
  may_wait: Amount = 0,
  may_hold: Amount = 0,
) -> RecipeStep {
  RecipeStep { task, kind: :work, minutes, may_wait, may_hold }
}

pub fn rest_step(
  task: Str,
  minutes: Amount,
  may_wait: Amount = 0,
  may_hold: Amount = 0,
) -> RecipeStep {
  RecipeStep { task, kind: :rest, minutes, may_wait, may_hold }
}

pub fn bake_step(
  task: Str,
  minutes: Amount,
  celsius: Celsius,
  may_wait: Amount = 0,
  may_hold: Amount = 0,
  stays_in: Bool = false,
) -> RecipeStep {
  RecipeStep { task, kind: :bake, minutes, celsius, may_wait, may_hold, stays_in }
}
