// Works out how the old planner will split a dish, so that a menu can be refused before it's asked.
// It splits a baked dish evenly, into as few batches as the largest oven and `max_trays` allow.
import ./menu { Dish, Oven, is_baked }

pub fn count(dish: Dish, ovens: [Oven]) -> Int {
  if not is_baked(dish.recipe) { return 1 }
  largest = ovens.max_by(oven => oven.trays) else panic("a menu that bakes has an oven")
  trays_of(dish).ceil_div(min(largest.trays, dish.max_trays else largest.trays))
}

// Whether each batch of a baked dish has an oven that's large enough, and quick enough for its
// turns. Both sizes count, since a batch with a tray less can have less time for its turns.
pub fn can_all_bake(dish: Dish, ovens: [Oven]) -> Bool {
  trays = trays_of(dish)
  batches = count(dish, ovens)
  [trays / batches, trays.ceil_div(batches)].all(
    size => ovens.any(oven => dish.can_bake_in(oven, size))
  )
}

fn trays_of(dish: Dish) -> Int { dish.portions.ceil_div(dish.portions_per_tray) }
