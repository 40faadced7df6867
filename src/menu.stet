// The menu file: who's cooking, in which ovens, and the dishes that are due.
import json { Json }
import ./batches
import ./clock
import ./names { is_printable }
import ./recipe_rules { can_bake, is_each_dish_few_loads, is_few_loads }
import ./schedule { minutes_to_reach }

// Every oven starts the day at this temperature.
pub const room_celsius = 20

// More than this of one dish is taken for a slip in its portions.
const max_batches = 100

// More than this is taken for a slip in several dishes, which would keep the old planner for
// minutes.
const max_batches_in_all = 200

// Food isn't safe if it's held any cooler.
const min_holding_celsius = 63

// The upper limit only keeps the arithmetic in range. As minutes, it's 45 days.
pub type Amount = Int where 0 <= it <= 65_535
pub type Count = Int where 1 <= it <= 65_535
pub type Celsius = Int where room_celsius < it <= 65_535
pub type HoldingCelsius = Int where min_holding_celsius <= it <= 65_535

pub type Name = Text where is_printable(it), "must be one line of text, and not blank"
pub type ClockTime = Text where clock.parse(it) is not none, "must be a time such as 18:00"

// Work takes one cook. A bake takes room in an oven, and a rest takes neither.
pub type Kind is Json = work | bake | rest

pub data RecipeStep is Json {
  task: Name,
  kind: Kind,
  minutes: Amount,
  minutes_per_tray: Amount = 0,
  celsius: Celsius? = none,
  may_wait: Amount = 0,    // the minutes allowed before the next step, or before serving
  may_hold: Amount = 0,    // the minutes allowed instead, if they're spent in a cupboard
  stays_in: Bool = false,  // whether it's left in its oven from the bake before
}
  where minutes + minutes_per_tray > 0, "must take at least a minute",
    (kind == :bake) == (celsius is not none), "must have celsius if it's a bake, and only then"

pub type Recipe = List<RecipeStep>
  where not it.is_empty(), "must have a step",
    every at in 1..it.size { not it[at].stays_in or not is_held_bake(it[at - 1]) },
    "can't have may_hold on a bake whose next step has stays_in",
    every at in 0..it.size { not it[at].stays_in or can_stay_in(it, at) },
    "can only have stays_in on a bake that follows a bake with no wait"

pub data Dish is Json {
  name: Name,
  portions: Count,
  portions_per_tray: Count,
  max_trays: Count? = none,  // the most in one batch, however large the ovens are
  recipe: Recipe,
} where max_trays is none or is_baked(recipe), "can only have max_trays if it has a bake"

pub data Oven is Json { name: Name, trays: Count, heats_per_minute: Count, cools_per_minute: Count }

// A hot cupboard, in which cooked food can wait for longer than it can outside.
pub data Cupboard is Json {
  name: Name,
  trays: Count,
  heats_per_minute: Count,
  cools_per_minute: Count,
  celsius: HoldingCelsius,
  min_saving: Count? = none,  // the fewest minutes that make it worth holding food
}

pub data Menu is Json {
  serve_at: ClockTime,
  cooks: List<Name>,
  ovens: List<Oven>,
  cupboard: Cupboard? = none,
  dishes: List<Dish>,
}

pub type MenuError =
  | no_cooks
  | no_dishes
  | no_oven_for(Text)
  | too_many_batches(Text, Int)
  | too_many_batches_in_all(Int)
  | turns_too_fast(Text)
  | repeated_name(Text)
  | named_like_a_batch(Text)

MenuError is Shown {
  fn text(self) -> LogLine {
    match self {
      :no_cooks => "there are no cooks"
      :no_dishes => "there are no dishes"
      :no_oven_for(dish) => "there's no oven to bake {dish} in"
      :too_many_batches(dish, count) =>
        "{dish} needs {count} batches, and the most allowed is {max_batches}"
      :too_many_batches_in_all(count) =>
        "the menu needs {count} batches in all, and the most allowed is {max_batches_in_all}"
      :turns_too_fast(dish) =>
        "a batch of {dish} has no oven that's both large enough and quick enough for its turns"
      :repeated_name(name) => "the name {name} is used twice"
      :named_like_a_batch(name) => "the name {name} could be taken for a batch of another dish"
    }
  }
}

pub fn read(source: [u8]) -> Menu {
  claim if succeeds { is_each_dish_few_loads(result) }

  menu = json.decode_strict<Menu>(source)
  if menu.cooks.is_empty() { fail MenuError.no_cooks }
  if menu.dishes.is_empty() { fail MenuError.no_dishes }
  for dish in menu.dishes {
    if is_baked(dish.recipe) { refuse_unbakeable(dish, menu.ovens) }
  }

  refuse_confusing_names(menu)
  count = menu.dishes.sum(dish => batches.count(dish, menu.ovens))
  if count > max_batches_in_all { fail MenuError.too_many_batches_in_all(count) }

  menu
}

// Serving time, in minutes after midnight.
pub fn Menu.serving_minute(self) -> Int {
  clock.parse(@serve_at) else panic("a ClockTime always parses")
}

// A cupboard heats and cools as an oven does.
pub fn Cupboard.as_oven(self) -> Oven {
  Oven {
    name: @name,
    trays: @trays,
    heats_per_minute: @heats_per_minute,
    cools_per_minute: @cools_per_minute,
  }
}

// For a step that stays in, the temperature of the bake before it.
pub fn Dish.stays_in_from(self, stage: Size) -> Celsius? {
  if @recipe[stage].stays_in { @recipe[stage - 1].celsius } else { none }
}

// Whether an oven is large enough for a batch of this many trays, and quick enough for its turns.
pub fn Dish.can_bake_in(self, oven: Oven, trays: Count) -> Bool {
  claim result == can_bake(oven, self, trays)

  for stage, step in @recipe {
    (some(before), some(celsius)) = (@stays_in_from(stage), step.celsius) else continue
    minutes = step.minutes + trays * step.minutes_per_tray
    if minutes_to_reach(oven, before, celsius) > minutes { return false }
  }

  trays <= oven.trays
}

fn can_stay_in(steps: [RecipeStep], at: Size) -> Bool {
  before = steps.get(at - 1) else return false
  steps[at].kind == :bake and before.kind == :bake and before.may_wait == 0
}

fn is_held_bake(step: RecipeStep) -> Bool { step.kind == :bake and step.may_hold > 0 }

pub fn is_baked(recipe: [RecipeStep]) -> Bool { recipe.any(step => step.kind == :bake) }

fn refuse_unbakeable(dish: Dish, ovens: [Oven]) {
  claim if succeeds { is_few_loads(dish, ovens) }

  if ovens.is_empty() { fail MenuError.no_oven_for(dish.name) }
  count = batches.count(dish, ovens)
  if count > max_batches { fail MenuError.too_many_batches(dish.name, count) }
  if not batches.can_all_bake(dish, ovens) { fail MenuError.turns_too_fast(dish.name) }
}

fn refuse_confusing_names(menu: Menu) {
  var heated_names = menu.ovens.map(oven => oven.name)
  if menu.cupboard is some(cupboard) { heated_names.push(cupboard.name) }
  dish_names = menu.dishes.map(dish => dish.name)
  for group in [menu.cooks, heated_names, dish_names] {
    if names.first_repeat(group) is some(name) { fail MenuError.repeated_name(name) }
  }

  if names.first_like_a_batch(dish_names) is some(name) { fail MenuError.named_like_a_batch(name) }
}
