import ./menu { Oven }
import ./samples { bake, big_oven, first, rest, staying_in, work }
import ./schedule { Need }

// The pie takes three trays, which don't fit in the oven together.
fn lunch() -> Menu {
  pie: List<RecipeStep> = [
    RecipeStep { task: "Chop", kind: :work, minutes: 4, minutes_per_tray: 3, may_wait: 60 },
    RecipeStep { task: "Bake", kind: :bake, minutes: 30, celsius: 180 },
  ]

  jelly: List<RecipeStep> = [RecipeStep { task: "Cool", kind: :rest, minutes: 5, may_wait: 45 }]
  Menu {
    serve_at: "13:00",
    cooks: ["Ana"],
    ovens: [Oven { ..big_oven(), trays: 2 }],
    dishes: [
      Dish { name: "Pie", portions: 21, portions_per_tray: 10, recipe: pie },
      Dish { name: "Jelly", portions: 10, portions_per_tray: 10, recipe: jelly },
    ],
  }
}

// The steps of a lunch whose pie is made in batches of these sizes.
fn lunch_steps(sizes: [menu.Count] = [2, 1]) -> List<Step> {
  var steps = List<Step>()
  for at, trays in sizes {
    name = if sizes.size == 1 { "Pie" } else { "Pie ({at + 1} of {sizes.size})" }
    steps.push(Step { ..first(work(name, 4 + 3 * trays, 60)), trays })
    steps.push(bake(name, 30, 180, trays))
  }

  steps + [rest("Jelly", 5, 45)]
}

test "a dish may be split in any way that makes its portions and fits an oven" {
  expect mismatch(lunch(), lunch_steps([2, 1])) is none
  expect mismatch(lunch(), lunch_steps([1, 2])) is none
  expect mismatch(lunch(), lunch_steps([1, 1, 1])) is none
  expect mismatch(lunch(), lunch_steps([2, 2])) == :too_much("Pie")
  expect mismatch(lunch(), lunch_steps([3])) == :off_recipe("Pie")
}

test "no batch may have more trays than its dish's max_trays" {
  var limited = lunch()
  limited.dishes[0].max_trays = 1
  expect mismatch(limited, lunch_steps([1, 1, 1])) is none
  expect mismatch(limited, lunch_steps(each([2, 1], [1, 2]))) == :over_max_trays("Pie")
}

test "no dish or batch may be left out, or added" {
  steps = lunch_steps()
  expect mismatch(lunch(), steps[..4]) == :too_little("Jelly")
  expect mismatch(lunch(), steps[..2]) == :too_little("Pie")
  expect mismatch(lunch(), steps[..3]) == :off_recipe("Pie")
  expect mismatch(lunch(), steps + [rest("Jelly", 5, 45)]) == :extra_steps
}

test "no step may be left out, or change places" {
  var steps = lunch_steps()
  at = each(0..4)
  if each(true, false) { steps.remove(at) } else { steps.swap(at, at + 1) }
  expect mismatch(lunch(), steps) == :off_recipe("Pie")
}

test "a change to any field of any step is found" {
  var steps = lunch_steps()
  edit step = steps[each(0..5)]
  match each(0..10) {
    0 => step.batch = "Tart"
    1 => step.task = "Stir"
    2 => step.trays += 1
    3 => step.minutes -= 1
    4 => step.may_wait += 1
    5 => step.is_last = not step.is_last
    6 => step.need = :heat(181)
    7 => step.stays_in_from = 180
    8 => step.may_hold += 1
    else => step.need = if step.need is :hands { Need.nothing } else { :hands }
  }

  expect mismatch(lunch(), steps) is not none
}

test "two batches of a dish can be told apart" {
  var steps = lunch_steps()
  name = each("Pie", "Pie (1 of 2)", "Jelly (2 of 2)")
  for at in 2..4 { steps[at].batch = name }
  expect mismatch(lunch(), steps) == :misnamed("Pie")
}

test "a bake stays in as its recipe says, and its batch has time for the turn" {
  recipe: List<RecipeStep> = [
    RecipeStep { task: "Bake", kind: :bake, minutes: 20, celsius: 220 },
    RecipeStep {
      task: "Bake",
      kind: :bake,
      minutes: 0,
      minutes_per_tray: 4,
      celsius: 180,
      stays_in: true,
    },
  ]

  roast = Menu {
    ..lunch(),
    dishes: [Dish { name: "Pork", portions: 2, portions_per_tray: 1, recipe }],
  }

  var steps = staying_in("Pork", [(20, 220), (8, 180)], trays: 2)
  expect mismatch(roast, steps) is none

  steps[1].stays_in_from = if each(true, false) { 180 } else { none }
  expect mismatch(roast, steps) == :off_recipe("Pork")

  halves = [1, 2].flat_map(number => staying_in("Pork ({number} of 2)", [(20, 220), (4, 180)]))
  expect mismatch(roast, halves) == :off_recipe("Pork")
}
