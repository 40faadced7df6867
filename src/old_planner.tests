// These tests call the real Python, in its sandbox.
import json
import random
import ./menu { Dish, Oven, RecipeStep }

fn pie_menu() -> Menu {
  recipe: List<RecipeStep> = [
    RecipeStep { task: "Fill", kind: :work, minutes: 4, minutes_per_tray: 3, may_wait: 60 },
    RecipeStep { task: "Bake", kind: :bake, minutes: 30, celsius: 180 },
    RecipeStep { task: "Cool", kind: :rest, minutes: 5, may_wait: 45 },
  ]

  Menu {
    serve_at: "18:00",
    cooks: ["Ana"],
    ovens: [Oven { name: "Big", trays: 2, heats_per_minute: 10, cools_per_minute: 5 }],
    dishes: [Dish { name: "Pie", portions: 25, portions_per_tray: 10, recipe }],
  }
}

test "a recipe is expanded into timed steps for each batch" {
  (job, _) = expand_and_book(pie_menu())
  expect job.steps.map(s => "{s.batch} {s.task} {s.trays} {s.minutes} {s.may_wait}") == [
    "Pie (1 of 2) Fill 2 10 60",
    "Pie (1 of 2) Bake 2 30 0",
    "Pie (1 of 2) Cool 2 5 45",
    "Pie (2 of 2) Fill 1 7 60",
    "Pie (2 of 2) Bake 1 30 0",
    "Pie (2 of 2) Cool 1 5 45",
  ]
  expect job.steps[..3].map(step => step.need) == [:hands, :heat(180), :nothing]
  expect job.steps.map(step => step.is_last) == [false, false, true, false, false, true]
}

test "the old schedule starts when its oven is switched on" {
  (job, slots) = expand_and_book(pie_menu())
  expect slots.map(slot => slot.start) == [-45, -35, -5, -72, -65, -35]
  expect slots[..3].map(slot => slot.place) == [:cook(0), :oven(0), :counter]
  expect job.kitchen_start(slots) == -65 - 16
}

test "an exception in Python is a failure" {
  // `menu.read` refuses a menu that bakes without an oven.
  expect expand_and_book(Menu { ..pie_menu(), ovens: [] }) fails :raised(_)
}

test "an answer that doesn't fit its type is a failure" {
  OldPlanner.plan.answer_next(:malformed)
  expect expand_and_book(pie_menu()) fails :no_answer
}

test "a menu is refused exactly when the old planner would make over 100 batches of a dish" {
  var lunch = pie_menu()
  lunch.ovens.insert(each(0, 1), Oven { ..lunch.ovens[0], name: "Other", trays: each(1, 3) })

  edit pie = lunch.dishes[0]
  pie.portions = each(1000, 1001, 2000, 2001, 3000, 3001)
  pie.recipe = [RecipeStep { ..pie.recipe[each(1, 2)], may_wait: 0 }]

  :ok(plan) = OldPlanner.plan(lunch) else panic("the old planner answers")
  if plan.steps.size > 100 {
    expect menu.read(json.encode(lunch)) fails menu.MenuError(_)
  } else {
    expect menu.read(json.encode(lunch)) == lunch
  }
}

// Each recipe has one step, so the old planner's steps count its batches.
test "a menu is refused exactly when the old planner would make over 200 batches in all" (
  seed: u64,
) {
  var rng = random.new(seed), lunch = pie_menu()
  pie = lunch.dishes.remove(0)
  lunch.ovens.push(Oven { ..lunch.ovens[0], name: "Other", trays: rng.between(1, 5) })
  for number in 0..rng.between(1, 8) {
    is_baked = rng.chance(0.8)
    lunch.dishes.push(Dish {
      ..pie,
      name: "Pie {number}",
      portions: rng.between(1, 1000),
      max_trays: if is_baked and rng.chance(0.5) { rng.between(1, 4) } else { none },
      recipe: [RecipeStep { ..pie.recipe[if is_baked { 1 } else { 2 }], may_wait: 0 }],
    })
  }

  // Dishes of one batch bring a small menu up to the limit, or just past it.
  :ok(plan) = OldPlanner.plan(lunch) else panic("the old planner answers")
  batches = max(plan.steps.size, each(200, 201))
  for number in plan.steps.size..batches {
    lunch.dishes.push(Dish { ..pie, name: "Tart {number}", portions: 1 })
  }

  _ = menu.read(json.encode(lunch)) catch e {
    expect batches > 200
    expect "{e}" == "the menu needs {batches} batches in all, and the most allowed is 200"
    return
  }

  expect batches <= 200
}
