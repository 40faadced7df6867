// These tests run the real main on a simulated machine.
import json
import server/scenarios { CommandResult, run_command }
import ./end_to_end/menus { bake_step, dish, menu_of, range, rest_step, work_step }
import ./menu { Amount, Count, Cupboard, Dish, Menu, Oven, RecipeStep }
import ./samples { hot_box, job_of, slots_at }
import ./schedule { Place, Slot, Step }

const supper: [u8] = embed "../examples/supper.json"
const supper_sheets: [u8] = embed "../examples/supper.txt"
const wedding: [u8] = embed "../examples/wedding.json"

fn with_file(source: [u8], scene: fn()) {
  scenarios.run(main, autostart: false, files: [("menu.json", source)], scene)
}

fn with_menu(dinner: Menu, scene: fn()) { with_file(json.encode(dinner), scene) }

fn expect_output(dinner: Menu, stdout: Str) {
  with_menu(dinner, () => {
    expect run_command("menu.json --effort 1") == CommandResult { stdout }
  })
}

fn expect_wrong_menu(dinner: Menu, complaint: Str) {
  expect_wrong_file(json.encode(dinner), complaint)
}

// This is for the mistakes that a Menu's types can't hold.
fn expect_wrong_file(source: Str, complaint: Str) {
  with_file(source, () => {
    expect run_command("menu.json --effort 1")
      == CommandResult { exit_code: 2, stderr: "ovens: menu.json: {complaint}\n" }
  })
}

test "two roasts share the oven, and supper starts 40 minutes later" with scenarios {
  with_file(supper, () => {
    expect run_command("menu.json --effort 1")
      == CommandResult { stdout: supper_sheets.utf8_lossy() }
  })
}

test "a dozen dishes get a valid schedule where the old planner had none" with scenarios {
  with_file(wedding, () => {
    run = run_command("menu.json --effort 2")
    lines = run.stdout.lines()
    expect run.exit_code == 0 and lines[0] == "The old schedule starts at 14:14, but can't be used:"
    expect lines[4].starts_with("The new schedule") and lines[4].ends_with("keeps every rule.")
  })
}

test "a menu that can't be cooked gets no sheets, and ends with 1" with scenarios {
  dishes = [
    dish("Omelette", 1, [work_step("Fry", 5)]),
    dish("Pancakes", 1, [work_step("Fry", 20, may_wait: 4)]),
  ]

  with_menu(Menu { ..menu_of(dishes, ovens: []), serve_at: "09:00" }, () => {
    expect run_command("menu.json --effort 1") == CommandResult {
      exit_code: 1,
      stdout: """
        The old schedule starts at 08:35, but can't be used:
          Pancakes waits 5 min after "Fry", and may only wait 4.
        The new schedule starts at 08:35, but can't be used:
          Pancakes waits 5 min after "Fry", and may only wait 4.

        """,
      stderr: "ovens: no valid schedule was found. Ease the menu, or try a higher --effort\n",
    }
  })
}

// Ana has to go back and forth between these two, and each has to wait to let the other by.
test "two dishes that only fit by taking turns get sheets" with scenarios {
  fish = dish("Fish", 1, [
    work_step("Stuff", 25, may_wait: 10),
    bake_step("Bake", 25, 180, may_wait: 5),
    work_step("Skin", 5, may_wait: 5),
    work_step("Plate", 15, may_wait: 15),
  ])

  mousse = dish("Mousse", 1, [
    work_step("Melt", 20, may_wait: 5),
    work_step("Whisk", 20, may_wait: 10),
    work_step("Pour", 5),
    rest_step("Set", 25, may_wait: 20),
  ])

  with_menu(menu_of([fish, mousse], [range(4, cools_per_minute: 5)]), () => {
    run = run_command("menu.json --effort 1")
    expect run.exit_code == 0
    expect run.stdout.contains("The new schedule starts at 16:20 and keeps every rule.\n")
  })
}

test "a failure of the old planner ends with 3" with scenarios {
  old_planner.OldPlanner.plan.answer_next(:malformed)
  with_file(supper, () => {
    expect run_command("menu.json")
      == CommandResult { exit_code: 3, stderr: "ovens: the old planner gave no usable answer\n" }
  })
}

// Runs supper with an old planner that answers with these steps.
fn expect_refusal(steps: [Step], complaint: Str) {
  slots = slots_at(job_of(steps), List.filled(steps.size, -60))
  old_planner.OldPlanner.plan.answer_next(:ok(old_planner.OldPlan { steps, slots }))
  with_file(supper, () => {
    expect run_command("menu.json") == CommandResult {
      exit_code: 3,
      stderr: "ovens: the old planner's steps don't match the menu: {complaint}\n",
    }
  })
}

fn supper_steps() -> List<Step> { old_planner.expand_and_book(menu.read(supper)).0.steps }

test "an expansion that drops a dish gets no verdict and no sheets" with scenarios {
  expect_refusal(
    supper_steps().filter(step => step.batch != "Crumble"),
    "there isn't enough Crumble",
  )
}

test "nor does one that lets dishes wait longer" with scenarios {
  expect_refusal(
    supper_steps().map(step => Step { ..step, may_wait: step.may_wait + 30 }),
    "a batch of Chicken doesn't follow its recipe, or fits no oven",
  )
}

test "an old schedule with cooks and ovens that don't exist is reported, and replaced"
    with scenarios {
  steps = supper_steps()
  slots = List.filled(steps.size, Slot { start: -60, place: each(Place.cook(1), Place.oven(1)) })
  old_planner.OldPlanner.plan.answer_next(:ok(old_planner.OldPlan { steps, slots }))
  with_file(supper, () => {
    run = run_command("menu.json --effort 1")
    expect run.exit_code == 0 and run.stdout.starts_with("""
      The old schedule starts at 17:00, but can't be used:
        "Season" for Chicken is booked in the wrong place.
      """)
    expect run.stdout.contains("The new schedule starts at 16:12 and keeps every rule.\n")
  })
}

test "a wrong command line ends with 2" with scenarios {
  with_file(supper, () => {
    run = run_command(each("", "menu.json --effort -1", "menu.json --effort 65536"))
    expect run.exit_code == 2 and run.stdout.is_empty()
  })
}

test "a menu that's missing or wrong ends with 2" with scenarios {
  with_file(`{"serve_at": "six"}`, () => {
    expect run_command("x")
      == CommandResult { exit_code: 2, stderr: "ovens: \"x\": no such file or folder\n" }
    expect run_command("menu.json") == CommandResult {
      exit_code: 2,
      stderr: "ovens: menu.json: \"serve_at\": must be a time such as 18:00\n",
    }
  })
}

test "a dish in 101 batches is refused, before the old planner is asked" with scenarios {
  bake = bake_step("Bake", 10, 200, may_wait: 2000)
  expect_wrong_menu(
    menu_of([dish("Rolls", 4010, [bake])], [range(4)]),
    `"Rolls" needs 101 batches, and the most allowed is 100`,
  )
  expect old_planner.OldPlanner.plan never called
}

test "so is a menu of 201 batches in all" with scenarios {
  bake = bake_step("Bake", 10, 200, may_wait: 3000)
  toss = work_step("Toss", 10, may_wait: 60)
  dishes = [dish("Rolls", 4000, [bake]), dish("Buns", 3970, [bake]), dish("Salad", 90, [toss])]
  expect_wrong_menu(
    menu_of(dishes, [range(4)]),
    "the menu needs 201 batches in all, and the most allowed is 200",
  )
  expect old_planner.OldPlanner.plan never called
}

test "a dish in 101 batches is reported ahead of a menu's 201" with scenarios {
  bake = bake_step("Bake", 10, 200, may_wait: 3000)
  dishes = [
    dish("Rolls", 4000, [bake]),
    dish("Buns", 3970, [bake]),
    dish("Salad", 90, [work_step("Toss", 10, may_wait: 60)]),
    dish("Baps", 4010, [bake]),
  ]

  expect_wrong_menu(
    menu_of(dishes, [range(4)]),
    `"Baps" needs 101 batches, and the most allowed is 100`,
  )
  expect old_planner.OldPlanner.plan never called
}

test "an oven that's empty overnight is switched off" with scenarios {
  cheesecake = dish("Cheesecake", 10, [bake_step("Bake", 60, 160), rest_step("Chill", 1200)])

  beef = dish("Beef", 20, [bake_step("Roast", 60, 200)])
  expect_output(menu_of([cheesecake, beef], [range(4)]), """
    The old schedule starts at 20:46 (1 day before) and keeps every rule.
    The new schedule starts at 20:46 (1 day before) and keeps every rule.
    These sheets follow the new schedule. Serve at 18:00.

    == Cook: Ana ==
    Nothing to do.

    == Oven: Range, room for 4 trays ==
    20:46 (1 day before)  On   160 °C               Ready at 21:00 (1 day before)
    21:00 (1 day before)  In   Cheesecake  1 tray   Bake until 22:00 (1 day before)
    22:00 (1 day before)  Out  Cheesecake  1 tray
    22:00 (1 day before)  Off
    16:42                 On   200 °C               Ready at 17:00
    17:00                 In   Beef        2 trays  Roast until 18:00
    18:00                 Out  Beef        2 trays
    18:00                 Off

    == Left to itself ==
    22:00 (1 day before) to 18:00  Cheesecake  Chill  1 tray

    """)
}

// The first gap is just long enough. The second is a minute under the hour, and in the third the
// oven is a minute short of going cold.
test "an oven is only switched off for an hour or more, and if it can go cold" with scenarios {
  pie = dish("Pie", 10, [
    bake_step("Bake the base", 10, 200),
    rest_step("Cool", 78),
    bake_step("Bake the filling", 10, 200),
    rest_step("Set", 80),
    bake_step("Bake the lid", 10, 230),
    rest_step("Stand", 87),
    bake_step("Warm", 10, 200),
  ])

  expect_output(menu_of([pie], [range(4, cools_per_minute: 3)]), """
    The old schedule starts at 12:57 and keeps every rule.
    The new schedule starts at 12:57 and keeps every rule.
    These sheets follow the new schedule. Serve at 18:00.

    == Cook: Ana ==
    Nothing to do.

    == Oven: Range, room for 4 trays ==
    12:57  On   200 °C          Ready at 13:15
    13:15  In   Pie     1 tray  Bake the base until 13:25
    13:25  Out  Pie     1 tray
    13:25  Off
    14:25  On   200 °C          Ready at 14:43
    14:43  In   Pie     1 tray  Bake the filling until 14:53
    14:53  Out  Pie     1 tray
    14:53  Set  230 °C          Ready at 14:56
    16:13  In   Pie     1 tray  Bake the lid until 16:23
    16:23  Out  Pie     1 tray
    16:23  Set  200 °C          Ready at 16:33
    17:50  In   Pie     1 tray  Warm until 18:00
    18:00  Out  Pie     1 tray
    18:00  Off

    == Left to itself ==
    13:25 to 14:43  Pie  Cool   1 tray
    14:53 to 16:13  Pie  Set    1 tray
    16:23 to 17:50  Pie  Stand  1 tray

    """)
}

const sear = bake_step("Sear", 20, 220)
const roast = bake_step("Roast", 60, 180, stays_in: true)
const potatoes = bake_step("Roast", 50, 180, may_wait: 120)

test "pork stays in while the oven is turned down, and shares it before and after" with scenarios {
  puddings = bake_step("Bake", 20, 220, may_wait: 180)
  dishes = [
    dish("Pork", 20, [sear, roast]),
    dish("Potatoes", 20, [potatoes]),
    dish("Puddings", 10, [puddings]),
  ]
  expect_output(menu_of(dishes, [range(4)]), """
    The old schedule starts at 14:56 and keeps every rule.
    The new schedule starts at 16:20 and keeps every rule.
    These sheets follow the new schedule. Serve at 18:00.

    == Cook: Ana ==
    Nothing to do.

    == Oven: Range, room for 4 trays ==
    16:20  On    220 °C             Ready at 16:40
    16:40  In    Pork      2 trays  Sear until 17:00
    16:40  In    Puddings  1 tray   Bake until 17:00
    17:00  Out   Puddings  1 tray
    17:00  Set   180 °C             Ready at 17:10
    17:00  Stay  Pork      2 trays  Roast until 18:00
    17:10  In    Potatoes  2 trays  Roast until 18:00
    18:00  Out   Pork      2 trays
    18:00  Out   Potatoes  2 trays
    18:00  Off

    """)
}

test "potatoes that take a minute longer can't go in before the oven is ready" with scenarios {
  slower = RecipeStep { ..potatoes, minutes: 51 }
  dishes = [dish("Pork", 20, [sear, roast]), dish("Potatoes", 20, [slower])]
  expect_output(menu_of(dishes, [range(4)]), """
    The old schedule starts at 15:29 and keeps every rule.
    The new schedule starts at 15:29 and keeps every rule.
    These sheets follow the new schedule. Serve at 18:00.

    == Cook: Ana ==
    Nothing to do.

    == Oven: Range, room for 4 trays ==
    15:29  On    180 °C             Ready at 15:45
    15:45  In    Potatoes  2 trays  Roast until 16:36
    16:36  Out   Potatoes  2 trays
    16:36  Set   220 °C             Ready at 16:40
    16:40  In    Pork      2 trays  Sear until 17:00
    17:00  Set   180 °C             Ready at 17:10
    17:00  Stay  Pork      2 trays  Roast until 18:00
    18:00  Out   Pork      2 trays
    18:00  Off

    """)
}

test "two dishes make one turn together" with scenarios {
  gratin = dish("Gratin", 20, [
    bake_step("Bake covered", 30, 180),
    bake_step("Bake uncovered", 26, 180, stays_in: true),
    bake_step("Brown", 4, 220, stays_in: true),
  ])

  ham = dish("Ham", 10, [
    bake_step("Bake", 40, 180),
    bake_step("Crisp", 4, 220, may_wait: 90, stays_in: true),
  ])

  expect_output(menu_of([gratin, ham], [range(4)]), """
    The old schedule starts at 15:50 and keeps every rule.
    The new schedule starts at 16:44 and keeps every rule.
    These sheets follow the new schedule. Serve at 18:00.

    == Cook: Ana ==
    Nothing to do.

    == Oven: Range, room for 4 trays ==
    16:44  On    180 °C           Ready at 17:00
    17:00  In    Gratin  2 trays  Bake covered until 17:30
    17:16  In    Ham     1 tray   Bake until 17:56
    17:30  Stay  Gratin  2 trays  Bake uncovered until 17:56
    17:56  Set   220 °C           Ready at 18:00
    17:56  Stay  Gratin  2 trays  Brown until 18:00
    17:56  Stay  Ham     1 tray   Crisp until 18:00
    18:00  Out   Gratin  2 trays
    18:00  Out   Ham     1 tray
    18:00  Off

    """)
}

test "pork that doesn't stay in still can't be cooked in one oven" with scenarios {
  pork = dish("Pork", 20, [sear, RecipeStep { ..roast, stays_in: false }])
  with_menu(menu_of([pork], [range(4)]), () => {
    expect run_command("menu.json --effort 1").exit_code == 1
  })
}

test "a dish can't stay in after a bake that allows a wait" with scenarios {
  source = """
    \{"serve_at": "18:00", "cooks": ["Ana"],
     "ovens": [\{"name": "Range", "trays": 4, "heats_per_minute": 10, "cools_per_minute": 4}],
     "dishes": [\{"name": "Pork", "portions": 20, "portions_per_tray": 10, "recipe": [
       \{"task": "Sear", "kind": "bake", "minutes": 20, "celsius": 220, "may_wait": 5},
       \{"task": "Roast", "kind": "bake", "minutes": 60, "celsius": 180, "stays_in": true}]}]}
    """

  expect_wrong_file(
    source,
    `"dishes[0].recipe": can only have stays_in on a bake that follows a bake with no wait`,
  )
}

test "or for a bake that's shorter than its turn" with scenarios {
  pork = dish("Pork", 20, [sear, RecipeStep { ..roast, minutes: 9 }])
  expect_wrong_menu(
    menu_of([pork], [range(4)]),
    "a batch of Pork has no oven that's both large enough and quick enough for its turns",
  )
}

test "the batch that fits in the cupboard is roasted first, and held" with scenarios {
  dishes = [dish("Potatoes", 30, [bake_step("Roast", 45, 200, may_wait: 10, may_hold: 60)])]

  expect_output(menu_of(dishes, [range(2)], hot_box(1)), """
    The old schedule starts at 16:12 and keeps every rule.
    The new schedule starts at 16:12 and keeps every rule.
    These sheets follow the new schedule. Serve at 18:00.

    == Cook: Ana ==
    Nothing to do.

    == Oven: Range, room for 2 trays ==
    16:12  On   200 °C                      Ready at 16:30
    16:30  In   Potatoes (2 of 2)  1 tray   Roast until 17:15
    17:15  Out  Potatoes (2 of 2)  1 tray
    17:15  In   Potatoes (1 of 2)  2 trays  Roast until 18:00
    18:00  Out  Potatoes (1 of 2)  2 trays
    18:00  Off

    == Cupboard: Hot box, room for 1 tray ==
    16:50  On   70 °C                      Ready at 17:15
    17:15  In   Potatoes (2 of 2)  1 tray  Hold until 18:00
    18:00  Out  Potatoes (2 of 2)  1 tray
    18:00  Off

    """)
}

test "an old schedule that holds a dish for too long is replaced" with scenarios {
  dishes = [
    dish("Rolls", 20, [bake_step("Bake", 15, 200)]),
    dish("Chicken", 20, [bake_step("Roast", 50, 200, may_hold: 40), work_step("Carve", 15)]),
    dish("Potatoes", 20, [bake_step("Roast", 40, 200, may_wait: 10, may_hold: 60)]),
  ]

  expect_output(menu_of(dishes, [range(2)], hot_box(2)), """
    The old schedule starts at 15:57, but can't be used:
      Potatoes is held 65 min after "Roast", and may only be held 60.
    The new schedule starts at 15:57 and keeps every rule.
    These sheets follow the new schedule. Serve at 18:00.

    == Cook: Ana ==
    17:45 to 18:00  Chicken  Carve  2 trays

    == Oven: Range, room for 2 trays ==
    15:57  On   200 °C             Ready at 16:15
    16:15  In   Chicken   2 trays  Roast until 17:05
    17:05  Out  Chicken   2 trays
    17:05  In   Potatoes  2 trays  Roast until 17:45
    17:45  Out  Potatoes  2 trays
    17:45  In   Rolls     2 trays  Bake until 18:00
    18:00  Out  Rolls     2 trays
    18:00  Off

    == Cupboard: Hot box, room for 2 trays ==
    16:40  On   70 °C              Ready at 17:05
    17:05  In   Chicken   2 trays  Hold until 17:45
    17:45  Out  Chicken   2 trays
    17:45  In   Potatoes  2 trays  Hold until 18:00
    18:00  Out  Potatoes  2 trays
    18:00  Off

    """)
}

test "so is one that holds a dish without room" with scenarios {
  dishes = [
    dish("Peppers", 10, [bake_step("Bake", 30, 180, may_hold: 90)]),
    dish("Lasagne", 20, [bake_step("Bake", 45, 180, may_wait: 15, may_hold: 90)]),
  ]

  expect_output(menu_of(dishes, [range(2)], hot_box(1)), """
    The old schedule starts at 16:29, but can't be used:
      Lasagne has no room in the cupboard after "Bake".
    The new schedule starts at 16:29 and keeps every rule.
    These sheets follow the new schedule. Serve at 18:00.

    == Cook: Ana ==
    Nothing to do.

    == Oven: Range, room for 2 trays ==
    16:29  On   180 °C            Ready at 16:45
    16:45  In   Peppers  1 tray   Bake until 17:15
    17:15  Out  Peppers  1 tray
    17:15  In   Lasagne  2 trays  Bake until 18:00
    18:00  Out  Lasagne  2 trays
    18:00  Off

    == Cupboard: Hot box, room for 1 tray ==
    16:50  On   70 °C            Ready at 17:15
    17:15  In   Peppers  1 tray  Hold until 18:00
    18:00  Out  Peppers  1 tray
    18:00  Off

    """)
}

test "a minute more than may_wait is a hold, and heating the cupboard starts the kitchen"
    with scenarios {
  dishes = [
    dish("Salad", 10, [work_step("Toss", 20)]),
    dish("Gravy", 10, [work_step("Thicken", 10, may_wait: 19, may_hold: 60)]),
  ]

  expect_output(menu_of(dishes, [], Cupboard { ..hot_box(4), celsius: 63 }), """
    The old schedule starts at 17:18 and keeps every rule.
    The new schedule starts at 17:18 and keeps every rule.
    These sheets follow the new schedule. Serve at 18:00.

    == Cook: Ana ==
    17:30 to 17:40  Gravy  Thicken  1 tray
    17:40 to 18:00  Salad  Toss     1 tray

    == Cupboard: Hot box, room for 4 trays ==
    17:18  On   63 °C          Ready at 17:40
    17:40  In   Gravy  1 tray  Hold until 18:00
    18:00  Out  Gravy  1 tray
    18:00  Off

    """)
}

test "nothing is held if the kitchen can start later without" with scenarios {
  dishes = [
    dish("Salad", 10, [work_step("Toss", 20, may_wait: 10, may_hold: 30)]),
    dish("Gravy", 10, [work_step("Thicken", 10, may_wait: 5, may_hold: 60)]),
  ]

  expect_output(menu_of(dishes, [], hot_box(4)), """
    The old schedule starts at 17:15 and keeps every rule.
    The new schedule starts at 17:30 and keeps every rule.
    These sheets follow the new schedule. Serve at 18:00.

    == Cook: Ana ==
    17:30 to 17:50  Salad  Toss     1 tray
    17:50 to 18:00  Gravy  Thicken  1 tray

    == Cupboard: Hot box, room for 4 trays ==
    Nothing to do.

    """)
}

// The dumplings can't wait, so the stew has to be held for 25 minutes, and then for 15.
fn stew_held_twice(first_step: RecipeStep) -> Menu {
  dishes = [
    dish("Dumplings", 20, [work_step("Mix", 20), rest_step("Chill", 90), work_step("Shape", 15)]),
    dish("Stew", 30, [first_step, rest_step("Simmer", 75), work_step("Thicken", 10, may_hold: 15)]),
  ]

  menu_of(dishes, [], hot_box(3))
}

test "a cupboard that's empty for long enough is switched off" with scenarios {
  expect_output(stew_held_twice(work_step("Brown", 10, may_hold: 40)), """
    The old schedule starts at 15:30 and keeps every rule.
    The new schedule starts at 15:30 and keeps every rule.
    These sheets follow the new schedule. Serve at 18:00.

    == Cook: Ana ==
    15:45 to 15:55  Stew       Brown    3 trays
    15:55 to 16:15  Dumplings  Mix      2 trays
    17:35 to 17:45  Stew       Thicken  3 trays
    17:45 to 18:00  Dumplings  Shape    2 trays

    == Cupboard: Hot box, room for 3 trays ==
    15:30  On   70 °C           Ready at 15:55
    15:55  In   Stew   3 trays  Hold until 16:20
    16:20  Out  Stew   3 trays
    16:20  Off
    17:20  On   70 °C           Ready at 17:45
    17:45  In   Stew   3 trays  Hold until 18:00
    18:00  Out  Stew   3 trays
    18:00  Off

    == Left to itself ==
    16:15 to 17:45  Dumplings  Chill   2 trays
    16:20 to 17:35  Stew       Simmer  3 trays

    """)
}

test "a stew that would be held for too long in all gets no sheets" with scenarios {
  limit = each(30, 39)
  with_menu(stew_held_twice(work_step("Brown", 10, may_hold: limit)), () => {
    run = run_command("menu.json --effort 1")
    expect run.exit_code == 1 and not run.stdout.contains("==") and run.stdout.starts_with("""
      The old schedule starts at 15:30, but can't be used:
        Stew is held 40 min in all, and may only be held {limit}.
      The new schedule
      """)
  })
}

// These dumplings can wait once they're mixed, and this cupboard is quick to heat.
fn stew_with_patient_dumplings(first_step: RecipeStep) -> Menu {
  dishes = [
    dish("Dumplings", 20, [
      work_step("Mix", 20, may_wait: 15),
      rest_step("Chill", 80),
      work_step("Shape", 15),
    ]),
    dish("Stew", 30, [first_step, rest_step("Simmer", 75), work_step("Thicken", 10, may_hold: 15)]),
  ]

  menu_of(dishes, [], Cupboard { ..hot_box(3), heats_per_minute: 10 })
}

test "an old schedule whose holds add up to too much is replaced" with scenarios {
  expect_output(stew_with_patient_dumplings(work_step("Brown", 10, may_hold: 29)), """
    The old schedule starts at 15:55, but can't be used:
      Stew is held 30 min in all, and may only be held 29.
    The new schedule starts at 15:50 and keeps every rule.
    These sheets follow the new schedule. Serve at 18:00.

    == Cook: Ana ==
    15:50 to 16:10  Dumplings  Mix      2 trays
    16:10 to 16:20  Stew       Brown    3 trays
    17:35 to 17:45  Stew       Thicken  3 trays
    17:45 to 18:00  Dumplings  Shape    2 trays

    == Cupboard: Hot box, room for 3 trays ==
    17:40  On   70 °C           Ready at 17:45
    17:45  In   Stew   3 trays  Hold until 18:00
    18:00  Out  Stew   3 trays
    18:00  Off

    == Left to itself ==
    16:20 to 17:35  Stew       Simmer  3 trays
    16:25 to 17:45  Dumplings  Chill   2 trays

    """)
}

test "a wait outside the cupboard isn't added to the holds" with scenarios {
  brown = work_step("Brown", 10, may_wait: 15, may_hold: 29)
  expect_output(stew_with_patient_dumplings(brown), """
    The old schedule starts at 15:55 and keeps every rule.
    The new schedule starts at 15:55 and keeps every rule.
    These sheets follow the new schedule. Serve at 18:00.

    == Cook: Ana ==
    15:55 to 16:05  Stew       Brown    3 trays
    16:05 to 16:25  Dumplings  Mix      2 trays
    17:35 to 17:45  Stew       Thicken  3 trays
    17:45 to 18:00  Dumplings  Shape    2 trays

    == Cupboard: Hot box, room for 3 trays ==
    17:40  On   70 °C           Ready at 17:45
    17:45  In   Stew   3 trays  Hold until 18:00
    18:00  Out  Stew   3 trays
    18:00  Off

    == Left to itself ==
    16:20 to 17:35  Stew       Simmer  3 trays
    16:25 to 17:45  Dumplings  Chill   2 trays

    """)
}

test "without a cupboard, may_hold changes nothing" with scenarios {
  var dinner = menu.read(supper)
  for edit course in dinner.dishes {
    for edit step in course.recipe { step.may_hold = 500 }
  }

  expect_output(dinner, supper_sheets.utf8_lossy())
}

test "a dish can't be held before it stays in" with scenarios {
  source = """
    \{"serve_at": "18:00", "cooks": ["Ana"],
     "ovens": [\{"name": "Range", "trays": 2, "heats_per_minute": 10, "cools_per_minute": 4}],
     "cupboard": \{"name": "Hot box", "trays": 4, "heats_per_minute": 2, "cools_per_minute": 1,
       "celsius": 70},
     "dishes": [\{"name": "Pork", "portions": 20, "portions_per_tray": 10, "recipe": [
       \{"task": "Sear", "kind": "bake", "minutes": 20, "celsius": 220, "may_hold": 30},
       \{"task": "Roast", "kind": "bake", "minutes": 60, "celsius": 180, "stays_in": true}]}]}
    """

  expect_wrong_file(
    source,
    `"dishes[0].recipe": can't have may_hold on a bake whose next step has stays_in`,
  )
}

test "a cupboard that's too cool to be safe is refused" with scenarios {
  source = """
    \{"serve_at": "18:00", "cooks": ["Ana"],
     "ovens": [\{"name": "Range", "trays": 2, "heats_per_minute": 10, "cools_per_minute": 4}],
     "cupboard": \{"name": "Hot box", "trays": 4, "heats_per_minute": 2, "cools_per_minute": 1,
       "celsius": 62},
     "dishes": [\{"name": "Potatoes", "portions": 20, "portions_per_tray": 10, "recipe": [
       \{"task": "Roast", "kind": "bake", "minutes": 45, "celsius": 200, "may_hold": 60}]}]}
    """

  expect_wrong_file(source, `"cupboard.celsius": must be 63 to 65535`)
}

const quick_range = range(2, cools_per_minute: 10)

fn sparing_hot_box(min_saving: Count) -> Cupboard { Cupboard { ..hot_box(2), min_saving } }

fn roast_potatoes() -> Dish {
  dish("Potatoes", 20, [bake_step("Roast", 40, 200, may_hold: 60)])
}

fn crumble(mixing_minutes: Amount) -> Dish {
  dish("Crumble", 10, [work_step("Mix", mixing_minutes), bake_step("Bake", 30, 180, may_wait: 60)])
}

// The second cupboard is so slow to warm that switching it on would start the kitchen.
test "the cupboard stays off if holding would save less than min_saving" with scenarios {
  slow = Cupboard { ..sparing_hot_box(7), celsius: 82, heats_per_minute: 1 }
  (cupboard, saved) = each((sparing_hot_box(8), 7), (slow, 3))
  expect_output(menu_of([roast_potatoes(), crumble(25)], [quick_range], cupboard), """
    The old schedule starts at 16:23 and keeps every rule.
    The new schedule starts at 16:23 and keeps every rule.
    Holding food would save only {saved} min, so the cupboard stays off.
    These sheets follow the new schedule. Serve at 18:00.

    == Cook: Ana ==
    16:23 to 16:48  Crumble  Mix  1 tray

    == Oven: Range, room for 2 trays ==
    16:32  On   180 °C             Ready at 16:48
    16:48  In   Crumble   1 tray   Bake until 17:18
    17:18  Out  Crumble   1 tray
    17:18  Set  200 °C             Ready at 17:20
    17:20  In   Potatoes  2 trays  Roast until 18:00
    18:00  Out  Potatoes  2 trays
    18:00  Off

    == Cupboard: Hot box, room for 2 trays ==
    Nothing to do.

    """)
}

test "food is held if that saves just min_saving" with scenarios {
  expect_output(menu_of([roast_potatoes(), crumble(25)], [quick_range], sparing_hot_box(7)), """
    The old schedule starts at 16:23 and keeps every rule.
    The new schedule starts at 16:30 and keeps every rule.
    These sheets follow the new schedule. Serve at 18:00.

    == Cook: Ana ==
    17:05 to 17:30  Crumble  Mix  1 tray

    == Oven: Range, room for 2 trays ==
    16:30  On   200 °C             Ready at 16:48
    16:48  In   Potatoes  2 trays  Roast until 17:28
    17:28  Out  Potatoes  2 trays
    17:28  Set  180 °C             Ready at 17:30
    17:30  In   Crumble   1 tray   Bake until 18:00
    18:00  Out  Crumble   1 tray
    18:00  Off

    == Cupboard: Hot box, room for 2 trays ==
    17:03  On   70 °C              Ready at 17:28
    17:28  In   Potatoes  2 trays  Hold until 18:00
    18:00  Out  Potatoes  2 trays
    18:00  Off

    """)
}

test "the schedule that holds nothing needn't be the old one" with scenarios {
  dishes = [
    roast_potatoes(),
    crumble(25),
    dish("Gravy", 10, [work_step("Thicken", 10, may_wait: 12)]),
    dish("Salad", 10, [work_step("Dress", 10)]),
  ]

  expect_output(menu_of(dishes, [quick_range], sparing_hot_box(15)), """
    The old schedule starts at 16:23, but can't be used:
      Salad waits 10 min after "Dress", and may only wait 0.
    The new schedule starts at 16:23 and keeps every rule.
    Holding food would save only 7 min, so the cupboard stays off.
    These sheets follow the new schedule. Serve at 18:00.

    == Cook: Ana ==
    16:23 to 16:48  Crumble  Mix      1 tray
    17:40 to 17:50  Gravy    Thicken  1 tray
    17:50 to 18:00  Salad    Dress    1 tray

    == Oven: Range, room for 2 trays ==
    16:32  On   180 °C             Ready at 16:48
    16:48  In   Crumble   1 tray   Bake until 17:18
    17:18  Out  Crumble   1 tray
    17:18  Set  200 °C             Ready at 17:20
    17:20  In   Potatoes  2 trays  Roast until 18:00
    18:00  Out  Potatoes  2 trays
    18:00  Off

    == Cupboard: Hot box, room for 2 trays ==
    Nothing to do.

    """)
}

test "food is held if there's no other way, whatever min_saving is" with scenarios {
  souffle = dish("Souffle", 10, [bake_step("Bake", 20, 180)])
  expect_output(menu_of([roast_potatoes(), souffle], [quick_range], sparing_hot_box(65_535)), """
    The old schedule starts at 16:42, but can't be used:
      Souffle waits 42 min after "Bake", and may only wait 0.
    The new schedule starts at 16:40 and keeps every rule.
    These sheets follow the new schedule. Serve at 18:00.

    == Cook: Ana ==
    Nothing to do.

    == Oven: Range, room for 2 trays ==
    16:40  On   200 °C             Ready at 16:58
    16:58  In   Potatoes  2 trays  Roast until 17:38
    17:38  Out  Potatoes  2 trays
    17:38  Set  180 °C             Ready at 17:40
    17:40  In   Souffle   1 tray   Bake until 18:00
    18:00  Out  Souffle   1 tray
    18:00  Off

    == Cupboard: Hot box, room for 2 trays ==
    17:13  On   70 °C              Ready at 17:38
    17:38  In   Potatoes  2 trays  Hold until 18:00
    18:00  Out  Potatoes  2 trays
    18:00  Off

    """)
}

test "there's no line about the saving if holding saves nothing" with scenarios {
  expect_output(menu_of([roast_potatoes(), crumble(10)], [quick_range], sparing_hot_box(15)), """
    The old schedule starts at 16:32 and keeps every rule.
    The new schedule starts at 16:32 and keeps every rule.
    These sheets follow the new schedule. Serve at 18:00.

    == Cook: Ana ==
    16:38 to 16:48  Crumble  Mix  1 tray

    == Oven: Range, room for 2 trays ==
    16:32  On   180 °C             Ready at 16:48
    16:48  In   Crumble   1 tray   Bake until 17:18
    17:18  Out  Crumble   1 tray
    17:18  Set  200 °C             Ready at 17:20
    17:20  In   Potatoes  2 trays  Roast until 18:00
    18:00  Out  Potatoes  2 trays
    18:00  Off

    == Cupboard: Hot box, room for 2 trays ==
    Nothing to do.

    """)
}

test "without min_saving, food is held to save a minute" with scenarios {
  expect_output(menu_of([roast_potatoes(), crumble(19)], [quick_range], hot_box(2)), """
    The old schedule starts at 16:29 and keeps every rule.
    The new schedule starts at 16:30 and keeps every rule.
    These sheets follow the new schedule. Serve at 18:00.

    == Cook: Ana ==
    17:11 to 17:30  Crumble  Mix  1 tray

    == Oven: Range, room for 2 trays ==
    16:30  On   200 °C             Ready at 16:48
    16:48  In   Potatoes  2 trays  Roast until 17:28
    17:28  Out  Potatoes  2 trays
    17:28  Set  180 °C             Ready at 17:30
    17:30  In   Crumble   1 tray   Bake until 18:00
    18:00  Out  Crumble   1 tray
    18:00  Off

    == Cupboard: Hot box, room for 2 trays ==
    17:03  On   70 °C              Ready at 17:28
    17:28  In   Potatoes  2 trays  Hold until 18:00
    18:00  Out  Potatoes  2 trays
    18:00  Off

    """)
}

test "a min_saving of 0 is refused" with scenarios {
  source = """
    \{"serve_at": "18:00", "cooks": ["Ana"],
     "ovens": [\{"name": "Range", "trays": 2, "heats_per_minute": 10, "cools_per_minute": 10}],
     "cupboard": \{"name": "Hot box", "trays": 2, "heats_per_minute": 2, "cools_per_minute": 1,
       "celsius": 70, "min_saving": 0},
     "dishes": [\{"name": "Potatoes", "portions": 20, "portions_per_tray": 10, "recipe": [
       \{"task": "Roast", "kind": "bake", "minutes": 40, "celsius": 200, "may_hold": 60}]}]}
    """

  expect_wrong_file(source, `"cupboard.min_saving": must be 1 to 65535`)
}

// With the crumble first on the menu, the old planner bakes it last, and so the potatoes are held.
test "food is held if a valid old schedule would otherwise start later" with scenarios {
  with_menu(menu_of([crumble(25), roast_potatoes()], [quick_range], sparing_hot_box(8)), () => {
    run = run_command("menu.json --effort 1")
    expect run.exit_code == 0 and run.stdout.contains("Hold until 18:00")
    expect run.stdout.starts_with("""
      The old schedule starts at 16:30 and keeps every rule.
      The new schedule starts at 16:30 and keeps every rule.
      These sheets follow the new schedule.
      """)
  })
}

// The small one is quicker.
fn two_ovens(big: Count, small: Count) -> List<Oven> {
  [
    Oven { name: "Big oven", trays: big, heats_per_minute: 10, cools_per_minute: 4 },
    Oven { name: "Small oven", trays: small, heats_per_minute: 15, cools_per_minute: 5 },
  ]
}

const bake_pie = bake_step("Bake", 40, 200)

test "max_trays splits a dish so that the small oven can take some of it" with scenarios {
  dishes = [
    dish("Gratin", 30, [bake_step("Bake", 45, 200)]),
    dish("Pie", 50, [bake_pie], max_trays: 3),
  ]
  expect_output(menu_of(dishes, two_ovens(6, 2)), """
    The old schedule starts at 16:17, but can't be used:
      Pie (1 of 2) waits 45 min after "Bake", and may only wait 0.
    The new schedule starts at 16:57 and keeps every rule.
    These sheets follow the new schedule. Serve at 18:00.

    == Cook: Ana ==
    Nothing to do.

    == Oven: Big oven, room for 6 trays ==
    16:57  On   200 °C                 Ready at 17:15
    17:15  In   Gratin        3 trays  Bake until 18:00
    17:20  In   Pie (1 of 2)  3 trays  Bake until 18:00
    18:00  Out  Gratin        3 trays
    18:00  Out  Pie (1 of 2)  3 trays
    18:00  Off

    == Oven: Small oven, room for 2 trays ==
    17:08  On   200 °C                 Ready at 17:20
    17:20  In   Pie (2 of 2)  2 trays  Bake until 18:00
    18:00  Out  Pie (2 of 2)  2 trays
    18:00  Off

    """)
}

test "or so that it fits the oven that's quick enough for its turn" with scenarios {
  beef = dish("Beef", 30, [
    RecipeStep { ..work_step("Season", 10), minutes_per_tray: 5 },
    bake_step("Sear", 15, 220),
    bake_step("Roast", 8, 180, may_wait: 30, stays_in: true),
  ])

  expect_output(menu_of([Dish { ..beef, max_trays: 2 }], two_ovens(4, 2)), """
    The old schedule starts at 16:57, but can't be used:
      "Roast" for Beef (1 of 2) is over before its oven has changed temperature.
      "Roast" for Beef (2 of 2) doesn't stay in from the bake before it.
    The new schedule starts at 16:56 and keeps every rule.
    These sheets follow the new schedule. Serve at 18:00.

    == Cook: Ana ==
    16:56 to 17:11  Beef (2 of 2)  Season  1 tray
    17:17 to 17:37  Beef (1 of 2)  Season  2 trays

    == Oven: Big oven, room for 4 trays ==
    Nothing to do.

    == Oven: Small oven, room for 2 trays ==
    16:57  On    220 °C                  Ready at 17:11
    17:11  In    Beef (2 of 2)  1 tray   Sear until 17:26
    17:26  Set   180 °C                  Ready at 17:34
    17:26  Stay  Beef (2 of 2)  1 tray   Roast until 17:34
    17:34  Out   Beef (2 of 2)  1 tray
    17:34  Set   220 °C                  Ready at 17:37
    17:37  In    Beef (1 of 2)  2 trays  Sear until 17:52
    17:52  Set   180 °C                  Ready at 18:00
    17:52  Stay  Beef (1 of 2)  2 trays  Roast until 18:00
    18:00  Out   Beef (1 of 2)  2 trays
    18:00  Off

    """)
}

test "a dish is still split for the largest oven if its max_trays is larger" with scenarios {
  pie = dish("Pie", 50, [bake_pie], max_trays: 65_535)
  expect_output(menu_of([pie], two_ovens(3, 2)), """
    The old schedule starts at 17:02 and keeps every rule.
    The new schedule starts at 17:02 and keeps every rule.
    These sheets follow the new schedule. Serve at 18:00.

    == Cook: Ana ==
    Nothing to do.

    == Oven: Big oven, room for 3 trays ==
    17:02  On   200 °C                 Ready at 17:20
    17:20  In   Pie (1 of 2)  3 trays  Bake until 18:00
    18:00  Out  Pie (1 of 2)  3 trays
    18:00  Off

    == Oven: Small oven, room for 2 trays ==
    17:08  On   200 °C                 Ready at 17:20
    17:20  In   Pie (2 of 2)  2 trays  Bake until 18:00
    18:00  Out  Pie (2 of 2)  2 trays
    18:00  Off

    """)
}

test "max_trays wins back the sheets that a larger oven cost" with scenarios {
  bake = RecipeStep { ..bake_pie, may_wait: 80 }
  pies = ["A", "B", "C", "D"].map(name => dish(name, 50, [bake]))
  (dinner, exit_code) = each(
    (menu_of(pies, two_ovens(4, 3)), 0),
    (menu_of(pies, two_ovens(5, 3)), 1),
    (menu_of(pies.map(pie => Dish { ..pie, max_trays: 3 }), two_ovens(5, 3)), 0),
  )

  with_menu(dinner, () => {
    expect run_command("menu.json --effort 1").exit_code == exit_code
  })
}

test "max_trays is refused on a dish with no bake" with scenarios {
  source = """
    \{"serve_at": "18:00", "cooks": ["Ana"],
     "ovens": [\{"name": "Range", "trays": 4, "heats_per_minute": 10, "cools_per_minute": 4}],
     "dishes": [
      \{"name": "Salad", "portions": 40, "portions_per_tray": 10, "max_trays": 2,
        "recipe": [\{"task": "Toss", "kind": "work", "minutes": 10, "may_wait": 60}]}]}
    """

  expect_wrong_file(source, `"dishes[0]": can only have max_trays if it has a bake`)
}

test "the limit on a dish's batches goes by max_trays" with scenarios {
  expect_wrong_menu(
    menu_of([dish("Rolls", 1010, [bake_pie], max_trays: 1)], [range(4)]),
    `"Rolls" needs 101 batches, and the most allowed is 100`,
  )
}
