// Food that is held in the cupboard.
import server/scenarios { run_command }
import ../main {
  expect_output, expect_wrong_file, expect_wrong_menu, supper, supper_sheets, with_menu,
}
import ../menu { Cupboard, Dish, Menu, RecipeStep }
import ../samples { hot_box }
import ./menus { bake_step, dish, menu_of, range, rest_step, work_step }

test "the batch that fits in the cupboard is roasted first, and held" with scenarios {
  dishes = [dish("Potatoes", 30, [bake_step("Roast", 45, 200, may_wait: 10, may_hold: 60)])]

  expect_output(menu_of(dishes, [range(2)], hot_box(1)), """
    The old schedule starts at 16:12 and keeps every rule.
    The new schedule starts at 16:12 and keeps every rule.
    These sheets follow the new schedule. Serve at 18:00.

    == Cook: Ana ==
    Nothing to do.

    == Oven: Range, room for 2 trays ==
    16:12  On   200 °C                      Ready at 16:30
    16:30  In   Potatoes (2 of 2)  1 tray   Roast until 17:15
    17:15  Out  Potatoes (2 of 2)  1 tray
    17:15  In   Potatoes (1 of 2)  2 trays  Roast until 18:00
    18:00  Out  Potatoes (1 of 2)  2 trays
    18:00  Off

    == Cupboard: Hot box, room for 1 tray ==
    16:50  On   70 °C                      Ready at 17:15
    17:15  In   Potatoes (2 of 2)  1 tray  Hold until 18:00
    18:00  Out  Potatoes (2 of 2)  1 tray
    18:00  Off

    """)
}

test "an old schedule that holds a dish for too long is replaced" with scenarios {
  dishes = [
    dish("Rolls", 20, [bake_step("Bake", 15, 200)]),
    dish("Chicken", 20, [bake_step("Roast", 50, 200, may_hold: 40), work_step("Carve", 15)]),
    dish("Potatoes", 20, [bake_step("Roast", 40, 200, may_wait: 10, may_hold: 60)]),
  ]

  expect_output(menu_of(dishes, [range(2)], hot_box(2)), """
    The old schedule starts at 15:57, but can't be used:
      Potatoes is held 65 min after "Roast", and may only be held 60.
    The new schedule starts at 15:57 and keeps every rule.
    These sheets follow the new schedule. Serve at 18:00.

    == Cook: Ana ==
    17:45 to 18:00  Chicken  Carve  2 trays

    == Oven: Range, room for 2 trays ==
    15:57  On   200 °C             Ready at 16:15
    16:15  In   Chicken   2 trays  Roast until 17:05
    17:05  Out  Chicken   2 trays
    17:05  In   Potatoes  2 trays  Roast until 17:45
    17:45  Out  Potatoes  2 trays
    17:45  In   Rolls     2 trays  Bake until 18:00
    18:00  Out  Rolls     2 trays
    18:00  Off

    == Cupboard: Hot box, room for 2 trays ==
    16:40  On   70 °C              Ready at 17:05
    17:05  In   Chicken   2 trays  Hold until 17:45
    17:45  Out  Chicken   2 trays
    17:45  In   Potatoes  2 trays  Hold until 18:00
    18:00  Out  Potatoes  2 trays
    18:00  Off

    """)
}

test "an old schedule that holds a dish without room is replaced" with scenarios {
  dishes = [
    dish("Peppers", 10, [bake_step("Bake", 30, 180, may_hold: 90)]),
    dish("Lasagne", 20, [bake_step("Bake", 45, 180, may_wait: 15, may_hold: 90)]),
  ]

  expect_output(menu_of(dishes, [range(2)], hot_box(1)), """
    The old schedule starts at 16:29, but can't be used:
      Lasagne has no room in the cupboard after "Bake".
    The new schedule starts at 16:29 and keeps every rule.
    These sheets follow the new schedule. Serve at 18:00.

    == Cook: Ana ==
    Nothing to do.

    == Oven: Range, room for 2 trays ==
    16:29  On   180 °C            Ready at 16:45
    16:45  In   Peppers  1 tray   Bake until 17:15
    17:15  Out  Peppers  1 tray
    17:15  In   Lasagne  2 trays  Bake until 18:00
    18:00  Out  Lasagne  2 trays
    18:00  Off

    == Cupboard: Hot box, room for 1 tray ==
    16:50  On   70 °C            Ready at 17:15
    17:15  In   Peppers  1 tray  Hold until 18:00
    18:00  Out  Peppers  1 tray
    18:00  Off

    """)
}

test "a minute more than may_wait is a hold, and heating the cupboard starts the kitchen"
    with scenarios {
  dishes = [
    dish("Salad", 10, [work_step("Toss", 20)]),
    dish("Gravy", 10, [work_step("Thicken", 10, may_wait: 19, may_hold: 60)]),
  ]

  expect_output(menu_of(dishes, [], Cupboard { ..hot_box(4), celsius: 63 }), """
    The old schedule starts at 17:18 and keeps every rule.
    The new schedule starts at 17:18 and keeps every rule.
    These sheets follow the new schedule. Serve at 18:00.

    == Cook: Ana ==
    17:30 to 17:40  Gravy  Thicken  1 tray
    17:40 to 18:00  Salad  Toss     1 tray

    == Cupboard: Hot box, room for 4 trays ==
    17:18  On   63 °C          Ready at 17:40
    17:40  In   Gravy  1 tray  Hold until 18:00
    18:00  Out  Gravy  1 tray
    18:00  Off

    """)
}

test "nothing is held if the kitchen can start later without" with scenarios {
  dishes = [
    dish("Salad", 10, [work_step("Toss", 20, may_wait: 10, may_hold: 30)]),
    dish("Gravy", 10, [work_step("Thicken", 10, may_wait: 5, may_hold: 60)]),
  ]

  expect_output(menu_of(dishes, [], hot_box(4)), """
    The old schedule starts at 17:15 and keeps every rule.
    The new schedule starts at 17:30 and keeps every rule.
    These sheets follow the new schedule. Serve at 18:00.

    == Cook: Ana ==
    17:30 to 17:50  Salad  Toss     1 tray
    17:50 to 18:00  Gravy  Thicken  1 tray

    == Cupboard: Hot box, room for 4 trays ==
    Nothing to do.

    """)
}

fn stew(before_simmering: [RecipeStep]) -> Dish {
  finish = [rest_step("Simmer", 75), work_step("Thicken", 10, may_hold: 15)]
  dish("Stew", 30, before_simmering + finish)
}

// The dumplings can't wait, so the stew has to be held for 25 minutes, and then for 15.
fn stew_held_twice(before_simmering: [RecipeStep]) -> Menu {
  dishes = [
    dish("Dumplings", 20, [work_step("Mix", 20), rest_step("Chill", 90), work_step("Shape", 15)]),
    stew(before_simmering),
  ]

  menu_of(dishes, [], hot_box(3))
}

test "a cupboard that's empty for long enough is switched off" with scenarios {
  expect_output(stew_held_twice([work_step("Brown", 10, may_hold: 40)]), """
    The old schedule starts at 15:30 and keeps every rule.
    The new schedule starts at 15:30 and keeps every rule.
    These sheets follow the new schedule. Serve at 18:00.

    == Cook: Ana ==
    15:45 to 15:55  Stew       Brown    3 trays
    15:55 to 16:15  Dumplings  Mix      2 trays
    17:35 to 17:45  Stew       Thicken  3 trays
    17:45 to 18:00  Dumplings  Shape    2 trays

    == Cupboard: Hot box, room for 3 trays ==
    15:30  On   70 °C           Ready at 15:55
    15:55  In   Stew   3 trays  Hold until 16:20
    16:20  Out  Stew   3 trays
    16:20  Off
    17:20  On   70 °C           Ready at 17:45
    17:45  In   Stew   3 trays  Hold until 18:00
    18:00  Out  Stew   3 trays
    18:00  Off

    == Left to itself ==
    16:15 to 17:45  Dumplings  Chill   2 trays
    16:20 to 17:35  Stew       Simmer  3 trays

    """)
}

test "a stew that would be held for too long in all gets no sheets" with scenarios {
  limit = each(30, 39)
  with_menu(stew_held_twice([work_step("Brown", 10, may_hold: limit)]), () => {
    run = run_command("menu.json --effort 1")
    expect run.exit_code == 1 and not run.stdout.contains("==") and run.stdout.starts_with("""
      The old schedule starts at 15:30, but can't be used:
        Stew is held 40 min in all, and may only be held {limit}.
      The new schedule
      """)
  })
}

test "a step that's never held can set the limit on a batch's holds" with scenarios {
  soak = rest_step("Soak", 10, may_wait: 40, may_hold: 40)
  expect_output(stew_held_twice([soak, work_step("Brown", 10, may_hold: 25)]), """
    The old schedule starts at 15:30 and keeps every rule.
    The new schedule starts at 15:30 and keeps every rule.
    These sheets follow the new schedule. Serve at 18:00.

    == Cook: Ana ==
    15:45 to 15:55  Stew       Brown    3 trays
    15:55 to 16:15  Dumplings  Mix      2 trays
    17:35 to 17:45  Stew       Thicken  3 trays
    17:45 to 18:00  Dumplings  Shape    2 trays

    == Cupboard: Hot box, room for 3 trays ==
    15:30  On   70 °C           Ready at 15:55
    15:55  In   Stew   3 trays  Hold until 16:20
    16:20  Out  Stew   3 trays
    16:20  Off
    17:20  On   70 °C           Ready at 17:45
    17:45  In   Stew   3 trays  Hold until 18:00
    18:00  Out  Stew   3 trays
    18:00  Off

    == Left to itself ==
    15:35 to 15:45  Stew       Soak    3 trays
    16:15 to 17:45  Dumplings  Chill   2 trays
    16:20 to 17:35  Stew       Simmer  3 trays

    """)
}

// These dumplings can wait once they're mixed, and this cupboard is quick to heat.
fn stew_with_patient_dumplings(before_simmering: [RecipeStep]) -> Menu {
  dishes = [
    dish("Dumplings", 20, [
      work_step("Mix", 20, may_wait: 15),
      rest_step("Chill", 80),
      work_step("Shape", 15),
    ]),
    stew(before_simmering),
  ]

  menu_of(dishes, [], Cupboard { ..hot_box(3), heats_per_minute: 10 })
}

test "an old schedule whose holds add up to too much is replaced" with scenarios {
  expect_output(stew_with_patient_dumplings([work_step("Brown", 10, may_hold: 29)]), """
    The old schedule starts at 15:55, but can't be used:
      Stew is held 30 min in all, and may only be held 29.
    The new schedule starts at 15:50 and keeps every rule.
    These sheets follow the new schedule. Serve at 18:00.

    == Cook: Ana ==
    15:50 to 16:10  Dumplings  Mix      2 trays
    16:10 to 16:20  Stew       Brown    3 trays
    17:35 to 17:45  Stew       Thicken  3 trays
    17:45 to 18:00  Dumplings  Shape    2 trays

    == Cupboard: Hot box, room for 3 trays ==
    17:40  On   70 °C           Ready at 17:45
    17:45  In   Stew   3 trays  Hold until 18:00
    18:00  Out  Stew   3 trays
    18:00  Off

    == Left to itself ==
    16:20 to 17:35  Stew       Simmer  3 trays
    16:25 to 17:45  Dumplings  Chill   2 trays

    """)
}

test "a hold that's too long also counts in full toward its batch's holds" with scenarios {
  expect_output(stew_with_patient_dumplings([work_step("Brown", 10, may_hold: 14)]), """
    The old schedule starts at 15:55, but can't be used:
      Stew is held 15 min after "Brown", and may only be held 14.
      Stew is held 30 min in all, and may only be held 15.
    The new schedule starts at 15:50 and keeps every rule.
    These sheets follow the new schedule. Serve at 18:00.

    == Cook: Ana ==
    15:50 to 16:10  Dumplings  Mix      2 trays
    16:10 to 16:20  Stew       Brown    3 trays
    17:35 to 17:45  Stew       Thicken  3 trays
    17:45 to 18:00  Dumplings  Shape    2 trays

    == Cupboard: Hot box, room for 3 trays ==
    17:40  On   70 °C           Ready at 17:45
    17:45  In   Stew   3 trays  Hold until 18:00
    18:00  Out  Stew   3 trays
    18:00  Off

    == Left to itself ==
    16:20 to 17:35  Stew       Simmer  3 trays
    16:25 to 17:45  Dumplings  Chill   2 trays

    """)
}

test "a wait outside the cupboard isn't added to the holds" with scenarios {
  brown = work_step("Brown", 10, may_wait: 15, may_hold: 29)
  expect_output(stew_with_patient_dumplings([brown]), """
    The old schedule starts at 15:55 and keeps every rule.
    The new schedule starts at 15:55 and keeps every rule.
    These sheets follow the new schedule. Serve at 18:00.

    == Cook: Ana ==
    15:55 to 16:05  Stew       Brown    3 trays
    16:05 to 16:25  Dumplings  Mix      2 trays
    17:35 to 17:45  Stew       Thicken  3 trays
    17:45 to 18:00  Dumplings  Shape    2 trays

    == Cupboard: Hot box, room for 3 trays ==
    17:40  On   70 °C           Ready at 17:45
    17:45  In   Stew   3 trays  Hold until 18:00
    18:00  Out  Stew   3 trays
    18:00  Off

    == Left to itself ==
    16:20 to 17:35  Stew       Simmer  3 trays
    16:25 to 17:45  Dumplings  Chill   2 trays

    """)
}

test "without a cupboard, may_hold changes nothing" with scenarios {
  var dinner = menu.read(supper)
  for edit course in dinner.dishes {
    for edit step in course.recipe { step.may_hold = 500 }
  }

  expect_output(dinner, supper_sheets.utf8_lossy())
}

test "a cupboard that's too cool to be safe is refused" with scenarios {
  source = """
    \{"serve_at": "18:00", "cooks": ["Ana"],
     "ovens": [\{"name": "Range", "trays": 2, "heats_per_minute": 10, "cools_per_minute": 4}],
     "cupboard": \{"name": "Hot box", "trays": 4, "heats_per_minute": 2, "cools_per_minute": 1,
       "celsius": 62},
     "dishes": [\{"name": "Potatoes", "portions": 20, "portions_per_tray": 10, "recipe": [
       \{"task": "Roast", "kind": "bake", "minutes": 45, "celsius": 200, "may_hold": 60}]}]}
    """

  expect_wrong_file(source, `"cupboard.celsius": must be 63 to 65535`)
}

test "a cupboard whose name reads like an oven's is refused" with scenarios {
  pie = dish("Pie", 10, [bake_step("Bake", 30, 180)])
  cupboard = Cupboard { ..hot_box(2), name: " RANGE" }
  expect_wrong_menu(
    menu_of([pie], [range(2, cools_per_minute: 10)], cupboard),
    `the name " RANGE" is used twice`,
  )
}
