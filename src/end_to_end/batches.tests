// How dishes are split into batches, and how many batches a menu may have.
import server/scenarios { run_command }
import ../main { expect_output, expect_wrong_file, expect_wrong_menu, with_menu }
import ../menu { Count, Dish, Oven, RecipeStep }
import ../old_planner
import ./menus { bake_step, dish, menu_of, range, work_step }

// The small one is quicker.
fn two_ovens(big: Count, small: Count) -> List<Oven> {
  [
    Oven { name: "Big oven", trays: big, heats_per_minute: 10, cools_per_minute: 4 },
    Oven { name: "Small oven", trays: small, heats_per_minute: 15, cools_per_minute: 5 },
  ]
}

const bake_pie = bake_step("Bake", 40, 200)

test "max_trays splits a dish so that the small oven can take some of it" with scenarios {
  dishes = [
    dish("Gratin", 30, [bake_step("Bake", 45, 200)]),
    dish("Pie", 50, [bake_pie], max_trays: 3),
  ]
  expect_output(menu_of(dishes, two_ovens(6, 2)), """
    The old schedule starts at 16:17, but can't be used:
      Pie (1 of 2) waits 45 min after "Bake", and may only wait 0.
    The new schedule starts at 16:57 and keeps every rule.
    These sheets follow the new schedule. Serve at 18:00.

    == Cook: Ana ==
    Nothing to do.

    == Oven: Big oven, room for 6 trays ==
    16:57  On   200 °C                 Ready at 17:15
    17:15  In   Gratin        3 trays  Bake until 18:00
    17:20  In   Pie (1 of 2)  3 trays  Bake until 18:00
    18:00  Out  Gratin        3 trays
    18:00  Out  Pie (1 of 2)  3 trays
    18:00  Off

    == Oven: Small oven, room for 2 trays ==
    17:08  On   200 °C                 Ready at 17:20
    17:20  In   Pie (2 of 2)  2 trays  Bake until 18:00
    18:00  Out  Pie (2 of 2)  2 trays
    18:00  Off

    """)
}

test "max_trays splits a dish so that it fits the oven that's quick enough for its turn"
    with scenarios {
  beef = dish("Beef", 30, [
    RecipeStep { ..work_step("Season", 10), minutes_per_tray: 5 },
    bake_step("Sear", 15, 220),
    bake_step("Roast", 8, 180, may_wait: 30, stays_in: true),
  ])

  expect_output(menu_of([Dish { ..beef, max_trays: 2 }], two_ovens(4, 2)), """
    The old schedule starts at 16:57, but can't be used:
      "Roast" for Beef (1 of 2) is over before its oven has changed temperature.
      "Roast" for Beef (2 of 2) doesn't stay in from the bake before it.
    The new schedule starts at 16:56 and keeps every rule.
    These sheets follow the new schedule. Serve at 18:00.

    == Cook: Ana ==
    16:56 to 17:11  Beef (2 of 2)  Season  1 tray
    17:17 to 17:37  Beef (1 of 2)  Season  2 trays

    == Oven: Big oven, room for 4 trays ==
    Nothing to do.

    == Oven: Small oven, room for 2 trays ==
    16:57  On    220 °C                  Ready at 17:11
    17:11  In    Beef (2 of 2)  1 tray   Sear until 17:26
    17:26  Set   180 °C                  Ready at 17:34
    17:26  Stay  Beef (2 of 2)  1 tray   Roast until 17:34
    17:34  Out   Beef (2 of 2)  1 tray
    17:34  Set   220 °C                  Ready at 17:37
    17:37  In    Beef (1 of 2)  2 trays  Sear until 17:52
    17:52  Set   180 °C                  Ready at 18:00
    17:52  Stay  Beef (1 of 2)  2 trays  Roast until 18:00
    18:00  Out   Beef (1 of 2)  2 trays
    18:00  Off

    """)
}

test "a dish is split for the largest oven if its max_trays is larger" with scenarios {
  pie = dish("Pie", 50, [bake_pie], max_trays: 65_535)
  expect_output(menu_of([pie], two_ovens(3, 2)), """
    The old schedule starts at 17:02 and keeps every rule.
    The new schedule starts at 17:02 and keeps every rule.
    These sheets follow the new schedule. Serve at 18:00.

    == Cook: Ana ==
    Nothing to do.

    == Oven: Big oven, room for 3 trays ==
    17:02  On   200 °C                 Ready at 17:20
    17:20  In   Pie (1 of 2)  3 trays  Bake until 18:00
    18:00  Out  Pie (1 of 2)  3 trays
    18:00  Off

    == Oven: Small oven, room for 2 trays ==
    17:08  On   200 °C                 Ready at 17:20
    17:20  In   Pie (2 of 2)  2 trays  Bake until 18:00
    18:00  Out  Pie (2 of 2)  2 trays
    18:00  Off

    """)
}

test "max_trays wins back the sheets that a larger oven cost" with scenarios {
  bake = RecipeStep { ..bake_pie, may_wait: 80 }
  pies = ["A", "B", "C", "D"].map(name => dish(name, 50, [bake]))
  (dinner, exit_code) = each(
    (menu_of(pies, two_ovens(4, 3)), 0),
    (menu_of(pies, two_ovens(5, 3)), 1),
    (menu_of(pies.map(pie => Dish { ..pie, max_trays: 3 }), two_ovens(5, 3)), 0),
  )

  with_menu(dinner, () => {
    expect run_command("menu.json --effort 1").exit_code == exit_code
  })
}

test "max_trays is refused on a dish with no bake" with scenarios {
  source = """
    \{"serve_at": "18:00", "cooks": ["Ana"],
     "ovens": [\{"name": "Range", "trays": 4, "heats_per_minute": 10, "cools_per_minute": 4}],
     "dishes": [
      \{"name": "Salad", "portions": 40, "portions_per_tray": 10, "max_trays": 2,
        "recipe": [\{"task": "Toss", "kind": "work", "minutes": 10, "may_wait": 60}]}]}
    """

  expect_wrong_file(source, `"dishes[0]": can only have max_trays if it has a bake`)
}

test "the limit on a dish's batches goes by max_trays" with scenarios {
  expect_wrong_menu(
    menu_of([dish("Rolls", 1010, [bake_pie], max_trays: 1)], [range(4)]),
    `"Rolls" needs 101 batches, and the most allowed is 100`,
  )
}

test "a dish in 101 batches is refused, before the old planner is asked" with scenarios {
  bake = bake_step("Bake", 10, 200, may_wait: 2000)
  expect_wrong_menu(
    menu_of([dish("Rolls", 4010, [bake])], [range(4)]),
    `"Rolls" needs 101 batches, and the most allowed is 100`,
  )
  expect old_planner.OldPlanner.plan never called
}

test "a menu of 201 batches in all is refused, before the old planner is asked" with scenarios {
  bake = bake_step("Bake", 10, 200, may_wait: 3000)
  toss = work_step("Toss", 10, may_wait: 60)
  dishes = [dish("Rolls", 4000, [bake]), dish("Buns", 3970, [bake]), dish("Salad", 90, [toss])]
  expect_wrong_menu(
    menu_of(dishes, [range(4)]),
    "the menu needs 201 batches in all, and the most allowed is 200",
  )
  expect old_planner.OldPlanner.plan never called
}

test "a dish in 101 batches is reported ahead of a menu's 201" with scenarios {
  bake = bake_step("Bake", 10, 200, may_wait: 3000)
  dishes = [
    dish("Rolls", 4000, [bake]),
    dish("Buns", 3970, [bake]),
    dish("Salad", 90, [work_step("Toss", 10, may_wait: 60)]),
    dish("Baps", 4010, [bake]),
  ]

  expect_wrong_menu(
    menu_of(dishes, [range(4)]),
    `"Baps" needs 101 batches, and the most allowed is 100`,
  )
  expect old_planner.OldPlanner.plan never called
}

test "a dish that's named like a batch is reported ahead of a menu's 201" with scenarios {
  bake = bake_step("Bake", 10, 200, may_wait: 3000)
  dishes = [
    dish("Rolls", 2000, [bake]),
    dish("Buns", 2000, [bake]),
    dish("Rolls (1 of 2)", 10, [work_step("Prepare", 10, may_wait: 60)]),
  ]

  expect_wrong_menu(
    menu_of(dishes, [range(2, cools_per_minute: 10)]),
    `the name "Rolls (1 of 2)" could be taken for a batch of another dish`,
  )
}
