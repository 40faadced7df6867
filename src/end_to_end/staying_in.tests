// Dishes that stay in their oven from one bake to the next.
import server/scenarios { run_command }
import ../main { expect_output, expect_wrong_file, expect_wrong_menu, with_menu }
import ../menu { RecipeStep }
import ./menus { bake_step, dish, menu_of, range }

const sear = bake_step("Sear", 20, 220)
const roast = bake_step("Roast", 60, 180, stays_in: true)
const potatoes = bake_step("Roast", 50, 180, may_wait: 120)

test "pork stays in while the oven is turned down, and shares it before and after" with scenarios {
  puddings = bake_step("Bake", 20, 220, may_wait: 180)
  dishes = [
    dish("Pork", 20, [sear, roast]),
    dish("Potatoes", 20, [potatoes]),
    dish("Puddings", 10, [puddings]),
  ]
  expect_output(menu_of(dishes, [range(4)]), """
    The old schedule starts at 14:56 and keeps every rule.
    The new schedule starts at 16:20 and keeps every rule.
    These sheets follow the new schedule. Serve at 18:00.

    == Cook: Ana ==
    Nothing to do.

    == Oven: Range, room for 4 trays ==
    16:20  On    220 °C             Ready at 16:40
    16:40  In    Pork      2 trays  Sear until 17:00
    16:40  In    Puddings  1 tray   Bake until 17:00
    17:00  Out   Puddings  1 tray
    17:00  Set   180 °C             Ready at 17:10
    17:00  Stay  Pork      2 trays  Roast until 18:00
    17:10  In    Potatoes  2 trays  Roast until 18:00
    18:00  Out   Pork      2 trays
    18:00  Out   Potatoes  2 trays
    18:00  Off

    """)
}

test "potatoes can't join the pork a minute before its turn is over" with scenarios {
  slower = RecipeStep { ..potatoes, minutes: 51 }
  dishes = [dish("Pork", 20, [sear, roast]), dish("Potatoes", 20, [slower])]
  expect_output(menu_of(dishes, [range(4)]), """
    The old schedule starts at 15:29 and keeps every rule.
    The new schedule starts at 15:29 and keeps every rule.
    These sheets follow the new schedule. Serve at 18:00.

    == Cook: Ana ==
    Nothing to do.

    == Oven: Range, room for 4 trays ==
    15:29  On    180 °C             Ready at 15:45
    15:45  In    Potatoes  2 trays  Roast until 16:36
    16:36  Out   Potatoes  2 trays
    16:36  Set   220 °C             Ready at 16:40
    16:40  In    Pork      2 trays  Sear until 17:00
    17:00  Set   180 °C             Ready at 17:10
    17:00  Stay  Pork      2 trays  Roast until 18:00
    18:00  Out   Pork      2 trays
    18:00  Off

    """)
}

test "two dishes make one turn together" with scenarios {
  gratin = dish("Gratin", 20, [
    bake_step("Bake covered", 30, 180),
    bake_step("Bake uncovered", 26, 180, stays_in: true),
    bake_step("Brown", 4, 220, stays_in: true),
  ])

  ham = dish("Ham", 10, [
    bake_step("Bake", 40, 180),
    bake_step("Crisp", 4, 220, may_wait: 90, stays_in: true),
  ])

  expect_output(menu_of([gratin, ham], [range(4)]), """
    The old schedule starts at 15:50 and keeps every rule.
    The new schedule starts at 16:44 and keeps every rule.
    These sheets follow the new schedule. Serve at 18:00.

    == Cook: Ana ==
    Nothing to do.

    == Oven: Range, room for 4 trays ==
    16:44  On    180 °C           Ready at 17:00
    17:00  In    Gratin  2 trays  Bake covered until 17:30
    17:16  In    Ham     1 tray   Bake until 17:56
    17:30  Stay  Gratin  2 trays  Bake uncovered until 17:56
    17:56  Set   220 °C           Ready at 18:00
    17:56  Stay  Gratin  2 trays  Brown until 18:00
    17:56  Stay  Ham     1 tray   Crisp until 18:00
    18:00  Out   Gratin  2 trays
    18:00  Out   Ham     1 tray
    18:00  Off

    """)
}

test "pork that doesn't stay in, and can't wait for the oven to cool, gets no sheets"
    with scenarios {
  pork = dish("Pork", 20, [sear, RecipeStep { ..roast, stays_in: false }])
  with_menu(menu_of([pork], [range(4)]), () => {
    expect run_command("menu.json --effort 1").exit_code == 1
  })
}

test "a dish can't stay in after a bake that allows a wait" with scenarios {
  source = """
    \{"serve_at": "18:00", "cooks": ["Ana"],
     "ovens": [\{"name": "Range", "trays": 4, "heats_per_minute": 10, "cools_per_minute": 4}],
     "dishes": [\{"name": "Pork", "portions": 20, "portions_per_tray": 10, "recipe": [
       \{"task": "Sear", "kind": "bake", "minutes": 20, "celsius": 220, "may_wait": 5},
       \{"task": "Roast", "kind": "bake", "minutes": 60, "celsius": 180, "stays_in": true}]}]}
    """

  expect_wrong_file(
    source,
    `"dishes[0].recipe": can only have stays_in on a bake that follows a bake with no wait`,
  )
}

test "a dish can't stay in for a bake that's shorter than its turn" with scenarios {
  pork = dish("Pork", 20, [sear, RecipeStep { ..roast, minutes: 9 }])
  expect_wrong_menu(
    menu_of([pork], [range(4)]),
    "a batch of Pork has no oven that's both large enough and quick enough for its turns",
  )
}

test "a dish can't be held before it stays in" with scenarios {
  source = """
    \{"serve_at": "18:00", "cooks": ["Ana"],
     "ovens": [\{"name": "Range", "trays": 2, "heats_per_minute": 10, "cools_per_minute": 4}],
     "cupboard": \{"name": "Hot box", "trays": 4, "heats_per_minute": 2, "cools_per_minute": 1,
       "celsius": 70},
     "dishes": [\{"name": "Pork", "portions": 20, "portions_per_tray": 10, "recipe": [
       \{"task": "Sear", "kind": "bake", "minutes": 20, "celsius": 220, "may_hold": 30},
       \{"task": "Roast", "kind": "bake", "minutes": 60, "celsius": 180, "stays_in": true}]}]}
    """

  expect_wrong_file(
    source,
    `"dishes[0].recipe": can't have may_hold on a bake whose next step has stays_in`,
  )
}
