// When the cupboard is left off, because holding food would save too little.
import server/scenarios
import ../main { expect_output, expect_wrong_file }
import ../menu { Amount, Count, Cupboard, Dish }
import ../samples { hot_box }
import ./menus { bake_step, dish, menu_of, range, work_step }

const quick_range = range(2, cools_per_minute: 10)

fn sparing_hot_box(min_saving: Count) -> Cupboard { Cupboard { ..hot_box(2), min_saving } }

fn roast_potatoes() -> Dish {
  dish("Potatoes", 20, [bake_step("Roast", 40, 200, may_hold: 60)])
}

fn crumble(mixing_minutes: Amount) -> Dish {
  dish("Crumble", 10, [work_step("Mix", mixing_minutes), bake_step("Bake", 30, 180, may_wait: 60)])
}

// The second cupboard is so slow to warm that switching it on would start the kitchen.
test "the cupboard stays off if holding would save less than min_saving" with scenarios {
  slow = Cupboard { ..sparing_hot_box(7), celsius: 82, heats_per_minute: 1 }
  (cupboard, saved) = each((sparing_hot_box(8), 7), (slow, 3))
  expect_output(menu_of([roast_potatoes(), crumble(25)], [quick_range], cupboard), """
    The old schedule starts at 16:23 and keeps every rule.
    The new schedule starts at 16:23 and keeps every rule.
    Holding food would save only {saved} min, so the cupboard stays off.
    These sheets follow the new schedule. Serve at 18:00.

    == Cook: Ana ==
    16:23 to 16:48  Crumble  Mix  1 tray

    == Oven: Range, room for 2 trays ==
    16:32  On   180 °C             Ready at 16:48
    16:48  In   Crumble   1 tray   Bake until 17:18
    17:18  Out  Crumble   1 tray
    17:18  Set  200 °C             Ready at 17:20
    17:20  In   Potatoes  2 trays  Roast until 18:00
    18:00  Out  Potatoes  2 trays
    18:00  Off

    == Cupboard: Hot box, room for 2 trays ==
    Nothing to do.

    """)
}

test "food is held if that saves just min_saving" with scenarios {
  expect_output(menu_of([roast_potatoes(), crumble(25)], [quick_range], sparing_hot_box(7)), """
    The old schedule starts at 16:23 and keeps every rule.
    The new schedule starts at 16:30 and keeps every rule.
    These sheets follow the new schedule. Serve at 18:00.

    == Cook: Ana ==
    17:05 to 17:30  Crumble  Mix  1 tray

    == Oven: Range, room for 2 trays ==
    16:30  On   200 °C             Ready at 16:48
    16:48  In   Potatoes  2 trays  Roast until 17:28
    17:28  Out  Potatoes  2 trays
    17:28  Set  180 °C             Ready at 17:30
    17:30  In   Crumble   1 tray   Bake until 18:00
    18:00  Out  Crumble   1 tray
    18:00  Off

    == Cupboard: Hot box, room for 2 trays ==
    17:03  On   70 °C              Ready at 17:28
    17:28  In   Potatoes  2 trays  Hold until 18:00
    18:00  Out  Potatoes  2 trays
    18:00  Off

    """)
}

test "the schedule that holds nothing needn't be the old one" with scenarios {
  dishes = [
    roast_potatoes(),
    crumble(25),
    dish("Gravy", 10, [work_step("Thicken", 10, may_wait: 12)]),
    dish("Salad", 10, [work_step("Dress", 10)]),
  ]

  expect_output(menu_of(dishes, [quick_range], sparing_hot_box(15)), """
    The old schedule starts at 16:23, but can't be used:
      Salad waits 10 min after "Dress", and may only wait 0.
    The new schedule starts at 16:23 and keeps every rule.
    Holding food would save only 7 min, so the cupboard stays off.
    These sheets follow the new schedule. Serve at 18:00.

    == Cook: Ana ==
    16:23 to 16:48  Crumble  Mix      1 tray
    17:40 to 17:50  Gravy    Thicken  1 tray
    17:50 to 18:00  Salad    Dress    1 tray

    == Oven: Range, room for 2 trays ==
    16:32  On   180 °C             Ready at 16:48
    16:48  In   Crumble   1 tray   Bake until 17:18
    17:18  Out  Crumble   1 tray
    17:18  Set  200 °C             Ready at 17:20
    17:20  In   Potatoes  2 trays  Roast until 18:00
    18:00  Out  Potatoes  2 trays
    18:00  Off

    == Cupboard: Hot box, room for 2 trays ==
    Nothing to do.

    """)
}

test "food is held if there's no other way, whatever min_saving is" with scenarios {
  souffle = dish("Souffle", 10, [bake_step("Bake", 20, 180)])
  expect_output(menu_of([roast_potatoes(), souffle], [quick_range], sparing_hot_box(65_535)), """
    The old schedule starts at 16:42, but can't be used:
      Souffle waits 42 min after "Bake", and may only wait 0.
    The new schedule starts at 16:40 and keeps every rule.
    These sheets follow the new schedule. Serve at 18:00.

    == Cook: Ana ==
    Nothing to do.

    == Oven: Range, room for 2 trays ==
    16:40  On   200 °C             Ready at 16:58
    16:58  In   Potatoes  2 trays  Roast until 17:38
    17:38  Out  Potatoes  2 trays
    17:38  Set  180 °C             Ready at 17:40
    17:40  In   Souffle   1 tray   Bake until 18:00
    18:00  Out  Souffle   1 tray
    18:00  Off

    == Cupboard: Hot box, room for 2 trays ==
    17:13  On   70 °C              Ready at 17:38
    17:38  In   Potatoes  2 trays  Hold until 18:00
    18:00  Out  Potatoes  2 trays
    18:00  Off

    """)
}

test "there's no line about the saving if holding saves nothing" with scenarios {
  expect_output(menu_of([roast_potatoes(), crumble(10)], [quick_range], sparing_hot_box(15)), """
    The old schedule starts at 16:32 and keeps every rule.
    The new schedule starts at 16:32 and keeps every rule.
    These sheets follow the new schedule. Serve at 18:00.

    == Cook: Ana ==
    16:38 to 16:48  Crumble  Mix  1 tray

    == Oven: Range, room for 2 trays ==
    16:32  On   180 °C             Ready at 16:48
    16:48  In   Crumble   1 tray   Bake until 17:18
    17:18  Out  Crumble   1 tray
    17:18  Set  200 °C             Ready at 17:20
    17:20  In   Potatoes  2 trays  Roast until 18:00
    18:00  Out  Potatoes  2 trays
    18:00  Off

    == Cupboard: Hot box, room for 2 trays ==
    Nothing to do.

    """)
}

test "without min_saving, food is held to save a minute" with scenarios {
  expect_output(menu_of([roast_potatoes(), crumble(19)], [quick_range], hot_box(2)), """
    The old schedule starts at 16:29 and keeps every rule.
    The new schedule starts at 16:30 and keeps every rule.
    These sheets follow the new schedule. Serve at 18:00.

    == Cook: Ana ==
    17:11 to 17:30  Crumble  Mix  1 tray

    == Oven: Range, room for 2 trays ==
    16:30  On   200 °C             Ready at 16:48
    16:48  In   Potatoes  2 trays  Roast until 17:28
    17:28  Out  Potatoes  2 trays
    17:28  Set  180 °C             Ready at 17:30
    17:30  In   Crumble   1 tray   Bake until 18:00
    18:00  Out  Crumble   1 tray
    18:00  Off

    == Cupboard: Hot box, room for 2 trays ==
    17:03  On   70 °C              Ready at 17:28
    17:28  In   Potatoes  2 trays  Hold until 18:00
    18:00  Out  Potatoes  2 trays
    18:00  Off

    """)
}

test "a min_saving of 0 is refused" with scenarios {
  source = """
    \{"serve_at": "18:00", "cooks": ["Ana"],
     "ovens": [\{"name": "Range", "trays": 2, "heats_per_minute": 10, "cools_per_minute": 10}],
     "cupboard": \{"name": "Hot box", "trays": 2, "heats_per_minute": 2, "cools_per_minute": 1,
       "celsius": 70, "min_saving": 0},
     "dishes": [\{"name": "Potatoes", "portions": 20, "portions_per_tray": 10, "recipe": [
       \{"task": "Roast", "kind": "bake", "minutes": 40, "celsius": 200, "may_hold": 60}]}]}
    """

  expect_wrong_file(source, `"cupboard.min_saving": must be 1 to 65535`)
}

// With the crumble first on the menu, the old planner bakes it last, and so the potatoes are held.
test "food is held if a valid old schedule would otherwise start later" with scenarios {
  cupboard = sparing_hot_box(each(8, 65_535))
  expect_output(menu_of([crumble(25), roast_potatoes()], [quick_range], cupboard), """
    The old schedule starts at 16:30 and keeps every rule.
    The new schedule starts at 16:30 and keeps every rule.
    These sheets follow the new schedule. Serve at 18:00.

    == Cook: Ana ==
    17:05 to 17:30  Crumble  Mix  1 tray

    == Oven: Range, room for 2 trays ==
    16:30  On   200 °C             Ready at 16:48
    16:48  In   Potatoes  2 trays  Roast until 17:28
    17:28  Out  Potatoes  2 trays
    17:28  Set  180 °C             Ready at 17:30
    17:30  In   Crumble   1 tray   Bake until 18:00
    18:00  Out  Crumble   1 tray
    18:00  Off

    == Cupboard: Hot box, room for 2 trays ==
    17:03  On   70 °C              Ready at 17:28
    17:28  In   Potatoes  2 trays  Hold until 18:00
    18:00  Out  Potatoes  2 trays
    18:00  Off

    """)
}
