// When an empty oven is switched off.
import server/scenarios
import ../main { expect_output }
import ./menus { bake_step, dish, menu_of, range, rest_step }

test "an oven that's empty overnight is switched off" with scenarios {
  cheesecake = dish("Cheesecake", 10, [bake_step("Bake", 60, 160), rest_step("Chill", 1200)])

  beef = dish("Beef", 20, [bake_step("Roast", 60, 200)])
  expect_output(menu_of([cheesecake, beef], [range(4)]), """
    The old schedule starts at 20:46 (1 day before) and keeps every rule.
    The new schedule starts at 20:46 (1 day before) and keeps every rule.
    These sheets follow the new schedule. Serve at 18:00.

    == Cook: Ana ==
    Nothing to do.

    == Oven: Range, room for 4 trays ==
    20:46 (1 day before)  On   160 °C               Ready at 21:00 (1 day before)
    21:00 (1 day before)  In   Cheesecake  1 tray   Bake until 22:00 (1 day before)
    22:00 (1 day before)  Out  Cheesecake  1 tray
    22:00 (1 day before)  Off
    16:42                 On   200 °C               Ready at 17:00
    17:00                 In   Beef        2 trays  Roast until 18:00
    18:00                 Out  Beef        2 trays
    18:00                 Off

    == Left to itself ==
    22:00 (1 day before) to 18:00  Cheesecake  Chill  1 tray

    """)
}

// The first gap is just long enough. The second is a minute under the hour, and in the third the
// oven is a minute short of going cold.
test "an oven is only switched off for an hour or more, and if it can go cold" with scenarios {
  pie = dish("Pie", 10, [
    bake_step("Bake the base", 10, 200),
    rest_step("Cool", 78),
    bake_step("Bake the filling", 10, 200),
    rest_step("Set", 80),
    bake_step("Bake the lid", 10, 230),
    rest_step("Stand", 87),
    bake_step("Warm", 10, 200),
  ])

  expect_output(menu_of([pie], [range(4, cools_per_minute: 3)]), """
    The old schedule starts at 12:57 and keeps every rule.
    The new schedule starts at 12:57 and keeps every rule.
    These sheets follow the new schedule. Serve at 18:00.

    == Cook: Ana ==
    Nothing to do.

    == Oven: Range, room for 4 trays ==
    12:57  On   200 °C          Ready at 13:15
    13:15  In   Pie     1 tray  Bake the base until 13:25
    13:25  Out  Pie     1 tray
    13:25  Off
    14:25  On   200 °C          Ready at 14:43
    14:43  In   Pie     1 tray  Bake the filling until 14:53
    14:53  Out  Pie     1 tray
    14:53  Set  230 °C          Ready at 14:56
    16:13  In   Pie     1 tray  Bake the lid until 16:23
    16:23  Out  Pie     1 tray
    16:23  Set  200 °C          Ready at 16:33
    17:50  In   Pie     1 tray  Warm until 18:00
    18:00  Out  Pie     1 tray
    18:00  Off

    == Left to itself ==
    13:25 to 14:43  Pie  Cool   1 tray
    14:53 to 16:13  Pie  Set    1 tray
    16:23 to 17:50  Pie  Stand  1 tray

    """)
}
