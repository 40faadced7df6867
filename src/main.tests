// These tests run the real main on a simulated machine. Those in end_to_end/ do too, through the
// helpers here, with a file for each topic.
import json
import server/scenarios { CommandResult, run_command }
import ./end_to_end/menus { bake_step, dish, menu_of, range, rest_step, work_step }
import ./menu { Menu }

pub const supper: [u8] = embed "../examples/supper.json"
pub const supper_sheets: [u8] = embed "../examples/supper.txt"
const wedding: [u8] = embed "../examples/wedding.json"

pub fn with_file(source: [u8], scene: fn()) {
  scenarios.run(main, autostart: false, files: [("menu.json", source)], scene)
}

pub fn with_menu(dinner: Menu, scene: fn()) { with_file(json.encode(dinner), scene) }

pub fn expect_output(dinner: Menu, stdout: Str) {
  with_menu(dinner, () => {
    expect run_command("menu.json --effort 1") == CommandResult { stdout }
  })
}

pub fn expect_wrong_menu(dinner: Menu, complaint: Str) {
  expect_wrong_file(json.encode(dinner), complaint)
}

// This is for the mistakes that a Menu's types can't hold.
pub fn expect_wrong_file(source: Str, complaint: Str) {
  with_file(source, () => {
    expect run_command("menu.json --effort 1")
      == CommandResult { exit_code: 2, stderr: "ovens: menu.json: {complaint}\n" }
  })
}

test "two roasts share the oven, and supper starts 40 minutes later" with scenarios {
  with_file(supper, () => {
    expect run_command("menu.json --effort 1")
      == CommandResult { stdout: supper_sheets.utf8_lossy() }
  })
}

test "a dozen dishes get a valid schedule where the old planner had none" with scenarios {
  with_file(wedding, () => {
    run = run_command("menu.json --effort 2")
    lines = run.stdout.lines()
    expect run.exit_code == 0 and lines[0] == "The old schedule starts at 14:14, but can't be used:"
    expect lines[4].starts_with("The new schedule") and lines[4].ends_with("keeps every rule.")
  })
}

test "a menu that can't be cooked gets no sheets, and ends with 1" with scenarios {
  dishes = [
    dish("Omelette", 1, [work_step("Fry", 5)]),
    dish("Pancakes", 1, [work_step("Fry", 20, may_wait: 4)]),
  ]

  with_menu(Menu { ..menu_of(dishes, ovens: []), serve_at: "09:00" }, () => {
    expect run_command("menu.json --effort 1") == CommandResult {
      exit_code: 1,
      stdout: """
        The old schedule starts at 08:35, but can't be used:
          Pancakes waits 5 min after "Fry", and may only wait 4.
        The new schedule starts at 08:35, but can't be used:
          Pancakes waits 5 min after "Fry", and may only wait 4.

        """,
      stderr: "ovens: no valid schedule was found. Ease the menu, or try a higher --effort\n",
    }
  })
}

test "the closest schedule has the least extra waiting, though it starts earlier" with scenarios {
  dishes = [
    dish("Chips", 10, [bake_step("Roast", 30, 200, may_wait: 15)]),
    dish("Souffle", 10, [bake_step("Bake", 20, 180)]),
  ]

  with_menu(menu_of(dishes, [range(2, cools_per_minute: 10)]), () => {
    expect run_command("menu.json --effort 1") == CommandResult {
      exit_code: 1,
      stdout: """
        The old schedule starts at 16:52, but can't be used:
          Souffle waits 32 min after "Bake", and may only wait 0.
        The new schedule starts at 16:50, but can't be used:
          Chips waits 22 min after "Roast", and may only wait 15.

        """,
      stderr: "ovens: no valid schedule was found. Ease the menu, or try a higher --effort\n",
    }
  })
}

// Ana has to go back and forth between these two, and each has to wait to let the other by.
test "two dishes that only fit by taking turns get sheets" with scenarios {
  fish = dish("Fish", 1, [
    work_step("Stuff", 25, may_wait: 10),
    bake_step("Bake", 25, 180, may_wait: 5),
    work_step("Skin", 5, may_wait: 5),
    work_step("Plate", 15, may_wait: 15),
  ])

  mousse = dish("Mousse", 1, [
    work_step("Melt", 20, may_wait: 5),
    work_step("Whisk", 20, may_wait: 10),
    work_step("Pour", 5),
    rest_step("Set", 25, may_wait: 20),
  ])

  with_menu(menu_of([fish, mousse], [range(4, cools_per_minute: 5)]), () => {
    run = run_command("menu.json --effort 1")
    expect run.exit_code == 0
    expect run.stdout.contains("The new schedule starts at 16:20 and keeps every rule.\n")
  })
}

test "a time before the day of serving says so" with scenarios {
  dishes = [
    dish("Trifle", 20, [work_step("Whisk", 20), rest_step("Chill", 30), work_step("Decorate", 10)]),
    dish("Salad", 10, [work_step("Wash", 5), rest_step("Drain", 35)]),
  ]

  expect_output(
    Menu { ..menu_of(dishes, ovens: []), cooks: ["Ana", "Ben"], serve_at: "00:30" },
    """
      The old schedule starts at 23:30 (1 day before) and keeps every rule.
      The new schedule starts at 23:30 (1 day before) and keeps every rule.
      These sheets follow the new schedule. Serve at 00:30.

      == Cook: Ana ==
      23:30 (1 day before) to 23:50 (1 day before)  Trifle  Whisk     2 trays
      00:20 to 00:30                                Trifle  Decorate  2 trays

      == Cook: Ben ==
      23:50 (1 day before) to 23:55 (1 day before)  Salad  Wash  1 tray

      == Left to itself ==
      23:50 (1 day before) to 00:20  Trifle  Chill  2 trays
      23:55 (1 day before) to 00:30  Salad   Drain  1 tray

      """,
  )
}

test "a dish goes to another cook if its own is busy" with scenarios {
  dishes = [
    dish("Tart", 10, [work_step("Fill", 5), rest_step("Set", 45), work_step("Glaze", 10)]),
    dish("Soup", 10, [work_step("Chop", 10), rest_step("Simmer", 40)]),
    dish("Salad", 10, [work_step("Toss", 20)]),
  ]

  expect_output(Menu { ..menu_of(dishes, ovens: []), cooks: ["Ana", "Ben"] }, """
    The old schedule starts at 17:00 and keeps every rule.
    The new schedule starts at 17:00 and keeps every rule.
    These sheets follow the new schedule. Serve at 18:00.

    == Cook: Ana ==
    17:00 to 17:05  Tart   Fill  1 tray
    17:40 to 18:00  Salad  Toss  1 tray

    == Cook: Ben ==
    17:10 to 17:20  Soup  Chop   1 tray
    17:50 to 18:00  Tart  Glaze  1 tray

    == Left to itself ==
    17:05 to 17:50  Tart  Set     1 tray
    17:20 to 18:00  Soup  Simmer  1 tray

    """)
}

test "a wrong command line ends with 2" with scenarios {
  with_file(supper, () => {
    run = run_command(each("", "menu.json --effort -1", "menu.json --effort 65536"))
    expect run.exit_code == 2 and run.stdout.is_empty()
  })
}

test "a menu that's missing or wrong ends with 2" with scenarios {
  with_file(`{"serve_at": "six"}`, () => {
    expect run_command("x")
      == CommandResult { exit_code: 2, stderr: "ovens: \"x\": no such file or folder\n" }
    expect run_command("menu.json") == CommandResult {
      exit_code: 2,
      stderr: "ovens: menu.json: \"serve_at\": must be a time such as 18:00\n",
    }
  })
}
