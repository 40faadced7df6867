// These tests run the real main on a simulated machine.
import server/scenarios { CommandResult, run_command }

const wedding: [u8] = embed "../examples/wedding.json"

fn with_menu(source: [u8], scene: fn()) {
  scenarios.run(main, autostart: false, files: [("menu.json", source)], scene)
}

test "the example is booked by the old planner" with scenarios {
  with_menu(wedding, () => {
    expect run_command("menu.json").stdout
      .starts_with("The old schedule starts at 14:14, but can't be used:\n  Stuffed peppers waits")
  })
}

test "a menu that's missing or wrong ends with 2" with scenarios {
  with_menu(`{"serve_at": "six"}`, () => {
    expect run_command("x")
      == CommandResult { exit_code: 2, stderr: "ovens: \"x\": no such file or folder\n" }
    expect run_command("menu.json") == CommandResult {
      exit_code: 2,
      stderr: "ovens: menu.json: \"serve_at\": must be a time such as 18:00\n",
    }
  })
}
