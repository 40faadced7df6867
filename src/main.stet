// ovens MENU
//
// Schedules a menu's dishes backward from serving time, and prints a sheet for each cook and oven.
import cli
import io
import system
import ./check
import ./clock { WallClock }
import ./menu
import ./old_planner
import ./report
import ./sheets

// Schedules a menu backward from serving time, and prints a sheet for each cook and oven.
data Options { menu: cli.File }

Options is cli.Cli { menu as "MENU" }

fn report_error(exit_code: u8, message: Str) -> u8 {
  io.report(exit_code, "ovens: {system.unquoted_line(message)}")
}

fn main() -> u8 {
  options = cli.read<Options>("ovens") catch e { return cli.report(e) }
  source = io.read(options.menu.path()) catch e { return report_error(2, "{e}") }
  dinner = menu.read(source) catch e { return report_error(2, "{options.menu}: {e}") }
  (job, old_slots) = old_planner.expand_and_book(dinner) catch e { return report_error(3, "{e}") }
  wall = WallClock { serving_minute: dinner.serving_minute() }
  var output = report.verdict("The old schedule", job, old_slots, wall)
  if check.faults(job, old_slots).is_empty() { output.add(sheets.all(job, old_slots, wall)) }
  io.write_stdout(output) catch e { return report_error(3, "the output is incomplete: {e}") }
  0
}
