// ovens [--effort N] MENU
//
// Schedules a menu's dishes backward from serving time, and prints a sheet for each cook and oven.
import cli
import io
import system
import ./clock { WallClock }
import ./menu
import ./old_planner
import ./plan
import ./recipe_rules { is_job_for }
import ./report
import ./rules { can_open_at, is_valid }
import ./saving
import ./search
import ./sheets

const lookups_per_effort = 100_000

// Schedules a menu backward from serving time, and prints a sheet for each cook and oven.
data Options {
  menu: cli.File,
  effort: menu.Amount = 100,  // how long to search, where 100 is a second or two for a dozen dishes
}

Options is cli.Cli { menu as "MENU", effort as "--effort N" }

fn report_error(exit_code: u8, message: Str) -> u8 {
  io.report(exit_code, "ovens: {system.unquoted_line(message)}")
}

fn main() -> u8 {
  // Sheets are only made for the menu that was read, and never start before a valid old schedule.
  claim before sheets.all(chosen, _) {
    last menu.read returned dinner and is_job_for(dinner, chosen.job)
  }

  claim before sheets.all(chosen, _) {
    last old_planner.expand_and_book returned answer and every minute: Int {
      if is_valid(chosen.job, answer.1) and can_open_at(chosen.job, answer.1, minute) {
        can_open_at(chosen.job, chosen.slots, minute)
      }
    }
  }

  // If the cupboard is to stay off, the sheets follow the schedule that holds nothing.
  claim before sheets.all(chosen, _) {
    last saving.unheld_instead returned answer
      and if answer is some(taken) { chosen.source == :search and chosen.slots == taken.slots }
  }

  // A valid schedule, old or new, always leads to sheets, and a run that ends with 0 has made them.
  claim after old_planner.expand_and_book(_) returned answer {
    if is_valid(answer.0, answer.1) { sheets.all called }
  }

  claim after search.propose(searched, _, _) returned proposed {
    if is_valid(searched, proposed) { sheets.all called }
  }

  claim if result == 0 {
    after menu.read(_) returned _ { sheets.all called }
  }

  options = cli.read<Options>("ovens") catch e { return cli.report(e) }
  source = io.read(options.menu.path()) catch e { return report_error(2, "{e}") }
  dinner = menu.read(source) catch e { return report_error(2, "{options.menu}: {e}") }
  (job, old_slots) = old_planner.expand_and_book(dinner) catch e { return report_error(3, "{e}") }
  lookups = options.effort * lookups_per_effort
  found = search.propose(job, old_slots, lookups)
  unheld = saving.unheld_instead(job, old_slots, found, lookups)
  new_slots = unheld?.slots else found
  chosen = plan.choose(job, old_slots, new_slots)

  wall = WallClock { serving_minute: dinner.serving_minute() }
  var output = report.verdict("The old schedule", job, old_slots, wall)
  output.add(report.verdict("The new schedule", job, new_slots, wall))
  if chosen is some(valid) {
    output.add(report.decision(valid, wall, unheld?.saving else 0) + sheets.all(valid, wall))
  }

  io.write_stdout(output) catch e { return report_error(3, "the output is incomplete: {e}") }

  if chosen is none {
    return report_error(1, "no valid schedule was found. Ease the menu, or try a higher --effort")
  }

  0
}
