// The sheets that are pinned up in the kitchen: one for each cook and oven, one for the cupboard
// and one for the counter.
import unicode
import ./bookings { Booking, bookings_at, holds_in }
import ./clock { WallClock }
import ./dial { Setting }
import ./plan { Plan }

pub fn all(plan: Plan, wall: WallClock) -> Text {
  var text = ""
  for number, cook in plan.job.cooks {
    text.add(sheet("Cook: {cook}", task_rows(bookings_at(:cook(number), plan), wall)))
  }

  for number, oven in plan.job.ovens {
    rows = oven_rows(dial.settings_for(plan, number), bookings_at(:oven(number), plan), wall)
    text.add(sheet("Oven: {oven.name}, room for {trays_text(oven.trays)}", rows))
  }

  if plan.job.cupboard is some(cupboard) {
    rows = oven_rows(dial.cupboard_settings(plan, cupboard), holds_in(cupboard, plan), wall)
    text.add(sheet("Cupboard: {cupboard.name}, room for {trays_text(cupboard.trays)}", rows))
  }

  resting = bookings_at(:counter, plan)
  if not resting.is_empty() { text.add(sheet("Left to itself", task_rows(resting, wall))) }
  text
}

fn sheet(title: Str, rows: [List<Text>]) -> Text {
  body = if rows.is_empty() { "Nothing to do." } else { unicode.format_table(rows, []) }
  var text = "\n== {title} ==\n"
  for line in body.lines() { text.add("{line}\n") }
  text
}

fn trays_text(trays: Int) -> Text { trays.with_noun("tray", "trays") }

fn task_rows(bookings: [Booking], wall: WallClock) -> List<List<Text>> {
  var rows = List<List<Text>>()
  for Booking { step, start, end, .. } in bookings {
    span = "{wall.show(start)} to {wall.show(end)}"
    rows.push([span, step.batch, step.task, trays_text(step.trays)])
  }

  rows
}

// Within one minute, things happen in this order.
type Action = take_out | set_dial | put_in

data OvenLine { minute: Int, action: Action, cells: List<Text> }

fn oven_rows(settings: [Setting], bakes: [Booking], wall: WallClock) -> List<List<Text>> {
  var lines = dial_lines(settings, wall)
  for Booking { step, start, end, is_left_in } in bakes {
    verb = if step.stays_in() { "Stay" } else { "In" }
    trays = trays_text(step.trays)
    task = "{step.task} until {wall.show(end)}"
    lines.push(OvenLine { minute: start, action: :put_in, cells: [verb, step.batch, trays, task] })
    if not is_left_in {
      lines.push(OvenLine { minute: end, action: :take_out, cells: ["Out", step.batch, trays] })
    }
  }

  lines.sort_by(line => (line.minute, Int(line.action)))
  var rows = List<List<Text>>()
  for line in lines { rows.push([wall.show(line.minute)] + line.cells) }
  rows
}

fn dial_lines(settings: [Setting], wall: WallClock) -> List<OvenLine> {
  var lines = List<OvenLine>()
  for at, Setting { celsius, from, ready, until } in settings {
    verb = if settings.get(at - 1)?.until == from { "Set" } else { "On" }
    cells: List<Text> = [verb, "{celsius} °C", "", "Ready at {wall.show(ready)}"]
    lines.push(OvenLine { minute: from, action: :set_dial, cells })
    if settings.get(at + 1)?.from != until {
      lines.push(OvenLine { minute: until, action: :set_dial, cells: ["Off"] })
    }
  }

  lines
}
