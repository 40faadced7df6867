// The sheets that are pinned up in the kitchen: one for each cook and oven, and one for the
// counter.
import unicode
import ./clock { WallClock }
import ./menu { Celsius, Oven, room_celsius }
import ./plan { Plan }
import ./schedule { Place, Step, minutes_to_reach }

pub fn all(plan: Plan, wall: WallClock) -> Text {
  var text = ""
  for number, cook in plan.job.cooks {
    text.add(sheet("Cook: {cook}", task_rows(bookings_at(:cook(number), plan), wall)))
  }

  for number, oven in plan.job.ovens {
    rows = oven_rows(oven, bookings_at(:oven(number), plan), wall)
    text.add(sheet("Oven: {oven.name}, room for {trays_text(oven.trays)}", rows))
  }

  resting = bookings_at(:counter, plan)
  if not resting.is_empty() { text.add(sheet("Left to itself", task_rows(resting, wall))) }
  text
}

data Booking { step: Step, start: Int, end: Int }

// What happens in one place, in order of starting.
fn bookings_at(place: Place, plan: Plan) -> List<Booking> {
  var bookings = List<Booking>()
  for at, slot in plan.slots {
    if slot.place != place { continue }
    step = plan.job.steps[at]
    bookings.push(Booking { step, start: slot.start, end: slot.start + step.minutes })
  }

  bookings.sort_by(booking => booking.start)
  bookings
}

fn sheet(title: Str, rows: [List<Text>]) -> Text {
  body = if rows.is_empty() { "Nothing to do." } else { unicode.format_table(rows, []) }
  var text = "\n== {title} ==\n"
  for line in body.lines() { text.add("{line}\n") }
  text
}

fn trays_text(trays: Int) -> Text { trays.with_noun("tray", "trays") }

fn task_rows(bookings: [Booking], wall: WallClock) -> List<List<Text>> {
  var rows = List<List<Text>>()
  for Booking { step, start, end } in bookings {
    span = "{wall.show(start)} to {wall.show(end)}"
    rows.push([span, step.batch, step.task, trays_text(step.trays)])
  }

  rows
}

// Within one minute, things happen in this order.
type Action = take_out | set_dial | put_in

data OvenLine { minute: Int, action: Action, cells: List<Text> }

fn oven_rows(oven: Oven, bakes: [Booking], wall: WallClock) -> List<List<Text>> {
  var lines = dial_lines(oven, bakes, wall)
  for Booking { step, start, end } in bakes {
    trays = trays_text(step.trays)
    task = "{step.task} until {wall.show(end)}"
    lines.push(OvenLine { minute: start, action: :put_in, cells: ["In", step.batch, trays, task] })
    lines.push(OvenLine { minute: end, action: :take_out, cells: ["Out", step.batch, trays] })
  }

  lines.sort_by(line => (line.minute, Int(line.action)))
  var rows = List<List<Text>>()
  for line in lines { rows.push([wall.show(line.minute)] + line.cells) }
  rows
}

// An oven is switched on as late as it can be. After that, its dial is turned as soon as the last
// dish at the old temperature is out.
fn dial_lines(oven: Oven, bakes: [Booking], wall: WallClock) -> List<OvenLine> {
  first = bakes.first() else return []
  var current = celsius_of(first), empty_at = first.end
  switch_on = first.start - minutes_to_reach(oven, room_celsius, current)
  var lines: List<OvenLine> = [dial_line("On", switch_on, current, wall.show(first.start))]
  for bake in bakes {
    wanted = celsius_of(bake)
    if wanted != current {
      ready = empty_at + minutes_to_reach(oven, current, wanted)
      lines.push(dial_line("Set", empty_at, wanted, wall.show(ready)))
      current = wanted
    }

    empty_at = max(empty_at, bake.end)
  }

  lines.push(OvenLine { minute: empty_at, action: :set_dial, cells: ["Off"] })
  lines
}

fn dial_line(verb: Str, minute: Int, celsius: Celsius, ready: Str) -> OvenLine {
  OvenLine { minute, action: :set_dial, cells: [verb, "{celsius} °C", "", "Ready at {ready}"] }
}

fn celsius_of(bake: Booking) -> Celsius {
  :heat(celsius) = bake.step.need else panic("a Plan only has bakes in its ovens")
  celsius
}
