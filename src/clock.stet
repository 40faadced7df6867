// Reads a time of day, and turns a schedule's times into what the kitchen's clock shows.

const minutes_per_day = 24 * 60

// Reads a time such as 18:00, as minutes after midnight.
pub fn parse(text: Str) -> Int? {
  (hours, some(minutes)) = text.cut(':') else return none
  if hours.size != 2 or minutes.size != 2 { return none }
  hour = try hours.parse_digits(10)
  minute = try minutes.parse_digits(10)
  if hour < 24 and minute < 60 { Int(hour * 60 + minute) } else { none }
}

pub data WallClock { serving_minute: Int }

// Formats a time that's given in minutes from serving time, which isn't after it.
pub fn WallClock.show(self, minute: Int) -> Text {
  since_midnight = @serving_minute + minute
  days_before = -since_midnight.floor_div(minutes_per_day)
  of_day = since_midnight.floor_mod(minutes_per_day)
  time = "{(of_day / 60).zero_pad(2)}:{(of_day % 60).zero_pad(2)}"
  if days_before == 0 { time } else { "{time} ({days_before.with_noun("day", "days")} before)" }
}

expect WallClock { serving_minute: 18 * 60 }.show(-95) == "16:25"
expect WallClock { serving_minute: 60 }.show(-60) == "00:00"
expect WallClock { serving_minute: 60 }.show(-61) == "23:59 (1 day before)"
expect WallClock { serving_minute: 0 }.show(-1441) == "23:59 (2 days before)"
