import ./samples { big_oven }

test "a bake shares the oven at its own temperature, and otherwise leaves time to change" {
  var oven = Timeline.of_oven(big_oven())
  oven.book(Demand { minutes: 30, load: 3, celsius: 180 }, -30)
  expect oven.latest_start(Demand { minutes: 10, load: 1, celsius: 180 }, 0) == -10
  expect oven.latest_start(Demand { minutes: 10, load: 2, celsius: 180 }, 0) == -40
  expect oven.latest_start(Demand { minutes: 10, load: 1, celsius: 200 }, 0) == -44
}

type Small = Int where 1 <= it <= 4
type Early = Int where 0 <= it <= 60
type Change = book(minutes: Small, load: Small, heat: Small, early: Early) | release(u8)

// A plain model, which looks at every booking in every minute.
fn fits(booked: [(Demand, Int)], demand: Demand, start: Int) -> Bool {
  for minute in start..start + demand.minutes {
    var load = demand.load
    for (other, from) in booked {
      if from <= minute < from + other.minutes { load += other.load }
      rise = other.celsius - demand.celsius
      is_before = max(rise, -2 * rise) <= (from - minute - 1) * 10
      is_after = max(-rise, 2 * rise) <= (minute - from - other.minutes) * 10
      if rise != 0 and not is_before and not is_after { return false }
    }

    if load > 4 { return false }
  }

  true
}

test "the start that's found is the latest one that fits" (changes: List<Change>) {
  var oven = Timeline.of_oven(big_oven()), booked = List<(Demand, Int)>()
  for change in changes {
    match change {
      :book(minutes, load, heat, early) => {
        demand = Demand { minutes: minutes * 4, load, celsius: 150 + 13 * heat }
        var start = -early - demand.minutes
        while not fits(booked, demand, start) { start -= 1 }
        expect oven.latest_start(demand, -early) == start
        oven.book(demand, start)
        booked.push((demand, start))
      }
      :release(which) => if not booked.is_empty() {
        (demand, start) = booked.remove(Int(which) % booked.size)
        oven.release(demand, start)
      }
    }
  }
}

test "a released booking leaves nothing behind" {
  var oven = Timeline.of_oven(big_oven())
  demand = Demand { minutes: 30, load: 3, celsius: 180 }
  oven.book(demand, -45)
  oven.release(demand, -45)
  expect oven.spans.map(span => (span.from, span.until, span.load)) == [(empty_day.from, 0, 0)]
}
