import ./samples { big_oven }

test "a bake shares the oven at its own temperature, and otherwise leaves time to change" {
  var oven = Timeline.of_oven(big_oven())
  oven.book(Demand { minutes: 30, load: 3, heat: Heat.steady(180) }, -30)
  expect oven.latest_start(Demand { minutes: 10, load: 1, heat: Heat.steady(180) }, 0) == -10
  expect oven.latest_start(Demand { minutes: 10, load: 2, heat: Heat.steady(180) }, 0) == -40
  expect oven.latest_start(Demand { minutes: 10, load: 1, heat: Heat.steady(200) }, 0) == -44
}

type Small = Int where 1 <= it <= 4
type Early = Int where 0 <= it <= 60

// The heats are for bakes in a row, each of which stays in from the one before.
type Heats = List<Small> where 1 <= it.size <= 3
type Change = book(minutes: Small, load: Small, heats: Heats, early: Early) | release(u8)

// The big oven heats by 10 degrees a minute, and cools by 5.
fn can_change(from: Int, to: Int, minutes: Int) -> Bool {
  max(to - from, 2 * (from - to)) <= minutes * 10
}

// What a booking needs of the dial in one of its minutes. That's a turn until the oven is ready.
fn heat_at(demand: Demand, start: Int, minute: Int) -> Heat {
  is_ready = can_change(demand.heat.before, demand.heat.celsius, minute - start)
  if is_ready { Heat.steady(demand.heat.celsius) } else { demand.heat }
}

// A plain model, which looks at every booking in every minute.
fn fits(booked: [(Demand, Int)], demand: Demand, start: Int) -> Bool {
  for minute in start..start + demand.minutes {
    heat = heat_at(demand, start, minute)
    var load = demand.load
    for (other, from) in booked {
      if minute < from {
        // A turn that isn't over when the other starts is judged in the minute that they share.
        if heat.is_turn() and from < start + demand.minutes { continue }
        if not can_change(heat.celsius, other.heat.before, from - minute - 1) { return false }
      } else if minute < from + other.minutes {
        load += other.load
        if heat_at(other, from, minute) != heat or (heat.is_turn() and from != start) {
          return false
        }
      } else if not can_change(other.heat.celsius, heat.before, minute - from - other.minutes) {
        return false
      }
    }

    if load > 4 { return false }
  }

  true
}

fn in_a_row(demands: [Demand], start: Int) -> List<(Demand, Int)> {
  List.filled_by(demands.size, at => (demands[at], start + demands[..at].sum(done => done.minutes)))
}

test "the start that's found is the latest one that fits" (changes: List<Change>) {
  var oven = Timeline.of_oven(big_oven()), stints = List<List<(Demand, Int)>>()
  for change in changes {
    match change {
      :book(minutes, load, heats, early) => {
        var demands = List<Demand>()
        for at, level in heats {
          heat = Heat { before: 150 + 13 * heats[max(at - 1, 0)], celsius: 150 + 13 * level }
          demands.push(Demand {
            minutes: max(minutes * 4, heat.turn_minutes(big_oven())),
            load,
            heat,
          })
        }

        booked = stints.flat_map(stint => stint)
        var start = -early - demands.sum(demand => demand.minutes)
        while not in_a_row(demands, start).all(((demand, from)) => fits(booked, demand, from)) {
          start -= 1
        }

        expect oven.latest_start_in_a_row(demands, -early) == start
        for (demand, from) in in_a_row(demands, start) { oven.book(demand, from) }
        stints.push(in_a_row(demands, start))
      }
      :release(which) => if not stints.is_empty() {
        for (demand, start) in stints.remove(Int(which) % stints.size) {
          oven.release(demand, start)
        }
      }
    }
  }
}

test "a released booking leaves nothing behind" {
  var oven = Timeline.of_oven(big_oven())
  demand = Demand { minutes: 30, load: 3, heat: Heat { before: each(180, 220), celsius: 180 } }
  oven.book(demand, -45)
  oven.release(demand, -45)
  expect oven.spans.map(span => (span.from, span.until, span.load)) == [(empty_day.from, 0, 0)]
}

test "a load has room until the next stretch that's too full, and any overload is added up" {
  var cupboard = Timeline.with_room(3)
  demand = Demand { minutes: 20, load: 2, heat: Heat.steady(70) }
  cupboard.book(demand, -30)
  expect cupboard.minutes_of_room(1, -50) == 50 and cupboard.minutes_of_room(2, -50) == 20
  expect cupboard.minutes_of_room(2, -11) == 0 and cupboard.minutes_of_room(2, -10) == 10
  expect cupboard.minutes_of_room(4, -50) == 0 and cupboard.overload() == 0

  cupboard.book(Demand { ..demand, load: 3 }, -45)
  expect cupboard.overload() == 2 * 5
}
