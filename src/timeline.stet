// How full an oven is over time, and at what temperature. The cooks together have a timeline too,
// with room for one job each and a temperature that never changes. So does the cupboard.
import ./menu { Amount, Oven }
import ./schedule { Heat, minutes_to_reach }

// What a step takes from a timeline.
pub data Demand { minutes: Int, load: Int, heat: Heat }

// A stretch of time in which nothing goes in or comes out. Its heat only counts if it has a load.
// A turn has one span to itself, which ends when the oven is ready.
data Span { from: Int, until: Int, load: Int, heat: Heat }

// The spans run backward from serving time, with no gaps.
pub type Timeline { room: Int, oven: Oven?, spans: List<Span> }

const empty_day = Span { from: Int.min_value(), until: 0, load: 0, heat: Heat.steady(0) }

pub fn Timeline.of_oven(oven: Oven) -> Timeline {
  Timeline { room: oven.trays, oven, spans: [empty_day] }
}

pub fn Timeline.with_room(room: Size) -> Timeline {
  Timeline { room, oven: none, spans: [empty_day] }
}

pub fn Timeline.clear(edit self) {
  @spans.clear()
  @spans.push(empty_day)
}

// The latest start at which some demands fit back to back, and are over by `end`.
pub fn Timeline.latest_start_in_a_row(self, demands: [Demand], end: Int) -> Int {
  if demands is [only] { return @latest_start(only, end) }

  var start = end - demands.sum(demand => demand.minutes), fitted = 0, offset = 0
  while fitted < demands.size {
    demand = demands[fitted]
    latest = @latest_start(demand, start + offset + demand.minutes) - offset

    // If this one has to be earlier, those before it have to be tried again.
    if latest < start and fitted > 0 {
      fitted = 0
      offset = 0
    } else {
      fitted += 1
      offset += demand.minutes
    }

    start = latest
  }

  start
}

// The latest start at which a demand fits and is over by `end`.
fn Timeline.latest_start(self, demand: Demand, end: Int) -> Int {
  require demand.load <= @room

  heat = demand.heat
  var start = end - demand.minutes
  for span in @spans {
    if span.load == 0 { continue }

    // No earlier span can be in the way either, since it already leaves time to reach this one's
    // temperature, and a detour through that is never quicker than going straight to the demand's.
    if span.until + @change_minutes(span.heat.celsius, heat.before) <= start { break }

    can_share = span.heat.celsius == heat.celsius and span.load + demand.load <= @room
    if can_share and not span.heat.is_turn() {
      if heat.is_turn() { start = min(start, span.from - @turn_minutes(heat)) }
    } else if can_share and span.heat == heat and start >= span.from {
      start = span.from  // They make the turn together.
    } else {
      clear_by = span.from - @change_minutes(heat.celsius, span.heat.before)
      start = min(start, clear_by - demand.minutes)
    }
  }

  start
}

// How long a load that goes in at `from` can stay before it runs out of room, up to serving time.
pub fn Timeline.minutes_of_room(self, load: Int, from: Int) -> Int {
  full = @spans.last_where(span => span.until > from and span.load + load > @room) else return -from
  max(full.from, from) - from
}

// The load that's booked beyond the room, added up over every minute.
pub fn Timeline.overload(self) -> Int {
  @spans.sum(span => if span.load > @room {
    (span.load - @room) * (span.until - span.from)
  } else {
    0
  })
}

// The demand needs the right temperature at `start`, and has to last at least as long as its turn.
pub fn Timeline.book(edit self, demand: Demand, start: Int) {
  ready = start + @turn_minutes(demand.heat)
  @add_load(ready, start + demand.minutes, demand.load, Heat.steady(demand.heat.celsius))
  if start < ready { @add_load(start, ready, demand.load, demand.heat) }
}

pub fn Timeline.release(edit self, demand: Demand, start: Int) {
  @book(Demand { ..demand, load: -demand.load }, start)

  // A step can be booked and released thousands of times, and mustn't leave a cut behind each time.
  @spans.dedup_by(span => (span.load, if span.load == 0 { empty_day.heat } else { span.heat }))
  for at in 1..@spans.size { @spans[at - 1].from = @spans[at].until }
  @spans[@spans.size - 1].from = empty_day.from
}

fn Timeline.turn_minutes(self, heat: Heat) -> Int { @change_minutes(heat.before, heat.celsius) }

fn Timeline.change_minutes(self, current: Amount, wanted: Amount) -> Int {
  if current != wanted and @oven is some(oven) {
    minutes_to_reach(oven, current, wanted)
  } else {
    0
  }
}

fn Timeline.add_load(edit self, from: Int, until: Int, load: Int, heat: Heat) {
  first = @split_at(until)
  for at in first..@split_at(from) {
    @spans[at].load += load
    @spans[at].heat = heat
  }
}

// Returns the position of the span that ends at `minute`, after cutting one in two if need be.
fn Timeline.split_at(edit self, minute: Int) -> Size {
  at = @spans.partition_point(span => span.from >= minute)
  span = @spans[at]
  if span.until == minute { return at }
  @spans[at].from = minute
  @spans.insert(at + 1, Span { ..span, until: minute })
  at + 1
}
