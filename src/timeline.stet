// How full an oven is over time, and at what temperature. The cooks together have a timeline too,
// with room for one job each and a temperature that never changes.
import ./menu { Amount, Oven }
import ./schedule { minutes_to_reach }

// What a step takes from a timeline.
pub data Demand { minutes: Int, load: Int, celsius: Amount }

// A stretch of time in which nothing goes in or comes out. Its temperature only counts if it has a
// load.
data Span { from: Int, until: Int, load: Int, celsius: Amount }

// The spans run backward from serving time, with no gaps.
pub type Timeline { pub readonly room: Int, oven: Oven?, spans: List<Span> }

const empty_day = Span { from: Int.min_value(), until: 0, load: 0, celsius: 0 }

pub fn Timeline.of_oven(oven: Oven) -> Timeline {
  Timeline { room: oven.trays, oven, spans: [empty_day] }
}

pub fn Timeline.of_cooks(count: Size) -> Timeline {
  Timeline { room: count, oven: none, spans: [empty_day] }
}

pub fn Timeline.clear(edit self) {
  @spans.clear()
  @spans.push(empty_day)
}

// The latest start at which a demand fits and is over by `end`.
pub fn Timeline.latest_start(self, demand: Demand, end: Int) -> Int {
  require demand.load <= @room

  var start = end - demand.minutes
  for span in @spans {
    if span.load == 0 { continue }

    // No earlier span can be in the way either, since it already leaves time to reach this one's
    // temperature, and a detour through that is never quicker than going straight to the demand's.
    if span.until + @change_minutes(span.celsius, demand.celsius) <= start { break }

    can_share = span.celsius == demand.celsius and span.load + demand.load <= @room
    if not can_share {
      clear_by = span.from - @change_minutes(demand.celsius, span.celsius)
      start = min(start, clear_by - demand.minutes)
    }
  }

  start
}

// The demand has to fit at `start`.
pub fn Timeline.book(edit self, demand: Demand, start: Int) {
  @add_load(start, start + demand.minutes, demand.load, demand.celsius)
}

pub fn Timeline.release(edit self, demand: Demand, start: Int) {
  @add_load(start, start + demand.minutes, -demand.load, demand.celsius)

  // A step can be booked and released thousands of times, and mustn't leave a cut behind each time.
  @spans.dedup_by(span => (span.load, if span.load == 0 { 0 } else { span.celsius }))
  for at in 1..@spans.size { @spans[at - 1].from = @spans[at].until }
  @spans[@spans.size - 1].from = empty_day.from
}

fn Timeline.change_minutes(self, current: Amount, wanted: Amount) -> Int {
  if current != wanted and @oven is some(oven) {
    minutes_to_reach(oven, current, wanted)
  } else {
    0
  }
}

fn Timeline.add_load(edit self, from: Int, until: Int, load: Int, celsius: Amount) {
  first = @split_at(until)
  for at in first..@split_at(from) {
    @spans[at].load += load
    @spans[at].celsius = celsius
  }
}

// Returns the position of the span that ends at `minute`, after cutting one in two if need be.
fn Timeline.split_at(edit self, minute: Int) -> Size {
  at = @spans.partition_point(span => span.from >= minute)
  span = @spans[at]
  if span.until == minute { return at }
  @spans[at].from = minute
  @spans.insert(at + 1, Span { ..span, until: minute })
  at + 1
}
