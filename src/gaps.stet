// Limits on how far apart some events can be, with all that follows from them.

// Far beyond any schedule, and small enough to add up.
const unlimited = 1 << 60

// `limits` has a row for each event, with the most minutes by which each other one can come later.
pub type Gaps { events: Size, limits: List<Int> }

pub fn Gaps.new(events: Size) -> Gaps {
  var limits = List.filled(events * events, unlimited)
  for event in 0..events { limits[event * events + event] = 0 }
  Gaps { events, limits }
}

// The most minutes by which `second` can come after `first`. It's negative if it has to come
// before.
pub fn Gaps.widest(self, first: Size, second: Size) -> Int { @limits[first * @events + second] }

// From now on, `second` comes at least `minutes` after `first`.
pub fn Gaps.keep_at_least(edit self, first: Size, second: Size, minutes: Int) {
  require minutes <= @widest(first, second)

  if @widest(second, first) <= -minutes { return }
  for from in 0..@events {
    to_first = @widest(from, second) - minutes
    if to_first >= @widest(from, first) { continue }
    for to in 0..@events {
      @limits[from * @events + to] = min(@widest(from, to), to_first + @widest(first, to))
    }
  }
}
