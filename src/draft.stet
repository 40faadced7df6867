// A schedule that the exhaustive search has only partly decided. It puts every step as late as the
// decisions so far allow, so steps may still clash.
import ./gaps { Gaps }
import ./schedule { Job, Place, Slot }

// As in placement.stet, cook 0 stands for whoever is free. A bake has no place until it's given
// one.
pub type Draft { gaps: Gaps, pub readonly places: List<Place?> }

// One way out of a clash: `second` starts at least `minutes` after `first` does. The slack is how
// many minutes more would still be possible.
pub data Way { first: Size, second: Size, minutes: Int, slack: Int }

// Only the recipes have had their say. Serving comes after the steps, as one more event.
pub fn Draft.new(job: Job) -> Draft {
  serving = job.steps.size
  var gaps = Gaps.new(serving + 1)
  for at, step in reverse job.steps {
    next = if step.is_last { serving } else { at + 1 }
    gaps.keep_at_least(at, next, step.minutes)
    gaps.keep_at_least(next, at, -(step.minutes + job.longest_wait(step)))
  }

  places: List<Place?> = job.steps.map(step => match step.need {
    :hands => some(Place.cook(0))
    :heat(_) => none
    :nothing => some(Place.counter)
  })

  Draft { gaps, places }
}

fn Draft.serving(self) -> Size { @places.size }

pub fn Draft.start(self, at: Size) -> Int { @gaps.widest(@serving(), at) }

fn Draft.slot(self, at: Size) -> Slot {
  Slot { start: @start(at), place: @places[at] else :counter }
}

pub fn Draft.slots(self) -> List<Slot> { List.filled_by(@places.size, at => @slot(at)) }

// The event that a dish waits for after a step.
fn Draft.next(self, job: Job, at: Size) -> Size {
  if job.steps[at].is_last { @serving() } else { at + 1 }
}

pub fn Draft.end(self, job: Job, at: Size) -> Int { @start(at) + job.steps[at].minutes }

pub fn Draft.due(self, job: Job, at: Size) -> Int { @start(@next(job, at)) }

pub fn Draft.wait(self, job: Job, at: Size) -> Int { @due(job, at) - @end(job, at) }

// The steps after which a dish is in the cupboard, as the draft stands.
pub fn Draft.held(self, job: Job) -> List<Size> {
  var held = List<Size>()
  if job.cupboard is none { return held }
  for at, step in job.steps {
    if job.is_hold(step, @wait(job, at)) { held.push(at) }
  }

  held
}

pub fn Draft.way(self, first: Size, second: Size, minutes: Int) -> Way {
  Way { first, second, minutes, slack: @gaps.widest(first, second) - minutes }
}

// The way in which the wait after one step is over by some minutes after another step ends.
pub fn Draft.way_to_end_wait(self, job: Job, waiting: Size, other: Size, grace: Int) -> Way {
  @way(@next(job, waiting), other, -(job.steps[other].minutes + grace))
}

pub fn Draft.way_to_stay_out(self, job: Job, at: Size) -> Way {
  @way_to_end_wait(job, at, at, job.steps[at].may_wait)
}

pub fn Draft.shortest_wait(self, job: Job, at: Size) -> Int {
  -@gaps.widest(@next(job, at), at) - job.steps[at].minutes
}

fn Draft.shortest_hold(self, job: Job, at: Size) -> Int {
  shortest = @shortest_wait(job, at)
  if job.is_hold(job.steps[at], shortest) { shortest } else { 0 }
}

pub fn Draft.needless_holding(self, job: Job, at: Size) -> Int {
  @wait(job, at) - @shortest_hold(job, at)
}

// No later decision can lower these. Moving a step earlier never shortens its batch's waits in all.
pub fn Draft.least_holding_and_waiting(self, job: Job) -> (Int, Int) {
  var total_held = 0, total_wait = 0
  for at in 0..job.steps.size {
    total_held += @shortest_hold(job, at)
    total_wait += @wait(job, at)
  }

  (total_held, total_wait)
}

// Finds a hold that could be shorter, and returns the way that takes it halfway there.
pub fn Draft.way_to_hold_less(self, job: Job) -> Way? {
  held = @held(job)
  at = try held.first_where(at => @shortest_wait(job, at) < @wait(job, at))
  halfway = (@shortest_wait(job, at) + @wait(job, at)) / 2
  @way_to_end_wait(job, at, at, max(halfway, job.steps[at].may_wait))
}

pub fn Draft.follow(edit self, way: Way) { @gaps.keep_at_least(way.first, way.second, way.minutes) }

pub fn Draft.rule_out(edit self, way: Way) {
  @gaps.keep_at_least(way.second, way.first, 1 - way.minutes)
}

// The whole of the bake's stint goes with it.
pub fn Draft.put_in_oven(edit self, job: Job, at: Size, number: Size) {
  for bake in job.first_of_stint(at)..=job.last_of_stint(at) { @places[bake] = :oven(number) }
}

// Rules out opening the kitchen at `minute` or before. Returns false if the draft can't open later.
pub fn Draft.open_after(edit self, job: Job, minute: Int) -> Bool {
  // No step can be moved later, so one that ends before the cupboard can be hot mustn't be held.
  hot_at = minute + 1 + job.warm_up_minutes()
  while @held(job).first_where(at => @end(job, at) < hot_at) is some(at) {
    way = @way_to_stay_out(job, at)
    if way.slack < 0 { return false }
    @follow(way)
  }

  for at, step in job.steps {
    opening = job.opening_for(step, @slot(at))
    if opening <= minute { return false }
    heating = @start(at) - opening
    @gaps.keep_at_least(@serving(), at, minute + 1 + heating)
  }

  true
}

// Of the bakes with no oven, returns the one that's tied closest to serving time.
pub fn Draft.next_bake(self, job: Job) -> Size? {
  List
    .filled_by(@places.size, at => at)
    .filter(at => @places[at] is none)
    .min_by(at => @gaps.widest(at, @serving()) - job.steps[at].minutes)
}
