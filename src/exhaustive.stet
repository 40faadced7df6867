// Goes through every way of settling a job's clashes, and so reaches the schedules that no order of
// booking gives, such as those in which two dishes each wait for the other.
//
// A draft puts every step as late as the decisions so far allow. Where steps then clash, one of
// them either makes way for another or doesn't, and both are tried. Like the rest of the search,
// this isn't trusted.
import ./gaps { Gaps }
import ./schedule { Job, Place, Slot, minutes_to_reach }
import ./score { Score, score_of }

// As in placement.stet, cook 0 stands for whoever is free. A bake has no place until it's given
// one.
data Draft { gaps: Gaps, places: List<Place?> }

// One way out of a clash: `second` starts at least `minutes` after `first` does. The slack is how
// many minutes more would still be possible.
data Way { first: Size, second: Size, minutes: Int, slack: Int }

// The drafts that are left to try, with the next one last, and how many more tries are allowed.
type Walk { job: read Job, drafts: List<Draft>, tries_left: Int }

// Returns the valid schedule that starts latest, if one starts after `to_beat`. If it runs out of
// drafts before it has tried everything, it returns the best so far.
pub fn latest_schedule(job: Job, to_beat: Int?, max_drafts: Int) -> List<Slot>? {
  var walk = Walk.new(job, max_drafts), best: List<Slot>? = none, best_start = to_beat
  while walk.next_valid(draft => narrow_by_start(job, edit draft, best_start)) is some(valid) {
    slots = valid.slots()
    best_start = job.kitchen_start(slots)
    best = slots

    // The same draft may open later still, if a dish is kept out of the cupboard.
    if not valid.held(job).is_empty() { walk.drafts.push(valid) }
  }

  best
}

// Looks among the schedules that start no earlier than a valid one, for the fewest minutes of
// holding and then the least waiting. Returns the best that it finds, if that beats `known`.
pub fn least_held(job: Job, known: [Slot], max_drafts: Int) -> List<Slot>? {
  var walk = Walk.new(job, max_drafts), best: List<Slot>? = none, to_beat = score_of(job, known)
  while walk.next_valid(draft => narrow_by_score(job, edit draft, to_beat)) is some(valid) {
    slots = valid.slots()
    score = score_of(job, slots)
    if score < to_beat {
      to_beat = score
      best = slots
    }

    if valid.way_to_hold_less(job) is some(way) { walk.try_with_and_without(valid, way) }
  }

  best
}

// Rules out starting at `to_beat` or before. Returns false if the draft can't start later.
fn narrow_by_start(job: Job, edit draft: Draft, to_beat: Int?) -> Bool {
  if to_beat is some(start) { draft.open_after(job, start) } else { true }
}

// Rules out starting earlier than a score does. Returns false if the draft can't then hold less, or
// hold as little and wait less.
fn narrow_by_score(job: Job, edit draft: Draft, score: Score) -> Bool {
  draft.open_after(job, -score.lead - 1)
    and draft.least_holding_and_waiting(job) < (score.total_held, score.total_wait)
}

fn Walk.new(job: Job, max_drafts: Int) -> Walk {
  Walk { job, drafts: [first_draft(job)], tries_left: max_drafts }
}

// Goes on to the next draft that's a valid schedule. Each draft is first given to `narrow`, which
// rules out what's no longer wanted, and returns false if that leaves nothing.
fn Walk.next_valid(edit self, narrow: fn(edit Draft) -> Bool) -> Draft? {
  while @tries_left > 0 {
    @tries_left -= 1
    var draft = try @drafts.pop()
    if not narrow(edit draft) { continue }

    if draft.way_out_of_tightest_clash(@job) is some(way) {
      if way.slack >= 0 { @try_with_and_without(draft, way) }
    } else if draft.next_bake(@job) is some(at) {
      @try_each_oven(draft, at)
    } else {
      return draft
    }
  }

  none
}

// Taking the way is tried first, and then every schedule that doesn't take it.
fn Walk.try_with_and_without(edit self, take draft: Draft, way: Way) {
  var without = copy draft
  without.gaps.keep_at_least(way.second, way.first, 1 - way.minutes)
  draft.gaps.keep_at_least(way.first, way.second, way.minutes)
  @drafts.push(without)
  @drafts.push(draft)
}

// The first oven is tried first.
fn Walk.try_each_oven(edit self, take draft: Draft, at: Size) {
  for number in reverse @job.ovens_for(at) {
    for bake in @job.first_of_stint(at)..=@job.last_of_stint(at) {
      draft.places[bake] = :oven(number)
    }

    @drafts.push(draft)
  }
}

// Only the recipes have had their say. Serving comes after the steps, as one more event.
fn first_draft(job: Job) -> Draft {
  serving = job.steps.size
  var gaps = Gaps.new(serving + 1)
  for at, step in reverse job.steps {
    next = if step.is_last { serving } else { at + 1 }
    gaps.keep_at_least(at, next, step.minutes)
    gaps.keep_at_least(next, at, -(step.minutes + job.longest_wait(step)))
  }

  places: List<Place?> = job.steps.map(step => match step.need {
    :hands => some(Place.cook(0))
    :heat(_) => none
    :nothing => some(Place.counter)
  })

  Draft { gaps, places }
}

fn Draft.serving(self) -> Size { @places.size }

fn Draft.start(self, at: Size) -> Int { @gaps.widest(@serving(), at) }

fn Draft.slot(self, at: Size) -> Slot {
  Slot { start: @start(at), place: @places[at] else :counter }
}

fn Draft.slots(self) -> List<Slot> { List.filled_by(@places.size, at => @slot(at)) }

// The event that a dish waits for after a step.
fn Draft.next(self, job: Job, at: Size) -> Size {
  if job.steps[at].is_last { @serving() } else { at + 1 }
}

fn Draft.end(self, job: Job, at: Size) -> Int { @start(at) + job.steps[at].minutes }

fn Draft.wait(self, job: Job, at: Size) -> Int { @start(@next(job, at)) - @end(job, at) }

// The steps after which a dish is in the cupboard, as the draft stands.
fn Draft.held(self, job: Job) -> List<Size> {
  var held = List<Size>()
  if job.cupboard is none { return held }
  for at, step in job.steps {
    if job.is_hold(step, @wait(job, at)) { held.push(at) }
  }

  held
}

// The way in which the wait after one step is over by some minutes after another step ends.
fn Draft.way_to_end_wait(self, job: Job, waiting: Size, other: Size, grace: Int) -> Way {
  next = @next(job, waiting)
  minutes = -(job.steps[other].minutes + grace)
  Way { first: next, second: other, minutes, slack: @gaps.widest(next, other) - minutes }
}

fn Draft.way_to_stay_out(self, job: Job, at: Size) -> Way {
  @way_to_end_wait(job, at, at, job.steps[at].may_wait)
}

fn Draft.shortest_wait(self, job: Job, at: Size) -> Int {
  -@gaps.widest(@next(job, at), at) - job.steps[at].minutes
}

fn Draft.shortest_hold(self, job: Job, at: Size) -> Int {
  shortest = @shortest_wait(job, at)
  if job.is_hold(job.steps[at], shortest) { shortest } else { 0 }
}

fn Draft.needless_holding(self, job: Job, at: Size) -> Int {
  @wait(job, at) - @shortest_hold(job, at)
}

// No later decision can lower these. Moving a step earlier never shortens its batch's waits in all.
fn Draft.least_holding_and_waiting(self, job: Job) -> (Int, Int) {
  var total_held = 0, total_wait = 0
  for at in 0..job.steps.size {
    total_held += @shortest_hold(job, at)
    total_wait += @wait(job, at)
  }

  (total_held, total_wait)
}

// Finds a hold that could be shorter, and returns the way that takes it halfway there.
fn Draft.way_to_hold_less(self, job: Job) -> Way? {
  held = @held(job)
  at = try held.first_where(at => @shortest_wait(job, at) < @wait(job, at))
  halfway = (@shortest_wait(job, at) + @wait(job, at)) / 2
  @way_to_end_wait(job, at, at, max(halfway, job.steps[at].may_wait))
}

// Rules out opening the kitchen at `minute` or before. Returns false if the draft can't open later.
fn Draft.open_after(edit self, job: Job, minute: Int) -> Bool {
  // No step can be moved later, so one that ends before the cupboard can be hot mustn't be held.
  hot_at = minute + 1 + job.warm_up_minutes()
  while @held(job).first_where(at => @end(job, at) < hot_at) is some(at) {
    way = @way_to_stay_out(job, at)
    if way.slack < 0 { return false }
    @gaps.keep_at_least(way.first, way.second, way.minutes)
  }

  for at, step in job.steps {
    opening = job.opening_for(step, @slot(at))
    if opening <= minute { return false }
    heating = @start(at) - opening
    @gaps.keep_at_least(@serving(), at, minute + 1 + heating)
  }

  true
}

// Of the bakes with no oven, returns the one that's tied closest to serving time.
fn Draft.next_bake(self, job: Job) -> Size? {
  List
    .filled_by(@places.size, at => at)
    .filter(at => @places[at] is none)
    .min_by(at => @gaps.widest(at, @serving()) - job.steps[at].minutes)
}

// Finds the clash that's hardest to settle, and returns the easiest way to settle it.
fn Draft.way_out_of_tightest_clash(self, job: Job) -> Way? {
  var with_cooks = List<Size>(), in_ovens = List.filled(job.ovens.size, List<Size>())
  for at, place in @places {
    if place is some(:cook(_)) { with_cooks.push(at) }
    if place is some(:oven(number)) { in_ovens[number].push(at) }
  }

  var tightest: Way? = none, crowd = List<Size>()
  for at in 0..job.steps.size {
    place = @places[at] else continue
    (room, rivals) = match place {
      :cook(_) => (job.cooks.size, with_cooks[..])
      :oven(number) => (job.ovens[number].trays, in_ovens[number][..])
      :counter => continue
    }

    // A step that's still in the place when this one starts is either in its way, or sharing.
    crowd.clear()
    var load = 0
    for other in rivals {
      delay = @start(at) - @start(other)
      if not (0 <= delay < @lead(job, other, at)) { continue }
      if delay < @lead_if_sharing(job, other, at) {
        tightest = @way_out_if_tighter([at, other], tightest, (a, b) => @lead_if_sharing(job, a, b))
      } else {
        crowd.push(other)
        load += if place is :oven(_) { job.steps[other].trays } else { 1 }
      }
    }

    if load > room {
      tightest = @way_out_if_tighter(crowd, tightest, (a, b) => @lead(job, a, b))
    }
  }

  @way_to_cut_holds_if_tighter(job, @way_out_of_cupboard_if_tighter(job, tightest))
}

// If some holds don't fit in the cupboard together, one has to be over before another starts, or
// else not be a hold at all.
fn Draft.way_out_of_cupboard_if_tighter(self, job: Job, known: Way?) -> Way? {
  cupboard = job.cupboard else return known
  held = @held(job)
  var tightest = known
  for at in held {
    minute = @end(job, at)
    crowd = held.filter(other => @end(job, other) <= minute < @start(@next(job, other)))
    if crowd.sum(other => Int(job.steps[other].trays)) <= cupboard.trays { continue }

    ways = crowd.flat_map(first => crowd.map(second => {
      if first == second {
        @way_to_stay_out(job, first)
      } else {
        @way_to_end_wait(job, first, second, 0)
      }
    }))

    easiest = ways.max_by(way => way.slack) else panic("a hold is in its own crowd")
    if tightest is some(tighter) and tighter.slack <= easiest.slack { continue }
    tightest = easiest
  }

  tightest
}

// If a batch's holds add up to too much, one of them has to be shorter. This cuts the one that can
// give most, and its slack is what they could all give beyond what's needed.
fn Draft.way_to_cut_holds_if_tighter(self, job: Job, known: Way?) -> Way? {
  var tightest = known
  held = @held(job)
  for holds in held.chunks_by(at => job.last_of_batch(at)) {
    if holds.size < 2 { continue }
    excess = job.hold_total(@slots(), job.last_of_batch(holds[0])).excess()
    if excess == 0 { continue }
    slack = holds.sum(at => @needless_holding(job, at)) - excess
    if tightest is some(tighter) and tighter.slack <= slack { continue }

    at = holds.max_by(at => @needless_holding(job, at)) else panic("there are two holds or more")
    wait = max(@wait(job, at) - excess, max(@shortest_wait(job, at), job.steps[at].may_wait))
    tightest = Way { ..@way_to_end_wait(job, at, at, wait), slack }
  }

  tightest
}

// If some steps can't all be in their place at once, one of them has to make way for another, by
// the `lead` for that pair. Returns the easiest such way, or `known` if that has no more slack.
fn Draft.way_out_if_tighter(self, crowd: [Size], known: Way?, lead: fn(Size, Size) -> Int) -> Way {
  var easiest: Way? = none
  for first in crowd {
    for second in crowd {
      if first == second { continue }
      minutes = lead(first, second)
      slack = @gaps.widest(first, second) - minutes
      if known is some(tighter) and tighter.slack <= slack { return tighter }
      if easiest is some(other) and other.slack >= slack { continue }
      easiest = Way { first, second, minutes, slack }
    }
  }

  easiest else panic("a step fits its place when it's alone there")
}

// How long after one step starts another can take over its place.
fn Draft.lead(self, job: Job, first: Size, second: Size) -> Int {
  change = match (@places[first], job.steps[first].heat(), job.steps[second].heat()) {
    (some(:oven(number)), some(current), some(next)) =>
      minutes_to_reach(job.ovens[number], current.celsius, next.before)
    else => 0
  }

  job.steps[first].minutes + change
}

// How long after one step starts another can start in its place, if there's room for both.
fn Draft.lead_if_sharing(self, job: Job, first: Size, second: Size) -> Int {
  (some(current), some(next)) = (job.steps[first].heat(), job.steps[second].heat()) else return 0
  if not next.is_turn()
      and next.celsius == current.celsius
      and @places[first] is some(:oven(number)) {
    return current.turn_minutes(job.ovens[number])
  }

  // Two batches can only share a turn in one minute, so `second` may catch up but not fall behind.
  if next == current and @start(second) <= @start(first) { return 0 }
  @lead(job, first, second)
}
