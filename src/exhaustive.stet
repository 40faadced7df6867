// Goes through every way of settling a job's clashes, and so reaches the schedules that no order of
// booking gives, such as those in which two dishes each wait for the other.
//
// It starts from a draft in which only the recipes have had their say. Where steps clash, one of
// them either makes way for another or doesn't, and both are tried. Like the rest of the search,
// this isn't trusted.
import ./clashes
import ./draft { Draft, Way }
import ./schedule { Job, Slot }
import ./score { Score, score_of }

// The drafts that are left to try, with the next one last, and how many more tries are allowed.
type Walk { job: read Job, drafts: List<Draft>, tries_left: Int }

// Returns the valid schedule that starts latest, if one starts after `to_beat`. If it runs out of
// drafts before it has tried everything, it returns the best so far.
pub fn latest_schedule(job: Job, to_beat: Int?, max_drafts: Int) -> List<Slot>? {
  var walk = Walk.new(job, max_drafts), best: List<Slot>? = none, best_start = to_beat
  while walk.next_valid(draft => narrow_by_start(job, edit draft, best_start)) is some(valid) {
    slots = valid.slots()
    best_start = job.kitchen_start(slots)
    best = slots

    // The same draft may open later still, if a dish is kept out of the cupboard.
    if not valid.held(job).is_empty() { walk.drafts.push(valid) }
  }

  best
}

// Looks among the schedules that start no earlier than a valid one, for the fewest minutes of
// holding and then the least waiting. Returns the best that it finds, if that beats `known`.
pub fn least_held(job: Job, known: [Slot], max_drafts: Int) -> List<Slot>? {
  var walk = Walk.new(job, max_drafts), best: List<Slot>? = none, to_beat = score_of(job, known)
  while walk.next_valid(draft => narrow_by_score(job, edit draft, to_beat)) is some(valid) {
    slots = valid.slots()
    score = score_of(job, slots)
    if score < to_beat {
      to_beat = score
      best = slots
    }

    if valid.way_to_hold_less(job) is some(way) { walk.try_with_and_without(valid, way) }
  }

  best
}

// Rules out starting at `to_beat` or before. Returns false if the draft can't start later.
fn narrow_by_start(job: Job, edit draft: Draft, to_beat: Int?) -> Bool {
  if to_beat is some(start) { draft.open_after(job, start) } else { true }
}

// Rules out starting earlier than a score does. Returns false if the draft can't then hold less, or
// hold as little and wait less.
fn narrow_by_score(job: Job, edit draft: Draft, score: Score) -> Bool {
  draft.open_after(job, -score.lead - 1)
    and draft.least_holding_and_waiting(job) < (score.total_held, score.total_wait)
}

fn Walk.new(job: Job, max_drafts: Int) -> Walk {
  Walk { job, drafts: [Draft.new(job)], tries_left: max_drafts }
}

// Goes on to the next draft that's a valid schedule. Each draft is first given to `narrow`, which
// rules out what's no longer wanted, and returns false if that leaves nothing.
fn Walk.next_valid(edit self, narrow: fn(edit Draft) -> Bool) -> Draft? {
  while @tries_left > 0 {
    @tries_left -= 1
    var draft = try @drafts.pop()
    if not narrow(edit draft) { continue }

    if clashes.way_out_of_tightest(@job, draft) is some(way) {
      if way.slack >= 0 { @try_with_and_without(draft, way) }
    } else if draft.next_bake(@job) is some(at) {
      @try_each_oven(draft, at)
    } else {
      return draft
    }
  }

  none
}

// Taking the way is tried first, and then every schedule that doesn't take it.
fn Walk.try_with_and_without(edit self, take draft: Draft, way: Way) {
  var without = copy draft
  without.rule_out(way)
  draft.follow(way)
  @drafts.push(without)
  @drafts.push(draft)
}

// The first oven is tried first.
fn Walk.try_each_oven(edit self, take draft: Draft, at: Size) {
  for number in reverse @job.ovens_for(at) {
    draft.put_in_oven(@job, at, number)
    @drafts.push(draft)
  }
}
