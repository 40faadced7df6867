// Finds where a draft breaks the rules, and picks what the exhaustive search decides next.
import ./draft { Draft, Way }
import ./schedule { Job, minutes_to_reach }

// Finds the clash that's hardest to settle, and returns the easiest way to settle it. Of clashes
// that are equally hard, it takes the first, so the order here decides which sheets a menu gets.
pub fn way_out_of_tightest(job: Job, draft: Draft) -> Way? {
  var tightest = Tightest {}
  add_cook_and_oven_clashes(job, draft, edit tightest)

  held = draft.held(job)
  add_cupboard_clashes(job, draft, held, edit tightest)
  add_hold_total_clashes(job, draft, held, edit tightest)
  tightest.way
}

// Of the clashes that have been added, keeps the one whose easiest way out has the least slack.
data Tightest { way: Way? = none }

fn Tightest.is_beaten_by(self, way: Way) -> Bool {
  if @way is some(known) { way.slack < known.slack } else { true }
}

// Adds a clash that has one way out.
fn Tightest.add(edit self, way: Way) {
  if @is_beaten_by(way) { @way = way }
}

// Adds a clash among some steps, where `way_for` gives any way out for each pair of them.
fn Tightest.add_crowd(edit self, crowd: [Size], way_for: fn(Size, Size) -> Way?) {
  var easiest: Way? = none
  for first in crowd {
    for second in crowd {
      way = way_for(first, second) else continue

      // One easy way is enough to show that this clash isn't the tightest.
      if not @is_beaten_by(way) { return }
      if easiest is some(other) and other.slack >= way.slack { continue }
      easiest = way
    }
  }

  @add(easiest else panic("a crowd has two steps, or a hold that can stay out"))
}

// If some steps can't all be in their place at once, one of them has to make way for another.
fn add_cook_and_oven_clashes(job: Job, draft: Draft, edit tightest: Tightest) {
  var with_cooks = List<Size>(), in_ovens = List.filled(job.ovens.size, List<Size>())
  for at, place in draft.places {
    if place is some(:cook(_)) { with_cooks.push(at) }
    if place is some(:oven(number)) { in_ovens[number].push(at) }
  }

  var crowd = List<Size>()
  for at in 0..job.steps.size {
    place = draft.places[at] else continue
    (room, rivals) = match place {
      :cook(_) => (job.cooks.size, with_cooks[..])
      :oven(number) => (job.ovens[number].trays, in_ovens[number][..])
      :counter => continue
    }

    // A step that's still in the place when this one starts is either in its way, or sharing.
    crowd.clear()
    var load = 0
    for other in rivals {
      delay = draft.start(at) - draft.start(other)
      if not (0 <= delay < lead(job, draft, other, at)) { continue }
      if delay < lead_if_sharing(job, draft, other, at) {
        tightest.add_crowd([at, other], (a, b) => way_to_share(job, draft, a, b))
      } else {
        crowd.push(other)
        load += if place is :oven(_) { job.steps[other].trays } else { 1 }
      }
    }

    if load > room {
      tightest.add_crowd(crowd, (a, b) => way_to_take_over(job, draft, a, b))
    }
  }
}

// If some holds don't fit in the cupboard together, one has to be over before another starts, or
// else not be a hold at all.
fn add_cupboard_clashes(job: Job, draft: Draft, held: [Size], edit tightest: Tightest) {
  cupboard = job.cupboard else return
  for at in held {
    minute = draft.end(job, at)
    crowd = held.filter(other => draft.end(job, other) <= minute < draft.due(job, other))
    if crowd.sum(other => Int(job.steps[other].trays)) <= cupboard.trays { continue }

    tightest.add_crowd(crowd, (a, b) => {
      if a == b { draft.way_to_stay_out(job, a) } else { draft.way_to_end_wait(job, a, b, 0) }
    })
  }
}

// If a batch's holds add up to too much, one of them has to be shorter. This cuts the one that can
// give most, and its slack is what they could all give beyond what's needed.
fn add_hold_total_clashes(job: Job, draft: Draft, held: [Size], edit tightest: Tightest) {
  for holds in held.chunks_by(at => job.last_of_batch(at)) {
    if holds.size < 2 { continue }
    excess = job.hold_total(draft.slots(), job.last_of_batch(holds[0])).excess()
    if excess == 0 { continue }

    slack = holds.sum(at => draft.needless_holding(job, at)) - excess
    at = holds.max_by(at => draft.needless_holding(job, at)) else panic("there are two holds")
    shortest = max(draft.shortest_wait(job, at), job.steps[at].may_wait)
    wait = max(draft.wait(job, at) - excess, shortest)
    tightest.add(Way { ..draft.way_to_end_wait(job, at, at, wait), slack })
  }
}

fn way_to_take_over(job: Job, draft: Draft, first: Size, second: Size) -> Way? {
  if first == second { return none }
  draft.way(first, second, lead(job, draft, first, second))
}

fn way_to_share(job: Job, draft: Draft, first: Size, second: Size) -> Way? {
  if first == second { return none }
  draft.way(first, second, lead_if_sharing(job, draft, first, second))
}

// How long after one step starts another can take over its place.
fn lead(job: Job, draft: Draft, first: Size, second: Size) -> Int {
  change = match (draft.places[first], job.steps[first].heat(), job.steps[second].heat()) {
    (some(:oven(number)), some(current), some(next)) =>
      minutes_to_reach(job.ovens[number], current.celsius, next.before)
    else => 0
  }

  job.steps[first].minutes + change
}

// How long after one step starts another can start in its place, if there's room for both.
fn lead_if_sharing(job: Job, draft: Draft, first: Size, second: Size) -> Int {
  (some(current), some(next)) = (job.steps[first].heat(), job.steps[second].heat()) else return 0
  if not next.is_turn()
      and next.celsius == current.celsius
      and draft.places[first] is some(:oven(number)) {
    return current.turn_minutes(job.ovens[number])
  }

  // Two batches can only share a turn in one minute, so `second` may catch up but not fall behind.
  if next == current and draft.start(second) <= draft.start(first) { return 0 }
  lead(job, draft, first, second)
}
