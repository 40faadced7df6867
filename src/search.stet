// Looks for a later start than the old schedule's, first by simulated annealing on the order of
// booking, and then among all schedules. Nothing here is trusted: plan.stet checks what it
// proposes.
import random { Rng }
import ./bottleneck { forcing_steps }
import ./check
import ./crew
import ./exhaustive
import ./placement { Order, Placer }
import ./schedule { Job, Slot, wait_after }
import ./score { Score, score_of }

// These were chosen by trying them on a dozen crowded menus. None of them is delicate.
const rounds = 4             // fresh starts, since one run can settle on a poor order
const forcing_share = 0.6    // how many changes are made to a step that forces the start
const first_tolerance = 0.2  // the typical setback that's accepted at first, in steps
const excess_weight = 3.0
const mean_wait_weight = 0.5
const mean_hold_weight = 0.5

// A draft's size grows with the square of the steps. A dozen dishes have about 40.
const max_exhaustive_steps = 64

data Found { score: Score, order: Order, slots: List<Slot> }

// Returns the best schedule that was found. It may still break the rules on waiting: a dish may
// wait or be held for too long, be held without room, or have holds that are too long in all.
//
// `lookups` limits how often a step looks for room, in each part of the search. It's used in place
// of a time limit, so that a menu always gets the same schedule.
pub fn propose(job: Job, old_slots: [Slot], lookups: Int) -> List<Slot> {
  var rng = random.new(1)
  old_order = order_of(job, old_slots)
  var best = anneal(job, old_order, lookups / rounds, edit rng)
  for _ in 1..rounds {
    found = anneal(job, old_order, lookups / rounds, edit rng)
    if found.score < best.score { best = found }
  }

  best = with_shorter_holds(job, best, lookups / rounds, edit rng)
  var slots = with_later_start(job, best, lookups)
  if job.steps.any(step => job.can_hold(step)) {
    slots = with_least_holding(job, slots, old_slots, lookups)
  }

  crew.assign_cooks(job, edit slots)
  slots
}

// Looks among all schedules for a valid one that beats what annealing found, and else keeps that.
fn with_later_start(job: Job, found: Found, lookups: Int) -> List<Slot> {
  if job.steps.size > max_exhaustive_steps { return found.slots }
  to_beat: Int? = if found.score.excess == 0 { -found.score.lead } else { none }
  exhaustive.latest_schedule(job, to_beat, lookups / job.steps.size) else found.slots
}

// Of the valid schedules that start as late as either of these, looks for the one that holds least.
fn with_least_holding(
  job: Job,
  take new_slots: List<Slot>,
  old_slots: [Slot],
  lookups: Int,
) -> List<Slot> {
  // The check needs real cooks, and so far cook 0 has every job. They're chosen again afterward,
  // since steps may still move.
  crew.assign_cooks(job, edit new_slots)
  known = [new_slots[..], old_slots]
      .filter(slots => check.faults(job, slots).is_empty())
      .min_by(slots => score_of(job, slots))
    else return new_slots
  if job.steps.size > max_exhaustive_steps { return known }
  exhaustive.least_held(job, known, lookups / job.steps.size) else known
}

// The steps that end latest go first, and any bake may take any oven.
fn order_of(job: Job, slots: [Slot]) -> Order {
  var turns: List<Size> = List.filled_by(slots.size, at => at)
  turns.sort_by(at => -(slots[at].start + job.steps[at].minutes))
  Order { turns, ovens: List.filled(slots.size, none) }
}

fn anneal(job: Job, start: Order, lookups: Int, edit rng: Rng) -> Found {
  var placer = Placer.new(job), order = copy start
  placer.place(order)
  var score = placed_score(job, placer), forcing = forcing_steps(job, placer.slots)
  var best = Found { score, order, slots: placer.slots }
  mean_step_minutes = F64(job.steps.sum(step => Int(step.minutes))) / F64(job.steps.size)
  while placer.lookups < lookups {
    changed = reordered(job, order, forcing, edit rng)
    placer.place(changed)
    changed_score = placed_score(job, placer)
    if changed_score < best.score {
      best = Found { score: changed_score, order: changed, slots: placer.slots }
    }

    // A worse order is often kept at first, and hardly ever by the end.
    effort_left = 1.0 - F64(placer.lookups) / F64(lookups)
    tolerance = first_tolerance * mean_step_minutes * effort_left * -(1.0 - rng.float()).ln()
    if cost(job, changed_score) <= cost(job, score) + tolerance {
      if changed_score != score { forcing = forcing_steps(job, placer.slots) }
      order = changed
      score = changed_score
    }
  }

  best
}

// Annealing cares little for a few minutes of holding. This makes changes to the steps that are
// held, if there are any, and keeps only those that do no harm.
fn with_shorter_holds(job: Job, take best: Found, lookups: Int, edit rng: Rng) -> Found {
  var placer = Placer.new(job)
  all: List<Size> = List.filled_by(job.steps.size, at => at)
  while placer.lookups < lookups {
    held = all.filter(at => job.hold_after(best.slots, at) is not none)
    at = rng.choice(held) else break
    var order = copy best.order
    if not job.steps[at].is_last and rng.chance(0.5) {
      // Small cuts are as likely as large ones, so that the last minute is found too.
      wait = wait_after(job.steps, best.slots, at)
      cut = max((wait - job.steps[at].may_wait) >> rng.below(8), 1)
      order.wait_limits[at] = wait - cut
    } else {
      order = reordered(job, order, held, edit rng)
    }

    placer.place(order)
    score = placed_score(job, placer)
    if score <= best.score { best = Found { score, order, slots: placer.slots } }
  }

  best
}

fn placed_score(job: Job, placer: Placer) -> Score {
  score_of(job, placer.slots, placer.overload())
}

// A score as one number, in minutes. Any excess is costly but allowed, since the way from one
// valid schedule to a better one often passes through others.
fn cost(job: Job, score: Score) -> F64 {
  mean_wait = F64(score.total_wait) / F64(job.steps.size)
  mean_hold = F64(score.total_held) / F64(job.steps.size)
  F64(score.lead)
    + excess_weight * F64(score.excess)
    + mean_wait_weight * mean_wait
    + mean_hold_weight * mean_hold
}

// Makes one change, usually to a step that forces the early start.
fn reordered(job: Job, take order: Order, forcing: [Size], edit rng: Rng) -> Order {
  step = if rng.chance(forcing_share) {
    forcing[rng.below(forcing.size)]
  } else {
    rng.below(job.steps.size)
  }

  // A hold before another step can be avoided, if that step is booked earlier.
  if job.can_hold(job.steps[step]) and not job.steps[step].is_last and rng.chance(0.3) {
    if order.wait_limits.swap_remove(step) is none {
      order.wait_limits[step] = job.steps[step].may_wait
    }

    if rng.chance(0.5) { return order }
  }

  if job.steps[step].need is :heat(_) and rng.chance(0.3) {
    oven = rng.below(job.ovens.size)
    first = job.first_of_stint(step)
    can_tie = order.ovens[first] != oven and job.ovens_for(step).has(oven)
    order.ovens[first] = if can_tie { oven } else { none }
    if rng.chance(0.5) { return order }
  }

  move_turn(job, edit order.turns, step, rng.below(order.turns.size))
  order
}

// Gives a step a new turn. Steps of its batch are carried along where that keeps them in order.
fn move_turn(job: Job, edit turns: List<Size>, step: Size, to: Size) {
  first = job.first_of_batch(step)
  last = job.last_of_batch(step)
  var before = List<Size>(), moved = List<Size>(), after = List<Size>()
  for turn, other in turns {
    is_carried = if turn < to { first <= other <= step } else { step <= other <= last }
    if is_carried {
      moved.push(other)
    } else if turn < to {
      before.push(other)
    } else {
      after.push(other)
    }
  }

  turns = before + moved + after
}
