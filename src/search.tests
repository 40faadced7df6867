import ./menu { Cupboard, Oven }
import ./samples {
  JobSketch, bake, big_oven, first, hot_box, is_about_waiting, job_of, job_with_cupboard,
  keep_in_if_baked, pork, rest, slots_at, staying_in, work,
}
import ./schedule { Minute, Need, Place, Step }

// Searches from an old schedule that has everything at once.
fn search(job: Job) -> List<Slot> {
  propose(job, slots_at(job, List.filled(job.steps.size, -1)), 20_000)
}

test "dishes at one temperature share the oven" {
  job = job_of([bake("A", 30, 180, 2, 99), bake("B", 30, 200, 2, 99), bake("C", 30, 180, 2, 99)])

  // Heating from 180 to 200 is quicker than cooling, and so is heating from cold to 180.
  expect search(job).map(slot => slot.start) == [-62, -30, -62]
}

test "the dish that can't wait goes last, wherever it is on the menu" {
  job = job_of([work("Slaw", 20, 60), work("Salad", 10, 60), work("Omelette", 5)])
  expect search(job).map(slot => slot.start) == [-35, -15, -5]
}

test "a long bake's preparation goes ahead of other work" {
  job = job_of([work("Slaw", 40, 60), first(work("Pie", 20, 60)), bake("Pie", 40, 180)])
  expect search(job).map(slot => slot.start) == [-40, -60, -40]
}

test "when no schedule is valid, the one with the least extra waiting is proposed" {
  job = job_of([work("Omelette", 5), work("Crêpes", 20)])
  expect search(job).map(slot => slot.start) == [-5, -25]
}

// A panic here would cost the kitchen its sheets, even if the old schedule was valid.
test "from any old schedule, the only rules that a proposal can break are those on waiting" (
  sketch: JobSketch,
  old_slots: List<Slot>,
) {
  job = sketch.job()
  var slots = copy old_slots
  slots.grow_to(job.steps.size, Slot { start: 0, place: :counter })
  proposed = propose(job, slots[..job.steps.size], 1_000)
  expect check.faults(job, proposed).all(is_about_waiting)
}

// A job that's small enough to try every schedule of.
fn tiny_job(edit rng: Rng, needs: [Need]) -> Job {
  var steps = List<Step>(), batch = 0, trays = rng.between(1, 3)
  for at in 0..5 {
    is_last = at == 4 or rng.chance(0.55)
    step = work("Dish {batch}", rng.between(1, 4), rng.below(if is_last { 7 } else { 3 }))
    steps.push(Step { ..step, need: needs[rng.below(needs.size)], trays, is_last })
    if is_last {
      batch += 1
      trays = rng.between(1, 3)
    }
  }

  var job = job_of(steps)
  if rng.chance(0.3) { job.cooks.push("Ben") }
  if rng.chance(0.5) {
    job.ovens.push(Oven { ..big_oven(), trays: 2, heats_per_minute: 5 })
  }

  job
}

// A valid schedule's minutes from its start to serving, of holding and of waiting. Less is better.
fn merit(job: Job, slots: [Slot]) -> (Int, Int, Int)? {
  if not check.faults(job, slots).is_empty() { return none }
  var held = 0, waiting = 0
  for at, step in job.steps {
    wait = (if step.is_last { 0 } else { slots[at + 1].start }) - slots[at].start - step.minutes
    waiting += wait
    if wait > step.may_wait { held += wait }
  }

  (-job.kitchen_start(slots), held, waiting)
}

// Tries every wait and every place for the first `count` steps.
fn best_merit(job: Job, edit slots: [Slot], count: Size) -> (Int, Int, Int)? {
  if count == 0 { return merit(job, slots) }

  step = job.steps[count - 1]
  due = if step.is_last { 0 } else { slots[count].start }
  places: List<Place> = match step.need {
    :hands => List.filled_by(job.cooks.size, number => Place.cook(number))
    :heat(_) => List.filled_by(job.ovens.size, number => Place.oven(number))
    :nothing => [:counter]
  }

  var merits = List<(Int, Int, Int)>()
  for place in places {
    for wait in 0..=max(step.may_wait, step.may_hold) {
      slots[count - 1] = Slot { start: due - wait - step.minutes, place }
      if best_merit(job, edit slots, count - 1) is some(best) { merits.push(best) }
    }
  }

  merits.min()
}

// The search doesn't promise the best schedule, so these jobs are fixed and not generated.
test "300 tiny jobs start as late as trying every schedule allows" {
  set_time_limit(120s)
  var rng = random.new(u64(each(0..300)))
  expect_best_start(tiny_job(edit rng, [:hands, :hands, :heat(30), :heat(30), :heat(40), :nothing]))
}

test "600 tiny jobs whose bakes stay in start as late as trying every schedule allows" {
  set_time_limit(120s)
  var rng = random.new(u64(each(0..600)))
  var job = tiny_job(edit rng, [:hands, :heat(30), :heat(30), :heat(45), :heat(45), :heat(50)])

  // A bake stays in wherever the big oven is quick enough.
  for at in 1..job.steps.size {
    var changed = copy job
    keep_in_if_baked(edit changed.steps, at)
    if changed.ovens_for(at).has(0) { job = changed }
  }

  expect_best_start(job)
}

// The cupboard takes from 1 to 10 minutes to heat, so a hold may or may not open the kitchen.
fn tiny_job_with_cupboard(edit rng: Rng) -> Job {
  var job = tiny_job(edit rng, [:hands, :hands, :hands, :heat(30), :heat(40), :nothing])
  job.cupboard = Cupboard { ..hot_box(rng.between(1, 4)), heats_per_minute: rng.between(5, 50) }
  for edit step in job.steps {
    step.may_wait = rng.below(3)
    step.may_hold = rng.below(7)
  }

  job
}

test "600 tiny jobs with a cupboard get the best start, holds and waits of every schedule" {
  set_time_limit(120s)
  var rng = random.new(u64(each(0..600)))
  expect_best_start(tiny_job_with_cupboard(edit rng))
}

// The dumplings take the cook now and then, and the stew has to be held while they do.
test "300 stews that may be held after each step get the best start, holds and waits" {
  set_time_limit(120s)
  var rng = random.new(u64(each(0..300))), steps = List<Step>()
  for at in 0..5 {
    step = work("Dumplings", rng.between(2, 3), if rng.chance(0.3) { 2 } else { 0 })
    steps.push(Step { ..step, need: if at % 2 == 0 { :hands } else { :nothing }, is_last: at == 4 })
  }

  for at in 0..3 {
    step = work("Stew", rng.between(1, 2), rng.below(3), may_hold: rng.between(3, 6))
    steps.push(Step { ..step, is_last: at == 2 })
  }

  cupboard = Cupboard { ..hot_box(1), heats_per_minute: rng.between(5, 50) }
  expect_best_start(Job { ..job_of(steps), cupboard })
}

fn expect_best_start(job: Job) {
  var slots = search(job)
  found = merit(job, slots)
  best = best_merit(job, edit slots, job.steps.size)
  expect found?.0 == best?.0
  if job.steps.any(step => job.can_hold(step)) { expect found == best }

  // Annealing would hide a gap in the rest of the search, so that's tried alone too.
  latest = exhaustive.latest_schedule(job, none, 1_000)
  expect latest.map(alone => -job.kitchen_start(alone)) == best?.0
  if latest is some(known) {
    var least = exhaustive.least_held(job, known, 1_000) else copy known
    crew.assign_cooks(job, edit least)
    expect merit(job, least) == best
  }
}

// Makes a valid schedule for two to four dishes, and the job that allows no other wait than it has.
// Steps wait for no reason too, so this isn't what booking each as late as it fits would give.
fn scheduled_job(edit rng: Rng) -> (Job, List<Slot>) {
  var job = job_of([work("Dish 0", 5)]), slots = slots_at(job, [-5])
  if rng.chance(0.3) { job.cooks.push("Ben") }
  if rng.chance(0.3) { job.ovens.push(Oven { ..big_oven(), heats_per_minute: 5 }) }

  for dish in 1..=rng.between(2, 4) {
    trays = rng.between(1, 3)
    for stage in 0..rng.between(2, 4) {
      cook = Place.cook(rng.below(job.cooks.size))
      oven = Place.oven(rng.below(job.ovens.size))
      kinds: List<(Need, Place)> = [
        (:hands, cook),
        (:hands, cook),
        (:heat(180), oven),
        (:heat(200), oven),
        (:nothing, :counter),
      ]
      (need, place) = kinds[rng.below(kinds.size)]

      // Steps are added from the last back, and each is moved earlier until it fits.
      step = work("Dish {dish}", rng.between(3, 30), rng.below(15))
      due = if stage == 0 { 0 } else { slots[0].start }
      job.steps.insert(0, Step { ..step, need, trays, is_last: stage == 0 })
      slots.insert(0, Slot { start: due - step.may_wait - step.minutes, place })
      while not check.faults(job, slots).is_empty() {
        job.steps[0].may_wait += 1
        slots[0].start -= 1
      }
    }
  }

  (job, slots)
}

test "1,000 small jobs made from a valid schedule each get one that starts no earlier" {
  set_time_limit(120s)
  var rng = random.new(u64(each(0..1000)))
  (job, known) = scheduled_job(edit rng)
  found = search(job)
  expect check.faults(job, found) == []
  expect job.kitchen_start(found) >= job.kitchen_start(known)
}

test "1,000 small jobs with no minute of holding to spare each start as late as their known schedule" {
  set_time_limit(120s)
  var rng = random.new(u64(each(0..1000)))
  (unheld, known) = scheduled_job(edit rng)
  var job = Job { ..unheld, cupboard: hot_box(12) }, held = 0
  for at, step in unheld.steps {
    job.steps[at].may_wait = rng.below(10)
    if step.may_wait > job.steps[at].may_wait { held += step.may_wait }
    if not step.is_last { continue }
    for edit own in job.steps[unheld.first_of_batch(at)..=at] { own.may_hold = held }
    held = 0
  }

  found = search(job)
  expect check.faults(job, known) == [] and check.faults(job, found) == []
  expect job.kitchen_start(found) >= job.kitchen_start(known)
}

// With no effort, the search only books the old order again, which cools the ham as late as it can.
test "an old schedule that starts as late and holds less isn't passed over" {
  ham = [first(work("Ham", 10, may_hold: 90)), rest("Ham", 10, may_wait: 15)]
  job = job_with_cupboard(1, [work("Salad", 60)] + ham)
  old_slots = slots_at(job, [-60, -70, -25])
  expect propose(job, old_slots, 0) == old_slots
}

// Searches a job as it is, and then with so many jellies added that the exhaustive search is left
// out. Returns when the job's own steps start.
fn starts_at_either_size(job: Job) -> List<Minute> {
  jellies = List.filled_by(each(0, max_exhaustive_steps), number => rest("Jelly {number}", 5))
  search(Job { ..job, steps: job.steps + jellies })[..job.steps.size].map(slot => slot.start)
}

// Neither can wait for long, so each has to be in the oven for the other's turn.
test "two dishes share a turn, in a small job or a large one" {
  lamb = staying_in("Lamb", [(10, 220), (50, 180)], may_wait: 10)
  job = job_of(lamb + pork())
  expect starts_at_either_size(job) == [-70, -60, -80, -60]
}

test "the dish that fits in the cupboard is held, in a small job or a large one" {
  pies = [bake("Pie", 30, 180, 2, may_hold: 90), bake("Tart", 30, 180, 3, may_hold: 90)]
  expect starts_at_either_size(job_with_cupboard(2, pies)) == [-60, -30]
}

test "a hold is cut short by booking the next step early, in a small job or a large one" {
  ham = [first(work("Ham", 10, may_hold: 90)), rest("Ham", 10, may_wait: 15)]
  job = job_with_cupboard(1, [work("Salad", 60)] + ham)
  expect starts_at_either_size(job) == [-60, -70, -25]
}

// The ham has 40 minutes to pass. Only 30 can be in the cupboard, so it has to wait outside for 10.
test "a dish waits outside to keep its holds within their total, in a small job or a large one" {
  ham = [
    first(work("Ham", 10, may_hold: 15)),
    first(rest("Ham", 10, may_wait: 10, may_hold: 30)),
    rest("Ham", 10, may_hold: 15),
  ]

  job = job_with_cupboard(1, [work("Salad", 60)] + ham)
  expect starts_at_either_size(job) == [-60, -70, -45, -25]
}
