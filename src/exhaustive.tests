import ./check
import ./crew
import ./menu { Oven }
import ./samples {
  JobSketch, bake, big_oven, first, job_of, job_with_cupboard, rest, slots_at, pork, staying_in,
  work,
}
import ./schedule { Minute, Step }

test "the dish that can't wait goes last" {
  job = job_of([work("Omelette", 5), work("Slaw", 20, 60)])
  expect latest_schedule(job, none, 100) is some(slots)
    and slots.map(slot => slot.start) == [-5, -25]
}

test "a bake gets the oven that lets the kitchen start latest" {
  quick = Oven { ..big_oven(), heats_per_minute: 20 }
  job = Job { ..job_of([bake("Pie", 20, 180)]), ovens: [big_oven(), quick] }
  expect latest_schedule(job, none, 100) == [Slot { start: -20, place: :oven(1) }]
}

test "a dish moves earlier to share a turn, or so that another can go in after it" {
  shared = job_of(pork() + staying_in("Lamb", [(10, 220), (30, 180)], may_wait: 30))
  expect latest_schedule(shared, none, 100)?.map(slot => slot.start) == [-80, -60, -70, -60]

  joined = job_of(pork(may_wait: 10) + [bake("Pie", 55, 180)])
  expect latest_schedule(joined, none, 100)?.map(slot => slot.start) == [-83, -63, -55]
}

test "there's no answer if nothing is valid, nothing is better, or the drafts run out" {
  expect latest_schedule(job_of([work("Omelette", 5), work("Crêpes", 20)]), none, 100) is none

  job = job_of([work("Omelette", 5), work("Slaw", 20, 60)])
  expect latest_schedule(job, -26, 100) is not none and latest_schedule(job, -25, 100) is none
  expect latest_schedule(job, none, 1) is none
}

test "whenever the search is stopped, its answer keeps every rule and beats the given start" (
  sketch: JobSketch,
  lead: u8?,
  max_drafts: u8,
) {
  job = sketch.job()
  to_beat = lead.map(minutes => -Int(minutes))
  var slots = latest_schedule(job, to_beat, max_drafts) else return
  crew.assign_cooks(job, edit slots)
  expect check.faults(job, slots) == []
  if to_beat is some(start) { expect job.kitchen_start(slots) > start }
}

fn starts_with_cupboard(steps: [Step]) -> List<Minute>? {
  latest_schedule(job_with_cupboard(1, steps), none, 100)?.map(slot => slot.start)
}

test "a dish is kept out of the cupboard, if heating that would open the kitchen sooner" {
  stew = [first(work("Stew", 5, may_hold: 60)), rest("Stew", 10, may_wait: 30)]
  expect starts_with_cupboard([work("Salad", 20)] + stew) == [-20, -25, -20]
}

test "one dish leaves the cupboard as another goes in" {
  stew = [first(work("Stew", 10, may_hold: 60)), rest("Stew", 20, may_wait: 10)]
  pies = [bake("Pie", 30, 180, 4), bake("Tart", 10, 180, may_hold: 60)]
  expect starts_with_cupboard([work("Salad", 50)] + stew + pies) == [-50, -60, -30, -30, -40]
}

test "a step is moved earlier to shorten a hold, even though its dish then waits outside" {
  ham = [first(work("Ham", 10, may_hold: 90)), rest("Ham", 10, may_wait: 15)]
  job = job_with_cupboard(1, [work("Salad", 60)] + ham)
  best = slots_at(job, [-60, -70, -25])
  expect least_held(job, slots_at(job, [-60, -70, -10]), 100) == best
  expect least_held(job, best, 100) is none
}
