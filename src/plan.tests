import ./samples { bake, job_of, job_with_cupboard, slots_at, work }
import ./schedule { Minute }

// The salad may start from -30 to -10.
fn chosen(old_start: Minute, new_start: Minute) -> (Source, Int)? {
  job = job_of([work("Salad", 10, may_wait: 20)])
  plan = try choose(job, slots_at(job, [old_start]), slots_at(job, [new_start]))
  (plan.source, Int(plan.slots[0].start))
}

test "of two valid schedules, the later one is used" {
  expect chosen(-20, -19) == (:search, -19)
  expect chosen(-20, -20) == (:search, -20)
  expect chosen(-20, -21) == (:old_planner, -20)
}

test "a schedule that breaks a rule is never used, however late it starts" {
  expect chosen(-5, -30) == (:search, -30)
  expect chosen(-30, -5) == (:old_planner, -30)
  expect chosen(-31, -5) is none
}

test "heating the oven counts toward the start" {
  job = job_of([bake("Low", 10, 100, may_wait: 99), bake("High", 10, 200, may_wait: 99)])

  // The new one's first bake is later, but its oven goes on 5 minutes sooner.
  expect choose(job, slots_at(job, [-45, -10]), slots_at(job, [-10, -40]))?.source == :old_planner
}

test "heating the cupboard counts toward the start, if anything is held" {
  job = job_with_cupboard(1, [work("Soup", 10, may_hold: 60), work("Salad", 20, may_wait: 60)])

  // The new one's first step is later, but its cupboard goes on at -45.
  expect choose(job, slots_at(job, [-10, -44]), slots_at(job, [-30, -20]))?.source == :old_planner
  expect choose(job, slots_at(job, [-10, -45]), slots_at(job, [-30, -20]))?.source == :search
}
