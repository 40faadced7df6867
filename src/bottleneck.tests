import ./samples { bake, first, job_of, job_with_cupboard, pork, rest, slots_at, staying_in, work }

test "the chain runs from the first step to serving time, through recipes, cooks and ovens" {
  job = job_of([
    work("Salad", 30, 99),
    first(work("Pie", 10)),
    bake("Pie", 20, 180, may_wait: 99),
    bake("Roast", 30, 200),
    work("Slaw", 5),
  ])

  expect forcing_steps(job, slots_at(job, [-92, -62, -52, -30, -5])) == [0, 1, 2, 3]
}

test "a wait that's too long matters more than an early start" {
  job = job_of([rest("Jelly", 200), work("Salad", 10), work("Slaw", 10)])
  expect forcing_steps(job, slots_at(job, [-200, -20, -10])) == [1, 2]
}

test "a step is blocked by an earlier one that can't wait any longer" {
  job = job_of([first(work("Pie", 10)), rest("Pie", 5), work("Salad", 30)])
  expect forcing_steps(job, slots_at(job, [-40, -30, -30])) == [1, 0, 2]
}

test "a turn is blocked by a dish that shares it, and by one that goes in when it's over" {
  lamb = staying_in("Lamb", [(10, 220), (20, 180)], may_wait: 99)
  job = job_of(pork(may_wait: 99) + lamb + [bake("Pie", 62, 180)])
  expect forcing_steps(job, slots_at(job, [-90, -70, -80, -70, -62])).sorted() == [0, 1, 2, 3, 4]
}

test "a hold can force the start, and one with no room matters more" {
  steps = [rest("Jelly", 40), work("Soup", 5, may_hold: 60), work("Gravy", 20, may_hold: 60)]
  job = job_with_cupboard(1, steps)
  expect forcing_steps(job, slots_at(job, [-40, -25, -20])) == [1, 2]
  expect forcing_steps(job, slots_at(job, [-40, -35, -21])) == [2]
}
