import ./samples { bake, first, job_of, job_with_cupboard, slots_at, staying_in, work }

const six = WallClock { serving_minute: 18 * 60 }

test "a valid schedule takes one line" {
  job = job_of([bake("Pie", 30, 180)])
  expect verdict("It", job, slots_at(job, [-30]), six)
    == "It starts at 17:14 and keeps every rule.\n"
}

test "each fault has a line" {
  job = job_of([
    work("Salad", 10),
    work("Slaw", 10, 1),
    bake("Pie", 9, 180),
    bake("Tart", 5, 200, 4),
  ])
  expect verdict("It", job, slots_at(job, [-9, -12, -9, -5]), six) == """
    It starts at 17:35, but can't be used:
      "Chop" for Salad isn't over in time.
      Slaw waits 2 min after "Chop", and may only wait 1.
      "Chop" for Salad and "Chop" for Slaw need the same cook at once.
      "Bake" for Tart goes into an oven that has no room for it.
      "Bake" for Pie and "Bake" for Tart leave their oven no time to change temperature.

    """
}

test "each fault of a dish that stays in has a line" {
  job = job_of(staying_in("Pork", [(20, 220), (7, 180), (10, 180)]))
  expect verdict("It", job, slots_at(job, [-38, -18, -10]), six) == """
    It starts at 17:02, but can't be used:
      Pork waits 1 min after "Bake", and may only wait 0.
      "Bake" for Pork is over before its oven has changed temperature.
      "Bake" for Pork doesn't stay in from the bake before it.

    """
}

// From cold, the oven takes 10 minutes to reach the first temperature, and 20 to reach the second.
test "an oven that's turned up with a dish in is only heated beforehand for the first bake" {
  job = job_of(staying_in("Loaf", [(1, 120), (30, 220)]))
  expect verdict("It", job, slots_at(job, [-31, -30]), six)
    == "It starts at 17:19 and keeps every rule.\n"
}

test "the reader is told when the old schedule is kept" {
  job = job_of([work("Salad", 10, may_wait: 5)])
  kept = plan.choose(job, slots_at(job, [-10]), slots_at(job, [-15])) else panic("both are valid")
  expect decision(kept, six, saving: 0)
    == "These sheets follow the old schedule, since no better one was found. Serve at 18:00.\n"
}

test "a hold that's too long or has no room has a line, and still counts toward the start" {
  job = job_with_cupboard(1, [work("Soup", 10, may_hold: 15), work("Gravy", 10, may_hold: 15)])
  expect verdict("It", job, slots_at(job, [-30, -20]), six) == """
    It starts at 17:15, but can't be used:
      Soup is held 20 min after "Chop", and may only be held 15.
      Gravy has no room in the cupboard after "Chop".

    """
}

test "holds that add up to too much have one line, after the others about them" {
  step = bake("Pie", 10, 180, trays: 2, may_hold: 15)
  job = job_with_cupboard(1, [first(step), first(step), step])
  expect verdict("It", job, slots_at(job, [-66, -46, -26]), six) == """
    It starts at 16:38, but can't be used:
      Pie has no room in the cupboard after "Bake".
      Pie has no room in the cupboard after "Bake".
      Pie is held 16 min after "Bake", and may only be held 15.
      Pie has no room in the cupboard after "Bake".
      Pie is held 36 min in all, and may only be held 15.

    """
}
