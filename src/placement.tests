import random
import ./check
import ./crew
import ./menu { Oven }
import ./samples {
  JobSketch, bake, big_oven, first, is_about_waiting, job_of, job_with_cupboard, pork, rest,
  staying_in, work,
}

fn starts_for(steps: [Step], turns: [Size]) -> List<Int> {
  job = job_of(steps)
  var placer = Placer.new(job)
  placer.place(Order { turns, ovens: List.filled(steps.size, none) })
  placer.slots.map(slot => Int(slot.start))
}

test "the step whose turn comes first gets the later time" {
  salads = [work("Salad", 10, 60), work("Slaw", 20, 60)]
  expect starts_for(salads, [0, 1]) == [-10, -30]
  expect starts_for(salads, [1, 0]) == [-30, -20]
}

test "the steps of two dishes can take turns" {
  steps = [first(work("A", 10, 60)), work("A", 10, 60), first(work("B", 10, 60)), work("B", 10, 60)]
  expect starts_for(steps, [1, 3, 2, 0]) == [-40, -10, -30, -20]
}

test "later steps are moved earlier, so that a dish doesn't wait between steps" {
  steps = [
    work("Salad", 40),
    first(work("Pie", 10)),
    first(bake("Pie", 20, 180)),
    rest("Pie", 5, 15),
  ]
  expect starts_for(steps, [0, 3, 2, 1]) == [-40, -50, -40, -20]
}

test "a dish that can never be on time is still placed" {
  steps = [first(bake("Bread", 10, 220)), bake("Bread", 20, 180)]
  expect starts_for(steps, [0, 1]) == [-38, -20]
}

test "a bake can be tied to an oven" {
  job = Job { ..job_of([bake("Pie", 20, 180)]), ovens: [big_oven(), big_oven()] }
  var placer = Placer.new(job)
  placer.place(Order { turns: [0], ovens: [1] })
  expect placer.slots == [Slot { start: -20, place: :oven(1) }]
}

test "a dish that stays in is booked as a whole, whichever of its bakes has its turn" {
  steps = [bake("Tart", 10, 180, 4)] + pork(may_wait: 99)
  expect starts_for(steps, [0, 1, 2]) == [-10, -90, -70]
  expect starts_for(steps, [2, 0, 1]) == [-94, -80, -60]
}

test "a dish that stays in moves earlier to make its turn with another dish" {
  steps = pork() + staying_in("Lamb", [(10, 220), (30, 180)], may_wait: 99)
  expect starts_for(steps, [1, 0, 3, 2]) == [-80, -60, -70, -60]
}

test "a dish that stays in moves earlier as a whole, so that it doesn't wait for the oven" {
  steps = [work("Salad", 100), first(work("Pork", 10))] + pork(may_wait: 99)
  expect starts_for(steps, [0, 3, 2, 1]) == [-100, -110, -100, -80]
}

test "a dish that stays in only goes in an oven that's quick enough for its turn" {
  slow = Oven { ..big_oven(), cools_per_minute: 1 }
  job = Job { ..job_of(staying_in("Ham", [(20, 220), (8, 180)])), ovens: [slow, big_oven()] }
  var placer = Placer.new(job)
  placer.place(Order { turns: [0, 1], ovens: [none, none] })
  expect placer.slots.map(slot => slot.place) == [:oven(1), :oven(1)]
}

// The salad keeps the cook busy, so the stew is browned 30 minutes before it could simmer.
fn stew_starts(others: [Step], wait_limits: Map<Size, Int> = Map()) -> List<Int> {
  stew = [first(work("Stew", 10, may_wait: 5, may_hold: 60)), rest("Stew", 20, may_wait: 60)]
  job = job_with_cupboard(1, [work("Salad", 50)] + others + stew)
  var placer = Placer.new(job)
  turns: List<Size> = List.filled_by(job.steps.size, at => at)
  placer.place(Order { turns, ovens: List.filled(turns.size, none), wait_limits })
  placer.slots.last_items(2).map(slot => Int(slot.start))
}

test "a dish is held between two steps, for no longer than the order allows" {
  expect stew_starts([]) == [-60, -20]
  expect stew_starts([], Map.of_pairs([(1, 12)])) == [-60, -38]
  expect stew_starts([], Map.of_pairs([(1, 5)])) == [-60, -45]
}

test "a held dish's next step is moved earlier, so that it's out before the cupboard is full" {
  pies = [bake("Pie", 30, 180, 4), bake("Tart", 10, 180, may_hold: 60)]
  expect stew_starts(pies) == [-60, -30]
}

test "in any order, the only rules that can break are those on waiting" (
  sketch: JobSketch,
  seed: u64,
) {
  job = sketch.job()
  var rng = random.new(seed), placer = Placer.new(job)
  var turns: List<Size> = List.filled_by(job.steps.size, at => at)
  for _ in 0..5 {
    rng.shuffle(edit turns)
    placer.place(Order { turns, ovens: List.filled(turns.size, none) })
    var slots = copy placer.slots
    crew.assign_cooks(job, edit slots)
    faults = check.faults(job, slots)
    expect faults.all(is_about_waiting)
    expect faults.any(fault => fault is :no_room_to_hold(_)) == (placer.overload() > 0)
  }
}
