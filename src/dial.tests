import ./samples { bake, first, hot_box, job_of, rest, slots_at, work }
import ./schedule { Job, Length, Minute }

fn settings_at(steps: [Step], starts: [Minute]) -> List<Setting> {
  job = job_of(steps)
  slots = slots_at(job, starts)
  settings_for(plan.choose(job, slots, slots) else panic("the test's schedule is valid"), 0)
}

test "an oven with nothing to bake stays off" {
  expect settings_at([work("Salad", 10)], [-10]).is_empty()
}

test "a short bake that goes in last doesn't free the dial" {
  steps = [bake("Pie", 20, 180), bake("Roast", 60, 200, 3, 60), bake("Buns", 10, 200, 1, 90)]
  expect settings_at(steps, [-20, -90, -80]) == [
    Setting { celsius: 200, from: -108, ready: -90, until: -30 },
    Setting { celsius: 180, from: -30, ready: -26, until: 0 },
  ]
}

test "an oven can return to a temperature, and each change is rounded up" {
  steps = [bake("A", 10, 181, 1, 60), bake("B", 10, 192, 1, 60), bake("C", 10, 181)]
  expect settings_at(steps, [-35, -23, -10]) == [
    Setting { celsius: 181, from: -52, ready: -35, until: -25 },
    Setting { celsius: 192, from: -25, ready: -23, until: -13 },
    Setting { celsius: 181, from: -13, ready: -10, until: 0 },
  ]
}

// It takes 32 minutes to go cold from 180, and 16 to heat up again.
test "an oven that would go cold sooner still has to be off for an hour" {
  steps = [bake("Pie", 10, 180, 1, 99), bake("Tart", 10, 180)]
  expect settings_at(steps, [-95, -10])
    == [Setting { celsius: 180, from: -111, ready: -95, until: 0 }]
  expect settings_at(steps, [-96, -10]) == [
    Setting { celsius: 180, from: -112, ready: -96, until: -86 },
    Setting { celsius: 180, from: -26, ready: -10, until: 0 },
  ]
}

test "an oven isn't idle while a long bake is still in" {
  steps = [bake("Stew", 200, 180), bake("Pie", 10, 180, 1, 199), bake("Tart", 10, 180)]
  expect settings_at(steps, [-200, -190, -10]).size == 1
}

// The stew is held for 10 minutes on either side of its simmer.
fn cupboard_hours(simmer: Length, cupboard: Cupboard) -> List<(Int, Int)> {
  step = work("Stew", 10, may_hold: 20)
  job = Job { ..job_of([first(step), first(rest("Stew", simmer)), step]), cupboard }
  slots = slots_at(job, [-40 - simmer, -20 - simmer, -20])
  valid = plan.choose(job, slots, slots) else panic("the test's schedule is valid")
  cupboard_settings(valid, cupboard).map(setting => (setting.from, setting.until))
}

test "the cupboard is switched off for an hour or more in which it can go cold" {
  expect cupboard_hours(74, hot_box(1)) == [(-129, 0)]
  expect cupboard_hours(75, hot_box(1)) == [(-130, -95), (-35, 0)]

  // This one takes 35 minutes to heat, and 70 to go cold.
  hotter = Cupboard { ..hot_box(1), celsius: 90 }
  expect cupboard_hours(94, hotter) == [(-159, 0)]
  expect cupboard_hours(95, hotter) == [(-160, -115), (-45, 0)]
}
