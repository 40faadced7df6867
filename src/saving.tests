import ./menu { Cupboard, Oven }
import ./samples { bake, big_oven, job_with_cupboard, slots_at, work }
import ./schedule { Minute }

// The stew is held if it starts before -40, and the cupboard then goes on 25 minutes before it's
// over. The salad can't be held, and may start from -110 to -10.
fn stew_and_salad() -> Job {
  job_with_cupboard(1, [work("Stew", 30, may_wait: 10, may_hold: 60), work("Salad", 10, 100)])
}

// Each schedule is given by when its stew and its salad start.
type Starts = (Minute, Minute)

const clashing: Starts = (-30, -10)

// Returns the proposal that's taken, and the saving that's given up.
fn weighed(
  min_saving: Count,
  old_one: Starts,
  found: Starts,
  proposals: [Starts],
) -> (Starts, Int)? {
  job = stew_and_salad()
  all = proposals.map(starts => slots_for(starts))
  Unheld { slots, saving } = try weigh(job, min_saving, slots_for(old_one), slots_for(found), all)
  ((slots[0].start, slots[1].start), saving)
}

fn slots_for(starts: Starts) -> List<Slot> { slots_at(stew_and_salad(), [starts.0, starts.1]) }

test "a saving of less than min_saving is given up" {
  expect weighed(each(8, 65_535), clashing, (-50, -10), [(-30, -57)]) == ((-30, -57), 7)
  expect weighed(each(1, 7), clashing, (-50, -10), [(-30, -57)]) is none
}

test "nothing is given up if the schedule that holds nothing starts as late, or later" {
  expect weighed(1, clashing, (-50, -10), [(-30, -50)]) == ((-30, -50), 0)
  expect weighed(1, clashing, (-50, -10), [(-30, -45)]) == ((-30, -45), 0)
}

test "nothing is given up if no valid schedule was found that holds food" {
  expect weighed(1, clashing, clashing, [(-30, -90)]) == ((-30, -90), 0)
}

test "a proposal that holds a dish or breaks a rule is never taken" {
  unusable: Starts = each((-41, -10), clashing, (-30, -111))
  expect weighed(99, clashing, (-50, -10), [unusable]) is none
  expect weighed(99, clashing, (-50, -10), [unusable, (-30, -57)]) == ((-30, -57), 7)
  expect weighed(99, clashing, (-50, -10), []) is none
}

test "the proposal that starts latest is taken, and then the one that waits least" {
  expect weighed(9, clashing, (-50, -10), [(-30, -58), (-30, -57), (-30, -59)]) == ((-30, -57), 7)
  expect weighed(9, clashing, (-50, -10), [(-35, -57), (-30, -57), (-40, -57)]) == ((-30, -57), 7)
}

test "the cupboard isn't left off if a valid old schedule would then start later" {
  expect weighed(99, (-56, -10), (-50, -10), [(-30, -57)]) is none
  expect weighed(99, (-57, -10), (-50, -10), [(-30, -57)]) == ((-30, -57), 7)
}

test "the saving counts the time that the cupboard takes to warm" {
  job = job_with_cupboard(1, [work("Soup", 10, may_hold: 60), work("Salad", 20, may_wait: 60)])

  // The soup is started at -30, but its cupboard goes on at -45.
  held = slots_at(job, [-30, -20])
  unheld = slots_at(job, [-10, -48])
  expect weigh(job, 4, unheld, held, [unheld]) == Unheld { slots: unheld, saving: 3 }
  expect weigh(job, 3, unheld, held, [unheld]) is none
}

fn with_min_saving(job: Job, min_saving: Count) -> Job {
  Job { ..job, cupboard: job.cupboard.map(cupboard => Cupboard { ..cupboard, min_saving }) }
}

test "without min_saving, what the search found is left alone" {
  expect unheld_instead(stew_and_salad(), slots_for(clashing), slots_for((-50, -10)), 1_000) is none
}

test "the search is run without the cupboard, even if what it found with one holds nothing" {
  job = with_min_saving(stew_and_salad(), 1)
  expect unheld_instead(job, slots_for(clashing), slots_for((-30, -90)), 1_000)
    == Unheld { slots: slots_for((-40, -10)), saving: 0 }
}

// With no effort, the search takes the first oven that's free, though the other heats sooner.
test "an old schedule that beats the search's is taken, with its cooks chosen afresh" {
  var job = with_min_saving(job_with_cupboard(1, [bake("Pie", 30, 180), work("Salad", 10)]), 1)
  job.cooks.push("Ben")
  job.ovens.push(Oven { ..big_oven(), name: "Quick", heats_per_minute: 20 })
  pie = Slot { start: -30, place: :oven(1) }
  old_slots = [pie, Slot { start: -10, place: :cook(1) }]
  expect unheld_instead(job, old_slots, slots_at(job, [-30, -10]), 0)
    == Unheld { slots: [pie, Slot { start: -10, place: :cook(0) }], saving: 0 }
}
