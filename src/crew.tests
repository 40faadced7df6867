import ./samples { first, job_of, slots_at, work }
import ./schedule { Minute, Place, Step }

fn cooks_for(steps: [Step], starts: [Minute]) -> List<Place> {
  job = Job { ..job_of(steps), cooks: ["Ana", "Ben"] }
  var slots = slots_at(job, starts)
  assign_cooks(job, edit slots)
  slots.map(slot => slot.place)
}

test "a dish stays with its cook, and a new one goes to whoever has worked least" {
  steps = [first(work("Pie", 10)), work("Pie", 10), work("Salad", 10)]
  expect cooks_for(steps, [-30, -20, -10]) == [:cook(0), :cook(0), :cook(1)]
}

test "a dish changes hands if its cook is busy" {
  steps = [first(work("Pie", 5)), work("Pie", 10), work("Soup", 10), work("Salad", 20)]
  expect cooks_for(steps, [-40, -10, -39, -20]) == [:cook(0), :cook(1), :cook(1), :cook(0)]
}
