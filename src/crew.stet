// Shares out the hands-on steps among the cooks, once their times are fixed.
import ./schedule { Job, Slot }

data Shift { free_from: Int, minutes_worked: Int }

// A batch stays with its cook if they're free. Otherwise it goes to the free cook who has worked
// least. The schedule must never have more jobs at once than there are cooks.
pub fn assign_cooks(job: Job, edit slots: [Slot]) {
  var shifts = List.filled(job.cooks.size, Shift { free_from: Int.min_value(), minutes_worked: 0 })
  var cook_of_batch = Map<Text, Size>()
  for at in List.filled_by(slots.size, at => at).sorted_by(at => slots[at].start) {
    step = job.steps[at]
    if step.need is not :hands { continue }

    start = slots[at].start
    usual = cook_of_batch.get(step.batch)
    cook = List
        .filled_by(shifts.size, cook => cook)
        .filter(cook => shifts[cook].free_from <= start)
        .min_by(cook => (usual != cook, shifts[cook].minutes_worked))
      else panic("placement leaves a cook free for each step")

    slots[at].place = :cook(cook)
    cook_of_batch[step.batch] = cook
    shifts[cook].free_from = start + step.minutes
    shifts[cook].minutes_worked += step.minutes
  }
}
