// Small jobs for the tests of several modules.
import ./check { Fault }
import ./menu { Amount, Celsius, Count, Cupboard, Oven }
import ./schedule { Job, Length, Minute, Need, Slot, Step }

// It holds four trays. It takes 16 minutes to reach 180 from cold, 2 more to reach 200, and 4 to
// cool back.
pub fn big_oven() -> Oven {
  Oven { name: "Big", trays: 4, heats_per_minute: 10, cools_per_minute: 5 }
}

// A kitchen with one cook and one oven.
pub fn job_of(steps: [Step]) -> Job { Job { cooks: ["Ana"], ovens: [big_oven()], steps } }

// It takes 25 minutes to heat from cold, and 50 to go cold again.
pub fn hot_box(trays: Count) -> Cupboard {
  Cupboard { name: "Hot box", trays, heats_per_minute: 2, cools_per_minute: 1, celsius: 70 }
}

// The same kitchen, with a cupboard.
pub fn job_with_cupboard(trays: Count, steps: [Step]) -> Job {
  Job { ..job_of(steps), cupboard: hot_box(trays) }
}

// Each of these three is a whole dish, unless `first` makes it lead to the step after it.
pub fn work(batch: Str, minutes: Length, may_wait: Amount = 0, may_hold: Amount = 0) -> Step {
  Step { batch, task: "Chop", trays: 1, minutes, need: :hands, may_wait, may_hold, is_last: true }
}

pub fn rest(batch: Str, minutes: Length, may_wait: Amount = 0, may_hold: Amount = 0) -> Step {
  Step { ..work(batch, minutes, may_wait, may_hold), task: "Cool", need: :nothing }
}

pub fn bake(
  batch: Str,
  minutes: Length,
  celsius: Celsius,
  trays: Count = 1,
  may_wait: Amount = 0,
  may_hold: Amount = 0,
) -> Step {
  Step { ..work(batch, minutes, may_wait, may_hold), task: "Bake", need: :heat(celsius), trays }
}

pub fn first(step: Step) -> Step { Step { ..step, is_last: false } }

// A whole dish that stays in from each of these bakes to the next.
pub fn staying_in(
  batch: Str,
  bakes: [(Length, Celsius)],
  trays: Count = 1,
  may_wait: Amount = 0,
) -> List<Step> {
  var steps = List<Step>()
  for at, (minutes, celsius) in bakes {
    step = bake(batch, minutes, celsius, trays)
    steps.push(Step { ..first(step), stays_in_from: bakes.get(at - 1).map(before => before.1) })
  }

  edit last = steps[steps.size - 1]
  last.is_last = true
  last.may_wait = may_wait
  steps
}

// The big oven takes 8 minutes to make this dish's turn.
pub fn pork(may_wait: Amount = 0) -> List<Step> {
  staying_in("Pork", [(20, 220), (60, 180)], 2, may_wait)
}

// Books each step at the given time, with the first cook or oven if it needs one.
pub fn slots_at(job: Job, starts: [Minute]) -> List<Slot> {
  List.filled_by(starts.size, at => Slot {
    start: starts[at],
    place: match job.steps[at].need {
      :hands => :cook(0)
      :heat(_) => :oven(0)
      :nothing => :counter
    },
  })
}

// Has a step stay in, if it and the step before it are bakes of one batch.
pub fn keep_in_if_baked(edit steps: [Step], at: Size) {
  if at == 0 or steps[at - 1].is_last { return }
  (:heat(before), :heat(_)) = (steps[at - 1].need, steps[at].need) else return
  steps[at - 1].may_wait = 0
  steps[at - 1].may_hold = 0
  steps[at].stays_in_from = before
}

// Generated jobs use few values, so that steps often compete for a cook or an oven. The big oven
// is quick enough for any of their turns, and the small one isn't.
pub type Few = Int where 1 <= it <= 3
pub type Patience = Int where 0 <= it <= 6
pub type Kind = Int where 1 <= it <= 4

pub data StepSketch {
  kind: Kind,
  length: Few,
  heat: Few,
  may_wait: Patience,
  may_hold: Patience,
  stays_in: Bool,
}

pub data BatchSketch { trays: Few, steps: List<StepSketch> } where 1 <= steps.size <= 4

pub data JobSketch {
  cooks: Few,
  has_small_oven: Bool,
  cupboard_trays: Few?,
  batches: List<BatchSketch>,
} where 1 <= batches.size <= 6

pub fn JobSketch.job(self) -> Job {
  var steps = List<Step>(), ovens: List<Oven> = [big_oven()]
  for number, batch in @batches {
    for at, sketch in batch.steps {
      heat = Need.heat(160 + 17 * sketch.heat)
      needs: List<Need> = [:hands, heat, :nothing, heat]
      steps.push(Step {
        ..work("Dish {number}", 7 * sketch.length, 3 * sketch.may_wait * sketch.may_wait),
        may_hold: 15 * sketch.may_hold,
        trays: batch.trays,
        need: needs[sketch.kind - 1],
        is_last: at == batch.steps.size - 1,
      })

      if sketch.stays_in { keep_in_if_baked(edit steps, steps.size - 1) }
    }
  }

  if @has_small_oven {
    ovens.push(Oven { name: "Small", trays: 2, heats_per_minute: 15, cools_per_minute: 3 })
  }

  cupboard = @cupboard_trays.map(trays => hot_box(trays))
  Job { cooks: List.filled_by(@cooks, number => "Cook {number}"), ovens, steps, cupboard }
}

pub fn is_about_waiting(fault: Fault) -> Bool {
  fault is :waits_too_long(_) | :held_too_long(_) | :held_too_long_in_all(_) | :no_room_to_hold(_)
}
