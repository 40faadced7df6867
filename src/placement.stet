// Turns an order of steps into a schedule, by booking each in its turn as late as it fits. The
// steps of a stint are booked together.
//
// The result keeps every rule but those on waiting: a dish may wait or be held for too long, be
// held without room, or have holds that are too long in all. Every job for a cook is given to cook
// 0, which stands for whoever is free. crew.stet picks the names.
import ./menu { room_celsius }
import ./schedule { Heat, Hold, Job, Place, Slot, Step }
import ./timeline { Demand, Timeline }

pub data Order {
  turns: List<Size>,  // each step's position in the job, starting with the one that picks first
  ovens: List<Size?>,  // at a stint's first step, the oven that it must use, if it can't take any
  wait_limits: Map<Size, Int> = Map(),  // for some steps, a shorter hold than the recipe allows
}

// Keeps the timelines between orders, so that trying another allocates next to nothing.
pub type Placer {
  job: read Job,
  cooks: Timeline,
  ovens: List<Timeline>,
  cupboard: Timeline,
  demands: List<Demand>,
  suitable_ovens: List<List<Size>>,  // for each step
  earliest_starts: List<Int>,
  is_booked: List<Bool>,
  end_by: List<Int>,
  pub readonly slots: List<Slot>,
  pub readonly lookups: Int = 0,  // how often a step has looked for room, as a measure of effort
}

// The job needs a cook, and an oven that suits each stint of bakes.
pub fn Placer.new(job: Job) -> Placer {
  count = job.steps.size
  Placer {
    job,
    cooks: Timeline.with_room(job.cooks.size),
    ovens: job.ovens.map(oven => Timeline.of_oven(oven)),
    cupboard: Timeline.with_room(job.cupboard?.trays else 0),
    demands: job.steps.map(demand_of),
    suitable_ovens: List.filled_by(count, at => job.ovens_for(at)),
    earliest_starts: earliest_starts(job),
    is_booked: List.filled(count, false),
    end_by: List.filled(count, 0),
    slots: List.filled(count, Slot { start: 0, place: :counter }),
  }
}

// Replaces `slots` with the schedule for this order.
pub fn Placer.place(edit self, order: Order) {
  @cooks.clear()
  @cupboard.clear()
  for edit oven in @ovens { oven.clear() }
  @is_booked.fill(false)
  @end_by.fill(0)
  for step in order.turns {
    if not @is_booked[step] { @book_back_to(step, order) }
  }
}

// The trays that the cupboard has no room for, added up over every minute.
pub fn Placer.overload(self) -> Int { @cupboard.overload() }

// If a step starts before this, its dish has to wait too long somewhere.
fn earliest_starts(job: Job) -> List<Int> {
  steps = job.steps
  var starts = List.filled(steps.size, 0)
  for at in reverse 0..steps.size {
    next_start = if steps[at].is_last { 0 } else { starts[at + 1] }
    starts[at] = next_start - job.longest_wait(steps[at]) - steps[at].minutes
  }

  starts
}

// Books a step, after any later steps of its batch that haven't had their turn.
fn Placer.book_back_to(edit self, goal: Size, order: Order) {
  steps = @job.steps[..]
  var at: Int = goal
  while not steps[at].is_last and not @is_booked[at + 1] { at += 1 }

  // `at` is always the last step of a stint.
  while at >= goal {
    step = steps[at]
    first = @job.first_of_stint(at)
    due = if step.is_last { 0 } else { @slots[at + 1].start }
    slot = @latest_slot(first, at, min(due, @end_by[at]), order.ovens[first])
    @lookups += at + 1 - first

    // If the dish would wait too long for its next step, that step is booked again, earlier. Each
    // retreat lowers an `end_by`, and `earliest_starts` limits them, so the loop ends.
    keeps_until = @keeps_until(at, slot.start + @minutes_of(first, at), order)
    if not step.is_last and @earliest_starts[at + 1] <= keeps_until < due {
      next = at + 1
      at = @job.last_of_stint(next)
      for booked in next..=at { @release(booked) }
      @end_by[at] = keeps_until + @minutes_of(next, at)
    } else {
      @book(first, at, slot)
      at = first - 1
    }
  }
}

// How long a dish can be left after a step that's over at `end`, outside or in the cupboard.
fn Placer.keeps_until(self, at: Size, end: Int, order: Order) -> Int {
  step = @job.steps[at]
  if not @job.can_hold(step) { return end + step.may_wait }
  limit = order.wait_limits.get(at) else step.may_hold
  end + max(step.may_wait, min(limit, @cupboard.minutes_of_room(step.trays, end)))
}

fn Placer.minutes_of(self, first: Size, last: Size) -> Int {
  @demands[first..=last].sum(demand => demand.minutes)
}

// Where and when a stint can start, to be over by `end`.
fn Placer.latest_slot(self, first: Size, last: Size, end: Int, only_oven: Size?) -> Slot {
  demands = @demands[first..=last]
  match @job.steps[first].need {
    :nothing => Slot { start: end - @minutes_of(first, last), place: :counter }
    :hands => Slot { start: @cooks.latest_start_in_a_row(demands, end), place: :cook(0) }
    :heat(_) => {
      var best: Slot? = none
      for number in @suitable_ovens[first] {
        if only_oven is some(only) and only != number { continue }
        start = @ovens[number].latest_start_in_a_row(demands, end)
        if best is some(other) and other.start >= start { continue }
        best = Slot { start, place: :oven(number) }
      }

      best else panic("every stint suits an oven, and is only tied to one that it suits")
    }
  }
}

// Books a stint, given the slot for its first step.
fn Placer.book(edit self, first: Size, last: Size, slot: Slot) {
  var start = slot.start
  for at in first..=last {
    @slots[at] = Slot { start, place: slot.place }
    @is_booked[at] = true
    demand = @demands[at]
    if edit @timeline_of(slot.place) is some(timeline) { timeline.book(demand, start) }
    start += demand.minutes
  }

  if @cupboard_demand(last) is some(demand) { @cupboard.book(demand, start) }
}

fn Placer.release(edit self, at: Size) {
  slot = @slots[at]
  @is_booked[at] = false
  own = @demands[at]
  if edit @timeline_of(slot.place) is some(timeline) { timeline.release(own, slot.start) }
  if @cupboard_demand(at) is some(demand) { @cupboard.release(demand, slot.start + own.minutes) }
}

// What a step that's booked takes from the cupboard once it's over.
fn Placer.cupboard_demand(self, at: Size) -> Demand? {
  Hold { from, until } = try @job.hold_after(@slots, at)
  Demand { minutes: until - from, load: @job.steps[at].trays, heat: Heat.steady(room_celsius) }
}

fn Placer.timeline_of(self, place: Place) -> edit Timeline? {
  match place {
    :cook(_) => @cooks
    :oven(number) => @ovens[number]
    :counter => none
  }
}

fn demand_of(step: Step) -> Demand {
  if step.heat() is some(heat) {
    return Demand { minutes: step.minutes, load: step.trays, heat }
  }

  Demand { minutes: step.minutes, load: 1, heat: Heat.steady(room_celsius) }
}
