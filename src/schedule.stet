// What there is to schedule, and what a schedule is. Times are whole minutes from serving time, so
// -90 is an hour and a half before it.
import ./menu { Amount, Celsius, Count, Cupboard, Name, Oven, room_celsius }
import ./rules

// These ranges are far beyond what any menu can reach.
pub type Length = Int where 1 <= it <= 1 << 32
pub type Minute = Int where -(1 << 60) <= it <= 1 << 60

pub type Need = hands | heat(Celsius) | nothing

// One timed step of a batch, which is a dish or as much of one as is baked together.
pub data Step {
  batch: Name,
  task: Name,
  trays: Count,
  minutes: Length,
  need: Need,
  may_wait: Amount,
  is_last: Bool,  // whether serving comes next, and not the following step in the list
  stays_in_from: Celsius? = none,  // for a bake that stays in, the temperature of the one before
  may_hold: Amount = 0,
}

pub fn Step.stays_in(self) -> Bool { @stays_in_from is not none }

// The temperature that an oven has to be at when a bake starts, and the one that it bakes at.
pub data Heat { before: Amount, celsius: Amount }

pub fn Step.heat(self) -> Heat? {
  :heat(celsius) = @need else return none
  Heat { before: @stays_in_from else celsius, celsius }
}

pub fn Heat.steady(celsius: Amount) -> Heat { Heat { before: celsius, celsius } }

// Whether the dial is turned with the dish in.
pub fn Heat.is_turn(self) -> Bool { @before != @celsius }

// The minutes from the bake's start until its oven is ready, which is 0 if there's no turn.
pub fn Heat.turn_minutes(self, oven: Oven) -> Amount { minutes_to_reach(oven, @before, @celsius) }

// Each batch's steps are side by side, in the recipe's order.
pub data Job { cooks: List<Name>, ovens: List<Oven>, steps: List<Step>, cupboard: Cupboard? = none }
  where steps.size > 0 and steps[steps.size - 1].is_last

pub fn Job.first_of_batch(self, at: Size) -> Size {
  var first = at
  while first > 0 and not @steps[first - 1].is_last { first -= 1 }
  first
}

pub fn Job.last_of_batch(self, at: Size) -> Size {
  var last = at
  while not @steps[last].is_last { last += 1 }
  last
}

// A stint is a step, and any bakes that stay in after it. They share one place, with no break.
pub fn Job.first_of_stint(self, at: Size) -> Size {
  var first = at
  while @steps[first].stays_in() { first -= 1 }
  first
}

pub fn Job.last_of_stint(self, at: Size) -> Size {
  var last = at
  while not @steps[last].is_last and @steps[last + 1].stays_in() { last += 1 }
  last
}

// The ovens that are large enough for a bake's stint, and quick enough for its turns.
pub fn Job.ovens_for(self, at: Size) -> List<Size> {
  stint = @steps[@first_of_stint(at)..=@last_of_stint(at)]
  var numbers = List<Size>()
  for number, oven in @ovens {
    if stint.all(step => suits(oven, step)) { numbers.push(number) }
  }

  numbers
}

fn suits(oven: Oven, step: Step) -> Bool {
  heat = step.heat() else return false
  step.trays <= oven.trays and heat.turn_minutes(oven) <= step.minutes
}

pub type Place = cook(Size) | oven(Size) | counter

// A schedule is a list with one of these for each of a job's steps, in the same order.
pub data Slot { start: Minute, place: Place }

// The minutes between the end of a step and the start of the next, or serving time.
pub fn wait_after(steps: [Step], slots: [Slot], at: Size) -> Int {
  next_start = if steps[at].is_last { 0 } else { slots[at + 1].start }
  next_start - (slots[at].start + steps[at].minutes)
}

// A batch's time in the cupboard.
pub data Hold { from: Int, until: Int }

pub fn Job.without_cupboard(self) -> Job { Job { ..self, cupboard: none } }

pub fn Job.can_hold(self, step: Step) -> Bool {
  @cupboard is not none and step.may_hold > step.may_wait
}

// Whether a wait of this length after a step is spent in the cupboard.
pub fn Job.is_hold(self, step: Step, wait: Int) -> Bool { @can_hold(step) and wait > step.may_wait }

// The longest wait that a valid schedule can have after a step.
pub fn Job.longest_wait(self, step: Step) -> Amount {
  cupboard = @cupboard else return step.may_wait
  if step.trays <= cupboard.trays { max(step.may_wait, step.may_hold) } else { step.may_wait }
}

// The hold that follows a step, if there is one. It may be too long, or have no room.
pub fn Job.hold_after(self, slots: [Slot], at: Size) -> Hold? {
  require at < slots.size and slots.size == @steps.size
  claim (result is not none) == rules.is_held(self, slots, at)
  claim if result is some(hold) {
    hold.from == rules.end_of(self, slots, at) and hold.until == rules.due_after(self, slots, at)
  }

  step = @steps[at]
  if not @can_hold(step) { return none }  // Most can't, and the search asks this very often.
  wait = wait_after(@steps, slots, at)
  from = slots[at].start + step.minutes
  if @is_hold(step, wait) { Hold { from, until: from + wait } } else { none }
}

// All of a batch's holds, and the most minutes that its recipe allows them together.
pub data HoldTotal { count: Int = 0, minutes: Int = 0, limit: Amount = 0 }

// Adds up the holds of the batch whose last step this is.
pub fn Job.hold_total(self, slots: [Slot], last: Size) -> HoldTotal {
  require last < slots.size and slots.size == @steps.size
  claim result.minutes == rules.minutes_held(self, slots, last)
  claim result.limit == rules.largest_may_hold(@steps, last)

  // A lone hold can only be over the batch's limit if it's over its own.
  claim if result.count < 2 and every at in 0..last + 1 { rules.is_on_time(self, slots, at) } {
    result.minutes <= result.limit
  }

  first = @first_of_batch(last)
  var total = HoldTotal {}
  for at in first..last + 1 {
    invariant total.minutes == if at == first { 0 } else { rules.minutes_held(self, slots, at - 1) }
    invariant total.limit == if at == first { 0 } else { rules.largest_may_hold(@steps, at - 1) }
    invariant total.count >= 0 and if total.count == 0 { total.minutes == 0 }

    total.limit = max(total.limit, @steps[at].may_hold)
    hold = @hold_after(slots, at) else continue
    total.count += 1
    total.minutes += hold.until - hold.from
  }

  total
}

// The minutes by which the holds are too long together. A lone hold is judged by its own step.
pub fn HoldTotal.excess(self) -> Int {
  if @count < 2 { 0 } else { max(@minutes - @limit, 0) }
}

// How long an oven takes to heat up or cool down.
pub fn minutes_to_reach(oven: Oven, current: Amount, wanted: Amount) -> Amount {
  claim every minutes: Int {
    rules.can_reach(oven, current, wanted, minutes) == (minutes >= result)
  }

  if wanted >= current { return (wanted - current).ceil_div(oven.heats_per_minute) }
  (current - wanted).ceil_div(oven.cools_per_minute)
}

// How early the kitchen has to open for one step. A bake needs time to heat its oven from cold.
pub fn Job.opening_for(self, step: Step, slot: Slot) -> Int {
  claim every minute: Int {
    rules.can_prepare(self, step, slot, minute) == (minute <= result)
  }

  if step.heat() is some(heat) and slot.place is :oven(number) and number < @ovens.size {
    return slot.start - minutes_to_reach(@ovens[number], room_celsius, heat.before)
  }

  slot.start
}

// How long the cupboard takes to heat from cold.
pub fn Job.warm_up_minutes(self) -> Amount {
  cupboard = @cupboard else return 0
  minutes_to_reach(cupboard.as_oven(), room_celsius, cupboard.celsius)
}

// How early the kitchen has to open for one step, and for any hold after it. It's inline because
// the search asks this of every step of every order that it tries.
pub inline fn Job.opening_at(self, slots: [Slot], at: Size) -> Int {
  require at < slots.size and slots.size == @steps.size
  claim every minute: Int {
    (rules.can_prepare(self, @steps[at], slots[at], minute)
        and rules.can_warm_up(self, slots, at, minute))
      == (minute <= result)
  }

  opening = @opening_for(@steps[at], slots[at])
  hold = @hold_after(slots, at) else return opening
  min(opening, hold.from - @warm_up_minutes())
}

// When the kitchen starts, which is when the first step begins or anything is first switched on.
pub fn Job.kitchen_start(self, slots: [Slot]) -> Int {
  require slots.size == @steps.size

  // It's early enough for everything, and no later time is.
  claim every minute: Int { rules.can_open_at(self, slots, minute) == (minute <= result) }

  var start = @opening_at(slots, 0)
  for at in 1..slots.size { start = min(start, @opening_at(slots, at)) }
  start
}
