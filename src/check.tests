import ./menu { Count }
import ./samples {
  bake, big_oven, first, job_of, job_with_cupboard, pork, rest, slots_at, staying_in, work,
}
import ./schedule { Minute, Place }

fn faults_at(steps: [Step], starts: [Minute]) -> List<Fault> {
  job = job_of(steps)
  faults(job, slots_at(job, starts))
}

test "a dish is ready by serving time, and no sooner than it may wait" {
  salad = [work("Salad", 10, may_wait: 5)]
  expect faults_at(salad, [-9]) == [:unfinished(0)]
  expect faults_at(salad, [each(-10, -15)]).is_empty()
  expect faults_at(salad, [-16]) == [:waits_too_long(0)]
}

test "a step is over by the next one, and no sooner than its dish may wait" {
  jelly = [first(work("Jelly", 10, may_wait: 5)), rest("Jelly", 20)]
  expect faults_at(jelly, [-29, -20]) == [:unfinished(0)]
  expect faults_at(jelly, [each(-30, -35), -20]).is_empty()
  expect faults_at(jelly, [-36, -20]) == [:waits_too_long(0)]
}

test "a cook does one job at a time, but any number of dishes can rest" {
  salads = [work("Salad", 10, may_wait: 60), work("Slaw", 10, may_wait: 60)]
  expect faults_at(salads, [-20, -10]).is_empty()
  expect faults_at(salads, [-19, -10]) == [:cook_clash(0, 1)]
  expect faults_at([rest("Jelly", 10), rest("Mousse", 10)], [-10, -10]).is_empty()
}

test "dishes share an oven until it's full" {
  pies = [bake("A", 30, 180, 2, 60), bake("B", 30, 180, 2, 60), bake("C", 10, 180, 1, 60)]
  expect faults_at(pies, [-30, -40, -40]).is_empty()
  expect faults_at(pies, [-30, -40, -39]) == [:overfull(0)]
  expect faults_at([bake("A", 30, 180, trays: 5)], [-30]) == [:overfull(0)]
}

test "an oven has one temperature, and time to heat or cool to the next" {
  pies = [bake("Low", 30, 180, may_wait: 60), bake("High", 30, 200, may_wait: 60)]
  expect faults_at(pies, [-30, -30]) == [:heat_clash(0, 1)]
  expect faults_at(pies, [-61, -30]) == [:heat_clash(0, 1)]
  expect faults_at(pies, [-62, -30]).is_empty()
  expect faults_at(pies, [-30, -63]) == [:heat_clash(0, 1)]
  expect faults_at(pies, [-30, -64]).is_empty()
}

test "a step needs a real cook or oven, of the right kind" {
  place: Place = each(Place.cook(1), Place.oven(1), Place.counter)
  step = each(work("Salad", 10), bake("Pie", 10, 180))
  expect faults(job_of([step]), [Slot { start: -10, place }]) == [:misplaced(0)]
  expect faults(job_of([bake("Pie", 10, 180)]), [Slot { start: -10, place: :cook(0) }])
    == [:misplaced(0)]
}

test "a dish that stays in goes straight on, in the same oven" {
  job = Job { ..job_of(pork()), ovens: [big_oven(), big_oven()] }
  var slots = slots_at(job, [-80, -60])
  expect faults(job, slots).is_empty()
  expect faults(job, slots_at(job, [-81, -60])) == [:waits_too_long(0), :not_left_in(1)]

  slots[1].place = :oven(1)
  expect faults(job, slots) == [:not_left_in(1)]
}

test "a turn is over by the end of its bake" {
  expect faults_at(staying_in("Pork", [(20, 220), (8, 180)]), [-28, -8]).is_empty()
  expect faults_at(staying_in("Pork", [(20, 220), (7, 180)]), [-27, -7]) == [:slow_turn(1)]
  expect faults_at(staying_in("Ham", [(20, 180), (4, 220)]), [-24, -4]).is_empty()
  expect faults_at(staying_in("Ham", [(20, 180), (3, 220)]), [-23, -3]) == [:slow_turn(1)]
}

test "other dishes come out by a turn, or go in once the oven is ready" {
  hot = pork() + [bake("Buns", 10, 220, may_wait: 99)]
  expect faults_at(hot, [-80, -60, -70]).is_empty()
  expect faults_at(hot, [-80, -60, -69]) == [:heat_clash(1, 2)]

  cool = pork() + [bake("Pie", 10, 180, may_wait: 99)]
  expect faults_at(cool, [-80, -60, -52]).is_empty()
  expect faults_at(cool, [-80, -60, each(-53, -60)]) == [:heat_clash(0, 2), :heat_clash(1, 2)]
}

test "dishes only share a turn if it's the same one, in the same minute" {
  lamb = staying_in("Lamb", [(10, 220), (30, 180)], may_wait: 99)
  expect faults_at(pork() + lamb, [-80, -60, -70, -60]).is_empty()
  expect faults_at(pork() + lamb, [-80, -60, -71, -61]).has(:heat_clash(1, 3))

  duck = staying_in("Duck", [(10, 220), (30, 181)], may_wait: 99)
  expect faults_at(pork() + duck, [-80, -60, -70, -60]) == [:heat_clash(1, 3)]
}

test "with no turn, others share as usual, and the trays keep their room" {
  gratin = staying_in("Gratin", [(30, 180), (30, 180)], trays: 2)
  expect faults_at(gratin + [bake("Pie", 20, 180, 2, 99)], [-60, -30, -40]).is_empty()
  expect faults_at(gratin + [bake("Pie", 20, 180, 3, 99)], [-60, -30, -30]).has(:overfull(2))
}

fn faults_with_cupboard(trays: Count, steps: [Step], starts: [Minute]) -> List<Fault> {
  job = job_with_cupboard(trays, steps)
  faults(job, slots_at(job, starts))
}

test "a hold is counted from the step's end, and isn't added to the wait" {
  gravy = [work("Gravy", 10, may_wait: 5, may_hold: 30)]
  expect faults_with_cupboard(1, gravy, [each(-10, -15, -16, -40)]).is_empty()
  expect faults_with_cupboard(1, gravy, [-41]) == [:held_too_long(0)]

  stew = [first(gravy[0]), rest("Gravy", 20)]
  expect faults_with_cupboard(1, stew, [-60, -20]).is_empty()
  expect faults_with_cupboard(1, stew, [-61, -20]) == [:held_too_long(0)]
}

test "may_hold allows nothing without a cupboard, or unless it's more than may_wait" {
  expect faults_at([work("Gravy", 10, may_wait: 5, may_hold: 30)], [-16]) == [:waits_too_long(0)]

  gravy = [work("Gravy", 10, may_wait: 5, may_hold: each(0, 4, 5))]
  expect faults_with_cupboard(1, gravy, [-15]).is_empty()
  expect faults_with_cupboard(1, gravy, [-16]) == [:waits_too_long(0)]
}

test "a batch only takes room in the cupboard if it waits for longer than may_wait" {
  pie = [bake("Pie", 10, 180, trays: 2, may_wait: 5, may_hold: 30)]
  expect faults_with_cupboard(1, pie, [-15]).is_empty()
  expect faults_with_cupboard(1, pie, [-16]) == [:no_room_to_hold(0)]
  expect faults_with_cupboard(1, pie, [-41]) == [:held_too_long(0), :no_room_to_hold(0)]
}

test "dishes share the cupboard until it's full, and can change places in one minute" {
  soup = rest("Soup", 10, may_hold: 60)
  steps = [first(rest("Stew", 10, may_hold: 60)), rest("Stew", 20), soup, soup]
  expect faults_with_cupboard(2, steps, [-60, -20, -40, -30]).is_empty()
  expect faults_with_cupboard(2, steps, [-60, -20, -40, -31]) == [:no_room_to_hold(3)]
  expect faults_with_cupboard(2, steps, [-60, -20, -40, -40])
    == [:no_room_to_hold(2), :no_room_to_hold(3)]
}

test "a batch's holds together last no longer than its largest may_hold, wherever that is" {
  var stew = [
    first(rest("Stew", 10, may_hold: 20)),
    first(rest("Stew", 10)),
    rest("Stew", 10, may_hold: 20),
  ]
  stew[each(0..3)].may_hold = 30
  expect faults_with_cupboard(1, stew, [-60, -30, -20]).is_empty()
  expect faults_with_cupboard(1, stew, [-61, -31, -21]) == [:held_too_long_in_all(2)]

  // Even a step that's never held can set the limit.
  stew[1] = first(rest("Stew", 10, may_wait: 99, may_hold: 31))
  expect faults_with_cupboard(1, stew, [-61, -31, -21]).is_empty()
}

test "each hold still keeps its own limit, and a wait outside doesn't count" {
  stew = [first(rest("Stew", 10, may_hold: 30)), rest("Stew", 10, may_wait: 5, may_hold: 10)]
  expect faults_with_cupboard(1, stew, [-32, -21]) == [:held_too_long(1)]
  expect faults_with_cupboard(1, stew, [-55, -15]).is_empty()
  expect faults_with_cupboard(1, stew, [-56, -16]) == [:held_too_long_in_all(1)]
}

test "another batch's holds and limits don't count" {
  steps = [
    rest("Soup", 10, may_hold: 99),
    first(rest("Stew", 10, may_hold: 20)),
    rest("Stew", 10, may_hold: 20),
  ]
  expect faults_with_cupboard(2, steps, [-60, -40, -20]).is_empty()
  expect faults_with_cupboard(2, steps, [-10, -41, -20]) == [:held_too_long_in_all(2)]
}
