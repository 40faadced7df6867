import ./samples { bake, first, job_of, job_with_cupboard, pork, rest, slots_at, staying_in, work }
import ./schedule { Job, Minute }

fn sheets_for(job: Job, starts: [Minute]) -> Text {
  slots = slots_at(job, starts)
  checked = plan.choose(job, slots, slots) else panic("the test's schedule is valid")
  all(checked, WallClock { serving_minute: 18 * 60 })
}

test "a cook's tasks are in order of time, and an idle cook or oven has a sheet too" {
  steps = [work("Salad", 10), first(work("Crème brûlée", 15)), rest("Crème brûlée", 60)]
  job = Job { ..job_of(steps), cooks: ["Ana", "Ben"] }
  expect sheets_for(job, [-10, -75, -60]) == """

    == Cook: Ana ==
    16:45 to 17:00  Crème brûlée  Chop  1 tray
    17:50 to 18:00  Salad         Chop  1 tray

    == Cook: Ben ==
    Nothing to do.

    == Oven: Big, room for 4 trays ==
    Nothing to do.

    == Left to itself ==
    17:00 to 18:00  Crème brûlée  Cool  1 tray

    """
}

test "an oven's dial is only turned once it's empty, if nothing stays in" {
  job = job_of([bake("Pie", 20, 180), bake("Roast", 60, 200, 3, 60), bake("Buns", 10, 200, 1, 90)])
  expect sheets_for(job, [-20, -90, -80]) == """

    == Cook: Ana ==
    Nothing to do.

    == Oven: Big, room for 4 trays ==
    16:12  On   200 °C           Ready at 16:30
    16:30  In   Roast   3 trays  Bake until 17:30
    16:40  In   Buns    1 tray   Bake until 16:50
    16:50  Out  Buns    1 tray
    17:30  Out  Roast   3 trays
    17:30  Set  180 °C           Ready at 17:34
    17:40  In   Pie     1 tray   Bake until 18:00
    18:00  Out  Pie     1 tray
    18:00  Off

    """
}

test "trays come out before others go in" {
  job = job_of([bake("Pie", 20, 180, 4), bake("Tart", 20, 180, 4, 20)])
  expect sheets_for(job, [-20, -40]).contains("17:40  Out  Tart    4 trays\n17:40  In ")
}

test "a dish that stays in has a Stay line after the turn, and no Out line before it" {
  job = job_of(pork() + [bake("Buns", 10, 220, 1, 99), bake("Pie", 10, 180, 1, 99)])
  expect sheets_for(job, [-80, -60, -70, -52]).ends_with("""
    16:20  On    220 °C           Ready at 16:40
    16:40  In    Pork    2 trays  Bake until 17:00
    16:50  In    Buns    1 tray   Bake until 17:00
    17:00  Out   Buns    1 tray
    17:00  Set   180 °C           Ready at 17:08
    17:00  Stay  Pork    2 trays  Bake until 18:00
    17:08  In    Pie     1 tray   Bake until 17:18
    17:18  Out   Pie     1 tray
    18:00  Out   Pork    2 trays
    18:00  Off

    """)
}

test "with no turn there's no Set line, and Stay and In lines are in the menu's order" {
  gratin = staying_in("Gratin", [(30, 180), (30, 180)])
  job = job_of([bake("Pie", 30, 180)] + gratin + [bake("Tart", 30, 180)])
  expect sheets_for(job, [-30, -60, -30, -30]).contains("""
    17:00  In    Gratin  1 tray  Bake until 17:30
    17:30  In    Pie     1 tray  Bake until 18:00
    17:30  Stay  Gratin  1 tray  Bake until 18:00
    17:30  In    Tart    1 tray  Bake until 18:00
    """)
}

test "the cupboard's sheet follows the ovens', even if nothing is held" {
  job = job_with_cupboard(1, [rest("Soup", 10, may_wait: 5, may_hold: 60)])
  expect sheets_for(job, [-15]).ends_with("""
    == Oven: Big, room for 4 trays ==
    Nothing to do.

    == Cupboard: Hot box, room for 1 tray ==
    Nothing to do.

    == Left to itself ==
    17:45 to 17:55  Soup  Cool  1 tray

    """)
}

test "a dish that has stayed in its oven goes into the cupboard like any other" {
  var steps = pork() + [first(work("Gravy", 10, may_hold: 60)), work("Gravy", 20)]
  steps[1].may_hold = 30
  expect sheets_for(job_with_cupboard(2, steps), [-100, -80, -50, -20]).ends_with("""
    == Cupboard: Hot box, room for 2 trays ==
    16:55  On   70 °C           Ready at 17:20
    17:20  In   Gravy  1 tray   Hold until 17:40
    17:40  Out  Gravy  1 tray
    17:40  In   Pork   2 trays  Hold until 18:00
    18:00  Out  Pork   2 trays
    18:00  Off

    """)
}
