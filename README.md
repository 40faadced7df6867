# Sharing the Catering Ovens

Schedules a menu's dishes backward from serving time, through shared ovens and cooks, and prints a
sheet for each cook and oven. If there's a hot cupboard, cooked food can be held in it, and it gets
a sheet too.

The old Python planner, legacy/planner.py, still expands the recipes into timed steps, and books
them one dish at a time. This command then reorders the steps that force an early start, and lets
dishes share an oven at one temperature. It checks both schedules, and prints the valid one that
starts later.

## Running it
Building needs Python 3.11 or later and a C compiler. Keep tmp/main.foreign beside the program.

    stet build
    tmp/main examples/supper.json

```text
The old schedule starts at 15:32 and keeps every rule.
The new schedule starts at 16:12 and keeps every rule.
These sheets follow the new schedule. Serve at 18:00.

== Cook: Ana ==
16:18 to 16:28  Crumble   Mix     1 tray
16:50 to 17:00  Chicken   Season  2 trays
17:05 to 17:20  Potatoes  Peel    2 trays

== Oven: Range, room for 4 trays ==
16:12  On   180 °C             Ready at 16:28
16:28  In   Crumble   1 tray   Bake until 16:58
16:58  Out  Crumble   1 tray
16:58  Set  200 °C             Ready at 17:00
17:00  In   Chicken   2 trays  Roast until 17:50
17:20  In   Potatoes  2 trays  Roast until 18:00
17:50  Out  Chicken   2 trays
18:00  Out  Potatoes  2 trays
18:00  Off

== Left to itself ==
17:50 to 18:00  Chicken  Rest  2 trays
```

examples/wedding.json has two ovens, three cooks and a dozen dishes, and takes a second or two.
examples/big_wedding.json has twice the portions, and a cupboard to hold them in.
`--effort 1000` searches ten times as long as usual.

| Exit code | Meaning |
|-|-|
| 0 | The sheets were printed. |
| 1 | No valid schedule was found. It prints what's wrong with the closest one, and no sheets. |
| 2 | The command line or the menu is wrong, or the old planner's Python can't start. |
| 3 | The old planner failed, its steps don't match the menu, or the output couldn't be written. |

The Python can't start if the folder main.foreign isn't beside the program, or is damaged. Stet's
runtime then ends the run with 2 before any of this program's code runs, so the program has no say in
that code. The message has `the foreign module src/old_planner can't start`. If only planner.py is
missing or damaged, the code is 3.

If the old planner's process dies, Stet's runtime logs that with a stack trace. The last line then
says that the old planner failed, and the code is 3.

## The menu file
It's JSON, as in [examples/supper.json](examples/supper.json), with `serve_at`, `cooks`, `ovens` and
`dishes`. An oven has room for `trays`, and heats and cools by so many degrees Celsius a minute. A
dish's `portions` and `portions_per_tray` give its trays.

A baked dish is split evenly, into as few batches as the largest oven allows. So **a larger oven can
make things worse:** the batches may then fit no other oven, and the kitchen starts earlier or gets no
sheets. The cure is to give the dish `max_trays`, from 1 to 65,535. It's then split into as few batches
as both that number and the largest oven allow. That also helps a dish whose turn of the dial only a
smaller oven is quick enough for. A dish with no bake is one batch, and can't have `max_trays`.

Each step of a dish's `recipe` has these fields.

| Field | Meaning |
|-|-|
| `task` | What the sheets call it. |
| `kind` | `work` takes one cook, `bake` takes room in an oven, and `rest` takes neither. |
| `minutes`, `minutes_per_tray` | It lasts the first, plus the second (if given) for each tray. |
| `celsius` | The temperature, for a bake only. |
| `may_wait` | The minutes that may pass before the next step, or before serving. It's 0 if left out. |
| `may_hold` | The minutes that may pass instead, if the batch spends them in the cupboard. It's 0 if left out. |
| `stays_in` | If true, this bake follows straight on from the one before, in the same oven. |

For a bake that stays in, any turn of the dial is made with the dish in, and counts toward its
minutes. The sheet says Stay in place of Out and In. The bake before it can't have a wait or a hold.

An oven that's empty between two bakes is switched off, if it can stay off for an hour and go cold.

A menu may have one `cupboard`, with an oven's four fields and `celsius`, which is 63 or more. A batch
that waits for longer than `may_wait` is held there for the whole of that wait, up to `may_hold`. The
two aren't added, and without a cupboard `may_hold` allows nothing. A batch's holds together may last
no longer than the largest `may_hold` in its recipe, and waits outside don't count toward that. The
cupboard is switched on and off as an oven is, and switching it on starts the kitchen too.

```text
== Cupboard: Hot box, room for 1 tray ==
16:50  On   70 °C                      Ready at 17:15
17:15  In   Potatoes (2 of 2)  1 tray  Hold until 18:00
18:00  Out  Potatoes (2 of 2)  1 tray
18:00  Off
```

Holding dries food out, so the cupboard may also have `min_saving`, from 1 to 65,535 minutes. The
search is then run again without the cupboard. If holding would let the kitchen start later by less
than `min_saving`, the best schedule that holds nothing becomes the new one. If any time is given up,
this line comes before "These sheets follow":

```text
Holding food would save only 7 min, so the cupboard stays off.
```

Food is still held if no valid schedule is found that holds nothing, or if a valid old schedule would
start later than the best of those.

## Limits
- A menu is refused with 2 if one dish needs more than 100 batches, or if it needs more than 200 in
  all. A dish with no bake counts as one.
- Clock changes are ignored. On such a night, the times before the change are printed an hour out.
- The search may miss a valid schedule, the latest start or the least holding. "What's only tested"
  says how often.

## What's proved
The Python and the search aren't proved. What they hand back is **checked on every run**, and it's
the checks that are proved.

**The steps are the menu's** (src/recipe_rules.stet). If the call of the old planner finishes, its
steps are accepted exactly when all of this holds, and otherwise there's no verdict and no sheets:
- Every dish is there, in order, with enough trays for its portions and none to spare, and nothing
  else is. A batch has its dish's name, and a number if there's more than one.
- Each batch has every step of its recipe in order, with the task, kind, length, temperature,
  allowed wait and hold, and `stays_in` that the menu gives. A baked batch has an oven that's both
  large enough for it and quick enough for its turns.
- No batch has more trays than its dish's `max_trays`.

**The schedule keeps the rules** (src/rules.stet). A schedule passes exactly when it keeps these,
and only one that passes can be given sheets:
- At no minute does an oven hold too many trays or two temperatures, and it has time to heat or cool
  between two.
- A bake that stays in starts as the one before it ends, in the same oven, and its turn is over by
  its end. Until the turn is over, the oven holds only batches that make that turn in that minute.
- Each step is over before the next one, and by serving time. No wait is longer than `may_wait`,
  unless it's a hold in a cupboard, of no more than `may_hold`.
- A batch's holds add up to no more than the largest `may_hold` of its steps.
- At no minute does the cupboard hold too many trays.
- Each step has the cook or oven that it needs, and no cook has two jobs at once.

These are proved from there on, with no further check:
- **Sheets are only made for the menu that was read,** so every portion is served, no batch is over
  its `max_trays`, and no wait is longer than the menu allows (src/main.stet, src/guests.stet).
- **No batch spends longer in the cupboard, in all, than its recipe's largest `may_hold`**
  (src/guests.stet).
- **If the old or the new schedule is valid, a valid one is chosen.** It starts no earlier than a valid
  old one, counting the time to heat the ovens and the cupboard from cold. Nothing is switched on
  before that start.
- **An oven is at a dish's temperature for the whole of its bake,** also after being off. The one
  exception is a dish that stays in, from its own turn of the dial until "Ready at". The oven is also
  at temperature by each "Ready at" time (src/dial.stet, src/oven_heat.stet).
- **A batch that waits for longer than `may_wait` is in the cupboard throughout,** with all its trays.
  The list behind the cupboard's sheet has those waits and no others, in order of starting, and never
  has too many trays in at once (src/bookings.stet).
- **The cupboard is at its temperature for the whole of each hold** (src/oven_heat.stet).
- **An oven or the cupboard is off for any hour or more** in which it can go cold and still be hot
  when it's next needed. Between two settings of its dial, it's never off for less, or without going
  cold (src/dial.stet).
- **A dish that stays in never leaves its oven** between those bakes, and its trays are counted
  against that oven's room in every minute (src/plan.stet).
- **The list behind each sheet** has all of that cook's or oven's steps, and no others, in order of
  starting. It marks just those bakes after which a dish is left in (src/bookings.stet).

With `min_saving`, the search is run twice, with the cupboard and without it. These are proved of
the choice that follows (src/saving.stet, src/main.stet):
- **Leaving the cupboard off never makes a batch wait for longer than `may_wait`.**
- **It's only left off for a saving of less than `min_saving`,** and a saving is only reported if the
  sheets hold nothing.
- **With it off, the kitchen starts no earlier** than under a valid old schedule, or a valid one from
  the search without the cupboard.
- **There are sheets if any of the three schedules is valid:** the old one, or either search's.

A menu that gets sheets without `min_saving` also gets them with it. That follows from the last rule
only if `min_saving` doesn't change what the search with the cupboard finds, which is only tested.

It's also proved that the old planner is never given a baked dish of more than 100 loads of the
largest oven, or of its `max_trays` (src/old_planner.stet).

The proofs about heat assume that each oven and the cupboard is run by its On, Set and Off times,
starts at 20 °C, and heats and cools at the menu's rates whatever is in it.

All the proofs start from the menu once it's been read, and stop at the lists and times behind the
sheets, before they become text. They cover runs that finish, and don't rule out a crash or a hang.

## What's only tested
- **Reading the menu, and the printing,** which includes which menus are refused (such as those of
  over 200 batches), the clock times, the words and order of an oven's or the cupboard's lines, and
  the verdicts. test/replay.py cooks 420 random menus from the printed sheets alone, half of them
  with dishes that may stay in and a third with a cupboard, and compares them with the recipes. The
  stated start has to be the first time on the sheets.
- **The exit code when the old planner dies or can't start.** test/failed_planner.py kills it, ends
  it in other ways, and takes its files away.
- **The old schedule is the one that the old planner books.** The proofs take it as the Python hands
  it over. The replay books it separately, judges it, and compares that with the program's verdict.
- **How a dish is split.** The check accepts any split that fits, and doesn't read the 2 in
  "(1 of 2)". test/old_planner.py tests that number. The replay tests that each split is even, and
  into as few batches as the largest oven and `max_trays` allow.
- **The search.** It reorders the steps, and then, if there are at most 64, goes through all the
  other schedules for as long as `--effort` allows. So it can miss the latest start, or miss a valid
  schedule when the old one is invalid. Above 64 steps, a higher effort may never find one.
  - On 300 tiny jobs, and 600 more whose bakes stay in where they can, it does as well as trying
    every schedule. On 900 with a cupboard, it also holds and waits as little.
  - On larger jobs it shortens the holds for as long as `--effort` allows, and may leave some that
    could be shorter.
  - The doubled wedding gets sheets, also with its dishes in ten other orders.
  - 2,000 jobs of two to four dishes are made from a valid schedule, and each gets one that starts
    no earlier. In half of them, no batch has a minute of holding to spare.
  - Each random menu that it finds no schedule for is shown to have none.
  - test/finds_schedules.py builds menus of 4 to 12 dishes around a valid schedule. All 90 that have
    15 minutes to spare on every wait get sheets. So do 89 of the 90 that have none to spare, and
    the other does at `--effort 2000` (slow/hard_menus.py, which is run by hand). With dishes that
    stay in, all 180 get sheets. So do all 180 with a cupboard that has no tray to spare.
  - Misses are commoner on the largest of those. Of 300 menus with 10 to 12 dishes and no minute to
    spare, measured once, 7 got no sheets at the usual effort. Nor did 5 of 600 such menus of 4 to
    12 dishes in which some stay in, or 5 of 900 with a cupboard, which were also tried at two lower
    efforts.
- **That the cupboard is left off whenever it should be,** and that the two searches find what they
  would for the same menu without `min_saving`, and without a cupboard. test/min_saving.py runs 180
  random menus in all three ways, with a `min_saving` on each side of the saving, and cooks each from
  its sheets. With 10, the doubled wedding keeps its sheets, and five eighths of it holds nothing.
- **Speed.** 120 dishes take about five seconds. One dish in 100 batches takes about three, or ten
  if it stays in for a turn. The doubled wedding takes about two, and 64 dishes that all compete for
  the cupboard about seven. With `min_saving`, 36 menus took from 1.2 to 2 times as long.
  A menu of 200 batches takes from 12 to 18 seconds.
