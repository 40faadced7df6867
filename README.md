# Sharing the Catering Ovens

This command plans a catering kitchen's day. You give it a menu, with your cooks, your ovens and a
serving time. It works backward from that time so that the kitchen can start as late as possible,
and prints a sheet for each cook and oven.

The kitchen's old Python planner, legacy/planner.py, still turns the recipes into timed steps, and
books them one dish at a time. This command then looks for a better schedule, by reordering the steps
and letting dishes share an oven at one temperature. It checks both schedules by the same rules, and
prints the valid one that starts later.

## Running it
To build it, you need Stet, Python 3.11 or later and a C compiler. If you move the program, keep the
folder tmp/main.foreign beside it.

```sh
stet build
tmp/main examples/supper.json
```

That file holds this menu.

```json
{
  "serve_at": "18:00",
  "cooks": ["Ana"],
  "ovens": [{"name": "Range", "trays": 4, "heats_per_minute": 10, "cools_per_minute": 5}],
  "dishes": [
    {"name": "Chicken", "portions": 16, "portions_per_tray": 8, "recipe": [
      {"task": "Season", "kind": "work", "minutes": 4, "minutes_per_tray": 3, "may_wait": 60},
      {"task": "Roast", "kind": "bake", "minutes": 50, "celsius": 200},
      {"task": "Rest", "kind": "rest", "minutes": 10, "may_wait": 15}
    ]},
    {"name": "Potatoes", "portions": 16, "portions_per_tray": 10, "recipe": [
      {"task": "Peel", "kind": "work", "minutes": 15, "may_wait": 60},
      {"task": "Roast", "kind": "bake", "minutes": 40, "celsius": 200, "may_wait": 60}
    ]},
    {"name": "Crumble", "portions": 16, "portions_per_tray": 16, "recipe": [
      {"task": "Mix", "kind": "work", "minutes": 10, "may_wait": 60},
      {"task": "Bake", "kind": "bake", "minutes": 30, "celsius": 180, "may_wait": 180}
    ]}
  ]
}
```

The command prints these sheets. The chicken and the potatoes share the oven, so Ana can start 40
minutes later than the old planner would have her.

```text
The old schedule starts at 15:32 and keeps every rule.
The new schedule starts at 16:12 and keeps every rule.
These sheets follow the new schedule. Serve at 18:00.

== Cook: Ana ==
16:18 to 16:28  Crumble   Mix     1 tray
16:50 to 17:00  Chicken   Season  2 trays
17:05 to 17:20  Potatoes  Peel    2 trays

== Oven: Range, room for 4 trays ==
16:12  On   180 °C             Ready at 16:28
16:28  In   Crumble   1 tray   Bake until 16:58
16:58  Out  Crumble   1 tray
16:58  Set  200 °C             Ready at 17:00
17:00  In   Chicken   2 trays  Roast until 17:50
17:20  In   Potatoes  2 trays  Roast until 18:00
17:50  Out  Chicken   2 trays
18:00  Out  Potatoes  2 trays
18:00  Off

== Left to itself ==
17:50 to 18:00  Chicken  Rest  2 trays
```

There are two larger examples. examples/wedding.json has two ovens, three cooks and a dozen dishes.
examples/big_wedding.json has twice the portions, and a hot cupboard to hold them in.

`--effort` sets how long the search runs. The default is 100, and `--effort 1000` takes about ten
times as long. The same menu and effort always give the same sheets.

| Exit code | Meaning |
|-|-|
| 0 | The sheets were printed. |
| 1 | No valid schedule was found. It prints what's wrong with the closest one, and no sheets. |
| 2 | The command line or the menu is wrong, or the old planner's Python can't start. |
| 3 | The old planner failed, its steps don't match the menu, or the output couldn't be written. |

## Writing a menu
A menu is a JSON file like the one above. An oven has room for so many `trays`, and heats and cools by
so many degrees Celsius a minute. A dish's `portions` and `portions_per_tray` give its trays. Each
step of its `recipe` has these fields.

| Field | Meaning |
|-|-|
| `task` | This is what the sheets call the step. |
| `kind` | A `work` step takes one cook, a `bake` takes room in an oven, and a `rest` takes neither. |
| `minutes`, `minutes_per_tray` | The step lasts the first, plus the second (if given) for each tray. |
| `celsius` | A bake needs this temperature. Other steps can't have one. |
| `may_wait` | This many minutes may pass before the next step, or before serving. It's 0 if left out. |
| `may_hold` | This many may pass instead, if the food spends them in the cupboard. It's 0 if left out. |
| `stays_in` | If true, this bake follows straight on from the one before, in the same oven. |

### Batches
A baked dish is split evenly, into as few batches as the largest oven allows. If you give the dish
a `max_trays` of 1 or more, it's split into as few as both that number and the oven allow. A dish
with no bake is one batch, and can't have `max_trays`.

### Staying in the oven
For a bake with `stays_in`, any turn of the dial is made with the dish in, and counts toward the
bake's minutes. The sheet says Stay in place of Out and In. The step before it has to be a bake with
no `may_wait` or `may_hold`.

### The hot cupboard
A menu may have one `cupboard`, which has an oven's four fields and a `celsius` of 63 or more. It gets
a sheet like an oven's.

A batch that waits for longer than `may_wait` is held in the cupboard for the whole of that wait, up
to `may_hold`. The two aren't added, and without a cupboard `may_hold` allows nothing. A batch's holds
together may last no longer than the largest `may_hold` in its recipe. Waits outside the cupboard
don't count toward that.

Holding dries food out, so the cupboard may also have a `min_saving` of 1 minute or more. The search
is then run again without the cupboard. If holding would let the kitchen start later by less than
`min_saving`, the best schedule that holds nothing becomes the new one. If that gives up any time, a
line such as "Holding food would save only 7 min, so the cupboard stays off." comes before "These
sheets follow". Food is still held if no valid schedule is found that holds nothing, or if a valid
old schedule starts later than the best of those.

## Limits
**The search can miss.** It may not find a valid schedule, the latest start or the least holding.
- Misses are commoner on menus of ten dishes or more with no minute to spare. In one trial, about 1
  in 40 of those got no sheets. Above 64 steps, counting each batch's, no effort may be enough.
- More effort doesn't always help. One wedding of ten dishes gets sheets at `--effort` 1, 5 and 20,
  and none at 100 or 1000. At 100, it got them in 29 of 40 other orders of its dishes. So if a menu
  gets no sheets, try a lower effort and another order, as well as a higher effort.
- A change that should do no harm can make the kitchen start earlier. In trials, reversing the dishes
  and ovens moved the start by up to 10 minutes, allowing longer waits cost up to 28, and adding a
  cupboard cost 1 or 2. A `min_saving` of 1 won back the last of those.
- When there are no sheets, the closest schedule may blame a dish that isn't the problem. If some
  waits are very long, it may also start weeks early.

**A larger oven can make things worse.** Dishes are split to suit the largest oven, so their batches
may fit no other, and the kitchen then starts earlier or gets no sheets. For the same reason, a dish
can be refused if only a smaller oven is quick enough for its turn of the dial. The output doesn't
say so, but the cure for both is to give the dish `max_trays`.

**The order of the dishes can decide whether `min_saving` works.** The old planner books them in that
order. If its schedule holds food and starts later than any that doesn't, food is held however little
that saves, and the output doesn't say why.

**Large menus are slow, and the largest are refused.**
- A menu is refused if one dish needs more than 100 batches, or if it needs more than 200 in all. No
  number in it can be above 65,535.
- Each wedding takes a second or two, 120 dishes take about five seconds, and 200 batches take 12 to
  18. With `min_saving`, a run takes up to twice as long.
- Nothing limits how many bakes in a row may stay in. A dish with 10 turns of the dial took 2 seconds,
  one with 100 took a minute and a half, and one with 200 was stopped after four minutes.

**Clock changes are ignored.** On such a night, the times before the change are printed an hour out.

**A broken installation can look like a wrong menu.** If main.foreign is missing or damaged, Stet's
runtime ends the run with 2 before this program starts, and says `the foreign module src/old_planner
can't start`. If only planner.py is missing or damaged, the code is 3. It's also 3 if the old
planner's process dies, and the runtime then logs a stack trace before the program's own message.

## What's proved
The old planner and the search aren't proved. What they hand back is **checked on every run**, and
it's the checks that are proved. They pass exactly the schedules that follow the menu and keep the
kitchen's rules, and no other schedule can get sheets. So all of this is true of any sheets.

- Every portion on the menu is made by serving time, with each step as its recipe says and in order.
  No batch has more trays than its dish's `max_trays`.
- No oven holds too many trays or two temperatures at once, and each has time to heat or cool.
- No cook has two jobs at once.
- A dish that stays in never leaves its oven between those bakes.
- No batch waits for longer than `may_wait`, unless it's in the cupboard throughout. No hold is longer
  than its `may_hold`, and a batch's holds add up to no more than its recipe's largest.
- The cupboard never holds too many trays.

What the program then does with a schedule is proved too.

- If the old schedule or the new one is valid, there are sheets. They never start earlier than a valid
  old schedule, counting the time to heat the ovens and the cupboard.
- The list behind each sheet has all of that place's steps or holds, in order, and no others.
- An oven that's run by its sheet is at a dish's temperature for the whole of the bake, except while a
  dish that stays in makes its turn. The cupboard is at its temperature for the whole of each hold.
- An oven or the cupboard is switched off for any hour or more in which it can go cold and still be
  hot when it's next needed. It's never switched off between two uses for less than that.
- With `min_saving`, holding is only given up if it would save less than that. The sheets then hold
  nothing, and no batch waits for longer than `may_wait`.

The proofs about heat assume that each oven and the cupboard starts at 20 °C, and heats and cools at
the menu's rates whatever is in it. All the proofs start from the menu once it's been read, and stop
before the sheets become text. They don't rule out a crash or a hang.

## What's only tested
- Reading the menu is only tested, and so is which menus are refused. The exception is a proof that
  the old planner is never given a dish that needs more than 100 batches.
- The printed text is only tested. A separate Python program cooks random menus from the sheets alone,
  and compares what it cooked with the recipes.
- It's only tested that the old schedule is the one that the old planner books, and that each dish is
  split evenly, into as few batches as can be, which are rightly numbered.
- How well the search does is only tested. Tiny jobs are compared with trying every schedule, and
  larger menus are built around a schedule that's known to be valid.
- It's only tested that `min_saving` leaves the cupboard off whenever it should, and that it never
  costs a menu its sheets.
- The exit codes when the old planner fails are only tested, and the running times are only measured.

## Working on it
Start with src/main.stet. The rules that the proofs use are in src/rules.stet and
src/recipe_rules.stet, and NOTES.md has the finer rules that this page leaves out. A change has to
pass these two commands.

```sh
stet prove --thorough
stet test --thorough --scripts
```

Each module's tests are beside it, and those of the whole command are in src/main.tests and
src/end_to_end/. The scripts in test/ run the built program, with the helpers in test/kitchen/.
slow/hard_menus.py is run by hand. The rules, the tests' slow models and test/kitchen/ look like the
code that they check, and are kept apart from it on purpose, so that one slip can't change both.
