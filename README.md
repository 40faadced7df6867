# Sharing the Catering Ovens

Schedules a menu's dishes backward from serving time, through shared ovens and cooks, and prints a
sheet for each cook and oven.

The old Python planner, legacy/planner.py, still expands the recipes into timed steps, and books
them one dish at a time. This command then reorders the steps that force an early start, and lets
dishes share an oven at one temperature. It checks both schedules, and prints the valid one that
starts later.

## Running it
Building needs Python 3.11 or later and a C compiler. Keep tmp/main.foreign beside the program.

    stet build
    tmp/main examples/supper.json

```text
The old schedule starts at 15:32 and keeps every rule.
The new schedule starts at 16:12 and keeps every rule.
These sheets follow the new schedule. Serve at 18:00.

== Cook: Ana ==
16:18 to 16:28  Crumble   Mix     1 tray
16:50 to 17:00  Chicken   Season  2 trays
17:05 to 17:20  Potatoes  Peel    2 trays

== Oven: Range, room for 4 trays ==
16:12  On   180 °C             Ready at 16:28
16:28  In   Crumble   1 tray   Bake until 16:58
16:58  Out  Crumble   1 tray
16:58  Set  200 °C             Ready at 17:00
17:00  In   Chicken   2 trays  Roast until 17:50
17:20  In   Potatoes  2 trays  Roast until 18:00
17:50  Out  Chicken   2 trays
18:00  Out  Potatoes  2 trays
18:00  Off

== Left to itself ==
17:50 to 18:00  Chicken  Rest  2 trays
```

examples/wedding.json has two ovens, three cooks and a dozen dishes, and takes a second or two.
`--effort 1000` searches ten times as long as usual.

| Exit code | Meaning |
|-|-|
| 0 | The sheets were printed. |
| 1 | No valid schedule was found. It prints what's wrong with the closest one, and no sheets. |
| 2 | The command line or the menu is wrong. |
| 3 | The old planner failed, or the output couldn't be written. |

## The menu file
It's JSON, as in [examples/supper.json](examples/supper.json), with `serve_at`, `cooks`, `ovens` and
`dishes`. An oven has room for `trays`, and heats and cools by so many degrees Celsius a minute. A
dish's `portions` and `portions_per_tray` give its trays, and a baked dish that's too large for any
oven is split into even batches. Each step of its `recipe` has these fields.

| Field | Meaning |
|-|-|
| `task` | What the sheets call it. |
| `kind` | `work` takes one cook, `bake` takes room in an oven, and `rest` takes neither. |
| `minutes`, `minutes_per_tray` | It lasts the first, plus the second (if given) for each tray. |
| `celsius` | The temperature, for a bake only. |
| `may_wait` | The minutes that may pass before the next step, or before serving. It's 0 if left out. |

## What's proved
Both schedules are checked on every run, and only one that passes can be given sheets. The check is
proved to pass a schedule exactly when it keeps these rules, which src/rules.stet states:
- At no minute does an oven hold too many trays or two temperatures, and it has time to heat or cool
  between two.
- Each step is over before the next one, and by serving time. No wait is longer than its step allows.
- Each step has the cook or oven that it needs, and no cook has two jobs at once.

It's also proved that if either schedule is valid, a valid one is chosen, and that it starts no
earlier than a valid old one, counting the time to heat the ovens from cold.

## What's only tested
- **The search.** It can miss the latest start, or miss a valid schedule when the old one is invalid.
  On 300 tiny jobs, it does as well as trying every schedule.
- **Reading the menu, the Python's expansion, and the printing.** The proofs take each step's length,
  trays, temperature and allowed wait as the Python gives them. test/replay.py covers the whole
  path, by cooking random menus from the printed sheets and comparing them with the recipes.
- **Speed.** 120 dishes take about five seconds, and 2,000 batches in one oven about forty.
