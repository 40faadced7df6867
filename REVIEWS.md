# Reviews

## 2027-01-07, at 59bab51
**No bug was found.**

### What was tried
- 5,000 odd menus at efforts 0 to 2, each with `min_saving`, without it and without its cupboard.
  They had one-minute steps, ovens from 21 to 250 °C and from very slow to very quick, turns, holds,
  and serving at midnight. All the sheets cooked correctly by test/kitchen.py, and nothing panicked.
  No menu lost its sheets to `min_saving`, and its line never came with a hold.
- About 800 more at the usual effort: random ones, the wedding in other sizes, 64 dishes that compete
  for the cupboard, and twice-baked dishes in up to 100 batches. Of those that were timed, none took
  more than 2.0 times as long with `min_saving`.
- `min_saving` at and past its limits, as a fraction, as text and given twice. Names in other scripts,
  with invisible marks, or like a batch's. Odd serving times, and a menu with no oven.
- A file that's empty, cut short, doubled or not UTF-8, or has a byte order mark. A menu and a program
  reached through links, another planner.py on Python's path, and a full disk.

### For the owner to decide
README.md or NOTES.md allows each of these, but a kitchen could be hurt by it. The worst is first.

1. **Should `may_hold` limit a dish's time in the cupboard in all?** It's for one wait. In
   examples/big_wedding.json, every `may_hold` is 150, and "Roast chicken (2 of 2)" is held for 171
   minutes: from 14:54 to 17:15, and again from 17:30 to 18:00, after carving.
2. **Should the order of the dishes decide whether `min_saving` works?** This is the open question in
   NOTES.md. Take the ticket's first case, list the crumble first, and set `min_saving` to 65,535. The
   potatoes are held for 32 minutes to save 7, because the old schedule holds them too. Nothing in the
   output says why `min_saving` was passed over.
3. **Should the whole menu have a limit on batches?** Only each dish has one, so a slip in several can
   still hang the program, even at `--effort 0`. Take the wedding's kitchen, and dishes of 4-tray
   batches that are shaped (10 min, may wait 30), baked (25 min at 180, 160 or 200 °C) and cooled
   (20 min, may wait 20,160). Three dishes of 100 batches took 18 s, and six took 141 s. Twelve, with a
   last wait of 65,535, were stopped after 400 s. That's far more than this kitchen would really cook.
4. **Should a dish be split to suit the oven that can make its turn?** It's always split for the
   largest. In the wedding's kitchen, 4 trays that are seared at 220 °C and stay in for 8 minutes at
   180 °C are refused with 2, though the small oven is quick enough and could take them 2 at a time.
5. **Is it still acceptable that the search can miss?** The 12 dishes of `cookable_menu(8, slack=0)`
   in test/cookable.py end with 1, and get sheets at `--effort 2000`. Having a cupboard can also cost a
   little: 3 of 100 menus of 14 to 25 dishes started 1 or 2 minutes earlier with one than without.
   A `min_saving` of 1 won those minutes back.

Clock changes are ignored too, as the owner has already decided. A menu has no date to try that with.

## 2027-01-08, at 9112ff8
**Two small bugs were found,** both in how a run ends when the Python fails. Neither prints a wrong
sheet, and no menu was found that causes either by itself.

### Bugs
1. **The program panics if the old planner's process dies while it's planning.**
   - Input: the wedding's kitchen, with three dishes of 4,000 portions at 10 a tray. Each has work
     (10 min, may wait 30), a bake (25 min, at 160, 180 and 200 °C in turn) and a rest (20 min, may
     wait 20,160). The size only keeps the Python busy for long enough. Run it with `--effort 0`, and
     after 2 s, `kill -9` the `python3` under it, as a machine that's short of memory might.
   - Right answer: a message and exit code 3, which README.md gives for "The old planner failed".
   - What it did, each time: it ended with 101, a stack trace and `Panic at std/foreign.stet:193
     "A call of foreign code failed. See the host's error for the reason."`
2. **An old planner that can't start ends with 2, the code for a wrong menu or command line.**
   - Input: examples/supper.json, with a copy of the built program whose planner.py, inside
     main.foreign, is cut to its first 900 bytes. Or with a copy that has no main.foreign beside it.
   - Right answer: 3, since the menu is right and the old planner failed. An empty planner.py gives 3.
   - What it did: it said "the foreign module src/old_planner can't start", and ended with 2. The
     message is clear, so only a caller that goes by the code is misled.

### What was tried
- About 1,500 runs, nearly all at the usual effort or more, most of them comparing a menu with an
  easier one: more cooks, more or larger ovens, a very slow oven, or waits of up to 45 days. Also
  dishes and ovens in reverse, ten kitchens in one menu, a two-day cure that alone sets the start, and
  recipes of 200 steps. All of their sheets cooked correctly by test/kitchen.py, and none panicked.
- Eight parts of the weddings that got no sheets, and that test/kitchen.py can't show to be impossible.
  None got sheets at `--effort 1500` either.
- The longest step that's allowed, a name of a million letters, nulls, half a surrogate pair, a million
  open brackets, and one menu inside another.
- A menu from a pipe, closed standard streams, odd flags and file names, no environment, hostile Python
  variables, 16 runs at once, and signals to the program while it plans and while it searches.

### For the owner to decide
The documents allow each of these. The worst is first.

1. **Should a larger oven be able to make things worse?** A dish is always split for the largest oven,
   so its batches may then fit no other. Unlike the last review's item 4, this needs no turn.
   - In examples/big_wedding.json, give the big oven 6 trays in place of 4. The kitchen starts at 12:05
     in place of 13:20, also at `--effort 2000`, and nothing says why.
   - In the wedding's kitchen, four dishes of 5 trays (40 min at 200 °C, may wait 80) get sheets. Give
     the big oven 5 trays, and the run ends with 1, though the same sheets could still be followed.
   - Of 106 parts of the weddings that had sheets, a big oven of 6 trays made 21 start earlier, and
     left 5 more with none, also at `--effort 2000`.
2. **Is it acceptable that a miss can cost half an hour?** The last review saw 1 or 2 minutes. Reversing
   the dishes and ovens moved the start of 6 of those 106, by up to 10 minutes. Allowing longer waits
   cost 3 of them up to 14 minutes, and one of 300 menus from test/cookable.py 28 minutes.
3. **Should the closest schedule blame only what's in the way?** Add to the wedding 8 trays of a dish
   that's mixed (10 min, may wait 10), baked (25 min at 180 °C, may wait 7), dried (20 min at 150 °C),
   cooled (30 min) and dipped (10 min), with 30 days' wait after the last two. It rightly ends with 1,
   as the big oven needs 8 minutes to cool. But the new schedule "starts at 15:46 (60 days before)",
   and its first fault is the peppers' wait, which the wedding alone can keep.
4. **Should a recipe have a limit on bakes that stay in?** Add to the supper 8 trays that turn between
   100 and 110 °C every 5 minutes, and then rest and may wait 5,000. 10 turns took 2 s, 50 took 35 s
   and 100 took 93 s, and 200 were stopped after 240 s. No real recipe comes near that.
