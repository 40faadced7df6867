# Reviews

## 2027-01-07, at 59bab51
**No bug was found.**

### What was tried
- 5,000 odd menus at efforts 0 to 2, each with `min_saving`, without it and without its cupboard.
  They had one-minute steps, ovens from 21 to 250 °C and from very slow to very quick, turns, holds,
  and serving at midnight. All the sheets cooked correctly by test/kitchen.py, and nothing panicked.
  No menu lost its sheets to `min_saving`, and its line never came with a hold.
- About 800 more at the usual effort: random ones, the wedding in other sizes, 64 dishes that compete
  for the cupboard, and twice-baked dishes in up to 100 batches. Of those that were timed, none took
  more than 2.0 times as long with `min_saving`.
- `min_saving` at and past its limits, as a fraction, as text and given twice. Names in other scripts,
  with invisible marks, or like a batch's. Odd serving times, and a menu with no oven.
- A file that's empty, cut short, doubled or not UTF-8, or has a byte order mark. A menu and a program
  reached through links, another planner.py on Python's path, and a full disk.

### For the owner to decide
README.md or NOTES.md allows each of these, but a kitchen could be hurt by it. The worst is first.

1. **Should `may_hold` limit a dish's time in the cupboard in all?** It's for one wait. In
   examples/big_wedding.json, every `may_hold` is 150, and "Roast chicken (2 of 2)" is held for 171
   minutes: from 14:54 to 17:15, and again from 17:30 to 18:00, after carving.
2. **Should the order of the dishes decide whether `min_saving` works?** This is the open question in
   NOTES.md. Take the ticket's first case, list the crumble first, and set `min_saving` to 65,535. The
   potatoes are held for 32 minutes to save 7, because the old schedule holds them too. Nothing in the
   output says why `min_saving` was passed over.
3. **Should the whole menu have a limit on batches?** Only each dish has one, so a slip in several can
   still hang the program, even at `--effort 0`. Take the wedding's kitchen, and dishes of 4-tray
   batches that are shaped (10 min, may wait 30), baked (25 min at 180, 160 or 200 °C) and cooled
   (20 min, may wait 20,160). Three dishes of 100 batches took 18 s, and six took 141 s. Twelve, with a
   last wait of 65,535, were stopped after 400 s. That's far more than this kitchen would really cook.
4. **Should a dish be split to suit the oven that can make its turn?** It's always split for the
   largest. In the wedding's kitchen, 4 trays that are seared at 220 °C and stay in for 8 minutes at
   180 °C are refused with 2, though the small oven is quick enough and could take them 2 at a time.
5. **Is it still acceptable that the search can miss?** The 12 dishes of `cookable_menu(8, slack=0)`
   in test/cookable.py end with 1, and get sheets at `--effort 2000`. Having a cupboard can also cost a
   little: 3 of 100 menus of 14 to 25 dishes started 1 or 2 minutes earlier with one than without.
   A `min_saving` of 1 won those minutes back.

Clock changes are ignored too, as the owner has already decided. A menu has no date to try that with.
