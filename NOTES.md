# Notes

## Rules that must always hold
1. An oven never holds more trays than it has room for.
2. An oven never holds two temperatures at once, and has time to reach each one before food goes in.
   Run by its sheet, it's at a dish's temperature for the whole of the bake, also after being off.
   The one exception is a dish that stays in, from its own turn until "Ready at".
3. No dish waits longer than its recipe permits. Between steps and before serving, a batch either
   waits no longer than `may_wait`, or is in the cupboard throughout, for no longer than `may_hold`.
   No batch spends longer in the cupboard, in all, than its recipe's largest `may_hold`.
4. Every portion on the menu is made, with each step as its recipe says and in order, by serving time.
5. No cook has two jobs at once.
6. If a menu is accepted and the old schedule keeps these rules, we get a schedule too, and never
   start earlier than it does, counting the cupboard in both.
7. A dish that stays in never leaves its oven between those bakes, and its trays keep their room.
8. The cupboard never holds more trays than it has room for. Run by its sheet, it's at its
   temperature whenever food is in it.
9. Leaving the cupboard off never makes a batch wait for longer than `may_wait`.
10. A menu that gets sheets without `min_saving` also gets sheets with it.
11. The line that says that the cupboard stays off only comes with sheets that hold nothing.
12. No batch has more trays than its dish's `max_trays`.

## Other rules
- Times are whole minutes, and heating and cooling are rounded up. Ovens start at 20 °C.
- "Reheating time" is an oven's time to change temperature, up or down. Food is never reheated
  unless its recipe has a step for it.
- Switching on an oven or the cupboard starts the kitchen, in both schedules. Loading takes no cook.
- An oven is switched on as late as it can be. After that, its dial is turned as soon as it's empty,
  or for a dish that stays in.
- An oven that empties is switched off until the latest minute at which it could be switched on for
  its next bake, if that's at least 60 minutes away and it can cool to 20 °C by then. That holds even
  if both bakes have one temperature. No step moves because of it.
- A bake with `stays_in` starts in the minute that the bake before it ends, in the same oven.
  - If their temperatures differ, the dial is turned in that minute. The bake's minutes count from
    the turn, and the oven has to reach the new temperature by the bake's end.
  - From the turn until "Ready at", the oven holds only batches that make that same turn in that
    same minute. With equal temperatures there's no turn, and others share as usual.
  - The sheet has no Out line between the two. The second has Stay in place of In, and is written
    and ordered like an In line.
  - The old planner books it like any other bake, and its schedule is judged by these rules.
- A menu is refused if `stays_in` is on anything but a bake that follows a bake with no wait, or if a
  batch has no oven that's both large enough for it and quick enough for all of its turns. That's one
  oven, even if the batch comes out between two turns. The batches are those that `max_trays` gives.
- If there's a cupboard, and a step's `may_hold` is more than its `may_wait`, then a wait of more
  than `may_wait` is a hold. A shorter wait is spent outside, and the two allowances aren't added.
  - All of the batch's trays go in as the step ends, and come out as its next step starts, or at
    serving time. So a batch with more trays than the cupboard can't be held, though it's accepted.
  - Any dishes may share the cupboard. It's switched on and off as an oven would be if the holds were
    bakes at its temperature. Its sheet follows the ovens', and is written and ordered like one.
  - The old planner knows nothing of the cupboard, and its schedule is judged by these rules.
  - A verdict has a line for each hold that's too long, and one for each hold in whose first minute
    the cupboard is overfull. A hold with either fault still takes room, and counts toward the start.
  - A batch with two or more holds that are too long in all gets one more line, after any others about
    its holds. Each hold counts in full, even one with a fault. The limit can come from any step's
    `may_hold`, even one that's no more than its `may_wait`.
- If the cupboard has `min_saving`, the best valid schedule that's found is compared with the best one
  that holds nothing. The saving is how much later the first starts, counting the cupboard's warming.
  - The one that holds nothing is the best of the search's, the old one and the one that the menu
    would get without a cupboard, at the same effort. If it starts latest of all, the saving is 0.
  - If the saving is less than `min_saving`, it's taken as the new schedule. If it's the old schedule
    itself, its cooks are chosen afresh.
  - A valid old schedule outranks `min_saving`. If it starts later, the one that holds nothing isn't
    taken, however small the saving.
  - If it's taken and the saving is above 0, a line before "These sheets follow" gives the saving.
  - If it isn't taken, or none is found, the output is what it would be without `min_saving`.
- A menu is only refused for having over 200 batches if nothing else is wrong with it.
- A menu is refused if its cupboard is below 63 °C or has an oven's name, or if a bake has a
  `may_hold` above 0 and its next step stays in, with or without a cupboard.
- Trays can come out of an oven or the cupboard, and others go in, in the same minute.
- Any cook can do any work, and a step is never interrupted or shared. A batch stays with its cook
  if they're free, and otherwise goes to the free cook who has worked least.
- A batch is never divided between ovens, and the search never changes how a dish was split.
- If the old and new schedules start at the same time, the new one is printed. Among schedules that
  start together, the search prefers fewer minutes of holding, and then less waiting in all, but may
  not find the least. Both are added up over batches, however many trays each has.
- If any step can be held, a valid old schedule that the search can't match is taken as the new one,
  with its cooks chosen afresh.
- The same menu and effort always give the same sheets.
- A time before the day of serving is printed as `23:30 (1 day before)`.
- A menu is refused if it has an unknown field, no cook or no dish, a bake but no oven, or two cooks,
  ovens or dishes with one name. No number can be above 65,535, which keeps the arithmetic in range.
- Names that differ only in spacing, case, invisible characters or how an accent was typed count as
  one name. They're printed as they were typed.
- A dish can't be called "Pie (1 of 2)" if another is called "Pie", whatever the numbers, since the
  sheets name batches that way.
