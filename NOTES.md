# Notes

## Rules that must always hold
1. Neither an oven nor the cupboard ever holds more trays than it has room for.
2. An oven never holds two temperatures at once. Run by its sheet, an oven or the cupboard is at the
   right temperature whenever food is in it, also after being off. The one exception is a dish that
   stays in, from its own turn until "Ready at".
3. No dish waits longer than its recipe permits, even if the cupboard is left off. A batch either
   waits no longer than `may_wait`, or is in the cupboard throughout, for no longer than `may_hold`.
   No batch spends longer in the cupboard, in all, than its recipe's largest `may_hold`.
4. Every portion on the menu is made by serving time, with each step as its recipe says and in order,
   and in batches of no more than its dish's `max_trays`.
5. No cook has two jobs at once.
6. A dish that stays in never leaves its oven between those bakes.
7. If a menu is accepted and the old schedule keeps these rules, there are sheets, and they never start
   earlier than it does. That outranks `min_saving`.
8. `min_saving` never costs a menu its sheets, and the line that says that the cupboard stays off only
   comes with sheets that hold nothing.

## Other rules
These are the ones that neither SPEC.md nor README.md gives.

### Time and heat
- Times are whole minutes, and heating and cooling are rounded up.
- A schedule starts when its first step does, or when an oven or the cupboard is first switched on.
- A time before the day of serving is printed as `23:30 (1 day before)`.
- SPEC.md's "reheating time" is an oven's time to change temperature, up or down. Food is never
  reheated unless its recipe has a step for it.
- Trays can come out of an oven or the cupboard, and others go in, in the same minute.
- An oven or the cupboard is switched on as late as it can be, also after being off. If an oven stays
  on, its dial is turned as soon as it's empty.
- A turn with a dish in has to be over by the end of that bake. Until "Ready at", the oven holds only
  batches that make that same turn in that same minute.

### Cooks and batches
- Any cook can do any work, and a step is never interrupted or shared. Loading takes no cook.
- A batch stays with its cook if they're free, and otherwise goes to the free cook who has worked
  least.
- A batch is never divided between ovens, and the search never changes how a dish was split.
- Any dishes may share the cupboard, but a batch goes in whole. One with more trays than the cupboard
  can't be held, though its menu is accepted.

### Choosing a schedule
- If the old and new schedules start at the same time, the new one is printed.
- Among schedules that start together, the search prefers fewer minutes of holding, and then less
  waiting. Both are added up over batches, however many trays each has.
- If any step can be held, a valid old schedule that the search can't match is taken as the new one.
- With `min_saving`, the schedule that holds nothing may be the old one or come from either search. If
  it starts latest of all, the saving is 0.
- An old schedule that's taken as the new one has its cooks chosen afresh.

### Verdicts and sheets
- A verdict has a line for each hold that's too long, and one for each hold in whose first minute the
  cupboard is overfull. A hold with either fault still takes room, and counts toward the start.
- A batch with two or more holds that are too long in all gets one more line, after any others about
  its holds. Each hold counts in full, even one with a fault. The limit can come from a step that's
  never held.
- A Stay line is written and ordered like an In line. The cupboard's sheet follows the ovens'.

### Menus that are refused
- A menu is refused if it has an unknown field, no cook or no dish, or a bake but no oven.
- It's refused if a batch has no oven that's both large enough for it and quick enough for all of its
  turns. That's one oven, even if the batch comes out between two turns.
- It's refused if two cooks, two ovens, two dishes, or an oven and the cupboard have one name. Names
  that differ only in spacing, case, invisible characters or how an accent was typed count as one,
  though they're printed as they were typed.
- A dish can't be called "Pie (1 of 2)" if another is called "Pie", whatever the numbers, since the
  sheets name batches that way.
- A `may_hold` before a bake that stays in is refused even if there's no cupboard.
- A menu is only refused for having over 200 batches if nothing else is wrong with it.
