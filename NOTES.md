# Notes

## Open questions
- **Should an empty oven be switched off during a long gap?** Here it stays on from its first bake
  to its last. A cheesecake that chills overnight and a roast the next day leave it empty at 200 °C
  from 22:00 to 17:00. It could get Off and On lines instead, if we knew how long a gap calls for it.
- **"Reheating time is allowed."** This is read as "time is left for an oven to reach its next
  temperature", whether that's hotter or cooler, and from cold. Food is never reheated unless its
  recipe has a step for it.
- **Does switching an oven on start the kitchen?** Here it does, in both schedules, since somebody
  has to be there.
- **Does loading an oven take a cook?** Here it doesn't. Where that takes real time, the recipe
  needs a step for it.
- **May a dish stay in while the dial is turned?** Here it may not, since that oven would be at
  neither temperature. A recipe with two bakes in a row needs a second oven, or a `may_wait` that
  covers the change.
- **Should a menu with hundreds of batches be refused?** Here it isn't, and the old planner has no
  time limit, so a slip such as 65,535 trays of one dish runs until it's interrupted. A limit would
  stop that, but could refuse a real job.
- **Do the kitchen's clocks ever change during a job?** Here that's ignored. On such a night, the
  times before the change are printed an hour out.

## Rules that must always hold
1. An oven never holds more trays than it has room for.
2. An oven never holds two temperatures at once, and has time to reach each one before food goes in.
   Run by its sheet, it's at a dish's temperature for the whole of the bake.
3. No dish waits longer than its recipe permits, between two steps or before it's served.
4. Every portion on the menu is made, with each step as its recipe says and in order, by serving time.
5. No cook has two jobs at once.
6. If the old schedule keeps these rules, we get a schedule too, and never start earlier than it does.

## Other rules
- Times are whole minutes, and heating and cooling are rounded up. Ovens start at 20 °C.
- An oven is switched on as late as it can be. After that, its dial is turned as soon as it's empty.
- An oven's trays can come out, and others go in, in the same minute.
- Any cook can do any work, and a step is never interrupted or shared. A batch stays with its cook
  if they're free, and otherwise goes to the free cook who has worked least.
- A batch is never divided between ovens, and the search never changes how a dish was split.
- If the old and new schedules start at the same time, the new one is printed. Among schedules that
  start together, the search prefers less waiting in all, but may not find the least.
- The same menu and effort always give the same sheets.
- A time before the day of serving is printed as `23:30 (1 day before)`.
- A menu is refused if it has an unknown field, no cook or no dish, a bake but no oven, or two cooks,
  ovens or dishes with one name. No number can be above 65,535, which keeps the arithmetic in range.
- Names that differ only in spacing, case, invisible characters or how an accent was typed count as
  one name. They're printed as they were typed.
- A dish can't be called "Pie (1 of 2)" if another is called "Pie", whatever the numbers, since the
  sheets name batches that way.
