# Notes

## Open questions
- **"Reheating time is allowed."** This is read as "time is left for an oven to reach its next
  temperature", whether that's hotter or cooler, and from cold. Food is never reheated unless its
  recipe has a step for it.
- **Does switching an oven on start the kitchen?** Here it does, in both schedules, since somebody
  has to be there.
- **Does loading an oven take a cook?** Here it doesn't. Where that takes real time, the recipe
  needs a step for it.

## Rules that must always hold
1. An oven never holds more trays than it has room for.
2. An oven never holds two temperatures at once, and has time to reach each one before food goes in.
3. No dish waits longer than its recipe permits, between two steps or before it's served.
4. Every step is done, in the recipe's order, by serving time.
5. No cook has two jobs at once.
6. If the old schedule keeps these rules, we get a schedule too, and never start earlier than it does.
