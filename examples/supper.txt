The old schedule starts at 15:32 and keeps every rule.
The new schedule starts at 16:12 and keeps every rule.
These sheets follow the new schedule. Serve at 18:00.

== Cook: Ana ==
16:18 to 16:28  Crumble   Mix     1 tray
16:50 to 17:00  Chicken   Season  2 trays
17:05 to 17:20  Potatoes  Peel    2 trays

== Oven: Range, room for 4 trays ==
16:12  On   180 °C             Ready at 16:28
16:28  In   Crumble   1 tray   Bake until 16:58
16:58  Out  Crumble   1 tray
16:58  Set  200 °C             Ready at 17:00
17:00  In   Chicken   2 trays  Roast until 17:50
17:20  In   Potatoes  2 trays  Roast until 18:00
17:50  Out  Chicken   2 trays
18:00  Out  Potatoes  2 trays
18:00  Off

== Left to itself ==
17:50 to 18:00  Chicken  Rest  2 trays
