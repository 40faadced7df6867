# Sharing the Catering Ovens

Schedules a menu's dishes backward from serving time, through shared ovens and cooks.
