"""The kitchen's old planner: expands recipes into timed steps, and books them dish by dish.

A menu is a dict, as read from a menu file. Times are whole minutes from serving time, so -90 is an
hour and a half before it.
"""

RETRY_MINUTES = 5


def divide_up(amount, size):
    return -(-amount // size)


def split_into_batches(dish, ovens):
    """Returns the trays in each batch. A baked dish is split evenly until it fits the largest oven, and any max_trays."""
    trays = divide_up(dish["portions"], dish["portions_per_tray"])
    if not any(step["kind"] == "bake" for step in dish["recipe"]):
        return [trays]
    room = max(oven["trays"] for oven in ovens)
    count = divide_up(trays, min(room, dish.get("max_trays") or room))
    return [trays // count + (number < trays % count) for number in range(count)]


def expand(menu):
    """Returns the batches to cook, each with its recipe's steps timed for its number of trays."""
    batches = []
    for dish in menu["dishes"]:
        sizes = split_into_batches(dish, menu["ovens"])
        for number, trays in enumerate(sizes, 1):
            name = dish["name"] if len(sizes) == 1 else f"{dish['name']} ({number} of {len(sizes)})"
            steps = [
                {
                    "task": step["task"],
                    "kind": step["kind"],
                    "minutes": step["minutes"] + trays * step.get("minutes_per_tray", 0),
                    "celsius": step.get("celsius"),
                    "may_wait": step.get("may_wait", 0),
                    "may_hold": step.get("may_hold", 0),
                    "stays_in": step.get("stays_in", False),
                }
                for step in dish["recipe"]
            ]
            batches.append({"name": name, "trays": trays, "steps": steps})
    return batches


def minutes_to_reach(oven, current, wanted):
    if wanted >= current:
        return divide_up(wanted - current, oven["heats_per_minute"])
    return divide_up(current - wanted, oven["cools_per_minute"])


def latest_gap(entries, step, end, oven=None):
    """Returns the latest start at which a step has a cook or an oven to itself, and is over by `end`."""
    start = end - step["minutes"]
    for taken_from, taken_until, celsius in sorted(entries, reverse=True):
        before = minutes_to_reach(oven, celsius, step["celsius"]) if oven else 0
        after = minutes_to_reach(oven, step["celsius"], celsius) if oven else 0
        if start < taken_until + before and taken_from < start + step["minutes"] + after:
            start = taken_from - after - step["minutes"]
    return start


def latest_slot(menu, diary, batch, step, end):
    """Returns the latest start for a step, and the number of the cook or oven that's free then."""
    if step["kind"] == "rest":
        return end - step["minutes"], None
    if step["kind"] == "work":
        places = [(number, None) for number in range(len(menu["cooks"]))]
    else:
        places = [(number, oven) for number, oven in enumerate(menu["ovens"]) if oven["trays"] >= batch["trays"]]
    slots = [(latest_gap(diary.get((step["kind"], number), []), step, end, oven), number) for number, oven in places]
    return max(slots, key=lambda slot: slot[0])


def try_batch(menu, diary, batch, finish):
    """Returns a slot for each step, working back from `finish`, and whether every wait is allowed."""
    slots, is_fresh, end, next_start = [], True, finish, 0
    for step in reversed(batch["steps"]):
        start, number = latest_slot(menu, diary, batch, step, end)
        is_fresh = is_fresh and next_start - (start + step["minutes"]) <= step["may_wait"]
        slots.append((start, number))
        end = next_start = start
    return slots[::-1], is_fresh


def place_batch(menu, diary, batch):
    """Moves a batch earlier until its waits are allowed. If they never are, it's booked regardless."""
    for early in range(0, batch["steps"][-1]["may_wait"] + 1, RETRY_MINUTES):
        slots, is_fresh = try_batch(menu, diary, batch, -early)
        if is_fresh:
            return slots
    return try_batch(menu, diary, batch, 0)[0]


def book(menu, batches):
    """Returns a list of (start, cook or oven number) for each batch.

    Batches are booked in the menu's order, and never moved afterward. An oven takes one at a time.
    """
    diary, schedule = {}, []
    for batch in batches:
        slots = place_batch(menu, diary, batch)
        for step, (start, number) in zip(batch["steps"], slots):
            if number is not None:
                entry = (start, start + step["minutes"], step["celsius"])
                diary.setdefault((step["kind"], number), []).append(entry)
        schedule.append(slots)
    return schedule
