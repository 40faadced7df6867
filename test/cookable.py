"""Makes menus that are known to have a valid schedule, by making the schedule first."""
import collections
import itertools
import random

from kitchen import minutes_to_reach, planner, random_menu

Booking = collections.namedtuple("Booking", "start end celsius trays")


def fits_cook(booked, new):
    return all(new.end <= other.start or other.end <= new.start for other in booked)


def fits_oven(oven, booked, new):
    def leaves_time(earlier, later):
        return earlier.end + minutes_to_reach(oven, earlier.celsius, later.celsius) <= later.start

    def trays_at(minute):
        return new.trays + sum(other.trays for other in booked if other.start <= minute < other.end)

    return all(
        other.celsius == new.celsius or leaves_time(new, other) or leaves_time(other, new) for other in booked
    ) and all(trays_at(minute) <= oven["trays"] for minute in range(new.start, new.end))


def book(menu, diary, step, trays, due, rng):
    """Books a step as late as any cook or oven can take it, and returns its booking."""
    places = {
        "work": range(len(menu["cooks"])),
        "bake": [number for number, oven in enumerate(menu["ovens"]) if oven["trays"] >= trays],
        "rest": [0],
    }[step["kind"]]
    for end in itertools.count(due, -1):
        new = Booking(end - step["minutes"], end, step["celsius"], trays)
        for number in rng.sample(places, len(places)):
            booked = diary[step["kind"], number]
            if step["kind"] == "work" and not fits_cook(booked, new):
                continue
            if step["kind"] == "bake" and not fits_oven(menu["ovens"][number], booked, new):
                continue
            booked.append(new)
            return new


def cookable_menu(seed, slack):
    """Books 4 to 12 random dishes in a random order, and allows each wait that came of it plus `slack`."""
    menu = random_menu(seed, dishes=4 + seed % 9, cooks=3 - seed % 5 // 2, ovens=2 - seed % 7 // 5, patience=360)
    recipes = {dish["name"]: dish["recipe"] for dish in menu["dishes"]}
    for written in itertools.chain(*recipes.values()):
        written["may_wait"] = 0
    rng, diary = random.Random(seed), collections.defaultdict(list)
    batches = [{**batch, "due": 0} for batch in planner.expand(menu)]
    while unfinished := [batch for batch in batches if batch["steps"]]:
        batch = rng.choice(unfinished)
        for _ in range(rng.randint(1, len(batch["steps"]))):
            booking = book(menu, diary, batch["steps"].pop(), batch["trays"], batch["due"], rng)
            written = recipes[batch["name"].split(" (")[0]][len(batch["steps"])]
            written["may_wait"] = max(written["may_wait"], batch["due"] - booking.end + slack)
            batch["due"] = booking.start
    return menu


# With no slack, the search misses this one at its usual effort. slow/hard_menus.py gives it more.
HARD_SEEDS = (8,)
