"""Makes menus that are known to have a valid schedule, by making the schedule first."""
import collections
import itertools
import random

import planner

from .impossible import batch_without_oven
from .menus import add_stays, family_menu
from .rules import Hold, minutes_to_reach, suits, trays_at

# A turn has a booking of its own, and is the only one in which `before` differs from `celsius`.
Booking = collections.namedtuple("Booking", "start end before celsius trays")


def fits_cook(booked, new):
    return all(new.end <= other.start or other.end <= new.start for other in booked)


def fits_oven(oven, booked, new):
    def leaves_time(earlier, later):
        return earlier.end + minutes_to_reach(oven, earlier.celsius, later.before) <= later.start

    def can_share(other):
        is_same_heat = (other.before, other.celsius) == (new.before, new.celsius)
        return is_same_heat and (new.before == new.celsius or other.start == new.start)

    def load_at(minute):
        return new.trays + sum(other.trays for other in booked if other.start <= minute < other.end)

    return all(
        can_share(other) or leaves_time(new, other) or leaves_time(other, new) for other in booked
    ) and all(load_at(minute) <= oven["trays"] for minute in range(new.start, new.end))


def bookings_for(stint, trays, start, oven):
    bookings, before = [], stint[0]["celsius"]
    for step in stint:
        celsius, end = step["celsius"], start + step["minutes"]
        ready = start + (minutes_to_reach(oven, before, celsius) if oven else 0)
        bookings += [Booking(start, ready, before, celsius, trays), Booking(ready, end, celsius, celsius, trays)]
        start, before = end, celsius
    return [booking for booking in bookings if booking.start < booking.end]


def book(menu, diary, stint, trays, due, rng):
    """Books a step and any that stay in after it, as late as any cook or oven can take them, and returns the start and end."""
    kind, minutes = stint[0]["kind"], sum(step["minutes"] for step in stint)
    places = {
        "work": range(len(menu["cooks"])),
        "bake": [number for number, oven in enumerate(menu["ovens"]) if suits(oven, trays, stint)],
        "rest": [0],
    }[kind]
    for end in itertools.count(due, -1):
        for number in rng.sample(places, len(places)):
            booked, oven = diary[kind, number], menu["ovens"][number] if kind == "bake" else None
            bookings = bookings_for(stint, trays, end - minutes, oven)
            if kind == "work" and not all(fits_cook(booked, new) for new in bookings):
                continue
            if kind == "bake" and not all(fits_oven(oven, booked, new) for new in bookings):
                continue
            booked += bookings
            return end - minutes, end


def make_holds(menu, waits, rng):
    """Turns most of the allowed waits into holds, in a cupboard with no tray to spare.

    A recipe's largest may_hold is raised as far as its batches' holds need in all, and no further.
    """
    for dish in menu["dishes"]:
        for written in dish["recipe"]:
            if written["may_wait"] > 0 and rng.random() < 0.7:
                written["may_hold"], written["may_wait"] = written["may_wait"], rng.randrange(min(written["may_wait"], 30))
    holds, totals = [], collections.Counter()
    for batch, recipe, written, start, end in waits:
        if end - start > written["may_wait"]:
            holds.append(Hold(start, end, batch["trays"]))
            totals[batch["name"]] += end - start
            longest = max(recipe, key=lambda step: step.get("may_hold", 0))
            longest["may_hold"] = max(longest["may_hold"], totals[batch["name"]])
    trays = max((trays_at(holds, hold.start) for hold in holds), default=1)
    menu["cupboard"] = {"name": "Box", "trays": trays, "celsius": 70, "heats_per_minute": 2, "cools_per_minute": 1}


def cookable_menu(seed, slack, has_stays=False, has_cupboard=False):
    """Books 4 to 12 random dishes in a random order, and allows each wait that came of it plus `slack`."""
    menu = family_menu(seed, dishes=4 + seed % 9, patience=360)
    if has_stays and batch_without_oven(add_stays(menu, seed)):
        # Any turn fits in the shortest bake at these rates.
        menu["ovens"] = [{**oven, "heats_per_minute": 10, "cools_per_minute": 7} for oven in menu["ovens"]]
    recipes = {dish["name"]: dish["recipe"] for dish in menu["dishes"]}
    for written in itertools.chain(*recipes.values()):
        written["may_wait"] = 0
    rng, diary, waits = random.Random(seed), collections.defaultdict(list), []
    batches = [{**batch, "due": 0} for batch in planner.expand(menu)]
    while unfinished := [batch for batch in batches if batch["steps"]]:
        batch = rng.choice(unfinished)
        for _ in range(rng.randint(1, len(batch["steps"]))):
            if not batch["steps"]:
                break
            stint = [batch["steps"].pop()]
            recipe = recipes[batch["name"].split(" (")[0]]
            written = recipe[len(batch["steps"])]
            while stint[0]["stays_in"]:
                stint.insert(0, batch["steps"].pop())
            start, end = book(menu, diary, stint, batch["trays"], batch["due"], rng)
            written["may_wait"] = max(written["may_wait"], batch["due"] - end + slack)
            waits.append((batch, recipe, written, end, batch["due"]))
            batch["due"] = start
    if has_cupboard:
        make_holds(menu, waits, rng)
    return menu


# With no slack, the search misses these at its usual effort. slow/hard_menus.py gives them more.
HARD_SEEDS = (8,)
HARD_SEEDS_WITH_CUPBOARD = (132, 197)
