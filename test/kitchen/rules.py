"""What a menu allows, as README.md gives it."""
import collections
import itertools
import math

ROOM_CELSIUS = 20

# A batch's time in the cupboard.
Hold = collections.namedtuple("Hold", "start end trays")


def is_baked(recipe):
    return any(step["kind"] == "bake" for step in recipe)


def longest_wait(menu, step):
    return max(step.get("may_wait", 0), step.get("may_hold", 0) if "cupboard" in menu else 0)


def largest_hold(recipe):
    return max(step.get("may_hold", 0) for step in recipe)


def trays_at(holds, minute):
    return sum(hold.trays for hold in holds if hold.start <= minute < hold.end)


def minutes_to_reach(oven, current, wanted):
    rate = oven["heats_per_minute" if wanted > current else "cools_per_minute"]
    return math.ceil(abs(wanted - current) / rate)


def suits(oven, trays, steps):
    """Whether an oven is large enough for a batch, and quick enough for the turns in these steps."""
    return trays <= oven["trays"] and all(
        minutes_to_reach(oven, step["celsius"], after["celsius"]) <= after["minutes"]
        for step, after in itertools.pairwise(steps)
        if after["stays_in"]
    )
