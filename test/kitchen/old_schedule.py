"""Books a menu with the old planner itself, and judges that schedule."""
import collections
import itertools

import planner

from .program import times
from .rules import ROOM_CELSIUS, Hold, largest_hold, longest_wait, minutes_to_reach, trays_at


def judge_holds(menu, batches, schedule):
    """Returns when the cupboard has to be switched on for each hold, and the verdict's lines about them."""
    holds = []
    for batch, slots in zip(batches, schedule, strict=True):
        for step, (start, _), due in zip(batch["steps"], slots, [start for start, _ in slots[1:]] + [0]):
            if "cupboard" in menu and step["may_wait"] < min(step["may_hold"], due - start - step["minutes"]):
                holds.append((batch["name"], step, Hold(start + step["minutes"], due, batch["trays"])))
    openings, lines, stays = [], [], [stay for _, _, stay in holds]
    limits = {batch["name"]: largest_hold(batch["steps"]) for batch in batches}
    for name, step, (start, end, _) in holds:
        openings.append(start - minutes_to_reach(menu["cupboard"], ROOM_CELSIUS, menu["cupboard"]["celsius"]))
        if end - start > step["may_hold"]:
            lines.append(f'  {name} is held {end - start} min after "{step["task"]}", and may only be held {step["may_hold"]}.')
        if trays_at(stays, start) > menu["cupboard"]["trays"]:
            lines.append(f'  {name} has no room in the cupboard after "{step["task"]}".')
        own = [stay for other, _, stay in holds if other == name]
        total = sum(stay.end - stay.start for stay in own)
        if len(own) > 1 and own[-1].start == start and total > limits[name]:
            lines.append(f"  {name} is held {total} min in all, and may only be held {limits[name]}.")
    return openings, lines


def old_schedule(menu):
    """Returns when the old planner's schedule opens the kitchen, whether it keeps the rules, and its faults in holding."""
    batches = planner.expand(menu)
    schedule = planner.book(menu, batches)
    openings, hold_faults = judge_holds(menu, batches, schedule)
    is_valid, diary = not hold_faults, collections.defaultdict(list)
    for batch, slots in zip(batches, schedule, strict=True):
        due = [start for start, _ in slots[1:]] + [0]
        last_celsius, last_number = None, None
        for step, (start, number), next_start in zip(batch["steps"], slots, due, strict=True):
            end = start + step["minutes"]
            before = last_celsius if step["stays_in"] else step["celsius"]
            is_valid &= 0 <= next_start - end <= longest_wait(menu, step)
            openings.append(start)
            if step["kind"] == "bake":
                oven = menu["ovens"][number]
                openings.append(start - minutes_to_reach(oven, ROOM_CELSIUS, before))
                is_valid &= batch["trays"] <= oven["trays"]
                is_valid &= not step["stays_in"] or number == last_number
                is_valid &= minutes_to_reach(oven, before, step["celsius"]) <= step["minutes"]
            if step["kind"] != "rest":
                diary[step["kind"], number].append((start, end, before, step["celsius"]))
            last_celsius, last_number = step["celsius"], number
    for (kind, number), entries in diary.items():
        for (_, end, _, current), (start, _, wanted, _) in itertools.pairwise(sorted(entries)):
            assert end <= start, "the old planner gives a cook or an oven one batch at a time"
            if kind == "bake":
                is_valid &= end + minutes_to_reach(menu["ovens"][number], current, wanted) <= start
    return times(menu["serve_at"])[0] + min(openings), is_valid, hold_faults
