"""Cooks a menu from the printed sheets alone, and checks the rules against the menu file."""
import collections
import re

from .program import count, times
from .rules import ROOM_CELSIUS, is_baked, largest_hold, longest_wait, minutes_to_reach

# One step of a batch, as a sheet gives it. The cupboard's sheet gives a hold as a bake.
Step = collections.namedtuple("Step", "start end task kind celsius stays_in trays")


def replay_tasks(rows, kind, done):
    free_at = float("-inf")
    for span, batch, task, trays in rows:
        start, end = times(span)
        assert kind == "rest" or start >= free_at, "a cook has two jobs at once"
        free_at = end
        done[batch].append(Step(start, end, task, kind, celsius=None, stays_in=False, trays=count(trays)))


def should_be_off(oven, celsius, emptied, rows):
    """Whether an oven that has just emptied should be switched off, given the rest of its sheet."""
    wanted = celsius
    for when, verb, *cells in rows:
        if verb in ("On", "Set"):
            wanted = count(cells[0])
        if verb == "In":
            idle = times(when)[0] - minutes_to_reach(oven, ROOM_CELSIUS, wanted) - emptied
            return idle >= 60 and idle >= minutes_to_reach(oven, celsius, ROOM_CELSIUS)
    return True


def replay_oven(rows, oven, done):
    celsius, ready_at, now, inside, last_verb = ROOM_CELSIUS, None, float("-inf"), {}, "Off"
    for at, (when, verb, *cells) in enumerate(rows):
        [minute] = times(when)
        assert minute >= now, "the sheet is out of order"
        assert (verb == "On") == (last_verb == "Off"), "the oven is off, or already on"
        if verb in ("Set", "Off") and not inside:
            assert last_verb == "Out" and minute == now, "the dial isn't turned as soon as the oven is empty"
        if last_verb == "On":
            assert minute == ready_at, "the oven is switched on sooner than it needs to be"
        if last_verb == "Out" and not inside:
            assert (verb == "Off") == should_be_off(oven, celsius, now, rows[at:]), "an empty oven is wrongly on or off"
        now, last_verb = minute, verb
        if verb in ("On", "Set"):
            staying = {row[2] for row in rows[at:] if row[:2] == [when, "Stay"]}
            assert staying == set(inside), "the dial was turned on a dish that isn't making that turn"
            assert ready_at is None or now >= ready_at
            wanted = count(cells[0])
            assert wanted != celsius, "the dial is set to what it says already"
            celsius, turned_at, ready_at = wanted, now, now + minutes_to_reach(oven, celsius, wanted)
            assert times(cells[1]) == [ready_at], "the oven isn't ready when the sheet says"
        elif verb in ("In", "Stay"):
            batch, trays, (task, until) = cells[0], count(cells[1]), cells[2].split(" until ")
            assert (batch in inside) == (verb == "Stay")
            if verb == "Stay":
                assert inside[batch].end == now, "a dish stays in before its last bake is over"
                done[batch].append(inside[batch])
            assert now >= ready_at or (verb == "Stay" and now == turned_at), "the oven wasn't ready"
            assert times(until)[0] >= ready_at, "a bake is over before its turn is"
            inside[batch] = Step(now, times(until)[0], task, "bake", celsius, stays_in=verb == "Stay", trays=trays)
            assert sum(bake.trays for bake in inside.values()) <= oven["trays"], "too many trays"
        elif verb == "Out":
            batch, trays = cells[0], count(cells[1])
            assert inside[batch].end == now and inside[batch].trays == trays
            done[batch].append(inside.pop(batch))
        else:
            assert verb == "Off" and not inside
            celsius = ROOM_CELSIUS
    assert not inside and last_verb == "Off", "the oven is left on"


def check_split(menu, dish, sizes):
    assert sum(sizes) == -(-dish["portions"] // dish["portions_per_tray"]), "trays are missing"
    room = max(oven["trays"] for oven in menu["ovens"]) if is_baked(dish["recipe"]) else sum(sizes)
    most = min(room, dish.get("max_trays", room))
    assert max(sizes) <= most, "a batch is too large"
    assert (len(sizes) - 1) * most < sum(sizes), "fewer batches would do"
    assert max(sizes) - min(sizes) <= 1, "the split isn't even"


def check_dish(menu, dish, batches, held):
    """Checks a dish's batches, and takes each hold that they need out of `held`."""
    check_split(menu, dish, [steps[0].trays for steps in batches.values()])
    for batch, steps in batches.items():
        assert sum(hold.end - hold.start for hold in held[batch]) <= largest_hold(dish["recipe"]), "a batch is held too long in all"
        due = [step.start for step in steps[1:]] + times(menu["serve_at"])
        for step, wanted, next_start in zip(steps, dish["recipe"], due, strict=True):
            assert (step.task, step.kind, step.celsius) == (wanted["task"], wanted["kind"], wanted.get("celsius"))
            assert step.trays == steps[0].trays
            assert step.stays_in == wanted.get("stays_in", False), "a dish stays in, or comes out, against its recipe"
            assert step.end - step.start == wanted["minutes"] + step.trays * wanted.get("minutes_per_tray", 0)
            assert 0 <= next_start - step.end <= longest_wait(menu, wanted), "a wait isn't allowed"
            if next_start - step.end > wanted.get("may_wait", 0):
                hold = Step(step.end, next_start, "Hold", "bake", menu["cupboard"]["celsius"], stays_in=False, trays=step.trays)
                assert hold in held[batch], "a dish is left out of the cupboard"
                held[batch].remove(hold)


def replay(menu, sheets):
    """Checks the sheets, and returns the first time that's on any of them."""
    done, held = collections.defaultdict(list), collections.defaultdict(list)
    for sheet in sheets:
        title, *lines = sheet.splitlines()
        rows = [re.split("  +", line) for line in lines if line != "Nothing to do."]
        if title.startswith("== Oven: "):
            [oven] = [oven for oven in menu["ovens"] if title.startswith(f"== Oven: {oven['name']},")]
            replay_oven(rows, oven, done)
        elif title.startswith("== Cupboard: "):
            replay_oven(rows, menu["cupboard"], held)
        else:
            replay_tasks(rows, "work" if title.startswith("== Cook: ") else "rest", done)
    titles = [f"== Cook: {cook} ==" for cook in menu["cooks"]]
    heated = [("Oven", oven) for oven in menu["ovens"]] + ([("Cupboard", menu["cupboard"])] if "cupboard" in menu else [])
    titles += [f"== {kind}: {oven['name']}, room for {oven['trays']:,} tray{'s' * (oven['trays'] > 1)} ==" for kind, oven in heated]
    assert [sheet.split("\n")[0] for sheet in sheets] in (titles, titles + ["== Left to itself =="])
    assert {batch.split(" (")[0] for batch in done} == {dish["name"] for dish in menu["dishes"]}
    for dish in menu["dishes"]:
        batches = {batch: sorted(steps) for batch, steps in done.items() if batch.split(" (")[0] == dish["name"]}
        check_dish(menu, dish, batches, held)
    assert not any(held.values()), "a dish is in the cupboard when it shouldn't be"
    return min(times("\n".join(sheets)))
