"""Cooks a menu from the printed sheets alone, and checks the rules against the menu file.

It shares no code with the Stet program, so it also covers the expansion, the glue and the printing.
The old schedule comes straight from the old planner, and is judged here, so nothing that the
program says about either schedule is taken on trust.
"""
import collections
import itertools
import json
import math
import os
import pathlib
import random
import re
import subprocess
import sys

PROJECT = pathlib.Path(__file__).resolve().parent.parent
sys.dont_write_bytecode = True
sys.path.insert(0, str(PROJECT / "legacy"))
import planner

ROOM_CELSIUS = 20
TIME = r"(\d\d):(\d\d)(?: \(([\d,]+) days? before\))?"


def random_menu(seed, dishes, cooks, ovens, patience):
    rng = random.Random(seed)

    def step(number, is_last):
        kind = rng.choice(["work", "work", "bake", "rest"])
        may_wait = rng.randint(patience // 4, patience) if is_last else rng.choice([0, 15, 60, patience])
        extra = {"bake": {"celsius": rng.choice([150, 180, 200])}, "work": {"minutes_per_tray": rng.randint(0, 4)}}
        return {"task": f"Step {number}", "kind": kind, "minutes": rng.randint(1, 40), "may_wait": may_wait, **extra.get(kind, {})}

    def dish(number):
        length = rng.randint(1, 4)
        recipe = [step(at, at == length - 1) for at in range(length)]
        return {"name": f"Dish {number}", "portions": rng.randint(1, 60), "portions_per_tray": 10, "recipe": recipe}

    def oven(number):
        rates = {"heats_per_minute": rng.randint(5, 20), "cools_per_minute": rng.randint(2, 9)}
        return {"name": f"Oven {number}", "trays": rng.randint(2, 6), **rates}

    return {
        "serve_at": rng.choice(["18:00", "00:30"]),
        "cooks": [f"Cook {number}" for number in range(cooks)],
        "ovens": [oven(number) for number in range(ovens)],
        "dishes": [dish(number) for number in range(dishes)],
    }


def add_stays(menu, seed):
    """Follows most bakes with one or two that stay in. Some of those are too short for their turn."""
    rng = random.Random(seed)
    for dish in menu["dishes"]:
        recipe = []
        for step in dish["recipe"]:
            recipe.append(step)
            for _ in range(rng.choice([0, 1, 1, 2]) if step["kind"] == "bake" else 0):
                length = {"minutes": rng.randint(8, 40), "minutes_per_tray": rng.randint(0, 2)}
                recipe.append({**recipe[-1], **length, "celsius": rng.choice([150, 180, 200]), "stays_in": True})
                recipe[-2]["may_wait"] = 0
        dish["recipe"] = recipe
    return menu


def add_cupboard(menu, seed):
    """Lets about half of the steps be held, and cuts the wait of most of those. Some gain nothing by it."""
    rng = random.Random(seed)
    rates = {"heats_per_minute": rng.randint(1, 9), "cools_per_minute": rng.randint(1, 3)}
    menu["cupboard"] = {"name": "Box", "trays": rng.randint(2, 12), "celsius": rng.randint(63, 90), **rates}
    for dish in menu["dishes"]:
        for step, after in zip(dish["recipe"], dish["recipe"][1:] + [{}]):
            if not after.get("stays_in") and rng.random() < 0.5:
                step["may_hold"] = rng.choice([30, step["may_wait"], step["may_wait"] + 30])
                step["may_wait"] //= rng.choice([1, 2, 10])
    return menu


def add_max_trays(menu, seed):
    """Limits the batches of most baked dishes. Some of the limits are more than any oven holds."""
    rng = random.Random(seed)
    for dish in menu["dishes"]:
        if is_baked(dish["recipe"]) and rng.random() < 0.8:
            dish["max_trays"] = rng.choice([1, 2, 2, 3, 4, 7])
    return menu


def is_baked(recipe):
    return any(step["kind"] == "bake" for step in recipe)


def longest_wait(menu, step):
    return max(step.get("may_wait", 0), step.get("may_hold", 0) if "cupboard" in menu else 0)


def largest_hold(recipe):
    return max(step.get("may_hold", 0) for step in recipe)


def trays_at(holds, minute):
    return sum(trays for start, end, trays in holds if start <= minute < end)


def count(text):
    return int(text.split()[0].replace(",", ""))


def times(text):
    return [int(hour) * 60 + int(minute) - 1440 * count(days or "0") for hour, minute, days in re.findall(TIME, text)]


def replay_tasks(rows, kind, done):
    free_at = float("-inf")
    for span, batch, task, trays in rows:
        start, end = times(span)
        assert kind == "rest" or start >= free_at, "a cook has two jobs at once"
        free_at = end
        done[batch].append((start, end, task, kind, None, False, count(trays)))


def minutes_to_reach(oven, current, wanted):
    rate = oven["heats_per_minute" if wanted > current else "cools_per_minute"]
    return math.ceil(abs(wanted - current) / rate)


def should_be_off(oven, celsius, emptied, rows):
    """Whether an oven that has just emptied should be switched off, given the rest of its sheet."""
    wanted = celsius
    for when, verb, *cells in rows:
        if verb in ("On", "Set"):
            wanted = count(cells[0])
        if verb == "In":
            idle = times(when)[0] - minutes_to_reach(oven, ROOM_CELSIUS, wanted) - emptied
            return idle >= 60 and idle >= minutes_to_reach(oven, celsius, ROOM_CELSIUS)
    return True


def replay_oven(rows, oven, done):
    celsius, ready_at, now, inside, last_verb = ROOM_CELSIUS, None, float("-inf"), {}, "Off"
    for at, (when, verb, *cells) in enumerate(rows):
        [minute] = times(when)
        assert minute >= now, "the sheet is out of order"
        assert (verb == "On") == (last_verb == "Off"), "the oven is off, or already on"
        if verb in ("Set", "Off") and not inside:
            assert last_verb == "Out" and minute == now, "the dial isn't turned as soon as the oven is empty"
        if last_verb == "On":
            assert minute == ready_at, "the oven is switched on sooner than it needs to be"
        if last_verb == "Out" and not inside:
            assert (verb == "Off") == should_be_off(oven, celsius, now, rows[at:]), "an empty oven is wrongly on or off"
        now, last_verb = minute, verb
        if verb in ("On", "Set"):
            staying = {row[2] for row in rows[at:] if row[:2] == [when, "Stay"]}
            assert staying == set(inside), "the dial was turned on a dish that isn't making that turn"
            assert ready_at is None or now >= ready_at
            wanted = count(cells[0])
            assert wanted != celsius, "the dial is set to what it says already"
            celsius, turned_at, ready_at = wanted, now, now + minutes_to_reach(oven, celsius, wanted)
            assert times(cells[1]) == [ready_at], "the oven isn't ready when the sheet says"
        elif verb in ("In", "Stay"):
            batch, trays, (task, until) = cells[0], count(cells[1]), cells[2].split(" until ")
            assert (batch in inside) == (verb == "Stay")
            if verb == "Stay":
                assert inside[batch][1] == now, "a dish stays in before its last bake is over"
                done[batch].append(inside[batch])
            assert now >= ready_at or (verb == "Stay" and now == turned_at), "the oven wasn't ready"
            assert times(until)[0] >= ready_at, "a bake is over before its turn is"
            inside[batch] = (now, times(until)[0], task, "bake", celsius, verb == "Stay", trays)
            assert sum(bake[-1] for bake in inside.values()) <= oven["trays"], "too many trays"
        elif verb == "Out":
            assert inside[cells[0]][1] == now and inside[cells[0]][-1] == count(cells[1])
            done[cells[0]].append(inside.pop(cells[0]))
        else:
            assert verb == "Off" and not inside
            celsius = ROOM_CELSIUS
    assert not inside and last_verb == "Off", "the oven is left on"


def check_split(menu, dish, sizes):
    assert sum(sizes) == -(-dish["portions"] // dish["portions_per_tray"]), "trays are missing"
    room = max(oven["trays"] for oven in menu["ovens"]) if is_baked(dish["recipe"]) else sum(sizes)
    most = min(room, dish.get("max_trays", room))
    assert max(sizes) <= most, "a batch is too large"
    assert (len(sizes) - 1) * most < sum(sizes), "fewer batches would do"
    assert max(sizes) - min(sizes) <= 1, "the split isn't even"


def check_dish(menu, dish, batches, held):
    """Checks a dish's batches, and takes each hold that they need out of `held`."""
    check_split(menu, dish, [steps[0][-1] for steps in batches.values()])
    for batch, steps in batches.items():
        assert sum(end - start for start, end, *_ in held[batch]) <= largest_hold(dish["recipe"]), "a batch is held too long in all"
        due = [step[0] for step in steps[1:]] + times(menu["serve_at"])
        for (start, end, task, kind, celsius, stays_in, trays), wanted, next_start in zip(steps, dish["recipe"], due, strict=True):
            assert (task, kind, celsius, trays) == (wanted["task"], wanted["kind"], wanted.get("celsius"), steps[0][-1])
            assert stays_in == wanted.get("stays_in", False), "a dish stays in, or comes out, against its recipe"
            assert end - start == wanted["minutes"] + trays * wanted.get("minutes_per_tray", 0)
            assert 0 <= next_start - end <= longest_wait(menu, wanted), "a wait isn't allowed"
            if next_start - end > wanted.get("may_wait", 0):
                hold = (end, next_start, "Hold", "bake", menu["cupboard"]["celsius"], False, trays)
                assert hold in held[batch], "a dish is left out of the cupboard"
                held[batch].remove(hold)


def replay(menu, sheets):
    """Checks the sheets, and returns the first time that's on any of them."""
    done, held = collections.defaultdict(list), collections.defaultdict(list)
    for sheet in sheets:
        title, *lines = sheet.splitlines()
        rows = [re.split("  +", line) for line in lines if line != "Nothing to do."]
        if title.startswith("== Oven: "):
            [oven] = [oven for oven in menu["ovens"] if title.startswith(f"== Oven: {oven['name']},")]
            replay_oven(rows, oven, done)
        elif title.startswith("== Cupboard: "):
            replay_oven(rows, menu["cupboard"], held)
        else:
            replay_tasks(rows, "work" if title.startswith("== Cook: ") else "rest", done)
    titles = [f"== Cook: {cook} ==" for cook in menu["cooks"]]
    heated = [("Oven", oven) for oven in menu["ovens"]] + ([("Cupboard", menu["cupboard"])] if "cupboard" in menu else [])
    titles += [f"== {kind}: {oven['name']}, room for {oven['trays']:,} tray{'s' * (oven['trays'] > 1)} ==" for kind, oven in heated]
    assert [sheet.split("\n")[0] for sheet in sheets] in (titles, titles + ["== Left to itself =="])
    assert {batch.split(" (")[0] for batch in done} == {dish["name"] for dish in menu["dishes"]}
    for dish in menu["dishes"]:
        batches = {batch: sorted(steps) for batch, steps in done.items() if batch.split(" (")[0] == dish["name"]}
        check_dish(menu, dish, batches, held)
    assert not any(held.values()), "a dish is in the cupboard when it shouldn't be"
    return min(times("\n".join(sheets)))


def judge_holds(menu, batches, schedule):
    """Returns when the cupboard has to be switched on for each hold, and the verdict's lines about them."""
    holds = []
    for batch, slots in zip(batches, schedule, strict=True):
        for step, (start, _), due in zip(batch["steps"], slots, [start for start, _ in slots[1:]] + [0]):
            if "cupboard" in menu and step["may_wait"] < min(step["may_hold"], due - start - step["minutes"]):
                holds.append((batch["name"], step, (start + step["minutes"], due, batch["trays"])))
    openings, lines, stays = [], [], [stay for _, _, stay in holds]
    limits = {batch["name"]: largest_hold(batch["steps"]) for batch in batches}
    for name, step, (start, end, _) in holds:
        openings.append(start - minutes_to_reach(menu["cupboard"], ROOM_CELSIUS, menu["cupboard"]["celsius"]))
        if end - start > step["may_hold"]:
            lines.append(f'  {name} is held {end - start} min after "{step["task"]}", and may only be held {step["may_hold"]}.')
        if trays_at(stays, start) > menu["cupboard"]["trays"]:
            lines.append(f'  {name} has no room in the cupboard after "{step["task"]}".')
        own = [stay for other, _, stay in holds if other == name]
        total = sum(until - since for since, until, _ in own)
        if len(own) > 1 and own[-1][0] == start and total > limits[name]:
            lines.append(f"  {name} is held {total} min in all, and may only be held {limits[name]}.")
    return openings, lines


def old_schedule(menu):
    """Returns when the old planner's schedule opens the kitchen, whether it keeps the rules, and its faults in holding."""
    batches = planner.expand(menu)
    schedule = planner.book(menu, batches)
    openings, hold_faults = judge_holds(menu, batches, schedule)
    is_valid, diary = not hold_faults, collections.defaultdict(list)
    for batch, slots in zip(batches, schedule, strict=True):
        due = [start for start, _ in slots[1:]] + [0]
        last_celsius, last_number = None, None
        for step, (start, number), next_start in zip(batch["steps"], slots, due, strict=True):
            end = start + step["minutes"]
            before = last_celsius if step["stays_in"] else step["celsius"]
            is_valid &= 0 <= next_start - end <= longest_wait(menu, step)
            openings.append(start)
            if step["kind"] == "bake":
                oven = menu["ovens"][number]
                openings.append(start - minutes_to_reach(oven, ROOM_CELSIUS, before))
                is_valid &= batch["trays"] <= oven["trays"]
                is_valid &= not step["stays_in"] or number == last_number
                is_valid &= minutes_to_reach(oven, before, step["celsius"]) <= step["minutes"]
            if step["kind"] != "rest":
                diary[step["kind"], number].append((start, end, before, step["celsius"]))
            last_celsius, last_number = step["celsius"], number
    for (kind, number), entries in diary.items():
        for (_, end, _, current), (start, _, wanted, _) in itertools.pairwise(sorted(entries)):
            assert end <= start, "the old planner gives a cook or an oven one batch at a time"
            if kind == "bake":
                is_valid &= end + minutes_to_reach(menu["ovens"][number], current, wanted) <= start
    return times(menu["serve_at"])[0] + min(openings), is_valid, hold_faults


def suits(oven, trays, steps):
    """Whether an oven is large enough for a batch, and quick enough for the turns in these steps."""
    return trays <= oven["trays"] and all(
        minutes_to_reach(oven, step["celsius"], after["celsius"]) <= after["minutes"]
        for step, after in itertools.pairwise(steps)
        if after["stays_in"]
    )


def batch_without_oven(menu):
    for batch in planner.expand(menu):
        if is_baked(batch["steps"]) and not any(suits(oven, batch["trays"], batch["steps"]) for oven in menu["ovens"]):
            return batch
    return None


def longest_wait_for(menu, batch, step):
    return longest_wait(menu, step) if batch["trays"] <= menu.get("cupboard", {"trays": 0})["trays"] else step["may_wait"]


def is_in_its_own_way(menu, batch):
    """Whether two bakes in a row can only use one oven, which can't change temperature in time."""
    ovens = [oven for oven in menu["ovens"] if oven["trays"] >= batch["trays"]]
    return len(ovens) == 1 and any(
        step["kind"] == after["kind"] == "bake"
        and not after["stays_in"]
        and minutes_to_reach(ovens[0], step["celsius"], after["celsius"]) > longest_wait_for(menu, batch, step)
        for step, after in itertools.pairwise(batch["steps"])
    )


def last_stretches(menu, kind, batches):
    """For each step of a kind, the most minutes from its start to serving, with its own minutes and its trays."""
    for batch in batches:
        lead = 0
        for step in reversed(batch["steps"]):
            lead += longest_wait_for(menu, batch, step) + step["minutes"]
            if step["kind"] == kind:
                yield lead, step["minutes"], batch["trays"]


def has_too_much(menu, kind, room, batches):
    """Whether the work or baking that must fall in some last stretch is more than the cooks or ovens have room for."""
    loads = [(lead, minutes * (trays if kind == "bake" else 1)) for lead, minutes, trays in last_stretches(menu, kind, batches)]
    return any(sum(load for lead, load in loads if lead <= stretch) > stretch * room for stretch, _ in loads)


def has_no_time_for_both(menu, batches):
    """Whether two bakes don't fit in the only oven together, and neither can be early enough to go first."""
    return len(menu["ovens"]) == 1 and any(
        trays + other_trays > menu["ovens"][0]["trays"] and max(lead, other_lead) < minutes + other_minutes
        for (lead, minutes, trays), (other_lead, other_minutes, other_trays) in itertools.combinations(last_stretches(menu, "bake", batches), 2)
    )


def is_impossible(menu):
    """Whether a simple argument shows that no schedule is valid. Some impossible menus have none."""
    batches = planner.expand(menu)
    return (
        has_too_much(menu, "work", len(menu["cooks"]), batches)
        or has_too_much(menu, "bake", sum(oven["trays"] for oven in menu["ovens"]), batches)
        or has_no_time_for_both(menu, batches)
        or any(is_in_its_own_way(menu, batch) for batch in batches)
    )


def verdict(summary, which):
    """Returns the start that the program states for a schedule, and whether it calls it valid."""
    [line] = [line for line in summary.splitlines() if line.startswith(f"The {which} schedule starts at ")]
    assert line.endswith((" and keeps every rule.", ", but can't be used:"))
    return times(line)[0], line.endswith("every rule.")


def run_program(menu, effort, timeout=60):
    pathlib.Path("menu.json").write_text(json.dumps(menu))
    return subprocess.run([os.environ["PROGRAM"], "menu.json", "--effort", str(effort)], capture_output=True, encoding="utf-8", timeout=timeout)


def cook(menu, effort, timeout=60):
    return judge_run(menu, run_program(menu, effort, timeout))


def judge_run(menu, run):
    """Checks what the program printed, and says how the menu turned out."""
    if batch := batch_without_oven(menu):
        assert (run.returncode, run.stdout) == (2, "") and f'"{batch["name"].split(" (")[0]}"' in run.stderr, run.stderr
        return "refused"
    assert run.returncode in (0, 1), run.stderr
    summary, *sheets = run.stdout.split("\n\n")
    old_start, is_old_valid, hold_faults = old_schedule(menu)
    assert verdict(summary, "old") == (old_start, is_old_valid), "the old schedule is misreported"
    old_lines = summary.split("\nThe new schedule")[0].splitlines()
    assert [line for line in old_lines if " is held " in line or " the cupboard " in line] == hold_faults
    new_start, is_new_valid = verdict(summary, "new")
    if run.returncode == 1:
        assert not sheets and not is_old_valid and not is_new_valid, run.stdout
        return "impossible" if is_impossible(menu) else "missed"
    start = replay(menu, sheets)
    assert not is_impossible(menu), "the argument in is_impossible is unsound"
    is_new_used = is_new_valid and (not is_old_valid or new_start >= old_start)
    assert is_new_used or is_old_valid
    assert start == (new_start if is_new_used else old_start), "the sheets don't start at the stated time"
    decision = summary.splitlines()[-1]
    assert decision.startswith(f"These sheets follow the {'new' if is_new_used else 'old'} schedule")
    assert decision.endswith(f"Serve at {menu['serve_at']}.")
    if not is_old_valid:
        return "rescued"
    assert start >= old_start, "the kitchen starts earlier than it used to"
    return "later" if start > old_start else "same" if is_new_used else "kept"
