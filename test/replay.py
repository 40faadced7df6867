#!/usr/bin/env python3
"""Cooks random menus from the printed sheets alone, and checks the rules against the menu file.

It shares no code with the program, so it also covers the expansion, the glue and the printing.
"""
import collections
import json
import os
import pathlib
import random
import re
import subprocess

TIME = r"(\d\d):(\d\d)(?: \(([\d,]+) days? before\))?"


def random_menu(seed, dishes, cooks, ovens, patience):
    rng = random.Random(seed)

    def step(number, is_last):
        kind = rng.choice(["work", "work", "bake", "rest"])
        may_wait = rng.randint(patience // 4, patience) if is_last else rng.choice([0, 15, 60, patience])
        extra = {"bake": {"celsius": rng.choice([150, 180, 200])}, "work": {"minutes_per_tray": rng.randint(0, 4)}}
        return {"task": f"Step {number}", "kind": kind, "minutes": rng.randint(1, 40), "may_wait": may_wait, **extra.get(kind, {})}

    def dish(number):
        length = rng.randint(1, 4)
        recipe = [step(at, at == length - 1) for at in range(length)]
        return {"name": f"Dish {number}", "portions": rng.randint(1, 60), "portions_per_tray": 10, "recipe": recipe}

    def oven(number):
        rates = {"heats_per_minute": rng.randint(5, 20), "cools_per_minute": rng.randint(2, 9)}
        return {"name": f"Oven {number}", "trays": rng.randint(2, 6), **rates}

    return {
        "serve_at": rng.choice(["18:00", "00:30"]),
        "cooks": [f"Cook {number}" for number in range(cooks)],
        "ovens": [oven(number) for number in range(ovens)],
        "dishes": [dish(number) for number in range(dishes)],
    }


def count(text):
    return int(text.split()[0].replace(",", ""))


def times(text):
    return [int(hour) * 60 + int(minute) - 1440 * count(days or "0") for hour, minute, days in re.findall(TIME, text)]


def replay_tasks(rows, kind, done):
    free_at = float("-inf")
    for span, batch, task, trays in rows:
        start, end = times(span)
        assert kind == "rest" or start >= free_at, "a cook has two jobs at once"
        free_at = end
        done[batch].append((start, end, task, kind, None, count(trays)))


def replay_oven(rows, oven, done):
    celsius, ready_at, now, inside = 20, None, float("-inf"), {}
    for when, verb, *cells in rows:
        assert times(when)[0] >= now, "the sheet is out of order"
        [now] = times(when)
        if verb in ("On", "Set"):
            assert not inside, "the dial was turned on a dish"
            assert ready_at is None or now >= ready_at
            wanted = count(cells[0])
            rate = oven["heats_per_minute" if wanted > celsius else "cools_per_minute"]
            celsius, ready_at = wanted, now + abs(wanted - celsius) / rate
        elif verb == "In":
            assert now >= ready_at, "the oven wasn't ready"
            inside[cells[0]] = (now, times(cells[2])[0], cells[2].split(" until ")[0], "bake", celsius, count(cells[1]))
            assert sum(bake[-1] for bake in inside.values()) <= oven["trays"], "too many trays"
        elif verb == "Out":
            assert inside[cells[0]][1] == now
            done[cells[0]].append(inside.pop(cells[0]))
        else:
            assert verb == "Off" and not inside
    assert not inside


def check_dish(dish, batches, serve_at):
    assert sum(steps[0][-1] for steps in batches) == -(-dish["portions"] // dish["portions_per_tray"]), "trays are missing"
    for steps in batches:
        due = [step[0] for step in steps[1:]] + [serve_at]
        for (start, end, task, kind, celsius, trays), wanted, next_start in zip(steps, dish["recipe"], due, strict=True):
            assert (task, kind, celsius, trays) == (wanted["task"], wanted["kind"], wanted.get("celsius"), steps[0][-1])
            assert end - start == wanted["minutes"] + trays * wanted.get("minutes_per_tray", 0)
            assert 0 <= next_start - end <= wanted.get("may_wait", 0), "a wait isn't allowed"


def replay(menu, sheets):
    """Checks the sheets, and returns the first time that's on any of them."""
    done = collections.defaultdict(list)
    for sheet in sheets:
        title, *lines = sheet.splitlines()
        rows = [re.split("  +", line) for line in lines if line != "Nothing to do."]
        if title.startswith("== Oven: "):
            [oven] = [oven for oven in menu["ovens"] if title.startswith(f"== Oven: {oven['name']},")]
            replay_oven(rows, oven, done)
        else:
            replay_tasks(rows, "work" if title.startswith("== Cook: ") else "rest", done)
    assert sum(sheet.startswith(("== Cook: ", "== Oven: ")) for sheet in sheets) == len(menu["cooks"] + menu["ovens"])
    for dish in menu["dishes"]:
        batches = [sorted(steps) for batch, steps in done.items() if batch.split(" (")[0] == dish["name"]]
        check_dish(dish, batches, times(menu["serve_at"])[0])
    return min(times("\n".join(sheets)))


def cook(menu, effort):
    """Runs the program, checks what it prints, and says how the menu turned out."""
    pathlib.Path("menu.json").write_text(json.dumps(menu))
    run = subprocess.run([os.environ["PROGRAM"], "menu.json", "--effort", str(effort)], capture_output=True, encoding="utf-8", timeout=60)
    summary, *sheets = run.stdout.split("\n\n")
    old = summary.split("\n")[0]
    is_old_valid = old.endswith("keeps every rule.")
    if run.returncode == 1:
        assert not sheets and not is_old_valid, run.stdout
        return "stuck"
    assert run.returncode == 0, run.stderr
    start = replay(menu, sheets)
    if not is_old_valid:
        return "rescued"
    assert start >= times(old)[0], "the kitchen starts earlier than it used to"
    return "later" if start > times(old)[0] else "same"


outcomes = collections.Counter()
for seed in range(120):
    menu = random_menu(seed, dishes=1 + seed % 12, cooks=3 - seed % 5 // 2, ovens=2 - seed % 7 // 5, patience=360)
    print("seed", seed)
    # With no search at all, the old schedule is sometimes the one that's printed.
    outcomes[cook(menu, effort=0 if seed % 11 == 0 else 3)] += 1
print(outcomes)
assert outcomes["later"] >= 30 and outcomes["rescued"] >= 30, "the menus no longer try much"

wedding = json.loads((pathlib.Path(__file__).resolve().parent.parent / "examples/wedding.json").read_text())
assert cook(wedding, effort=100) == "rescued"
assert cook(random_menu(0, dishes=120, cooks=30, ovens=20, patience=360), effort=10) != "stuck"


def one_dish(portions, *recipe):
    oven = {"name": "Oven", "trays": portions, "heats_per_minute": 1, "cools_per_minute": 1}
    dish = {"name": "Dish", "portions": portions, "portions_per_tray": 1, "recipe": recipe}
    return {"serve_at": "18:00", "cooks": ["Cook"], "ovens": [oven], "dishes": [dish]}


MOST = 65535
longest = {"task": "Step", "minutes": MOST, "minutes_per_tray": MOST, "may_wait": MOST}
assert cook(one_dish(MOST, {**longest, "kind": "work"}, {**longest, "kind": "bake", "celsius": MOST}), effort=1) == "same"

# This dish is always a minute in its own way, so it's moved earlier a minute at a time for 90 days.
bake = {"task": "Bake", "kind": "bake", "minutes": 1}
rest = {"task": "Rest", "kind": "rest", "minutes": 1, "may_wait": MOST}
assert cook(one_dish(1, {**bake, "celsius": 181}, {**bake, "celsius": 180, "may_wait": MOST}, rest), effort=1) == "stuck"
