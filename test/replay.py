#!/usr/bin/env python3
"""Cooks random menus, and the largest ones, from the sheets that the built program prints."""
import collections
import json
import random
import sys

sys.dont_write_bytecode = True
from kitchen import PROJECT
from kitchen.judge import cook
from kitchen.menus import add_cupboard, add_max_trays, add_stays, family_menu, random_menu


def plain(seed):
    return family_menu(seed, dishes=1 + seed % 12, patience=360)


def with_stays(seed):
    """These bake for about twice as long, so they may wait twice as long too."""
    return add_stays(family_menu(seed, dishes=1 + seed % 12, patience=720), seed)


def with_cupboard(seed):
    """Every other one of these has dishes that stay in too."""
    menu = family_menu(seed, dishes=1 + seed % 12, patience=720)
    return add_cupboard(add_stays(menu, seed) if seed % 2 else menu, seed)


def with_max_trays(seed):
    """Half of these have dishes that stay in, and a third have a cupboard."""
    menu = family_menu(seed, dishes=1 + seed % 8, patience=1440)
    menu = add_stays(menu, seed) if seed % 2 else menu
    return add_max_trays(menu if seed % 3 else add_cupboard(menu, seed), seed)


def cook_all(draw, seeds, at_least):
    """Each menu has to get sheets or be shown to have none, and each outcome in `at_least` has to come up that often."""
    outcomes = collections.Counter()
    for seed in seeds:
        print(draw.__name__, "seed", seed)
        outcome = cook(draw(seed), effort=3)
        assert outcome != "missed", "no schedule was found, and nothing shows that there's none"
        outcomes[outcome] += 1
    print(outcomes)
    assert all(outcomes[outcome] >= count for outcome, count in at_least.items()), "the menus no longer try much"


cook_all(plain, range(120), at_least={"later": 30, "rescued": 30})
cook_all(with_stays, range(120), at_least={"later": 30, "rescued": 30, "refused": 1})
cook_all(with_cupboard, range(120), at_least={"later": 30, "rescued": 30})
cook_all(with_max_trays, range(60), at_least={"later": 10, "rescued": 10})

# With no search at all, the old schedule is sometimes the one that's printed.
unsearched = [cook(plain(seed), effort=0) for seed in range(0, 120, 11)]
assert "kept" in unsearched, "no menu tries the old schedule's sheets"

# The doubled wedding needs its cupboard, and gets sheets however its dishes are listed.
big_wedding = json.loads((PROJECT / "examples/big_wedding.json").read_text())
assert cook(big_wedding, effort=100) == "rescued"
assert cook({key: value for key, value in big_wedding.items() if key != "cupboard"}, effort=10) in ("missed", "impossible")
for seed in range(10):
    random.Random(seed).shuffle(big_wedding["dishes"])
    assert cook(big_wedding, effort=10) == "rescued"

wedding = json.loads((PROJECT / "examples/wedding.json").read_text())
assert cook(wedding, effort=100) == "rescued"
assert cook(random_menu(0, dishes=120, cooks=30, ovens=20, patience=360), effort=10) == "rescued"
assert cook(add_stays(random_menu(0, dishes=120, cooks=30, ovens=20, patience=720), 0), effort=10) == "rescued"
assert cook(add_cupboard(random_menu(0, dishes=120, cooks=30, ovens=20, patience=720), 0), effort=10) == "rescued"


def one_dish(portions, *recipe):
    oven = {"name": "Oven", "trays": portions, "heats_per_minute": 1, "cools_per_minute": 1}
    dish = {"name": "Dish", "portions": portions, "portions_per_tray": 1, "recipe": recipe}
    return {"serve_at": "18:00", "cooks": ["Cook"], "ovens": [oven], "dishes": [dish]}


MOST = 65535
longest = {"task": "Step", "minutes": MOST, "minutes_per_tray": MOST, "may_wait": MOST}
assert cook(one_dish(MOST, {**longest, "kind": "work"}, {**longest, "kind": "bake", "celsius": MOST}), effort=1) == "same"

# This dish is always a minute in its own way, so it's moved earlier a minute at a time for 90 days.
bake = {"task": "Bake", "kind": "bake", "minutes": 1}
rest = {"task": "Rest", "kind": "rest", "minutes": 1, "may_wait": MOST}
assert cook(one_dish(1, {**bake, "celsius": 181}, {**bake, "celsius": 180, "may_wait": MOST}, rest), effort=1) == "impossible"

# The most batches that a dish can have, none of which can wait between its steps.
rolls = one_dish(100, {"task": "Shape", "kind": "work", "minutes": 10}, {**bake, "minutes": 10, "celsius": 200, "may_wait": MOST})
rolls["ovens"][0]["trays"] = 1
assert cook(rolls, effort=1) == "same"

# Two such dishes are the most that a menu can have.
assert cook({**rolls, "dishes": [{**rolls["dishes"][0], "name": name} for name in ("Rolls", "Buns")]}, effort=1) == "same"

# The same rolls are all held instead, in a cupboard that's as hot and slow as can be, with no tray to spare.
rolls["dishes"][0]["recipe"][1].update(may_wait=0, may_hold=MOST)
rolls["cupboard"] = {"name": "Box", "trays": 99, "celsius": MOST, "heats_per_minute": 1, "cools_per_minute": 1}
assert cook(rolls, effort=1) == "same"

# The longest turn that can be asked for, and a dish that stays in for 200 turns.
assert cook(one_dish(1, {**bake, "celsius": 21}, {**bake, "minutes": MOST, "celsius": MOST, "stays_in": True}), effort=1) == "same"
turns = [{**bake, "celsius": 180 + at % 2, "stays_in": at > 0} for at in range(201)]
assert cook(one_dish(1, *turns), effort=1) == "same"
