#!/usr/bin/env python3
"""Compares what a menu gets with min_saving, with what it gets without that and without a cupboard."""
import collections
import json
import re
import sys

sys.dont_write_bytecode = True
from kitchen import PROJECT
from kitchen.cookable import cookable_menu
from kitchen.judge import judge_run
from kitchen.menus import add_cupboard, add_stays, family_menu, random_menu
from kitchen.old_schedule import old_schedule
from kitchen.program import run_program, verdict

MOST = 65535

# `start` is the first time on the sheets, or None if there are none. `saving` is from the line that gives it.
Printed = collections.namedtuple("Printed", "text start holds saving")


def printed(menu, effort):
    """Runs the program, and cooks the menu from its sheets."""
    run = run_program(menu, effort)
    judge_run(menu, run)
    if run.returncode != 0:
        assert "Holding food" not in run.stdout
        return Printed(run.stdout, None, False, 0)
    start, _ = verdict(run.stdout, "new" if "These sheets follow the new" in run.stdout else "old")
    line = re.search(r"\nHolding food would save only ([1-9]\d*) min, so the cupboard stays off\.\nThese sheets follow the new ", run.stdout)
    assert run.stdout.count("Holding food") == bool(line)
    return Printed(run.stdout, start, "Hold until" in run.stdout, int(line[1]) if line else 0)


def with_min_saving(menu, minutes):
    return {**menu, "cupboard": {**menu["cupboard"], "min_saving": minutes}}


def with_optional_cupboard(menu):
    """Lets every step be held for long, on a menu that can be cooked without."""
    for dish in menu["dishes"]:
        for step in dish["recipe"]:
            step["may_hold"] = step["may_wait"] + 240
    return {**menu, "cupboard": {"name": "Box", "trays": 20, "celsius": 70, "heats_per_minute": 10, "cools_per_minute": 1}}


def compare(menu, effort):
    """Tries the largest min_saving, and those on each side of the saving. Says how the largest turned out."""
    usual = printed(menu, effort)
    bare = printed({key: value for key, value in menu.items() if key != "cupboard"}, effort)
    got = printed(with_min_saving(menu, MOST), effort)
    assert usual.saving == bare.saving == 0

    unheld_starts = [run.start for run in (usual, bare) if run.start is not None and not run.holds]
    old_start, is_old_valid, _ = old_schedule(menu)
    if not unheld_starts or is_old_valid and old_start > max(unheld_starts):
        assert got == usual, "the output changed, though the cupboard can't be left off"
        return "no sheets" if usual.start is None else "outranked" if unheld_starts else "needed"

    assert not got.holds and got.start == max(unheld_starts)
    assert got.saving == (0 if usual.start is None else max(usual.start - got.start, 0))
    assert printed(with_min_saving(menu, got.saving + 1), effort) == got
    if got.saving > 0:
        assert printed(with_min_saving(menu, got.saving), effort) == usual
    return "given up" if got.saving > 0 else "no saving"


# With no effort, the old schedule is often the best, and the two searches differ the most.
outcomes = collections.Counter()
for seed in range(60):
    menu = family_menu(seed, dishes=2 + seed % 7, patience=720)
    print("seed", seed)
    outcomes[compare(add_cupboard(add_stays(menu, seed) if seed % 2 else menu, seed), effort=seed % 3)] += 1
    outcomes[compare(cookable_menu(seed, slack=15 * (seed % 2), has_cupboard=True), effort=seed % 3)] += 1
    outcomes[compare(with_optional_cupboard(cookable_menu(seed, slack=0)), effort=seed % 3)] += 1
print(outcomes)
assert all(outcomes[outcome] >= 3 for outcome in ("no sheets", "outranked", "needed", "given up", "no saving")), "the menus no longer try much"

big_wedding = json.loads((PROJECT / "examples/big_wedding.json").read_text())
assert printed(with_min_saving(big_wedding, 10), effort=100) == printed(big_wedding, effort=100)

# With five eighths of its portions, holding would only save a minute.
for dish in big_wedding["dishes"]:
    dish["portions"] = -(-dish["portions"] * 5 // 8)
smaller = printed(with_min_saving(big_wedding, 10), effort=100)
assert (smaller.start, smaller.holds, smaller.saving) == (14 * 60 + 30, False, 1)

assert compare(add_cupboard(random_menu(0, dishes=120, cooks=30, ovens=20, patience=720), 0), effort=1) != "no sheets"
