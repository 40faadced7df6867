#!/usr/bin/env python3
"""Requires sheets for menus that are known to have a valid schedule."""
import collections
import sys

sys.dont_write_bytecode = True
from kitchen.cookable import HARD_SEEDS, cookable_menu
from kitchen.judge import cook


def cook_within(menu, efforts):
    """Tries the lower efforts first, since they're quick and usually enough."""
    for effort in efforts:
        outcome = cook(menu, effort)
        assert outcome != "impossible", "the argument in is_impossible is unsound"
        if outcome != "missed":
            break
    return outcome


for slack, has_stays, has_cupboard, efforts, may_miss in [
    (15, False, False, (3, 20), ()),
    (0, False, False, (3, 20, 100), HARD_SEEDS),
    (15, True, False, (3, 20), ()),
    (0, True, False, (3, 20, 100), ()),
    (15, True, True, (3, 20), ()),
    (0, False, True, (3, 20, 100), ()),
]:
    outcomes = collections.Counter()
    for seed in range(90):
        print("slack", slack, "stays", has_stays, "cupboard", has_cupboard, "seed", seed)
        outcome = cook_within(cookable_menu(seed, slack, has_stays, has_cupboard), efforts)
        assert outcome != "refused", "every batch has an oven that suits it"
        assert outcome != "missed" or seed in may_miss, "this menu has a valid schedule, and none was found"
        outcomes[outcome] += 1
    print(outcomes)
    assert outcomes["rescued"] >= 70, "the old planner can cook too many of these for them to try the search"
