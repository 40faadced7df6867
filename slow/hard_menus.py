#!/usr/bin/env python3
"""Checks that a higher --effort finds schedules that the usual one misses.

Run it from an empty folder, with the built program's path in PROGRAM.
"""
import pathlib
import sys

sys.dont_write_bytecode = True
sys.path.insert(0, str(pathlib.Path(__file__).resolve().parent.parent / "test"))
from kitchen.cookable import HARD_SEEDS, HARD_SEEDS_WITH_CUPBOARD, cookable_menu
from kitchen.judge import cook

for has_cupboard, seeds in [(False, HARD_SEEDS), (True, HARD_SEEDS_WITH_CUPBOARD)]:
    for seed in seeds:
        assert cook(cookable_menu(seed, slack=0, has_cupboard=has_cupboard), effort=2000, timeout=600) == "rescued", seed
print("passed")
