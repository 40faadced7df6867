#!/usr/bin/env python3
"""Checks that a higher --effort finds the schedules that test/finds_schedules.py may miss.

Run it from an empty folder, with the built program's path in PROGRAM.
"""
import pathlib
import sys

sys.dont_write_bytecode = True
sys.path.insert(0, str(pathlib.Path(__file__).resolve().parent.parent / "test"))
from cookable import HARD_SEEDS, cookable_menu
from kitchen import cook

for seed in HARD_SEEDS:
    assert cook(cookable_menu(seed, slack=0), effort=2000, timeout=600) == "rescued", seed
print("passed")
