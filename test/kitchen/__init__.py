"""What the scripts in test/ share. It draws menus, runs the built program and judges what that prints.

It shares no code with the Stet program, on purpose, so it also covers the expansion, the glue and
the printing. Nothing that the program says about either schedule is taken on trust.
"""
import pathlib
import sys

PROJECT = pathlib.Path(__file__).resolve().parents[2]

# The modules here import the old planner.
sys.path.insert(0, str(PROJECT / "legacy"))
