# The old planner needs no packages.
# files: legacy/planner.py
