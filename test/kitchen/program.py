"""Runs the built program, and reads the numbers, times and verdicts that it prints."""
import json
import os
import pathlib
import re
import subprocess

TIME = r"(\d\d):(\d\d)(?: \(([\d,]+) days? before\))?"


def run_program(menu, effort, timeout=60):
    pathlib.Path("menu.json").write_text(json.dumps(menu))
    return subprocess.run([os.environ["PROGRAM"], "menu.json", "--effort", str(effort)], capture_output=True, encoding="utf-8", timeout=timeout)


def count(text):
    return int(text.split()[0].replace(",", ""))


def times(text):
    return [int(hour) * 60 + int(minute) - 1440 * count(days or "0") for hour, minute, days in re.findall(TIME, text)]


def verdict(summary, which):
    """Returns the start that the program states for a schedule, and whether it calls it valid."""
    [line] = [line for line in summary.splitlines() if line.startswith(f"The {which} schedule starts at ")]
    assert line.endswith((" and keeps every rule.", ", but can't be used:"))
    return times(line)[0], line.endswith("every rule.")
