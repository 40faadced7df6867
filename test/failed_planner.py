#!/usr/bin/env python3
"""Makes the old planner fail under the built program, and checks how the run ends."""
import json
import os
import pathlib
import shutil
import signal
import subprocess
import time

EXAMPLES = pathlib.Path(__file__).resolve().parent.parent / "examples"
PROGRAM = pathlib.Path(os.environ["PROGRAM"])


def start(program, menu):
    return subprocess.Popen([program, menu, "--effort", "0"], stdout=subprocess.PIPE, stderr=subprocess.PIPE, encoding="utf-8")


def expect_failed_planner(run):
    stdout, stderr = run.communicate(timeout=60)
    assert (run.returncode, stdout) == (3, ""), f"it ended with {run.returncode}: {stderr}"
    assert stderr.splitlines()[-1].startswith("ovens: the old planner failed: "), stderr


def processes_under(parent):
    """Yields the id of each process below this one, and whether it has had a second of processor time."""
    for line in subprocess.check_output(["ps", "-A", "-o", "ppid=,pid=,time="], text=True).splitlines():
        above, pid, used = line.split()
        if int(above) == parent:
            yield int(pid), float(used.split(":")[-1]) >= 1
            yield from processes_under(int(pid))


def kill_planner_at_work(run):
    while not (busy := [pid for pid, is_busy in processes_under(run.pid) if is_busy]):
        assert run.poll() is None, "the run was over before its planner could be killed"
        time.sleep(0.1)
    os.kill(busy[0], signal.SIGKILL)


# These keep the old planner busy for many seconds.
menu = json.loads((EXAMPLES / "wedding.json").read_text())
recipe = [
    {"task": "Shape", "kind": "work", "minutes": 10, "may_wait": 30},
    {"task": "Bake", "kind": "bake", "minutes": 100, "celsius": 180},
    {"task": "Cool", "kind": "rest", "minutes": 20, "may_wait": 20160},
]
menu["dishes"] = [{"name": name, "portions": 400, "portions_per_tray": 1, "recipe": recipe} for name in ("Rolls", "Buns")]
pathlib.Path("menu.json").write_text(json.dumps(menu))
run = start(PROGRAM, "menu.json")
kill_planner_at_work(run)
expect_failed_planner(run)

# The rest run a copy of the program, whose planner.py is replaced.
copy = pathlib.Path(shutil.copy(PROGRAM, ".")).resolve()
folder = pathlib.Path(shutil.copytree(f"{PROGRAM}.foreign", f"{copy}.foreign", symlinks=True))
[planner] = folder.glob("*/project/planner.py")
shutil.rmtree(planner.parent / "__pycache__")

planner.write_bytes(planner.read_bytes()[:900])
expect_failed_planner(start(copy, EXAMPLES / "supper.json"))

ENDINGS = [
    "raise MemoryError",
    "raise KeyboardInterrupt",
    "sys.exit(0)",
    "os._exit(0)",
    "os._exit(2)",
    "os.abort()",
    "signal.raise_signal(signal.SIGKILL)",
]

# Each comes as the planner is loaded, and then as it plans.
for line in ENDINGS + [f"def expand(menu): {ending}" for ending in ENDINGS]:
    print(line)
    planner.write_text(f"import os, signal, sys\n{line}\n")
    expect_failed_planner(start(copy, EXAMPLES / "supper.json"))

planner.unlink()
expect_failed_planner(start(copy, EXAMPLES / "supper.json"))

# Without the folder, the runtime ends the run before main starts, with the code that README.md gives.
shutil.rmtree(folder)
run = start(copy, EXAMPLES / "supper.json")
stdout, stderr = run.communicate(timeout=60)
assert (run.returncode, stdout) == (2, "") and stderr.startswith("stopped: the foreign module src/old_planner can't start"), stderr
