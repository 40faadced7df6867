"""Judges a whole run: its exit code, its verdicts, its choice of schedule and its sheets."""
from .impossible import batch_without_oven, is_impossible
from .old_schedule import old_schedule
from .program import run_program, verdict
from .sheets import replay


def cook(menu, effort, timeout=60):
    return judge_run(menu, run_program(menu, effort, timeout))


def judge_run(menu, run):
    """Checks what the program printed, and says how the menu turned out.

    refused     A batch has no oven that suits it.
    impossible  There are no sheets, and no schedule is valid.
    missed      There are no sheets, and nothing shows that no schedule is valid.
    rescued     There are sheets, though the old schedule is invalid.
    later       The new schedule starts later than a valid old one.
    same        The new schedule starts with a valid old one.
    kept        The sheets follow the old schedule.
    """
    if batch := batch_without_oven(menu):
        assert (run.returncode, run.stdout) == (2, "") and f'"{batch["name"].split(" (")[0]}"' in run.stderr, run.stderr
        return "refused"
    assert run.returncode in (0, 1), run.stderr
    summary, *sheets = run.stdout.split("\n\n")
    old_start, is_old_valid, hold_faults = old_schedule(menu)
    assert verdict(summary, "old") == (old_start, is_old_valid), "the old schedule is misreported"
    old_lines = summary.split("\nThe new schedule")[0].splitlines()
    assert [line for line in old_lines if " is held " in line or " the cupboard " in line] == hold_faults
    new_start, is_new_valid = verdict(summary, "new")
    if run.returncode == 1:
        assert not sheets and not is_old_valid and not is_new_valid, run.stdout
        return "impossible" if is_impossible(menu) else "missed"
    start = replay(menu, sheets)
    assert not is_impossible(menu), "the argument in is_impossible is unsound"
    is_new_used = is_new_valid and (not is_old_valid or new_start >= old_start)
    assert is_new_used or is_old_valid
    assert start == (new_start if is_new_used else old_start), "the sheets don't start at the stated time"
    decision = summary.splitlines()[-1]
    assert decision.startswith(f"These sheets follow the {'new' if is_new_used else 'old'} schedule")
    assert decision.endswith(f"Serve at {menu['serve_at']}.")
    if not is_old_valid:
        return "rescued"
    assert start >= old_start, "the kitchen starts earlier than it used to"
    return "later" if start > old_start else "same" if is_new_used else "kept"
