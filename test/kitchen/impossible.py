"""Simple arguments that a menu can't be cooked."""
import itertools

import planner

from .rules import is_baked, longest_wait, minutes_to_reach, suits


def batch_without_oven(menu):
    for batch in planner.expand(menu):
        if is_baked(batch["steps"]) and not any(suits(oven, batch["trays"], batch["steps"]) for oven in menu["ovens"]):
            return batch
    return None


def longest_wait_for(menu, batch, step):
    return longest_wait(menu, step) if batch["trays"] <= menu.get("cupboard", {"trays": 0})["trays"] else step["may_wait"]


def is_in_its_own_way(menu, batch):
    """Whether two bakes in a row can only use one oven, which can't change temperature in time."""
    ovens = [oven for oven in menu["ovens"] if oven["trays"] >= batch["trays"]]
    return len(ovens) == 1 and any(
        step["kind"] == after["kind"] == "bake"
        and not after["stays_in"]
        and minutes_to_reach(ovens[0], step["celsius"], after["celsius"]) > longest_wait_for(menu, batch, step)
        for step, after in itertools.pairwise(batch["steps"])
    )


def last_stretches(menu, kind, batches):
    """For each step of a kind, the most minutes from its start to serving, with its own minutes and its trays."""
    for batch in batches:
        lead = 0
        for step in reversed(batch["steps"]):
            lead += longest_wait_for(menu, batch, step) + step["minutes"]
            if step["kind"] == kind:
                yield lead, step["minutes"], batch["trays"]


def has_too_much(menu, kind, room, batches):
    """Whether the work or baking that must fall in some last stretch is more than the cooks or ovens have room for."""
    loads = [(lead, minutes * (trays if kind == "bake" else 1)) for lead, minutes, trays in last_stretches(menu, kind, batches)]
    return any(sum(load for lead, load in loads if lead <= stretch) > stretch * room for stretch, _ in loads)


def has_no_time_for_both(menu, batches):
    """Whether two bakes don't fit in the only oven together, and neither can be early enough to go first."""
    return len(menu["ovens"]) == 1 and any(
        trays + other_trays > menu["ovens"][0]["trays"] and max(lead, other_lead) < minutes + other_minutes
        for (lead, minutes, trays), (other_lead, other_minutes, other_trays) in itertools.combinations(last_stretches(menu, "bake", batches), 2)
    )


def is_impossible(menu):
    """Whether a simple argument shows that no schedule is valid. Some impossible menus have none."""
    batches = planner.expand(menu)
    return (
        has_too_much(menu, "work", len(menu["cooks"]), batches)
        or has_too_much(menu, "bake", sum(oven["trays"] for oven in menu["ovens"]), batches)
        or has_no_time_for_both(menu, batches)
        or any(is_in_its_own_way(menu, batch) for batch in batches)
    )
