"""The Python side of old_planner.stet. It only converts values to and from the old planner's dicts."""
from stet import Need, OldPlan, Place, Slot, Step


def fields(record, *names):
    return {name: getattr(record, name) for name in names}


def old_step(step):
    return {**fields(step, "task", "minutes", "minutes_per_tray", "celsius", "may_wait", "may_hold", "stays_in"), "kind": step.kind.name}


def old_dish(dish):
    return {**fields(dish, "name", "portions", "portions_per_tray", "max_trays"), "recipe": [old_step(step) for step in dish.recipe]}


def old_menu(menu):
    return {
        "cooks": menu.cooks,
        "ovens": [fields(oven, "name", "trays", "heats_per_minute", "cools_per_minute") for oven in menu.ovens],
        "dishes": [old_dish(dish) for dish in menu.dishes],
    }


def need_and_place(step, number):
    if step["kind"] == "work":
        return Need.hands, Place.cook(number)
    if step["kind"] == "bake":
        return Need.heat(step["celsius"]), Place.oven(number)
    return Need.nothing, Place.counter


def plan(menu):
    # This file is loaded before main starts, when a failure would end the run with a wrong menu's code.
    import planner

    menu = old_menu(menu)
    batches = planner.expand(menu)
    steps, slots = [], []
    for batch, bookings in zip(batches, planner.book(menu, batches), strict=True):
        last_celsius = None
        for step, (start, number) in zip(batch["steps"], bookings, strict=True):
            need, place = need_and_place(step, number)
            is_last = step is batch["steps"][-1]
            stays_in_from = last_celsius if step["stays_in"] else None
            last_celsius = step["celsius"]
            steps.append(Step(batch["name"], step["task"], batch["trays"], step["minutes"], need, step["may_wait"], is_last, stays_in_from, step["may_hold"]))
            slots.append(Slot(start, place))
    return OldPlan(steps, slots)
