"""Draws random menus. A seed always gives the same menu, and the scripts' tallies rely on that."""
import random

from .rules import is_baked


def random_menu(seed, dishes, cooks, ovens, patience):
    """`patience` is the longest wait that a step may allow, in minutes."""
    rng = random.Random(seed)

    def step(number, is_last):
        kind = rng.choice(["work", "work", "bake", "rest"])
        may_wait = rng.randint(patience // 4, patience) if is_last else rng.choice([0, 15, 60, patience])
        extra = {"bake": {"celsius": rng.choice([150, 180, 200])}, "work": {"minutes_per_tray": rng.randint(0, 4)}}
        return {"task": f"Step {number}", "kind": kind, "minutes": rng.randint(1, 40), "may_wait": may_wait, **extra.get(kind, {})}

    def dish(number):
        length = rng.randint(1, 4)
        recipe = [step(at, at == length - 1) for at in range(length)]
        return {"name": f"Dish {number}", "portions": rng.randint(1, 60), "portions_per_tray": 10, "recipe": recipe}

    def oven(number):
        rates = {"heats_per_minute": rng.randint(5, 20), "cools_per_minute": rng.randint(2, 9)}
        return {"name": f"Oven {number}", "trays": rng.randint(2, 6), **rates}

    return {
        "serve_at": rng.choice(["18:00", "00:30"]),
        "cooks": [f"Cook {number}" for number in range(cooks)],
        "ovens": [oven(number) for number in range(ovens)],
        "dishes": [dish(number) for number in range(dishes)],
    }


def family_menu(seed, dishes, patience):
    """A random menu for the family's three cooks and two ovens or, for many seeds, for fewer.

    The two cycles have different lengths, so any 35 seeds in a row give every mix of cooks and ovens.
    """
    cooks = (3, 3, 2, 2, 1)[seed % 5]
    ovens = (2, 2, 2, 2, 2, 1, 1)[seed % 7]
    return random_menu(seed, dishes, cooks, ovens, patience)


def add_stays(menu, seed):
    """Follows most bakes with one or two that stay in. Some of those are too short for their turn."""
    rng = random.Random(seed)
    for dish in menu["dishes"]:
        recipe = []
        for step in dish["recipe"]:
            recipe.append(step)
            for _ in range(rng.choice([0, 1, 1, 2]) if step["kind"] == "bake" else 0):
                length = {"minutes": rng.randint(8, 40), "minutes_per_tray": rng.randint(0, 2)}
                recipe.append({**recipe[-1], **length, "celsius": rng.choice([150, 180, 200]), "stays_in": True})
                recipe[-2]["may_wait"] = 0
        dish["recipe"] = recipe
    return menu


def add_cupboard(menu, seed):
    """Lets about half of the steps be held, and cuts the wait of most of those. Some gain nothing by it."""
    rng = random.Random(seed)
    rates = {"heats_per_minute": rng.randint(1, 9), "cools_per_minute": rng.randint(1, 3)}
    menu["cupboard"] = {"name": "Box", "trays": rng.randint(2, 12), "celsius": rng.randint(63, 90), **rates}
    for dish in menu["dishes"]:
        for step, after in zip(dish["recipe"], dish["recipe"][1:] + [{}]):
            if not after.get("stays_in") and rng.random() < 0.5:
                step["may_hold"] = rng.choice([30, step["may_wait"], step["may_wait"] + 30])
                step["may_wait"] //= rng.choice([1, 2, 10])
    return menu


def add_max_trays(menu, seed):
    """Limits the batches of most baked dishes. Some of the limits are more than any oven holds."""
    rng = random.Random(seed)
    for dish in menu["dishes"]:
        if is_baked(dish["recipe"]) and rng.random() < 0.8:
            dish["max_trays"] = rng.choice([1, 2, 2, 3, 4, 7])
    return menu
