#!/usr/bin/env python3
"""Pins down what the old planner does, including its faults."""
import pathlib
import sys
import unittest

sys.dont_write_bytecode = True
sys.path.insert(0, str(pathlib.Path(__file__).resolve().parent.parent / "legacy"))
import planner


def menu(*dishes):
    oven = {"name": "Big", "trays": 4, "heats_per_minute": 10, "cools_per_minute": 5}
    return {"cooks": ["Ana"], "ovens": [oven], "dishes": dishes}


def dish(*recipe, portions=10):
    return {"name": "Pie", "portions": portions, "portions_per_tray": 10, "recipe": recipe}


def step(kind, minutes, **rest):
    return {"task": kind, "kind": kind, "minutes": minutes, **rest}


def book(*dishes):
    return planner.book(menu(*dishes), planner.expand(menu(*dishes)))


class Expanding(unittest.TestCase):
    def test_work_grows_with_the_trays(self):
        [batch] = planner.expand(menu(dish(step("work", 10, minutes_per_tray=4), portions=21)))
        self.assertEqual((batch["trays"], batch["steps"][0]["minutes"]), (3, 22))

    def test_a_dish_too_large_for_any_oven_is_split_evenly(self):
        batches = planner.expand(menu(dish(step("bake", 30, celsius=180), portions=50)))
        self.assertEqual([(b["name"], b["trays"]) for b in batches], [("Pie (1 of 2)", 3), ("Pie (2 of 2)", 2)])

    def test_a_dish_is_split_for_the_smaller_of_max_trays_and_the_oven(self):
        for most, sizes in [(2, [2, 2, 2, 1]), (3, [3, 2, 2]), (7, [4, 3])]:
            pie = {**dish(step("bake", 30, celsius=180), portions=70), "max_trays": most}
            self.assertEqual([b["trays"] for b in planner.expand(menu(pie))], sizes)

    def test_a_cold_dish_is_never_split(self):
        self.assertEqual([b["trays"] for b in planner.expand(menu(dish(step("work", 5), portions=90)))], [9])


class Booking(unittest.TestCase):
    def test_a_lone_dish_ends_at_serving_time(self):
        pie = dish(step("work", 10), step("bake", 30, celsius=180), step("rest", 5))
        self.assertEqual(book(pie), [[(-45, 0), (-35, 0), (-5, None)]])

    def test_an_oven_is_never_shared(self):
        pie = dish(step("bake", 30, celsius=180, may_wait=60))
        self.assertEqual(book(pie, pie), [[(-30, 0)], [(-60, 0)]])

    def test_an_oven_has_time_to_heat_and_to_cool(self):
        low, high = (dish(step("bake", 30, celsius=celsius, may_wait=60)) for celsius in (150, 200))
        self.assertEqual(book(high, low), [[(-30, 0)], [(-65, 0)]])
        self.assertEqual(book(low, high), [[(-30, 0)], [(-70, 0)]])

    def test_a_dish_moves_earlier_rather_than_wait_between_steps(self):
        salad = dish(step("work", 20))
        jelly = dish(step("work", 10), step("rest", 10, may_wait=60))
        self.assertEqual(book(salad, jelly), [[(-20, 0)], [(-30, 0), (-20, None)]])

    def test_a_dish_that_cannot_wait_is_booked_regardless(self):
        souffle = dish(step("bake", 30, celsius=180))
        self.assertEqual(book(souffle, souffle), [[(-30, 0)], [(-60, 0)]])

    def test_a_bake_that_stays_in_is_booked_like_any_other(self):
        def book_pork(stays_in):
            pork = dish(step("bake", 20, celsius=220), step("bake", 60, celsius=180, stays_in=stays_in))
            return book(dish(step("bake", 30, celsius=200)), pork)

        self.assertEqual(book_pork(True), book_pork(False))

    def test_a_dish_is_not_moved_earlier_to_be_held(self):
        salad = dish(step("work", 20))
        jelly = dish(step("work", 10), step("rest", 10, may_hold=60))
        self.assertEqual(book(salad, jelly), [[(-20, 0)], [(-30, 0), (-10, None)]])


unittest.main()
