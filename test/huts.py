#!/usr/bin/env python3
"""Plans large days on which people start at huts that nothing leads to.

They have to ski down from there in any case, so those runs needn't be missed.
"""
from checker import Day, Link, Patroller
from resorts import START
from stranded import timed_plan

SUMMIT, VILLAGE, HUT = range(3)


def check_one_hut(run_count, bases, finish):
    runs = {"Hut Run": Link(HUT, VILLAGE, 2)}
    runs.update({f"R{i}": Link(SUMMIT, VILLAGE, 5) for i in range(run_count)})
    team = {"Ana": Patroller(HUT, START - 15)}
    team.update({f"P{i}": Patroller(VILLAGE, START) for i in range(50)})
    outcome, _ = timed_plan(Day(runs, {"Chair": Link(VILLAGE, SUMMIT, 5, 23 * 60)}, team, bases))
    headline = outcome.text.partition("\n")[0]
    assert headline == f"COMPLETE: {len(runs)} open runs, all cleared by {finish}.", headline


if __name__ == "__main__":
    check_one_hut(700, [], "18:20")
    check_one_hut(700, [VILLAGE], "18:20")
