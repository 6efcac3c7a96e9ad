#!/usr/bin/env python3
"""Plans large days on which people start at huts that nothing leads to.

They have to ski down from there in any case, so those runs needn't be missed.
"""
import random

from checker import Day, Link, Patroller
from resorts import START, make_day
from stranded import timed_plan

SUMMIT, VILLAGE, HUT = range(3)


def check_one_hut(run_count, bases, finish):
    runs = {"Hut Run": Link(HUT, VILLAGE, 2)}
    runs.update({f"R{i}": Link(SUMMIT, VILLAGE, 5) for i in range(run_count)})
    team = {"Ana": Patroller(HUT, START - 15)}
    team.update({f"P{i}": Patroller(VILLAGE, START) for i in range(50)})
    outcome, _ = timed_plan(Day(runs, {"Chair": Link(VILLAGE, SUMMIT, 5, 23 * 60)}, team, bases))
    headline = outcome.headline
    assert headline == f"COMPLETE: {len(runs)} open runs, all cleared by {finish}.", headline


def check_many_huts(seed):
    """Everyone has a hut, with one to three runs in a row from it to the foot of an easy resort.

    Above some huts is a marked run, which may be finished only after its patroller starts.
    """
    rng = random.Random(seed)
    resort, foot = make_day(seed, 450, 900, 30), 449
    runs, team, times = dict(resort.runs), {}, {}
    for index, who in enumerate(resort.patrollers):
        above, *way = range(foot + 1 + 4 * index, foot + 1 + 4 * index + rng.randint(2, 4))
        team[who] = Patroller(way[0], START + rng.randrange(10))
        for top, bottom in zip(way, way[1:] + [foot]):
            runs[f"H{top}"] = Link(top, bottom, rng.randint(1, 4))
        if rng.random() < 0.3:
            runs[f"M{above}"] = Link(above, way[0], 5)
            times[f"M{above}"] = START + rng.randrange(10)

    lifts = {name: lift._replace(stops=START + 12 * 60) for name, lift in resort.lifts.items()}
    outcome, _ = timed_plan(Day(runs, lifts, team, [foot][: seed % 2], written_marks=times))
    print(f"seed {seed}:", outcome.headline, flush=True)


if __name__ == "__main__":
    check_one_hut(700, [], "18:20")
    check_one_hut(700, [VILLAGE], "18:20")
    check_many_huts(0)
