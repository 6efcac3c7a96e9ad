#!/usr/bin/env python3
"""Plans resorts with back bowls, whose only way out is a lift that stops early.

As in resorts.py, each is built around a sweep of its own, so a plan that clears every run and gets
everyone home is known to exist. Days on which runs are missed for the sake of home are timed too.
"""
import random

from checker import Day, Link, Patroller
from resorts import START, make_map, stopping_times
from stranded import face, timed_plan

# The ticket allows about twice as long. The rest is for a busy machine.
MAX_SLOWDOWN = 2.5


def bowl_day(seed, junction_count, run_count, patroller_count):
    """A fifth of the runs drop into bowls, from the upper half of the mountain."""
    rng = random.Random(seed)
    runs, lifts = make_map(rng, junction_count, run_count - run_count // 5)
    for index in range(run_count // 5):
        floor = junction_count + index // 5
        if index % 5 == 0:
            rim = rng.randrange(junction_count // 2)
            lifts[f"Out{floor}"] = (floor, rim, rng.randint(6, 10))
        runs[f"B{index}"] = (rim + rng.randrange(2), floor, rng.randint(3, 8))

    base = junction_count - 1
    starts = [rng.randrange(junction_count // 3) for _ in range(patroller_count)]
    stops = stopping_times(runs, lifts, starts, home=base)
    return Day(
        {name: Link(*run) for name, run in runs.items()},
        {name: Link(*lift, stops[name]) for name, lift in lifts.items()},
        {f"P{i}": Patroller(junction, START) for i, junction in enumerate(starts)},
        [base],
    )


def with_way_out(day, floor, minutes):
    """The only base is one ride from the floor, on a lift that stops so long after the start."""
    lifts = {**day.lifts, "Out": Link(floor, floor + 1, 5, START + minutes)}
    return day.replace(lifts=lifts, bases=[floor + 1])


def check_time(day):
    """Compares the processor time with that of the same day with no base, and returns the plan."""
    _, usual = timed_plan(day.replace(bases=[]))
    outcome, seconds = timed_plan(day)
    print(f"{seconds / usual:.1f} times as long:", outcome.headline, flush=True)
    assert seconds <= MAX_SLOWDOWN * usual
    return outcome


if __name__ == "__main__":
    days = [bowl_day(seed, 12, 29, 7 + seed % 4) for seed in range(8)] + [bowl_day(0, 45, 150, 25)]
    for day in days:
        outcome, _ = timed_plan(day)
        assert not outcome.missed and not outcome.away, outcome.text

    assert check_time(with_way_out(face(350, 60), 1, 20)).missed
