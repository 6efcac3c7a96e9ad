#!/usr/bin/env python3
"""Checks that runs that take a long time to get to aren't missed, and don't delay the others.

Each day adds an outlying bowl to a resort that's known to have a complete plan, with one more
patroller for each of the bowl's runs. So the whole day has a complete plan too.
"""
import random

from checker import Link, Patroller, plan_and_check
from days import START, resort_day


def easy_resort(seed, *size):
    """Every lift runs for an hour longer than a complete plan needs."""
    day = resort_day(seed, *size)
    lifts = {name: lift._replace(stops=lift.stops + 60) for name, lift in day.lifts.items()}
    return day.replace(lifts=lifts)


def with_bowl(day, run_count, ride_minutes):
    """The bowl is one ride from the summit, and each of its runs takes five minutes."""
    top = 1 + max(run.target for run in day.runs.values())
    runs = {f"Bowl{i}": Link(top, top + 1 + i, 5) for i in range(run_count)}
    lifts = {**day.lifts, "Snowcat": Link(0, top, ride_minutes, START + ride_minutes)}
    crew = {f"Crew{i}": Patroller(0, START) for i in range(run_count)}
    return day.replace(runs=day.runs | runs, lifts=lifts, patrollers=day.patrollers | crew)


def random_day(seed):
    rng = random.Random(seed)
    resort = easy_resort(seed, *rng.choice([(8, 12, 2), (15, 30, 4), (20, 40, 6)]))
    return with_bowl(resort, rng.randint(1, 5), rng.choice([45, 90, 180, 360, 600]))


days = [with_bowl(easy_resort(2, 15, 30, 4), run_count=3, ride_minutes=90)]
days += map(random_day, range(30))
missed = [len(plan_and_check(day).missed) for day in days]
assert not any(missed), missed

# The crew alone can clear the bowl by the time that the resort is swept. The 5% is for the search's
# luck, as in resorts.py.
for seed in range(8):
    resort = easy_resort(seed, 15, 30, 4)
    alone = plan_and_check(resort).finish - START
    day = with_bowl(resort, run_count=3 - seed % 3, ride_minutes=min(90, alone - 5))
    outcome = plan_and_check(day)
    together = outcome.finish - START
    assert not outcome.missed and together <= 1.05 * alone, (seed, alone, together)
