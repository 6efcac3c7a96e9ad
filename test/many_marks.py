#!/usr/bin/env python3
"""Checks that a day with many marks doesn't take longer to plan.

It compares processor time with the same day's without the marks, so any machine will do.
"""
import random

from checker import Day
from resorts import START, make_day
from stranded import timed_plan

# The search has no more work to do, so this is all for a busy machine.
MAX_SLOWDOWN = 1.5


def check_marks(day, marked):
    outcome, seconds = timed_plan(Day(day.runs, day.lifts, day.patrollers, marked=marked))
    _, usual = timed_plan(day)
    print(f"{seconds / usual:.1f} times as long:", outcome.text.partition("\n")[0], flush=True)
    assert seconds <= MAX_SLOWDOWN * usual


resort = make_day(0, 450, 1000, 100)
lifts = {name: lift._replace(stops=START + 30) for name, lift in resort.lifts.items()}
at_random = random.Random(0).sample(list(resort.runs), 900)
check_marks(Day(resort.runs, lifts, resort.patrollers), at_random)
