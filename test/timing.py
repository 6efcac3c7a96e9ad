"""Times the built program.

A day's processor time is compared with that of an easier day like it, so any machine will do.
"""
import os

from checker import plan_and_check
from days import with_lifts_stopping

# Missed runs bring on 7 rounds of search in place of 2, and their steps cost a little more.
MAX_SLOWDOWN_FOR_MISSED_RUNS = 9

# README.md promises about twice as long. The rest is for a busy machine.
MAX_SLOWDOWN_FOR_BASES = 2.5


def timed_plan(day):
    before = os.times().children_user
    outcome = plan_and_check(day)
    return outcome, os.times().children_user - before


def check_slowdown(max_slowdown, usual_day, *harder_days):
    """No harder day may take over so many times as long. Returns all the outcomes, in order."""
    usual, usual_seconds = timed_plan(usual_day)
    outcomes = [usual]
    for day in harder_days:
        outcome, seconds = timed_plan(day)
        print(f"{seconds / usual_seconds:.1f} times as long:", outcome.headline, flush=True)
        assert seconds <= max_slowdown * usual_seconds
        outcomes.append(outcome)
    return outcomes


def check_early_lifts(day, lift_minutes):
    """Plans the day, and then again with every lift stopping so many minutes after the start."""
    rushed_days = [with_lifts_stopping(day, minutes) for minutes in lift_minutes]
    usual, *rushed = check_slowdown(MAX_SLOWDOWN_FOR_MISSED_RUNS, day, *rushed_days)
    assert not usual.missed and all(outcome.missed for outcome in rushed)


def check_bases(day):
    """Plans the day without its bases and with them, and returns the second outcome."""
    _, outcome = check_slowdown(MAX_SLOWDOWN_FOR_BASES, day.replace(bases=[]), day)
    return outcome
