#!/usr/bin/env python3
"""Checks that a day on which the lifts stop too soon doesn't take much longer to plan.

It compares processor time with the same mountain's on a good day, so any machine will do.
"""
import os

from checker import plan_and_check
from days import face, with_lifts_stopping

# Missed runs bring on 7 rounds of search in place of 2, and their steps cost a little more.
MAX_SLOWDOWN = 9


def timed_plan(day):
    before = os.times().children_user
    outcome = plan_and_check(day)
    return outcome, os.times().children_user - before


def check_slowdown(day, lift_minutes):
    """Plans the day, and then again with every lift stopping so many minutes after the start."""
    outcome, usual = timed_plan(day)
    assert not outcome.missed
    for minutes in lift_minutes:
        outcome, seconds = timed_plan(with_lifts_stopping(day, minutes))
        print(f"{seconds / usual:.1f} times as long:", outcome.headline, flush=True)
        assert outcome.missed and seconds <= MAX_SLOWDOWN * usual


if __name__ == "__main__":
    check_slowdown(face(350, 60), [14])
