#!/usr/bin/env python3
"""Checks that a day on which the lifts stop too soon doesn't take much longer to plan.

It compares processor time with the same mountain's on a good day, so any machine will do.
"""
import os

from checker import Day, Link, Patroller, plan_and_check

START = 16 * 60

# Missed runs bring on 7 rounds of search in place of 2, and their steps cost a little more.
MAX_SLOWDOWN = 9


def timed_plan(day):
    before = os.times().children_user
    outcome = plan_and_check(day)
    return outcome, os.times().children_user - before


def check_slowdown(day, lift_minutes):
    """Plans the day, and then again with every lift stopping so many minutes after the start."""
    outcome, usual = timed_plan(day)
    assert not outcome.missed
    for minutes in lift_minutes:
        lifts = {name: lift._replace(stops=START + minutes) for name, lift in day.lifts.items()}
        outcome, seconds = timed_plan(day.replace(lifts=lifts))
        print(f"{seconds / usual:.1f} times as long:", outcome.headline, flush=True)
        assert outcome.missed and seconds <= MAX_SLOWDOWN * usual


def one_lift_day(runs, base, patroller_count):
    """Everyone starts at the summit, which is junction 0, and the lift runs for ten hours."""
    team = {f"P{i}": Patroller(0, START) for i in range(patroller_count)}
    return Day(runs, {"Chair": Link(base, 0, 8, START + 600)}, team)


def face(run_count, patroller_count):
    """Every run goes from the summit to the base."""
    runs = {f"R{i}": Link(0, 1, 3 + i % 7) for i in range(run_count)}
    return one_lift_day(runs, 1, patroller_count)


if __name__ == "__main__":
    check_slowdown(face(350, 60), [14])
