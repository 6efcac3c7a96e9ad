#!/usr/bin/env python3
"""Checks that marks that don't count change neither the plan nor how long it takes."""
import random

from checker import Link
from days import one_lift_day, resort_day, with_lifts_stopping
from timing import check_slowdown

# The search has the same work to do, so this is all for a busy machine.
MAX_SLOWDOWN = 1.5


def check_marks(day, marks):
    given = day.replace(written_marks=dict.fromkeys(marks))
    without_ignored = day.replace(written_marks=given.counted_marks)
    expected, outcome = check_slowdown(MAX_SLOWDOWN, without_ignored, given)
    assert given.ignored_marks and outcome == expected


resort = with_lifts_stopping(resort_day(0, 450, 1000, 100), 30)
check_marks(resort, random.Random(0).sample(list(resort.runs), 900))

# A long ridge, written from the bottom up, with an unmarked run beside each part of it.
ridge = {f"S{i}": Link(i, i + 1, 1) for i in reversed(range(150))}
beside = {f"B{i}": Link(i, i + 1, 2) for i in range(150)}
check_marks(one_lift_day({**ridge, **beside}, 150, 20), ridge)
