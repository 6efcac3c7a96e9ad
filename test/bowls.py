#!/usr/bin/env python3
"""Plans resorts with back bowls, whose only way out is a lift that stops early.

As in resorts.py, each is built around a sweep of its own, so a plan that clears every run and gets
everyone home is known to exist. Days on which runs are missed for the sake of home are timed too.
"""
from checker import plan_and_check
from days import bowl_day, face, with_way_out
from timing import check_bases

days = [bowl_day(seed, 12, 29, 7 + seed % 4) for seed in range(8)] + [bowl_day(0, 45, 150, 25)]
for day in days:
    outcome = plan_and_check(day)
    assert not outcome.missed and not outcome.away, outcome.text

assert check_bases(with_way_out(face(350, 60), 1, 20)).missed
