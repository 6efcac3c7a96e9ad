#!/usr/bin/env python3
"""Makes test/huts.py's checks on more days.

It takes a few minutes. Run it in an empty folder, with the built program's path in PROGRAM.
"""
import os
import sys

sys.path.insert(0, os.path.join(os.path.dirname(__file__), "..", "test"))

from checker import plan_and_check
from days import many_huts_day, one_hut_day

for run_count, finish in [(800, "18:40"), (990, "19:20")]:
    headline = plan_and_check(one_hut_day(run_count)).headline
    assert headline == f"COMPLETE: {run_count + 1} open runs, all cleared by {finish}.", headline

for seed in range(1, 7):
    print(f"seed {seed}:", plan_and_check(many_huts_day(seed)).headline, flush=True)
