#!/usr/bin/env python3
"""Plans resorts again partway through their sweeps, and checks the printed plans.

The rest of the first plan is still possible, so a complete plan is known to exist. The largest
resort is also planned with runs marked at random, so that most of the marks don't count.
"""
import random

from checker import Patroller, find_clearings, read_row
from days import START, resort_day
from timing import timed_plan


def rest_of(day, text, time):
    """Everyone ends the leg that they're on at that time, and what they've cleared is marked.

    A run that someone is still clearing is marked with the time that they'll finish it.
    """
    done = {}
    for section in text.split("\n\n")[1:]:
        heading, *lines = section.splitlines()
        legs = [row for row in map(read_row, lines) if row.verb != "wait"]
        done[heading.partition(":")[0]] = [leg for leg in legs if leg.start < time]

    team = dict(day.patrollers)
    for who, legs in done.items():
        if legs:
            team[who] = Patroller(int(legs[-1].cells[1].rpartition("J")[2]), legs[-1].end)
    ends = {name: clearing.end for name, clearing in find_clearings(done).items()}
    marks = {name: end if end > time else None for name, end in ends.items()}
    return day.replace(patrollers=team, written_marks=marks)


def expect_complete(day):
    outcome, seconds = timed_plan(day)
    print(f"{len(day.written_marks)} marked, {seconds:.1f} s:", outcome.headline, flush=True)
    assert not outcome.missed
    return outcome


for size in [(15, 30, 5), (45, 150, 25), (450, 1000, 100)]:
    day = resort_day(0, *size)
    first = expect_complete(day)
    expect_complete(rest_of(day, first.text, (START + first.finish) // 2))

at_random = random.Random(0).sample(list(day.runs), 500)
expect_complete(day.replace(written_marks=dict.fromkeys(at_random)))
