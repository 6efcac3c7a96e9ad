#!/usr/bin/env python3
"""Checks the printed plans of days that go badly.

Runs and lifts are closed, people start at different times, lifts stop too soon, some runs form
loops and some sweeps go past midnight. Each day's lines are shuffled, and split between two files.
Some days have bases, which not everyone can get to, and some have runs marked as cleared, with
or without times.
"""
import collections
import random

from checker import Day, Link, Patroller, plan_and_check, show


def odd_day(rng, junction_count, run_count, patroller_count):
    """Most runs lead to a later junction, and most lifts to an earlier one."""
    start = rng.choice([0, 16 * 60, 23 * 60 + 50])
    runs, lifts, patrollers = {}, {}, {}
    for index in range(run_count):
        top = rng.randrange(junction_count - 1)
        bottom = rng.randrange(0 if rng.random() < 0.03 else top + 1, junction_count)
        runs[f"N{index}"] = Link(top, bottom, rng.randint(1, 9))

    # A lift has the name of a run, so closing the one mustn't close the other.
    for index in range(rng.randint(0, 2 * junction_count)):
        source = rng.randrange(1, junction_count)
        target = rng.choice([0, rng.randrange(source), rng.randrange(junction_count)])
        lifts[f"N{index}"] = Link(source, target, rng.randint(1, 9), start + rng.randrange(90))

    for index in range(patroller_count):
        junction = rng.choice([0, rng.randrange(junction_count)])
        patrollers[f"P{index}"] = Patroller(junction, start + rng.choice([0, rng.randrange(30)]))
    return Day(runs, lifts, patrollers, extra_junctions=range(junction_count))


def close_some(rng, kind, links, lines):
    """Adds the lines that close some links, and returns the others."""
    closed = [name for name in links if rng.random() < 0.15]
    lines += [f"closed {kind} {rng.choice([name, name.lower()])}" for name in closed]
    return {name: link for name, link in links.items() if name not in closed}


def try_day(seed, junction_count, run_count, patroller_count, base_count=0, marked_share=0):
    rng = random.Random(seed)
    whole = odd_day(rng, junction_count, run_count, patroller_count)
    if base_count:
        bases = [rng.randrange(junction_count) for _ in range(base_count)]
        homes = {who: rng.choice(bases) for who in whole.patrollers if rng.random() < 0.4}
        whole = whole.replace(bases=bases, homes=homes)
    lines = list(whole.lines())
    runs = close_some(rng, "run", whole.runs, lines)
    lifts = close_some(rng, "lift", whole.lifts, lines)
    marked = [name for name in whole.runs if marked_share and rng.random() < marked_share]
    lines += [f"cleared run {rng.choice([name, name.lower()])}" for name in marked]
    start = min((patroller.starts for patroller in whole.patrollers.values()), default=0)
    timed = [(name, start + rng.randrange(40)) for name in marked * 2 if rng.random() < 0.3]
    lines += [f"cleared run {name}: by {show(time)}" for name, time in timed]
    latest = dict(sorted(timed))
    rng.shuffle(lines)
    split = rng.randint(0, len(lines))
    marks = {name: latest.get(name) for name in marked if name in runs}
    day = whole.replace(runs=runs, lifts=lifts, written_marks=marks)
    return plan_and_check(day, [lines[:split], lines[split:]])


sizes = random.Random(0)
outcomes = [
    try_day(seed, sizes.randint(2, 7), sizes.randint(1, 14), sizes.randint(0, 5))
    for seed in range(400)
]
outcomes += [try_day(seed, 16, 60, 10) for seed in range(4)]
outcomes += [
    try_day(seed, sizes.randint(2, 7), sizes.randint(1, 14), sizes.randint(0, 5), 1 + seed % 3)
    for seed in range(400, 700)
]
outcomes += [try_day(seed, 16, 60, 10, base_count=2) for seed in range(2)]
outcomes += [
    try_day(seed, sizes.randint(2, 9), sizes.randint(1, 16), sizes.randint(0, 5), seed % 3, 0.5)
    for seed in range(700, 1000)
]
outcomes += [try_day(seed, 16, 60, 10, seed, marked_share=0.5) for seed in range(2)]

# The days have to bring out each kind of line, or part of the check would never run.
PHRASES = ["no run is open", "in a loop", "fed by", "nobody can", "get anyone", "), ", "24:"]
PHRASES += ["Everyone is", "NO WAY", "not everyone", "nobody could", "and get home", "clears 0"]
PHRASES += ["already cleared", "(by "]
seen = collections.Counter()
for outcome in outcomes:
    seen["complete"] += not outcome.missed
    seen["over ten missed"] += len(outcome.missed) > 10
    for words in PHRASES:
        seen[words] += words in outcome.text
print(dict(seen))
assert min(seen.values()) > 0

# On these two days, a search that doesn't go on trying for the runs it has missed loses one more.
assert len(try_day(34, 10, 40, 6).missed) <= 15
assert len(try_day(41, 10, 40, 6).missed) <= 2
