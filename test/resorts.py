#!/usr/bin/env python3
"""Plans made-up resorts of up to 1,000 runs, and checks the printed plan against the rules.

Each resort is built around a sweep of its own, and each lift stops just as that sweep's last ride on
it ends. So there's little slack, but a complete plan is known to exist.
"""
import heapq
import os
import random
import re
import subprocess

START = 16 * 60


def show(time):
    return "%02d:%02d" % divmod(time, 60)


def parse(text):
    return int(text[:-3]) * 60 + int(text[-2:])


def make_map(rng, junction_count, run_count):
    """Returns each run and lift as (from, to, minutes), by name. Junction 0 is the highest."""
    base, spread = junction_count - 1, int(1.5 * junction_count**0.5)
    tops = list(range(base)) + [rng.randrange(base) for _ in range(run_count - base)]
    runs = {
        f"R{i}": (top, min(base, top + rng.randint(1, spread)), rng.randint(2, 8))
        for i, top in enumerate(tops)
    }
    peaks = sorted(set(tops) - {bottom for _, bottom, _ in runs.values()})
    lifts = {
        f"L{peak}": (min(base, peak + rng.randint(spread, 3 * spread)), peak, rng.randint(4, 10))
        for peak in peaks
    }
    lifts.update({f"G{peak}": (base, peak, 15) for peak in peaks})
    return runs, lifts


def ways_to(goal, links_into):
    """Returns each junction's minutes to the goal, and the name of the link to take first."""
    ways, queue = {}, [(0, goal, "")]
    while queue:
        total, junction, first = heapq.heappop(queue)
        if junction not in ways:
            ways[junction] = (total, first)
            for name, source, minutes in links_into.get(junction, []):
                heapq.heappush(queue, (total + minutes, source, name))
    return ways


def stopping_times(runs, lifts, starts):
    """Sweeps from the top down, and returns when each lift's last ride ends."""
    links, links_into = {**runs, **lifts}, {}
    for name, (source, target, minutes) in links.items():
        links_into.setdefault(target, []).append((name, source, minutes))
    team = [[junction, START] for junction in starts]
    stops, safe_at = dict.fromkeys(lifts, START), {}
    for top, bottom, minutes in sorted(runs.values()):
        ways, ready = ways_to(top, links_into), safe_at.get(top, START)
        person = min(team, key=lambda p: max(p[1] + ways[p[0]][0], ready) + 2 * ways[p[0]][0])
        while person[0] != top:
            name = ways[person[0]][1]
            person[:] = links[name][1], person[1] + links[name][2]
            if name in lifts:
                stops[name] = max(stops[name], person[1])
        person[:] = bottom, max(person[1], ready) + minutes
        safe_at[bottom] = max(safe_at.get(bottom, START), person[1])
    return stops


def check_plan(text, runs, lifts, stops, starts):
    headline, *sections = text.split("\n\n")
    assert headline.startswith("COMPLETE"), headline
    assert len(sections) == len(starts)
    cleared = {}
    for index, section in enumerate(sections):
        heading, *rows = section.splitlines()
        assert heading.startswith(f"P{index}: "), heading
        junction, now = starts[index], START
        for row in rows:
            span, verb, name = row.split()[:3]
            start, end = map(parse, span.split("-"))
            assert start == now < end, row
            now = end
            if verb == "wait":
                continue
            source, target, minutes = (lifts if verb == "ride" else runs)[name]
            assert (source, minutes) == (junction, end - start), row
            assert re.search(rf"J{source} -> J{target}\b", row), row
            junction = target
            if verb == "ride":
                assert end <= stops[name], row
            if verb == "CLEAR":
                assert name not in cleared, row
                cleared[name] = (start, end)
    assert cleared.keys() == runs.keys()
    for above, (_, bottom, _) in runs.items():
        for below, (top, _, _) in runs.items():
            assert top != bottom or cleared[above][1] <= cleared[below][0], (above, below)
    assert headline.endswith(f"by {show(max(end for _, end in cleared.values()))}."), headline


def try_resort(seed, junction_count, run_count, patroller_count):
    rng = random.Random(seed)
    runs, lifts = make_map(rng, junction_count, run_count)
    starts = [rng.randrange(junction_count // 3) for _ in range(patroller_count)]
    stops = stopping_times(runs, lifts, starts)
    lines = [f"junction J{junction}" for junction in range(junction_count)]
    lines += [f"run {name}: J{a} -> J{b}, {minutes} min" for name, (a, b, minutes) in runs.items()]
    lines += [
        f"lift {name}: J{a} -> J{b}, {minutes} min, stops {show(stops[name])}"
        for name, (a, b, minutes) in lifts.items()
    ]
    lines += [f"patroller P{i}: J{at}, starts {show(START)}" for i, at in enumerate(starts)]
    with open("resort.txt", "w") as file:
        file.write("\n".join(lines))

    result = subprocess.run([os.environ["PROGRAM"], "resort.txt"], capture_output=True, text=True)
    print(f"seed {seed}:", result.stdout.partition("\n")[0], result.stderr, flush=True)
    assert result.returncode == 0
    check_plan(result.stdout, runs, lifts, stops, starts)
    return result.stdout


for small_seed in range(4):
    assert try_resort(small_seed, 15, 30, 5) == try_resort(small_seed, 15, 30, 5)
try_resort(0, 45, 100, 14)
try_resort(0, 450, 1000, 100)
