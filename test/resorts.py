#!/usr/bin/env python3
"""Plans made-up resorts of up to 1,000 runs, and checks the printed plan against the rules.

Each resort is built around a sweep of its own, and each lift stops just as that sweep's last ride
on it ends. So there's little slack, but a complete plan is known to exist. Those of ordinary size
also have to finish early, and share the work.
"""
import heapq
import math
import random

from checker import Day, Link, Patroller, plan_and_check

START = 16 * 60

# For each seed and number of junctions, runs and patrollers, what the search has achieved: the
# minutes until the finish, and the root mean square of each person's minutes on the move. With
# other random numbers in the search, the totals rose by up to 1% and 2.5%. When it stopped steering
# by the finish they rose by 12% and 7%, and when it stopped steering by the work, by 0% and 8%.
BENCHMARKS = {
    (1, 25, 60, 8): (125, 108.2),
    (0, 45, 100, 14): (119, 90.1),
    (0, 30, 150, 25): (99, 55.2),
    (0, 45, 150, 25): (103, 62.8),
    (0, 65, 150, 12): (197, 166.4),
}


def make_map(rng, junction_count, run_count):
    """Returns each run and lift as (from, to, minutes), by name. Junction 0 is the highest."""
    base, spread = junction_count - 1, int(1.5 * junction_count**0.5)
    tops = list(range(base)) + [rng.randrange(base) for _ in range(run_count - base)]
    runs = {
        f"R{i}": (top, min(base, top + rng.randint(1, spread)), rng.randint(2, 8))
        for i, top in enumerate(tops)
    }
    peaks = sorted(set(tops) - {bottom for _, bottom, _ in runs.values()})
    lifts = {
        f"L{peak}": (min(base, peak + rng.randint(spread, 3 * spread)), peak, rng.randint(4, 10))
        for peak in peaks
    }
    lifts.update({f"G{peak}": (base, peak, 15) for peak in peaks})
    return runs, lifts


def ways_to(goal, links_into):
    """Returns each junction's minutes to the goal, and the name of the link to take first."""
    ways, queue = {}, [(0, goal, "")]
    while queue:
        total, junction, first = heapq.heappop(queue)
        if junction not in ways:
            ways[junction] = (total, first)
            for name, source, minutes in links_into.get(junction, []):
                heapq.heappush(queue, (total + minutes, source, name))
    return ways


def stopping_times(runs, lifts, starts, home=None):
    """Sweeps from the top down, goes to any home, and returns when each lift's last ride ends."""
    links, links_into = {**runs, **lifts}, {}
    for name, (source, target, minutes) in links.items():
        links_into.setdefault(target, []).append((name, source, minutes))
    team = [[junction, START] for junction in starts]
    stops, safe_at = dict.fromkeys(lifts, START), {}

    def travel(person, goal, ways):
        while person[0] != goal:
            name = ways[person[0]][1]
            person[:] = links[name][1], person[1] + links[name][2]
            if name in lifts:
                stops[name] = max(stops[name], person[1])

    for top, bottom, minutes in sorted(runs.values()):
        ways, ready = ways_to(top, links_into), safe_at.get(top, START)
        person = min(team, key=lambda p: max(p[1] + ways[p[0]][0], ready) + 2 * ways[p[0]][0])
        travel(person, top, ways)
        person[:] = bottom, max(person[1], ready) + minutes
        safe_at[bottom] = max(safe_at.get(bottom, START), person[1])
    if home is not None:
        ways = ways_to(home, links_into)
        for person in team:
            travel(person, home, ways)
    return stops


def make_day(seed, junction_count, run_count, patroller_count):
    rng = random.Random(seed)
    runs, lifts = make_map(rng, junction_count, run_count)
    starts = [rng.randrange(junction_count // 3) for _ in range(patroller_count)]
    stops = stopping_times(runs, lifts, starts)
    return Day(
        {name: Link(*run) for name, run in runs.items()},
        {name: Link(*lift, stops[name]) for name, lift in lifts.items()},
        {f"P{i}": Patroller(junction, START) for i, junction in enumerate(starts)},
    )


def try_resort(seed, junction_count, run_count, patroller_count, options=()):
    day = make_day(seed, junction_count, run_count, patroller_count)
    outcome = plan_and_check(day, options=options)
    print(f"seed {seed}:", outcome.headline, flush=True)
    assert not outcome.missed
    return outcome


def check_quality():
    finishes, works = [], []
    for resort, (usual_finish, _) in BENCHMARKS.items():
        outcome = try_resort(*resort)
        finishes.append(outcome.finish - START)
        works.append(math.hypot(*outcome.minutes_moving) / len(outcome.minutes_moving) ** 0.5)
        assert finishes[-1] <= 1.05 * usual_finish, (resort, finishes[-1])
    assert sum(finishes) <= 1.02 * sum(finish for finish, _ in BENCHMARKS.values()), finishes
    assert sum(works) <= 1.04 * sum(work for _, work in BENCHMARKS.values()), works


def check_repeatable():
    """The same files give the same plan, but a longer search doesn't always end on that one."""
    usual = [try_resort(seed, 15, 30, 5) for seed in range(4)]
    assert usual == [try_resort(seed, 15, 30, 5) for seed in range(4)]
    assert any(try_resort(seed, 15, 30, 5, ["--effort", "2"]) != usual[seed] for seed in range(4))


if __name__ == "__main__":
    check_repeatable()
    check_quality()
    try_resort(0, 450, 1000, 100)
