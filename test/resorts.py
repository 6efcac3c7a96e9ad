#!/usr/bin/env python3
"""Plans made-up resorts of up to 1,000 runs, and checks the printed plan against the rules.

Each resort is built around a sweep of its own, and each lift stops just as that sweep's last ride
on it ends. So there's little slack, but a complete plan is known to exist. Those of ordinary size
also have to finish early, and share the work.
"""
import math

from checker import plan_and_check
from days import START, resort_day

# For each seed and number of junctions, runs and patrollers, what the search has achieved: the
# minutes until the finish, and the root mean square of each person's minutes on the move. With
# other random numbers in the search, the totals rose by up to 1% and 2.5%. When it stopped steering
# by the finish they rose by 12% and 7%, and when it stopped steering by the work, by 0% and 8%.
BENCHMARKS = {
    (1, 25, 60, 8): (125, 108.2),
    (0, 45, 100, 14): (119, 90.1),
    (0, 30, 150, 25): (99, 55.2),
    (0, 45, 150, 25): (103, 62.8),
    (0, 65, 150, 12): (197, 166.4),
}


def try_resort(seed, junction_count, run_count, patroller_count, options=()):
    day = resort_day(seed, junction_count, run_count, patroller_count)
    outcome = plan_and_check(day, options=options)
    print(f"seed {seed}:", outcome.headline, flush=True)
    assert not outcome.missed
    return outcome


def check_quality():
    finishes, works = [], []
    for resort, (usual_finish, _) in BENCHMARKS.items():
        outcome = try_resort(*resort)
        finishes.append(outcome.finish - START)
        works.append(math.hypot(*outcome.minutes_moving) / len(outcome.minutes_moving) ** 0.5)
        assert finishes[-1] <= 1.05 * usual_finish, (resort, finishes[-1])
    assert sum(finishes) <= 1.02 * sum(finish for finish, _ in BENCHMARKS.values()), finishes
    assert sum(works) <= 1.04 * sum(work for _, work in BENCHMARKS.values()), works


def check_repeatable():
    """The same files give the same plan, but a longer search doesn't always end on that one."""
    usual = [try_resort(seed, 15, 30, 5) for seed in range(4)]
    assert usual == [try_resort(seed, 15, 30, 5) for seed in range(4)]
    assert any(try_resort(seed, 15, 30, 5, ["--effort", "2"]) != usual[seed] for seed in range(4))


check_repeatable()
check_quality()
try_resort(0, 450, 1000, 100)
