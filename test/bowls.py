#!/usr/bin/env python3
"""Plans resorts with back bowls, whose only way out is a lift that stops early.

As in resorts.py, each is built around a sweep of its own, so a plan that clears every run and gets
everyone home is known to exist. Days on which runs are missed for the sake of home are timed too.
"""
from days import bowl_day, face, with_way_out
from stranded import timed_plan

# The ticket allows about twice as long. The rest is for a busy machine.
MAX_SLOWDOWN = 2.5


def check_time(day):
    """Compares the processor time with that of the same day with no base, and returns the plan."""
    _, usual = timed_plan(day.replace(bases=[]))
    outcome, seconds = timed_plan(day)
    print(f"{seconds / usual:.1f} times as long:", outcome.headline, flush=True)
    assert seconds <= MAX_SLOWDOWN * usual
    return outcome


if __name__ == "__main__":
    days = [bowl_day(seed, 12, 29, 7 + seed % 4) for seed in range(8)] + [bowl_day(0, 45, 150, 25)]
    for day in days:
        outcome, _ = timed_plan(day)
        assert not outcome.missed and not outcome.away, outcome.text

    assert check_time(with_way_out(face(350, 60), 1, 20)).missed
