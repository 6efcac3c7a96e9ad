"""The made-up days that more than one script plans."""
import heapq
import random

from checker import Day, Link, Patroller

START = 16 * 60


def make_map(rng, junction_count, run_count):
    """Returns each run and lift as (from, to, minutes), by name. Junction 0 is the highest."""
    base, spread = junction_count - 1, int(1.5 * junction_count**0.5)
    tops = list(range(base)) + [rng.randrange(base) for _ in range(run_count - base)]
    runs = {
        f"R{i}": (top, min(base, top + rng.randint(1, spread)), rng.randint(2, 8))
        for i, top in enumerate(tops)
    }
    peaks = sorted(set(tops) - {bottom for _, bottom, _ in runs.values()})
    lifts = {
        f"L{peak}": (min(base, peak + rng.randint(spread, 3 * spread)), peak, rng.randint(4, 10))
        for peak in peaks
    }
    lifts.update({f"G{peak}": (base, peak, 15) for peak in peaks})
    return runs, lifts


def ways_to(goal, links_into):
    """Returns each junction's minutes to the goal, and the name of the link to take first."""
    ways, queue = {}, [(0, goal, "")]
    while queue:
        total, junction, first = heapq.heappop(queue)
        if junction not in ways:
            ways[junction] = (total, first)
            for name, source, minutes in links_into.get(junction, []):
                heapq.heappush(queue, (total + minutes, source, name))
    return ways


def stopping_times(runs, lifts, starts, home=None):
    """Sweeps from the top down, goes to any home, and returns when each lift's last ride ends."""
    links, links_into = {**runs, **lifts}, {}
    for name, (source, target, minutes) in links.items():
        links_into.setdefault(target, []).append((name, source, minutes))
    team = [[junction, START] for junction in starts]
    stops, safe_at = dict.fromkeys(lifts, START), {}

    def travel(person, goal, ways):
        while person[0] != goal:
            name = ways[person[0]][1]
            person[:] = links[name][1], person[1] + links[name][2]
            if name in lifts:
                stops[name] = max(stops[name], person[1])

    for top, bottom, minutes in sorted(runs.values()):
        ways, ready = ways_to(top, links_into), safe_at.get(top, START)
        person = min(team, key=lambda p: max(p[1] + ways[p[0]][0], ready) + 2 * ways[p[0]][0])
        travel(person, top, ways)
        person[:] = bottom, max(person[1], ready) + minutes
        safe_at[bottom] = max(safe_at.get(bottom, START), person[1])
    if home is not None:
        ways = ways_to(home, links_into)
        for person in team:
            travel(person, home, ways)
    return stops


def around_a_sweep(rng, runs, lifts, junction_count, patroller_count, home=None):
    """Each lift stops just as a known sweep's last ride on it ends, so a complete plan exists."""
    starts = [rng.randrange(junction_count // 3) for _ in range(patroller_count)]
    stops = stopping_times(runs, lifts, starts, home)
    return Day(
        {name: Link(*run) for name, run in runs.items()},
        {name: Link(*lift, stops[name]) for name, lift in lifts.items()},
        {f"P{i}": Patroller(junction, START) for i, junction in enumerate(starts)},
        [] if home is None else [home],
    )


def resort_day(seed, junction_count, run_count, patroller_count):
    rng = random.Random(seed)
    runs, lifts = make_map(rng, junction_count, run_count)
    return around_a_sweep(rng, runs, lifts, junction_count, patroller_count)


def bowl_day(seed, junction_count, run_count, patroller_count):
    """A fifth of the runs drop into bowls, from the upper half of the mountain."""
    rng = random.Random(seed)
    runs, lifts = make_map(rng, junction_count, run_count - run_count // 5)
    for index in range(run_count // 5):
        floor = junction_count + index // 5
        if index % 5 == 0:
            rim = rng.randrange(junction_count // 2)
            lifts[f"Out{floor}"] = (floor, rim, rng.randint(6, 10))
        runs[f"B{index}"] = (rim + rng.randrange(2), floor, rng.randint(3, 8))

    base = junction_count - 1
    return around_a_sweep(rng, runs, lifts, junction_count, patroller_count, home=base)


def one_lift_day(runs, base, patroller_count):
    """Everyone starts at the summit, which is junction 0, and the lift runs for ten hours."""
    team = {f"P{i}": Patroller(0, START) for i in range(patroller_count)}
    return Day(runs, {"Chair": Link(base, 0, 8, START + 600)}, team)


def face(run_count, patroller_count):
    """Every run goes from the summit to the base."""
    runs = {f"R{i}": Link(0, 1, 3 + i % 7) for i in range(run_count)}
    return one_lift_day(runs, 1, patroller_count)


def ridge(chute_count, patroller_count):
    """Each chute drops from its own junction on the ridge, so no two missed runs share a top."""
    runs = {f"S{i}": Link(i, i + 1, 1) for i in range(chute_count - 1)}
    runs.update({f"C{i}": Link(i, chute_count, 3 + i % 7) for i in range(chute_count)})
    return one_lift_day(runs, chute_count, patroller_count)


def one_hut_day(run_count):
    """Ana starts at a hut that nothing leads to, and 50 others at the village, junction 1."""
    summit, village, hut = range(3)
    runs = {"Hut Run": Link(hut, village, 2)}
    runs.update({f"R{i}": Link(summit, village, 5) for i in range(run_count)})
    team = {"Ana": Patroller(hut, START - 15)}
    team.update({f"P{i}": Patroller(village, START) for i in range(50)})
    return Day(runs, {"Chair": Link(village, summit, 5, 23 * 60)}, team)


def many_huts_day(seed):
    """Everyone has a hut, with one to three runs in a row from it to the foot of an easy resort.

    Above some huts is a marked run, which may be finished only after its patroller starts.
    """
    rng = random.Random(seed)
    resort, foot = resort_day(seed, 450, 900, 30), 449
    runs, team, times = dict(resort.runs), {}, {}
    for index, who in enumerate(resort.patrollers):
        above, *way = range(foot + 1 + 4 * index, foot + 1 + 4 * index + rng.randint(2, 4))
        team[who] = Patroller(way[0], START + rng.randrange(10))
        for top, bottom in zip(way, way[1:] + [foot]):
            runs[f"H{top}"] = Link(top, bottom, rng.randint(1, 4))
        if rng.random() < 0.3:
            runs[f"M{above}"] = Link(above, way[0], 5)
            times[f"M{above}"] = START + rng.randrange(10)

    day = resort.replace(runs=runs, patrollers=team, bases=[foot][: seed % 2], written_marks=times)
    return with_lifts_stopping(day, 12 * 60)


def with_lifts_stopping(day, minutes):
    """Every lift stops so long after the start."""
    lifts = {name: lift._replace(stops=START + minutes) for name, lift in day.lifts.items()}
    return day.replace(lifts=lifts)


def with_way_out(day, floor, minutes):
    """The only base is one ride from the floor, on a lift that stops so long after the start."""
    lifts = {**day.lifts, "Out": Link(floor, floor + 1, 5, START + minutes)}
    return day.replace(lifts=lifts, bases=[floor + 1])
