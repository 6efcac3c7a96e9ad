"""Runs the built program, and checks every line that it prints against the rules.

Those are in NOTES.md and README.md. It shares no code with the program, so it also covers reading
the files and writing out the plan.
"""
import collections
import dataclasses
import functools
import heapq
import math
import os
import re
import subprocess

# A run or a lift. A run never stops.
Link = collections.namedtuple("Link", "source target minutes stops", defaults=[math.inf])
Patroller = collections.namedtuple("Patroller", "junction starts")
Row = collections.namedtuple("Row", "start end verb cells")
Clearing = collections.namedtuple("Clearing", "by start end")
Outcome = collections.namedtuple("Outcome", "text headline missed finish minutes_moving away")


def show(time):
    return "%02d:%02d" % divmod(time, 60)


def parse(text):
    return int(text[:-3]) * 60 + int(text[-2:])


def counted(count, noun):
    return f"{count:,} {noun}" + ("" if count == 1 else "s")


@dataclasses.dataclass
class Day:
    """The open runs, the open lifts and the patrollers, each by name. Junction 7 is named J7.

    `homes` has the base of each patroller whose line names one. `written_marks` has each open run
    that a line marks as cleared, with its time or None. They're split into `counted_marks`, and
    `ignored_marks`, which has the unmarked runs that lead down to each one that doesn't count.
    """

    runs: dict
    lifts: dict
    patrollers: dict
    bases: list = ()
    homes: dict = dataclasses.field(default_factory=dict)
    written_marks: dict = dataclasses.field(default_factory=dict)
    extra_junctions: list = ()  # To declare, even if no run or lift goes there.

    def __post_init__(self):
        written = self.written_marks.keys()
        above = {m: self.leading_to(self.runs[m].source, written) - written for m in written}
        self.ignored_marks = {m: unmarked for m, unmarked in above.items() if unmarked}
        self.counted_marks = {m: time for m, time in self.written_marks.items() if not above[m]}
        self.above = functools.cache(lambda junction: self.leading_to(junction, self.counted_marks))
        self.links = [*self.runs.values(), *self.lifts.values()]
        self.links_from = collections.defaultdict(list)
        for link in self.links:
            self.links_from[link.source].append(link)

    def replace(self, **parts):
        """The same day, apart from those parts."""
        return dataclasses.replace(self, **parts)

    def lines(self):
        ends = {end for link in self.links for end in (link.source, link.target)}
        for junction in sorted(ends.union(self.extra_junctions)):
            yield f"junction J{junction}"
        for name, (top, bottom, minutes, _) in self.runs.items():
            yield f"run {name}: J{top} -> J{bottom}, {minutes} min"
        for name, (source, target, minutes, stops) in self.lifts.items():
            yield f"lift {name}: J{source} -> J{target}, {minutes} min, stops {show(stops)}"
        for name, (junction, starts) in self.patrollers.items():
            home = f", home J{self.homes[name]}" if name in self.homes else ""
            yield f"patroller {name}: J{junction}, starts {show(starts)}{home}"
        for base in self.bases:
            yield f"base J{base}"
        for name, time in sorted(self.written_marks.items()):
            by = "" if time is None else f": by {show(time)}"
            yield f"cleared run {name}{by}"

    def leading_to(self, junction, marked):
        """The runs that end at the junction, or lead to it by marked runs alone."""
        above, size = {junction}, 0
        while size < len(above):
            size = len(above)
            above |= {self.runs[m].source for m in marked if self.runs[m].target in above}
        return {name for name, run in self.runs.items() if run.target in above}

    def feeders(self, junction):
        """The runs above the junction that have to be cleared in the plan."""
        return self.above(junction) - self.counted_marks.keys()

    def timed_marks(self, junction):
        times = {name: self.counted_marks.get(name) for name in self.above(junction)}
        return {name: time for name, time in times.items() if time is not None}

    def safe_at(self, junction, cleared):
        """When every run above the junction is finished, which may be never."""
        ends = [cleared[f].end if f in cleared else math.inf for f in self.feeders(junction)]
        return max([0, *ends, *self.timed_marks(junction).values()])

    def arrivals(self, people):
        """Returns the earliest arrival at each junction, from any of the (junction, time) pairs."""
        reached, queue = {}, sorted((time, junction) for junction, time in people)
        while queue:
            time, junction = heapq.heappop(queue)
            if junction not in reached:
                reached[junction] = time
                for link in self.links_from[junction]:
                    if time + link.minutes <= link.stops:
                        heapq.heappush(queue, (time + link.minutes, link.target))
        return reached

    def homes_of(self, who):
        return [self.homes[who]] if who in self.homes else self.bases

    def goals_of(self, who):
        """Where they have to end: at home, or at any base if they never had a way home."""
        if who in self.homes and self.homes[who] in self.arrivals([self.patrollers[who]]):
            return [self.homes[who]]
        return self.bases

    def home_by(self, who, position):
        """Returns the earliest arrival at a goal from a (junction, time) pair, or None."""
        reached = self.arrivals([position]) if self.bases else {}
        return min((reached[goal] for goal in self.goals_of(who) if goal in reached), default=None)

    def can_clear(self, who, position, run, not_before=0):
        """Whether they could go from there and clear the run, without losing their way home."""
        arrival = self.arrivals([position]).get(run.source)
        if arrival is None:
            return False
        after = run.target, max(arrival, not_before) + run.minutes
        had_no_way = self.home_by(who, self.patrollers[who]) is None
        return had_no_way or self.home_by(who, after) is not None

    def is_in_loop(self, name):
        above, queue = set(), [name]
        while queue:
            new = self.feeders(self.runs[queue.pop()].source) - above
            above |= new
            queue += new
        return name in above


def read_row(line):
    span, verb, *cells = re.split("  +", line.strip())
    return Row(*map(parse, span.split("-")), verb, cells)


def find_clearings(routes):
    cleared = {}
    for who, rows in routes.items():
        for row in rows:
            if row.verb == "CLEAR":
                assert row.cells[0] not in cleared, row
                cleared[row.cells[0]] = Clearing(who, row.start, row.end)
    return cleared


def check_route(day, who, rows, cleared):
    """Follows the route, and returns where and when its last clearing ends, and its last junction."""
    junction, now = set_off = day.patrollers[who]
    arrived = now
    for index, row in enumerate(rows):
        assert now == row.start < row.end, row
        now = row.end
        if row.verb == "wait":
            assert row.cells == [f"at J{junction}"] and rows[index + 1].verb == "CLEAR", row
            continue

        name, ends, *notes = row.cells
        link = (day.lifts if row.verb == "ride" else day.runs)[name]
        assert (link.source, link.minutes) == (junction, row.end - row.start), row
        assert ends == f"J{junction} -> J{link.target}", row
        if row.verb == "ride":
            assert row.end <= link.stops and notes == [f"stops {show(link.stops)}"], row
        elif row.verb == "ski":
            assert notes == ["travel only"], row
            if name not in cleared and name not in day.counted_marks:
                assert row.start < day.safe_at(junction, cleared), ("it could be cleared", row)
        else:
            assert row.verb == "CLEAR", row
            assert arrived == day.arrivals([set_off])[junction], ("not the quickest way", row)
            check_clearing(day, who, row, arrived, cleared)
            set_off = link.target, now
        junction, arrived = link.target, now
    if day.home_by(who, day.patrollers[who]) is None:
        assert set_off == (junction, now), f"{who} goes on after the last run"
    else:
        assert junction in day.goals_of(who), f"{who} is stranded"
        assert now == day.home_by(who, set_off), f"{who} doesn't take the quickest way home"
    return set_off, junction


def check_clearing(day, who, row, arrived, cleared):
    name, _, *notes = row.cells
    assert name not in day.counted_marks, row
    top = day.runs[name].source
    assert row.start == max(arrived, day.safe_at(top, cleared)), row
    others = [f"{run} ({cleared[run].by})" for run in day.feeders(top) if cleared[run].by != who]
    others += [f"{run} (by {show(time)})" for run, time in day.timed_marks(top).items()]
    if others:
        [note] = notes
        assert note.startswith("after ") and sorted(note[6:].split(", ")) == sorted(others), row
    else:
        assert not notes, row


def minutes_moving(rows):
    return sum(row.end - row.start for row in rows if row.verb != "wait")


def heading_for(who, rows, junction):
    if not rows:
        return f"{who}: at J{junction}, with no run to clear"
    runs = counted(sum(row.verb == "CLEAR" for row in rows), "run")
    return f"{who}: clears {runs}, {minutes_moving(rows)} min on the move, ends at J{junction}"


def check_missed(day, missed, lines, cleared, free):
    assert lines[0] == "Runs missed"
    reasons = [line.split(": ") for line in lines[1:]]
    assert sorted(name for name, _ in reasons) == sorted(f"  {name}" for name in missed), lines
    in_reach, still_in_reach = day.arrivals(day.patrollers.values()), day.arrivals(free.values())
    for name, reason in reasons:
        run = day.runs[name.strip()]
        top = run.source
        above = [feeder for feeder in day.feeders(top) if feeder in missed]
        if day.is_in_loop(name.strip()):
            true = ["it's in a loop of runs that feed each other, so none can go first"]
        elif above:
            true = [f"it's fed by {feeder}, which is missed" for feeder in above]
        elif top not in in_reach:
            true = [f"nobody can get to J{top} by open runs and running lifts"]
        elif not day.bases:
            assert top not in still_in_reach, f"someone could still go and clear{name}"
            true = [f"no way was found to get anyone to J{top} without missing another run"]
        elif not any(day.can_clear(who, start, run) for who, start in day.patrollers.items()):
            true = [f"nobody could get home from J{run.target} after clearing it"]
        else:
            safe_at = day.safe_at(top, cleared)
            for who in free if top in still_in_reach else []:
                assert not day.can_clear(who, free[who], run, safe_at), f"{who} could clear{name}"
            true = ["no way was found to clear it and get home without missing another run"]
        assert reason in true, (name, reason)


def home_lines(day, routes, away):
    if away:
        return [f"NO WAY HOME: {', '.join(f'{who} at J{end}' for who, end in away.items())}."]
    ends = [rows[-1].end for rows in routes.values() if rows]
    return [f"Everyone is home by {show(max(ends))}."] if day.bases and ends else []


def check_plan(day, text):
    [headline, *under_it], *sections = [section.splitlines() for section in text.split("\n\n")]
    missed_lines = sections.pop(0) if "will NOT be cleared" in headline else []
    headings = {heading.partition(":")[0]: heading for heading, *_ in sections}
    assert len(sections) == len(day.patrollers) and headings.keys() == day.patrollers.keys()
    routes = {who: list(map(read_row, lines[1:])) for who, lines in zip(headings, sections)}
    cleared = find_clearings(routes)
    free, away = {}, {}
    for who, rows in routes.items():
        free[who], end = check_route(day, who, rows, cleared)
        assert headings[who] == heading_for(who, rows, end), headings[who]
        if day.bases and end not in day.homes_of(who):
            away[who] = end
    assert under_it == home_lines(day, routes, away), under_it

    missed = day.runs.keys() - day.counted_marks.keys() - cleared.keys()
    times = [time for time in day.counted_marks.values() if time is not None]
    finish = max([clearing.end for clearing in cleared.values()] + times, default=None)
    open_runs = counted(len(day.runs), "open run")
    if missed:
        assert headline == f"INCOMPLETE: {len(missed)} of {open_runs} will NOT be cleared."
        check_missed(day, missed, missed_lines, cleared, free)
    elif away:
        assert headline == "INCOMPLETE: no run is missed, but not everyone can get home."
    elif finish is not None:
        assert headline == f"COMPLETE: {open_runs}, all cleared by {show(finish)}."
    elif day.runs:
        assert headline == f"COMPLETE: {open_runs}, all already cleared."
    else:
        assert headline == "COMPLETE: no run is open."
    moving = [minutes_moving(rows) for rows in routes.values()]
    return Outcome(text, headline, missed, finish, moving, away)


def check_warnings(day, text):
    warning = (
        r"sweep: warning: (.+) is marked as cleared, but that doesn't count, "
        r"since (.+) leads down to it and isn't marked\."
    )
    matches = [re.fullmatch(warning, line) for line in text.splitlines()]
    assert all(matches), text
    assert sorted(match[1] for match in matches) == sorted(day.ignored_marks), text
    assert all(match[2] in day.ignored_marks[match[1]] for match in matches), text


def plan_and_check(day, files=None, options=()):
    """Plans the day, from its own lines or these lists of them. They're printed if it's wrong."""
    files = files or [list(day.lines())]
    names = [f"{index}.txt" for index in range(len(files))]
    for name, lines in zip(names, files):
        with open(name, "w") as file:
            file.write("\n".join(lines))

    command = [os.environ["PROGRAM"], *options, *names]
    result = subprocess.run(command, capture_output=True, text=True)
    try:
        check_warnings(day, result.stderr)
        outcome = check_plan(day, result.stdout)
        assert result.returncode == (1 if outcome.missed or outcome.away else 0), result.returncode
    except Exception:
        print(*sum(files, []), "", result.stdout, sep="\n", flush=True)
        raise
    return outcome
