# Closing Sweep Planner

At closing time, ski patrollers sweep the mountain. They ski every open run to make sure that nobody
is left on it, which is called clearing the run. This command plans that sweep for the patrol
leader. It reads text files that describe the mountain and the patrol, and prints a timed route for
each person.

A run feeds the runs that begin where it ends. It's always cleared before them, since a stray skier
could come down from it. Lifts are used only while they're running. If some runs can't be cleared,
the plan says so and names them.

## A first plan
The file examples/mountain.txt describes the runs and lifts, and the junctions where they meet:

    # The mountain, which stays the same from day to day.
    junction Summit
    junction Saddle
    junction Bowl Floor
    junction Midway
    junction Village

    run Skyline: Summit -> Saddle, 4 min
    run Headwall: Summit -> Midway, 7 min
    run North Bowl: Summit -> Bowl Floor, 8 min
    run The Chutes: Saddle -> Bowl Floor, 5 min
    run Larch Glade: Saddle -> Midway, 6 min
    run Bowl Road: Bowl Floor -> Village, 9 min
    run Main Street: Midway -> Village, 6 min
    run Meadow: Midway -> Village, 8 min

    lift Summit Chair: Midway -> Summit, 7 min, stops 16:30
    lift Bowl T-bar: Bowl Floor -> Saddle, 5 min, stops 16:15
    lift Gondola: Village -> Midway, 6 min, stops 16:45

The file examples/today.txt says where and when each patroller starts:

    # Who is on the sweep today, and what's closed.
    patroller Ana: Summit, starts 16:00
    patroller Ben: Summit, starts 16:00
    patroller Chloe: Midway, starts 16:05

    closed run The Chutes

From the top of this project, build the program and give it both files:

    stet build
    tmp/main examples/mountain.txt examples/today.txt

It prints this plan:

    COMPLETE: 7 open runs, all cleared by 16:27.

    Ana: clears 3 runs, 18 min on the move, ends at Village
      16:00-16:04  CLEAR  Skyline      Summit -> Saddle
      16:04-16:10  CLEAR  Larch Glade  Saddle -> Midway
      16:10-16:19  wait                at Midway
      16:19-16:27  CLEAR  Meadow       Midway -> Village  after Headwall (Chloe)

    Ben: clears 2 runs, 17 min on the move, ends at Village
      16:00-16:08  CLEAR  North Bowl  Summit -> Bowl Floor
      16:08-16:17  CLEAR  Bowl Road   Bowl Floor -> Village

    Chloe: clears 2 runs, 20 min on the move, ends at Village
      16:05-16:12  ride   Summit Chair  Midway -> Summit   stops 16:30
      16:12-16:19  CLEAR  Headwall      Summit -> Midway
      16:19-16:25  CLEAR  Main Street   Midway -> Village  after Larch Glade (Ana)

Only a `CLEAR` row clears a run. A `ski` row is just travel down a run, and a `ride` row is a lift.
An `after` note names the runs above that other people clear, which are what to wait for if the
times slip. If any run is missed, the first line says `INCOMPLETE`, and each missed run is named
with its reason.

The exit code is 0 for a complete plan, 1 for an incomplete one, 2 for bad input, and 3 if the plan
couldn't be printed. Warnings go to standard error, and don't affect the exit code.

## The files
You can give any number of text files. They're read as one, and their lines can be in any order.
Blank lines and lines that begin with `#` are skipped. Every other line is one of these:

| Line | What it says |
|-|-|
| `junction Summit` | Runs and lifts can begin or end at this place. |
| `base Village` | People can end their day at this junction. See Getting home. |
| `run Headwall: Summit -> Midway, 7 min` | A run goes from its top to its bottom in that time. |
| `lift Gondola: Village -> Midway, 6 min, stops 16:45` | A lift goes one way, and a ride has to end by the time it stops. |
| `patroller Ana: Summit, starts 16:00` | Someone starts there at that time. Add `, home Village` to name their base. |
| `closed run Headwall` or `closed lift Gondola` | Nobody can use it today, and a closed run isn't cleared. |
| `cleared run Headwall` or `cleared run Headwall: by 16:26` | The run has been swept, or will be by then. See Planning again. |

- Every junction has to be declared, so that a typo can't hide that one run feeds another.
- If another run joins or leaves a run partway, put a junction there, and write its parts as runs
  with their own names.
- Durations are whole minutes, from 1 to 1440. Times are 24-hour HH:MM, and go on past midnight as
  24:10.
- Case, the kind or number of spaces between words, and invisible characters don't matter in names.
  Names can't contain `:`, control characters or marks that change the direction of text, and a
  junction's name can't contain `,` or `->`.

## Getting home
If the files name no base, each route stops after its last run. If they name one or more, everyone
then takes the quickest way home, and a run is missed sooner than strand someone. A patroller's home
is any base, unless their line names one. The plan's second line is then one of these:

    Everyone is home by 16:35.
    NO WAY HOME: Ana at Bowl, Chloe at Bowl.

Those who are named had no way home from the start, so the plan is `INCOMPLETE`, and the line says
where they end up. If they can reach another base, their routes and the reasons for missed runs are
worked out as though any base were home. If they can reach none, they may still clear runs, and stop
after the last.

## Planning again
To plan again partway through a sweep, give everyone's new place and starting time, and mark each
run that has been swept. If someone is still on a run, say when they'll finish it:

    cleared run Headwall
    cleared run Skyline: by 16:26

A marked run is still open, so anyone may ski it to get somewhere. It gets no `CLEAR` row and isn't
missed. If its mark has a time, nobody starts before then to clear a run that it feeds, directly or
through other marked runs. That row's `after` note includes `Skyline (by 16:26)`, whether or not
anyone waits. Of several marks for one run, the latest time counts. A run that's both closed and
marked is simply closed.

The first line counts marked runs among the open ones, and `all cleared by` is the latest of this
plan's last clearing and the marks' times. If every open run is marked, and no mark has a time, a
complete plan begins like this:

    COMPLETE: 3 open runs, all already cleared.

A mark doesn't count if an unmarked open run leads down to its run, directly or through marked runs,
because a stray skier could have come down since. That run gets a warning and is treated as
unmarked, so it's cleared again or missed.

Times never decide whether a mark counts. A mark below one with a later time still counts, so leave
it off if its run was swept too soon. A time on a closed run, or on a mark that doesn't count, is
ignored.

## How it chooses
The program prefers the plan that misses the fewest runs. After that it prefers the one whose own
last clearing ends first, even if a mark's time is later, and then the one whose last leg ends
first. Last of all it prefers the least and most even work, which is the smallest sum of the squares
of each person's minutes on the move.

The search is simulated annealing, so it can overlook the best plan. But it never misses a run that
someone skis once the runs above it are finished.

On four cores, 30 runs take under a second, 350 take about 4 seconds and 1,000 take about 6. When
runs are being missed it takes up to about seven times as long. Bases make a large resort take up to
about twice as long. To keep to that, the search is cut shorter when runs are being missed so that
people can get home, and `--effort` lengthens it again. Planning 1,000 runs again partway through
takes up to about 10 seconds, unless runs are being missed. A mark that doesn't count takes no more
time than leaving it off.

## Limits
- **A run can be missed needlessly.** The program is meant for up to about 1,000 runs, and at that
  size a mountain with no slack can have a third of its runs missed though a complete plan exists.
  It's rare on a small tight day, but has happened with 29 runs. From about 700 runs, it can also
  happen on an easy day, to a run that can only be reached from where someone starts. If the reason
  is "no way was found", `--effort 10` searches ten times as long, which may help.
- **A closed run holds nothing back.** The run below it can be cleared before the run above it, and
  a mark below it counts. That matters most if it was closed late in the day. A lift holds nothing
  back either.
- **A loop of runs can't be cleared,** since none of them can go first. A two-way traverse, written
  as two runs, is such a loop. Its runs are missed, with every run below them, and the rest of the
  mountain is still planned. Marking a loop only helps if all of its runs are marked, and so is
  every run above it.
- **4 pm written as 04:00 is taken as the morning.** A start gets a warning only if some lift stops
  over twelve hours later, and a mark's time never does. The plan takes the times as they're written
  even then.

## What's proved, and what's tested
The search isn't proved. **Its routes are checked every time** before anything is printed, and the
program stops if they fail. That check is **proved** to accept exactly the routes that keep these
rules, which src/rules.stet states in full:
- Nobody is on a lift after it has stopped.
- Nobody starts to clear a run until every run that leads down to it by open runs, however far above
  and even through marked runs, is finished. That means that it has been cleared to its bottom, or
  that it's marked and any time on its mark has come. Skiing a run for travel doesn't count.
- No run is cleared twice, and no marked run is cleared again.
- Each route begins where its patroller starts, and no earlier. Each leg follows on from the last,
  along an open run or lift, and takes its full time.
- If there's a base, everyone who had a way home at their start ends at their home, and everyone
  who had a way to any base ends at a base.

These are also **proved**, unless the options or a file are refused:
- A mark counts exactly when no unmarked open run leads down to its run, directly or through marked
  runs. Each run whose mark doesn't count gets one warning. "Marked" in the rest of this section
  means by a mark that counts.
- The plan begins with `COMPLETE`, and the exit code is 0, exactly when every open run is marked or
  cleared and, if there's a base, everyone ends at home. Otherwise it begins with `INCOMPLETE`, and
  the code is 1. If printing fails, the code is 3.
- An incomplete plan names every run that's missed, and everyone who doesn't get home.
- A route has one `CLEAR` row for each run that it clears, and no others. The row names that run.
  If someone else clears a run that feeds it, the row names that run and person too. If a mark with
  a time feeds it, directly or through marked runs, the row gives that run and time.
- An open lift gets a warning exactly when it stops over twelve hours after someone starts.

The rest is **only tested**:
- The files are read correctly. The proofs take the times, junctions, closures and marks as they
  were read, so picking the latest of a run's times is only tested.
- The routes and warnings are all printed, in order and with the right times, places and lifts. The
  proofs are about the routes, rows and warnings that the program makes, and stop short of that.
- The plan's other words are right. Those are the counts and times in its first two lines, where
  people with no way home end up, why a run is missed, and which unmarked run a warning names.
  Nothing extra is named as missed, as having no way home or in an `after` note.
- The search's routes pass the check, and travel, including the way home, takes the quickest way.
- No missed run is skied when it could be cleared.
- The plans are good ones. A missed run isn't proved to be impossible to clear. On 300 small
  mountains, with and without bases, and 300 with marked runs, the search matches one that tries
  everything. On five resorts of 60 to 150 runs, the minutes until the finish have to stay within 2%
  of recorded results in total, and the measure of work within 4%. Those results are the search's
  own, so they show when it gets worse, and not how near it is to the best plan.

AGENTS.md describes the code and the tests for programmers, and NOTES.md has the finer rules.
