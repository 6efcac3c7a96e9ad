# Closing Sweep Planner

Plans ski patrollers' closing routes, so that every open run is cleared in a safe order, using lifts
only while they're still running. If the mountain has a base, it gets everyone home too.

    stet build
    tmp/main examples/mountain.txt examples/today.txt

prints a timed route for each person:

    COMPLETE: 7 open runs, all cleared by 16:27.

    Ana: clears 3 runs, 18 min on the move, ends at Village
      16:00-16:04  CLEAR  Skyline      Summit -> Saddle
      16:04-16:10  CLEAR  Larch Glade  Saddle -> Midway
      16:10-16:19  wait                at Midway
      16:19-16:27  CLEAR  Meadow       Midway -> Village  after Headwall (Chloe)

    Ben: clears 2 runs, 17 min on the move, ends at Village
      16:00-16:08  CLEAR  North Bowl  Summit -> Bowl Floor
      16:08-16:17  CLEAR  Bowl Road   Bowl Floor -> Village

    Chloe: clears 2 runs, 20 min on the move, ends at Village
      16:05-16:12  ride   Summit Chair  Midway -> Summit   stops 16:30
      16:12-16:19  CLEAR  Headwall      Summit -> Midway
      16:19-16:25  CLEAR  Main Street   Midway -> Village  after Larch Glade (Ana)

Only `CLEAR` counts as clearing a run. A `ski` leg is just travel. `after` names the runs above that
other people clear, which are what to wait for if the times slip. If any run can't be covered, the
first line says `INCOMPLETE`, and each missed run is named with its reason.

The exit code is 0 for a complete plan, 1 for an incomplete one, 2 for bad input, and 3 if the plan
couldn't be printed.

## Getting home
If the files name a base, everyone takes the quickest way home after their last run, and a run is
missed sooner than strand someone. The second line is then one of these:

    Everyone is home by 16:35.
    NO WAY HOME: Ana at Bowl, Chloe at Bowl.

Those who are named had no way home from the start, so the plan is `INCOMPLETE`, and the line says
where they end up. If they can reach another base, they're planned as though any base were home. If
they can reach none, they may still clear runs, and stop after the last. So does everyone if there's
no base.

## Planning again partway through
Give everyone's new place and starting time, and mark each run that has been swept. If someone is
still on a run, say when they'll finish it:

    cleared run Headwall
    cleared run Skyline: by 16:26

A marked run is still open, so anyone may ski it to get somewhere. It gets no `CLEAR` row and isn't
missed. If its mark has a time, nobody starts before then to clear a run that it feeds, directly or
through other marked runs. That row's `after` note includes `Skyline (by 16:26)`, whether or not
anyone waits. Of several marks for one run, the latest time counts.

The first line counts marked runs among the open ones, and `all cleared by` is the latest of this
plan's last clearing and the marks' times. If every open run is marked, and no mark has a time, a
complete plan begins:

    COMPLETE: 3 open runs, all already cleared.

A mark doesn't count if an unmarked open run leads down to its run, directly or through marked runs,
since a stray skier could have come down since. That run is treated as unmarked, so it's cleared
again or missed. It gets a warning on standard error, which doesn't affect the exit code.

Times never decide whether a mark counts. So a mark below one with a later time still counts: leave
it off if its run was swept too soon. A time on a closed run, or on a mark that doesn't count, is
ignored.

## The files
Give any number of text files, which are read as one. Their lines can be in any order:

    # A line that begins with # is a comment.
    junction Summit
    junction Midway
    base Midway
    run Headwall: Summit -> Midway, 7 min
    lift Summit Chair: Midway -> Summit, 7 min, stops 16:30
    patroller Ana: Summit, starts 16:00
    patroller Ben: Summit, starts 16:00, home Midway
    closed run Headwall
    closed lift Summit Chair
    cleared run Headwall
    cleared run Headwall: by 16:26

- Every junction has to be declared, so that a typo can't hide that one run feeds another.
- Any number of junctions can be bases. A patroller's home is any base, unless their line names one.
- A run goes from its top to its bottom. If another run joins or leaves it partway, put a junction
  there, and write its parts as runs with their own names.
- A run that's both closed and marked as cleared is simply closed.
- A lift goes one way, and a ride has to end by the time it stops.
- Durations are whole minutes, from 1 to 1440. Times are 24-hour HH:MM, and go on past midnight as
  24:10.
- Case, the kind or number of spaces between words, and invisible characters don't matter in names.
  They can't contain `:`, control characters or marks that change the direction of text, and a
  junction's can't contain `,` or `->`.

## How it chooses
It prefers the plan that misses the fewest runs, then the one that finishes clearing first, then the
one whose last leg ends first, and then the one with the least and most even work (the smallest sum
of squares of each person's minutes on the move).

The search is simulated annealing, so it can overlook the best plan (see Limits). But it never
misses a run that someone skis once the runs above it are finished.

On four cores, 30 runs take under a second, 350 about 4 seconds and 1,000 about 6. When runs are
being missed it takes up to about seven times as long. Bases make a large resort take up to about
twice as long. To keep to that, the search is cut shorter when runs are being missed so that people
can get home, and `--effort` lengthens it again. Planning 1,000 runs again partway through takes up
to about 10 seconds, unless runs are being missed. A mark that doesn't count takes no more time than
leaving it off.

## Limits
- **A run can be missed needlessly.** It's meant for up to about 1,000 runs, and at that size a
  mountain with no slack can have a third of its runs missed though a complete plan exists (see
  NOTES.md). It's rare on a small tight day, but has happened with 29 runs. From about 700 runs, it
  can also happen on an easy day, to a run that can only be reached from where someone starts. If
  the reason is "no way was found", `--effort 10` searches ten times as long, which may help.
- **A closed run holds nothing back.** The run below it can be cleared before the run above it, and
  a mark below it counts. That matters most if it was closed late in the day.
- **A two-way traverse is a loop.** Both of its runs are missed, with every run below them, unless
  both are marked and those marks count.
- **4 pm written as 04:00 is taken as the morning.** A start gets a warning only if some lift stops
  over twelve hours later, and a mark's time never does.

## What's proved, and what's tested
The search isn't proved. **Its routes are checked every time** before anything is printed, and the
program stops if they fail. That check (src/plan.stet and src/reach.stet) is **proved** to accept
exactly the routes that keep these rules:
- Nobody is on a lift after it has stopped.
- Nobody starts to clear a run until every open run that leads down to it, however far above, is
  finished: either it has been cleared to its bottom, or it's marked and any time on its mark has
  come. Skiing a run for travel doesn't count. A closed run or a lift in between breaks that chain,
  but a marked run doesn't.
- No run is cleared twice, and no marked run is cleared again.
- Each route begins where its patroller starts, and no earlier. Each leg follows on from the last,
  along an open run or lift, and takes its full time.
- If there's a base, everyone who had a way home at their start ends at their home, and everyone
  who had a way to any base ends at a base.

Also **proved**, unless the options or a file are refused:
- A mark counts exactly when no unmarked open run leads down to its run, directly or through marked
  runs. Each run whose mark doesn't count gets one warning. "Marked" in the rest of this section
  means by a mark that counts.
- The plan begins with `COMPLETE`, and the exit code is 0, exactly when every open run is marked or
  cleared and, if there's a base, everyone ends at home. Otherwise it begins with `INCOMPLETE`, and
  the code is 1. If printing fails, the code is 3.
- An incomplete plan names every run that's missed, and everyone who doesn't get home.
- A route has one `CLEAR` row for each run that it clears, and no others. The row names that run.
  If someone else clears a run that feeds it, the row names that run and person too. If a mark with
  a time feeds it, directly or through marked runs, the row gives that run and time.
- An open lift gets a warning exactly when it stops over twelve hours after someone starts.

**Only tested:**
- Reading the files. The proofs take the times, junctions, closures and marks as they were read,
  so picking the latest of a run's times is only tested.
- Printing the routes and warnings. The proofs are about the routes, rows and warnings that the
  program makes. That they're all printed, in order and with the right times, places and lifts, is
  only tested.
- The rest of the plan's words: the counts and times in its first two lines, where the stranded end
  up, and why a run is missed. Also that nothing extra is named as missed, as stranded or in an
  `after` note, and which unmarked run a warning names.
- That the search's routes pass the check, and that travel, including the way home, takes the
  quickest way.
- That no missed run is skied when it could be cleared.
- How good the plans are. A missed run isn't proved to be impossible to clear. On 300 small
  mountains, with and without bases, and 300 with marked runs, the search matches one that tries
  everything. On five resorts of 60 to 150 runs, the minutes until the finish have to stay within 2%
  of recorded results in total, and the measure of work within 4%. Those results are the search's
  own, so they show when it gets worse, and not how near it is to the best plan.

Scripts run the built program, and test/checker.py rechecks every line that it prints.
test/resorts.py has resorts of up to 1,000 runs, and test/odd_days.py has 1,000 days with closures,
different starting times, loops and missed runs, 500 of them with bases and 300 with marked runs.
test/replan.py plans resorts again halfway through, and test/many_marks.py times days whose marks
don't count. test/outlying.py has runs that take a long ride to reach, and test/huts.py has some
that can only be reached at the start. test/bowls.py has back bowls whose lifts stop early, and
times a day with and without its base. test/stranded.py times a day on which the lifts stop too
soon. slow/stranded.py and slow/huts.py, which are run by hand, have more days of these kinds.
