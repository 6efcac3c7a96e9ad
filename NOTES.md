# Notes

## Rules that must always hold
1. Nobody is on a lift after it has stopped.
2. Nobody starts to clear a run until every open run that feeds into it has been cleared to its
   bottom, so a stray skier can't come down behind the sweep. A run that's marked as cleared is
   waited for until its mark's time, if it has one, and so are the marked runs above it.
3. Skiing a run just to get somewhere never counts as clearing it.
4. Every open run is marked as cleared or is cleared in the plan, or else the plan says that it's
   incomplete and names exactly the runs that were missed.
5. Every route can be followed: it begins where and when its patroller does, each leg begins where
   the last one ended and takes its full time, and none uses a closed run or lift.
6. When there's a base, everyone who could get home from where and when they start ends at their
   home, even if a run is missed for it. Anyone else who could get to a base ends at one.
7. A plan says COMPLETE only if every open run is marked or cleared and, when there's a base,
   everyone gets home. It names exactly those who don't.
8. No mark counts below an unmarked open run. Everywhere else in these rules, a marked run is one
   whose mark counts.

## Other rules
- The same files and options always give the same plan.
- A run feeds into every run that begins at the junction where it ends. A run can be started in the
  same minute that its last feeder is finished.
- Only open runs feed a run. A lift or a closed run holds nothing back, so with an open run above a
  closed one, the run below can be cleared first.
- A run is cleared once, by one patroller, and clearing it takes its usual skiing time.
- Getting on or off a lift takes no time, and any number of patrollers can share a lift or a run.
- Patrollers travel by the quickest way as soon as they're free, and wait at the top of the run.
- Runs that feed each other in a loop can never be cleared, since none can go first. They and the
  runs below them are missed, and the rest of the mountain is still planned. A two-way traverse,
  written as two runs, is such a loop.
- No run is missed if someone skis it once every run above it is finished. They clear it instead.
- A tight day may get an incomplete plan though a complete one exists. The plan says that it's
  incomplete, and that "no way was found". `make_day(3, 700, 1000, 100)` in test/resorts.py has no
  slack, and misses one high run and the 354 below it, even with `--effort 10`.
- A line, and so a comment, ends at LF, CR LF, a lone CR, a vertical tab, a form feed, or Unicode's
  NEL, line separator or paragraph separator.
- Names that look different are different. If `Devil's Elbow` is declared with both a straight and a
  curly apostrophe, there are two junctions, and the runs into one don't feed the other.
- Files that have no runs at all are refused. If every run is closed, the plan is complete.
- A lift that stops more than twelve hours after someone starts gets a warning on standard error,
  since a time is probably wrong. The plan still takes the times as they're written.
- Morning starts are allowed. So `starts 04:00`, meant as 4 pm, gets no warning unless some lift
  stops after 16:00.

## Rules for runs that are marked as cleared
- A marked run can be skied for travel, but never gets a `CLEAR` row, and is never missed.
- A mark that doesn't count gets one warning, however often it's repeated. The run above that it
  names is one that no line marks.
- A loop is in nothing's way only if all of its runs are marked, and so is every run above it.
  Otherwise none of its marks count, and all of it is missed.
- A run that's both closed and marked is simply closed.
- The first line counts marked runs among the open ones. It says "all already cleared" if the plan
  is complete, and there are open runs but all of them are marked, with no times.
- An `after` note has the runs that other people clear first, and then the marks that have times.
- A mark's time is taken as it's written, even if it's before everyone starts. A bad one is refused
  even on a closed run.
- Plans are ranked by their own last clearing, even if a mark's time is later. A run that's missed
  because waiting for a mark's time would strand someone has the reason "no way was found".

## Rules for getting home
These apply only when there's a base. With none, a route ends at its last run.
- A patroller's home is any base, unless their line names one. A base that isn't a declared junction
  is bad input, and so is a home that isn't a base, even in files that have no base.
- Straight after their last run, or at their starting time if they have none, each patroller takes
  the quickest way home. It counts as minutes on the move.
- Someone who can't reach their own home from the start, but can reach another base, is planned as
  though any base were home, and that goes for the reasons for missed runs too. They're still named
  as having no way home.
- Someone who can't reach any base from the start may still clear runs, and stops after the last.
  They have no way home to lose. So if they can reach a missed run's top, its reason is "no way was
  found to clear it and get home", and never "nobody could get home".
- The best plan misses the fewest runs, then ends its last clearing first, then ends the last leg of
  any route first, and then has the least and most even work.
- The second line names everyone with no way home, and where they end up. If there's nobody to name,
  it gives the end of the last leg, and is left out if nobody moves.
- A missed run that isn't in a loop, below a missed run or out of reach has one of two reasons. It's
  "nobody could get home" if everyone who can reach its top would lose their way home by going
  straight there and clearing it at once. Otherwise it's "no way was found".
- A large resort takes no more than about twice as long to plan as it does with no base. So the
  search tries less hard than usual for runs that are missed so that people can get home.
