# Notes

## Open questions
- **Must patrollers end up at a base?** The spec doesn't say so, and has no such place. A route ends
  at the bottom of its last run, and the plan says where that is. So someone can finish in a bowl
  whose only lift has stopped, and the leader has to arrange the way home.
- **Can a stray skier arrive by a lift, or down a closed run?** The spec names only open runs as
  feeding a run, so neither holds a run back. That assumes that the lifts are closed to the public
  when the sweep starts. So with an open run above a closed one, the run below can be cleared first,
  and a skier who ducks the rope would come down behind the sweep.
- **Is it acceptable for a tight day to get an incomplete plan when a complete one exists?** The
  search doesn't try everything. `make_day(3, 700, 1000, 100)` in test/resorts.py has no slack, and
  misses one high run and the 354 below it, even with `--effort 10`. With 15 more minutes on each
  lift it's complete. A smaller mountain with no slack can lose a run too, as `make_day(3, 25, 60,
  8)` does with three outlying runs that are 45 minutes away. Such a plan says that it's incomplete,
  and "no way was found". Finding these plans would take another search method, and ruling out the
  problem would take an exact one, with no limit on its time.
- **Should a start before noon be questioned?** `starts 04:00`, meant as 4 pm, is warned of only if
  some lift stops after 16:00. If the last lift stopped at 15:45, the plan rides it at 04:00 and
  says COMPLETE, with no warning. Refusing morning times would catch that, but would also rule out a
  sweep after an early closure.
- **Should a two-way traverse be sweepable?** Written as two runs, each feeds the other, so by the
  spec's rule they and everything below them are missed. The leader can write it as one run, but
  then it's only skied one way.

## Rules that must always hold
1. Nobody is on a lift after it has stopped.
2. Nobody starts to clear a run until every open run that feeds into it has been cleared to its
   bottom, so a stray skier can't come down behind the sweep.
3. Skiing a run just to get somewhere never counts as clearing it.
4. Every open run is cleared, or else the plan says that it's incomplete and names exactly the runs
   that were missed.
5. Every route can be followed: it begins where and when its patroller does, each leg begins where
   the last one ended and takes its full time, and none uses a closed run or lift.

## Other rules
- The same files and options always give the same plan.
- A run feeds into every run that begins at the junction where it ends. A run can be started in the
  same minute that its last feeder is finished.
- A run is cleared once, by one patroller, and clearing it takes its usual skiing time.
- Getting on or off a lift takes no time, and any number of patrollers can share a lift or a run.
- Patrollers travel by the quickest way as soon as they're free, and wait at the top of the run.
- Runs that feed each other in a loop can never be cleared, since none can go first. They and the
  runs below them are missed, and the rest of the mountain is still planned.
- A line, and so a comment, ends at LF, CR LF, a lone CR, a vertical tab, a form feed, or Unicode's
  NEL, line separator or paragraph separator.
- Names that look different are different. If `Devil's Elbow` is declared with both a straight and a
  curly apostrophe, there are two junctions, and the runs into one don't feed the other.
- Files that have no runs at all are refused. If every run is closed, the plan is complete.
- A lift that stops more than twelve hours after someone starts gets a warning on standard error,
  since a time is probably wrong. The plan still takes the times as they're written.
