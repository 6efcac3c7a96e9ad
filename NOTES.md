# Notes

## Rules that must always hold
1. Nobody is on a lift after it has stopped.
2. Nobody starts to clear a run until every open run that feeds into it has been cleared to its
   bottom, so a stray skier can't come down behind the sweep. A run that's marked as cleared is
   waited for until its mark's time, if it has one, and so are the marked runs above it.
3. Skiing a run just to get somewhere never counts as clearing it.
4. Every open run is marked as cleared or is cleared in the plan, or else the plan says that it's
   incomplete and names exactly the runs that were missed.
5. Every route can be followed: it begins where and when its patroller does, each leg begins where
   the last one ended and takes its full time, and none uses a closed run or lift.
6. When there's a base, everyone who could get home from where and when they start ends at their
   home, even if a run is missed for it. Anyone else who could get to a base ends at one.
7. A plan says COMPLETE only if every open run is marked or cleared and, when there's a base,
   everyone gets home. It names exactly those who don't.
8. No mark counts below an unmarked open run. Everywhere else in these rules, a marked run is one
   whose mark counts.

## Other rules
These are the ones that neither SPEC.md nor README.md gives.

### The files
- A line, and so a comment, ends at LF, CR LF, a lone CR, a vertical tab, a form feed, or Unicode's
  NEL, line separator or paragraph separator.
- Names that look different are different. If `Devil's Elbow` is declared with both a straight and a
  curly apostrophe, there are two junctions, and the runs into one don't feed the other.
- Files that have no runs at all are refused. If every run is closed, there's nothing to miss.
- A base that isn't a declared junction is refused. So is a home that isn't a base, even in files
  that have no base.
- A mark's time can be before everyone starts. A bad one is refused even on a closed run.

### The routes
- The same files and options always give the same plan.
- Clearing a run takes its usual skiing time, and can start in the same minute that its last feeder
  is finished.
- Getting on or off a lift takes no time, and any number of patrollers can share a lift or a run.
- Patrollers set off as soon as they're free, and do any waiting at the top of their next run. So
  someone with no run to clear leaves for home at their starting time.
- The way home counts as minutes on the move.

### What's printed
- `Everyone is home by` gives the end of the last leg, and is left out if nobody moves.
- An `after` note has the runs that other people clear first, and then the marks that have times.
- A mark that doesn't count gets one warning, however often it's repeated. The run above that it
  names is one that no line marks.
- With a base, a missed run that isn't in a loop, below a missed run or out of reach has one of two
  reasons. It's "nobody could get home" if everyone who can reach its top would lose their way home
  by going straight there and clearing it at once, with no wait for a feeder or a mark's time.
  Otherwise it's "no way was found". Someone who can't reach any base has no way home to lose.
