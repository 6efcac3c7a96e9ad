# Reviews

## 2027-01-07, of 2b3c453
**No bug was found.** There are seven gaps for the owner to decide, below.

### What was tried
- About 5,500 random days of 5 to 13 runs and 1 to 3 patrollers, with and without bases, marks and
  loops, against a new search that tries everything. Each plan missed as few runs as possible and
  finished as early as possible. Another 167 were too large for that search.
- About 200 days of 17 to 232 runs that are known to have a complete plan, with no slack, with back
  bowls, or with no lifts at all. Each got a complete plan.
- Five resorts of 150 to 1,000 runs, planned again at three points in the sweep, and then with the
  busiest lift broken. Also 900 marks, 300 patrollers, and 3 patrollers for 1,000 runs. The slowest
  took 30 seconds. test/checker.py accepted every line of all of the plans above.
- Odd names (accents, emoji, invisible characters, keywords, 400 characters), comments at the end of
  a line, huge numbers, no patrollers, bad options, and the 16 given cases.
- A file given twice, cut short at every byte, reached by a link or a pipe, or not in UTF-8, a plan
  fed back in as input, and output to a full disk.

### For the owner to decide
Each of these follows the ticket, README.md or NOTES.md, but could hurt someone. The worst is first.
The inputs leave out their `junction` lines.

1. **A run that's still being swept when the leader plans again.** At 16:20 Ana is partway down
   Upper, and will be at B at 16:26. The leader gives that as her new place and time:

       run Upper: A -> B, 8 min
       run Lower: B -> C, 5 min
       cleared run Upper
       patroller Ana: B, starts 16:26
       patroller Ben: B, starts 16:20

   The plan is COMPLETE, and Ben clears Lower from 16:20 to 16:25, with no `after` note, before Ana
   has finished the run above. Without the mark, both runs are missed. It works to leave the mark
   off and start Ana at A at 16:18, but README.md doesn't say so, and the search is then free to
   give her another job. test/replan.py marks such runs too. Should a mark be able to have a time?
2. **A marked run below an unmarked one** (open in NOTES.md). With Upper: A -> B, Middle: B -> C and
   Lower: C -> D, mark only Middle, and start Ana at A and Ben at C. The plan is COMPLETE, with no
   warning. Ana stops at B and nobody goes down Middle, though it's the only way on from Upper. Ben
   waits for Ana, but sets off as she reaches B, so a skier just ahead of her comes down behind him.
3. **Someone who can't get to their own home may be sent away from every base.** This follows from
   the settled rule that someone who never had a way home can't lose it:

       base Village
       base East
       run Main: Summit -> Village, 5 min
       run Back: Summit -> Bowl, 5 min
       patroller Ana: Summit, starts 16:00, home East
       patroller Ben: Summit, starts 16:00

   Ana is sent down Back, and the plan says `NO WAY HOME: Ana at Bowl.` She could have skied to
   Village. One closed shuttle to East is enough to cause this. Should any base be the next best?
4. **A closed run holds nothing back.** With the three runs of 2, close Middle, and start Ben at
   16:00 and Ana at 16:20. The plan is COMPLETE, with Lower cleared 20 minutes before Upper, whose
   skiers have no open way down. That matters most if Middle was closed late in the day.
5. **A two-way traverse loses every run below it** (partly open in NOTES.md). With East: A -> B,
   West: B -> A, Home: A -> C and Ana at B, all three are missed. With East marked, West and Home
   still are, "so none can go first", though West's only feeder is marked, and the ticket says that
   the runs which a marked run feeds needn't wait for it.
6. **4 pm written as 04:00.** With `starts 04:00` and a lift that `stops 16:00`, there's no warning.
   The plan is COMPLETE, with a ride from 04:00 to 04:05, when that lift will really have stopped.
7. **A large day with no slack can miss runs needlessly.** `make_day(3, 700, 1000, 100)` in
   test/resorts.py misses 355 runs, as NOTES.md says, and none if the lifts run 5 minutes longer.
   `bowl_day(0, 400, 1000, 100)` in test/bowls.py misses 4. Both plans say that they're incomplete.
