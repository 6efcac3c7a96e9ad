# Reviews

## 2027-01-07, of 2b3c453
**No bug was found.** There are seven gaps for the owner to decide, below.

### What was tried
- About 5,500 random days of 5 to 13 runs and 1 to 3 patrollers, with and without bases, marks and
  loops, against a new search that tries everything. Each plan missed as few runs as possible and
  finished as early as possible. Another 167 were too large for that search.
- About 200 days of 17 to 232 runs that are known to have a complete plan, with no slack, with back
  bowls, or with no lifts at all. Each got a complete plan.
- Five resorts of 150 to 1,000 runs, planned again at three points in the sweep, and then with the
  busiest lift broken. Also 900 marks, 300 patrollers, and 3 patrollers for 1,000 runs. The slowest
  took 30 seconds. test/checker.py accepted every line of all of the plans above.
- Odd names (accents, emoji, invisible characters, keywords, 400 characters), comments at the end of
  a line, huge numbers, no patrollers, bad options, and the 16 given cases.
- A file given twice, cut short at every byte, reached by a link or a pipe, or not in UTF-8, a plan
  fed back in as input, and output to a full disk.

### For the owner to decide
Each of these follows the ticket, README.md or NOTES.md, but could hurt someone. The worst is first.
The inputs leave out their `junction` lines.

1. **A run that's still being swept when the leader plans again.** At 16:20 Ana is partway down
   Upper, and will be at B at 16:26. The leader gives that as her new place and time:

       run Upper: A -> B, 8 min
       run Lower: B -> C, 5 min
       cleared run Upper
       patroller Ana: B, starts 16:26
       patroller Ben: B, starts 16:20

   The plan is COMPLETE, and Ben clears Lower from 16:20 to 16:25, with no `after` note, before Ana
   has finished the run above. Without the mark, both runs are missed. It works to leave the mark
   off and start Ana at A at 16:18, but README.md doesn't say so, and the search is then free to
   give her another job. test/replan.py marks such runs too. Should a mark be able to have a time?
2. **A marked run below an unmarked one** (open in NOTES.md). With Upper: A -> B, Middle: B -> C and
   Lower: C -> D, mark only Middle, and start Ana at A and Ben at C. The plan is COMPLETE, with no
   warning. Ana stops at B and nobody goes down Middle, though it's the only way on from Upper. Ben
   waits for Ana, but sets off as she reaches B, so a skier just ahead of her comes down behind him.
3. **Someone who can't get to their own home may be sent away from every base.** This follows from
   the settled rule that someone who never had a way home can't lose it:

       base Village
       base East
       run Main: Summit -> Village, 5 min
       run Back: Summit -> Bowl, 5 min
       patroller Ana: Summit, starts 16:00, home East
       patroller Ben: Summit, starts 16:00

   Ana is sent down Back, and the plan says `NO WAY HOME: Ana at Bowl.` She could have skied to
   Village. One closed shuttle to East is enough to cause this. Should any base be the next best?
4. **A closed run holds nothing back.** With the three runs of 2, close Middle, and start Ben at
   16:00 and Ana at 16:20. The plan is COMPLETE, with Lower cleared 20 minutes before Upper, whose
   skiers have no open way down. That matters most if Middle was closed late in the day.
5. **A two-way traverse loses every run below it** (partly open in NOTES.md). With East: A -> B,
   West: B -> A, Home: A -> C and Ana at B, all three are missed. With East marked, West and Home
   still are, "so none can go first", though West's only feeder is marked, and the ticket says that
   the runs which a marked run feeds needn't wait for it.
6. **4 pm written as 04:00.** With `starts 04:00` and a lift that `stops 16:00`, there's no warning.
   The plan is COMPLETE, with a ride from 04:00 to 04:05, when that lift will really have stopped.
7. **A large day with no slack can miss runs needlessly.** `make_day(3, 700, 1000, 100)` in
   test/resorts.py misses 355 runs, as NOTES.md says, and none if the lifts run 5 minutes longer.
   `bowl_day(0, 400, 1000, 100)` in test/bowls.py misses 4. Both plans say that they're incomplete.

## 2027-01-07, of afab27f
**One bug was found,** on large days only. There are two more gaps for the owner to decide.

### Bug: a run is missed on a day with hours to spare, while the plan has someone ski down it
Ana starts at the top of Hut Run. Nothing feeds it, no lift goes there, and it's her only way down.

    { echo 'junction Hut'; echo 'junction Summit'; echo 'junction Village'
      echo 'run Hut Run: Hut -> Village, 2 min'
      echo 'lift Chair: Village -> Summit, 5 min, stops 23:00'
      echo 'patroller Ana: Hut, starts 15:45'
      for i in $(seq 700); do echo "run R$i: Summit -> Village, 5 min"; done
      for i in $(seq 50); do echo "patroller P$i: Village, starts 16:00"; done
    } > day.txt
    tmp/main day.txt

**The right answer** is `COMPLETE: 701 open runs, all cleared by 18:20.`, with exit code 0. Clearing
a run takes its usual skiing time, so the printed plan is complete if Ana's first row says `CLEAR`,
with no time or route changed. README.md and NOTES.md allow a complete plan to be overlooked on a
tight day, but here the lift runs for over four hours after the sweep ends, and 701 runs is within
the size that the program is meant for.

**The program** exits with 1, and says that it found no way to get anyone to where Ana is standing:

    INCOMPLETE: 1 of 701 open runs will NOT be cleared.

    Runs missed
      Hut Run: no way was found to get anyone to Hut without missing another run

    Ana: clears 13 runs, 132 min on the move, ends at Village
      15:45-15:47  ski    Hut Run  Hut -> Village     travel only

Once she has followed that row, nobody can get back to sweep it. `--effort 10` finds the complete
plan, in 58 seconds. The run is missed in the same way:
- With `base Village` added, or with the lift stopping at 27:45.
- After a breakdown. Start everyone 35 minutes later, and add
  `lift Hut Tow: Village -> Hut, 3 min, stops 23:00` and `closed lift Hut Tow`.
- With 800 or 999 runs in place of 700, and 50 or 99 patrollers. It wasn't with 900, or in any of
  the 17 tries with 250 to 600.
- On an ordinary resort. Take `make_day(0, 450, 950, 30)` in test/resorts.py, with `base J449` and
  every lift stopping at 28:00. Start each patroller at a junction of their own, with one 4-minute
  run from it to J449. Four of those runs are missed, and each is skied as `travel only`.

### For the owner to decide
These go on from the seven above.

8. **A small tight day can miss a run needlessly too.** NOTES.md's only example has 1,000 runs. One
   random day with 29 runs missed 3, and only 2 with `--effort 2`. It was the only one of the 631
   below on which a second search missed a different number, and the plan said it was incomplete.
9. **Many marks and missed runs together take a minute and a half.** Take
   `make_day(0, 450, 1000, 100)`, mark `random.Random(0).sample(list(day.runs), 900)`, and stop
   every lift at 16:30. It takes 91 seconds, against 22 with lifts that run long enough. README.md
   gives each slowdown by itself, but a leader who plans again after a breakdown could meet both.

### What was tried
- 175 days of 15 to 1,300 runs with time to spare: separate hills whose lifts stop in turn,
  side hills whose tow stops early, one-way descents to outlying bases, and people who start where
  no lift goes. Only the last kind showed the bug. One day of 899 runs on separate hills, with 15
  minutes to spare, missed 1 run, and 3 with a base, which is gap 7 again.
- 631 random days of up to 32 runs, with different starting times, named homes and marks, each
  planned again with its lines in another order and twice the effort. The 316 with no marks gave
  exactly the plans of be1e5df, from before the ticket.
- 12 replans of 150 to 1,000 runs, with every lift to one peak broken while people were on it. For
  the 6 that missed runs, no other first run for one of those people missed fewer.
- test/checker.py accepted every line of the plans above, so it doesn't notice the bug.
- Sweeps across midnight and past 48:00, Turkish and Cyrillic names, a byte-order mark in the middle
  of a file, several names in a `closed` line, and a marked run from a junction to itself.
