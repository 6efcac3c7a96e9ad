// Tests of the whole command, on days that have runs marked as cleared.
import server/scenarios { CommandResult }
import ./helpers { back_bowl, gated_bowl }
import ./main { refusal, sweep }

const two_faces = """
  junction Summit
  junction Midway
  junction Village
  run Headwall: Summit -> Midway, 4 min
  run Cornice: Summit -> Midway, 6 min
  run Main Street: Midway -> Village, 5 min
  lift Summit Chair: Midway -> Summit, 7 min, stops 16:30
  """

test "a marked run gets no CLEAR row, and isn't named by `after`" with scenarios {
  today = """
    cleared run Headwall
    patroller Ana: Summit, starts 16:20
    patroller Ben: Midway, starts 16:22
    """
  stdout = """
    COMPLETE: 3 open runs, all cleared by 16:31.

    Ana: clears 1 run, 6 min on the move, ends at Midway
      16:20-16:26  CLEAR  Cornice  Summit -> Midway

    Ben: clears 1 run, 5 min on the move, ends at Village
      16:22-16:26  wait                at Midway
      16:26-16:31  CLEAR  Main Street  Midway -> Village  after Cornice (Ana)

    """
  expect sweep(two_faces, today) == CommandResult { stdout }
}

test "a marked run can be skied for travel" with scenarios {
  today = """
    patroller Ana: Summit, starts 16:20
    Cleared  RUN headwall
    cleared run Cornice
    cleared run Cornice
    """
  stdout = """
    COMPLETE: 3 open runs, all cleared by 16:29.

    Ana: clears 1 run, 9 min on the move, ends at Village
      16:20-16:24  ski    Headwall     Summit -> Midway   travel only
      16:24-16:29  CLEAR  Main Street  Midway -> Village

    """
  expect sweep(two_faces, today) == CommandResult { stdout }
}

test "a run that's closed and marked is neither counted nor skied" with scenarios {
  today = """
    closed run Headwall
    cleared run Headwall
    cleared run Cornice
    patroller Ana: Summit, starts 16:20
    """
  stdout = """
    COMPLETE: 2 open runs, all cleared by 16:31.

    Ana: clears 1 run, 11 min on the move, ends at Village
      16:20-16:26  ski    Cornice      Summit -> Midway   travel only
      16:26-16:31  CLEAR  Main Street  Midway -> Village

    """
  expect sweep(two_faces, today) == CommandResult { stdout }
}

test "a bad mark is refused, with its file and line" with scenarios {
  ana = "patroller Ana: Summit, starts 16:20"
  (today, mistake) = each(
    ("{ana}\ncleared run Hedwall", `2: there's no run named "Hedwall"`),
    ("cleared lift Summit Chair\n{ana}", `1: expected "cleared run NAME"`),
  )
  expect sweep(two_faces, today) == refusal("sweep: today.txt:{mistake}\n")
}

test "the first line counts marked runs among the open ones" with scenarios {
  today = """
    cleared run Headwall
    patroller Ana: Summit, starts 16:20
    """
  stdout = """
    INCOMPLETE: 1 of 3 open runs will NOT be cleared.
    Everyone is home by 16:29.

    Runs missed
      Sun Bowl: nobody could get home from Bowl after clearing it

    Ana: clears 1 run, 9 min on the move, ends at Village
      16:20-16:24  ski    Headwall     Summit -> Midway   travel only
      16:24-16:29  CLEAR  Main Street  Midway -> Village

    """
  expect sweep(back_bowl("16:30"), today) == CommandResult { exit_code: 1, stdout }
}

test "with nothing left to clear, everyone still goes home" with scenarios {
  today = """
    cleared run Sun Bowl
    cleared run Headwall
    cleared run Main Street
    patroller Ana: Bowl, starts 16:20
    patroller Ben: Village, starts 16:20
    """
  stdout = """
    COMPLETE: 3 open runs, all already cleared.
    Everyone is home by 16:38.

    Ana: clears 0 runs, 18 min on the move, ends at Village
      16:20-16:29  ride  Bowl Chair   Bowl -> Summit     stops 16:30
      16:29-16:33  ski   Headwall     Summit -> Midway   travel only
      16:33-16:38  ski   Main Street  Midway -> Village  travel only

    Ben: at Village, with no run to clear

    """
  expect sweep(back_bowl("16:30"), today) == CommandResult { stdout }
}

test "with nothing left to clear, someone with no way home is still named" with scenarios {
  today = """
    cleared run Sun Bowl
    cleared run Headwall
    cleared run Main Street
    patroller Ana: Bowl, starts 16:22
    patroller Ben: Midway, starts 16:22
    """
  stdout = """
    INCOMPLETE: no run is missed, but not everyone can get home.
    NO WAY HOME: Ana at Bowl.

    Ana: at Bowl, with no run to clear

    Ben: clears 0 runs, 5 min on the move, ends at Village
      16:22-16:27  ski  Main Street  Midway -> Village  travel only

    """
  expect sweep(back_bowl("16:30"), today) == CommandResult { exit_code: 1, stdout }
}

const three_pitches = """
  junction Summit
  junction Saddle
  junction Midway
  junction Village
  run Upper: Summit -> Saddle, 8 min
  run Middle: Saddle -> Midway, 5 min
  run Lower: Midway -> Village, 5 min
  """

fn below_upper(name: Str) -> Text {
  "sweep: warning: {name} is marked as cleared, but that doesn't count, since Upper leads down to "
    + "it and isn't marked.\n"
}

test "a run that's marked below an unmarked one is cleared again, with a warning" with scenarios {
  today = """
    cleared run Middle
    cleared run Lower{each("", ": by 16:40")}
    patroller Ana: Summit, starts 16:00
    """
  stdout = """
    COMPLETE: 3 open runs, all cleared by 16:18.

    Ana: clears 3 runs, 18 min on the move, ends at Village
      16:00-16:08  CLEAR  Upper   Summit -> Saddle
      16:08-16:13  CLEAR  Middle  Saddle -> Midway
      16:13-16:18  CLEAR  Lower   Midway -> Village

    """
  stderr = below_upper("Middle") + below_upper("Lower")
  expect sweep(three_pitches, today) == CommandResult { stdout, stderr }
}

test "a mark below a missed run doesn't count, but one below a closed run does" with scenarios {
  mountain = """
    junction Summit
    junction Knob
    junction Saddle
    junction Midway
    junction Village
    run Upper: Summit -> Saddle, 8 min
    run Middle: Saddle -> Midway, 5 min
    run Chute: Summit -> Knob, 2 min
    run Glade: Knob -> Village, 6 min
    """
  today = """
    closed run Chute
    cleared run Glade
    cleared run Middle
    patroller Ana: Saddle, starts 16:00
    """
  stdout = """
    INCOMPLETE: 2 of 3 open runs will NOT be cleared.

    Runs missed
      Upper: nobody can get to Summit by open runs and running lifts
      Middle: it's fed by Upper, which is missed

    Ana: at Saddle, with no run to clear

    """
  stderr = below_upper("Middle")
  expect sweep(mountain, today) == CommandResult { exit_code: 1, stdout, stderr }
}

test "nobody starts to clear a run until the time of a mark above it" with scenarios {
  today = """
    cleared run Upper: by 16:26
    patroller Ana: Village, starts 16:20
    patroller Ben: Saddle, starts 16:20
    """
  stdout = """
    COMPLETE: 3 open runs, all cleared by 16:36.

    Ana: at Village, with no run to clear

    Ben: clears 2 runs, 10 min on the move, ends at Village
      16:20-16:26  wait           at Saddle
      16:26-16:31  CLEAR  Middle  Saddle -> Midway   after Upper (by 16:26)
      16:31-16:36  CLEAR  Lower   Midway -> Village

    """
  expect sweep(three_pitches, today) == CommandResult { stdout }
}

test "a mark's time holds back a run by way of a mark with none" with scenarios {
  mountain = three_pitches + "\njunction Knob\nrun Glade: Knob -> Midway, 4 min"
  today = """
    cleared run Upper: by 16:26
    cleared run Middle
    patroller Ana: Knob, starts 16:20
    patroller Ben: Midway, starts 16:20
    """
  stdout = """
    COMPLETE: 4 open runs, all cleared by 16:31.

    Ana: clears 1 run, 4 min on the move, ends at Midway
      16:20-16:24  CLEAR  Glade  Knob -> Midway

    Ben: clears 1 run, 5 min on the move, ends at Village
      16:20-16:26  wait          at Midway
      16:26-16:31  CLEAR  Lower  Midway -> Village  after Glade (Ana), Upper (by 16:26)

    """
  expect sweep(mountain, today) == CommandResult { stdout }
}

test "the first line gives the latest time of any mark" with scenarios {
  today = """
    cleared run Upper
    cleared run Middle: by 16:18
    cleared run Lower: by 16:26
    Cleared run LOWER: By 16:23
    cleared run Lower
    patroller Ana: Village, starts 16:26
    """
  stdout = """
    COMPLETE: 3 open runs, all cleared by 16:26.

    Ana: at Village, with no run to clear

    """
  expect sweep(three_pitches, today) == CommandResult { stdout }
}

test "a mark's bad time is refused, with its file and line" with scenarios {
  today = "patroller Ana: Summit, starts 16:00\ncleared run Upper: by 16:61"
  mistake = `expected a 24-hour time, as in "by 16:30", not "by 16:61"`
  expect sweep(three_pitches, today) == refusal("sweep: today.txt:2: {mistake}\n")
}

test "a run is missed if waiting for a mark's time would strand someone" with scenarios {
  today = """
    cleared run Skyline: by 16:26
    patroller Ben: Gate, starts 16:20
    """
  stdout = """
    INCOMPLETE: 1 of 2 open runs will NOT be cleared.
    Everyone is home by 16:24.

    Runs missed
      Sun Bowl: no way was found to clear it and get home without missing another run

    Ben: clears 0 runs, 4 min on the move, ends at Village
      16:20-16:24  ride  Gate Tow  Gate -> Village  stops 17:00

    """
  expect sweep(gated_bowl("16:36"), today) == CommandResult { exit_code: 1, stdout }
}

test "a time on a closed run's mark is ignored" with scenarios {
  mountain = """
    junction Summit
    junction Village
    base Village
    run Face: Summit -> Village, 5 min
    lift Download: Summit -> Village, 8 min, stops 16:08
    """
  today = """
    closed run Face
    cleared run Face: by 17:00
    patroller Ana: Summit, starts 16:00
    """
  stdout = """
    COMPLETE: no run is open.
    Everyone is home by 16:08.

    Ana: clears 0 runs, 8 min on the move, ends at Village
      16:00-16:08  ride  Download  Summit -> Village  stops 16:08

    """
  expect sweep(mountain, today) == CommandResult { stdout }
}
