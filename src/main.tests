// These tests run the real main on a simulated machine.
import server/scenarios { CommandResult, run_command, start_command }

pub fn with_files(files: [(Str, [u8])], scene: fn()) {
  scenarios.run(main, autostart: false, files: files, scene)
}

// Runs the command on the usual two files.
pub fn sweep(mountain: Str, today: Str, options: Str = "") -> CommandResult {
  var result = CommandResult {}
  with_files([("mountain.txt", mountain), ("today.txt", today)], () => {
    result = run_command("{options} mountain.txt today.txt")
  })

  result
}

pub fn refusal(stderr: Str) -> CommandResult { CommandResult { exit_code: 2, stderr } }

const hill = """
  junction Summit
  junction Village
  run Face: Summit -> Village, 5 min
  lift Chair: Village -> Summit, 8 min, stops 16:30
  """

const on_time = "patroller Ana: Village, starts 16:22"
const late = "patroller Ana: Village, starts 16:23"
const tow = "lift Tow: Village -> Summit, 9 min, stops 16:30"

test "a complete plan exits with 0" with scenarios {
  stdout = """
    COMPLETE: 1 open run, all cleared by 16:35.

    Ana: clears 1 run, 13 min on the move, ends at Village
      16:22-16:30  ride   Chair  Village -> Summit  stops 16:30
      16:30-16:35  CLEAR  Face   Summit -> Village

    """
  expect sweep(hill, on_time) == CommandResult { stdout }
}

test "an incomplete plan exits with 1" with scenarios {
  stdout = """
    INCOMPLETE: 1 of 1 open run will NOT be cleared.

    Runs missed
      Face: nobody can get to Summit by open runs and running lifts

    Ana: at Village, with no run to clear

    """
  expect sweep(hill, late) == CommandResult { exit_code: 1, stdout }
}

test "every file counts, so a lift that's closed in the last one isn't ridden" with scenarios {
  files: List<(Str, [u8])> = [
    ("hill", hill),
    ("on-time", on_time),
    ("late", late),
    ("empty", ""),
    ("tow", tow),
    ("no-chair", "closed lift Chair"),
  ]
  with_files(files, () => {
    expect run_command("hill on-time empty tow no-chair") == run_command("hill late")
  })
}

fn lift_warning(lift: Str, starts: Str) -> Text {
  "sweep: warning: {lift} stops at 16:30, over 12 hours after Ana starts at {starts}. "
    + "Write 4 pm as 16:00, and ten past midnight as 24:10.\n"
}

test "a start that's probably on the wrong day gets a warning" with scenarios {
  (more, lifts): (Str, List<Str>) = each(("", ["Chair"]), (tow, ["Chair", "Tow"]))
  expect sweep(hill, "patroller Ana: Village, starts 00:10\n{more}").stderr
    == lifts.map(lift => lift_warning(lift, "00:10")).join("")
}

test "--effort takes a number from 1 up" with scenarios {
  with_files([("hill", hill), ("on-time", on_time)], () => {
    expect run_command("--effort 3 hill on-time") == run_command("hill on-time")
    expect run_command("--effort 0 hill on-time").exit_code == 2
  })
}

test "bad input exits with 2, and prints no plan" with scenarios {
  files: List<(Str, [u8])> = [
    ("hill", hill),
    ("on-time", on_time),
    ("typos", "patroller Ana: Vilage, starts 16:00\nclosed run Fcae"),
    ("empty", ""),
    ("latin-1", ['#', 0xe9]),
  ]
  with_files(files, () => {
    expect run_command("hill typos") == refusal("""
      sweep: typos:1: there's no junction named "Vilage"
      sweep: typos:2: there's no run named "Fcae"

      """)
    expect run_command("hill x") == refusal("sweep: \"x\": no such file or folder\n")
    expect run_command("hill on-time latin-1")
      == refusal("sweep: \"latin-1\": it isn't UTF-8 text\n")
    expect run_command("empty") == refusal("sweep: the files have no runs\n")
    expect run_command("").exit_code == 2
  })
}

test "a plan that can't be printed exits with 3" with scenarios {
  with_files([("hill", hill), ("on-time", on_time)], () => {
    process = start_command("hill on-time")
    process.close_output()
    expect process.wait_for_exit(1m) == 3
  })
}

const back_bowl = """
  junction Summit
  junction Bowl
  junction Midway
  junction Village
  base Village
  run Sun Bowl: Summit -> Bowl, 6 min
  run Headwall: Summit -> Midway, 4 min
  run Main Street: Midway -> Village, 5 min
  lift Bowl Chair: Bowl -> Summit, 9 min, stops 16:15
  lift Gondola: Village -> Summit, 3 min, stops 17:00
  """

test "the bowl is cleared first, while its lift can still bring someone out" with scenarios {
  today = "patroller Ana: Summit, starts 16:00"
  stdout = """
    COMPLETE: 3 open runs, all cleared by 16:24.
    Everyone is home by 16:24.

    Ana: clears 3 runs, 24 min on the move, ends at Village
      16:00-16:06  CLEAR  Sun Bowl     Summit -> Bowl
      16:06-16:15  ride   Bowl Chair   Bowl -> Summit     stops 16:15
      16:15-16:19  CLEAR  Headwall     Summit -> Midway
      16:19-16:24  CLEAR  Main Street  Midway -> Village

    """
  expect sweep(back_bowl, today) == CommandResult { stdout }
}

const two_bases = """
  junction Summit
  junction Midway
  junction Village
  junction East Base
  base Village
  base East Base
  run Headwall: Summit -> Midway, 4 min
  run Main Street: Midway -> Village, 5 min
  run East Road: Midway -> East Base, 7 min
  lift Shuttle: Village -> East Base, 10 min, stops 18:00
  """

test "everyone goes home, even with no run to clear" with scenarios {
  today = """
    patroller Ana: Summit, starts 16:00, home East Base
    patroller Ben: Midway, starts 16:30
    patroller Chloe: Village, starts 17:00
    closed run East Road
    """
  stdout = """
    COMPLETE: 2 open runs, all cleared by 16:09.
    Everyone is home by 16:35.

    Ana: clears 2 runs, 19 min on the move, ends at East Base
      16:00-16:04  CLEAR  Headwall     Summit -> Midway
      16:04-16:09  CLEAR  Main Street  Midway -> Village
      16:09-16:19  ride   Shuttle      Village -> East Base  stops 18:00

    Ben: clears 0 runs, 5 min on the move, ends at Village
      16:30-16:35  ski  Main Street  Midway -> Village  travel only

    Chloe: at Village, with no run to clear

    """
  expect sweep(two_bases, today) == CommandResult { stdout }
}

test "a bad base or home is refused, with its file and line" with scenarios {
  (today, mistake) = each(
    ("patroller Ana: Summit, starts 16:00, home Midway", `1: there's no base named "Midway"`),
    ("patroller Ana: Summit, starts 16:00\nbase Vilage", `2: there's no junction named "Vilage"`),
  )
  expect sweep(two_bases, today) == refusal("sweep: today.txt:{mistake}\n")
}

test "runs are shared out so that everyone is home soonest" with scenarios {
  mountain = """
    junction Summit
    junction Village
    junction East Base
    base Village
    base East Base
    run Main Street: Summit -> Village, 5 min
    run East Road: Summit -> East Base, 7 min
    lift Shuttle Out: Village -> East Base, 10 min, stops 18:00
    lift Shuttle Back: East Base -> Village, 10 min, stops 18:00
    """
  today = """
    patroller Ana: Summit, starts 16:00, home East Base
    patroller Ben: Summit, starts 16:00, home Village
    """
  stdout = """
    COMPLETE: 2 open runs, all cleared by 16:07.
    Everyone is home by 16:07.

    Ana: clears 1 run, 7 min on the move, ends at East Base
      16:00-16:07  CLEAR  East Road  Summit -> East Base

    Ben: clears 1 run, 5 min on the move, ends at Village
      16:00-16:05  CLEAR  Main Street  Summit -> Village

    """
  expect sweep(mountain, today) == CommandResult { stdout }
}

test "those with no way home are named, and the code is 1" with scenarios {
  mountain = """
    junction Summit
    junction Bowl Top
    junction Bowl
    junction Village
    base Village
    run Headwall: Summit -> Village, 8 min
    run Sun Bowl: Bowl Top -> Bowl, 6 min
    lift Bowl Chair: Bowl -> Summit, 9 min, stops 16:30
    """
  today = """
    patroller Ana: Bowl Top, starts 16:00
    patroller Ben: Summit, starts 16:00
    patroller Chloe: Bowl, starts 16:00
    closed lift Bowl Chair
    """
  stdout = """
    INCOMPLETE: no run is missed, but not everyone can get home.
    NO WAY HOME: Ana at Bowl, Chloe at Bowl.

    Ana: clears 1 run, 6 min on the move, ends at Bowl
      16:00-16:06  CLEAR  Sun Bowl  Bowl Top -> Bowl

    Ben: clears 1 run, 8 min on the move, ends at Village
      16:00-16:08  CLEAR  Headwall  Summit -> Village

    Chloe: at Bowl, with no run to clear

    """
  expect sweep(mountain, today) == CommandResult { exit_code: 1, stdout }
}

test "a run that would strand anyone who cleared it is missed" with scenarios {
  today = "patroller Ana: Summit, starts 16:00"
  stdout = """
    INCOMPLETE: 1 of 3 open runs will NOT be cleared.
    Everyone is home by 16:09.

    Runs missed
      Sun Bowl: nobody could get home from Bowl after clearing it

    Ana: clears 2 runs, 9 min on the move, ends at Village
      16:00-16:04  CLEAR  Headwall     Summit -> Midway
      16:04-16:09  CLEAR  Main Street  Midway -> Village

    """
  expect sweep(back_bowl.replace("16:15", "16:14"), today) == CommandResult { exit_code: 1, stdout }
}

test "a run is missed if waiting for its feeder would strand someone" with scenarios {
  mountain = """
    junction Summit
    junction Gate
    junction Bowl
    junction Village
    base Village
    run Skyline: Summit -> Gate, 10 min
    run Sun Bowl: Gate -> Bowl, 6 min
    lift Bowl Chair: Bowl -> Village, 5 min, stops 16:20
    lift Gate Tow: Gate -> Village, 4 min, stops 17:00
    """
  today = """
    patroller Ana: Summit, starts 16:00
    patroller Ben: Gate, starts 16:00
    """
  stdout = """
    INCOMPLETE: 1 of 2 open runs will NOT be cleared.
    Everyone is home by 16:14.

    Runs missed
      Sun Bowl: no way was found to clear it and get home without missing another run

    Ana: clears 1 run, 14 min on the move, ends at Village
      16:00-16:10  CLEAR  Skyline   Summit -> Gate
      16:10-16:14  ride   Gate Tow  Gate -> Village  stops 17:00

    Ben: clears 0 runs, 4 min on the move, ends at Village
      16:00-16:04  ride  Gate Tow  Gate -> Village  stops 17:00

    """
  expect sweep(mountain, today) == CommandResult { exit_code: 1, stdout }
}

const two_faces = """
  junction Summit
  junction Midway
  junction Village
  run Headwall: Summit -> Midway, 4 min
  run Cornice: Summit -> Midway, 6 min
  run Main Street: Midway -> Village, 5 min
  lift Summit Chair: Midway -> Summit, 7 min, stops 16:30
  """

const one_way_bowl = """
  junction Summit
  junction Bowl
  junction Midway
  junction Village
  base Village
  run Sun Bowl: Summit -> Bowl, 6 min
  run Headwall: Summit -> Midway, 4 min
  run Main Street: Midway -> Village, 5 min
  lift Bowl Chair: Bowl -> Summit, 9 min, stops 16:30
  """

test "a marked run gets no CLEAR row, and isn't named by `after`" with scenarios {
  today = """
    cleared run Headwall
    patroller Ana: Summit, starts 16:20
    patroller Ben: Midway, starts 16:22
    """
  stdout = """
    COMPLETE: 3 open runs, all cleared by 16:31.

    Ana: clears 1 run, 6 min on the move, ends at Midway
      16:20-16:26  CLEAR  Cornice  Summit -> Midway

    Ben: clears 1 run, 5 min on the move, ends at Village
      16:22-16:26  wait                at Midway
      16:26-16:31  CLEAR  Main Street  Midway -> Village  after Cornice (Ana)

    """
  expect sweep(two_faces, today) == CommandResult { stdout }
}

test "a marked run can be skied for travel" with scenarios {
  today = """
    patroller Ana: Summit, starts 16:20
    Cleared  RUN headwall
    cleared run Cornice
    cleared run Cornice
    """
  stdout = """
    COMPLETE: 3 open runs, all cleared by 16:29.

    Ana: clears 1 run, 9 min on the move, ends at Village
      16:20-16:24  ski    Headwall     Summit -> Midway   travel only
      16:24-16:29  CLEAR  Main Street  Midway -> Village

    """
  expect sweep(two_faces, today) == CommandResult { stdout }
}

test "with nothing left to clear, everyone still goes home" with scenarios {
  today = """
    cleared run Sun Bowl
    cleared run Headwall
    cleared run Main Street
    patroller Ana: Bowl, starts 16:20
    patroller Ben: Village, starts 16:20
    """
  stdout = """
    COMPLETE: 3 open runs, all already cleared.
    Everyone is home by 16:38.

    Ana: clears 0 runs, 18 min on the move, ends at Village
      16:20-16:29  ride  Bowl Chair   Bowl -> Summit     stops 16:30
      16:29-16:33  ski   Headwall     Summit -> Midway   travel only
      16:33-16:38  ski   Main Street  Midway -> Village  travel only

    Ben: at Village, with no run to clear

    """
  expect sweep(one_way_bowl, today) == CommandResult { stdout }
}

test "the first line counts marked runs among the open ones" with scenarios {
  today = """
    cleared run Headwall
    patroller Ana: Summit, starts 16:20
    """
  stdout = """
    INCOMPLETE: 1 of 3 open runs will NOT be cleared.
    Everyone is home by 16:29.

    Runs missed
      Sun Bowl: nobody could get home from Bowl after clearing it

    Ana: clears 1 run, 9 min on the move, ends at Village
      16:20-16:24  ski    Headwall     Summit -> Midway   travel only
      16:24-16:29  CLEAR  Main Street  Midway -> Village

    """
  expect sweep(one_way_bowl, today) == CommandResult { exit_code: 1, stdout }
}

test "a run that's closed and marked is neither counted nor skied" with scenarios {
  today = """
    closed run Headwall
    cleared run Headwall
    cleared run Cornice
    patroller Ana: Summit, starts 16:20
    """
  stdout = """
    COMPLETE: 2 open runs, all cleared by 16:31.

    Ana: clears 1 run, 11 min on the move, ends at Village
      16:20-16:26  ski    Cornice      Summit -> Midway   travel only
      16:26-16:31  CLEAR  Main Street  Midway -> Village

    """
  expect sweep(two_faces, today) == CommandResult { stdout }
}

test "with nothing left to clear, someone with no way home is still named" with scenarios {
  today = """
    cleared run Sun Bowl
    cleared run Headwall
    cleared run Main Street
    patroller Ana: Bowl, starts 16:22
    patroller Ben: Midway, starts 16:22
    """
  stdout = """
    INCOMPLETE: no run is missed, but not everyone can get home.
    NO WAY HOME: Ana at Bowl.

    Ana: at Bowl, with no run to clear

    Ben: clears 0 runs, 5 min on the move, ends at Village
      16:22-16:27  ski  Main Street  Midway -> Village  travel only

    """
  expect sweep(one_way_bowl, today) == CommandResult { exit_code: 1, stdout }
}

test "a bad mark is refused, with its file and line" with scenarios {
  ana = "patroller Ana: Summit, starts 16:20"
  (today, mistake) = each(
    ("{ana}\ncleared run Hedwall", `2: there's no run named "Hedwall"`),
    ("cleared lift Summit Chair\n{ana}", `1: expected "cleared run NAME"`),
  )
  expect sweep(two_faces, today) == refusal("sweep: today.txt:{mistake}\n")
}

const three_pitches = """
  junction Summit
  junction Saddle
  junction Midway
  junction Village
  run Upper: Summit -> Saddle, 8 min
  run Middle: Saddle -> Midway, 5 min
  run Lower: Midway -> Village, 5 min
  """

fn below_upper(name: Str) -> Text {
  "sweep: warning: {name} is marked as cleared, but that doesn't count, since Upper leads down to "
    + "it and isn't marked.\n"
}

test "a run that's marked below an unmarked one is cleared again, with a warning" with scenarios {
  today = """
    cleared run Middle
    cleared run Lower{each("", ": by 16:40")}
    patroller Ana: Summit, starts 16:00
    """
  stdout = """
    COMPLETE: 3 open runs, all cleared by 16:18.

    Ana: clears 3 runs, 18 min on the move, ends at Village
      16:00-16:08  CLEAR  Upper   Summit -> Saddle
      16:08-16:13  CLEAR  Middle  Saddle -> Midway
      16:13-16:18  CLEAR  Lower   Midway -> Village

    """
  stderr = below_upper("Middle") + below_upper("Lower")
  expect sweep(three_pitches, today) == CommandResult { stdout, stderr }
}

test "a mark below a missed run doesn't count, but one below a closed run does" with scenarios {
  mountain = """
    junction Summit
    junction Knob
    junction Saddle
    junction Midway
    junction Village
    run Upper: Summit -> Saddle, 8 min
    run Middle: Saddle -> Midway, 5 min
    run Chute: Summit -> Knob, 2 min
    run Glade: Knob -> Village, 6 min
    """
  today = """
    closed run Chute
    cleared run Glade
    cleared run Middle
    patroller Ana: Saddle, starts 16:00
    """
  stdout = """
    INCOMPLETE: 2 of 3 open runs will NOT be cleared.

    Runs missed
      Upper: nobody can get to Summit by open runs and running lifts
      Middle: it's fed by Upper, which is missed

    Ana: at Saddle, with no run to clear

    """
  stderr = below_upper("Middle")
  expect sweep(mountain, today) == CommandResult { exit_code: 1, stdout, stderr }
}

test "nobody starts to clear a run until the time of a mark above it" with scenarios {
  today = """
    cleared run Upper: by 16:26
    patroller Ana: Village, starts 16:20
    patroller Ben: Saddle, starts 16:20
    """
  stdout = """
    COMPLETE: 3 open runs, all cleared by 16:36.

    Ana: at Village, with no run to clear

    Ben: clears 2 runs, 10 min on the move, ends at Village
      16:20-16:26  wait           at Saddle
      16:26-16:31  CLEAR  Middle  Saddle -> Midway   after Upper (by 16:26)
      16:31-16:36  CLEAR  Lower   Midway -> Village

    """
  expect sweep(three_pitches, today) == CommandResult { stdout }
}

test "the first line gives the latest time of any mark" with scenarios {
  today = """
    cleared run Upper
    cleared run Middle: by 16:18
    cleared run Lower: by 16:26
    Cleared run LOWER: By 16:23
    cleared run Lower
    patroller Ana: Village, starts 16:26
    """
  stdout = """
    COMPLETE: 3 open runs, all cleared by 16:26.

    Ana: at Village, with no run to clear

    """
  expect sweep(three_pitches, today) == CommandResult { stdout }
}

test "a run is missed if waiting for a mark's time would strand someone" with scenarios {
  mountain = """
    junction Summit
    junction Gate
    junction Bowl
    junction Village
    base Village
    run Skyline: Summit -> Gate, 10 min
    run Sun Bowl: Gate -> Bowl, 6 min
    lift Bowl Chair: Bowl -> Village, 5 min, stops 16:36
    lift Gate Tow: Gate -> Village, 4 min, stops 17:00
    """
  today = """
    cleared run Skyline: by 16:26
    patroller Ben: Gate, starts 16:20
    """
  stdout = """
    INCOMPLETE: 1 of 2 open runs will NOT be cleared.
    Everyone is home by 16:24.

    Runs missed
      Sun Bowl: no way was found to clear it and get home without missing another run

    Ben: clears 0 runs, 4 min on the move, ends at Village
      16:20-16:24  ride  Gate Tow  Gate -> Village  stops 17:00

    """
  expect sweep(mountain, today) == CommandResult { exit_code: 1, stdout }
}

test "a mark's bad time is refused, with its file and line" with scenarios {
  today = "patroller Ana: Summit, starts 16:00\ncleared run Upper: by 16:61"
  mistake = `expected a 24-hour time, as in "by 16:30", not "by 16:61"`
  expect sweep(three_pitches, today) == refusal("sweep: today.txt:2: {mistake}\n")
}

const no_shuttle = """
  junction Summit
  junction Bowl
  junction Village
  junction East
  base Village
  base East
  run Main: Summit -> Village, 5 min
  run Back: Summit -> Bowl, 4 min
  lift Shuttle: Village -> East, 10 min, stops 18:00
  closed lift Shuttle
  """

test "someone who can't get home isn't sent away from every other base" with scenarios {
  today = "patroller Ana: Summit, starts 16:00, home East"
  stdout = """
    INCOMPLETE: 1 of 2 open runs will NOT be cleared.
    NO WAY HOME: Ana at Village.

    Runs missed
      Back: nobody could get home from Bowl after clearing it

    Ana: clears 1 run, 5 min on the move, ends at Village
      16:00-16:05  CLEAR  Main  Summit -> Village

    """
  expect sweep(no_shuttle, today) == CommandResult { exit_code: 1, stdout }
}

test "someone who can't get home goes to another base, if they can reach one" with scenarios {
  today = """
    cleared run Main
    cleared run Back
    patroller Ana: Summit, starts 16:20, home East
    patroller Ben: Bowl, starts 16:20, home East
    """
  stdout = """
    INCOMPLETE: no run is missed, but not everyone can get home.
    NO WAY HOME: Ana at Village, Ben at Bowl.

    Ana: clears 0 runs, 5 min on the move, ends at Village
      16:20-16:25  ski  Main  Summit -> Village  travel only

    Ben: at Bowl, with no run to clear

    """
  expect sweep(no_shuttle, today) == CommandResult { exit_code: 1, stdout }
}

test "a two-way traverse is missed with the run below it, but can be skied to get home"
    with scenarios {
  mountain = """
    junction Summit
    junction East
    junction West
    junction Village
    run Ridge: Summit -> East, 4 min
    run Traverse Out: East -> West, 3 min
    run Traverse Back: West -> East, 3 min
    run Gully: West -> Village, 6 min
    base Village
    """
  today = "patroller Ana: Summit, starts 16:00"
  stdout = """
    INCOMPLETE: 3 of 4 open runs will NOT be cleared.
    Everyone is home by 16:13.

    Runs missed
      Traverse Out: it's in a loop of runs that feed each other, so none can go first
      Traverse Back: it's in a loop of runs that feed each other, so none can go first
      Gully: it's fed by Traverse Out, which is missed

    Ana: clears 1 run, 13 min on the move, ends at Village
      16:00-16:04  CLEAR  Ridge         Summit -> East
      16:04-16:07  ski    Traverse Out  East -> West     travel only
      16:07-16:13  ski    Gully         West -> Village  travel only

    """
  expect sweep(mountain, today) == CommandResult { exit_code: 1, stdout }
}

test "a longer search still gives up one run to clear two" with scenarios {
  mountain = """
    junction Summit
    junction Pit
    junction Midway
    junction Village
    run Chute: Summit -> Pit, 3 min
    run Headwall: Summit -> Midway, 4 min
    run Main Street: Midway -> Village, 5 min
    """
  today = "patroller Ana: Summit, starts 16:00"
  stdout = """
    INCOMPLETE: 1 of 3 open runs will NOT be cleared.

    Runs missed
      Chute: no way was found to get anyone to Summit without missing another run

    Ana: clears 2 runs, 9 min on the move, ends at Village
      16:00-16:04  CLEAR  Headwall     Summit -> Midway
      16:04-16:09  CLEAR  Main Street  Midway -> Village

    """
  expect sweep(mountain, today, options: "--effort 2") == CommandResult { exit_code: 1, stdout }
}

test "a sweep goes on past midnight, by the lifts that are still running" with scenarios {
  mountain = """
    junction Summit
    junction Midway
    junction Village
    run Left: Summit -> Village, 6 min
    run Right: Summit -> Village, 9 min
    lift Express: Village -> Summit, 4 min, stops 23:58
    lift Old Chair: Village -> Midway, 5 min, stops 24:01
    lift Tow: Midway -> Summit, 3 min, stops 24:04
    """
  today = "patroller Ana: Summit, starts 23:50"
  stdout = """
    COMPLETE: 2 open runs, all cleared by 24:13.

    Ana: clears 2 runs, 23 min on the move, ends at Village
      23:50-23:56  CLEAR  Left       Summit -> Village
      23:56-24:01  ride   Old Chair  Village -> Midway  stops 24:01
      24:01-24:04  ride   Tow        Midway -> Summit   stops 24:04
      24:04-24:13  CLEAR  Right      Summit -> Village

    """
  expect sweep(mountain, today) == CommandResult { stdout }
}

test "a morning start is planned as it's written, with a warning" with scenarios {
  today = "patroller Ana: Village, starts 04:00"
  stdout = """
    COMPLETE: 1 open run, all cleared by 04:13.

    Ana: clears 1 run, 13 min on the move, ends at Village
      04:00-04:08  ride   Chair  Village -> Summit  stops 16:30
      04:08-04:13  CLEAR  Face   Summit -> Village

    """
  stderr = lift_warning("Chair", "04:00")
  expect sweep(hill, today) == CommandResult { stdout, stderr }
}

test "a time on a closed run's mark is ignored" with scenarios {
  mountain = """
    junction Summit
    junction Village
    base Village
    run Face: Summit -> Village, 5 min
    lift Download: Summit -> Village, 8 min, stops 16:08
    """
  today = """
    closed run Face
    cleared run Face: by 17:00
    patroller Ana: Summit, starts 16:00
    """
  stdout = """
    COMPLETE: no run is open.
    Everyone is home by 16:08.

    Ana: clears 0 runs, 8 min on the move, ends at Village
      16:00-16:08  ride  Download  Summit -> Village  stops 16:08

    """
  expect sweep(mountain, today) == CommandResult { stdout }
}

test "a mark's time holds back a run by way of a mark with none" with scenarios {
  mountain = """
    junction Summit
    junction Saddle
    junction Knob
    junction Midway
    junction Village
    run Upper: Summit -> Saddle, 8 min
    run Middle: Saddle -> Midway, 5 min
    run Glade: Knob -> Midway, 4 min
    run Lower: Midway -> Village, 5 min
    """
  today = """
    cleared run Upper: by 16:26
    cleared run Middle
    patroller Ana: Knob, starts 16:20
    patroller Ben: Midway, starts 16:20
    """
  stdout = """
    COMPLETE: 4 open runs, all cleared by 16:31.

    Ana: clears 1 run, 4 min on the move, ends at Midway
      16:20-16:24  CLEAR  Glade  Knob -> Midway

    Ben: clears 1 run, 5 min on the move, ends at Village
      16:20-16:26  wait          at Midway
      16:26-16:31  CLEAR  Lower  Midway -> Village  after Glade (Ana), Upper (by 16:26)

    """
  expect sweep(mountain, today) == CommandResult { stdout }
}

test "a closed run holds nothing back" with scenarios {
  mountain = """
    junction Summit
    junction Knob
    junction Midway
    junction Village
    run Upper: Summit -> Knob, 8 min
    run Middle: Knob -> Midway, 5 min
    run Lower: Midway -> Village, 5 min
    """
  today = """
    closed run Middle
    patroller Ana: Summit, starts 16:00
    patroller Ben: Midway, starts 16:00
    """
  stdout = """
    COMPLETE: 2 open runs, all cleared by 16:08.

    Ana: clears 1 run, 8 min on the move, ends at Knob
      16:00-16:08  CLEAR  Upper  Summit -> Knob

    Ben: clears 1 run, 5 min on the move, ends at Village
      16:00-16:05  CLEAR  Lower  Midway -> Village

    """
  expect sweep(mountain, today) == CommandResult { stdout }
}

test "a junction can't be declared again in another file" with scenarios {
  mountain = """
    junction Summit
    junction Mid Station
    run Upper: Summit -> Mid Station, 8 min
    """
  today = """
    patroller Ana: Summit, starts 16:00
    junction MID  station
    """
  mistake = `there's already a junction named "MID station", at mountain.txt:2`
  expect sweep(mountain, today) == refusal("sweep: today.txt:2: {mistake}\n")
}
