// These tests run the real main on a simulated machine. So do those in getting_home.tests and
// replanning.tests, which use the same harness.
import server/scenarios { CommandResult, run_command, start_command }

pub fn with_files(files: [(Str, [u8])], scene: fn()) {
  scenarios.run(main, autostart: false, files: files, scene)
}

// Runs the command on the usual two files.
pub fn sweep(mountain: Str, today: Str, options: Str = "") -> CommandResult {
  var result = CommandResult {}
  with_files([("mountain.txt", mountain), ("today.txt", today)], () => {
    result = run_command("{options} mountain.txt today.txt")
  })

  result
}

pub fn refusal(stderr: Str) -> CommandResult { CommandResult { exit_code: 2, stderr } }

const hill = """
  junction Summit
  junction Village
  run Face: Summit -> Village, 5 min
  lift Chair: Village -> Summit, 8 min, stops 16:30
  """

const on_time = "patroller Ana: Village, starts 16:22"
const late = "patroller Ana: Village, starts 16:23"
const tow = "lift Tow: Village -> Summit, 9 min, stops 16:30"

test "a complete plan exits with 0" with scenarios {
  stdout = """
    COMPLETE: 1 open run, all cleared by 16:35.

    Ana: clears 1 run, 13 min on the move, ends at Village
      16:22-16:30  ride   Chair  Village -> Summit  stops 16:30
      16:30-16:35  CLEAR  Face   Summit -> Village

    """
  expect sweep(hill, on_time) == CommandResult { stdout }
}

test "an incomplete plan exits with 1" with scenarios {
  stdout = """
    INCOMPLETE: 1 of 1 open run will NOT be cleared.

    Runs missed
      Face: nobody can get to Summit by open runs and running lifts

    Ana: at Village, with no run to clear

    """
  expect sweep(hill, late) == CommandResult { exit_code: 1, stdout }
}

test "every file counts, so a lift that's closed in the last one isn't ridden" with scenarios {
  files: List<(Str, [u8])> = [
    ("hill", hill),
    ("on-time", on_time),
    ("late", late),
    ("empty", ""),
    ("tow", tow),
    ("no-chair", "closed lift Chair"),
  ]
  with_files(files, () => {
    expect run_command("hill on-time empty tow no-chair") == run_command("hill late")
  })
}

fn lift_warning(lift: Str, starts: Str) -> Text {
  "sweep: warning: {lift} stops at 16:30, over 12 hours after Ana starts at {starts}. "
    + "Write 4 pm as 16:00, and ten past midnight as 24:10.\n"
}

test "a start that's probably on the wrong day gets a warning" with scenarios {
  (more, lifts): (Str, List<Str>) = each(("", ["Chair"]), (tow, ["Chair", "Tow"]))
  expect sweep(hill, "patroller Ana: Village, starts 00:10\n{more}").stderr
    == lifts.map(lift => lift_warning(lift, "00:10")).join("")
}

test "a morning start is planned as it's written, with a warning" with scenarios {
  today = "patroller Ana: Village, starts 04:00"
  stdout = """
    COMPLETE: 1 open run, all cleared by 04:13.

    Ana: clears 1 run, 13 min on the move, ends at Village
      04:00-04:08  ride   Chair  Village -> Summit  stops 16:30
      04:08-04:13  CLEAR  Face   Summit -> Village

    """
  stderr = lift_warning("Chair", "04:00")
  expect sweep(hill, today) == CommandResult { stdout, stderr }
}

test "--effort takes a number from 1 up" with scenarios {
  with_files([("hill", hill), ("on-time", on_time)], () => {
    expect run_command("--effort 3 hill on-time") == run_command("hill on-time")
    expect run_command("--effort 0 hill on-time").exit_code == 2
  })
}

test "a longer search still gives up one run to clear two" with scenarios {
  mountain = """
    junction Summit
    junction Pit
    junction Midway
    junction Village
    run Chute: Summit -> Pit, 3 min
    run Headwall: Summit -> Midway, 4 min
    run Main Street: Midway -> Village, 5 min
    """
  today = "patroller Ana: Summit, starts 16:00"
  stdout = """
    INCOMPLETE: 1 of 3 open runs will NOT be cleared.

    Runs missed
      Chute: no way was found to get anyone to Summit without missing another run

    Ana: clears 2 runs, 9 min on the move, ends at Village
      16:00-16:04  CLEAR  Headwall     Summit -> Midway
      16:04-16:09  CLEAR  Main Street  Midway -> Village

    """
  expect sweep(mountain, today, options: "--effort 2") == CommandResult { exit_code: 1, stdout }
}

test "bad input exits with 2, and prints no plan" with scenarios {
  files: List<(Str, [u8])> = [
    ("hill", hill),
    ("on-time", on_time),
    ("typos", "patroller Ana: Vilage, starts 16:00\nclosed run Fcae"),
    ("empty", ""),
    ("latin-1", ['#', 0xe9]),
  ]
  with_files(files, () => {
    expect run_command("hill typos") == refusal("""
      sweep: typos:1: there's no junction named "Vilage"
      sweep: typos:2: there's no run named "Fcae"

      """)
    expect run_command("hill x") == refusal("sweep: \"x\": no such file or folder\n")
    expect run_command("hill on-time latin-1")
      == refusal("sweep: \"latin-1\": it isn't UTF-8 text\n")
    expect run_command("empty") == refusal("sweep: the files have no runs\n")
    expect run_command("").exit_code == 2
  })
}

test "a junction can't be declared again in another file" with scenarios {
  mountain = """
    junction Summit
    junction Mid Station
    run Upper: Summit -> Mid Station, 8 min
    """
  today = """
    patroller Ana: Summit, starts 16:00
    junction MID  station
    """
  mistake = `there's already a junction named "MID station", at mountain.txt:2`
  expect sweep(mountain, today) == refusal("sweep: today.txt:2: {mistake}\n")
}

test "a plan that can't be printed exits with 3" with scenarios {
  with_files([("hill", hill), ("on-time", on_time)], () => {
    process = start_command("hill on-time")
    process.close_output()
    expect process.wait_for_exit(1m) == 3
  })
}

test "a two-way traverse is missed with the run below it, but can be skied to get home"
    with scenarios {
  mountain = """
    junction Summit
    junction East
    junction West
    junction Village
    run Ridge: Summit -> East, 4 min
    run Traverse Out: East -> West, 3 min
    run Traverse Back: West -> East, 3 min
    run Gully: West -> Village, 6 min
    base Village
    """
  today = "patroller Ana: Summit, starts 16:00"
  stdout = """
    INCOMPLETE: 3 of 4 open runs will NOT be cleared.
    Everyone is home by 16:13.

    Runs missed
      Traverse Out: it's in a loop of runs that feed each other, so none can go first
      Traverse Back: it's in a loop of runs that feed each other, so none can go first
      Gully: it's fed by Traverse Out, which is missed

    Ana: clears 1 run, 13 min on the move, ends at Village
      16:00-16:04  CLEAR  Ridge         Summit -> East
      16:04-16:07  ski    Traverse Out  East -> West     travel only
      16:07-16:13  ski    Gully         West -> Village  travel only

    """
  expect sweep(mountain, today) == CommandResult { exit_code: 1, stdout }
}

test "a sweep goes on past midnight, by the lifts that are still running" with scenarios {
  mountain = """
    junction Summit
    junction Midway
    junction Village
    run Left: Summit -> Village, 6 min
    run Right: Summit -> Village, 9 min
    lift Express: Village -> Summit, 4 min, stops 23:58
    lift Old Chair: Village -> Midway, 5 min, stops 24:01
    lift Tow: Midway -> Summit, 3 min, stops 24:04
    """
  today = "patroller Ana: Summit, starts 23:50"
  stdout = """
    COMPLETE: 2 open runs, all cleared by 24:13.

    Ana: clears 2 runs, 23 min on the move, ends at Village
      23:50-23:56  CLEAR  Left       Summit -> Village
      23:56-24:01  ride   Old Chair  Village -> Midway  stops 24:01
      24:01-24:04  ride   Tow        Midway -> Summit   stops 24:04
      24:04-24:13  CLEAR  Right      Summit -> Village

    """
  expect sweep(mountain, today) == CommandResult { stdout }
}

test "a closed run holds nothing back" with scenarios {
  mountain = """
    junction Summit
    junction Knob
    junction Midway
    junction Village
    run Upper: Summit -> Knob, 8 min
    run Middle: Knob -> Midway, 5 min
    run Lower: Midway -> Village, 5 min
    """
  today = """
    closed run Middle
    patroller Ana: Summit, starts 16:00
    patroller Ben: Midway, starts 16:00
    """
  stdout = """
    COMPLETE: 2 open runs, all cleared by 16:08.

    Ana: clears 1 run, 8 min on the move, ends at Knob
      16:00-16:08  CLEAR  Upper  Summit -> Knob

    Ben: clears 1 run, 5 min on the move, ends at Village
      16:00-16:05  CLEAR  Lower  Midway -> Village

    """
  expect sweep(mountain, today) == CommandResult { stdout }
}
