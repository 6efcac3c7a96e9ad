// These tests run the real main on a simulated machine.
import server/scenarios { CommandResult, run_command, start_command }

const hill = """
  junction Top
  junction Base
  run Face: Top -> Base, 5 min
  lift Chair: Base -> Top, 8 min, stops 16:30
  """

fn with_tool(scene: fn()) {
  files: List<(Str, [u8])> = [
    ("hill", hill),
    ("on-time", "patroller Ana: Base, starts 16:22"),
    ("late", "patroller Ana: Base, starts 16:23"),
    ("typos", "patroller Ana: Bsae, starts 16:00\nclosed run Fcae"),
    ("night", "patroller Ana: Base, starts 00:10"),
    ("empty", ""),
    ("tow", "lift Tow: Base -> Top, 9 min, stops 16:30"),
    ("no-chair", "closed lift Chair"),
    ("latin-1", ['#', 0xe9]),
  ]
  scenarios.run(main, autostart: false, files: files, scene)
}

test "a complete plan exits with 0" with scenarios {
  stdout = """
    COMPLETE: 1 open run, all cleared by 16:35.

    Ana: clears 1 run, 13 min on the move, ends at Base
      16:22-16:30  ride   Chair  Base -> Top  stops 16:30
      16:30-16:35  CLEAR  Face   Top -> Base

    """
  with_tool(() => {
    expect run_command("hill on-time") == CommandResult { stdout }
  })
}

test "an incomplete plan exits with 1" with scenarios {
  stdout = """
    INCOMPLETE: 1 of 1 open run will NOT be cleared.

    Runs missed
      Face: nobody can get to Top by open runs and running lifts

    Ana: at Base, with no run to clear

    """
  with_tool(() => {
    expect run_command("hill late") == CommandResult { exit_code: 1, stdout }
  })
}

test "every file counts, so a lift that's closed in the last one isn't ridden" with scenarios {
  with_tool(() => {
    expect run_command("hill on-time empty tow no-chair") == run_command("hill late")
  })
}

test "a start that's probably on the wrong day gets a warning" with scenarios {
  stderr = "sweep: warning: Chair stops at 16:30, over 12 hours after Ana starts at 00:10. "
    + "Write 4 pm as 16:00, and ten past midnight as 24:10.\n"
  with_tool(() => {
    expect run_command("hill night").stderr == stderr
    expect run_command("hill night tow").stderr == stderr + stderr.replace("Chair", "Tow")
  })
}

test "--effort takes a number from 1 up" with scenarios {
  with_tool(() => {
    expect run_command("--effort 3 hill on-time") == run_command("hill on-time")
    expect run_command("--effort 0 hill on-time").exit_code == 2
  })
}

fn refusal(stderr: Str) -> CommandResult { CommandResult { exit_code: 2, stderr } }

test "bad input exits with 2, and prints no plan" with scenarios {
  with_tool(() => {
    expect run_command("hill typos") == refusal("""
      sweep: typos:1: there's no junction named "Bsae"
      sweep: typos:2: there's no run named "Fcae"

      """)
    expect run_command("hill x") == refusal("sweep: \"x\": no such file or folder\n")
    expect run_command("hill on-time latin-1")
      == refusal("sweep: \"latin-1\": it isn't UTF-8 text\n")
    expect run_command("empty") == refusal("sweep: the files have no runs\n")
    expect run_command("").exit_code == 2
  })
}

test "a plan that can't be printed exits with 3" with scenarios {
  with_tool(() => {
    process = start_command("hill on-time")
    process.close_output()
    expect process.wait_for_exit(1m) == 3
  })
}
