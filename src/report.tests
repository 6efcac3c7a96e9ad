import ./helpers { mountain_of, plan_for, random_mountain, with_random_marks }
import ./mountain { Mountain, RunId }

fn report_on(mountain: Mountain) -> Text { render(plan_for(mountain), Travel(mountain)) }

test "shows each kind of leg, who is waited for, and who has nothing to do" {
  mountain = mountain_of("""
    run Ridge: A -> B, 20 min
    run Glade: C -> B, 2 min
    run Home: B -> D, 3 min
    run Track: E -> F, 1 min
    lift Tow: F -> C, 4 min, stops 16:30
    patroller Ana: A, starts 16:00
    patroller Ben: E, starts 16:00
    patroller Cy: D, starts 16:00
    """)
  travel = Travel(mountain)
  ben = travel.legs(JunctionId(4), JunctionId(2), 960) else panic("the tow is running")
  routes: List<List<Leg>> = [
    [clearing(mountain, 0, 960)],
    ben + [clearing(mountain, 1, 965), clearing(mountain, 2, 980)],
    [],
  ]
  plan = Plan.checked(mountain, routes) else panic("these routes keep the rules")
  expect render(plan, travel) == """
    INCOMPLETE: 1 of 4 open runs will NOT be cleared.

    Runs missed
      Track: no way was found to get anyone to E without missing another run

    Ana: clears 1 run, 20 min on the move, ends at B
      16:00-16:20  CLEAR  Ridge  A -> B

    Ben: clears 2 runs, 10 min on the move, ends at D
      16:00-16:01  ski    Track  E -> F  travel only
      16:01-16:05  ride   Tow    F -> C  stops 16:30
      16:05-16:07  CLEAR  Glade  C -> B
      16:07-16:20  wait          at B
      16:20-16:23  CLEAR  Home   B -> D  after Ridge (Ana)

    Cy: at D, with no run to clear

    """
}

test "`after` has every feeder that someone else clears, and no other run" {
  mountain = mountain_of("""
    run Own: A -> C, 1 min
    run First: B -> C, 1 min
    run Second: B -> C, 1 min
    run Third: A -> C, 1 min
    run Home: C -> D, 1 min
    run Aside: B -> D, 1 min
    lift Tow: C -> B, 1 min, stops 16:30
    patroller Ana: A, starts 16:00
    patroller Ben: B, starts 16:00
    patroller Cy: A, starts 16:00
    patroller Di: B, starts 16:00
    patroller Ed: A, starts 16:00
    """)
  travel = Travel(mountain)
  tow = travel.legs(JunctionId(2), JunctionId(1), 961) else panic("the tow is running")
  routes: List<List<Leg>> = [
    [clearing(mountain, 0, 960), clearing(mountain, 4, 963)],
    [clearing(mountain, 1, 960), tow[0], clearing(mountain, 2, 962)],
    [clearing(mountain, 3, 960)],
    [clearing(mountain, 5, 960)],
    [Leg { ..clearing(mountain, 0, 960), action: :ski(RunId(0)) }],
  ]
  plan = Plan.checked(mountain, routes) else panic("these routes keep the rules")
  expect render(plan, travel).lines().filter(line => line.contains("after"))
    == ["  16:03-16:04  CLEAR  Home  C -> D  after First (Ben), Second (Ben), Third (Cy)"]
}

fn clearing(mountain: Mountain, index: Size, start: Time) -> Leg {
  run = mountain.runs[index]
  Leg {
    action: :clear(RunId(index)),
    from: run.top,
    to: run.bottom,
    start,
    end: start + run.minutes,
  }
}

test "says why each run is missed" {
  expect report_on(mountain_of("""
    run Bowl: A -> B, 5 min
    run Exit: B -> C, 5 min
    run Out: D -> E, 5 min
    run Back: E -> D, 5 min
    lift Chair: B -> A, 5 min, stops 16:04
    patroller Ana: B, starts 16:00
    """))
    == """
      INCOMPLETE: 4 of 4 open runs will NOT be cleared.

      Runs missed
        Bowl: nobody can get to A by open runs and running lifts
        Exit: it's fed by Bowl, which is missed
        Out: it's in a loop of runs that feed each other, so none can go first
        Back: it's in a loop of runs that feed each other, so none can go first

      Ana: at B, with no run to clear

      """
}

test "with a base, the reasons about a loop, a feeder and a top out of reach still come first" {
  text = report_on(mountain_of("""
    base F
    run Bowl: A -> B, 5 min
    run Exit: B -> C, 5 min
    run Circle: F -> F, 5 min
    run Drop: F -> E, 5 min
    patroller Ana: F, starts 16:00
    """))
  expect text.lines()[3..7] == [
    "  Bowl: nobody can get to A by open runs and running lifts",
    "  Exit: it's fed by Bowl, which is missed",
    "  Circle: it's in a loop of runs that feed each other, so none can go first",
    "  Drop: it's fed by Circle, which is missed",
  ]
}

test "someone who can reach no base has no way home to lose, so they could have cleared the run" {
  text = report_on(mountain_of("""
    base F
    run Left: A -> B, 5 min
    run Right: A -> C, 6 min
    patroller Ana: A, starts 16:00
    """))
  expect text.starts_with("""
    INCOMPLETE: 1 of 2 open runs will NOT be cleared.
    NO WAY HOME: Ana at B.

    Runs missed
      Right: no way was found to clear it and get home without missing another run

    """)
}

const marked_middle = """
  run Upper: A -> B, 10 min
  run Middle: B -> C, 5 min
  run Lower: C -> D, 3 min
  cleared run Middle
  patroller Ben: C, starts 16:00
  """

test "`after` names a run whose mark doesn't count" {
  expect report_on(mountain_of("{marked_middle}\npatroller Ana: A, starts 16:00")) == """
    COMPLETE: 3 open runs, all cleared by 16:18.

    Ben: clears 1 run, 3 min on the move, ends at D
      16:00-16:15  wait          at C
      16:15-16:18  CLEAR  Lower  C -> D  after Middle (Ana)

    Ana: clears 2 runs, 15 min on the move, ends at C
      16:00-16:10  CLEAR  Upper   A -> B
      16:10-16:15  CLEAR  Middle  B -> C

    """
}

test "a missed run whose mark doesn't count is named as the feeder of the next" {
  expect report_on(mountain_of(marked_middle)) == """
    INCOMPLETE: 3 of 3 open runs will NOT be cleared.

    Runs missed
      Upper: nobody can get to A by open runs and running lifts
      Middle: it's fed by Upper, which is missed
      Lower: it's fed by Middle, which is missed

    Ben: at C, with no run to clear

    """
}

test "`after` names each mark above that has a time, even if nobody waits for it" {
  text = report_on(mountain_of("""
    run High: A -> B, 1 min
    run Link: B -> C, 1 min
    run Aside: B -> F, 1 min
    run Glade: E -> C, 2 min
    run Home: C -> D, 3 min
    cleared run High: by 15:50
    cleared run Link
    cleared run Aside: by 16:30
    patroller Ana: E, starts 16:00
    patroller Ben: C, starts 16:02
    """))
  expect text.starts_with("COMPLETE: 5 open runs, all cleared by 16:30.\n")
  expect text.lines().filter(line => line.contains("after"))
    == ["  16:02-16:05  CLEAR  Home  C -> D  after Glade (Ana), High (by 15:50)"]
}

test "names every missed run, however many there are" {
  names = List.filled_by(500, index => "R{index}")
  text = report_on(mountain_of(names.map(name => "run {name}: A -> B, 1 min").join("\n")))
  rows = names.map(name => "  {name}: nobody can get to A by open runs and running lifts\n")
  expect text
    == "INCOMPLETE: 500 of 500 open runs will NOT be cleared.\n\nRuns missed\n" + rows.join("")
}

expect report_on(mountain_of("run X: A -> B, 1 min\nclosed run X")) == "COMPLETE: no run is open.\n"

expect report_on(mountain_of("run X: A -> B, 1 min\ncleared run X"))
  == "COMPLETE: 1 open run, all already cleared.\n"

test "the second line is there even if no run is open, unless nobody moves" {
  closed = "base B\nrun X: A -> B, 1 min\nclosed run X\nlift Tow: C -> B, 4 min, stops 16:04"
  (team, expected) = each(
    ("", "COMPLETE: no run is open.\n"),
    ("patroller Al: B, starts 16:00", "COMPLETE: no run is open.\n\nAl: at B"),
    ("patroller Al: C, starts 16:00", "COMPLETE: no run is open.\nEveryone is home by 16:04.\n\n"),
    (
      "patroller Al: C, starts 16:01",
      "INCOMPLETE: no run is missed, but not everyone can get home.\nNO WAY HOME: Al at C.\n\nAl: ",
    ),
  )
  expect report_on(mountain_of("{closed}\n{team}")).starts_with(expected)
}

test "each open run is marked, or else is printed once, as cleared or as missed" (seed: u32) {
  set_time_limit(120s)
  plain = random_mountain(seed, max_runs: 8, max_patrollers: 3)
  for mountain in [plain, with_random_marks(plain, seed)] {
    text = report_on(mountain)
    for run in mountain.runs {
      expect text.count("CLEAR  {run.name} ") + text.count("\n  {run.name}: ")
        == if run.is_marked() { 0 } else { 1 }
    }

    unmarked = mountain.runs.count(run => not run.is_marked())
    expect text.starts_with("COMPLETE") == (text.count("CLEAR  ") == unmarked)
  }
}
