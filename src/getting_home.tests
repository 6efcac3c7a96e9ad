// Tests of the whole command, on mountains that have a base.
import server/scenarios { CommandResult }
import ./helpers { back_bowl, gated_bowl }
import ./main { refusal, sweep }

const gondola = "\nlift Gondola: Village -> Summit, 3 min, stops 17:00"

test "the bowl is cleared first, while its lift can still bring someone out" with scenarios {
  today = "patroller Ana: Summit, starts 16:00"
  stdout = """
    COMPLETE: 3 open runs, all cleared by 16:24.
    Everyone is home by 16:24.

    Ana: clears 3 runs, 24 min on the move, ends at Village
      16:00-16:06  CLEAR  Sun Bowl     Summit -> Bowl
      16:06-16:15  ride   Bowl Chair   Bowl -> Summit     stops 16:15
      16:15-16:19  CLEAR  Headwall     Summit -> Midway
      16:19-16:24  CLEAR  Main Street  Midway -> Village

    """
  expect sweep(back_bowl("16:15") + gondola, today) == CommandResult { stdout }
}

test "a run that would strand anyone who cleared it is missed" with scenarios {
  today = "patroller Ana: Summit, starts 16:00"
  stdout = """
    INCOMPLETE: 1 of 3 open runs will NOT be cleared.
    Everyone is home by 16:09.

    Runs missed
      Sun Bowl: nobody could get home from Bowl after clearing it

    Ana: clears 2 runs, 9 min on the move, ends at Village
      16:00-16:04  CLEAR  Headwall     Summit -> Midway
      16:04-16:09  CLEAR  Main Street  Midway -> Village

    """
  expect sweep(back_bowl("16:14") + gondola, today) == CommandResult { exit_code: 1, stdout }
}

test "a run is missed if waiting for its feeder would strand someone" with scenarios {
  today = """
    patroller Ana: Summit, starts 16:00
    patroller Ben: Gate, starts 16:00
    """
  stdout = """
    INCOMPLETE: 1 of 2 open runs will NOT be cleared.
    Everyone is home by 16:14.

    Runs missed
      Sun Bowl: no way was found to clear it and get home without missing another run

    Ana: clears 1 run, 14 min on the move, ends at Village
      16:00-16:10  CLEAR  Skyline   Summit -> Gate
      16:10-16:14  ride   Gate Tow  Gate -> Village  stops 17:00

    Ben: clears 0 runs, 4 min on the move, ends at Village
      16:00-16:04  ride  Gate Tow  Gate -> Village  stops 17:00

    """
  expect sweep(gated_bowl("16:20"), today) == CommandResult { exit_code: 1, stdout }
}

const two_bases = """
  junction Summit
  junction Midway
  junction Village
  junction East Base
  base Village
  base East Base
  run Headwall: Summit -> Midway, 4 min
  run Main Street: Midway -> Village, 5 min
  run East Road: Midway -> East Base, 7 min
  lift Shuttle: Village -> East Base, 10 min, stops 18:00
  """

test "everyone goes home, even with no run to clear" with scenarios {
  today = """
    patroller Ana: Summit, starts 16:00, home East Base
    patroller Ben: Midway, starts 16:30
    patroller Chloe: Village, starts 17:00
    closed run East Road
    """
  stdout = """
    COMPLETE: 2 open runs, all cleared by 16:09.
    Everyone is home by 16:35.

    Ana: clears 2 runs, 19 min on the move, ends at East Base
      16:00-16:04  CLEAR  Headwall     Summit -> Midway
      16:04-16:09  CLEAR  Main Street  Midway -> Village
      16:09-16:19  ride   Shuttle      Village -> East Base  stops 18:00

    Ben: clears 0 runs, 5 min on the move, ends at Village
      16:30-16:35  ski  Main Street  Midway -> Village  travel only

    Chloe: at Village, with no run to clear

    """
  expect sweep(two_bases, today) == CommandResult { stdout }
}

test "a bad base or home is refused, with its file and line" with scenarios {
  (today, mistake) = each(
    ("patroller Ana: Summit, starts 16:00, home Midway", `1: there's no base named "Midway"`),
    ("patroller Ana: Summit, starts 16:00\nbase Vilage", `2: there's no junction named "Vilage"`),
  )
  expect sweep(two_bases, today) == refusal("sweep: today.txt:{mistake}\n")
}

test "runs are shared out so that everyone is home soonest" with scenarios {
  mountain = """
    junction Summit
    junction Village
    junction East Base
    base Village
    base East Base
    run Main Street: Summit -> Village, 5 min
    run East Road: Summit -> East Base, 7 min
    lift Shuttle Out: Village -> East Base, 10 min, stops 18:00
    lift Shuttle Back: East Base -> Village, 10 min, stops 18:00
    """
  today = """
    patroller Ana: Summit, starts 16:00, home East Base
    patroller Ben: Summit, starts 16:00, home Village
    """
  stdout = """
    COMPLETE: 2 open runs, all cleared by 16:07.
    Everyone is home by 16:07.

    Ana: clears 1 run, 7 min on the move, ends at East Base
      16:00-16:07  CLEAR  East Road  Summit -> East Base

    Ben: clears 1 run, 5 min on the move, ends at Village
      16:00-16:05  CLEAR  Main Street  Summit -> Village

    """
  expect sweep(mountain, today) == CommandResult { stdout }
}

test "those with no way home are named, and the code is 1" with scenarios {
  mountain = """
    junction Summit
    junction Bowl Top
    junction Bowl
    junction Village
    base Village
    run Headwall: Summit -> Village, 8 min
    run Sun Bowl: Bowl Top -> Bowl, 6 min
    lift Bowl Chair: Bowl -> Summit, 9 min, stops 16:30
    """
  today = """
    patroller Ana: Bowl Top, starts 16:00
    patroller Ben: Summit, starts 16:00
    patroller Chloe: Bowl, starts 16:00
    closed lift Bowl Chair
    """
  stdout = """
    INCOMPLETE: no run is missed, but not everyone can get home.
    NO WAY HOME: Ana at Bowl, Chloe at Bowl.

    Ana: clears 1 run, 6 min on the move, ends at Bowl
      16:00-16:06  CLEAR  Sun Bowl  Bowl Top -> Bowl

    Ben: clears 1 run, 8 min on the move, ends at Village
      16:00-16:08  CLEAR  Headwall  Summit -> Village

    Chloe: at Bowl, with no run to clear

    """
  expect sweep(mountain, today) == CommandResult { exit_code: 1, stdout }
}

const no_shuttle = """
  junction Summit
  junction Bowl
  junction Village
  junction East
  base Village
  base East
  run Main: Summit -> Village, 5 min
  run Back: Summit -> Bowl, 4 min
  lift Shuttle: Village -> East, 10 min, stops 18:00
  closed lift Shuttle
  """

test "someone who can't get home isn't sent away from every other base" with scenarios {
  today = "patroller Ana: Summit, starts 16:00, home East"
  stdout = """
    INCOMPLETE: 1 of 2 open runs will NOT be cleared.
    NO WAY HOME: Ana at Village.

    Runs missed
      Back: nobody could get home from Bowl after clearing it

    Ana: clears 1 run, 5 min on the move, ends at Village
      16:00-16:05  CLEAR  Main  Summit -> Village

    """
  expect sweep(no_shuttle, today) == CommandResult { exit_code: 1, stdout }
}

test "someone who can't get home goes to another base, if they can reach one" with scenarios {
  today = """
    cleared run Main
    cleared run Back
    patroller Ana: Summit, starts 16:20, home East
    patroller Ben: Bowl, starts 16:20, home East
    """
  stdout = """
    INCOMPLETE: no run is missed, but not everyone can get home.
    NO WAY HOME: Ana at Village, Ben at Bowl.

    Ana: clears 0 runs, 5 min on the move, ends at Village
      16:20-16:25  ski  Main  Summit -> Village  travel only

    Ben: at Bowl, with no run to clear

    """
  expect sweep(no_shuttle, today) == CommandResult { exit_code: 1, stdout }
}
