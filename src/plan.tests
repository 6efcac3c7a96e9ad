import ./helpers { mountain_of }
import ./mountain { Mark }

// Two runs feed into Lower.
fn fork(lift_stops: Str) -> Mountain {
  mountain_of("""
    run Left: A -> B, 4 min
    run Right: A -> B, 6 min
    run Lower: B -> C, 3 min
    lift Chair: B -> A, 5 min, stops {lift_stops}
    patroller Ana: A, starts 00:01
    patroller Ben: A, starts 00:01
    """)
}

const left = RunId(0)
const right = RunId(1)
const lower = RunId(2)

fn leg_of(action: Action, from: Int, to: Int, start: Time, end: Time) -> Leg {
  Leg { action, from: JunctionId(from), to: JunctionId(to), start, end }
}

const clear_left = leg_of(:clear(left), 0, 1, 1, 5)
const clear_right = leg_of(:clear(right), 0, 1, 1, 7)

fn clear_lower(start: Time) -> Leg { leg_of(:clear(lower), 1, 2, start, start + 3) }

// Returns the runs that are missed, or none if the routes are refused.
fn verdict(ana: Route, ben: Route, lift_stops: Str = "01:00") -> List<RunId>? {
  Plan.checked(fork(lift_stops), [ana, ben])?.missed
}

test "a run waits until all of its feeders are cleared to the bottom" {
  expect verdict([clear_left, clear_lower(7)], [clear_right]) == []
  expect verdict([clear_left, clear_lower(6)], [clear_right]) is none
  expect verdict([clear_left, clear_lower(7)], []) is none
}

test "skiing a run doesn't clear it" {
  ski_right = Leg { ..clear_right, action: :ski(right) }
  expect verdict([clear_left], [ski_right]) == [right, lower]
  expect verdict([clear_left, clear_lower(7)], [ski_right]) is none
}

test "a run is cleared only once, though it can be skied again" {
  lap = [clear_left, leg_of(:ride(LiftId(0)), 1, 0, 5, 10)]
  expect verdict([clear_left], [clear_left]) is none
  expect verdict(lap + [leg_of(:clear(left), 0, 1, 10, 14)], []) is none
  expect verdict(lap + [leg_of(:ski(left), 0, 1, 10, 14)], []) == [right, lower]
}

test "a marked run isn't missed, waited for or cleared again" {
  var mountain = fork("01:00")
  mountain.runs[right].mark = Mark {}
  ski_right = Leg { ..clear_right, action: :ski(right) }
  expect Plan.checked(mountain, [[], []])?.missed == [left, lower]
  expect Plan.checked(mountain, [[clear_left, clear_lower(5)], [ski_right]])?.missed == []
  expect Plan.checked(mountain, [[], [clear_right]]) is none
}

test "a run waits for the time of a mark above it, even by way of marks with none" {
  mountain = mountain_of("""
    run First: A -> B, 4 min
    run Second: B -> C, 9 min
    run Last: C -> D, 3 min
    cleared run First: by 00:05
    cleared run Second{each("", ": by 00:02")}
    patroller Ben: C, starts 00:01
    """)
  start: Time = each(4, 5)
  ben: Route = [leg_of(:clear(RunId(2)), 2, 3, start, start + 3)]
  expect (Plan.checked(mountain, [ben]) is not none) == (start == 5)
}

test "a ride can end just as its lift stops, but no later" {
  lap = [clear_left, leg_of(:ride(LiftId(0)), 1, 0, 5, 10)]
  expect verdict(lap, [], lift_stops: "00:10") == [right, lower]
  expect verdict(lap, [], lift_stops: "00:09") is none
}

test "a route that can't be followed is refused" {
  expect verdict([leg_of(:clear(left), 0, 1, 0, 4)], []) is none  // Before Ana starts.
  expect verdict([leg_of(:clear(left), 0, 1, 1, 4)], []) is none  // Too fast.
  expect verdict([leg_of(:clear(left), 0, 2, 1, 5)], []) is none  // To the wrong place.
  expect verdict([leg_of(:clear(RunId(3)), 0, 1, 1, 5)], []) is none  // No such run.
  expect verdict([clear_left, leg_of(:clear(right), 0, 1, 5, 11)], []) is none  // No way back up.
  expect verdict([clear_left, leg_of(:ski(lower), 1, 2, 4, 7)], []) is none  // Two legs at once.
  expect Plan.checked(fork("01:00"), [[clear_left]]) is none  // Ben has no route.
}

test "routes are refused if they leave someone out who could have got to a base" {
  (stops, home, is_refused) = each(
    ("00:10", "", true),
    ("00:09", "", false),
    ("00:10", ", home C", true),
    ("00:10", ", home D", true),
    ("00:09", ", home D", false),
  )
  mountain = mountain_of("""
    base C
    base D
    run Left: A -> B, 4 min
    lift Out: B -> C, 5 min, stops {stops}
    patroller Ana: A, starts 00:01{home}
    """)
  route: Route = each([], [clear_left])
  expected: List<PatrollerId>? = if is_refused { none } else { [PatrollerId(0)] }
  expect Plan.checked(mountain, [route])?.away_from_home == expected
}

test "someone whose home is named isn't home at another base" {
  lines = "base B\nbase C\nrun Left: A -> B, 4 min\nrun Lower: B -> C, 3 min\n"
    + "patroller Ana: A, starts 00:01"
  expect Plan.checked(mountain_of(lines), [[clear_left]])?.away_from_home == []
  expect Plan.checked(mountain_of("{lines}, home C"), [[clear_left]]) is none
  expect Plan.checked(mountain_of("base F\n{lines}, home F"), [[clear_left]])?.away_from_home
    == [PatrollerId(0)]
}
