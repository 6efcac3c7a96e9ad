import ./helpers {
  earliest_arrival, earliest_home, mountain_of, random_mountain, with_random_bases,
}

test "takes a slower way once the quick lift can't be ridden to its top" {
  travel = Travel(mountain_of("""
    run Link: C -> D, 2 min
    lift Express: C -> A, 5 min, stops 00:20
    lift Old: D -> B, 6 min, stops 00:40
    lift Tow: B -> A, 3 min, stops 00:35
    """))
  a = JunctionId(0)
  c = JunctionId(2)
  expect travel.minutes(c, a, 15) == 5
  expect travel.minutes(c, a, each(16, 24)) == 11
  expect travel.minutes(c, a, 25) is none and travel.legs(c, a, 25) is none
  expect travel.legs(c, a, 16) is some(legs)
    and legs.map(leg => leg.action) == [:ski(RunId(0)), :ride(LiftId(1)), :ride(LiftId(2))]
}

test "agrees with a plain model, at every time" (seed: u32) {
  mountain = random_mountain(seed, max_runs: 8, max_patrollers: 1)
  travel = Travel(mountain)
  for from: JunctionId, _ in mountain.junctions {
    for to: JunctionId, _ in mountain.junctions {
      for leaving in mountain.patrollers[0].starts..41 {
        expected = earliest_arrival(mountain, from, to, leaving).map(time => time - leaving)
        expect travel.minutes(from, to, leaving) == expected
        expect travel.legs(from, to, leaving).map(legs => legs.sum(leg => leg.end - leg.start))
          == expected
      }
    }
  }
}

test "the way home agrees with a plain model, at every time" (seed: u32) {
  mountain = with_random_bases(random_mountain(seed, max_runs: 8, max_patrollers: 3), seed)
  travel = Travel(mountain)
  for who: PatrollerId, patroller in mountain.patrollers {
    had_way = earliest_home(mountain, patroller, patroller.junction, patroller.starts) is not none
    for from: JunctionId, _ in mountain.junctions {
      for leaving in patroller.starts..41 {
        arrival = earliest_home(mountain, patroller, from, leaving)
        expected: Int? = if had_way { arrival.map(time => time - leaving) } else { 0 }
        expect travel.strands(who, from, leaving) == (had_way and arrival is none)
        expect travel.minutes_home(who, from, leaving) == expected
        expect travel.legs_home(who, from, leaving)
            .map(legs => legs.sum(leg => leg.end - leg.start))
          == expected
      }
    }
  }
}
