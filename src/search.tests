import ./helpers {
  earliest_arrival, earliest_home, mountain_of, plan_for, random_mountain, with_random_bases,
  with_random_marks,
}
import ./mountain { JunctionId, RunId }
import ./plan { Plan }

// The runs missed, the end of the last clearing, the end of the last leg, and the sum of the
// squares of each patroller's minutes on the move.
type Outcome = (Int, Int, Int, Int)

fn outcome_of(plan: Plan) -> Outcome {
  legs = plan.routes.join([])
  (
    plan.missed.size,
    legs.filter(leg => leg.action is :clear(_)).map(leg => leg.end).max() else 0,
    legs.map(leg => leg.end).max() else 0,
    plan.routes.sum(route => route.sum(leg => leg.end - leg.start).pow(2)),
  )
}

type Person { junction: JunctionId, free_at: Int, moving: Int }

// The outcome if everyone goes home now, or none if someone who had a way home has lost it.
fn final_outcome(mountain: Mountain, people: [Person], cleared: Map<Int, Int>) -> Outcome? {
  finish = cleared.values().max() else 0
  var last_leg = finish, strain = 0
  for who, person in people {
    patroller = mountain.patrollers[who]
    var trip = 0
    if earliest_home(mountain, patroller, patroller.junction, patroller.starts) is not none {
      trip =
        (try earliest_home(mountain, patroller, person.junction, person.free_at)) - person.free_at
    }

    if trip > 0 { last_leg = max(last_leg, person.free_at + trip) }
    strain += (person.moving + trip).pow(2)
  }

  (mountain.runs.count(run => not run.is_marked()) - cleared.size, finish, last_leg, strain)
}

// A slow model: tries every choice of who clears which run next. `cleared` has each run's end.
fn best_outcome(mountain: Mountain, people: List<Person>, cleared: Map<Int, Int>) -> Outcome? {
  var best = try final_outcome(mountain, people, cleared)
  for index, run in mountain.runs {
    if run.is_marked() or cleared.has(index) { continue }
    safe_at = feeders_end(mountain, cleared, run.top) else continue
    for who, person in people {
      arrival = earliest_arrival(mountain, person.junction, run.top, person.free_at) else continue
      end = max(arrival, safe_at) + run.minutes
      moving = person.moving + arrival - person.free_at + run.minutes
      var next_people = copy people, next_cleared = copy cleared
      next_people[who] = Person { junction: run.bottom, free_at: end, moving }
      next_cleared[index] = end
      best = min(best, best_outcome(mountain, next_people, next_cleared) else continue)
    }
  }

  best
}

// When every run anywhere above the junction is finished.
fn feeders_end(mountain: Mountain, cleared: Map<Int, Int>, junction: JunctionId) -> Int? {
  var latest = 0, above = Set.of([junction])
  for _ in mountain.junctions {
    for index, run in mountain.runs {
      if not above.has(run.bottom) { continue }
      above.add(run.top)
      end = if run.mark is some(mark) { mark.by else 0 } else { try cleared.get(index) }
      latest = max(latest, end)
    }
  }

  latest
}

fn best_possible(mountain: Mountain) -> Outcome {
  people =
    mountain.patrollers.map(p => Person { junction: p.junction, free_at: p.starts, moving: 0 })
  best_outcome(mountain, people, Map()) else panic("nobody has lost their way home at the start")
}

type Extras = nothing | bases | marks

fn small_mountain(extras: Extras, seed: Int) -> Mountain {
  // Marks leave fewer runs to clear, so the model can afford a larger mountain.
  plain = random_mountain(seed, max_runs: if extras == :marks { 7 } else { 5 }, max_patrollers: 3)
  match extras {
    :nothing => plain
    :bases => with_random_bases(plain, seed)
    :marks if seed % 2 == 0 => with_random_bases(with_random_marks(plain, seed), seed)
    :marks => with_random_marks(plain, seed)
  }
}

test "on small mountains, finds a plan that's as good as any" {
  set_time_limit(120s)
  extras = each(Extras.all)
  for seed in 0..300 {
    mountain = small_mountain(extras, seed)
    expect (seed, outcome_of(plan_for(mountain))) == (seed, best_possible(mountain))
  }
}

test "takes the short run first, when only that catches the last lift" {
  plan = plan_for(mountain_of("""
    run Long: A -> B, 9 min
    run Short: A -> B, 2 min
    lift Chair: B -> A, 5 min, stops 16:07
    patroller Ana: A, starts 16:00
    """))
  expect plan.is_complete()
}

test "gives up one run to clear several, if it can't have both" {
  plan = plan_for(mountain_of("""
    run Long: A -> B, 30 min
    run Upper: A -> C, 2 min
    run Lower: C -> D, 2 min
    patroller Ana: A, starts 16:00
    """))
  expect plan.missed.map(id => plan.mountain.runs[id].name) == ["Long"]
}

test "shares the work when that doesn't delay the finish" {
  plan = plan_for(mountain_of("""
    run Long: E -> F, 60 min
    run Upper: A -> B, 5 min
    run Lower: B -> C, 5 min
    patroller Ana: A, starts 16:00
    patroller Ben: B, starts 16:00
    patroller Cy: E, starts 16:00
    """))
  expect plan.routes.map(route => route.size) == [1, 1, 1]
}

// On a small mountain the search finds the best plan however it's steered, so the tests above can't
// see this. test/resorts.py checks what it does for larger ones.
test "the search is steered away from a miss, a later finish, a later way home and uneven work" (
  finish: u16,
  minutes: u8,
) {
  mountain = mountain_of(
    "run X: A -> B, 5 min\npatroller Ana: A, starts 16:00\npatroller Ben: A, starts 16:00"
  )
  each_moves = Int(minutes) + 1
  score = Score { missed: 0, finish, last_leg: Int(finish) + 1, strain: 2 * each_moves.pow(2) }
  worse = each(
    Score { ..score, missed: 1 },
    Score { ..score, finish: score.finish + 1 },
    Score { ..score, last_leg: score.last_leg + 1 },
    Score { ..score, strain: (each_moves - 1).pow(2) + (each_moves + 1).pow(2) },
  )
  expect cost(mountain, score, 5.0) < cost(mountain, worse, 5.0)
}

test "a moved job takes along the runs that depend on it, or that it depends on" {
  mountain = mountain_of("""
    run W: A -> B, 1 min
    run X: E -> F, 1 min
    run Y: B -> C, 1 min
    run Z: E -> F, 1 min
    """)
  (from, to, expected) =
    each((0, 3, "XZWY"), (0, 1, "XWYZ"), (2, 0, "WYXZ"), (3, 0, "ZWXY"), (1, 1, "WXYZ"))
  var jobs = List.filled_by(4, index => Job { run: RunId(index) })
  move_job(mountain, edit jobs, from, to)
  expect jobs.map(job => mountain.runs[job.run].name).join("") == expected
}
