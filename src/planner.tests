import random
import ./helpers {
  earliest_arrival, mountain_of, plan_for, random_mountain, with_random_bases, with_random_marks,
}
import ./mountain { RunId }

fn missed_names(text: Str) -> List<Text> {
  plan = plan_for(mountain_of(text))
  plan.missed.map(id => plan.mountain.runs[id].name)
}

const fork = """
  run Left: A -> B, 4 min
  run Right: A -> B, 4 min
  run Lower: B -> C, 3 min
  patroller Ana: A, starts 16:00
  """

test "a second lap is made only if the lift runs until the top" {
  expect missed_names("{fork}\nlift Chair: B -> A, 5 min, stops 16:09") == []
  expect missed_names("{fork}\nlift Chair: B -> A, 5 min, stops 16:08").size == 2
}

test "a run that's skied to reach a lift is cleared later, on a second visit" {
  plan = plan_for(mountain_of("{fork}\nlift Gondola: C -> A, 5 min, stops 17:00"))
  expect plan.routes[0].map(leg => (leg.action is :clear(_), leg.end - 960))
    == [(true, 4), (false, 7), (false, 12), (true, 16), (true, 19)]
}

test "a closed run doesn't hold back the run below it" {
  expect missed_names("{fork}\nclosed run Left") == []
}

test "a loop and the runs below it are missed, and those above it are cleared" {
  expect missed_names("{fork}\nclosed run Left\nrun Back: C -> B, 1 min\nrun Out: C -> D, 1 min")
    == ["Lower", "Back", "Out"]
}

test "a marked run holds nothing back, even if it's out of reach or would strand someone" {
  expect missed_names("{fork}\ncleared run Left\nrun High: F -> A, 1 min\ncleared run High") == []
  expect missed_names("{fork}\nclosed run Left\nbase C\nrun Pit: A -> F, 1 min\ncleared run Pit")
    == []
}

test "marked runs below a missed run are missed too" {
  lines = "{fork}\ncleared run Left\ncleared run Right\nrun High: F -> A, 1 min"
  expect missed_names(lines) == ["Left", "Right", "Lower", "High"]
}

test "a loop is only broken by marking all of it, and all that's above it" {
  lines =
    "{fork}\nclosed run Left\nrun Back: C -> B, 1 min\nrun Out: C -> D, 1 min\ncleared run Back"
  expect missed_names("{lines}\n{each("", "cleared run Right", "cleared run Lower")}")
    == ["Lower", "Back", "Out"]
  expect missed_names("{lines}\ncleared run Lower\ncleared run Right") == []
}

test "with no patrollers, every run is missed" {
  expect missed_names("run Only: A -> B, 1 min") == ["Only"]
}

test "a run is missed sooner than strand someone, but others from its top are still cleared" {
  lines = """
    base D
    run Ridge: A -> B, 10 min
    run Bowl: B -> C, 6 min
    run Road: B -> D, 2 min
    patroller Ana: A, starts 16:00
    patroller Ben: B, starts 16:00
    """
  expect missed_names("{lines}\nlift Chair: C -> D, 5 min, stops 16:21") == []
  expect missed_names("{lines}\nlift Chair: C -> D, 5 min, stops 16:20") == ["Bowl"]
}

test "someone who can reach no base still clears runs, and stops after the last" {
  plan =
    plan_for(mountain_of("{fork}\nbase F\nclosed run Left\nlift Up: C -> A, 1 min, stops 17:00"))
  expect plan.routes[0].map(leg => leg.action) == [:clear(RunId(0)), :clear(RunId(1))]
}

// plan_sweep panics if its routes break a rule, so this tests that too.
test "no run is cleared twice, or missed while someone could still go and clear it" (seed: u32) {
  set_time_limit(120s)
  mountain = random_mountain(seed, max_runs: 12, max_patrollers: 4)
  plan = plan_for(mountain)
  clearings = plan.routes.sum(route => route.count(leg => leg.action is :clear(_)))
  expect clearings + plan.missed.size == mountain.runs.size

  for id in plan.missed {
    top = mountain.runs[id].top
    if plan.missed.any(other => mountain.runs[other].bottom == top) { continue }
    for i, patroller in mountain.patrollers {
      junction = plan.routes[i].last()?.to else patroller.junction
      free_at = plan.routes[i].last()?.end else patroller.starts
      expect earliest_arrival(mountain, junction, top, free_at) is none
    }
  }
}

// Jobs given out at random stand in for the search on a large day, as they miss runs needlessly.
test "no missed run is skied when it could be cleared, and clearing one delays no other" {
  set_time_limit(120s)
  var saved = 0
  for seed in 0..5000 {
    var mountain = random_mountain(seed, max_runs: 12, max_patrollers: 4)
    if seed % 2 == 0 { mountain = with_random_bases(mountain, seed) }
    if seed % 3 == 0 { mountain = with_random_marks(mountain, seed) }
    travel = Travel(mountain)
    sweep = Sweep(mountain, travel)
    var jobs = schedule.first_jobs(sweep), rng = random.new(seed)
    for edit job in jobs {
      job.patroller = PatrollerId(rng.below(mountain.patrollers.size))
    }

    (score, _) = schedule.assign(sweep, edit jobs)
    plan = Plan.checked(mountain, routes_for(sweep, jobs)) else panic("seed {seed}")
    saved += score.missed - plan.missed.size

    for job in jobs {
      who = job.patroller else continue
      expect plan.routes[Int(who)].any(
        leg => leg.action == :clear(job.run) and leg.start == job.start
      )
    }

    // The check accepts any safe routes, so it can say whether a leg could have cleared its run.
    for who, route in plan.routes {
      for step, leg in route {
        :ski(id) = leg.action else continue
        var routes = copy plan.routes
        routes[who][step].action = :clear(id)
        expect (seed, Plan.checked(mountain, routes) is none) == (seed, true)
      }
    }
  }

  expect saved > 50  // Or else these days would show nothing.
}
