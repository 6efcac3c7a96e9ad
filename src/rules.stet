// What every Plan promises. Each rule is a claim on that type, and comes after the terms that it
// uses. A Plan's mountain has only the marks that count, and marks.stet defines those and `spills`.
part of plan

// The leg goes along an open run or lift, from end to end, and takes its full time.
spec fn is_on_map(mountain: Mountain, leg: Leg) -> Bool {
  match leg.action {
    :clear(id) | :ski(id) => mountain.runs.get(Int(id)) is some(run)
      and leg.from == run.top
      and leg.to == run.bottom
      and leg.end == leg.start + run.minutes
    :ride(id) => mountain.lifts.get(Int(id)) is some(lift)
      and leg.from == lift.from
      and leg.to == lift.to
      and leg.end == leg.start + lift.minutes
  }
}

// The route begins where its patroller does, and no earlier, and each leg follows on from the last.
spec fn is_unbroken(patroller: Patroller, route: [Leg]) -> Bool {
  every i, leg in route {
    if i == 0 {
      leg.from == patroller.junction and leg.start >= patroller.starts
    } else {
      leg.from == route[i - 1].to and leg.start >= route[i - 1].end
    }
  }
}

// Rule: everyone has a route that they can follow.
spec fn can_be_followed(mountain: Mountain, routes: [Route]) -> Bool {
  routes.size == mountain.patrollers.size and every i, route in routes {
    is_unbroken(mountain.patrollers[i], route) and every leg in route { is_on_map(mountain, leg) }
  }
}

spec fn beats_the_stop(mountain: Mountain, leg: Leg) -> Bool {
  :ride(id) = leg.action else return true
  mountain.lifts.get(Int(id)) is some(lift) and leg.end <= lift.stops
}

// Rule: nobody is on a lift after it has stopped.
spec fn lifts_are_running(mountain: Mountain, routes: [Route]) -> Bool {
  every route in routes {
    every leg in route { beats_the_stop(mountain, leg) }
  }
}

// Skiing a run for travel doesn't count.
spec fn clears(leg: Leg, run: Int) -> Bool { leg.action is :clear(id) and Int(id) == run }

spec fn is_cleared(routes: [Route], run: Int) -> Bool {
  any route in routes {
    any leg in route { clears(leg, run) }
  }
}

spec fn is_cleared_by(routes: [Route], run: Int, time: Int) -> Bool {
  any route in routes {
    any leg in route { clears(leg, run) and leg.end <= time }
  }
}

// By that time the run has been cleared in the plan, or it's marked, and with no later time.
spec fn is_finished_by(mountain: Mountain, routes: [Route], id: Int, time: Int) -> Bool {
  run = mountain.runs.get(id) else return false
  mark = run.mark else return is_cleared_by(routes, id, time)
  not (mark.by is some(end) and end > time)
}

// The leg waits for each run that leads to its start, directly or by way of marked runs.
spec fn waits_for_feeders(mountain: Mountain, routes: [Route], leg: Leg) -> Bool {
  every feeder, run in mountain.runs {
    if mountain.spills(run.bottom, leg.from) { is_finished_by(mountain, routes, feeder, leg.start) }
  }
}

// Rule: nobody starts to clear a run until the runs that feed it are finished.
spec fn feeders_come_first(mountain: Mountain, routes: [Route]) -> Bool {
  every route in routes {
    every leg in route {
      if leg.action is :clear(_) { waits_for_feeders(mountain, routes, leg) }
    }
  }
}

spec fn times_cleared(routes: [Route], run: Int) -> Int {
  routes.sum(route => route.count(leg => clears(leg, run)))
}

// Rule: no run is cleared twice. A marked run has been cleared once already.
spec fn none_is_cleared_twice(mountain: Mountain, routes: [Route]) -> Bool {
  every id, run in mountain.runs {
    times_cleared(routes, id) <= if run.is_marked() { 0 } else { 1 }
  }
}

spec fn is_covered(mountain: Mountain, routes: [Route], run: Int) -> Bool {
  is_cleared(routes, run) or (mountain.runs.get(run) is some(open) and open.is_marked())
}

// Rule: the missed runs are exactly those that are neither cleared nor marked.
spec fn lists_missed_runs(mountain: Mountain, routes: [Route], missed: [RunId]) -> Bool {
  (every id in missed {
    Int(id) < mountain.runs.size and not is_covered(mountain, routes, Int(id))
  })
    and every run in 0..mountain.runs.size {
      is_covered(mountain, routes, run) or any id in missed { Int(id) == run }
    }
    and every i in 1..missed.size { Int(missed[i - 1]) < Int(missed[i]) }  // So none is repeated.
}

spec fn destination(patroller: Patroller, route: [Leg]) -> JunctionId {
  if route.size == 0 { patroller.junction } else { route[route.size - 1].to }
}

spec fn ends_at(mountain: Mountain, patroller: Patroller, route: [Leg], goal: Goal) -> Bool {
  end = destination(patroller, route)
  goal == :base(end) or (goal == :any_base and any base in mountain.bases { base == end })
}

spec fn is_possible(mountain: Mountain, patroller: Patroller, way: [Leg]) -> Bool {
  is_unbroken(patroller, way)
    and every leg in way { is_on_map(mountain, leg) and beats_the_stop(mountain, leg) }
}

spec data Journey { legs: [Leg] }

// Any legs at all count here, so this doesn't depend on how the program finds its ways.
spec fn has_way_to(mountain: Mountain, patroller: Patroller, goal: Goal) -> Bool {
  any way: Journey {
    is_possible(mountain, patroller, way.legs) and ends_at(mountain, patroller, way.legs, goal)
  }
}

spec fn ends_away_from_home(mountain: Mountain, routes: [Route], who: Int) -> Bool {
  mountain.bases.size > 0
    and mountain.patrollers.get(who) is some(patroller)
    and routes.get(who) is some(route)
    and not ends_at(mountain, patroller, route, patroller.home)
}

// Rule: if there's a base, everyone who had a way home at their start ends at home.
spec fn nobody_loses_their_way_home(mountain: Mountain, routes: [Route]) -> Bool {
  every who, patroller in mountain.patrollers {
    if ends_away_from_home(mountain, routes, who) {
      not has_way_to(mountain, patroller, patroller.home)
    }
  }
}

// Rule: everyone who had a way to a base ends at one, whichever base is their home.
spec fn nobody_loses_their_way_to_a_base(mountain: Mountain, routes: [Route]) -> Bool {
  every who, patroller in mountain.patrollers {
    if routes.get(who) is some(route) and not ends_at(mountain, patroller, route, :any_base) {
      not has_way_to(mountain, patroller, :any_base)
    }
  }
}

// Rule: those who are listed as away from home are exactly those who don't end at home.
spec fn lists_those_away(mountain: Mountain, routes: [Route], away: [PatrollerId]) -> Bool {
  (every id in away { ends_away_from_home(mountain, routes, Int(id)) })
    and every who in 0..routes.size {
      if ends_away_from_home(mountain, routes, who) {
        any id in away { Int(id) == who }
      }
    }
    and every i in 1..away.size { Int(away[i - 1]) < Int(away[i]) }
}

// A way down that a skier could take: each run begins where the one before it ends.
spec fn is_descent(mountain: Mountain, descent: [Size]) -> Bool {
  (every run in descent { run < mountain.runs.size }) and every i in 1..descent.size {
    mountain.runs[descent[i - 1]].bottom == mountain.runs[descent[i]].top
  }
}

// The harm that the order is there to prevent: when someone starts to clear a run, there's no
// run, however far above it, that isn't finished. It makes no difference if the runs in between are
// marked, since a stray skier could still come down those.
pub proof fn nobody_is_left_above(plan: Plan, descent: [Size], who: Size, step: Size) {
  require descent.size > 1, is_descent(plan.mountain, descent)
  require who < plan.routes.size, step < plan.routes[who].size
  require clears(plan.routes[who][step], descent[descent.size - 1])
  claim is_finished_by(plan.mountain, plan.routes, descent[0], plan.routes[who][step].start)

  spec leg = plan.routes[who][step]
  spills_to_itself(plan.mountain, leg.from)
  cleared_from_the_top(plan, descent[..descent.size - 1], leg.start)
}
