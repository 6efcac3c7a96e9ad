// The check that turns routes into a Plan. It's proved to accept exactly those that keep the rules.
part of plan

// Returns none if the routes break a rule.
pub fn Plan.checked(mountain: Mountain, routes: [Route]) -> Plan? {
  proved require mountain.all_marks_count()
  claim (result is not none)
    == (can_be_followed(mountain, routes)
      and lifts_are_running(mountain, routes)
      and feeders_come_first(mountain, routes)
      and none_is_cleared_twice(mountain, routes)
      and nobody_loses_their_way_home(mountain, routes)
      and nobody_loses_their_way_to_a_base(mountain, routes))
  claim if result is some(plan) { plan.mountain == mountain and plan.routes == routes }

  if routes.size != mountain.patrollers.size { return none }
  for i, route in routes {
    if not check_route(mountain, mountain.patrollers[i], route) { return none }
  }

  if not check_order(mountain, routes) or not check_repeats(mountain, routes) { return none }
  if not check_endings(mountain, routes) { return none }
  missed = find_missed(mountain, routes)
  Plan { mountain, routes, missed, away_from_home: find_those_away(mountain, routes) }
}

fn check_route(mountain: Mountain, patroller: Patroller, route: [Leg]) -> Bool {
  claim result
    == (is_unbroken(patroller, route)
      and every leg in route { is_on_map(mountain, leg) and beats_the_stop(mountain, leg) })

  var junction = patroller.junction, free_at = patroller.starts
  for i, leg in route {
    invariant junction == if i == 0 { patroller.junction } else { route[i - 1].to }
    invariant free_at == if i == 0 { patroller.starts } else { route[i - 1].end }

    if leg.from != junction or leg.start < free_at or not check_leg(mountain, leg) { return false }
    junction = leg.to
    free_at = leg.end
  }

  true
}

fn check_leg(mountain: Mountain, leg: Leg) -> Bool {
  claim result == (is_on_map(mountain, leg) and beats_the_stop(mountain, leg))

  actual = (leg.from, leg.to, leg.end - leg.start)
  match leg.action {
    :clear(id) | :ski(id) => {
      run = mountain.runs.get(Int(id)) else return false
      actual == (run.top, run.bottom, run.minutes)
    }
    :ride(id) => {
      lift = mountain.lifts.get(Int(id)) else return false
      actual == (lift.from, lift.to, lift.minutes) and leg.end <= lift.stops
    }
  }
}

fn check_order(mountain: Mountain, routes: [Route]) -> Bool {
  claim result == feeders_come_first(mountain, routes)

  ends: List<Time?> = List.filled_by(mountain.runs.size, id => {
    if mountain.runs[id].mark is some(mark) { mark.by else 0 } else { cleared_at(routes, id) }
  })

  for route in routes {
    for leg in route {
      if leg.action is :clear(_) and not check_feeders(mountain, ends, leg) { return false }
    }
  }

  true
}

// `ends` has when each run is finished, if it ever is.
fn check_feeders(mountain: Mountain, ends: [Time?], leg: Leg) -> Bool {
  catchment = mountain.catchment(leg.from)
  for feeder, run in mountain.runs {
    if not catchment.has(run.bottom) { continue }
    if not (ends[feeder] is some(end) and end <= leg.start) { return false }
  }

  true
}

fn check_repeats(mountain: Mountain, routes: [Route]) -> Bool {
  claim result == none_is_cleared_twice(mountain, routes)

  for run in 0..mountain.runs.size {
    times = routes.sum(route => route.count(leg => leg.action is :clear(id) and Int(id) == run))
    if times > 1 or (times > 0 and mountain.runs[run].is_marked()) { return false }
  }

  true
}

fn check_endings(mountain: Mountain, routes: [Route]) -> Bool {
  require routes.size == mountain.patrollers.size
  claim result
    == (nobody_loses_their_way_home(mountain, routes)
      and nobody_loses_their_way_to_a_base(mountain, routes))

  if mountain.bases.is_empty() { return true }
  for who, patroller in mountain.patrollers {
    if loses_way_to(mountain, patroller, routes[who], patroller.home) { return false }
    if loses_way_to(mountain, patroller, routes[who], :any_base) { return false }
  }

  true
}

fn loses_way_to(mountain: Mountain, patroller: Patroller, route: [Leg], goal: Goal) -> Bool {
  claim result
    == (not ends_at(mountain, patroller, route, goal) and has_way_to(mountain, patroller, goal))

  not mountain.is_at(end_of(patroller, route), goal) and can_reach(mountain, patroller, goal)
}

// Returns when the run has first been cleared to its bottom, if it ever is.
fn cleared_at(routes: [Route], run: Int) -> Time? {
  claim (result is not none) == is_cleared(routes, run)
  claim every time: Int {
    is_cleared_by(routes, run, time) == (result is some(end) and end <= time)
  }

  var earliest: Time? = none
  for route in routes {
    for leg in route {
      if leg.action is :clear(id) and Int(id) == run {
        earliest = min(earliest else leg.end, leg.end)
      }
    }
  }

  earliest
}

fn find_missed(mountain: Mountain, routes: [Route]) -> List<RunId> {
  claim lists_missed_runs(mountain, routes, result)

  var missed = List<RunId>()
  for id: RunId, run in mountain.runs {
    if not run.is_marked() and cleared_at(routes, Int(id)) is none { missed.push(id) }
  }

  missed
}

fn find_those_away(mountain: Mountain, routes: [Route]) -> List<PatrollerId> {
  require routes.size == mountain.patrollers.size
  claim lists_those_away(mountain, routes, result)

  if mountain.bases.is_empty() { return [] }
  var away = List<PatrollerId>()
  for id: PatrollerId, patroller in mountain.patrollers {
    if not mountain.is_at(end_of(patroller, routes[Int(id)]), patroller.home) { away.push(id) }
  }

  away
}
