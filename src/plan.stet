// A plan, and the rules that it has to keep. The search only proposes routes. They become a Plan,
// which is all that can be printed, by passing the check here.
part reach

import ./clock { Time }
import ./mountain {
  Goal, JunctionId, Lift, LiftId, Mountain, Patroller, PatrollerId, Run, RunId, spills_from_the_top,
  spills_to_itself, unmarked_runs_feed_directly,
}

// To `ski` a run is only to travel down it.
pub type Action = clear(RunId) | ski(RunId) | ride(LiftId)

pub data Leg { action: Action, from: JunctionId, to: JunctionId, start: Time, end: Time }
pub type Route = List<Leg>

pub type Plan {
  pub readonly mountain: Mountain,
  pub readonly routes: List<Route>,  // One for each patroller, in the same order.
  pub readonly missed: List<RunId>,
  // Those who don't get home, if there's a base. Some of them may be safe at another one.
  pub readonly away_from_home: List<PatrollerId>,
}
  claim @mountain.all_marks_count()
  claim can_be_followed(@mountain, @routes)
  claim lifts_are_running(@mountain, @routes)
  claim feeders_come_first(@mountain, @routes)
  claim none_is_cleared_twice(@mountain, @routes)
  claim nobody_loses_their_way_home(@mountain, @routes)
  claim nobody_loses_their_way_to_a_base(@mountain, @routes)
  claim lists_missed_runs(@mountain, @routes, @missed)
  claim lists_those_away(@mountain, @routes, @away_from_home)

// The rules, as they're stated for the proofs.

spec fn is_on_map(mountain: Mountain, leg: Leg) -> Bool {
  match leg.action {
    :clear(id) | :ski(id) => mountain.runs.get(Int(id)) is some(run)
      and leg.from == run.top
      and leg.to == run.bottom
      and leg.end == leg.start + run.minutes
    :ride(id) => mountain.lifts.get(Int(id)) is some(lift)
      and leg.from == lift.from
      and leg.to == lift.to
      and leg.end == leg.start + lift.minutes
  }
}

spec fn is_unbroken(patroller: Patroller, route: [Leg]) -> Bool {
  every i, leg in route {
    if i == 0 {
      leg.from == patroller.junction and leg.start >= patroller.starts
    } else {
      leg.from == route[i - 1].to and leg.start >= route[i - 1].end
    }
  }
}

spec fn can_be_followed(mountain: Mountain, routes: [Route]) -> Bool {
  routes.size == mountain.patrollers.size and every i, route in routes {
    is_unbroken(mountain.patrollers[i], route) and every leg in route { is_on_map(mountain, leg) }
  }
}

spec fn beats_the_stop(mountain: Mountain, leg: Leg) -> Bool {
  :ride(id) = leg.action else return true
  mountain.lifts.get(Int(id)) is some(lift) and leg.end <= lift.stops
}

spec fn lifts_are_running(mountain: Mountain, routes: [Route]) -> Bool {
  every route in routes {
    every leg in route { beats_the_stop(mountain, leg) }
  }
}

spec fn clears(leg: Leg, run: Int) -> Bool { leg.action is :clear(id) and Int(id) == run }

spec fn is_cleared(routes: [Route], run: Int) -> Bool {
  any route in routes {
    any leg in route { clears(leg, run) }
  }
}

spec fn is_cleared_by(routes: [Route], run: Int, time: Int) -> Bool {
  any route in routes {
    any leg in route { clears(leg, run) and leg.end <= time }
  }
}

// By that time the run has been cleared in the plan, or it's marked, and with no later time.
spec fn is_finished_by(mountain: Mountain, routes: [Route], id: Int, time: Int) -> Bool {
  run = mountain.runs.get(id) else return false
  mark = run.mark else return is_cleared_by(routes, id, time)
  not (mark.by is some(end) and end > time)
}

// The leg waits for each run that leads to its start, directly or by way of marked runs.
spec fn waits_for_feeders(mountain: Mountain, routes: [Route], leg: Leg) -> Bool {
  every feeder, run in mountain.runs {
    if mountain.spills(run.bottom, leg.from) { is_finished_by(mountain, routes, feeder, leg.start) }
  }
}

spec fn feeders_come_first(mountain: Mountain, routes: [Route]) -> Bool {
  every route in routes {
    every leg in route {
      if leg.action is :clear(_) { waits_for_feeders(mountain, routes, leg) }
    }
  }
}

spec fn times_cleared(routes: [Route], run: Int) -> Int {
  routes.sum(route => route.count(leg => clears(leg, run)))
}

// A marked run has been cleared once already.
spec fn none_is_cleared_twice(mountain: Mountain, routes: [Route]) -> Bool {
  every id, run in mountain.runs {
    times_cleared(routes, id) <= if run.is_marked() { 0 } else { 1 }
  }
}

spec fn is_covered(mountain: Mountain, routes: [Route], run: Int) -> Bool {
  is_cleared(routes, run) or (mountain.runs.get(run) is some(open) and open.is_marked())
}

spec fn lists_missed_runs(mountain: Mountain, routes: [Route], missed: [RunId]) -> Bool {
  (every id in missed {
    Int(id) < mountain.runs.size and not is_covered(mountain, routes, Int(id))
  })
    and every run in 0..mountain.runs.size {
      is_covered(mountain, routes, run) or any id in missed { Int(id) == run }
    }
    and every i in 1..missed.size { Int(missed[i - 1]) < Int(missed[i]) }  // So none is repeated.
}

spec fn destination(patroller: Patroller, route: [Leg]) -> JunctionId {
  if route.size == 0 { patroller.junction } else { route[route.size - 1].to }
}

spec fn ends_at(mountain: Mountain, patroller: Patroller, route: [Leg], goal: Goal) -> Bool {
  end = destination(patroller, route)
  goal == :base(end) or (goal == :any_base and any base in mountain.bases { base == end })
}

spec fn is_possible(mountain: Mountain, patroller: Patroller, way: [Leg]) -> Bool {
  is_unbroken(patroller, way)
    and every leg in way { is_on_map(mountain, leg) and beats_the_stop(mountain, leg) }
}

spec data Journey { legs: [Leg] }

// Any legs at all count here, so this doesn't depend on how the program finds its ways.
spec fn has_way_to(mountain: Mountain, patroller: Patroller, goal: Goal) -> Bool {
  any way: Journey {
    is_possible(mountain, patroller, way.legs) and ends_at(mountain, patroller, way.legs, goal)
  }
}

spec fn nobody_loses_their_way_home(mountain: Mountain, routes: [Route]) -> Bool {
  every who, patroller in mountain.patrollers {
    if ends_away_from_home(mountain, routes, who) {
      not has_way_to(mountain, patroller, patroller.home)
    }
  }
}

// Nobody is left out on the mountain who could have got to a base, whichever one is their home.
spec fn nobody_loses_their_way_to_a_base(mountain: Mountain, routes: [Route]) -> Bool {
  every who, patroller in mountain.patrollers {
    if routes.get(who) is some(route) and not ends_at(mountain, patroller, route, :any_base) {
      not has_way_to(mountain, patroller, :any_base)
    }
  }
}

spec fn ends_away_from_home(mountain: Mountain, routes: [Route], who: Int) -> Bool {
  mountain.bases.size > 0
    and mountain.patrollers.get(who) is some(patroller)
    and routes.get(who) is some(route)
    and not ends_at(mountain, patroller, route, patroller.home)
}

spec fn lists_those_away(mountain: Mountain, routes: [Route], away: [PatrollerId]) -> Bool {
  (every id in away { ends_away_from_home(mountain, routes, Int(id)) })
    and every who in 0..routes.size {
      if ends_away_from_home(mountain, routes, who) {
        any id in away { Int(id) == who }
      }
    }
    and every i in 1..away.size { Int(away[i - 1]) < Int(away[i]) }
}

// A way down that a skier could take: each run begins where the one before it ends.
spec fn is_descent(mountain: Mountain, descent: [Size]) -> Bool {
  (every run in descent { run < mountain.runs.size }) and every i in 1..descent.size {
    mountain.runs[descent[i - 1]].bottom == mountain.runs[descent[i]].top
  }
}

// The harm that the order is there to prevent: when someone starts to clear a run, there's no
// run, however far above it, that isn't finished. It makes no difference if the runs in between are
// marked, since a stray skier could still come down those.
pub proof fn nobody_is_left_above(plan: Plan, descent: [Size], who: Size, step: Size) {
  require descent.size > 1, is_descent(plan.mountain, descent)
  require who < plan.routes.size, step < plan.routes[who].size
  require clears(plan.routes[who][step], descent[descent.size - 1])
  claim is_finished_by(plan.mountain, plan.routes, descent[0], plan.routes[who][step].start)

  spec leg = plan.routes[who][step]
  spills_to_itself(plan.mountain, leg.from)
  cleared_from_the_top(plan, descent[..descent.size - 1], leg.start)
}

// By that time, someone has started to clear a run from the junction, or from one that it spills
// to.
spec fn is_swept_from(plan: Plan, junction: JunctionId, time: Int) -> Bool {
  any route in plan.routes {
    any leg in route {
      leg.action is :clear(_) and leg.start <= time and plan.mountain.spills(junction, leg.from)
    }
  }
}

proof fn cleared_from_the_top(plan: Plan, descent: [Size], time: Int) {
  require descent.size > 0, is_descent(plan.mountain, descent)
  require is_swept_from(plan, plan.mountain.runs[descent[descent.size - 1]].bottom, time)
  claim is_swept_from(plan, plan.mountain.runs[descent[0]].top, time)
  claim is_finished_by(plan.mountain, plan.routes, descent[0], time)

  if descent.size > 1 { cleared_from_the_top(plan, descent[1..], time) }
  one_run_up(plan, descent[0], time)
}

proof fn one_run_up(plan: Plan, id: Size, time: Int) {
  require id < plan.mountain.runs.size, is_swept_from(plan, plan.mountain.runs[id].bottom, time)
  claim is_swept_from(plan, plan.mountain.runs[id].top, time)
  claim is_finished_by(plan.mountain, plan.routes, id, time)

  spec run = plan.mountain.runs[id]
  if run.is_marked() {
    prove every to: JunctionId {
      if plan.mountain.spills(run.bottom, to) { plan.mountain.spills(run.top, to) }
    } by {
      spills_from_the_top(plan.mountain, id, to)
    }
  } else {
    spills_to_itself(plan.mountain, run.top)
  }
}

// No run that a plan clears leads on through a marked run, since that run's mark wouldn't count.
pub proof fn cleared_runs_feed_directly(plan: Plan, junction: JunctionId) {
  claim every route in plan.routes {
    every leg in route {
      if leg.action is :clear(_) and plan.mountain.spills(leg.to, junction) { leg.to == junction }
    }
  }

  unmarked_runs_feed_directly(plan.mountain, junction)
}

// Returns none if the routes break a rule.
pub fn Plan.checked(mountain: Mountain, routes: [Route]) -> Plan? {
  proved require mountain.all_marks_count()
  claim (result is not none)
    == (can_be_followed(mountain, routes)
      and lifts_are_running(mountain, routes)
      and feeders_come_first(mountain, routes)
      and none_is_cleared_twice(mountain, routes)
      and nobody_loses_their_way_home(mountain, routes)
      and nobody_loses_their_way_to_a_base(mountain, routes))
  claim if result is some(plan) { plan.mountain == mountain and plan.routes == routes }

  if routes.size != mountain.patrollers.size { return none }
  for i, route in routes {
    if not check_route(mountain, mountain.patrollers[i], route) { return none }
  }

  if not check_order(mountain, routes) or not check_repeats(mountain, routes) { return none }
  if not check_endings(mountain, routes) { return none }
  missed = find_missed(mountain, routes)
  Plan { mountain, routes, missed, away_from_home: find_those_away(mountain, routes) }
}

pub fn Plan.is_complete(self) -> Bool {
  claim result
    == ((every run in 0..@mountain.runs.size { is_covered(@mountain, @routes, run) })
      and every who in 0..@routes.size { not ends_away_from_home(@mountain, @routes, who) })

  @missed.is_empty() and @away_from_home.is_empty()
}

pub fn end_of(patroller: Patroller, route: [Leg]) -> JunctionId {
  claim result == destination(patroller, route)

  route.last()?.to else patroller.junction
}

fn check_route(mountain: Mountain, patroller: Patroller, route: [Leg]) -> Bool {
  claim result
    == (is_unbroken(patroller, route)
      and every leg in route { is_on_map(mountain, leg) and beats_the_stop(mountain, leg) })

  var junction = patroller.junction, free_at = patroller.starts
  for i, leg in route {
    invariant junction == if i == 0 { patroller.junction } else { route[i - 1].to }
    invariant free_at == if i == 0 { patroller.starts } else { route[i - 1].end }

    if leg.from != junction or leg.start < free_at or not check_leg(mountain, leg) { return false }
    junction = leg.to
    free_at = leg.end
  }

  true
}

fn check_leg(mountain: Mountain, leg: Leg) -> Bool {
  claim result == (is_on_map(mountain, leg) and beats_the_stop(mountain, leg))

  actual = (leg.from, leg.to, leg.end - leg.start)
  match leg.action {
    :clear(id) | :ski(id) => {
      run = mountain.runs.get(Int(id)) else return false
      actual == (run.top, run.bottom, run.minutes)
    }
    :ride(id) => {
      lift = mountain.lifts.get(Int(id)) else return false
      actual == (lift.from, lift.to, lift.minutes) and leg.end <= lift.stops
    }
  }
}

fn check_order(mountain: Mountain, routes: [Route]) -> Bool {
  claim result == feeders_come_first(mountain, routes)

  ends: List<Time?> = List.filled_by(mountain.runs.size, id => {
    if mountain.runs[id].mark is some(mark) { mark.by else 0 } else { cleared_at(routes, id) }
  })

  for route in routes {
    for leg in route {
      if leg.action is :clear(_) and not check_feeders(mountain, ends, leg) { return false }
    }
  }

  true
}

// `ends` has when each run is finished, if it ever is.
fn check_feeders(mountain: Mountain, ends: [Time?], leg: Leg) -> Bool {
  catchment = mountain.catchment(leg.from)
  for feeder, run in mountain.runs {
    if not catchment.has(run.bottom) { continue }
    if not (ends[feeder] is some(end) and end <= leg.start) { return false }
  }

  true
}

fn check_repeats(mountain: Mountain, routes: [Route]) -> Bool {
  claim result == none_is_cleared_twice(mountain, routes)

  for run in 0..mountain.runs.size {
    times = routes.sum(route => route.count(leg => leg.action is :clear(id) and Int(id) == run))
    if times > 1 or (times > 0 and mountain.runs[run].is_marked()) { return false }
  }

  true
}

fn check_endings(mountain: Mountain, routes: [Route]) -> Bool {
  require routes.size == mountain.patrollers.size
  claim result
    == (nobody_loses_their_way_home(mountain, routes)
      and nobody_loses_their_way_to_a_base(mountain, routes))

  if mountain.bases.is_empty() { return true }
  for who, patroller in mountain.patrollers {
    if loses_way_to(mountain, patroller, routes[who], patroller.home) { return false }
    if loses_way_to(mountain, patroller, routes[who], :any_base) { return false }
  }

  true
}

fn loses_way_to(mountain: Mountain, patroller: Patroller, route: [Leg], goal: Goal) -> Bool {
  claim result
    == (not ends_at(mountain, patroller, route, goal) and has_way_to(mountain, patroller, goal))

  not mountain.is_at(end_of(patroller, route), goal) and can_reach(mountain, patroller, goal)
}

// Returns when the run has first been cleared to its bottom, if it ever is.
fn cleared_at(routes: [Route], run: Int) -> Time? {
  claim (result is not none) == is_cleared(routes, run)
  claim every time: Int {
    is_cleared_by(routes, run, time) == (result is some(end) and end <= time)
  }

  var earliest: Time? = none
  for route in routes {
    for leg in route {
      if leg.action is :clear(id) and Int(id) == run {
        earliest = min(earliest else leg.end, leg.end)
      }
    }
  }

  earliest
}

fn find_missed(mountain: Mountain, routes: [Route]) -> List<RunId> {
  claim lists_missed_runs(mountain, routes, result)

  var missed = List<RunId>()
  for id: RunId, run in mountain.runs {
    if not run.is_marked() and cleared_at(routes, Int(id)) is none { missed.push(id) }
  }

  missed
}

fn find_those_away(mountain: Mountain, routes: [Route]) -> List<PatrollerId> {
  require routes.size == mountain.patrollers.size
  claim lists_those_away(mountain, routes, result)

  if mountain.bases.is_empty() { return [] }
  var away = List<PatrollerId>()
  for id: PatrollerId, patroller in mountain.patrollers {
    if not mountain.is_at(end_of(patroller, routes[Int(id)]), patroller.home) { away.push(id) }
  }

  away
}
