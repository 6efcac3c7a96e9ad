// A plan. The search only proposes routes. They become a Plan, which is all that can be printed, by
// passing the check in check.stet. What a Plan promises is spelled out in rules.stet.
part rules, check, reach, order_lemmas

import ./clock { Time }
import ./mountain {
  Goal, JunctionId, Lift, LiftId, Mountain, Patroller, PatrollerId, Run, RunId, spills_from_the_top,
  spills_to_itself, unmarked_runs_feed_directly,
}

// To `ski` a run is only to travel down it.
pub type Action = clear(RunId) | ski(RunId) | ride(LiftId)

pub data Leg { action: Action, from: JunctionId, to: JunctionId, start: Time, end: Time }
pub type Route = List<Leg>

pub type Plan {
  pub readonly mountain: Mountain,
  pub readonly routes: List<Route>,  // One for each patroller, in the same order.
  pub readonly missed: List<RunId>,
  // Those who don't get home, if there's a base. Some of them may be safe at another one.
  pub readonly away_from_home: List<PatrollerId>,
}
  claim @mountain.all_marks_count()
  claim can_be_followed(@mountain, @routes)
  claim lifts_are_running(@mountain, @routes)
  claim feeders_come_first(@mountain, @routes)
  claim none_is_cleared_twice(@mountain, @routes)
  claim lists_missed_runs(@mountain, @routes, @missed)
  claim nobody_loses_their_way_home(@mountain, @routes)
  claim nobody_loses_their_way_to_a_base(@mountain, @routes)
  claim lists_those_away(@mountain, @routes, @away_from_home)

pub fn Plan.is_complete(self) -> Bool {
  claim result
    == ((every run in 0..@mountain.runs.size { is_covered(@mountain, @routes, run) })
      and every who in 0..@routes.size { not ends_away_from_home(@mountain, @routes, who) })

  @missed.is_empty() and @away_from_home.is_empty()
}

pub fn end_of(patroller: Patroller, route: [Leg]) -> JunctionId {
  claim result == destination(patroller, route)

  route.last()?.to else patroller.junction
}
