// What follows from the rules about the order of the runs. Only proofs use this file.
part of plan

// By that time, someone has started to clear a run from the junction, or from one that it spills
// to.
spec fn is_swept_from(plan: Plan, junction: JunctionId, time: Int) -> Bool {
  any route in plan.routes {
    any leg in route {
      leg.action is :clear(_) and leg.start <= time and plan.mountain.spills(junction, leg.from)
    }
  }
}

proof fn cleared_from_the_top(plan: Plan, descent: [Size], time: Int) {
  require descent.size > 0, is_descent(plan.mountain, descent)
  require is_swept_from(plan, plan.mountain.runs[descent[descent.size - 1]].bottom, time)
  claim is_swept_from(plan, plan.mountain.runs[descent[0]].top, time)
  claim is_finished_by(plan.mountain, plan.routes, descent[0], time)

  if descent.size > 1 { cleared_from_the_top(plan, descent[1..], time) }
  one_run_up(plan, descent[0], time)
}

proof fn one_run_up(plan: Plan, id: Size, time: Int) {
  require id < plan.mountain.runs.size, is_swept_from(plan, plan.mountain.runs[id].bottom, time)
  claim is_swept_from(plan, plan.mountain.runs[id].top, time)
  claim is_finished_by(plan.mountain, plan.routes, id, time)

  spec run = plan.mountain.runs[id]
  if run.is_marked() {
    prove every to: JunctionId {
      if plan.mountain.spills(run.bottom, to) { plan.mountain.spills(run.top, to) }
    } by {
      spills_from_the_top(plan.mountain, id, to)
    }
  } else {
    spills_to_itself(plan.mountain, run.top)
  }
}

// No run that a plan clears leads on through a marked run, since that run's mark wouldn't count.
pub proof fn cleared_runs_feed_directly(plan: Plan, junction: JunctionId) {
  claim every route in plan.routes {
    every leg in route {
      if leg.action is :clear(_) and plan.mountain.spills(leg.to, junction) { leg.to == junction }
    }
  }

  unmarked_runs_feed_directly(plan.mountain, junction)
}
