// Plans the sweep.
import ./mountain { Mountain, PatrollerId }
import ./plan { Leg, Plan, Route }
import ./schedule { Job, Sweep }
import ./search
import ./travel { Travel }

pub fn plan_sweep(mountain: Mountain, travel: Travel, effort: search.Effort = 1) -> Plan {
  proved require mountain.all_marks_count()
  claim result.mountain == mountain

  sweep = Sweep(mountain, travel)
  routes = routes_for(sweep, search.best_jobs(sweep, effort))
  Plan.checked(mountain, routes) else panic("the routes that were found break a rule")
}

// On a large day the search can miss a run that someone skis anyway. Clearing it instead delays
// nobody, so no job is lost. But the runs below may then get cleared too, which changes the routes.
fn routes_for(sweep: Sweep, take jobs: List<Job>) -> List<Route> {
  loop {
    routes =
      List.filled_by(sweep.mountain.patrollers.size, who => route_of(sweep, jobs, PatrollerId(who)))
    if not clear_in_passing(sweep, routes, edit jobs) { return routes }
    search.put_in_time_order(edit jobs)
    _ = schedule.assign(sweep, edit jobs)
  }
}

// Gives each missed job to the first person who skis its run once the runs above are finished.
// Returns whether there was any.
fn clear_in_passing(sweep: Sweep, routes: [Route], edit jobs: [Job]) -> Bool {
  var passes = List<Job>(), has_changed = false
  for who, route in routes {
    for leg in route {
      :ski(run) = leg.action else continue
      passes.push(Job { run, patroller: PatrollerId(who), start: leg.start })
    }
  }

  var safe_at = schedule.safe_times(sweep, jobs)
  for pass in passes.sorted_by(pass => pass.start) {
    at = jobs.find_where(job => job.run == pass.run and job.patroller is none) else continue
    if safe_at[Int(sweep.mountain.runs[pass.run].top)] <= pass.start {
      jobs[at] = pass
      safe_at = schedule.safe_times(sweep, jobs)
      has_changed = true
    }
  }

  has_changed
}

// Patrollers set off as soon as they're free, while the most lifts are running, and do any waiting
// at the top of their next run. After their last, they go home.
fn route_of(sweep: Sweep, jobs: [Job], id: PatrollerId) -> Route {
  Sweep { mountain, travel, .. } = sweep
  patroller = mountain.patrollers[id]
  var route = List<Leg>(), junction = patroller.junction, free_at = patroller.starts
  for job in jobs {
    if job.patroller != id { continue }
    run = mountain.runs[job.run]
    route += travel.legs(junction, run.top, free_at)
      else panic("a job goes to someone who can get there")
    junction = run.bottom
    free_at = job.start + run.minutes
    route.push(Leg {
      action: :clear(job.run),
      from: run.top,
      to: junction,
      start: job.start,
      end: free_at,
    })
  }

  route + (travel.legs_home(id, junction, free_at) else panic("no job strands anyone"))
}
