// Plans the sweep.
import ./mountain { Mountain, PatrollerId }
import ./plan { Leg, Plan, Route }
import ./schedule { Job }
import ./search
import ./travel { Travel }

pub fn plan_sweep(mountain: Mountain, travel: Travel, effort: search.Effort = 1) -> Plan {
  proved require mountain.all_marks_count()
  claim result.mountain == mountain

  jobs = search.best_jobs(mountain, travel, effort)
  var routes = List<Route>()
  for id: PatrollerId, _ in mountain.patrollers {
    routes.push(route_of(mountain, travel, jobs, id))
  }

  Plan.checked(mountain, routes) else panic("the routes that were found break a rule")
}

// Patrollers set off as soon as they're free, while the most lifts are running, and do any waiting
// at the top of their next run. After their last, they go home.
fn route_of(mountain: Mountain, travel: Travel, jobs: [Job], id: PatrollerId) -> Route {
  patroller = mountain.patrollers[id]
  var route = List<Leg>(), junction = patroller.junction, free_at = patroller.starts
  for job in jobs {
    if job.patroller != id { continue }
    run = mountain.runs[job.run]
    route += travel.legs(junction, run.top, free_at)
      else panic("a job goes to someone who can get there")
    junction = run.bottom
    free_at = job.start + run.minutes
    route.push(Leg {
      action: :clear(job.run),
      from: run.top,
      to: junction,
      start: job.start,
      end: free_at,
    })
  }

  route + (travel.legs_home(id, junction, free_at) else panic("no job strands anyone"))
}
