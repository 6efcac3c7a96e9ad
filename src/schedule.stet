// Turns a list of who clears what into times. Given that list, it's never worse to do everything
// as early as possible, so the search only has to choose the list.
import ./clock { Time }
import ./mountain { JunctionId, Mountain, PatrollerId, RunId }
import ./travel { Travel }

// A run to clear. In a list of jobs, a run always comes after the runs that feed it, and each
// patroller takes their jobs in the order listed.
pub data Job { run: RunId, patroller: PatrollerId? = none, start: Time = 0 }

// How good a schedule is. Less is better, and each field only settles a tie in those before it.
pub data Score {
  missed: Int,
  finish: Time,
  // The sum of the squares of each patroller's minutes on the move. It's least when the work is
  // shared evenly, and when nobody makes a needless trip.
  strain: Int,
}

pub Score is Ordered

// Where a patroller is, after the jobs so far.
type Progress { junction: JunctionId, free_at: Time, moving: Int = 0 }

// When a patroller could start a job, and how long it would take them to get there.
type Offer { patroller: PatrollerId, start: Time, trip: Int }

// Returns the jobs with nobody assigned, and those with the longest descent below them first. Runs
// that are in a loop or out of reach, and those below them, are left out, since no plan clears
// them.
pub fn first_jobs(mountain: Mountain, travel: Travel) -> List<Job> {
  slopes = mountain.slopes()
  in_loop = mountain.loop_runs().map(id => mountain.runs[id])
  out_of_reach =
    mountain.runs.filter(run => not travel.anyone_can_reach(mountain.patrollers, run.top))

  // allow(slow-guard): this runs once for each plan.
  is_blocked = slopes.reached((in_loop + out_of_reach).map(run => Int(run.bottom)))
  runs_from = mountain.runs_from()

  var descent = List.filled(mountain.junctions.size, 0), jobs = List<Job>()
  for junction in slopes.strongly_connected_components().order {  // From the bottom up.
    if is_blocked[junction]
        or not travel.anyone_can_reach(mountain.patrollers, JunctionId(junction)) {
      continue
    }

    for id in runs_from[junction] {
      run = mountain.runs[id]
      descent[junction] = max(descent[junction], run.minutes + descent[Int(run.bottom)])
      jobs.push(Job { run: id })
    }
  }

  jobs.sorted_by(job => {
    run = mountain.runs[job.run]
    -(run.minutes + descent[Int(run.bottom)])
  })
}

// Sets each job's start. A job that has no patroller, or whose patroller can't get there, goes to
// whoever can start it first. It's left with none if nobody can, or if a run above it was missed.
pub fn assign(mountain: Mountain, travel: Travel, edit jobs: [Job]) -> Score {
  var team = mountain.patrollers.map(p => Progress { junction: p.junction, free_at: p.starts })

  // When all the runs into each junction are clear. It's none if one of them was missed, or nobody
  // can get there any more.
  var safe_at = List<Time?>.filled(mountain.junctions.size, 0)
  var missed = mountain.runs.size, finish: Time = 0

  for edit job in jobs {
    run = mountain.runs[job.run]
    offer = best_offer(travel, team, job.patroller, run.top, safe_at[Int(run.top)]) else {
      // Nothing comes back into reach, so the team needn't be asked about this top again.
      job.patroller = none
      safe_at[Int(run.top)] = none
      safe_at[Int(run.bottom)] = none
      continue
    }

    job.patroller = offer.patroller
    job.start = offer.start
    end = offer.start + run.minutes
    edit progress = team[Int(offer.patroller)]
    progress = Progress {
      junction: run.bottom,
      free_at: end,
      moving: progress.moving + offer.trip + run.minutes,
    }

    if edit safe_at[Int(run.bottom)] is some(time) { time = max(time, end) }
    missed -= 1
    finish = max(finish, end)
  }

  Score { missed, finish, strain: team.sum(progress => progress.moving * progress.moving) }
}

fn best_offer(
  travel: Travel,
  team: [Progress],
  preferred: PatrollerId?,
  top: JunctionId,
  safe_at: Time?,
) -> Offer? {
  not_before = try safe_at
  if preferred is some(id) and offer_of(travel, team, id, top, not_before) is some(offer) {
    return offer
  }

  var best: Offer? = none
  for index in 0..team.size {
    offer = offer_of(travel, team, PatrollerId(index), top, not_before) else continue
    if best is some(rival) and (rival.start, rival.trip) <= (offer.start, offer.trip) { continue }
    best = offer
  }

  best
}

fn offer_of(
  travel: Travel,
  team: [Progress],
  patroller: PatrollerId,
  top: JunctionId,
  not_before: Time,
) -> Offer? {
  progress = team[Int(patroller)]
  trip = try travel.minutes(progress.junction, top, progress.free_at)
  Offer { patroller, start: max(progress.free_at + trip, not_before), trip }
}
