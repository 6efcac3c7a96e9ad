// Turns a list of who clears what into times. Given that list, it's never worse to do everything
// as early as possible, so the search only has to choose the list.
import ./clock { Time }
import ./mountain { JunctionId, Mountain, PatrollerId, Run, RunId }
import ./travel { Travel }

// Later than any time in a plan. It's when a missed run is finished.
const end_of_time = Int.max_value()

// A run to clear. In a list of jobs, a run always comes after the unmarked runs that feed it, and
// each patroller takes their jobs in the order listed.
pub data Job { run: RunId, patroller: PatrollerId? = none, start: Time = 0 }

// How good a schedule is. Less is better, and each field only settles a tie in those before it.
pub data Score {
  missed: Int,
  finish: Time,    // The end of the last clearing.
  last_leg: Time,  // The end of the last leg, which may be on someone's way home.
  // The sum of the squares of each patroller's minutes on the move. It's least when the work is
  // shared evenly, and when nobody makes a needless trip.
  strain: Int,
}

pub Score is Ordered

// All that the search needs and can't change. It's worked out once for each plan.
pub type Sweep {
  pub readonly mountain: read Mountain,
  pub readonly travel: read Travel,
  unmarked_count: Size,
  marks_end: List<Time>,  // For each job's top, when the marked runs above it are finished.
}

pub fn Sweep.new(mountain: Mountain, travel: Travel) -> Sweep {
  unmarked = mountain.runs.filter(run => not run.is_marked())
  var marks_end = List<Time>.filled(mountain.junctions.size, 0)
  for top in Set.of(unmarked.map(run => run.top)) {
    marks_end[Int(top)] = mountain.latest_mark_above(top) else 0
  }

  Sweep { mountain, travel, unmarked_count: unmarked.size, marks_end }
}

// For each job's top, when all the runs into it are finished.
pub fn safe_times(sweep: Sweep, jobs: [Job]) -> List<Time> {
  var safe_at = copy sweep.marks_end
  for job in jobs { wait_for(edit safe_at, job, sweep.mountain.runs[job.run]) }
  safe_at
}

// Holds back the runs below the job's until it ends, which it never does if it has no patroller.
inline fn wait_for(edit safe_at: [Time], job: Job, run: Run) {
  end = if job.patroller is none { end_of_time } else { job.start + run.minutes }
  safe_at[Int(run.bottom)] = max(safe_at[Int(run.bottom)], end)
}

// Where a patroller is, after the jobs so far.
type Progress { junction: JunctionId, free_at: Time, moving: Int = 0 }

// When a patroller could start a job, and how long it would take them to get there.
type Offer { patroller: PatrollerId, start: Time, trip: Int }

// Who is to do a job, or why nobody can.
type Answer = taken(Offer) | out_of_reach | would_strand

// Returns the jobs with nobody assigned, and those with the longest descent below them first. Runs
// that are in a loop or that nobody can clear, and those below them, are left out, since no plan
// clears them. So are marked runs.
pub fn first_jobs(sweep: Sweep) -> List<Job> {
  Sweep { mountain, travel, .. } = sweep
  slopes = mountain.slopes()
  in_loop = mountain.loop_runs().map(id => mountain.runs[id])
  hopeless = mountain.runs.filter(run => not travel.anyone_can_clear(mountain.patrollers, run))
  blockers = (in_loop + hopeless).filter(run => not run.is_marked())

  // allow(slow-guard): this runs once for each plan.
  is_blocked = slopes.reached(blockers.map(run => Int(run.bottom)))
  runs_from = mountain.runs_from()

  var descent = List.filled(mountain.junctions.size, 0), jobs = List<Job>()
  for junction in slopes.strongly_connected_components().order {  // From the bottom up.
    if is_blocked[junction] { continue }
    for id in runs_from[junction] {
      run = mountain.runs[id]
      if run.is_marked() or not travel.anyone_can_clear(mountain.patrollers, run) { continue }
      descent[junction] = max(descent[junction], run.minutes + descent[Int(run.bottom)])
      jobs.push(Job { run: id })
    }
  }

  jobs.sorted_by(job => {
    run = mountain.runs[job.run]
    -(run.minutes + descent[Int(run.bottom)])
  })
}

// Sets each job's start. A job that has no patroller, or whose patroller can't get there or would
// be stranded by it, goes to whoever can start it first. It's left with none if nobody can, or if a
// run above it was missed. Returns the score, and how many jobs would strand all who can reach
// them.
pub fn assign(sweep: Sweep, edit jobs: [Job]) -> (Score, Int) {
  Sweep { mountain, travel, .. } = sweep
  var team = mountain.patrollers.map(p => Progress { junction: p.junction, free_at: p.starts })

  var safe_at = copy sweep.marks_end
  var missed: Int = sweep.unmarked_count, finish: Time = 0, refusals = 0

  for edit job in jobs {
    run = mountain.runs[job.run]
    answer = ask_team(travel, team, job.patroller, run, safe_at[Int(run.top)])
    :taken(offer) = answer else {
      job.patroller = none
      wait_for(edit safe_at, job, run)

      // Nothing comes back into reach, so the team needn't be asked about this top again.
      if answer is :out_of_reach { safe_at[Int(run.top)] = end_of_time } else { refusals += 1 }
      continue
    }

    job.patroller = offer.patroller
    job.start = offer.start
    end = offer.start + run.minutes
    edit progress = team[Int(offer.patroller)]
    progress = Progress {
      junction: run.bottom,
      free_at: end,
      moving: progress.moving + offer.trip + run.minutes,
    }

    wait_for(edit safe_at, job, run)
    missed -= 1
    finish = max(finish, end)
  }

  var last_leg = finish, strain = 0
  for index, progress in team {
    trip = travel.minutes_home(PatrollerId(index), progress.junction, progress.free_at)
      else panic("no job strands anyone")
    if trip > 0 { last_leg = max(last_leg, progress.free_at + trip) }
    strain += (progress.moving + trip) * (progress.moving + trip)
  }

  (Score { missed, finish, last_leg, strain }, refusals)
}

inline fn ask_team(
  travel: Travel,
  team: [Progress],
  preferred: PatrollerId?,
  run: Run,
  not_before: Time,
) -> Answer {
  if not_before == end_of_time { return :out_of_reach }
  if preferred is some(id)
      and offer_of(travel, id, team[Int(id)], run.top, not_before) is some(offer)
      and not travel.strands(id, run.bottom, offer.start + run.minutes) {
    return :taken(offer)
  }

  var best: Offer? = none, refusal = Answer.out_of_reach
  for index, progress in team {
    offer = offer_of(travel, PatrollerId(index), progress, run.top, not_before) else continue
    if best is some(rival) and (rival.start, rival.trip) <= (offer.start, offer.trip) { continue }
    if travel.strands(offer.patroller, run.bottom, offer.start + run.minutes) {
      refusal = :would_strand
    } else {
      best = offer
    }
  }

  if best is some(offer) { :taken(offer) } else { refusal }
}

fn offer_of(
  travel: Travel,
  patroller: PatrollerId,
  progress: Progress,
  top: JunctionId,
  not_before: Time,
) -> Offer? {
  trip = try travel.minutes(progress.junction, top, progress.free_at)
  Offer { patroller, start: max(progress.free_at + trip, not_before), trip }
}
