// Improves a list of jobs by simulated annealing. It counts its steps and never reads the clock, so
// the same mountain always gets the same plan.
import random { Rng }
import ./mountain { Mountain, PatrollerId }
import ./schedule { Job, Score, Sweep }

// One search in a round. `heat` is its first temperature, in units of an average run's time.
type Search { heat: F64, aim: Aim = :whole_score }

// Steering by the whole score packs the runs in before the lifts stop. But a run that takes a long
// trip can then cost more to clear than to miss, so some searches count only the misses.
type Aim = whole_score | fewest_missed

// Cool searches polish a plan, and hotter ones can escape from one that misses a run.
const polishing_round = [
  Search { heat: 0.2 },
  Search { heat: 0.5 },
  Search { heat: 1.0 },
  Search { heat: 2.0 },
]

const escaping_round = [
  Search { heat: 1.0, aim: :fewest_missed },
  Search { heat: 2.0, aim: :fewest_missed },
  Search { heat: 4.0 },
  Search { heat: 8.0 },
]

// How far a search's temperature falls, as a share of where it began.
const cooling = 0.05

// What a missed run costs, in the same units.
const miss_cost = 6.0

// What a minute until the last leg ends is worth, as a share of one until the last clearing does.
const home_weight = 0.2

// How many more rounds to spend on runs that are missed, though someone can reach them.
const max_escaping_rounds = 5

// A search takes more steps when there are more jobs to arrange. But each step times every job, so
// past a point a larger mountain gets fewer.
const steps_per_pair_of_jobs = 250
const max_jobs_timed = 50_000_000

// A job that's refused, because nobody could get home after it, is offered to the whole team in
// every step. So many offers take as long as timing one job, and count toward `max_jobs_timed`.
const offers_per_job = 4

// With no base, a day with refused jobs might need no escaping round. So as to take only about
// twice as long, its escaping rounds may do just one part in this many of the usual work.
const escape_divisor = 4

// Sorting is slow beside a step, and the order drifts slowly.
const steps_between_sorts = 16

// How many times the usual number of steps to take.
pub type Effort = Int where 1 <= it <= 1000

type Candidate { jobs: List<Job>, score: Score, refusals: Int }

// A search ends after its steps, or sooner if they time more than `jobs_per_step` on average.
type Budget { steps: Int, jobs_per_step: Int }

// Returns the best list of jobs that it finds, with their patrollers and times set.
pub fn best_jobs(sweep: Sweep, effort: Effort) -> List<Job> {
  var best = candidate(sweep, schedule.first_jobs(sweep))
  if best.jobs.is_empty() { return best.jobs }

  count = best.jobs.size
  steps = min(steps_per_pair_of_jobs * count * count, max_jobs_timed / count)
  budget = Budget { steps: effort * steps, jobs_per_step: max_jobs_timed / steps }
  var seeds = random.new(0), escape = copy budget
  improve(sweep, edit best, polishing_round, budget, edit seeds)
  for _ in 0..max_escaping_rounds {
    if best.jobs.all(job => job.patroller is not none) { break }
    if best.refusals > 0 { escape.jobs_per_step = budget.jobs_per_step / escape_divisor }
    improve(sweep, edit best, escaping_round, escape, edit seeds)
  }

  improve(sweep, edit best, polishing_round, budget, edit seeds)
  best.jobs
}

// Runs one round, on several cores. Each search has its own seed, so their timing doesn't matter.
fn improve(sweep: Sweep, edit best: Candidate, round: [Search], budget: Budget, edit seeds: Rng) {
  seed = seeds.next()
  var results = List.filled(round.size, best)
  results.parallel_each((index, edit result) => {
    var rng = random.stream(seed, index)
    anneal(sweep, edit result, round[index], budget, edit rng)
  })

  best = copy results.min_by(result => result.score) else panic("there's at least one search")
}

fn candidate(sweep: Sweep, take jobs: List<Job>) -> Candidate {
  (score, refusals) = schedule.assign(sweep, edit jobs)
  Candidate { jobs, score, refusals }
}

fn anneal(sweep: Sweep, edit best: Candidate, search: Search, budget: Budget, edit rng: Rng) {
  mountain = sweep.mountain
  unmarked = mountain.runs.filter(run => not run.is_marked())
  run_minutes = F64(unmarked.sum(run => run.minutes)) / F64(unmarked.size)
  var current = copy best, jobs_timed = 0
  for step in 0..budget.steps {
    spent = max(step, jobs_timed / budget.jobs_per_step)
    if spent >= budget.steps { break }
    temperature = run_minutes * search.heat * F64(cooling).pow(F64(spent) / F64(budget.steps))
    var jobs = copy current.jobs
    change(mountain, edit jobs, edit rng)
    trial = candidate(sweep, jobs)
    jobs_timed += trial.jobs.size + trial.refusals * mountain.patrollers.size / offers_per_job
    if trial.score < best.score { best = trial }
    rise = match search.aim {
      :whole_score => cost(mountain, without_false_savings(trial.score, best.score), run_minutes)
        - cost(mountain, without_false_savings(current.score, best.score), run_minutes)
      :fewest_missed => miss_cost * run_minutes * F64(trial.score.missed - current.score.missed)
    }

    if rise <= 0.0 or rng.float() < (-rise / temperature).exp() {
      current = trial
      if step % steps_between_sorts == 0 { put_in_time_order(edit current.jobs) }
    }
  }
}

// A score as one number, in minutes, to steer by. The best candidate is still chosen by its score.
fn cost(mountain: Mountain, score: Score, run_minutes: F64) -> F64 {
  typical_work = (F64(score.strain) / F64(mountain.patrollers.size)).sqrt()
  going_home = home_weight * F64(score.last_leg - score.finish)
  miss_cost * run_minutes * F64(score.missed) + F64(score.finish) + going_home + typical_work
}

// Time that's saved by missing more runs than the best plan does is no saving. If it counted, a
// search would drop a faraway run, and spend its steps polishing plans that can't be chosen.
fn without_false_savings(score: Score, best: Score) -> Score {
  if score.missed <= best.missed { return score }
  Score {
    ..score,
    finish: max(score.finish, best.finish),
    last_leg: max(score.last_leg, best.last_leg),
    strain: max(score.strain, best.strain),
  }
}

// Makes neighbors in the list neighbors in time, so that a nearby change is a plausible one.
pub fn put_in_time_order(edit jobs: List<Job>) {
  jobs.sort_by_int(job => if job.patroller is none { Int.max_value() } else { job.start })
}

// Makes one random change. Whatever it leaves unassigned or out of reach, `schedule.assign` mends.
fn change(mountain: Mountain, edit jobs: List<Job>, edit rng: Rng) {
  at = rng.below(jobs.size)
  someone = PatrollerId(rng.below(mountain.patrollers.size))
  reach = if rng.chance(0.7) { 2 * mountain.patrollers.size } else { jobs.size }
  other = rng.between(max(at - reach, 0), min(at + reach, jobs.size - 1))
  match rng.below(8) {
    0 => jobs[at].patroller = someone
    1 => move_job(mountain, edit jobs, at, other)
    2 | 3 => {
      jobs[at].patroller = if rng.chance(0.5) { someone } else { none }
      move_job(mountain, edit jobs, at, other)
    }
    4 => trade(
      edit jobs[min(at, other)..=max(at, other)],
      jobs[at].patroller,
      jobs[other].patroller,
    )
    5 | 6 => trade(edit jobs[at..], jobs[at].patroller, someone)
    else => for edit job in jobs[min(at, other)..=max(at, other)] { job.patroller = none }
  }
}

// Gives each of two patrollers the other's jobs.
fn trade(edit jobs: [Job], a: PatrollerId?, b: PatrollerId?) {
  for edit job in jobs {
    if job.patroller == a { job.patroller = b } else if job.patroller == b { job.patroller = a }
  }
}

// Moves a job past the others as far as `to`. Runs that must stay before or after it go along.
fn move_job(mountain: Mountain, edit jobs: List<Job>, from: Size, to: Size) {
  is_later = from < to
  var is_linked = List.filled(mountain.junctions.size, false)
  var moved = List<Job>(), free: Int = from
  direction = if is_later { 1 } else { -1 }
  for distance in 0..=(to - from).abs() {
    job = jobs[from + direction * distance]
    run = mountain.runs[job.run]
    (near, far) = if is_later { (run.top, run.bottom) } else { (run.bottom, run.top) }
    if distance == 0 or is_linked[Int(near)] {
      is_linked[Int(far)] = true
      moved.push(job)
    } else {
      jobs[free] = job
      free += direction
    }
  }

  for index, job in moved { jobs[free + direction * index] = job }
}
