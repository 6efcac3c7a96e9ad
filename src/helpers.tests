// Helpers that the tests share.
import random
import ./clock { Time }
import ./input
import ./mountain { JunctionId, Mark, Mountain, Patroller }
import ./plan { Plan }
import ./planner
import ./travel { Travel }

// The only way out of the bowl is its chair.
pub fn back_bowl(chair_stops: Str) -> Text {
  """
    junction Summit
    junction Bowl
    junction Midway
    junction Village
    base Village
    run Sun Bowl: Summit -> Bowl, 6 min
    run Headwall: Summit -> Midway, 4 min
    run Main Street: Midway -> Village, 5 min
    lift Bowl Chair: Bowl -> Summit, 9 min, stops {chair_stops}
    """
}

// Here too, and the run into the bowl has to wait for Skyline.
pub fn gated_bowl(chair_stops: Str) -> Text {
  """
    junction Summit
    junction Gate
    junction Bowl
    junction Village
    base Village
    run Skyline: Summit -> Gate, 10 min
    run Sun Bowl: Gate -> Bowl, 6 min
    lift Bowl Chair: Bowl -> Village, 5 min, stops {chair_stops}
    lift Gate Tow: Gate -> Village, 4 min, stops 17:00
    """
}

// Reads lines that can use the junctions A to F without declaring them.
pub fn as_written(text: Str) -> Mountain {
  junctions = ["A", "B", "C", "D", "E", "F"].map(name => "junction {name}").join("\n")
  input.read([input.Source { name: "test", text: "{junctions}\n{text}" }])
}

// The mountain that's planned for those lines.
pub fn mountain_of(text: Str) -> Mountain { as_written(text).with_marks_that_count() }

pub fn plan_for(mountain: Mountain) -> Plan { planner.plan_sweep(mountain, Travel(mountain)) }

// A small mountain at random, with plenty of ties, dead ends and lifts that stop too soon. Most of
// its runs lead to a later junction, but now and then one makes a loop.
pub fn random_mountain(seed: Int, max_runs: Int, max_patrollers: Int) -> Mountain {
  var rng = random.new(seed), text = ""
  names = ["A", "B", "C", "D", "E", "F"]
  count = rng.between(2, names.size)
  for i in 0..rng.between(1, max_runs) {
    top = rng.below(count - 1)
    bottom = if rng.chance(0.04) { rng.below(count) } else { rng.between(top + 1, count - 1) }
    text += "run R{i}: {names[top]} -> {names[bottom]}, {rng.between(1, 6)} min\n"
  }

  for i in 0..rng.between(0, 4) {
    from = rng.between(1, count - 1)
    text += "lift L{i}: {names[from]} -> {names[rng.below(from)]}, {rng.between(1, 6)} min, "
    text += "stops {clock.show(rng.below(40))}\n"
  }

  for i in 0..rng.between(1, max_patrollers) {
    junction = if rng.chance(0.5) { 0 } else { rng.below(count) }
    text += "patroller P{i}: {names[junction]}, starts {clock.show(rng.below(5))}\n"
  }

  mountain_of(text)
}

// Adds one to three bases, most of them where a run ends, and names some patrollers' homes.
pub fn with_random_bases(take mountain: Mountain, seed: Int) -> Mountain {
  var rng = random.stream(u64(seed), 1)
  for _ in 0..rng.between(1, 3) {
    run = mountain.runs[rng.below(mountain.runs.size)]
    mountain.bases.push_unique(if rng.chance(0.8) { run.bottom } else { run.top })
  }

  for edit patroller in mountain.patrollers {
    if rng.chance(0.4) {
      patroller.home = :base(rng.choice(mountain.bases) else panic("there's a base"))
    }
  }

  mountain
}

// Marks about half of the runs as cleared, some with a time, and keeps the marks that count.
pub fn with_random_marks(take mountain: Mountain, seed: Int) -> Mountain {
  var rng = random.stream(u64(seed), 2)
  for edit run in mountain.runs {
    by: Time? = if rng.chance(0.5) { rng.below(20) } else { none }
    if rng.chance(0.5) { run.mark = Mark { by } }
  }

  mountain.with_marks_that_count()
}

// A plain model of travel: tries every run and lift until no arrival gets any earlier.
pub fn earliest_arrival(
  mountain: Mountain,
  from: JunctionId,
  to: JunctionId,
  leaving: Int,
) -> Int? {
  var reached = Map.of_pairs([(from, leaving)])
  for _ in mountain.junctions {
    for run in mountain.runs {
      arrival = (reached.get(run.top) else continue) + run.minutes
      reached[run.bottom] = min(arrival, reached.get(run.bottom) else arrival)
    }

    for lift in mountain.lifts {
      arrival = (reached.get(lift.from) else continue) + lift.minutes
      if arrival <= lift.stops {
        reached[lift.to] = min(arrival, reached.get(lift.to) else arrival)
      }
    }
  }

  reached.get(to)
}

// When the patroller could first be home, by that model. Any base will do for someone who can't get
// to their own from the start.
pub fn earliest_home(
  mountain: Mountain,
  patroller: Patroller,
  from: JunctionId,
  leaving: Int,
) -> Int? {
  if patroller.home is :base(home)
      and earliest_arrival(mountain, patroller.junction, home, patroller.starts) is not none {
    return earliest_arrival(mountain, from, home, leaving)
  }

  mountain.bases.filter_map(base => earliest_arrival(mountain, from, base, leaving)).min()
}
