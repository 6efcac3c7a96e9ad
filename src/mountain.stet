// What there is to sweep, and who is there to do it.
part marks

import graph
import ./clock { Minutes, Time }

pub type JunctionId = index of Mountain.junctions
pub type RunId = index of Mountain.runs
pub type LiftId = index of Mountain.lifts
pub type PatrollerId = index of Mountain.patrollers

// A run feeds into every run whose top is its bottom.
pub data Run {
  name: Text,
  top: JunctionId,
  bottom: JunctionId,
  minutes: Minutes,
  mark: Mark? = none,
}

// Says that a run is cleared outside this plan, either already or by some time. It's still open.
pub data Mark { by: Time? = none }

pub fn Run.is_marked(self) -> Bool { @mark is not none }

pub data Lift { name: Text, from: JunctionId, to: JunctionId, minutes: Minutes, stops: Time }

// Someone whose `home` is none can end at any base.
pub data Patroller { name: Text, junction: JunctionId, starts: Time, home: JunctionId? = none }

// Closed runs and lifts are left out, so nothing can use one or wait for it.
pub data Mountain {
  junctions: List<Text> = [],
  bases: List<JunctionId> = [],  // If there are none, nobody has to get home.
  runs: List<Run> = [],
  lifts: List<Lift> = [],
  patrollers: List<Patroller> = [],
}

pub fn Mountain.is_home(self, patroller: Patroller, junction: JunctionId) -> Bool {
  if patroller.home is some(home) { junction == home } else { @bases.has(junction) }
}

// The runs that begin at each junction.
pub fn Mountain.runs_from(self) -> List<List<RunId>> {
  var runs = List.filled(@junctions.size, List<RunId>())
  for id: RunId, run in @runs { runs[Int(run.top)].push(id) }
  runs
}

// No unmarked run feeds a marked one. So there's none anywhere above it, from which a stray skier
// could have come down since it was swept.
pub spec fn Mountain.all_marks_count(self) -> Bool {
  every above in @runs {
    every below in @runs {
      if below.is_marked() and above.bottom == below.top { above.is_marked() }
    }
  }
}

// Each run is marked, and begins where the one before it ends.
spec fn is_marked_way(mountain: Mountain, way: [Size], from: JunctionId, to: JunctionId) -> Bool {
  if way.size == 0 { return from == to }
  mountain.runs.get(way[0]) is some(run)
    and run.is_marked()
    and run.top == from
    and is_marked_way(mountain, way[1..], run.bottom, to)
}

spec data Descent { runs: [Size] }

// The junctions are the same, or marked runs alone lead down from the one to the other.
pub spec fn Mountain.spills(self, from: JunctionId, to: JunctionId) -> Bool {
  any way: Descent { is_marked_way(self, way.runs, from, to) }
}

// The junction itself, and each one from which marked runs alone lead down to it. Nobody sweeps
// those runs, so a stray skier who gets to any of these junctions could come on down to this one.
pub fn Mountain.catchment(self, junction: JunctionId) -> List<JunctionId> {
  claim every other: JunctionId { result.has(other) == @spills(other, junction) }

  var found: List<JunctionId> = [junction], next = 0
  proof spills_to_itself(self, junction)
  while next < found.size {
    // So when the loop ends, no marked run leads in from a junction that hasn't been found.
    invariant next <= found.size and every done in found[..next] { has_tops(found, @runs, done) }

    below = found[next]
    for id, run in @runs {
      if run.is_marked() and run.bottom == below {
        proof spills_from_the_top(self, id, junction)
        found.push_unique(run.top)
      }
    }

    next += 1
  }

  prove every other: JunctionId {
    every way: Descent {
      if is_marked_way(self, way.runs, other, junction) { found.has(other) }
    }
  } by {
    no_way_is_overlooked(self, found, way.runs, other, junction)
  }

  found
}

// The top of each marked run into `bottom` has been found.
spec fn has_tops(found: [JunctionId], runs: [Run], bottom: JunctionId) -> Bool {
  every run in runs {
    if run.is_marked() and run.bottom == bottom { found.has(run.top) }
  }
}

proof fn no_way_is_overlooked(
  mountain: Mountain,
  found: [JunctionId],
  way: [Size],
  from: JunctionId,
  to: JunctionId,
) {
  require found.has(to), every each in found { has_tops(found, mountain.runs, each) }
  claim if is_marked_way(mountain, way, from, to) { found.has(from) }

  if way.size > 0 and mountain.runs.get(way[0]) is some(run) {
    no_way_is_overlooked(mountain, found, way[1..], run.bottom, to)
  }
}

pub proof fn spills_to_itself(mountain: Mountain, junction: JunctionId) {
  claim mountain.spills(junction, junction)

  by_way_of(mountain, Descent { runs: [] }, junction, junction)
}

pub proof fn spills_from_the_top(mountain: Mountain, run: Size, to: JunctionId) {
  require run < mountain.runs.size, mountain.runs[run].is_marked()
  require mountain.spills(mountain.runs[run].bottom, to)
  claim mountain.spills(mountain.runs[run].top, to)

  prove every way: Descent {
    if is_marked_way(mountain, way.runs, mountain.runs[run].bottom, to) {
      mountain.spills(mountain.runs[run].top, to)
    }
  } by {
    prove ([run] + way.runs)[1..] == way.runs
    by_way_of(mountain, Descent { runs: [run] + way.runs }, mountain.runs[run].top, to)
  }
}

proof fn by_way_of(mountain: Mountain, way: Descent, from: JunctionId, to: JunctionId) {
  require is_marked_way(mountain, way.runs, from, to)
  claim mountain.spills(from, to)
}

// The junctions, with an edge for each run.
pub fn Mountain.slopes(self) -> graph.Graph {
  graph.Graph.of_lists(@runs_from().map(ids => ids.map(id => Int(@runs[id].bottom))))
}

// The runs that feed into themselves, directly or through others, as a two-way traverse does.
pub fn Mountain.loop_runs(self) -> List<RunId> {
  component = @slopes().strongly_connected_components().labels
  var ids = List<RunId>()
  for id: RunId, run in @runs {
    if component[Int(run.top)] == component[Int(run.bottom)] { ids.push(id) }
  }

  ids
}
