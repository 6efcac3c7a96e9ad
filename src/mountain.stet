// What there is to sweep, and who is there to do it.
part marks

import graph
import ./clock { Minutes, Time }

pub type JunctionId = index of Mountain.junctions
pub type RunId = index of Mountain.runs
pub type LiftId = index of Mountain.lifts
pub type PatrollerId = index of Mountain.patrollers

// A run feeds into every run whose top is its bottom.
pub data Run {
  name: Text,
  top: JunctionId,
  bottom: JunctionId,
  minutes: Minutes,
  mark: Mark? = none,
}

pub data Lift { name: Text, from: JunctionId, to: JunctionId, minutes: Minutes, stops: Time }

// Where someone has to end up.
pub type Goal = base(JunctionId) | any_base

pub data Patroller { name: Text, junction: JunctionId, starts: Time, home: Goal = :any_base }

// Closed runs and lifts are left out, so nothing can use one or wait for it.
pub data Mountain {
  junctions: List<Text> = [],
  bases: List<JunctionId> = [],  // If there are none, nobody has to get home.
  runs: List<Run> = [],
  lifts: List<Lift> = [],
  patrollers: List<Patroller> = [],
}

pub fn Mountain.is_at(self, junction: JunctionId, goal: Goal) -> Bool {
  match goal {
    :base(base) => junction == base
    :any_base => @bases.has(junction)
  }
}

// The runs that begin at each junction.
pub fn Mountain.runs_from(self) -> List<List<RunId>> {
  var runs = List.filled(@junctions.size, List<RunId>())
  for id: RunId, run in @runs { runs[Int(run.top)].push(id) }
  runs
}

// The junctions, with an edge for each run.
pub fn Mountain.slopes(self) -> graph.Graph {
  graph.Graph.of_lists(@runs_from().map(ids => ids.map(id => Int(@runs[id].bottom))))
}

// The runs that feed into themselves, directly or through others, as a two-way traverse does.
pub fn Mountain.loop_runs(self) -> List<RunId> {
  component = @slopes().strongly_connected_components().labels
  var ids = List<RunId>()
  for id: RunId, run in @runs {
    if component[Int(run.top)] == component[Int(run.bottom)] { ids.push(id) }
  }

  ids
}
