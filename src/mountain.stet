// What there is to sweep, and who is there to do it.
import ./clock { Minutes, Time }

pub type JunctionId = index of Mountain.junctions
pub type RunId = index of Mountain.runs
pub type LiftId = index of Mountain.lifts
pub type PatrollerId = index of Mountain.patrollers

// A run feeds into every run whose top is its bottom.
pub data Run { name: Text, top: JunctionId, bottom: JunctionId, minutes: Minutes }
pub data Lift { name: Text, from: JunctionId, to: JunctionId, minutes: Minutes, stops: Time }
pub data Patroller { name: Text, junction: JunctionId, starts: Time }

// Closed runs and lifts are left out, so nothing can use one or wait for it.
pub data Mountain {
  junctions: List<Text> = [],
  runs: List<Run> = [],
  lifts: List<Lift> = [],
  patrollers: List<Patroller> = [],
}
