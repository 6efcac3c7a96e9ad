// Runs that are marked as cleared: which marks count, and which junctions they lead down to. A mark
// below an unmarked run doesn't count, since a skier from there could have come down onto its run
// since it was swept.
part of mountain

// Says that a run is cleared outside this plan, either already or by some time. It's still open.
pub data Mark { by: Time? = none }

pub fn Run.is_marked(self) -> Bool { @mark is not none }

// Each run is marked, and begins where the one before it ends.
spec fn is_marked_way(mountain: Mountain, way: [Size], from: JunctionId, to: JunctionId) -> Bool {
  if way.size == 0 { return from == to }
  mountain.runs.get(way[0]) is some(run)
    and run.is_marked()
    and run.top == from
    and is_marked_way(mountain, way[1..], run.bottom, to)
}

spec data Descent { runs: [Size] }

// The junctions are the same, or marked runs alone lead down from the one to the other.
pub spec fn Mountain.spills(self, from: JunctionId, to: JunctionId) -> Bool {
  any way: Descent { is_marked_way(self, way.runs, from, to) }
}

// The run is unmarked, and leads down to the junction, directly or through marked runs.
pub spec fn Mountain.exposes(self, run: Run, junction: JunctionId) -> Bool {
  not run.is_marked() and @spills(run.bottom, junction)
}

pub spec fn Mountain.is_exposed(self, junction: JunctionId) -> Bool {
  any run in @runs { @exposes(run, junction) }
}

// No unmarked run feeds a marked one. So there's none anywhere above it, from which a stray skier
// could have come down since it was swept.
pub spec fn Mountain.all_marks_count(self) -> Bool {
  every above in @runs {
    every below in @runs {
      if below.is_marked() and above.bottom == below.top { above.is_marked() }
    }
  }
}

// The same mountain, with each run whose mark doesn't count left unmarked.
pub fn Mountain.with_marks_that_count(self) -> Mountain {
  claim result.all_marks_count()
  claim result == Mountain { ..self, runs: result.runs } and result.runs.size == @runs.size
  claim every id, run in @runs {
    result.runs[id] == if @is_exposed(run.top) { Run { ..run, mark: none } } else { run }
  }

  above = @unmarked_above()
  Mountain {
    ..self,
    runs: @runs.map(run => if above.has(run.top) { Run { ..run, mark: none } } else { run }),
  }
}

// For each junction that any unmarked run leads down to, one such run.
pub fn Mountain.unmarked_above(self) -> Map<JunctionId, RunId> {
  claim every junction: JunctionId { result.has(junction) == @is_exposed(junction) }
  claim are_above(self, result) and every run in @runs { is_followed(result, run) }

  var above = Map<JunctionId, RunId>(), has_changed = true
  while has_changed {
    // So when the loop ends, a stray skier could get to no junction that hasn't been found.
    invariant has_changed or every run in @runs { is_followed(above, run) }

    has_changed = false
    for id: RunId, run in @runs {
      invariant are_above(self, above)
      invariant has_changed or every done in @runs[..Int(id)] { is_followed(above, done) }

      if above.has(run.bottom) { continue }
      source = if run.is_marked() { above.get(run.top) else continue } else { id }
      proof spills_to_itself(self, run.bottom)
      proof spills_to_the_bottom(self, @runs[source].bottom, Int(id))
      above[run.bottom] = source
      has_changed = true
    }
  }

  prove every junction: JunctionId {
    every run in @runs {
      every way: Descent {
        if not run.is_marked() and is_marked_way(self, way.runs, run.bottom, junction) {
          above.has(junction)
        }
      }
    }
  } by {
    every_way_is_followed(self, above, way.runs, run.bottom, junction)
  }

  above
}

spec fn are_above(mountain: Mountain, above: Map<JunctionId, RunId>) -> Bool {
  every junction, id in above {
    mountain.runs.get(Int(id)) is some(run) and mountain.exposes(run, junction)
  }
}

// If a stray skier could be on the run, its bottom has been found.
spec fn is_followed(above: Map<JunctionId, RunId>, run: Run) -> Bool {
  above.has(run.bottom) or (run.is_marked() and not above.has(run.top))
}

// The junction itself, and each one from which marked runs alone lead down to it. Nobody sweeps
// those runs, so a stray skier who gets to any of these junctions could come on down to this one.
pub fn Mountain.catchment(self, junction: JunctionId) -> List<JunctionId> {
  claim every other: JunctionId { result.has(other) == @spills(other, junction) }

  var found: List<JunctionId> = [junction], next = 0
  proof spills_to_itself(self, junction)
  while next < found.size {
    // So when the loop ends, no marked run leads in from a junction that hasn't been found.
    invariant next <= found.size and every done in found[..next] { has_tops(found, @runs, done) }

    below = found[next]
    for id, run in @runs {
      if run.is_marked() and run.bottom == below {
        proof spills_from_the_top(self, id, junction)
        found.push_unique(run.top)
      }
    }

    next += 1
  }

  prove every other: JunctionId {
    every way: Descent {
      if is_marked_way(self, way.runs, other, junction) { found.has(other) }
    }
  } by {
    no_top_is_overlooked(self, found, way.runs, other, junction)
  }

  found
}

// The top of each marked run into `bottom` has been found.
spec fn has_tops(found: [JunctionId], runs: [Run], bottom: JunctionId) -> Bool {
  every run in runs {
    if run.is_marked() and run.bottom == bottom { found.has(run.top) }
  }
}

// The latest time on any mark whose run leads down to the junction, directly or through marked
// runs.
pub fn Mountain.latest_mark_above(self, junction: JunctionId) -> Time? {
  catchment = @catchment(junction)
  @runs
    .filter(run => run.is_marked() and catchment.has(run.bottom))
    .filter_map(run => run.mark?.by)
    .max()
}

// The rest of this file is lemmas, for the proofs above and for those about a plan.

proof fn no_top_is_overlooked(
  mountain: Mountain,
  found: [JunctionId],
  way: [Size],
  from: JunctionId,
  to: JunctionId,
) {
  require found.has(to), every each in found { has_tops(found, mountain.runs, each) }
  claim if is_marked_way(mountain, way, from, to) { found.has(from) }

  if way.size > 0 and mountain.runs.get(way[0]) is some(run) {
    no_top_is_overlooked(mountain, found, way[1..], run.bottom, to)
  }
}

pub proof fn spills_to_itself(mountain: Mountain, junction: JunctionId) {
  claim mountain.spills(junction, junction)

  spills_by_way_of(mountain, Descent { runs: [] }, junction, junction)
}

pub proof fn spills_from_the_top(mountain: Mountain, run: Size, to: JunctionId) {
  require run < mountain.runs.size, mountain.runs[run].is_marked()
  require mountain.spills(mountain.runs[run].bottom, to)
  claim mountain.spills(mountain.runs[run].top, to)

  prove every way: Descent {
    if is_marked_way(mountain, way.runs, mountain.runs[run].bottom, to) {
      mountain.spills(mountain.runs[run].top, to)
    }
  } by {
    prove ([run] + way.runs)[1..] == way.runs
    spills_by_way_of(mountain, Descent { runs: [run] + way.runs }, mountain.runs[run].top, to)
  }
}

pub proof fn unmarked_runs_feed_directly(mountain: Mountain, junction: JunctionId) {
  require mountain.all_marks_count()
  claim every run in mountain.runs {
    if mountain.exposes(run, junction) { run.bottom == junction }
  }
}

proof fn spills_by_way_of(mountain: Mountain, way: Descent, from: JunctionId, to: JunctionId) {
  require is_marked_way(mountain, way.runs, from, to)
  claim mountain.spills(from, to)
}

proof fn every_way_is_followed(
  mountain: Mountain,
  above: Map<JunctionId, RunId>,
  way: [Size],
  from: JunctionId,
  to: JunctionId,
) {
  require every run in mountain.runs { is_followed(above, run) }
  claim if above.has(from) and is_marked_way(mountain, way, from, to) { above.has(to) }

  if way.size > 0 and mountain.runs.get(way[0]) is some(run) {
    every_way_is_followed(mountain, above, way[1..], run.bottom, to)
  }
}

proof fn spills_to_the_bottom(mountain: Mountain, from: JunctionId, id: Size) {
  require id < mountain.runs.size
  claim if mountain.runs[id].is_marked() and mountain.spills(from, mountain.runs[id].top) {
    mountain.spills(from, mountain.runs[id].bottom)
  }

  spec run = mountain.runs[id]
  prove every way: Descent {
    if run.is_marked() and is_marked_way(mountain, way.runs, from, run.top) {
      mountain.spills(from, run.bottom)
    }
  } by {
    one_run_further(mountain, way.runs, from, id)
  }
}

proof fn one_run_further(mountain: Mountain, way: [Size], from: JunctionId, id: Size) {
  require id < mountain.runs.size, mountain.runs[id].is_marked()
  require is_marked_way(mountain, way, from, mountain.runs[id].top)
  claim mountain.spills(from, mountain.runs[id].bottom)

  spec bottom = mountain.runs[id].bottom
  if way.size == 0 {
    spills_from_the_top(mountain, id, bottom)
  } else {
    one_run_further(mountain, way[1..], mountain.runs[way[0]].bottom, id)
  }
}
