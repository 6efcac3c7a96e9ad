// Which marks count. One that's below an unmarked run doesn't, since a skier from there could have
// come down onto its run since it was swept.
part of mountain

// The run is unmarked, and leads down to the junction, directly or through marked runs.
pub spec fn Mountain.exposes(self, run: Run, junction: JunctionId) -> Bool {
  not run.is_marked() and @spills(run.bottom, junction)
}

pub spec fn Mountain.is_exposed(self, junction: JunctionId) -> Bool {
  any run in @runs { @exposes(run, junction) }
}

// The same mountain, with each run whose mark doesn't count left unmarked.
pub fn Mountain.with_marks_that_count(self) -> Mountain {
  claim result.all_marks_count()
  claim result == Mountain { ..self, runs: result.runs } and result.runs.size == @runs.size
  claim every id, run in @runs {
    result.runs[id] == if @is_exposed(run.top) { Run { ..run, mark: none } } else { run }
  }

  above = @unmarked_above()
  Mountain {
    ..self,
    runs: @runs.map(run => if above.has(run.top) { Run { ..run, mark: none } } else { run }),
  }
}

// For each junction that any unmarked run leads down to, one such run.
pub fn Mountain.unmarked_above(self) -> Map<JunctionId, RunId> {
  claim every junction: JunctionId { result.has(junction) == @is_exposed(junction) }
  claim are_above(self, result) and every run in @runs { is_followed(result, run) }

  var above = Map<JunctionId, RunId>(), has_changed = true
  while has_changed {
    // So when the loop ends, a stray skier could get to no junction that hasn't been found.
    invariant has_changed or every run in @runs { is_followed(above, run) }

    has_changed = false
    for id: RunId, run in @runs {
      invariant are_above(self, above)
      invariant has_changed or every done in @runs[..Int(id)] { is_followed(above, done) }

      if above.has(run.bottom) { continue }
      source = if run.is_marked() { above.get(run.top) else continue } else { id }
      proof spills_to_itself(self, run.bottom)
      proof spills_to_the_bottom(self, @runs[source].bottom, Int(id))
      above[run.bottom] = source
      has_changed = true
    }
  }

  prove every junction: JunctionId {
    every run in @runs {
      every way: Descent {
        if not run.is_marked() and is_marked_way(self, way.runs, run.bottom, junction) {
          above.has(junction)
        }
      }
    }
  } by {
    every_way_is_followed(self, above, way.runs, run.bottom, junction)
  }

  above
}

spec fn are_above(mountain: Mountain, above: Map<JunctionId, RunId>) -> Bool {
  every junction, id in above {
    mountain.runs.get(Int(id)) is some(run) and mountain.exposes(run, junction)
  }
}

// If a stray skier could be on the run, its bottom has been found.
spec fn is_followed(above: Map<JunctionId, RunId>, run: Run) -> Bool {
  above.has(run.bottom) or (run.is_marked() and not above.has(run.top))
}

proof fn every_way_is_followed(
  mountain: Mountain,
  above: Map<JunctionId, RunId>,
  way: [Size],
  from: JunctionId,
  to: JunctionId,
) {
  require every run in mountain.runs { is_followed(above, run) }
  claim if above.has(from) and is_marked_way(mountain, way, from, to) { above.has(to) }

  if way.size > 0 and mountain.runs.get(way[0]) is some(run) {
    every_way_is_followed(mountain, above, way[1..], run.bottom, to)
  }
}

proof fn spills_to_the_bottom(mountain: Mountain, from: JunctionId, id: Size) {
  require id < mountain.runs.size
  claim if mountain.runs[id].is_marked() and mountain.spills(from, mountain.runs[id].top) {
    mountain.spills(from, mountain.runs[id].bottom)
  }

  spec run = mountain.runs[id]
  prove every way: Descent {
    if run.is_marked() and is_marked_way(mountain, way.runs, from, run.top) {
      mountain.spills(from, run.bottom)
    }
  } by {
    one_run_further(mountain, way.runs, from, id)
  }
}

proof fn one_run_further(mountain: Mountain, way: [Size], from: JunctionId, id: Size) {
  require id < mountain.runs.size, mountain.runs[id].is_marked()
  require is_marked_way(mountain, way, from, mountain.runs[id].top)
  claim mountain.spills(from, mountain.runs[id].bottom)

  spec bottom = mountain.runs[id].bottom
  if way.size == 0 {
    spills_from_the_top(mountain, id, bottom)
  } else {
    one_run_further(mountain, way[1..], mountain.runs[way[0]].bottom, id)
  }
}
