// Warnings about files that can be planned, but probably don't say what the patrol leader meant.
import ./clock
import ./mountain { Lift, Mountain, Patroller }

// Names each lift that seems to run for more than twelve hours after someone starts. If 00:10 was
// written for 24:10, then a lift that stopped at 23:30 would be taken to be running all night.
pub fn about_lifts(mountain: Mountain) -> List<Text> {
  claim result.size == mountain.lifts.count(lift => outlasts_a_start(lift, mountain.patrollers))
  claim every lift in mountain.lifts {
    if outlasts_a_start(lift, mountain.patrollers) {
      any warning in result { warning.starts_with(lift.name) }
    }
  }

  first = mountain.patrollers.min_by(patroller => patroller.starts) else return []
  mountain.lifts.filter(lift => lift.stops - first.starts > 12 * 60).map(lift => {
    "{lift.name} stops at {clock.show(lift.stops)}, over 12 hours after {first.name} starts at "
      + "{clock.show(first.starts)}. Write 4 pm as 16:00, and ten past midnight as 24:10."
  })
}

spec fn outlasts_a_start(lift: Lift, patrollers: [Patroller]) -> Bool {
  any patroller in patrollers { lift.stops > patroller.starts + 12 * 60 }
}

// Names each run whose mark doesn't count, and an unmarked run that leads down to it.
pub fn about_marks(mountain: Mountain) -> List<Text> {
  claim result.size == mountain.runs.count(run => run.is_marked() and mountain.is_exposed(run.top))
  claim every run in mountain.runs {
    if run.is_marked() and mountain.is_exposed(run.top) {
      any warning in result { warning.starts_with(run.name) }
    }
  }

  above = mountain.unmarked_above()
  mountain.runs.filter(run => run.is_marked() and above.has(run.top)).map(run => {
    "{run.name} is marked as cleared, but that doesn't count, since "
      + "{mountain.runs[above[run.top]].name} leads down to it and isn't marked."
  })
}
