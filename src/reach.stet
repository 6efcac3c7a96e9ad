// Whether a patroller has any way to a goal, for the check on a plan. It's slower than Travel,
// which the search uses, but it's proved.
part of plan

fn can_reach(mountain: Mountain, patroller: Patroller, goal: Goal) -> Bool {
  claim result == has_way_to(mountain, patroller, goal)

  arrivals = earliest_arrivals(mountain, patroller)
  prove every way: Journey {
    if is_possible(mountain, patroller, way.legs) {
      is_reached_by(arrivals, destination(patroller, way.legs), end_time(patroller, way.legs))
    }
  } by {
    no_journey_is_overlooked(mountain, patroller, arrivals, way.legs)
  }

  for junction, arrival in arrivals {
    if arrival is not none and mountain.is_at(JunctionId(junction), goal) { return true }
  }

  false
}

// Tries every run and lift until no arrival gets any earlier.
fn earliest_arrivals(mountain: Mountain, patroller: Patroller) -> List<Time?> {
  claim are_possible(mountain, patroller, result) and are_settled(mountain, patroller, result)

  var arrivals = List<Time?>.filled(mountain.junctions.size, none)
  arrivals[Int(patroller.junction)] = patroller.starts
  proof arrives_by_way_of(
    mountain,
    patroller,
    Journey { legs: [] },
    Int(patroller.junction),
    patroller.starts,
  )
  loop {
    invariant are_possible(mountain, patroller, arrivals)
    invariant is_reached_by(arrivals, patroller.junction, patroller.starts)

    var has_changed = false
    for id: RunId, run in mountain.runs {
      invariant are_possible(mountain, patroller, arrivals)
      invariant is_reached_by(arrivals, patroller.junction, patroller.starts)
      invariant has_changed
        or every done in mountain.runs[..Int(id)] { run_is_tried(arrivals, done) }

      start = arrivals[Int(run.top)] else continue
      leg = Leg { action: :ski(id), from: run.top, to: run.bottom, start, end: start + run.minutes }
      proof one_leg_further(mountain, patroller, leg)
      if arrive(edit arrivals, leg) { has_changed = true }
    }

    for id: LiftId, lift in mountain.lifts {
      invariant are_possible(mountain, patroller, arrivals)
      invariant is_reached_by(arrivals, patroller.junction, patroller.starts)
      invariant has_changed or every run in mountain.runs { run_is_tried(arrivals, run) }
      invariant has_changed
        or every done in mountain.lifts[..Int(id)] { lift_is_tried(arrivals, done) }

      start = arrivals[Int(lift.from)] else continue
      leg = Leg {
        action: :ride(id),
        from: lift.from,
        to: lift.to,
        start,
        end: start + lift.minutes,
      }

      if leg.end > lift.stops { continue }
      proof one_leg_further(mountain, patroller, leg)
      if arrive(edit arrivals, leg) { has_changed = true }
    }

    if not has_changed { return arrivals }
  }
}

// Returns false if the leg's end could already be reached as early.
fn arrive(edit arrivals: [Time?], leg: Leg) -> Bool {
  if arrivals[Int(leg.to)] is some(time) and time <= leg.end { return false }
  arrivals[Int(leg.to)] = leg.end
  true
}

spec fn end_time(patroller: Patroller, way: [Leg]) -> Int {
  if way.size == 0 { patroller.starts } else { way[way.size - 1].end }
}

spec fn goes_to(
  mountain: Mountain,
  patroller: Patroller,
  way: [Leg],
  junction: Int,
  time: Int,
) -> Bool {
  is_possible(mountain, patroller, way)
    and Int(destination(patroller, way)) == junction
    and end_time(patroller, way) == time
}

spec fn can_be_at(mountain: Mountain, patroller: Patroller, junction: Int, time: Int) -> Bool {
  any way: Journey { goes_to(mountain, patroller, way.legs, junction, time) }
}

spec fn are_possible(mountain: Mountain, patroller: Patroller, arrivals: [Time?]) -> Bool {
  every junction, arrival in arrivals {
    if arrival is some(time) { can_be_at(mountain, patroller, junction, time) }
  }
}

spec fn arrival_at(arrivals: [Time?], junction: JunctionId) -> Time? {
  if Int(junction) < arrivals.size { arrivals[Int(junction)] } else { none }
}

spec fn is_reached_by(arrivals: [Time?], junction: JunctionId, time: Int) -> Bool {
  arrival_at(arrivals, junction) is some(arrival) and arrival <= time
}

spec fn run_is_tried(arrivals: [Time?], run: Run) -> Bool {
  start = arrival_at(arrivals, run.top) else return true
  is_reached_by(arrivals, run.bottom, start + run.minutes)
}

spec fn lift_is_tried(arrivals: [Time?], lift: Lift) -> Bool {
  start = arrival_at(arrivals, lift.from) else return true
  start + lift.minutes > lift.stops or is_reached_by(arrivals, lift.to, start + lift.minutes)
}

spec fn are_settled(mountain: Mountain, patroller: Patroller, arrivals: [Time?]) -> Bool {
  is_reached_by(arrivals, patroller.junction, patroller.starts)
    and (every run in mountain.runs { run_is_tried(arrivals, run) })
    and every lift in mountain.lifts { lift_is_tried(arrivals, lift) }
}

proof fn one_leg_further(mountain: Mountain, patroller: Patroller, leg: Leg) {
  require can_be_at(mountain, patroller, Int(leg.from), leg.start)
  require is_on_map(mountain, leg), beats_the_stop(mountain, leg)
  claim can_be_at(mountain, patroller, Int(leg.to), leg.end)

  prove every way: Journey {
    if goes_to(mountain, patroller, way.legs, Int(leg.from), leg.start) {
      can_be_at(mountain, patroller, Int(leg.to), leg.end)
    }
  } by {
    arrives_by_way_of(mountain, patroller, Journey { legs: way.legs + [leg] }, Int(leg.to), leg.end)
  }
}

proof fn arrives_by_way_of(
  mountain: Mountain,
  patroller: Patroller,
  way: Journey,
  junction: Int,
  time: Int,
) {
  require goes_to(mountain, patroller, way.legs, junction, time)
  claim can_be_at(mountain, patroller, junction, time)
}

proof fn no_journey_is_overlooked(
  mountain: Mountain,
  patroller: Patroller,
  arrivals: [Time?],
  way: [Leg],
) {
  require are_settled(mountain, patroller, arrivals)
  claim if is_possible(mountain, patroller, way) {
    is_reached_by(arrivals, destination(patroller, way), end_time(patroller, way))
  }

  if way.size > 0 {
    no_journey_is_overlooked(mountain, patroller, arrivals, way[..way.size - 1])
  }
}
