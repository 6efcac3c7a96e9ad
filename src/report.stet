// Writes a plan out for the patrol leader.
import unicode
import ./clock { Time }
import ./mountain { JunctionId, Mountain, Patroller, RunId }
import ./plan { Leg, Plan }
import ./travel { Travel }

pub spec fn gives_verdict(text: [u8], plan: Plan) -> Bool {
  text.starts_with(if plan.is_complete() { "COMPLETE" } else { "INCOMPLETE" })
}

pub spec fn names_missed_runs(text: [u8], plan: Plan) -> Bool {
  every id in plan.missed { has_line_for(text, plan.mountain.runs[id].name) }
}

spec fn has_line_for(text: [u8], name: [u8]) -> Bool {
  text.contains("\n  ".bytes + name + ": ".bytes)
}

pub fn render(plan: Plan, travel: Travel) -> Text {
  claim gives_verdict(result, plan) and names_missed_runs(result, plan)

  var text = headline(plan) + "\n"
  if not plan.is_complete() { text += missed_section(plan, travel) }

  clearings = clearings_into(plan)
  for index, route in plan.routes {
    text += "\n" + route_section(plan.mountain, clearings, plan.mountain.patrollers[index], route)
  }

  text
}

fn headline(plan: Plan) -> Text {
  claim gives_verdict(result, plan)

  open = plan.mountain.runs.size.with_noun("open run", "open runs")
  if not plan.is_complete() {
    return "INCOMPLETE: {plan.missed.size} of {open} will NOT be cleared."
  }

  finish =
    plan.routes.filter_map(route => route.last()?.end).max() else return "COMPLETE: no run is open."
  "COMPLETE: {open}, all cleared by {clock.show(finish)}."
}

fn missed_section(plan: Plan, travel: Travel) -> Text {
  claim names_missed_runs(result, plan)

  in_loop = Set.of(plan.mountain.loop_runs())
  var text = "\nRuns missed"
  for at, id in plan.missed {
    invariant every done in plan.missed[..at] { has_line_for(text, plan.mountain.runs[done].name) }

    run = plan.mountain.runs[id]
    reason = if in_loop.has(id) {
      "it's in a loop of runs that feed each other, so none can go first"
    } else {
      why_missed(plan, travel, run.top)
    }

    text += "\n  {run.name}: {reason}"
  }

  text + "\n"
}

// Why a run that begins at `top`, and isn't in a loop, was missed.
fn why_missed(plan: Plan, travel: Travel, top: JunctionId) -> Text {
  mountain = plan.mountain
  if plan.missed.first_where(id => mountain.runs[id].bottom == top) is some(feeder) {
    return "it's fed by {mountain.runs[feeder].name}, which is missed"
  }

  place = mountain.junctions[top]
  if not travel.anyone_can_reach(mountain.patrollers, top) {
    return "nobody can get to {place} by open runs and running lifts"
  }

  "no way was found to get anyone to {place} without missing another run"
}

// Who clears a run, for those below who have to wait for them.
type Clearing { run: RunId, by: Text }

// The clearings that end at each junction.
fn clearings_into(plan: Plan) -> List<List<Clearing>> {
  var clearings = List.filled(plan.mountain.junctions.size, List<Clearing>())
  for index, route in plan.routes {
    by = plan.mountain.patrollers[index].name
    for leg in route {
      if leg.action is :clear(run) { clearings[Int(leg.to)].push(Clearing { run, by }) }
    }
  }

  clearings
}

fn route_section(
  mountain: Mountain,
  clearings: [List<Clearing>],
  patroller: Patroller,
  route: [Leg],
) -> Text {
  last = route.last()
    else return "{patroller.name}: at {mountain.junctions[patroller.junction]}, with no run to clear\n"

  var rows = List<List<Text>>(), free_at = patroller.starts
  for leg in route {
    if leg.start > free_at {
      rows.push([span(free_at, leg.start), "wait", "", "at {mountain.junctions[leg.from]}"])
    }

    others = clearings[Int(leg.from)].filter(clearing => clearing.by != patroller.name)
    rows.push(leg_row(mountain, leg, others))
    free_at = leg.end
  }

  cleared = route.count(leg => leg.action is :clear(_)).with_noun("run", "runs")
  moving = route.sum(leg => leg.end - leg.start)
  heading = "{patroller.name}: clears {cleared}, {moving} min on the move"
  "{heading}, ends at {mountain.junctions[last.to]}\n" + unicode.format_table(rows, [])
}

// `others` are the runs into the leg's start that other patrollers clear. They're named because
// real times slip, and it's those runs that have to be waited for, whatever the clock says.
fn leg_row(mountain: Mountain, leg: Leg, others: [Clearing]) -> List<Text> {
  when = span(leg.start, leg.end)
  ends = "{mountain.junctions[leg.from]} -> {mountain.junctions[leg.to]}"
  match leg.action {
    :clear(id) if others.is_empty() => [when, "CLEAR", mountain.runs[id].name, ends]
    :clear(id) => {
      feeders = others.map(other => "{mountain.runs[other.run].name} ({other.by})")
      [when, "CLEAR", mountain.runs[id].name, ends, "after {feeders.join(", ")}"]
    }
    :ski(id) => [when, "ski", mountain.runs[id].name, ends, "travel only"]
    :ride(id) => {
      lift = mountain.lifts[id]
      [when, "ride", lift.name, ends, "stops {clock.show(lift.stops)}"]
    }
  }
}

fn span(start: Time, end: Time) -> Text { "  {clock.show(start)}-{clock.show(end)}" }
