// Writes a plan out for the patrol leader.
import unicode
import ./clock { Time }
import ./mountain { JunctionId, PatrollerId, Run }
import ./plan { Leg, Plan, cleared_runs_feed_directly, end_of }
import ./travel { Travel }

pub spec fn gives_verdict(text: [u8], plan: Plan) -> Bool {
  text.starts_with(if plan.is_complete() { "COMPLETE" } else { "INCOMPLETE" })
}

pub spec fn names_missed_runs(text: [u8], plan: Plan) -> Bool {
  every id in plan.missed { has_line_for(text, plan.mountain.runs[id].name) }
}

spec fn has_line_for(text: [u8], name: [u8]) -> Bool {
  text.contains("\n  ".bytes + name + ": ".bytes)
}

pub spec fn names_those_away(text: [u8], plan: Plan) -> Bool {
  every id in plan.away_from_home { text.contains(whereabouts(plan, id)) }
}

pub fn render(plan: Plan, travel: Travel) -> Text {
  claim gives_verdict(result, plan) and names_missed_runs(result, plan)
  claim names_those_away(result, plan)

  var text = headline(plan) + "\n" + home_line(plan)
  if not plan.missed.is_empty() { text += missed_section(plan, travel) }

  for who in 0..plan.routes.size { text += "\n" + route_section(plan, who) }
  text
}

fn headline(plan: Plan) -> Text {
  claim gives_verdict(result, plan)

  open = plan.mountain.runs.size.with_noun("open run", "open runs")
  if not plan.missed.is_empty() {
    return "INCOMPLETE: {plan.missed.size} of {open} will NOT be cleared."
  }

  if not plan.away_from_home.is_empty() {
    return "INCOMPLETE: no run is missed, but not everyone can get home."
  }

  if plan.mountain.runs.is_empty() { return "COMPLETE: no run is open." }
  clearings = plan.routes.filter_map(route => route.last_where(leg => leg.action is :clear(_))?.end)
  finish = (clearings + plan.mountain.runs.filter_map(run => run.mark?.by)).max()
    else return "COMPLETE: {open}, all already cleared."
  "COMPLETE: {open}, all cleared by {clock.show(finish)}."
}

// The second line, which is empty if there's no base or nothing to say.
fn home_line(plan: Plan) -> Text {
  claim names_those_away(result, plan)

  if plan.mountain.bases.is_empty() { return "" }
  if not plan.away_from_home.is_empty() {
    var line = "NO WAY HOME: "
    for at, id in plan.away_from_home {
      invariant every done in plan.away_from_home[..at] { line.contains(whereabouts(plan, done)) }

      if at > 0 { line += ", " }
      line += whereabouts(plan, id)
    }

    return line + ".\n"
  }

  last_leg = plan.routes.filter_map(route => route.last()?.end).max() else return ""
  "Everyone is home by {clock.show(last_leg)}.\n"
}

fn whereabouts(plan: Plan, id: PatrollerId) -> Text {
  claim result.starts_with(plan.mountain.patrollers[id].name)

  patroller = plan.mountain.patrollers[id]
  "{patroller.name} at {plan.mountain.junctions[end_of(patroller, plan.routes[Int(id)])]}"
}

fn missed_section(plan: Plan, travel: Travel) -> Text {
  claim names_missed_runs(result, plan)

  in_loop = Set.of(plan.mountain.loop_runs())
  var text = "\nRuns missed"
  for at, id in plan.missed {
    invariant every done in plan.missed[..at] { has_line_for(text, plan.mountain.runs[done].name) }

    run = plan.mountain.runs[id]
    reason = if in_loop.has(id) {
      "it's in a loop of runs that feed each other, so none can go first"
    } else {
      why_missed(plan, travel, run)
    }

    text += "\n  {run.name}: {reason}"
  }

  text + "\n"
}

// Why a run that isn't in a loop was missed.
fn why_missed(plan: Plan, travel: Travel, run: Run) -> Text {
  mountain = plan.mountain
  if plan.missed.first_where(id => mountain.runs[id].bottom == run.top) is some(feeder) {
    return "it's fed by {mountain.runs[feeder].name}, which is missed"
  }

  place = mountain.junctions[run.top]
  if not travel.anyone_can_reach(mountain.patrollers, run.top) {
    return "nobody can get to {place} by open runs and running lifts"
  }

  if mountain.bases.is_empty() {
    return "no way was found to get anyone to {place} without missing another run"
  }

  if not travel.anyone_can_clear(mountain.patrollers, run) {
    return "nobody could get home from {mountain.junctions[run.bottom]} after clearing it"
  }

  "no way was found to clear it and get home without missing another run"
}

fn route_section(plan: Plan, who: Size) -> Text {
  mountain = plan.mountain
  patroller = mountain.patrollers[who]
  route = plan.routes[who]
  last = route.last()
    else return "{patroller.name}: at {mountain.junctions[patroller.junction]}, with no run to clear\n"

  cleared = route.count(leg => leg.action is :clear(_)).with_noun("run", "runs")
  moving = route.sum(leg => leg.end - leg.start)
  heading = "{patroller.name}: clears {cleared}, {moving} min on the move"
  "{heading}, ends at {mountain.junctions[last.to]}\n"
    + unicode.format_table(route_rows(plan, who), [])
}

fn route_rows(plan: Plan, who: Size) -> List<List<Text>> {
  claim every leg in plan.routes[who] {
    any row in result { shows_leg(row, plan, who, leg) }
  }

  // A leg that's only travel could be shown by any row above, so they're counted too.
  claim result.count(row => says(row, "CLEAR"))
    == plan.routes[who].count(leg => leg.action is :clear(_))
  claim result.count(row => not says(row, "wait")) == plan.routes[who].size

  var rows = List<List<Text>>(), free_at = plan.mountain.patrollers[who].starts
  for leg in plan.routes[who] {
    if leg.start > free_at {
      rows.push([span(free_at, leg.start), "wait", "", "at {plan.mountain.junctions[leg.from]}"])
    }

    rows.push(leg_row(plan, who, leg))
    free_at = leg.end
  }

  rows
}

spec fn says(row: [Text], verb: Str) -> Bool { row.size > 1 and row[1] == verb }

// The row says CLEAR only if the leg clears its run, and then it says who to wait for.
spec fn shows_leg(row: [Text], plan: Plan, who: Int, leg: Leg) -> Bool {
  if row.size < 4 or says(row, "wait") { return false }
  :clear(id) = leg.action else return row[1] != "CLEAR"
  row[1] == "CLEAR"
    and row[2] == plan.mountain.runs[id].name
    and names_feeders(row[row.size - 1], plan, who, leg.from)
    and names_timed_marks(row[row.size - 1], plan, leg.from)
}

// The text has each run into the junction that someone other than `who` clears, and their name.
// That would include any that led there by way of marked runs, though a Plan has none.
spec fn names_feeders(text: [u8], plan: Plan, who: Int, junction: JunctionId) -> Bool {
  every other, route in plan.routes {
    every leg in route {
      if other != who and plan.mountain.spills(leg.to, junction) and leg.action is :clear(id) {
        text.contains("{plan.mountain.runs[id].name} ({plan.mountain.patrollers[other].name})")
      }
    }
  }
}

// The text has each run whose mark has a time, and that time, if it leads to the junction.
spec fn names_timed_marks(text: [u8], plan: Plan, junction: JunctionId) -> Bool {
  every run in plan.mountain.runs {
    if plan.mountain.spills(run.bottom, junction) and run.mark?.by is some(time) {
      text.contains("{run.name} (by {clock.show(time)})")
    }
  }
}

fn leg_row(plan: Plan, who: Size, leg: Leg) -> List<Text> {
  claim shows_leg(result, plan, who, leg)

  mountain = plan.mountain
  when = span(leg.start, leg.end)
  ends = "{mountain.junctions[leg.from]} -> {mountain.junctions[leg.to]}"
  match leg.action {
    :clear(id) => {
      note = after_note(plan, who, leg.from)
      if note.is_empty() { return [when, "CLEAR", mountain.runs[id].name, ends] }
      [when, "CLEAR", mountain.runs[id].name, ends, note]
    }
    :ski(id) => [when, "ski", mountain.runs[id].name, ends, "travel only"]
    :ride(id) => {
      lift = mountain.lifts[id]
      [when, "ride", lift.name, ends, "stops {clock.show(lift.stops)}"]
    }
  }
}

// Names the runs into the junction that other patrollers clear, and then the marked runs above it
// that have times, or is empty if there are none. Real times slip, and it's those runs that have to
// be waited for, whatever the clock says.
fn after_note(plan: Plan, who: Size, junction: JunctionId) -> Text {
  claim names_feeders(result, plan, who, junction) and names_timed_marks(result, plan, junction)

  proof cleared_runs_feed_directly(plan, junction)
  var note = ""
  for other, route in plan.routes {
    for leg in route {
      if other != who and leg.action is :clear(id) and leg.to == junction {
        note += if note.is_empty() { "after " } else { ", " }
        note += "{plan.mountain.runs[id].name} ({plan.mountain.patrollers[other].name})"
      }
    }
  }

  catchment = plan.mountain.catchment(junction)
  for run in plan.mountain.runs {
    if run.mark?.by is some(time) and catchment.has(run.bottom) {
      note += if note.is_empty() { "after " } else { ", " }
      note += "{run.name} (by {clock.show(time)})"
    }
  }

  note
}

fn span(start: Time, end: Time) -> Text { "  {clock.show(start)}-{clock.show(end)}" }
