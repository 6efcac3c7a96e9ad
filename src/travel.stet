// The quickest way between two junctions. It depends on when you leave, since lifts stop, but
// nothing ever opens, so it never pays to wait on the way.
import ./clock { Time }
import ./mountain { Goal, JunctionId, LiftId, Mountain, Patroller, PatrollerId, Run, RunId }
import ./plan { Action, Leg }

// The `leave_by` of a way that has no lifts.
const any_time = Int.max_value()

// The last chance to leave a junction that has no way at all.
const no_time = -1

// A run or a lift, as a means of getting somewhere.
type Link { action: Action, from: JunctionId, to: JunctionId, minutes: Int, stops: Time? }

// A way to some destination. `first_link` is its first step, unless it's already there.
type Way { minutes: Int, leave_by: Int, first_link: Size }

// The ways to one destination. Those from junction j are `ways[offsets[j]..offsets[j + 1]]`. They
// are quickest first, and each can be taken later than the one before it.
type Approaches {
  offsets: List<Size>,
  ways: List<Way>,
  // For each junction, the `leave_by` of its last way. Everyone is asked about each run that's
  // missed, so it has to be quick to find that they're too late.
  last_chance: List<Int>,
}

pub type Travel {
  links: List<Link>,
  to_junction: List<Approaches>,
  // For each patroller, the ways to their goal. That's their home, or any base if they can't get
  // home from the start. It's none if they can't get to a base, or if there's no base.
  to_goal: List<Frozen<Approaches>?>,
}

// Works out every way that can still be taken when the first patroller starts.
pub fn Travel.new(mountain: Mountain) -> Travel {
  since = mountain.patrollers.map(patroller => patroller.starts).min() else 0
  links = links_of(mountain)
  var links_into = List.filled(mountain.junctions.size, List<Size>())
  for index, link in links { links_into[Int(link.to)].push(index) }

  to_junction = List.filled_by(mountain.junctions.size, to => {
    approaches(links, links_into, [JunctionId(to)], since)
  })

  // Those who have the same goal share its ways.
  var by_goal = Map<Goal, Frozen<Approaches>>()
  by_goal[:any_base] = Frozen.of(approaches(links, links_into, mountain.bases, since))
  for patroller in mountain.patrollers {
    :base(base) = patroller.home else continue
    by_goal[patroller.home] = Frozen.of(to_junction[Int(base)])
  }

  to_goal = mountain.patrollers.map(patroller => {
    [by_goal[patroller.home], by_goal[:any_base]].first_where(
      ways => ways.quickest(patroller.junction, patroller.starts) is not none
    )
  })

  Travel { links, to_junction, to_goal }
}

fn links_of(mountain: Mountain) -> List<Link> {
  var links = List<Link>()
  for id: RunId, run in mountain.runs {
    links.push(Link {
      action: :ski(id),
      from: run.top,
      to: run.bottom,
      minutes: run.minutes,
      stops: none,
    })
  }

  for id: LiftId, lift in mountain.lifts {
    links.push(Link {
      action: :ride(id),
      from: lift.from,
      to: lift.to,
      minutes: lift.minutes,
      stops: lift.stops,
    })
  }

  links
}

// Dijkstra's search, backward from the destinations. It keeps a slower way from a junction only if
// that can be taken later than all of the quicker ones.
fn approaches(
  links: [Link],
  links_into: [List<Size>],
  destinations: [JunctionId],
  since: Time,
) -> Approaches {
  var found = List.filled(links_into.size, List<Way>()), queue = Heap<(Size, Way)>()
  for to in destinations {
    queue.push((Int(to), Way { minutes: 0, leave_by: any_time, first_link: 0 }), is_better)
  }

  while queue.pop(is_better) is some((junction, way)) {
    if not adds_to(found[junction], way) { continue }
    found[junction].push(way)
    for index in links_into[junction] {
      link = links[index]
      longer = Way {
        minutes: way.minutes + link.minutes,
        leave_by: link.leave_by(way.leave_by),
        first_link: index,
      }

      if longer.leave_by >= since and adds_to(found[Int(link.from)], longer) {
        queue.push((Int(link.from), longer), is_better)
      }
    }
  }

  var offsets: List<Size> = [0], ways = List<Way>()
  for from_junction in found {
    ways.extend(from_junction)
    offsets.push(ways.size)
  }

  last_chance = found.map(from_junction => from_junction.last()?.leave_by else no_time)
  Approaches { offsets, ways, last_chance }
}

fn is_better(a: (Size, Way), b: (Size, Way)) -> Bool {
  (a.1.minutes, b.1.leave_by) < (b.1.minutes, a.1.leave_by)
}

fn adds_to(quicker: [Way], way: Way) -> Bool {
  last = quicker.last() else return true
  way.leave_by > last.leave_by
}

// The latest time to set off along this link, so as to be off it before it stops and by
// `arrive_by`.
fn Link.leave_by(self, arrive_by: Int) -> Int {
  deadline = min(arrive_by, @stops else any_time)
  if deadline == any_time { any_time } else { deadline - @minutes }
}

fn Approaches.quickest(self, from: JunctionId, leaving: Time) -> Way? {
  if leaving > @last_chance[Int(from)] { return none }
  for way in @ways[@offsets[Int(from)]..@offsets[Int(from) + 1]] {
    if leaving <= way.leave_by { return way }
  }

  panic("the last way can be taken until the last chance")
}

// How long the quickest way takes, or none if there's no way at that time.
pub fn Travel.minutes(self, from: JunctionId, to: JunctionId, leaving: Time) -> Int? {
  @to_junction[Int(to)].quickest(from, leaving)?.minutes
}

pub fn Travel.anyone_can_reach(self, patrollers: [Patroller], junction: JunctionId) -> Bool {
  patrollers.any(patroller => @minutes(patroller.junction, junction, patroller.starts) is not none)
}

// Whether anyone could go straight to the run and clear it at once, without being stranded.
pub fn Travel.anyone_can_clear(self, patrollers: [Patroller], run: Run) -> Bool {
  for index, patroller in patrollers {
    trip = @minutes(patroller.junction, run.top, patroller.starts) else continue
    end = patroller.starts + trip + run.minutes
    if not @strands(PatrollerId(index), run.bottom, end) { return true }
  }

  false
}

// The legs of the quickest way, or none if there's no way at that time.
pub fn Travel.legs(self, from: JunctionId, to: JunctionId, leaving: Time) -> List<Leg>? {
  @legs_by(@to_junction[Int(to)], from, leaving)
}

// Whether someone who's there at that time has lost the way to their goal.
pub fn Travel.strands(self, who: PatrollerId, junction: JunctionId, time: Time) -> Bool {
  @to_goal[Int(who)] is some(ways) and time > ways.last_chance[Int(junction)]
}

// How long the quickest way to their goal takes. Someone who has no goal stays where they are.
pub fn Travel.minutes_home(self, who: PatrollerId, from: JunctionId, leaving: Time) -> Int? {
  ways = @to_goal[Int(who)] else return 0
  ways.quickest(from, leaving)?.minutes
}

// The legs of that way. Like its minutes, they're none for someone who is stranded.
pub fn Travel.legs_home(self, who: PatrollerId, from: JunctionId, leaving: Time) -> List<Leg>? {
  ways = @to_goal[Int(who)] else return []
  @legs_by(ways, from, leaving)
}

fn Travel.legs_by(self, ways: Approaches, from: JunctionId, leaving: Time) -> List<Leg>? {
  var legs = List<Leg>(), junction = from, time = leaving
  loop {
    way = try ways.quickest(junction, time)
    if way.minutes == 0 { return legs }
    link = @links[way.first_link]
    end = time + link.minutes
    legs.push(Leg { action: link.action, from: junction, to: link.to, start: time, end })
    junction = link.to
    time = end
  }
}
