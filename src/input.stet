// Reads the patrol leader's files. README.md describes their layout.
import unicode
import ./clock { Minutes, Time }
import ./mountain { Goal, JunctionId, Lift, Mark, Mountain, Patroller, Run }

pub data Source { name: Text, text: Text }

// A message for each mistake. If it's in one line, it begins with that line's place.
pub data InvalidInput { mistakes: List<Text> }

// What's wrong with one line.
type Mistake { message: Text }

// Lines are read in stages, so that a name is known before any line that refers to it.
type Stage = junctions | bases | details | conditions

// Each kind of line is named for its first word. Its layout is for the messages about mistakes.
table Kind  | stage: Stage | layout: Str {
  junction  | :junctions   | `"junction NAME"`
  base      | :bases       | `"base JUNCTION"`
  run       | :details     | `"run NAME: TOP -> BOTTOM, 5 min"`
  lift      | :details     | `"lift NAME: FROM -> TO, 8 min, stops 16:30"`
  patroller | :details     | `"patroller NAME: JUNCTION, starts 16:00"`
  closed    | :conditions  | `"closed run NAME" or "closed lift NAME"`
  cleared   | :conditions  | `"cleared run NAME"`
}

// A line that isn't blank or a comment. Its kind is none if its first word isn't one.
type Line { file: Text, number: Int, kind: Kind?, rest: Text }

fn Line.place(self) -> Text { "{@file}:{@number}" }

// What follows the colon, split at its commas.
fn Line.fields(self) -> List<Str> {
  (_, some(details)) = @rest.cut(':') else return []
  details.split(',').map(field => field.trim())
}

type Reader {
  mountain: Mountain = Mountain {},
  junction_ids: Map<Text, JunctionId> = Map(),
  declared_at: Map<(Kind, Text), Text> = Map(),
  closed: Set<(Kind, Text)> = Set(),
  marks: Map<(Kind, Text), Mark> = Map(),
}

// Reads the files as one. The order of their lines doesn't affect what they mean.
pub fn read(sources: [Source]) -> Mountain {
  lines = sources.flat_map(source => lines_of(source))
  var reader = Reader {}, mistakes = List<(Int, Text)>()
  for stage in Stage.all {
    for position, line in lines {
      // A line of no known kind is a mistake at any stage, and is reported just once.
      if (line.kind?.stage else :details) != stage { continue }
      reader.read_line(line) catch mistake {
        mistakes.push((position, "{line.place()}: {mistake.message}"))
      }
    }
  }

  if not mistakes.is_empty() {
    fail InvalidInput { mistakes: mistakes.sorted().map(((_, message)) => message) }
  }

  // A forgotten or empty file mustn't pass for a mountain that's been swept.
  if reader.mountain.runs.is_empty() { fail InvalidInput { mistakes: ["the files have no runs"] } }

  reader.open_mountain()
}

fn lines_of(source: Source) -> List<Line> {
  var lines = List<Line>()
  for index, raw in with_line_feeds(source.text).trim_prefix("\u{feff}").lines() {
    text = single_spaced(raw)
    if text.is_empty() or text.starts_with("#") { continue }
    (keyword, rest) = first_word(text)
    lines.push(Line { file: source.name, number: index + 1, kind: Kind.from_name(keyword), rest })
  }

  lines
}

// If an editor's line ending went unnoticed, a comment would hide all the runs and closures after
// it.
fn with_line_feeds(take text: Text) -> Text {
  for ending in ["\r\n", "\r", "\u{b}", "\u{c}", "\u{85}", "\u{2028}", "\u{2029}"] {
    text = text.replace(ending, "\n")
  }

  text
}

fn single_spaced(text: Str) -> Text { unicode.words(text).join(" ") }

// Names that differ only in case, spacing or invisible characters have the same key. Pasted text is
// full of those, and two junctions that looked alike would hide that one run feeds another.
fn key_of(name: Str) -> Text {
  visible = unicode.split_where(name, unicode.is_default_ignorable).join("")
  unicode.name_key(single_spaced(visible))
}

// Returns the first word in lower case, and the rest.
fn first_word(text: Str) -> (Text, Text) {
  (word, rest) = text.cut(' ')
  (word.lower_ascii(), rest else "")
}

fn Reader.read_line(edit self, line: Line) {
  kind = line.kind else fail unknown_kind()
  match kind {
    :junction => @add_junction(line)
    :base => @add_base(line)
    :run => @add_run(line)
    :lift => @add_lift(line)
    :patroller => @add_patroller(line)
    :closed => @close(line)
    :cleared => @mark(line)
  }
}

fn Reader.add_junction(edit self, line: Line) {
  name = @declare(:junction, line)
  [] = line.fields() else fail wrong_layout(:junction)
  @junction_ids[key_of(name)] = JunctionId(@mountain.junctions.size)
  @mountain.junctions.push(name)
}

fn Reader.add_base(edit self, line: Line) {
  if line.rest.is_empty() { fail wrong_layout(:base) }
  @mountain.bases.push_unique(@junction(line.rest))
}

fn Reader.add_run(edit self, line: Line) {
  name = @declare(:run, line)
  [ends, duration] = line.fields() else fail wrong_layout(:run)
  (top, bottom) = @ends(:run, ends)
  @mountain.runs.push(Run { name, top, bottom, minutes: read_minutes(duration) })
}

fn Reader.add_lift(edit self, line: Line) {
  name = @declare(:lift, line)
  [ends, duration, stops] = line.fields() else fail wrong_layout(:lift)
  (from, to) = @ends(:lift, ends)
  minutes = read_minutes(duration)
  @mountain.lifts.push(Lift { name, from, to, minutes, stops: read_time("stops", stops) })
}

fn Reader.add_patroller(edit self, line: Line) {
  name = @declare(:patroller, line)
  fields = line.fields()
  [place, time, ..] = fields else fail wrong_layout(:patroller)
  if fields.size > 3 { fail wrong_layout(:patroller) }
  junction = @junction(place)
  starts = read_time("starts", time)
  home: Goal = if fields.get(2) is some(field) { :base(@home(field)) } else { :any_base }
  @mountain.patrollers.push(Patroller { name, junction, starts, home })
}

fn Reader.home(self, field: Str) -> JunctionId {
  (word, name) = first_word(field)
  if word != "home" or name.is_empty() {
    fail Mistake { message: "expected \"home BASE\", not \"{field}\"" }
  }

  if @junction_ids.get(key_of(name)) is some(id) and @mountain.bases.has(id) { return id }
  fail Mistake { message: "there's no base named \"{name}\"" }
}

fn Reader.close(edit self, line: Line) {
  (word, name) = first_word(line.rest)
  kind = Kind.from_name(word) else fail wrong_layout(:closed)
  if kind is not :run | :lift { fail wrong_layout(:closed) }
  @closed.add(@declared_key(kind, name))
}

// Of several marks for one run, the latest time counts.
fn Reader.mark(edit self, line: Line) {
  (which, when) = line.rest.cut(':')
  (word, name) = first_word(which.trim())
  if word != "run" or name.is_empty() { fail wrong_layout(:cleared) }
  edit mark = @marks.get_or_insert(@declared_key(:run, name), Mark {})
  if when is some(field) {
    time = read_time("by", field.trim())
    mark.by = max(time, mark.by else time)
  }
}

fn Reader.declared_key(self, kind: Kind, name: Str) -> (Kind, Text) {
  key = (kind, key_of(name))
  if not @declared_at.has(key) {
    fail Mistake { message: "there's no {kind.name} named \"{name}\"" }
  }

  key
}

fn Reader.is_open(self, kind: Kind, name: Str) -> Bool { not @closed.has((kind, key_of(name))) }

fn Reader.open_mountain(self) -> Mountain {
  Mountain {
    ..@mountain,
    runs: @mountain.runs
      .filter(run => @is_open(:run, run.name))
      .map(run => Run { ..run, mark: @marks.get((:run, key_of(run.name))) }),
    lifts: @mountain.lifts.filter(lift => @is_open(:lift, lift.name)),
  }
}

fn unknown_kind() -> Mistake {
  words = Kind.all.map(kind => kind.name)
  last = words.size - 1
  Mistake { message: "a line must begin with {words[..last].join(", ")} or {words[last]}" }
}

fn wrong_layout(kind: Kind) -> Mistake { Mistake { message: "expected {kind.layout}" } }

// Checks the new name before the line's colon, and records where it was given.
fn Reader.declare(edit self, kind: Kind, line: Line) -> Text {
  name = line.rest.cut(':').0.trim()
  if key_of(name).is_empty() { fail wrong_layout(kind) }
  if name.char_list().any(c => c.is_unsafe_to_print()) {
    fail Mistake { message: "a name can't contain a control character" }
  }

  if kind == :junction and (name.contains(",") or name.contains("->")) {
    fail Mistake { message: "a junction's name can't contain \",\" or \"->\"" }
  }

  key = (kind, key_of(name))
  if @declared_at.get(key) is some(place) {
    fail Mistake { message: "there's already a {kind.name} named \"{name}\", at {place}" }
  }

  @declared_at[key] = line.place()
  name
}

// A junction has to be declared, because a misspelled one would hide that one run feeds another.
fn Reader.junction(self, name: Str) -> JunctionId {
  @junction_ids.get(key_of(name))
    else fail Mistake { message: "there's no junction named \"{name}\"" }
}

fn Reader.ends(self, kind: Kind, field: Str) -> (JunctionId, JunctionId) {
  (from, some(to)) = field.cut_text("->") else fail wrong_layout(kind)
  (@junction(from.trim()), @junction(to.trim()))
}

fn read_minutes(field: Str) -> Minutes {
  if field.lower_ascii().strip_suffix("min") is some(digits)
      and digits.trim().parse_digits(10) is some(number)
      and Minutes.of(number) is some(minutes) {
    return minutes
  }

  fail Mistake { message: "expected 1 to 1440 whole minutes, as in \"5 min\", not \"{field}\"" }
}

fn read_time(label: Str, field: Str) -> Time {
  (word, rest) = first_word(field)
  if word == label and clock.parse(rest) is some(time) { return time }
  fail Mistake { message: "expected a 24-hour time, as in \"{label} 16:30\", not \"{field}\"" }
}
