// Reads the patrol leader's files. README.md describes their layout.
import unicode
import ./clock { Minutes, Time }
import ./mountain { Goal, JunctionId, Lift, Mark, Mountain, Patroller, Run }

pub data Source { name: Text, text: Text }

// A message for each mistake. If it's in one line, it begins with that line's place.
pub data InvalidInput { mistakes: List<Text> }

// What's wrong with one line.
type Mistake { message: Text }

table Kind  | layout: Str {
  junction  | "junction NAME"
  run       | "run NAME: TOP -> BOTTOM, 5 min"
  lift      | "lift NAME: FROM -> TO, 8 min, stops 16:30"
  patroller | "patroller NAME: JUNCTION, starts 16:00"
}

// A line that isn't blank or a comment, as its first word and the rest.
type Line { file: Text, number: Int, keyword: Text, rest: Text }

fn Line.place(self) -> Text { "{@file}:{@number}" }

type Reader {
  mountain: Mountain = Mountain {},
  junction_ids: Map<Text, JunctionId> = Map(),
  declared_at: Map<(Kind, Text), Text> = Map(),
  closed: Set<(Kind, Text)> = Set(),
  marks: Map<(Kind, Text), Mark> = Map(),
}

// Reads the files as one. The order of their lines doesn't affect what they mean.
pub fn read(sources: [Source]) -> Mountain {
  lines = sources.flat_map(source => lines_of(source))
  var reader = Reader {}, mistakes = List<(Int, Text)>()
  for stage in Stage.all {
    for position, line in lines {
      if stage_of(line.keyword) != stage { continue }
      reader.read_line(line) catch mistake {
        mistakes.push((position, "{line.place()}: {mistake.message}"))
      }
    }
  }

  if not mistakes.is_empty() {
    fail InvalidInput { mistakes: mistakes.sorted().map(((_, message)) => message) }
  }

  // A forgotten or empty file mustn't pass for a mountain that's been swept.
  if reader.mountain.runs.is_empty() { fail InvalidInput { mistakes: ["the files have no runs"] } }

  reader.open_mountain()
}

// Lines are read in stages, so that a name is known before any line that refers to it.
type Stage = junctions | bases | details | conditions

table stage_of(keyword: Str) -> Stage {
  "junction"            => :junctions
  "base"                => :bases
  "closed" or "cleared" => :conditions
  else                  => :details
}

fn lines_of(source: Source) -> List<Line> {
  var lines = List<Line>()
  for index, raw in with_line_feeds(source.text).trim_prefix("\u{feff}").lines() {
    text = single_spaced(raw)
    if text.is_empty() or text.starts_with("#") { continue }
    (keyword, rest) = first_word(text)
    lines.push(Line { file: source.name, number: index + 1, keyword, rest })
  }

  lines
}

// If an editor's line ending went unnoticed, a comment would hide all the runs and closures after
// it.
fn with_line_feeds(take text: Text) -> Text {
  for ending in ["\r\n", "\r", "\u{b}", "\u{c}", "\u{85}", "\u{2028}", "\u{2029}"] {
    text = text.replace(ending, "\n")
  }

  text
}

fn single_spaced(text: Str) -> Text { unicode.words(text).join(" ") }

// Names that differ only in case, spacing or invisible characters have the same key. Pasted text is
// full of those, and two junctions that looked alike would hide that one run feeds another.
fn key_of(name: Str) -> Text {
  visible = unicode.split_where(name, unicode.is_default_ignorable).join("")
  unicode.name_key(single_spaced(visible))
}

// Returns the first word in lower case, and the rest.
fn first_word(text: Str) -> (Text, Text) {
  (word, rest) = text.cut(' ')
  (word.lower_ascii(), rest else "")
}

fn Reader.read_line(edit self, line: Line) {
  if line.keyword == "closed" { return @close(line.rest) }
  if line.keyword == "cleared" { return @mark(line.rest) }
  if line.keyword == "base" { return @add_base(line.rest) }
  kind = Kind.from_name(line.keyword) else fail Mistake {
    message: "a line must begin with junction, base, run, lift, patroller, closed or cleared",
  }

  (written_name, details) = line.rest.cut(':')
  name = @declare(kind, written_name.trim(), line)
  fields: List<Str> = if details is some(text) { text.split(',').map(f => f.trim()) } else { [] }
  match kind {
    :junction => {
      [] = fields else fail wrong_layout(kind)
      @junction_ids[key_of(name)] = JunctionId(@mountain.junctions.size)
      @mountain.junctions.push(name)
    }
    :run => {
      [ends, duration] = fields else fail wrong_layout(kind)
      (top, bottom) = @ends(kind, ends)
      @mountain.runs.push(Run { name, top, bottom, minutes: read_minutes(duration) })
    }
    :lift => {
      [ends, duration, stops] = fields else fail wrong_layout(kind)
      (from, to) = @ends(kind, ends)
      minutes = read_minutes(duration)
      @mountain.lifts.push(Lift { name, from, to, minutes, stops: read_time("stops", stops) })
    }
    :patroller => {
      [place, time, ..] = fields else fail wrong_layout(kind)
      if fields.size > 3 { fail wrong_layout(kind) }
      junction = @junction(place)
      starts = read_time("starts", time)
      home: Goal = if fields.get(2) is some(field) { :base(@home(field)) } else { :any_base }
      @mountain.patrollers.push(Patroller { name, junction, starts, home })
    }
  }
}

fn Reader.add_base(edit self, name: Str) {
  if name.is_empty() { fail Mistake { message: `expected "base JUNCTION"` } }
  @mountain.bases.push_unique(@junction(name))
}

fn Reader.home(self, field: Str) -> JunctionId {
  (word, name) = first_word(field)
  if word != "home" or name.is_empty() {
    fail Mistake { message: "expected \"home BASE\", not \"{field}\"" }
  }

  if @junction_ids.get(key_of(name)) is some(id) and @mountain.bases.has(id) { return id }
  fail Mistake { message: "there's no base named \"{name}\"" }
}

fn Reader.close(edit self, what: Str) {
  (word, name) = first_word(what)
  kind = match word {
    "run" => Kind.run
    "lift" => Kind.lift
    else => fail Mistake { message: `expected "closed run NAME" or "closed lift NAME"` }
  }

  @closed.add(@declared_key(kind, name))
}

// Of several marks for one run, the latest time counts.
fn Reader.mark(edit self, what: Str) {
  (which, when) = what.cut(':')
  (word, name) = first_word(which.trim())
  if word != "run" or name.is_empty() { fail Mistake { message: `expected "cleared run NAME"` } }
  edit mark = @marks.get_or_insert(@declared_key(:run, name), Mark {})
  if when is some(field) {
    time = read_time("by", field.trim())
    mark.by = max(time, mark.by else time)
  }
}

fn Reader.declared_key(self, kind: Kind, name: Str) -> (Kind, Text) {
  key = (kind, key_of(name))
  if not @declared_at.has(key) {
    fail Mistake { message: "there's no {kind.name} named \"{name}\"" }
  }

  key
}

fn Reader.is_open(self, kind: Kind, name: Str) -> Bool { not @closed.has((kind, key_of(name))) }

fn Reader.open_mountain(self) -> Mountain {
  Mountain {
    ..@mountain,
    runs: @mountain.runs
      .filter(run => @is_open(:run, run.name))
      .map(run => Run { ..run, mark: @marks.get((:run, key_of(run.name))) }),
    lifts: @mountain.lifts.filter(lift => @is_open(:lift, lift.name)),
  }
}

fn wrong_layout(kind: Kind) -> Mistake { Mistake { message: "expected \"{kind.layout}\"" } }

// Checks a new name, and records where it was given.
fn Reader.declare(edit self, kind: Kind, name: Str, line: Line) -> Text {
  if key_of(name).is_empty() { fail wrong_layout(kind) }
  if name.char_list().any(c => c.is_unsafe_to_print()) {
    fail Mistake { message: "a name can't contain a control character" }
  }

  if kind == :junction and (name.contains(",") or name.contains("->")) {
    fail Mistake { message: "a junction's name can't contain \",\" or \"->\"" }
  }

  key = (kind, key_of(name))
  if @declared_at.get(key) is some(place) {
    fail Mistake { message: "there's already a {kind.name} named \"{name}\", at {place}" }
  }

  @declared_at[key] = line.place()
  name
}

// A junction has to be declared, because a misspelled one would hide that one run feeds another.
fn Reader.junction(self, name: Str) -> JunctionId {
  @junction_ids.get(key_of(name))
    else fail Mistake { message: "there's no junction named \"{name}\"" }
}

fn Reader.ends(self, kind: Kind, field: Str) -> (JunctionId, JunctionId) {
  (from, some(to)) = field.cut_text("->") else fail wrong_layout(kind)
  (@junction(from.trim()), @junction(to.trim()))
}

fn read_minutes(field: Str) -> Minutes {
  if field.lower_ascii().strip_suffix("min") is some(digits)
      and digits.trim().parse_digits(10) is some(number)
      and Minutes.of(number) is some(minutes) {
    return minutes
  }

  fail Mistake { message: "expected 1 to 1440 whole minutes, as in \"5 min\", not \"{field}\"" }
}

fn read_time(label: Str, field: Str) -> Time {
  (word, rest) = first_word(field)
  if word == label and clock.parse(rest) is some(time) { return time }
  fail Mistake { message: "expected a 24-hour time, as in \"{label} 16:30\", not \"{field}\"" }
}
