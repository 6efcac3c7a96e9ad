fn read_one(text: Str) -> Mountain { read([Source { name: "a", text }]) }

// Returns the mistakes in some lines, which can use the junctions Top and Base.
fn mistakes_in(text: Str) -> List<Text> {
  _ = read_one("{text}\njunction Top\njunction Base") catch e { return e.mistakes }
  []
}

const every_kind = """
  # A comment, and then a blank line.

  junction Top
  junction Base
  run Face #2: Top -> Base, 5 min
  lift Chair: Base -> Top, 8 min, stops 16:30
  patroller Zoë: Top, starts 16:00
  """

test "reads each kind of line" {
  top = JunctionId(0)
  base = JunctionId(1)
  expect read_one(every_kind) == Mountain {
    junctions: ["Top", "Base"],
    runs: [Run { name: "Face #2", top, bottom: base, minutes: 5 }],
    lifts: [Lift { name: "Chair", from: base, to: top, minutes: 8, stops: 990 }],
    patrollers: [Patroller { name: "Zoë", junction: top, starts: 960 }],
  }
}

test "case, spacing, line endings and the order of files don't matter" {
  first = "\u{feff}RUN  Face\t#2 :top->BASE,5min\r\n  Patroller Zoë: TOP , Starts  16:00 \r\n"
  second = "lift Chair: base -> top, 8 MIN, stops 16:30\njunction Top\njunction Base"
  expect read([Source { name: "a", text: first }, Source { name: "b", text: second }])
    == read_one(every_kind)
}

test "a comment ends with its line, whichever line ending is used" {
  ending = each("\n", "\r\n", "\r", "\u{b}", "\u{c}", "\u{85}", "\u{2028}", "\u{2029}")
  extra = ["# Open today", "run Gully: Top -> Base, 3 min", "closed lift Chair"].join(ending)
  open = read([Source { name: "a", text: every_kind }, Source { name: "b", text: extra }])
  expect open.runs.map(run => run.name) == ["Face #2", "Gully"] and open.lifts.is_empty()
  expect mistakes_in("# One{ending}junction") == [`a:2: expected "junction NAME"`]
}

test "a comment ends wherever Unicode says that a line must, and nowhere else" {
  // Unicode's mandatory breaks are all of its white space, apart from the spaces and the tab.
  spaces = chars_with("Space_Separator")
  endings = chars_with("White_Space").filter(c => c != '\t' and not spaces.has(c))
  for code in 0..=0xffff {
    c = Char.of(u32(code)) else continue
    text = "# One{c}piste"
    expect (code, lines_of(Source { name: "a", text }).map(line => line.number))
      == (code, if endings.has(c) { [2] } else { [] })
  }
}

test "a line that has the wrong layout is refused" {
  expect mistakes_in("piste A")
    == ["a:1: a line must begin with junction, base, run, lift, patroller, closed or cleared"]
  expect mistakes_in(each("junction", "junction A: B")) == [`a:1: expected "junction NAME"`]
  expect mistakes_in(each("run A", "run A: Top, 5 min", "run A: Top -> Base, 5 min, closed"))
    == [`a:1: expected "run NAME: TOP -> BOTTOM, 5 min"`]
  expect mistakes_in("lift A: Base -> Top, 5 min")
    == [`a:1: expected "lift NAME: FROM -> TO, 8 min, stops 16:30"`]
  expect mistakes_in("patroller A: Top")
    == [`a:1: expected "patroller NAME: JUNCTION, starts 16:00"`]
}

test "every duration from 1 to 1440 minutes is read as it's written" {
  lines = List.filled_by(1440, index => "run R{index}: Top -> Top, {index + 1} min")
  runs = read_one("junction Top\n" + lines.join("\n")).runs
  expect runs.map(run => Int(run.minutes)) == List.filled_by(1440, index => index + 1)
}

test "a bad duration or time is refused" {
  field = each("0 min", "-1 min", "1441 min", "2.5 min", "5", "99999999999999999999 min")
  expect mistakes_in("run A: Top -> Base, {field}")
    == ["a:1: expected 1 to 1440 whole minutes, as in \"5 min\", not \"{field}\""]
  expect mistakes_in("patroller A: Top, starts 4:00")
    == [`a:1: expected a 24-hour time, as in "starts 16:30", not "starts 4:00"`]
  expect mistakes_in("lift A: Base -> Top, 5 min, starts 09:00")
    == [`a:1: expected a 24-hour time, as in "stops 16:30", not "starts 09:00"`]
}

test "a bad or repeated name is refused, though a run and a lift can share one" {
  expect mistakes_in("junction A\u{1b}[2J") == ["a:1: a name can't contain a control character"]
  expect mistakes_in(each("junction A, B", "junction A -> B"))
    == [`a:1: a junction's name can't contain "," or "->"`]
  expect mistakes_in("junction TOP") == [`a:2: there's already a junction named "Top", at a:1`]
  expect mistakes_in("run A: Top -> Base, 1 min\nlift A: Base -> Top, 1 min, stops 16:00") == []
}

test "no two runs, lifts or patrollers share a name" {
  (kind, details) = each(
    ("run", "Top -> Base, 1 min"),
    ("lift", "Base -> Top, 1 min, stops 16:00"),
    ("patroller", "Top, starts 16:00"),
  )
  expect mistakes_in("{kind} Élan: {details}\n{kind} élan: {details}")
    == ["a:2: there's already a {kind} named \"élan\", at a:1"]
}

test "every mistake is reported, in the order of the lines" {
  expect mistakes_in("run A: Top -> Bsae, 5 min\njunction")
    == [`a:1: there's no junction named "Bsae"`, `a:2: expected "junction NAME"`]
}

test "a closed run or lift is left out, and nothing else is" {
  closures = "closed run face #2\nclosed lift Gully\nclosed lift Gully"
  others = "run Gully: Top -> Base, 3 min\nlift Gully: Base -> Top, 4 min, stops 17:00"
  open = read_one("{closures}\n{every_kind}\n{others}")
  expect open.runs.map(run => run.name) == ["Gully"]
  expect open.lifts.map(lift => lift.name) == ["Chair"]
}

test "bases and homes are read in any order, and a base can be repeated" {
  open = read_one("""
    patroller Ana: Top, starts 16:00, HOME east\u{a0}base\u{200b}
    Base EAST  BASE
    base Base
    base East Base
    junction East Base
    {every_kind}
    """)
  expect open.bases.map(id => open.junctions[id]) == ["East Base", "Base"]
  expect open.patrollers.map(patroller => patroller.home) == [:base(open.bases[0]), :any_base]
}

test "a base has to be a junction, and a home has to be a base" {
  expect mistakes_in("base") == [`a:1: expected "base JUNCTION"`]
  expect mistakes_in("base Bsae") == [`a:1: there's no junction named "Bsae"`]
  name = each("Top", "Bsae")
  expect mistakes_in("patroller A: Top, starts 16:00, home {name}\n{each("base Base", "")}")
    == ["a:1: there's no base named \"{name}\""]
}

test "only a home can follow a patroller's starting time" {
  field = each("", "home", "Base", "ends Base")
  expect mistakes_in("patroller A: Top, starts 16:00, {field}\nbase Base")
    == ["a:1: expected \"home BASE\", not \"{field}\""]
  expect mistakes_in("patroller A: Top, starts 16:00, home Base, home Base\nbase Base")
    == [`a:1: expected "patroller NAME: JUNCTION, starts 16:00"`]
}

test "a name with an accent is matched in either case, and however the accent is typed" {
  name = each("Écho", "éCHO", "E\u{301}cho")
  open = read_one("""
    junction Écho
    run Écho: {name} -> Écho, 1 min
    lift Écho: Écho -> {name}, 1 min, stops 16:00
    closed run {name}
    closed lift {name}
    """)
  expect open == Mountain { junctions: ["Écho"] }
}

test "a junction can't be declared again with a no-break space, or a character that can't be seen" {
  twin = each("Mid\u{a0}Station", "Mid Station\u{200b}")
  mistakes = mistakes_in("""
    junction Mid Station
    junction {twin}
    run Upper: Top -> Mid Station, 5 min
    run Lower: {twin} -> Base, 5 min
    """)
  expect mistakes is [only] and only.starts_with("a:2: there's already a junction named")
}

// Each character that has a Unicode property.
fn chars_with(property: Str) -> List<Char> {
  ranges = unicode.property_ranges(property) else panic("it's one of Unicode's properties")
  var chars = List<Char>()
  for range in ranges.chunks(2) {
    for code in range[0]..=range[1] { chars.push(Char.of(u32(code)) else continue) }
  }

  chars
}

test "names that look alike are the same name, wherever they're written" {
  gaps = chars_with("Space_Separator").flat_map(c => ["É{c}B", "É {c}B{c}"])
  unseen = chars_with("Default_Ignorable_Code_Point")
    .flat_map(c => ["{c} É B", "E{c}\u{301} B", "É {c} B{c}"])
  original = """
    junction É B
    run É B: É B -> É B, 1 min
    lift É B: É B -> É B, 1 min, stops 16:00
    patroller É B: É B, starts 16:00
    """
  for name in gaps + unseen {
    expect (name, mistakes_in("{original}\n{original.replace("É B", name)}").size) == (name, 4)
    open = read_one("""
      {original}
      run Other: {name} -> {name}, 1 min
      closed run {name}
      closed lift {name}
      """)
    expect open.runs.map(run => run.name) == ["Other"] and open.lifts.is_empty()
  }
}

test "names that look different stay different, and a name has to have something to see" {
  runs = ["A B", "AB", "A-B", "Á B"].map(name => "run {name}: Top -> Base, 1 min")
  expect mistakes_in(runs.join("\n")) == []
  expect mistakes_in("run {each("\u{a0}", "\u{200b}")}: Top -> Base, 1 min")
    == [`a:1: expected "run NAME: TOP -> BOTTOM, 5 min"`]
}

test "only a run or a lift that exists can be closed" {
  expect mistakes_in("closed run Face") == [`a:1: there's no run named "Face"`]
  expect mistakes_in(each("closed", "closed Face", "closed junction Top"))
    == [`a:1: expected "closed run NAME" or "closed lift NAME"`]
}

test "a run can be marked as cleared anywhere, and more than once, and stays open" {
  mark = each("cleared run Face #2", "Cleared  RUN face\u{a0}#2\u{200b}")
  whole = "{every_kind}\nrun Gully: Top -> Base, 3 min"
  texts: List<Text> = each([mark, whole], [whole, mark], [mark, "{whole}\n{mark}"])
  var expected = read_one(whole)
  expected.runs[0].mark = Mark {}
  expect read(texts.map(text => Source { name: "a", text })) == expected
}

test "a mark can give a time, and the latest counts, in any order" {
  marks = ["cleared run Face #2: by 16:26", "cleared run face #2 :BY  24:05", "cleared run Face #2"]
  first = each(0..3)
  lines = marks[first..] + marks[..first]
  text = each(lines, lines.reversed()).join("\n")
  expect read_one("{every_kind}\n{text}").runs[0].mark == Mark { by: 1445 }
}

test "only `by` and a time can follow a mark's colon, even on a closed run" {
  field = each("", "by", "16:26", "at 16:26", "by 4:26", "by 16:60", "by 16:26, Ana", "by16:26")
  lines = "cleared run A: {field}\nrun A: Top -> Base, 1 min\n{each("", "closed run A")}"
  expect mistakes_in(lines) == ["a:1: expected a 24-hour time, as in \"by 16:30\", not \"{field}\""]
}

test "a run that's both closed and marked is simply closed" {
  mark = each("cleared run Face #2", "cleared run Face #2: by 16:26")
  both = each("closed run Face #2\n{mark}", "{mark}\nclosed run Face #2")
  expect read_one("{every_kind}\n{both}") == read_one("{every_kind}\nclosed run Face #2")
}

test "only a run that exists can be marked as cleared" {
  chair = "lift Chair: Base -> Top, 8 min, stops 16:30"
  expect mistakes_in("cleared run Chair\n{chair}") == [`a:1: there's no run named "Chair"`]
  line =
    each("cleared", "cleared run", "cleared Face", "cleared lift Chair", "cleared run: by 16:26")
  expect mistakes_in("{line}\n{chair}") == [`a:1: expected "cleared run NAME"`]
}

test "damaged input is read or refused, without a panic" (position: u16, new_byte: u8?) {
  var bytes = copy every_kind.bytes
  index = Int(position) % bytes.size
  if new_byte is some(byte) { bytes[index] = byte } else { bytes.truncate(index) }
  _ = read_one(bytes.utf8_lossy()) catch e { expect not e.mistakes.is_empty() }
}
