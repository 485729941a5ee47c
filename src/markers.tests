fn patterns(start: Str, end: Str) -> Patterns {
  Patterns { start: Pattern(start), end: Pattern(end), stage_names: [] }
}

test "the standard markers are whole lines" {
  standard = Patterns.standard([])
  expect standard.recognize("BEGIN bank feeds") == Marker { kind: :start, name: "bank feeds" }
  expect standard.recognize("  END  clôture ") == Marker { kind: :end, name: "clôture" }
  expect standard.recognize(each("", "BEGIN", "END ", "ENDING x", "+ echo END x")) is none
}

test "a star passes over a timestamp or a duration" {
  logged = patterns(`[*] Starting {stage}...`, `[*] Finished {stage} in *`)
  expect logged.recognize("[Jan 8 10:00] Starting tax...") == Marker { kind: :start, name: "tax" }
  expect logged.recognize("[Jan 8 10:05] Finished tax in 5 min")
    == Marker { kind: :end, name: "tax" }
  expect logged.recognize(each("[] Starting tax", "[] Finished tax", "Starting tax...")) is none
}

test "when both patterns fit, the closer one wins" {
  expect patterns(`== {stage}`, `== {stage} done`).recognize("== tax done")
    == Marker { kind: :end, name: "tax" }
  expect patterns(`== {stage}...`, `== {stage}`).recognize("== tax...")
    == Marker { kind: :start, name: "tax" }
  expect patterns(`{stage}.`, `.{stage}`).recognize(".a.")?.kind == :start
}

test "a skip wins by naming a stage, or else by a shorter name, and loses any tie" {
  var all = Patterns { ..patterns(`== {stage}`, `-- {stage} *`), skip: Pattern(`* {stage} off`) }
  expect all.recognize("== tax off") == Marker { kind: :skip, name: "tax" }
  expect all.recognize("-- tax off") == Marker { kind: :end, name: "tax" }
  expect all.recognize("-- old tax off") == Marker { kind: :end, name: "old" }

  all.stage_names = ["old tax", "tax", "tax off"]
  expect all.recognize("== tax off") == Marker { kind: :start, name: "tax off" }
  expect all.recognize("-- old tax off") == Marker { kind: :end, name: "old tax" }
  expect all.recognize("== old tax off") == Marker { kind: :skip, name: "old tax" }
}

test "an unusable pattern is refused" {
  expect Pattern(each("", "BEGIN *", `{stage} {stage}`)) fails :needs_one_name
  expect Pattern(each(`*{stage}`, `go {stage}*`, `** {stage}`)) fails :gaps_touch
}

test "a recognized name comes from its line" (
  before: Text,
  after: Text,
  line: Text,
  planned: List<Text>,
) {
  pattern = Pattern("{before}{name_gap}{after}") catch _ { return }
  if pattern.name_in(line, planned) is some(name) { expect line.contains(name) }
}

// With so few pieces, the text for a * or a name often contains the pattern's own.
table Piece | text: Str {
  space     | " "
  colon     | ":"
  spaced    | ": "
  letter    | "a"
  accented  | "é"
}

table Name  | text: Str {
  short     | "a"
  other     | "é"
  doubled   | "aa"
  two_words | "a é"
  repeated  | "é a a"
}

type Pieces = List<Piece> where it.size <= 3
type Stars = List<Piece> where it.size <= 2
data Shape { opening: Piece?, before: Stars, after: Stars, closing: Piece? }

// Each piece of `before` follows a *, and each of `after` comes before one. A plan trims it.
fn Shape.text(self) -> Text {
  before = @before.map(piece => "*{piece.text}").join("")
  after = @after.map(piece => "{piece.text}*").join("")
  whole = "{@opening?.text else ""}{before}{name_gap}{after}{@closing?.text else ""}"
  copy whole.trim()
}

// Tries every way. Here a ~ stands for any number of spaces.
fn fits(pattern: [u8], text: [u8]) -> Bool {
  first = pattern.first() else return text.is_empty()
  if first is '*' | '~' {
    return fits(pattern[1..], text)
      or (text.first() is some(byte) and (first == '*' or byte == ' ') and fits(pattern, text[1..]))
  }

  text.first() == first and fits(pattern[1..], text[1..])
}

fn fits_at(pattern: Str, line: [u8], at: Int, name: Str) -> Bool {
  rest = line[at..].strip_prefix(name) else return false
  sides = pattern.split_text(name_gap)
  fits("~{sides[0]}~", line[..at]) and fits("~{sides[1]}~", rest)
}

// The marker that NOTES.md says a line is, if that names a stage.
fn meaning(texts: [(Kind, Text)], planned: [Text], line: Str) -> Marker? {
  for (kind, text) in texts {
    if Pattern(text).name_in(line.trim(), planned) is some(name) and planned.has(name) {
      return Marker { kind, name }
    }
  }

  for at in 0..line.size {
    for name in planned.sorted_by(each => -each.size) {
      for (kind, text) in texts {
        if fits_at(text, line, at, name) { return Marker { kind, name } }
      }
    }
  }

  none
}

// The line is printed from one of the patterns, and may then have a piece added at either end.
test "a line is a marker for a stage just if it fits, whatever the text for each star" (
  start: Shape,
  end: Shape,
  skip: Shape,
  names: List<Name>,
  printed: Name,
  fillings: [Pieces; 4],
  margins: (Piece?, Piece?),
) {
  texts: List<(Kind, Text)> = [(:start, start.text()), (:end, end.text()), (:skip, skip.text())]
  planned = names.map(name => copy name.text)
  var line = texts[each(0..3)].1.replace(name_gap, printed.text)
  for filling in fillings {
    line = line.replace_first("*", filling.map(piece => piece.text).join(""))
  }

  line = "{margins.0?.text else ""}{line}{margins.1?.text else ""}"

  all = Patterns {
    ..patterns(start.text(), end.text()),
    skip: Pattern(skip.text()),
    stage_names: planned,
  }

  found = all.recognize(line)
  if meaning(texts, planned, line) is some(marker) {
    expect found == marker
  } else {
    expect found == Patterns { ..all, stage_names: [] }.recognize(line)
  }
}

test "a line that names a stage by its shortest reading keeps that meaning" {
  all = Patterns {
    ..patterns(`* {stage}`, `* Finished {stage}`),
    stage_names: ["tax", "sales tax"],
  }

  expect all.recognize("02:03 Finished tax") == Marker { kind: :end, name: "tax" }
  expect all.recognize("sales tax") == Marker { kind: :start, name: "tax" }
}

test "otherwise the earliest name wins, and then the longest" {
  all = Patterns {
    ..patterns(`* {stage} *`, `END {stage}`),
    stage_names: ["tax", "sales tax", "sales", "audit"],
  }

  expect all.recognize("Jan 8 sales tax started")?.name == "sales tax"
  expect all.recognize("Jan 8 tax after sales tax ")?.name == "tax"
  expect all.recognize("Jan 8 city tax started")?.name == "tax"
  expect all.recognize("Jan 8 syntax check")?.name == "8"
}
