fn patterns(start: Str, end: Str) -> Patterns {
  Patterns { start: Pattern(start), end: Pattern(end), stage_names: [] }
}

test "the standard markers are whole lines" {
  standard = Patterns.standard([])
  expect standard.recognize("BEGIN bank feeds") == Marker { kind: :start, name: "bank feeds" }
  expect standard.recognize("  END  clôture ") == Marker { kind: :end, name: "clôture" }
  expect standard.recognize(each("", "BEGIN", "END ", "ENDING x", "+ echo END x")) is none
}

test "a star passes over a timestamp or a duration" {
  logged = patterns(`[*] Starting {stage}...`, `[*] Finished {stage} in *`)
  expect logged.recognize("[Jan 8 10:00] Starting tax...") == Marker { kind: :start, name: "tax" }
  expect logged.recognize("[Jan 8 10:05] Finished tax in 5 min")
    == Marker { kind: :end, name: "tax" }
  expect logged.recognize(each("[] Starting tax", "[] Finished tax", "Starting tax...")) is none
}

test "when both patterns fit, the closer one wins" {
  expect patterns(`== {stage}`, `== {stage} done`).recognize("== tax done")
    == Marker { kind: :end, name: "tax" }
  expect patterns(`== {stage}...`, `== {stage}`).recognize("== tax...")
    == Marker { kind: :start, name: "tax" }
  expect patterns(`{stage}.`, `.{stage}`).recognize(".a.")?.kind == :start
}

test "a skip wins by naming a stage, or else by a shorter name, and loses any tie" {
  var all = Patterns { ..patterns(`== {stage}`, `-- {stage} *`), skip: Pattern(`* {stage} off`) }
  expect all.recognize("== tax off") == Marker { kind: :skip, name: "tax" }
  expect all.recognize("-- tax off") == Marker { kind: :end, name: "tax" }
  expect all.recognize("-- old tax off") == Marker { kind: :end, name: "old" }

  all.stage_names = ["old tax", "tax", "tax off"]
  expect all.recognize("== tax off") == Marker { kind: :start, name: "tax off" }
  expect all.recognize("-- old tax off") == Marker { kind: :end, name: "old tax" }
  expect all.recognize("== old tax off") == Marker { kind: :skip, name: "old tax" }
}

test "an unusable pattern is refused" {
  expect Pattern(each("", "BEGIN *", `{stage} {stage}`)) fails :needs_one_name
  expect Pattern(each(`*{stage}`, `go {stage}*`, `** {stage}`)) fails :gaps_touch
}

test "a recognized name comes from its line" (
  before: Text,
  after: Text,
  line: Text,
  planned: List<Text>,
) {
  pattern = Pattern("{before}{name_gap}{after}") catch _ { return }
  if pattern.name_in(line, planned) is some(name) { expect line.contains(name) }
}
