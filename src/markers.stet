// Recognizes the lines that announce that a stage starts, ends or is skipped.

pub type Kind = start | end | skip
pub data Marker { kind: Kind, name: Text }

// The shape of a whole line, such as "[*] Finished {stage} in *".
pub type Pattern { prefix: Text, gaps: List<Gap> }

// A `*` or the `{stage}`, and the fixed text that follows it.
type Gap { is_name: Bool, until: Text }

pub table BadPattern | message: Str {
  needs_one_name     | `a marker needs exactly one {stage}`
  gaps_touch         | `a marker needs some text between a * and the next * or {stage}`
}

const name_gap = `{stage}`

pub fn Pattern.new(text: Str) -> Pattern {
  var prefix = "", gaps = List<Gap>()
  for side, part in text.split_text(name_gap).list() {
    for at, fixed in part.split('*').list() {
      if side == 0 and at == 0 {
        prefix = fixed
      } else {
        gaps.push(Gap { is_name: at == 0, until: fixed })
      }
    }
  }

  if gaps.count(gap => gap.is_name) != 1 { fail BadPattern.needs_one_name }
  if gaps[..gaps.size - 1].any(gap => gap.until.is_empty()) { fail BadPattern.gaps_touch }
  Pattern { prefix, gaps }
}

fn Pattern.name_after(prefix: Str) -> Pattern {
  Pattern { prefix, gaps: [Gap { is_name: true, until: "" }] }
}

// Each gap takes as little as it can, except that the last reaches to the end of the line, and the
// name has to start with `stem`.
fn Pattern.shortest_name_in(self, line: Str, stem: Str = "") -> Text? {
  var rest = try line.strip_prefix(@prefix), name = ""
  for at, gap in @gaps {
    if gap.is_name { rest = try rest.trim_start().strip_prefix(stem) }
    (filling, after) = if at == @gaps.size - 1 {
      (try rest.strip_suffix(gap.until), some(""))
    } else {
      rest.cut_text(gap.until)
    }

    rest = try after
    if gap.is_name { name = stem + filling.trim_end() }
  }

  if name.is_empty() { none } else { name }
}

// Prefers the longest planned name that fits. Only the plan can say where the name stops in
// "Finished cash in transit in 2s".
fn Pattern.name_in(self, line: Str, planned: [Text]) -> Text? {
  var longest = try @shortest_name_in(line)
  for name in planned {
    if name.size > longest.size and @shortest_name_in(line, name) == name { longest = name }
  }

  longest
}

pub data Patterns { start: Pattern, end: Pattern, skip: Pattern? = none, stage_names: List<Text> }

pub fn Patterns.standard(take stage_names: List<Text>) -> Patterns {
  Patterns { start: Pattern.name_after("BEGIN "), end: Pattern.name_after("END "), stage_names }
}

pub fn Patterns.recognize(self, line: Str) -> Marker? {
  text = line.trim()
  var best: Marker? = none
  @try_pattern(@start, :start, text, edit best)
  @try_pattern(@end, :end, text, edit best)
  if @skip is some(pattern) { @try_pattern(pattern, :skip, text, edit best) }
  best
}

fn Patterns.try_pattern(self, pattern: Pattern, kind: Kind, line: Str, edit best: Marker?) {
  name = pattern.name_in(line, @stage_names) else return
  if not (best is some(rival) and @prefers_earlier(rival.name, name)) {
    best = Marker { kind, name }
  }
}

// If two patterns fit, as "== {stage}" and "== {stage} done" may, the one that names a stage wins,
// or else the one that explains more of the line. A tie goes to the one that was tried first. So a
// start wins it, since that can't make a stage look complete, and a skip loses it.
fn Patterns.prefers_earlier(self, earlier_name: Str, later_name: Str) -> Bool {
  @stage_names.has(earlier_name)
    or (not @stage_names.has(later_name) and earlier_name.size <= later_name.size)
}
