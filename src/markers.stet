// Recognizes the lines that announce that a stage starts, ends or is skipped.

pub type Kind = start | end | skip
pub data Marker { kind: Kind, name: Text }

// The shape of a whole line, such as "[*] Finished {stage} in *".
pub type Pattern { prefix: Text, gaps: List<Gap> }

// A `*` or the `{stage}`, and the fixed text that follows it.
type Gap { is_name: Bool, until: Text }

pub table BadPattern | message: Str {
  needs_one_name     | `a marker needs exactly one {stage}`
  gaps_touch         | `a marker needs some text between a * and the next * or {stage}`
}

const name_gap = `{stage}`

pub fn Pattern.new(text: Str) -> Pattern {
  var prefix = "", gaps = List<Gap>()
  for side, part in text.split_text(name_gap).list() {
    for at, fixed in part.split('*').list() {
      if side == 0 and at == 0 {
        prefix = fixed
      } else {
        gaps.push(Gap { is_name: at == 0, until: fixed })
      }
    }
  }

  if gaps.count(gap => gap.is_name) != 1 { fail BadPattern.needs_one_name }
  if gaps[..gaps.size - 1].any(gap => gap.until.is_empty()) { fail BadPattern.gaps_touch }
  Pattern { prefix, gaps }
}

fn Pattern.name_after(prefix: Str) -> Pattern {
  Pattern { prefix, gaps: [Gap { is_name: true, until: "" }] }
}

// Each gap takes as little as it can, except that the last reaches to the end of the line, and the
// name has to start with `stem`.
fn Pattern.shortest_name_in(self, line: Str, stem: Str = "") -> Text? {
  var rest = try line.strip_prefix(@prefix), name = ""
  for at, gap in @gaps {
    if gap.is_name { rest = try rest.trim_start().strip_prefix(stem) }
    (filling, after) = if at == @gaps.size - 1 {
      (try rest.strip_suffix(gap.until), some(""))
    } else {
      rest.cut_text(gap.until)
    }

    rest = try after
    if gap.is_name { name = stem + filling.trim_end() }
  }

  if name.is_empty() { none } else { name }
}

// Prefers the longest planned name that fits. Only the plan can say where the name stops in
// "Finished cash in transit in 2s".
fn Pattern.name_in(self, line: Str, planned: [Text]) -> Text? {
  var longest = try @shortest_name_in(line)
  for name in planned {
    if name.size > longest.size and @shortest_name_in(line, name) == name { longest = name }
  }

  longest
}

// One way to read a line, with the name at this position.
type Reading { at: Int, marker: Marker }

// Each planned name that fits with any text for each `*`, at the first place where it does.
fn Pattern.readings(self, kind: Kind, line: [u8], planned: [Text]) -> List<Reading> {
  (from, until) = @room_for_name(line) else return []
  planned.filter_map(name => {
    var at = from + try line[from..until].find_bytes(name)
    while not @has_name_at(line, at, at + name.size, from, until) {
      at += 1 + try line[at + 1..until].find_bytes(name)
    }

    Reading { at, marker: Marker { kind, name } }
  })
}

fn Pattern.name_position(self) -> Size {
  @gaps.find_where(gap => gap.is_name) else panic("a pattern has a name")
}

// The part of the line that's left when each `*` takes as little as it can. Spaces around the line
// are dropped only next to fixed text, since an empty `*` needs the space that's beside it.
fn Pattern.room_for_name(self, line: [u8]) -> (Int, Int)? {
  suffix = @gaps[@gaps.size - 1].until
  var from = 0, until = line.size
  if not @prefix.is_empty() {
    from = line.size - (try line.trim_start().strip_prefix(@prefix)).size
  }

  if not suffix.is_empty() { until = (try line.trim_end().strip_suffix(suffix)).size }
  if from > until { return none }

  for gap in @gaps[..@name_position()] {
    from += (try line[from..until].find_bytes(gap.until)) + gap.until.size
  }

  for gap in reverse @gaps[@name_position()..@gaps.size - 1] {
    until = from + try line[from..until].find_last_bytes(gap.until)
  }

  (from, until)
}

// On each side of the name, apart from spaces, comes either the edge of its room, or the fixed text
// that parts it from a `*`, which takes the rest.
fn Pattern.has_name_at(self, line: [u8], start: Int, end: Int, from: Int, until: Int) -> Bool {
  position = @name_position()
  (line[from..start].trim_end().is_empty()
      or (position > 0 and ends_with_padded(line[..start], @gaps[position - 1].until)))
    and (line[end..until].trim_start().is_empty()
      or (position < @gaps.size - 1 and starts_with_padded(line[end..], @gaps[position].until)))
}

// Whether the text ends with `fixed` and then any spaces. `fixed` may have spaces of its own.
fn ends_with_padded(text: [u8], fixed: Str) -> Bool {
  text.last_items(text.size - text.trim_end().size + fixed.size).contains(fixed)
}

fn starts_with_padded(text: [u8], fixed: Str) -> Bool {
  text.first_items(text.size - text.trim_start().size + fixed.size).contains(fixed)
}

pub data Patterns { start: Pattern, end: Pattern, skip: Pattern? = none, stage_names: List<Text> }

pub fn Patterns.standard(take stage_names: List<Text>) -> Patterns {
  Patterns { start: Pattern.name_after("BEGIN "), end: Pattern.name_after("END "), stage_names }
}

// A `*` takes more than it has to only if the line would otherwise name no stage.
pub fn Patterns.recognize(self, line: Str) -> Marker? {
  closest = @closest_fit(line)
  if closest is some(marker) and @stage_names.has(marker.name) { return closest }
  @earliest_stage(line) else closest
}

// Of the names that start earliest, the longest. A tie goes to a start, and then to an end.
fn Patterns.earliest_stage(self, line: Str) -> Marker? {
  var readings = @start.readings(:start, line, @stage_names)
  readings.append(@end.readings(:end, line, @stage_names))
  if @skip is some(pattern) { readings.append(pattern.readings(:skip, line, @stage_names)) }
  readings.min_by(reading => (reading.at, -reading.marker.name.size))?.marker
}

fn Patterns.closest_fit(self, line: Str) -> Marker? {
  text = line.trim()
  var best: Marker? = none
  @try_pattern(@start, :start, text, edit best)
  @try_pattern(@end, :end, text, edit best)
  if @skip is some(pattern) { @try_pattern(pattern, :skip, text, edit best) }
  best
}

fn Patterns.try_pattern(self, pattern: Pattern, kind: Kind, line: Str, edit best: Marker?) {
  name = pattern.name_in(line, @stage_names) else return
  if not (best is some(rival) and @prefers_earlier(rival.name, name)) {
    best = Marker { kind, name }
  }
}

// If two patterns fit, as "== {stage}" and "== {stage} done" may, the one that names a stage wins,
// or else the one that explains more of the line. A tie goes to the one that was tried first. So a
// start wins it, since that can't make a stage look complete, and a skip loses it.
fn Patterns.prefers_earlier(self, earlier_name: Str, later_name: Str) -> Bool {
  @stage_names.has(earlier_name)
    or (not @stage_names.has(later_name) and earlier_name.size <= later_name.size)
}
