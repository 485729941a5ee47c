// The second pass, in which each `*` takes any text or none. It reads the line as bytes, since its
// search for a name moves on a byte at a time, and may stop inside a character.
part of markers

// The leftmost of the plan's names that fit ranks first, and then the longest.
fn Pattern.read_loosely(self, kind: Kind, line: [u8], planned: [Text]) -> Reading? {
  (from, until) = try @room_for_name(line)
  readings = planned.filter_map(name => {
    var at = from + try line[from..until].find_bytes(name)
    while not @has_name_at(line, at, at + name.size, from, until) {
      at += 1 + try line[at + 1..until].find_bytes(name)
    }

    Reading { kind, name, names_stage: true, rank: (at, -name.size) }
  })

  readings.min_by(reading => reading.rank)
}

fn Pattern.name_position(self) -> Size {
  @gaps.find_where(gap => gap.is_name) else panic("a pattern has a name")
}

// The part of the line that's left when each `*` takes as little as it can. Spaces around the line
// are dropped only next to fixed text, since an empty `*` needs the space that's beside it.
fn Pattern.room_for_name(self, line: [u8]) -> (Int, Int)? {
  suffix = @gaps[@gaps.size - 1].until
  var from = 0, until = line.size
  if not @prefix.is_empty() {
    from = line.size - (try line.trim_start().strip_prefix(@prefix)).size
  }

  if not suffix.is_empty() { until = (try line.trim_end().strip_suffix(suffix)).size }
  if from > until { return none }

  for gap in @gaps[..@name_position()] {
    from += (try line[from..until].find_bytes(gap.until)) + gap.until.size
  }

  for gap in reverse @gaps[@name_position()..@gaps.size - 1] {
    until = from + try line[from..until].find_last_bytes(gap.until)
  }

  (from, until)
}

// On each side of the name, apart from spaces, comes either the edge of its room, or the fixed text
// that parts it from a `*`, which takes the rest.
fn Pattern.has_name_at(self, line: [u8], start: Int, end: Int, from: Int, until: Int) -> Bool {
  position = @name_position()
  (line[from..start].trim_end().is_empty()
      or (position > 0 and ends_with_padded(line[..start], @gaps[position - 1].until)))
    and (line[end..until].trim_start().is_empty()
      or (position < @gaps.size - 1 and starts_with_padded(line[end..], @gaps[position].until)))
}

// Whether the text ends with `fixed` and then any spaces. `fixed` may have spaces of its own.
fn ends_with_padded(text: [u8], fixed: Str) -> Bool {
  text.last_items(text.size - text.trim_end().size + fixed.size).contains(fixed)
}

fn starts_with_padded(text: [u8], fixed: Str) -> Bool {
  text.first_items(text.size - text.trim_start().size + fixed.size).contains(fixed)
}
