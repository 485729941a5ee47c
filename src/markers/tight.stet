// The first pass, in which each `*` takes as little text as it can.
part of markers

// If two patterns fit, as "== {stage}" and "== {stage} done" may, a stage's name ranks first, or
// else the shorter name, whose pattern explains more of the line.
fn Pattern.read_tightly(self, kind: Kind, line: Str, planned: [Text]) -> Reading? {
  name = try @name_in(line, planned)
  names_stage = planned.has(name)
  rank = if names_stage { (0, 0) } else { (1, name.size) }
  Reading { kind, name, names_stage, rank }
}

// Prefers the longest planned name that fits. Only the plan can say where the name stops in
// "Finished cash in transit in 2s".
fn Pattern.name_in(self, line: Str, planned: [Text]) -> Str? {
  var longest = try @shortest_name_in(line)
  for name in planned {
    if name.size > longest.size and @shortest_name_in(line, name) == name { longest = name }
  }

  longest
}

// Each gap takes as little as it can, except that the last reaches to the end of the line, and the
// name has to start with `stem`.
fn Pattern.shortest_name_in(self, line: Str, stem: Str = "") -> Str? {
  var rest = try line.strip_prefix(@prefix), name: Str = ""
  for at, gap in @gaps {
    if gap.is_name {
      name = rest.trim_start()
      rest = try name.strip_prefix(stem)
    }

    (filling, after) = if at == @gaps.size - 1 {
      (try rest.strip_suffix(gap.until), some(""))
    } else {
      rest.cut_text(gap.until)
    }

    rest = try after
    if gap.is_name { name = name[..stem.size + filling.trim_end().size] }
  }

  if name.is_empty() { none } else { name }
}
