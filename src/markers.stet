// Recognizes the lines that announce that a stage starts, ends or is skipped.
//
// A line is read in two passes, which differ in how much text a `*` may take.
// 1. In the tight pass, each `*` takes as little as it can. That leaves one place for the name, so
//    this pass can find a name that the plan lacks, and a misspelled marker is reported.
// 2. If that names no stage, the loose pass lets each `*` take any text. Under "*:{stage} done", it
//    finds tax in "INFO:root:tax done", where the tight pass finds "root:tax". Nearly any part of a
//    line could be the name this way, so it looks only for the plan's names.
//
// The loose pass can't go first, since it would take "02:03 Finished tax" for "* {stage}" as
// readily as for "* Finished {stage}".

part markers/tight, markers/loose

pub type Kind = start | end | skip
pub data Marker { kind: Kind, name: Text }

pub data Patterns { start: Pattern, end: Pattern, skip: Pattern? = none, stage_names: List<Text> }

pub fn Patterns.standard(take stage_names: List<Text>) -> Patterns {
  Patterns { start: Pattern.name_after("BEGIN "), end: Pattern.name_after("END "), stage_names }
}

pub fn Patterns.recognize(self, line: Str) -> Marker? {
  trimmed = line.trim()
  tight = @best_reading((pattern, kind) => pattern.read_tightly(kind, trimmed, @stage_names))
  best = try if tight?.names_stage == true {
    tight
  } else {
    @best_reading((pattern, kind) => pattern.read_loosely(kind, line, @stage_names)) else tight
  }

  Marker { kind: best.kind, name: best.name }
}

// What one pattern makes of a line. Each pass has its own ranks, and the lowest is the best.
type Reading { kind: Kind, name: Str, names_stage: Bool, rank: (Int, Int) }

// A start wins a tie, since that can't make a stage look complete, and a skip loses one.
fn Patterns.best_reading(self, read_as: fn(Pattern, Kind) -> Reading?) -> Reading? {
  best = better(read_as(@start, :start), read_as(@end, :end))
  if @skip is some(pattern) { better(best, read_as(pattern, :skip)) } else { best }
}

fn better(first: Reading?, second: Reading?) -> Reading? {
  if (first, second) is (some(a), some(b)) and b.rank < a.rank { second } else { first else second }
}

// The shape of a whole line, such as "[*] Finished {stage} in *".
pub type Pattern { prefix: Text, gaps: List<Gap> }

// A `*` or the `{stage}`, and the fixed text that follows it.
type Gap { is_name: Bool, until: Text }

pub table BadPattern | message: Str {
  needs_one_name     | `a marker needs exactly one {stage}`
  gaps_touch         | `a marker needs some text between a * and the next * or {stage}`
}

const name_gap = `{stage}`

pub fn Pattern.new(text: Str) -> Pattern {
  var prefix = "", gaps = List<Gap>()
  for side, part in text.split_text(name_gap).list() {
    for at, fixed in part.split('*').list() {
      if side == 0 and at == 0 {
        prefix = fixed
      } else {
        gaps.push(Gap { is_name: at == 0, until: fixed })
      }
    }
  }

  if gaps.count(gap => gap.is_name) != 1 { fail BadPattern.needs_one_name }
  if gaps[..gaps.size - 1].any(gap => gap.until.is_empty()) { fail BadPattern.gaps_touch }
  Pattern { prefix, gaps }
}

fn Pattern.name_after(prefix: Str) -> Pattern {
  Pattern { prefix, gaps: [Gap { is_name: true, until: "" }] }
}
