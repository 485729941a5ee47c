// Reads a plan: the deadline, the markers' patterns, and the stages as an indented outline.
import ./markers { Pattern, Patterns }
import ./millis { Millis }
import ./stages { Stage }

const root_path = "the run"

pub data Plan { root: Stage, patterns: Patterns }
pub data BadPlan { line_number: Int?, message: Text }

// A line of the form "label: value".
type Line { number: Int, indent: Size, label: Text, value: Text }

fn Line.error(self, message: Str) -> BadPlan { BadPlan { line_number: @number, message } }

fn Line.is_setting(self) -> Bool {
  @indent == 0 and @label is "deadline" | "start marker" | "end marker" | "skip marker"
}

// Leaves out blank lines and comments.
fn split_lines(text: Str) -> List<Line> {
  var lines = List<Line>()
  for index, raw in text.trim_prefix("\u{feff}").lines() {
    number = index + 1
    if raw.is_blank() or raw.trim().starts_with("#") { continue }

    indent = raw.size - raw.trim_start().size
    if raw[..indent].has('\t') {
      fail BadPlan { line_number: number, message: "indent with spaces, not tabs" }
    }

    (label, some(value)) = raw.cut(':') else fail BadPlan {
      line_number: number,
      message: "expected a name and a colon, as in \"tax: 10m\"",
    }

    lines.push(Line { number, indent, label: label.trim(), value: value.trim() })
  }

  lines
}

fn parse_time(line: Line, text: Str) -> Millis {
  millis.parse(text.trim())
    else fail line.error("\"{text.trim()}\" isn't a time such as 250ms, 90s or 1h30m")
}

fn parse_pattern(line: Line) -> Pattern {
  Pattern(line.value) catch e { fail line.error(e.message) }
}

fn parse_patterns(settings: Map<Text, Line>, outline: [Line]) -> Patterns {
  var patterns = Patterns.standard(outline.map(line => line.label))
  if settings.get("start marker") is some(line) { patterns.start = parse_pattern(line) }
  if settings.get("end marker") is some(line) { patterns.end = parse_pattern(line) }
  if settings.get("skip marker") is some(line) {
    skip = parse_pattern(line)
    if skip == patterns.start {
      fail line.error("the skip marker is the same as the start marker")
    }

    if skip == patterns.end {
      fail line.error("the skip marker is the same as the end marker")
    }

    patterns.skip = skip
  }

  if patterns.start == patterns.end {
    fail BadPlan { line_number: none, message: "the start marker and the end marker are the same" }
  }

  patterns
}

// `inside` has the lines that are indented below `line`.
fn parse_stage(line: Line, inside: [Line], ancestors: List<Text>, edit paths: Set<Text>) -> Stage {
  if line.label.is_empty() { fail line.error("a stage needs a name") }

  // Both would be running at once, so an end marker could mean either.
  if ancestors.has(line.label) { fail line.error("it's inside a stage of the same name") }

  (budget_text, minimum_text) = line.value.cut_text(" minimum ")
  budget = parse_time(line, budget_text)
  minimum = minimum_text.map(text => parse_time(line, text))
  names = ancestors + [line.label]
  path = names.join("/")

  // Loans name stages by their paths, which a slash in a name could make the same.
  if not paths.add(path) { fail line.error("the name \"{path}\" is already taken") }

  children = parse_siblings(inside, names, edit paths)
  Stage(line.label, path, budget, minimum, children) catch e { fail line.error(e.message) }
}

fn parse_siblings(lines: [Line], ancestors: List<Text>, edit paths: Set<Text>) -> List<Stage> {
  var siblings = List<Stage>(), rest = lines
  while rest.first() is some(line) {
    if line.indent != lines[0].indent {
      fail line.error("it doesn't line up with any stage above it")
    }

    below = rest[1..]
    inside_count = below.find_where(other => other.indent <= line.indent) else below.size
    siblings.push(parse_stage(line, below[..inside_count], ancestors, edit paths))
    rest = below[inside_count..]
  }

  siblings
}

pub fn parse(text: Str) -> Plan {
  var settings = Map<Text, Line>(), outline = List<Line>()
  for line in split_lines(text) {
    if not line.is_setting() {
      outline.push(line)
    } else if settings.has(line.label) {
      fail line.error("the {line.label} is set twice")
    } else {
      settings[line.label] = line
    }
  }

  line = settings.get("deadline")
    else fail BadPlan { line_number: none, message: "it needs a line such as \"deadline: 2h\"" }
  deadline = parse_time(line, line.value)
  var paths = Set<Text>()
  paths.add(root_path)
  children = parse_siblings(outline, [], edit paths)
  root = Stage("", root_path, deadline, none, children) catch e { fail line.error(e.message) }
  if root.minimum == deadline {
    fail line.error("after the minimums, it leaves no time for the command to start")
  }

  Plan { root, patterns: parse_patterns(settings, outline) }
}
