import ./markers { Marker }

fn outline(stage: Stage) -> List<Text> {
  ["{stage.path} {stage.budget} {stage.minimum}"] + stage.children.flat_map(child => outline(child))
}

fn complaint(text: Str) -> Text {
  _ = parse(text) catch e {
    return if e.line_number is some(number) { "{number}: {e.message}" } else { e.message }
  }

  "accepted"
}

test "indentation nests the stages" {
  plan = parse("""
    # A comment
    deadline: 1m

    extract: 30s
      bank feeds: 10s minimum 2s
      check: 500ms
    publish: 20s   minimum 5s
        check: 1s minimum 1s
    """)
  expect outline(plan.root) == [
    "the run 60000 7000",
    "extract 30000 2000",
    "extract/bank feeds 10000 2000",
    "extract/check 500 0",
    "publish 20000 5000",
    "publish/check 1000 1000",
  ]
}

test "a plan can set its own markers" {
  plan = parse("\u{feff}deadline: 1s\r\nstart marker: ## go: \{stage}\r\n")
  expect plan.patterns.recognize("## go: tax")?.kind == :start
  expect plan.patterns.recognize("END tax")?.kind == :end
  expect plan.patterns.recognize("BEGIN tax") is none
}

test "a mistake in the settings is explained" {
  expect complaint("") == "it needs a line such as \"deadline: 2h\""
  expect complaint("deadline: 1s\ndeadline: 2s") == "2: the deadline is set twice"
  expect complaint("deadline: soon") == "1: \"soon\" isn't a time such as 250ms, 90s or 1h30m"
  expect complaint("deadline: 1s\nend marker: done") == "2: a marker needs exactly one \{stage}"
  expect complaint("deadline: 1s\nend marker: BEGIN \{stage}")
    == "the start marker and the end marker are the same"
}

test "there's no skip marker unless the plan sets one, and it has to differ from the others" {
  expect parse("deadline: 1s").patterns.skip is none
  expect parse("deadline: 1s\nskip marker: [*] Skipping \{stage}").patterns
      .recognize("[2] Skipping tax")
    == Marker { kind: :skip, name: "tax" }
  expect complaint("deadline: 1s\nskip marker: none") == "2: a marker needs exactly one \{stage}"
  expect complaint("deadline: 1s\nskip marker: END \{stage}")
    == "2: the skip marker is the same as the end marker"
  expect complaint("deadline: 1s\nskip marker: go \{stage}\nstart marker: go \{stage}")
    == "2: the skip marker is the same as the start marker"
}

test "a mistake in the outline is explained" {
  expect complaint("deadline: 9s\na 1s") == "2: expected a name and a colon, as in \"tax: 10m\""
  expect complaint("deadline: 9s\n: 1s") == "2: a stage needs a name"
  expect complaint("deadline: 9s\na: 1s\n\tb: 1s") == "3: indent with spaces, not tabs"
  expect complaint("deadline: 9s\na: 2s\n  b: 1s\n c: 1s")
    == "4: it doesn't line up with any stage above it"
  expect complaint("deadline: 9s\na: 1s\na: 1s") == "3: the name \"a\" is already taken"
  expect complaint("deadline: 9s\na/b: 1s\na: 1s\n b: 1s") == "4: the name \"a/b\" is already taken"
  expect complaint("deadline: 9s\nthe run: 1s") == "2: the name \"the run\" is already taken"
  expect complaint("deadline: 9s\na: 1s\n b: 1s\n  a: 1s")
    == "4: it's inside a stage of the same name"
}

test "a plan that promises more than it has is refused" {
  expect complaint("deadline: 9s\na: 5s\nb: 5s")
    == "1: the stages inside it have more time between them than it has"
  expect complaint("deadline: 9s\na: 5s minimum 6s") == "2: its minimum is more than its budget"
  expect complaint(each("deadline: 0s", "deadline: 9s\na: 9s minimum 9s"))
    == "1: after the minimums, it leaves no time for the command to start"
}

test "no text crashes the parser" (lines: List<Text>) {
  expect not complaint("deadline: 1h\n" + lines.join(": 1s\n")).is_empty()
}

type Label = a | b | a_slash_b | the_run
type Indent = Int where 0 <= it <= 2
type Outline = List<(Indent, Label)> where it.size <= 6

table label_text(label: Label) -> Str {
  :a         => "a"
  :b         => "b"
  :a_slash_b => "a/b"
  :the_run   => "the run"
}

fn paths(stage: Stage) -> List<Text> {
  [stage.path] + stage.children.flat_map(child => paths(child))
}

// Loans and restarts name stages by their paths, and the proofs take it that those are distinct.
test "a plan that's accepted has all its stages, and no two have the same path" (lines: Outline) {
  var text = "deadline: 1s", depth = -1
  for (indent, label) in lines {
    depth = min(indent, depth + 1)
    text.add("\n{" ".repeat(depth)}{label_text(label)}: 0s")
  }

  plan = parse(text) catch e {
    expect e.message.ends_with("is already taken") or e.message.ends_with("of the same name")
    return
  }

  expect Set.of(paths(plan.root)).size == lines.size + 1
}

// The patterns below have these words too.
type Word = cash | at | done
type Words = List<Word> where 1 <= it.size <= 3
type Names = List<Words> where it.size <= 6

fn printed(pattern: Str, name: Str) -> Text {
  pattern.replace("*", "10:00").replace(`{stage}`, name)
}

test "a stage's markers are read as its own, whatever the stages are called" (drawn: Names) {
  (start, end) = each(
    (`BEGIN {stage} *`, `END {stage} *`),
    (`[*] Starting {stage}...`, `[*] Finished {stage} at *`),
    (`== {stage}`, `== {stage} done`),
    (`* {stage} at * started`, `* {stage} done at * ok`),
  )
  names = Set.of(drawn.map(words => words.map(word => word.name).join(" "))).keys()
  outline = names.map(name => "{name}: 0s").join("\n")
  patterns = parse("deadline: 1s\nstart marker: {start}\nend marker: {end}\n{outline}").patterns
  for name in names {
    expect patterns.recognize(printed(start, name)) == Marker { kind: :start, name }

    // One stage's end marker may be the very line that starts another.
    line = printed(end, name)
    rival = names.first_where(other => printed(start, other) == line)
    expect patterns.recognize(line)
      == if rival is some(other) {
        Marker { kind: :start, name: other }
      } else {
        Marker { kind: :end, name }
      }
  }
}
