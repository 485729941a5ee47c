// Plays generated plans and commands, and compares the printed report with the model's.
import exec { Script, ScriptStep }
import unix { Machine }
import ./markers { Kind }
import ./model { Model, Node }
import ./plans
import ./printouts
import ./records
import ./replaying
import ./reports
import ./running { play_under }
import ./samples { marker_line }

with running

// With so few names and milliseconds, names are often shared and times often tie.
type Name = load | check | post | sign
type Few = Int where 0 <= it <= 3

// A stage's budget and its minimum are each this much more than its children's.
data Entry { indent: Few, name: Name, own_budget: Few, own_minimum: Few }
type Outline = List<Entry> where it.size <= 8

// `next` prints the next marker of a flawless run, and `lose` loses it. If that's a start,
// `skip_next` skips its stage instead. Then the time passes.
type Step = next | lose | skip_next | start(Name) | end(Name) | skip(Name)
type Steps = List<(Step, Few)> where it.size <= 16
type Pauses = List<Few> where it.size <= 16
type Markers = List<(Kind, Name)> where it.size <= 6
type Finale = succeed | crash | hang

fn nodes_of(outline: Outline, spare: Few) -> List<Node> {
  own_budget = spare + 1  // A plan has to leave time for the command to start.
  var nodes: List<Node> = [
    Node { name: "", path: "the run", parent: none, budget: own_budget, own_budget, minimum: 0 },
  ]
  var around: List<Size> = [0]
  for entry in outline {
    above = copy around[..min(entry.indent + 1, around.size)]
    parent = above[above.size - 1]
    name = entry.name.name
    path = (above[1..].map(at => nodes[at].name) + [name]).join("/")
    if above.any(at => nodes[at].name == name) or nodes.any(node => node.path == path) { continue }

    (budget, minimum) = (entry.own_budget, min(entry.own_minimum, entry.own_budget))
    for at in above {
      nodes[at].budget += budget
      nodes[at].minimum += minimum
    }

    around = above + [Size(nodes.size)]
    nodes.push(Node { name, path, parent, budget, own_budget: budget, minimum })
  }

  nodes
}

fn plan_text(nodes: [Node]) -> Text {
  var text = "deadline: {nodes[0].budget}ms\nskip marker: SKIP \{stage}"
  for node in nodes[1..] {
    indent = "  ".repeat(node.path.count("/"))
    text.add("\n{indent}{node.name}: {node.budget}ms minimum {node.minimum}ms")
  }

  text
}

// The markers inside this stage.
fn flawless(nodes: [Node], parent: Size) -> List<(Kind, Text)> {
  var markers = List<(Kind, Text)>()
  for at, node in nodes {
    if node.parent != parent { continue }
    markers.push((:start, node.name))
    markers.append(flawless(nodes, at))
    markers.push((:end, node.name))
  }

  markers
}

// The lines of one of the report's sections as the model writes them, without the chart.
fn rows_of(section: Str) -> List<Text> {
  printouts.cells(section).map(cells => cells.first_items(8).join("|"))
}

fn marker_of(step: Step, edit due: List<(Kind, Text)>) -> (Kind, Text)? {
  match step {
    :start(name) => (:start, name.name)
    :end(name) => (:end, name.name)
    :skip(name) => (:skip, name.name)
    :next => due.pop()
    :lose => {
      _ = due.pop()
      none
    }
    :skip_next => {
      (kind, name) = try due.pop()
      if kind == :end { return (kind, name) }
      while due.pop() is some(inside) and inside.1 != name {}
      (:skip, name)
    }
  }
}

// A command with `last_words` ignores SIGTERM, and one of its processes prints them five seconds
// on.
fn compare(nodes: List<Node>, steps: [(Step, Few)], finale: Finale, last_words: Markers?) {
  lingers = last_words is not none
  var model = Model(nodes), is_in_time = true, elapsed = 0, late = List<(Kind, Text)>()
  var script = List<ScriptStep>(), due = flawless(nodes, 0).reversed()
  for (step, pause) in steps {
    if marker_of(step, edit due) is some((kind, name)) {
      script.push(:stdout(marker_line(kind, name)))
      if is_in_time {
        model.apply(kind, name)
      } else if lingers or elapsed == model.now + 1 {
        late.push((kind, name))  // It's printed as the command is being stopped.
      }
    }

    if pause > 0 { script.push(:sleep(Duration.from_ms(pause))) }
    elapsed += pause
    for _ in 0..pause { is_in_time = is_in_time and model.tick() }
  }

  if finale == :hang or lingers {
    script.push(:sleep(if lingers { 5s } else { 1h }))
    while model.tick() {}
  }

  for (kind, name) in last_words else [] {
    script.push(:stdout(marker_line(kind, name.name)))
    late.push((kind, name.name))
  }

  if finale == :hang {
    is_in_time = false
  } else {
    Machine.ends_at = Clock.monotonic() + Duration.from_ms(elapsed)
  }

  model.note_late(late)
  model.finish(is_in_time and finale == :succeed)
  run_result = match (is_in_time, finale) {
    (false, _) => "STOPPED"
    (true, :succeed) => "exit 0"
    (true, _) => "exit 3"
  }

  code = if finale == :crash { 3 } else { 0 }
  report = report_of(nodes, Script { steps: script, code, ignores_signals: lingers })
  expect_agreement(report, model, run_result, is_in_time and lingers)
}

fn report_of(nodes: [Node], script: Script) -> Text {
  reports.report(play_under(plans.parse(plan_text(nodes)), script))
}

table headline(run_result: Str) -> Str {
  "STOPPED" => "With nothing left to borrow, the run was stopped"
  "exit 0"  => "The command succeeded"
  "exit 3"  => "The command failed with exit code 3"
  else      => "The record ends"
}

fn expect_agreement(report: Str, model: Model, run_result: Str, has_leftovers: Bool) {
  sections = printouts.sections(report)
  expect rows_of(sections[0]) == model.timeline()
  expect rows_of(sections[1]) == model.rows(run_result)
  problems = if sections.size == 4 { rows_of(sections[2]) } else { [] }
  expect problems.sorted() == model.marker_problems().sorted()
  var verdict = model.verdict(headline(run_result), run_result == "STOPPED")
  if has_leftovers {
    verdict.push("The command left processes running, which were stopped.")
  }

  expect sections.last() == verdict.join("\n")
}

test "the report agrees with the model, on any plan, markers and timing" (
  outline: Outline,
  spare: Few,
  steps: Steps,
  finale: Finale,
  last_words: Markers?,
) {
  compare(nodes_of(outline, spare), steps, finale, last_words)
}

// Generated plans are mostly shallow, so this one has three levels and shares names between them.
test "the report agrees with the model, from any point in a deep plan" (
  pauses: Pauses,
  steps: Steps,
  finale: Finale,
  last_words: Markers?,
) {
  entries: List<(Few, Name, Few, Few)> = [
    (0, :post, 2, 1),
    (1, :check, 3, 0),
    (2, :load, 2, 1),
    (2, :sign, 3, 1),
    (1, :load, 3, 2),
    (0, :sign, 1, 0),
    (1, :check, 2, 0),
    (2, :load, 3, 2),
  ]
  outline = entries.map(((indent, name, own_budget, own_minimum)) => Entry {
    indent,
    name,
    own_budget,
    own_minimum,
  })

  compare(nodes_of(outline, 3), pauses.map(pause => (Step.next, pause)) + steps, finale, last_words)
}

// The command itself ends between `own` and `leftovers`, if there are any.
test "a replay agrees with the model, on any plan and record" (
  outline: Outline,
  spare: Few,
  own: Steps,
  leftovers: Steps?,
) {
  nodes = nodes_of(outline, spare)
  var model = Model(nodes), due = flawless(nodes, 0).reversed()
  var lines = List<(Int, Text)>(), elapsed = 0
  for index, (step, pause) in own + (leftovers else []) {
    if index == own.size { lines.push((elapsed, "command ended")) }
    if marker_of(step, edit due) is some((kind, name)) {
      lines.push((elapsed, "{kind.name} {name}"))
    }

    elapsed += pause
  }

  ending = each("exit 0", "exit 3", "stopped", "")
  if ending != "" { lines.push((elapsed, ending)) }

  var is_in_time = true, has_ended = false
  for (at, event) in lines {
    while is_in_time and model.now < at { is_in_time = model.tick() }
    if not is_in_time { break }
    for kind in Kind.all {
      if event.strip_prefix("{kind.name} ") is some(name) { model.apply(kind, name) }
    }

    if event == "command ended" { has_ended = true }
  }

  var later = copy model
  is_stopped = not has_ended and (not is_in_time or (ending == "stopped" and not later.tick()))
  run_result = if is_stopped {
    "STOPPED"
  } else if ending.starts_with("exit") {
    ending
  } else {
    "UNKNOWN"
  }

  model.is_rest_unknown = run_result == "UNKNOWN"
  model.finish(run_result == "exit 0")

  record = records.parse(lines.map(((at, event)) => "{at}ms {event}\n").join(""))
  report = reports.report(replaying.replay(plans.parse(plan_text(nodes)).root, record))
  expect_agreement(report, model, run_result, has_ended and not is_in_time)
}

// Markers for `count` numbered names, each after a stem of some length. Number 0 is in the plan.
data Burst { kind: Kind, stem: Stem, first: Number, count: Number }
type Number = Int where 0 <= it <= 70
type Bursts = List<Burst> where it.size <= 6

table Stem   | text: Str | repeats: Size {
  short      | "invoice" | 1
  borderline | "é"       | 79
  long       | "reçu"    | 30
}

fn Stem.numbered(self, number: Int) -> Text { "{@text.repeat(@repeats)}{number}" }

test "a live run agrees with the model, however many of its markers name no stage" (
  bursts: Bursts,
) {
  var nodes = nodes_of([], 3)
  for stem in Stem.all {
    name = stem.numbered(0)
    nodes.push(Node { name, path: name, parent: 0, budget: 0, own_budget: 0, minimum: 0 })
  }

  var model = Model(nodes), script = List<ScriptStep>()
  for burst in bursts {
    for number in burst.first..burst.first + burst.count {
      script.push(:stdout(marker_line(burst.kind, burst.stem.numbered(number))))
      model.apply(burst.kind, burst.stem.numbered(number))
    }
  }

  model.finish(true)
  expect_agreement(report_of(nodes, Script { steps: script }), model, "exit 0", false)
}
