// The Results of stages that the command runs more than once.
import ./findings
import ./ledgers { Statement }
import ./markers { Kind, Marker }
import ./outcomes { Outcome }
import ./printouts
import ./reports { report }
import ./runs { Run }
import ./samples {
  flat_plan, history_of, regions_plan, report_lines, results, shared_plan, whole_emea,
}
import ./stages { Stage }
import ./tracking { History }

test "a second attempt that doesn't end is RESTARTED, however the run ends" {
  outcome: Outcome = each(
    :killed(9),
    :exited(0),
    :exited(3),
    :stopped(:out_of_time),
    :stopped(:interrupted(:term)),
    :stopped(:needs_terminal),
  )
  expect results(flat_plan, "+load -load +load", outcome)
    == ["RESTARTED", if outcome.is_success() { "no markers" } else { "not reached" }]
}

test "a second attempt that ends is complete, and its markers are reported" {
  script = "+load -load +load -load"
  expect results(flat_plan, script, :exited(3)) == ["complete", "not reached"]
  expect report_lines(flat_plan, script, :exited(3)).filter(line => line.contains("ignored")) == [
    "0s  load  start marker ignored: it, or the stage around it, was already over",
    "0s  load  end marker ignored: it wasn't running",
  ]
}

test "the last attempt decides, even if the run carries on" {
  expect results(flat_plan, "+load -load +load -load +load +publish -publish", :exited(0))
    == ["RESTARTED", "complete"]
}

test "just the nearest stage of a shared name is restarted" {
  expect results(regions_plan, "+emea +load -load -emea +apac +load -load +load")
    == ["complete", "complete", "CUT SHORT", "RESTARTED"]
}

test "with none nearby, the stage that ended last is restarted, even in the same millisecond" {
  expect results(regions_plan, "+apac +load -load -apac +emea +load -load -emea +load")
    == ["complete", "RESTARTED", "complete", "complete"]
}

test "an end marker for another stage of the same name doesn't finish a restart" {
  outline = "{regions_plan}\n  tax: 1s"
  script = "+emea +load -load +load -emea +apac {each("+load -load", "-load", "+tax -load")}"
  expect results(outline, script)[1] == "RESTARTED"
}

test "a crash in a parent's second attempt marks its own child, and not another of that name" {
  expect results(regions_plan, "{whole_emea} +emea +load")
    == ["RESTARTED", "RESTARTED", "not reached", "not reached"]
  expect results(regions_plan, "{whole_emea} +apac +load -load -apac +emea +load")
    == ["RESTARTED", "RESTARTED", "complete", "complete"]
}

test "a parent's second attempt doesn't complete a later stage that never ran" {
  expect results(regions_plan, "{whole_emea} {whole_emea}")
    == ["complete", "complete", "not reached", "not reached"]
}

test "a second attempt keeps to its own stages even if one between has no markers" {
  outline = "deadline: 9s\nemea: 4s\n banks: 2s\n  load: 1s\napac: 4s\n load: 2s"
  expect results(outline, "{whole_emea} +emea +load")
    == ["RESTARTED", "no markers", "RESTARTED", "not reached", "not reached"]
}

test "a second attempt with no end marker is over once another stage starts or ends" {
  script = each("+emea +apac +load -load -apac", "+apac +load +emea -load -apac")
  expect results(regions_plan, "{whole_emea} {script}")
    == ["RESTARTED", "complete", "complete", "complete"]
}

const shared_paths: List<Text> = [
  "emea", "emea/banks", "emea/banks/load", "emea/load", "apac", "apac/load",
]

const flawless = "+emea +banks +load -load -banks +load -load -emea +apac +load -load -apac"

type Progress = Int where 0 <= it <= 12  // a number of markers from the flawless run
type Name = emea | apac | banks | load
type Markers = List<(Kind, Name)> where it.size <= 12

fn word(kind: Kind, name: Name) -> Text {
  match kind {
    :start => "+{name.name}"
    :end => "-{name.name}"
    :skip => "~{name.name}"
  }
}

// The stage that a marker would mean if it came after `script`, provided that stage is over. This
// works from the stages that a crash at that point shows to have been running.
fn repeated_stage(script: Str, kind: Kind, name: Str, repeating: [Text]) -> Text? {
  history = history_of(script, false, shared_plan)
  all = findings.flatten(history.run)
  open = all.filter(ran => ran.ending == :cut_short)
  if repeating.map(path => "{path}/{name}").last_where(path => shared_paths.has(path))
      is some(child) {
    ends_another =
      kind == :end and not repeating.has(child) and open.any(ran => ran.stage.name == name)
    return if ends_another { none } else { child }
  }

  over = all
    .filter(ran => ran.ending != :cut_short and ran.stage.name == name)
    .map(ran => ran.stage.path)
  nearby = open.flat_map(ran => ran.stage.children)
  if nearby.last_where(stage => stage.name == name) is some(nearest) {
    is_over = is_skipped(history, nearest.path) or over.has(nearest.path)
    return if is_over { nearest.path } else { none }
  }

  can_start = open.any(ran => ran.unstarted.any(stage => stage.includes(name)))
  if kind == :start and can_start { return none }
  over.last() else shared_paths.first_where(
    path => "/{path}".ends_with("/{name}") and is_skipped(history, path)
  )
}

fn is_skipped(history: History, path: Str) -> Bool {
  history.skips.any(skip => "{path}/".starts_with("{skip.stage.path}/"))
}

fn is_running_after(script: Str, name: Str) -> Bool {
  findings.flatten(history_of(script, false, shared_plan).run)
    .any(ran => ran.ending == :cut_short and ran.stage.name == name)
}

fn stray_count(script: Str) -> Int {
  history_of(script, false, shared_plan).strays.listed.values().sum(seen => seen.count)
}

// The Result that a stage's first attempt earns it.
fn first_result(run: Statement, path: Str) -> Text? {
  all = findings.flatten(run)
  ran = try all.first_where(other => other.stage.path == path)
  match (ran.beginning, ran.ending) {
    (_, :cut_short) => "CUT SHORT"
    (:announced, :announced) => "complete"
    (:inferred, :announced) => "no start marker"
    (:announced, :unannounced) => "no end marker"
    (:inferred, :unannounced) => "no markers"
  }
}

test "wherever a run crashes, just the stages with an unfinished repeat are RESTARTED" (
  progress: Progress,
  extra: Markers,
) {
  var script = flawless.words().list()[..progress].join(" "), unfinished = Set<Text>()
  var repeating = List<Text>(), repeated = Set<Text>()
  for (kind, name) in extra {
    if kind != :skip and repeated_stage(script, kind, name.name, repeating) is some(path) {
      if kind == :start { _ = unfinished.add(path) } else { _ = unfinished.swap_remove(path) }
      if kind == :start or repeating.has(path) {
        repeating.retain(outer => path.starts_with("{outer}/"))
      }

      if kind == :start {
        repeating.push(path)
        _ = repeated.add(path)
      }
    } else if kind == :start and is_running_after(script, name.name) {
      repeating.clear()
    }

    earlier_strays = stray_count(script)
    script.add(" {word(kind, name)}")
    if kind != :skip and stray_count(script) == earlier_strays { repeating.clear() }

    history = history_of(script, false, shared_plan)
    shown = results(shared_plan, script, :killed(9))
    for at, path in shared_paths {
      if first_result(history.run, path) is some(earned) {
        expect shown[at] == if unfinished.has(path) { "RESTARTED" } else { earned }
      } else if is_skipped(history, path) {
        finished = if repeated.has(path) { "ran anyway" } else { "skipped" }
        expect shown[at] == if unfinished.has(path) { "RESTARTED" } else { finished }
      } else {
        expect shown[at] is "not reached" | "no markers"
      }
    }
  }
}

test "whatever the markers, a stage is complete only if the last of its own is an end" (
  printed: Markers,
) {
  outline = "deadline: 9s\nemea: 3s\napac: 3s\n  banks: 2s\n    load: 1s"
  shown = results(outline, printed.map(((kind, name)) => word(kind, name)).join(" "))
  for at, name in Name.all {
    has_ended =
      printed.last_where(marker => marker.1 == name and marker.0 != :skip) is some((:end, _))
    expect shown[at] != "complete" or has_ended
  }
}

// No name is shared here, so each marker can only be for one stage.
test "whatever is skipped, and whichever markers are late, no unfinished work is hidden" (
  skips: Markers,
  in_time: Markers,
  late: Markers,
) {
  outline = "deadline: 9s\nemea: 3s\napac: 3s\n  banks: 2s\n    load: 1s"
  var tracker = tracking.Tracker(history_of("", true, outline).run.stage)
  timely = skips.filter(marker => marker.0 == :skip) + in_time
  for (kind, name) in timely { tracker.apply(Marker { kind, name: name.name }) }
  for (kind, name) in late { tracker.apply_late(Marker { kind, name: name.name }) }

  run = Run { outcome: :killed(9), history: tracker.finish(false), cleanup: :clean, held_up: 0s }

  shown = copy printouts.results(report(run))[1..]
  heeded = timely.filter(marker => marker.0 != :skip) + late.filter(marker => marker.0 == :start)
  for at, name in Name.all {
    kinds = heeded.filter(marker => marker.1 == name).map(marker => marker.0)
    if kinds.last() == :start {
      expect shown[at] is not "complete" | "skipped" | "ran anyway"
    }

    if shown[at] == "skipped" { expect not kinds.has(:start) }
    if shown[at] == "ran anyway" { expect kinds.has(:start) }
  }
}

// A command's next move: it starts that child of the stage that it's in, or else ends the stage.
type Move = Int where 0 <= it <= 2
type Moves = List<Move> where it.size <= 24

// This knows which stage the command is really in, so it needs no rule for what a name means.
test "whatever a command repeats, and wherever it crashes, just its finished work is complete" (
  moves: Moves,
) {
  outline = "{shared_plan}\nload: 10s"  // With three children, the run itself never ends.
  var inside: List<Stage> = [history_of("", true, outline).run.stage], script = ""
  var starts = Map<Text, Int>(), timed = Set<Text>()
  for move in moves {
    current = copy inside[inside.size - 1]
    if current.children.get(move) is some(child) {
      script.add(" +{child.name}")
      inside.push(child)
      starts.increment(child.path)
      if inside[1..].all(stage => starts.get(stage.path) == 1) { _ = timed.add(child.path) }
    } else {
      script.add(" -{current.name}")
      _ = inside.pop()
    }

    shown = results(outline, script, :killed(9))
    for at, path in shared_paths + ["load"] {
      is_finished = timed.has(path) and not inside.any(stage => stage.path == path)
      expect (shown[at] == "complete") == is_finished
    }
  }
}

// The command tries a region, and prints this many of its four markers. Then it goes on to its next
// try, even if that one crashed.
type Region = emea | apac
type Reach = Int where 1 <= it <= 4
type Tries = List<(Region, Reach)> where it.size <= 10

test "however a command crashes and retries, each stage goes by its own last attempt" (
  tries: Tries,
) {
  var script = "", last_marker = Map<Text, Kind>()
  for (region, reach) in tries {
    load = "{region.name}/load"
    markers: List<(Kind, Text)> = [
      (:start, region.name),
      (:start, load),
      (:end, load),
      (:end, region.name),
    ]
    for (kind, path) in markers[..reach] {
      script.add(" {if kind == :start { "+" } else { "-" }}{path.cut('/').1 else path}")
      last_marker[path] = kind
    }

    shown = results(regions_plan, script, :killed(9))
    for at, path in ["emea", "emea/load", "apac", "apac/load"] {
      match last_marker.get(path) {
        some(:start) =>
          expect shown[at] is "RESTARTED" | "CUT SHORT" | "no end marker" | "no markers"
        some(_) => expect shown[at] is "complete" | "no end marker" | "no markers"
        none => expect shown[at] is "not reached" | "no markers"
      }
    }
  }
}
