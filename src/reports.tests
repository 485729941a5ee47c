import ./markers { Kind, Marker }
import ./printouts
import ./samples { history_of }
import ./stages { Stage }

test "the run's bar is full, however short the run" {
  run = history_of(each("", "1ms", "5ms", "7s")).run
  expect chart(run, [], run.total()) == "=".repeat(chart_width)
}

test "a stage that takes no time at the very end is still drawn" {
  run = history_of("1s +extract").run
  expect chart(run.children[0], [], run.total()) == ".".repeat(chart_width - 1) + "="
}

test "the timeline shows returned time, and a missing end marker" {
  expect timeline(history_of("+extract 4s -extract +publish 1s")).lines() == [
    "0s  extract  starts with 50s",
    "4s  extract  ends after 4s, and returns 46s",
    "4s  publish  starts with 40s",
    "5s  publish  is closed with no end marker after 1s, and returns 39s",
    "5s  the run  ends with 1m35s unspent",
  ]
}

const flat_plan = "deadline: 10s\nload: 4s\npublish: 4s"
const regions_plan = "deadline: 10s\nemea: 4s\n  load: 2s\napac: 4s\n  load: 2s"

fn report_of(outline: Str, script: Str, outcome: Outcome) -> Text {
  history = history_of(script, outcome.is_success(), outline)
  report(Run { outcome, history, cleanup: :clean, held_up: 0s })
}

fn report_lines(outline: Str, script: Str, outcome: Outcome) -> List<Text> {
  report_of(outline, script, outcome).lines().map(line => copy line)
}

// The Result of each stage, in the plan's order.
fn results(outline: Str, script: Str, outcome: Outcome = :exited(1)) -> List<Text> {
  copy printouts.results(report_of(outline, script, outcome))[1..]
}

test "a second attempt that doesn't end is RESTARTED, however the run ends" {
  outcome: Outcome = each(
    :killed(9),
    :exited(0),
    :exited(3),
    :stopped(:out_of_time),
    :stopped(:interrupted(:term)),
    :stopped(:needs_terminal),
  )
  expect results(flat_plan, "+load -load +load", outcome)
    == ["RESTARTED", if outcome.is_success() { "no markers" } else { "not reached" }]
}

test "a second attempt that ends is complete, and its markers are reported" {
  script = "+load -load +load -load"
  expect results(flat_plan, script, :exited(3)) == ["complete", "not reached"]
  expect report_lines(flat_plan, script, :exited(3)).filter(line => line.contains("ignored")) == [
    "0s  load  start marker ignored: it, or the stage around it, was already over",
    "0s  load  end marker ignored: it wasn't running",
  ]
}

test "the last attempt decides, even if the run carries on" {
  expect results(flat_plan, "+load -load +load -load +load +publish -publish", :exited(0))
    == ["RESTARTED", "complete"]
}

test "just the nearest stage of a shared name is restarted" {
  expect results(regions_plan, "+emea +load -load -emea +apac +load -load +load")
    == ["complete", "complete", "CUT SHORT", "RESTARTED"]
}

test "with none nearby, the stage that ended last is restarted, even in the same millisecond" {
  expect results(regions_plan, "+apac +load -load -apac +emea +load -load -emea +load")
    == ["complete", "RESTARTED", "complete", "complete"]
}

test "an end marker for another stage of the same name doesn't finish a restart" {
  outline = "{regions_plan}\n  tax: 1s"
  script = "+emea +load -load +load -emea +apac {each("+load -load", "-load", "+tax -load")}"
  expect results(outline, script)[1] == "RESTARTED"
}

const whole_emea = "+emea +load -load -emea"

test "a crash in a parent's second attempt marks its own child, and not another of that name" {
  expect results(regions_plan, "{whole_emea} +emea +load")
    == ["RESTARTED", "RESTARTED", "not reached", "not reached"]
  expect results(regions_plan, "{whole_emea} +apac +load -load -apac +emea +load")
    == ["RESTARTED", "RESTARTED", "complete", "complete"]
}

test "a parent's second attempt doesn't complete a later stage that never ran" {
  expect results(regions_plan, "{whole_emea} {whole_emea}")
    == ["complete", "complete", "not reached", "not reached"]
}

test "a second attempt keeps to its own stages even if one between has no markers" {
  outline = "deadline: 9s\nemea: 4s\n banks: 2s\n  load: 1s\napac: 4s\n load: 2s"
  expect results(outline, "{whole_emea} +emea +load")
    == ["RESTARTED", "no markers", "RESTARTED", "not reached", "not reached"]
}

test "a second attempt with no end marker is over once another stage starts or ends" {
  script = each("+emea +apac +load -load -apac", "+apac +load +emea -load -apac")
  expect results(regions_plan, "{whole_emea} {script}")
    == ["RESTARTED", "complete", "complete", "complete"]
}

// One name is shared both between branches and between depths.
const shared_plan = """
  deadline: 100s
  emea: 40s
    banks: 20s
      load: 10s
    load: 10s
  apac: 40s
    load: 40s
  """

const shared_paths: List<Text> = [
  "emea", "emea/banks", "emea/banks/load", "emea/load", "apac", "apac/load",
]

const flawless = "+emea +banks +load -load -banks +load -load -emea +apac +load -load -apac"

type Progress = Int where 0 <= it <= 12  // a number of markers from the flawless run
type Name = emea | apac | banks | load
type Markers = List<(Kind, Name)> where it.size <= 12

fn word(kind: Kind, name: Name) -> Text {
  match kind {
    :start => "+{name.name}"
    :end => "-{name.name}"
    :skip => "~{name.name}"
  }
}

// The stage that a marker would mean if it came after `script`, provided that stage is over. This
// works from the stages that a crash at that point shows to have been running.
fn repeated_stage(script: Str, kind: Kind, name: Str, repeating: [Text]) -> Text? {
  history = history_of(script, false, shared_plan)
  all = findings.flatten(history.run)
  open = all.filter(ran => ran.ending == :cut_short)
  if repeating.map(path => "{path}/{name}").last_where(path => shared_paths.has(path))
      is some(child) {
    ends_another =
      kind == :end and not repeating.has(child) and open.any(ran => ran.stage.name == name)
    return if ends_another { none } else { child }
  }

  over = all
    .filter(ran => ran.ending != :cut_short and ran.stage.name == name)
    .map(ran => ran.stage.path)
  nearby = open.flat_map(ran => ran.stage.children)
  if nearby.last_where(stage => stage.name == name) is some(nearest) {
    is_over = is_skipped(history, nearest.path) or over.has(nearest.path)
    return if is_over { nearest.path } else { none }
  }

  can_start = open.any(ran => ran.unstarted.any(stage => stage.includes(name)))
  if kind == :start and can_start { return none }
  over.last() else shared_paths.first_where(
    path => "/{path}".ends_with("/{name}") and is_skipped(history, path)
  )
}

fn is_skipped(history: History, path: Str) -> Bool {
  history.skips.any(skip => "{path}/".starts_with("{skip.stage.path}/"))
}

fn is_running_after(script: Str, name: Str) -> Bool {
  findings.flatten(history_of(script, false, shared_plan).run)
    .any(ran => ran.ending == :cut_short and ran.stage.name == name)
}

fn stray_count(script: Str) -> Int {
  history_of(script, false, shared_plan).strays.listed.values().sum(seen => seen.count)
}

// The Result that a stage's first attempt earns it.
fn first_result(run: Statement, path: Str) -> Text? {
  all = findings.flatten(run)
  ran = try all.first_where(other => other.stage.path == path)
  match (ran.beginning, ran.ending) {
    (_, :cut_short) => "CUT SHORT"
    (:announced, :announced) => "complete"
    (:inferred, :announced) => "no start marker"
    (:announced, :unannounced) => "no end marker"
    (:inferred, :unannounced) => "no markers"
  }
}

test "wherever a run crashes, just the stages with an unfinished repeat are RESTARTED" (
  progress: Progress,
  extra: Markers,
) {
  var script = flawless.words().list()[..progress].join(" "), unfinished = Set<Text>()
  var repeating = List<Text>(), repeated = Set<Text>()
  for (kind, name) in extra {
    if kind != :skip and repeated_stage(script, kind, name.name, repeating) is some(path) {
      if kind == :start { _ = unfinished.add(path) } else { _ = unfinished.swap_remove(path) }
      if kind == :start or repeating.has(path) {
        repeating.retain(outer => path.starts_with("{outer}/"))
      }

      if kind == :start {
        repeating.push(path)
        _ = repeated.add(path)
      }
    } else if kind == :start and is_running_after(script, name.name) {
      repeating.clear()
    }

    earlier_strays = stray_count(script)
    script.add(" {word(kind, name)}")
    if kind != :skip and stray_count(script) == earlier_strays { repeating.clear() }

    history = history_of(script, false, shared_plan)
    shown = results(shared_plan, script, :killed(9))
    for at, path in shared_paths {
      if first_result(history.run, path) is some(earned) {
        expect shown[at] == if unfinished.has(path) { "RESTARTED" } else { earned }
      } else if is_skipped(history, path) {
        finished = if repeated.has(path) { "ran anyway" } else { "skipped" }
        expect shown[at] == if unfinished.has(path) { "RESTARTED" } else { finished }
      } else {
        expect shown[at] is "not reached" | "no markers"
      }
    }
  }
}

test "whatever the markers, a stage is complete only if the last of its own is an end" (
  printed: Markers,
) {
  outline = "deadline: 9s\nemea: 3s\napac: 3s\n  banks: 2s\n    load: 1s"
  shown = results(outline, printed.map(((kind, name)) => word(kind, name)).join(" "))
  for at, name in Name.all {
    has_ended =
      printed.last_where(marker => marker.1 == name and marker.0 != :skip) is some((:end, _))
    expect shown[at] != "complete" or has_ended
  }
}

// No name is shared here, so each marker can only be for one stage.
test "whatever is skipped, and whichever markers are late, no unfinished work is hidden" (
  skips: Markers,
  in_time: Markers,
  late: Markers,
) {
  outline = "deadline: 9s\nemea: 3s\napac: 3s\n  banks: 2s\n    load: 1s"
  var tracker = tracking.Tracker(history_of("", true, outline).run.stage)
  timely = skips.filter(marker => marker.0 == :skip) + in_time
  for (kind, name) in timely { tracker.apply(Marker { kind, name: name.name }) }
  for (kind, name) in late { tracker.apply_late(Marker { kind, name: name.name }) }

  run = Run { outcome: :killed(9), history: tracker.finish(false), cleanup: :clean, held_up: 0s }

  shown = copy printouts.results(report(run))[1..]
  heeded = timely.filter(marker => marker.0 != :skip) + late.filter(marker => marker.0 == :start)
  for at, name in Name.all {
    kinds = heeded.filter(marker => marker.1 == name).map(marker => marker.0)
    if kinds.last() == :start {
      expect shown[at] is not "complete" | "skipped" | "ran anyway"
    }

    if shown[at] == "skipped" { expect not kinds.has(:start) }
    if shown[at] == "ran anyway" { expect kinds.has(:start) }
  }
}

// A command's next move: it starts that child of the stage that it's in, or else ends the stage.
type Move = Int where 0 <= it <= 2
type Moves = List<Move> where it.size <= 24

// This knows which stage the command is really in, so it needs no rule for what a name means.
test "whatever a command repeats, and wherever it crashes, just its finished work is complete" (
  moves: Moves,
) {
  outline = "{shared_plan}\nload: 10s"  // With three children, the run itself never ends.
  var inside: List<Stage> = [history_of("", true, outline).run.stage], script = ""
  var starts = Map<Text, Int>(), timed = Set<Text>()
  for move in moves {
    current = copy inside[inside.size - 1]
    if current.children.get(move) is some(child) {
      script.add(" +{child.name}")
      inside.push(child)
      starts.increment(child.path)
      if inside[1..].all(stage => starts.get(stage.path) == 1) { _ = timed.add(child.path) }
    } else {
      script.add(" -{current.name}")
      _ = inside.pop()
    }

    shown = results(outline, script, :killed(9))
    for at, path in shared_paths + ["load"] {
      is_finished = timed.has(path) and not inside.any(stage => stage.path == path)
      expect (shown[at] == "complete") == is_finished
    }
  }
}

// The command tries a region, and prints this many of its four markers. Then it goes on to its next
// try, even if that one crashed.
type Region = emea | apac
type Reach = Int where 1 <= it <= 4
type Tries = List<(Region, Reach)> where it.size <= 10

test "however a command crashes and retries, each stage goes by its own last attempt" (
  tries: Tries,
) {
  var script = "", last_marker = Map<Text, Kind>()
  for (region, reach) in tries {
    load = "{region.name}/load"
    markers: List<(Kind, Text)> = [
      (:start, region.name),
      (:start, load),
      (:end, load),
      (:end, region.name),
    ]
    for (kind, path) in markers[..reach] {
      script.add(" {if kind == :start { "+" } else { "-" }}{path.cut('/').1 else path}")
      last_marker[path] = kind
    }

    shown = results(regions_plan, script, :killed(9))
    for at, path in ["emea", "emea/load", "apac", "apac/load"] {
      match last_marker.get(path) {
        some(:start) =>
          expect shown[at] is "RESTARTED" | "CUT SHORT" | "no end marker" | "no markers"
        some(_) => expect shown[at] is "complete" | "no end marker" | "no markers"
        none => expect shown[at] is "not reached" | "no markers"
      }
    }
  }
}

// The lines that say which stages took too long.
fn blame(outline: Str, script: Str, outcome: Outcome = :exited(0)) -> List<Text> {
  report_lines(outline, script, outcome)
    .filter(line => line.starts_with("Over budget") or line.starts_with("Used up the deadline"))
}

test "a parent whose children have all its budget isn't over it for doing some work itself" {
  outline = "deadline: 10s\nextract: 10s\n  ledgers: 10s"
  expect blame(outline, "100ms +extract 100ms +ledgers 1s -ledgers -extract") == []
}

test "a slow stage is over budget, and the stages around it that kept to theirs aren't" {
  outline = "deadline: 10s\nextract: 10s\n  ledgers: 100ms\n  feeds: 9900ms"
  expect blame(outline, "100ms +extract 100ms +ledgers 1s -ledgers +feeds -feeds -extract")
    == ["Over budget: extract/ledgers, whose own work took 1s, 0.900s more than planned."]
}

test "a stage can use up the deadline while it's within its budget" {
  outline = "deadline: 5s\nextract: 5s\n  ledgers: 4s minimum 2s"
  expect blame(outline, "100ms +extract 8s", :stopped(:out_of_time))
    == ["Used up the deadline: extract, whose own work took 2.900s, 1.900s more than planned."]
}

test "a stage that hangs with nothing to borrow is blamed, and not the run for starting up" {
  expect blame("deadline: 5s\nload: 5s", "1ms +load 9s", :stopped(:out_of_time))
    == ["Used up the deadline: load, whose own work took 4.999s, and wasn't finished."]
}

test "the run is blamed if it's stopped within its plan, and outside any stage" {
  expect blame("deadline: 3s\nload: 2s minimum 2s", "8s", :stopped(:out_of_time))
    == ["Used up the deadline: the run, whose own work took 1s, and wasn't finished."]
}

test "an overrun is blamed only if it's at least a hundredth of the stopped stage's own time" {
  expect blame(
    "deadline: 1110ms\nfetch: 100ms\nload: 1s",
    "+fetch 110ms +load 9s",
    :stopped(:out_of_time),
  ) == ["Used up the deadline: fetch, whose own work took 0.110s, 0.010s more than planned."]
  expect blame(
    "deadline: 1111ms\nfetch: 100ms\nload: 1s",
    "+fetch 110ms +load 9s",
    :stopped(:out_of_time),
  )
    == [
      "Used up the deadline: load, whose own work took 1.001s, 0.001s more than planned.",
      "Over budget: fetch, whose own work took 0.110s, 0.010s more than planned.",
    ]
}

// Tries every mix of a few lengths, so that each total falls below, on and just above its budget.
test "just the stages whose own work and total both ran over are over budget, worst first" {
  outline = "deadline: 8ms\nouter: 4ms\n  inner: 2ms"
  in_run = each(0, 1, 5)
  in_outer = each(0..=5)
  in_inner = each(0..=5)
  script = "{in_run}ms +outer {in_outer}ms +inner {in_inner}ms -inner -outer"

  // The deadline cuts the later ones short.
  outer = min(in_outer, 8 - in_run)
  inner = min(in_inner, 8 - in_run - outer)
  stages: List<(Str, Int, Bool)> = [
    ("the run", in_run - 4, false),
    ("outer", outer - 2, outer + inner > 4),
    ("outer/inner", inner - 2, inner > 2),
  ]

  is_stopped = in_run + in_outer + in_inner > 8
  var expected = List<Text>()
  for (path, own_excess, is_total_over) in stages.sorted_by(stage => -stage.1) {
    if own_excess <= 0 { break }
    if is_stopped and expected.is_empty() {
      expected.push("Used up the deadline: {path}")
    } else if is_total_over {
      expected.push("Over budget: {path}")
    }
  }

  lines = blame(outline, script, if is_stopped { :stopped(:out_of_time) } else { :exited(0) })
  expect lines.map(line => copy line.cut(',').0) == expected
}

fn last_line(outcome: Outcome, cleanup: Cleanup = :clean, held_up: Duration = 0s) -> Text? {
  history = history_of("+load 1s", outcome.is_success(), flat_plan)
  verdict(Run { outcome, history, cleanup, held_up }).last()
}

test "the verdict says how the command died" {
  expect last_line(:killed(11)) == "The command was killed by SIGSEGV in load after 1s of 10s."
  expect last_line(:killed(32)) == "The command was killed by signal 32 in load after 1s of 10s."
  expect last_line(:stopped(:interrupted(:hup)))
    == "The run was interrupted by SIGHUP in load after 1s of 10s."
}

test "processes that couldn't be killed are reported, and so is a hold-up of a second" {
  expect last_line(:exited(0), cleanup: :may_be_running)
    == "Some of the command's processes couldn't be killed, and may still be running."
  expect last_line(:exited(0), held_up: 999ms) == "The command succeeded after 1s of 10s."
  expect last_line(:exited(0), held_up: 1s)
    == "A slow reader of the output held the run up for as much as 1s."
}

test "if the outcome is unknown, so are just the stages that would be not reached" {
  expect results(regions_plan, "+emea", :unknown) == ["CUT SHORT", "unknown", "unknown", "unknown"]
  expect results(regions_plan, "+apac", :unknown)
    == ["no markers", "no markers", "CUT SHORT", "unknown"]
  expect last_line(:unknown) == "The record ends in load after 1s of 10s, so the rest is unknown."
}

test "skips keep their places in the timeline, even within one millisecond" {
  expect timeline(history_of("+extract +ledgers 20s ~publish ~check 1s -ledgers")).lines()[..5] == [
    " 0s  extract          starts with 50s",
    " 0s  extract/ledgers  starts with 20s",
    "20s  publish          is skipped, and returns 30s",
    "20s  extract/check    is skipped, and returns 10s",
    "20s  extract/ledgers  borrows 1s from extract",
  ]
  expect timeline(history_of("+publish ~extract ~check -publish")).lines()[..4] == [
    "0s  publish        starts with 40s",
    "0s  extract        is skipped, and returns 15s",
    "0s  publish/check  is skipped",
    "0s  publish        ends after 0s, and returns 40s",
  ]
}

test "a skip makes nothing out of order, and doesn't change which others are not reached" {
  expect results(flat_plan, "~publish") == ["not reached", "skipped"]
  expect results(flat_plan, "+publish ~load") == ["skipped", "CUT SHORT"]
  script = each("~publish +load -load", "+publish -publish ~load")
  expect not report_lines(flat_plan, script, :exited(0)).has("Marker problems")
}

test "a skip marker doesn't restart a stage, clear a restart or end a repeat" {
  expect results(flat_plan, "+load -load ~load")[0] == "complete"
  expect results(flat_plan, "+load -load +load ~load")[0] == "RESTARTED"
  expect results("{regions_plan}\ntax: 1s", "{whole_emea} +emea ~tax +load")
    == ["RESTARTED", "RESTARTED", "not reached", "not reached", "skipped"]
  expect results("{regions_plan}\nload: 1s", "{whole_emea} +emea ~load")[4] == "not reached"
}

test "a skipped stage that runs after all is reported, and isn't taken for another" {
  script = "~emea +emea +load -load -emea"
  expect results(regions_plan, script) == ["ran anyway", "ran anyway", "not reached", "not reached"]
  expect report_lines(regions_plan, script, :exited(1)).filter(line => line.contains("ignored"))
    == [
      "0s  emea  start marker ignored: it, or the stage around it, was already over",
      "0s  load  start marker ignored: it, or the stage around it, was already over",
      "0s  load  end marker ignored: it wasn't running",
      "0s  emea  end marker ignored: it wasn't running",
    ]
  expect results(regions_plan, "{script} +apac +load")[2..] == ["CUT SHORT", "CUT SHORT"]
  expect results(regions_plan, "{whole_emea} +apac ~load +load")
    == ["complete", "complete", "CUT SHORT", "RESTARTED"]
}

test "a marker with no other stage means the plan's first skipped one of its name" {
  skips = each("~emea ~apac", "~apac ~emea")
  expect results(shared_plan, "{skips} +load")
    == ["skipped", "skipped", "RESTARTED", "skipped", "skipped", "skipped"]
  expect results(shared_plan, "{skips} +load +apac -load")[2..]
    == ["RESTARTED", "skipped", "RESTARTED", "skipped"]
  expect results(regions_plan, "{skips} +load -load")[..2] == ["skipped", "ran anyway"]
  expect results(regions_plan, "{skips} +load -load +load")[..2] == ["skipped", "RESTARTED"]
  expect results(regions_plan, "~emea +apac +load -load -apac +load")
    == ["skipped", "skipped", "complete", "RESTARTED"]
}
