import exec { Script, ScriptStep }
import queue
import sim
import unix { Machine }
import ./findings
import ./markers { Kind }
import ./plans
import ./samples
import ./statuses

with running

fn play(script: Script) -> Run { play_under(plans.parse(samples.plan), script) }

test "markers are timed as they arrive, on either stream" {
  played = play(Script {
    steps: [:sleep(1s), :stdout("BEGIN extract\nEND "), :sleep(2s), :stderr("extract\n")],
  })

  extract = played.history.run.children[0]
  expect (extract.started_at, extract.ended_at) == (1000, 3000) and extract.ending == :announced
  expect played.outcome == :exited(0) and played.cleanup == :clean
}

test "a silent stage is stopped once only the minimums are left" {
  began = Clock.monotonic()
  played = play(Script { steps: [:stdout("BEGIN extract\nBEGIN ledgers\n"), :sleep(1h)] })
  expect played.outcome == :stopped(:out_of_time) and played.history.run.total() == 60_000
  expect Clock.monotonic() - began == 60_001ms and Exec.signals[0] == :term
}

test "a skip puts off the stop by its stage's minimum" {
  began = Clock.monotonic()
  steps: List<ScriptStep> = [
    :stdout("BEGIN ledgers\n"),
    :sleep(60s),
    :stdout("SKIP publish\n"),
    :sleep(1h),
  ]
  played = play(Script { steps })
  expect played.outcome == :stopped(:out_of_time) and played.history.run.total() == 90_000
  expect Clock.monotonic() - began == 90_001ms
}

test "a skip with no line break counts only if the command succeeds" {
  code = each(0, 1)
  expect play(Script { code, steps: [:stdout("SKIP publish")] }).history.skips.size == 1 - code
}

test "a marker at the cutoff is in time, and a later one isn't" {
  delay = each(60_000ms, 60_001ms)
  played =
    play(Script { steps: [:stdout("BEGIN ledgers\n"), :sleep(delay), :stdout("END ledgers\n")] })
  expect (played.history.run.children[0].children[0].ending == :announced) == (delay == 60s)
  expect played.outcome.is_success() == (delay == 60s)
}

test "a command that won't stop is killed, and its markers no longer count" {
  steps: List<ScriptStep> = [
    :stdout("BEGIN extract\n"),
    :sleep(56s),
    :stdout("END extract\n"),
    :sleep(1h),
  ]
  played = play(Script { steps, ignores_signals: true })
  expect played.cleanup == :killed_after_grace
  expect played.history.run.children[0].ending == :cut_short
}

test "a last line with no line break counts only if the command succeeds" {
  code = each(0, 1)
  played = play(Script { code, steps: [:stdout("BEGIN extract\nEND extract")] })
  expect played.history.run.children[0].ending == if code == 0 { :announced } else { :cut_short }
}

test "an interruption is passed on, and Ctrl-Z is ignored" {
  signal: SignalKind = each(:int, :term, :hup, :quit)
  Signals.after(1s, :tstp)
  Signals.after(2s, signal)
  played = play(Script { steps: [:stdout("BEGIN extract\n"), :sleep(1h)] })
  expect played.outcome == :stopped(:interrupted(signal)) and Exec.signals[0] == signal
  expect played.history.run.children[0].ending == :cut_short
}

test "if the command dies or hangs, the deadline holds and only ended stages are complete" {
  steps: List<ScriptStep> = [
    :stdout("BEGIN extract\n"),
    :sleep(5s),
    :stdout("END extract\nBEGIN publish\n"),
    :sleep(5s),
    :stdout("END publish\n"),
  ]
  Exec.register("close", Script { steps })
  simulate(() => {
    LiveRun { run: played, output_error, .. } = run(plans.parse(samples.plan), job()) catch _ {
      return
    }

    expect played.history.run.total() <= 100_000
    if output_error is not none { return }

    printed = Stdout.write_unbuffered.calls.flat_map(call => copy call.args.data)
    for ran in played.history.run.children {
      if ran.ending == :announced { expect printed.contains("END {ran.stage.name}\n") }
    }
  })
}

test "a command that dies just after its markers has them counted, and no more" {
  Exec.wait.answer_next(:killed(9))
  played =
    play(Script { steps: [:stdout("BEGIN extract\nBEGIN ledgers\nEND ledgers\nEND extract")] })
  extract = played.history.run.children[0]
  expect played.outcome == :killed(9) and played.outcome.exit_code() == 137
  expect (extract.ending, extract.children[0].ending) == (:cut_short, :announced)
}

test "a command that's paused for the terminal is stopped, and its markers no longer count" {
  Exec.wait.answer_next(:stopped(21))
  played = play(Script { steps: [:sleep(1s), :stdout("BEGIN extract\n")], ignores_signals: true })
  expect played.outcome == :stopped(:needs_terminal) and Exec.signals[0] == :term
  expect played.history.run.children.is_empty()
}

test "a stop that doesn't end the command isn't passed off as clean" {
  Exec.wait.answer_next(:stopped(21))
  Exec.wait.answer_next(:timed_out)
  played = play(Script { steps: [:sleep(1h)], ignores_signals: true })
  expect played.cleanup == :may_be_running
}

test "an interruption that races the markers and the exit never makes a stage complete" {
  steps: List<ScriptStep> = [:stdout("BEGIN extract\n"), :sleep(1s), :stdout("END extract")]
  Exec.register("close", Script { steps })
  Signals.after(each(999ms, 1s, 1001ms), :term)
  simulate(only: [], () => {
    played = run(plans.parse(samples.plan), job()).run
    expect played.outcome is :exited(0) | :stopped(:interrupted(:term))
    expect played.history.run.children.map(ran => ran.ending)
      == [if played.outcome == :exited(0) { :announced } else { :cut_short }]
  })
}

test "markers that were still unread at the end count, unless the run was stopped" {
  outcome: Outcome = each(:exited(0), :exited(3), :killed(9), :stopped(:out_of_time))
  var observer = Observer(plans.parse(samples.plan))
  observer.read_chunk("BEGIN extract\nEND ex")
  history = observer.finish(outcome, "tract\n")
  expect history.run.children[0].ending
    == if outcome is :stopped(_) { :cut_short } else { :announced }
}

test "output that's still in the pipe when the command ends is read, and passed on" {
  output = "BEGIN extract\n{"a line of the log\n".repeat(1000)}END extract\n"
  Exec.register("close", Script { code: 3, steps: [:stdout(output)] })
  simulate(only: [], () => {
    played = run(plans.parse(samples.plan), job()).run
    expect played.history.run.children[0].ending == :announced
    expect Stdout.out == output.bytes
  })
}

test "a second attempt that starts while the run is being stopped is a restart" {
  steps: List<ScriptStep> = [
    :stdout("BEGIN extract\nEND extract\n"),
    :sleep(71s),
    :stdout("BEGIN extract\n"),
    :sleep(1h),
  ]
  played = play(Script { steps, ignores_signals: true })
  expect played.history.run.total() == 70_000
    and played.history.attempts.restarted.keys() == ["extract"]
}

test "a second attempt that crashes before its start marker's line break is a restart" {
  played = play(Script { code: 3, steps: [:stdout("BEGIN extract\nEND extract\nBEGIN extract")] })
  expect played.history.attempts.restarted.keys() == ["extract"]
}

test "a restart that was still unread at the end counts, however the run ended" {
  outcome: Outcome = each(:exited(0), :killed(9), :stopped(:out_of_time))
  var observer = Observer(plans.parse(samples.plan))
  observer.read_chunk("BEGIN extract\nEND extract\nBEGIN ex")
  history = observer.finish(outcome, "tract\n")
  expect history.attempts.restarted.keys() == ["extract"]
  expect history.strays.listed.keys().map(stray => stray.reason) == [:already_over]
}

type Name = extract | ledgers | check | publish
type Markers = List<(Kind, Name)> where it.size <= 10

fn output_of(printed: [(Kind, Name)]) -> Text {
  printed.map(((kind, name)) => samples.marker_line(kind, name.name)).join("")
}

fn history_in_time(printed: [(Kind, Name)]) -> History {
  Observer(plans.parse(samples.plan)).finish(:exited(3), output_of(printed))
}

test "markers that come during a stop restart what they would have in time, and do no more" (
  early: Markers,
  late: Markers,
  has_last_line_break: Bool,
) {
  // The late ones come just as time runs out, or in the grace period after that or after a signal.
  var observer = Observer(plans.parse(samples.plan))
  observer.read_chunk(output_of(early))
  cutoff = Duration.from_ms(observer.tracker.cutoff())
  delay = each(cutoff + 1ms, cutoff + 1s, 2s)
  if delay == 2s { Signals.after(1s, :term) }

  ending = output_of(late)
  steps: List<ScriptStep> = [
    :stdout(output_of(early)),
    :sleep(delay),
    :stdout(if has_last_line_break { ending } else { ending.trim_end() }),
    :sleep(1h),
  ]
  history = play(Script { steps, ignores_signals: true }).history
  ran = findings.flatten(history.run)
  expect ran.map(each => (each.stage.path, each.ending))
    == findings.flatten(history_in_time(early).run).map(each => (each.stage.path, each.ending))

  var restarted = Set<Text>()
  heeded = late.filter(marker => marker.0 != :skip)
  for count in 0..=heeded.size {
    restarted.add_all(history_in_time(early + heeded[..count]).attempts.restarted)
  }

  for statement in ran {
    expect (statuses.status_of(statement, history) == :restarted)
      == (statement.ending != :cut_short and restarted.has(statement.stage.path))
  }
}

fn endings(history: History) -> List<(Text, ledgers.Ending)> {
  findings.flatten(history.run).map(ran => (ran.stage.path, ran.ending))
}

test "leftovers' markers count until they're asked to stop, and end no stage after that" (
  own: Markers,
  lingering: Markers,
  late: Markers,
  has_succeeded: Bool,
  has_last_line_break: Bool,
) {
  ending = output_of(late)
  steps: List<ScriptStep> = [
    :stdout(output_of(own)),
    :sleep(2999ms),
    :stdout(output_of(lingering)),
    :sleep(2ms),
    :stdout(if has_last_line_break { ending } else { ending.trim_end() }),
  ]
  code: u8 = if has_succeeded { 0 } else { 3 }
  Machine.ends_at = Clock.monotonic() + 2s
  played = play(Script { code, steps, ignores_signals: true })
  expected = Observer(plans.parse(samples.plan)).finish(:exited(code), output_of(own + lingering))
  expect endings(played.history) == endings(expected)
  expect played.outcome == :exited(code) and played.cleanup == :killed_leftovers
  expect played.history.run.total() == 3001 and Exec.signals[0] == :term
}

test "a marker that a slow reader held back isn't taken for one from the leftovers' stop" {
  steps: List<ScriptStep> = [
    :stdout("BEGIN extract\n{"a line of the log\n".repeat(1000)}END extract\nBEGIN publish\n"),
    :sleep(4s),
    :stdout("END publish\n"),
  ]
  Exec.register("close", Script { code: 3, steps, ignores_signals: true })
  Machine.ends_at = Clock.monotonic() + 2s
  with Backlog = queue.Queue<List<u8>>.new(1) {
    (played, _) =
      sockets.receive_signals([], signals => supervise(plans.parse(samples.plan), job(), signals))
    expect played.history.run.children.map(ran => ran.ending) == [:announced, :cut_short]
  }
}

test "a signal that comes after the command's end is passed on to its leftovers, and hides nothing" {
  signal: SignalKind = each(:int, :term, :hup, :quit)
  code: u8 = each(0, 3)
  Machine.ends_at = Clock.monotonic() + 2s
  Signals.after(2500ms, signal)
  steps: List<ScriptStep> = [:stdout("BEGIN extract\n"), :sleep(2501ms), :stdout("END extract\n")]
  played = play(Script { code, steps, ignores_signals: true })
  expect played.outcome == :exited(code) and played.cleanup == :killed_leftovers
  expect Exec.signals[0] == signal and played.history.run.children[0].ending != :announced
}

test "a leftover that can't be killed is reported, and doesn't hide the command's result" {
  Machine.ends_at = Clock.monotonic()
  for _ in 0..2 { Exec.wait.answer_next(:timed_out) }
  played = play(Script { steps: [:sleep(1h)], ignores_signals: true })
  expect played.outcome == :killed(9) and played.cleanup == :may_be_running
}

// Takes half a minute over each write.
type SlowReader {}

SlowReader is Stdout {
  fn write_unbuffered(self, data: [u8], more_ms: Int) -> Stdout.write_unbuffered {
    if tasks.sleep(30s) is not :woke { return :canceled }
    Stdout.write_unbuffered(data, more_ms)
  }

  forward write, flush
}

test "a signal gives up the output only once the command is gone, and leaves its result alone" {
  signal: SignalKind = each(:int, :term, :hup, :quit)
  delay = each(2s, 20s, 29_900ms)  // in the grace period, in the wait, and just before its end
  sim.set_max_delay(0ms)
  Signals.after(1s, :term)
  Signals.after(delay, signal)
  Exec.register("close", Script {
    steps: [:stdout("BEGIN extract\n"), :sleep(5s)],
    ignores_signals: true,
  })

  LiveRun { run: played, output_error, reader_signal } = with Stdout = SlowReader {} {
    run(plans.parse(samples.plan), job())
  }

  expect played.outcome == :stopped(:interrupted(:term)) and played.history.run.total() == 1000
  expect reader_signal == if delay == 2s { none } else { some(signal) }
  expect (output_error is not none) == (delay == 20s)
}

test "a hold-up by a slow reader is recorded" {
  plan = plans.parse(samples.plan)
  Exec.register("close", Script {
    steps: [:stdout("a line of the log\n".repeat(1000)), :sleep(4s)],
  })

  with Backlog = queue.Queue<List<u8>>.new(1) {
    played = with_round_trip(
      plan,
      () => sockets.receive_signals([], signals => supervise(plan, job(), signals)).0,
    )
    expect played.was_held_up()
  }
}

test "a record replays exactly, however the command's end, a signal and the cutoff race" {
  plan = plans.parse("deadline: 1s\nload: 1s")
  steps: List<ScriptStep> = [
    :stdout("BEGIN load\n"),
    :sleep(1s),
    :stdout("END load\n"),
    :sleep(2ms),
    :stdout("BEGIN load"),
  ]
  Exec.register("close", Script { steps, ignores_signals: true })
  Machine.ends_at = Clock.monotonic() + each(999ms, 1s, 1001ms, 1002ms)
  Signals.after(each(1s, 1001ms, 1h), :term)
  simulate(only: [], () => { _ = with_round_trip(plan, () => run(plan, job()).run) })
}
