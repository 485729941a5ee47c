import ./samples { flat_plan, history_of, regions_plan, report_lines, results }

test "the run's bar is full, however short the run" {
  run = history_of(each("", "1ms", "5ms", "7s")).run
  expect chart(run, [], run.total()) == "=".repeat(chart_width)
}

test "a stage that takes no time at the very end is still drawn" {
  run = history_of("1s +extract").run
  expect chart(run.children[0], [], run.total()) == ".".repeat(chart_width - 1) + "="
}

test "the timeline shows returned time, and a missing end marker" {
  expect timeline(history_of("+extract 4s -extract +publish 1s")).lines() == [
    "0s  extract  starts with 50s",
    "4s  extract  ends after 4s, and returns 46s",
    "4s  publish  starts with 40s",
    "5s  publish  is closed with no end marker after 1s, and returns 39s",
    "5s  the run  ends with 1m35s unspent",
  ]
}

test "skips keep their places in the timeline, even within one millisecond" {
  expect timeline(history_of("+extract +ledgers 20s ~publish ~check 1s -ledgers")).lines()[..5] == [
    " 0s  extract          starts with 50s",
    " 0s  extract/ledgers  starts with 20s",
    "20s  publish          is skipped, and returns 30s",
    "20s  extract/check    is skipped, and returns 10s",
    "20s  extract/ledgers  borrows 1s from extract",
  ]
  expect timeline(history_of("+publish ~extract ~check -publish")).lines()[..4] == [
    "0s  publish        starts with 40s",
    "0s  extract        is skipped, and returns 15s",
    "0s  publish/check  is skipped",
    "0s  publish        ends after 0s, and returns 40s",
  ]
}

// The lines that say which stages took too long.
fn blame(outline: Str, script: Str, outcome: Outcome = :exited(0)) -> List<Text> {
  report_lines(outline, script, outcome)
    .filter(line => line.starts_with("Over budget") or line.starts_with("Used up the deadline"))
}

test "a parent whose children have all its budget isn't over it for doing some work itself" {
  outline = "deadline: 10s\nextract: 10s\n  ledgers: 10s"
  expect blame(outline, "100ms +extract 100ms +ledgers 1s -ledgers -extract") == []
}

test "a slow stage is over budget, and the stages around it that kept to theirs aren't" {
  outline = "deadline: 10s\nextract: 10s\n  ledgers: 100ms\n  feeds: 9900ms"
  expect blame(outline, "100ms +extract 100ms +ledgers 1s -ledgers +feeds -feeds -extract")
    == ["Over budget: extract/ledgers, whose own work took 1s, 0.900s more than planned."]
}

test "a stage can use up the deadline while it's within its budget" {
  outline = "deadline: 5s\nextract: 5s\n  ledgers: 4s minimum 2s"
  expect blame(outline, "100ms +extract 8s", :stopped(:out_of_time))
    == ["Used up the deadline: extract, whose own work took 2.900s, 1.900s more than planned."]
}

test "a stage that hangs with nothing to borrow is blamed, and not the run for starting up" {
  expect blame("deadline: 5s\nload: 5s", "1ms +load 9s", :stopped(:out_of_time))
    == ["Used up the deadline: load, whose own work took 4.999s, and wasn't finished."]
}

test "the run is blamed if it's stopped within its plan, and outside any stage" {
  expect blame("deadline: 3s\nload: 2s minimum 2s", "8s", :stopped(:out_of_time))
    == ["Used up the deadline: the run, whose own work took 1s, and wasn't finished."]
}

test "an overrun is blamed only if it's at least a hundredth of the stopped stage's own time" {
  expect blame(
    "deadline: 1110ms\nfetch: 100ms\nload: 1s",
    "+fetch 110ms +load 9s",
    :stopped(:out_of_time),
  ) == ["Used up the deadline: fetch, whose own work took 0.110s, 0.010s more than planned."]
  expect blame(
    "deadline: 1111ms\nfetch: 100ms\nload: 1s",
    "+fetch 110ms +load 9s",
    :stopped(:out_of_time),
  )
    == [
      "Used up the deadline: load, whose own work took 1.001s, 0.001s more than planned.",
      "Over budget: fetch, whose own work took 0.110s, 0.010s more than planned.",
    ]
}

// Tries every mix of a few lengths, so that each total falls below, on and just above its budget.
test "just the stages whose own work and total both ran over are over budget, worst first" {
  outline = "deadline: 8ms\nouter: 4ms\n  inner: 2ms"
  in_run = each(0, 1, 5)
  in_outer = each(0..=5)
  in_inner = each(0..=5)
  script = "{in_run}ms +outer {in_outer}ms +inner {in_inner}ms -inner -outer"

  // The deadline cuts the later ones short.
  outer = min(in_outer, 8 - in_run)
  inner = min(in_inner, 8 - in_run - outer)
  stages: List<(Str, Int, Bool)> = [
    ("the run", in_run - 4, false),
    ("outer", outer - 2, outer + inner > 4),
    ("outer/inner", inner - 2, inner > 2),
  ]

  is_stopped = in_run + in_outer + in_inner > 8
  var expected = List<Text>()
  for (path, own_excess, is_total_over) in stages.sorted_by(stage => -stage.1) {
    if own_excess <= 0 { break }
    if is_stopped and expected.is_empty() {
      expected.push("Used up the deadline: {path}")
    } else if is_total_over {
      expected.push("Over budget: {path}")
    }
  }

  lines = blame(outline, script, if is_stopped { :stopped(:out_of_time) } else { :exited(0) })
  expect lines.map(line => copy line.cut(',').0) == expected
}

fn last_line(outcome: Outcome, cleanup: Cleanup = :clean, held_up: Duration = 0s) -> Text? {
  history = history_of("+load 1s", outcome.is_success(), flat_plan)
  verdict(Run { outcome, history, cleanup, held_up }).last()
}

test "the verdict says how the command died" {
  expect last_line(:killed(11)) == "The command was killed by SIGSEGV in load after 1s of 10s."
  expect last_line(:killed(32)) == "The command was killed by signal 32 in load after 1s of 10s."
  expect last_line(:stopped(:interrupted(:hup)))
    == "The run was interrupted by SIGHUP in load after 1s of 10s."
}

test "processes that couldn't be killed are reported, and so is a hold-up of a second" {
  expect last_line(:exited(0), cleanup: :may_be_running)
    == "Some of the command's processes couldn't be killed, and may still be running."
  expect last_line(:exited(0), held_up: 999ms) == "The command succeeded after 1s of 10s."
  expect last_line(:exited(0), held_up: 1s)
    == "A slow reader of the output held the run up for as much as 1s."
}

test "if the outcome is unknown, so are just the stages that would be not reached" {
  expect results(regions_plan, "+emea", :unknown) == ["CUT SHORT", "unknown", "unknown", "unknown"]
  expect results(regions_plan, "+apac", :unknown)
    == ["no markers", "no markers", "CUT SHORT", "unknown"]
  expect last_line(:unknown) == "The record ends in load after 1s of 10s, so the rest is unknown."
}
