import ./samples { replay }

test "the run's bar is full, however short the run" {
  run = replay(each("", "1ms", "5ms", "7s")).run
  expect chart(run, [], run.total()) == "=".repeat(chart_width)
}

test "a stage that takes no time at the very end is still drawn" {
  run = replay("1s +extract").run
  expect chart(run.children[0], [], run.total()) == ".".repeat(chart_width - 1) + "="
}

test "the timeline shows returned time, and a missing end marker" {
  expect timeline(replay("+extract 4s -extract +publish 1s")).lines() == [
    "0s  extract  starts with 50s",
    "4s  extract  ends after 4s, and returns 46s",
    "4s  publish  starts with 40s",
    "5s  publish  is closed with no end marker after 1s, and returns 39s",
    "5s  the run  ends with 1m35s unspent",
  ]
}

const flat_plan = "deadline: 10s\nload: 4s\npublish: 4s"
const regions_plan = "deadline: 10s\nemea: 4s\n  load: 2s\napac: 4s\n  load: 2s"

fn report_lines(outline: Str, script: Str, outcome: Outcome) -> List<Text> {
  history = replay(script, outcome.is_success(), outline)
  report(Run { outcome, history, cleanup: :clean, held_up: 0s }).lines().map(line => copy line)
}

// Reads the Result of each stage out of the printed table, in the plan's order.
fn results(outline: Str, script: Str, outcome: Outcome = :exited(1)) -> List<Text> {
  lines = report_lines(outline, script, outcome)
  heading = lines.find_where(line => line.starts_with("Stage ")) else panic("there's a table")
  rows = lines[heading + 2..]
  end = rows.find_where(line => line.is_empty()) else panic("a blank line follows the table")
  rows[..end].map(line => {
    cells = line.split_text("  ").filter(cell => not cell.is_empty())
    copy cells[1].trim()
  })
}

test "a second attempt that doesn't end is RESTARTED, however the run ends" {
  outcome: Outcome = each(
    :killed(9),
    :exited(0),
    :exited(3),
    :stopped(:out_of_time),
    :stopped(:interrupted(:term)),
    :stopped(:needs_terminal),
  )
  expect results(flat_plan, "+load -load +load", outcome)
    == ["RESTARTED", if outcome.is_success() { "no markers" } else { "not reached" }]
}

test "a second attempt that ends is complete, and its markers are reported" {
  script = "+load -load +load -load"
  expect results(flat_plan, script, :exited(3)) == ["complete", "not reached"]
  expect report_lines(flat_plan, script, :exited(3)).filter(line => line.contains("ignored")) == [
    "0s  load  start marker ignored: it, or the stage around it, was already over",
    "0s  load  end marker ignored: it wasn't running",
  ]
}

test "the last attempt decides, even if the run carries on" {
  expect results(flat_plan, "+load -load +load -load +load +publish -publish", :exited(0))
    == ["RESTARTED", "complete"]
}

test "just the nearest stage of a shared name is restarted" {
  expect results(regions_plan, "+emea +load -load -emea +apac +load -load +load")
    == ["complete", "complete", "CUT SHORT", "RESTARTED"]
}
