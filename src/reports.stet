// Writes the report: a timeline, a table of the stages, any marker problems, and a verdict.
import printf
import unicode
import unix { SignalKind }
import ./findings { Remark, Overrun }
import ./ledgers { Loan, Statement }
import ./millis { Millis, format }
import ./outcomes { Cleanup, Outcome }
import ./statuses
import ./tracking { History }
import ./runs { Run }

const chart_width = 24

pub fn report(run: Run) -> Text {
  var sections: List<Text> = ["Timeline\n{timeline(run.history)}", stage_table(run)]
  problems = findings.marker_problems(run.history)
  if not problems.is_empty() {
    count = run.history.strays.unlisted_count
    others = if count > 0 { "Other markers that name no stage: {count}\n" } else { "" }
    sections.push("Marker problems\n{format_remarks(problems)}{others}")
  }

  sections.push(verdict(run).map(line => printf.replace_control_chars(line)).join("\n"))
  sections.join("\n")
}

fn format_remarks(remarks: [Remark]) -> Text {
  rows: List<List<Text>> = remarks.map(remark => [format(remark.at), remark.stage, remark.message])
  unicode.format_table(rows, [:right])
}

fn timeline(history: History) -> Text {
  var remarks = history.run.children.flat_map(child => starts_and_ends(child))
  for skip in history.skips {
    remarks.insert(skip.turn, Remark(skip.at, skip.stage, "is skipped{refund(skip.stage.minimum)}"))
  }

  for loan in history.loans {
    remarks.push(Remark {
      at: loan.from,
      stage: loan.borrower,
      message: "borrows {format(loan.amount())} from {loan.lender}",
    })
  }

  // The sort is stable, so at a tie the stages stay nested, and a loan follows its borrower's
  // start.
  remarks.sort_by(remark => remark.at)
  run = history.run
  remarks.push(Remark(run.ended_at, run.stage, "ends with {format(run.returned)} unspent"))
  format_remarks(remarks)
}

fn starts_and_ends(ran: Statement) -> List<Remark> {
  shortfall = if ran.granted < ran.stage.budget {
    " of its {format(ran.stage.budget)} budget"
  } else {
    ""
  }

  ending = match ran.ending {
    :announced => "ends after {format(ran.total())}{refund(ran.returned)}"
    :unannounced => "is closed with no end marker after {format(ran.total())}{refund(ran.returned)}"
    :cut_short => "is cut short after {format(ran.total())}"
  }

  var remarks: List<Remark> = [
    Remark(ran.started_at, ran.stage, "starts with {format(ran.granted)}{shortfall}"),
  ]
  for child in ran.children { remarks.append(starts_and_ends(child)) }
  remarks.push(Remark(ran.ended_at, ran.stage, ending))
  remarks
}

fn refund(returned: Millis) -> Text {
  if returned > 0 { ", and returns {format(returned)}" } else { "" }
}

fn stage_table(run: Run) -> Text {
  // A row says "complete" only if the stage whose times it shows is.
  claim before row(name, status, ran, _) {
    if status == "complete" {
      statuses.status_of(ran, run.history) == :complete and name.ends_with(ran.stage.name)
    }
  }

  whole = run.history.run
  var rows: List<List<Text>> = [
    [
      "Stage",
      "Result",
      "Budget",
      "Own",
      "Children",
      "Total",
      "Borrowed",
      "Lent",
      "= running, + borrowing",
    ],
    row(whole.stage.path, statuses.label_of_run(run.outcome), whole, run.history),
  ]
  for standing in statuses.of_stages(run) {
    name = "{"  ".repeat(standing.depth)}{standing.stage.name}"
    rows.push(match standing.ran {
      some(ran) => row(name, standing.status.label, ran, run.history)
      none => [name, standing.status.label, format(standing.stage.budget)]
    })
  }

  unicode.format_table(rows, [:left, :left, :right, :right, :right, :right, :right, :right])
}

fn row(name: Str, status: Str, ran: Statement, history: History) -> List<Text> {
  claim result[0] == name and result[1] == status

  // The times in the columns Own and Children add up to the one in Total.
  claim result[3] == format(ran.own) and result[5] == format(ran.total())
  claim result[4] == format_unless_zero(ran.total() - ran.own)

  in_children = ran.children.sum(child => child.total())
  lent = history.loans.sum(loan => if loan.lender == ran.stage.path { loan.amount() } else { 0 })
  [
    name,
    status,
    format(ran.stage.budget),
    format(ran.own),
    format_unless_zero(in_children),
    format(ran.total()),
    format_unless_zero(ran.borrowed),
    format_unless_zero(lent),
    chart(ran, history.loans, history.run.total()),
  ]
}

fn format_unless_zero(length: Millis) -> Text {
  if length == 0 { "-" } else { format(length) }
}

// Draws the stage's part of the whole run.
fn chart(ran: Statement, loans: [Loan], run_length: Millis) -> Text {
  if run_length == 0 { return "=".repeat(chart_width) }

  var cells: List<Text> = List.filled(chart_width, ".")
  paint(edit cells, ran.started_at, ran.ended_at, run_length, "=")
  for loan in loans {
    if loan.borrower == ran.stage.path { paint(edit cells, loan.from, loan.until, run_length, "+") }
  }

  cells.join("")
}

// Even the shortest stretch gets a cell.
fn paint(edit cells: List<Text>, from: Millis, until: Millis, run_length: Millis, mark: Str) {
  first = min(from * chart_width / run_length, chart_width - 1)
  last = max((until * chart_width).ceil_div(run_length) - 1, first)
  for at in first..=last { cells[at] = mark }
}

fn verdict(run: Run) -> List<Text> {
  // Nothing is called over budget unless it took longer than its budget.
  claim every line in result {
    if line.starts_with("Over budget") { calls_out_a_slow_stage(line, run.history.run) }
  }

  // A run that's stopped for time blames just one stage, and no other run blames any.
  claim result.count(line => line.starts_with("Used up the deadline"))
    == if run.outcome is :stopped(:out_of_time) { 1 } else { 0 }

  whole = run.history.run
  is_out_of_time = run.outcome == :stopped(:out_of_time)
  var lines: List<Text> = [opening_line(run.outcome, whole)]
  if is_out_of_time and whole.returned > 0 {
    lines.push("The other {format(whole.returned)} was promised to {promises(whole).join(", ")}.")
  }

  overruns = findings.overruns(whole)
  var blamed: Text? = none
  if is_out_of_time {
    culprit = findings.culprit(overruns.first(), findings.stopped_stage(whole) else whole)
    lines.push("Used up the deadline: {describe(culprit)}.")
    blamed = culprit.stage
  }

  for overrun in overruns {
    invariant every line in lines {
      if line.starts_with("Over budget") { calls_out_a_slow_stage(line, whole) }
    }

    invariant lines.count(line => line.starts_with("Used up the deadline"))
      == if is_out_of_time { 1 } else { 0 }

    if overrun.is_over_budget and overrun.stage != blamed {
      lines.push("Over budget: {describe(overrun)}.")
    }
  }

  lines + warnings(run)
}

fn opening_line(outcome: Outcome, whole: Statement) -> Text {
  claim not result.starts_with("Over budget") and not result.starts_with("Used up the deadline")

  caveat = if outcome == :unknown { ", so the rest is unknown" } else { "" }
  "{headline(outcome)}{whereabouts(whole)} after {format(whole.total())} of {format(whole.stage.budget)}{caveat}."
}

fn warnings(run: Run) -> List<Text> {
  claim every line in result {
    not line.starts_with("Over budget") and not line.starts_with("Used up")
  }

  var lines = List<Text>()
  if cleanup_warning(run.cleanup) is some(warning) { lines.push(warning) }
  if run.was_held_up() {
    lines.push(
      "A slow reader of the output held the run up for as much as {format(run.held_up.ms())}."
    )
  }

  lines
}

spec fn calls_out_a_slow_stage(line: Str, run: Statement) -> Bool {
  any ran in ledgers.whole_tree(run) {
    line.starts_with("Over budget: {ran.stage.path}, ")
      and ran.ended_at - ran.started_at > ran.stage.budget
  }
}

fn headline(outcome: Outcome) -> Text {
  match outcome {
    :exited(0) => "The command succeeded"
    :exited(code) => "The command failed with exit code {code}"
    :killed(number) => "The command was killed by {signal_name(number)}"
    :stopped(:out_of_time) => "With nothing left to borrow, the run was stopped"
    :stopped(:interrupted(signal)) => "The run was interrupted by {signal_name(signal.number)}"
    :stopped(:needs_terminal) => "The command tried to use your terminal, and was stopped"
    :unknown => "The record ends"
  }
}

fn signal_name(number: Int) -> Text {
  if SignalKind.of_number(number) is some(signal) {
    "SIG{signal.name.upper_ascii()}"
  } else {
    "signal {number}"
  }
}

fn whereabouts(run: Statement) -> Text {
  if findings.stopped_stage(run) is some(ran) { " in {ran.stage.path}" } else { "" }
}

// The minimums that were still set aside when the run was cut short.
fn promises(run: Statement) -> List<Text> {
  var owed = List<Text>()
  for ran in reverse findings.flatten(run) {
    if ran.ending != :cut_short { continue }
    for stage in ran.unstarted {
      if stage.minimum > 0 { owed.push("{stage.path} ({format(stage.minimum)})") }
    }
  }

  owed
}

fn describe(overrun: Overrun) -> Text {
  ending: Text = if overrun.excess() > 0 {
    "{format(overrun.excess())} more than planned"
  } else {
    "and wasn't finished"
  }

  "{overrun.stage}, whose own work took {format(overrun.own)}, {ending}"
}

table cleanup_warning(cleanup: Cleanup) -> Str? {
  :clean              => none
  :killed_leftovers   => "The command left processes running, which were stopped."
  :killed_after_grace => "The command didn't stop when asked, and was killed."
  :may_be_running     => "Some of the command's processes couldn't be killed, and may still be running."
}
