// phases [--record FILE] [--grace TIME] [--pipe] PLAN PROGRAM [ARGUMENT...]
// phases --replay FILE PLAN
import cli
import exec
import io
import net
import sockets
import system
import ./interruptions
import ./launching { Job, LaunchError }
import ./outcomes { own_failure_code }
import ./plans { BadPlan, Plan }
import ./recording
import ./records { BadRecord }
import ./replaying
import ./reports
import ./running { LiveRun }
import ./runs { Run }

const default_grace = 10s

// Runs a command, holds each of its stages to a time budget, and prints where the time went.
data Options {
  record: cli.File?,  // write the markers and their times to this new file
  replay: cli.File?,  // run nothing, and print the report that the plan gives for this record
  // how long a command that's being stopped gets before it's killed (10s by default)
  grace: Grace?,
  pipe: Bool,         // have the command write to a pipe, and not to a pseudo-terminal
  plan: cli.File,     // the deadline, and the stages with their budgets
  command: cli.Rest,  // the program to run, and its arguments
}

Options is cli.Cli {
  record as "--record FILE",
  replay as "--replay FILE",
  grace as "--grace TIME",
  plan as "PLAN",
  command as "PROGRAM"
}

type Grace = Duration where it > 0s, "has to be more than 0s"

fn complain(code: u8, message: Str) -> u8 {
  io.report(code, "phases: {system.unquoted_line(message)}")
}

fn complain_of_launch(program: Str, error: LaunchError) -> u8 {
  match error {
    :no_terminal(cause) =>
      complain(own_failure_code, "can't open a pseudo-terminal ({cause}), so try --pipe")
    :not_runnable => complain(126, "can't run {program}: it isn't a program")
    :not_started(cause) =>
      complain(if cause == :missing { 127 } else { 126 }, "can't run {program}: {cause}")
  }
}

fn remove_record(path: Path) {
  io.remove(path, durable: false) catch e { _ = complain(own_failure_code, "can't remove {e}") }
}

fn describe_losses(output_error: io.Error?, record_error: io.Error?) -> List<Text> {
  var losses = List<Text>()
  if output_error is some(cause) {
    losses.push("some of the command's output was lost: {cause}")
  }

  if record_error is some(cause) {
    losses.push("some of the record couldn't be written: {cause}")
  }

  losses
}

// Standard error may be stalled too, and a further signal wouldn't always end a plain print.
fn report_after_signal(run: Run, losses: [Text]) {
  _ = interruptions.write_until_signal(() => {
    var text = "\n{reports.report(run)}"
    for loss in losses { text.add("\nphases: {loss}") }
    match Exec.standard_stream(:error) {
      :ok(stream) => _ = Net.write(stream, "{text}\n")
      :failed(_) => io.print_error(text)
    }
  })
}

fn print_replay(plan: Plan, path: Path, name: Str) -> u8 {
  claim if result == 0 {
    any replaying.replay(_, _) returned run { run.outcome is :exited(0) }
  }

  record = records.parse(io.read(path)) catch e {
    return match e {
      io.Error(cause) => complain(own_failure_code, "{cause}")
      BadRecord(mistake) =>
        complain(own_failure_code, "{name}:{mistake.line_number}: {mistake.message}")
    }
  }

  run = replaying.replay(plan.root, record)
  io.write_stdout("{reports.report(run)}\n") catch e {
    return complain(own_failure_code, "can't print the report: {e}")
  }

  run.outcome.exit_code()
}

fn main() -> u8 {
  claim before reports.report(run) { runs.matches_outcome(run.history, run.outcome) }

  // Once the command has run, the exit code is 0 only if its own was, and nothing was lost.
  claim every running.run(_, _) returned live {
    every recording.with_record<LiveRun>(_, _) returned recorded {
      (result == 0)
        == (live.run.outcome is :exited(0)
          and live.output_error is none
          and live.reader_signal is none
          and recorded.record_error is none
          and recorded.disk_signal is none)
    }
  }

  options = cli.read<Options>("phases") catch e {
    return if cli.report(e) == 0 { 0 } else { own_failure_code }
  }

  var words = options.command.texts()
  if words.first() == "--" { _ = words.remove(0) }
  if options.replay is none {
    if words.is_empty() {
      return complain(own_failure_code, "name a program to run after the plan")
    }
  } else if not words.is_empty()
      or options.grace is not none
      or options.pipe
      or options.record is not none {
    return complain(own_failure_code, "--replay can't be used with a program or another option")
  }

  plan = plans.parse(io.read_text(options.plan.path())) catch e {
    return match e {
      io.Error(cause) => complain(own_failure_code, "{cause}")
      BadPlan(mistake) => {
        place = if mistake.line_number is some(number) { ":{number}" } else { "" }
        complain(own_failure_code, "{options.plan.text()}{place}: {mistake.message}")
      }
    }
  }

  if options.replay is some(file) { return print_replay(plan, file.path(), file.text()) }

  program = words[0]
  job = Job {
    program,
    arguments: words[1..],
    channel: if options.pipe { :pipe } else { :terminal },
    grace: options.grace else default_grace,
  }

  var record: io.File? = none
  if options.record is some(file) {
    record = io.create_new(file.path(), replacing: none) catch e {
      return complain(own_failure_code, "can't create {file.text()}: {e.reason}")
    }
  }

  recorded = recording.with_record(record, () => running.run(plan, job)) catch e {
    if options.record is some(file) { remove_record(file.path()) }
    return complain_of_launch(program, e)
  }

  LiveRun { run, output_error, reader_signal } = recorded.answer
  losses = describe_losses(output_error, recorded.record_error)
  if (reader_signal else recorded.disk_signal) is some(signal) {
    report_after_signal(run, losses)
    Signals.exit_with_signal(signal)
    return signal.exit_code()
  }

  io.print_error("\n{reports.report(run)}")
  for loss in losses { _ = complain(own_failure_code, loss) }
  if run.outcome.is_success() and not losses.is_empty() { return own_failure_code }

  // Shells expect a program to end by the signal that it received.
  if run.outcome is :stopped(:interrupted(signal)) { Signals.exit_with_signal(signal) }
  run.outcome.exit_code()
}
