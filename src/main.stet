// phases [--record FILE] [--grace TIME] [--pipe] PLAN PROGRAM [ARGUMENT...]
// phases --replay FILE PLAN
import cli
import exec
import io
import net
import sockets
import system
import unix { SignalKind }
import ./interruptions
import ./launching { Job, LaunchError }
import ./outcomes { Outcome, own_failure_code }
import ./plans { BadPlan, Plan }
import ./recording { Recorded }
import ./records { BadRecord }
import ./replaying
import ./reports
import ./running { LiveRun }
import ./runs { Run }

const default_grace = 10s

// Runs a command, holds each of its stages to a time budget, and prints where the time went.
data Options {
  record: cli.File?,  // write the markers and their times to this new file
  replay: cli.File?,  // run nothing, and print the report that the plan gives for this record
  // how long a command that's being stopped gets before it's killed (10s by default)
  grace: Grace?,
  pipe: Bool,         // have the command write to a pipe, and not to a pseudo-terminal
  plan: cli.File,     // the deadline, and the stages with their budgets
  command: cli.Rest,  // the program to run, and its arguments
}

Options is cli.Cli {
  record as "--record FILE",
  replay as "--replay FILE",
  grace as "--grace TIME",
  plan as "PLAN",
  command as "PROGRAM"
}

type Grace = Duration where it > 0s, "has to be more than 0s"

fn main() -> u8 {
  claim before reports.report(run) { runs.matches_outcome(run.history, run.outcome) }

  // Once the command has run, the exit code is 0 only if its own was, and nothing was lost.
  claim every running.run(_, _) returned live {
    every recording.with_record<LiveRun>(_, _) returned recorded {
      (result == 0)
        == (live.run.outcome is :exited(0)
          and live.output_error is none
          and live.reader_signal is none
          and recorded.record_error is none
          and recorded.disk_signal is none)
    }
  }

  // A replay exits with 0 only if the run that it shows is a success.
  claim if result == 0 {
    print_replay never called
      or any replaying.replay(_, _) returned run { run.outcome is :exited(0) }
  }

  options = cli.read<Options>("phases") catch e {
    return if cli.report(e) == 0 { 0 } else { own_failure_code }
  }

  carry_out(options) catch e { complain(e.code, e.message) }
}

// Why phases gave up before it had printed a report.
data Complaint { code: FailureCode = own_failure_code, message: Text }
type FailureCode = u8 where it != 0

fn complain(code: u8, message: Str) -> u8 {
  io.report(code, "phases: {system.unquoted_line(message)}")
}

// Each path is taken straight from its option, so that `stet needs` can tell which is which.
fn carry_out(options: Options) -> u8 {
  options.check()
  plan = read_plan(options.plan.path(), options.plan.text())
  if options.replay is some(file) { return print_replay(plan, file.path(), file.text()) }
  report_live(run_live(plan, options))
}

fn Options.check(self) {
  has_program = not @command_words().is_empty()
  if @replay is none {
    if not has_program {
      fail Complaint { message: "name a program to run after the plan" }
    }
  } else if has_program or @grace is not none or @pipe or @record is not none {
    fail Complaint { message: "--replay can't be used with a program or another option" }
  }
}

fn Options.command_words(self) -> List<Text> {
  var words = @command.texts()
  if words.first() == "--" { _ = words.remove(0) }
  words
}

fn Options.job(self) -> Job {
  words = @command_words()
  Job {
    program: words[0],
    arguments: words[1..],
    channel: if @pipe { :pipe } else { :terminal },
    grace: @grace else default_grace,
  }
}

fn read_plan(path: Path, name: Str) -> Plan {
  plans.parse(io.read_text(path)) catch e {
    message: Text = match e {
      io.Error(cause) => "{cause}"
      BadPlan(mistake) => {
        place = if mistake.line_number is some(number) { ":{number}" } else { "" }
        "{name}{place}: {mistake.message}"
      }
    }

    fail Complaint { message }
  }
}

fn print_replay(plan: Plan, path: Path, name: Str) -> u8 {
  record = records.parse(io.read(path)) catch e {
    message: Text = match e {
      io.Error(cause) => "{cause}"
      BadRecord(mistake) => "{name}:{mistake.line_number}: {mistake.message}"
    }

    fail Complaint { message }
  }

  run = replaying.replay(plan.root, record)
  io.write_stdout("{reports.report(run)}\n") catch e {
    fail Complaint { message: "can't print the report: {e}" }
  }

  run.outcome.exit_code()
}

fn run_live(plan: Plan, options: Options) -> Recorded<LiveRun> {
  job = options.job()
  var record: io.File? = none
  if options.record is some(file) { record = create_record(file.path(), file.text()) }
  recording.with_record(record, () => running.run(plan, job)) catch e {
    if options.record is some(file) { remove_record(file.path()) }
    fail launch_complaint(job.program, e)
  }
}

fn create_record(path: Path, name: Str) -> io.File {
  io.create_new(path, replacing: none) catch e {
    fail Complaint { message: "can't create {name}: {e.reason}" }
  }
}

fn remove_record(path: Path) {
  io.remove(path, durable: false) catch e { _ = complain(own_failure_code, "can't remove {e}") }
}

fn launch_complaint(program: Str, error: LaunchError) -> Complaint {
  match error {
    :no_terminal(cause) => Complaint {
      message: "can't open a pseudo-terminal ({cause}), so try --pipe",
    }
    :not_runnable => Complaint { code: 126, message: "can't run {program}: it isn't a program" }
    :not_started(cause) => Complaint {
      code: if cause == :missing { 127 } else { 126 },
      message: "can't run {program}: {cause}",
    }
  }
}

fn report_live(recorded: Recorded<LiveRun>) -> u8 {
  LiveRun { run, output_error, reader_signal } = recorded.answer
  losses = describe_losses(output_error, recorded.record_error)
  if (reader_signal else recorded.disk_signal) is some(signal) {
    report_after_signal(run, losses)
    return end_by(signal)
  }

  io.print_error("\n{reports.report(run)}")
  for loss in losses { _ = complain(own_failure_code, loss) }
  end_after(run.outcome, has_losses: not losses.is_empty())
}

fn describe_losses(output_error: io.Error?, record_error: io.Error?) -> List<Text> {
  var losses = List<Text>()
  if output_error is some(cause) {
    losses.push("some of the command's output was lost: {cause}")
  }

  if record_error is some(cause) {
    losses.push("some of the record couldn't be written: {cause}")
  }

  losses
}

// Standard error may be stalled too, and a further signal wouldn't always end a plain print.
fn report_after_signal(run: Run, losses: [Text]) {
  _ = interruptions.write_until_signal(() => {
    var text = "\n{reports.report(run)}"
    for loss in losses { text.add("\nphases: {loss}") }
    match Exec.standard_stream(:error) {
      :ok(stream) => _ = Net.write(stream, "{text}\n")
      :failed(_) => io.print_error(text)
    }
  })
}

fn end_after(outcome: Outcome, has_losses: Bool) -> u8 {
  match outcome {
    :stopped(:interrupted(signal)) => end_by(signal)
    :exited(0) if has_losses => own_failure_code
    else => outcome.exit_code()
  }
}

// Shells expect a program to end by the signal that it received.
fn end_by(signal: SignalKind) -> u8 {
  Signals.exit_with_signal(signal)
  signal.exit_code()
}
