// The fake machine and the job that the tests of live runs share. A test file gets the machine by
// saying `with running`.
import exec { FakeExec, FakeStreams, Script, Scripts }
import sim
import sockets
import system { FakeStdout }
import tasks
import unix { Machine, ProcessControl, ProcessInfo }
import ./launching { Job }
import ./plans { Plan }
import ./recording { Journal }
import ./records
import ./replaying
import ./reports
import ./runs { Run }

with Exec, Scripts = FakeExec.new(),
  Net = FakeStreams.new(),
  Machine, ProcessControl = FakeCommand {},
  Signals = sockets.FakeSignals.new(),
  Stdout, Console = FakeStdout.new()

pub fn job() -> Job {
  Job { program: "close", arguments: [], channel: :pipe, grace: 10s }
}

// Runs the job with this script as its command, and checks the run's record too.
pub fn play_under(plan: Plan, script: Script) -> Run {
  sim.set_max_delay(0ms)  // These tests expect exact times.
  Exec.register("close", script)
  with_round_trip(plan, () => run(plan, job()).run)
}

// Calls `play`, and expects its record to give the same report under the same plan.
pub fn with_round_trip<E>(plan: Plan, play: fn() -> Run fails E) -> Run {
  Journal.open(tasks.Notify.new())
  played = play()
  (record, _) = Journal.take_unwritten() else panic("every run has an ending")
  replayed = replaying.replay(plan.root, records.parse(record))
  expect reports.report(replayed) == reports.report(played) and replayed.outcome == played.outcome
  played
}

// A fake child is a single process, which stands for the command's whole tree. This fake says when
// the command itself ends, so that the rest of the child's script stands for its leftovers. With
// no `ends_at`, the command is over only when its whole tree is.
pub shared type FakeCommand { pub ends_at: MonotonicTime? = none }

fn FakeCommand.time_left(self) -> Duration {
  if @ends_at is some(end) { end - Clock.monotonic() } else { forever }
}

pub FakeCommand is Machine {
  fn process(self, _pid: Int) -> Machine.process {
    if @time_left() <= 0s { return :failed(:missing) }
    :ok(ProcessInfo { name: "close", parent: 1, memory: none, start_time: 1 })
  }

  forward memory, system, stay_awake
}

pub FakeCommand is ProcessControl {
  fn wait_for_exit(self, _pid: Int, _start_time: Int) -> ProcessControl.wait_for_exit {
    if @time_left() > 0s { Sim.delay(@time_left().ms()) }
    :exited
  }

  forward signal,
    signal_group,
    signal_exact,
    set_resource_limit,
    nice,
    set_affinity,
    lock_memory,
    umask
}
