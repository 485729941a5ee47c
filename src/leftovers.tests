// A fake child is a single process, which stands for the command's whole tree. This fake says when
// the command itself ends, so that the rest of the child's script stands for its leftovers.
import sim
import unix { Machine, ProcessControl, ProcessInfo }

// With no `ends_at`, the command is over only when its whole tree is.
pub shared type FakeCommand { pub ends_at: MonotonicTime? = none }

fn FakeCommand.time_left(self) -> Duration {
  if @ends_at is some(end) { end - Clock.monotonic() } else { forever }
}

pub FakeCommand is Machine {
  fn process(self, _pid: Int) -> Machine.process {
    if @time_left() <= 0s { return :failed(:missing) }
    :ok(ProcessInfo { name: "close", parent: 1, memory: none, start_time: 1 })
  }

  forward memory, system, stay_awake
}

pub FakeCommand is ProcessControl {
  fn wait_for_exit(self, _pid: Int, _start_time: Int) -> ProcessControl.wait_for_exit {
    if @time_left() > 0s { Sim.delay(@time_left().ms()) }
    :exited
  }

  forward signal,
    signal_group,
    signal_exact,
    set_resource_limit,
    nice,
    set_affinity,
    lock_memory,
    umask
}
