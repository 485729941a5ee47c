// Starts the command as a tree of processes that can be stopped as one, and waits for its end.
import exec
import net
import system
import tasks
import unix { Machine, ProcessControl, Terminal }
import ./outcomes { Outcome }

// What the command writes to. Most programs hold back what they write to a pipe until a buffer is
// full, which would make their markers late, but write each line at once to a terminal.
pub type Channel = terminal | pipe

pub data Job { program: Text, arguments: List<Text>, channel: Channel, grace: Duration }

// `output` has both of the command's streams, so that markers on either keep their order.
pub data Launched { child: exec.Child, pid: Int, output: net.ConnId }

pub type LaunchError = no_terminal(system.FsError) | not_runnable | not_started(system.FsError)

pub fn launch(job: Job) -> Launched {
  match job.channel {
    :pipe => {
      child = start(job, :pipe)
      output = Exec.stream(child, :output) else panic("the output is a pipe")
      Launched { child, pid: Exec.pid(child), output }
    }
    :terminal => {
      // This isn't the command's controlling terminal, as `:terminal` would be. The kernel hangs
      // that up when the command exits, and a `tee` would die with the last markers unwritten.
      (ours, theirs) = open_terminal()
      child = start(job, :conn(theirs.id()))
      Net.close(theirs)
      Launched { child, pid: Exec.pid(child), output: ours.into_id() }
    }
  }
}

fn start(job: Job, output: exec.Stdio) -> exec.Child {
  options = exec.Start {
    // The tree is a background process group, which the kernel pauses if it reads the terminal.
    input: if Terminal.is_terminal(:input) { :discard } else { :inherit },
    output,
    error: :same_as_output,
    passes_inherited_fds: true,
    // If the runtime stopped the leftovers, we couldn't tell which markers came after that.
    group: :tree(forever),
    ends_group: :after(job.grace),
    parent_death_signal: :term,
  }

  match exec.start(exec.any_program(job.program, job.arguments), options) {
    :started(child) => child
    :not_runnable => fail LaunchError.not_runnable
    :failed(cause) => fail LaunchError.not_started(cause)
  }
}

// Opens a pseudo-terminal that passes bytes unchanged, without putting a CR before each LF.
fn open_terminal() -> (net.Conn, net.Conn) {
  (columns, rows) = if Terminal.size(:output) is :ok(width, height) {
    (width, height)
  } else {
    (80, 24)
  }

  match Exec.open_terminal(rows, columns) {
    :failed(cause) => fail LaunchError.no_terminal(cause)
    :ok(ours, theirs) => {
      var modes = exec.TerminalModes {}
      modes.set([:opost], false)
      if Exec.set_modes(theirs, modes) is :failed(cause) { fail LaunchError.no_terminal(cause) }
      (ours, theirs)
    }
  }
}

// Whether the command itself has ended, whatever it left running.
fn has_ended(pid: Int) -> Bool {
  // A process that /proc hides is missing too, and only the second call tells the two apart.
  Machine.process(pid) is :failed(:missing) and ProcessControl.wait_for_exit(pid, 0) is :exited
}

// Waits for the command itself to end. Returns false if the wait is canceled first.
pub fn wait_for_command(pid: Int) -> Bool {
  if Machine.process(pid) is :ok(process)
      and process.start_time is some(start_time)
      and ProcessControl.wait_for_exit(pid, start_time) is :exited {
    return true
  }

  if has_ended(pid) { return true }
  _ = tasks.sleep(forever)  // It can't be watched, so it's over only when its whole tree is.
  false
}

// Waits until the tree has ended, or is paused for using the user's terminal, which it would never
// recover from. Returns none if the wait is canceled first. The child is left unreaped.
pub fn wait_for_outcome(child: exec.Child) -> Outcome? {
  Exec.defer_reaping(child, true)
  var answer = Exec.wait(child)
  if answer is :canceled and Exec.has_ended(child) { answer = as_cleanup(() => Exec.wait(child)) }
  Exec.defer_reaping(child, false)
  match answer {
    :exited(code) => :exited(u8(code))
    :killed(number) => :killed(number)
    :stopped(_) => :stopped(:needs_terminal)
    :canceled | :timed_out => none
    :closed | :malformed => panic("nothing else waits for the command")
  }
}
