// The ways that a run can end. The exit codes are those of timeout(1).
import unix { SignalKind }

pub const out_of_time_code: u8 = 124
pub const own_failure_code: u8 = 125

// Only a replay can be `unknown`, when its record doesn't go far enough.
pub type Outcome = exited(u8) | killed(unix.SignalNumber) | stopped(StopReason) | unknown

// Why this program stopped the command.
pub type StopReason = out_of_time | interrupted(SignalKind) | needs_terminal

// What became of the command's processes, beyond what the outcome says.
pub type Cleanup = clean | killed_leftovers | killed_after_grace | may_be_running

pub fn Outcome.is_success(self) -> Bool { self == :exited(0) }

pub fn Outcome.exit_code(self) -> u8 {
  // A run that crashed or was stopped never looks like a success to its caller.
  claim (result == 0) == (self is :exited(0))

  match self {
    :exited(code) => code
    :killed(number) => u8(128 + number)
    :stopped(:out_of_time) => out_of_time_code
    :stopped(:interrupted(signal)) => signal.exit_code()
    :stopped(:needs_terminal) | :unknown => own_failure_code
  }
}
