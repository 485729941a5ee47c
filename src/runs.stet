// All that a report needs to know of a run, whether it was live or replayed.
import ./outcomes { Cleanup, Outcome }
import ./tracking { History }

pub data Run { outcome: Outcome, history: History, cleanup: Cleanup, held_up: Duration }

pub fn Run.was_held_up(self) -> Bool { @held_up >= 1s }

// The run is cut short, and with it each stage that was running, unless the command exited with 0.
pub spec fn matches_outcome(history: History, outcome: Outcome) -> Bool {
  history.run.ending == if outcome is :exited(0) { :announced } else { :cut_short }
}
