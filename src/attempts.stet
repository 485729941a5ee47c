// The accounts time a stage once, and only if it starts in time. These are its other attempts.

// Each set holds the paths of stages.
pub type Attempts {
  pub readonly restarted: Set<Text> = Set(),     // started again, and haven't ended since
  pub readonly ended_again: Set<Text> = Set(),   // ended after a restart, at least once
  pub readonly started_late: Set<Text> = Set(),  // would have been started by late markers
}

pub fn Attempts.new() -> Attempts { Attempts {} }

pub fn Attempts.note_restart(edit self, path: Str) { _ = @restarted.add(path) }

// An end with no restart before it is no attempt.
pub fn Attempts.note_end(edit self, path: Str) {
  if @restarted.swap_remove(path) { _ = @ended_again.add(path) }
}

pub fn Attempts.note_late_start(edit self, path: Str) { _ = @started_late.add(path) }
