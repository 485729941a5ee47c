// Works out what a plan would have made of a recorded run.
import ./outcomes { Cleanup, Outcome }
import ./records { Entry }
import ./running { Run }
import ./stages { Stage }
import ./tracking { Tracker }

// Where the record's last line is, beside the plan's cutoff.
type Reach = before_cutoff | at_cutoff | past_cutoff

table outcome_of(recorded: Outcome, reach: Reach, has_ended_in_time: Bool) -> Outcome {
  _                      | :past_cutoff | false => :stopped(:out_of_time)
  :stopped(:out_of_time) | :at_cutoff   | false => recorded
  :stopped(:out_of_time) | _            | _     => :unknown
  :stopped(_)            | :past_cutoff | true  => :unknown
  _                      | _            | _     => recorded
}

pub fn replay(root: Stage, record: [Entry]) -> Run {
  var tracker = Tracker(root), ahead: Tracker? = none
  var recorded = Outcome.unknown, cleanup = Cleanup.clean, held_up = 0s
  var is_overdue = false, has_ended_in_time = false
  for entry in record {
    if not tracker.advance(entry.at) { is_overdue = true }
    match entry.event {
      :ending(outcome) => recorded = outcome

      // This waited for the leftovers to go, but may start the attempt in which the command failed.
      :partial(marker) if has_ended_in_time => tracker.follow_late(marker, edit ahead)
      _ if is_overdue => {}
      :marker(marker) if ahead is none => tracker.apply(marker)
      :marker(marker) | :late(marker) | :partial(marker) => tracker.follow_late(marker, edit ahead)
      :command_ended => has_ended_in_time = true
      :cleanup(warning) => cleanup = warning
      :held_up(length) => held_up = Duration.from_ms(length)
    }
  }

  if is_overdue and has_ended_in_time { cleanup = :killed_leftovers }
  reach: Reach = if is_overdue {
    :past_cutoff
  } else if tracker.ledger.now == tracker.cutoff() {
    :at_cutoff
  } else {
    :before_cutoff
  }

  outcome = outcome_of(recorded, reach, has_ended_in_time)
  Run { outcome, history: tracker.finish(outcome.is_success()), cleanup, held_up }
}
