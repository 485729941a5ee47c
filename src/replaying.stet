// Works out what a plan would have made of a recorded run.
import ./ledgers
import ./markers { Marker }
import ./outcomes { Cleanup, Outcome }
import ./records { Entry }
import ./stages { Stage }
import ./tracking { Tracker }
import ./runs { Run }

// Where the record's last line is, beside the plan's cutoff.
type Reach = before_cutoff | at_cutoff | past_cutoff

table outcome_of(recorded: Outcome, reach: Reach, has_ended_in_time: Bool) -> Outcome {
  _                      | :past_cutoff | false => :stopped(:out_of_time)
  :stopped(:out_of_time) | :at_cutoff   | false => recorded
  :stopped(:out_of_time) | _            | _     => :unknown
  :stopped(_)            | :past_cutoff | true  => :unknown
  _                      | _            | _     => recorded
}

spec fn came_by(record: [Entry], marker: Marker, time: Int) -> Bool {
  any entry in record { entry.event == :marker(marker) and entry.at <= time }
}

pub fn replay(root: Stage, record: [Entry]) -> Run {
  proved require records.is_in_order(record)
  claim runs.matches_outcome(result.history, result.outcome)

  // It makes up no result for the command, and so no success.
  claim result.outcome is :unknown | :stopped(:out_of_time)
    or any entry in record { entry.event == :ending(result.outcome) }

  // A marker counts only if the record has it, not as a late one, and before the accounts closed.
  claim every marker in result.history.seen { came_by(record, marker, result.history.run.ended_at) }

  // It's out of time only if no reserve has anything left, and the command itself hadn't ended.
  claim if result.outcome is :stopped(:out_of_time) {
    last Tracker.finish(closing, _) returned _ and ledgers.spare(closing.ledger.running) == 0
  }

  claim if result.outcome is :stopped(:out_of_time) {
    every entry in record {
      entry.event != :command_ended or entry.at > result.history.run.ended_at
    }
  }

  var tracker = Tracker(root)
  var recorded = Outcome.unknown, cleanup = Cleanup.clean, held_up = 0s
  var is_overdue = false, has_ended_in_time = false
  for done, entry in record {
    invariant every marker in tracker.seen { came_by(record, marker, tracker.ledger.now) }
    invariant if is_overdue {
      done > 0
        and record[done - 1].at > tracker.ledger.now
        and ledgers.spare(tracker.ledger.running) == 0
    }

    invariant has_ended_in_time or every earlier in record[..done] {
      earlier.event != :command_ended or (is_overdue and earlier.at > tracker.ledger.now)
    }

    if not tracker.advance(entry.at) { is_overdue = true }
    match entry.event {
      :ending(outcome) => recorded = outcome

      // This waited for the leftovers to go, but may start the attempt in which the command failed.
      :partial(marker) if has_ended_in_time => tracker.apply_late(marker)
      _ if is_overdue => {}
      :marker(marker) if not tracker.has_had_late_marker() => tracker.apply(marker)
      :marker(marker) | :late(marker) | :partial(marker) => tracker.apply_late(marker)
      :command_ended => has_ended_in_time = true
      :cleanup(warning) => cleanup = warning
      :held_up(length) => held_up = Duration.from_ms(length)
    }
  }

  if is_overdue and has_ended_in_time { cleanup = :killed_leftovers }
  reach: Reach = if is_overdue {
    :past_cutoff
  } else if tracker.ledger.now == tracker.cutoff() {
    :at_cutoff
  } else {
    :before_cutoff
  }

  outcome = outcome_of(recorded, reach, has_ended_in_time)
  Run { outcome, history: tracker.finish(outcome.is_success()), cleanup, held_up }
}
