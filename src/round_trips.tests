// Lets the tests of live runs check each run's record too.
import tasks
import ./plans { Plan }
import ./recording { Journal }
import ./records
import ./replaying
import ./reports
import ./runs { Run }

// Calls `play`, and expects its record to give the same report under the same plan.
pub fn with_round_trip<E>(plan: Plan, play: fn() -> Run fails E) -> Run {
  Journal.open(tasks.Notify.new())
  played = play()
  (record, _) = Journal.take_unwritten() else panic("every run has an ending")
  replayed = replaying.replay(plan.root, records.parse(record))
  expect reports.report(replayed) == reports.report(played) and replayed.outcome == played.outcome
  played
}
