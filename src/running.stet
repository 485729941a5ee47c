// Runs the command against the clock, and stops it when its time is up.
import exec
import io
import sockets
import tasks
import unix { SignalKind }
import ./interruptions
import ./launching { Job, Launched }
import ./ledgers
import ./lines { Splitter }
import ./markers { Patterns }
import ./outcomes { Cleanup, Outcome, StopReason }
import ./plans { Plan }
import ./recording { Journal }
import ./relaying { Backlog, Relay }
import ./tracking { History, Tracker }
import ./runs { Run }

const caught_signals: List<SignalKind> = interruptions.stop_signals + [:tstp]

// How long processes get to finish by themselves after the command, as a `tee` needs to.
const leftover_time = 1s

type Observer {
  patterns: Patterns,
  splitter: Splitter,
  tracker: Tracker,
  has_late_output: Bool = false,
  began: MonotonicTime,
}

fn Observer.new(plan: Plan) -> Observer {
  Observer {
    patterns: plan.patterns,
    splitter: Splitter(),
    tracker: Tracker(plan.root),
    began: Clock.monotonic(),
  }
}

fn elapsed(began: MonotonicTime) -> Int { (Clock.monotonic() - began).ms() }

// Returns when the run is out of time, with any output that it found only then. Returns none if
// it's canceled first.
fn Observer.follow(edit self, edit relay: Relay) -> List<u8>? {
  // It gives up on the run only when no reserve has anything left.
  claim if result is not none { ledgers.spare(@tracker.ledger.running) == 0 }
  claim (result is not none) == (Tracker.advance returned false)

  // Output counts in the accounts only after its time has been charged, and never once time is up.
  claim before Observer.read_chunk(_, _) { last Tracker.advance returned true }

  while not tasks.is_canceled() {
    // A marker that comes at the cutoff itself is in time.
    overdue = @began + Duration.from_ms(@tracker.cutoff() + 1)
    chunk = tasks.limit_waits(overdue - Clock.monotonic(), () => relay.next())
    if not @tracker.advance(elapsed(@began)) { return chunk }
    @read_chunk(chunk)
  }

  none
}

fn Observer.read_chunk(edit self, chunk: [u8]) {
  for line in @splitter.feed(chunk) { @read_line(line) }
}

fn Observer.read_line(edit self, line: Str) {
  marker = @patterns.recognize(line) else return
  Journal.add(@tracker.ledger.now, :marker(marker))
  @tracker.apply(marker)
}

fn Observer.read_late_chunk(edit self, chunk: [u8]) {
  claim identical(@tracker.ledger, old @tracker.ledger)

  if not chunk.is_empty() { @has_late_output = true }
  for line in @splitter.feed(chunk) { @read_late_line(line) }
}

fn Observer.read_late_line(edit self, line: Str) {
  marker = @patterns.recognize(line) else return
  Journal.add(@tracker.ledger.now, if @has_late_output { :late(marker) } else { :partial(marker) })
  @tracker.apply_late(marker)
}

fn Observer.finish(
  take self,
  outcome: Outcome,
  unread: [u8],
  cleanup: Cleanup = :clean,
) -> History {
  claim runs.matches_outcome(result, outcome)
  claim if outcome is :stopped(_) { result.run.ended_at == old @tracker.ledger.now }
  claim last Tracker.finish(tracker, _) returned _
    and ledgers.winds_up(result.run, tracker.ledger.running, outcome is :exited(0))

  // Nothing that a command prints as it's being stopped can save its stages.
  claim if outcome is :stopped(_) {
    ledgers.winds_up(result.run, old @tracker.ledger.running, false)
  }

  // Nor can anything that its leftovers print as they are.
  claim if cleanup != :clean and (old @has_late_output or not unread.is_empty()) {
    ledgers.winds_up(result.run, old @tracker.ledger.running, outcome is :exited(0))
  }

  // A process that's being stopped may print end markers from its traps.
  if outcome is :stopped(_) or cleanup != :clean {
    @read_late_chunk(unread)
  } else {
    @read_chunk(unread)
  }

  // After a crash, a last line with no line break may be just the start of a longer one.
  if @splitter.take_line() is some(line) {
    if outcome.is_success() and not @has_late_output {
      @read_line(line)
    } else {
      @read_late_line(line)
    }
  }

  @tracker.finish(outcome.is_success())
}

// Ctrl-Z is ignored, since it would pause the timekeeping but not the command.
fn wait_for_interruption(signals: sockets.SignalQueue) -> SignalKind? {
  loop {
    signal = try signals.next()
    if signal != :tstp { return signal }
  }
}

// Waits for the command to end, and then for its leftovers' time to pass. Returns when it was seen
// to end, or none if this is canceled while it's still running.
fn wait_for_leftovers(pid: Int, began: MonotonicTime) -> Int? {
  if not launching.wait_for_command(pid) { return none }

  ended_at = elapsed(began)
  Journal.note_command_end(ended_at)
  _ = tasks.sleep(leftover_time)
  ended_at
}

// We look a millisecond after the cutoff, so an end that's first seen then has only just happened.
// If we were paused and saw it later, it may have been in time, and nothing is left to stop.
fn was_running_at(cutoff: Int, ended_at: Int?) -> Bool {
  ended_at is none or ended_at == cutoff + 1
}

// What has become of the command's processes when the watch is over.
type Situation =
  | all_ended(Outcome)         // They ended by themselves.
  | has_leftovers(SignalKind)  // The command has ended, and the others have to get this signal.
  | must_stop(StopReason)      // The command itself is still running.

// Several things can come at once, so the order of the rows matters. A command that's paused for
// the terminal has an outcome, but hasn't ended.
table situation_of(
  is_out_of_time: Bool,
  tree_outcome: Outcome?,
  interruption: SignalKind?,
  has_command_ended: Bool,
) -> Situation {
  true  | _                      | _            | _     => :must_stop(:out_of_time)
  false | some(:stopped(reason)) | _            | _     => :must_stop(reason)
  false | some(outcome)          | _            | _     => :all_ended(outcome)
  false | none                   | some(signal) | false => :must_stop(:interrupted(signal))
  false | none                   | some(signal) | true  => :has_leftovers(signal)
  false | none                   | none         | _     => :has_leftovers(:term)
}

// Follows the output until time runs out, all the processes end, a signal comes, or the command's
// leftovers have had their time.
fn watch(
  child: exec.Child,
  pid: Int,
  signals: sockets.SignalQueue,
  edit relay: Relay,
  edit observer: Observer,
) -> Situation {
  began = observer.began
  (overdue_output, tree_outcome, interruption, command_ended_at) = tasks.race(
    () => observer.follow(edit relay),
    () => launching.wait_for_outcome(child),
    () => wait_for_interruption(signals),
    () => wait_for_leftovers(pid, began),
  )

  is_out_of_time =
    overdue_output is not none and was_running_at(observer.tracker.ledger.now, command_ended_at)
  situation = situation_of(is_out_of_time, tree_outcome, interruption, command_ended_at is not none)
  if overdue_output is some(chunk) {
    if situation is :must_stop(_) {
      observer.read_late_chunk(chunk)
    } else {
      observer.read_chunk(chunk)
    }
  }

  situation
}

// Keeps relaying meanwhile, or a command that prints as it cleans up could block.
fn stop(
  child: exec.Child,
  signal: SignalKind,
  grace: Duration,
  edit relay: Relay,
  edit observer: Observer,
  needs_status: Bool = false,
) -> (Cleanup, exec.StopResult) {
  claim exec.stop(_, signal, grace) called
  claim identical(observer.tracker.ledger, old observer.tracker.ledger)

  asked_at = Clock.monotonic()
  (_, (is_stuck, ended)) = tasks.race(
    () => {
      while not tasks.is_canceled() { observer.read_late_chunk(relay.next()) }
    },
    () => {
      // The child is lost when this task ends, so a longer wait for its status has to be here. The
      // runtime soon gives up on a leftover that can't be killed.
      status = exec.stop(child, signal, grace)
      if status is not :timed_out { return (false, status) }
      (true, if needs_status { exec.wait_for_end(child) } else { status })
    },
  )
  if is_stuck { return (:may_be_running, ended) }

  // The command's own status wouldn't show that one of its descendants had to be killed.
  (if Clock.monotonic() - asked_at >= grace { :killed_after_grace } else { :clean }, ended)
}

// Also returns how the command itself ended, which isn't known until they're gone.
fn stop_leftovers(
  child: exec.Child,
  signal: SignalKind,
  grace: Duration,
  edit relay: Relay,
  edit observer: Observer,
) -> (Outcome, Cleanup) {
  observer.read_chunk(relay.catch_up())  // A slow reader of ours may have held some markers back.
  (cleanup, ended) = stop(child, signal, grace, edit relay, edit observer, needs_status: true)
  _ = observer.tracker.advance(elapsed(observer.began))

  outcome: Outcome = match ended {
    :exited(code) => :exited(u8(code))
    :killed(number) => :killed(number)
    :gone | :timed_out => panic("nothing else waits for the command, or cancels this wait")
  }

  (outcome, if cleanup == :may_be_running { cleanup } else { :killed_leftovers })
}

fn supervise(plan: Plan, job: Job, signals: sockets.SignalQueue) -> (Run, Relay) {
  claim if succeeds { runs.matches_outcome(result.0.history, result.0.outcome) }

  // A command that was seen to fail or crash is never taken for a success.
  claim if succeeds and result.0.outcome is :exited(code) {
    (any Exec.wait(_) returned :exited(real) { real == code })
      or (any exec.stop(_, _, _) returned :exited(real) { real == code })
      or any exec.wait_for_end(_) returned :exited(real) { real == code }
  }

  claim if succeeds and result.0.outcome is :stopped(:out_of_time) {
    Observer.follow returned some(_)
  }

  // A command that was seen to end before the accounts did is never reported as out of time.
  claim if succeeds and result.0.outcome is :stopped(:out_of_time) {
    every wait_for_leftovers(_, _) returned seen {
      if seen is some(ended_at) { ended_at > result.0.history.run.ended_at }
    }
  }

  // Processes are only ever stopped by `stop`, and no output that's read from then on is in time.
  claim if succeeds {
    (result.0.outcome is :stopped(_) or result.0.cleanup != :clean) == (stop called)
  }

  claim before Observer.read_chunk(_, _) { stop never called }

  var observer = Observer(plan)
  Launched { child, pid, output } = launching.launch(job)
  var relay = Relay(output)
  situation = watch(child, pid, signals, edit relay, edit observer)
  (outcome, cleanup): (Outcome, Cleanup) = match situation {
    :all_ended(own_end) => (own_end, :clean)
    :has_leftovers(signal) => stop_leftovers(child, signal, job.grace, edit relay, edit observer)
    :must_stop(reason) => {
      signal: SignalKind = if reason is :interrupted(received) { received } else { :term }
      (:stopped(reason), stop(child, signal, job.grace, edit relay, edit observer).0)
    }
  }

  history = observer.finish(outcome, relay.drain(), cleanup)
  finished = Run { outcome, history, cleanup, held_up: relay.held_up }
  record_ending(finished)
  (finished, relay)
}

fn record_ending(finished: Run) {
  at = finished.history.run.ended_at
  Journal.add(at, :cleanup(finished.cleanup))
  if finished.was_held_up() { Journal.add(at, :held_up(finished.held_up.ms())) }
  Journal.add(at, :ending(finished.outcome))
}

// A run, and what became of the command's output.
pub data LiveRun {
  run: Run,
  output_error: io.Error?,     // what lost some of it
  reader_signal: SignalKind?,  // what came while we waited for our reader to take the last of it
}

pub fn run(plan: Plan, job: Job) -> LiveRun {
  claim if succeeds { runs.matches_outcome(result.run.history, result.run.outcome) }

  with Backlog = relaying.new_backlog() {
    var reader_signal: SignalKind? = none
    (finished, output_error) = relaying.with_writer(() => {
      var (supervised, relay) =
        sockets.receive_signals(caught_signals, signals => supervise(plan, job, signals))
      reader_signal = interruptions.write_until_signal(() => relay.finish())
      supervised
    })

    LiveRun { run: finished, output_error, reader_signal }
  }
}
