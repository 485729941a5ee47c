// Writes a run's record as it happens. The run only adds lines to a journal in memory, which
// another task writes out, so that a slow disk can't make a marker or a stop late.
import cores
import io
import tasks
import unix { SignalKind }
import ./interruptions
import ./millis { Millis }
import ./records { Entry, Event }

// How long the disk gets to take the last lines, once the run is over.
const finishing_time = 5s

pub shared port Journal = Lines { open, add, note_command_end, close, take_unwritten }

default Journal = Lines {}

type Lines {
  writer: tasks.Notify? = none,  // none unless the run is being recorded
  unwritten: Text = "",
  command_ended_at: Millis? = none,
  is_closed: Bool = false,
}

fn Lines.open(edit self, writer: tasks.Notify) { @writer = writer }

// `at` is the accounts' time and not the clock's, so that a replay keeps the same accounts.
fn Lines.add(edit self, at: Millis, event: Event) {
  writer = @writer else return
  if @command_ended_at is some(ended_at) and ended_at < at {
    @push(Entry { at: ended_at, event: :command_ended })
    @command_ended_at = none
  }

  @push(Entry { at, event })
  writer.wake_all()
}

fn Lines.push(edit self, entry: Entry) {
  if entry.line() is some(line) { @unwritten.add(line) }
}

// This time is the clock's, so its line waits until the accounts pass it. They may never.
fn Lines.note_command_end(edit self, at: Millis) { @command_ended_at = at }

fn Lines.close(edit self) {
  @is_closed = true
  if @writer is some(writer) { writer.wake_all() }
}

// Also returns whether these are the last. Returns none if the writer should wait for more.
fn Lines.take_unwritten(edit self) -> (Text, Bool)? {
  if @unwritten.is_empty() and not @is_closed { return none }
  (replace(edit @unwritten, ""), @is_closed)
}

// What a call returned, and what became of the record that was written meanwhile.
pub data Recorded<R> {
  answer: R,
  record_error: io.Error? = none,   // what cut the record short
  disk_signal: SignalKind? = none,  // what came while we waited for the disk to take the last lines
}

// Calls `run` while another task writes the journal to the file, if there is one.
pub fn with_record<R: Owned, E>(record: io.File?, run: fn() -> R fails E) -> Recorded<R> {
  file = record else return Recorded { answer: run() }
  changed = tasks.Notify.new()
  Journal.open(changed)
  (recorded, record_error) = tasks.all(
    () => Recorded { answer: run(), disk_signal: finish() },
    () => write_journal(file, changed),
  )
  Recorded { ..recorded, record_error }
}

fn finish() -> SignalKind? {
  Journal.close()
  signal = interruptions.write_until_signal(() => { _ = tasks.sleep(finishing_time) })
  tasks.cancel_siblings()
  signal
}

fn write_journal(file: io.File, changed: tasks.Notify) -> io.Error? {
  // Nothing is written after a failure, since a record with a gap could show a success.
  claim before write(_, _, _) {
    every write(_, _, _) returned error { error is none }
  }

  claim if result is none { write(_, _, true) returned none }

  var failure: io.Error? = none
  while changed.wait_for_item(() => Journal.take_unwritten()) is :ok((lines, are_last)) {
    if failure is none { failure = write(file, lines, are_last) }
    if are_last {
      tasks.cancel_siblings()  // This ends the wait in `finish`.
      return failure
    }
  }

  failure else file.error(:busy)
}

fn write(file: io.File, lines: Str, are_last: Bool) -> io.Error? {
  cores.without_blocking(() => file.add(lines)) catch e {
    return match e {
      io.Error(cause) => cause
      cores.Interrupted(_) => file.error(:busy)
    }
  }

  // Some disks report a failed write only at a sync. One that's merely slow has lost nothing.
  if are_last {
    cores.without_blocking(() => file.sync()) catch e {
      if e is io.Error(cause) { return cause }
    }
  }

  none
}
