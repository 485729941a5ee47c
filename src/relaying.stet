// Passes the command's output on to ours. A queue lies between the two, so that a slow reader of
// ours doesn't make markers late, and a stalled one can't keep the run from being stopped.
import io
import net
import queue
import system
import tasks

const chunk_bytes = 4096
const max_queued_chunks = 16_384
const max_chunks_per_write = 64

// The most that Linux lets a pipe hold. A terminal holds less.
const max_pipe_bytes = 1 << 20

// How long to read once the command has ended, in case some other process holds its output open.
const drain_time = 1s

pub shared port Backlog = queue.Queue<List<u8>> { handle }

pub fn new_backlog() -> queue.Queue<List<u8>> { queue.Queue<List<u8>>.new(max_queued_chunks) }

fn backlog(take request: queue.Request<List<u8>>) -> queue.Response<List<u8>> {
  Backlog.handle(request)
}

// Runs `work` while another task writes what its Relay reads, and gives up whatever is unwritten
// when it returns. Also returns the error that lost some output, if one did. That doesn't stop the
// work, since the command matters more than its log.
pub fn with_writer<R: Owned, E>(work: fn() -> R fails E) -> (R, io.Error?) {
  tasks.all(() => {
    answer = work()
    tasks.cancel_siblings()
    answer
  }, write_backlog)
}

fn write_backlog() -> io.Error? {
  var failure: system.FsError? = none
  while queue.pop_many(backlog, max_chunks_per_write) is :ok(chunks) {
    if failure is none { failure = write(chunks.join([])) }
  }

  if failure is none and tasks.is_canceled() { failure = :canceled }
  tasks.cancel_siblings()  // This ends the wait in `Relay.finish`.
  failure.map(reason => io.Error { path: "standard output", reason })
}

// Unlike `io.write_stdout`, this ends as soon as it's canceled.
fn write(bytes: [u8]) -> system.FsError? {
  match Stdout.write_unbuffered(bytes, 0) {
    :done => none
    :failed(cause) => cause
    :torn(_) | :canceled | :timed_out => :canceled
    :malformed => :other
  }
}

pub type Relay {
  source: net.ConnId,
  has_ended: Bool = false,
  unqueued: List<u8> = [],
  pub readonly held_up: Duration = 0s,  // the time spent waiting for room in the queue
}

pub fn Relay.new(source: net.ConnId) -> Relay { Relay { source } }

// Queues the last chunk, and waits for the next. If it's canceled, it returns nothing and loses
// nothing. A command may close its output and carry on, so at the end it waits to be canceled.
pub fn Relay.next(edit self) -> List<u8> {
  if not @flush() { return [] }
  if @has_ended { _ = tasks.sleep(forever) } else { _ = @read() }
  @unqueued
}

// Returns what has been written so far that `next` hasn't returned, and doesn't wait for more.
pub fn Relay.catch_up(edit self) -> List<u8> {
  seen = @unqueued.size
  while @unqueued.size - seen < max_pipe_bytes
    and Net.read_some(@source, edit @unqueued, chunk_bytes) is :ok(count)
    and count > 0 {}

  copy @unqueued[seen..]
}

// Returns what the command wrote before it ended that `next` hasn't returned.
pub fn Relay.drain(edit self) -> List<u8> {
  seen = @unqueued.size
  tasks.limit_waits(drain_time, () => {
    while not @has_ended and @read() {}
  })

  copy @unqueued[seen..]
}

// Waits until all the output is written, however long that takes.
pub fn Relay.finish(edit self) {
  if @flush() { queue.close(backlog) }
  _ = tasks.sleep(forever)
}

fn Relay.read(edit self) -> Bool {
  answer = Net.read(@source, edit @unqueued, chunk_bytes)
  if answer is :closed | :malformed { @has_ended = true }
  answer is :ok(_)
}

fn Relay.flush(edit self) -> Bool {
  if @unqueued.is_empty() { return true }

  began = Clock.monotonic()
  is_queued = queue.put(backlog, copy @unqueued)
  @held_up += Clock.monotonic() - began
  if is_queued { @unqueued.clear() }
  is_queued
}
