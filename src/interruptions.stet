// The signals that ask this program to stop.
import sockets
import tasks
import unix { SignalKind }

pub const stop_signals: List<SignalKind> = [:int, :term, :hup, :quit]

// How long a write gets to finish after a signal. A signal often comes twice, as from timeout(1),
// and that mustn't cut off a reader that's keeping up.
const last_chance = 200ms

// Cancels `write` if a signal comes, and returns the signal.
pub fn write_until_signal(write: fn()) -> SignalKind? {
  sockets.receive_signals(stop_signals, signals => {
    (_, received) = tasks.race(write, () => {
      signal = signals.next()
      _ = tasks.sleep(last_chance)
      signal
    })

    received
  })
}
