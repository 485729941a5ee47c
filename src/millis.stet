// Time is counted in whole milliseconds and printed without rounding, so a report's columns add up.
import time

pub type Millis = Int where 0 <= it

// Reads a length of time such as 90s or 1h30m. Returns none if it's negative, or has a fraction of
// a millisecond.
pub fn parse(text: Str) -> Millis? {
  duration = try time.parse_duration(text)
  if duration.micros() % 1000 != 0 { return none }
  Millis.of(duration.ms())
}

// Leaves out the units that are zero, as in 2h, 1h30s or 0.250s.
pub fn format(length: Millis) -> Text {
  hours = length / 3_600_000
  minutes = length / 60_000 % 60
  seconds = length / 1000 % 60
  fraction = length % 1000

  var text = ""
  if hours > 0 { text.add("{hours}h") }
  if minutes > 0 { text.add("{minutes}m") }
  if fraction > 0 {
    text.add("{seconds}.{fraction.zero_pad(3)}s")
  } else if seconds > 0 or length == 0 {
    text.add("{seconds}s")
  }

  text
}
