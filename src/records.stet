// The text of a run's record, which has a time and an event on each line.
import unix { SignalKind, SignalNumber }
import ./markers { Kind, Marker }
import ./millis { Millis }
import ./outcomes { Cleanup, Outcome }

pub data Entry { at: Millis, event: Event }

pub type Event =
  | marker(Marker)
  | late(Marker)
  | partial(Marker)  // late only because it was a failed command's last line, with no line break
  | command_ended    // from here on, only its leftovers were running
  | cleanup(Cleanup)
  | held_up(Millis)
  | ending(Outcome)

pub data BadRecord { line_number: Int, message: Text }

// Includes the line break. Returns none for an event that goes without saying.
pub fn Entry.line(self) -> Text? {
  words: Text = match @event {
    :marker(marker) => "{marker.kind.name} {marker.name}"
    :late(marker) => "late {marker.kind.name} {marker.name}"
    :partial(marker) => "partial {marker.kind.name} {marker.name}"
    :command_ended => "command ended"
    :cleanup(:killed_leftovers) => "warning leftovers"
    :cleanup(:killed_after_grace) => "warning grace expired"
    :cleanup(:may_be_running) => "warning still running"
    :held_up(length) => "warning slow reader {millis.format(length)}"
    :ending(:exited(code)) => "exit {code}"
    :ending(:killed(number)) => "killed {number}"
    :ending(:stopped(:out_of_time)) => "stopped"
    :ending(:stopped(:interrupted(signal))) => "interrupted {signal.number}"
    :ending(:stopped(:needs_terminal)) => "needed terminal"
    :cleanup(:clean) | :ending(:unknown) => return none
  }

  "{millis.format(@at)} {words}\n"
}

fn parse_marker(text: Str) -> Marker? {
  (kind, name) = text.cut(' ')
  Marker { kind: try Kind.from_name(kind), name: (try name).trim() }
}

fn parse_event(text: Str) -> Event? {
  (word, after) = text.cut(' ')
  rest = (after else "").trim()
  match (word, rest) {
    ("start" | "end" | "skip", _) => :marker(try parse_marker(text))
    ("late", _) => :late(try parse_marker(rest))
    ("partial", _) => :partial(try parse_marker(rest))
    ("command", "ended") => :command_ended
    ("warning", "leftovers") => :cleanup(:killed_leftovers)
    ("warning", "grace expired") => :cleanup(:killed_after_grace)
    ("warning", "still running") => :cleanup(:may_be_running)
    ("warning", _) => :held_up(try millis.parse((try rest.strip_prefix("slow reader ")).trim()))
    ("exit", _) => :ending(:exited(try u8.of(try rest.parse_digits(10))))
    ("killed", _) => :ending(:killed(try SignalNumber.of(try rest.parse_digits(10))))
    ("stopped", "") => :ending(:stopped(:out_of_time))
    ("interrupted", _) =>
      :ending(:stopped(:interrupted(try SignalKind.of_number(try rest.parse_digits(10)))))
    ("needed", "terminal") => :ending(:stopped(:needs_terminal))
    else => none
  }
}

// A time may have spaces in it, as "1h 30m" does, so it runs up to the first event.
fn parse_entry(line: [u8]) -> Entry? {
  text = (try line.utf8()).trim_prefix("\u{feff}").trim()
  for at, byte in text.bytes {
    if byte == ' ' and parse_event(text[at + 1..]) is some(event) {
      return Entry { at: try millis.parse(text[..at].trim()), event }
    }
  }

  none
}

pub spec fn is_in_order(entries: [Entry]) -> Bool {
  every later in 1..entries.size { entries[later - 1].at <= entries[later].at }
}

// Takes bytes, since the last line may be torn in the middle of a character.
pub fn parse(record: [u8]) -> List<Entry> {
  claim if succeeds { is_in_order(result) }
  claim if succeeds {
    every index, entry in result { entry.event is not :ending(_) or index == result.size - 1 }
  }

  // No whole line is skipped, and a torn one adds nothing.
  claim if succeeds { result.size == record.count(byte => byte == '\n') }

  var entries = List<Entry>(), rest = record
  while rest.find('\n') is some(end) {
    line_number = entries.size + 1
    if entries.last()?.event is some(:ending(_)) {
      fail BadRecord { line_number, message: "nothing can come after the ending" }
    }

    entry = parse_entry(rest[..end]) else fail BadRecord {
      line_number,
      message: "expected a time and an event, as in \"1m start tax\" or \"2h exit 0\"",
    }

    if entries.last() is some(previous) and entry.at < previous.at {
      fail BadRecord {
        line_number,
        message: "the time goes back from {millis.format(previous.at)}",
      }
    }

    entries.push(entry)
    rest = rest[end + 1..]
  }

  entries
}
