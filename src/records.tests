expect parse("").is_empty()

fn starts(at: Millis, name: Str) -> Entry {
  Entry { at, event: :marker(Marker { kind: :start, name }) }
}

test "a time is as in a plan, and a name is the rest of the line" {
  record = each(
    "1h30m start bank feeds\n",
    "5400s start bank feeds\n",
    "1h 30m start bank feeds\n",
    "\u{feff}  90m  start  bank feeds \r\n",
  )
  expect parse(record) == [starts(5_400_000, "bank feeds")]
}

test "a name that looks like an event, or has odd characters, reads back" {
  entry = starts(0, each("exit 0", "1m end a", "a  b\tc", "# x: y", "\u{a0}é\u{2028}", "\u{feff}"))
  expect parse(entry.line() else "") == [entry]
}

test "any entry reads back" (at: u32, event: Event) {
  // A marker's name comes from within one line, and is trimmed.
  if event is :marker(marker) | :late(marker) | :partial(marker) {
    if marker.name.is_empty() or marker.name != marker.name.trim() or marker.name.has('\n') {
      return
    }
  }

  if event is :held_up(length) and millis.parse(millis.format(length)) is none { return }

  entry = Entry { at, event }
  is_implied = event is :cleanup(:clean) | :ending(:unknown)
  expect parse(entry.line() else "") == if is_implied { [] } else { [entry] }
}

test "a last line with no line break is ignored, whatever it holds" {
  torn = "2m end café".bytes
  expect parse(concat(["1m start a\n", torn[..each(0..=torn.size)]])) == [starts(60_000, "a")]
  expect parse("1m exit 0\n0s oops").size == 1
}

test "a malformed line is refused" {
  line = each(
    "",
    "# note",
    "2m",
    "start a",
    "soon start a",
    "-2m start a",
    "1500us start a",
    "2m start",
    "2m end  ",
    "2m skip",
    "2m begin a",
    "2m oops start a",
    "2m late",
    "2m late exit 0",
    "2m exit",
    "2m exit 256",
    "2m exit -1",
    "2m exit 0 0",
    "2m killed 0",
    "2m killed 65",
    "2m stopped now",
    "2m interrupted 32",
    "2m warning oops",
    "99999999999h exit 0",
  )
  expect parse("0s start a\n{line}\n") fails BadRecord { line_number: 2, .. }
}

expect parse(concat(["0s start ", [0xff], "\n"])) fails BadRecord { line_number: 1, .. }

test "time can stand still, but can't go back" {
  expect parse("1m start a\n60s end a\n59.999s exit 0\n") fails BadRecord {
    line_number: 3,
    message: "the time goes back from 1m",
  }
}

test "nothing can follow an ending" {
  ending = each("exit 0", "killed 9", "stopped", "interrupted 15", "needed terminal")
  expect parse("1m {ending}\n2m {each("end a", "exit 0")}\n") fails BadRecord { line_number: 2, .. }
}

test "any bytes are read or refused, without a panic" (record: List<u8>) {
  entries = parse(record) catch _ { return }
  expect entries.size == record.count(byte => byte == '\n')
}
