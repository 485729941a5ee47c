test "lines come out the same wherever a read cuts them" {
  output = "50%\r100%\r\n\u{1b}[1;32mEND clôture\u{1b}(B\u{1b}[m\nrest\u{1b}[".bytes
  cut = each(0..=output.size)
  var splitter = Splitter()
  first = splitter.feed(output[..cut])
  expect first + splitter.feed(output[cut..]) == ["50%", "100%", "END clôture"]
  expect splitter.take_line() == "rest"
}

test "no part of a line that's too long is taken for a line" {
  var splitter = Splitter()
  expect splitter.feed("END a" + " ".repeat(max_line_bytes)).is_empty()
  expect splitter.feed("END b\nEND c\n") == ["END c"]
}

test "the line after any bytes is read" (noise: List<u8>) {
  var splitter = Splitter()
  _ = splitter.feed(noise)
  expect splitter.feed("\nEND a\n").last() == "END a"
}

test "a line may be 64 KiB and no more, wherever a read cuts it" {
  size = each(65_536, 65_537)
  output = "a".repeat(size) + "\n"
  cut = each(0, 1, 65_535, 65_536, size)
  var splitter = Splitter()
  lines = splitter.feed(output[..cut]) + splitter.feed(output[cut..])
  expect lines.map(line => line.size) == if size == 65_536 { [size] } else { [] }
}

test "the color reset that tput prints under tmux, screen or the Linux console is left out" {
  var splitter = Splitter()
  expect splitter.feed("\u{1b}[1mBEGIN load\u{1b}[m\u{f}\n") == ["BEGIN load"]
}

// What programs print to style their output, none of which a terminal shows as text.
table Code        | text: Str {
  color           | "\u{1b}[38;5;208m"
  curly_underline | "\u{1b}[4:3m"
  xterm_reset     | "\u{1b}(B\u{1b}[m"
  tmux_reset      | "\u{1b}[m\u{f}"
  padded_reset    | "\u{1b}[m\u{f}\u{0}\u{0}"
  erase_line      | "\u{1b}[K"
  hide_cursor     | "\u{1b}[?25l"
  save_cursor     | "\u{1b}7"
  bell            | "\u{7}"
  window_title    | "\u{1b}]0;END close\u{7}"
  link            | "\u{1b}]8;;file:///close.log\u{1b}\\"
}

test "a line is read as a terminal shows it, whatever codes come before, inside or after it" (
  insertions: List<(u8, Code)>,
  cut: u8,
) {
  line = "END clôture"
  var pieces = line.char_list().map(char => "{char}")
  for (at, code) in insertions { pieces.insert(Int(at) % (pieces.size + 1), code.text) }

  output = "{pieces.join("")}\n".into_bytes()
  middle = Int(cut) % output.size
  var splitter = Splitter()
  first = splitter.feed(output[..middle])
  expect first + splitter.feed(output[middle..]) == [line]
}
