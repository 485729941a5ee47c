test "lines come out the same wherever a read cuts them" {
  output = "50%\r100%\r\n\u{1b}[1;32mEND clôture\u{1b}(B\u{1b}[m\nrest\u{1b}[".bytes
  cut = each(0..=output.size)
  var splitter = Splitter()
  first = splitter.feed(output[..cut])
  expect first + splitter.feed(output[cut..]) == ["50%", "100%", "END clôture"]
  expect splitter.take_line() == "rest"
}

test "no part of a line that's too long is taken for a line" {
  var splitter = Splitter()
  expect splitter.feed("END a" + " ".repeat(max_line_bytes)).is_empty()
  expect splitter.feed("END b\nEND c\n") == ["END c"]
}

test "the line after any bytes is read" (noise: List<u8>) {
  var splitter = Splitter()
  _ = splitter.feed(noise)
  expect splitter.feed("\nEND a\n").last() == "END a"
}

test "a line may be 64 KiB and no more, wherever a read cuts it" {
  size = each(65_536, 65_537)
  output = "a".repeat(size) + "\n"
  cut = each(0, 1, 65_535, 65_536, size)
  var splitter = Splitter()
  lines = splitter.feed(output[..cut]) + splitter.feed(output[cut..])
  expect lines.map(line => line.size) == if size == 65_536 { [size] } else { [] }
}

test "the color reset that tput prints under tmux, screen or the Linux console is left out" {
  var splitter = Splitter()
  expect splitter.feed("\u{1b}[1mBEGIN load\u{1b}[m\u{f}\n") == ["BEGIN load"]
}

// What programs print to style their output, none of which a terminal shows as text.
table Code        | text: Str {
  color           | "\u{1b}[38;5;208m"
  curly_underline | "\u{1b}[4:3m"
  xterm_reset     | "\u{1b}(B\u{1b}[m"
  tmux_reset      | "\u{1b}[m\u{f}"
  padded_reset    | "\u{1b}[m\u{f}\u{0}\u{0}"
  erase_line      | "\u{1b}[K"
  hide_cursor     | "\u{1b}[?25l"
  save_cursor     | "\u{1b}7"
  erase_to_start  | "\u{1b}[1K"
  other_column    | "\u{1b}[10G"
  column_two      | "\u{1b}[2G"
  odd_title       | "\u{1b}]0;[2K\u{8}\u{7}"
  bell            | "\u{7}"
  window_title    | "\u{1b}]0;END close\u{7}"
  link            | "\u{1b}]8;;file:///close.log\u{1b}\\"
}

test "a line is read as a terminal shows it, whatever codes come before, inside or after it" (
  insertions: List<(u8, Code)>,
  cut: u8,
) {
  line = "END clôture"
  var pieces = line.char_list().map(char => "{char}")
  for (at, code) in insertions { pieces.insert(Int(at) % (pieces.size + 1), code.text) }

  output = "{pieces.join("")}\n".into_bytes()
  middle = Int(cut) % output.size
  var splitter = Splitter()
  first = splitter.feed(output[..middle])
  expect first + splitter.feed(output[middle..]) == [line]
}

// What programs print to get rid of a progress message.
table Eraser      | text: Str {
  line_feed       | "\n"
  carriage_return | "\r"
  whole_line      | "\u{1b}[2K"
  no_column       | "\u{1b}[G"
  column_zero     | "\u{1b}[0G"
  column_one      | "\u{1b}[1G"
}

table Letter | text: Str {
  one_byte   | "G"
  two_bytes  | "é"
  braille    | "⠋"
  moon       | "🌑"
}

type Stroke = letter(Letter) | code(Code) | eraser(Eraser) | backspace

test "whatever is printed and erased, each line is read as soon as it ends" (
  strokes: List<(Stroke, u8)>,
) {
  var splitter = Splitter(), shown = List<Text>()
  for (stroke, cut) in strokes {
    var ended = List<Text>()
    output: Str = match stroke {
      :letter(letter) => {
        shown.push(letter.text)
        letter.text
      }
      :backspace => {
        _ = shown.pop()
        "\u{8}"
      }
      :eraser(eraser) => {
        if not shown.is_empty() { ended.push(shown.join("")) }
        shown.clear()
        eraser.text
      }
      :code(code) => code.text
    }

    middle = Int(cut) % output.size
    first = splitter.feed(output.bytes[..middle])
    expect first + splitter.feed(output.bytes[middle..]) == ended
  }

  expect (splitter.take_line() else "") == shown.join("")
}

test "an eraser ends a line that's just short enough, or too long, wherever a read cuts it" {
  size = each(65_536, 65_537)
  output = "{"a".repeat(size)}{each(Eraser.all).text}END a\n"
  cut = size + each(0..4)
  var splitter = Splitter()
  lines = splitter.feed(output[..cut]) + splitter.feed(output[cut..])
  expect lines.map(line => line.size) == if size == 65_536 { [size, 5] } else { [5] }
}

test "a spinner never makes its line too long" {
  var splitter = Splitter()
  frame = each("|\u{8}", "\u{1b}[32m⠋\u{1b}[m\u{8}", "|\u{8} \u{8}")
  expect splitter.feed("{frame.repeat(max_line_bytes)}END a\n") == ["END a"]
}

test "codes count toward a line's length, and a backspace doesn't save a line that was too long" {
  var splitter = Splitter()
  expect splitter.feed("END a{"\u{1b}[m".repeat(max_line_bytes)}\n").is_empty()
  expect splitter.feed("END a{" ".repeat(max_line_bytes)}{"\u{8}".repeat(9)}\n").is_empty()
}

test "a backspace takes back a byte that isn't UTF-8, and no more" {
  var splitter = Splitter()
  stray: u8 = each(0x80, 0xb0, 0xe2, 0xff)
  expect splitter.feed(concat(["END é", [stray], "\u{8}\n"])) == ["END é"]
}
