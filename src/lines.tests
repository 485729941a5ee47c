test "lines come out the same wherever a read cuts them" {
  output = "50%\r100%\r\n\u{1b}[1;32mEND clôture\u{1b}(B\u{1b}[m\nrest\u{1b}[".bytes
  cut = each(0..=output.size)
  var splitter = Splitter()
  first = splitter.feed(output[..cut])
  expect first + splitter.feed(output[cut..]) == ["50%", "100%", "END clôture"]
  expect splitter.take_line() == "rest"
}

test "no part of a line that's too long is taken for a line" {
  var splitter = Splitter()
  expect splitter.feed("END a" + " ".repeat(max_line_bytes)).is_empty()
  expect splitter.feed("END b\nEND c\n") == ["END c"]
}

test "the line after any bytes is read" (noise: List<u8>) {
  var splitter = Splitter()
  _ = splitter.feed(noise)
  expect splitter.feed("\nEND a\n").last() == "END a"
}
