// Cuts a command's output into lines as a terminal would show them, without their color codes.

// A longer line isn't read, so that output with no line breaks can't fill the memory.
const max_line_bytes = 65_536

// A progress bar ends its lines with a carriage return alone.
const line_breaks = ascii_set("\r\n")
const escape: u8 = 0x1b
const parameter_bytes = ascii_set_where(byte => byte is ' '..='?')
const intermediate_bytes = ascii_set_where(byte => byte is ' '..='/')

// A window title or a link runs up to a bell, or to the ESC of ESC \.
const string_terminators = ascii_set("\u{7}\u{1b}")

// Padding, the bell, and the two shifts of character set. Under tmux, a color reset ends with one.
const unseen_bytes = ascii_set("\u{0}\u{7}\u{e}\u{f}")

pub type Splitter { partial: List<u8> = [], is_too_long: Bool = false }

pub fn Splitter.new() -> Splitter { Splitter {} }

// Returns the lines that this chunk completes, apart from empty ones.
pub fn Splitter.feed(edit self, chunk: [u8]) -> List<Text> {
  var lines = List<Text>(), rest = chunk
  while rest.find_in(line_breaks) is some(end) {
    @keep(rest[..end])
    if @take_line() is some(line) { lines.push(line) }
    rest = rest[end + 1..]
  }

  @keep(rest)
  lines
}

// Ends the current line, and returns it unless it's empty or too long.
pub fn Splitter.take_line(edit self) -> Text? {
  line = without_codes(@partial).utf8_lossy()
  @partial.clear()
  @is_too_long = false
  if line.is_empty() { none } else { line }
}

fn Splitter.keep(edit self, bytes: [u8]) {
  if @partial.size + bytes.size > max_line_bytes { @is_too_long = true }
  if @is_too_long { @partial.clear() } else { @partial.extend(bytes) }
}

fn without_codes(line: [u8]) -> List<u8> {
  var shown = List<u8>(), rest = line
  while rest.find(escape) is some(at) {
    shown.extend(rest[..at])
    rest = after_sequence(rest[at + 1..])
  }

  shown.extend(rest)
  shown.retain(byte => not unseen_bytes.has(byte))
  shown
}

// `code` is all that follows an ESC. Most sequences, such as ESC [ 1 ; 32 m and ESC ( B, end with
// one final byte. One that's never finished takes the rest of the line.
fn after_sequence(code: [u8]) -> [u8] {
  end = match code {
    [']', ..] => code.find_in(string_terminators) else code.size
    ['[', ..] => code.skip(1, parameter_bytes) + 1
    else => code.skip(0, intermediate_bytes) + 1
  }

  code[min(end, code.size)..]
}
