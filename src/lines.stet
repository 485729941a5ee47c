// Cuts a command's output into lines as a terminal would show them, without their color codes.

// A longer line isn't read, so that output with no line breaks can't fill the memory.
const max_line_bytes = 65_536

// A progress bar ends its lines with a carriage return alone.
const line_breaks = ascii_set("\r\n")
const bell: u8 = 0x07
const backspace: u8 = 0x08
const escape: u8 = 0x1b
const controls = ascii_set("\r\n\u{8}\u{1b}")  // the line breaks, `backspace` and `escape`
const parameter_bytes = ascii_set_where(byte => byte is ' '..='?')
const intermediate_bytes = ascii_set_where(byte => byte is ' '..='/')

// Padding, the bell, and the two shifts of character set. Under tmux, a color reset ends with one.
const unseen_bytes = ascii_set("\u{0}\u{7}\u{e}\u{f}")

pub type Splitter {
  shown: List<u8> = [],
  code: List<u8> = [],  // the first few bytes of an escape sequence that isn't finished
  size: Int = 0,        // the line's, counting the codes that came since the last backspace
}

pub fn Splitter.new() -> Splitter { Splitter {} }

// Returns the lines that this chunk completes, apart from empty ones.
pub fn Splitter.feed(edit self, chunk: [u8]) -> List<Text> {
  var lines = List<Text>(), rest = chunk
  loop {
    end = if @code.is_empty() { rest.find_in_or_end(controls) } else { 0 }
    if end > 0 { @keep(rest[..end]) }
    byte = rest.get(end) else return lines
    rest = rest[end + 1..]
    if byte == backspace and @code.is_empty() {
      @take_back()
    } else if line_breaks.has(byte) or @add_to_code(byte) {
      if @take_line() is some(line) { lines.push(line) }
    }
  }
}

// Ends the current line, and returns it unless it's empty or too long.
pub fn Splitter.take_line(edit self) -> Text? {
  line = if @shown.is_empty() or @is_too_long() { none } else { some(@shown.utf8_lossy()) }
  @shown.clear()
  @code.clear()
  @size = 0
  line
}

fn Splitter.is_too_long(self) -> Bool { @size > max_line_bytes }

fn Splitter.keep(edit self, bytes: [u8]) {
  @size += bytes.size
  if @is_too_long() { return }
  if bytes.find_in(unseen_bytes) is none {
    @shown.extend(bytes)
  } else {
    @shown.append(bytes.filter(byte => not unseen_bytes.has(byte)))
  }
}

// Codes stop counting too, or hours of a colored spinner would make its line too long.
fn Splitter.take_back(edit self) {
  if @is_too_long() { return }
  @shown.truncate(@shown.size - last_char_size(@shown))
  @size = @shown.size
}

// A byte that isn't UTF-8 is a character by itself.
fn last_char_size(text: [u8]) -> Size {
  for size in 1..=min(text.size, 4) {
    if text.last_items(size).utf8() is not none { return size }
  }

  min(text.size, 1)
}

// Returns whether this byte finishes a code that ends the line. An ESC always begins a new code.
fn Splitter.add_to_code(edit self, byte: u8) -> Bool {
  if byte == escape { @code.clear() }
  is_finished = finishes(@code, byte)
  if @code.size < max_breaking_code_bytes { @code.push(byte) }
  @size += 1
  if not is_finished { return false }

  is_break = ends_line(@code)
  if is_break { @size -= @code.size }  // Like a line break, it isn't part of the line.
  @code.clear()
  is_break
}

const max_breaking_code_bytes = 4

// These erase the whole line, or move to its first column.
fn ends_line(code: [u8]) -> Bool {
  code is [_, '[', '2', 'K'] | [_, '[', 'G'] | [_, '[', '0' | '1', 'G']
}

// Most sequences, such as ESC [ 1 ; 32 m and ESC ( B, end with one final byte. A window title or a
// link runs up to a bell, or to the ESC of ESC \. One that's never finished takes the rest of the
// line.
fn finishes(code: [u8], byte: u8) -> Bool {
  match code {
    [] => false
    [_] if byte is '[' | ']' => false
    [_, ']', ..] => byte == bell
    [_, '[', ..] => not parameter_bytes.has(byte)
    else => not intermediate_bytes.has(byte)
  }
}
