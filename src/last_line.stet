// Finds the last nonblank line of a stream, and holds no more of the stream than it may show.
import system
import unicode

const max_chars = 200

// A line so far, without its leading spaces.
type Head {
  shown: Text = "",
  is_blank: Bool = true,
  is_cut: Bool = false,  // There's more than spaces beyond what's shown.
}
  claim @shown.char_count() <= 200

fn Head.add(edit self, piece: Str) {
  text = if @shown.is_empty() {
    unicode.split_prefix_where(piece, c => c.is_space()).1
  } else {
    piece
  }

  fitting = text.first_chars(max_chars - @shown.char_count())
  @shown.add(fitting)
  @is_blank = @is_blank and text.is_blank()
  @is_cut = @is_cut or not unicode.trim(text[fitting.size..]).is_empty()
}

pub type LastLine {
  finished: Head = Head {},  // the last nonblank line that has ended
  current: Head = Head {},
  split_char: List<u8> = [],  // the start of a character that the next chunk may complete
}
  claim @split_char.size <= 3

pub fn LastLine.new() -> LastLine { LastLine {} }

pub fn LastLine.add(edit self, chunk: [u8]) {
  bytes = concat([@split_char, chunk])
  whole = bytes.trim_partial_char()
  @add_text(system.decode_file_name(whole))
  @split_char = copy bytes[whole.size..]
}

fn LastLine.add_text(edit self, text: Str) {
  (first, rest) = text.cut('\n')
  @current.add(first)
  if rest is none { return }

  (lines, after) = text[first.size..].cut_last('\n')
  @end_line()
  @current.add(last_nonblank(lines))
  @end_line()
  @current.add(after else panic("it has a line feed"))
}

fn LastLine.end_line(edit self) {
  line = replace(edit @current, Head {})
  if not line.is_blank { @finished = line }
}

// This goes backward, so that a flood of short lines costs little.
fn last_nonblank(lines: Str) -> Str {
  var rest = lines
  while rest.cut_last('\n') is (earlier, some(line)) {
    if not line.is_blank() { return line }
    rest = earlier
  }

  rest
}

// Returns the line, trimmed and then cut short, or none if every line was blank.
pub fn LastLine.finish(take self) -> Text? {
  @add_text(system.decode_file_name(@split_char))
  @end_line()
  if @finished.is_blank { return none }
  copy if @finished.is_cut { @finished.shown[..] } else { unicode.trim(@finished.shown) }
}
