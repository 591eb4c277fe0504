fn last_line_of(output: [u8], chunk_size: Size = 4096) -> Text? {
  var last = LastLine.new()
  for chunk in output.chunks(chunk_size) { last.add(chunk) }
  last.finish()
}

expect last_line_of("looking\n  a has no mark \r\n\n \t\n") == "a has no mark"
expect last_line_of("first\nunfinished") == "unfinished"
expect last_line_of("") is none and last_line_of(" \n\u{a0}\r\n") is none

test "a line is trimmed first, and then cut to 200 characters" {
  size = each(1, 7, 4096)
  padding = " ".repeat(500)
  expect last_line_of("{padding}{"é".repeat(201)}\n", size) == "é".repeat(200)
  expect last_line_of("a{padding}\n", size) == "a"
  expect last_line_of("a{padding}b\n", size) == "a{" ".repeat(199)}"
}

table Piece   | bytes: [u8] {
  letter      | [0x61]
  space       | [0x20]
  line_feed   | [0x0a]
  return_key  | [0x0d]
  wide_letter | [0xf0, 0x9f, 0x96, 0xa8]
  wide_space  | [0xe3, 0x80, 0x80]
  zero_width  | [0xe2, 0x80, 0x8b]
  half_letter | [0xe2, 0x82]
  stray_byte  | [0xac]
}

table Repeats   | count: Size {
  once          | 1
  twice         | 2
  nearly_a_line | 199
  over_a_line   | 230
}

type ChunkSize = Size where 1 <= it <= 2000

test "matches a model that keeps all the output" (runs: List<(Piece, Repeats)>, size: ChunkSize) {
  var output = List<u8>()
  for (piece, repeats) in runs {
    for _ in 0..repeats.count { output.extend(piece.bytes) }
  }

  text = system.decode_file_name(output)
  line = text.split('\n').filter(each => not each.is_blank()).last()
  expect last_line_of(output, size) == line.map(it => copy unicode.trim(it).first_chars(200))
}
