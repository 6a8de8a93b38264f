// Finds a text's lines. LF, CR LF and a lone CR each end one, and a file may mix them.

import ./grammar { part }

// A line's bytes are `start..end`, without its line break.
pub data Line { start: Size, end: Size }

// A text and its lines, which are kept together so that they can't disagree.
pub type Source { pub readonly text: Text, pub readonly lines: List<Line> }
  claim divide(@lines, @text.bytes)

const byte_order_mark = "\u{feff}"

// Exports that were joined have a byte order mark where each begins, and decoding only drops the
// first. The others are dropped after the lines are found, or a line of only a mark would be lost
// at the end of the text, or between a CR and an LF.
pub fn Source.new(take written: Text) -> Source {
  claim result.lines.size == line_count((old written).bytes)
  claim are_unmarked(result.lines, result.text.bytes, find_lines(old written), (old written).bytes)

  found = find_lines(written)
  if not found.any(line => line.has_mark(written)) { return Source { text: written, lines: found } }

  var text = "", lines = List<Line>()
  text.reserve(written.size)
  lines.reserve(found.size)
  for at, line in found {
    invariant lines.size == at and divide(lines, text.bytes)
    invariant if 0 < at < found.size { lines[at - 1].end < text.size }
    invariant are_unmarked(lines, text.bytes, found, written.bytes)

    start = line.start + if at > 0 and line.has_mark(written) { byte_order_mark.size } else { 0 }
    next = found.get(at + 1)?.start else written.size
    lines.push(Line { start: text.size, end: text.size + line.end - start })
    text.add(written[start..next])
  }

  Source { text, lines }
}

fn Line.has_mark(self, text: [u8]) -> Bool { text[@start..@end].starts_with(byte_order_mark) }

pub fn Source.text_of(self, line: Line) -> Str { @text[line.start..line.end] }

// The text from line `first` on, counted from 0.
pub fn Source.text_from(self, first: Size) -> Str {
  @text[(@lines.get(first)?.start else @text.size)..]
}

const line_breaks = ascii_set("\r\n")

// Whether a line begins at this byte. A break at the very end of the text begins none.
spec fn begins_line(text: [u8], at: Int) -> Bool {
  0 <= at < text.size
    and (at == 0 or text[at - 1] == '\n' or (text[at - 1] == '\r' and text[at] != '\n'))
}

spec fn lines_before(text: [u8], end: Int) -> Int {
  if end <= 0 { return 0 }
  lines_before(text, end - 1) + if begins_line(text, end - 1) { 1 } else { 0 }
}

pub spec fn line_count(text: [u8]) -> Int { lines_before(text, text.size) }

pub spec fn is_break(byte: u8) -> Bool { byte == '\r' or byte == '\n' }

// A line runs up to the next break, or to the end of the text.
pub spec fn is_line(line: Line, text: [u8]) -> Bool {
  line.start <= line.end <= text.size
    and (line.end == text.size or is_break(text[line.end]))
    and every at in line.start..line.end { not is_break(text[at]) }
}

// The byte after the first `count` lines and their breaks.
pub spec fn start_of(lines: [Line], text: [u8], count: Int) -> Int {
  if not 0 < count <= lines.size { return 0 }
  end = lines[count - 1].end
  if end >= text.size { return end }
  if text[end] == '\r' and text.get(end + 1) == '\n' { end + 2 } else { end + 1 }
}

// Each line starts right after the break of the one before.
spec fn are_first_lines(lines: [Line], text: [u8]) -> Bool {
  every i, line in lines {
    line.start == start_of(lines, text, i) < text.size and is_line(line, text)
  }
}

spec fn are_lines_of(lines: [Line], text: [u8]) -> Bool {
  are_first_lines(lines, text) and start_of(lines, text, lines.size) == text.size
}

// Where line `at` begins, or the end of the text if there's no such line.
spec fn edge(lines: [Line], text: [u8], at: Int) -> Int {
  if 0 <= at < lines.size { lines[at].start } else { text.size }
}

// The text is these lines with one break after each, which the last may lack.
pub spec fn divide(lines: [Line], text: [u8]) -> Bool {
  edge(lines, text, 0) == 0 and every at, line in lines {
    next = edge(lines, text, at + 1)
    is_line(line, text) and next <= text.size and match next - line.end {
      0 => at == lines.size - 1
      1 => true
      2 => text[line.end] == '\r' and text[line.end + 1] == '\n'
      else => false
    }
  }
}

// Each line and its break are as they were written, less one mark at the start of any but the
// first.
spec fn are_unmarked(lines: [Line], text: [u8], found: [Line], written: [u8]) -> Bool {
  every at in 0..lines.size {
    whole = with_break(found, written, at)
    with_break(lines, text, at)
      == if at > 0 and whole.starts_with([0xef, 0xbb, 0xbf]) { whole[3..] } else { whole }
  }
}

spec fn with_break(lines: [Line], text: [u8], at: Int) -> [u8] {
  part(text, edge(lines, text, at), edge(lines, text, at + 1))
}

// Whether `written` is the lines `first..end`, with the breaks between them.
pub spec fn Source.has_written(self, written: Str, first: Int, end: Int) -> Bool {
  0 <= first < end <= @lines.size
    and @lines[first].start <= @lines[end - 1].end <= @text.size
    and written.bytes == @text.bytes[@lines[first].start..@lines[end - 1].end]
}

fn find_lines(text: [u8]) -> List<Line> {
  claim result.size == line_count(text)
  claim are_lines_of(result, text)

  var lines = List<Line>(), start = 0
  while start < text.size {
    invariant start == text.size or begins_line(text, start)

    // The lines so far are the text's first, and the next begins right after them.
    invariant are_first_lines(lines, text) and start == start_of(lines, text, lines.size)

    var end = start
    while end < text.size and not line_breaks.has(text[end]) { end += 1 }

    lines.push(Line { start, end })
    start = end
    if text.get(start) == '\r' { start += 1 }
    if text.get(start) == '\n' { start += 1 }
  }

  lines
}
