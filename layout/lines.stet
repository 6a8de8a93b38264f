// Finds a text's lines. LF, CR LF and a lone CR each end one, and a file may mix them.

// A line's bytes are `start..end`, without its line break.
pub data Line { start: Size, end: Size }

// A text and its lines, which are kept together so that they can't disagree.
pub type Source { pub readonly text: Text, pub readonly lines: List<Line> }
  claim @lines.size == line_count(@text.bytes)
  claim are_lines_of(@lines, @text.bytes)

pub fn Source.new(take text: Text) -> Source {
  claim result.text == old text

  lines = find_lines(text)
  Source { text, lines }
}

pub fn Source.text_of(self, line: Line) -> Str { @text[line.start..line.end] }

const line_breaks = ascii_set("\r\n")

// Whether a line begins at this byte. A break at the very end of the text begins none.
spec fn begins_line(text: [u8], at: Int) -> Bool {
  0 <= at < text.size
    and (at == 0 or text[at - 1] == '\n' or (text[at - 1] == '\r' and text[at] != '\n'))
}

spec fn lines_before(text: [u8], end: Int) -> Int {
  if end <= 0 { return 0 }
  lines_before(text, end - 1) + if begins_line(text, end - 1) { 1 } else { 0 }
}

pub spec fn line_count(text: [u8]) -> Int { lines_before(text, text.size) }

pub spec fn is_break(byte: u8) -> Bool { byte == '\r' or byte == '\n' }

// A line runs up to the next break, or to the end of the text.
pub spec fn is_line(line: Line, text: [u8]) -> Bool {
  line.start <= line.end <= text.size
    and (line.end == text.size or is_break(text[line.end]))
    and every at in line.start..line.end { not is_break(text[at]) }
}

// The byte after the first `count` lines and their breaks.
pub spec fn start_of(lines: [Line], text: [u8], count: Int) -> Int {
  if not 0 < count <= lines.size { return 0 }
  end = lines[count - 1].end
  if end >= text.size { return end }
  if text[end] == '\r' and text.get(end + 1) == '\n' { end + 2 } else { end + 1 }
}

// Each line starts right after the break of the one before.
spec fn are_first_lines(lines: [Line], text: [u8]) -> Bool {
  every i, line in lines {
    line.start == start_of(lines, text, i) and is_line(line, text)
  }
}

pub spec fn are_lines_of(lines: [Line], text: [u8]) -> Bool {
  are_first_lines(lines, text) and start_of(lines, text, lines.size) == text.size
}

// Whether `written` is the lines `first..end`, with the breaks between them.
pub spec fn Source.has_written(self, written: Str, first: Int, end: Int) -> Bool {
  0 <= first < end <= @lines.size
    and @lines[first].start <= @lines[end - 1].end <= @text.size
    and written.bytes == @text.bytes[@lines[first].start..@lines[end - 1].end]
}

fn find_lines(text: [u8]) -> List<Line> {
  claim result.size == line_count(text)
  claim are_lines_of(result, text)

  var lines = List<Line>(), start = 0
  while start < text.size {
    invariant start == text.size or begins_line(text, start)
    invariant are_first_lines(lines, text) and start == start_of(lines, text, lines.size)

    var end = start
    while end < text.size and not line_breaks.has(text[end]) { end += 1 }

    lines.push(Line { start, end })
    start = end
    if text.get(start) == '\r' { start += 1 }
    if text.get(start) == '\n' { start += 1 }
  }

  lines
}
