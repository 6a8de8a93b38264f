// Finds a text's lines. LF, CR LF and a lone CR each end one, and a file may mix them.

// A line's bytes are `start..end`, without its line break.
pub data Line { start: Size, end: Size }

// A text and its lines, which are kept together so that they can't disagree.
pub type Source { pub readonly text: Text, pub readonly lines: List<Line> }
  claim @lines.size == line_count(@text.bytes)

pub fn Source.new(take text: Text) -> Source {
  claim result.text == old text

  lines = find_lines(text)
  Source { text, lines }
}

pub fn Source.text_of(self, line: Line) -> Str { @text[line.start..line.end] }

const line_breaks = ascii_set("\r\n")

// Whether a line begins at this byte. A break at the very end of the text begins none.
spec fn begins_line(text: [u8], at: Int) -> Bool {
  0 <= at < text.size
    and (at == 0 or text[at - 1] == '\n' or (text[at - 1] == '\r' and text[at] != '\n'))
}

spec fn lines_before(text: [u8], end: Int) -> Int {
  if end <= 0 { return 0 }
  lines_before(text, end - 1) + if begins_line(text, end - 1) { 1 } else { 0 }
}

pub spec fn line_count(text: [u8]) -> Int { lines_before(text, text.size) }

fn find_lines(text: [u8]) -> List<Line> {
  claim result.size == line_count(text)

  var lines = List<Line>(), start = 0
  while start < text.size {
    invariant start == text.size or begins_line(text, start)

    var end = start
    while end < text.size and not line_breaks.has(text[end]) { end += 1 }

    lines.push(Line { start, end })
    start = end
    if text.get(start) == '\r' { start += 1 }
    if text.get(start) == '\n' { start += 1 }
  }

  lines
}
