// Splits lines into records and cells, given a delimiter and a quoting style.

import ./lines { Line, Source }

// How cells are quoted, and how a quote inside one is written. The commonest styles come first.
pub table Quoting  | mark: u8? | has_backslashes: Bool {
  double           | '"'       | false
  double_backslash | '"'       | true
  unquoted         | none      | false
  single           | '\''      | false
  single_backslash | '\''      | true
}

// A table of one column has no delimiter.
pub data Dialect { delimiter: u8?, quoting: Quoting }

// The lines `first..end`, counted from 0. There are several if a quoted cell holds line breaks.
// A record whose quotes are broken is one line with no cells.
pub data Record { first: Size, end: Size, cells: List<Text> }

pub fn Record.is_broken(self) -> Bool { @cells.is_empty() }

// Spreadsheets write an empty row as a line of delimiters.
pub fn Record.is_blank(self) -> Bool { not @is_broken() and @cells.all(cell => cell.is_blank()) }

// Where a cell's contents are in the text, without its quotes.
pub data Span { start: Size, end: Size, is_quoted: Bool, has_escapes: Bool }

// Finds cells without copying them, so that trying a dialect is cheap.
pub type Splitter {
  text: Str,
  lines: [Line],
  dialect: Dialect,
  // The cells of the latest record.
  pub readonly spans: List<Span> = [],
  // A quote that runs on into this line, or an earlier one, is known to end up broken. Without
  // this, every line of a file could begin its own search to the end.
  broken_through: Size = 0,
}

data Position { line: Size, at: Size }

pub fn Splitter.new(source: Source, dialect: Dialect) -> Splitter {
  Splitter { text: source.text, lines: source.lines, dialect }
}

// Reads the record that begins on line `first`, and returns the line after it. Records have to be
// read in order. Broken quotes cost only their first line, so that one can't swallow the file.
pub fn Splitter.read(edit self, first: Size) -> Size {
  require first < @lines.size
  claim first < result <= (old @lines).size and @lines.size == (old @lines).size

  @spans.clear()
  var position = Position { line: first, at: @lines[first].start }
  while @read_cell(edit position) {
    if position.at == @lines[position.line].end { return position.line + 1 }
    position.at += 1
  }

  @broken_through = max(@broken_through, position.line)
  @spans.clear()
  first + 1
}

// Moves to the delimiter or the line's end that follows a cell. Returns false if its quotes are
// broken. A quote only counts at the start of a cell, so `5" nails` is plain text.
fn Splitter.read_cell(edit self, edit position: Position) -> Bool {
  require position.line < @lines.size
  claim (old position).line <= position.line < @lines.size == (old @lines).size

  start = position.at
  line = @text.bytes[..@lines[position.line].end]
  opening = line.skip(start, " ")
  if @dialect.quoting.mark is some(mark) and line.get(opening) == mark {
    position.at = opening + 1
    return @read_quoted(edit position, mark)
  }

  position.at = match @dialect.delimiter {
    some(delimiter) => start + line[start..].find_or_end(delimiter)
    none => line.size
  }

  @spans.push(Span { start, end: position.at, is_quoted: false, has_escapes: false })
  true
}

fn Splitter.read_quoted(edit self, edit position: Position, mark: u8) -> Bool {
  require position.line < @lines.size
  claim (old position).line <= position.line < @lines.size == (old @lines).size

  start = position.at
  var has_escapes = false
  loop {
    line = @text.bytes[..@lines[position.line].end]
    while position.at < line.size {
      if @dialect.quoting.is_escape(line, position.at) {
        has_escapes = true
        position.at += 2
      } else if line[position.at] == mark {
        @spans.push(Span { start, end: position.at, is_quoted: true, has_escapes })
        position.at = line.skip(position.at + 1, " ")
        return position.at == line.size or line[position.at] == @dialect.delimiter
      } else {
        position.at += 1
      }
    }

    next = position.line + 1
    if next == @lines.size or next <= @broken_through { return false }
    position = Position { line: next, at: @lines[next].start }
  }
}

// Whether the byte at `at` only serves to make the next one literal.
fn Quoting.is_escape(self, text: [u8], at: Size) -> Bool {
  if @has_backslashes {
    text[at] == '\\' and (text.get(at + 1) == @mark or text.get(at + 1) == '\\')
  } else {
    text[at] == @mark and text.get(at + 1) == @mark
  }
}

fn Splitter.contents(self, span: Span) -> Text {
  written = @text[span.start..span.end]
  if not span.has_escapes { return written }

  var contents = "", kept_from = 0, at = 0
  while at < written.size {
    if @dialect.quoting.is_escape(written, at) {
      contents.add(written[kept_from..at])
      kept_from = at + 1
      at += 1
    }

    at += 1
  }

  contents + written[kept_from..]
}

// Each of `line_count` lines is in exactly one of the records, which are in order.
pub spec fn cover(records: [Record], line_count: Int) -> Bool {
  line_count == start_of(records, records.size)
    and every i in 0..records.size { start_of(records, i) == records[i].first < records[i].end }
}

// The line after the first `count` records.
pub spec fn start_of(records: [Record], count: Int) -> Int {
  if 0 < count <= records.size { records[count - 1].end } else { 0 }
}

pub fn split(source: Source, dialect: Dialect) -> List<Record> {
  claim cover(result, source.lines.size)

  var splitter = Splitter(source, dialect), records = List<Record>(), first = 0
  while first < source.lines.size {
    end = splitter.read(first)
    records.push(Record { first, end, cells: splitter.spans.map(span => splitter.contents(span)) })
    first = end
  }

  records
}
