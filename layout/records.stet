// Splits lines into records and cells, given a delimiter and a quoting style.

import ./grammar {
  after_spaces, bare_end, cell_at, cell_end, cell_start, closing_quote, escapes_next,
  follows_delimiter, is_quoted, part, spells, unescaped,
}
import ./lines { Line, Source, divide, is_break, is_line }

// How cells are quoted, and how a quote inside one is written. The commonest styles come first.
pub table Quoting  | mark: u8? | has_backslashes: Bool {
  double           | '"'       | false
  double_backslash | '"'       | true
  unquoted         | none      | false
  single           | '\''      | false
  single_backslash | '\''      | true
}

// This saves a pass over a text for each style that's sure to read it as a simpler one does.
pub fn Quoting.could_apply(self, text: Str) -> Bool {
  mark = @mark else return true
  text.has(mark) and (text.has('\\') or not @has_backslashes)
}

// A table of one column has no delimiter.
pub data Dialect { delimiter: u8?, quoting: Quoting }

// The lines `first..end`, counted from 0. There are several if a quoted cell holds line breaks.
// A record whose quotes are broken is one line with no cells.
pub data Record { first: Size, end: Size, cells: List<Text> }

pub fn Record.is_broken(self) -> Bool { @cells.is_empty() }

// Spreadsheets write an empty row as a line of delimiters.
pub fn Record.is_blank(self) -> Bool { not @is_broken() and @cells.all(cell => cell.is_blank()) }

// Where a cell's contents are in the text, without its quotes.
pub data Span { start: Size, end: Size, is_quoted: Bool, has_escapes: Bool }

// Finds cells without copying them, so that trying a dialect is cheap.
pub type Splitter {
  text: Str,
  lines: [Line],
  dialect: Dialect,
  // The cells of the latest record.
  pub readonly spans: List<Span> = [],
  // A quote that runs on into this line, or an earlier one, is known to end up broken. Without
  // this, every line of a file could begin its own search to the end.
  broken_through: Size = 0,
}
  claim divide(@lines, @text.bytes)

data Position { line: Size, at: Size }

// A quote that's left open on one of the first `lone_lines` is broken.
pub fn Splitter.new(source: Source, dialect: Dialect, lone_lines: Size = 0) -> Splitter {
  Splitter { text: source.text, lines: source.lines, dialect, broken_through: lone_lines }
}

spec fn Position.is_in(self, lines: [Line]) -> Bool {
  @line < lines.size and lines[@line].start <= @at <= lines[@line].end
}

spec fn Span.holds(self, text: [u8], quoting: Quoting) -> [u8] {
  written = part(text, @start, @end)
  if @has_escapes { unescaped(written, 0, quoting) } else { written }
}

// The spans are the first cells of a row that begins at `from`.
spec fn are_first_cells(spans: [Span], text: [u8], from: Int, dialect: Dialect) -> Bool {
  every i, span in spans {
    at = cell_start(text, from, i, dialect)
    span.holds(text, dialect.quoting) == cell_at(text, at, dialect)
      and (i == 0 or follows_delimiter(text, at, dialect))
  }
}

// Reads the record that begins on line `first`, and returns the line after it. Records have to be
// read in order. Broken quotes cost only their first line, so that one can't swallow the file.
pub fn Splitter.read(edit self, first: Size) -> Size {
  require first < @lines.size
  claim first < result <= (old @lines).size and @lines.size == (old @lines).size
  claim @broken_through >= old @broken_through
    and if first < old @broken_through { result == first + 1 }
  claim are_first_cells(@spans, @text.bytes, @lines[first].start, @dialect)
  claim if @spans.is_empty() {
    result == first + 1
  } else {
    cell_start(@text.bytes, @lines[first].start, @spans.size, @dialect)
      == @lines[result - 1].end + 1
  }

  @spans.clear()
  var position = Position { line: first, at: @lines[first].start }
  while @read_cell(edit position) {
    invariant position.is_in(@lines) and first <= position.line

    // The cells so far are the row's first, and the next begins where the grammar says.
    invariant are_first_cells(@spans, @text.bytes, @lines[first].start, @dialect)
    invariant position.at == cell_start(@text.bytes, @lines[first].start, @spans.size, @dialect)
    invariant @spans.is_empty() or follows_delimiter(@text.bytes, position.at, @dialect)

    if position.at == @lines[position.line].end { return position.line + 1 }
    position.at += 1
  }

  @broken_through = max(@broken_through, position.line)
  @spans.clear()
  first + 1
}

// Moves to the delimiter or the line's end that follows a cell. Returns false if its quotes are
// broken. A quote only counts at the start of a cell, so `5" nails` is plain text.
fn Splitter.read_cell(edit self, edit position: Position) -> Bool {
  require position.line < @lines.size
  proved require position.is_in(@lines)
  claim (old position).line <= position.line < @lines.size == (old @lines).size
  claim if (old position).line < @broken_through { position.line == (old position).line }
  claim if result {
    @has_added(old @spans, cell_at(@text.bytes, (old position).at, @dialect))
      and position.at == cell_end(@text.bytes, (old position).at, @dialect)
      and @is_after_cell(position)
  }

  start = position.at
  line = @text.bytes[..@lines[position.line].end]
  opening = line.skip(start, " ")
  proof spaces_end_at(@text.bytes, start, opening)
  if @dialect.quoting.mark is some(mark) and line.get(opening) == mark {
    position.at = opening + 1
    return @read_quoted(edit position, mark)
  }

  position.at = match @dialect.delimiter {
    some(delimiter) => start + line[start..].find_or_end(delimiter)
    none => line.size
  }

  proof bare_cell_ends_at(@text.bytes, start, position.at, @dialect)
  @spans.push(Span { start, end: position.at, is_quoted: false, has_escapes: false })
  true
}

fn Splitter.read_quoted(edit self, edit position: Position, mark: u8) -> Bool {
  require position.line < @lines.size
  proved require position.is_in(@lines) and @dialect.quoting.mark == mark
  spec closing = closing_quote((old @text).bytes, (old position).at, (old @dialect).quoting)
  claim (old position).line <= position.line < @lines.size == (old @lines).size
  claim if (old position).line < @broken_through { position.line == (old position).line }
  claim if result {
    @has_added(
      old @spans,
      unescaped(part(@text.bytes, (old position).at, closing), 0, @dialect.quoting),
    )
      and position.at == after_spaces(@text.bytes, closing + 1)
      and @is_after_cell(position)
  }

  start = position.at
  var has_escapes = false
  loop {
    invariant position.is_in(@lines) and start <= position.at and @spans == old @spans
    invariant closing == closing_quote(@text.bytes, position.at, @dialect.quoting)

    line = @text.bytes[..@lines[position.line].end]
    prove is_line(@lines[position.line], @text.bytes)
    while position.at < line.size {
      invariant closing == closing_quote(@text.bytes, position.at, @dialect.quoting)
      invariant has_escapes or has_no_escapes(@text.bytes, start, position.at, @dialect.quoting)

      prove escapes_next(line, position.at, @dialect.quoting)
        == escapes_next(@text.bytes, position.at, @dialect.quoting)
      if @dialect.quoting.is_escape(line, position.at) {
        has_escapes = true
        position.at += 2
      } else if line[position.at] == mark {
        @spans.push(Span { start, end: position.at, is_quoted: true, has_escapes })
        prove closing == position.at
        prove if not has_escapes {
          unescaped(part(@text.bytes, start, closing), 0, @dialect.quoting)
            == part(@text.bytes, start, closing)
        } by {
          nothing_to_unescape(part(@text.bytes, start, closing), 0, @dialect.quoting)
        }

        position.at = line.skip(position.at + 1, " ")
        proof spaces_end_at(@text.bytes, closing + 1, position.at)
        return position.at == line.size or line[position.at] == @dialect.delimiter
      } else {
        position.at += 1
      }
    }

    next = position.line + 1
    if next == @lines.size or next <= @broken_through { return false }
    position = Position { line: next, at: @lines[next].start }
  }
}

spec fn Splitter.has_added(self, before: [Span], cell: [u8]) -> Bool {
  @spans.size == before.size + 1
    and @spans[..before.size] == before
    and @spans[before.size].holds(@text.bytes, @dialect.quoting) == cell
}

spec fn Splitter.is_after_cell(self, position: Position) -> Bool {
  position.is_in(@lines)
    and (position.at == @lines[position.line].end
      or follows_delimiter(@text.bytes, position.at + 1, @dialect))
}

spec fn has_no_escapes(text: [u8], start: Int, end: Int, quoting: Quoting) -> Bool {
  every at in start..end { not escapes_next(text, at, quoting) }
}

proof fn spaces_end_at(text: [u8], at: Int, end: Int) {
  require 0 <= at <= end <= text.size, text.get(end) != ' '
  require every i in at..end { text[i] == ' ' }
  claim after_spaces(text, at) == end
}

proof fn bare_cell_ends_at(text: [u8], at: Int, end: Int, dialect: Dialect) {
  require 0 <= at <= end <= text.size
  require end == text.size or is_break(text[end]) or dialect.delimiter == text[end]
  require every i in at..end { not is_break(text[i]) and dialect.delimiter != text[i] }
  claim bare_end(text, at, dialect) == end
}

proof fn nothing_to_unescape(inner: [u8], at: Int, quoting: Quoting) {
  require 0 <= at <= inner.size, has_no_escapes(inner, 0, inner.size, quoting)
  claim unescaped(inner, at, quoting) == inner[at..]
}

// Whether the byte at `at` only serves to make the next one literal.
fn Quoting.is_escape(self, text: [u8], at: Size) -> Bool {
  claim result == escapes_next(text, at, self)

  if @has_backslashes {
    text[at] == '\\' and (text.get(at + 1) == @mark or text.get(at + 1) == '\\')
  } else {
    text[at] == @mark and text.get(at + 1) == @mark
  }
}

fn Splitter.contents(self, span: Span) -> Text {
  claim result.bytes == span.holds(@text.bytes, @dialect.quoting)

  written = @text[span.start..span.end]
  if not span.has_escapes { return written }

  var contents = "", kept_from = 0, at = 0
  while at < written.size {
    invariant contents.bytes
        + written.bytes[kept_from..at]
        + unescaped(written.bytes, at, @dialect.quoting)
      == unescaped(written.bytes, 0, @dialect.quoting)

    if @dialect.quoting.is_escape(written, at) {
      contents.add(written[kept_from..at])
      kept_from = at + 1
      at += 1
    }

    at += 1
  }

  contents + written[kept_from..]
}

// Each of `line_count` lines is in exactly one of the records, which are in order.
pub spec fn cover(records: [Record], line_count: Int) -> Bool {
  line_count == start_of(records, records.size)
    and every i in 0..records.size { start_of(records, i) == records[i].first < records[i].end }
}

// The line after the first `count` records.
pub spec fn start_of(records: [Record], count: Int) -> Int {
  if 0 < count <= records.size { records[count - 1].end } else { 0 }
}

// The record has the cells that its lines spell, or it's one broken line with none.
pub spec fn Record.is_from(self, source: Source, dialect: Dialect) -> Bool {
  if not @first < @end <= source.lines.size { return false }
  if @cells.is_empty() { return @end == @first + 1 }
  spells(source.text.bytes, source.lines[@first].start, source.lines[@end - 1].end, @cells, dialect)
}

// Each of the first `lone_lines` is a record of its own, even if it leaves a quote open.
pub fn split(source: Source, dialect: Dialect, lone_lines: Size = 0) -> List<Record> {
  claim cover(result, source.lines.size)
  claim every record in result { record.is_from(source, dialect) }
  claim if lone_lines < source.lines.size { result.get(lone_lines)?.first == lone_lines }

  var splitter = Splitter(source, dialect, lone_lines), records = List<Record>(), first = 0
  while first < source.lines.size {
    invariant splitter.broken_through >= lone_lines
    invariant if records.size <= lone_lines {
      first == records.size
    } else {
      records[lone_lines].first == lone_lines
    }

    end = splitter.read(first)
    records.push(Record { first, end, cells: splitter.spans.map(span => splitter.contents(span)) })
    first = end
  }

  records
}

// The cells of the record that begins on line `first`.
pub fn cells_at(source: Source, dialect: Dialect, first: Size) -> List<Text> {
  var splitter = Splitter(source, dialect)
  _ = splitter.read(first)
  splitter.spans.map(span => splitter.contents(span))
}
