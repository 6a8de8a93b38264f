// Says what cells a text holds, for the claims. It goes by bytes, and shares no code with the
// splitter.

import ./lines { is_break }
import ./records { Dialect, Quoting }

// `from..to` is exactly these cells, in this order, with one delimiter between each two.
pub spec fn spells(text: [u8], from: Int, to: Int, cells: [Text], dialect: Dialect) -> Bool {
  cells.size > 0
    and cell_start(text, from, cells.size, dialect) == to + 1
    and every i, cell in cells {
      at = cell_start(text, from, i, dialect)
      cell.bytes == cell_at(text, at, dialect) and (i == 0 or follows_delimiter(text, at, dialect))
    }
}

pub spec fn follows_delimiter(text: [u8], at: Int, dialect: Dialect) -> Bool {
  0 < at <= text.size and dialect.delimiter == text[at - 1]
}

// Where a row that begins at `from` has got to after `count` cells and their delimiters.
pub spec fn cell_start(text: [u8], from: Int, count: Int, dialect: Dialect) -> Int {
  if count <= 0 { return from }
  cell_end(text, cell_start(text, from, count - 1, dialect), dialect) + 1
}

// Where the cell that begins at `at` ends, with its quotes and any spaces around them.
pub spec fn cell_end(text: [u8], at: Int, dialect: Dialect) -> Int {
  if not is_quoted(text, at, dialect.quoting) { return bare_end(text, at, dialect) }
  after_spaces(text, closing_quote(text, after_spaces(text, at) + 1, dialect.quoting) + 1)
}

// What the cell that begins at `at` holds.
pub spec fn cell_at(text: [u8], at: Int, dialect: Dialect) -> [u8] {
  if not is_quoted(text, at, dialect.quoting) { return part(text, at, bare_end(text, at, dialect)) }
  start = after_spaces(text, at) + 1
  unescaped(part(text, start, closing_quote(text, start, dialect.quoting)), 0, dialect.quoting)
}

pub spec fn part(text: [u8], start: Int, end: Int) -> [u8] {
  if 0 <= start <= end <= text.size { text[start..end] } else { [] }
}

pub spec fn is_quoted(text: [u8], at: Int, quoting: Quoting) -> Bool {
  quoting.mark is some(mark) and text.get(after_spaces(text, at)) == mark
}

pub spec fn after_spaces(text: [u8], at: Int) -> Int {
  decreases text.size - at

  if 0 <= at < text.size and text[at] == ' ' { after_spaces(text, at + 1) } else { at }
}

// A cell with no quotes runs up to a delimiter or the end of its line.
pub spec fn bare_end(text: [u8], at: Int, dialect: Dialect) -> Int {
  decreases text.size - at

  if not 0 <= at < text.size or is_break(text[at]) or dialect.delimiter == text[at] { return at }
  bare_end(text, at + 1, dialect)
}

// The first quote from `at` on that isn't escaped.
pub spec fn closing_quote(text: [u8], at: Int, quoting: Quoting) -> Int {
  decreases text.size - at

  if not 0 <= at < text.size { return at }
  if escapes_next(text, at, quoting) { return closing_quote(text, at + 2, quoting) }
  if quoting.mark == text[at] { at } else { closing_quote(text, at + 1, quoting) }
}

// What's between a cell's quotes from `at` on, less the bytes that only escape the next.
pub spec fn unescaped(inner: [u8], at: Int, quoting: Quoting) -> [u8] {
  decreases inner.size - at

  if not 0 <= at < inner.size { return [] }
  if escapes_next(inner, at, quoting) { return [inner[at + 1]] + unescaped(inner, at + 2, quoting) }
  [inner[at]] + unescaped(inner, at + 1, quoting)
}

pub spec fn escapes_next(text: [u8], at: Int, quoting: Quoting) -> Bool {
  if not 0 <= at < text.size - 1 { return false }
  pair = (text[at], text[at + 1])
  match quoting {
    :double => pair is ('"', '"')
    :single => pair is ('\'', '\'')
    :double_backslash => pair is ('\\', '"' | '\\')
    :single_backslash => pair is ('\\', '\'' | '\\')
    :unquoted => false
  }
}
