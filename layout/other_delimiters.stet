// Looks for signs of a delimiter that wasn't chosen, whatever its score. They only bring doubts.

import ./amount_columns { AmountColumnsByWidth }
import ./commas
import ./lines { Line, Source }
import ./records { Dialect, Record, Span, Splitter }
import ./scoring { Given }

// Whether another delimiter is on every line equally often, and not just in numbers and timestamps.
pub fn split_every_line(source: Source, given: Given, chosen: Dialect) -> Bool {
  scoring.delimiters.any(other => {
    other != chosen.delimiter
      and is_on_every_line(other, source, given.first_line, chosen)
      and not (other == ',' and has_commas_only_in_values(source, given, chosen))
  })
}

// Blank lines and quoted cells are left out.
fn is_on_every_line(other: u8, source: Source, first_line: Size, chosen: Dialect) -> Bool {
  var splitter = Splitter(source, chosen), end = first_line, usual: Int? = none
  while end < source.lines.size {
    first = end
    end = splitter.read(first)
    spans = splitter.spans[..]
    if not spans.is_empty() and spans.all(span => source.text[span.start..span.end].is_blank()) {
      continue
    }

    for line in source.lines[first..end] {
      if source.text_of(line).is_blank() { continue }
      count = count_outside_quotes(other, source.text.bytes, line, spans)
      if count == 0 or count != (usual else count) { return false }
      usual = count
    }
  }

  usual is not none
}

// `spans` are the cells of the line's record, which may have other lines too.
fn count_outside_quotes(wanted: u8, text: [u8], line: Line, spans: [Span]) -> Int {
  var count = text[line.start..line.end].count(byte => byte == wanted)
  for span in spans[spans.partition_point(each => each.end < line.start)..] {
    if span.start > line.end { break }
    if span.is_quoted {
      count -= text[max(span.start, line.start)..min(span.end, line.end)].count(
        byte => byte == wanted
      )
    }
  }

  count
}

// Whether each comma that isn't quoted is in a number or a timestamp.
fn has_commas_only_in_values(source: Source, given: Given, chosen: Dialect) -> Bool {
  amount_columns = AmountColumnsByWidth(source, given.first_line, chosen)
  var splitter = Splitter(source, chosen), end = given.first_line
  while end < source.lines.size {
    end = splitter.read(end)
    if splitter.spans.is_empty() { return false }
    for column, span in splitter.spans {
      cell = source.text[span.start..span.end]
      if span.is_quoted or not cell.has(',') { continue }
      is_among_amounts = amount_columns.has(splitter.spans.size, column)
      if not commas.is_number_or_timestamp(cell, is_among_amounts) { return false }
    }
  }

  true
}

// Whether more than half of the rows are each one number or amount, cut at its decimal comma.
pub fn cuts_decimals(source: Source, rows: [Record], chosen: Dialect) -> Bool {
  if chosen.delimiter != ',' { return false }
  decimals = rows.count(row => {
    row.cells.size == 2 and commas.is_line_of_one_decimal(source.text_of(source.lines[row.first]))
  })

  decimals * 2 > rows.size
}
