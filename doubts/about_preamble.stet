// Every reason to doubt that the lines above the table are only preamble.

import /cells/shapes { shape_for_layout }
import /cells/symbols
import /layout/grid { Grid }
import /layout/header { Finding }
import /layout/lines { Source }
import /layout/profile { Profile, filled_count }
import /layout/records { Dialect, Quoting, Record, Splitter }
import /layout/scoring

// A preamble with more rows than this may well be a table itself.
const long_preamble = 20

// Notes often have two values of a kind in a row, such as From and To, and seldom more.
const alike_values = 3

// Notes often have a comma on two lines in a row, and seldom on more.
const table_lines = 3

// Whether the preamble's cells look like rows of this table, or of another.
pub fn looks_like_data(grid: Grid, found: Finding) -> Bool {
  above = grid.records_above(found.placement.start)
  holds_data(above, grid.columns, found.body) or holds_table(above)
}

// Whether a preamble has rows that could belong to the table.
fn holds_data(above: [Record], columns: Size, body: Profile) -> Bool {
  for at, record in above {
    if record.cells.size != columns { continue }
    look = body.look_at(record.cells)
    if look.is_data() and (not look.is_note or at == above.size - 1) { return true }
  }

  false
}

// Whether a preamble has more than titles and notes, and so may be a table of its own.
fn holds_table(above: [Record]) -> Bool {
  if above.count(record => not record.is_blank()) > long_preamble { return true }
  if above.count(record => is_more_than_note(record.cells)) > 1 { return true }
  for end in alike_values..above.size {
    if names_values(above[end - alike_values..end + 1]) { return true }
  }

  false
}

// A note begins with its label, and has at most one value. This only adds a doubt, so any amount
// counts as a value.
fn is_more_than_note(cells: [Text]) -> Bool {
  first = cells.first_where(cell => not cell.is_blank()) else return false
  filled_count(cells) > 2 or shape_for_layout(first, is_among_amounts: true).is_value()
}

// Whether the rows' second cells are a name, and then values of one type.
fn names_values(run: [Record]) -> Bool {
  cells = run.map(record => if record.cells.size > 1 { record.cells[1][..] } else { "" })
  is_among_amounts = symbols.commonest(cells[1..]).1 is not none
  shapes = cells.map(cell => shape_for_layout(cell, is_among_amounts))
  shapes[0] is :text
    and shapes[1].is_value()
    and shapes[1..].all(shape => shape.family == shapes[1].family)
}

// Whether the records `above` a table hold another table, in a dialect of its own.
pub fn holds_other_dialect(source: Source, above: [Record], chosen: u8?) -> Bool {
  var is_blank = List<Bool>()
  for record in above {
    is_blank.grow_by(record.end - record.first, record.is_blank())
  }

  text = source.text[..source.text.size - source.text_from(is_blank.size).size]
  for delimiter in scoring.delimiters {
    if delimiter == chosen or not text.has(delimiter) { continue }
    for quoting in Quoting.all {
      if quoting.could_apply(text)
          and has_even_run(source, is_blank, Dialect { delimiter, quoting }) {
        return true
      }
    }
  }

  false
}

// Whether enough of the file's first lines, in a row, are split into the same number of cells.
// `is_blank` has an item for each of those lines. Blank ones are passed over.
fn has_even_run(source: Source, is_blank: [Bool], dialect: Dialect) -> Bool {
  var splitter = Splitter(source, dialect), end = 0, width = 0, run = 0
  while end < is_blank.size {
    first = end
    end = min(splitter.read(first), is_blank.size)
    if is_blank[first] { continue }
    if splitter.spans.size != width { run = 0 }
    width = splitter.spans.size
    run += is_blank[first..end].count(blank => not blank)
    if width > 1 and run >= table_lines { return true }
  }

  false
}
