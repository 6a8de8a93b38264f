// Looks for signs of a delimiter that wasn't chosen, whatever its score. They only bring doubts.

import ./lines { Source }
import ./records { Dialect, Quoting, Record, Splitter }
import ./scoring

// Notes often have a comma on two lines in a row, and seldom on more.
const table_lines = 3

// Whether the records `above` a table hold another table, in a dialect of its own.
pub fn split_preamble(source: Source, above: [Record], chosen: u8?) -> Bool {
  var is_blank = List<Bool>()
  for record in above {
    is_blank.grow_by(record.end - record.first, record.is_blank())
  }

  text = source.text[..source.text.size - source.text_from(is_blank.size).size]
  for delimiter in scoring.delimiters {
    if delimiter == chosen or not text.has(delimiter) { continue }
    for quoting in Quoting.all {
      if quoting.could_apply(text)
          and has_even_run(source, is_blank, Dialect { delimiter, quoting }) {
        return true
      }
    }
  }

  false
}

// Whether enough of the file's first lines, in a row, are split into the same number of cells.
// `is_blank` has an item for each of those lines. Blank ones are passed over.
fn has_even_run(source: Source, is_blank: [Bool], dialect: Dialect) -> Bool {
  var splitter = Splitter(source, dialect), end = 0, width = 0, run = 0
  while end < is_blank.size {
    first = end
    end = min(splitter.read(first), is_blank.size)
    if is_blank[first] { continue }
    if splitter.spans.size != width { run = 0 }
    width = splitter.spans.size
    run += is_blank[first..end].count(blank => not blank)
    if width > 1 and run >= table_lines { return true }
  }

  false
}
