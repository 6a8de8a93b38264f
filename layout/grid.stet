// The rows that have the table's number of cells, among which its header is looked for.

import ./records { Record }

// A row with the table's number of cells, and its place among the records.
pub data Row { at: Size, record: read Record }

pub data Grid {
  records: [Record],
  // Records before this one are known to be preamble.
  first: Size,
  columns: Size,
  // The records from `first` on that have a cell for each column, and aren't blank.
  rows: List<Row>,
}

// This many rows show what a column holds well enough to tell its name from its values. Types are
// inferred later, from every row.
const sample_size = 1000

pub fn Grid.new(records: [Record], first: Size, columns: Size) -> Grid {
  var rows = List<Row>()
  for at in first..records.size {
    if records[at].cells.size == columns and not records[at].is_blank() {
      rows.push(Row { at, record: records[at] })
    }
  }

  Grid { records, first, columns, rows }
}

// The same table, as if it ended after `count` rows.
pub fn Grid.cut_after(self, count: Size) -> Grid {
  Grid { records: @records, first: @first, columns: @columns, rows: @rows[..count] }
}

// What would be the preamble of a table that begins at record `start`, less what's known to be.
pub fn Grid.records_above(self, start: Size) -> [Record] { @records[@first..start] }

// The place in `rows` of the middle one.
pub fn Grid.middle(self) -> Size { @rows.size / 2 }

// The rows down to and including the middle one. A header below a preamble is among them.
pub fn Grid.first_half(self) -> [Row] { @rows.first_items(@middle() + 1) }

// Some rows from the middle one on, which are clear of any preamble.
pub fn Grid.sample(self) -> [Row] { @rows[@middle()..].first_items(sample_size) }

// Whether row `i` has a gap right above it, and isn't the last.
pub fn Grid.follows_gap(self, i: Size) -> Bool {
  0 < i < @rows.size - 1 and @rows[i].at > @rows[i - 1].at + 1
}

// Whether row `i` has a gap right above it, and another row right below.
pub fn Grid.opens_block(self, i: Size) -> Bool {
  @follows_gap(i) and @rows[i + 1].at == @rows[i].at + 1
}
