// Begins a table where the customer says that it starts, or else where it seems to.

import /refusals { Refusal }
import ./dialects { Contest, DialectChoice }
import ./grid { Grid }
import ./header { Finding, HeaderEvidence, Placement }
import ./later_amounts
import ./lines { Source }
import ./records { Record }

// The table's first line, counted from 1.
pub data Start { line: Int, is_header: Bool }

pub fn lines_above(start: Start?) -> Size {
  if start is some(answer) { answer.line - 1 } else { 0 }
}

// The search for a start that wasn't answered.
pub data Search {
  grid: Grid,
  // What was found from all of the grid's rows, if it has any.
  whole: Finding?,
  // Headers that its first rows have, and that amounts further down hid from that.
  kept_headers: List<Finding>,
}

pub fn Search.new(take grid: Grid) -> Search {
  if grid.rows.is_empty() { return Search { grid, whole: none, kept_headers: [] } }
  whole = header.find(grid)
  kept_headers = later_amounts.lost_headers(grid, whole)
  Search { grid, whole, kept_headers }
}

// Where the table seems to be. That's what the whole grid shows, unless a header was kept.
pub fn Search.placement(self) -> Placement {
  if @kept_headers.last() is some(kept) { return kept.placement }
  if @whole is some(found) { return found.placement }
  evidence = HeaderEvidence { typed_columns: 0, labels: 0, values: 0 }
  Placement { start: @grid.first, has_header: false, evidence }
}

pub fn search(split: [Record], contest: Contest) -> Search {
  columns = if contest.chosen.regular_rows == 0 { 0 } else { contest.chosen.columns }
  Search(Grid(split, contest.given.first_line, columns))
}

// Refuses a line that no table could start on, whatever its dialect.
pub fn Start.check(self, source: Source) fails Refusal {
  claim if succeeds { 1 <= @line <= source.lines.size }

  if not 1 <= @line <= source.lines.size { fail Refusal(:start, :no_such_line) }
  if @line == 1 and dialects.declared_delimiter(source) is not none {
    fail Refusal(:start, :sep_line)
  }
}

// Returns where the table is, and how many columns it has. Each line above the start must be a
// record of its own.
pub fn Start.place(self, split: [Record], dialect: DialectChoice) -> (Placement, Size)
    fails Refusal {
  claim if succeeds {
    (placement, columns) = result
    placement.start == @line - 1
      and placement.has_header == @is_header
      and placement.is_on_row(split, columns)
  }

  at = @line - 1
  if split[at].is_blank() { fail Refusal(:start, :blank_line) }
  if split[at].is_broken() { fail Refusal(:start, :broken_quotes) }

  columns = if @is_header { dialect.chosen.columns } else { split[at].cells.size }
  evidence = header.evidence_for(split, at, @is_header, columns)
  (Placement { start: at, has_header: @is_header, evidence }, columns)
}
