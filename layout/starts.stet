// Begins a table where the customer says that it starts, or else where it seems to.

import /doubts { Question }
import /refusals { Refusal }
import ./dialects { DialectChoice }
import ./grid { Grid }
import ./header { Placement }
import ./lines { Source }
import ./records { Record }
import ./scoring { Candidate, Given }
import ./other_delimiters

// The table's first line, counted from 1.
pub data Start { line: Int, is_header: Bool }

pub fn lines_above(start: Start?) -> Size {
  if start is some(answer) { answer.line - 1 } else { 0 }
}

// Returns where the table seems to be, and how many columns it has.
pub fn guess(
  source: Source,
  split: [Record],
  dialect: DialectChoice,
  edit doubts: List<Question>,
) -> (Placement, Size) {
  columns = if dialect.chosen.regular_rows == 0 { 0 } else { dialect.chosen.columns }
  placement = header.place(Grid(split, dialect.first_line(), columns), edit doubts)
  above = split[..placement.start]
  if other_delimiters.split_preamble(source, above, dialect.chosen.dialect.delimiter) {
    doubts.push_unique(:preamble)
  }

  (placement, columns)
}

// Refuses a line that no table could start on, whatever its dialect.
pub fn Start.check(self, source: Source) fails Refusal {
  claim if succeeds { 1 <= @line <= source.lines.size }

  if not 1 <= @line <= source.lines.size { fail Refusal(:start, :no_such_line) }
  if @line == 1 and dialects.declared_delimiter(source) is not none {
    fail Refusal(:start, :sep_line)
  }
}

// If only some rows end in a delimiter, a header fits two widths, and confirming it mustn't switch
// between them. Returns the guessed width, if it isn't the chosen one and the guess has this
// header.
pub fn Start.confirmed_width(self, source: Source, first_line: Size, chosen: Candidate) -> Int? {
  if not @is_header { return none }
  guessed = scoring.score(source, Given { first_line }, chosen.dialect)
  if guessed.regular_rows == 0 or guessed.columns == chosen.columns { return none }

  split = records.split(source, chosen.dialect)
  var ended_doubts = List<Question>()
  placement = header.place(Grid(split, first_line, guessed.columns), edit ended_doubts)
  is_confirmed = placement.has_header and split[placement.start].first == @line - 1
  if is_confirmed { guessed.columns } else { none }
}

// Returns where the table is, and how many columns it has. Each line above the start must be a
// record of its own.
pub fn Start.place(self, split: [Record], dialect: DialectChoice) -> (Placement, Size)
    fails Refusal {
  claim if succeeds {
    (placement, columns) = result
    placement.start == @line - 1
      and placement.has_header == @is_header
      and placement.is_on_row(split, columns)
  }

  at = @line - 1
  if split[at].is_blank() { fail Refusal(:start, :blank_line) }
  if split[at].is_broken() { fail Refusal(:start, :broken_quotes) }

  columns = if @is_header { dialect.chosen.columns } else { split[at].cells.size }
  evidence = header.evidence_for(split, at, @is_header, columns)
  (Placement { start: at, has_header: @is_header, evidence }, columns)
}
