// Keeps rule 10 in NOTES.md: if I confirm every guess, my rows stay the same.
//
// If only some rows end in a delimiter, a header fits two widths. The lines above an answered start
// have no say in the width, as they had in the guess, so confirming a header could switch it.

import ./dialects { Contest }
import ./grid { Grid }
import ./lines { Source }
import ./records
import ./scoring { Given }
import ./starts { Search, Start }

// If the answered start is the header that would be guessed, the chosen dialect gets the guessed
// number of columns, and the counts that go with it.
pub fn keep_guessed_width(source: Source, take contest: Contest, start: Start?) -> Contest {
  claim result.chosen.dialect == (old contest).chosen.dialect

  answer = start else return contest
  columns = other_guessed_width(source, contest, answer) else return contest
  chosen = scoring.score(source, Given { ..contest.given, columns }, contest.chosen.dialect)
  candidates =
    contest.candidates.map(each => if each.dialect == chosen.dialect { chosen } else { each })
  Contest { ..contest, chosen, candidates }
}

// Guesses again with no start answered. Returns that guess's width, if it isn't the chosen one and
// the guess has this header.
fn other_guessed_width(source: Source, contest: Contest, start: Start) -> Int? {
  if not start.is_header { return none }
  first_line = dialects.declared_lines(contest.given.declared)
  guessed = scoring.score(source, Given { first_line }, contest.chosen.dialect)
  if guessed.regular_rows == 0 or guessed.columns == contest.chosen.columns { return none }

  split = records.split(source, contest.chosen.dialect)
  placement = Search(Grid(split, first_line, guessed.columns)).placement()
  is_confirmed = placement.has_header and split[placement.start].first == start.line - 1
  if is_confirmed { guessed.columns } else { none }
}
