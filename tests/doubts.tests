// Whatever an export holds, a wrong delimiter, quoting or header comes with a doubt, within the
// limits in README.md.

import random
import ./helpers/drawing { draw_export }
import ./helpers/mistakes { silent_mistake }
import ./helpers/writer { Entry, Export, Fields, Naming, Order, Style, Top }

type Entries = List<Entry> where it.size <= 14

// What's between a header and the first whole row. With no header, an odd first row looks like one.
type EarlyEntries = List<Entry> where it.size <= 3

test "a wrong delimiter, quoting or header comes with a doubt" (
  style: Style,
  top: Top,
  fields: Fields,
  has_header: Bool,
  naming: Naming,
  early: EarlyEntries,
  first: Order,
  rest: Entries,
) {
  var entries = List<Entry>()
  if has_header { entries.extend(early) }
  entries.push(:whole(first))
  file = Export { style, top, fields, has_header, naming, entries: entries + rest }
  if file.can_be_written() { expect silent_mistake(file) is none }
}

// A silent mistake may show in only one file of a thousand, so each run draws many.
test "no mistake is silent in thousands of close calls" (seed: u64) {
  var rng = random.new(seed)
  for _ in 0..50 {
    file = draw_export(edit rng)
    if file.can_be_written() and silent_mistake(file) is some(mistake) {
      panic("wrong {mistake}, with no doubt, in:\n{file.text()}")
    }
  }
}
