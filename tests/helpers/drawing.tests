// Draws random files: exports that are known to the writer, and jumbles.

import random { Rng }
import ./writer {
  Delimiter, Ending, Entry, Export, Field, Fields, Naming, Note, Order, Quotes, Style, Top,
}

fn pick<T: Copy>(edit rng: Rng, items: [T]) -> T { items[rng.below(items.size)] }

fn draw_entry(edit rng: Rng, notes: [Note], odd_share: F64) -> Entry {
  order = Order {
    id: u16(rng.below(pick(edit rng, [4, 65_536]))),
    day: rng.between(1, 28),
    month: rng.between(1, 12),
    cents: i32(
      if rng.chance(0.5) { rng.below(1000) } else { rng.between(-20_000_000, 20_000_000) }
    ),
    note: pick(edit rng, notes),
  }

  if not rng.chance(odd_share) { return :whole(order) }
  match rng.below(6) {
    0 => :with_hole(order, rng.below(6))
    1 => :with_misfit(order, rng.below(6))
    2 => :empty_line
    3 => :empty_row
    4 => :short_row(order)
    else => :long_row(order)
  }
}

// Close calls come mostly from short, narrow files in which a few notes repeat.
pub fn draw_export(edit rng: Rng) -> Export {
  style = Style {
    delimiter: pick(edit rng, Delimiter.all),
    ending: pick(edit rng, Ending.all),
    quotes: pick(edit rng, Quotes.all),
    has_backslashes: rng.chance(0.3),
    has_decimal_commas: rng.chance(0.5),
    is_day_first: rng.chance(0.5),
  }

  notes = rng.sample(Note.all, rng.between(1, 4))
  odd_share = rng.float()
  var fields: Fields = [pick(edit rng, Field.all)]
  for _ in 0..rng.below(pick(edit rng, [2, 6])) { fields.push(pick(edit rng, Field.all)) }

  has_header = rng.chance(0.6)
  var entries = List<Entry>()
  if has_header and rng.chance(0.5) {
    for _ in 0..rng.between(1, 3) { entries.push(draw_entry(edit rng, notes, 1.0)) }
  }

  entries.push(draw_entry(edit rng, notes, 0.0))
  for _ in 0..rng.below(pick(edit rng, [5, 14])) {
    entries.push(draw_entry(edit rng, notes, odd_share))
  }

  Export {
    style,
    top: pick(edit rng, Top.all),
    fields,
    has_header,
    naming: pick(edit rng, Naming.all),
    entries,
  }
}

pub table Piece   | text: Str {
  comma           | ","
  semicolon       | ";"
  tab             | "\t"
  quote           | "\""
  apostrophe      | "'"
  backslash       | "\\"
  space           | " "
  line_feed       | "\n"
  carriage_return | "\r"
  row             | "1,2\n"
  header          | "a,b\n"
  declaration     | "sep=;\n"
  letter          | "é"
  number          | "12"
  code            | "007"
  fraction        | ".5"
  date            | "1/2/2026"
  time            | " 10:00"
  sign            | "-"
  dollar          | "$"
  euro            | "€"
  amount_row      | "a,5%\n"
}

pub fn jumble(pieces: [Piece]) -> Text { pieces.map(piece => piece.text).join("") }
