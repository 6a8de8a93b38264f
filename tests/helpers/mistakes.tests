// Finds what was read wrongly in an export with no doubt. The exceptions here are among the limits
// in README.md.

import /guesser { Table, guess }
import ./summaries { doubts_about, role_names }
import ./writer { Export }

// Notes and bad rows that are as many as the table's own rows may be taken for the table.
fn is_outnumbered(file: Export) -> Bool {
  lines = file.roles()
  others = lines.count(role => role == "preamble" or role == "rejected")
  others >= file.rows().size + if file.has_header { 1 } else { 0 }
}

// A program that doesn't quote with this mark may write cells that look as if it did.
fn has_look_alike_quotes(file: Export, table: Table) -> Bool {
  mark = "{Char(table.dialect.chosen.dialect.quoting.mark else return false)}"
  bare = file.bare_cells()
  bare.any(cell => cell.starts_with(mark)) and bare.any(cell => cell.ends_with(mark))
}

fn has_right_delimiter(file: Export, table: Table) -> Bool {
  match table.dialect.chosen.dialect.delimiter {
    some(delimiter) => delimiter == file.style.delimiter.text[0]
    none => file.fields.size == 1
  }
}

// A style is right if the file would have been written just the same in it.
fn has_right_quoting(file: Export, table: Table) -> Bool {
  quoting = table.dialect.chosen.dialect.quoting
  var same = file
  same.style.has_backslashes = quoting.has_backslashes
  if quoting.mark != file.style.quotes.mark.get(0) {
    if quoting is not :unquoted { return false }
    same.style.quotes = :nowhere
  }

  same.text() == file.text()
}

// With no header below it, a title or a note of the table's width may be the header, or data.
fn misreads_only_notes(file: Export, table: Table) -> Bool {
  last_note = file.roles().find_last_where(role => role == "preamble") else return false
  not file.has_header
    and file.has_note_as_wide_as_table()
    and table.columns.size == file.fields.size
    and table.lines[last_note + 1..].map(role => copy role.name) == file.roles()[last_note + 1..]
}

// A header such as `Store,5` has no text above any column of values.
fn has_header_like_data(file: Export) -> Bool {
  for column, name in file.names() {
    if name != "5" and file.reading(column) is not :as_text { return false }
  }

  file.names().has("5")
}

// Right below a note as wide as the table, a header such as `,name` or `Item,2026` is just like a
// row.
fn has_weak_header_below_note(file: Export) -> Bool {
  file.top is :close_note
    and file.has_note_as_wide_as_table()
    and file.has_header
    and file.names().any(name => name == "" or name.to_int() is not none)
}

// Returns what was read wrongly with no doubt about it, if anything was.
pub fn silent_mistake(file: Export) -> Text? {
  table = guess(file.text()) catch _ { return "refused" }
  has_right_roles = role_names(table) == file.roles()
  if has_right_roles and table.rows.map(row => row.values) == file.rows() { return none }
  if is_outnumbered(file) or has_look_alike_quotes(file, table) { return none }

  // With the wrong quotes, a delimiter can't be judged.
  is_quoting_right = has_right_quoting(file, table)
  if not is_quoting_right and doubts_about(table, "quoting") { return none }
  if not has_right_delimiter(file, table) {
    return if doubts_about(table, "delimiter") { none } else { "delimiter" }
  }

  if not is_quoting_right { return "quoting" }
  if has_right_roles { return "values" }

  // Rows that a later header turned into preamble get a doubt of their own.
  if doubts_about(table, "header") or doubts_about(table, "preamble") { return none }
  if has_header_like_data(file) or has_weak_header_below_note(file) { return none }
  if misreads_only_notes(file, table) { none } else { "header" }
}
