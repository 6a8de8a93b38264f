// Checks that a table accounts for every line of its file.

import /guesser { Table }

pub fn check_lines(text: Str, table: Table) {
  lines = text.replace("\r\n", "\n").replace("\r", "\n").lines().map(line => copy line)
  expect table.lines.size == lines.size

  // Rebuild the roles from what was handed back. A line may only be left over if it's blank, or the
  // header.
  var roles = List.filled(lines.size, Text())
  for row in table.rows { fill(edit roles, row.first_line, row.last_line, "data") }
  for each in table.preamble {
    fill(edit roles, each.first_line, each.last_line, "preamble")
  }

  for each in table.rejected {
    passage = each.passage
    fill(edit roles, passage.first_line, passage.last_line, "rejected")
    expect passage.text.replace("\r\n", "\n").replace("\r", "\n")
      == lines[passage.first_line - 1..passage.last_line].join("\n")
  }

  for at, role in table.lines {
    expect roles[at] == if role is :blank | :header { "" } else { role.name }
    if role is :blank {
      expect lines[at].trim_chars(ascii_set(" \t,;\"'")).is_empty()
    }
  }

  expect table.has_header == table.lines.has(:header)
  expect table.rows.all(row => row.values.size == table.columns.size)
}

fn fill(edit roles: List<Text>, first_line: Int, last_line: Int, role: Str) {
  for line in first_line..=last_line {
    expect roles[line - 1] == ""
    roles[line - 1] = role
  }
}
