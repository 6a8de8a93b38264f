import ./lines { Source }
import ./records { Quoting }

fn scored(text: Str, delimiter: u8 = ',', quoting: Quoting = :double) -> Candidate {
  score(Source(text), Given {}, Dialect { delimiter, quoting })
}

test "every line that isn't blank is above the table, regular or irregular" {
  expect scored("Title\n\na,b\n1,\"x\n\n\"\"y\"\n,\n1,2,3\nEnd\n2,\"open\n3,p;q\n") == Candidate {
    dialect: Dialect { delimiter: ',', quoting: :double },
    columns: 2,
    regular_rows: 3,
    regular_lines: 4,
    lines_above: 1,
    irregular_lines: 3,
    undelimited_lines: 1,
    lines_with_stray_quotes: 0,
    lines_with_other_delimiters: 1,
    typed_cells: 1,
    quoted_cells: 1,
    escaped_cells: 1,
    broken_lines: 1,
    score: 2.0,
  }
}

test "a short table outweighs a longer list of labels above it" {
  expect scored("label,value\n".repeat(6) + "a,b,c,d,e\n".repeat(3)).columns == 5
}

expect scored("a,b\n1,2\n1,2,3,4,5,6,7,8,9\n3,4").columns == 2
expect scored("a,b,c\n1,2").columns == 3
expect scored("no\ndelimiter").score == 0.0

test "decimal commas and prose don't count against a semicolon" {
  text = "Smith, J;1,5\nDoe, A;2,5"
  expect scored(text, ';').score == 2.0 and scored(text, ',').score == 1.0
}

test "quotes that are left in a cell count against a style" {
  expect scored("\"a\",b\nc,d", quoting: :unquoted).score == 1.0
  expect scored("'a',b\n'c',d", quoting: :unquoted).score == 0.0
  expect scored("'a',b\n\"Best\" pizza,d", quoting: :unquoted).score == 2.0
}
