import ./lines { Source }

fn records_of(text: Str, quoting: Quoting = :double) -> List<Record> {
  split(Source(text), Dialect { delimiter: ',', quoting })
}

fn cells_of(text: Str, quoting: Quoting = :double) -> List<List<Text>> {
  records_of(text, quoting).map(record => record.cells)
}

expect cells_of("a, b,\n,") == [["a", " b", ""], ["", ""]]
expect cells_of(`"a,b", "say ""hi""" ,5" nails`) == [["a,b", `say "hi"`, `5" nails`]]
expect cells_of(`"C:\dir\",x`) == [[`C:\dir\`, "x"]]
expect cells_of(`"say \"hi\"","a\\b\n"`, :double_backslash) == [[`say "hi"`, `a\b\n`]]
expect cells_of(`'O''Hara, M',"x"`, :single) == [["O'Hara, M", `"x"`]]
expect cells_of(`'O\'Hara, M'`, :single_backslash) == [["O'Hara, M"]]
expect cells_of(`"a,b"`, :unquoted) == [[`"a`, `b"`]]
expect records_of(" ,,\n\n\"\na,").map(record => record.is_blank()) == [true, true, false, false]

test "a quoted cell keeps its line breaks" {
  expect records_of("1,\"a\r\n\nb\"\n2,c") == [
    Record { first: 0, end: 3, cells: ["1", "a\r\n\nb"] },
    Record { first: 3, end: 4, cells: ["2", "c"] },
  ]
}

test "broken quotes cost only their own line" {
  expect cells_of("1,\"never closed\n2,b\n3,c") == [[], ["2", "b"], ["3", "c"]]
  expect cells_of("1,\"open\n2,b\n3,\"c\"") == [[], ["2", "b"], ["3", "c"]]
  expect cells_of("1,\"a\"b\n2,b") == [[], ["2", "b"]]
}

table Piece       | text: Str {
  comma           | ","
  quote           | "\""
  apostrophe      | "'"
  backslash       | "\\"
  space           | " "
  line_feed       | "\n"
  carriage_return | "\r"
  letter          | "é"
}

fn joined(pieces: [Piece]) -> Text { pieces.map(piece => piece.text).join("") }

test "what's written in a style is read back" (rows: List<List<List<Piece>>>, quoting: Quoting) {
  mark = "{Char(quoting.mark else return)}"
  cells = rows.filter(row => not row.is_empty()).map(row => row.map(cell => joined(cell)))
  written = cells.map(row => {
    row
      .map(cell => {
        escaped = if quoting.has_backslashes {
          cell.replace("\\", "\\\\").replace(mark, "\\{mark}")
        } else {
          cell.replace(mark, mark + mark)
        }

        "{mark}{escaped}{mark}"
      })
      .join(",")
  })

  expect cells_of(written.join("\n"), quoting) == cells
}

test "remembering broken quotes changes no record" (pieces: List<Piece>, quoting: Quoting) {
  text = joined(pieces)
  source = Source(text)
  for record in records_of(text, quoting) {
    var fresh = Splitter(source, Dialect { delimiter: ',', quoting })
    expect fresh.read(record.first) == record.end
    expect fresh.spans.map(span => fresh.contents(span)) == record.cells
  }
}
