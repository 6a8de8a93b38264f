import ./lines { Source }
import ./records { Dialect }

fn account_of(text: Str, start: Size, has_header: Bool) -> Account {
  source = Source(text)
  split = records.split(source, Dialect { delimiter: ',', quoting: :double })
  evidence = header.HeaderEvidence { typed_columns: 0, labels: 0, values: 0 }
  account_for(source, split, Placement { start, has_header, evidence }, 2)
}

test "each line gets a role, and those that aren't data keep their text" {
  account = account_of("Title\n\na,b\n1,\"x\n\ny\"\n,\n1\n1,2,\"3\r\n\"\na,b\n\"open\n5,6", 2, true)
  expect account.roles.map(role => role.name).join(" ")
    == "preamble blank header data data data blank rejected rejected rejected rejected rejected data"
  expect account.preamble == [Passage { first_line: 1, last_line: 1, text: "Title" }]
  expect account.header == ["a", "b"]
  expect account.data.map(record => record.cells) == [["1", "x\n\ny"], ["5", "6"]]
  expect account.rejected.map(
    each => "{each.passage.first_line}-{each.passage.last_line} {each.reason.name} {each.passage.text}"
  )
    == [
      "8-8 too_few_cells 1",
      "9-10 too_many_cells 1,2,\"3\r\n\"",
      "11-11 repeated_header a,b",
      "12-12 broken_quotes \"open",
    ]
}

test "without a header, the first row is data, and may come again" {
  expect account_of("1,2\n1,2", 0, false).roles == [:data, :data]
}
