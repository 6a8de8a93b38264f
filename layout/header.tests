import /answers { Answers }
import /doubts/about_file
import ./lines { Source }
import ./records { Dialect }
import ./starts { Search }

const commas = Dialect { delimiter: ',', quoting: :double }

// Gives what the table starts with, that record's number from 0, and the doubts.
fn verdict(text: Str, columns: Size) -> Text {
  source = Source(text)
  split = records.split(source, commas)
  search = Search(Grid(split, 0, columns))
  placement = search.placement()
  doubts = about_file.to_ask(about_file.after_placing(source, commas, search), Answers {})
  first = if placement.has_header { "header" } else { "data" }
  "{first} {placement.start}" + doubts.map(question => " {question.name}?").join("")
}

expect verdict("", 1) == "data 0"
expect verdict("name,qty\nAnn,5", 2) == "header 0"
expect verdict("Ann,5\nBob,6", 2) == "data 0"
expect verdict("\nAnn,N/A\nBob,6", 2) == "data 1"
expect verdict("town,zip\nBoston,02134", 2) == "header 0"
expect verdict(",a,b\n0,x,1\n1,y,2", 3) == "header 0"
expect verdict("id,qty,note\n1,5,\n2,6,\n3,7,late", 3) == "header 0"

// Preambles, with and without a spreadsheet's padding.
expect verdict("Report\nFor Smith, J\n\nname,qty,day\nAnn,5,2026-01-02", 3) == "header 3"

expect verdict("Report,,\nAccount,123,\n,,\nname,qty,price\nAnn,5,1\nBob,6,2\nCy,7,3", 3)
  == "header 3"

expect verdict("For Smith, J\n\nname,qty\nAnn,5\nBob,6", 2) == "header 2"
expect verdict("Ann\n".repeat(21) + "name,qty\nAnn,5", 2) == "header 21 preamble?"
expect verdict("Account,123\n\nname,qty\nAnn,5\nBob,6", 2) == "header 2 preamble?"
expect verdict("a,b,c\n1,2,3\n\nname,qty\nAnn,5\nBob,6", 2) == "header 3 preamble?"
expect verdict("name,qty\nAnn,5\n\nname,qty\nBob,6\nCy,7", 2) == "header 0"
expect verdict("name,qty\nAnn,5\nBob,6\nCy,7\n\nkind,total\nall,18", 2) == "header 0"

// The first ten rows of data may have empty cells or years, and a header isn't one of them.
const second_table = "\nkind,low,high\n" + "all,1,5\n".repeat(30)

expect verdict("name,a,b\n" + "Ann,N/A,N/A\n".repeat(10) + second_table, 3) == "header 0 header?"
expect verdict("name,a,b\n" + "Ann,2019,2020\n".repeat(10) + second_table, 3) == "header 0 header?"

expect verdict("name,2025,2026\n" + "Ann,1,2\n".repeat(9) + second_table, 3)
  == "header 11 preamble?"

expect verdict("By,Ann,Lab 3\n".repeat(12) + second_table, 3) == "header 13 preamble?"

// A fuller row doesn't take the header's place, and the last row can't head a table.
expect verdict(",a,b\n" + "Ann,N/A,N/A\n".repeat(10) + "Bob,x,y\n" + "Cy,1,2\n".repeat(30), 3)
  == "header 0"

expect verdict("name,qty\n" + "Ann,5\n".repeat(10) + "\nTotal,unknown", 2) == "header 0"

// The header has one delimiter fewer or more than the rows.
expect verdict("name,qty\nAnn,5,\nBob,6,", 3) == "header 0"
expect verdict("name,qty,\nAnn,5\nBob,6", 2) == "header 0"
expect verdict("name,town\nAnn,Rome,\nBob,Oslo,", 3) == "header 0 header?"
expect verdict("name,qty\nAnn,x,5\nBob,y,6", 3) == "data 1 header?"

// The data can't settle these.
expect verdict("a,b,c", 3) == "header 0 header?"
expect verdict("name,town\nAnn,Rome\nBob,Oslo", 2) == "header 0 header?"
expect verdict("Report,\nname,town\nAnn,Rome\nBob,Oslo", 2) == "header 1 header?"
expect verdict("red,small\nblue,big\nred,big", 2) == "data 0 header?"
expect verdict("red\nblue\nred", 1) == "data 0 header?"
expect verdict("a,b\nx,y\na,b\np,q", 2) == "header 0 header?"
expect verdict("country,2025,2026\nChad,15,16\nPeru,3,9", 3) == "header 0 header?"
expect verdict("name,mass\nword,kg\nAnn,60\nBob,70", 2) == "header 0 header?"
expect verdict("id,5\n1,6\n2,7", 2) == "header 0 header?"

// A header may leave its only column of values unnamed, or be a weak one below notes.
expect verdict(",name\n0,Ann\n1,Bob", 2) == "data 0 header?"
expect verdict("Report,,\nname,,town\nAnn,0,Rome\nBob,1,Oslo", 3) == "data 0 header?"
expect verdict("By,Ann\nPages,3\n\nid,2026\n1,2\n3,4", 2) == "header 0 header?"
expect verdict("By,Ann\nPages,3\n\n,qty\n1,2\n3,4", 2) == "header 0 header?"
expect verdict("Orders, March\n\n,note\n1,ok", 2) == "header 0 header?"
expect verdict("Orders, March\n\nbuyer,2026\nAnn,no", 2) == "header 0 header?"
expect verdict("By,Ann\nPages,3\n\nid,5\n1,2\n3,4\nx,5\nx,6", 2) == "header 0 header?"
expect verdict("By,Ann\nPages,3\n\nid,2026\n\n1,2\n3,4", 2) == "header 0 header?"

// Years name columns, whatever their order, unless they stand above other years.
expect verdict("item,1900,2100\nAnn,1,2", 3) == "header 0 header?"
expect verdict("item,1899\nAnn,1", 2) == "data 0"
expect verdict("item,2101\nAnn,1", 2) == "data 0"
expect verdict("item,+2026\nAnn,1", 2) == "data 0"
expect verdict("item,2026.0\nAnn,1", 2) == "data 0"
expect verdict("item,2026,7\nAnn,1,2", 3) == "data 0"
expect verdict("item, 2026 ,N/A,\nAnn,1,2,3", 4) == "header 0 header?"
expect verdict("No,2026,2025\n1,2,3", 3) == "header 0 header?"
expect verdict("item,2026,2025,yes\nAnn,1,2,no", 4) == "data 0"
expect verdict(",2026\nAnn,1\nBob,2", 2) == "header 0 header?"
expect verdict("item,2026,2025\nAnn,1,2,\nBob,3,4,", 4) == "header 0 header?"
expect verdict("Ann,1984\nBob,1990\nCy,2001\nDi,5\nEd,6\nFay,", 2) == "data 0"
expect verdict("Ann,1984\nBob,5\nCy,6\nDi,7\nEd,1990\nFay,2001", 2) == "header 0 header?"
expect verdict("Ann,1984,2000\nBob,1990,5\nCy,2001,6", 3) == "data 0"

// Years further down stay data, and a header of years isn't one of the ten rows.
expect verdict("Account,123,\nitem,2026,2025\nAnn,1,2\nBob,3,4", 3) == "data 0 header?"
expect verdict("item,qty\n" + "Ann,5\n".repeat(10) + "\nitem,2026\nBob,6", 2) == "header 0 header?"

expect verdict("item,2026,2025\n" + "Ann,1,2\n".repeat(9) + second_table, 3)
  == "header 11 preamble?"

expect verdict("item,2026,2025\n" + "Ann,1,2\n".repeat(10) + second_table, 3) == "header 0 header?"

// Ten rows of years don't become preamble, though the amounts below make the first one a header.
expect verdict("Ann,1950,1952\n".repeat(10) + second_table, 3) == "header 0 header?"

test "the evidence compares the first row with the typed columns" {
  split = records.split(Source("name,id,qty,9\nAnn,1,2,3"), commas)
  expect find(Grid(split, 0, 4)).placement.evidence
    == HeaderEvidence { typed_columns: 3, labels: 2, values: 1 }
}

// The sample's last column is empty, but that's no trailing delimiter.
expect verdict("qty,price\n1,5,2\n2,6,\n3,7,", 3) == "header 0 header?"

// Values with no label aren't notes, even if their first cell is empty.
expect verdict(",5\n,6\n\nname,qty\nAnn,5\nBob,6", 2) == "header 3 preamble?"

// A column of amounts counts as numbers, wherever its misfits are.
expect verdict("name,fee\nAnn,$5", 2) == "header 0"
expect verdict("name,fee\nAnn,$5\nBob,$6\nCy,€7", 2) == "header 0"
expect verdict("Ann,$5\nBob,$6\nCy,$7\nDi,8\nEd,9", 2) == "data 0"
expect verdict("Account,x\nBy,Ann\n\nname,fee\nAnn,$5\nBob,$6\nCy,$7", 2) == "header 3 header?"
expect verdict("Item,2026\nAnn,$5\nBob,$6", 2) == "header 0 header?"
expect verdict("Ann,$2025,$2026\nBob,$5,$6", 3) == "data 0"

// In any other column, an amount is text.
expect verdict("Item,25%\nAnn,5", 2) == "header 0"
expect verdict("Item,25%\nAnn,5\nBob,6\nCy,7\nGrowth,40%", 2) == "header 0"
expect verdict("Ann,$5\nBob,€6\nCy,£7\nDi,£8", 2) == "header 0 header?"
expect verdict("1,free\n2,free\n3,free\n4,$5\n5,$6", 2) == "data 0"

test "a skipped table of amounts is doubted" {
  above = each("name,fee\nAnn,$5\nBob,$6\nCy,$7", "$5,Ann\n$6,Bob", "name,25%\nAnn,5\nBob,6\nCy,7")
  expect verdict("{above}\n\nx,y,z\n1,2,3", 3).ends_with("preamble?")
}

// Below the header that's taken, only half of the first column is amounts.
expect verdict("By,Ann\nPages,3\n\nfee,5\n$1,2\n$3,4", 2) == "header 0 header?"
