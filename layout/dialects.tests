import /doubts/about_file
import ./lines { Source }

// Gives the delimiter, the style, the number of columns and the doubts.
fn verdict(text: Str) -> Text {
  source = Source(text)
  contest = compare(source, Answers {})
  chosen = contest.chosen
  doubts = about_file.after_scoring(source, contest)
  delimiter = chosen.dialect.delimiter.map(byte => "{Char(byte)}") else "none"
  "{delimiter} {chosen.dialect.quoting.name} {chosen.columns}"
    + doubts.map(question => " {question.name}?").join("")
}

test "each delimiter is found" {
  delimiter = each(",", ";", "\t", "|")
  expect verdict("a_b_c\n1_2_3\n".replace("_", delimiter)) == "{delimiter} unquoted 3"
}

expect verdict("1,5;2,5\n3,5;4,5") == "; unquoted 2"
expect verdict("Smith, J;Rome\nDoe, A;Oslo") == "; unquoted 2 delimiter?"
expect verdict("name;town\nSmith, J;Rome\nDoe, A;Oslo") == "; unquoted 2"
expect verdict("id,tags\n1,a;b;c\n2,d;e;f") == ", unquoted 2"
expect verdict("\"a;b\",c\n\"d;e\",f") == ", double 2"
expect verdict("For Smith, J\n".repeat(3) + "a;b\n1;2\n3;4") == "; unquoted 2"
expect verdict("Note\n".repeat(20) + "a,b\n1,2") == ", unquoted 2"
expect verdict("7,1.5,a|b\n8,2.5,c|d") == ", unquoted 3 delimiter?"
expect verdict("Orders, March\n\n7\tlate, paid\n8\tlate, paid") == "\t unquoted 2 delimiter?"
expect verdict("Orders, March\n\n7\t1,5\ta;b\n8\t2,5\tc;d") == "\t unquoted 3 delimiter?"
expect verdict("a,b;c\nd,e;f") == "; unquoted 2 delimiter?"
expect verdict("id,tags\n" + "1,a;b\n".repeat(50) + "1,2,a;b") == ", unquoted 2 delimiter?"
expect verdict("a,b\n1,2\n1,2,3\n1,2,3,4") == ", unquoted 2 column_count?"

expect verdict("sep=,\na,b;c\nd,e;f") == ", unquoted 2"
expect verdict("sep=~\na~b\n") == "~ unquoted 2"
expect verdict("sep=x\na,b\n1,2") == ", unquoted 2"

// These have one column.
expect verdict("") == "none unquoted 1"
expect verdict("name\nAnn\nBob\nSmith, J") == "none unquoted 1"
expect verdict("name\n\"Smith, J\"\n\"Doe, A\"") == "none double 1"
expect verdict("name\nSmith, J\nAnn\nDoe, A\nBob") == "none unquoted 1 delimiter?"
expect verdict("amount\n1,5\n2,25") == "none unquoted 1 delimiter?"
expect verdict("1,5\n2,25") == ", unquoted 2 delimiter?"
expect verdict("x,y\n1,5\n2,25") == ", unquoted 2"

expect verdict("a,b\n\"x, y\",1") == ", double 2"
expect verdict("\"Sales, net, March\"\na,b\nx,1") == ", double 2"
expect verdict("1,a;b\n2,c\n3,\"x\"") == ", double 2"
expect verdict("a,b\n1,\"open\n2,y") == ", unquoted 2 quoting?"
expect verdict("a,b\n\"x\",1") == ", double 2"
expect verdict("a,b\n\"say \\\"x, y\\\"\",1") == ", double_backslash 2"
expect verdict("a,b\n\"C:\\dir\\\",1") == ", double 2"
expect verdict("'a','b'\n'O''Hara, M',1") == ", single 2"
expect verdict("'a','b'\n'O\\'Hara, M',1") == ", single_backslash 2"
expect verdict("a,b\n5\" nails,'90s\n\"Best\" pizza,O'Hara") == ", unquoted 2"
expect verdict("a,b\n'so-called',1\nx,2") == ", unquoted 2 quoting?"
expect verdict("a,b\n\"x\\\\y\",1") == ", double 2 quoting?"

test "rows that two stray quotes would swallow are doubted" {
  expect verdict("a,b\n1,\"\n2,x\n3,y\n4,\"\n5,z") == ", double 2 quoting?"
}

test "an empty row in quotes shows the style, and brings no doubt" {
  expect verdict("name\nAnn\n\"\"\nBob") == "none double 1"
  expect verdict("a,b\n1,2\n\"\",\"\"\n3,4") == ", double 2"
  expect verdict("\"a\",\"b\"\n\"1\",\"2\"\n\"\",\"\"") == ", double 2"
  expect verdict("'a','b'\n'1','2'\n'',''") == ", single 2"
}

test "apostrophes around a cell are seen, though a delimiter is between them" {
  expect verdict("'1,50','2,50'\n'3,50','4,50'") == ", single 2"
  expect verdict("'Smith, J'\n'Doe, A'") == "none single 1"
  expect verdict("'Orders, March'\n'1,5'|'x'\n'2,5'|'y'\n'3,5'") == "| single 2"

  // Excel marks digits as text with one apostrophe.
  expect verdict("'007,Ann\n'008,Bob") == ", unquoted 2"
}

test "commas that may be inside numbers are doubted, if another delimiter splits many lines" {
  text = each(
    "6,36\t6,36\n3,92\t3,92\n0,93\t0,93\textra",
    "Orders, as of March\n\n10/1/2026;1,12\n10/28/2026;2,44;extra\n8/8/2026;8,02",
    "Orders, as of March\n\n003\t8,84\n\t41,57",
    "Orders, as of March\n\n8,74\ta;b|c\n6,39\ta;b|c",
    "amount\tnote\n1,83\ta;b|c\n0,90\t\n9,67",
    "4,78\t\"",
  )

  expect verdict(text).starts_with(", ") and verdict(text).contains("delimiter?")
}

test "commas that may all be in one column are doubted" {
  expect verdict("Orders, as of March\n\n6,63\n102.268,80") == ", unquoted 2 delimiter?"
  expect verdict("Smith, J\nDoe, A") == ", unquoted 2 delimiter?"
  expect verdict("name, age\nAnn, 5\nBob, 6") == ", unquoted 2"
}

expect verdict("yes|yes|\"") == "none unquoted 1 delimiter?"

test "a style that finds no quoted cell is doubted, if quotes matter in the table" {
  expect verdict("a,b\n1,x\n'5,9'\n2,y") == ", unquoted 2 quoting?"
  expect verdict("a,b\n1,x\n2,y\n\"Best\" pizza,z,extra") == ", double 2 quoting?"
  expect verdict("\"Best\" pizza sales\na,b\n1,x") == ", double 2"
}

test "a style is doubted if another reads the lines that it finds broken" {
  text = `'a','x\\y'_'b','O\'Hara','extra'_'c','ok','extra'_'d','z'_'e','z'`.replace("_", "\n")
  expect verdict(text) == ", single 2 quoting?"
}

test "decimal commas and an odd bar bring no doubt to a semicolon" {
  expect verdict("a;b\n1,5;x|y\n2,5;z\n3,5;z") == "; unquoted 2"
}

test "a delimiter isn't passed over silently for its empty rows, or for its bad ones" {
  expect verdict("Orders\n0|\"\n1|x\n" + "|\n".repeat(9)).contains("delimiter?")
  expect verdict("1;\"a|b\";2\n".repeat(4) + "1;\"a|b\"\n1;\"a|b\";2;3\n".repeat(2))
    .contains("delimiter?")
}

test "a column of amounts counts as numbers" {
  text = each(
    "1,5S;2,5S\n3,5S;4,5S",
    "Ann;S1,50\nBob;S2,50",
    "name;fee\nAnn;1,50S",
    "Account;123\nBy;Ann\n\nname;fee\nAnn;1,50S\nBob;2,50S\nCy;open\nDi;3,50S",
    "Orders\nBy;Ann\nPages;3\n\namount\nS8,77\nS4,09\nopen",
    "Ann, S5\nBob, S6",
    "a;b,S5\nc;d,S6",
    "amount\n1,5S\n2,25S",
    "1,5S\n2,25S",
    "S1,200\nS30\nS4,500",
    "Orders, as of March\n1,5S\n2,25S",
  )

  expect verdict(text.replace("S", each("$", "€", "%"))) == verdict(text.replace("S", ""))
}

// In other columns, they're text.
expect verdict("Smith, J\nFee, $5\nDoe, A") == ", unquoted 2 delimiter?"
expect verdict("Ann;1,50 €\nBob;2,50 $\nCy;3,50 £") == "; unquoted 2 delimiter?"
expect verdict("Preis\n1,50 €\n3,40 $\n5,00 £") == ", unquoted 2 delimiter?"

expect verdict("5\t€\n6\t€") == "\t unquoted 2"
