# Spreadsheet Export Guesser

This library reads tables that customers upload, such as CSV files, when nobody knows which program wrote them. A Go service gives it the bytes of one file, and it works out the encoding, delimiter, quoting, header row and column types.

It returns typed rows and the evidence for each choice. It also returns the *misfits*, which are cells that don't fit their column's type, and the *doubts*, which are guesses that the data couldn't settle. The service can ask the customer about those, and read the file again with their answers. Any titles and notes above the table are set aside as *preamble*.

The library is written in Stet, and uses no files, network or clock. Some files can fool it, so read [Limits](#limits) before you rely on it.

## Build it and try it
You need Stet, Go 1.24 or later, and a C compiler for cgo. From the top of this folder, these commands build the library and read a sample file.

```sh
stet release guesser.stet --lib c -o go/lib
cd go
go run ./cmd/guess cmd/guess/testdata/orders.csv
```

That file is:

```
Order export

Ordered;Due;Customer;Postcode;Amount
13.01.2026;01.02.2026;"Müller; Söhne";01067;1.234,50
14.01.2026;02.03.2026;Stadtwerke;80331;89,90
15.01.2026;03.04.2026;Kiosk;10115;offen
16.01.2026;04.05.2026;Post;50667;3,00
17.01.2026;05.06.2026;Bahn;60311;120,00
Total;1.447,40
```

And the command prints:

```
Read as utf8, delimiter ";", quoting double
Lines: 1 preamble, 1 header, 5 data, 1 blank, 1 rejected
Dialects:
  ";" double: score 5.1, 6 regular and 1 irregular lines
  ";" unquoted: score 3.6, 5 regular and 2 irregular lines
  "," unquoted: score 2.1, 5 regular and 1 irregular lines
Columns:
  "Ordered" date, 5 of 5 fit day-first and 0 month-first
  "Due" text, 5 of 5 fit day-first and 5 month-first
  "Customer" text
  "Postcode" text, 1 of 5 would change as numbers
  "Amount" decimal, 4 of 5 fit a decimal comma and 0 a point
Rows:
  line 4: 2026-01-13 | "01.02.2026" | "Müller; Söhne" | "01067" | 1234.50
  line 5: 2026-01-14 | "02.03.2026" | "Stadtwerke" | "80331" | 89.90
  line 6: 2026-01-15 | "03.04.2026" | "Kiosk" | "10115" | "offen"
  line 7: 2026-01-16 | "04.05.2026" | "Post" | "50667" | 3.00
  line 8: 2026-01-17 | "05.06.2026" | "Bahn" | "60311" | 120.00
Misfits:
  line 6, column 5: "offen"
Rejected:
  line 9, too_few_cells: "Total;1.447,40"
Doubts:
  column 2: The dates read equally well day-first and month-first, so they're left as text.
```

Options before the file's name give answers. So this command, from the same `go` folder, reads `Due` as dates, and leaves no doubts:

```sh
go run ./cmd/guess -date-order 2=day_first cmd/guess/testdata/orders.csv
```

## Call it from Go
After building, add the `go` folder to your service's module:

```sh
go mod edit -require guesser@v0.0.0 -replace guesser=PATH/TO/go
```

This is a whole round: guess, ask the customer, and read the file again.

```go
package main

import (
	"errors"
	"fmt"
	"log"

	"guesser"
)

func main() {
	upload := []byte("zip;price;due\n01067;1,50;01/02/2026\n80331;2,25;03/04/2026\n")

	// Guess.
	table, err := guesser.GuessWithin(upload, 1<<30)
	if err != nil {
		log.Fatal(err) // ErrWorkbook, ErrBinary or ErrOutOfMemory.
	}

	// Ask. This customer says that their dates are day-first.
	answers := guesser.Answers{Columns: map[int]guesser.ColumnAnswers{}}
	for _, doubt := range table.Doubts {
		if doubt.Question == guesser.DoubtAmbiguousDates {
			fmt.Printf("Is %q day-first?\n", table.Columns[doubt.Column].Name)
			answers.Columns[doubt.Column] = guesser.ColumnAnswers{DateOrder: guesser.DayFirst}
		}
	}

	// Read again.
	table, err = guesser.GuessWithAnswers(upload, 1<<30, answers)
	var refusal *guesser.AnswerError
	if errors.As(err, &refusal) {
		fmt.Println("Ask again about the", refusal.Topic, "-", refusal.Explanation)
		return
	} else if err != nil {
		log.Fatal(err)
	}
	fmt.Println(len(table.Doubts), "doubts,", len(table.Misfits), "misfits and", len(table.Rejected), "rejected rows")
	for _, row := range table.Rows {
		fmt.Println(row.Values...)
	}
}
```

It prints:

```
Is "due" day-first?
0 doubts, 0 misfits and 0 rejected rows
01067 1.50 2026-02-01
80331 2.25 2026-04-03
```

Look at `Doubts`, `Misfits`, `Rejected` and `Preamble` before you save the rows. A value is `nil`, a `string`, `bool`, `int64`, `Decimal`, `Date` or `Timestamp`, or an `Unfit` with the text of a cell that doesn't fit. go/table.go describes every field. Any number of goroutines may call at once.

The whole table is held in memory. An 88 MB file of a million rows took about 4 seconds and 1.1 GB, a file of one-character cells can take 170 times its size, and one very wide row of empty cells about 400 times. So for uploads, give `GuessWithin` or `GuessWithAnswers` a limit on the library's own memory. The command takes one as `-max-bytes`. `Guess` has no limit.

## What it reads
- **Encodings.** It reads UTF-8, UTF-16 and Windows-1252, and refuses workbooks and other binary files. A byte order mark is dropped at the start of any line, since joined exports have one for each part.
- **Delimiters.** It looks for a comma, a semicolon, a tab or a pipe. A file with no delimiter is one column.
- **Quoting.** Cells may be in `"` or `'`, with a quote inside them doubled or escaped by a backslash, or they may have no quotes.
- **Types.** A column holds text, booleans, integers, exact decimals, dates or timestamps. Decimals may have a point or a comma, and dates may be day-first, month-first or year-first.
- **Amounts.** An integer or a decimal may have `$`, `€`, `£`, `¥` or `%` before or after it, as in `-$4.50`, `12,50 €` and `45.2%`.

A column is read as amounts if more than half of its filled cells are amounts with the same symbol. `Column.Symbol` gives that symbol, and the command prints it, as in `"Preis" decimal, symbol €`. A value is what its digits spell, so `45.2%` is 45.2. The column's other filled cells are misfits, even bare numbers, and so is `$007`, which keeps its zeros. In any other column an amount is text, or a misfit.

NOTES.md has the finer rules.

## Answers
An answer overrules the guess, doubted or not. The rest is guessed, and doubted, in its light, so one answer can bring a new doubt. Pass all the answers so far on each call. `Table.Answered` and `Column.Answered` say which choices were answered, and the evidence is still there.

Lines count from 1. Columns count from 0 in Go, and from 1 in the command.

| Answer | In Go | Option | Doubts that it ends |
|-|-|-|-|
| The encoding | `Encoding` | `-encoding utf16_le` | `encoding` |
| The delimiter: none, a tab, or one of `,;\|:~^#!` | `Delimiter`, with `""` for none | `-delimiter ';'`, `tab` or `none` | `delimiter` |
| The quoting | `Quoting` | `-quoting unquoted` | `quoting` |
| The table's first line, and whether it's a header | `Start` | `-header-at 3` or `-data-at 4` | `header`, `preamble`, `column_count` |
| A column's type: any but empty | `Kind` | `-kind 2=integer` | Those about other types |
| A column's date order | `DateOrder` | `-date-order 2=month_first` | Ambiguous, mixed and weak orders |
| A column's decimal mark | `DecimalMark` | `-decimal-mark 2=comma` | Ambiguous, mixed and weak marks |
| A column's earliest year, from 1000 to 9900 | `EarliestYear` | `-earliest-year 2=1920` | `short_years` |

Any answer about a column also ends its `column_kind` doubt. No answer ends `damaged_text`.

- Lines above the start are preamble or blank, whatever they hold. The row at the start sets the number of columns, though a header may differ from the rows by a trailing delimiter.
- A column gets its answered type however few cells fit, and the others are misfits. Nothing is rounded or cut, and `01067` never becomes a number.
- A column that's answered to be numbers gets its symbol by the same majority as one that's guessed.
- An order or an earliest year makes a column dates or timestamps, and a mark makes it numbers.
- Only an order or a mark settles a tie. Without one, cells that read equally well both ways stay text, with their doubt, even if they were answered to be dates or numbers.
- A two-digit year falls in the hundred years that begin with the earliest year. It always comes last: no answer makes `26-03-15` the 15th of March 2026.

An answer that can't be obeyed brings an `*AnswerError`, which says which one and why. That happens for a value that isn't allowed, a column that the table lacks, an encoding that the byte order mark contradicts, answers that contradict each other, or a start that's outside the file, blank, the `sep=` line or has broken quotes.

## Limits
A wrong delimiter, quoting or header usually comes with a doubt. These are the files that are known to be misread. Don't count on a doubt for any of them, unless the item says that there is one. In the examples, ` / ` is a line break, ` / / ` has a blank line between, and `…` continues the pattern.

**Encoding**
- UTF-16 needs its byte order mark, unless it's answered or over a third of its characters are Latin-1. Without the mark, `Фамилия / Достоевский` is refused as binary, or read as Windows-1252 with a doubt.
- Windows-1252 that happens to be valid UTF-8 is garbled. If it's the only text beyond ASCII, `NESCAFÉ®` becomes `NESCAFɮ`. With `Müsli` too, both are garbled, and the doubt is `damaged_text` and not `encoding`.

**Delimiter**
- One column with the same unquoted delimiter on most lines is read as several, as in `a;1 / b;2 / c;3`.
- One column of decimals may be split at its commas. That's doubted if there's no header, and more than half of the rows are each one number or amount. But a first line with text beside its comma may be read as a header of two columns, as in `Price,net / 1,50 / 3,40`.
- A file may be cut inside its cells if its own delimiter isn't on every line equally often. So `Orders / 1, Ann, 3|4 / 2, Bob, 5|6` is split at `|`, and only the header is doubted.
- The same can happen if its commas could all be in numbers or timestamps. So `1,11;21 / 2,12;22` is split at `;`.
- Two cells with a delimiter near the end of a list make the list preamble, however long it is. In `email / a@x.org / b@x.org / c@x.org;d@x.org / e@x.org;f@x.org`, only the last line is data. The header is doubted, and so is a preamble of over twenty lines, but the delimiter isn't.
- Only a first line can name the delimiter. Where two exports of two columns are joined, as in `sep=; / Ann;1 / sep=; / Bob;2`, the second `sep=;` is a row of data.

**Quoting**
- Quotes that were only meant as text are read as quoting if they pair up, so `"sic"` becomes `sic`.
- Such quotes can also outweigh real ones. `id,name,qty / 1,"Best" pizza,2 / 2,"Big" cola,3 / 3,"Smith, J",4` is read as unquoted, so its last row is rejected.
- Two stray quotes can make one row of several lines, as in `a,b,c / 1,"x,2 / 3,4 / 5,y",6`. That's doubted if it's a row of data, and each line has as many delimiters as a whole row. It may not be if a line has fewer, or if the lines become the header, preamble or a rejected row.
- A line with broken quotes can be the header, and then its text is nowhere in the result. That happens, with doubts, in `"a,b / "c,d`.

**Header**
- A header of numbers or percentages is read as data if it has no text above a column of values, as in `Store,1,2 / Rome,5,6` and `Item,25%,50% / A,5%,6%`. That's so even where its numbers are misfits, as above dollars. A header of years, such as `Item,2026,2025`, is found, with a doubt.
- Above a table with no header, a title or a note that has the table's number of cells may be read as its header, as in `Orders / 5 / 6`. It may also be read as data, as in `Account,123 / Bob,5 / Cy,6`.
- A first row whose only values are misfits may be read as the header, as in `Ann,unknown / Bob,5 / Cy,6` or with `5%` for `unknown`. Money there, as in `Ann,$5`, is doubted.
- A header that looks like a note, or has another number of cells, may lose its place to such a row, as in `name,qty,day / Ann,unknown / Bob,5 / Cy,6`.
- A note that has the table's number of cells may hide a header right below it that looks like a row with empty cells, years or misfits. So all of `Account,123 / Item,2026 / Ann,5 / Bob,6` is data.
- Even with a gap between them, such a note may hide a header of percentages above money. So all of `Base,$100, / / Item,25%,50% / A1,$1,$1 / … / A8,$8,$8` is data.
- A repeated header with a percentage above an empty column is read as data, as in `Name,50% / Ann, / Bob, / Name,50% / Cy, / Dee,`.

**Notes and second tables**
- Notes and bad rows that have as many lines as the table has rows may be taken for the table. So `By,Ann / Pages,3 / Total,9 / qty / 5` has two columns, and its last two lines are rejected.
- A table of up to twenty lines that looks like titles, or like labels and their values, is preamble to a table below it, as in `Ann,5 / Bob,6 / / x,y,z / 1,2,3 / 4,5,6`.
- A table in another delimiter may be preamble too, as in `id,name / 1,Ann / id;name;qty / 2;Bob;1 / 3;Cy;2`. That's doubted if the delimiter splits three lines in a row into the same number of cells.
- A second table of the same width is read as more rows of the first, once that has ten. So `Town,Size` is data in `Name,Qty / A1,1 / … / A10,10 / / Town,Size / Rome,3`, where the gap brings the header doubt.
- Some rows don't count toward those ten. Rows of only text, of a label and one value, or that are only padded to its width don't count above a longer table of other types. Nor do rows with only a label in front and one more cell, if most later rows are fuller. So ten rows of `Gain,5,` are preamble to a gap and thirty rows of `Ann,2,3` under `Name,Qty,Price`.
- Even a shorter table can take the header from a table of labels and values, with the header doubt. Line 1 is data in `Name,Qty / A1,1 / … / A12,12 / Name,City / B1,Rome / … / B5,Rome`.
- It can take the first row instead, with the same doubt. Line 1 is the header in `A1,1 / … / A12,12 / / Year,Closed / 2021,2026-01-11 / … / 2025,2026-01-15`.
- Percentages below ten rows never turn their header into data. But like any rows, they can make it preamble, if it has another width or an unnamed column. Line 2 is the header, with a doubt, in `Item,,Low / A1,x,y / … / A10,x,y / B1,1%,y / … / B41,41%,y`.

**Values**
- A typo can settle a date order or a decimal mark, so `1;1,100 / 2;1,200 / 3;2,50` gives 1.100 and 1.200. That's only doubted, as `weak_date_order` or `weak_decimal_mark`, if ten or more cells read both ways for each one that settles it.
- Codes such as `192.168.001.002` and `212.555.123` are read as integers.
- So is a phone number with no-break spaces. `+34 612 345 678` is text with plain spaces, and 34612345678 with those.
- A range of days may be read as a date, so `May 5-10` is the 5th of May 2010. The only doubt is `short_years`, which asks about the century.
- The language code `no` is read as false, in a column such as `no / no / no / no / sv`. Only the country code is safe: a column that's mostly `NO`, with no other boolean, is text, with a doubt.
- Excel's accounting zero, `$-`, isn't an amount. It's a misfit in `$5 / $- / $6`, and a column in which half or more of the filled cells are `$-` is text.

## What's proved
These hold for every table that the Stet library returns, with any answers or none. They take three things as given, which are only tested:
- **Decoding, and the copy into Go.** The proofs start from the decoded text, and stop before the table is copied. They don't say which files or answers are refused.
- **The guesses:** the delimiter, the quoting, which quotes are broken, the number of columns, where the table starts, whether it has a header, and each column's type. The rules below say what follows from them.
- **Reading one cell:** whether it's blank, a marker such as `NULL`, text, a boolean, a number, an amount or a date, which orders or decimal marks it fits, and its value. So it isn't proved that a number keeps all its digits, that `R$5` isn't read as dollars, or that a two-digit year gets the right century.

**Lines**
- Each line after the first loses one byte order mark at its start, if it has one, and nothing else. The other rules are about the lines without those marks.
- Each line has a role, under its own number. It's marked data, rejected or preamble just when exactly one row, rejection or preamble entry holds it.
- No line is preamble once the header, a row or a rejected line has come.
- A line is marked blank just when the cells of its row hold only white space.
- The text of a preamble entry or a rejected row is exactly what its lines held.
- The header's cells name the columns, in order. It's only tested that no name is left over, and that a header is reported just when a line is marked as one.
- A row with a cell for each column is only rejected if it repeats the header, or its quotes are taken as broken.

**Rows**
- The rows come in the file's order. Each has one value for each column, from its own cells, in their order. layout/grammar.stet says what the cells of a line are.
- Text and misfits come back as they were written, less any quotes and escapes.
- A value is only empty if its cell is blank, or is a marker in a typed column.
- Any other value is what its own cell reads as, in its column's format. A cell is only a misfit if it can't be read that way.
- Every misfit has a location, and every location points at a misfit.
- A cell of plain digits with a leading zero comes back as it was written. One that begins with a zero and another digit, after any spaces and sign, as `-01.5` does, never becomes a number. Nor does an amount such as `$007`.

**Amounts**
- A cell that comes back as a number had its column's symbol, and none of the other four. If the column has no symbol, the cell had none of the five.
- A column of integers or decimals has a symbol just when more than half of its filled cells are amounts with that symbol. No other column has one. It's only tested that a column of amounts is guessed to be numbers.
- An amount with a minus or a bracket never comes back above zero. It's only tested that amounts aren't rounded or scaled.

**Dates and doubts**

Each of these applies unless its question was answered.
- If as many of a column's cells fit day-first as month-first, no cell that needs an order, such as `01/02/2026`, becomes a date.
- A tied column that has such a cell stays text, and is reported as ambiguous, if it's answered to be dates, or has no answers and mostly dates.
- When a column needs a date order, the one that's used fits more cells than the other.
- A date column's order is doubted, as weak or as mixed, if some cells read both ways, and there are ten or more of them for each cell that reads only in that order. The same holds for numbers and their decimal mark.
- In a table with a delimiter and two or more columns, the quoting is doubted if a row has several lines, and each is blank or has the delimiters of a whole row.
- If there's no header, and the first row has a misfit that's text, the header is doubted. An amount with its column's symbol doesn't count as text. That doubt is only tested for a row below titles, and for text above codes or ambiguous dates.
- If a column of integers or decimals is named by an amount with `$`, `€`, `£` or `¥`, the header is doubted. That's only tested for money above codes or ambiguous numbers.

**Answers**
- An answered encoding, delimiter or quoting is the one that's chosen.
- The line at an answered start is the header or data, as was answered, and each line above it is preamble or blank. It's only tested that those lines take no part in the guesses.
- A column that has answers is in the table, and has the answered type, order, mark and earliest year. The one exception is a tie that no answer settles, which leaves it as text and is reported.
- No doubt that an answer ends, by the table above, is reported.

It's also proved that no call loops forever. How long one takes is only tested.

## What's only tested
The rest is checked by tests, on examples and on generated files. Those leave out the files under [Limits](#limits).
- The guesses are right on generated exports of two to six columns in 4 delimiters. Those have titles, notes, gaps, empty cells, misfits and bad rows.
- A wrong delimiter, quoting or header comes with a doubt, on generated exports of one to six columns in all 5 quoting styles. Wrong quoting may hide a wrong delimiter, and rows above a wrong header may get the preamble doubt in its place. The other doubts are tested on examples.
- A file whose own delimiter splits every line evenly is split there or doubted, on generated tables whose cells hold the other delimiters. A column of decimals that's split with no header is doubted, on generated columns with odd lines.
- A table with ten rows keeps them and its header, on generated files with gaps, odd rows, seldom-filled columns and second tables of three columns. Percentages further down don't turn its header into data, on generated tables of two to four columns.
- A skipped table brings a doubt, on generated pairs of tables, in one delimiter and in two.
- Years make a header, on generated first rows. The header is doubted over columns of text, on generated rows in shuffled orders.
- Confirming every guess keeps the rows, on generated exports, jumbles and files in which only some rows end in a delimiter.
- Wrong answers are refused for the right reason, and others aren't, on examples and generated answers. The result says which choices were answered.
- A column of amounts counts as numbers in finding the delimiter and the header, on examples and on generated exports that are read with and without symbols. Other amounts count as text, on examples.
- Country codes stay text, on generated columns of two-letter codes.
- Files are decoded rightly, and numbers, dates and times get the right values.
- No input panics, on generated jumbles and bytes, and hostile files don't stall. Indexes and sums are also checked at run time, and a failed check ends just that call, with an error.
- The Go package and command pass on each kind of value, doubt, answer and refusal, allow calls at the same time, and keep to the memory limit.

## Working on it
From the top of this folder, `stet prove` checks the proofs, and `stet test --scripts` runs the tests, including those in Go.

- guesser.stet joins the steps, so begin with its `read_table`. answers.stet has what a customer may say.
- layout/ finds the encoding, lines, dialect and header, and cells/ finds the types and their doubts.
- doubts/ has every reason for a doubt about the whole file, and its about_file.stet raises them in order.
- The tests of x.stet are in x.tests. tests/ reads whole files, by subject, and tests/helpers has what the tests share.
- go/ has the Go package, and go/cmd/guess has the command.
