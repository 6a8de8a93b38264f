# Spreadsheet Export Guesser

A library for Go that takes the bytes of an uploaded table, and works out its encoding, delimiter, quoting, header row and column types. It returns typed rows, the evidence for each choice, the places of cells that don't fit, and the guesses that the data couldn't settle. It uses no files, network or clock.

- **Encodings:** UTF-8, UTF-16 and Windows-1252.
- **Delimiters:** comma, semicolon, tab, pipe, or none.
- **Quoting:** `"` or `'`, escaped by doubling or by a backslash, or none.
- **Types:** text, boolean, integer, exact decimal (with a point or a comma), date and timestamp (day-first, month-first or year-first).

Finding the header has two limits:
- A second table of the same width is read as more rows of the first, once that has ten. Rows of only text, or of a label and one value, don't count above a longer table of other types.
- A header such as `Store,1,2,3` is read as data, with no doubt. One of years, such as `Item,2026,2025`, is read as the header, with a doubt.

A wrong delimiter, quoting or header comes with a doubt, except where the file looks just like another table:
- Notes and bad rows that have as many lines as the table has rows may be taken for the table.
- Quotes that were only meant as text are read as quoting if they pair up, as in `"sic"`.
- Above a table with no header, a title or a note that has the table's number of cells may be read as its header, or as data.
- One column with the same unquoted delimiter on most lines, such as `a;b`, is read as several.

NOTES.md has the finer rules.

## Build it and try it
You need Stet, Go 1.24 or later, and a C compiler for cgo.

```sh
stet release guesser.stet --lib c -o go/lib
cd go
go run ./cmd/guess cmd/guess/testdata/orders.csv
```

That file is:

```
Order export

Ordered;Due;Customer;Postcode;Amount
13.01.2026;01.02.2026;"Müller; Söhne";01067;1.234,50
14.01.2026;02.03.2026;Stadtwerke;80331;89,90
15.01.2026;03.04.2026;Kiosk;10115;offen
16.01.2026;04.05.2026;Post;50667;3,00
17.01.2026;05.06.2026;Bahn;60311;120,00
Total;1.447,40
```

And the command prints:

```
Read as utf8, delimiter ";", quoting double
Lines: 1 preamble, 1 header, 5 data, 1 blank, 1 rejected
Dialects:
  ";" double: score 5.1, 6 regular and 1 irregular lines
  ";" unquoted: score 3.6, 5 regular and 2 irregular lines
  "," unquoted: score 2.1, 5 regular and 1 irregular lines
Columns:
  "Ordered" date, 5 of 5 fit day-first and 0 month-first
  "Due" text, 5 of 5 fit day-first and 5 month-first
  "Customer" text
  "Postcode" text, 1 of 5 would change as numbers
  "Amount" decimal, 4 of 5 fit a decimal comma and 0 a point
Rows:
  line 4: 2026-01-13 | "01.02.2026" | "Müller; Söhne" | "01067" | 1234.50
  line 5: 2026-01-14 | "02.03.2026" | "Stadtwerke" | "80331" | 89.90
  line 6: 2026-01-15 | "03.04.2026" | "Kiosk" | "10115" | "offen"
  line 7: 2026-01-16 | "04.05.2026" | "Post" | "50667" | 3.00
  line 8: 2026-01-17 | "05.06.2026" | "Bahn" | "60311" | 120.00
Misfits:
  line 6, column 5: "offen"
Rejected:
  line 9, too_few_cells: "Total;1.447,40"
Doubts:
  column 2: The dates read equally well day-first and month-first, so they're left as text.
```

## Call it from Go
After building, add the `go` folder to your service's module:

```sh
go mod edit -require guesser@v0.0.0 -replace guesser=PATH/TO/go
```

```go
package main

import (
	"fmt"
	"log"

	"guesser"
)

func main() {
	upload := []byte("zip;price;due\n01067;1,50;01/02/2026\n80331;2,25;03/04/2026\n")

	table, err := guesser.GuessWithin(upload, 1<<30)
	if err != nil {
		log.Fatal(err) // ErrWorkbook, ErrBinary or ErrOutOfMemory.
	}
	for _, doubt := range table.Doubts {
		fmt.Println("ask the customer:", doubt.Question, "in column", doubt.Column)
	}
	fmt.Println(len(table.Misfits), "misfits and", len(table.Rejected), "rejected rows")
	for _, row := range table.Rows {
		fmt.Println(row.Values...) // 01067 1.50 01/02/2026, and so on.
	}
}
```

Look at `Doubts`, `Misfits` and `Rejected` before you save the rows. A value is `nil`, a `string`, `bool`, `int64`, `Decimal`, `Date` or `Timestamp`, or an `Unfit` with the text of a cell that doesn't fit. go/table.go describes every field. Any number of goroutines may call at once.

The whole table is held in memory. An 88 MB file of a million rows took about 4 seconds and 1.1 GB, and a file of one-character cells can take 170 times its size. So for uploads, use `GuessWithin`, which limits the library's own memory. `Guess` has no limit.

## What's proved
These hold for every table that the Stet library returns:
- It has a role for each line of the decoded text. A line is marked data, rejected or preamble just when exactly one row, rejection or preamble entry holds it. That the role is the right one is only tested.
- Every row has one value for each column.
- Every cell that's returned as a misfit has a location, and every location points at one.
- If there's no header, and the first row has a misfit that's text, the header is in doubt. Recognizing one cell as text is only tested. So is the doubt for a row below titles, and for text above codes or ambiguous dates.

These hold for the steps that type a column and read its cells. Splitting lines into cells, and passing each column to those steps, is only tested.
- If most of a column's filled cells are dates, some need an order, and as many fit day-first as month-first, then the column is text and is reported as ambiguous. When an order is needed and used, it fits more cells than the other. Recognizing one cell as a date, or as filled, is only tested.
- A cell of plain digits with a leading zero comes back as it was written. So does any cell that's returned as text or as a misfit. Leading zeros in forms such as `-01.5` are only tested.

## What's only tested
- The guesses themselves and their doubts, on examples and on generated exports in 4 delimiters and 5 quoting styles.
- That a table with ten rows keeps them and its header, on generated files with gaps, odd rows and second tables. And that years make a header, on generated first rows.
- Decoding, and the values of numbers, dates and times.
- That no input panics, on generated jumbles and bytes, and that hostile files don't stall. Indexes and sums are also checked at run time, and a failed check ends just that call, with an error.
- The Go package and command, including calls at the same time and the memory limit. test/hosts.sh runs those tests.

## Where things are
guesser.stet joins the steps. layout/ finds the encoding, lines, dialect and header, and cells/ finds the types. go/ has the Go package, and go/cmd/guess the command.
