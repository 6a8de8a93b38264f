# Reviews

## 2027-01-07, at 07d2bd4
I called the released library from Go. " / " is a line break, and " / / " has a blank line between.

**Tried**
- About 130 files by hand: the edges of amounts, numbers and dates, encodings, `sep=`, answers, and the gaps that README.md and NOTES.md name.
- Over 100,000 exports built from a known table, with notes, gaps, misfits, repeated headers and second tables. They led to the bugs below. Confirming every guess kept the rows.
- A million jumbles with random answers. None panicked.
- 19 hostile shapes at two sizes, whose times grew in line with size. A million rows with two columns of amounts took 2 s. Seven low memory limits each gave the error.

I found no wrong value in a column of numbers or amounts, outside the known gaps. All the bugs are in finding the header.

### Bugs, worst first
**1. Percentages further down turn a header with `25%` into data, with no header doubt.**
- Input: `Item,25%,50% / A1,1.5,1.7 / … / A10,10.5,10.7 / / B1,1%,1% / … / B10,10%,10%`, with ten A rows and ten B rows.
- Right: line 1 is the header, as it is without the B rows. Rule 8 keeps a header once it has ten rows, and NOTES.md says that those rows "count by their own types".
- Got: no header. Line 1 is the row `"Item" | 25 | 50`, both columns are integer with `%`, and all twenty numbers of the A rows are misfits. The only doubts are `column_kind`. With 41 B rows and no gap, there are no doubts at all. With 11 B rows under a header of their own, line 1 is still data, though with the header doubt.

**2. A note and a gap hide a header with `25%` above dollars, with no doubt.**
- Input: `Base price,$100, / / Item,25%,50% / A1,$1.00,$1.50 / … / A8,$8.00,$8.50`. The note `Account,123,` does the same.
- Right: the header doubt, which the file gets without its first two lines. NOTES.md's second open question promises it, and README.md only lets a note hide such a header "with no gap between them".
- Got: no header and no doubts. The note is a row with the price 100, and line 3 is a row with two misfits. With `Item,Low,High` on line 3, the note is preamble.

**3. A shorter table below a table of two columns takes away its header, or its first row.** Both cases do bring the header doubt.
- Input: `Name,Qty / A1,1 / … / A12,12 / Name,City / B1,Rome / … / B5,Rome`.
- Right: line 1 stays the header, by rule 8. README.md only excepts rows of a label and a value above a *longer* table.
- Got: no header. Line 1 is data, with the misfit `Qty`.
- Input: `A1,1 / … / A12,12 / / Year,Closed / 2021,2026-01-11 / … / 2025,2026-01-15`.
- Right: all twelve A rows stay data, as they are without the second table.
- Got: line 1 is the header, so the columns are named `A1` and `1`, and that row is missing from the rows.

**4. A repeated header with `50%` above an empty column becomes data, with no doubt.**
- Input: `Name,50% / Ann, / Bob, / Name,50% / Cy, / Dee,`, as in two pages or two joined exports.
- Right: the header doubt, which one page alone gets, since over columns of only text the header is "always a doubt". With `Name,Half`, line 1 is the header and line 4 is rejected as its repeat.
- Got: no header and no doubts. Lines 1 and 4 are each the row `"Name" | 50`, in an integer column with `%`.

### Known gaps that could hurt, for the owner to decide
README.md or NOTES.md allows each of these. None brings a doubt unless it says so.
- **One typo makes prices a thousand times too small.** `id;p / 1;$1,100 / … / 9;$1,900 / 10;$2,50` gives 1.100 to 1.900. Likewise `01/13/2026` makes nine day-first dates month-first. The doubt needs ten cells that read both ways.
- **One odd cell splits a column of prices at its decimal commas.** `1,50 € / 3,40 € / ca. 5,00 € / 2,10 € / 7,20 € / 8,30 €` gives two integer columns, and the first price is 50 €. Under the header `Preis`, only the header is doubted. Without the odd cell, the delimiter is.
- **A header of numbers or percentages is data.** `Item,25%,50% / A,5%,6% / B,7%,8%` gains the row `"Item" | 25 | 50`. `Store,1,2` above eight rows of dollars is data too, though both its numbers are misfits.
- **A first row with one misfit is lost to the header.** `Ann,$5 / Bob,6 / Cy,7` has two rows, and so does `Ann,unknown / Bob,5 / Cy,6`.
- **Two stray quotes swallow rows if one of them is short.** In `a,b,c / 1,"x,2 / 3,4 / 5,y",6 / 7,z,8 / 9,w,1`, lines 2 to 4 are one row.
- **`192.168.001.002` becomes the integer 192168001002.**
- **A line with broken quotes can be the header.** In `"a,b / "c,d` it is, so its text is nowhere in the result, and only line 2 is rejected. This has doubts.
