# Reviews

## 2027-01-07, at 07d2bd4
I called the released library from Go. " / " is a line break, and " / / " has a blank line between.

**Tried**
- About 130 files by hand: the edges of amounts, numbers and dates, encodings, `sep=`, answers, and the gaps that README.md and NOTES.md name.
- Over 100,000 exports built from a known table, with notes, gaps, misfits, repeated headers and second tables. They led to the bugs below. Confirming every guess kept the rows.
- A million jumbles with random answers. None panicked.
- 19 hostile shapes at two sizes, whose times grew in line with size. A million rows with two columns of amounts took 2 s. Seven low memory limits each gave the error.

I found no wrong value in a column of numbers or amounts, outside the known gaps. All the bugs are in finding the header.

### Bugs, worst first
**1. Percentages further down turn a header with `25%` into data, with no header doubt.**
- Input: `Item,25%,50% / A1,1.5,1.7 / … / A10,10.5,10.7 / / B1,1%,1% / … / B10,10%,10%`, with ten A rows and ten B rows.
- Right: line 1 is the header, as it is without the B rows. Rule 8 keeps a header once it has ten rows, and NOTES.md says that those rows "count by their own types".
- Got: no header. Line 1 is the row `"Item" | 25 | 50`, both columns are integer with `%`, and all twenty numbers of the A rows are misfits. The only doubts are `column_kind`. With 41 B rows and no gap, there are no doubts at all. With 11 B rows under a header of their own, line 1 is still data, though with the header doubt.

**2. A note and a gap hide a header with `25%` above dollars, with no doubt.**
- Input: `Base price,$100, / / Item,25%,50% / A1,$1.00,$1.50 / … / A8,$8.00,$8.50`. The note `Account,123,` does the same.
- Right: the header doubt, which the file gets without its first two lines. NOTES.md's second open question promises it, and README.md only lets a note hide such a header "with no gap between them".
- Got: no header and no doubts. The note is a row with the price 100, and line 3 is a row with two misfits. With `Item,Low,High` on line 3, the note is preamble.

**3. A shorter table below a table of two columns takes away its header, or its first row.** Both cases do bring the header doubt.
- Input: `Name,Qty / A1,1 / … / A12,12 / Name,City / B1,Rome / … / B5,Rome`.
- Right: line 1 stays the header, by rule 8. README.md only excepts rows of a label and a value above a *longer* table.
- Got: no header. Line 1 is data, with the misfit `Qty`.
- Input: `A1,1 / … / A12,12 / / Year,Closed / 2021,2026-01-11 / … / 2025,2026-01-15`.
- Right: all twelve A rows stay data, as they are without the second table.
- Got: line 1 is the header, so the columns are named `A1` and `1`, and that row is missing from the rows.

**4. A repeated header with `50%` above an empty column becomes data, with no doubt.**
- Input: `Name,50% / Ann, / Bob, / Name,50% / Cy, / Dee,`, as in two pages or two joined exports.
- Right: the header doubt, which one page alone gets, since over columns of only text the header is "always a doubt". With `Name,Half`, line 1 is the header and line 4 is rejected as its repeat.
- Got: no header and no doubts. Lines 1 and 4 are each the row `"Name" | 50`, in an integer column with `%`.

### Known gaps that could hurt, for the owner to decide
README.md or NOTES.md allows each of these. None brings a doubt unless it says so.
- **One typo makes prices a thousand times too small.** `id;p / 1;$1,100 / … / 9;$1,900 / 10;$2,50` gives 1.100 to 1.900. Likewise `01/13/2026` makes nine day-first dates month-first. The doubt needs ten cells that read both ways.
- **One odd cell splits a column of prices at its decimal commas.** `1,50 € / 3,40 € / ca. 5,00 € / 2,10 € / 7,20 € / 8,30 €` gives two integer columns, and the first price is 50 €. Under the header `Preis`, only the header is doubted. Without the odd cell, the delimiter is.
- **A header of numbers or percentages is data.** `Item,25%,50% / A,5%,6% / B,7%,8%` gains the row `"Item" | 25 | 50`. `Store,1,2` above eight rows of dollars is data too, though both its numbers are misfits.
- **A first row with one misfit is lost to the header.** `Ann,$5 / Bob,6 / Cy,7` has two rows, and so does `Ann,unknown / Bob,5 / Cy,6`.
- **Two stray quotes swallow rows if one of them is short.** In `a,b,c / 1,"x,2 / 3,4 / 5,y",6 / 7,z,8 / 9,w,1`, lines 2 to 4 are one row.
- **`192.168.001.002` becomes the integer 192168001002.**
- **A line with broken quotes can be the header.** In `"a,b / "c,d` it is, so its text is nowhere in the result, and only line 2 is rejected. This has doubts.

## 2027-01-07, at 86bd9c0
This one looked where the first didn't: at the delimiter, the quoting and the Go package. Again I called the released library from Go. `→` is a tab.

**Tried**
- About 80 files by hand: joined exports, a table inside a cell, a file cut short, mixed encodings, CR CR LF, and repeated `sep=` lines.
- 113,000 exports built from a known table, whose cells hold lists, JSON, paths, addresses, stray quotes and other delimiters. They led to bugs 3 to 5.
- 37,000 more, in UTF-8 and UTF-16. The true answers always gave back the true cells, and confirming every guess kept the rows.
- Rule 17, on 60,000 files with no symbols, against the library at be5d4a2. None differed.
- 50,000 calls from 200 goroutines, half of them with a random memory limit. Each gave the same table as a lone call, or the memory error. Memory was given back after large calls.
- A file of 2.2 GB, which took 13 s, and seven hostile shapes at two sizes. None panicked or stalled.

### Bugs, worst first
**1. A shorter table with another delimiter turns the table above it into preamble, with no doubt.**
- Input: `id,name,qty / 1,Ann,1 / … / 10,Ann,10 / id;name;qty / 11;Bob;11 / … / 17;Bob;17`, as when exports from two countries are joined.
- Right: the first ten rows stay data, by rule 8, or at the least there's a doubt, by rule 6. They have a header and three full columns, so README.md's limit on tables that look like titles doesn't cover them. With one Bob row fewer, they stay, and the delimiter is doubted.
- Got: the delimiter `;` and only the seven Bob rows. Lines 1 to 11 are preamble. There are no doubts, misfits or rejected rows, so a caller that follows README.md saves the file without them. Nineteen rows are lost to fourteen in the same way. So are the ten, to a legend such as `/ / Code→Limit / A→1 / … / G→7`.

**2. A `;` or `|` inside the cells of a comma file becomes the delimiter, with no delimiter doubt.**
- Input: `order,items / 1,11;21 / 2,12;22 / 3,13;23`, or 5,000 such rows.
- Right: the comma, which alone splits every line, or else the delimiter doubt. README.md promises one for a wrong delimiter.
- Got: `;`, with the header as preamble. Order 1 and item 11 become the decimal 1.11. Only the header is doubted.
- Input: `id, name, roles, age / 1, Ann, admin|dev, 31 / …`, with ten such rows, or 5,000. With four, it's read right.
- Got: `|`, and two columns of text, as in `1, Ann, admin` and `dev, 31`. Only the header is doubted. Eight rows such as `1, Ann, 3|4`, with no header, are split at `|` with no doubts at all.

**3. A tab file of two columns, one of them mostly empty, is split inside its cells, with no delimiter doubt.**
- Input: `time→note / 2026-01-05 10:00:10,123→ / … / 2026-01-05 10:00:19,123→retry`, with ten rows, of which the fifth and tenth have `retry`.
- Right: the tab, which every line has. With `;` in its place, the file is read right.
- Got: the comma. The times lose their fractions, which become a column of integers, with misfits such as `123→retry`. Only the header is doubted. Without line 1, there are no doubts at all.

**4. Quotes that are only text cost a tab file its delimiter, with neither the delimiter nor the quoting doubt.**
- Input: `id→title→authors / 0→"Emma"→Lee; Kim / 1→"Emma" revisited→Lee; Kim / 2→Persuasion→Lee; Kim`, with those three titles in turn for thirty rows.
- Right: the tab, which gives every line three cells, or else a doubt about it.
- Got: `;`, and two columns of text, as in `0→"Emma"→Lee` and ` Kim`. Only the header is doubted.

**5. A properly quoted row is rejected, with no quoting doubt.**
- Input: `id,name,qty / 1,"Best" pizza,2 / 2,"Big" cola,3 / 3,"Smith, J",4 / 4,Ann,5`.
- Right: the quoting doubt. NOTES.md says that another style is one "if it finds quoted cells where the chosen one finds none". The file gets it without line 3.
- Got: unquoted, with line 4 rejected for too many cells, and no doubts.

**6. The first row of a table of only text becomes its header, with no doubt.**
- Input: `Shirt,M / Shoe,42 / Hat,L / Cap,S / Coat,XL / Tee,M / Boot,40 / Clog,38 / Pump,37 / Vest,L`.
- Right: the header doubt, since both columns come back as text, and over such columns the header is "always a doubt". The file gets it if lines 2 and 3 are swapped.
- Got: columns named `Shirt` and `M`, nine rows, and no doubts.

### Gaps that could hurt, for the owner to decide
I don't count these as bugs, since README.md or NOTES.md allows them, or an owner might. None brings a doubt unless it says so.
- **Windows-1252 that happens to be valid UTF-8 is garbled.** If it's the file's only text beyond ASCII, `NESCAFÉ®` becomes `NESCAFɮ`. With `Müsli` too, both are garbled, and the doubt is `damaged_text`, and not `encoding`.
- **Ranges of days become dates.** `May 5-10` is the 5th of May 2010. The only doubt is `short_years`, which asks about the century.
- **A phone number with no-break spaces becomes an integer.** `+34 612 345 678` gives 34612345678. With plain spaces, it's text.
- **The language code `no` becomes false,** in a column such as `no / no / no / no / sv`. Only `NO` is safe.
- **A second `sep=;` line is a row of data,** where two exports of two columns are joined. It's `"sep="` and an empty value.
- **Two cells with a `;` near the end of a list make the list preamble.** 5,000 addresses under `email`, and then `a@x.org;b@x.org / z@x.org / c@x.org;d@x.org`, give one row. The header and the preamble are doubted, but not the delimiter.
