# Notes

## Rules that must always hold
1. No line of my file goes missing, whatever I answer: each is preamble, header, data, blank or rejected, and just one of those, under its own number.
2. My dates never have their day and month swapped on a coin toss: a column that reads equally well both ways is reported, and stays text, until I answer its order.
3. My digits keep their leading zeros, whatever I answer.
4. A cell that doesn't fit its column comes back as I wrote it, and I'm told where it is, whatever I answer.
5. My cells never slide into another column, whatever I answer: a row has one value for each column, or it's rejected.
6. If the data couldn't settle a guess, I'm told, within README.md's limits. Unless I've answered the question, these always bring a doubt:
   - **Header:** my table's first row, or the one after any titles, is returned as data, and has text above a column of numbers, dates or booleans. Codes and ambiguous dates and numbers count as numbers and dates, and `No` is text unless it's above booleans.
   - **Date order or decimal mark:** it rests on a few cells, against ten times as many that read both ways, as `1/1/2026` does. `2026-01-05`, `5 Jan 2026` and `987` are in neither count. The order or mark is still used. A column that's left as text, or is doubted as mixed, isn't doubted as weak too.
   - **Quoting:** in a table of two or more columns, quotes join lines that each have at least as many delimiters as a whole row needs. Delimiters inside quotes count, and lines of only white space are passed over. The row is still read as one, and I'm asked once.
   - **Preamble:** a table in another delimiter is skipped. That is, a comma, semicolon, tab or pipe that wasn't chosen splits three of the preamble's lines in a row into the same number of cells, in any quoting style. Blank lines between them are passed over.
   - **Delimiter:** no `sep=` line has settled it, and a comma, semicolon, tab or pipe that wasn't chosen is on every line that isn't blank, equally often, outside quoted cells. That's waived if they're all commas inside numbers or timestamps. `Jan 5, 2026` is neither, and a tab beside a number isn't inside it.
7. No upload, however odd, crashes or stalls the service, whatever I answer.
8. Once my table has ten rows of data, nothing further down of the same width and delimiter turns them into preamble, or takes my header's place, unless I answer that it starts there. README.md's limits give the exceptions. Percentages further down never turn my header into data: it's kept, with a doubt, even if my ten rows only had it by chance.
9. Each of my answers is obeyed, or I'm told why not. I'm never asked what I've already answered.
10. If I confirm every guess, my rows stay the same.
11. Every amount that comes back as a number had its column's symbol, so my euros are never taken for dollars.
12. My amounts are never rounded or scaled, and a negative one stays negative.

## Other rules that a user would notice
The rules on guessing apply to whatever hasn't been answered.

**Text**
- A file that isn't UTF-8 or UTF-16 is read as Windows-1252, with a doubt. Bad bytes in a Unicode file become U+FFFD, with a doubt.
- LF, CR LF and a lone CR each end a line. A break at the very end of the file adds no line.
- A byte order mark at the start of a line is dropped even inside quotes, and a later line of only a mark is still a line. The file is only said to have a mark if it begins with one.

**Delimiter and quoting**
- A first line such as `sep=;` is preamble, and settles the delimiter, so that it isn't doubted. It may also name `:`, `~`, `^`, `#` or `!`. But if its delimiter splits no row, the file is one column, which is in doubt if another quoting style would have split it.
- A delimiter with 90% of the best score is a doubt. Of such rivals, the one that gives the most typed cells wins, and then the one whose table starts first.
- A delimiter with a lower score is a doubt too, if it splits over a quarter of the lines and the chosen one seems to cut through numbers or other cells.
- A file that's split at commas gets the delimiter doubt if they could all be prose or decimal commas, as in `Smith, J` or in `1,5` below a title. Rows such as `Ann, 5` don't.
- A file whose only commas are in lines such as `1,5` is one column if some line has no comma, and two otherwise. If many lines have one, that's a doubt.
- A quote only counts at the start of a cell, and spaces around a quoted cell are dropped. In the backslash styles, only a quote or a backslash can be escaped.
- Another quoting style is a doubt if it reads lines that the chosen one finds broken. It's also one if it finds quoted cells where the chosen one finds none, and they outnumber its broken lines.
- A needless doubt is better than a missed one. So a quoted title with a comma in it, a bad row or an address of several lines can bring the quoting doubt though the rows are right.
- Broken quotes reject only the line that they open on. If reading the file as unquoted fits better, they stay in the cell.

**Lines and preamble**
- From the table's start on, a row with too few or too many cells is rejected, and is never padded or cut. So is a repeat of the header.
- A totals row with the right number of cells is data. So is a second header row, such as one of units.
- A file has one table, which has begun once it has ten rows of data. A row of data has the table's number of cells, and in the typed columns it has no misfit, or more cells that fit than don't. Titles don't count. Nor does a label and a value above a wider table, unless half or more of the table's rows are as short.
- A table's first ten rows count by their own types, even if a longer table of other types follows, so long as they have numbers, dates or booleans in one column.
- In a table of two columns, `Gain,5` is data if it reads as the table's types. So ten such notes begin the table, and the header below them is data, with a doubt if a gap comes before it. The same goes for `Gain,5,` where most rows end after two cells.
- Another table above it is preamble, with a doubt, if it has another number of cells or fewer than ten rows, within README.md's limits. One below it has its rows rejected, unless they have the same number of cells.
- A preamble is in doubt if it has a row of the table's types, over twenty rows, two rows that begin with a value or fill over two cells, or a name above three values in its second column.

**Header**
- The header is found by its text above numbers, dates or booleans. Years that count up by one weigh as text, with a doubt. Over columns that are all text or empty, it's always a doubt, whether or not one is found. Codes, ambiguous dates and numbers, and `NO` aren't text for that, and answers about columns don't change it.
- If no header is found that way, the first row after any titles is the header, with a doubt, if it has years above those columns and otherwise only text. A year is four plain digits from 1900 to 2100, but not where half or more of the other filled cells in its column are years too. Since years come second, `GDP,,,` above `Id,2000,2010,2020` is the header, with a doubt, and the years are data.
- Of two rows that could be the header, the fuller one wins, or the one after a gap, with a doubt. So `1,Ann,-` takes the place of `,name,qty`.
- A title is a row with one filled cell, other than a header such as `,2026` over two columns. Years below a note such as `Account,123,,` stay data, with the header doubt.
- A first row, after any titles, that's blank above all the numbers, dates and booleans is data, with the header doubt. It may be a header such as `,name`.
- Before the table has begun, a row in its first half that follows a gap brings the header doubt if it has text, years or only blanks above those columns.
- If no header is found, a row before the table has begun brings the header doubt if it has text and no values in those columns.
- Once the table has begun, a row that could head a second one is data, with the header doubt. Such a row has a blank or rejected line right above it and another row right below, and would do as a header. A repeat of the header gets no doubt.
- A preamble row that would do as the header brings the header doubt, unless its cells have put the preamble in doubt already. Padded titles and notes don't, nor does prose such as `Orders, as of March`.
- A header may differ from the rows by a trailing delimiter, with a doubt if some row fills the column that it lacks. One with any other number of cells becomes preamble, with a doubt.

**Types**
- A column gets a type if more than half of its filled cells fit it. From a half up to four in five, that's a doubt.
- `NULL`, `NA`, `N/A` and `\N` are empty in a typed column, and stay as they are in a text column. A cell of only spaces is empty in both.
- Text keeps the spaces around it. Column names and typed cells don't.
- Booleans are true, false, yes and no, in any case. Only exactly `NO`, spaces aside, is taken for a country code, and its doubt is `column_kind`. In finding the header, it still counts as a boolean.
- One code makes a column of numbers text. A code has a leading zero, is a plus and seven or more digits with or without spaces, or is an IP address.
- Numbers may have thousands separators or an exponent, and may be negative as `(5)` or `5-`. An integer beyond 64 bits makes its column decimal.
- If some cells fit only one date order or decimal mark, and fewer only the other, the first is used, with a doubt, and the others are misfits.
- A number column that reads equally well with either decimal mark, as `1,234` does, is reported and left as text. So is a column of only `01/01/2026` and `02/02/2026`, though both orders give the same dates.
- One column never settles another, since a file can mix conventions.
- Months may be named, in English. `20260131` is an integer, and a time with no date is text.
- Unless the earliest year is answered, a two-digit year is from 1969 to 2068, with a doubt.
- In a column of timestamps, a date alone is at midnight.
- A span such as `10:00-11:00` makes its date text. `-11:00` or `-11` is only an offset after a time with seconds or a `T`.

**Amounts**
- An amount has one symbol, before or after its digits, and no exponent. It has at most one sign, of those that a number may have, inside or outside the symbol. Plain, no-break, figure and thin spaces may set the symbol off, but a tab may not. As with `- 5`, `- 5 €` is text. No amount is a phone number or an IP address.
- The misfits in a column of amounts, even bare numbers and codes, count toward neither its decimal mark nor its type.
- But a padded amount, such as `$007` or `05%`, counts toward its column's symbol. That column is only text if half or fewer of its cells fit.
- For `column_kind`, each symbol is a type of its own.
- In finding the delimiter and the header, the amounts in a column of amounts count as numbers, and so do its bare numbers. Any other amount is text.
- A first row with `25%` above a column of `$` amounts is data, with the header doubt.
- For the header, a column is also one of amounts if its first ten or more filled cells make one, as rule 8 needs. Or if it would be one below a gap in the first half of the rows, with no amount above that gap, since a header may follow it.
- For rule 8, a table with amounts below its tenth row is also read up to the first of those. If that gives a header that would otherwise be lost, it's kept, with a doubt, and with the evidence from those rows. If no percentage follows, that takes money in a column that wasn't one of amounts, below rows that aren't only text.
- The delimiter is chosen before the header is known. So there a column is judged by the first 1,000 lines, from the last gap above the first symbol, and up to half of those rows may be left off the top.
- Any amount counts as a number where that only adds a doubt: in a line that's one number with a comma, and at the start of a preamble's row.

**Answers**
- Whether a file is binary is judged in the answered encoding.
- An answered delimiter outranks a `sep=` line, which stays preamble and is still reported. One that splits no row gives one column.
- With the quoting answered, quotes that are left in cells don't count against a delimiter.
- Each line above an answered start is read alone, even if it leaves a quote open. Of those lines, only `sep=` has a part in guessing the delimiter, quoting or types.
- A delimiter that doesn't split the start's row isn't guessed. The start is refused if it's blank or broken in the delimiter and quoting that are answered or guessed. That's so even where it was the guess, as in a file of a lone `"`.
- The rows below an answered header set the number of columns if they outweigh those of the header's width, and either lack only its empty last cells, or have one more cell that's empty in half or more of them.
- For rule 10, a header that's answered where it would be guessed keeps the guessed number of columns, though the lines above it had a part in that guess.
- Answers about columns apply to the columns that the other answers and guesses give, and don't move the delimiter or the header.
- A column gets its answered type even if all its cells are blank. `5.0` and `1e+3` don't fit integer, `00:00` is a time of day and doesn't fit date, and no code fits a number.
- A cell that doesn't fit the answered type still counts toward a guessed order or mark. So `2,5` makes the mark a comma, even in a column of integers. In a column of amounts, only those with its symbol count.
- An answered order or mark is reported even if no cell needs it. A type is marked as answered even where a tie leaves the column as text.
- The evidence counts dates by the answered earliest year. So from 1900, `29/02/00` is no date, and settles no order.
- A column that's listed with no answers is guessed, and isn't refused if the table lacks it.
- Of several wrong answers, one is reported. The command takes the same answer twice, and refuses two different answers to one question. It exits with 2 for that or a malformed option, and with 1 for an answer that the library refuses. A file's name that begins with `-` needs `--` before it.
