# Notes

## Open questions about the spec
- **Is `1,234` a thousand or a fraction?** The spec only speaks of ambiguous dates. A number column that reads equally well with either decimal mark is treated the same way: reported, and left as text.
- **May one column settle another?** No. A file can mix conventions, so `13/01/2026` in one column says nothing about `01/02/2026` in the next.
- **Is a column of only `01/01/2026` and `02/02/2026` ambiguous?** Both orders give the same dates, but it "reads equally well", so it's reported and left as text.
- **How does a customer's answer get back in?** The spec has no way to overrule a guess, so there is none.

## Rules that must always hold
1. No line of my file goes missing: each is preamble, header, data, blank or rejected, and just one of those.
2. My dates never have their day and month swapped on a coin toss: a column that reads equally well both ways is reported, and stays text.
3. My digits keep their leading zeros.
4. A cell that doesn't fit its column comes back as I wrote it, and I'm told where it is.
5. My cells never slide into another column: a row has one value for each column, or it's rejected.
6. If the data couldn't settle a guess, I'm told.
7. No upload, however odd, crashes or stalls the service.
