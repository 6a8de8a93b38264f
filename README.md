# Spreadsheet Export Guesser

A library for Go that works out the delimiter, quoting, header row and column types of an uploaded table. SPEC.md describes it, and NOTES.md has its rules.
