Read as utf8, delimiter ";", quoting double
Lines: 1 preamble, 1 header, 5 data, 1 blank, 1 rejected
Dialects:
  ";" double: score 5.1, 6 regular and 1 irregular lines
  ";" unquoted: score 3.6, 5 regular and 2 irregular lines
  "," unquoted: score 2.1, 5 regular and 1 irregular lines
Columns:
  "Ordered" date, 5 of 5 fit day-first and 0 month-first
  "Due" text, 5 of 5 fit day-first and 5 month-first
  "Customer" text
  "Postcode" text, 1 of 5 would change as numbers
  "Amount" decimal, 4 of 5 fit a decimal comma and 0 a point
Rows:
  line 4: 2026-01-13 | "01.02.2026" | "Müller; Söhne" | "01067" | 1234.50
  line 5: 2026-01-14 | "02.03.2026" | "Stadtwerke" | "80331" | 89.90
  line 6: 2026-01-15 | "03.04.2026" | "Kiosk" | "10115" | "offen"
  line 7: 2026-01-16 | "04.05.2026" | "Post" | "50667" | 3.00
  line 8: 2026-01-17 | "05.06.2026" | "Bahn" | "60311" | 120.00
Misfits:
  line 6, column 5: "offen"
Rejected:
  line 9, too_few_cells: "Total;1.447,40"
Doubts:
  column 2: The dates read equally well day-first and month-first, so they're left as text.
