package main

import (
	"os"
	"path/filepath"
	"strings"
	"testing"
)

const orders = "testdata/orders.csv"

func TestReport(t *testing.T) {
	want, err := os.ReadFile("testdata/orders.txt")
	if err != nil {
		t.Fatal(err)
	}
	var out, errOut strings.Builder
	if code := run([]string{"testdata/orders.csv"}, &out, &errOut); code != 0 || out.String() != string(want) {
		t.Errorf("exit %d, and printed:\n%s%s", code, &out, &errOut)
	}
}

func TestSymbolsArePrinted(t *testing.T) {
	var out, errOut strings.Builder
	code := run([]string{"testdata/prices.csv"}, &out, &errOut)
	want := `Columns:
  "Artikel" text
  "Preis" decimal, symbol €, 2 of 2 fit a decimal comma and 0 a point
  "Rabatt" integer, symbol %
Rows:
  line 2: "A" | 12.50 | 5
`
	if code != 0 || !strings.Contains(out.String(), want) {
		t.Errorf("exit %d, and printed:\n%s%s", code, &out, &errOut)
	}
}

func TestAnswers(t *testing.T) {
	for options, wanted := range map[string][]string{
		"-date-order 2=month_first -date-order 2=month_first": {
			"Answered:\n  column 2: date order month_first\nDialects:", "line 4: 2026-01-13 | 2026-01-02 |",
		},
		"-kind 4=integer -decimal-mark 5=point -earliest-year 1=1920": {
			"column 1: earliest year 1920\n  column 4: kind\n  column 5: decimal mark point\n",
			`line 4, column 4: "01067"`, `line 4, column 5: "1.234,50"`,
		},
		"-encoding windows_1252 -quoting unquoted": {
			`Read as windows_1252, delimiter ";", quoting unquoted`, "Answered:\n  encoding\n  quoting\n",
		},
		"-delimiter none -header-at 1": {`delimiter ""`, `"Order export" text`, "Answered:\n  delimiter\n  start\n"},
		"-delimiter tab":               {`delimiter "\t"`},
		"-delimiter ; -data-at 5":      {"3 preamble, 0 header, 4 data"},
	} {
		var out, errOut strings.Builder
		code := run(append(strings.Fields(options), orders), &out, &errOut)
		for _, want := range wanted {
			if code != 0 || !strings.Contains(out.String(), want) {
				t.Errorf("%s: exit %d, and no %q in:\n%s%s", options, code, want, &out, &errOut)
			}
		}
	}
}

func TestFailures(t *testing.T) {
	workbook := filepath.Join(t.TempDir(), "orders.xlsx")
	if err := os.WriteFile(workbook, []byte("PK\x03\x04"), 0o600); err != nil {
		t.Fatal(err)
	}
	for _, c := range []struct {
		args    []string
		code    int
		message string
	}{
		{nil, 2, "usage"},
		{[]string{"testdata/missing.csv"}, 1, "missing.csv"},
		{[]string{workbook}, 1, "workbook"},
		{[]string{"-max-bytes", "1", orders}, 1, "memory"},
		{[]string{"-encoding", "latin9", orders}, 1, "encoding is refused"},
		{[]string{"-header-at", "2", orders}, 1, "start is refused: That line is blank."},
		{[]string{"-kind", "0=text", orders}, 1, "kind of column 0 is refused"},
		{[]string{"-kind", "6=text", orders}, 1, "kind of column 6 is refused"},
		{[]string{"-earliest-year", "1=0", orders}, 1, "earliest_year of column 1 is refused"},
		{[]string{"-kind", "2=text", "-date-order", "2=day_first", orders}, 1, "date_order of column 2 is refused"},
		{[]string{"-kind", "2=text", "-kind", "2=date", orders}, 2, "contradicts"},
		{[]string{"-header-at", "3", "-data-at", "3", orders}, 2, "contradicts"},
		{[]string{"-kind", "2=", orders}, 2, "empty"},
		{[]string{"-kind", "text", orders}, 2, "column's number"},
		{[]string{"-data-at", "top", orders}, 2, "line's number"},
		{[]string{"-earliest-year", "1=soon", orders}, 2, "isn't a year"},
		{[]string{orders, "-kind", "2=text"}, 2, "usage"},
	} {
		var out, errOut strings.Builder
		if code := run(c.args, &out, &errOut); code != c.code || out.Len() > 0 || !strings.Contains(errOut.String(), c.message) {
			t.Errorf("%v: exit %d, and printed %q and %q", c.args, code, &out, &errOut)
		}
	}
}
