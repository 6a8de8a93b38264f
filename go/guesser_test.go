package guesser

import (
	"errors"
	"fmt"
	"reflect"
	"strings"
	"sync"
	"testing"
)

func mustGuess(t *testing.T, text string) *Table {
	t.Helper()
	table, err := Guess([]byte(text))
	if err != nil {
		t.Fatal(err)
	}
	return table
}

func expect[T any](t *testing.T, what string, got, want T) {
	t.Helper()
	if !reflect.DeepEqual(got, want) {
		t.Errorf("%s:\n got %+v\nwant %+v", what, got, want)
	}
}

func TestEveryKindOfValueReachesGo(t *testing.T) {
	table := mustGuess(t, "zip;paid;qty;price;day;at;local;note\n"+
		"01067;yes;-3;1.234,50;13.02.2026;2026-02-13T09:30:15.25-05:30;2026-02-13 9:30 PM;\n")

	var got []string
	for i, value := range table.Rows[0].Values {
		got = append(got, fmt.Sprintf("%s %T %v", table.Columns[i].Kind, value, value))
	}
	expect(t, "values", got, []string{
		"text string 01067",
		"boolean bool true",
		"integer int64 -3",
		"decimal guesser.Decimal 1234.50",
		"date guesser.Date 2026-02-13",
		"timestamp guesser.Timestamp 2026-02-13T09:30:15.25-05:30",
		"timestamp guesser.Timestamp 2026-02-13T21:30:00",
		"empty <nil> <nil>",
	})
	expect(t, "order", table.Columns[4].DateOrder, DayFirst)
}

func TestEverySymbolReachesGo(t *testing.T) {
	// This is Windows-1252.
	table := mustGuess(t, "a;b;c;d;e;f;g\n-$4.50;12,50\xa0\x80;\xa35;(\xa56);45.2%;7;$1,250\n")

	var got []Symbol
	for _, column := range table.Columns {
		got = append(got, column.Symbol)
	}
	expect(t, "symbols", got, []Symbol{Dollar, Euro, Pound, Yen, Percent, "", ""})
	expect(t, "values", table.Rows[0].Values,
		[]any{Decimal("-4.50"), Decimal("12.50"), int64(5), int64(-6), Decimal("45.2"), int64(7), "$1,250"})
	expect(t, "evidence", table.Columns[0].Evidence, Evidence{Filled: 1, Amounts: 1, Numbers: 1, FitDecimalPoint: 1})
}

func TestEvidenceAndLocationsReachGo(t *testing.T) {
	table := mustGuess(t, "Caf\xe9\n\nday;price;note\n"+
		"1/2/2026;1,5;\"a\nb\"\n3/4/2026;2;\n5/6/2026;1.234;\n7/8/2026;4,5;\n;?;\nEnd\n")

	expect(t, "encoding", table.Encoding, EncodingChoice{Encoding: Windows1252})
	expect(t, "dialect", table.Dialect.Chosen, Candidate{
		Delimiter: ";", Quoting: QuotingDouble, Score: 6.125, Columns: 3, RegularRows: 6,
		RegularLines: 7, LinesAbove: 1, IrregularLines: 1, UndelimitedLines: 1, TypedCells: 2, QuotedCells: 1,
	})
	expect(t, "best candidate", table.Dialect.Candidates[0], table.Dialect.Chosen)
	expect(t, "header", table.Header, HeaderChoice{IsPresent: true, TypedColumns: 2, Labels: 2})
	expect(t, "column", table.Columns[1], Column{
		Name: "price", Kind: KindDecimal, DecimalMark: DecimalComma,
		Evidence: Evidence{Filled: 5, Numbers: 4, PlainNumbers: 1, FitDecimalPoint: 2, FitDecimalComma: 4},
	})
	expect(t, "first row", table.Rows[0], Row{4, 5, []any{"1/2/2026", Decimal("1.5"), "a\nb"}})
	expect(t, "last row", table.Rows[4], Row{9, 9, []any{nil, Unfit("?"), nil}})
	expect(t, "misfits", table.Misfits, []Misfit{{Row: 4, Column: 1, Line: 9}})
	expect(t, "lines", fmt.Sprint(table.Lines), "[preamble blank header data data data data data data rejected]")
	expect(t, "preamble", table.Preamble, []Passage{{1, 1, "Café"}})
	expect(t, "rejected", table.Rejected, []Rejection{{Passage{10, 10, "End"}, TooFewCells}})

	var doubts []string
	for _, doubt := range table.Doubts {
		doubts = append(doubts, fmt.Sprint(doubt.Question, " ", doubt.Column, " ", doubt.Explanation != ""))
	}
	expect(t, "doubts", doubts, []string{"encoding -1 true", "ambiguous_dates 0 true"})
}

func TestAnEmptyFileIsAnEmptyTable(t *testing.T) {
	table, err := Guess(nil)
	if err != nil || len(table.Columns)+len(table.Lines) != 0 {
		t.Errorf("got %+v, %v", table, err)
	}
}

func TestFilesThatAreNotTextAreRefused(t *testing.T) {
	for data, want := range map[string]error{"PK\x03\x04": ErrWorkbook, "%PDF-1.7": ErrBinary} {
		if _, err := Guess([]byte(data)); !errors.Is(err, want) {
			t.Errorf("%q: got %v, want %v", data, err, want)
		}
	}
}

func TestAMemoryLimitEndsOnlyItsOwnCall(t *testing.T) {
	data := []byte(strings.Repeat("1,2\n", 50_000))
	if _, err := GuessWithin(data, 1<<20); !errors.Is(err, ErrOutOfMemory) {
		t.Errorf("got %v, want ErrOutOfMemory", err)
	}
	if _, err := GuessWithin(data, 1<<27); err != nil {
		t.Error(err)
	}
}

func TestCallsAtTheSameTimeKeepTheirOwnRows(t *testing.T) {
	var group sync.WaitGroup
	for caller := range 16 {
		group.Add(1)
		go func() {
			defer group.Done()
			name := fmt.Sprint("caller ", caller)
			for call := range 50 {
				data := []byte("who,call\n" + strings.Repeat(fmt.Sprintf("%s,%d\n", name, call), 100))
				table, err := Guess(data)
				if err != nil {
					t.Error(err)
					return
				}
				clear(data)
				expect(t, "row", table.Rows[99].Values, []any{name, int64(call)})
			}
		}()
	}
	group.Wait()
}

// The proofs stop at the C interface, and names.go could still pass on the wrong name.
func TestEveryDoubtReachesGo(t *testing.T) {
	examples := map[Question]string{
		"encoding":            "a,b\ncaf\xe9,1",
		"damaged_text":        "a,b\nZoë\xe9,1",
		"delimiter":           "1,5\n2,25",
		"quoting":             "a,b\n\"x\\\\y\",1",
		"column_count":        "a,b\n1,2\n1,2,3\n1,2,3,4",
		"header":              "name,town\nAnn,Rome",
		"preamble":            "Account,123\n\nname,qty\nAnn,5\nBob,6",
		"column_kind":         "a;b\n1;x\n2;1\n3;2\n4;3",
		"ambiguous_dates":     "a;b\n1;1/2/2026",
		"mixed_date_orders":   "a\n13/2/2026\n14/2/2026\n2/13/2026",
		"short_years":         "a\n13.02.26",
		"ambiguous_numbers":   "a;b\n1;1.234",
		"mixed_decimal_marks": "a;b\n1;1.5\n2;2.5\n3;1,5",
		"weak_date_order":     "a\n" + strings.Repeat("1/2/2026\n", 10) + "13/2/2026",
		"weak_decimal_mark":   "a;b\n" + strings.Repeat("1;1,250\n", 10) + "2;1,25",
	}
	expect(t, "examples", len(examples), len(questions))
	for want, text := range examples {
		var got []Question
		for _, doubt := range mustGuess(t, text).Doubts {
			got = append(got, doubt.Question)
		}
		expect(t, text, got, []Question{want})
	}
}

func TestEveryRejectionReachesGo(t *testing.T) {
	var got []Reason
	for _, each := range mustGuess(t, "a,b\n"+strings.Repeat("\"x\",1\n", 9)+"1\n1,2,3\n\"x\"y,1\na,b\n").Rejected {
		got = append(got, each.Reason)
	}
	expect(t, "reasons", got, []Reason{"too_few_cells", "too_many_cells", "broken_quotes", "repeated_header"})
}
