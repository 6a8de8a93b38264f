package guesser

import (
	"fmt"
	"strings"
	"testing"
	"time"
)

func TestALargeExport(t *testing.T) {
	const rows = 200_000
	var text strings.Builder
	text.WriteString("id;day;name;amount\n")
	for i := range rows {
		fmt.Fprintf(&text, "%d;%02d.03.2026;\"O'Hara; J\";%d,50\n", i, i%28+1, i)
	}

	table := mustGuess(t, text.String())
	expect(t, "doubts", table.Doubts, []Doubt{})
	expect(t, "last row", table.Rows[len(table.Rows)-1], Row{rows + 1, rows + 1,
		[]any{int64(199_999), Date{2026, time.March, 24}, "O'Hara; J", Decimal("199999.50")}})
}

// Each of these takes a few seconds at most, and would take many minutes if some step were quadratic.
func TestHostileShapesDoNotStall(t *testing.T) {
	const n = 500_000
	for name, text := range map[string]string{
		"every line reopens a quote": strings.Repeat("x\",\"\n", n),
		"one very wide row of text":  strings.Repeat("a,", n),
		"two very wide rows":         strings.Repeat(strings.Repeat("1,", n)+"\n", 2),
		"one cell of escaped quotes": `"` + strings.Repeat(`a""`, n) + `"`,
		"one enormous number":        "1" + strings.Repeat(",000", n) + ";1",
		"every dialect at once":      strings.Repeat("a,b;c|'d\\''\t\"e\\\"\"\n", n/4),
		"a header on every page":     strings.Repeat("a,b\n1,2\n\n", n/2),
		"years after every gap":      strings.Repeat("a,2000\nb,1\n\n", n/2),
		"notes and no data":          strings.Repeat("a,1,\n", n) + "a,1,2\n",
		"gaps and no data":           strings.Repeat("a,,\nb,,\n\n", n/2) + "a,1,2\n",
		"prose in every row":         strings.Repeat("a, b;c\n", n),
		"one row of many lines":      "a,b\n1,\"" + strings.Repeat("x,y\n", n) + "x,y\"",
		"two wide rows of amounts":   strings.Repeat(strings.Repeat("$1,", n)+"\n", 2),
		"amounts after every gap":    strings.Repeat("a,5%\nb,$1\n\n", n/2),
		"one enormous amount":        "$" + strings.Repeat(" ", n) + "1" + strings.Repeat(",000", n) + ";" + strings.Repeat("€", n),
		"amounts below many gaps":    strings.Repeat("a,,\n", n) + strings.Repeat("a,1,2\n\n", 10) + strings.Repeat("a,5%,6%\n", n),
		"a quote over even lines":    strings.Repeat("\";a,b;\"\n", n),
		"a preamble of open quotes":  strings.Repeat("x\";'\nx'|\"\\\n", n/2) + strings.Repeat("1,2,3\n", n),
		"a very long preamble":       strings.Repeat("a\n", n) + "x,y\n1,2\n",
	} {
		start := time.Now()
		mustGuess(t, text)
		mustAnswer(t, text, Answers{Quoting: QuotingUnquoted, Start: &Start{Line: 1, IsHeader: true}})
		if took := time.Since(start); took > 30*time.Second {
			t.Errorf("%s took %v", name, took)
		}
	}
}

func TestManyAnswersAndALateStartDoNotStall(t *testing.T) {
	const n = 200_000
	answers := Answers{Quoting: QuotingDouble, Start: &Start{Line: n + 1}, Columns: map[int]ColumnAnswers{}}
	for column := range n {
		answers.Columns[column] = ColumnAnswers{Kind: KindDecimal}
	}

	start := time.Now()
	table := mustAnswer(t, strings.Repeat("x\",\"\n", n)+strings.Repeat("1,", n), answers)
	if took := time.Since(start); took > 30*time.Second {
		t.Errorf("it took %v", took)
	}
	expect(t, "preamble", len(table.Preamble), n)
	expect(t, "last values", table.Rows[0].Values[n-1:], []any{Decimal("1"), nil})
}
