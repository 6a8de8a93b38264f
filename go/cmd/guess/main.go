// Command guess prints what the library makes of one file, given any answers about it.
package main

import (
	"errors"
	"fmt"
	"io"
	"os"
	"strings"

	"guesser"
)

// Each list in the report is cut short after this many items.
const shown = 10

func main() { os.Exit(run(os.Args[1:], os.Stdout, os.Stderr)) }

func run(args []string, out, errOut io.Writer) int {
	options, ok := parseOptions(args, errOut)
	if !ok {
		return 2
	}
	if err := guessFile(options, out); err != nil {
		fmt.Fprintln(errOut, renumbered(err))
		return 1
	}
	return 0
}

// The library counts columns from 0, and this command from 1.
func renumbered(err error) error {
	var refusal *guesser.AnswerError
	if errors.As(err, &refusal) && refusal.Topic.IsAboutColumn() {
		shown := *refusal
		shown.Column++
		return &shown
	}
	return err
}

func guessFile(options options, out io.Writer) error {
	data, err := os.ReadFile(options.path)
	if err != nil {
		return err
	}
	table, err := guesser.GuessWithAnswers(data, options.maxBytes, options.answers)
	if err != nil {
		return err
	}
	_, err = io.WriteString(out, report(table))
	return err
}

// Whatever comes from the file is printed with %q, so that it can't control the terminal.
func report(table *guesser.Table) string {
	chosen := table.Dialect.Chosen
	roles := map[guesser.Role]int{}
	for _, role := range table.Lines {
		roles[role]++
	}

	return fmt.Sprintf("Read as %s, delimiter %q, quoting %s\n", table.Encoding.Encoding, chosen.Delimiter, chosen.Quoting) +
		fmt.Sprintf("Lines: %d preamble, %d header, %d data, %d blank, %d rejected\n",
			roles[guesser.LinePreamble], roles[guesser.LineHeader], roles[guesser.LineData],
			roles[guesser.LineBlank], roles[guesser.LineRejected]) +
		section("Answered", answersIn(table), func(answer string) string { return answer }) +
		section("Dialects", table.Dialect.Candidates, func(c guesser.Candidate) string {
			return fmt.Sprintf("%q %s: score %.1f, %d regular and %d irregular lines",
				c.Delimiter, c.Quoting, c.Score, c.RegularLines, c.IrregularLines)
		}) +
		section("Columns", table.Columns, describeColumn) +
		section("Rows", table.Rows, describeRow) +
		section("Misfits", table.Misfits, func(m guesser.Misfit) string {
			return fmt.Sprintf("line %d, column %d: %q", m.Line, m.Column+1, table.Rows[m.Row].Values[m.Column])
		}) +
		section("Rejected", table.Rejected, func(r guesser.Rejection) string {
			return fmt.Sprintf("line %d, %s: %q", r.FirstLine, r.Reason, r.Text)
		}) +
		section("Doubts", table.Doubts, func(d guesser.Doubt) string {
			if d.Column == guesser.WholeFile {
				return d.Explanation
			}
			return fmt.Sprintf("column %d: %s", d.Column+1, d.Explanation)
		})
}

func section[T any](title string, items []T, describe func(T) string) string {
	if len(items) == 0 {
		return ""
	}
	text := title + ":\n"
	for _, item := range items[:min(len(items), shown)] {
		text += "  " + describe(item) + "\n"
	}
	if len(items) > shown {
		text += fmt.Sprintf("  and %d more\n", len(items)-shown)
	}
	return text
}

// answersIn names the choices that were answered.
func answersIn(table *guesser.Table) (answers []string) {
	add := func(isAnswered bool, format string, args ...any) {
		if isAnswered {
			answers = append(answers, fmt.Sprintf(format, args...))
		}
	}
	add(table.Answered.Encoding, "encoding")
	add(table.Answered.Delimiter, "delimiter")
	add(table.Answered.Quoting, "quoting")
	add(table.Answered.Start, "start")
	for at, column := range table.Columns {
		add(column.Answered.Kind, "column %d: kind", at+1)
		add(column.Answered.DateOrder, "column %d: date order %s", at+1, column.DateOrder)
		add(column.Answered.DecimalMark, "column %d: decimal mark %s", at+1, column.DecimalMark)
		add(column.Answered.EarliestYear, "column %d: earliest year %d", at+1, column.EarliestYear)
	}
	return answers
}

func describeColumn(column guesser.Column) string {
	text, evidence := fmt.Sprintf("%q %s", column.Name, column.Kind), column.Evidence
	if column.Symbol != "" {
		text += fmt.Sprintf(", symbol %s", column.Symbol)
	}
	if evidence.Dates > evidence.PlainDates {
		text += fmt.Sprintf(", %d of %d fit day-first and %d month-first",
			evidence.FitDayFirst, evidence.Filled, evidence.FitMonthFirst)
	}
	if evidence.Numbers > evidence.PlainNumbers {
		text += fmt.Sprintf(", %d of %d fit a decimal comma and %d a point",
			evidence.FitDecimalComma, evidence.Filled, evidence.FitDecimalPoint)
	}
	if evidence.Codes > 0 {
		text += fmt.Sprintf(", %d of %d would change as numbers", evidence.Codes, evidence.Filled)
	}
	return text
}

func describeRow(row guesser.Row) string {
	cells := make([]string, len(row.Values))
	for i, value := range row.Values {
		switch value := value.(type) {
		case nil:
			cells[i] = "-"
		case string, guesser.Unfit:
			cells[i] = fmt.Sprintf("%q", value)
		default:
			cells[i] = fmt.Sprint(value)
		}
	}
	return fmt.Sprintf("line %d: %s", row.FirstLine, strings.Join(cells, " | "))
}
