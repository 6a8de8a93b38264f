package guesser

import (
	"errors"
	"fmt"
	"strings"
	"sync"
	"testing"
	"time"
)

type columns = map[int]ColumnAnswers

func given[T any](value T) *T { return &value }

func mustAnswer(t *testing.T, text string, answers Answers) *Table {
	t.Helper()
	table, err := GuessWithAnswers([]byte(text), 0, answers)
	if err != nil {
		t.Fatal(err)
	}
	return table
}

const ties = "id;due;kg\n1;01/02/2026;1,250\n2;03/04/2026;2,500"

func TestEveryAnswerReachesTheLibrary(t *testing.T) {
	table := mustAnswer(t, "Note\n'Caf\xc3\xa9~'~01/02/55~1,250~7\n", Answers{
		Encoding:  Windows1252,
		Delimiter: given("~"),
		Quoting:   QuotingSingle,
		Start:     &Start{Line: 2},
		Columns: columns{
			1: {DateOrder: MonthFirst, EarliestYear: given(1920)},
			2: {DecimalMark: DecimalComma},
			3: {Kind: KindText},
		},
	})

	expect(t, "rows", table.Rows, []Row{{2, 2, []any{"CafÃ©~", Date{1955, time.January, 2}, Decimal("1.250"), "7"}}})
	expect(t, "doubts", table.Doubts, []Doubt{})
	expect(t, "dates", table.Columns[1], Column{
		Kind: KindDate, DateOrder: MonthFirst, EarliestYear: 1920,
		Evidence: Evidence{Filled: 1, Dates: 1, FitDayFirst: 1, FitMonthFirst: 1},
		Answered: ColumnAnswered{DateOrder: true, EarliestYear: true},
	})
}

func TestTheResultSaysWhatWasAnswered(t *testing.T) {
	for want, answers := range map[Answered]Answers{
		{}:                {},
		{Encoding: true}:  {Encoding: UTF8},
		{Delimiter: true}: {Delimiter: given("")},
		{Quoting: true}:   {Quoting: QuotingDouble},
		{Start: true}:     {Start: &Start{1, true}},
	} {
		expect(t, "file", mustAnswer(t, ties, answers).Answered, want)
	}
	for want, answers := range map[ColumnAnswered]ColumnAnswers{
		{}:                   {},
		{Kind: true}:         {Kind: KindDate},
		{DateOrder: true}:    {DateOrder: DayFirst},
		{DecimalMark: true}:  {DecimalMark: DecimalPoint},
		{EarliestYear: true}: {EarliestYear: given(1920)},
	} {
		expect(t, "column", mustAnswer(t, ties, Answers{Columns: columns{1: answers}}).Columns[1].Answered, want)
	}
}

func TestAnEmptyDelimiterIsNone(t *testing.T) {
	table := mustAnswer(t, "Smith, Ann\nJones, Bob", Answers{Delimiter: given(""), Start: &Start{1, true}})
	expect(t, "name", table.Columns[0].Name, "Smith, Ann")
	expect(t, "rows", table.Rows, []Row{{2, 2, []any{"Jones, Bob"}}})
}

func TestEveryRefusalReachesGo(t *testing.T) {
	const text = "\ufeffsep=;\na;b\n\n\"x\"y;1\n"
	for _, c := range []struct {
		answers Answers
		want    string
	}{
		{Answers{Encoding: "latin9"}, "encoding -1 not_allowed"},
		{Answers{Encoding: Windows1252}, "encoding -1 contradicts_mark"},
		{Answers{Delimiter: given("x")}, "delimiter -1 not_allowed"},
		{Answers{Delimiter: given(";;")}, "delimiter -1 not_allowed"},
		{Answers{Quoting: "curly"}, "quoting -1 not_allowed"},
		{Answers{Start: &Start{}}, "start -1 no_such_line"},
		{Answers{Start: &Start{Line: 1}}, "start -1 sep_line"},
		{Answers{Start: &Start{Line: 3}}, "start -1 blank_line"},
		{Answers{Start: &Start{Line: 4}, Quoting: QuotingDouble}, "start -1 broken_quotes"},
		{Answers{Columns: columns{1: {Kind: KindEmpty}}}, "kind 1 not_allowed"},
		{Answers{Columns: columns{1: {Kind: "money"}}}, "kind 1 not_allowed"},
		{Answers{Columns: columns{1: {DateOrder: "year_first"}}}, "date_order 1 not_allowed"},
		{Answers{Columns: columns{1: {DecimalMark: ","}}}, "decimal_mark 1 not_allowed"},
		{Answers{Columns: columns{1: {EarliestYear: given(0)}}}, "earliest_year 1 not_allowed"},
		{Answers{Columns: columns{2: {Kind: KindText}, 3: {Kind: KindText}}}, "kind 2 no_such_column"},
		{Answers{Columns: columns{0: {Kind: KindText, DateOrder: DayFirst}}}, "date_order 0 contradicts_kind"},
		{Answers{Columns: columns{0: {DecimalMark: DecimalComma, DateOrder: DayFirst}}}, "decimal_mark 0 contradicts_dates"},
	} {
		var refusal *AnswerError
		if _, err := GuessWithAnswers([]byte(text), 0, c.answers); !errors.As(err, &refusal) {
			t.Errorf("got %v, want %s", err, c.want)
			continue
		}
		expect(t, "refusal", fmt.Sprintf("%s %d %s", refusal.Topic, refusal.Column, refusal.Objection), c.want)
	}
}

func TestARefusalSaysWhichAnswerAndWhy(t *testing.T) {
	_, err := GuessWithAnswers([]byte(ties), 0, Answers{Columns: columns{3: {Kind: KindText}}})
	expect(t, "message", fmt.Sprint(err), "guesser: the answer for the kind of column 3 is refused: The table has no such column.")
}

func TestAnswersLeaveTheOtherErrors(t *testing.T) {
	answers := Answers{Encoding: UTF8, Columns: columns{0: {Kind: KindText}}}
	_, err := GuessWithAnswers([]byte("PK\x03\x04"), 0, answers)
	expect(t, "workbook", err, ErrWorkbook)
	for _, limit := range []uint{1, 1 << 20} {
		_, err = GuessWithAnswers([]byte(strings.Repeat("1,2\n", 50_000)), limit, answers)
		expect(t, "limit", err, ErrOutOfMemory)
	}
}

func TestCallsAtTheSameTimeKeepTheirOwnAnswers(t *testing.T) {
	var group sync.WaitGroup
	for caller := range 16 {
		group.Add(1)
		go func() {
			defer group.Done()
			year := 1000 + 100*caller
			for range 50 {
				table, err := GuessWithAnswers([]byte("born\n15.03.55"), 0, Answers{Columns: columns{0: {EarliestYear: &year}}})
				if err != nil {
					t.Error(err)
					return
				}
				expect(t, "row", table.Rows[0].Values, []any{Date{year + 55, time.March, 15}})
			}
		}()
	}
	group.Wait()
}
