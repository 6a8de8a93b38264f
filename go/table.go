package guesser

import (
	"fmt"
	"time"
)

// Table is what was made of one file. Lines count from 1, and rows and columns from 0.
type Table struct {
	Encoding EncodingChoice
	Dialect  DialectChoice
	Header   HeaderChoice
	Columns  []Column
	Rows     []Row
	Misfits  []Misfit
	// Lines says what became of each line. Line 1 is at index 0.
	Lines    []Role
	Preamble []Passage
	Rejected []Rejection
	// Doubts has the guesses that the data couldn't settle.
	Doubts   []Doubt
	Answered Answered
}

// Answered says which of the choices about the whole file were answered, and not guessed.
type Answered struct{ Encoding, Delimiter, Quoting, Start bool }

type EncodingChoice struct {
	Encoding         Encoding
	HasByteOrderMark bool
	IsDamaged        bool // Invalid bytes were replaced by U+FFFD.
}

type DialectChoice struct {
	Chosen     Candidate
	IsDeclared bool        // A first line such as "sep=;" named a delimiter. An answer outranks it.
	Candidates []Candidate // All that were scored, best first.
}

// Candidate is what one delimiter and quoting style make of the file. Blank lines aren't counted.
type Candidate struct {
	Delimiter string // Empty for a table of one column.
	Quoting   Quoting
	Score     float64 // Roughly, how many lines it explains.

	Columns                  int // How many cells a regular row has.
	RegularRows              int
	RegularLines             int
	LinesAbove               int // Lines before the first regular row.
	IrregularLines           int // The other lines.
	UndelimitedLines         int // Irregular lines with no delimiter.
	LinesWithStrayQuotes     int // Regular lines with a cell that's still in quotes.
	LinesWithOtherDelimiters int // Regular lines with a cell that another delimiter would split.
	TypedCells               int // The most numbers, dates and booleans in any one of the first regular rows.
	QuotedCells              int
	EscapedCells             int
	BrokenLines              int
}

// HeaderChoice says whether the table's first row names its columns, and why.
type HeaderChoice struct {
	IsPresent    bool
	TypedColumns int // Columns that hold numbers, dates or booleans further down.
	Labels       int // The first row's cells in those columns that are of another type.
	Values       int // Its cells that are of the same type.
}

type Column struct {
	Name         string // It may be empty, or the same as another's.
	Kind         Kind
	Symbol       Symbol      // Empty unless it's integers or decimals that were written as amounts. 45.2% is 45.2.
	DecimalMark  DecimalMark // Empty unless some cell needed it, or it was answered.
	DateOrder    DateOrder   // Empty unless some cell needed it, or it was answered.
	EarliestYear int         // Zero unless it was answered.
	Evidence     Evidence
	Answered     ColumnAnswered
}

// ColumnAnswered says which of the choices about a column were answered. A column whose Kind was
// answered is still KindText if its date order or decimal mark is a tie.
type ColumnAnswered struct{ Kind, DateOrder, DecimalMark, EarliestYear bool }

// Evidence counts the cells of a column that can be read in each way.
type Evidence struct {
	Blank           int
	MissingMarkers  int // Cells such as NULL and N/A.
	Filled          int // All the other cells. The counts below are out of these.
	Booleans        int
	Amounts         int // The most that share one symbol. If over half, they're the only Codes and Numbers, and if not, they're neither.
	Codes           int // Digits that a number wouldn't keep as they are, such as 007.
	Numbers         int
	PlainNumbers    int // Numbers that read the same with either decimal mark.
	FitDecimalPoint int
	FitDecimalComma int
	Dates           int
	PlainDates      int // Dates whose year leads or whose month is named.
	FitDayFirst     int
	FitMonthFirst   int
}

// Row has one value for each column. That is nil for an empty cell, an Unfit for a cell that
// doesn't fit, and otherwise a string, bool, int64, Decimal, Date or Timestamp, by the column's Kind.
type Row struct {
	FirstLine, LastLine int
	Values              []any
}

// Decimal is an exact number, spelled as in -1234.50 or 1.5e-07.
type Decimal string

// Unfit is a cell that doesn't fit its column's Kind, as it was written.
type Unfit string

type Date struct {
	Year  int
	Month time.Month
	Day   int
}

func (d Date) String() string { return fmt.Sprintf("%04d-%02d-%02d", d.Year, d.Month, d.Day) }

// Timestamp is a date with a time of day. If HasOffset is false, the cell named no zone, and Time
// holds its clock reading as though in UTC.
type Timestamp struct {
	Time      time.Time
	HasOffset bool
}

func (t Timestamp) String() string {
	if t.HasOffset {
		return t.Time.Format(time.RFC3339Nano)
	}
	return t.Time.Format("2006-01-02T15:04:05.999999999")
}

// Misfit says where an Unfit is. Line is the first line of its row.
type Misfit struct{ Row, Column, Line int }

// Passage is some lines as they were written.
type Passage struct {
	FirstLine, LastLine int
	Text                string
}

type Rejection struct {
	Passage
	Reason Reason
}

type Doubt struct {
	Question    Question
	Column      int // WholeFile if it isn't about one column.
	Explanation string
}

const WholeFile = -1
