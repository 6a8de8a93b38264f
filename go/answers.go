package guesser

// #include <guesser.h>
import "C"

import (
	"fmt"
	"maps"
	"slices"
)

// Answers overrule the guesses about a file. Whatever is left empty or nil is guessed. As in a
// Table, lines count from 1 and columns from 0.
type Answers struct {
	Encoding Encoding
	// Delimiter is a tab or one of , ; | : ~ ^ # and !, or is "" if the file has no delimiter.
	Delimiter *string
	Quoting   Quoting
	Start     *Start
	Columns   map[int]ColumnAnswers
}

// Start is the table's first line.
type Start struct {
	Line     int
	IsHeader bool
}

type ColumnAnswers struct {
	Kind        Kind // Any but KindEmpty.
	DateOrder   DateOrder
	DecimalMark DecimalMark
	// EarliestYear, from 1000 to 9900, begins the hundred years that a two-digit year falls in.
	EarliestYear *int
}

// AnswerError says which answer can't be obeyed, and why.
type AnswerError struct {
	Topic       Topic
	Column      int // WholeFile for the encoding, delimiter, quoting and start.
	Objection   Objection
	Explanation string
}

func (e *AnswerError) Error() string {
	about := string(e.Topic)
	if e.Topic.IsAboutColumn() {
		about += fmt.Sprint(" of column ", e.Column)
	}
	return fmt.Sprintf("guesser: the answer for the %s is refused: %s", about, e.Explanation)
}

// An encoder turns answers into the library's values. The library judges those, so this only
// refuses what it has no value for.
type encoder struct{ err error }

func (e *encoder) refuse(topic Topic, column int) {
	if e.err == nil {
		e.err = &AnswerError{topic, column, NotAllowed, "That value isn't allowed."}
	}
}

// encode says whether a name was given, and finds its number among names.
func encode[Name ~string](e *encoder, names []Name, name Name, topic Topic, column int) (C.bool, C.uint8_t) {
	at := slices.Index(names, name)
	if at < 0 {
		if name != "" {
			e.refuse(topic, column)
		}
		return false, 0
	}
	return true, C.uint8_t(at)
}

// wholeFile leaves out the columns, since only the library can make a map of them.
func (e *encoder) wholeFile(from Answers) (to C.guesser_Answers) {
	to.encoding.is_some, to.encoding.value = encode(e, encodings[:], from.Encoding, TopicEncoding, WholeFile)
	to.quoting.is_some, to.quoting.value = encode(e, quotings[:], from.Quoting, TopicQuoting, WholeFile)
	if from.Delimiter != nil {
		to.delimiter.is_some = true
		if delimiter := *from.Delimiter; len(delimiter) == 1 {
			to.delimiter.value.byte = C.guesser_U8OrNone{is_some: true, value: C.uint8_t(delimiter[0])}
		} else if delimiter != "" {
			e.refuse(TopicDelimiter, WholeFile)
		}
	}
	if from.Start != nil {
		to.start.is_some = true
		to.start.value = C.guesser_Start{line: C.int64_t(from.Start.Line), is_header: C.bool(from.Start.IsHeader)}
	}
	return to
}

// columns sorts them, so that the same answers always bring the same error.
func (e *encoder) columns(answers map[int]ColumnAnswers) (entries []C.guesser_IntColumnAnswersTuple) {
	for _, column := range slices.Sorted(maps.Keys(answers)) {
		from, to := answers[column], C.guesser_ColumnAnswers{}
		to.kind.is_some, to.kind.value = encode(e, kinds[:], from.Kind, TopicKind, column)
		to.date_order.is_some, to.date_order.value = encode(e, dateOrders[:], from.DateOrder, TopicDateOrder, column)
		to.decimal_mark.is_some, to.decimal_mark.value = encode(e, decimalMarks[:], from.DecimalMark, TopicDecimalMark, column)
		if from.EarliestYear != nil {
			to.earliest_year = C.guesser_IntOrNone{is_some: true, value: C.int64_t(*from.EarliestYear)}
		}
		entries = append(entries, C.guesser_IntColumnAnswersTuple{item0: C.int64_t(column), item1: to})
	}
	return entries
}
