package guesser

// #include <guesser.h>
// #undef guesser_Text /* cgo takes a type and a macro of the same name for two types. */
import "C"

import (
	"fmt"
	"time"
	"unsafe"
)

// toTable copies everything, so nothing that it returns points into the library's memory.
func toTable(t *C.guesser_Table) *Table {
	return &Table{
		Encoding: EncodingChoice{
			Encoding:         encodings[t.encoding.encoding],
			HasByteOrderMark: bool(t.encoding.has_byte_order_mark),
			IsDamaged:        bool(t.encoding.is_damaged),
		},
		Dialect: DialectChoice{
			Chosen:     toCandidate(&t.dialect.chosen),
			IsDeclared: bool(t.dialect.is_declared),
			Candidates: toSlice(t.dialect.candidates.data, t.dialect.candidates.size, toCandidate),
		},
		Header: HeaderChoice{
			IsPresent:    bool(t.has_header),
			TypedColumns: int(t.header_evidence.typed_columns),
			Labels:       int(t.header_evidence.labels),
			Values:       int(t.header_evidence.values),
		},
		Columns:  toSlice(t.columns.data, t.columns.size, toColumn),
		Rows:     toSlice(t.rows.data, t.rows.size, toRow),
		Misfits:  toSlice(t.misfits.data, t.misfits.size, toMisfit),
		Lines:    toSlice(t.lines.data, t.lines.size, toRole),
		Preamble: toSlice(t.preamble.data, t.preamble.size, toPassage),
		Rejected: toSlice(t.rejected.data, t.rejected.size, toRejection),
		Doubts:   toSlice(t.doubts.data, t.doubts.size, toDoubt),
		Answered: Answered{
			Encoding:  bool(t.answered.encoding),
			Delimiter: bool(t.answered.delimiter),
			Quoting:   bool(t.answered.quoting),
			Start:     bool(t.answered.start),
		},
	}
}

func toSlice[From, To any](data *From, size C.size_t, convert func(*From) To) []To {
	from := unsafe.Slice(data, size)
	to := make([]To, len(from))
	for i := range from {
		to[i] = convert(&from[i])
	}
	return to
}

func toString(text *C.guesser_Text) string {
	return string(unsafe.Slice((*byte)(unsafe.Pointer(text.data)), text.size))
}

func toCandidate(c *C.guesser_Candidate) Candidate {
	candidate := Candidate{
		Quoting:                  quotings[c.dialect.quoting],
		Score:                    float64(c.score),
		Columns:                  int(c.columns),
		RegularRows:              int(c.regular_rows),
		RegularLines:             int(c.regular_lines),
		LinesAbove:               int(c.lines_above),
		IrregularLines:           int(c.irregular_lines),
		UndelimitedLines:         int(c.undelimited_lines),
		LinesWithStrayQuotes:     int(c.lines_with_stray_quotes),
		LinesWithOtherDelimiters: int(c.lines_with_other_delimiters),
		TypedCells:               int(c.typed_cells),
		QuotedCells:              int(c.quoted_cells),
		EscapedCells:             int(c.escaped_cells),
		BrokenLines:              int(c.broken_lines),
	}
	if c.dialect.delimiter.is_some {
		candidate.Delimiter = string(rune(c.dialect.delimiter.value))
	}
	return candidate
}

func toColumn(c *C.guesser_Column) Column {
	column := Column{
		Name: toString(&c.name),
		Kind: kinds[c.format.kind],
		Evidence: Evidence{
			Blank:           int(c.evidence.blank),
			MissingMarkers:  int(c.evidence.missing_markers),
			Filled:          int(c.evidence.filled),
			Booleans:        int(c.evidence.booleans),
			Amounts:         int(c.evidence.amounts),
			Codes:           int(c.evidence.codes),
			Numbers:         int(c.evidence.numbers),
			PlainNumbers:    int(c.evidence.plain_numbers),
			FitDecimalPoint: int(c.evidence.fit_decimal_point),
			FitDecimalComma: int(c.evidence.fit_decimal_comma),
			Dates:           int(c.evidence.dates),
			PlainDates:      int(c.evidence.plain_dates),
			FitDayFirst:     int(c.evidence.fit_day_first),
			FitMonthFirst:   int(c.evidence.fit_month_first),
		},
		Answered: ColumnAnswered{
			Kind:         bool(c.answered.kind),
			DateOrder:    bool(c.answered.date_order),
			DecimalMark:  bool(c.answered.decimal_mark),
			EarliestYear: bool(c.answered.earliest_year),
		},
	}
	if c.format.symbol.is_some {
		column.Symbol = symbols[c.format.symbol.value]
	}
	if c.format.earliest_year.is_some {
		column.EarliestYear = int(c.format.earliest_year.value)
	}
	if c.format.decimal_mark.is_some {
		column.DecimalMark = decimalMarks[c.format.decimal_mark.value]
	}
	if c.format.date_order.is_some {
		column.DateOrder = dateOrders[c.format.date_order.value]
	}
	return column
}

func toRow(r *C.guesser_Row) Row {
	return Row{int(r.first_line), int(r.last_line), toSlice(r.values.data, r.values.size, toValue)}
}

func toValue(v *C.guesser_Value) any {
	payload := unsafe.Pointer(&v.anon0) // cgo shows a union as bytes.
	switch v.kind {
	case C.guesser_Value_empty:
		return nil
	case C.guesser_Value_text:
		return toString((*C.guesser_Text)(payload))
	case C.guesser_Value_boolean:
		return bool(*(*C.bool)(payload))
	case C.guesser_Value_integer:
		return int64(*(*C.int64_t)(payload))
	case C.guesser_Value_decimal:
		return Decimal(toString((*C.guesser_Text)(payload)))
	case C.guesser_Value_date:
		return toDate((*C.guesser_Date)(payload))
	case C.guesser_Value_timestamp:
		return toTimestamp((*C.guesser_Timestamp)(payload))
	case C.guesser_Value_misfit:
		return Unfit(toString((*C.guesser_Text)(payload)))
	}
	panic(fmt.Sprintf("guesser: the library gave a value of unknown kind %d", v.kind))
}

func toDate(d *C.guesser_Date) Date {
	return Date{int(d.year), time.Month(d.month), int(d.day)}
}

func toTimestamp(t *C.guesser_Timestamp) Timestamp {
	date, clock, zone := toDate(&t.date), &t.time, time.UTC
	if clock.offset_minutes.is_some {
		zone = time.FixedZone("", int(clock.offset_minutes.value)*60)
	}
	return Timestamp{
		Time: time.Date(date.Year, date.Month, date.Day,
			int(clock.hour), int(clock.minute), int(clock.second), int(clock.nanosecond), zone),
		HasOffset: bool(clock.offset_minutes.is_some),
	}
}

func toMisfit(m *C.guesser_Misfit) Misfit { return Misfit{int(m.row), int(m.column), int(m.line)} }

func toRole(r *C.guesser_Role) Role { return roles[*r] }

func toPassage(p *C.guesser_Passage) Passage {
	return Passage{int(p.first_line), int(p.last_line), toString(&p.text)}
}

func toRejection(r *C.guesser_Rejection) Rejection {
	return Rejection{toPassage(&r.passage), reasons[r.reason]}
}

func toDoubt(d *C.guesser_Doubt) Doubt {
	return Doubt{questions[d.question], toPlace(d.column), toString(&d.explanation)}
}

func toPlace(column C.guesser_IntOrNone) int {
	if column.is_some {
		return int(column.value)
	}
	return WholeFile
}

func toError(failure *C.guesser_NotTextOrRefusal) error {
	payload := unsafe.Pointer(&failure.anon0)
	if failure.kind == C.guesser_NotTextOrRefusal_Refusal {
		r := (*C.guesser_Refusal)(payload)
		return &AnswerError{topics[r.topic], toPlace(r.column), objections[r.objection], toString(&r.explanation)}
	}
	if *(*C.guesser_NotText)(payload) == C.guesser_NotText_workbook {
		return ErrWorkbook
	}
	return ErrBinary
}
