package guesser

// #include <guesser.h>
import "C"

// Encoding is how the file's bytes stand for characters.
type Encoding string

const (
	UTF8        Encoding = "utf8"
	UTF16LE     Encoding = "utf16_le"
	UTF16BE     Encoding = "utf16_be"
	Windows1252 Encoding = "windows_1252"
)

var encodings = [...]Encoding{
	C.guesser_Encoding_utf8:         UTF8,
	C.guesser_Encoding_utf16_le:     UTF16LE,
	C.guesser_Encoding_utf16_be:     UTF16BE,
	C.guesser_Encoding_windows_1252: Windows1252,
}

// Quoting is the mark around quoted cells. Inside one, that mark is doubled or follows a backslash.
type Quoting string

const (
	QuotingDouble          Quoting = "double"
	QuotingDoubleBackslash Quoting = "double_backslash"
	QuotingUnquoted        Quoting = "unquoted"
	QuotingSingle          Quoting = "single"
	QuotingSingleBackslash Quoting = "single_backslash"
)

var quotings = [...]Quoting{
	C.guesser_Quoting_double:           QuotingDouble,
	C.guesser_Quoting_double_backslash: QuotingDoubleBackslash,
	C.guesser_Quoting_unquoted:         QuotingUnquoted,
	C.guesser_Quoting_single:           QuotingSingle,
	C.guesser_Quoting_single_backslash: QuotingSingleBackslash,
}

// Kind is a column's type. It's KindEmpty if all the cells are blank.
type Kind string

const (
	KindEmpty     Kind = "empty"
	KindText      Kind = "text"
	KindBoolean   Kind = "boolean"
	KindInteger   Kind = "integer"
	KindDecimal   Kind = "decimal"
	KindDate      Kind = "date"
	KindTimestamp Kind = "timestamp"
)

var kinds = [...]Kind{
	C.guesser_Kind_empty:     KindEmpty,
	C.guesser_Kind_text:      KindText,
	C.guesser_Kind_boolean:   KindBoolean,
	C.guesser_Kind_integer:   KindInteger,
	C.guesser_Kind_decimal:   KindDecimal,
	C.guesser_Kind_date:      KindDate,
	C.guesser_Kind_timestamp: KindTimestamp,
}

// DecimalMark is what comes before a number's fraction.
type DecimalMark string

const (
	DecimalPoint DecimalMark = "point"
	DecimalComma DecimalMark = "comma"
)

var decimalMarks = [...]DecimalMark{
	C.guesser_DecimalMark_point: DecimalPoint,
	C.guesser_DecimalMark_comma: DecimalComma,
}

// Symbol is what a column's amounts were written with.
type Symbol string

const (
	Dollar  Symbol = "$"
	Euro    Symbol = "€"
	Pound   Symbol = "£"
	Yen     Symbol = "¥"
	Percent Symbol = "%"
)

var symbols = [...]Symbol{
	C.guesser_Symbol_dollar:  Dollar,
	C.guesser_Symbol_euro:    Euro,
	C.guesser_Symbol_pound:   Pound,
	C.guesser_Symbol_yen:     Yen,
	C.guesser_Symbol_percent: Percent,
}

// DateOrder is how a date such as 01/02/2026 is read.
type DateOrder string

const (
	DayFirst   DateOrder = "day_first"
	MonthFirst DateOrder = "month_first"
)

var dateOrders = [...]DateOrder{
	C.guesser_DateOrder_day_first:   DayFirst,
	C.guesser_DateOrder_month_first: MonthFirst,
}

// Role is what became of a line.
type Role string

const (
	LinePreamble Role = "preamble"
	LineHeader   Role = "header"
	LineData     Role = "data"
	LineBlank    Role = "blank"
	LineRejected Role = "rejected"
)

var roles = [...]Role{
	C.guesser_Role_preamble: LinePreamble,
	C.guesser_Role_header:   LineHeader,
	C.guesser_Role_data:     LineData,
	C.guesser_Role_blank:    LineBlank,
	C.guesser_Role_rejected: LineRejected,
}

// Reason is why a row was rejected.
type Reason string

const (
	TooFewCells    Reason = "too_few_cells"
	TooManyCells   Reason = "too_many_cells"
	BrokenQuotes   Reason = "broken_quotes"
	RepeatedHeader Reason = "repeated_header"
)

var reasons = [...]Reason{
	C.guesser_Reason_too_few_cells:   TooFewCells,
	C.guesser_Reason_too_many_cells:  TooManyCells,
	C.guesser_Reason_broken_quotes:   BrokenQuotes,
	C.guesser_Reason_repeated_header: RepeatedHeader,
}

// Question is a guess that the data may leave unsettled.
type Question string

const (
	DoubtEncoding          Question = "encoding"
	DoubtDamagedText       Question = "damaged_text"
	DoubtDelimiter         Question = "delimiter"
	DoubtQuoting           Question = "quoting"
	DoubtColumnCount       Question = "column_count"
	DoubtHeader            Question = "header"
	DoubtPreamble          Question = "preamble"
	DoubtColumnKind        Question = "column_kind"
	DoubtAmbiguousDates    Question = "ambiguous_dates"
	DoubtMixedDateOrders   Question = "mixed_date_orders"
	DoubtShortYears        Question = "short_years"
	DoubtAmbiguousNumbers  Question = "ambiguous_numbers"
	DoubtMixedDecimalMarks Question = "mixed_decimal_marks"
	DoubtWeakDateOrder     Question = "weak_date_order"
	DoubtWeakDecimalMark   Question = "weak_decimal_mark"
)

var questions = [...]Question{
	C.guesser_Question_encoding:            DoubtEncoding,
	C.guesser_Question_damaged_text:        DoubtDamagedText,
	C.guesser_Question_delimiter:           DoubtDelimiter,
	C.guesser_Question_quoting:             DoubtQuoting,
	C.guesser_Question_column_count:        DoubtColumnCount,
	C.guesser_Question_header:              DoubtHeader,
	C.guesser_Question_preamble:            DoubtPreamble,
	C.guesser_Question_column_kind:         DoubtColumnKind,
	C.guesser_Question_ambiguous_dates:     DoubtAmbiguousDates,
	C.guesser_Question_mixed_date_orders:   DoubtMixedDateOrders,
	C.guesser_Question_short_years:         DoubtShortYears,
	C.guesser_Question_ambiguous_numbers:   DoubtAmbiguousNumbers,
	C.guesser_Question_mixed_decimal_marks: DoubtMixedDecimalMarks,
	C.guesser_Question_weak_date_order:     DoubtWeakDateOrder,
	C.guesser_Question_weak_decimal_mark:   DoubtWeakDecimalMark,
}

// Topic is what an answer is about.
type Topic string

const (
	TopicEncoding     Topic = "encoding"
	TopicDelimiter    Topic = "delimiter"
	TopicQuoting      Topic = "quoting"
	TopicStart        Topic = "start"
	TopicKind         Topic = "kind"
	TopicDateOrder    Topic = "date_order"
	TopicDecimalMark  Topic = "decimal_mark"
	TopicEarliestYear Topic = "earliest_year"
)

var topics = [...]Topic{
	C.guesser_Topic_encoding:      TopicEncoding,
	C.guesser_Topic_delimiter:     TopicDelimiter,
	C.guesser_Topic_quoting:       TopicQuoting,
	C.guesser_Topic_start:         TopicStart,
	C.guesser_Topic_kind:          TopicKind,
	C.guesser_Topic_date_order:    TopicDateOrder,
	C.guesser_Topic_decimal_mark:  TopicDecimalMark,
	C.guesser_Topic_earliest_year: TopicEarliestYear,
}

func (t Topic) IsAboutColumn() bool {
	return t == TopicKind || t == TopicDateOrder || t == TopicDecimalMark || t == TopicEarliestYear
}

// Objection is why an answer was refused.
type Objection string

const (
	NotAllowed       Objection = "not_allowed"
	ContradictsMark  Objection = "contradicts_mark"
	NoSuchLine       Objection = "no_such_line"
	BlankLine        Objection = "blank_line"
	SepLine          Objection = "sep_line"
	BrokenLine       Objection = "broken_quotes"
	NoSuchColumn     Objection = "no_such_column"
	ContradictsKind  Objection = "contradicts_kind"
	ContradictsDates Objection = "contradicts_dates"
)

var objections = [...]Objection{
	C.guesser_Objection_not_allowed:       NotAllowed,
	C.guesser_Objection_contradicts_mark:  ContradictsMark,
	C.guesser_Objection_no_such_line:      NoSuchLine,
	C.guesser_Objection_blank_line:        BlankLine,
	C.guesser_Objection_sep_line:          SepLine,
	C.guesser_Objection_broken_quotes:     BrokenLine,
	C.guesser_Objection_no_such_column:    NoSuchColumn,
	C.guesser_Objection_contradicts_kind:  ContradictsKind,
	C.guesser_Objection_contradicts_dates: ContradictsDates,
}
