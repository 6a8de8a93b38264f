package main

import (
	"errors"
	"flag"
	"fmt"
	"io"
	"strconv"
	"strings"

	"guesser"
)

type options struct {
	path     string
	maxBytes uint
	answers  guesser.Answers
}

var errTwoAnswers = errors.New("it contradicts an earlier answer")

// parseOptions only looks at the form of each answer, and leaves the library to judge its value.
// If it returns false, it has said why.
func parseOptions(args []string, errOut io.Writer) (options, bool) {
	o := options{answers: guesser.Answers{Columns: map[int]guesser.ColumnAnswers{}}}
	flags := flag.NewFlagSet("guess", flag.ContinueOnError)
	flags.SetOutput(errOut)
	flags.Usage = func() {
		fmt.Fprintln(errOut, "usage: guess [OPTIONS] FILE\nLines and columns count from 1. Repeat an option for each column.")
		flags.PrintDefaults()
	}

	flags.UintVar(&o.maxBytes, "max-bytes", 0, "limit the library's memory to this many `BYTES`")
	flags.Func("encoding", "the encoding's `NAME`: utf8, utf16_le, utf16_be or windows_1252",
		func(name string) error { return setName(&o.answers.Encoding, name) })
	flags.Func("delimiter", "the delimiter's `CHARACTER`: none, tab or one of , ; | : ~ ^ # !", o.setDelimiter)
	flags.Func("quoting", "the quoting's `STYLE`: double, double_backslash, single, single_backslash or unquoted",
		func(name string) error { return setName(&o.answers.Quoting, name) })
	flags.Func("header-at", "the table starts with a header on this `LINE`", o.startSetter(true))
	flags.Func("data-at", "the table starts on this `LINE`, with no header", o.startSetter(false))
	flags.Func("kind", "`COLUMN=KIND`: text, boolean, integer, decimal, date or timestamp",
		o.columnSetter(func(c *guesser.ColumnAnswers, name string) error { return setName(&c.Kind, name) }))
	flags.Func("date-order", "`COLUMN=ORDER`: day_first or month_first",
		o.columnSetter(func(c *guesser.ColumnAnswers, name string) error { return setName(&c.DateOrder, name) }))
	flags.Func("decimal-mark", "`COLUMN=MARK`: point or comma",
		o.columnSetter(func(c *guesser.ColumnAnswers, name string) error { return setName(&c.DecimalMark, name) }))
	flags.Func("earliest-year", "`COLUMN=YEAR`: the first that two digits may stand for, from 1000 to 9900",
		o.columnSetter(setEarliestYear))

	if flags.Parse(args) != nil {
		return o, false
	}
	if flags.NArg() != 1 {
		flags.Usage()
		return o, false
	}
	o.path = flags.Arg(0)
	return o, true
}

func (o *options) setDelimiter(text string) error {
	switch text {
	case "none":
		text = ""
	case "tab", `\t`:
		text = "\t"
	}
	return set(&o.answers.Delimiter, text)
}

func (o *options) startSetter(isHeader bool) func(string) error {
	return func(text string) error {
		line, err := strconv.Atoi(text)
		if err != nil {
			return errors.New("it isn't a line's number")
		}
		return set(&o.answers.Start, guesser.Start{Line: line, IsHeader: isHeader})
	}
}

func (o *options) columnSetter(setValue func(*guesser.ColumnAnswers, string) error) func(string) error {
	return func(text string) error {
		number, value, hasValue := strings.Cut(text, "=")
		column, err := strconv.Atoi(number)
		if err != nil || !hasValue {
			return errors.New("it doesn't begin with a column's number and =")
		}
		answers := o.answers.Columns[column-1]
		err = setValue(&answers, value)
		o.answers.Columns[column-1] = answers
		return err
	}
}

func setEarliestYear(answers *guesser.ColumnAnswers, text string) error {
	year, err := strconv.Atoi(text)
	if err != nil {
		return errors.New("it isn't a year")
	}
	return set(&answers.EarliestYear, year)
}

func set[T comparable](answer **T, value T) error {
	if *answer != nil && **answer != value {
		return errTwoAnswers
	}
	*answer = &value
	return nil
}

// An empty name would be taken for no answer.
func setName[Name ~string](answer *Name, name string) error {
	if name == "" {
		return errors.New("the answer is empty")
	}
	if *answer != "" && *answer != Name(name) {
		return errTwoAnswers
	}
	*answer = Name(name)
	return nil
}
