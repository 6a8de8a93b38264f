package guesser_test

import (
	"errors"
	"fmt"
	"log"

	"guesser"
)

// README.md shows this round.
func ExampleGuessWithAnswers() {
	upload := []byte("zip;price;due\n01067;1,50;01/02/2026\n80331;2,25;03/04/2026\n")

	// Guess.
	table, err := guesser.GuessWithin(upload, 1<<30)
	if err != nil {
		log.Fatal(err) // ErrWorkbook, ErrBinary or ErrOutOfMemory.
	}

	// Ask. This customer says that their dates are day-first.
	answers := guesser.Answers{Columns: map[int]guesser.ColumnAnswers{}}
	for _, doubt := range table.Doubts {
		if doubt.Question == guesser.DoubtAmbiguousDates {
			fmt.Printf("Is %q day-first?\n", table.Columns[doubt.Column].Name)
			answers.Columns[doubt.Column] = guesser.ColumnAnswers{DateOrder: guesser.DayFirst}
		}
	}

	// Read again.
	table, err = guesser.GuessWithAnswers(upload, 1<<30, answers)
	var refusal *guesser.AnswerError
	if errors.As(err, &refusal) {
		fmt.Println("Ask again about the", refusal.Topic, "-", refusal.Explanation)
		return
	} else if err != nil {
		log.Fatal(err)
	}
	fmt.Println(len(table.Doubts), "doubts,", len(table.Misfits), "misfits and", len(table.Rejected), "rejected rows")
	for _, row := range table.Rows {
		fmt.Println(row.Values...)
	}

	// Output:
	// Is "due" day-first?
	// 0 doubts, 0 misfits and 0 rejected rows
	// 01067 1.50 2026-02-01
	// 80331 2.25 2026-04-03
}
