module guesser

go 1.24
