#!/bin/sh
# Builds the library for cgo, and runs the Go tests. It starts in the project's folder.
set -e

stet build guesser.stet --lib c -o go/lib
cd go
go vet ./...
go test ./...
