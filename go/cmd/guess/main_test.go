package main

import (
	"os"
	"path/filepath"
	"strings"
	"testing"
)

func TestReport(t *testing.T) {
	want, err := os.ReadFile("testdata/orders.txt")
	if err != nil {
		t.Fatal(err)
	}
	var out, errOut strings.Builder
	if code := run([]string{"testdata/orders.csv"}, &out, &errOut); code != 0 || out.String() != string(want) {
		t.Errorf("exit %d, and printed:\n%s%s", code, &out, &errOut)
	}
}

func TestFailures(t *testing.T) {
	workbook := filepath.Join(t.TempDir(), "orders.xlsx")
	if err := os.WriteFile(workbook, []byte("PK\x03\x04"), 0o600); err != nil {
		t.Fatal(err)
	}
	for _, c := range []struct {
		args    []string
		code    int
		message string
	}{
		{nil, 2, "usage"},
		{[]string{"testdata/missing.csv"}, 1, "missing.csv"},
		{[]string{workbook}, 1, "workbook"},
	} {
		var out, errOut strings.Builder
		if code := run(c.args, &out, &errOut); code != c.code || out.Len() > 0 || !strings.Contains(errOut.String(), c.message) {
			t.Errorf("%v: exit %d, and printed %q and %q", c.args, code, &out, &errOut)
		}
	}
}
