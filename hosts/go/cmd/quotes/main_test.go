package main

import (
	"os"
	"path/filepath"
	"strings"
	"testing"
)

func TestTheCheapestOptionIsLastBecauseItIsLate(t *testing.T) {
	want, err := os.ReadFile("testdata/school_fees.txt")
	if err != nil {
		t.Fatal(err)
	}
	var out strings.Builder
	err = run([]string{"../../providers.json", "50000", "2027-01-07", "2027-01-10"}, &out)
	if err != nil || out.String() != string(want) {
		t.Errorf("got %v and\n%s", err, &out)
	}
}

func TestBadInputPrintsNoQuotes(t *testing.T) {
	for _, c := range []struct{ providers, need, due, want string }{
		{`[]`, "50,000", "2027-01-10", "isn't a number"},
		{`[]`, "0", "2027-01-10", "invalid request"},
		{`[]`, "50000", "2027-02-30", "isn't a date"},
		{`[] []`, "50000", "2027-01-10", "more after the list"},
		{`[{"Tariff": {"TripCosts": 350}}]`, "50000", "2027-01-10", `unknown field "TripCosts"`},
		{`[{"Tariff": {"Rate": 36.1234567}}]`, "50000", "2027-01-10", "more than 6 decimal places"},
		{`[{"Name": "Blank"}]`, "50000", "2027-01-10", `invalid provider 0 ("Blank")`},
	} {
		path := filepath.Join(t.TempDir(), "providers.json")
		if err := os.WriteFile(path, []byte(c.providers), 0o600); err != nil {
			t.Fatal(err)
		}
		var out strings.Builder
		err := run([]string{path, c.need, "2027-01-07", c.due}, &out)
		if err == nil || !strings.Contains(err.Error(), c.want) || out.Len() > 0 {
			t.Errorf("%+v: got %v and %q", c, err, &out)
		}
	}
}
