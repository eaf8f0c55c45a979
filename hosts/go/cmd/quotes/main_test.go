package main

import (
	"fmt"
	"math/rand/v2"
	"os"
	"path/filepath"
	"regexp"
	"strings"
	"testing"
	"time"
)

const sample = "../../providers.json"

func contentsOf(t *testing.T, path string) string {
	t.Helper()
	text, err := os.ReadFile(path)
	if err != nil {
		t.Fatal(err)
	}
	return string(text)
}

func fileOf(t *testing.T, providers string) string {
	path := filepath.Join(t.TempDir(), "providers.json")
	if err := os.WriteFile(path, []byte(providers), 0o600); err != nil {
		t.Fatal(err)
	}
	return path
}

// pageFor returns what is printed for arguments that have to be accepted.
func pageFor(t *testing.T, args ...string) string {
	t.Helper()
	var out strings.Builder
	if err := run(args, &out); err != nil {
		t.Fatalf("%q: got %v", args, err)
	}
	return out.String()
}

func expectPage(t *testing.T, want string, args ...string) {
	t.Helper()
	if got := pageFor(t, args...); got != want {
		t.Errorf("%q: got\n%s", args, got)
	}
}

// expectRefusal checks that nothing is printed, and that the error gives this reason.
func expectRefusal(t *testing.T, reason string, args ...string) {
	t.Helper()
	var out strings.Builder
	if err := run(args, &out); err == nil || !strings.Contains(err.Error(), reason) || out.Len() > 0 {
		t.Errorf("%q: got %v and %q, want %s", args, err, &out, reason)
	}
}

func TestTheCheapestOptionIsLastBecauseItIsLate(t *testing.T) {
	want := contentsOf(t, "testdata/school_fees.txt")
	expectPage(t, want, sample, "50000", "2027-01-07", "2027-01-10")
}

func TestAQuoteWithAStepIsPrintedInTheSameForm(t *testing.T) {
	providers := strings.Replace(contentsOf(t, sample), `"MinAmount": 20,`, `"MinAmount": 20, "AmountStep": 10,`, 1)
	_, others, _ := strings.Cut(contentsOf(t, "testdata/school_fees.txt"), "\n2. ")
	want := `NPR 50000.00 by 2027-01-10, sent on 2027-01-07

1. Himal Express, cash in the village
   Hand over QAR 1400. Arrives 2027-01-10, in time.
   QAR 1400 - 15.00 flat fee - 0.00 percentage fee = QAR 1385.00, at 36.300000
   NPR 50275.50 - 75.50 rounding = NPR 50200.00 paid out
   NPR 50200.00 - 0.00 pickup fee - 0.00 trip = NPR 50200.00 at home (200.00 over)
   Accepted 2027-01-07, ready 2027-01-09, collected 2027-01-10

2. ` + others
	expectPage(t, want, fileOf(t, providers), "50000", "2027-01-07", "2027-01-10")
}

// No two of this provider's figures or dates are the same, so none can be printed in another's place.
// Sent on Friday 8 January, its money is home on the 16th.
const distinct = `{
	"Name": "Distinct",
	"Tariff": {
		"Bands": [{"From": 1, "To": 5000, "Flat": 20, "Percent": 0.25}],
		"MinAmount": 50, "MaxAmount": 5000, "Rate": 36.5425, "PayoutStep": 10, "PickupFee": 100, "TripCost": 350
	},
	"Schedule": {
		"BusinessDays": {"Weekend": [5, 6], "Holidays": ["2027-01-11"]}, "ProcessingDays": 1,
		"PickupDays": {"Holidays": ["2027-01-20", "2027-01-13", "2027-01-12"]}, "TripDays": 2
	}
}`

func TestEachFigureAndReasonIsPrintedInItsOwnPlace(t *testing.T) {
	providers := `[
		{"Name": "No bands", "Tariff": {"MinAmount": 1, "MaxAmount": 5000, "Rate": 36}},
		` + distinct + `,
		{"Name": "Too far", "Schedule": {"TripDays": 3000000},
			"Tariff": {"Bands": [{"From": 1, "To": 5000}], "MinAmount": 1, "MaxAmount": 5000, "Rate": 36}}
	]`
	want := `NPR 49875.50 by 2027-01-15, sent on 2027-01-08

1. Distinct
   Hand over QAR 1401. Arrives 2027-01-16, 1 DAY LATE.
   QAR 1401 - 20.00 flat fee - 3.51 percentage fee = QAR 1377.49, at 36.542500
   NPR 50336.92 - 6.92 rounding = NPR 50330.00 paid out
   NPR 50330.00 - 100.00 pickup fee - 350.00 trip = NPR 49880.00 at home (4.50 over)
   Accepted 2027-01-10, ready 2027-01-12, collected 2027-01-14
   This assumes that the rate is still 36.542500 on 2027-01-10. Check it before you pay.

No quote from No bands: no amount within its limits delivers enough

No quote from Too far: the money wouldn't arrive by the year 9999
`
	expectPage(t, want, fileOf(t, providers), "49875.5", "2027-01-08", "2027-01-15")
}

func TestEachFigureOfASplitIsPrintedInItsOwnPlace(t *testing.T) {
	daily := strings.Replace(distinct, `"TripDays": 2`, `"TripDays": 2, "TransfersPerDay": 1`, 1)
	want := `NPR 185045.50 by 2027-01-15, sent on 2027-01-08

1. Distinct
   QAR 5132 in all, in 2 separate transfers. Arrives 2027-01-16, 1 DAY LATE.
   Transfer 1: hand over QAR 2566 on 2027-01-10
      QAR 2566 - 20.00 flat fee - 6.42 percentage fee = QAR 2539.58, at 36.542500
      NPR 92802.60 - 2.60 rounding = NPR 92800.00 paid out
      Ready 2027-01-12, with a pickup fee of NPR 100.00
   Transfer 2: hand over QAR 2566 on 2027-01-12
      QAR 2566 - 20.00 flat fee - 6.42 percentage fee = QAR 2539.58, at 36.542500
      NPR 92802.60 - 2.60 rounding = NPR 92800.00 paid out
      Ready 2027-01-13, with a pickup fee of NPR 100.00
   NPR 185600.00 in all - 200.00 pickup fees - 350.00 trip = NPR 185050.00 at home (4.50 over)
   Collect them together on 2027-01-14
   This assumes that the rate is still 36.542500 on 2027-01-12. Check it before you pay.
`
	expectPage(t, want, fileOf(t, "["+daily+"]"), "185045.5", "2027-01-08", "2027-01-15", "2")
}

func TestATransferThatWaitsForTheProviderToOpenEndsWithAWarning(t *testing.T) {
	page := pageFor(t, sample, "50000", "2027-01-08", "2027-01-10")
	for _, ending := range []string{
		"   This assumes that the rate is still 36.542500 on 2027-01-09. Check it before you pay.\n\n3. Dhow",
		"   Accepted 2027-01-08, ready 2027-01-10, collected 2027-01-10\n\n2. Corniche",
		"   This assumes that the rate is still 37.100000 on 2027-01-10. Check it before you pay.\n\nNo quote",
	} {
		if !strings.Contains(page, ending) {
			t.Errorf("got no %q in\n%s", ending, page)
		}
	}
}

// This reads each quote as the worker would, and goes only by the days and the rate that it shows him.
func TestAQuoteHasAWarningJustWhenItHasHimPayOnALaterDay(t *testing.T) {
	payDay := regexp.MustCompile(`(?:Accepted|hand over QAR \d+ on) ([\d-]+)`)
	rate := regexp.MustCompile(`, at ([\d.]+)`)
	type kind struct{ isSplit, startsLater, endsLater bool }
	seen := map[kind]bool{}
	for seed := range uint64(500) {
		r := rand.New(rand.NewPCG(seed, 0))
		sent := time.Date(2027, time.January, 25+r.IntN(14), 0, 0, 0, 0, time.UTC).Format(time.DateOnly)
		need, most := fmt.Sprint(1+r.IntN(400_000)), fmt.Sprint(1+r.IntN(10))
		page := pageFor(t, sample, need, sent, "2027-02-04", most)
		for _, part := range strings.Split(strings.TrimSuffix(page, "\n"), "\n\n") {
			days, last := payDay.FindAllStringSubmatch(part, -1), sent
			for _, day := range days {
				last = max(last, day[1])
			}
			want := ""
			if last > sent {
				want = " the rate is still " + rate.FindStringSubmatch(part)[1] + " on " + last + ". Check it before you pay."
			}
			if _, got, _ := strings.Cut(part, "\n   This assumes that"); got != want {
				t.Fatalf("sent on %s, want %q at the end of\n%s", sent, want, part)
			}
			if days != nil {
				seen[kind{len(days) > 1, days[0][1] > sent, last > sent}] = true
			}
		}
	}
	if len(seen) != 5 {
		t.Errorf("some kind of quote was never tried: %+v", seen)
	}
}

func TestAQuoteIsCalledInTimeOnlyUpToItsDueDate(t *testing.T) {
	path := fileOf(t, "["+distinct+"]")
	for due, verdict := range map[string]string{
		"2027-01-17": "in time",
		"2027-01-16": "in time",
		"2027-01-15": "1 DAY LATE",
		"2027-01-14": "2 DAYS LATE",
		"2026-01-16": "365 DAYS LATE",
	} {
		if page := pageFor(t, path, "50000", "2027-01-08", due); !strings.Contains(page, "Arrives 2027-01-16, "+verdict+".\n") {
			t.Errorf("due on %s: got\n%s", due, page)
		}
	}
}

// outline keeps the lines of a page that name a provider, give a verdict or warn of a rate.
func outline(page string) string {
	return strings.Join(regexp.MustCompile(`(?m)^(\d+\. |No quote|.*Arrives|.*assumes).*\n`).FindAllString(page, -1), "")
}

func TestAQuoteSentOnTheLastDayAllowedMayRunIntoTheNextYear(t *testing.T) {
	want := `1. Corniche Exchange, cash in town
   QAR 5132 in all, in 2 separate transfers. Arrives 2069-12-31, in time.
2. Dhow Bank, cash at the district branch
   Hand over QAR 5008. Arrives 2070-01-03, 3 DAYS LATE.
3. Himal Express, cash in the village
   QAR 5128 in all, in 2 separate transfers. Arrives 2070-01-03, 3 DAYS LATE.
   This assumes that the rate is still 36.300000 on 2070-01-01. Check it before you pay.
No quote from Pocket Wallet, to a phone: no amount within its limits delivers enough
`
	if got := outline(pageFor(t, sample, "185000", "2069-12-31", "2069-12-31", "2")); got != want {
		t.Errorf("got\n%s", got)
	}
}

func TestAtMostNoTransfersMeansOne(t *testing.T) {
	want := `1. Dhow Bank, cash at the district branch
   Hand over QAR 5008. Arrives 2027-01-13, 3 DAYS LATE.
No quote from Corniche Exchange, cash in town: no amount within its limits delivers enough
No quote from Himal Express, cash in the village: no amount within its limits delivers enough
No quote from Pocket Wallet, to a phone: no amount within its limits delivers enough
`
	page := pageFor(t, sample, "185000", "2027-01-07", "2027-01-10")
	if got := outline(page); got != want {
		t.Errorf("got\n%s", got)
	}
	expectPage(t, page, sample, "185000", "2027-01-07", "2027-01-10", "0")
}

func TestOneTransferThatIsBetterThanAnySplitIsPrintedAsOne(t *testing.T) {
	providers := strings.Replace(contentsOf(t, sample), `"MaxPayout": 100000`, `"AmountStep": 50`, 1)
	want := `. Corniche Exchange, cash in town
   Hand over QAR 5900. Arrives 2027-01-10, in time.
   This assumes that the rate is still 36.542500 on 2027-01-09. Check it before you pay.
`
	if got := outline(pageFor(t, fileOf(t, providers), "215000", "2027-01-08", "2027-01-10", "3")); !strings.Contains(got, want) {
		t.Errorf("got\n%s", got)
	}
}

func TestWithNoProvidersOnlyTheRequestIsPrinted(t *testing.T) {
	expectPage(t, "NPR 50000.00 by 2027-01-10, sent on 2027-01-07\n", fileOf(t, "[]"), "50000", "2027-01-07", "2027-01-10")
}

func TestEveryProviderOfALongFileIsPrinted(t *testing.T) {
	providers := "[" + strings.Repeat(distinct+",", 299) + distinct + "]"
	for need, each := range map[string]string{"50000": ". Distinct\n", "5000000": "No quote from Distinct:"} {
		page := pageFor(t, fileOf(t, providers), need, "2027-01-08", "2027-01-15")
		if got := strings.Count(page, each); got != 300 {
			t.Errorf("%s rupees: got %d providers", need, got)
		}
	}
}

func TestBadInputPrintsNoQuotes(t *testing.T) {
	for _, c := range []struct{ providers, need, due, want string }{
		{`[]`, "50,000", "2027-01-10", "isn't a number"},
		{`[]`, "0", "2027-01-10", "invalid request"},
		{`[]`, "50000", "2027-02-30", "isn't a date"},
		{`[]`, "50000", "2083-03-32", "Bikram Sambat"},
		{`[{"Schedule": {"PickupDays": {"Holidays": ["2083-02-31"]}}}]`, "50000", "2027-01-10", "Bikram Sambat"},
		{`[] []`, "50000", "2027-01-10", "more after the list"},
		{`[{"Tariff": {"TripCosts": 350}}]`, "50000", "2027-01-10", `unknown field "TripCosts"`},
		{`[{"Tariff": {"TripCost": 350, "tripcost": 0}}]`, "50000", "2027-01-10", `"tripcost" is given twice`},
		{`[{"Schedule": {"TripDays": 2}, "Name": "A", "Schedule": {}}]`, "50000", "2027-01-10", `"Schedule" is given twice`},
		{`[{}, {"Schedule": {"PickupDays": {"Holidays": ["2027-01-07"], "Holidays": ["2027-10-10"]}}}]`,
			"50000", "2027-01-10", `"Holidays" is given twice`},
		{`[{"Tariff": {"Rate": 36.1234567}}]`, "50000", "2027-01-10", "more than 6 decimal places"},
		{`[{"Name": "Blank"}]`, "50000", "2027-01-10", `invalid provider 0 ("Blank")`},
	} {
		expectRefusal(t, c.want, fileOf(t, c.providers), c.need, "2027-01-07", c.due)
	}
}

func TestABadCommandLinePrintsNoQuotes(t *testing.T) {
	path := fileOf(t, "["+distinct+"]")
	for want, args := range map[string][]string{
		"usage: quotes":        {path, "50000", "2027-01-08"},
		"SEND-DATE":            {path, "50", "000", "2027-01-08", "2027-01-15", "2"},
		`"000" isn't a date`:   {path, "50", "000", "2027-01-08", "2027-01-15"},
		`"two" isn't a number`: {path, "50000", "2027-01-08", "2027-01-15", "two"},
		"valid TransferCount":  {path, "50000", "2027-01-08", "2027-01-15", "11"},
		"isn't a date":         {path, "50000", "08-01-2027", "2027-01-15"},
		"not-there.json":       {"not-there.json", "50000", "2027-01-08", "2027-01-15"},
	} {
		expectRefusal(t, want, args...)
	}
}

func TestEveryBadArgumentIsGivenInOrder(t *testing.T) {
	expectRefusal(t, `"50,000" isn't a number such as 12 or 12.50
"07/01/2027" isn't a date such as 2027-01-31
"2027-02-30" isn't a date such as 2027-01-31
"two" isn't a number of transfers such as 2`, sample, "50,000", "07/01/2027", "2027-02-30", "two")
}
