package remit

import (
	"errors"
	"fmt"
	"slices"
	"strconv"
	"strings"
	"testing"
	"time"
)

// This file has the helpers that several files of tests share. The requests and providers that they
// share are in fixtures_test.go.

func must[T any](value T, err error) T {
	if err != nil {
		panic(err)
	}
	return value
}

func riyals(text string) Riyals { return must(ParseRiyals(text)) }
func rupees(text string) Rupees { return must(ParseRupees(text)) }

// 2027-01-08 is a Friday.
func january(day int) Date { return Date{2027, time.January, day} }

func (d Date) midnight() time.Time { return time.Date(d.Year, d.Month, d.Day, 0, 0, 0, 0, time.UTC) }

func (d Date) plus(days int) Date {
	t := d.midnight().AddDate(0, 0, days)
	return Date{t.Year(), t.Month(), t.Day()}
}

// mentions reports whether there is an error, and it has each of these phrases.
func mentions(err error, phrases ...string) bool {
	return err != nil && !slices.ContainsFunc(phrases, func(phrase string) bool { return !strings.Contains(err.Error(), phrase) })
}

// blamesProvider reports whether the error picks out this provider, in its fields and in its words.
func blamesProvider(err error, providers []Provider, position int) bool {
	var invalid *InvalidProvider
	name := providers[position].Name
	return errors.As(err, &invalid) && invalid.Provider == position && invalid.Name == name &&
		strings.HasPrefix(err.Error(), fmt.Sprintf("invalid provider %d (%q): ", position, name))
}

// blamesRequest reports whether the error is about the request, and picks out no provider.
func blamesRequest(err error) bool {
	var invalid *InvalidProvider
	return err != nil && !errors.As(err, &invalid) && strings.HasPrefix(err.Error(), "invalid request: ")
}

// expectQuotes compares a line for each quote, and then for each provider that has none.
func expectQuotes(t *testing.T, request Request, providers []Provider, want ...string) {
	t.Helper()
	name := func(position int) string { return strings.Fields(providers[position].Name)[0] }
	comparison := must(Compare(request, providers))
	var got []string
	for _, q := range comparison.Quotes {
		if q.Accepted != q.Transfers[0].Accepted || q.Ready != q.Transfers[len(q.Transfers)-1].Ready {
			t.Errorf("a quote should be accepted with its first transfer, and ready with its last: got %+v", q)
		}
		var accepted, ready []string
		for _, transfer := range q.Transfers {
			accepted, ready = append(accepted, transfer.Accepted.brief()), append(ready, transfer.Ready.brief())
		}
		got = append(got, fmt.Sprintf("%s: %d of %d = %d, accepted %v, ready %v, collected %s, home %s with %v, %d late",
			name(q.Provider), len(q.Transfers), q.Transfers[0].Amount, q.Amount,
			accepted, ready, q.Collected.brief(), q.Arrives.brief(), q.Delivered, q.DaysLate))
	}
	for _, leftOut := range comparison.Unavailable {
		got = append(got, fmt.Sprintf("%s: %s", name(leftOut.Provider), leftOut.Reason))
	}
	if !slices.Equal(got, want) {
		t.Errorf("%+v: got\n%s", request, strings.Join(got, "\n"))
	}
}

// beyondLimits is the line that expectQuotes has for a provider that can't deliver enough.
func beyondLimits(name string) string { return name + ": " + string(BeyondLimits) }

// brief gives just the day of a date in January 2027, and any other date in full.
func (d Date) brief() string {
	if d == january(d.Day) {
		return strconv.Itoa(d.Day)
	}
	return d.String()
}

// transferOf is the transfer that a quote should list for this amount and these days.
func transferOf(t Tariff, amount int64, accepted, ready Date) Transfer {
	transfer := must(plainTransfer(t, amount))
	transfer.Accepted, transfer.Ready = accepted, ready
	return transfer
}
