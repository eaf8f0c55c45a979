// Package sample has the calls that the burst and memory tests both make. Nothing else uses it.
package sample

import (
	"encoding/json"
	"os"
	"reflect"
	"slices"
	"time"

	"remit/remit"
)

// The positions of the sample providers.
const Corniche, Dhow, Himal, Pocket = 0, 1, 2, 3

// Providers reads providers.json, for a test in a folder beside it.
func Providers() (all []remit.Provider) {
	must(0, json.Unmarshal(must(os.ReadFile("../providers.json")), &all))
	return all
}

// Request is the one that README.md tries.
func Request() remit.Request {
	return remit.Request{
		Need: must(remit.ParseRupees("50000")),
		Sent: must(remit.ParseDate("2027-01-07")),
		Due:  must(remit.ParseDate("2027-01-10")),
	}
}

// An Ending is one of the ways that a call can end, with a call that ends that way.
type Ending struct {
	Name  string
	Call  Call
	Fails bool
}

// Endings lists them all. Amounts are worked forward through the tariff, which has to take 1,393 and
// 2,564 riyals, and not 15.
func Endings(tariff remit.Tariff) []Ending {
	split, tooLate := Request(), Request()
	split.Need, split.MaxTransfers = must(remit.ParseRupees("185000")), 10
	tooLate.Due = must(remit.ParseDate("2083-09-26"))
	noRate, noSuchWeekday := Providers(), Providers()
	noRate[Himal].Tariff.Rate = remit.Rate{}
	noSuchWeekday[Himal].Schedule.PickupDays.Weekend = []time.Weekday{7}

	return []Ending{
		{"a comparison", Compare(Request(), Providers()), false},
		{"a comparison of splits", Compare(split, Providers()), false},
		{"an invalid request", Compare(tooLate, Providers()), true},
		{"a provider that the library refuses", Compare(Request(), noRate), true},
		{"a provider that Go can't convert", Compare(Request(), noSuchWeekday), true},
		{"an amount worked forward", WorkForward(tariff, 1393), false},
		{"a split worked forward", WorkForwardSplit(tariff, 2564, 2), false},
		{"an amount that can't be sent", WorkForward(tariff, 15), true},
		{"an invalid amount", WorkForward(tariff, 0), true},
	}
}

// A Call calls the library with the same arguments each time.
type Call func() Outcome

func Compare(request remit.Request, providers []remit.Provider) Call {
	return func() Outcome {
		comparison, err := remit.Compare(request, providers)
		return Outcome{Comparison: comparison, Err: err}
	}
}

func WorkForward(tariff remit.Tariff, amount int64) Call {
	return func() Outcome {
		breakdown, err := remit.WorkForward(tariff, amount)
		return Outcome{Breakdown: breakdown, Err: err}
	}
}

func WorkForwardSplit(tariff remit.Tariff, amount int64, count int) Call {
	return func() Outcome {
		breakdown, err := remit.WorkForwardSplit(tariff, amount, count)
		return Outcome{Breakdown: breakdown, Err: err}
	}
}

// An Outcome is all that a caller gets from one call.
type Outcome struct {
	Comparison remit.Comparison
	Breakdown  remit.Breakdown
	Err        error
}

// Equals compares the quotes by hand, since reflect.DeepEqual would take longer than the call that made them.
func (a Outcome) Equals(b Outcome) bool {
	sameQuote := func(a, b remit.Quote) bool {
		return a.Provider == b.Provider && a.Breakdown == b.Breakdown && a.Surplus == b.Surplus &&
			a.Timeline == b.Timeline && a.DaysLate == b.DaysLate && slices.Equal(a.Transfers, b.Transfers)
	}
	return slices.EqualFunc(a.Comparison.Quotes, b.Comparison.Quotes, sameQuote) &&
		slices.Equal(a.Comparison.Unavailable, b.Comparison.Unavailable) &&
		a.Breakdown == b.Breakdown && reflect.DeepEqual(a.Err, b.Err)
}

func must[T any](value T, err error) T {
	if err != nil {
		panic(err)
	}
	return value
}
