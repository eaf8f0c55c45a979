package remit

import (
	"errors"
	"strings"
	"testing"
	"time"
)

// This file tests which values are valid, and the error for one that isn't. Years are in years_test.go.

// The proofs are about valid input, so they can't notice a range that has shrunk, or a wrapper that
// makes an invalid number fit. The ends here are NOTES.md's, in units of the last decimal place.
func TestEachRangeHasItsOwnEndsAndNoMore(t *testing.T) {
	const mostRiyals, mostPaisa = 10_000_000, 1_000_000_000_000
	for _, c := range []struct {
		name      string
		low, high int64
		set       func(*Provider, int64)
	}{
		{"From", 1, mostRiyals, func(p *Provider, n int64) { p.Tariff.Bands[0].From = n }},
		{"To", 1, mostRiyals, func(p *Provider, n int64) { p.Tariff.Bands[0].To = n }},
		{"Flat", 0, mostRiyals * 100, func(p *Provider, n int64) { p.Tariff.Bands[0].Flat.units = n }},
		{"Percent", 0, 9999, func(p *Provider, n int64) { p.Tariff.Bands[0].Percent.units = n }},
		{"MinAmount", 1, mostRiyals, func(p *Provider, n int64) { p.Tariff.MinAmount = n }},
		{"MaxAmount", 1, mostRiyals, func(p *Provider, n int64) { p.Tariff.MaxAmount = n }},
		{"AmountStep", 0, 1000, func(p *Provider, n int64) { p.Tariff.AmountStep = n }},
		{"Rate", 1, 1_000_000_000, func(p *Provider, n int64) { p.Tariff.Rate.units = n }},
		{"PayoutStep", 0, mostPaisa, func(p *Provider, n int64) { p.Tariff.PayoutStep.units = n }},
		{"MaxPayout", 1, mostPaisa, func(p *Provider, n int64) { p.Tariff.MaxPayout = &Rupees{n} }},
		{"PickupFee", 0, mostPaisa, func(p *Provider, n int64) { p.Tariff.PickupFee.units = n }},
		{"TripCost", 0, mostPaisa, func(p *Provider, n int64) { p.Tariff.TripCost.units = n }},
		{"ProcessingDays", 0, 1 << 56, func(p *Provider, n int64) { p.Schedule.ProcessingDays = n }},
		{"TripDays", 0, 1 << 56, func(p *Provider, n int64) { p.Schedule.TripDays = n }},
		{"TransfersPerDay", 0, 100, func(p *Provider, n int64) { p.Schedule.TransfersPerDay = int(n) }},
	} {
		for n, isValid := range map[int64]bool{c.low - 1: false, c.low: true, c.high: true, c.high + 1: false} {
			alone := []Provider{{Tariff: unlimitedTariff()}}
			c.set(&alone[0], n)
			_, err := Compare(fridayRequest(), alone)
			if isValid && err != nil || !isValid && !blamesProvider(err, alone, 0) {
				t.Errorf("%s of %d: got %v", c.name, n, err)
			}
		}
	}
}

func TestAnInvalidProvidersErrorSaysWhichRuleItBroke(t *testing.T) {
	for want, spoil := range map[string]func(*Provider){
		"valid Rate":     func(p *Provider) { p.Tariff.Rate = Rate{} },
		"valid Size":     func(p *Provider) { p.Schedule.ProcessingDays = -1 },
		"valid Date":     func(p *Provider) { p.Schedule.PickupDays.Holidays = []Date{{2027, 2, 29}} },
		"Weekday":        func(p *Provider) { p.Schedule.PickupDays.Weekend = []time.Weekday{7} },
		"valid Calendar": func(p *Provider) { p.Schedule.PickupDays.Weekend = []time.Weekday{0, 1, 2, 3, 4, 5, 6} },
	} {
		all := mixedProviders()
		spoil(&all[2])
		if _, err := Compare(fridayRequest(), all); !blamesProvider(err, all, 2) || !mentions(err, want) {
			t.Errorf("%s: got %v", want, err)
		}
	}
}

func TestADailyCountOutOfRangeMakesItsProviderInvalid(t *testing.T) {
	for _, perDay := range []int{-1, 101, 1 << 32} {
		request, all := sample(t)
		all[himal].Schedule.TransfersPerDay = perDay
		if _, err := Compare(request, all); !blamesProvider(err, all, himal) || !mentions(err, "TransfersPerDay") {
			t.Errorf("%d: got %v", perDay, err)
		}
	}
}

func TestAStepOutOfRangeMakesItsProviderInvalid(t *testing.T) {
	request, all := sample(t)
	all[himal].Tariff.AmountStep = 1000
	expectQuotes(t, request, []Provider{all[himal]},
		"Himal: 1 of 2000 = 2000, accepted [7], ready [9], collected 10, home 10 with 72000.00, 0 late")

	for _, step := range []int64{-1, 1001, 1<<32 + 10} {
		all[himal].Tariff.AmountStep = step
		if _, err := Compare(request, all); !blamesProvider(err, all, himal) || !mentions(err, "AmountStep") {
			t.Errorf("%d: got %v", step, err)
		}
		var refusal Refusal
		if _, err := WorkForward(all[himal].Tariff, 1001); err == nil || errors.As(err, &refusal) {
			t.Errorf("%d, working forward: got %v", step, err)
		}
	}
}

func TestAnInvalidRequestIsAnError(t *testing.T) {
	for _, request := range []Request{
		{Sent: january(8), Due: january(12)},
		{Need: rupees("10000000000.01"), Sent: january(8), Due: january(12)},
		{Need: rupees("100"), Sent: january(8)},
	} {
		if _, err := Compare(request, mixedProviders()); !blamesRequest(err) {
			t.Errorf("%+v: got %v", request, err)
		}
	}
}

func TestMaxTransfersOutOfRangeIsAnInvalidRequest(t *testing.T) {
	request, all := sample(t)
	for _, request.MaxTransfers = range []int{-1, 11, 1<<32 + 2} {
		for _, listed := range [][]Provider{all, nil} {
			if _, err := Compare(request, listed); !blamesRequest(err) {
				t.Errorf("%d with %d providers: got %v", request.MaxTransfers, len(listed), err)
			}
		}
	}
}

// Go's time package would move most of these to a day nearby.
func TestADateThatDoesNotExistIsAnErrorWhereverItIs(t *testing.T) {
	for _, date := range []Date{{}, {2027, 2, 29}, {2100, 2, 29}, {2027, 4, 31}, {2027, 13, 1}, {2027, 1, 0}, {-1, 1, 1}, {10_000, 1, 1}} {
		closed := Calendar{Holidays: []Date{january(1), january(2), date}}
		sent, due := fridayRequest(), fridayRequest()
		sent.Sent, due.Due = date, date
		for _, c := range []struct {
			request  Request
			schedule Schedule
			want     string
		}{
			{sent, Schedule{}, "invalid request"},
			{due, Schedule{}, "invalid request"},
			{fridayRequest(), Schedule{BusinessDays: closed}, "invalid provider"},
			{fridayRequest(), Schedule{PickupDays: closed}, "invalid provider"},
		} {
			_, err := Compare(c.request, []Provider{{"", tieredTariff(), c.schedule}})
			if err == nil || !strings.HasPrefix(err.Error(), c.want) {
				t.Errorf("%+v: got %v", c, err)
			}
		}
	}
}

func TestAnInvalidTariffIsAnError(t *testing.T) {
	for want, spoil := range map[string]func(*Tariff){
		"valid NonOverlappingBands": func(t *Tariff) { t.Bands[2].From = 1000 },
		"from <= to":                func(t *Tariff) { t.Bands[2].To = 3099 },
		"min_amount <= max_amount":  func(t *Tariff) { t.MinAmount = 5001 },
		"valid Rate":                func(t *Tariff) { t.Rate = Rate{} },
		"valid Percent":             func(t *Tariff) { t.Bands[0].Percent = must(ParsePercent("100")) },
	} {
		tariff := tieredTariff()
		spoil(&tariff)
		if _, err := WorkForward(tariff, 1401); !mentions(err, want) {
			t.Errorf("%s: got %v", want, err)
		}
	}
}

func TestAnAmountOutOfRangeIsAnErrorAndNotARefusal(t *testing.T) {
	for _, amount := range []int64{-1, 0, 10_000_001, 1<<32 + 1000} {
		var refusal Refusal
		if _, err := WorkForward(unlimitedTariff(), amount); err == nil || errors.As(err, &refusal) {
			t.Errorf("%d: got %v", amount, err)
		}
	}
}

func TestACountOutOfRangeIsAnErrorAndNotARefusal(t *testing.T) {
	for _, count := range []int{-1, 0, 11, 1<<32 + 2} {
		var refusal Refusal
		if _, err := WorkForwardSplit(unlimitedTariff(), 1000, count); err == nil || errors.As(err, &refusal) {
			t.Errorf("%d: got %v", count, err)
		}
	}
}
