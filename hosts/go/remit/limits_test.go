package remit

import (
	"errors"
	"math/rand/v2"
	"strings"
	"testing"
	"time"
)

// The proofs are about valid input, so they can't notice a range that has shrunk, or a wrapper that
// makes an invalid number fit. The ends here are NOTES.md's, in units of the last decimal place.
func TestEachRangeHasItsOwnEndsAndNoMore(t *testing.T) {
	const mostRiyals, mostPaisa = 10_000_000, 1_000_000_000_000
	for _, c := range []struct {
		name      string
		low, high int64
		set       func(*Provider, int64)
	}{
		{"From", 1, mostRiyals, func(p *Provider, n int64) { p.Tariff.Bands[0].From = n }},
		{"To", 1, mostRiyals, func(p *Provider, n int64) { p.Tariff.Bands[0].To = n }},
		{"Flat", 0, mostRiyals * 100, func(p *Provider, n int64) { p.Tariff.Bands[0].Flat.units = n }},
		{"Percent", 0, 9999, func(p *Provider, n int64) { p.Tariff.Bands[0].Percent.units = n }},
		{"MinAmount", 1, mostRiyals, func(p *Provider, n int64) { p.Tariff.MinAmount = n }},
		{"MaxAmount", 1, mostRiyals, func(p *Provider, n int64) { p.Tariff.MaxAmount = n }},
		{"AmountStep", 0, 1000, func(p *Provider, n int64) { p.Tariff.AmountStep = n }},
		{"Rate", 1, 1_000_000_000, func(p *Provider, n int64) { p.Tariff.Rate.units = n }},
		{"PayoutStep", 0, mostPaisa, func(p *Provider, n int64) { p.Tariff.PayoutStep.units = n }},
		{"MaxPayout", 1, mostPaisa, func(p *Provider, n int64) { p.Tariff.MaxPayout = &Rupees{n} }},
		{"PickupFee", 0, mostPaisa, func(p *Provider, n int64) { p.Tariff.PickupFee.units = n }},
		{"TripCost", 0, mostPaisa, func(p *Provider, n int64) { p.Tariff.TripCost.units = n }},
		{"ProcessingDays", 0, 1 << 56, func(p *Provider, n int64) { p.Schedule.ProcessingDays = n }},
		{"TripDays", 0, 1 << 56, func(p *Provider, n int64) { p.Schedule.TripDays = n }},
		{"TransfersPerDay", 0, 100, func(p *Provider, n int64) { p.Schedule.TransfersPerDay = int(n) }},
	} {
		for n, isValid := range map[int64]bool{c.low - 1: false, c.low: true, c.high: true, c.high + 1: false} {
			alone := []Provider{{Tariff: unlimitedTariff()}}
			c.set(&alone[0], n)
			_, err := Compare(fridayRequest(), alone)
			if isValid && err != nil || !isValid && !blamesProvider(err, alone, 0) {
				t.Errorf("%s of %d: got %v", c.name, n, err)
			}
		}
	}
}

// Each sum of rupees here is too many paisa for 32 bits.
func TestLargeCostsAreCarriedWhole(t *testing.T) {
	tariff := unlimitedTariff()
	tariff.Bands[0].Flat = riyals("4000000.01")
	tariff.Rate, tariff.PayoutStep = must(ParseRate("999.999999")), rupees("700000000.07")
	tariff.PickupFee, tariff.TripCost = rupees("50000000.03"), rupees("60000000.05")
	limit := rupees("5600000000.56")
	tariff.MaxPayout = &limit
	request := fridayRequest()
	request.Need = rupees("5000000000")
	want := must(plainForward(tariff, 9_600_001, 1))
	quote := must(Compare(request, []Provider{{Tariff: tariff}})).Quotes[0]
	if quote.Breakdown != want || quote.Payout != limit || quote.Surplus != rupees("490000000.48") {
		t.Errorf("got %+v", quote)
	}

	// With one riyal less, nearly a whole step is lost in rounding.
	if got := must(WorkForward(tariff, 9_600_000)); got != must(plainForward(tariff, 9_600_000, 1)) {
		t.Errorf("got %+v", got)
	}
}

func TestAnAmountOutOfRangeIsAnErrorAndNotARefusal(t *testing.T) {
	for _, amount := range []int64{-1, 0, 10_000_001, 1<<32 + 1000} {
		var refusal Refusal
		if _, err := WorkForward(unlimitedTariff(), amount); err == nil || errors.As(err, &refusal) {
			t.Errorf("%d: got %v", amount, err)
		}
	}
}

// Go's time package would move most of these to a day nearby.
func TestADateThatDoesNotExistIsAnErrorWhereverItIs(t *testing.T) {
	for _, date := range []Date{{}, {2027, 2, 29}, {2100, 2, 29}, {2027, 4, 31}, {2027, 13, 1}, {2027, 1, 0}, {-1, 1, 1}, {10_000, 1, 1}} {
		closed := Calendar{Holidays: []Date{january(1), january(2), date}}
		sent, due := fridayRequest(), fridayRequest()
		sent.Sent, due.Due = date, date
		for _, c := range []struct {
			request  Request
			schedule Schedule
			want     string
		}{
			{sent, Schedule{}, "invalid request"},
			{due, Schedule{}, "invalid request"},
			{fridayRequest(), Schedule{BusinessDays: closed}, "invalid provider"},
			{fridayRequest(), Schedule{PickupDays: closed}, "invalid provider"},
		} {
			_, err := Compare(c.request, []Provider{{"", tieredTariff(), c.schedule}})
			if err == nil || !strings.HasPrefix(err.Error(), c.want) {
				t.Errorf("%+v: got %v", c, err)
			}
		}
	}
}

// A month in Bikram Sambat has up to 32 days, and the second Hijri month can have 30, so not all of their
// dates exist in the Gregorian calendar. Those need the same explanation as the rest.
func TestADateIsRefusedForItsYearJustOutside2000To2069WhereverItIs(t *testing.T) {
	for seed := range uint64(4000) {
		r := rand.New(rand.NewPCG(seed, 0))
		request, all := randomMarket(r)
		dates, owners := []*Date{&request.Sent, &request.Due}, map[*Date]int{}
		for i, provider := range all {
			for _, holidays := range [][]Date{provider.Schedule.BusinessDays.Holidays, provider.Schedule.PickupDays.Holidays} {
				for at := range holidays {
					dates, owners[&holidays[at]] = append(dates, &holidays[at]), i
				}
			}
		}
		date := oneOf(r, dates...)
		year := oneOf(r, r.IntN(2000), 1448, 1999, 2000, 2000+r.IntN(70), 2069, 2070, 2083, 2070+r.IntN(9000))
		*date = Date{year, time.Month(1 + r.IntN(12)), oneOf(r, 1, 1+r.IntN(28), 29+r.IntN(4))}
		isTooEarly, isTooLate, exists := year < 2000, year >= 2070, date.plus(0) == *date
		isExplained := func(err error) bool {
			return explainsHijri(err) == isTooEarly && explainsBikramSambat(err) == isTooLate
		}

		_, err := Compare(request, all)
		if !isExplained(err) || (err == nil) != (exists && !isTooEarly && !isTooLate) {
			t.Fatalf("seed %d: got %v for %v", seed, err, date)
		}
		owner, isHoliday := owners[date]
		if err != nil && (isHoliday && !blamesProvider(err, all, owner) || !isHoliday && !blamesRequest(err)) {
			t.Fatalf("seed %d: %v was blamed on the wrong part: %v", seed, date, err)
		}
		if _, err := ParseDate(date.String()); err != nil && !isExplained(err) {
			t.Fatalf("seed %d: got %v in reading %v", seed, err, date)
		}
	}
}

func TestAnInvalidProviderIsFoundAnywhereAndCanBeLeftOut(t *testing.T) {
	for at := range mixedProviders() {
		for _, weekend := range [][]time.Weekday{{-1, time.Friday}, {6, 5, 4, 3, 2, 1, 0}} {
			all := mixedProviders()
			all[at].Schedule.BusinessDays.Weekend = weekend
			if _, err := Compare(fridayRequest(), all); !blamesProvider(err, all, at) {
				t.Fatalf("%v in provider %d: got %v", weekend, at, err)
			}
			rest := must(Compare(fridayRequest(), append(all[:at], all[at+1:]...)))
			if len(rest.Quotes)+len(rest.Unavailable) != len(all)-1 {
				t.Errorf("without provider %d: got %+v", at, rest)
			}
		}
	}
}

func TestEveryBandOfALongListCounts(t *testing.T) {
	tariff := largeMarket(1, 300, 0)[0].Tariff
	for _, band := range tariff.Bands {
		if got, err := WorkForward(tariff, band.To); err != nil || got.FlatFee != band.Flat {
			t.Errorf("%+v: got %+v, %v", band, got, err)
		}
	}
}
