package remit

import (
	"cmp"
	"math/rand/v2"
	"reflect"
	"slices"
	"testing"
	"time"
)

// The proofs stop at the library's edge. This file checks what Go's callers get against a slow, plain
// version of README.md's rules, which tries every amount and walks through every day. It must never
// call the library, or the code that carries values to it.

// plainTransfer works out one transfer's lines, down to its pickup fee.
func plainTransfer(t Tariff, amount int64) (Transfer, error) {
	if amount < t.MinAmount {
		return Transfer{}, BelowMinimum
	}
	if amount > t.MaxAmount {
		return Transfer{}, AboveMaximum
	}
	if t.AmountStep != 0 && amount%t.AmountStep != 0 {
		return Transfer{}, NotAMultiple
	}
	at := slices.IndexFunc(t.Bands, func(b FeeBand) bool { return b.From <= amount && amount <= b.To })
	if at < 0 {
		return Transfer{}, NoFeeBand
	}
	band := t.Bands[at]
	percentFee := (amount*band.Percent.units + 99) / 100
	exchanged := amount*100 - band.Flat.units - percentFee
	converted := max(exchanged, 0) * t.Rate.units / 1_000_000
	payout := converted
	if step := t.PayoutStep.units; step != 0 {
		payout = converted / step * step
	}
	if t.MaxPayout != nil && payout > t.MaxPayout.units {
		return Transfer{}, PayoutTooLarge
	}
	return Transfer{
		Amount: amount, FlatFee: band.Flat, PercentFee: Riyals{percentFee}, Exchanged: Riyals{exchanged},
		Rate: t.Rate, Converted: Rupees{converted}, Rounding: Rupees{converted - payout}, Payout: Rupees{payout},
		PickupFee: t.PickupFee,
	}, nil
}

func plainForward(t Tariff, amount int64, count int) (Breakdown, error) {
	one, err := plainTransfer(t, amount)
	if err != nil {
		return Breakdown{}, err
	}
	sums := Breakdown{Rate: t.Rate, TripCost: t.TripCost}
	for range count {
		sums.Amount += one.Amount
		sums.FlatFee.units += one.FlatFee.units
		sums.PercentFee.units += one.PercentFee.units
		sums.Exchanged.units += one.Exchanged.units
		sums.Converted.units += one.Converted.units
		sums.Rounding.units += one.Rounding.units
		sums.Payout.units += one.Payout.units
		sums.PickupFee.units += one.PickupFee.units
	}
	sums.Delivered.units = sums.Payout.units - sums.PickupFee.units - sums.TripCost.units
	if sums.Delivered.units <= 0 {
		return Breakdown{}, NothingLeft
	}
	return sums, nil
}

func plainSmallest(t Tariff, need Rupees, count int) (int64, bool) {
	for amount := int64(1); amount <= t.MaxAmount; amount++ {
		if sums, err := plainForward(t, amount, count); err == nil && sums.Delivered.units >= need.units {
			return amount, true
		}
	}
	return 0, false
}

func firstOpen(c Calendar, day Date) Date {
	for slices.Contains(c.Weekend, day.midnight().Weekday()) || slices.Contains(c.Holidays, day) {
		day = day.plus(1)
	}
	return day
}

func plainQuote(request Request, provider Provider, position int, amount int64, count int) Quote {
	q := Quote{Provider: position, Breakdown: must(plainForward(provider.Tariff, amount, count))}
	q.Surplus = Rupees{q.Delivered.units - request.Need.units}

	s := provider.Schedule
	accepted, madeThatDay := firstOpen(s.BusinessDays, request.Sent), 0
	for range count {
		ready := accepted
		for range s.ProcessingDays {
			ready = firstOpen(s.BusinessDays, ready.plus(1))
		}
		q.Transfers = append(q.Transfers, transferOf(provider.Tariff, amount, accepted, ready))
		if madeThatDay++; madeThatDay == s.TransfersPerDay {
			accepted, madeThatDay = firstOpen(s.BusinessDays, accepted.plus(1)), 0
		}
	}

	q.Accepted, q.Ready = q.Transfers[0].Accepted, q.Transfers[count-1].Ready
	q.Collected = firstOpen(s.PickupDays, request.Sent.plus(int(s.TripDays)))
	for q.Collected.midnight().Before(q.Ready.midnight()) {
		q.Collected = firstOpen(s.PickupDays, q.Collected.plus(1))
	}
	q.Arrives = q.Collected.plus(int(s.TripDays))
	q.DaysLate = max(int(q.Arrives.midnight().Sub(request.Due.midnight())/(24*time.Hour)), 0)
	return q
}

// plainOrder compares two quotes by each rule of the ranking, in the order that they apply.
func plainOrder(a, b Quote) []int {
	return []int{
		cmp.Compare(a.DaysLate, b.DaysLate),
		cmp.Compare(a.Amount, b.Amount),
		cmp.Compare(len(a.Transfers), len(b.Transfers)),
		cmp.Compare(b.Delivered.units, a.Delivered.units),
		a.Arrives.midnight().Compare(b.Arrives.midnight()),
		cmp.Compare(a.Provider, b.Provider),
	}
}

func plainCompare(request Request, providers []Provider) (comparison Comparison) {
	byRank := func(a, b Quote) int { return cmp.Or(plainOrder(a, b)...) }
	for i, provider := range providers {
		var options []Quote
		for count := 1; count == 1 || count <= request.MaxTransfers && provider.Schedule.TransfersPerDay > 0; count++ {
			if amount, ok := plainSmallest(provider.Tariff, request.Need, count); ok {
				options = append(options, plainQuote(request, provider, i, amount, count))
			}
		}
		if len(options) == 0 {
			comparison.Unavailable = append(comparison.Unavailable, Unavailable{i, BeyondLimits})
			continue
		}
		comparison.Quotes = append(comparison.Quotes, slices.MinFunc(options, byRank))
	}
	slices.SortFunc(comparison.Quotes, byRank)
	return comparison
}

func TestCompareAgreesWithAPlainVersion(t *testing.T) {
	markets := slices.Concat(
		slices.Repeat([]marketFeatures{{}}, 2000),
		slices.Repeat([]marketFeatures{{splits: true}}, 1000),
		slices.Repeat([]marketFeatures{{splits: true, noFees: true}}, 1000),
		slices.Repeat([]marketFeatures{{steps: true}}, 2000),
		slices.Repeat([]marketFeatures{{steps: true, splits: true}}, 1000),
		slices.Repeat([]marketFeatures{{steps: true, splits: true, noFees: true}}, 1000),
	)
	var decidedBy [6]int
	var quotesByCount [10]int
	for seed, features := range markets {
		// Each side gets its own copy, in case the code under test changes what it's given.
		request, providers := seededMarket(uint64(seed), features)
		_, untouched := seededMarket(uint64(seed), features)
		want := plainCompare(request, untouched)
		if got, err := Compare(request, providers); err != nil || !reflect.DeepEqual(got, want) {
			t.Fatalf("seed %d: %+v\nfrom %+v\ngot  %+v, %v\nwant %+v", seed, request, untouched, got, err, want)
		}
		if !reflect.DeepEqual(providers, untouched) {
			t.Fatalf("seed %d: the caller's providers were changed", seed)
		}
		for i := 1; i < len(want.Quotes); i++ {
			rules := plainOrder(want.Quotes[i-1], want.Quotes[i])
			decidedBy[slices.Index(rules, -1)]++
		}
		for _, quote := range want.Quotes {
			quotesByCount[len(quote.Transfers)-1]++
		}
	}
	if slices.Min(quotesByCount[:]) < 20 {
		t.Errorf("some count of transfers was hardly quoted: %v", quotesByCount)
	}
	if slices.Min(decidedBy[:]) < 100 {
		t.Errorf("some rule of the ranking was hardly tried: %v", decidedBy)
	}
}

func TestWorkingForwardAgreesWithAPlainVersion(t *testing.T) {
	for _, c := range []struct {
		name          string
		mostTransfers int
		forward       func(tariff Tariff, amount int64, count int) (Breakdown, error)
	}{
		{"WorkForward", 1, func(tariff Tariff, amount int64, _ int) (Breakdown, error) { return WorkForward(tariff, amount) }},
		{"WorkForwardSplit", 10, WorkForwardSplit},
	} {
		outcomes := map[error]int{}
		for seed := range uint64(400) {
			r := rand.New(rand.NewPCG(seed, 0))
			tariff := randomTariff(r)
			if seed >= 200 {
				tariff.AmountStep = randomStep(r)
			}
			for amount := int64(1); amount <= tariff.MaxAmount+1; amount++ {
				count := 1 + r.IntN(c.mostTransfers)
				want, wantErr := plainForward(tariff, amount, count)
				if got, err := c.forward(tariff, amount, count); got != want || err != wantErr {
					t.Fatalf("%s, seed %d: %d of %d through %+v\ngot  %+v, %v\nwant %+v, %v",
						c.name, seed, count, amount, tariff, got, err, want, wantErr)
				}
				outcomes[wantErr]++
			}
		}
		if len(outcomes) != 7 {
			t.Errorf("%s: success or some refusal was never tried: %v", c.name, outcomes)
		}
	}
}
