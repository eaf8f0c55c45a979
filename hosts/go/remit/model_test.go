package remit

import (
	"cmp"
	"math/rand/v2"
	"reflect"
	"slices"
	"testing"
	"time"
)

// The proofs stop at the library's edge. This file checks what Go's callers get against a slow, plain
// version of README.md's rules, which tries every amount and walks through every day. It must never
// call the library, or the code that carries values to it.

// plainTransfer works out one transfer's lines, down to its pickup fee.
func plainTransfer(t Tariff, amount int64) (Breakdown, error) {
	if amount < t.MinAmount {
		return Breakdown{}, BelowMinimum
	}
	if amount > t.MaxAmount {
		return Breakdown{}, AboveMaximum
	}
	at := slices.IndexFunc(t.Bands, func(b FeeBand) bool { return b.From <= amount && amount <= b.To })
	if at < 0 {
		return Breakdown{}, NoFeeBand
	}
	band := t.Bands[at]
	percentFee := (amount*band.Percent.units + 99) / 100
	exchanged := amount*100 - band.Flat.units - percentFee
	converted := max(exchanged, 0) * t.Rate.units / 1_000_000
	payout := converted
	if step := t.PayoutStep.units; step != 0 {
		payout = converted / step * step
	}
	if t.MaxPayout != nil && payout > t.MaxPayout.units {
		return Breakdown{}, PayoutTooLarge
	}
	return Breakdown{
		Amount: amount, FlatFee: band.Flat, PercentFee: Riyals{percentFee}, Exchanged: Riyals{exchanged},
		Rate: t.Rate, Converted: Rupees{converted}, Rounding: Rupees{converted - payout}, Payout: Rupees{payout},
		PickupFee: t.PickupFee,
	}, nil
}

func plainForward(t Tariff, amount int64, count int) (Breakdown, error) {
	one, err := plainTransfer(t, amount)
	if err != nil {
		return Breakdown{}, err
	}
	sums := Breakdown{Rate: t.Rate, TripCost: t.TripCost}
	for range count {
		sums.Amount += one.Amount
		sums.FlatFee.units += one.FlatFee.units
		sums.PercentFee.units += one.PercentFee.units
		sums.Exchanged.units += one.Exchanged.units
		sums.Converted.units += one.Converted.units
		sums.Rounding.units += one.Rounding.units
		sums.Payout.units += one.Payout.units
		sums.PickupFee.units += one.PickupFee.units
	}
	sums.Delivered.units = sums.Payout.units - sums.PickupFee.units - sums.TripCost.units
	if sums.Delivered.units <= 0 {
		return Breakdown{}, NothingLeft
	}
	return sums, nil
}

func plainSmallest(t Tariff, need Rupees) (Breakdown, bool) {
	for amount := int64(1); amount <= t.MaxAmount; amount++ {
		if lines, err := plainForward(t, amount, 1); err == nil && lines.Delivered.units >= need.units {
			return lines, true
		}
	}
	return Breakdown{}, false
}

func plainTimeline(s Schedule, sent Date) Timeline {
	firstOpen := func(c Calendar, day Date) Date {
		for slices.Contains(c.Weekend, day.midnight().Weekday()) || slices.Contains(c.Holidays, day) {
			day = day.plus(1)
		}
		return day
	}
	accepted := firstOpen(s.BusinessDays, sent)
	ready := accepted
	for range s.ProcessingDays {
		ready = firstOpen(s.BusinessDays, ready.plus(1))
	}
	collected := firstOpen(s.PickupDays, sent.plus(int(s.TripDays)))
	for collected.midnight().Before(ready.midnight()) {
		collected = firstOpen(s.PickupDays, collected.plus(1))
	}
	return Timeline{accepted, ready, collected, collected.plus(int(s.TripDays))}
}

// plainOrder compares two quotes by each rule of the ranking, in the order that they apply.
func plainOrder(a, b Quote) []int {
	return []int{
		cmp.Compare(a.DaysLate, b.DaysLate),
		cmp.Compare(a.Amount, b.Amount),
		cmp.Compare(b.Delivered.units, a.Delivered.units),
		a.Arrives.midnight().Compare(b.Arrives.midnight()),
		cmp.Compare(a.Provider, b.Provider),
	}
}

func plainCompare(request Request, providers []Provider) (comparison Comparison) {
	for i, provider := range providers {
		lines, ok := plainSmallest(provider.Tariff, request.Need)
		if !ok {
			comparison.Unavailable = append(comparison.Unavailable, Unavailable{i, BeyondLimits})
			continue
		}
		dates := plainTimeline(provider.Schedule, request.Sent)
		late := max(int(dates.Arrives.midnight().Sub(request.Due.midnight())/(24*time.Hour)), 0)
		surplus := Rupees{lines.Delivered.units - request.Need.units}
		comparison.Quotes = append(comparison.Quotes, Quote{i, lines, surplus, dates, late})
	}
	slices.SortFunc(comparison.Quotes, func(a, b Quote) int { return cmp.Or(plainOrder(a, b)...) })
	return comparison
}

func oneOf[T any](r *rand.Rand, choices ...T) T { return choices[r.IntN(len(choices))] }

// The amounts are small, so that trying each of them is quick.
func randomTariff(r *rand.Rand) Tariff {
	t := Tariff{
		MinAmount: 1 + r.Int64N(40), MaxAmount: 40 + r.Int64N(260),
		Rate:       Rate{30_000_000 + r.Int64N(15_000_000)},
		PayoutStep: Rupees{oneOf[int64](r, 0, 1, 25, 100, 1000, 10_000)},
		PickupFee:  Rupees{oneOf(r, 0, r.Int64N(10_000))},
		TripCost:   Rupees{oneOf(r, 0, r.Int64N(40_000))},
	}
	if r.IntN(3) == 0 {
		t.MaxPayout = &Rupees{1 + r.Int64N(800_000)}
	}
	from := int64(1)
	for range r.IntN(12) {
		band := FeeBand{from, from + r.Int64N(60), Riyals{r.Int64N(3000)}, Percent{oneOf(r, 0, r.Int64N(500), r.Int64N(10_000))}}
		t.Bands = slices.Insert(t.Bands, r.IntN(len(t.Bands)+1), band)
		from = band.To + 1 + oneOf[int64](r, 0, 0, 0, 1, 15)
	}
	return t
}

func randomCalendar(r *rand.Rand, near Date) (c Calendar) {
	for range oneOf(r, 0, 1, 2, 6) {
		c.Weekend = append(c.Weekend, time.Weekday(r.IntN(7)))
	}
	for range oneOf(r, 0, 1, 3, 15) {
		// Some are on the same day of another year, and mustn't count.
		c.Holidays = append(c.Holidays, near.plus(r.IntN(20)-2+oneOf(r, 0, 0, 0, 365, -365)))
	}
	return c
}

func randomSchedule(r *rand.Rand, near Date) Schedule {
	perDay := oneOf(r, 0, 1, 1, 2, 3, 100)
	return Schedule{randomCalendar(r, near), r.Int64N(5), randomCalendar(r, near), r.Int64N(4), perDay}
}

func randomMarket(r *rand.Rand) (Request, []Provider) {
	// The ends of a year and of February are near, in leap years and others, and so is day 0.
	sent := oneOf(r, january(7), Date{2027, 12, 20}, Date{2028, 2, 20}, Date{1900, 2, 20}, Date{1969, 12, 20}).plus(r.IntN(12))
	request := Request{Need: Rupees{1 + r.Int64N(500_000)}, Sent: sent, Due: sent.plus(r.IntN(16) - 2)}

	// Providers share a few tariffs, with small changes in the fare, so that prices often tie.
	tariffs := []Tariff{randomTariff(r), randomTariff(r), randomTariff(r)}
	providers := make([]Provider, oneOf(r, 0, 1, 2, 5, 10, 40))
	for i := range providers {
		tariff := oneOf(r, tariffs...)
		tariff.TripCost.units += oneOf[int64](r, 0, 0, 1, 500)
		schedule := randomSchedule(r, sent)
		providers[i] = Provider{"", tariff, schedule}
	}
	return request, providers
}

func TestCompareAgreesWithAPlainVersion(t *testing.T) {
	var decidedBy [5]int
	for seed := range uint64(2000) {
		// Each side gets its own copy, in case the code under test changes what it's given.
		request, providers := randomMarket(rand.New(rand.NewPCG(seed, 0)))
		_, untouched := randomMarket(rand.New(rand.NewPCG(seed, 0)))
		want := plainCompare(request, untouched)
		if got, err := Compare(request, providers); err != nil || !reflect.DeepEqual(got, want) {
			t.Fatalf("seed %d: %+v\nfrom %+v\ngot  %+v, %v\nwant %+v", seed, request, untouched, got, err, want)
		}
		if !reflect.DeepEqual(providers, untouched) {
			t.Fatalf("seed %d: the caller's providers were changed", seed)
		}
		for i := 1; i < len(want.Quotes); i++ {
			rules := plainOrder(want.Quotes[i-1], want.Quotes[i])
			decidedBy[slices.Index(rules, -1)]++
		}
	}
	if slices.Min(decidedBy[:]) < 100 {
		t.Errorf("some rule of the ranking was hardly tried: %v", decidedBy)
	}
}

func TestWorkForwardAgreesWithAPlainVersion(t *testing.T) {
	outcomes := map[error]int{}
	for seed := range uint64(200) {
		tariff := randomTariff(rand.New(rand.NewPCG(seed, 0)))
		for amount := int64(1); amount <= tariff.MaxAmount+1; amount++ {
			want, wantErr := plainForward(tariff, amount, 1)
			if got, err := WorkForward(tariff, amount); got != want || err != wantErr {
				t.Fatalf("seed %d: %d through %+v\ngot  %+v, %v\nwant %+v, %v", seed, amount, tariff, got, err, want, wantErr)
			}
			outcomes[wantErr]++
		}
	}
	if len(outcomes) != 6 {
		t.Errorf("success or some refusal was never tried: %v", outcomes)
	}
}

func TestWorkForwardSplitAgreesWithAPlainVersion(t *testing.T) {
	outcomes := map[error]int{}
	for seed := range uint64(200) {
		r := rand.New(rand.NewPCG(seed, 0))
		tariff := randomTariff(r)
		for amount := int64(1); amount <= tariff.MaxAmount+1; amount++ {
			count := 1 + r.IntN(10)
			want, wantErr := plainForward(tariff, amount, count)
			if got, err := WorkForwardSplit(tariff, amount, count); got != want || err != wantErr {
				t.Fatalf("seed %d: %d of %d through %+v\ngot  %+v, %v\nwant %+v, %v", seed, count, amount, tariff, got, err, want, wantErr)
			}
			outcomes[wantErr]++
		}
	}
	if len(outcomes) != 6 {
		t.Errorf("success or some refusal was never tried: %v", outcomes)
	}
}
