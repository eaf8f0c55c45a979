package remit

import (
	"cmp"
	"math/rand/v2"
	"reflect"
	"slices"
	"testing"
	"time"
)

// The proofs stop at the library's edge. This file checks what Go's callers get against a slow, plain
// version of README.md's rules, which tries every amount and walks through every day. It must never
// call the library, or the code that carries values to it.

// plainTransfer works out one transfer's lines, down to its pickup fee.
func plainTransfer(t Tariff, amount int64) (Transfer, error) {
	if amount < t.MinAmount {
		return Transfer{}, BelowMinimum
	}
	if amount > t.MaxAmount {
		return Transfer{}, AboveMaximum
	}
	if t.AmountStep != 0 && amount%t.AmountStep != 0 {
		return Transfer{}, NotAMultiple
	}
	at := slices.IndexFunc(t.Bands, func(b FeeBand) bool { return b.From <= amount && amount <= b.To })
	if at < 0 {
		return Transfer{}, NoFeeBand
	}
	band := t.Bands[at]
	percentFee := (amount*band.Percent.units + 99) / 100
	exchanged := amount*100 - band.Flat.units - percentFee
	converted := max(exchanged, 0) * t.Rate.units / 1_000_000
	payout := converted
	if step := t.PayoutStep.units; step != 0 {
		payout = converted / step * step
	}
	if t.MaxPayout != nil && payout > t.MaxPayout.units {
		return Transfer{}, PayoutTooLarge
	}
	return Transfer{
		Amount: amount, FlatFee: band.Flat, PercentFee: Riyals{percentFee}, Exchanged: Riyals{exchanged},
		Rate: t.Rate, Converted: Rupees{converted}, Rounding: Rupees{converted - payout}, Payout: Rupees{payout},
		PickupFee: t.PickupFee,
	}, nil
}

func plainForward(t Tariff, amount int64, count int) (Breakdown, error) {
	one, err := plainTransfer(t, amount)
	if err != nil {
		return Breakdown{}, err
	}
	sums := Breakdown{Rate: t.Rate, TripCost: t.TripCost}
	for range count {
		sums.Amount += one.Amount
		sums.FlatFee.units += one.FlatFee.units
		sums.PercentFee.units += one.PercentFee.units
		sums.Exchanged.units += one.Exchanged.units
		sums.Converted.units += one.Converted.units
		sums.Rounding.units += one.Rounding.units
		sums.Payout.units += one.Payout.units
		sums.PickupFee.units += one.PickupFee.units
	}
	sums.Delivered.units = sums.Payout.units - sums.PickupFee.units - sums.TripCost.units
	if sums.Delivered.units <= 0 {
		return Breakdown{}, NothingLeft
	}
	return sums, nil
}

func plainSmallest(t Tariff, need Rupees, count int) (int64, bool) {
	for amount := int64(1); amount <= t.MaxAmount; amount++ {
		if sums, err := plainForward(t, amount, count); err == nil && sums.Delivered.units >= need.units {
			return amount, true
		}
	}
	return 0, false
}

func firstOpen(c Calendar, day Date) Date {
	for slices.Contains(c.Weekend, day.midnight().Weekday()) || slices.Contains(c.Holidays, day) {
		day = day.plus(1)
	}
	return day
}

func plainQuote(request Request, provider Provider, position int, amount int64, count int) Quote {
	q := Quote{Provider: position, Breakdown: must(plainForward(provider.Tariff, amount, count))}
	q.Surplus = Rupees{q.Delivered.units - request.Need.units}

	s := provider.Schedule
	accepted, madeThatDay := firstOpen(s.BusinessDays, request.Sent), 0
	for range count {
		ready := accepted
		for range s.ProcessingDays {
			ready = firstOpen(s.BusinessDays, ready.plus(1))
		}
		q.Transfers = append(q.Transfers, transferOf(provider.Tariff, amount, accepted, ready))
		if madeThatDay++; madeThatDay == s.TransfersPerDay {
			accepted, madeThatDay = firstOpen(s.BusinessDays, accepted.plus(1)), 0
		}
	}

	q.Accepted, q.Ready = q.Transfers[0].Accepted, q.Transfers[count-1].Ready
	q.Collected = firstOpen(s.PickupDays, request.Sent.plus(int(s.TripDays)))
	for q.Collected.midnight().Before(q.Ready.midnight()) {
		q.Collected = firstOpen(s.PickupDays, q.Collected.plus(1))
	}
	q.Arrives = q.Collected.plus(int(s.TripDays))
	q.DaysLate = max(int(q.Arrives.midnight().Sub(request.Due.midnight())/(24*time.Hour)), 0)
	return q
}

// plainOrder compares two quotes by each rule of the ranking, in the order that they apply.
func plainOrder(a, b Quote) []int {
	return []int{
		cmp.Compare(a.DaysLate, b.DaysLate),
		cmp.Compare(a.Amount, b.Amount),
		cmp.Compare(len(a.Transfers), len(b.Transfers)),
		cmp.Compare(b.Delivered.units, a.Delivered.units),
		a.Arrives.midnight().Compare(b.Arrives.midnight()),
		cmp.Compare(a.Provider, b.Provider),
	}
}

func plainCompare(request Request, providers []Provider) (comparison Comparison) {
	byRank := func(a, b Quote) int { return cmp.Or(plainOrder(a, b)...) }
	for i, provider := range providers {
		var options []Quote
		for count := 1; count == 1 || count <= request.MaxTransfers && provider.Schedule.TransfersPerDay > 0; count++ {
			if amount, ok := plainSmallest(provider.Tariff, request.Need, count); ok {
				options = append(options, plainQuote(request, provider, i, amount, count))
			}
		}
		if len(options) == 0 {
			comparison.Unavailable = append(comparison.Unavailable, Unavailable{i, BeyondLimits})
			continue
		}
		comparison.Quotes = append(comparison.Quotes, slices.MinFunc(options, byRank))
	}
	slices.SortFunc(comparison.Quotes, byRank)
	return comparison
}

func oneOf[T any](r *rand.Rand, choices ...T) T { return choices[r.IntN(len(choices))] }

// The amounts are small, so that trying each of them is quick.
func randomTariff(r *rand.Rand) Tariff {
	t := Tariff{
		MinAmount: 1 + r.Int64N(40), MaxAmount: 40 + r.Int64N(260),
		Rate:       Rate{30_000_000 + r.Int64N(15_000_000)},
		PayoutStep: Rupees{oneOf[int64](r, 0, 1, 25, 100, 1000, 10_000)},
		PickupFee:  Rupees{oneOf(r, 0, r.Int64N(10_000))},
		TripCost:   Rupees{oneOf(r, 0, r.Int64N(40_000))},
	}
	if r.IntN(3) == 0 {
		t.MaxPayout = &Rupees{1 + r.Int64N(800_000)}
	}
	from := int64(1)
	for range r.IntN(12) {
		band := FeeBand{from, from + r.Int64N(60), Riyals{r.Int64N(3000)}, Percent{oneOf(r, 0, r.Int64N(500), r.Int64N(10_000))}}
		t.Bands = slices.Insert(t.Bands, r.IntN(len(t.Bands)+1), band)
		from = band.To + 1 + oneOf[int64](r, 0, 0, 0, 1, 15)
	}
	return t
}

func randomCalendar(r *rand.Rand, near Date) (c Calendar) {
	for range oneOf(r, 0, 1, 2, 6) {
		c.Weekend = append(c.Weekend, time.Weekday(r.IntN(7)))
	}
	for range oneOf(r, 0, 1, 3, 15) {
		// Some are on the same day of another year, and mustn't count.
		if holiday := near.plus(r.IntN(20) - 2 + oneOf(r, 0, 0, 0, 365, -365)); holiday.Year >= 2000 {
			c.Holidays = append(c.Holidays, holiday)
		}
	}
	return c
}

func randomSchedule(r *rand.Rand, near Date) Schedule {
	perDay := oneOf(r, 0, 1, 1, 2, 3, 100)
	return Schedule{randomCalendar(r, near), r.Int64N(5), randomCalendar(r, near), r.Int64N(4), perDay}
}

func randomMarket(r *rand.Rand) (Request, []Provider) {
	// The ends of a year and of February are near, in leap years and others, and so is the first day allowed.
	sent := oneOf(r, january(7), Date{2027, 12, 20}, Date{2028, 2, 20}, Date{2000, 2, 20}, Date{2000, 1, 3}).plus(r.IntN(12))
	request := Request{Need: Rupees{1 + r.Int64N(500_000)}, Sent: sent, Due: sent.plus(r.IntN(16) - 2)}

	// Providers share a few tariffs, with small changes in the fare, so that prices often tie.
	tariffs := []Tariff{randomTariff(r), randomTariff(r), randomTariff(r)}
	providers := make([]Provider, oneOf(r, 0, 1, 2, 5, 10, 40))
	for i := range providers {
		tariff := oneOf(r, tariffs...)
		tariff.TripCost.units += oneOf[int64](r, 0, 0, 1, 500)
		schedule := randomSchedule(r, sent)
		providers[i] = Provider{"", tariff, schedule}
	}
	return request, providers
}

// randomStep is a common note, or a number that has nothing to do with the tariff's other figures.
func randomStep(r *rand.Rand) int64 {
	return oneOf(r, 0, 1, 5, 10, 50, 2+r.Int64N(60), 1+r.Int64N(1000))
}

// seededMarket allows splits for every other seed, and then often needs more than one transfer can carry.
// From seed 4,000 on, its providers have steps.
func seededMarket(seed uint64) (Request, []Provider) {
	r := rand.New(rand.NewPCG(seed/2, 0))
	request, providers := randomMarket(r)
	if seed%2 == 1 {
		request.MaxTransfers = 1 + r.IntN(10)
		request.Need.units += oneOf(r, 0, r.Int64N(4_000_000))
	}
	if seed%4 == 1 {
		// With no flat fee, providers whose limits differ often tie on the total but not on the count.
		for i := range providers {
			providers[i].Tariff.Bands = []FeeBand{{From: 1, To: 300}}
			providers[i].Tariff.MaxAmount = 40 + r.Int64N(260)
		}
	}
	if seed >= 4000 {
		for i := range providers {
			providers[i].Tariff.AmountStep = randomStep(r)
		}
	}
	return request, providers
}

func TestCompareAgreesWithAPlainVersion(t *testing.T) {
	var decidedBy [6]int
	var quotesByCount [10]int
	for seed := range uint64(8000) {
		// Each side gets its own copy, in case the code under test changes what it's given.
		request, providers := seededMarket(seed)
		_, untouched := seededMarket(seed)
		want := plainCompare(request, untouched)
		if got, err := Compare(request, providers); err != nil || !reflect.DeepEqual(got, want) {
			t.Fatalf("seed %d: %+v\nfrom %+v\ngot  %+v, %v\nwant %+v", seed, request, untouched, got, err, want)
		}
		if !reflect.DeepEqual(providers, untouched) {
			t.Fatalf("seed %d: the caller's providers were changed", seed)
		}
		for i := 1; i < len(want.Quotes); i++ {
			rules := plainOrder(want.Quotes[i-1], want.Quotes[i])
			decidedBy[slices.Index(rules, -1)]++
		}
		for _, quote := range want.Quotes {
			quotesByCount[len(quote.Transfers)-1]++
		}
	}
	if slices.Min(quotesByCount[:]) < 20 {
		t.Errorf("some count of transfers was hardly quoted: %v", quotesByCount)
	}
	if slices.Min(decidedBy[:]) < 100 {
		t.Errorf("some rule of the ranking was hardly tried: %v", decidedBy)
	}
}

func TestWorkingForwardAgreesWithAPlainVersion(t *testing.T) {
	for _, c := range []struct {
		name          string
		mostTransfers int
		forward       func(tariff Tariff, amount int64, count int) (Breakdown, error)
	}{
		{"WorkForward", 1, func(tariff Tariff, amount int64, _ int) (Breakdown, error) { return WorkForward(tariff, amount) }},
		{"WorkForwardSplit", 10, WorkForwardSplit},
	} {
		outcomes := map[error]int{}
		for seed := range uint64(400) {
			r := rand.New(rand.NewPCG(seed, 0))
			tariff := randomTariff(r)
			if seed >= 200 {
				tariff.AmountStep = randomStep(r)
			}
			for amount := int64(1); amount <= tariff.MaxAmount+1; amount++ {
				count := 1 + r.IntN(c.mostTransfers)
				want, wantErr := plainForward(tariff, amount, count)
				if got, err := c.forward(tariff, amount, count); got != want || err != wantErr {
					t.Fatalf("%s, seed %d: %d of %d through %+v\ngot  %+v, %v\nwant %+v, %v",
						c.name, seed, count, amount, tariff, got, err, want, wantErr)
				}
				outcomes[wantErr]++
			}
		}
		if len(outcomes) != 7 {
			t.Errorf("%s: success or some refusal was never tried: %v", c.name, outcomes)
		}
	}
}
