package remit

import (
	"math/rand/v2"
	"slices"
	"time"
)

// This file draws requests and providers at random.

func oneOf[T any](r *rand.Rand, choices ...T) T { return choices[r.IntN(len(choices))] }

// The amounts are small, so that trying each of them is quick.
func randomTariff(r *rand.Rand) Tariff {
	t := Tariff{
		MinAmount: 1 + r.Int64N(40), MaxAmount: 40 + r.Int64N(260),
		Rate:       Rate{30_000_000 + r.Int64N(15_000_000)},
		PayoutStep: Rupees{oneOf[int64](r, 0, 1, 25, 100, 1000, 10_000)},
		PickupFee:  Rupees{oneOf(r, 0, r.Int64N(10_000))},
		TripCost:   Rupees{oneOf(r, 0, r.Int64N(40_000))},
	}
	if r.IntN(3) == 0 {
		t.MaxPayout = &Rupees{1 + r.Int64N(800_000)}
	}
	from := int64(1)
	for range r.IntN(12) {
		band := FeeBand{from, from + r.Int64N(60), Riyals{r.Int64N(3000)}, Percent{oneOf(r, 0, r.Int64N(500), r.Int64N(10_000))}}
		t.Bands = slices.Insert(t.Bands, r.IntN(len(t.Bands)+1), band)
		from = band.To + 1 + oneOf[int64](r, 0, 0, 0, 1, 15)
	}
	return t
}

// randomStep is a common note, or a number that has nothing to do with the tariff's other figures.
func randomStep(r *rand.Rand) int64 {
	return oneOf(r, 0, 1, 5, 10, 50, 2+r.Int64N(60), 1+r.Int64N(1000))
}

func randomCalendar(r *rand.Rand, near Date) (c Calendar) {
	for range oneOf(r, 0, 1, 2, 6) {
		c.Weekend = append(c.Weekend, time.Weekday(r.IntN(7)))
	}
	for range oneOf(r, 0, 1, 3, 15) {
		// Some are on the same day of another year, and mustn't count.
		if holiday := near.plus(r.IntN(20) - 2 + oneOf(r, 0, 0, 0, 365, -365)); holiday.Year >= 2000 {
			c.Holidays = append(c.Holidays, holiday)
		}
	}
	return c
}

func randomSchedule(r *rand.Rand, near Date) Schedule {
	perDay := oneOf(r, 0, 1, 1, 2, 3, 100)
	return Schedule{randomCalendar(r, near), r.Int64N(5), randomCalendar(r, near), r.Int64N(4), perDay}
}

func randomMarket(r *rand.Rand) (Request, []Provider) {
	// The ends of a year and of February are near, in leap years and others, and so is the first day allowed.
	sent := oneOf(r, january(7), Date{2027, 12, 20}, Date{2028, 2, 20}, Date{2000, 2, 20}, Date{2000, 1, 3}).plus(r.IntN(12))
	request := Request{Need: Rupees{1 + r.Int64N(500_000)}, Sent: sent, Due: sent.plus(r.IntN(16) - 2)}

	// Providers share a few tariffs, with small changes in the fare, so that prices often tie.
	tariffs := []Tariff{randomTariff(r), randomTariff(r), randomTariff(r)}
	providers := make([]Provider, oneOf(r, 0, 1, 2, 5, 10, 40))
	for i := range providers {
		tariff := oneOf(r, tariffs...)
		tariff.TripCost.units += oneOf[int64](r, 0, 0, 1, 500)
		schedule := randomSchedule(r, sent)
		providers[i] = Provider{"", tariff, schedule}
	}
	return request, providers
}

// marketFeatures says what to add to a random market.
type marketFeatures struct {
	splits bool // The request allows them, and often needs more than one transfer can carry.
	noFees bool // Providers whose limits differ then often tie on the total, but not on the count.
	steps  bool // Each provider draws an AmountStep.
}

// seededMarket returns a new copy of the same market each time that it's given the same arguments.
func seededMarket(seed uint64, with marketFeatures) (Request, []Provider) {
	r := rand.New(rand.NewPCG(seed, 0))
	request, providers := randomMarket(r)
	if with.splits {
		request.MaxTransfers = 1 + r.IntN(10)
		request.Need.units += oneOf(r, 0, r.Int64N(4_000_000))
	}
	for i := range providers {
		tariff := &providers[i].Tariff
		if with.noFees {
			tariff.Bands, tariff.MaxAmount = []FeeBand{{From: 1, To: 300}}, 40+r.Int64N(260)
		}
		if with.steps {
			tariff.AmountStep = randomStep(r)
		}
	}
	return request, providers
}
