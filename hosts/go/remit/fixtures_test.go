package remit

import (
	"encoding/json"
	"os"
	"testing"
	"time"
)

// This file has the requests and providers that several files of tests share.

// The positions of the sample providers.
const corniche, dhow, himal, pocket = 0, 1, 2, 3

// sample returns the request and the providers that README.md tries. They are sent on a Thursday.
func sample(t *testing.T) (Request, []Provider) {
	var all []Provider
	if err := json.Unmarshal(must(os.ReadFile("../providers.json")), &all); err != nil {
		t.Fatal(err)
	}
	return Request{Need: rupees("50000"), Sent: january(7), Due: january(10)}, all
}

// atMost is the sample's request for another need, in at most this many transfers.
func atMost(transfers int, need string) Request {
	return Request{Need: rupees(need), Sent: january(7), Due: january(10), MaxTransfers: transfers}
}

// The sample's quotes for 185,000 rupees, as expectQuotes has them.
const (
	himalInTwo    = "Himal: 2 of 2564 = 5128, accepted [7 8], ready [9 10], collected 10, home 10 with 185000.00, 0 late"
	cornicheInTwo = "Corniche: 2 of 2566 = 5132, accepted [7 7], ready [7 7], collected 7, home 7 with 185050.00, 0 late"
	dhowInOne     = "Dhow: 1 of 5008 = 5008, accepted [7], ready [11], collected 12, home 13 with 185011.00, 3 late"
	pocketInEight = "Pocket: 8 of 635 = 5080, accepted [7 7 7 8 8 8 9 9], ready [7 7 7 8 8 8 9 9], " +
		"collected 9, home 9 with 185074.56, 0 late"
)

// fridayRequest is sent on a day when many providers are closed.
func fridayRequest() Request {
	return Request{Need: rupees("49875"), Sent: january(8), Due: january(12)}
}

// tieredTariff has every kind of cost, a payout limit, and a gap between two of its bands.
func tieredTariff() Tariff {
	limit := rupees("150000")
	return Tariff{
		Bands: []FeeBand{
			{From: 1, To: 1000, Flat: riyals("10")},
			{From: 1001, To: 2999, Flat: riyals("20"), Percent: must(ParsePercent("0.25"))},
			{From: 3100, To: 9000},
		},
		MinAmount: 5, MaxAmount: 5000, Rate: must(ParseRate("36.5425")),
		PayoutStep: rupees("10"), MaxPayout: &limit, PickupFee: rupees("100"), TripCost: rupees("350"),
	}
}

// unlimitedTariff takes any valid amount, and has no costs.
func unlimitedTariff() Tariff {
	return Tariff{Bands: []FeeBand{{From: 1, To: 10_000_000}}, MinAmount: 1, MaxAmount: 10_000_000, Rate: Rate{40_000_000}}
}

// mixedProviders gives fridayRequest a late quote, one in time, and each reason for having none.
func mixedProviders() []Provider {
	slow := Schedule{
		BusinessDays:   Calendar{Weekend: []time.Weekday{time.Friday, time.Saturday}},
		ProcessingDays: 2,
		PickupDays:     Calendar{Holidays: []Date{january(12)}},
		TripDays:       1,
	}
	small, dear := tieredTariff(), tieredTariff()
	small.MaxAmount = 1000
	dear.TripCost = rupees("2000")
	return []Provider{
		{"slow", tieredTariff(), slow},
		{"small", small, Schedule{}},
		{"dear", dear, Schedule{}},
		{"never", tieredTariff(), Schedule{TripDays: 3_000_000}},
	}
}

// quoteFor returns the one quote for fridayRequest, through tieredTariff on this schedule.
func quoteFor(schedule Schedule) Quote {
	return must(Compare(fridayRequest(), []Provider{{"", tieredTariff(), schedule}})).Quotes[0]
}

// largeMarket makes providers whose fee changes every 100 riyals, and who close on every third day.
func largeMarket(count, bands, holidays int) []Provider {
	var calendar Calendar
	for i := range holidays {
		// A very long list repeats itself, since a day in 2070 would be refused.
		calendar.Holidays = append(calendar.Holidays, january(1).plus(3*(i%5000)))
	}
	all := make([]Provider, count)
	for i := range all {
		tariff := Tariff{MinAmount: 1, MaxAmount: 10_000_000, Rate: Rate{int64(36_000_000 + i*7919%1_000_000)}}
		for band := range int64(bands) {
			fee := Riyals{band % 7 * 500}
			tariff.Bands = append(tariff.Bands, FeeBand{From: band*100 + 1, To: band*100 + 100, Flat: fee})
		}
		all[i] = Provider{"", tariff, Schedule{calendar, int64(i % 10), calendar, 0, 1 + i%3}}
	}
	return all
}
