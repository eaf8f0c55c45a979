package remit

import (
	"reflect"
	"testing"
	"time"
)

func TestAMarketFarLargerThanARealOne(t *testing.T) {
	request := fridayRequest()
	for _, all := range [][]Provider{largeMarket(20_000, 20, 50), largeMarket(3, 5_000, 100_000)} {
		start := time.Now()
		quotes := must(Compare(request, all)).Quotes
		t.Logf("%d providers took %v", len(all), time.Since(start))
		if len(quotes) != len(all) {
			t.Fatalf("got %d quotes", len(quotes))
		}
		for i, quote := range quotes {
			tariff := all[quote.Provider].Tariff
			if quote.Breakdown != must(WorkForward(tariff, quote.Amount)) ||
				quote.Delivered.Units() < request.Need.Units() ||
				must(WorkForward(tariff, quote.Amount-1)).Delivered.Units() >= request.Need.Units() ||
				i > 0 && quotes[i-1].DaysLate > quote.DaysLate {
				t.Fatalf("quote %d is %+v", i, quote)
			}
		}
	}
}

func TestTheLargestSumOverTheLongestTime(t *testing.T) {
	tariff := Tariff{
		Bands: []FeeBand{{From: 1, To: 10_000_000}}, MinAmount: 1, MaxAmount: 10_000_000, Rate: must(ParseRate("1000")),
	}
	request := Request{Need: rupees("10000000000"), Sent: Date{2000, 1, 1}, Due: Date{2069, 12, 31}}
	schedule := Schedule{ProcessingDays: 2_921_939}
	quote := must(Compare(request, []Provider{{"", tariff, schedule}})).Quotes[0]
	if quote.Amount != 10_000_000 || quote.Delivered != request.Need ||
		quote.Arrives != (Date{9999, 12, 31}) || quote.DaysLate != 2_896_372 {
		t.Errorf("got %+v", quote)
	}
}

func TestTheLargestSplitOverTheLongestTime(t *testing.T) {
	tariff := unlimitedTariff()
	tariff.Rate, tariff.PickupFee, tariff.TripCost = must(ParseRate("1000")), rupees("8000000000"), rupees("10000000000")
	request := Request{Need: rupees("10000000000"), Sent: Date{2000, 1, 1}, Due: Date{2069, 12, 31}, MaxTransfers: 10}
	comparison := must(Compare(request, []Provider{
		{"", tariff, Schedule{ProcessingDays: 2_921_930, TransfersPerDay: 1}},
		{"", tariff, Schedule{ProcessingDays: 2_921_931, TransfersPerDay: 1}},
	}))
	quote := comparison.Quotes[0]
	if quote.Amount != 100_000_000 || quote.Breakdown != must(plainForward(tariff, 10_000_000, 10)) ||
		quote.Delivered != request.Need || quote.Arrives != (Date{9999, 12, 31}) ||
		!reflect.DeepEqual(comparison.Unavailable, []Unavailable{{1, NeverArrives}}) {
		t.Errorf("got %+v", comparison)
	}
}

func BenchmarkFiftyProvidersInUpToTenTransfers(b *testing.B) {
	request, all := fridayRequest(), largeMarket(50, 20, 50)
	request.MaxTransfers = 10
	for b.Loop() {
		must(Compare(request, all))
	}
}

func BenchmarkFiftyProviders(b *testing.B) {
	request, all := fridayRequest(), largeMarket(50, 20, 50)
	for b.Loop() {
		must(Compare(request, all))
	}
}

func TestEachProviderOfALargeMarketIsListedOnce(t *testing.T) {
	all := largeMarket(1000, 20, 0)
	for i := 0; i < len(all); i += 2 {
		all[i].Tariff.MaxAmount = 100
	}
	if got := must(Compare(fridayRequest(), all)); !reflect.DeepEqual(got, plainCompare(fridayRequest(), all)) {
		t.Errorf("got %d quotes, and %+v", len(got.Quotes), got.Unavailable)
	}
}

// Each sum of rupees here is too many paisa for 32 bits.
func TestLargeCostsAreCarriedWhole(t *testing.T) {
	tariff := unlimitedTariff()
	tariff.Bands[0].Flat = riyals("4000000.01")
	tariff.Rate, tariff.PayoutStep = must(ParseRate("999.999999")), rupees("700000000.07")
	tariff.PickupFee, tariff.TripCost = rupees("50000000.03"), rupees("60000000.05")
	limit := rupees("5600000000.56")
	tariff.MaxPayout = &limit
	request := fridayRequest()
	request.Need = rupees("5000000000")
	want := must(plainForward(tariff, 9_600_001, 1))
	quote := must(Compare(request, []Provider{{Tariff: tariff}})).Quotes[0]
	if quote.Breakdown != want || quote.Payout != limit || quote.Surplus != rupees("490000000.48") {
		t.Errorf("got %+v", quote)
	}

	// With one riyal less, nearly a whole step is lost in rounding.
	if got := must(WorkForward(tariff, 9_600_000)); got != must(plainForward(tariff, 9_600_000, 1)) {
		t.Errorf("got %+v", got)
	}
}

func TestEveryBandOfALongListCounts(t *testing.T) {
	tariff := largeMarket(1, 300, 0)[0].Tariff
	for _, band := range tariff.Bands {
		if got, err := WorkForward(tariff, band.To); err != nil || got.FlatFee != band.Flat {
			t.Errorf("%+v: got %+v, %v", band, got, err)
		}
	}
}
