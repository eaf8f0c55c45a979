package remit

import "testing"

// The sums of two transfers of 2,566 riyals through Corniche.
func cornicheSums() Breakdown {
	return Breakdown{
		Amount: 5132, FlatFee: riyals("40"), PercentFee: riyals("12.84"), Exchanged: riyals("5079.16"),
		Rate: must(ParseRate("36.5425")), Converted: rupees("185605.20"), Rounding: rupees("5.20"),
		Payout: rupees("185600"), PickupFee: rupees("200"), TripCost: rupees("350"), Delivered: rupees("185050"),
	}
}

func TestASplitIsWorkedForwardToItsSumsOrRefused(t *testing.T) {
	_, all := sample(t)
	if got, err := WorkForwardSplit(all[corniche].Tariff, 2566, 2); err != nil || got != cornicheSums() {
		t.Errorf("got %+v, %v", got, err)
	}
	if _, err := WorkForwardSplit(all[corniche].Tariff, 2800, 2); err != PayoutTooLarge {
		t.Errorf("got %v", err)
	}
}

func TestOnlyTheSumHasToLeaveSomethingAfterTheTrip(t *testing.T) {
	_, all := sample(t)
	tariff := all[pocket].Tariff
	tariff.TripCost = rupees("500")
	if _, err := WorkForwardSplit(tariff, 10, 1); err != NothingLeft {
		t.Errorf("got %v", err)
	}
	if got, err := WorkForwardSplit(tariff, 10, 2); err != nil || got.Delivered != rupees("228.64") {
		t.Errorf("got %+v, %v", got, err)
	}
}

func TestTwoTransfersArriveInTimeWhereOneCannot(t *testing.T) {
	_, all := sample(t)
	expectQuotes(t, atMost(2, "185000"), all, himalInTwo, cornicheInTwo, dhowInOne, beyondLimits("Pocket"))
	if got := must(Compare(atMost(2, "185000"), all)).Quotes[1].Breakdown; got != cornicheSums() {
		t.Errorf("got %+v", got)
	}
	for _, most := range []int{0, 1} {
		expectQuotes(t, atMost(most, "185000"), all, dhowInOne, beyondLimits("Corniche"), beyondLimits("Himal"), beyondLimits("Pocket"))
	}
}

func TestAWalletIsSplitOnlyAsFarAsTheWorkerAndTheProviderAllow(t *testing.T) {
	_, all := sample(t)
	expectQuotes(t, atMost(10, "185000"), all, pocketInEight, himalInTwo, cornicheInTwo, dhowInOne)
	if ten := must(WorkForwardSplit(all[pocket].Tariff, 508, 10)); ten.Amount != 5080 || ten.Delivered != rupees("185074.50") {
		t.Errorf("ten transfers should have cost the same as eight: got %+v", ten)
	}
	expectQuotes(t, atMost(7, "185000"), all, himalInTwo, cornicheInTwo, dhowInOne, beyondLimits("Pocket"))
	all[pocket].Schedule.TransfersPerDay = 0
	expectQuotes(t, atMost(10, "185000"), all, himalInTwo, cornicheInTwo, dhowInOne, beyondLimits("Pocket"))
}

func TestACheaperSplitIsQuotedUnlessItWouldBeLate(t *testing.T) {
	_, all := sample(t)
	alone, request := []Provider{all[corniche]}, atMost(2, "70000")
	alone[0].Schedule.TransfersPerDay = 1
	expectQuotes(t, request, alone, "Corniche: 2 of 976 = 1952, accepted [7 9], ready [7 9], collected 10, home 10 with 70050.00, 0 late")
	request.Due = january(9)
	expectQuotes(t, request, alone, "Corniche: 1 of 1953 = 1953, accepted [7], ready [7], collected 7, home 7 with 70000.00, 0 late")
}

func TestTheFamilyCollectsOnceTheLastTransferIsReady(t *testing.T) {
	_, all := sample(t)
	alone := []Provider{all[corniche]}
	alone[0].Schedule.TransfersPerDay, alone[0].Schedule.TripDays = 1, 2
	expectQuotes(t, atMost(4, "350000"), alone,
		"Corniche: 4 of 2426 = 9704, accepted [7 9 10 11], ready [7 9 10 11], collected 12, home 14 with 350010.00, 4 late")
}

func TestAtTheSameTotalFewerTransfersBeatMoreRupees(t *testing.T) {
	free := func(name string, most int64, rate string) Provider {
		tariff := Tariff{Bands: []FeeBand{{From: 1, To: most}}, MinAmount: 1, MaxAmount: most, Rate: must(ParseRate(rate))}
		return Provider{name, tariff, Schedule{TransfersPerDay: 2}}
	}
	expectQuotes(t, atMost(2, "3600"), []Provider{free("First", 50, "36.1"), free("Second", 100, "36")},
		"Second: 1 of 100 = 100, accepted [7], ready [7], collected 7, home 7 with 3600.00, 0 late",
		"First: 2 of 50 = 100, accepted [7 7], ready [7 7], collected 7, home 7 with 3610.00, 0 late")
}
