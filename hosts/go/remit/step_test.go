package remit

import (
	"reflect"
	"testing"
)

// The lines for 1,400 riyals through Himal Express.
func himalInTens() Breakdown {
	return Breakdown{
		Amount: 1400, FlatFee: riyals("15"), Exchanged: riyals("1385"), Rate: must(ParseRate("36.3")),
		Converted: rupees("50275.50"), Rounding: rupees("75.50"), Payout: rupees("50200"), Delivered: rupees("50200"),
	}
}

func TestAStepChangesOnlyTheMoneyOfItsOwnProvider(t *testing.T) {
	request, all := sample(t)
	want := must(Compare(request, all))
	first := &want.Quotes[0]
	if first.Provider != himal || first.Amount != 1393 {
		t.Fatalf("with no step, got %+v", first)
	}
	first.Breakdown, first.Surplus = himalInTens(), rupees("200")
	first.Transfers = []Transfer{transferOf(all[himal].Tariff, 1400, january(7), january(9))}

	all[himal].Tariff.AmountStep = 10
	if got := must(Compare(request, all)); !reflect.DeepEqual(got, want) {
		t.Errorf("got %+v", got)
	}
}

func TestAnAmountThatIsAMultipleAlreadyIsLeftAlone(t *testing.T) {
	request, all := sample(t)
	want := must(Compare(request, all))
	if q := want.Quotes[1]; q.Provider != corniche || q.Amount != 1405 || q.Delivered != rupees("50030") {
		t.Fatalf("with no step, got %+v", q)
	}
	for _, steps := range [][4]int64{{corniche: 5}, {0, 0, 0, 0}, {1, 1, 1, 1}} {
		for i, step := range steps {
			all[i].Tariff.AmountStep = step
		}
		if got := must(Compare(request, all)); !reflect.DeepEqual(got, want) {
			t.Errorf("%v: got %+v", steps, got)
		}
	}
}

func TestTheRankingGoesByTheRoundedTotals(t *testing.T) {
	_, all := sample(t)
	all[himal].Tariff.AmountStep = 10
	expectQuotes(t, atMost(2, "185000"), all, cornicheInTwo,
		"Himal: 2 of 2570 = 5140, accepted [7 8], ready [9 10], collected 10, home 10 with 185400.00, 0 late",
		dhowInOne, beyondLimits("Pocket"))
}

func TestTheCountOfTransfersGoesByTheRoundedTotals(t *testing.T) {
	_, all := sample(t)
	alone := []Provider{all[pocket]}
	expectQuotes(t, atMost(4, "50000"), alone,
		"Pocket: 3 of 458 = 1374, accepted [7 7 7], ready [7 7 7], collected 7, home 7 with 50057.55, 0 late")
	alone[0].Tariff.AmountStep = 50
	expectQuotes(t, atMost(4, "50000"), alone,
		"Pocket: 4 of 350 = 1400, accepted [7 7 7 8], ready [7 7 7 8], collected 8, home 8 with 51004.80, 0 late")
}

func TestTheMinimumIsRoundedUpToTheStep(t *testing.T) {
	_, all := sample(t)
	all[himal].Tariff.AmountStep = 50
	expectQuotes(t, atMost(1, "100"), []Provider{all[himal]},
		"Himal: 1 of 50 = 50, accepted [7], ready [9], collected 10, home 10 with 1200.00, 0 late")
}

func TestOnlyAMultipleOfTheStepIsWorkedForward(t *testing.T) {
	_, all := sample(t)
	tariff := all[himal].Tariff
	tariff.AmountStep = 10
	if got, err := WorkForward(tariff, 1400); err != nil || got != himalInTens() {
		t.Errorf("got %+v, %v", got, err)
	}
	if got, err := WorkForwardSplit(tariff, 2570, 2); err != nil || got.Delivered != rupees("185400") {
		t.Errorf("got %+v, %v", got, err)
	}
	if _, err := WorkForwardSplit(tariff, 2565, 2); err != NotAMultiple {
		t.Errorf("got %v", err)
	}
	for amount, want := range map[int64]Refusal{1393: NotAMultiple, 15: BelowMinimum, 5005: AboveMaximum} {
		if _, err := WorkForward(tariff, amount); err != want {
			t.Errorf("%d: got %v", amount, err)
		}
	}
}

// With no step it's 1,000 riyals, and at 1,005 the higher fee would leave the family 270 rupees short.
func TestRoundingUpNeverLeavesTheFamilyShort(t *testing.T) {
	_, all := sample(t)
	all[corniche].Tariff.AmountStep = 15
	expectQuotes(t, atMost(1, "35720"), []Provider{all[corniche]},
		"Corniche: 1 of 1020 = 1020, accepted [7], ready [7], collected 7, home 7 with 35990.00, 0 late")
}

// With no step it's 2,763 riyals, and 2,800 would pay out more than the agent may.
func TestAnAmountThatRoundsPastALimitIsSplitOrNotQuoted(t *testing.T) {
	_, all := sample(t)
	all[corniche].Tariff.AmountStep = 50
	alone := []Provider{all[corniche]}
	expectQuotes(t, atMost(1, "99500"), alone, beyondLimits("Corniche"))
	expectQuotes(t, atMost(2, "99500"), alone,
		"Corniche: 2 of 1400 = 2800, accepted [7 7], ready [7 7], collected 7, home 7 with 100050.00, 0 late")
}

func TestAProviderWithNoMultipleInItsLimitsIsValidButHasNoQuote(t *testing.T) {
	_, all := sample(t)
	all[pocket].Tariff.MaxAmount, all[pocket].Tariff.AmountStep = 49, 50
	expectQuotes(t, atMost(10, "100"), []Provider{all[pocket]}, beyondLimits("Pocket"))
}

// Two or three transfers would come to 6,000 riyals.
func TestOneTransferIsQuotedWhereEachSplitWouldRoundUpToMore(t *testing.T) {
	_, all := sample(t)
	all[corniche].Tariff.AmountStep, all[corniche].Tariff.MaxPayout = 50, nil
	alone, request := []Provider{all[corniche]}, atMost(3, "215000")
	request.Sent = january(8)
	expectQuotes(t, request, alone,
		"Corniche: 1 of 5900 = 5900, accepted [9], ready [9], collected 10, home 10 with 215150.00, 0 late")
	if q := must(Compare(request, alone)).Quotes[0]; q.FlatFee != riyals("0") || q.PercentFee != riyals("0") || q.Surplus != rupees("150") {
		t.Errorf("got %+v", q)
	}
}
