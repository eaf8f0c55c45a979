package remit

import (
	"errors"
	"strings"
	"testing"
)

// The sums of two transfers of 2,566 riyals through Corniche.
func cornicheSums() Breakdown {
	return Breakdown{
		Amount: 5132, FlatFee: riyals("40"), PercentFee: riyals("12.84"), Exchanged: riyals("5079.16"),
		Rate: must(ParseRate("36.5425")), Converted: rupees("185605.20"), Rounding: rupees("5.20"),
		Payout: rupees("185600"), PickupFee: rupees("200"), TripCost: rupees("350"), Delivered: rupees("185050"),
	}
}

func TestASplitIsWorkedForwardToItsSumsOrRefused(t *testing.T) {
	_, all := sample(t)
	if got, err := WorkForwardSplit(all[corniche].Tariff, 2566, 2); err != nil || got != cornicheSums() {
		t.Errorf("got %+v, %v", got, err)
	}
	if _, err := WorkForwardSplit(all[corniche].Tariff, 2800, 2); err != PayoutTooLarge {
		t.Errorf("got %v", err)
	}
}

func TestOnlyTheSumHasToLeaveSomethingAfterTheTrip(t *testing.T) {
	_, all := sample(t)
	tariff := all[pocket].Tariff
	tariff.TripCost = rupees("500")
	if _, err := WorkForwardSplit(tariff, 10, 1); err != NothingLeft {
		t.Errorf("got %v", err)
	}
	if got, err := WorkForwardSplit(tariff, 10, 2); err != nil || got.Delivered != rupees("228.64") {
		t.Errorf("got %+v, %v", got, err)
	}
}

func TestACountOutOfRangeIsAnErrorAndNotARefusal(t *testing.T) {
	for _, count := range []int{-1, 0, 11, 1<<32 + 2} {
		var refusal Refusal
		if _, err := WorkForwardSplit(unlimited(), 1000, count); err == nil || errors.As(err, &refusal) {
			t.Errorf("%d: got %v", count, err)
		}
	}
}

func TestADailyCountOutOfRangeMakesItsProviderInvalid(t *testing.T) {
	for _, perDay := range []int{-1, 101, 1 << 32} {
		request, all := sample(t)
		all[himal].Schedule.TransfersPerDay = perDay
		_, err := Compare(request, all)
		var invalid *InvalidProvider
		if !errors.As(err, &invalid) || invalid.Provider != himal ||
			!strings.Contains(err.Error(), "Himal Express") || !strings.Contains(err.Error(), "TransfersPerDay") {
			t.Errorf("%d: got %v", perDay, err)
		}
	}
}

func TestMaxTransfersOutOfRangeIsAnInvalidRequest(t *testing.T) {
	request, all := sample(t)
	for _, request.MaxTransfers = range []int{-1, 11, 1<<32 + 2} {
		for _, listed := range [][]Provider{all, nil} {
			if _, err := Compare(request, listed); err == nil || !strings.HasPrefix(err.Error(), "invalid request") {
				t.Errorf("%d with %d providers: got %v", request.MaxTransfers, len(listed), err)
			}
		}
	}
}
