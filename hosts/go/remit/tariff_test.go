package remit

import (
	"errors"
	"strings"
	"testing"
)

func TestEveryLineOfABreakdownComesBack(t *testing.T) {
	want := Breakdown{
		Amount: 1401, FlatFee: riyals("20"), PercentFee: riyals("3.51"), Exchanged: riyals("1377.49"),
		Rate: must(ParseRate("36.5425")), Converted: rupees("50336.92"), Rounding: rupees("6.92"),
		Payout: rupees("50330"), PickupFee: rupees("100"), TripCost: rupees("350"), Delivered: rupees("49880"),
	}
	if got := must(WorkForward(tieredTariff(), 1401)); got != want {
		t.Errorf("got %+v", got)
	}
}

func TestNoStepOrLimitMeansThatEveryPaisaIsPaid(t *testing.T) {
	tariff := tieredTariff()
	tariff.PayoutStep, tariff.MaxPayout = Rupees{}, nil
	if got := must(WorkForward(tariff, 4999)).Payout; got != rupees("182675.95") {
		t.Errorf("got %v", got)
	}
}

func TestEachRefusalComesBack(t *testing.T) {
	for amount, want := range map[int64]Refusal{
		4: BelowMinimum, 5001: AboveMaximum, 3000: NoFeeBand, 5000: PayoutTooLarge, 22: NothingLeft,
	} {
		if _, err := WorkForward(tieredTariff(), amount); !errors.Is(err, want) {
			t.Errorf("%d: got %v", amount, err)
		}
	}
}

func TestEachRefusalSaysWhatIsWrong(t *testing.T) {
	for refusal, want := range map[Refusal]string{
		BelowMinimum: "below the provider's minimum", AboveMaximum: "above the provider's maximum",
		NoFeeBand: "none of the provider's fee bands", PayoutTooLarge: "more than the agent may pay",
		NothingLeft: "leave nothing", NotAMultiple: "the amount isn't a multiple of the provider's step",
	} {
		if !strings.Contains(refusal.Error(), want) {
			t.Errorf("%s: got %v", want, refusal)
		}
	}
}
