package remit

// #include "lib/remit.h"
import "C"

import (
	"cmp"
	"unsafe"
)

// FeeBand is the fee for handing over From to To whole riyals, including both ends.
type FeeBand struct {
	From, To int64
	Flat     Riyals
	Percent  Percent // Of the whole amount. It has to be under 100.
}

// Tariff is what a provider charges, and what it costs the family to collect.
type Tariff struct {
	Bands                []FeeBand // In any order, but not overlapping. An amount in none can't be sent.
	MinAmount, MaxAmount int64     // In whole riyals, including the fee.
	AmountStep           int64     // Each amount is a multiple of this many riyals, from 1 to 1000. With 0, it's 1.
	Rate                 Rate
	PayoutStep           Rupees  // The payout is rounded down to a multiple of this, unless it's zero.
	MaxPayout            *Rupees // The most that the agent may pay out for one transfer, or nil for no limit.
	PickupFee, TripCost  Rupees  // The family pays the fee for each transfer, and the trip once, for both ways.
}

// Breakdown shows where the money goes, in the order that it goes there. For several transfers, each
// line is their sum, apart from the rate and the one trip.
type Breakdown struct {
	Amount     int64 // The whole riyals that the worker hands over.
	FlatFee    Riyals
	PercentFee Riyals // Rounded up to the dirham.
	Exchanged  Riyals // The amount less both fees.
	Rate       Rate
	Converted  Rupees // What the exchanged riyals buy, rounded down to the paisa.
	Rounding   Rupees // What is lost in rounding down to the payout step.
	Payout     Rupees
	PickupFee  Rupees
	TripCost   Rupees
	Delivered  Rupees // What the family has left when they get home.
}

// Refusal is the error for an amount that can't be sent.
type Refusal string

const (
	BelowMinimum   Refusal = "the amount is below the provider's minimum"
	AboveMaximum   Refusal = "the amount is above the provider's maximum"
	NotAMultiple   Refusal = "the amount isn't a multiple of the provider's step"
	NoFeeBand      Refusal = "the amount is in none of the provider's fee bands"
	PayoutTooLarge Refusal = "the payout is more than the agent may pay"
	NothingLeft    Refusal = "the fees and the trip would leave nothing"
)

func (r Refusal) Error() string { return string(r) }

var refusals = [...]Refusal{
	C.remit_Refusal_below_minimum:    BelowMinimum,
	C.remit_Refusal_above_maximum:    AboveMaximum,
	C.remit_Refusal_not_a_multiple:   NotAMultiple,
	C.remit_Refusal_no_fee_band:      NoFeeBand,
	C.remit_Refusal_payout_too_large: PayoutTooLarge,
	C.remit_Refusal_nothing_left:     NothingLeft,
}

// WorkForward shows what the family gets if the worker hands over this many whole riyals. The error
// is a Refusal, unless an argument is invalid.
func WorkForward(tariff Tariff, amount int64) (Breakdown, error) {
	return WorkForwardSplit(tariff, amount, 1)
}

// WorkForwardSplit is WorkForward for 1 to 10 transfers of this amount each. It returns their sums.
func WorkForwardSplit(tariff Tariff, amount int64, count int) (Breakdown, error) {
	c := begin()
	defer c.end()

	lent := c.tariff(tariff)
	var result C.remit_BreakdownOrRefusal
	status := C.remit_try_work_forward(c.heap, &lent, C.int64_t(amount), C.int64_t(count), &result)
	if err := c.check(status); err != nil {
		return Breakdown{}, err
	}
	union := unsafe.Pointer(&result.anon0)
	if result.kind == C.remit_BreakdownOrRefusal_failed {
		return Breakdown{}, refusals[*(*C.remit_Refusal)(union)]
	}
	return goBreakdown(*(*C.remit_Breakdown)(union)), nil
}

func (c *call) tariff(t Tariff) C.remit_Tariff {
	lent := C.remit_Tariff{
		min_amount:  C.int64_t(t.MinAmount),
		max_amount:  C.int64_t(t.MaxAmount),
		amount_step: C.int64_t(cmp.Or(t.AmountStep, 1)),
		rate:        C.int64_t(t.Rate.units),
		payout_step: C.int64_t(cmp.Or(t.PayoutStep.units, 1)), // Rounding to one paisa changes nothing.
		pickup_fee:  C.int64_t(t.PickupFee.units),
		trip_cost:   C.int64_t(t.TripCost.units),
	}
	if t.MaxPayout != nil {
		lent.max_payout = C.remit_Decimal2OrNone{is_some: true, value: C.int64_t(t.MaxPayout.units)}
	}
	lent.bands.data, lent.bands.size = lend(c, t.Bands, cFeeBand)
	return lent
}

func cFeeBand(b FeeBand) C.remit_FeeBand {
	return C.remit_FeeBand{
		from:    C.int64_t(b.From),
		to:      C.int64_t(b.To),
		flat:    C.int64_t(b.Flat.units),
		percent: C.int64_t(b.Percent.units),
	}
}

func goBreakdown(b C.remit_Breakdown) Breakdown {
	return Breakdown{
		Amount:     int64(b.amount),
		FlatFee:    Riyals{int64(b.flat_fee)},
		PercentFee: Riyals{int64(b.percent_fee)},
		Exchanged:  Riyals{int64(b.exchanged)},
		Rate:       Rate{int64(b.rate)},
		Converted:  Rupees{int64(b.converted)},
		Rounding:   Rupees{int64(b.rounding)},
		Payout:     Rupees{int64(b.payout)},
		PickupFee:  Rupees{int64(b.pickup_fee)},
		TripCost:   Rupees{int64(b.trip_cost)},
		Delivered:  Rupees{int64(b.delivered)},
	}
}
