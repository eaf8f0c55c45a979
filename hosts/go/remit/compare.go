package remit

// #include "lib/remit.h"
import "C"

import (
	"cmp"
	"unsafe"
)

// Request says that the family has to be home with Need by the end of Due, and that the worker can
// pay from Sent on.
type Request struct {
	Need         Rupees
	Sent, Due    Date
	MaxTransfers int // The most that the worker will make, from 1 to 10. With 0, it's 1.
}

// Provider is one way to send the money. List a firm that has several once for each.
//
// Reading one from JSON fails for a field that it doesn't have. So to keep data of your own with it,
// make it a named field of your struct, and don't embed it.
type Provider struct {
	Name     string // Errors give this. It has no effect on a quote.
	Tariff   Tariff
	Schedule Schedule
}

// Quote is the best way to deliver the need through one provider, in one transfer or several equal ones.
type Quote struct {
	Provider int // The provider's position in the caller's list.
	Breakdown
	Surplus   Rupees     // How much more than the need is delivered.
	Timeline             // Accepted is the first transfer's, and Ready is the last's.
	DaysLate  int        // This is 0 if the money arrives in time.
	Transfers []Transfer // In order. There is always at least one.
}

// Transfer is one of a quote's transfers. Its lines mean what Breakdown's do, for this transfer alone.
type Transfer struct {
	Amount                                 int64
	FlatFee, PercentFee, Exchanged         Riyals
	Rate                                   Rate
	Converted, Rounding, Payout, PickupFee Rupees
	Accepted, Ready                        Date
}

// Reason says why a provider has no quote.
type Reason string

const (
	BeyondLimits Reason = "no amount within its limits delivers enough"
	NeverArrives Reason = "the money wouldn't arrive by the year 9999"
)

var reasons = [...]Reason{
	C.remit_Reason_beyond_limits: BeyondLimits,
	C.remit_Reason_never_arrives: NeverArrives,
}

type Unavailable struct {
	Provider int // The provider's position in the caller's list.
	Reason   Reason
}

// Comparison has each provider in one of its lists. The best quote is first.
type Comparison struct {
	Quotes      []Quote
	Unavailable []Unavailable
}

// Compare ranks a quote from each provider that can deliver the need, and says why the others can't.
func Compare(request Request, providers []Provider) (Comparison, error) {
	comparison, err := askLibrary(request, providers)
	if err != nil {
		return Comparison{}, blame(request, providers, err)
	}
	return comparison, nil
}

// askLibrary makes one comparison. If that fails, the error doesn't say whose mistake it was.
func askLibrary(request Request, providers []Provider) (Comparison, error) {
	for _, provider := range providers {
		if err := provider.Schedule.checkWeekdays(); err != nil {
			return Comparison{}, err
		}
	}

	c := begin()
	defer c.end()

	asked := cRequest(request)
	var result C.remit_Comparison
	if err := c.check(C.remit_try_compare(c.heap, &asked, c.providers(providers), &result)); err != nil {
		return Comparison{}, err
	}
	return goComparison(result), nil
}

func cRequest(r Request) C.remit_Request {
	return C.remit_Request{
		need:          C.int64_t(r.Need.units),
		sent:          cDate(r.Sent),
		due:           cDate(r.Due),
		max_transfers: C.int64_t(cmp.Or(r.MaxTransfers, 1)),
	}
}

func (c *call) providers(providers []Provider) (lent C.remit_ProviderSlice) {
	lent.data, lent.size = lend(c, providers, func(p Provider) C.remit_Provider {
		return C.remit_Provider{tariff: c.tariff(p.Tariff), schedule: c.schedule(p.Schedule)}
	})
	return lent
}

func goComparison(result C.remit_Comparison) (comparison Comparison) {
	for _, q := range unsafe.Slice(result.quotes.data, result.quotes.size) {
		comparison.Quotes = append(comparison.Quotes, Quote{
			Provider:  int(q.provider),
			Breakdown: goBreakdown(q.breakdown),
			Surplus:   Rupees{int64(q.surplus)},
			Timeline:  goTimeline(q.timeline),
			DaysLate:  int(q.days_late),
			Transfers: goTransfers(q.transfers),
		})
	}
	for _, u := range unsafe.Slice(result.unavailable.data, result.unavailable.size) {
		comparison.Unavailable = append(comparison.Unavailable, Unavailable{int(u.provider), reasons[u.reason]})
	}
	return comparison
}

func goTransfers(list C.remit_TransferList) []Transfer {
	transfers := make([]Transfer, list.size)
	for i, t := range unsafe.Slice(list.data, list.size) {
		transfers[i] = Transfer{
			Amount:     int64(t.receipt.amount),
			FlatFee:    Riyals{int64(t.receipt.flat_fee)},
			PercentFee: Riyals{int64(t.receipt.percent_fee)},
			Exchanged:  Riyals{int64(t.receipt.exchanged)},
			Rate:       Rate{int64(t.receipt.rate)},
			Converted:  Rupees{int64(t.receipt.converted)},
			Rounding:   Rupees{int64(t.receipt.rounding)},
			Payout:     Rupees{int64(t.receipt.payout)},
			PickupFee:  Rupees{int64(t.receipt.pickup_fee)},
			Accepted:   goDate(t.accepted),
			Ready:      goDate(t.ready),
		}
	}
	return transfers
}
