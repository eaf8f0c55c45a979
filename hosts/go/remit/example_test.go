package remit_test

import (
	"fmt"
	"log"
	"time"

	"remit/remit"
)

// README.md shows this example.
func ExampleCompare() {
	need, _ := remit.ParseRupees("50000")
	fee, _ := remit.ParseRiyals("15")
	rate, _ := remit.ParseRate("36.3")
	providers := []remit.Provider{{
		Name: "Himal Express",
		Tariff: remit.Tariff{
			Bands:     []remit.FeeBand{{From: 1, To: 5000, Flat: fee}},
			MinAmount: 20, MaxAmount: 5000, Rate: rate,
		},
		Schedule: remit.Schedule{
			ProcessingDays: 2,
			PickupDays:     remit.Calendar{Weekend: []time.Weekday{time.Saturday}},
		},
	}}
	request := remit.Request{
		Need: need,
		Sent: remit.Date{Year: 2027, Month: time.January, Day: 7},
		Due:  remit.Date{Year: 2027, Month: time.January, Day: 10},
	}
	comparison, err := remit.Compare(request, providers)
	if err != nil {
		log.Fatal(err)
	}
	for _, quote := range comparison.Quotes {
		fmt.Println(providers[quote.Provider].Name, quote.Amount, quote.Payout, quote.Arrives)
		if last := quote.Transfers[len(quote.Transfers)-1]; last.Accepted != request.Sent {
			fmt.Println("This assumes that the rate is still", quote.Rate, "on", last.Accepted)
		}
	}
	// Output: Himal Express 1393 50021.40 2027-01-10
}
