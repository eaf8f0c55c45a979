# What Arrives in Nepal

A worker in Qatar needs a set sum of rupees to reach his family in Nepal by a certain day. This Go library works backward from that sum to a quote from each provider, and ranks the quotes. A quote is the smallest number of whole riyals that leaves the family with enough after fees, rounding and the trip to collect, and it shows every deduction and the arrival date.

Your service supplies the providers' fees, rates, limits and calendars, and presents the choices. The library is written in Stet, whose compiler proves its main rules, and Go calls it through cgo.

## Try it
You need Stet, Go 1.24 or later, and a C compiler. From the top of this project, build the library and run the small caller that comes with it:

```sh
stet release remit.stet --lib c -o hosts/go/remit/lib
cd hosts/go
go run ./cmd/quotes providers.json 50000 2027-01-07 2027-01-10
```
That asks for 50,000 rupees, sent on 7 January and due on the 10th, through four made-up providers. The output begins:
```
NPR 50000.00 by 2027-01-10, sent on 2027-01-07

1. Himal Express, cash in the village
   Hand over QAR 1393. Arrives 2027-01-10, in time.
   QAR 1393 - 15.00 flat fee - 0.00 percentage fee = QAR 1378.00, at 36.300000
   NPR 50021.40 - 21.40 rounding = NPR 50000.00 paid out
   NPR 50000.00 - 0.00 pickup fee - 0.00 trip = NPR 50000.00 at home (0.00 over)
   Accepted 2027-01-07, ready 2027-01-09, collected 2027-01-10
```
A fifth argument is the most transfers that the worker will make:
```sh
go run ./cmd/quotes providers.json 185000 2027-01-07 2027-01-10 2
```
The first quote then has him hand Himal Express QAR 2564 on the 7th, and again on the 8th. So it ends with a warning:
```
   This assumes that the rate is still 36.300000 on 2027-01-08. Check it before you pay.
```

## Call it from Go
### Compare providers
Build the library as above. Then add `require remit v0.0.0` and `replace remit => PATH/TO/hosts/go` to your service's go.mod. This program asks for a quote from one provider:

```go
package main

import (
	"fmt"
	"log"
	"time"

	"remit/remit"
)

func main() {
	need, _ := remit.ParseRupees("50000")
	fee, _ := remit.ParseRiyals("15")
	rate, _ := remit.ParseRate("36.3")
	providers := []remit.Provider{{
		Name: "Himal Express",
		Tariff: remit.Tariff{
			Bands:     []remit.FeeBand{{From: 1, To: 5000, Flat: fee}},
			MinAmount: 20, MaxAmount: 5000, Rate: rate,
		},
		Schedule: remit.Schedule{
			ProcessingDays: 2,
			PickupDays:     remit.Calendar{Weekend: []time.Weekday{time.Saturday}},
		},
	}}
	request := remit.Request{
		Need: need,
		Sent: remit.Date{Year: 2027, Month: time.January, Day: 7},
		Due:  remit.Date{Year: 2027, Month: time.January, Day: 10},
	}
	comparison, err := remit.Compare(request, providers)
	if err != nil {
		log.Fatal(err)
	}
	for _, quote := range comparison.Quotes {
		fmt.Println(providers[quote.Provider].Name, quote.Amount, quote.Payout, quote.Arrives)
		if last := quote.Transfers[len(quote.Transfers)-1]; last.Accepted != request.Sent {
			fmt.Println("This assumes that the rate is still", quote.Rate, "on", last.Accepted)
		}
	}
	// Output: Himal Express 1393 50021.40 2027-01-10
}
```
The best quote is first, and `comparison.Unavailable` says why each other provider has none. Keep the warning about the rate in your own service, since it's the first of the [limits that can hurt a family](#limits-that-can-hurt-a-family).

### Allow several transfers
To let the money be split into equal transfers, set the request's `MaxTransfers`, from 1 to 10. If it's left out or 0, it's 1. A provider is split only if its schedule gives `TransfersPerDay`, from 1 to 100. Every quote lists its `Transfers` in order, and its own money lines are their sums, so `quote.Amount` is the total.

### Describe a provider that takes only notes
Give its tariff an `AmountStep`, in whole riyals from 1 to 1000. If it's left out or 0, it's 1, and any other number makes the provider invalid. With `AmountStep: 10`, the quote in the program above is QAR 1400.

### Work an amount forward
`remit.WorkForward(tariff, amount)` goes the other way, from riyals to rupees. `remit.WorkForwardSplit(tariff, amount, count)` gives a split's sums from the amount of each transfer. Neither rounds the amount, so with a step of 10 they refuse 1393 with `remit.NotAMultiple`.

### Read providers from JSON
`json.Unmarshal` reads providers in the form of hosts/go/providers.json, whose fields have the same names as in Go. Its weekdays are Go's too, from 0 for Sunday. It refuses a field that is unknown or given twice, and a null for a cost, a count, a step or a day. Any error refuses the whole list, and gives that provider's name if it has one, as in `provider "Dhow Bank": Tariff: unknown field "Fee"`.

### Handle errors
An invalid request is an error. One provider with invalid terms also fails the whole comparison, with a `*remit.InvalidProvider` that says which it is, so that you can leave it out and ask again. Doing that one provider at a time takes seconds if hundreds are invalid.

Some errors give the rule that was broken and not the field. For example, a band from 0, a missing `MinAmount` and a missing `MaxAmount` all say that a value "isn't a valid Amount".

### Run it in a service
Comparing 50 providers takes about 0.2 ms, or 0.5 ms in up to 10 transfers. Any number of goroutines may call at once. Up to 32 calls run side by side, or two for each core if that's more. Other callers wait their turn without holding a thread, and none is turned away.

If you vendor your dependencies, run `go mod vendor` after each build of the library. The copy has all that your service needs, including vendor/remit/remit/lib/libremit.a, which is built for one kind of machine.

## Limits that can hurt a family
A quote is right for the terms that you supply, and nothing can check that your rates and holidays are current. Even with the right terms, a family can be left short, late or out of pocket in these ways. The examples use the sample providers.

- **The rate may fall before a transfer is accepted.** A quote assumes that your rate still holds then. That can be after the day of sending, if the provider is closed on that day or a split takes several days. Warn the worker when a quote's last transfer is on a later day, as the program above does. Don't go by `quote.Accepted`, which is the first transfer's day.
- **What's left out counts as none.** That goes for a cost, a count of days and a calendar, and nothing warns of it. A provider with no schedule is taken to be instant and always open.
- **Transfers that the worker has already made that day aren't counted.** If he has used up the provider's daily count, a quote that is shown in time may arrive late.
- **The library knows dates and not hours.** After a provider's cut-off, you have to pass the next day as the day of sending. That moves every provider in the comparison, so one that is still open may look late.
- **A payout limit is for each transfer.** The family collects a split in one visit, so they may be turned away if the real limit is for each visit or day.
- **A need at or just under a payout limit may have no single quote.** That happens if the next amount that the provider takes would pay out more than the limit. Unless the request allows a split, the worker isn't told that one would do. Pocket Wallet has no quote for NPR 25,000 in one transfer, though two would cost QAR 688 and the best single quote is QAR 704.
- **Only equal transfers through one provider are tried.** Unequal ones, or a mix of providers, may cost less, and a large step can make the gap wide. With a step of 500, Himal Express is quoted as two of QAR 3000 for NPR 185,000, though 2500 and 3000 would do. Unequal transfers can't deliver a need that is beyond a provider's equal ones, since repeating the best of them delivers at least as much.
- **A percentage that is charged on top of the amount can't be stated exactly.** With 1% on top of 10,000 riyals, the quote is 10,102 and not 10,100.
- **The small caller prints a provider's name as it is, with any control characters.** A name with a newline can add a false "Hand over" line, and a terminal's escape codes pass through. Clean any name that comes from a provider before you show it.

## How a quote is worked out
- **Money.** The amount picks a fee band. Its flat fee and its percentage, rounded up to the dirham, come out of the amount. The rest is exchanged, and rounded down to the provider's payout step. The pickup fee and the trip come out of that payout.
- **The amount's step.** Each transfer is rounded up to a multiple of the provider's `AmountStep`, and every line comes from the rounded amount, so what the extra riyals buy shows in the surplus. If that multiple would be refused, or a jump in the fee would leave it short, the amount is the smallest multiple that will do, and there may be none. The choice of a split and the ranking go by the rounded totals.
- **Dates.** The transfer is accepted on the provider's first business day, counting the day of sending. It's ready after its processing days. It's collected on the first day that the pickup point is open, the money is ready, and the trip's days have passed since the day of sending. It arrives the trip's days after that.
- **Splits.** Each transfer has its own band, fees, rounding and pickup fee, and meets the limits by itself. They fill the provider's business days in order. The family makes one trip, and collects them all once the last is ready. The smallest amount is found for each allowed number of transfers, and the one that ranks best is the quote, even where a single transfer would fit.
- **The calendar.** The day of sending, the due date and each holiday must be Gregorian, from 2000 on and before 2070. An earlier one is refused, since it may be Hijri, and so is a later one, which may be in Bikram Sambat. A holiday outside those years makes its provider invalid. A date that the library works out may be after 2069.
- **Ranking.** Quotes that are in time come first, smallest total first. Late ones follow, least late first and then cheapest. Ties go to fewer transfers, then more rupees delivered, then the earlier arrival, then the caller's order.

## What's proved
The three rules of SPEC.md are proved for every valid request and list of providers:

1. **Each quote is the smallest whole amount that delivers at least the requested rupees through that provider.** That is among single transfers and allowed numbers of equal ones. A cheaper one of those is passed over only if it would be more days late, or wouldn't arrive by the year 9999.
2. **Working a quote forward gives exactly the payout shown,** and every other line too.
3. **An option that arrives late never ranks above one that arrives in time.**

These are proved as well:

- **Limits.** A quote's transfers are equal, and each is within the provider's bands and limits. There are never more than the worker allowed, or more in a day than the provider accepts, and a provider with no daily count is never split.
- **Money.** Each transfer's lines follow the provider's terms and add up, and no deduction is negative. The quote's lines are their sums, with the trip taken once. In each transfer, rounding adds less than a dirham to the percentage fee, and takes less than one payout step from the rupees.
- **Steps.** Each transfer is a multiple of the provider's `AmountStep`. It's the smallest amount that would do without a step, rounded up, whenever the rounded amount can be sent and is enough. An amount that the provider takes has the same fees and payout as it would without a step.
- **Dates.** Each date is the first that the two calendars, the daily count, the processing days and the trip allow. Money is never accepted, ready or collected on a day when that office is closed, and every transfer is ready by the day of collecting. The family has the trip's days to get there, setting out on the day of sending, and as many to get home.
- **Ranking.** A quote is marked in time just when it arrives by the due date, and otherwise has the right count of days late. The quotes are in exactly the order given above, with every tie-break.
- **Refusals.** Each provider appears once, with a quote or with a true reason for having none. Working forward refuses an amount only if it can't be sent or its transfers together would leave nothing, and the reason that it gives is true.
- **Crashes.** Every call of the Stet library ends, and doesn't panic or overflow, as long as memory lasts. How long a call takes isn't proved.

The proofs cover the Stet library, from the values that it receives to those that it returns, and take Stet's standard library as given. They say nothing about any Go code, or about many calls at once.

## What's checked on every call
The library checks that the inputs are in their ranges, that dates exist and are from 2000 to 2069, that fee bands don't overlap, and that each calendar opens on some weekday. The check on bands is proved to refuse them just when some amount is in two. It's also proved that no quote comes from a supplied date before 2000 or after 2069, and only tested that those between are accepted. That the other checks draw their lines in the right places is only tested.

## What's only tested
All of the Go code is only tested. The tests check these things:

- Values are carried to and from the library unchanged. `Compare`, `WorkForward` and `WorkForwardSplit` are checked against a slow, plain version in Go, on 8,000 generated markets, half of which set `MaxTransfers`, and 400 generated tariffs. Half of each are drawn with steps. Other tests have long lists of holidays, bands and providers, and both ends of each range.
- Each of 20,000 callers at once gets the answer or error that it would get alone, threads stay few, and calls run side by side.
- Numbers, dates and JSON are read and written exactly, and a step of 0 is taken for 1.
- An error names the provider whose terms are invalid or can't be read, and explains why a date is refused.
- The small caller prints each figure in its place, calls a quote in time only when it is, and warns of a later day's rate.
- A service builds from a vendored copy alone, and gives the same answers.
- Memory stays level. The process may grow by at most 4 MB over 100,000 calls of each kind, valid or not. This test runs only on Linux.

To run the proofs and every test, run these from the top of the project:
```sh
stet prove --thorough
stet test --thorough --scripts
```

## Where things are
| File | What it has |
|-|-|
| remit.stet | Quotes, the choice of a split, and the ranking |
| tariff.stet, money.stet | Fees, rates and rounding, forward and backward |
| calendar.stet | The days when an office is open, and the years that are accepted |
| schedule.stet | The days when a transfer is accepted, ready, collected and home |
| proved.stet | SPEC.md's three rules, and the promises about money, steps and dates |
| proofs/ | Each module's lemmas, which never run |
| hosts/go/remit/ | The Go package. Its plain version is in model_test.go, and its tests share helpers_test.go, fixtures_test.go and generators_test.go |
| hosts/go/cmd/quotes/ | The small caller |
| hosts/go/burst/, hosts/go/memory/ | The tests of thousands of callers at once, and that memory stays level |
| hosts/go/internal/sample/ | The calls that those two share |
| test/hosts.sh | The script that builds the library, and runs the Go tests and the small caller |
| test/vendor.sh | The script that builds the program above in a service that vendors the library |
| NOTES.md | The rules that must always hold, and others that aren't given here |
