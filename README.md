# What Arrives in Nepal

A library for Go that works backward from the rupees a family needs by a certain day to ranked transfer quotes from Qatar. Each quote is one transfer, or several equal ones if the worker allows, of the smallest number of whole riyals that the provider takes and that leaves the family with that sum after fees, rounding and the trip to collect. It shows every deduction and the arrival date. The caller supplies the providers' terms and presents the choices.

## Try it
You need Stet, Go 1.24 or later, and a C compiler.

```sh
stet release remit.stet --lib c -o hosts/go/remit/lib
cd hosts/go
go run ./cmd/quotes providers.json 50000 2027-01-07 2027-01-10
```
That asks for 50,000 rupees, sent on 7 January and due on the 10th. The providers in the file are made up, and its weekdays are Go's, from 0 for Sunday. The output begins:
```
NPR 50000.00 by 2027-01-10, sent on 2027-01-07

1. Himal Express, cash in the village
   Hand over QAR 1393. Arrives 2027-01-10, in time.
   QAR 1393 - 15.00 flat fee - 0.00 percentage fee = QAR 1378.00, at 36.300000
   NPR 50021.40 - 21.40 rounding = NPR 50000.00 paid out
   NPR 50000.00 - 0.00 pickup fee - 0.00 trip = NPR 50000.00 at home (0.00 over)
   Accepted 2027-01-07, ready 2027-01-09, collected 2027-01-10
```
A fifth argument is the most transfers that the worker will make. With `185000 2027-01-07 2027-01-10 2`, the first quote has him hand Himal Express QAR 2564 on the 7th, and again on the 8th. So it ends with a warning:
```
   This assumes that the rate is still 36.300000 on 2027-01-08. Check it before you pay.
```

## Call it from Go
After building it as above, add `require remit v0.0.0` and `replace remit => PATH/TO/hosts/go` to your go.mod, and import `remit/remit`. If you vendor your dependencies, run `go mod vendor` after each build of the library. The copy has all that your service needs, including vendor/remit/remit/lib/libremit.a, which is built for one kind of machine.

```go
need, _ := remit.ParseRupees("50000")
fee, _ := remit.ParseRiyals("15")
rate, _ := remit.ParseRate("36.3")
providers := []remit.Provider{{
	Name: "Himal Express",
	Tariff: remit.Tariff{
		Bands:     []remit.FeeBand{{From: 1, To: 5000, Flat: fee}},
		MinAmount: 20, MaxAmount: 5000, Rate: rate,
	},
	Schedule: remit.Schedule{
		ProcessingDays: 2,
		PickupDays:     remit.Calendar{Weekend: []time.Weekday{time.Saturday}},
	},
}}
comparison, err := remit.Compare(remit.Request{
	Need: need,
	Sent: remit.Date{Year: 2027, Month: time.January, Day: 7},
	Due:  remit.Date{Year: 2027, Month: time.January, Day: 10},
}, providers)
if err != nil {
	log.Fatal(err)
}
for _, quote := range comparison.Quotes {
	fmt.Println(providers[quote.Provider].Name, quote.Amount, quote.Payout, quote.Arrives)
}
// Output: Himal Express 1393 50021.40 2027-01-10
```
`comparison.Unavailable` says why each other provider has no quote. `remit.WorkForward(tariff, amount)` goes the other way, from riyals to rupees. Comparing 50 providers takes about 0.2 ms, or 0.5 ms in up to 10 transfers.

Any number of goroutines may call at once. Up to 32 calls run side by side, or two for each core if that's more. Other callers wait their turn without holding a thread, and none is turned away.

To allow a split, set the request's `MaxTransfers`, from 1 to 10. Left out or 0, it's 1. A provider is split only if its schedule gives `TransfersPerDay`, from 1 to 100. Every quote lists its `Transfers` in order, and its own money lines are their sums, so `quote.Amount` is the total. `remit.WorkForwardSplit(tariff, amount, count)` gives those sums from the amount of each transfer.

**A quote assumes that the rate you supply still holds when each transfer is accepted.** That can be after the day of sending, if the provider is closed then or a split takes several days. If the rate falls meanwhile, the family can be left short. Warn the worker, as the small caller does, when a quote's last transfer is on a later day:

```go
if last := quote.Transfers[len(quote.Transfers)-1]; last.Accepted != request.Sent {
	// This quote counts on quote.Rate holding until last.Accepted.
}
```
Don't go by `quote.Accepted`, which is the first transfer's day.

If a provider takes only notes, give its tariff an `AmountStep`, in whole riyals from 1 to 1000: `AmountStep: 10` in Go, or `"AmountStep": 10` inside its `"Tariff"` in JSON. Left out or 0, it's 1, and any other number makes the provider invalid. With a step of 10, Himal Express's quote above is QAR 1400. Working forward rounds nothing, and refuses 1393 there with `remit.NotAMultiple`.

`json.Unmarshal` reads providers in the form of hosts/go/providers.json. It refuses a field that is unknown or given twice, and a null for a cost, a count, a step or a day. A cost, a count of days or a calendar that is left out counts as none. Any error refuses the whole list, and gives that provider's name if it has one, as in `provider "Dhow Bank": Tariff: unknown field "Fee"`.

## How a quote is worked out
- **Money.** The amount picks a fee band. Its flat fee and its percentage, rounded up to the dirham, come out of the amount. The rest is exchanged, and rounded down to the provider's payout step. The pickup fee and the trip come out of that payout.
- **The amount's step.** Each transfer is rounded up to a multiple of the provider's `AmountStep`, and every line comes from the rounded amount, so what the extra riyals buy shows in the surplus. If that multiple would be refused, or a jump in the fee would leave it short, the amount is the smallest multiple that will do, and there may be none. The choice of a split and the ranking go by the rounded totals.
- **Dates.** The transfer is accepted on the provider's first business day, counting the day of sending. It's ready after its processing days. It's collected on the first day that the pickup point is open, the money is ready, and the trip's days have passed since the day of sending. It arrives the trip's days after that.
- **Splits.** Each transfer has its own band, fees, rounding and pickup fee, and meets the limits by itself. They fill the provider's business days in order. The family makes one trip, and collects them all once the last is ready. The smallest amount is found for each allowed number of transfers, and the one that ranks best is the quote, even where a single transfer would fit. Unequal transfers, or a mix of providers, may cost less and aren't tried.
- **The calendar.** The day of sending, the due date and each holiday must be Gregorian, from 2000 on and before 2070. An earlier one is refused, since it may be Hijri, and so is a later one, which may be in Bikram Sambat. A holiday outside those years makes its provider invalid. A date that the library works out may be after 2069.
- **Ranking.** Quotes that are in time come first, smallest total first. Late ones follow, least late first and then cheapest. Ties go to fewer transfers, then more rupees delivered, then the earlier arrival, then the caller's order.

## What's proved
For every valid request and list of providers:
- A quote leaves the family with at least the rupees asked for, and each of its transfers is within the provider's bands and limits, and is a multiple of its `AmountStep`.
- A quote's transfers are equal. There are never more than the worker allowed, or more in a day than the provider accepts, and a provider with no daily count is never split.
- A quote is the best way to deliver the need through its provider, in one transfer or an allowed number of equal ones. A cheaper one of those is passed over only if it would be more days late, or wouldn't arrive by the year 9999.
- With an `AmountStep`, each transfer is the smallest amount that would do without one, rounded up to the step, whenever the rounded amount can be sent and is enough. The step adds no charge: an amount that the provider takes has the same fees and payout as it would without one.
- Working a quote's transfers forward gives exactly the lines shown. Each transfer's lines follow the provider's terms and add up, and no deduction is negative. The quote's lines are their sums, with the trip taken once.
- In each transfer, rounding adds less than a dirham to the percentage fee, and takes less than one payout step from the rupees. A split is rounded once for each transfer.
- Each date is the first that the two calendars, the daily count, the processing days and the trip allow. Every transfer is ready by the day of collecting. Money is never accepted, ready or collected on a day when that office is closed.
- The family never has to collect before they could have got there, setting out on the day of sending, and they have as many days to get home.
- A quote is marked in time just when it arrives by the due date, and otherwise has the right count of days late.
- The quotes are in exactly the order given under Ranking, with every tie-break. So a late quote never ranks above one that is in time.
- Each provider appears once, with a quote or with a true reason for having none.
- Working forward refuses an amount only if it can't be sent or its transfers together would leave nothing, and the reason that it gives is true.
- Every call of the Stet library ends, and doesn't panic or overflow, as long as memory lasts. How long a call takes isn't proved.

**Where the proofs stop.** They cover the Stet library, from the values that it receives to those that it returns, and take Stet's standard library as given. They say nothing about any Go code, or about many calls at once. They cover only equal transfers, so unequal ones may cost less, or deliver the need through a provider that has no quote. Nothing can check that the rates and holidays you supply are current, or that a rate will hold until a later transfer.

**Checked on every call:** the inputs' ranges, that dates exist and are from 2000 to 2069, that fee bands don't overlap, and that each calendar opens on some weekday. Invalid input is an error in Go. The check on bands is proved to refuse them just when some amount is in two. It's also proved that no quote comes from a supplied date before 2000 or after 2069, and only tested that those between are accepted. That the other checks draw their lines in the right places is only tested.

**Only tested:** all of the Go code.
- Carrying values to and from the library. `Compare`, `WorkForward` and `WorkForwardSplit` are checked against a slow, plain version in Go, on 8,000 generated markets, half of which set `MaxTransfers`, and 400 generated tariffs. Half of each are drawn with steps. Other tests have long lists of holidays, bands and providers, and both ends of each range.
- That each of 20,000 callers at once gets the answer or error that it would get alone, that threads stay few, and that calls run side by side.
- Reading and writing numbers, dates and JSON, taking a step of 0 for 1, naming the provider whose terms are invalid or can't be read, and explaining why a date is refused.
- What the small caller reads and prints, including whether it calls a quote in time, and whether it warns of a later day's rate.
- That a service builds from a vendored copy alone, and gives the same answers.
- That memory stays level. The process may grow by at most 4 MB over 100,000 calls of each kind, valid or not. This test runs only on Linux.

## Where things are
| File | What it has |
|-|-|
| remit.stet | Quotes, the choice of a split, and the ranking |
| tariff.stet, money.stet | Fees, rates and rounding, forward and backward |
| schedule.stet | Business days and the arrival date |
| proved.stet | Proofs that a quote works forward, and of the harm that it never does |
| hosts/go/remit/ | The Go package. Its plain version is in model_test.go |
| hosts/go/cmd/quotes/ | The small caller |
| hosts/go/memory/ | The test that memory stays level |
| hosts/go/burst/ | The tests of thousands of callers at once |
| test/hosts.sh | Builds the library and runs the Go tests and the small caller |
| test/vendor.sh | Builds the first example above in a service that vendors the library |
| NOTES.md | The rules that must always hold, and others that aren't given here |
