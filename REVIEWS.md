# Reviews

## 2027-01-07, at 3331b22
One bug, in the Go package. No wrong amount, date or ranking was found.

### Bug: many callers at once kill the caller's whole process
- **Input.** Make 50 providers by repeating the four in hosts/go/providers.json. Start 20,000 goroutines that wait on one channel, and then close it. Each calls `remit.Compare` 10 times, for NPR 50,000, sent on 2027-01-07 and due on 2027-01-10.
- **The right answer.** Every call returns the same comparison. README.md and the package's own comment both say that any number of goroutines may call at once, and a Go service has a goroutine for each request in a burst.
- **What it did.** It printed `runtime: program exceeds 10000-thread limit` and `fatal error: thread exhaustion`, and exited with 2, in 8 runs of 8 (Go 1.26, Linux, 4 cores). `recover` doesn't catch that, so every other request in the service is lost too.
- **Other loads.** It depends on timing. It was also seen with 12,000 goroutines, with 50,000 that make one call each, with only the four sample providers, and with `WorkForward`. With 9,000 goroutines the calls finished, but left 8,719 threads and 340 MB in use. With 20,000, of which only 64 were let in at a time, they finished in 5 runs of 5.

### For the owner to decide
These follow README.md and NOTES.md, but could hurt a user. They use the sample providers, sent on 2027-01-07 and due on 2027-01-10.
- **A step makes equal splits much dearer.** Himal Express with a step of 500, for NPR 185,000 in at most 2 transfers, is quoted as 2 of QAR 3000. QAR 2500 and 3000 would deliver NPR 198,500 on the same day, for QAR 500 less. Pocket Wallet with a step of 100, for NPR 25,400, is 2 of QAR 400, though 400 and 300 would do.
- **A date that is far too early is accepted.** Sent on 1448-07-29, which is this month in the Hijri calendar, Dhow Bank ranks first and "in time", though it's really 3 days late. A pickup holiday written as 0027-01-10 closes nothing, so Himal Express is shown in time when it would be a day late.
- **What's left out counts as none.** Dhow Bank with no `Schedule` arrives on the 7th, in time, and not on the 13th. Nothing warns of it.
- **A need at the payout limit has no single quote.** Pocket Wallet pays out up to NPR 25,000, but has no quote for NPR 25,000 in one transfer. The worker is sent to Himal Express for QAR 704, and isn't told that 2 transfers through the wallet would cost 688.
- **A percentage on top can't be stated exactly.** With 1% on top and a rate of 36, NPR 360,000 is quoted as QAR 10,102, and not 10,100.
- **The open question in NOTES.md is still open.** Both of its examples behave as it says. The ticket's own rounding would leave the family short in one, and pass the payout limit in the other.

### What was tried
- The release build, called from Go, against a separate brute force on 30,000 markets. All 57,450 quotes agreed in amount, count, rupees delivered, arrival and order, and worked forward to the same lines. The markets had steps, gaps, shuffled bands, 99.99% fees, payout limits, amounts near 10,000,000, leap days, and needs within a paisa of a known payout.
- Odd arguments and JSON in the small caller: steps that are null, quoted, fractional, doubled, misplaced or out of range, overlapping and reversed bands, nulls, Devanagari digits and other calendars. Providers written as JSON read back the same.
- 200,000 providers with many ties kept the caller's order, in 1 s. One provider with 100,000 bands took 6 s, and one with 10,000 holidays and 2^56 processing days took 14 s, as NOTES.md warns.

## 2027-01-07, at 7741ab3
No new bug. The code hasn't changed since the review above, so its bug and its questions are still open. This one looked where that didn't: invalid input, memory, ways to build a service, and the other gaps that README.md and NOTES.md name.

### For the owner to decide
None of these breaks a rule, but each could hurt a user. They use the sample providers, sent on 2027-01-07 and due on 2027-01-10, unless they say otherwise.
- **A split over several days assumes that the rate holds.** Himal Express's 2 of QAR 2564, for NPR 185,000, go on the 7th and 8th with nothing over. If its rate slips from 36.30 to 36.28 overnight, the family is NPR 100 short. That quote ranks first, to save QAR 4 on Corniche's, which is all sent on the 7th. Nothing warns of it.
- **Transfers already made that day aren't counted.** If the worker has used Himal Express's one transfer on the 7th, that same quote is still first and "in time". It would really arrive on the 11th, a day late.
- **One provider's cut-off makes the others look late.** For NPR 20,000 due on the 7th, Pocket Wallet is in time. If Dhow Bank has closed for the day and the caller passes the 8th, as NOTES.md says to, no quote is in time, though the wallet is still open.
- **A split can collect more than the payout limit in one visit.** For NPR 185,000 in 2, the family is told to collect NPR 185,600 at once from Corniche, whose limit is 100,000. If a real limit is for each visit or day, they are turned away.
- **A bad figure in JSON loses the whole list, and doesn't say whose it is.** A rate of 36.300000000000004, as a feed that uses floats may write it, gives only `Tariff: Rate: "36.300000000000004" has more than 6 decimal places`. A cost of -5 and a holiday on 2027-02-30 name no provider either. So the caller can't leave that provider out, as it can for a rate of 0.
- **Some errors don't name the field.** A band from 0, a `MinAmount` left out and a `MaxAmount` left out all give `Where at money.stet:15: the host's value isn't a valid Amount (where 1 <= it <= max_amount)`, after the provider's name.
- **A service that vendors its modules doesn't build.** After README.md's steps and `go mod vendor`, `go build` fails with `lib/remit.h: No such file or directory`.
- **The small caller prints a name as it is.** A name with a newline can add a false "Hand over QAR 1" line, and a terminal's escape codes pass through. That matters only if names come from the providers.

README.md is too cautious in one place. It says that unequal transfers may deliver the need through a provider that has no quote. They can't, since repeating the one that pays out most delivers at least as much. They can cost less, even with no step: NPR 100,500 through Corniche in at most 2 is QAR 2814, where 999 and 1801 would do.

### What was tried
All of it was on the release build, called from Go.
- 150,000 markets with one to three numbers replaced by a range's end, one past it, or an extreme of 64 bits. Each was accepted or refused just as a separate reading of NOTES.md's ranges says, and each error blamed the right part. The 32,772 valid comparisons worked forward, and read back from JSON unchanged.
- Each of the 756,053 days from the year 0 to 2069 as the day of sending, against Go's own calendar.
- 190,976 providers with one argument eased at a time: more transfers, a smaller need, an earlier start, a later due date, or no step. No quote got worse.
- 400,000 valid and invalid calls, 200 at a time, with the profiler on and constant garbage collection. Each got the answer or error that it gets alone.
- Memory stayed under 30 MB through repeated comparisons of 3,000 providers, 64 callers with invalid terms, and 48,000 threads that each called and exited.
- README.md's example in a module of its own, built plain, static, position-independent, unoptimized, and with the race, address and pointer checks. Its timings are about right.
- Leaving out invalid providers one at a time took 6 ms for 25 of 50, and 2.5 s for 500 of 1,000. A file of providers that was cut short or doubled was refused.
