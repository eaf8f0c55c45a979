# Reviews

## 2027-01-07, at 3331b22
One bug, in the Go package. No wrong amount, date or ranking was found.

### Bug: many callers at once kill the caller's whole process
- **Input.** Make 50 providers by repeating the four in hosts/go/providers.json. Start 20,000 goroutines that wait on one channel, and then close it. Each calls `remit.Compare` 10 times, for NPR 50,000, sent on 2027-01-07 and due on 2027-01-10.
- **The right answer.** Every call returns the same comparison. README.md and the package's own comment both say that any number of goroutines may call at once, and a Go service has a goroutine for each request in a burst.
- **What it did.** It printed `runtime: program exceeds 10000-thread limit` and `fatal error: thread exhaustion`, and exited with 2, in 8 runs of 8 (Go 1.26, Linux, 4 cores). `recover` doesn't catch that, so every other request in the service is lost too.
- **Other loads.** It depends on timing. It was also seen with 12,000 goroutines, with 50,000 that make one call each, with only the four sample providers, and with `WorkForward`. With 9,000 goroutines the calls finished, but left 8,719 threads and 340 MB in use. With 20,000, of which only 64 were let in at a time, they finished in 5 runs of 5.

### For the owner to decide
These follow README.md and NOTES.md, but could hurt a user. They use the sample providers, sent on 2027-01-07 and due on 2027-01-10.
- **A step makes equal splits much dearer.** Himal Express with a step of 500, for NPR 185,000 in at most 2 transfers, is quoted as 2 of QAR 3000. QAR 2500 and 3000 would deliver NPR 198,500 on the same day, for QAR 500 less. Pocket Wallet with a step of 100, for NPR 25,400, is 2 of QAR 400, though 400 and 300 would do.
- **A date that is far too early is accepted.** Sent on 1448-07-29, which is this month in the Hijri calendar, Dhow Bank ranks first and "in time", though it's really 3 days late. A pickup holiday written as 0027-01-10 closes nothing, so Himal Express is shown in time when it would be a day late.
- **What's left out counts as none.** Dhow Bank with no `Schedule` arrives on the 7th, in time, and not on the 13th. Nothing warns of it.
- **A need at the payout limit has no single quote.** Pocket Wallet pays out up to NPR 25,000, but has no quote for NPR 25,000 in one transfer. The worker is sent to Himal Express for QAR 704, and isn't told that 2 transfers through the wallet would cost 688.
- **A percentage on top can't be stated exactly.** With 1% on top and a rate of 36, NPR 360,000 is quoted as QAR 10,102, and not 10,100.
- **The open question in NOTES.md is still open.** Both of its examples behave as it says. The ticket's own rounding would leave the family short in one, and pass the payout limit in the other.

### What was tried
- The release build, called from Go, against a separate brute force on 30,000 markets. All 57,450 quotes agreed in amount, count, rupees delivered, arrival and order, and worked forward to the same lines. The markets had steps, gaps, shuffled bands, 99.99% fees, payout limits, amounts near 10,000,000, leap days, and needs within a paisa of a known payout.
- Odd arguments and JSON in the small caller: steps that are null, quoted, fractional, doubled, misplaced or out of range, overlapping and reversed bands, nulls, Devanagari digits and other calendars. Providers written as JSON read back the same.
- 200,000 providers with many ties kept the caller's order, in 1 s. One provider with 100,000 bands took 6 s, and one with 10,000 holidays and 2^56 processing days took 14 s, as NOTES.md warns.
