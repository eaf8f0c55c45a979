# Notes

## Rules that must always hold
1. The family is never left short: after every fee, the rounding and the trip, a quote leaves at least the rupees that were asked for, whether or not it's split.
2. I never pay a riyal more than I have to: no single transfer or equal split that the provider and I both allow would rank above my quote. So a smaller total that I could pay there is passed over only if it would be more days late.
3. If I make the quoted transfers, each payout and each sum is exactly the one shown, and the deductions shown account for all of my money.
4. I'm never quoted a transfer that the provider's limits would refuse or that isn't a multiple of its step, more transfers than I allowed, or more in a day than the provider accepts. Having no step is the same as a step of 1.
5. An option that arrives late never ranks above one that arrives in time.
6. Each of a quote's dates is the first that is possible. It never counts on a day when the provider or the pickup point is closed, or has the family collect before they could have got there.
7. No provider goes missing: each one gets a quote, or a true reason why it has none.
8. No quote is ever worked out from a supplied date before 2000, or in 2070 or later.
9. However many calls I make, valid or not, memory stays level.
10. However many callers ask at once, my service stays up, its threads don't grow with their number, and each gets the answer or error that it would get alone.

## Other rules
- The amount is every riyal that the worker hands over for one transfer, including its fees, and it's what has to meet the limits. A provider that adds a flat fee on top has to have its bands and limits restated as totals. Where its fee drops, two bands then overlap, and have to be listed as two providers.
- The family travels on any day, open or not, even while the transfer is processed. The trip's days are for each way, and its cost is for the whole journey. The money has arrived only when they are home with it.
- The days of a split are never spread out or put off to suit the worker.
- A split's lines are rounded for each transfer and then added up. So its converted rupees can be a few paisa under its exchanged riyals times the rate.
- The due date itself is in time. If the school needs the money the evening before, ask for the day before. A due date before the day of sending is allowed, and every quote is then late.
- A date that is left out in Go is in the year 0, and is refused as too early. A day in a refused year that doesn't exist in the Gregorian calendar, such as 1448-02-30 or 2083-03-32, is refused in the same words as soon as its text is read. So such a holiday in JSON fails the reading of the whole list.
- Of several mistakes, an error gives the request's, or else the first invalid provider's. Within that part it gives a weekday that doesn't exist, or else a refused year, or else any other.
- Terms are trusted to be of a sensible size, and there is no limit on bands or holidays. One provider takes seconds if it has 100,000 bands, or 10,000 holidays and millions of processing days.
- A caller that is waiting its turn has no time limit, and can't be canceled. If every call that's running is a slow one, the rest wait for one of them to end.
- One transfer's amount is from 1 to 10,000,000 riyals, a rate is above 0 and at most 1,000, and a sum of rupees that is supplied is at most 10,000,000,000, even a need that may be split. These keep the arithmetic within 64 bits. A flat fee is at most 10,000,000 riyals too, and a count of days is from 0 to 2^56. The need and a payout limit have to be above 0, and a percentage fee under 100.
- A rate has at most 6 decimal places, and money and percentages have 2, so fees are exact to the dirham and rupees to the paisa. Text with more is refused, and never rounded.
- Fee bands may be in any order and may leave gaps. An amount in a gap can't be sent.
- A provider's step counts as one of its limits. If no multiple of it will do, the reason is "no amount within its limits delivers enough". Its bands, minimum and maximum needn't be multiples, and it's valid even if no multiple lies between them. In working forward, each transfer has to be a multiple, and not their total, and that refusal comes after the minimum and the maximum and before the others.
- A minimum amount, a step, or a threshold where the fee drops, can make a quote deliver well over the need. The quote shows the surplus.
- A payout limit applies to the cash that is paid out, before the pickup fee and the trip.
- Working forward sees only a tariff, so it takes any count from 1 to 10, even for a provider that is never split.
- Any part of a provider can be read from JSON by itself, under the same rules, and reading replaces all that the variable held before. Only a whole list, the payout limit and the name may be null, which means that there is none.
- An error in reading a provider that has two names gives the first. One with no readable name, or in text that isn't well formed, names nobody.
- In Go, a Quote holds its list of transfers, so two can't be compared with `==`. Their Breakdowns, Timelines and single Transfers can.
