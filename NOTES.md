# Notes

## Open questions
SPEC.md is a short brief. These are the readings that the library takes until the owner says otherwise.

1. **Is the fee inside the amount, or on top of it?** Inside. The amount is every riyal that the worker hands over, and it picks the fee band and meets the limits. That makes amounts comparable. A provider that adds its fee on top has to have its bands and limits restated as totals.
2. **What is a "whole amount"?** Whole Qatari riyals. Fees are exact to the dirham, and rupees to the paisa.
3. **Does the trip to collect count against the rupees needed?** Yes. The family has to have the full sum left after the agent's fee and the fare, and the money has arrived only when they are home with it.
4. **Is the due date itself in time?** Yes. If the school needs the money the evening before, ask for the day before.
5. **What about a provider's cut-off hour?** The library knows only dates. After the cut-off, the caller passes the next day as the day of sending.

## Rules that must always hold
1. The family is never left short: after every fee, the rounding and the trip, a quote leaves at least the rupees that were asked for.
2. I never pay a riyal more than I have to: no smaller whole amount would do through that provider.
3. If I hand over the quoted amount, the payout is exactly the one shown, and the deductions shown account for all of my money.
4. I'm never quoted a transfer that the provider's limits would refuse.
5. An option that arrives late never ranks above one that arrives in time.
6. The arrival date never counts on a day when the provider or the pickup point is closed.
7. No provider goes missing: each one gets a quote, or a true reason why it has none.

## Other rules
- An amount is from 1 to 10,000,000 riyals, a rate is above 0 and at most 1,000, and a sum of rupees is at most 10,000,000,000. These keep the arithmetic within 64 bits. A flat fee is at most 10,000,000 riyals too, and a count of days is from 0 to 2^56. The need and a payout limit have to be above 0, and a percentage fee under 100.
- A rate has at most 6 decimal places, and money and percentages have 2. Text with more is refused, and never rounded.
- Fee bands may be in any order and may leave gaps. An amount in a gap can't be sent.
- A minimum amount, or a threshold where the fee drops, can make a quote deliver well over the need. The quote shows the surplus.
- A payout limit applies to the cash paid out, before the pickup fee and the trip. A need is never split over several transfers.
- Working forward refuses an amount that would leave the family with nothing.
- A due date before the day of sending is allowed, and every quote is then late.
- The days of a trip are only those of the way home, since the family can set out before the money is ready.
- One provider with invalid terms fails the whole comparison. The error says which, so that the caller can leave it out and ask again.
- Reading a provider or any part of one from JSON fails if it has an unknown field, or gives a field twice. A cost, a count of days or a calendar that is left out counts as none, whatever the variable held before.
- In a provider's JSON, only a whole list, the payout limit and the name may be null, which means that there is none.
