// Rules about more than one call. Nothing runs these, and they are here to be proved.

import ./remit { Provider, Request, compare }
import ./tariff { work_forward }

// Working any quote's amount forward succeeds, and gives exactly the breakdown that was shown.
pub fn quotes_work_forward(request: Request, providers: [Provider]) -> Bool {
  claim never panics
  claim succeeds and result

  for quote in compare(request, providers).quotes {
    again = work_forward(providers[quote.provider].tariff, quote.breakdown.amount)
    if again != quote.breakdown { return false }
  }

  true
}
