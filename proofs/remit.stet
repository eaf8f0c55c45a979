// Lemmas about quotes. None of this runs.

part of remit

// A transfer is never accepted or ready before one that is listed ahead of it.
pub proof fn transfers_are_in_date_order(
  quote: Quote,
  provider: Provider,
  request: Request,
  ahead: Size,
  behind: Size,
) {
  require is_right(quote, request, provider), ahead <= behind < quote.transfers.size

  spec a = quote.transfers[ahead]
  spec b = quote.transfers[behind]
  claim a.accepted <= b.accepted and a.ready <= b.ready

  office = provider.schedule.business_days
  sent = request.sent.day_number()
  counts_keep_order(office, sent, a.accepted.day_number(), sent, b.accepted.day_number())
  counts_keep_order(
    office,
    a.accepted.day_number(),
    a.ready.day_number(),
    b.accepted.day_number(),
    b.ready.day_number(),
  )
}
