// Lemmas that only the proofs in proved.stet need.

part of proved

proof fn equal_transfers_add_up(transfers: [Transfer], one: Receipt) {
  require every transfer in transfers { transfer.receipt == one }
  claim transfers.sum(transfer => transfer.receipt.amount) == transfers.size * one.amount
  claim transfers.sum(transfer => transfer.receipt.payout.units)
    == transfers.size * one.payout.units

  if transfers.size > 0 { equal_transfers_add_up(transfers[..transfers.size - 1], one) }
}

proof fn only_multiples_deliver(tariff: Tariff, amount: Int, count: Int, need: Sum) {
  spec stepless = Tariff { ..tariff, amount_step: 1 }
  claim delivers(tariff, amount, count, need.units)
    == (amount % tariff.amount_step == 0 and delivers(stepless, amount, count, need.units))
}

proof fn multiples_are_a_step_apart(low: Int, high: Int, step: Int) {
  require step > 0
  claim if low % step == 0 and high % step == 0 and low < high { low + step <= high }
}

proof fn open_is_not_closed(calendar: Calendar, date: Date) {
  claim is_open_on(calendar, date.day_number()) != is_closed(calendar, date)
}
