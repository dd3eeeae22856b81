// What the loop in `lines` keeps true.
part of schedule

spec fn is_listed_so_far(
  schedule: [Line],
  contract: Contract,
  done: [(Day?, Installment)],
  unspent: Int,
) -> Bool {
  paid = contract.cents_paid_for_installments()
  is_asking = contract.ending is none and not contract.clock.is_suspended()
  asked = if is_asking { cents_fallen_due(contract, done) - paid } else { 0 }
  schedule.size == done.size
    and every at, line in schedule { describes(line, contract, done[at].1) }
    and unspent == max(0, paid - cents_in_all(done))
    and schedule.sum(line => line.paid.units) + unspent == paid
    and is_paid_from_top(schedule)
    and (unspent == 0 or every line in schedule { line.paid == line.amount })
    and schedule.sum(line => cents_asked(line)) == max(0, asked)
}

spec fn cents_in_all(dated: [(Day?, Installment)]) -> Int { dated.sum(each => each.1.amount.units) }

spec fn cents_fallen_due(contract: Contract, dated: [(Day?, Installment)]) -> Int {
  dated.sum(each => if contract.has_fallen_due(each.1) { each.1.amount.units } else { 0 })
}
