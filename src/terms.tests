import ./money { Cash }
import ./samples { sample_terms }

fn check_changed(change: fn(edit Terms)) {
  var terms = sample_terms()
  change(edit terms)
  terms.check()
}

test "sound terms are accepted" {
  sample_terms().check()
  expect sample_terms().forfeit() == 150
}

test "milestones have their own names, and are in order" {
  expect check_changed(terms => terms.milestones.clear()) fails Flaw.no_milestones
  expect check_changed(terms => terms.milestones[0].name = "roof") fails Flaw.repeated_milestone(
    "roof"
  )
  expect check_changed(
    terms => terms.milestones[1].promised = 99
  ) fails Flaw.milestone_out_of_order("roof")
  check_changed(terms => terms.milestones[1].promised = 100)
}

test "installments have their own names, and can fall due" {
  expect check_changed(
    terms => terms.installments[1].name = "deposit"
  ) fails Flaw.repeated_installment("deposit")
  expect check_changed(
    terms => terms.installments[1].due = :milestone("pool")
  ) fails Flaw.unknown_milestone("first stage", "pool")
  expect check_changed(terms => terms.signed = 1) fails Flaw.due_before_signing("deposit")
}

test "the installments add up to the price, to the cent" {
  expect check_changed(terms => terms.price = 999.99) fails Flaw.wrong_total
  expect check_changed(terms => terms.price = 1000.01) fails Flaw.wrong_total
  expect check_changed(terms => terms.installments.clear()) fails Flaw.wrong_total
  expect check_changed(
    terms => terms.installments[3].amount = Cash.units(Int.max_value())
  ) fails Flaw.wrong_total
}

fn check_price(price: PositiveMoney, signed: Str, rates: InterestRates?) {
  check_changed(terms => {
    terms.signed = Day.read(signed) else panic("that's a date")
    terms.price = price
    terms.installments = [Installment { name: "all", amount: price, due: :milestone("roof") }]
    terms.interest = rates
  })
}

test "there has to be room for the price and all the interest that it could bear" {
  rates = each(
    InterestRates { buyer_percent: 100, developer_percent: 0 },
    InterestRates { buyer_percent: 0, developer_percent: 100 },
  )
  check_price(9_000_000_000_000, "0000-01-01", rates)
  expect check_price(10_000_000_000_000, "0000-01-01", rates) fails Flaw.interest_too_large

  // In the calendar's last 365 days, the price can only double.
  half = Cash.units(Int.max_value() / 2)
  check_price(half, "9998-12-31", rates)
  expect check_price(half + 0.01, "9998-12-31", rates) fails Flaw.interest_too_large
}

test "any price is accepted if it bears no interest" {
  rates = each(none, InterestRates { buyer_percent: 0, developer_percent: 0 })
  check_price(Cash.units(Int.max_value()), "0000-01-01", rates)
}
