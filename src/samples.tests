// The sale that the tests share. Its days are counted from the signing, so they're easy to add up.
import ./calendar { Day }
import ./contract { Contract }
import ./events { Action, Payment }
import ./money { Money, PositiveMoney }
import ./terms { DefaultTerms, Installment, InterestRates, Milestone, Terms }

pub fn sample_terms() -> Terms {
  Terms {
    unit: "12B",
    buyer: "Ana",
    signed: 0,
    price: 1000,
    milestones: [
      Milestone { name: "foundation", promised: 100 },
      Milestone { name: "roof", promised: 300 },
    ],
    installments: [
      Installment { name: "deposit", amount: 100, due: :on(0) },
      Installment { name: "first stage", amount: 300, due: :milestone("foundation") },
      Installment { name: "top-up", amount: 200, due: :on(200) },
      Installment { name: "balance", amount: 400, due: :milestone("roof") },
    ],
    days_to_pay: 14,
    suspend_after_days: 30,
    buyer_default: DefaultTerms { grace_days: 10, cure_days: 20 },
    developer_default: DefaultTerms { grace_days: 60, cure_days: 40 },
    forfeit_percent: 15,
    resale_percent: 40,
  }
}

pub fn sample_contract() -> Contract { Contract.new(sample_terms(), 0) }

// Each day, 100 is charged 0.10 or credited 0.20.
pub fn interest_terms() -> Terms {
  Terms { ..sample_terms(), interest: InterestRates { buyer_percent: 36.5, developer_percent: 73 } }
}

pub fn interest_contract() -> Contract { Contract.new(interest_terms(), -10) }

pub fn act(edit contract: Contract, day: Day, action: Action) {
  contract.advance_to(day)
  contract.record(action)
}

pub fn pay(edit contract: Contract, day: Day, amount: PositiveMoney, interest: Money = 0) {
  receipt = "R{contract.ledger.entries.size + 1}"
  act(edit contract, day, :payment(Payment { receipt, amount, interest }))
}

// The deposit is paid, and the first stage's 300 falls due on day 114.
pub fn foundation_called() -> Contract {
  var contract = sample_contract()
  pay(edit contract, 0, 100)
  act(edit contract, 95, :certificate("foundation"))
  act(edit contract, 100, :payment_notice("foundation"))
  contract
}

// The first stage's 300 is unpaid, and the buyer has until day 145 to cure.
pub fn buyer_under_notice() -> Contract {
  var contract = foundation_called()
  act(edit contract, 125, :default_notice_by(:developer))
  contract
}

// The foundation isn't certified, and the developer has until day 201 to cure.
pub fn developer_under_notice() -> Contract {
  var contract = sample_contract()
  pay(edit contract, 0, 100)
  act(edit contract, 161, :default_notice_by(:buyer))
  contract
}
