// The sale that the tests share. Its days are counted from the signing, so they're easy to add up.
import ./terms { DefaultTerms, Installment, Milestone, Terms }

pub fn sample_terms() -> Terms {
  Terms {
    unit: "12B",
    buyer: "Ana",
    signed: 0,
    price: 1000,
    milestones: [
      Milestone { name: "foundation", promised: 100 },
      Milestone { name: "roof", promised: 300 },
    ],
    installments: [
      Installment { name: "deposit", amount: 100, due: :on(0) },
      Installment { name: "first stage", amount: 300, due: :milestone("foundation") },
      Installment { name: "top-up", amount: 200, due: :on(200) },
      Installment { name: "balance", amount: 400, due: :milestone("roof") },
    ],
    days_to_pay: 14,
    suspend_after_days: 30,
    buyer_default: DefaultTerms { grace_days: 10, cure_days: 20 },
    developer_default: DefaultTerms { grace_days: 60, cure_days: 40 },
    forfeit_percent: 15,
    resale_percent: 40,
  }
}
