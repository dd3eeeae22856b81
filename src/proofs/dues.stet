// A lemma about adding up days.
part of dues

// While nothing more falls due, each day adds the same amount.
proof fn level_days(dues: Dues, passed: Int, days: Int, overdue: Int, paid: Int) {
  require passed >= 0 and days >= 0
  require every later in 1..=days { dues.cents_overdue_in(passed + later) == overdue }
  decreases days

  claim dues.cent_days(passed + days, paid)
    == dues.cent_days(passed, paid) + max(0, overdue - paid) * days

  if days > 0 { level_days(dues, passed, days - 1, overdue, paid) }
}
