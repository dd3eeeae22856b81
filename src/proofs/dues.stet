// A lemma about adding up days.
part of dues

// While nothing more falls due, each day adds the same amount.
proof fn level_days(dues: Dues, start: Int, end: Int, overdue: Int, paid: Int) {
  require dues.today <= start <= end
  require every day in start + 1..=end { dues.cents_overdue_on(day) == overdue }
  decreases end - start

  claim dues.cent_days(end - dues.today, paid)
    == dues.cent_days(start - dues.today, paid) + max(0, overdue - paid) * (end - start)

  if end > start { level_days(dues, start, end - 1, overdue, paid) }
}
