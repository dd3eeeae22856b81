// Lemmas about counting running days.
part of calendar

// Every day after the last suspension is a running day.
proof fn all_run_after(spans: [Span], start: Int, middle: Int, end: Int) {
  require start <= middle <= end
  require middle == end or every span in spans { Int(span.last) <= middle }
  decreases end - middle

  claim running_days(spans, start, end) == running_days(spans, start, middle) + end - middle

  if end > middle { all_run_after(spans, start, middle, end - 1) }
}

// A suspension that follows the others takes just its own days out of a period.
proof fn one_more_suspension(spans: [Span], at: Int, start: Int, end: Int) {
  require 0 <= at < spans.size
  require every earlier in 0..at { spans[earlier].last < spans[at].first }
  decreases end - start

  spec overlap = min(Int(spans[at].last), end) - max(Int(spans[at].first) - 1, start)

  claim running_days(spans[..at + 1], start, end)
    == running_days(spans[..at], start, end) - max(0, overlap)

  if end > start { one_more_suspension(spans, at, start, end - 1) }
}

// A period that goes on to a later running day has more running days.
pub proof fn later_day_counts(spans: [Span], start: Int, end: Int, later: Int) {
  decreases later - end

  claim if start <= end <= later {
    running_days(spans, start, later)
      >= running_days(spans, start, end) + Int(later > end and not covers(spans, later))
  }

  if later > end { later_day_counts(spans, start, end, later - 1) }
}

// A period has the running days of its two parts.
pub proof fn periods_add_up(spans: [Span], start: Int, middle: Int, end: Int) {
  decreases end - middle

  claim if start <= middle <= end {
    running_days(spans, start, end)
      == running_days(spans, start, middle) + running_days(spans, middle, end)
  }

  if end > middle { periods_add_up(spans, start, middle, end - 1) }
}

// Time has moved on from `today`, and only the first `running` of the days that a period gains
// count.
pub proof fn days_added(
  before: [Span],
  after: [Span],
  start: Int,
  today: Int,
  running: Int,
  end: Int,
) {
  spec from = max(today, start)

  require running >= 0
  require every day in start..=today { covers(after, day) == covers(before, day) }
  require every day in from + 1..=end { covers(after, day) == (day > from + running) }
  decreases end - start

  claim running_days(after, start, end)
    == running_days(before, start, min(today, end)) + min(running, max(0, end - from))

  if end > start { days_added(before, after, start, today, running, end - 1) }
}
