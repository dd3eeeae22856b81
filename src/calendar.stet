// Calendar days, and the buyer's clock, which stands still while the buyer's duties are suspended.
part proofs/calendar

import time

// A count from January 1, 1970. It isn't a time.Date, since a deadline may be after the last one.
pub type Day = distinct Int

// A period in a contract. The limit is the length of the calendar, from the year 0 to 9999.
pub type Days = Int where 0 <= it <= 3_652_424

pub const last_day = Day(2_932_896)  // 9999-12-31

pub fn Day.of_date(date: time.Date) -> Day { Day(date.day_number()) }

pub fn Day.plus(self, days: Int) -> Day { self + Day(days) }

pub fn Day.days_since(self, earlier: Day) -> Int { Int(self - earlier) }

pub Day is Shown, FromText {
  misfit = "must be a date, written as YYYY-MM-DD"

  fn text(self) -> Text {
    if time.DayNumber.of(Int(self)) is some(number) { return "{time.Date.from_day_number(number)}" }
    if self > 0 { "a day after 9999-12-31" } else { "a day before 0000-01-01" }
  }

  fn read(text: Str) -> Day? { Day.of_date(try time.Date.parse(text)) }
}

// The days from `first` to `last`, including both.
pub data Span { first: Day, last: Day } where first <= last

pub spec fn covers(spans: [Span], day: Int) -> Bool {
  any span in spans { Int(span.first) <= day <= Int(span.last) }
}

// Counts, one by one, the days after `start` and up to `end` that aren't suspended.
pub spec fn running_days(suspensions: [Span], start: Int, end: Int) -> Int {
  decreases end - start
  claim 0 <= result <= max(0, end - start)

  if end <= start { return 0 }
  running_days(suspensions, start, end - 1) + if covers(suspensions, end) { 0 } else { 1 }
}

// Counts the buyer's time. A day that isn't suspended is a running day.
pub type BuyerClock {
  pub readonly today: Day,
  pub readonly suspensions: List<Span> = [],  // Oldest first.
}
  claim every span in @suspensions { span.last <= @today }
  claim every later in 0..@suspensions.size {
    every earlier in 0..later { @suspensions[earlier].last < @suspensions[later].first }
  }

internal fn BuyerClock.new(today: Day) -> BuyerClock { BuyerClock { today } }

// Moves on to `day`. Of the days that this adds, those from `suspended_from` on are suspended.
internal fn BuyerClock.advance_to(edit self, day: Day, suspended_from: Day?) {
  require day >= @today

  claim @today == day
  claim if day > old @today {
    @is_suspended() == (suspended_from is some(from) and from <= day)
  }

  // It marks every day that it adds, and leaves each earlier day as it was.
  claim every other: Int {
    covers(@suspensions, other)
      == if other <= Int(old @today) {
        covers(old @suspensions, other)
      } else {
        suspended_from is some(from) and Int(from) <= other <= Int(day)
      }
  }

  tomorrow = @today.plus(1)
  if suspended_from is some(from) and max(from, tomorrow) <= day {
    var first = max(from, tomorrow)
    if first == tomorrow and @is_suspended() { first = (@suspensions.pop() else never).first }
    @suspensions.push(Span { first, last: day })
  }

  @today = day
}

pub fn BuyerClock.is_suspended(self) -> Bool {
  claim result == covers(@suspensions, Int(@today))

  @suspensions.last() is some(span) and span.last == @today
}

// Returns the day on which a period of running days that began on `start` ends. That's never a
// suspended day. Days after today are taken to be running, so a deadline that's ahead may yet move.
pub fn BuyerClock.deadline(self, start: Day, days: Size) -> Day {
  // A suspension never shortens the buyer's time.
  claim Int(result) >= Int(start) + days

  // It's the day on which the count is reached, and not a later one.
  spec count = if days == 0 and covers(@suspensions, Int(start)) { 1 } else { days }
  claim running_days(@suspensions, Int(start), Int(result)) == count
  claim not covers(@suspensions, Int(result))

  // A period of no days ends on the first running day, which may be the start itself.
  first_counted = start.plus(min(days, 1))
  var end = start.plus(days)
  for at, span in @suspensions {
    // `end` is what the deadline would be if there were only the suspensions so far.
    invariant running_days(@suspensions[..at], Int(start), Int(end))
      == if days == 0 and covers(@suspensions[..at], Int(start)) { 1 } else { days }

    spec unmoved = Int(end)
    if span.last >= first_counted and span.first <= end {
      end = end.plus(span.last.days_since(max(span.first, first_counted)) + 1)
    }

    proof all_run_after(@suspensions[..at], Int(start), unmoved, Int(end))
    proof one_more_suspension(@suspensions, at, Int(start), Int(end))
  }

  end
}

// Returns the number of running days after `day`, up to and including today.
pub fn BuyerClock.days_since(self, day: Day) -> Int {
  // A suspension never makes the buyer later.
  claim result <= max(0, Int(@today) - Int(day))
  claim result == running_days(@suspensions, Int(day), Int(@today))

  var days = max(0, @today.days_since(day))
  for at, span in @suspensions {
    proof one_more_suspension(@suspensions, at, Int(day), Int(@today))
    if span.last > day {
      days -= span.last.days_since(max(span.first, day.plus(1))) + 1
    }
  }

  days
}
