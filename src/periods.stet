// Lengths of time such as "30 days", "2 open days" and "1 month", and the day on which each ends.
import time
import ./closures { Closures, next_open_keeps_order }
import ./days { Day, PastCalendar, past_calendar }
import ./lines { Line }
import ./python_calendar { Calendar }

pub table Unit | noun: Str {
  days         | "day"
  open_days    | "open day"
  months       | "month"
}

pub type Amount = Int where it >= 1
pub data Period { amount: Amount, unit: Unit }

// Which day is the first of a period: the one after the event that starts it, or the same one.
pub table DayOne | offset: u8 {
  day_after      | 1
  same_day       | 0
}

// Says that the period's last day is `end`.
pub spec fn Period.ends_on(
  self,
  end: Day,
  start: Day,
  day_one: DayOne,
  closures: Closures,
) -> Bool {
  first = if day_one is :day_after { start + 1 } else { start }
  match @unit {
    :days => end - first + 1 == @amount
    :open_days =>
      first <= end and closures.is_open(end) and count_open(closures, first, end + 1) == @amount
    :months => every day in first..=days.last_day {
      (day <= end) == is_within_months(day, start, @amount, day_one)
    }
  }
}

// A period of months runs through the day that has its starting day's number, or stops just short
// of that day if the starting day counts.
spec fn is_within_months(day: Int, start: Int, amount: Int, day_one: DayOne) -> Bool {
  (date, from) = (time.date_of_epoch_day(day), time.date_of_epoch_day(start))
  months_passed = month_number(date) - month_number(from)
  if months_passed != amount { return months_passed < amount }
  if day_one is :day_after { date.day <= from.day } else { date.day < from.day }
}

spec fn month_number(date: time.Date) -> Int { date.year * 12 + date.month - 1 }

spec fn count_open(closures: Closures, from: Int, until: Int) -> Int {
  decreases max(until - from, 0)

  if until <= from { return 0 }
  is_open = Day.of(until - 1) is some(day) and closures.is_open(day)
  count_open(closures, from, until - 1) + if is_open { 1 } else { 0 }
}

// The same day as a value, or `past_calendar` if the period outlasts the calendar.
pub spec fn Period.last_day(self, start: Int, day_one: DayOne, closures: Closures) -> Int {
  claim min(start, past_calendar) <= result <= past_calendar

  if start > days.last_day { return past_calendar }
  first = start + day_one.offset
  match @unit {
    :days => min(first + @amount - 1, past_calendar)
    :open_days => nth_open(closures, first, @amount)
    :months => last_of_months(start, @amount, day_one)
  }
}

spec fn nth_open(closures: Closures, from: Int, count: Int) -> Int {
  decreases max(count, 0)
  claim min(from, past_calendar) <= result <= past_calendar

  first = closures.next_open(from)
  if count <= 1 { first } else { nth_open(closures, first + 1, count - 1) }
}

spec fn last_of_months(start: Int, amount: Amount, day_one: DayOne) -> Int {
  from = time.date_of_epoch_day(start)
  month = month_number(from) + amount
  days_into_month = min(from.day - 1 + day_one.offset, month_length(month))
  min(month_start(month) - 1 + days_into_month, past_calendar)
}

spec fn month_length(month: Int) -> Int { time.month_length(month / 12, month % 12 + 1) }

// The first month after the calendar starts on `past_calendar`, and any other after that.
spec fn month_start(month: Int) -> Int {
  require month >= 0

  if month >= 120_000 { return past_calendar + 31 * (month - 120_000) }
  time.epoch_day(time.Date { year: month / 12, month: month % 12 + 1, day: 1 })
}

// A period that starts later never ends sooner, even where the months have different lengths.
pub proof fn last_day_keeps_order(
  period: Period,
  sooner: Int,
  later: Int,
  day_one: DayOne,
  closures: Closures,
) {
  require sooner <= later
  claim period.last_day(sooner, day_one, closures) <= period.last_day(later, day_one, closures)

  nth_open_keeps_order(closures, sooner + day_one.offset, later + day_one.offset, period.amount)
  months_keep_order(sooner, later, period.amount, day_one)
}

proof fn nth_open_keeps_order(closures: Closures, sooner: Int, later: Int, count: Int) {
  require sooner <= later
  decreases max(count, 0)
  claim nth_open(closures, sooner, count) <= nth_open(closures, later, count)

  if count > 1 {
    nth_open_keeps_order(
      closures,
      closures.next_open(sooner) + 1,
      closures.next_open(later) + 1,
      count - 1,
    )
  }
}

proof fn months_keep_order(sooner: Int, later: Int, amount: Amount, day_one: DayOne) {
  require sooner <= later
  claim last_of_months(sooner, amount, day_one) <= last_of_months(later, amount, day_one)

  (from, to) = (time.date_of_epoch_day(sooner), time.date_of_epoch_day(later))
  if month_number(from) < month_number(to) {
    months_follow(month_number(from) + amount, month_number(to) + amount)
  }
}

proof fn months_follow(sooner: Int, later: Int) {
  require 0 <= sooner < later
  decreases later - sooner
  claim month_start(sooner) + month_length(sooner) <= month_start(later)

  prove month_start(sooner) + month_length(sooner) <= month_start(sooner + 1)

  if sooner + 1 < later { months_follow(sooner + 1, later) }
}

// Returns the period's last day, which may be closed.
pub fn Period.end(self, start: Day, day_one: DayOne, closures: Closures) -> Day {
  claim if succeeds { @ends_on(result, start, day_one, closures) }

  // It fails only if the calendar has no such day.
  spec expected = @last_day(start, day_one, closures)
  claim if expected <= days.last_day { succeeds and result == expected } else { fails }

  // No period is over before its first day.
  claim if succeeds { result >= start + day_one.offset }

  first = days.add(start, day_one.offset)
  match @unit {
    :days => days.add(first, @amount - 1)
    :open_days => end_of_open_days(first, @amount, closures)
    :months => end_of_months(start, @amount, day_one)
  }
}

fn end_of_open_days(first: Day, amount: Amount, closures: Closures) -> Day {
  claim if succeeds {
    first <= result
      and closures.is_open(result)
      and count_open(closures, first, result + 1) == amount
  }

  spec expected = nth_open(closures, first, amount)
  claim if expected <= days.last_day { succeeds and result == expected } else { fails }
  claim terminates

  var day = first, left: Int = amount
  loop {
    // The open days that have been passed, and those that are left, make up the period.
    invariant first <= day and left >= 1 and count_open(closures, first, day) + left == amount
    invariant nth_open(closures, day, left) == expected

    day = closures.first_open(day)
    left -= 1
    if left == 0 { return day }
    day = days.add(day, 1)
  }
}

// If the starting day counts, the period ends a day sooner. But a month that's too short to have
// the starting day's number has already lost that day, so it runs to its end either way.
fn end_of_months(start: Day, amount: Amount, day_one: DayOne) -> Day {
  claim if succeeds { result >= start + day_one.offset }
  claim if succeeds {
    every day in start..=days.last_day {
      (day <= result) == is_within_months(day, start, amount, day_one)
    }
  }

  spec expected = last_of_months(start, amount, day_one)
  claim if expected <= days.last_day { succeeds and result == expected } else { fails }

  from = time.Date.from_day_number(start)

  // Such a period ends with a month, and the calendar may have no month after that one.
  if day_one is :same_day and from.day == 1 {
    last_month = Calendar.add_months(from, amount - 1) else fail PastCalendar {}
    return last_month.with_day(31).day_number()
  }

  later = Calendar.add_months(from, amount) else fail PastCalendar {}
  if day_one is :same_day and later.day == from.day {
    later.day_number() - 1
  } else {
    later.day_number()
  }
}

pub fn Period.show(self) -> Text { @amount.with_noun(@unit.noun) }

// Reads a period that's written on this line.
pub fn parse(line: Line, text: Str) -> Period {
  claim if succeeds { result.is_written_as(text) }

  from_words(lines.normalized(text))
    else fail line.mistake("\"{text}\" isn't a period of 1 or more days, open days or months")
}

pub spec fn Period.is_written_as(self, text: Str) -> Bool {
  (digits, some(noun)) = lines.normalized(text).cut(' ') else return false
  digits.parse_digits(10) == @amount and (noun == @unit.noun or noun == @unit.noun + "s")
}

fn from_words(words: Str) -> Period? {
  (digits, some(noun)) = words.cut(' ') else return none
  amount = try Amount.of(try digits.parse_digits(10))
  Period { amount, unit: try Unit.all.first_where(unit => unit.noun == noun.trim_suffix("s")) }
}
