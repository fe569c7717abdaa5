// These tests call the real Python, and compare it with Stet's own calendar.
import ./helpers { on }

test "leap days exist only in leap years" {
  expect parse("2024-02-29") == on("2024-02-29") and parse("2000-02-29") == on("2000-02-29")
  expect parse(each("2026-02-29", "2100-02-29", "2024-02-30")) is none
}

test "a date that doesn't exist is refused" {
  expect parse(each("2026-04-31", "2026-13-01", "2026-00-10", "2026-01-00", "0000-01-01")) is none
}

test "a date in another form is refused" {
  expect parse(each("", "2026-3-2", "02-03-2026", "2026/03/02", "+026-03-02", "2026-03-02-"))
    is none
}

test "the calendar's first and last days" {
  expect show(parse("0001-01-01") else panic("it's valid")) == "Mon 0001-01-01"
  expect parse("9999-12-31") == last_day
  expect add(last_day - 1, 1) == last_day
  expect add(last_day, each(1, Int.max_value())) fails PastCalendar {}
}

test "Python and Stet agree on which dates exist" {
  for year in [1, 1900, 2000, 2026, 2028, 9999] {
    for month in 0..=13 {
      for day in 0..=32 {
        expect Calendar.validate(year, month, day) == time.Date.of(year, month, day)
      }
    }
  }
}

test "Python and Stet agree on adding months" {
  for start in time.Date.from_day_number(on("2027-01-01"))
      .through(time.Date.from_day_number(on("2028-12-31"))) {
    for months in 1..=14 {
      expect Calendar.add_months(start, months) == start.plus_months(months)
    }
  }
}

test "Python counts no months past the calendar's end" {
  start = time.Date.from_day_number(on("9999-12-01"))
  expect Calendar.add_months(start, each(1, Int.max_value())) is none
}

test "weekdays agree with Stet's" (day: Day) {
  expect Int(weekday(day)) + 1 == time.Date.from_day_number(day).weekday()
}
