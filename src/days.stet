// Days of the calendar. They're numbered, so that counting them is plain arithmetic.
import time
import ./python_calendar { Calendar }

// Python's calendar ends on 9999-12-31.
pub const last_day = 2_932_896

// In claims, this stands for any day after the calendar's end.
pub const past_calendar = last_day + 1

// The number of days since 1970-01-01.
pub type Day = time.DayNumber

// A count ran past the last day of the calendar.
pub data PastCalendar {}

pub table Weekday | title: Str {
  monday          | "Monday"
  tuesday         | "Tuesday"
  wednesday       | "Wednesday"
  thursday        | "Thursday"
  friday          | "Friday"
  saturday        | "Saturday"
  sunday          | "Sunday"
}

// Day 0 was a Thursday.
pub fn weekday(day: Day) -> Weekday {
  claim Int(result) + 1 == time.Date.from_day_number(day).weekday()

  Weekday.all[(day + 3).floor_mod(7)]
}

// Reads YYYY-MM-DD. Returns none for any other form, or if Python's calendar has no such date.
pub fn parse(text: Str) -> Day? {
  claim result == spelled_by(text)

  if text.size != 10 or text[4] != '-' or text[7] != '-' { return none }

  date = try Calendar.validate(
    try text.bytes[..4].parse_digits(10),
    try text.bytes[5..7].parse_digits(10),
    try text.bytes[8..].parse_digits(10),
  )
  date.day_number()
}

// The day that the text spells as YYYY-MM-DD, by Stet's own calendar.
pub spec fn spelled_by(text: [u8]) -> Day? {
  date = try time.parsed_date(text)
  if date.year >= 1 { date.day_number() } else { none }
}

// Writes a day as in "Mon 2026-03-02".
pub fn show(day: Day) -> Text {
  "{weekday(day).title.first_bytes(3)} {time.Date.from_day_number(day)}"
}

pub fn add(start: Day, count: Int) -> Day {
  require count >= 0
  claim if start + count <= last_day { succeeds and result == start + count } else { fails }

  if count > last_day - start { fail PastCalendar {} }
  start + count
}
