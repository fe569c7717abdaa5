// Days of the calendar. They're numbered, so that counting them is plain arithmetic.
import time
import unicode
import ./python_calendar { Calendar }

// Python's calendar ends on 9999-12-31.
pub const last_day = 2_932_896

// In claims, this stands for any day after the calendar's end.
pub const past_calendar = last_day + 1

// The number of days since 1970-01-01.
pub type Day = time.DayNumber

// A count ran past the last day of the calendar.
pub data PastCalendar {}

pub table Weekday | title: Str {
  monday          | "Monday"
  tuesday         | "Tuesday"
  wednesday       | "Wednesday"
  thursday        | "Thursday"
  friday          | "Friday"
  saturday        | "Saturday"
  sunday          | "Sunday"
}

// Day 0 was a Thursday.
pub fn weekday(day: Day) -> Weekday {
  claim Int(result) + 1 == time.Date.from_day_number(day).weekday()

  Weekday.all[(day + 3).floor_mod(7)]
}

// Reads YYYY-MM-DD. Returns none for any other form, or if Python's calendar has no such date.
pub fn parse(text: Str) -> Day? {
  claim result == spelled_by(text)

  if text.size != 10 or text[4] != '-' or text[7] != '-' { return none }

  date = try Calendar.validate(
    try text.bytes[..4].parse_digits(10),
    try text.bytes[5..7].parse_digits(10),
    try text.bytes[8..].parse_digits(10),
  )
  date.day_number()
}

// The day that the text spells as YYYY-MM-DD, by Stet's own calendar.
pub spec fn spelled_by(text: [u8]) -> Day? {
  date = try time.parsed_date(text)
  if date.year >= 1 { date.day_number() } else { none }
}

// Finds the dates in free text, where they wouldn't be counted.
pub fn find_dates(text: Str) -> List<Text> {
  claim result.map(date => date.bytes) == dates_in(text)

  var found = List<Text>()
  for at in 0..text.size - 9 {
    if has_date_form(text.bytes[at..at + 10]) { found.push(text[at..at + 10]) }
  }

  found
}

fn has_date_form(part: [u8]) -> Bool {
  part is [_, _, _, _, '-', _, _, '-', _, _]
    and [0, 1, 2, 3, 5, 6, 8, 9].all(at => part[at].is_digit())
}

// Everything in the text that has the form YYYY-MM-DD, real or not, whatever is around it.
pub spec fn dates_in(text: [u8]) -> [[u8]] {
  range_list(0, text.size - 9).map(at => text[at..at + 10]).filter(part => every at, byte in part {
    if at is 4 | 7 { byte == '-' } else { byte is '0'..='9' }
  })
}

// Finds an "or" or a "to" whose next word may be a date in another form, as in "to 6 April".
pub fn find_joiner_of_number(text: Str) -> Str? {
  var start = 0, end = 0  // of the latest word
  for at in 0..text.size {
    (char, size) = text.bytes.decode_char(at) else continue
    if not is_in_word(char) { continue }
    if at > end {
      if unicode.is_digit(char)
          and text.slice(start, end) is some(word)
          and word.lower_ascii() is "or" | "to"
          and not begins_with_date(text.bytes[at..]) {
        return word
      }

      start = at
    }

    end = at + size
  }

  none
}

// Whether its line counts such a date is for `find_dates` and its callers to say.
fn begins_with_date(text: [u8]) -> Bool {
  has_date_form(text.first_items(10))
    and not (text.decode_char(10) is some((next, _)) and is_in_word(next))
}

// An accent may be typed apart from its letter.
fn is_in_word(char: Char) -> Bool {
  unicode.is_letter(char) or unicode.is_digit(char) or unicode.category(char) is :nonspacing_mark
}

// Writes a day as in "Mon 2026-03-02".
pub fn show(day: Day) -> Text {
  "{weekday(day).title.first_bytes(3)} {time.Date.from_day_number(day)}"
}

pub fn add(start: Day, count: Int) -> Day {
  require count >= 0
  claim if start + count <= last_day { succeeds and result == start + count } else { fails }

  if count > last_day - start { fail PastCalendar {} }
  start + count
}
