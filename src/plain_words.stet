// A date's source, a closure's reason and a case's name are plain words, so nothing in them is
// counted. This module refuses a line on which something that the clerk meant to record may be
// hidden there.
import unicode
import ./days { Day }
import ./events { Event }
import ./lines { Line }
import ./names

// The plain words that go with a date.
pub table Remark | title: Str {
  source         | "a source"
  reason         | "the reason"
}

// What may be hidden in them: a date that isn't counted, or a number after "or" or "to".
type Hidden = date | number

table advice(remark: Remark, hidden: Hidden) -> Str {
  :source | :date   => `(another version goes after "or", and a remark in a comment)`
  :source | :number => "(another version goes outside the parentheses, and a remark in a comment)"
  :reason | _       => "(closed days go before the colon, and a remark in a comment)"
}

// A day in a source may be another version, and one in a reason may be another closed day. This
// looks at the line's whole value, so call it once the rest of that is known to be sound.
pub fn refuse_hidden_days(line: Line, remark: Remark, is_counted: fn(Day) -> Bool) {
  claim succeeds == hides_no_day(line.value, is_counted)

  for date in find_dates(line.value) {
    if not is_counted(line.date(date)) {
      fail line.mistake("{date} is inside {remark.title} {advice(remark, :date)}")
    }
  }

  if find_joiner_of_number(line.value) is some(word) {
    fail line.mistake(
      "{remark.title} has \"{word}\" before a number, which may be a date {advice(remark, :number)}"
    )
  }
}

// Says that each date in the text is real and is counted, and that no "or" or "to" was found before
// any other number. Finding those words is only tested.
pub spec fn hides_no_day(text: Str, is_counted: fn(Day) -> Bool) -> Bool {
  find_joiner_of_number(text) is none
    and every date in dates_in(text) { days.spelled_by(date) is some(day) and is_counted(day) }
}

// Everything in the text that has the form YYYY-MM-DD, real or not, whatever is around it.
spec fn dates_in(text: [u8]) -> [[u8]] {
  range_list(0, text.size - 9).map(at => text[at..at + 10]).filter(part => every at, byte in part {
    if at is 4 | 7 { byte == '-' } else { byte is '0'..='9' }
  })
}

// Finds everything that has the form YYYY-MM-DD.
fn find_dates(text: Str) -> List<Text> {
  claim result.map(date => date.bytes) == dates_in(text)

  var found = List<Text>()
  for at in 0..text.size - 9 {
    if has_date_form(text.bytes[at..at + 10]) { found.push(text[at..at + 10]) }
  }

  found
}

fn has_date_form(part: [u8]) -> Bool {
  part is [_, _, _, _, '-', _, _, '-', _, _]
    and [0, 1, 2, 3, 5, 6, 8, 9].all(at => part[at].is_digit())
}

// Finds an "or" or a "to" whose next word may be a date in another form, as in "to 6 April".
fn find_joiner_of_number(text: Str) -> Str? {
  var start = 0, end = 0  // of the latest word
  for at in 0..text.size {
    (char, size) = text.bytes.decode_char(at) else continue
    if not is_in_word(char) { continue }
    if at > end {
      if unicode.is_digit(char)
          and text.slice(start, end) is some(word)
          and word.lower_ascii() is "or" | "to"
          and not begins_with_date(text.bytes[at..]) {
        return word
      }

      start = at
    }

    end = at + size
  }

  none
}

// Whether its line counts such a date is asked separately, of all that `find_dates` finds.
fn begins_with_date(text: [u8]) -> Bool {
  has_date_form(text.first_items(10))
    and not (text.decode_char(10) is some((next, _)) and is_in_word(next))
}

// An accent may be typed apart from its letter.
fn is_in_word(char: Char) -> Bool {
  unicode.is_letter(char) or unicode.is_digit(char) or unicode.category(char) is :nonspacing_mark
}

// An event whose line has run into a case's heading wouldn't be counted.
pub fn refuse_hidden_event(heading: Line) {
  if has_event(heading.value) {
    fail heading.mistake("the name has an event in it (each event goes on its own line)")
  }
}

fn has_event(name: Str) -> Bool {
  if not name.has(':') { return false }

  plain = names.case_key(name)
  plain.cut_last(':').0.split(':').any(before_colon => {
    words = before_colon.trim()
    Event.all.any(event => {
      if event.has_method { words.contains(event.key) } else { words.ends_with(event.key) }
    })
  })
}
