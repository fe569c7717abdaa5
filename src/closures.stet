// The days on which the tribunal is closed, and the file that lists them.
import ./days { Day, Weekday }
import ./lines { Line }
import ./plain_words

// Both ends are closed.
pub data Closure { first: Day, last: Day, reason: Text }

pub data Closures { weekdays: List<Weekday>, listed: List<Closure> }

pub fn Closures.is_open(self, day: Day) -> Bool {
  claim if @weekdays.has(days.weekday(day)) { not result }
  claim every closure in @listed {
    if closure.first <= day <= closure.last { not result }
  }

  // No other day is closed.
  claim result
    or @weekdays.has(days.weekday(day))
    or any closure in @listed { closure.first <= day <= closure.last }

  not @weekdays.has(days.weekday(day)) and not @listed.any(closure => closure.covers(day))
}

fn Closure.covers(self, day: Day) -> Bool { @first <= day <= @last }

// Says why a closed day is closed.
pub fn Closures.reason(self, day: Day) -> Text {
  @listed.first_where(closure => closure.covers(day))?.reason else days.weekday(day).title
}

pub spec fn Closures.is_first_open(self, found: Day, from: Day) -> Bool {
  from <= found and @is_open(found) and every day in from..found { not @is_open(day) }
}

// The same day as a value, or `past_calendar` if there's none.
pub spec fn Closures.next_open(self, from: Int) -> Int {
  decreases max(days.past_calendar - from, 0)
  claim min(from, days.past_calendar) <= result <= days.past_calendar

  if from > days.last_day { return days.past_calendar }
  if Day.of(from) is some(day) and @is_open(day) { from } else { @next_open(from + 1) }
}

pub proof fn next_open_keeps_order(closures: Closures, sooner: Int, later: Int) {
  require sooner <= later

  about closures.next_open(sooner), closures.next_open(later)
  claim closures.next_open(sooner) <= closures.next_open(later)
}

// Returns the day itself if it's open, and otherwise the next one that is.
pub fn Closures.first_open(self, from: Day) -> Day {
  claim if succeeds { @is_first_open(result, from) }
  claim if fails {
    every day in from..=days.last_day { not @is_open(day) }
  }

  claim if @next_open(from) <= days.last_day {
    succeeds and result == @next_open(from)
  } else {
    fails
  }

  claim terminates

  var day = from
  loop {
    // A listed closure is passed in one step, since it may last for thousands of years.
    last_closed = if @weekdays.has(days.weekday(day)) {
      day
    } else {
      @listed.first_where(closure => closure.covers(day))?.last else return day
    }

    day = days.add(last_closed, 1)
  }
}

// Reads lines such as "2026-04-03: Good Friday" and "2026-12-24 to 2027-01-01: Winter recess".
pub fn parse(text: Str) -> List<Closure> {
  claim if succeeds { lists(result, lines.split(text)) }

  // A file is refused only for a line that doesn't name real days in order, or whose reason may
  // hide another.
  claim succeeds == every line in lines.split(text) { is_sound(line) }

  lines.split(text).map(line => parse_closure(line))
}

// Says that there's a closure for each line, with just the days that it names anywhere.
pub spec fn lists(listed: [Closure], written: [Line]) -> Bool {
  listed.size == written.size and every at, line in written { listed[at].is_named_by(line) }
}

spec fn Closure.is_named_by(self, line: Line) -> Bool {
  days.spelled_by(first_date(line.key)) == @first
    and days.spelled_by(last_date(line.key)) == @last
    and plain_words.hides_no_day(line.value, day => @first <= day <= @last)
}

spec fn is_sound(line: Line) -> Bool {
  days.spelled_by(first_date(line.key)) is some(first)
    and days.spelled_by(last_date(line.key)) is some(last)
    and first <= last
    and plain_words.hides_no_day(line.value, day => first <= day <= last)
}

spec fn first_date(key: Str) -> [u8] { key.cut_text(" to ").0 }
spec fn last_date(key: Str) -> [u8] { key.cut_text(" to ").1 else key }

fn parse_closure(line: Line) -> Closure {
  claim succeeds == is_sound(line)
  claim if succeeds { result.is_named_by(line) }

  (from, to) = line.key.cut_text(" to ")
  first = line.date(from)
  last = line.date(to else from)
  if last < first { fail line.mistake("the closure ends before it begins") }
  plain_words.refuse_hidden_days(line, :reason, day => first <= day <= last)

  Closure {
    first,
    last,
    reason: if line.value.is_empty() { "a listed closure" } else { line.value },
  }
}
