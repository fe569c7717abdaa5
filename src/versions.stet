// Reads one line's date, with each of its versions if it's disputed or is a span.
import ./days { Day }
import ./lines { Line }
import ./plain_words

// The sources are what the version rests on, such as a postmark.
pub data Version { day: Day, sources: List<Text> = [] }

pub type Versions = List<Version> where it.size > 0

pub type RecordedDate {
  pub readonly event: Text,
  pub readonly line: Int,
  pub readonly versions: Versions,
  // whether the versions are a span's days, of which it has several
  pub readonly is_span: Bool = false,
}
  claim @versions.all_distinct(version => version.day)

pub fn RecordedDate.is_disputed(self) -> Bool { @versions.size > 1 }

// Where a version stands in its span, if it's in one.
pub type Place = alone | first_day | inner_day | last_day

pub fn RecordedDate.place_of(self, day: Day) -> Place {
  if not @is_span { return :alone }
  if day == @versions[0].day { return :first_day }
  if day == @versions[@versions.size - 1].day { :last_day } else { :inner_day }
}

pub fn parse(line: Line) -> RecordedDate {
  claim if succeeds { result.records(line) }

  (date, after_date) = first_word(line.value)
  (word, after_word) = first_word(after_date)
  is_span = word.lower_ascii() == "to"
  versions = if is_span {
    parse_span(line, line.date(date), after_word)
  } else {
    parse_listed(line)
  }

  plain_words.refuse_hidden_days(line, :source, day => versions.any(version => version.day == day))
  RecordedDate {
    event: line.key,
    line: line.number,
    versions,
    is_span: is_span and versions.size > 1,
  }
}

// A longer span is more likely a slip.
const max_span_days = 90

const joined_span = `a span can't be joined to another version by "or"`

// Reads what follows "to" in a value such as "2026-04-03 to 2026-04-07 (drop box)".
fn parse_span(line: Line, first: Day, text: Str) -> Versions {
  claim if succeeds {
    is_span_of(result, [Token.date(first), Token.word_to] + tokens_in(text))
  }

  (date, after_date) = first_word(text)
  if date.is_empty() { fail line.mistake("the span has no last day") }

  last = line.date(date)
  (source, rest) = first_source(line, after_date)
  if not rest.is_empty() {
    fail line.mistake(match first_word(rest).0.lower_ascii() {
      "or" => joined_span
      "to" => `the span has a second "to"`
      else => "expected nothing after the span, but found \"{rest}\""
    })
  }

  if last < first { fail line.mistake("the span ends before it begins") }

  day_count = last - first + 1
  if day_count > max_span_days {
    fail line.mistake("the span has {day_count} days, and the most allowed is {max_span_days}")
  }

  sources: List<Text> = if source.is_empty() { [] } else { [source] }
  List.filled_by(day_count, offset => Version { day: first + offset, sources })
}

// Reads a value such as "2026-03-02 (the revenue's log) or 2026-03-05 (postmark)".
fn parse_listed(line: Line) -> Versions {
  claim if succeeds {
    result.all_distinct(version => version.day)
      and has_just(result, tokens_in(line.value))
      and not tokens_in(line.value).has(:word_to)
  }

  var versions = List<Version>(), rest = line.value[..], is_after_or = false
  spec var done: [Token] = []
  loop {
    invariant tokens_in(line.value) == done + tokens_in(rest) and not done.has(:word_to)
    invariant versions.all_distinct(version => version.day) and has_just(versions, done)

    (date, after_date) = first_word(rest)
    day = line.date(date)
    (source, after_source) = first_source(line, after_date)
    add_version(edit versions, day, source)
    spec passed: [Token] = [Token.date(day)] + source_at(after_date)
    spec done += passed
    prove tokens_in(rest) == passed + tokens_in(after_source)
    if after_source.is_empty() { return versions }

    (word, after_word) = first_word(after_source)
    if word.lower_ascii() == "to" {
      // `parse` has taken any "to" that's straight after the first date, so this one follows either
      // that date's source or a later version.
      fail line.mistake(
        if is_after_or { joined_span } else { "a span's source goes after its last day" }
      )
    }

    if word.lower_ascii() != "or" {
      fail line.mistake("expected \"or\" before \"{after_source}\"")
    }

    spec done += [Token.word_or]
    rest = after_word
    is_after_or = true
  }
}

fn add_version(edit versions: List<Version>, day: Day, source: Str) {
  if not versions.any(version => version.day == day) { versions.push(Version { day }) }
  if not source.is_empty()
      and edit versions.first_where(version => version.day == day) is some(found) {
    found.sources.push(source)
  }
}

// Says that the versions are just the dates that the line has outside parentheses, or if it has a
// "to" there, the days of a sound span. Its sources hide no other day.
pub spec fn RecordedDate.records(self, line: Line) -> Bool {
  tokens = tokens_in(line.value)
  has_to = tokens.has(:word_to)
  @event == line.key
    and @line == line.number
    and (if has_to { is_span_of(@versions, tokens) } else { has_just(@versions, tokens) })
    and @is_span == (has_to and @versions.size > 1)
    and plain_words.hides_no_day(line.value, day => any version in @versions { version.day == day })
}

spec fn has_just(versions: [Version], written: [Token]) -> Bool {
  (every version in versions { written.has(:date(version.day)) }) and every token in written {
    if token is :date(day) {
      any version in versions { version.day == day }
    }
  }
}

// Says that what's written is one span of up to 90 days, and at most a source after it, and that
// the versions are its days.
spec fn is_span_of(versions: [Version], written: [Token]) -> Bool {
  [:date(first), :word_to, :date(last), ..] = written else return false
  (written.size == 3 or (written.size == 4 and written[3] is :source))
    and first <= last < first + 90
    and versions.size == last - first + 1
    and every at, version in versions { version.day == first + at }
}

spec type Token = date(Day) | source | word_to | word_or | other

// Lists all that the text has apart from spaces, however it is arranged.
spec fn tokens_in(text: [u8]) -> [Token] {
  decreases text.size

  if text.size == 0 { return [] }
  if text[0].is_space() { return tokens_in(text[1..]) }
  if text[0] == '(' {
    return [Token.source] + tokens_in(text[min(text.find_or_end(')') + 1, text.size)..])
  }

  if text.size >= 10 and days.spelled_by(text[..10]) is some(day) {
    return [Token.date(day)] + tokens_in(text[10..])
  }

  match text {
    ['t' | 'T', 'o' | 'O', ..] => [Token.word_to] + tokens_in(text[2..])
    ['o' | 'O', 'r' | 'R', ..] => [Token.word_or] + tokens_in(text[2..])
    else => [Token.other] + tokens_in(text[1..])
  }
}

spec fn source_at(text: [u8]) -> [Token] {
  if text.first() == '(' { [Token.source] } else { [] }
}

proof fn passes_over(text: [u8], count: Int) {
  require 0 <= count <= text.size
  require every at in 0..count { text[at].is_space() }
  decreases count
  claim tokens_in(text) == tokens_in(text[count..])

  if count > 0 { passes_over(text[1..], count - 1) }
}

fn skip_spaces(text: Str) -> Str {
  claim tokens_in(result) == tokens_in(text)

  rest = text.trim_start()
  proof passes_over(text, text.size - rest.size)
  rest
}

const word_ends = ascii_set(" \t(")

// Returns the word, and what follows it.
fn first_word(text: Str) -> (Str, Str) {
  claim if days.spelled_by(result.0) is some(day) {
    tokens_in(text) == [Token.date(day)] + tokens_in(result.1)
  }

  claim if result.0.lower_ascii() == "to" {
    tokens_in(text) == [Token.word_to] + tokens_in(result.1)
  }

  claim if result.0.lower_ascii() == "or" {
    tokens_in(text) == [Token.word_or] + tokens_in(result.1)
  }

  end = text.find_in(word_ends) else text.size
  (text[..end], skip_spaces(text[end..]))
}

// Returns what's in parentheses at the start of the text, if anything is, and what follows it.
fn first_source(line: Line, text: Str) -> (Str, Str) {
  claim if succeeds { tokens_in(text) == source_at(text) + tokens_in(result.1) }

  inside = text.strip_prefix("(") else return ("", text)
  (source, rest) = inside.cut(')')

  // Without this test, a forgotten ")" would hide the next version inside this one's source.
  if rest is some(after) and not source.has('(') { return (source.trim(), skip_spaces(after)) }

  fail line.mistake(`each "(" needs a ")" before the next "("`)
}
