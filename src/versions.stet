// Dates as they're recorded, with each version of one that's disputed.
import ./days { Day }
import ./lines { Line }

// The sources are what the version rests on, such as a postmark.
pub data Version { day: Day, sources: List<Text> = [] }

// No two versions have the same day.
pub type Versions = List<Version> where it.size > 0
pub data RecordedDate { event: Text, line: Int, versions: Versions }

pub fn RecordedDate.is_disputed(self) -> Bool { @versions.size > 1 }

// Reads a value such as "2026-03-02 (the revenue's log) or 2026-03-05 (postmark)".
pub fn parse(line: Line) -> RecordedDate {
  var versions = List<Version>(), rest = line.value[..]
  loop {
    (date, after_date) = first_word(rest)
    day = line.date(date)
    (source, after_source) = first_source(line, after_date)
    if not versions.any(version => version.day == day) { versions.push(Version { day }) }
    if not source.is_empty()
        and edit versions.first_where(version => version.day == day) is some(found) {
      found.sources.push(source)
    }

    if after_source.is_empty() {
      return RecordedDate { event: line.key, line: line.number, versions }
    }

    (word, after_word) = first_word(after_source)
    if word.lower_ascii() != "or" {
      fail line.mistake("expected \"or\" before \"{after_source}\"")
    }

    rest = after_word
  }
}

const word_ends = ascii_set(" \t(")

// Returns the word, and what follows it.
fn first_word(text: Str) -> (Str, Str) {
  end = text.find_in(word_ends) else text.size
  (text[..end], text[end..].trim())
}

// Returns what's in parentheses at the start of the text, if anything is, and what follows it.
fn first_source(line: Line, text: Str) -> (Str, Str) {
  inside = text.strip_prefix("(") else return ("", text)
  (source, rest) = inside.cut(')')

  // Without this test, a forgotten ")" would hide the next version inside this one's source.
  if rest is some(after) and not source.has('(') { return (source.trim(), after.trim()) }
  fail line.mistake(`each "(" needs a ")" before the next "("`)
}

// Says that `chosen` has one recorded version of each date, in order.
pub spec fn is_combination(chosen: [Day], dates: [RecordedDate]) -> Bool {
  chosen.size == dates.size and every at in 0..dates.size {
    any version in dates[at].versions { version.day == chosen[at] }
  }
}

// Lists every way to choose one version of each date. The last date changes fastest.
pub fn combinations(dates: [RecordedDate]) -> List<List<Day>> {
  claim result.size > 0
  claim every chosen in result { is_combination(chosen, dates) }
  claim every chosen: [Day] {
    if is_combination(chosen, dates) { result.has(chosen) }
  }

  var found: List<List<Day>> = [[]]
  for at, date in dates {
    invariant every chosen in found { is_combination(chosen, dates[..at]) }
    invariant every chosen: [Day] {
      if is_combination(chosen, dates[..at]) { found.has(chosen) }
    }

    // Any longer combination is one that has been found, followed by a version of this date.
    prove every chosen: [Day] {
      if is_combination(chosen, dates[..at + 1]) {
        is_combination(chosen[..at], dates[..at])
          and found.has(chosen[..at])
          and chosen == chosen[..at] + [chosen[at]]
      }
    }

    found = extended(found, date.versions)
  }

  found
}

// Follows each start with each version.
fn extended(starts: [List<Day>], versions: [Version]) -> List<List<Day>> {
  claim every start in starts {
    every version in versions { result.has(start + [version.day]) }
  }

  starts.flat_map(start => versions.map(version => start + [version.day]))
}
