// The form that all three input files share: lines of "key: value", blank lines and # comments.
import ./days { Day }

pub data Line {
  number: Int,
  key: Text,    // in lower case, with single spaces between its words
  value: Text,  // empty if the line has no colon
}

// Why a file or a case is refused. It has no line if something is missing from the whole file.
pub data Mistake { line: Int?, message: Text }

// Leaves out blank lines and comments.
pub fn split(text: Str) -> List<Line> {
  claim is_split_of(result, with_line_feeds(text).lines())

  var lines = List<Line>()
  plain = with_line_feeds(text)
  for index, written in plain.lines() {
    if written.is_blank() or written.trim().starts_with("#") { continue }
    (key, value) = written.cut(':')
    lines.push(Line { number: index + 1, key: normalized(key), value: (value else "").trim() })
  }

  lines
}

// Says that there's a Line for each row that isn't blank or a comment, in order, and no other.
spec fn is_split_of(lines: [Line], rows: [Str]) -> Bool {
  (every line in lines {
    rows.get(line.number - 1) is some(row) and has_content(row) and line.reads(row)
  })
    and (every index, row in rows {
      if has_content(row) {
        any line in lines { line.number == index + 1 }
      }
    })
    and every at in 1..lines.size { lines[at - 1].number < lines[at].number }
}

spec fn has_content(row: Str) -> Bool { not row.is_blank() and row.trim().first() != '#' }

spec fn Line.reads(self, row: Str) -> Bool {
  colon = row.find_or_end(':')
  @key == normalized(row[..colon]) and @value == row[min(colon + 1, row.size)..].trim()
}

// Whatever an editor may show as a line break ends a line. Otherwise a comment, a case's name or a
// closure's reason would swallow the lines below it.
const line_breaks: List<Text> = ["\r\n", "\r", "\x0b", "\x0c", "\u{85}", "\u{2028}", "\u{2029}"]

fn with_line_feeds(text: Str) -> Text {
  var plain: Text = text.trim_prefix("\u{feff}")
  for ending in line_breaks { plain = plain.replace(ending, "\n") }
  plain
}

// Capitals and extra spaces don't matter in the words of the format.
pub fn normalized(text: Str) -> Text { text.words().list().join(" ").lower_ascii() }

pub fn Line.mistake(self, message: Str) -> Mistake { Mistake { line: @number, message } }

// Reads a date that's written on this line.
pub fn Line.date(self, text: Str) -> Day {
  days.parse(text) else fail @mistake("\"{text}\" isn't a real date in the form YYYY-MM-DD")
}

// Returns the line that has this key, if there is one. A second one is a mistake.
pub fn find(lines: [Line], key: Str) -> Line? {
  claim fails == (lines.count(line => line.key == key) > 1)
  claim if succeeds { result == lines.first_where(line => line.key == key) }
  claim if succeeds {
    every line in lines {
      if line.key == key { result == line }
    }
  }

  found = lines.filter(line => line.key == key)
  if found.size > 1 { fail found[1].repeated() }
  found.first()
}

pub fn Line.repeated(self) -> Mistake { @mistake("\"{@key}\" is given twice") }
