// The form that all three input files share: lines of "key: value", blank lines and # comments.
import ./days { Day }

pub data Line {
  number: Int,
  key: Text,    // in lower case, with single spaces between its words
  value: Text,  // empty if the line has no colon
}

// Why a file or a case is refused. It has no line if something is missing from the whole file.
pub data Mistake { line: Int?, message: Text }

// Leaves out blank lines and comments.
pub fn split(text: Str) -> List<Line> {
  var lines = List<Line>()

  // A lone CR ends a line too, or a closure's reason would swallow all the closures below it.
  plain = text.trim_prefix("\u{feff}").replace("\r\n", "\n").replace("\r", "\n")
  for index, written in plain.lines() {
    if written.is_blank() or written.trim().starts_with("#") { continue }
    (key, value) = written.cut(':')
    lines.push(Line { number: index + 1, key: normalized(key), value: (value else "").trim() })
  }

  lines
}

// Capitals and extra spaces don't matter in the words of the format.
pub fn normalized(text: Str) -> Text { text.words().list().join(" ").lower_ascii() }

pub fn Line.mistake(self, message: Str) -> Mistake { Mistake { line: @number, message } }

// Reads a date that's written on this line.
pub fn Line.date(self, text: Str) -> Day {
  days.parse(text) else fail @mistake("\"{text}\" isn't a real date in the form YYYY-MM-DD")
}

// Returns the line that has this key, if there is one. A second one is a mistake.
pub fn find(lines: [Line], key: Str) -> Line? {
  found = lines.filter(line => line.key == key)
  if found.size > 1 { fail found[1].repeated() }
  found.first()
}

pub fn Line.repeated(self) -> Mistake { @mistake("\"{@key}\" is given twice") }
