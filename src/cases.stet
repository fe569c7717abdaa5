// What the clerk has recorded about each appeal, and the file that holds it.
import ./counting { Change, Notice, Timeline }
import ./days { Day }
import ./lines { Line, Mistake }
import ./periods
import ./tribunal { Method }

// One case's lines. They're read separately, so that a mistake doesn't hold up the other cases.
pub data Entry { heading: Line, body: List<Line> = [], is_name_shared: Bool = false }

pub data Case { name: Text, timeline: Timeline }

// Splits a file at each "case:" line.
pub fn split(text: Str) -> List<Entry> {
  var entries = List<Entry>(), name_counts = Map<Text, Int>()
  for line in lines.split(text) {
    if line.key == "case" {
      name_counts.increment(line.value)
      entries.push(Entry { heading: line })
    } else {
      edit entry = entries.last() else fail line.mistake(`a case begins with "case: NAME"`)
      entry.body.push(line)
    }
  }

  if entries.is_empty() { fail Mistake { line: none, message: "there are no cases" } }
  for edit entry in entries {
    entry.is_name_shared = name_counts.get(entry.heading.value) != 1
  }

  entries
}

pub fn Entry.parse(self, methods: [Method]) -> Case {
  if @heading.value.is_empty() { fail @heading.mistake("the case has no name") }

  // They might be two versions of one appeal, and then neither could be called late by itself.
  if @is_name_shared { fail @heading.mistake("another case has the same name") }

  var decision: Notice? = none, changes = List<Change>(), received: Day? = none
  for line in @body {
    if line.key.strip_prefix("decision sent by ") is some(method) {
      if decision is not none { fail line.mistake("the case already has a decision") }
      decision = Notice { sent: line.date(line.value), method: find_method(line, method, methods) }
    } else if line.key.strip_prefix("review outcome sent by ") is some(method) {
      outcome = Notice { sent: line.date(line.value), method: find_method(line, method, methods) }
      changes.push(:review(outcome))
    } else if line.key == "extension until" {
      changes.push(:extension_until(line.date(line.value)))
    } else if line.key == "extension by" {
      changes.push(:extension_by(periods.parse(line, line.value)))
    } else if line.key == "appeal received" {
      if received is not none { fail line.repeated() }
      received = line.date(line.value)
    } else {
      fail line.mistake("\"{line.key}\" isn't an event")
    }
  }

  Case {
    name: @heading.value,
    timeline: Timeline {
      decision: decision else fail @missing("decision sent by METHOD"),
      changes,
      received: received else fail @missing("appeal received"),
    },
  }
}

fn Entry.missing(self, key: Str) -> Mistake { @heading.mistake("there's no \"{key}\" line") }

fn find_method(line: Line, name: Str, methods: [Method]) -> Method {
  methods.first_where(method => method.name == name)
    else fail line.mistake("the rules have no \"delivery by {name}\"")
}
