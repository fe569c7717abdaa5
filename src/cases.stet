// What the clerk has recorded about each appeal, and the file that holds it.
import ./counting { Change, Notice, Timeline }
import ./days { Day }
import ./lines { Line, Mistake }
import ./periods
import ./tribunal { Method }
import ./versions { RecordedDate }

// One case's lines. They're read separately, so that a mistake doesn't hold up the other cases.
pub data Entry { heading: Line, body: List<Line> = [], is_name_shared: Bool = false }

// A position in a case's list of dates.
pub type DateId = Size

pub type Case {
  pub readonly name: Text,
  pub readonly dates: List<RecordedDate>,
  pub readonly events: Timeline<DateId>,
}
  // Each event's date is in the list.
  claim @events.decision.sent < @dates.size and @events.received < @dates.size
  claim every change in @events.changes { has_date_below(change, @dates.size) }

spec fn has_date_below(change: Change<DateId>, count: Int) -> Bool {
  match change {
    :review(outcome) => outcome.sent < count
    :extension_until(id) => id < count
    :extension_by(_) => true
  }
}

// Returns what happened if each of the case's dates was the one that's at its position in `chosen`.
pub fn Case.timeline(self, chosen: [Day]) -> Timeline<Day> {
  proved require chosen.size == @dates.size
  claim @reads_as(result, chosen)
  claim never panics

  Timeline {
    decision: dated(@events.decision, chosen),
    changes: @events.changes.map(change => match change {
      :review(outcome) => Change<Day>.review(dated(outcome, chosen))
      :extension_until(id) => :extension_until(chosen[id])
      :extension_by(period) => :extension_by(period)
    }),
    received: chosen[@events.received],
  }
}

fn dated(notice: Notice<DateId>, chosen: [Day]) -> Notice<Day> {
  Notice { sent: chosen[notice.sent], method: notice.method }
}

// Says that the timeline has the case's events, in order, on the chosen days.
pub spec fn Case.reads_as(self, timeline: Timeline<Day>, chosen: [Day]) -> Bool {
  is_same_notice(@events.decision, timeline.decision, chosen)
    and chosen.get(@events.received) == timeline.received
    and timeline.changes.size == @events.changes.size
    and every at, change in @events.changes {
      match change {
        :review(outcome) =>
          timeline.changes[at] is :review(notice) and is_same_notice(outcome, notice, chosen)
        :extension_until(id) =>
          timeline.changes[at] is :extension_until(day) and chosen.get(id) == day
        :extension_by(period) => timeline.changes[at] == :extension_by(period)
      }
    }
}

spec fn is_same_notice(recorded: Notice<DateId>, notice: Notice<Day>, chosen: [Day]) -> Bool {
  chosen.get(recorded.sent) == notice.sent and recorded.method == notice.method
}

// Splits a file at each "case:" line.
pub fn split(text: Str) -> List<Entry> {
  var entries = List<Entry>(), name_counts = Map<Text, Int>()
  for line in lines.split(text) {
    if line.key == "case" {
      name_counts.increment(line.value)
      entries.push(Entry { heading: line })
    } else {
      edit entry = entries.last() else fail line.mistake(`a case begins with "case: NAME"`)
      entry.body.push(line)
    }
  }

  if entries.is_empty() { fail Mistake { line: none, message: "there are no cases" } }
  for edit entry in entries {
    entry.is_name_shared = name_counts.get(entry.heading.value) != 1
  }

  entries
}

pub fn Entry.parse(self, methods: [Method]) -> Case {
  if @heading.value.is_empty() { fail @heading.mistake("the case has no name") }

  // They might be two versions of one appeal, and then neither could be called late by itself.
  if @is_name_shared { fail @heading.mistake("another case has the same name") }

  var dates = List<RecordedDate>(), changes = List<Change<DateId>>()
  var decision: Notice<DateId>? = none, received: DateId? = none
  for line in @body {
    if line.key.strip_prefix("decision sent by ") is some(method) {
      if decision is not none { fail line.mistake("the case already has a decision") }
      decision = Notice {
        sent: record(edit dates, line),
        method: find_method(line, method, methods),
      }
    } else if line.key.strip_prefix("review outcome sent by ") is some(method) {
      outcome = Notice {
        sent: record(edit dates, line),
        method: find_method(line, method, methods),
      }

      changes.push(:review(outcome))
    } else if line.key == "extension until" {
      changes.push(:extension_until(record(edit dates, line)))
    } else if line.key == "extension by" {
      changes.push(:extension_by(periods.parse(line, line.value)))
    } else if line.key == "appeal received" {
      if received is not none { fail line.repeated() }
      received = record(edit dates, line)
    } else {
      fail line.mistake("\"{line.key}\" isn't an event")
    }
  }

  Case {
    name: @heading.value,
    dates,
    events: Timeline {
      decision: decision else fail @missing("decision sent by METHOD"),
      changes,
      received: received else fail @missing("appeal received"),
    },
  }
}

fn record(edit dates: List<RecordedDate>, line: Line) -> DateId {
  dates.push(versions.parse(line))
  dates.size - 1
}

fn Entry.missing(self, key: Str) -> Mistake { @heading.mistake("there's no \"{key}\" line") }

fn find_method(line: Line, name: Str, methods: [Method]) -> Method {
  methods.first_where(method => method.name == name)
    else fail line.mistake("the rules have no \"delivery by {name}\"")
}
