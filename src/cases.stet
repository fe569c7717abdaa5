// What the clerk has recorded about one appeal, and how it's read from the case's lines.
import ./combinations
import ./counting { Change, Notice, Timeline }
import ./days { Day }
import ./entries { Entry }
import ./events { Event }
import ./lines { Line, Mistake }
import ./periods
import ./plain_words
import ./review_order
import ./tribunal { Method }
import ./versions { RecordedDate }

// A position in a case's list of dates.
pub type DateId = Size

pub type Case {
  pub readonly name: Text,
  pub readonly dates: List<RecordedDate>,
  pub readonly events: Timeline<DateId>,
}
  // Each event's date is in the list.
  claim @events.decision.sent < @dates.size and @events.received < @dates.size
  claim every change in @events.changes { has_date_below(change, @dates.size) }

  // It has few enough versions to count them all.
  claim combinations.count(@dates) <= combinations.max_count

spec fn has_date_below(change: Change<DateId>, count: Int) -> Bool {
  match change {
    :outcome(outcome) => outcome.sent < count
    :request(id) | :acceptance(id) | :withdrawal(id) | :extension_until(id) => id < count
    :extension_by(_) => true
  }
}

// Returns what happened if each of the case's dates was the one that's at its position in `chosen`.
pub fn Case.timeline(self, chosen: [Day]) -> Timeline<Day> {
  proved require chosen.size == @dates.size
  claim @reads_as(result, chosen)
  claim never panics

  Timeline {
    decision: dated(@events.decision, chosen),
    changes: @events.changes.map(change => match change {
      :request(id) => Change<Day>.request(chosen[id])
      :acceptance(id) => :acceptance(chosen[id])
      :outcome(outcome) => :outcome(dated(outcome, chosen))
      :withdrawal(id) => :withdrawal(chosen[id])
      :extension_until(id) => :extension_until(chosen[id])
      :extension_by(period) => :extension_by(period)
    }),
    received: chosen[@events.received],
  }
}

fn dated(notice: Notice<DateId>, chosen: [Day]) -> Notice<Day> {
  Notice { sent: chosen[notice.sent], method: notice.method }
}

// Says that the timeline has the case's events, in order, on the chosen days.
pub spec fn Case.reads_as(self, timeline: Timeline<Day>, chosen: [Day]) -> Bool {
  is_same_notice(@events.decision, timeline.decision, chosen)
    and chosen.get(@events.received) == timeline.received
    and timeline.changes.size == @events.changes.size
    and every at, change in @events.changes {
      match change {
        :request(id) => timeline.changes[at] is :request(day) and chosen.get(id) == day
        :acceptance(id) => timeline.changes[at] is :acceptance(day) and chosen.get(id) == day
        :outcome(outcome) =>
          timeline.changes[at] is :outcome(notice) and is_same_notice(outcome, notice, chosen)
        :withdrawal(id) => timeline.changes[at] is :withdrawal(day) and chosen.get(id) == day
        :extension_until(id) =>
          timeline.changes[at] is :extension_until(day) and chosen.get(id) == day
        :extension_by(period) => timeline.changes[at] == :extension_by(period)
      }
    }
}

spec fn is_same_notice(recorded: Notice<DateId>, notice: Notice<Day>, chosen: [Day]) -> Bool {
  chosen.get(recorded.sent) == notice.sent and recorded.method == notice.method
}

pub fn parse(entry: Entry, methods: [Method]) -> Case {
  claim if succeeds { result.records(entry, methods) }
  claim if entry.is_name_shared { fails }
  claim if succeeds { review_order.is_kept(entry.body) }

  // If a case records a request, none of its outcomes can give time without one of its own.
  claim if succeeds and review_order.has_request(entry.body) {
    review_order.has_request_for_each_end(entry.body)
  }

  if entry.heading.value.is_empty() { fail entry.heading.mistake("the case has no name") }

  // They might be two versions of one appeal, and then neither could be called late by itself.
  if entry.is_name_shared { fail entry.heading.mistake("another case has the same name") }
  plain_words.refuse_hidden_event(entry.heading)

  var dates = List<RecordedDate>(), changes = List<Change<DateId>>()
  var decision: Notice<DateId>? = none, received: DateId? = none
  for at, line in entry.body {
    invariant entry.body[..at].count(above => is_decision(above)) == Int(decision is not none)
    invariant entry.body[..at].count(above => above.key == "appeal received")
      == Int(received is not none)
    invariant entry.body[..at].count(above => has_date(above)) == dates.size
    invariant entry.body[..at].count(above => is_change(above)) == changes.size
    invariant every done in 0..at {
      is_recorded(entry.body, done, methods, dates, decision, changes, received)
    }

    event = events.find(line) else fail line.mistake("\"{line.key}\" isn't an event")
    match event {
      :decision => {
        if decision is not none { fail line.mistake("the case already has a decision") }
        decision = record_notice(edit dates, line, event, methods)
      }
      :request => changes.push(:request(record(edit dates, line)))
      :acceptance => changes.push(:acceptance(record(edit dates, line)))
      :outcome => changes.push(:outcome(record_notice(edit dates, line, event, methods)))
      :withdrawal => changes.push(:withdrawal(record(edit dates, line)))
      :extension_until => changes.push(:extension_until(record(edit dates, line)))
      :extension_by => changes.push(:extension_by(periods.parse(line, line.value)))
      :appeal => {
        if received is not none { fail line.repeated() }
        received = record(edit dates, line)
      }
    }
  }

  review_order.check(entry.body)
  if combinations.are_too_many(dates) {
    fail entry.heading.mistake(
      "its dates can be combined in more than {combinations.max_count.with_commas()} ways"
    )
  }

  Case {
    name: entry.heading.value,
    dates,
    events: Timeline {
      decision: decision else fail missing(entry, :decision),
      changes,
      received: received else fail missing(entry, :appeal),
    },
  }
}

fn record(edit dates: List<RecordedDate>, line: Line) -> DateId {
  dates.push(versions.parse(line))
  dates.size - 1
}

fn record_notice(
  edit dates: List<RecordedDate>,
  line: Line,
  event: Event,
  methods: [Method],
) -> Notice<DateId> {
  sent = record(edit dates, line)
  name = event.method_on(line)
  method = methods.first_where(known => known.is_named(name))
    else fail line.mistake("the rules have no \"delivery by {name}\"")
  Notice { sent, method }
}

fn missing(entry: Entry, event: Event) -> Mistake {
  entry.heading.mistake("there's no \"{event.pattern()}\" line")
}

// Says that each of the entry's lines is an event of the case, in order, and that it has no others.
pub spec fn Case.records(self, entry: Entry, methods: [Method]) -> Bool {
  body = entry.body
  @name == entry.heading.value
    and body.count(line => is_decision(line)) == 1
    and body.count(line => line.key == "appeal received") == 1
    and body.count(line => has_date(line)) == @dates.size
    and body.count(line => is_change(line)) == @events.changes.size
    and every at in 0..body.size {
      is_recorded(body, at, methods, @dates, @events.decision, @events.changes, @events.received)
    }
}

spec fn is_recorded(
  body: [Line],
  at: Int,
  methods: [Method],
  dates: [RecordedDate],
  decision: Notice<DateId>?,
  changes: [Change<DateId>],
  received: DateId?,
) -> Bool {
  require 0 <= at < body.size

  line = body[at]
  id = body[..at].count(above => has_date(above))
  change = changes.get(body[..at].count(above => is_change(above)))
  if has_date(line) and not (dates.get(id) is some(date) and date.records(line)) { return false }

  match line.key {
    "appeal received" => received is some(found) and found == id
    "review requested" => change is some(:request(found)) and found == id
    "late request accepted" => change is some(:acceptance(found)) and found == id
    "review withdrawn" => change is some(:withdrawal(found)) and found == id
    "extension until" => change is some(:extension_until(found)) and found == id
    "extension by" => change is some(:extension_by(period)) and period.is_written_as(line.value)
    else => if is_change(line) {
      change is some(:outcome(notice)) and is_notice(notice, id, line, "review outcome", methods)
    } else {
      decision is some(notice) and is_notice(notice, id, line, "decision", methods)
    }
  }
}

spec fn is_notice(
  notice: Notice<DateId>,
  id: Int,
  line: Line,
  event: Str,
  methods: [Method],
) -> Bool {
  notice.sent == id
    and methods.has(notice.method)
    and line.key.strip_prefix(event + " sent by ") is some(name)
    and notice.method.is_named(name)
}

spec fn is_decision(line: Line) -> Bool { line.key.starts_with("decision sent by ") }
spec fn is_change(line: Line) -> Bool { not is_decision(line) and line.key != "appeal received" }
spec fn has_date(line: Line) -> Bool { line.key != "extension by" }
