// What the clerk has recorded about one appeal, and how it's read from the case's lines.
import ./counting { Change, Notice, Timeline }
import ./days { Day }
import ./entries { Entry }
import ./lines { Line, Mistake }
import ./names
import ./periods
import ./tribunal { Method }
import ./versions { RecordedDate }

// A position in a case's list of dates.
pub type DateId = Size

pub type Case {
  pub readonly name: Text,
  pub readonly dates: List<RecordedDate>,
  pub readonly events: Timeline<DateId>,
}
  // Each event's date is in the list.
  claim @events.decision.sent < @dates.size and @events.received < @dates.size
  claim every change in @events.changes { has_date_below(change, @dates.size) }

  // It has few enough versions to count them all.
  claim versions.combination_count(@dates) <= versions.max_combinations

spec fn has_date_below(change: Change<DateId>, count: Int) -> Bool {
  match change {
    :outcome(outcome) => outcome.sent < count
    :request(id) | :acceptance(id) | :withdrawal(id) | :extension_until(id) => id < count
    :extension_by(_) => true
  }
}

// Returns what happened if each of the case's dates was the one that's at its position in `chosen`.
pub fn Case.timeline(self, chosen: [Day]) -> Timeline<Day> {
  proved require chosen.size == @dates.size
  claim @reads_as(result, chosen)
  claim never panics

  Timeline {
    decision: dated(@events.decision, chosen),
    changes: @events.changes.map(change => match change {
      :request(id) => Change<Day>.request(chosen[id])
      :acceptance(id) => :acceptance(chosen[id])
      :outcome(outcome) => :outcome(dated(outcome, chosen))
      :withdrawal(id) => :withdrawal(chosen[id])
      :extension_until(id) => :extension_until(chosen[id])
      :extension_by(period) => :extension_by(period)
    }),
    received: chosen[@events.received],
  }
}

fn dated(notice: Notice<DateId>, chosen: [Day]) -> Notice<Day> {
  Notice { sent: chosen[notice.sent], method: notice.method }
}

// Says that the timeline has the case's events, in order, on the chosen days.
pub spec fn Case.reads_as(self, timeline: Timeline<Day>, chosen: [Day]) -> Bool {
  is_same_notice(@events.decision, timeline.decision, chosen)
    and chosen.get(@events.received) == timeline.received
    and timeline.changes.size == @events.changes.size
    and every at, change in @events.changes {
      match change {
        :request(id) => timeline.changes[at] is :request(day) and chosen.get(id) == day
        :acceptance(id) => timeline.changes[at] is :acceptance(day) and chosen.get(id) == day
        :outcome(outcome) =>
          timeline.changes[at] is :outcome(notice) and is_same_notice(outcome, notice, chosen)
        :withdrawal(id) => timeline.changes[at] is :withdrawal(day) and chosen.get(id) == day
        :extension_until(id) =>
          timeline.changes[at] is :extension_until(day) and chosen.get(id) == day
        :extension_by(period) => timeline.changes[at] == :extension_by(period)
      }
    }
}

spec fn is_same_notice(recorded: Notice<DateId>, notice: Notice<Day>, chosen: [Day]) -> Bool {
  chosen.get(recorded.sent) == notice.sent and recorded.method == notice.method
}

pub fn parse(entry: Entry, methods: [Method]) -> Case {
  claim if succeeds { result.records(entry, methods) }
  claim if entry.is_name_shared { fails }
  claim if succeeds { has_reviews_in_order(entry.body) }

  // If a case records a request, none of its outcomes can give time without one of its own.
  claim if succeeds and has_request(entry.body) { has_request_for_each_end(entry.body) }

  if entry.heading.value.is_empty() { fail entry.heading.mistake("the case has no name") }

  // They might be two versions of one appeal, and then neither could be called late by itself.
  if entry.is_name_shared { fail entry.heading.mistake("another case has the same name") }
  if has_event_in_name(entry.heading) {
    fail entry.heading.mistake("the name has an event in it (each event goes on its own line)")
  }

  var dates = List<RecordedDate>(), changes = List<Change<DateId>>()
  var decision: Notice<DateId>? = none, received: DateId? = none
  for at, line in entry.body {
    invariant entry.body[..at].count(above => is_decision(above)) == Int(decision is not none)
    invariant entry.body[..at].count(above => above.key == "appeal received")
      == Int(received is not none)
    invariant entry.body[..at].count(above => has_date(above)) == dates.size
    invariant entry.body[..at].count(above => is_change(above)) == changes.size
    invariant every done in 0..at {
      is_recorded(entry.body, done, methods, dates, decision, changes, received)
    }

    if line.key.strip_prefix("decision sent by ") is some(method) {
      if decision is not none { fail line.mistake("the case already has a decision") }
      decision = Notice {
        sent: record(edit dates, line),
        method: find_method(line, method, methods),
      }
    } else if line.key.strip_prefix("review outcome sent by ") is some(method) {
      outcome = Notice {
        sent: record(edit dates, line),
        method: find_method(line, method, methods),
      }

      changes.push(:outcome(outcome))
    } else if line.key == "review requested" {
      changes.push(:request(record(edit dates, line)))
    } else if line.key == "late request accepted" {
      changes.push(:acceptance(record(edit dates, line)))
    } else if line.key == "review withdrawn" {
      changes.push(:withdrawal(record(edit dates, line)))
    } else if line.key == "extension until" {
      changes.push(:extension_until(record(edit dates, line)))
    } else if line.key == "extension by" {
      changes.push(:extension_by(periods.parse(line, line.value)))
    } else if line.key == "appeal received" {
      if received is not none { fail line.repeated() }
      received = record(edit dates, line)
    } else {
      fail line.mistake("\"{line.key}\" isn't an event")
    }
  }

  refuse_reviews_out_of_order(entry.body)
  if versions.has_too_many_combinations(dates) {
    fail entry.heading.mistake(
      "its dates can be combined in more than {versions.max_combinations.with_commas()} ways"
    )
  }

  Case {
    name: entry.heading.value,
    dates,
    events: Timeline {
      decision: decision else fail missing(entry, "decision sent by METHOD"),
      changes,
      received: received else fail missing(entry, "appeal received"),
    },
  }
}

const keys_before_method: List<Text> = ["decision sent by ", "review outcome sent by "]

const whole_keys: List<Text> = [
  "review requested",
  "late request accepted",
  "review withdrawn",
  "extension until",
  "extension by",
  "appeal received",
]

// An event whose line has run into the heading wouldn't be counted.
fn has_event_in_name(heading: Line) -> Bool {
  if not heading.value.has(':') { return false }

  name = names.case_key(heading.value)
  name.cut_last(':').0.split(':').any(before_colon => {
    words = before_colon.trim()
    whole_keys.any(key => words.ends_with(key))
      or keys_before_method.any(key => words.contains(key))
  })
}

fn refuse_reviews_out_of_order(body: [Line]) {
  claim succeeds == has_reviews_in_order(body)
  claim if succeeds and has_request(body) { has_request_for_each_end(body) }

  has_any_request = body.any(line => line.key == "review requested")
  var is_open = false, is_accepted = false
  for at, line in body {
    invariant is_open == leaves_review_open(body[..at])
    invariant is_accepted == (latest_review_key(body[..at]) == "late request accepted")

    // Only the open review's request is still without an end.
    invariant if has_any_request {
      has_request_for_each_end(body[..at])
        and count_ends(body[..at]) + Int(is_open) == count_requests(body[..at])
    }

    if line.key == "review requested" {
      if is_open { fail line.mistake("a review is already open") }
      is_open = true
    } else if line.key == "late request accepted" {
      if not is_open { fail line.mistake("no review is open") }
      if is_accepted { fail line.mistake("the request has already been accepted") }
      is_accepted = true
    } else if line.key == "review withdrawn" or line.key.starts_with("review outcome sent by ") {
      if line.key == "review withdrawn" and not is_open { fail line.mistake("no review is open") }
      if has_any_request and not is_open {
        fail line.mistake("no review is open (each outcome needs its own request above it)")
      }

      is_open = false
      is_accepted = false
    }
  }
}

spec fn has_reviews_in_order(body: [Line]) -> Bool {
  every at, line in body {
    match line.key {
      "review requested" => not leaves_review_open(body[..at])
      "late request accepted" => latest_review_key(body[..at]) == "review requested"
      "review withdrawn" => leaves_review_open(body[..at])
      else => if is_outcome(line) and has_request(body) { leaves_review_open(body[..at]) }
    }
  }
}

// Says that, reading from the top, the reviews that have ended never outnumber the requests.
spec fn has_request_for_each_end(body: [Line]) -> Bool {
  every size in 0..=body.size { count_ends(body[..size]) <= count_requests(body[..size]) }
}

spec fn count_ends(body: [Line]) -> Int {
  body.count(line => is_outcome(line) or line.key == "review withdrawn")
}

spec fn count_requests(body: [Line]) -> Int { body.count(line => line.key == "review requested") }

spec fn has_request(body: [Line]) -> Bool {
  any line in body { line.key == "review requested" }
}

spec fn is_outcome(line: Line) -> Bool { line.key.starts_with("review outcome sent by ") }

spec fn leaves_review_open(above: [Line]) -> Bool {
  latest_review_key(above) is "review requested" | "late request accepted"
}

spec fn latest_review_key(above: [Line]) -> Str {
  last = above.last() else return ""
  is_review = last.key is "review requested" | "late request accepted" | "review withdrawn"
    or is_outcome(last)
  if is_review { last.key } else { latest_review_key(above[..above.size - 1]) }
}

// Says that each of the entry's lines is an event of the case, in order, and that it has no others.
pub spec fn Case.records(self, entry: Entry, methods: [Method]) -> Bool {
  body = entry.body
  @name == entry.heading.value
    and body.count(line => is_decision(line)) == 1
    and body.count(line => line.key == "appeal received") == 1
    and body.count(line => has_date(line)) == @dates.size
    and body.count(line => is_change(line)) == @events.changes.size
    and every at in 0..body.size {
      is_recorded(body, at, methods, @dates, @events.decision, @events.changes, @events.received)
    }
}

spec fn is_recorded(
  body: [Line],
  at: Int,
  methods: [Method],
  dates: [RecordedDate],
  decision: Notice<DateId>?,
  changes: [Change<DateId>],
  received: DateId?,
) -> Bool {
  require 0 <= at < body.size

  line = body[at]
  id = body[..at].count(above => has_date(above))
  change = changes.get(body[..at].count(above => is_change(above)))
  if has_date(line) and not (dates.get(id) is some(date) and date.records(line)) { return false }

  match line.key {
    "appeal received" => received is some(found) and found == id
    "review requested" => change is some(:request(found)) and found == id
    "late request accepted" => change is some(:acceptance(found)) and found == id
    "review withdrawn" => change is some(:withdrawal(found)) and found == id
    "extension until" => change is some(:extension_until(found)) and found == id
    "extension by" => change is some(:extension_by(period)) and period.is_written_as(line.value)
    else => if is_change(line) {
      change is some(:outcome(notice)) and is_notice(notice, id, line, "review outcome", methods)
    } else {
      decision is some(notice) and is_notice(notice, id, line, "decision", methods)
    }
  }
}

spec fn is_notice(
  notice: Notice<DateId>,
  id: Int,
  line: Line,
  event: Str,
  methods: [Method],
) -> Bool {
  notice.sent == id
    and methods.has(notice.method)
    and line.key.strip_prefix(event + " sent by ") is some(name)
    and notice.method.is_named(name)
}

spec fn is_decision(line: Line) -> Bool { line.key.starts_with("decision sent by ") }
spec fn is_change(line: Line) -> Bool { not is_decision(line) and line.key != "appeal received" }
spec fn has_date(line: Line) -> Bool { line.key != "extension by" }

fn record(edit dates: List<RecordedDate>, line: Line) -> DateId {
  dates.push(versions.parse(line))
  dates.size - 1
}

fn missing(entry: Entry, key: Str) -> Mistake { entry.heading.mistake("there's no \"{key}\" line") }

fn find_method(line: Line, name: Str, methods: [Method]) -> Method {
  methods.first_where(method => method.is_named(name))
    else fail line.mistake("the rules have no \"delivery by {name}\"")
}
