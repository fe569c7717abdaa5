import server/scenarios { CommandResult }
import ./cases
import ./closures { Closure }
import ./entries
import ./helpers { Gap, case_of, is_read, on, recorded, run_on, usual_rules, usual_tribunal }
import ./lines { Mistake }
import ./versions { Version }

// Sources.

test "a version can't be lost in a source" {
  value = each(
    "2026-03-02 (or 2026-03-10)",
    "2026-03-01 or 2026-03-02 (log,OR  2026-03-10, postmark)",
    "2026-03-02 (note or letter of 2026-03-10)",
    "2026-03-02 (café—2026-03-10é) or 2026-03-03",
  )
  expect recorded(value) fails Mistake {
    line: 4,
    message: `2026-03-10 is inside a source (another version goes after "or", and a remark in a comment)`,
  }
}

test "a date that doesn't exist is refused in a source too" {
  expect recorded("2026-03-02 (or 2026-02-30)") fails Mistake {
    line: 4,
    message: `"2026-02-30" isn't a real date in the form YYYY-MM-DD`,
  }
}

test "a source may mention a date that's one of the versions" {
  expect recorded("2026-03-02 (TC/2026/0412, before 2026-03-10) or 2026-03-10").versions == [
    Version { day: on("2026-03-02"), sources: ["TC/2026/0412, before 2026-03-10"] },
    Version { day: on("2026-03-10") },
  ]
}

test "the word to is plain words in a source" {
  date = recorded("2026-03-02 (sent to the agent) or 2026-03-06 (2026-03-02 to 2026-03-06)")
  expect not date.is_span and date.versions.size == 2
  expect recorded("2026-03-02 to 2026-03-03 (to or from)").versions[1].sources == ["to or from"]
}

test "a span's source may mention its days, and no others" {
  expect recorded("2026-03-02 to 2026-03-06 (likely 2026-03-04)").versions.size == 5
  expect recorded("2026-03-02 to 2026-03-06 (or 2026-03-07)") fails Mistake { line: 4, .. }
}

// It's in time if the decision was sent on 10 March.
fn run_with_decision(sent: Str, received: Str = "2026-04-08") -> CommandResult {
  run_on(usual_rules, "case: A\ndecision sent by email: {sent}\nappeal received: {received}")
}

test "an appeal isn't called late while a date in a source goes uncounted" with scenarios {
  source = each("log; the postmark says 2026-03-10", "log/or 2026-03-10", "or\u{a0}2026-03-10")
  ran = run_with_decision("2026-03-02 ({source})", received: "2026-04-02")
  expect ran.stdout == "" and ran.exit_code == 1
}

test "a date in another form can't be lost in a source" with scenarios {
  (source, word) = each(
    ("or 2026-3-10", "or"),
    ("to 10 March", "to"),
    ("or 2026\u{2011}03\u{2011}10", "or"),
    ("log, OR  10/03/2026", "OR"),
  )
  expect run_with_decision("2026-03-02 ({source})") == CommandResult {
    exit_code: 1,
    stderr: "in-time: cases:2: a source has \"{word}\" before a number, which may be a date "
      + "(another version goes outside the parentheses, and a remark in a comment), "
      + "so case \"A\" has no verdict\n",
  }
}

test "other words in a source stay plain" with scenarios {
  sent = each(
    "2026-03-02 (sent to the agent or his clerk)",
    "2026-03-02 (door 5, photo 2)",
    "2026-03-02 (postmarked 10 March)",
    "2026-03-02 to 2026-03-03 (log has 2026-03-02 to 2026-03-03)",
  )
  ran = run_with_decision(sent)
  expect ran.stdout.starts_with("Case A: LATE\n") and ran.exit_code == 0
}

// Reasons.

test "closed days can't be lost in a reason" {
  text = each(
    "2026-04-03: Good Friday, 2026-04-06: Easter Monday",
    "2026-04-03: Easter: Friday2026-04-06 to 2026-04-07 : Monday",
    "2026-04-03: To 2026-04-06",
    "2026-04-07: Easter Monday: moved from 2026-04-06",
  )
  expect closures.parse(text) fails Mistake {
    line: 1,
    message: "2026-04-06 is inside the reason (closed days go before the colon, and a remark in a comment)",
  }
}

test "a reason may mention a date that the closure covers" {
  expect closures.parse("2026-12-26 to 2026-12-28: Boxing Day: moved from 2026-12-26") == [
    Closure {
      first: on("2026-12-26"),
      last: on("2026-12-28"),
      reason: "Boxing Day: moved from 2026-12-26",
    },
  ]
}

// Its time ends on Good Friday, so it's in time if Easter Monday is closed too.
fn run_with_closure(closure: Str) -> CommandResult {
  events = "case: A\ndecision sent by email: 2026-03-04\nappeal received: 2026-04-07"
  run_on(usual_rules, events, closures: closure)
}

test "an appeal isn't called late while a date in a reason goes uncounted" with scenarios {
  reason = each("Easter, until 2026-04-06", "Good Friday, 2026-04-06", "to\u{a0}2026-04-06")
  ran = run_with_closure("2026-04-03: {reason}")
  expect ran.stdout == "" and ran.exit_code == 2
}

test "a date in another form can't be lost in a reason" with scenarios {
  expect run_with_closure("2026-04-03: Easter, to 6 April") == CommandResult {
    exit_code: 2,
    stderr: `in-time: closures:1: the reason has "to" before a number, which may be a date `
      + "(closed days go before the colon, and a remark in a comment)\n",
  }
}

// Both, with generated words.

// Every line below counts 2026-03-02, and none counts 2026-03-10.
type Kind = joiner | number | counted_date | other_date | plain

table Word     | text: Str                  | kind: Kind {
  lower_or     | "or"                       | :joiner
  upper_or     | "OR"                       | :joiner
  lower_to     | "to"                       | :joiner
  title_to     | "To"                       | :joiner
  ordinal      | "6th"                      | :number
  slashed      | "10/03/2026"               | :number
  short        | "2026-3-10"                | :number
  pasted       | "2026\u{2011}03\u{2011}02" | :number
  overlong     | "2026-03-021"              | :number
  full_width   | "１０日"                   | :number
  counted      | "2026-03-02"               | :counted_date
  uncounted    | "2026-03-10"               | :other_date
  door         | "door"                     | :plain
  today        | "today"                    | :plain
  code         | "to5"                      | :plain
  accented     | "señor"                    | :plain
  accent_apart | "sen\u{303}or"             | :plain
}

// The words go in place of the "_".
const dates_with_source: List<Text> = [
  "2026-03-02 (_)",
  "2026-03-02 (_) or 2026-03-03",
  "2026-03-01 (log) or 2026-03-02(_)",
  "2026-03-01 to 2026-03-03 (_)",
]

const closures_with_reason: List<Text> = ["2026-03-02: _", "2026-03-01 to 2026-03-03:_"]

type Words = List<(Word, Gap)> where it.size <= 4

test "a source or a reason is refused just when it may hold a day that isn't counted" (
  words: Words,
) {
  text = words.map(((word, gap)) => word.text + gap.text).join("")
  kinds = words.map(((word, _)) => word.kind)
  var is_plain = not kinds.has(:other_date)
  for at in 1..kinds.size {
    if kinds[at - 1] is :joiner and kinds[at] is :number { is_plain = false }
  }

  for date in dates_with_source {
    events = "decision sent by email: {date.replace("_", text)}\nappeal received: 2026-04-08"
    expect is_read(() => case_of(events)) == is_plain
  }

  for closure in closures_with_reason {
    expect is_read(() => closures.parse(closure.replace("_", text))) == is_plain
  }
}

// Names.

// It's in time if an extension is counted.
fn run_with_name(name: Str) -> CommandResult {
  events = "decision sent by email: 2026-03-02\nappeal received: 2026-04-20"
  run_on(usual_rules, "case: {name}\n{events}")
}

test "an extension can't be lost in a case's name" with scenarios {
  name = each("C extension until: 2026-05-01", "TC/30 Extension by: 30 days")
  expect run_with_name(name) == CommandResult {
    exit_code: 1,
    stderr: "in-time: cases:1: the name has an event in it (each event goes on its own line), "
      + "so case \"{name}\" has no verdict\n",
  }
}

test "a name may have a colon, or an event's words without one" with scenarios {
  name = each("Re: Smith", "Re: Smith, extension refused", "Re: decision sent by post")
  ran = run_with_name(name)
  expect ran.stdout.starts_with("Case {name}: LATE\n") and ran.exit_code == 0
}

const every_event: List<Text> = [
  "decision sent by post: 2026-03-02",
  "review requested: 2026-04-10",
  "late request accepted: 2026-04-13",
  "review outcome sent by registered post: 2026-05-11",
  "review withdrawn: 2026-05-11",
  "extension until: 2026-07-01",
  "extension by: 14 days",
  "appeal received: 2026-07-02",
]

test "any event that's run into a name is refused, and the same words with no colon aren't" {
  event = every_event[each(0..every_event.size)]
  space = each(Gap.all.filter(gap => gap.is_blank)).text
  before_colon = each("", space)
  typed = each(event, event.upper_ascii()).replace(" ", space).replace(":", "{before_colon}:")
  name = each("", "C", "C ", "Re: Smith, ")

  events = "decision sent by email: 2026-03-02\nappeal received: 2026-04-20"
  for (written, is_plain) in [(typed, false), (typed.replace(":", ""), true)] {
    entry = entries.split("case: {name}{written}\n{events}")[0]
    expect is_read(() => cases.parse(entry, usual_tribunal().methods)) == is_plain
  }
}
