// Sources, reasons and names are plain words, so what the clerk meant to record mustn't hide there.
import server/scenarios { CommandResult }
import ./cases
import ./closures
import ./entries
import ./helpers { Gap, case_of, is_read, run_on, usual_rules, usual_tribunal }

// It's in time if the decision was sent on 10 March.
fn run_with_decision(sent: Str) -> CommandResult {
  run_on(usual_rules, "case: A\ndecision sent by email: {sent}\nappeal received: 2026-04-08")
}

test "a date in another form can't be lost in a source" with scenarios {
  (source, word) = each(
    ("or 2026-3-10", "or"),
    ("to 10 March", "to"),
    ("or 2026\u{2011}03\u{2011}10", "or"),
    ("log, OR  10/03/2026", "OR"),
  )
  expect run_with_decision("2026-03-02 ({source})") == CommandResult {
    exit_code: 1,
    stderr: "in-time: cases:2: a source has \"{word}\" before a number, which may be a date "
      + "(another version goes outside the parentheses, and a remark in a comment), "
      + "so case \"A\" has no verdict\n",
  }
}

test "a date in another form can't be lost in a reason" with scenarios {
  events = "case: A\ndecision sent by email: 2026-03-04\nappeal received: 2026-04-07"
  expect run_on(usual_rules, events, closures: "2026-04-03: Easter, to 6 April") == CommandResult {
    exit_code: 2,
    stderr: `in-time: closures:1: the reason has "to" before a number, which may be a date `
      + "(closed days go before the colon, and a remark in a comment)\n",
  }
}

test "other words in a source stay plain" with scenarios {
  sent = each(
    "2026-03-02 (sent to the agent or his clerk)",
    "2026-03-02 (door 5, photo 2)",
    "2026-03-02 (postmarked 10 March)",
    "2026-03-02 to 2026-03-03 (log has 2026-03-02 to 2026-03-03)",
  )
  ran = run_with_decision(sent)
  expect ran.stdout.starts_with("Case A: LATE\n") and ran.exit_code == 0
}

// Every line below counts 2026-03-02, and none counts 2026-03-10.
type Kind = joiner | number | counted_date | other_date | plain

table Word     | text: Str                  | kind: Kind {
  lower_or     | "or"                       | :joiner
  upper_or     | "OR"                       | :joiner
  lower_to     | "to"                       | :joiner
  title_to     | "To"                       | :joiner
  ordinal      | "6th"                      | :number
  slashed      | "10/03/2026"               | :number
  short        | "2026-3-10"                | :number
  pasted       | "2026\u{2011}03\u{2011}02" | :number
  overlong     | "2026-03-021"              | :number
  full_width   | "１０日"                   | :number
  counted      | "2026-03-02"               | :counted_date
  uncounted    | "2026-03-10"               | :other_date
  door         | "door"                     | :plain
  today        | "today"                    | :plain
  code         | "to5"                      | :plain
  accented     | "señor"                    | :plain
  accent_apart | "sen\u{303}or"             | :plain
}

// The words go in place of the "_".
const dates_with_source: List<Text> = [
  "2026-03-02 (_)",
  "2026-03-02 (_) or 2026-03-03",
  "2026-03-01 (log) or 2026-03-02(_)",
  "2026-03-01 to 2026-03-03 (_)",
]

const closures_with_reason: List<Text> = ["2026-03-02: _", "2026-03-01 to 2026-03-03:_"]

type Words = List<(Word, Gap)> where it.size <= 4

test "a source or a reason is refused just when it may hold a day that isn't counted" (
  words: Words,
) {
  text = words.map(((word, gap)) => word.text + gap.text).join("")
  kinds = words.map(((word, _)) => word.kind)
  var is_plain = not kinds.has(:other_date)
  for at in 1..kinds.size {
    if kinds[at - 1] is :joiner and kinds[at] is :number { is_plain = false }
  }

  for date in dates_with_source {
    events = "decision sent by email: {date.replace("_", text)}\nappeal received: 2026-04-08"
    expect is_read(() => case_of(events)) == is_plain
  }

  for closure in closures_with_reason {
    expect is_read(() => closures.parse(closure.replace("_", text))) == is_plain
  }
}

// It's in time if an extension is counted.
fn run_with_name(name: Str) -> CommandResult {
  events = "decision sent by email: 2026-03-02\nappeal received: 2026-04-20"
  run_on(usual_rules, "case: {name}\n{events}")
}

test "an extension can't be lost in a case's name" with scenarios {
  name = each("C extension until: 2026-05-01", "TC/30 Extension by: 30 days")
  expect run_with_name(name) == CommandResult {
    exit_code: 1,
    stderr: "in-time: cases:1: the name has an event in it (each event goes on its own line), "
      + "so case \"{name}\" has no verdict\n",
  }
}

test "a name may have a colon, or an event's words without one" with scenarios {
  name = each("Re: Smith", "Re: Smith, extension refused", "Re: decision sent by post")
  ran = run_with_name(name)
  expect ran.stdout.starts_with("Case {name}: LATE\n") and ran.exit_code == 0
}

const every_event: List<Text> = [
  "decision sent by post: 2026-03-02",
  "review requested: 2026-04-10",
  "late request accepted: 2026-04-13",
  "review outcome sent by registered post: 2026-05-11",
  "review withdrawn: 2026-05-11",
  "extension until: 2026-07-01",
  "extension by: 14 days",
  "appeal received: 2026-07-02",
]

test "any event that's run into a name is refused, and the same words with no colon aren't" {
  event = every_event[each(0..every_event.size)]
  space = each(Gap.all.filter(gap => gap.is_blank)).text
  before_colon = each("", space)
  typed = each(event, event.upper_ascii()).replace(" ", space).replace(":", "{before_colon}:")
  name = each("", "C", "C ", "Re: Smith, ")

  events = "decision sent by email: 2026-03-02\nappeal received: 2026-04-20"
  for (written, is_plain) in [(typed, false), (typed.replace(":", ""), true)] {
    entry = entries.split("case: {name}{written}\n{events}")[0]
    expect is_read(() => cases.parse(entry, usual_tribunal().methods)) == is_plain
  }
}
