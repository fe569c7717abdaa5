// What several files of tests share.
import time
import server/scenarios { CommandResult, run_command }
import ./cases { Case }
import ./closures { Closure, Closures }
import ./days { Day }
import ./entries
import ./lines { Line, Mistake }
import ./main
import ./tribunal { Tribunal }
import ./versions { RecordedDate }

// Reads a date without the code that's being tested.
pub fn on(text: Str) -> Day {
  (time.Date.parse(text) else panic("the test has a wrong date")).day_number()
}

// Weekends, Easter 2026, and a recess that spans a new year.
pub fn usual_closures() -> Closures {
  Closures {
    weekdays: [:saturday, :sunday],
    listed: [
      Closure { first: on("2026-12-24"), last: on("2027-01-01"), reason: "Winter recess" },
      Closure { first: on("2026-04-03"), last: on("2026-04-03"), reason: "Good Friday" },
      Closure { first: on("2026-04-06"), last: on("2026-04-06"), reason: "Easter Monday" },
    ],
  }
}

pub const usual_rules = """
  time to appeal: 30 days
  time after review: 1 month
  day one: the day after delivery
  closed on: Saturday, Sunday
  delivery by post: 2 open days
  delivery by email: same day
  delivery by courier: 3 days, or the next open day
  """

pub const lapsing_rules = usual_rules + "\nreview lapses after: 45 days"

pub fn usual_tribunal() -> Tribunal { tribunal.parse(usual_rules, usual_closures().listed) }

// The first event is on line 2.
pub fn case_of(events: Str) -> Case {
  cases.parse(entries.split("case: A\n{events}")[0], usual_tribunal().methods)
}

// Reads a date as if it were on line 4.
pub fn recorded(value: Str) -> RecordedDate {
  versions.parse(Line { number: 4, key: "appeal received", value })
}

// Returns the mistake's line and message, as in "2: no review is open", or else "accepted". A
// mistake in the whole file has line 0.
pub fn refusal<T: Owned>(read: fn() -> T fails Mistake) -> Text {
  _ = read() catch mistake { return "{mistake.line else 0}: {mistake.message}" }
  "accepted"
}

// The same for a sound case, once these events are put in from line 3.
pub fn refusal_with(events: Str) -> Text {
  refusal(() => case_of("decision sent by post: 2026-03-02\n{events}\nappeal received: 2026-04-07"))
}

pub fn is_read<T: Owned>(read: fn() -> T fails Mistake) -> Bool { refusal(read) == "accepted" }

// What may be typed between two words.
pub table Gap | text: Str | is_blank: Bool {
  space       | " "       | true
  spaces      | " \t "    | true
  no_break    | "\u{a0}"  | true
  comma       | ", "      | false
  slash       | "/"       | false
  quote       | " “"      | false
}

pub type BlankGap = Gap where it.is_blank

pub const easter = "2026-04-03: Good Friday\n2026-04-06: Easter Monday\n"
pub const easter_and_recess = easter + "2026-12-24 to 2027-01-01: Winter recess\n"

// Plays a scene on a simulated machine that has the real main, the real Python, and files named
// rules, closures and cases.
pub fn with_files(rules: Str, events: Str, closures: Str, scene: fn()) {
  files = [("rules", rules.bytes), ("closures", closures.bytes), ("cases", events.bytes)]
  scenarios.run(main.main, autostart: false, files: files, scene)
}

// Runs the command on the three files.
pub fn run_on(rules: Str, events: Str, closures: Str = easter) -> CommandResult {
  var ran = CommandResult {}
  with_files(rules, events, closures, () => { ran = run_command("rules closures cases") })
  ran
}
