// What several files of tests share.
import time
import server/scenarios { CommandResult, run_command }
import ./cases { Case }
import ./closures { Closure, Closures }
import ./days { Day }
import ./main
import ./tribunal { Tribunal }

// Reads a date without the code that's being tested.
pub fn on(text: Str) -> Day {
  (time.Date.parse(text) else panic("the test has a wrong date")).day_number()
}

// Weekends, Easter 2026, and a recess that spans a new year.
pub fn usual_closures() -> Closures {
  Closures {
    weekdays: [:saturday, :sunday],
    listed: [
      Closure { first: on("2026-12-24"), last: on("2027-01-01"), reason: "Winter recess" },
      Closure { first: on("2026-04-03"), last: on("2026-04-03"), reason: "Good Friday" },
      Closure { first: on("2026-04-06"), last: on("2026-04-06"), reason: "Easter Monday" },
    ],
  }
}

pub const usual_rules = """
  time to appeal: 30 days
  time after review: 1 month
  day one: the day after delivery
  closed on: Saturday, Sunday
  delivery by post: 2 open days
  delivery by email: same day
  delivery by courier: 3 days, or the next open day
  """

pub fn usual_tribunal() -> Tribunal { tribunal.parse(usual_rules, usual_closures().listed) }

// The first event is on line 2.
pub fn case_of(events: Str) -> Case {
  cases.split("case: A\n{events}")[0].parse(usual_tribunal().methods)
}

const easter = "2026-04-03: Good Friday\n2026-04-06: Easter Monday\n"
pub const easter_and_recess = easter + "2026-12-24 to 2027-01-01: Winter recess\n"

// Runs the command on the three files.
pub fn run_on(rules: Str, events: Str, closures: Str = easter) -> CommandResult {
  files = [("rules", rules.bytes), ("closures", closures.bytes), ("cases", events.bytes)]
  var ran = CommandResult {}
  scenarios.run(main.main, autostart: false, files: files, () => {
    ran = run_command("rules closures cases")
  })

  ran
}
