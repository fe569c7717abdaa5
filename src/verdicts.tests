import ./helpers { case_of, on, usual_rules, usual_tribunal }
import ./closures { Closure }

// A decision that's emailed on 2026-03-02 has its deadline on 04-01, and one on 03-03 on 04-02.
fn finding(sent: Str, received: Str, changes: Str = "") -> Finding {
  events = "decision sent by email: {sent}\nappeal received: {received}\n{changes}"
  decide(usual_tribunal(), case_of(events))
}

test "an appeal is late only if it's late under every version" {
  sent = each("2026-03-02 or 2026-03-03", "2026-03-03 or 2026-03-02")
  expect finding(sent, "2026-04-01").verdict == :in_time
  expect finding(sent, "2026-04-02").verdict == :depends
  expect finding(sent, "2026-04-03").verdict == :late
}

test "one combination of two disputed dates is enough to save an appeal" {
  found = finding("2026-03-02 or 2026-03-03", "2026-04-02 or 2026-04-03")
  expect found.trials.map(trial => trial.count.is_late()) == [true, true, false, true]
  expect found.verdict == :depends
}

test "the date of an outcome or an extension can be disputed too" {
  change = each(
    "review outcome sent by email: 2026-03-13 or 2026-03-16",
    "extension until: 2026-04-13 or 2026-04-16",
  )
  expect finding("2026-03-02", "2026-04-14", change).verdict == :depends
}

test "a version that can't be counted leaves the case with no verdict" {
  expect finding("2026-03-02 or 9999-12-30", "2026-06-01") fails days.PastCalendar {}
}

test "a dispute that moves the deadline, but not the answer, doesn't matter" {
  expect not finding("2026-03-02 or 2026-03-03", each("2026-04-01", "2026-04-03")).turns_on(0)
}

test "a dispute that an outcome has overtaken doesn't matter" {
  outcome = "review outcome sent by email: 2026-03-13 or 2026-03-16"
  found = finding("2026-03-02 or 2026-03-03", "2026-04-14", outcome)
  expect not found.turns_on(0) and not found.turns_on(1) and found.turns_on(2)
}

test "a dispute matters even if neither of its versions settles the case" {
  found = finding("2026-03-02 or 2026-03-03", "2026-04-01 or 2026-04-02 or 2026-04-03")
  expect found.turns_on(0)
  expect found.verdict_if(0, on(each("2026-03-02", "2026-03-03"))) == :depends
  expect found.verdict_if(1, on("2026-04-01")) == :in_time
  expect found.verdict_if(1, on("2026-04-03")) == :late
}

test "a dispute matters even if it only does on a day inside a span" {
  expect not finding("2026-03-02 or 2026-03-03", "2026-04-01 or 2026-04-03").turns_on(0)
  expect finding("2026-03-02 or 2026-03-03", "2026-04-01 to 2026-04-03").turns_on(0)
}

// Walking this closure a day at a time, past so many others, is far more than a test may do.
test "a count that reaches a closure with no end is given up at once, however it gets there" {
  holidays = List.filled_by(5000, at => Closure { first: at * 4, last: at * 4, reason: "Holiday" })
  endless = Closure { first: on("2026-03-20"), last: days.last_day, reason: "Until further notice" }

  rules = tribunal.parse("{usual_rules}\nreview lapses after: 20 open days", holidays + [endless])

  decided = "decision sent by email: 2026-01-12"
  events = each(
    "decision sent by email: 2026-03-02",
    "decision sent by post: 2026-03-19",
    "decision sent by courier: 2026-03-19",
    "{decided}\nreview outcome sent by post: 2026-03-19",
    "{decided}\nreview requested: 2026-02-11",
    "{decided}\nreview requested: 2026-02-11\nlate request accepted: 2026-03-19",
    "{decided}\nreview requested: 2026-02-11\nreview withdrawn: 2026-03-02",
    "{decided}\nextension until: 2026-03-20",
    "{decided}\nextension by: 2 months",
    "{decided}\nextension by: 40 open days",
  )
  expect decide(rules, case_of("{events}\nappeal received: 2026-04-08")) fails days.PastCalendar {}
}
