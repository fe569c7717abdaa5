import ./helpers { case_of, usual_tribunal }

// A decision that's emailed on 2026-03-02 has its deadline on 04-01, and one on 03-03 on 04-02.
fn finding(sent: Str, received: Str, changes: Str = "") -> Finding {
  events = "decision sent by email: {sent}\nappeal received: {received}\n{changes}"
  decide(usual_tribunal(), case_of(events))
}

test "an appeal is late only if it's late under every version" {
  sent = each("2026-03-02 or 2026-03-03", "2026-03-03 or 2026-03-02")
  expect finding(sent, "2026-04-01").verdict == :in_time
  expect finding(sent, "2026-04-02").verdict == :depends
  expect finding(sent, "2026-04-03").verdict == :late
}

test "one combination of two disputed dates is enough to save an appeal" {
  found = finding("2026-03-02 or 2026-03-03", "2026-04-02 or 2026-04-03")
  expect found.trials.map(trial => trial.count.is_late()) == [true, true, false, true]
  expect found.verdict == :depends
}

test "the date of a review or an extension can be disputed too" {
  change = each(
    "review outcome sent by email: 2026-03-13 or 2026-03-16",
    "extension until: 2026-04-13 or 2026-04-16",
  )
  expect finding("2026-03-02", "2026-04-14", change).verdict == :depends
}

test "a version that can't be counted leaves the case with no verdict" {
  expect finding("2026-03-02 or 9999-12-30", "2026-06-01") fails days.PastCalendar {}
}
