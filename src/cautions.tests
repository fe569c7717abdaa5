import server/scenarios { CommandResult }
import ./helpers { case_of, easter_and_recess, run_on, usual_closures, usual_rules, usual_tribunal }
import ./selection

fn cautions(sent: Str, received: Str, changes: Str = "") -> List<Text> {
  cautions_on("decision sent by email: {sent}\nappeal received: {received}\n{changes}")
}

fn cautions_on(events: Str) -> List<Text> {
  case = case_of(events)
  finding = verdicts.decide(usual_tribunal(), case)
  find(usual_closures(), finding, selection.shown_trials(case.dates, finding.trials))
}

test "an ordinary case has no cautions" {
  expect cautions("2026-03-02", each("2026-03-02", "2027-06-01")).is_empty()
}

test "an event before the decision is pointed out once" {
  expect cautions("2026-03-02 or 2026-03-03", "2025-06-01")
    == ["Check the dates: the appeal is dated before the decision."]
  expect cautions("2026-03-02", "2026-06-01", "review outcome sent by post: 2025-05-20")
    == ["Check the dates: a review is dated before the decision."]
}

const before_decision = "Check the dates: a review is dated before the decision."
const before_request = "Check the dates: a review is dated before its request."

test "any of a review's dates is pointed out if it's before the decision or the request" {
  expect cautions("2026-03-02", "2026-06-01", "review requested: 2026-03-01") == [before_decision]

  event = each("late request accepted", "review outcome sent by post", "review withdrawn")
  above = "review requested: 2026-03-10\n{event}"
  expect cautions("2026-03-02", "2026-06-01", "{above}: 2026-03-10").is_empty()
  expect cautions("2026-03-02", "2026-06-01", "{above}: 2026-03-10 or 2026-03-09")
    == [before_request]
  expect cautions("2026-03-02", "2026-06-01", "{above}: 2026-03-01")
    == [before_decision, before_request]
}

test "a review isn't compared with an earlier review's request" {
  events = """
    review requested: 2026-03-10
    review withdrawn: 2026-03-11
    review requested: 2026-03-08
    review outcome sent by post: 2026-03-09
    """
  expect cautions("2026-03-02", "2026-06-01", events).is_empty()
}

const early_extension = "Check the dates: an extension is dated before the decision."

test "an extension with last year's date is pointed out, under any version" {
  granted = each("2025-04-15", "2026-04-15 or 2025-04-15")
  expect cautions("2026-03-02", "2026-04-08", "extension until: {granted}") == [early_extension]
  expect cautions("2026-03-02", "2026-04-01", "extension until: 2026-03-02").is_empty()
}

// Every kind of event that has a date, apart from the decision.
const dated_events: List<Text> = [
  "extension until",
  "review requested",
  "late request accepted",
  "review outcome sent by post",
  "review requested",
  "review withdrawn",
  "extension until",
  "appeal received",
]

test "any event is pointed out just when a version of it is before one of the decision" {
  sent = each("2026-03-02", "2026-02-20 or 2026-03-02", "2026-02-27 to 2026-03-02")
  (typed, is_before) = each(
    ("2026-03-01", true),
    ("2026-03-20 or 2025-03-20", true),
    ("2026-03-01 to 2026-03-04", true),
    ("2026-03-02", false),
  )

  mistyped = each(0..dated_events.size)
  var events = "decision sent by email: {sent}\n"
  for at, event in dated_events {
    events.add("{event}: {if at == mistyped { typed } else { "2026-03-20" }}\n")
  }

  expect cautions_on(events).count(caution => caution.ends_with("before the decision."))
    == Int(is_before)
}

test "a late appeal in a year with no closures is pointed out" {
  expect cautions("2026-12-10", "2027-01-12")
    == ["Check the closures: none is listed as beginning in 2027."]
  expect cautions("2026-12-10", "2027-01-11").is_empty()
}

test "a span's cautions are in the order that its ends would give" {
  sent = each("2026-03-02 or 2026-03-10", "2026-03-02 to 2026-03-10")
  expect cautions(sent, "2026-03-08", "review requested: 2026-03-04")
    == ["Check the dates: the appeal is dated before the decision.", before_decision]
}

// The first day's deadline is in 2026, and the last day's puts the appeal in time.
test "a caution that only applies inside a span is still given" {
  expect cautions("2026-11-02 or 2026-12-20", "2027-01-12").is_empty()
  expect cautions("2026-11-02 to 2026-12-20", "2027-01-12")
    == ["Check the closures: none is listed as beginning in 2027."]
}

test "each caution is printed in its order, above the counting" with scenarios {
  events = """
    case: TC/46
    decision sent by email: 2026-03-02
    review requested: 2026-03-10
    review withdrawn: 2026-02-10
    extension until: 2025-04-15
    appeal received: 2026-02-27

    case: TC/47
    decision sent by email: 2026-12-10
    appeal received: 2027-01-12
    """
  printed = """
    Case TC/46: IN TIME
      Check the dates: the appeal is dated before the decision.
      Check the dates: a review is dated before the decision.
      Check the dates: a review is dated before its request.
      Check the dates: an extension is dated before the decision.
      Mon 2026-03-02  Decision sent by email
      Mon 2026-03-02  Counts as delivered on the day that it was sent
      Wed 2026-04-01  End of 30 days after delivery
      Wed 2026-04-01  Deadline
      Tue 2026-03-10  Review requested 22 days before the deadline
      Tue 2026-02-10  Clock restarts: review withdrawn
      Tue 2026-03-10  End of 1 month after the review's end
      Wed 2026-04-01  Deadline unchanged, as it was already later
      Tue 2025-04-15  Extension granted until this day
      Wed 2026-04-01  Deadline unchanged, as it was already later
      Fri 2026-02-27  Appeal received 33 days before the deadline

    Case TC/47: LATE
      Check the closures: none is listed as beginning in 2027.
      Thu 2026-12-10  Decision sent by email
      Thu 2026-12-10  Counts as delivered on the day that it was sent
      Sat 2027-01-09  End of 30 days after delivery
      Sat 2027-01-09    Closed: Saturday
      Sun 2027-01-10    Closed: Sunday
      Mon 2027-01-11  Deadline, moved to the next open day
      Tue 2027-01-12  Appeal received 1 day after the deadline
    """
  expect run_on(usual_rules, events, closures: easter_and_recess)
    == CommandResult { stdout: printed + "\n" }
}
