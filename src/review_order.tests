import server/scenarios { CommandResult }
import ./helpers { lapsing_rules, refusal_with, run_on, usual_rules }

// Returns why a case is refused with these events, which begin on line 3.
fn check_order(keys: [Str]) -> Text {
  refusal_with(keys.map(key => "{key}: 2026-03-20").join("\n"))
}

const request = "review requested"
const acceptance = "late request accepted"
const withdrawal = "review withdrawn"
const outcome = "review outcome sent by post"

test "a request is refused while a review is open" {
  expect check_order([request, request]) == "4: a review is already open"
  expect check_order([request, "extension until", request]) == "5: a review is already open"
  expect check_order([request, outcome, request, outcome, request]) == "accepted"
}

test "an outcome is refused while no review is open, if the case has a request anywhere" {
  stray = "no review is open (each outcome needs its own request above it)"
  expect check_order([outcome, request, outcome, outcome, request]) == "3: {stray}"
  expect check_order([request, each(outcome, withdrawal), outcome]) == "5: {stray}"
  expect check_order([outcome, "extension until", outcome]) == "accepted"
}

test "only an open review's request can be accepted, and only once" {
  expect check_order([acceptance, request]) == "3: no review is open"
  expect check_order([request, outcome, acceptance]) == "5: no review is open"
  expect check_order([request, acceptance, acceptance])
    == "5: the request has already been accepted"
  expect check_order([request, acceptance, request]) == "5: a review is already open"
  expect check_order([request, acceptance, outcome, request, acceptance]) == "accepted"
}

test "only an open review can be withdrawn" {
  expect check_order([withdrawal]) == "3: no review is open"
  expect check_order([request, each(outcome, withdrawal), withdrawal]) == "5: no review is open"
  expect check_order([request, withdrawal, acceptance]) == "5: no review is open"
  expect check_order([request, acceptance, withdrawal, request, acceptance]) == "accepted"
}

test "reviews may follow each other, but their events have to be in order" with scenarios {
  events = """
    case: Two reviews
    decision sent by email: 2026-01-12
    review requested: 2026-02-02
    review outcome sent by email: 2026-03-10
    review requested: 2026-04-09
    review outcome sent by email: 2026-05-05
    appeal received: 2026-06-05

    case: Asked twice
    decision sent by email: 2026-01-12
    review requested: 2026-01-20
    review requested: 2026-01-27
    appeal received: 2026-02-02

    case: Nothing to withdraw
    decision sent by email: 2026-01-12
    review withdrawn: 2026-01-20
    appeal received: 2026-02-02

    case: Accepted after the end
    decision sent by email: 2026-01-12
    review requested: 2026-02-16
    review outcome sent by email: 2026-03-10
    late request accepted: 2026-03-11
    appeal received: 2026-04-10

    case: Accepted twice
    decision sent by email: 2026-01-12
    review requested: 2026-02-16
    late request accepted: 2026-02-17
    late request accepted: 2026-02-18
    appeal received: 2026-04-10
    """
  printed = """
    Case Two reviews: IN TIME
      Mon 2026-01-12  Decision sent by email
      Mon 2026-01-12  Counts as delivered on the day that it was sent
      Wed 2026-02-11  End of 30 days after delivery
      Wed 2026-02-11  Deadline
      Mon 2026-02-02  Review requested 9 days before the deadline
      Tue 2026-03-10  Clock restarts: review outcome sent by email
      Tue 2026-03-10  Counts as delivered on the day that it was sent
      Fri 2026-04-10  End of 1 month after delivery
      Fri 2026-04-10  Deadline
      Thu 2026-04-09  Review requested 1 day before the deadline
      Tue 2026-05-05  Clock restarts: review outcome sent by email
      Tue 2026-05-05  Counts as delivered on the day that it was sent
      Fri 2026-06-05  End of 1 month after delivery
      Fri 2026-06-05  Deadline
      Fri 2026-06-05  Appeal received on the last day
    """
  refusals = """
    in-time: cases:12: a review is already open, so case "Asked twice" has no verdict
    in-time: cases:17: no review is open, so case "Nothing to withdraw" has no verdict
    in-time: cases:24: no review is open, so case "Accepted after the end" has no verdict
    in-time: cases:31: the request has already been accepted, so case "Accepted twice" has no verdict
    """
  expect run_on(lapsing_rules, events)
    == CommandResult { stdout: printed + "\n", stderr: refusals + "\n", exit_code: 1 }
}

test "an outcome needs its own request, unless the case records none" with scenarios {
  events = """
    case: Outcome first
    decision sent by email: 2026-03-02
    review outcome sent by email: 2026-04-10
    review requested: 2026-03-10
    appeal received: 2026-12-01

    case: Pasted twice
    decision sent by email: 2026-03-02
    review requested: 2026-04-10
    review outcome sent by email: 2026-05-10
    review outcome sent by email: 2026-05-10
    appeal received: 2026-05-20

    case: In order
    decision sent by email: 2026-03-02
    review requested: 2026-03-10
    review outcome sent by email: 2026-04-10
    appeal received: 2026-12-01

    case: No request
    decision sent by email: 2026-03-02
    review outcome sent by email: 2026-04-10
    review outcome sent by email: 2026-05-12
    appeal received: 2026-06-12
    """
  stray = "no review is open (each outcome needs its own request above it)"
  refusals = """
    in-time: cases:3: {stray}, so case "Outcome first" has no verdict
    in-time: cases:11: {stray}, so case "Pasted twice" has no verdict
    """
  ran = run_on(each(usual_rules, lapsing_rules), events)
  expect ran.stdout.lines().filter(line => line.starts_with("Case "))
    == ["Case In order: LATE", "Case No request: IN TIME"]
  expect ran.stderr == refusals + "\n" and ran.exit_code == 1
}
