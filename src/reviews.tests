// Reviews from their requests to their ends, as the command prints them.
import server/scenarios { CommandResult }
import ./helpers { lapsing_rules, run_on, usual_rules }

test "a request counts on the last day, and not a day later" with scenarios {
  events = """
    case: On the last day
    decision sent by post: 2026-03-02
    review requested: 2026-04-07
    review outcome sent by post: 2026-05-14
    appeal received: 2026-06-18

    case: A day late
    decision sent by post: 2026-03-02
    review requested: 2026-04-08
    review outcome sent by post: 2026-05-14
    appeal received: 2026-06-18
    """
  printed = """
    Case On the last day: IN TIME
      Mon 2026-03-02  Decision sent by post
      Wed 2026-03-04  Counts as delivered after 2 open days
      Fri 2026-04-03  End of 30 days after delivery
      Fri 2026-04-03    Closed: Good Friday
      Sat 2026-04-04    Closed: Saturday
      Sun 2026-04-05    Closed: Sunday
      Mon 2026-04-06    Closed: Easter Monday
      Tue 2026-04-07  Deadline, moved to the next open day
      Tue 2026-04-07  Review requested on the last day
      Thu 2026-05-14  Clock restarts: review outcome sent by post
      Sat 2026-05-16    Closed: Saturday
      Sun 2026-05-17    Closed: Sunday
      Mon 2026-05-18  Counts as delivered after 2 open days
      Thu 2026-06-18  End of 1 month after delivery
      Thu 2026-06-18  Deadline
      Thu 2026-06-18  Appeal received on the last day

    Case A day late: LATE
      Mon 2026-03-02  Decision sent by post
      Wed 2026-03-04  Counts as delivered after 2 open days
      Fri 2026-04-03  End of 30 days after delivery
      Fri 2026-04-03    Closed: Good Friday
      Sat 2026-04-04    Closed: Saturday
      Sun 2026-04-05    Closed: Sunday
      Mon 2026-04-06    Closed: Easter Monday
      Tue 2026-04-07  Deadline, moved to the next open day
      Wed 2026-04-08  Review requested 1 day after the deadline
      Thu 2026-05-14  Review outcome sent by post, with no restart as the request was late
      Thu 2026-06-18  Appeal received 72 days after the deadline
    """
  expect run_on(usual_rules, events) == CommandResult { stdout: printed + "\n" }
}

test "a review is pending only if its request counts" with scenarios {
  events = """
    case: Pending
    decision sent by email: 2026-01-12
    review requested: 2026-02-10
    extension until: 2026-02-27
    appeal received: 2026-11-02

    case: Late and unanswered
    decision sent by email: 2026-01-12
    review requested: 2026-02-12
    appeal received: 2026-02-13
    """
  printed = """
    Case Pending: IN TIME
      Mon 2026-01-12  Decision sent by email
      Mon 2026-01-12  Counts as delivered on the day that it was sent
      Wed 2026-02-11  End of 30 days after delivery
      Wed 2026-02-11  Deadline
      Tue 2026-02-10  Review requested 1 day before the deadline
      Fri 2026-02-27  Extension granted until this day
      Fri 2026-02-27  Deadline
      Mon 2026-11-02  Appeal received, with the review still pending

    Case Late and unanswered: LATE
      Mon 2026-01-12  Decision sent by email
      Mon 2026-01-12  Counts as delivered on the day that it was sent
      Wed 2026-02-11  End of 30 days after delivery
      Wed 2026-02-11  Deadline
      Thu 2026-02-12  Review requested 1 day after the deadline
      Fri 2026-02-13  Appeal received 2 days after the deadline
    """
  expect run_on(usual_rules, events) == CommandResult { stdout: printed + "\n" }
}

test "a request's date can be disputed" with scenarios {
  events = """
    case: Disputed request
    decision sent by email: 2026-01-12
    review requested: 2026-02-11 or 2026-02-12
    appeal received: 2026-05-05
    """
  printed = """
    Case Disputed request: DEPENDS ON A DISPUTED DATE
      It's in time under 1 of the 2 versions of the dates, so it can't be called late.
      The dispute over "review requested" (line 3) changes the answer:
        If Wed 2026-02-11: in time
        If Thu 2026-02-12: late

      Version 1 of 2: in time
        Taking "review requested" (line 3) as Wed 2026-02-11
        Mon 2026-01-12  Decision sent by email
        Mon 2026-01-12  Counts as delivered on the day that it was sent
        Wed 2026-02-11  End of 30 days after delivery
        Wed 2026-02-11  Deadline
        Wed 2026-02-11  Review requested on the last day
        Tue 2026-05-05  Appeal received, with the review still pending

      Version 2 of 2: late
        Taking "review requested" (line 3) as Thu 2026-02-12
        Mon 2026-01-12  Decision sent by email
        Mon 2026-01-12  Counts as delivered on the day that it was sent
        Wed 2026-02-11  End of 30 days after delivery
        Wed 2026-02-11  Deadline
        Thu 2026-02-12  Review requested 1 day after the deadline
        Tue 2026-05-05  Appeal received 83 days after the deadline
    """
  expect run_on(usual_rules, events) == CommandResult { stdout: printed + "\n" }
}

test "a late request is saved by an acceptance, or by an extension above it" with scenarios {
  events = """
    case: Accepted
    decision sent by email: 2026-01-12
    review requested: 2026-02-16
    late request accepted: 2026-02-20
    review outcome sent by email: 2026-03-10
    appeal received: 2026-04-10

    case: Extension above
    decision sent by email: 2026-01-12
    extension by: 7 days
    review requested: 2026-02-16
    review outcome sent by email: 2026-03-10
    appeal received: 2026-04-10

    case: Extension below
    decision sent by email: 2026-01-12
    review requested: 2026-02-16
    extension by: 7 days
    review outcome sent by email: 2026-03-10
    appeal received: 2026-04-10
    """
  printed = """
    Case Accepted: IN TIME
      Mon 2026-01-12  Decision sent by email
      Mon 2026-01-12  Counts as delivered on the day that it was sent
      Wed 2026-02-11  End of 30 days after delivery
      Wed 2026-02-11  Deadline
      Mon 2026-02-16  Review requested 5 days after the deadline
      Fri 2026-02-20  Late request accepted
      Tue 2026-03-10  Clock restarts: review outcome sent by email
      Tue 2026-03-10  Counts as delivered on the day that it was sent
      Fri 2026-04-10  End of 1 month after delivery
      Fri 2026-04-10  Deadline
      Fri 2026-04-10  Appeal received on the last day

    Case Extension above: IN TIME
      Mon 2026-01-12  Decision sent by email
      Mon 2026-01-12  Counts as delivered on the day that it was sent
      Wed 2026-02-11  End of 30 days after delivery
      Wed 2026-02-11  Deadline
      Wed 2026-02-18  End of an extension by 7 days
      Wed 2026-02-18  Deadline
      Mon 2026-02-16  Review requested 2 days before the deadline
      Tue 2026-03-10  Clock restarts: review outcome sent by email
      Tue 2026-03-10  Counts as delivered on the day that it was sent
      Fri 2026-04-10  End of 1 month after delivery
      Fri 2026-04-10  Deadline
      Fri 2026-04-10  Appeal received on the last day

    Case Extension below: LATE
      Mon 2026-01-12  Decision sent by email
      Mon 2026-01-12  Counts as delivered on the day that it was sent
      Wed 2026-02-11  End of 30 days after delivery
      Wed 2026-02-11  Deadline
      Mon 2026-02-16  Review requested 5 days after the deadline
      Wed 2026-02-18  End of an extension by 7 days
      Wed 2026-02-18  Deadline
      Tue 2026-03-10  Review outcome sent by email, with no restart as the request was late
      Fri 2026-04-10  Appeal received 51 days after the deadline
    """
  expect run_on(usual_rules, events) == CommandResult { stdout: printed + "\n" }
}

// Returns the rows below the decision's, whose deadline is Wednesday 2026-02-11.
fn rows_after_decision(rules: Str, events: Str) -> Text {
  ran = run_on(rules, "case: A\ndecision sent by email: 2026-01-12\n{events}")
  rows = ran.stdout.cut_text("Wed 2026-02-11  Deadline\n").1 else panic("it has a verdict")
  rows.lines().map(row => row.trim()).join("\n")
}

test "an acceptance is shown with its own request, and helps no other" with scenarios {
  events = """
    review requested: 2026-02-16
    review outcome sent by email: 2026-02-17
    review requested: 2026-02-18
    extension until: 2026-02-27
    late request accepted: 2026-03-02
    appeal received: 2026-06-01
    """
  expect rows_after_decision(usual_rules, events) == """
    Mon 2026-02-16  Review requested 5 days after the deadline
    Tue 2026-02-17  Review outcome sent by email, with no restart as the request was late
    Wed 2026-02-18  Review requested 7 days after the deadline
    Mon 2026-03-02  Late request accepted
    Fri 2026-02-27  Extension granted until this day
    Fri 2026-02-27  Deadline
    Mon 2026-06-01  Appeal received, with the review still pending
    """
}

test "a withdrawal restarts the clock on its own day, unless the request was late" with scenarios {
  events = """
    review requested: 2026-02-11
    review withdrawn: 2026-02-14
    review requested: 2026-02-19
    review withdrawn: 2026-02-20
    appeal received: 2026-02-23
    """
  expect rows_after_decision(usual_rules.replace("1 month", "3 open days"), events) == """
    Wed 2026-02-11  Review requested on the last day
    Sat 2026-02-14  Clock restarts: review withdrawn
    Sun 2026-02-15    Closed: Sunday
    Wed 2026-02-18  End of 3 open days after the review's end
    Wed 2026-02-18  Deadline
    Thu 2026-02-19  Review requested 1 day after the deadline
    Fri 2026-02-20  Review withdrawn, with no restart as the request was late
    Mon 2026-02-23  Appeal received 5 days after the deadline
    """
}

test "a review lapses only if no end is recorded" with scenarios {
  events = """
    case: Lapsed
    decision sent by email: 2026-01-12
    review requested: 2026-01-28
    appeal received: 2026-04-15

    case: Accepted, lapsed and extended
    decision sent by email: 2026-01-12
    review requested: 2026-02-16
    late request accepted: 2026-02-24
    extension by: 14 days
    appeal received: 2026-05-25

    case: Slow outcome
    decision sent by email: 2026-01-12
    review requested: 2026-01-28
    review outcome sent by email: 2026-06-01
    appeal received: 2026-07-01
    """
  printed = """
    Case Lapsed: LATE
      Mon 2026-01-12  Decision sent by email
      Mon 2026-01-12  Counts as delivered on the day that it was sent
      Wed 2026-02-11  End of 30 days after delivery
      Wed 2026-02-11  Deadline
      Wed 2026-01-28  Review requested 14 days before the deadline
      Sat 2026-03-14  Clock restarts: review lapsed after 45 days
      Tue 2026-04-14  End of 1 month after the review's end
      Tue 2026-04-14  Deadline
      Wed 2026-04-15  Appeal received 1 day after the deadline

    Case Accepted, lapsed and extended: IN TIME
      Mon 2026-01-12  Decision sent by email
      Mon 2026-01-12  Counts as delivered on the day that it was sent
      Wed 2026-02-11  End of 30 days after delivery
      Wed 2026-02-11  Deadline
      Mon 2026-02-16  Review requested 5 days after the deadline
      Tue 2026-02-24  Late request accepted
      Fri 2026-04-10  Clock restarts: review lapsed after 45 days
      Sun 2026-05-10  End of 1 month after the review's end
      Sun 2026-05-10    Closed: Sunday
      Mon 2026-05-11  Deadline, moved to the next open day
      Mon 2026-05-25  End of an extension by 14 days
      Mon 2026-05-25  Deadline
      Mon 2026-05-25  Appeal received on the last day

    Case Slow outcome: IN TIME
      Mon 2026-01-12  Decision sent by email
      Mon 2026-01-12  Counts as delivered on the day that it was sent
      Wed 2026-02-11  End of 30 days after delivery
      Wed 2026-02-11  Deadline
      Wed 2026-01-28  Review requested 14 days before the deadline
      Mon 2026-06-01  Clock restarts: review outcome sent by email
      Mon 2026-06-01  Counts as delivered on the day that it was sent
      Wed 2026-07-01  End of 1 month after delivery
      Wed 2026-07-01  Deadline
      Wed 2026-07-01  Appeal received on the last day
    """
  expect run_on(lapsing_rules, events) == CommandResult { stdout: printed + "\n" }
}

const strict_rules = """
  time to appeal: 30 days
  time after review: 14 days
  review lapses after: 5 open days
  day one: the day of delivery
  closed on: Saturday, Sunday
  delivery by email: same day
  """

test "day one applies to the time after a review's end, but not to its lapse" with scenarios {
  events = """
    case: Withdrawn
    decision sent by email: 2026-03-02
    review requested: 2026-03-30
    review withdrawn: 2026-04-08
    appeal received: 2026-04-21

    case: Withdrawn early
    decision sent by email: 2026-03-02
    review requested: 2026-03-04
    review withdrawn: 2026-03-03
    appeal received: 2026-03-31

    case: Late and withdrawn
    decision sent by email: 2026-03-02
    review requested: 2026-04-01
    review withdrawn: 2026-04-08
    appeal received: 2026-04-21

    case: Lapsed over Easter
    decision sent by email: 2026-03-02
    review requested: 2026-03-31
    appeal received: 2026-04-23
    """
  printed = """
    Case Withdrawn: IN TIME
      Mon 2026-03-02  Decision sent by email
      Mon 2026-03-02  Counts as delivered on the day that it was sent
      Tue 2026-03-31  End of 30 days starting with the day of delivery
      Tue 2026-03-31  Deadline
      Mon 2026-03-30  Review requested 1 day before the deadline
      Wed 2026-04-08  Clock restarts: review withdrawn
      Tue 2026-04-21  End of 14 days starting with the review's end
      Tue 2026-04-21  Deadline
      Tue 2026-04-21  Appeal received on the last day

    Case Withdrawn early: IN TIME
      Check the dates: a review is dated before its request.
      Mon 2026-03-02  Decision sent by email
      Mon 2026-03-02  Counts as delivered on the day that it was sent
      Tue 2026-03-31  End of 30 days starting with the day of delivery
      Tue 2026-03-31  Deadline
      Wed 2026-03-04  Review requested 27 days before the deadline
      Tue 2026-03-03  Clock restarts: review withdrawn
      Mon 2026-03-16  End of 14 days starting with the review's end
      Tue 2026-03-31  Deadline unchanged, as it was already later
      Tue 2026-03-31  Appeal received on the last day

    Case Late and withdrawn: LATE
      Mon 2026-03-02  Decision sent by email
      Mon 2026-03-02  Counts as delivered on the day that it was sent
      Tue 2026-03-31  End of 30 days starting with the day of delivery
      Tue 2026-03-31  Deadline
      Wed 2026-04-01  Review requested 1 day after the deadline
      Wed 2026-04-08  Review withdrawn, with no restart as the request was late
      Tue 2026-04-21  Appeal received 21 days after the deadline

    Case Lapsed over Easter: LATE
      Mon 2026-03-02  Decision sent by email
      Mon 2026-03-02  Counts as delivered on the day that it was sent
      Tue 2026-03-31  End of 30 days starting with the day of delivery
      Tue 2026-03-31  Deadline
      Tue 2026-03-31  Review requested on the last day
      Fri 2026-04-03    Closed: Good Friday
      Sat 2026-04-04    Closed: Saturday
      Sun 2026-04-05    Closed: Sunday
      Mon 2026-04-06    Closed: Easter Monday
      Thu 2026-04-09  Clock restarts: review lapsed after 5 open days
      Wed 2026-04-22  End of 14 days starting with the review's end
      Wed 2026-04-22  Deadline
      Thu 2026-04-23  Appeal received 1 day after the deadline
    """
  expect run_on(strict_rules, events) == CommandResult { stdout: printed + "\n" }
}

test "an acceptance puts off the lapse even if the request was in time" with scenarios {
  events = """
    review requested: 2026-02-02
    extension by: 7 days
    late request accepted: 2026-02-24
    appeal received: 2026-05-18
    """
  expect rows_after_decision(lapsing_rules, events) == """
    Mon 2026-02-02  Review requested 9 days before the deadline
    Tue 2026-02-24  Late request accepted
    Fri 2026-04-10  Clock restarts: review lapsed after 45 days
    Sun 2026-05-10  End of 1 month after the review's end
    Sun 2026-05-10    Closed: Sunday
    Mon 2026-05-11  Deadline, moved to the next open day
    Mon 2026-05-18  End of an extension by 7 days
    Mon 2026-05-18  Deadline
    Mon 2026-05-18  Appeal received on the last day
    """
}

test "a review at the calendar's end is refused only if it has to be counted" with scenarios {
  end = each("", "review withdrawn: 9999-12-31", "review outcome sent by post: 9999-12-31")
  late = """
    case: A
    decision sent by email: 2026-01-12
    appeal received: 2026-02-12
    review requested: 9999-12-30

    """
  expect run_on(lapsing_rules, late + end).stdout.starts_with("Case A: LATE\n")
  expect run_on(lapsing_rules, "{late}late request accepted: 9999-12-30\n{end}") == CommandResult {
    exit_code: 1,
    stderr: "in-time: cases:1: the counting runs past the year 9999, so case \"A\" has no verdict\n",
  }
}
