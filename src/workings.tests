import server/scenarios { CommandResult }
import ./helpers { case_of, easter_and_recess, run_on, usual_rules, usual_tribunal }
import ./verdicts

fn shown(events: Str, rules: Tribunal = usual_tribunal()) -> Text {
  rows(rules, verdicts.decide(rules, case_of(events)).trials[0].count).join("\n")
}

test "each closed day that's passed over is named" {
  expect shown("decision sent by post: 2026-04-01\nappeal received: 2026-05-05") == """
    Wed 2026-04-01  Decision sent by post
    Fri 2026-04-03    Closed: Good Friday
    Sat 2026-04-04    Closed: Saturday
    Sun 2026-04-05    Closed: Sunday
    Mon 2026-04-06    Closed: Easter Monday
    Tue 2026-04-07  Counts as delivered after 2 open days
    Thu 2026-05-07  End of 30 days after delivery
    Thu 2026-05-07  Deadline
    Tue 2026-05-05  Appeal received 2 days before the deadline
    """
}

test "a delivery and a deadline that move say so" {
  strict = Tribunal {
    ..usual_tribunal(),
    day_one: :same_day,
    time_to_appeal: Period { amount: 7, unit: :days },
  }

  expect shown("decision sent by courier: 2026-03-05\nappeal received: 2026-03-16", strict) == """
    Thu 2026-03-05  Decision sent by courier
    Sun 2026-03-08  Would count as delivered after 3 days
    Sun 2026-03-08    Closed: Sunday
    Mon 2026-03-09  Counts as delivered on the next open day
    Sun 2026-03-15  End of 7 days starting with the day of delivery
    Sun 2026-03-15    Closed: Sunday
    Mon 2026-03-16  Deadline, moved to the next open day
    Mon 2026-03-16  Appeal received on the last day
    """
}

test "an outcome is counted below the decision" {
  events = """
    decision sent by email: 2026-03-02
    review outcome sent by post: 2026-03-16
    appeal received: 2026-04-21
    """
  expect shown(events) == """
    Mon 2026-03-02  Decision sent by email
    Mon 2026-03-02  Counts as delivered on the day that it was sent
    Wed 2026-04-01  End of 30 days after delivery
    Wed 2026-04-01  Deadline
    Mon 2026-03-16  Clock restarts: review outcome sent by post
    Wed 2026-03-18  Counts as delivered after 2 open days
    Sat 2026-04-18  End of 1 month after delivery
    Sat 2026-04-18    Closed: Saturday
    Sun 2026-04-19    Closed: Sunday
    Mon 2026-04-20  Deadline, moved to the next open day
    Tue 2026-04-21  Appeal received 1 day after the deadline
    """
}

test "extensions are shown, even one that gives no time" {
  events = """
    decision sent by email: 2026-03-02
    extension until: 2026-03-31
    extension by: 2 open days
    appeal received: 2026-04-07
    """
  expect shown(events) == """
    Mon 2026-03-02  Decision sent by email
    Mon 2026-03-02  Counts as delivered on the day that it was sent
    Wed 2026-04-01  End of 30 days after delivery
    Wed 2026-04-01  Deadline
    Tue 2026-03-31  Extension granted until this day
    Wed 2026-04-01  Deadline unchanged, as it was already later
    Fri 2026-04-03    Closed: Good Friday
    Sat 2026-04-04    Closed: Saturday
    Sun 2026-04-05    Closed: Sunday
    Mon 2026-04-06    Closed: Easter Monday
    Tue 2026-04-07  End of an extension by 2 open days
    Tue 2026-04-07  Deadline
    Tue 2026-04-07  Appeal received on the last day
    """
}

test "a month may be cut short, or start after a delivery that waits out a recess" with scenarios {
  rules = usual_rules.replace("30 days", "1 month")
  events = """
    case: TC/41
    decision sent by email: 2026-01-31
    appeal received: 2026-03-02

    case: TC/42
    decision sent by courier: 2026-12-28
    appeal received: 2027-02-04
    """
  printed = """
    Case TC/41: IN TIME
      Sat 2026-01-31  Decision sent by email
      Sat 2026-01-31  Counts as delivered on the day that it was sent
      Sat 2026-02-28  End of 1 month after delivery
      Sat 2026-02-28    Closed: Saturday
      Sun 2026-03-01    Closed: Sunday
      Mon 2026-03-02  Deadline, moved to the next open day
      Mon 2026-03-02  Appeal received on the last day

    Case TC/42: IN TIME
      Mon 2026-12-28  Decision sent by courier
      Thu 2026-12-31  Would count as delivered after 3 days
      Thu 2026-12-31    Closed: Winter recess
      Fri 2027-01-01    Closed: Winter recess
      Sat 2027-01-02    Closed: Saturday
      Sun 2027-01-03    Closed: Sunday
      Mon 2027-01-04  Counts as delivered on the next open day
      Thu 2027-02-04  End of 1 month after delivery
      Thu 2027-02-04  Deadline
      Thu 2027-02-04  Appeal received on the last day
    """
  expect run_on(rules, events, closures: easter_and_recess)
    == CommandResult { stdout: printed + "\n" }
}

test "a month that starts with the day of delivery may end with a calendar month" with scenarios {
  rules = """
    time to appeal: 1 month
    day one: the day of delivery
    closed on: none
    delivery by post: 2 open days
    delivery by email: same day
    delivery by courier: 3 days, or the next open day
    """
  events = """
    case: TC/43
    decision sent by email: 2026-03-01
    appeal received: 2026-04-01

    case: TC/44
    decision sent by email: 2026-01-29
    appeal received: 2026-02-28
    """
  printed = """
    Case TC/43: LATE
      Sun 2026-03-01  Decision sent by email
      Sun 2026-03-01  Counts as delivered on the day that it was sent
      Tue 2026-03-31  End of 1 month starting with the day of delivery
      Tue 2026-03-31  Deadline
      Wed 2026-04-01  Appeal received 1 day after the deadline

    Case TC/44: IN TIME
      Thu 2026-01-29  Decision sent by email
      Thu 2026-01-29  Counts as delivered on the day that it was sent
      Sat 2026-02-28  End of 1 month starting with the day of delivery
      Sat 2026-02-28  Deadline
      Sat 2026-02-28  Appeal received on the last day
    """
  expect run_on(rules, events, closures: easter_and_recess)
    == CommandResult { stdout: printed + "\n" }
}
