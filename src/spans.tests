// Dates that are known only within a span, as the command prints them.
import server/scenarios { CommandResult }
import ./helpers { easter_and_recess, lapsing_rules, run_on, usual_rules }

test "a span's first and last days are shown, each with its source" with scenarios {
  events = """
    case: TC/1
    decision sent by post: 2026-03-02 to 2026-03-10 (mailroom log)
    appeal received: 2026-04-08
    """
  printed = """
    Case TC/1: DEPENDS ON A DISPUTED DATE
      It's in time under 1 of the 2 versions of the dates, so it can't be called late.
      The dispute over "decision sent by post" (line 2) changes the answer:
        If Mon 2026-03-02, the span's first day (mailroom log): late
        If Tue 2026-03-10, the span's last day (mailroom log): in time

      Version 1 of 2: late
        Taking "decision sent by post" (line 2) as Mon 2026-03-02, the span's first day (mailroom log)
        Mon 2026-03-02  Decision sent by post
        Wed 2026-03-04  Counts as delivered after 2 open days
        Fri 2026-04-03  End of 30 days after delivery
        Fri 2026-04-03    Closed: Good Friday
        Sat 2026-04-04    Closed: Saturday
        Sun 2026-04-05    Closed: Sunday
        Mon 2026-04-06    Closed: Easter Monday
        Tue 2026-04-07  Deadline, moved to the next open day
        Wed 2026-04-08  Appeal received 1 day after the deadline

      Version 2 of 2: in time
        Taking "decision sent by post" (line 2) as Tue 2026-03-10, the span's last day (mailroom log)
        Tue 2026-03-10  Decision sent by post
        Thu 2026-03-12  Counts as delivered after 2 open days
        Sat 2026-04-11  End of 30 days after delivery
        Sat 2026-04-11    Closed: Saturday
        Sun 2026-04-12    Closed: Sunday
        Mon 2026-04-13  Deadline, moved to the next open day
        Wed 2026-04-08  Appeal received 5 days before the deadline
    """
  expect run_on(usual_rules, events) == CommandResult { stdout: printed + "\n" }
}

test "a span whose days all agree gives a plain verdict" with scenarios {
  events = """
    case: TC/2
    decision sent by email: 2026-03-04
    appeal received: 2026-04-03 to 2026-04-07 (drop box)

    case: TC/3
    decision sent by email: 2026-03-02
    appeal received: 2026-04-03 to 2026-04-07
    """
  printed = """
    Case TC/2: IN TIME
      It's in time under each of the 2 versions of the dates.
      The dispute over "appeal received" (line 3) doesn't change the answer.

      Version 1 of 2: in time
        Taking "appeal received" (line 3) as Fri 2026-04-03, the span's first day (drop box)
        Wed 2026-03-04  Decision sent by email
        Wed 2026-03-04  Counts as delivered on the day that it was sent
        Fri 2026-04-03  End of 30 days after delivery
        Fri 2026-04-03    Closed: Good Friday
        Sat 2026-04-04    Closed: Saturday
        Sun 2026-04-05    Closed: Sunday
        Mon 2026-04-06    Closed: Easter Monday
        Tue 2026-04-07  Deadline, moved to the next open day
        Fri 2026-04-03  Appeal received 4 days before the deadline

      Version 2 of 2: in time
        Taking "appeal received" (line 3) as Tue 2026-04-07, the span's last day (drop box)
        Wed 2026-03-04  Decision sent by email
        Wed 2026-03-04  Counts as delivered on the day that it was sent
        Fri 2026-04-03  End of 30 days after delivery
        Fri 2026-04-03    Closed: Good Friday
        Sat 2026-04-04    Closed: Saturday
        Sun 2026-04-05    Closed: Sunday
        Mon 2026-04-06    Closed: Easter Monday
        Tue 2026-04-07  Deadline, moved to the next open day
        Tue 2026-04-07  Appeal received on the last day

    Case TC/3: LATE
      It's late under each of the 2 versions of the dates.
      The dispute over "appeal received" (line 7) doesn't change the answer.

      Version 1 of 2: late
        Taking "appeal received" (line 7) as Fri 2026-04-03, the span's first day
        Mon 2026-03-02  Decision sent by email
        Mon 2026-03-02  Counts as delivered on the day that it was sent
        Wed 2026-04-01  End of 30 days after delivery
        Wed 2026-04-01  Deadline
        Fri 2026-04-03  Appeal received 2 days after the deadline

      Version 2 of 2: late
        Taking "appeal received" (line 7) as Tue 2026-04-07, the span's last day
        Mon 2026-03-02  Decision sent by email
        Mon 2026-03-02  Counts as delivered on the day that it was sent
        Wed 2026-04-01  End of 30 days after delivery
        Wed 2026-04-01  Deadline
        Tue 2026-04-07  Appeal received 6 days after the deadline
    """
  expect run_on(usual_rules, events) == CommandResult { stdout: printed + "\n" }
}

test "a case may have a span on one line, and or on another" with scenarios {
  events = """
    case: TC/4
    decision sent by email: 2026-03-02
    review requested: 2026-03-13 to 2026-03-16
    review outcome sent by email: 2026-05-12
    appeal received: 2026-06-12 or 2026-06-15
    """
  printed = """
    Case TC/4: DEPENDS ON A DISPUTED DATE
      It's in time under 2 of the 4 versions of the dates, so it can't be called late.
      The dispute over "review requested" (line 3) doesn't change the answer.
      The dispute over "appeal received" (line 5) changes the answer:
        If Fri 2026-06-12: in time
        If Mon 2026-06-15: late

      Version 1 of 4: in time
        Taking "review requested" (line 3) as Fri 2026-03-13, the span's first day
        Taking "appeal received" (line 5) as Fri 2026-06-12
        Mon 2026-03-02  Decision sent by email
        Mon 2026-03-02  Counts as delivered on the day that it was sent
        Wed 2026-04-01  End of 30 days after delivery
        Wed 2026-04-01  Deadline
        Fri 2026-03-13  Review requested 19 days before the deadline
        Tue 2026-05-12  Clock restarts: review outcome sent by email
        Tue 2026-05-12  Counts as delivered on the day that it was sent
        Fri 2026-06-12  End of 1 month after delivery
        Fri 2026-06-12  Deadline
        Fri 2026-06-12  Appeal received on the last day

      Version 2 of 4: late
        Taking "review requested" (line 3) as Fri 2026-03-13, the span's first day
        Taking "appeal received" (line 5) as Mon 2026-06-15
        Mon 2026-03-02  Decision sent by email
        Mon 2026-03-02  Counts as delivered on the day that it was sent
        Wed 2026-04-01  End of 30 days after delivery
        Wed 2026-04-01  Deadline
        Fri 2026-03-13  Review requested 19 days before the deadline
        Tue 2026-05-12  Clock restarts: review outcome sent by email
        Tue 2026-05-12  Counts as delivered on the day that it was sent
        Fri 2026-06-12  End of 1 month after delivery
        Fri 2026-06-12  Deadline
        Mon 2026-06-15  Appeal received 3 days after the deadline

      Version 3 of 4: in time
        Taking "review requested" (line 3) as Mon 2026-03-16, the span's last day
        Taking "appeal received" (line 5) as Fri 2026-06-12
        Mon 2026-03-02  Decision sent by email
        Mon 2026-03-02  Counts as delivered on the day that it was sent
        Wed 2026-04-01  End of 30 days after delivery
        Wed 2026-04-01  Deadline
        Mon 2026-03-16  Review requested 16 days before the deadline
        Tue 2026-05-12  Clock restarts: review outcome sent by email
        Tue 2026-05-12  Counts as delivered on the day that it was sent
        Fri 2026-06-12  End of 1 month after delivery
        Fri 2026-06-12  Deadline
        Fri 2026-06-12  Appeal received on the last day

      Version 4 of 4: late
        Taking "review requested" (line 3) as Mon 2026-03-16, the span's last day
        Taking "appeal received" (line 5) as Mon 2026-06-15
        Mon 2026-03-02  Decision sent by email
        Mon 2026-03-02  Counts as delivered on the day that it was sent
        Wed 2026-04-01  End of 30 days after delivery
        Wed 2026-04-01  Deadline
        Mon 2026-03-16  Review requested 16 days before the deadline
        Tue 2026-05-12  Clock restarts: review outcome sent by email
        Tue 2026-05-12  Counts as delivered on the day that it was sent
        Fri 2026-06-12  End of 1 month after delivery
        Fri 2026-06-12  Deadline
        Mon 2026-06-15  Appeal received 3 days after the deadline
    """
  expect run_on(usual_rules, events) == CommandResult { stdout: printed + "\n" }
}

test "a span of one day is reported as that date" with scenarios {
  events = """
    case: TC/5
    decision sent by email: 2026-03-02 to 2026-03-02
    appeal received: 2026-04-01
    """
  printed = """
    Case TC/5: IN TIME
      Mon 2026-03-02  Decision sent by email
      Mon 2026-03-02  Counts as delivered on the day that it was sent
      Wed 2026-04-01  End of 30 days after delivery
      Wed 2026-04-01  Deadline
      Wed 2026-04-01  Appeal received on the last day
    """
  expect run_on(usual_rules, events) == CommandResult { stdout: printed + "\n" }
}

test "a span may have 90 days" with scenarios {
  events = """
    case: TC/6
    decision sent by email: 2026-01-01 to 2026-03-31
    appeal received: 2026-05-01
    """
  printed = """
    Case TC/6: LATE
      It's late under each of the 2 versions of the dates.
      The dispute over "decision sent by email" (line 2) doesn't change the answer.

      Version 1 of 2: late
        Taking "decision sent by email" (line 2) as Thu 2026-01-01, the span's first day
        Thu 2026-01-01  Decision sent by email
        Thu 2026-01-01  Counts as delivered on the day that it was sent
        Sat 2026-01-31  End of 30 days after delivery
        Sat 2026-01-31    Closed: Saturday
        Sun 2026-02-01    Closed: Sunday
        Mon 2026-02-02  Deadline, moved to the next open day
        Fri 2026-05-01  Appeal received 88 days after the deadline

      Version 2 of 2: late
        Taking "decision sent by email" (line 2) as Tue 2026-03-31, the span's last day
        Tue 2026-03-31  Decision sent by email
        Tue 2026-03-31  Counts as delivered on the day that it was sent
        Thu 2026-04-30  End of 30 days after delivery
        Thu 2026-04-30  Deadline
        Fri 2026-05-01  Appeal received 1 day after the deadline
    """
  expect run_on(usual_rules, events) == CommandResult { stdout: printed + "\n" }
}

test "a span that's written wrongly is refused, and the other cases are decided" with scenarios {
  events = """
    case: TC/7
    decision sent by email: 2026-03-06 to 2026-03-02
    appeal received: 2026-04-01

    case: TC/8
    decision sent by email: 2026-01-01 to 2026-04-01
    appeal received: 2026-04-01

    case: TC/9
    decision sent by email: 2026-02-23 to 2026-02-30
    appeal received: 2026-04-01

    case: TC/10
    decision sent by email: 2026-03-02 to 2026-03-06 or 2026-03-10
    appeal received: 2026-04-01

    case: TC/11
    decision sent by email: 2026-03-02 (log) to 2026-03-06
    appeal received: 2026-04-01

    case: TC/12
    decision sent by email: 2026-03-02 to 2026-03-04 to 2026-03-06
    appeal received: 2026-04-01

    case: TC/13
    decision sent by email: 2026-03-02 to
    appeal received: 2026-04-01

    case: TC/14
    decision sent by email: 2026-03-02
    appeal received: 2026-04-01 to 2026-04-02
    """
  printed = """
    Case TC/14: DEPENDS ON A DISPUTED DATE
      It's in time under 1 of the 2 versions of the dates, so it can't be called late.
      The dispute over "appeal received" (line 31) changes the answer:
        If Wed 2026-04-01, the span's first day: in time
        If Thu 2026-04-02, the span's last day: late

      Version 1 of 2: in time
        Taking "appeal received" (line 31) as Wed 2026-04-01, the span's first day
        Mon 2026-03-02  Decision sent by email
        Mon 2026-03-02  Counts as delivered on the day that it was sent
        Wed 2026-04-01  End of 30 days after delivery
        Wed 2026-04-01  Deadline
        Wed 2026-04-01  Appeal received on the last day

      Version 2 of 2: late
        Taking "appeal received" (line 31) as Thu 2026-04-02, the span's last day
        Mon 2026-03-02  Decision sent by email
        Mon 2026-03-02  Counts as delivered on the day that it was sent
        Wed 2026-04-01  End of 30 days after delivery
        Wed 2026-04-01  Deadline
        Thu 2026-04-02  Appeal received 1 day after the deadline
    """
  refusals = """
    in-time: cases:2: the span ends before it begins, so case "TC/7" has no verdict
    in-time: cases:6: the span has 91 days, and the most allowed is 90, so case "TC/8" has no verdict
    in-time: cases:10: "2026-02-30" isn't a real date in the form YYYY-MM-DD, so case "TC/9" has no verdict
    in-time: cases:14: a span can't be joined to another version by "or", so case "TC/10" has no verdict
    in-time: cases:18: a span's source goes after its last day, so case "TC/11" has no verdict
    in-time: cases:22: the span has a second "to", so case "TC/12" has no verdict
    in-time: cases:26: the span has no last day, so case "TC/13" has no verdict
    """
  expect run_on(usual_rules, events)
    == CommandResult { stdout: printed + "\n", stderr: refusals + "\n", exit_code: 1 }
}

// The lines of a case's report, without the rows of its counting.
fn outline(events: Str) -> Text {
  printed = run_on(lapsing_rules, "case: A\n{events}").stdout
  printed.lines()
    .filter(line => not line.is_blank() and not line.trim()[4..].starts_with("2026-"))
    .join("\n")
}

// The request had to arrive by 04-01. One on 03-20 lapses too soon, and one on 04-10 is late.
test "an appeal that only a day inside a span saves isn't called late" with scenarios {
  events = """
    decision sent by email: 2026-03-02
    review requested: 2026-03-20 to 2026-04-10 (drop box)
    appeal received: 2026-06-16
    """
  expect outline(events) == """
    Case A: DEPENDS ON A DISPUTED DATE
      It's in time under 1 of the 3 versions of the dates, so it can't be called late.
      The dispute over "review requested" (line 3) changes the answer:
        If Fri 2026-03-20, the span's first day (drop box): late
        If Wed 2026-04-01, a day inside the span (drop box): in time
        If Fri 2026-04-10, the span's last day (drop box): late
      Version 1 of 3: late
        Taking "review requested" (line 3) as Fri 2026-03-20, the span's first day (drop box)
      Version 2 of 3: in time
        Taking "review requested" (line 3) as Wed 2026-04-01, a day inside the span (drop box)
      Version 3 of 3: late
        Taking "review requested" (line 3) as Fri 2026-04-10, the span's last day (drop box)
    """
  expect outline(events.replace("06-16", "06-17"))
    .starts_with("Case A: LATE\n  It's late under each of the 2 versions of the dates.\n")
}

test "only the span that needs it shows a day inside it" with scenarios {
  events = """
    decision sent by email: 2026-02-23 to 2026-03-02
    review requested: 2026-03-20 to 2026-04-10
    appeal received: 2026-06-10 to 2026-06-30
    """
  expect outline(events).cut_text("\n  Version").0 == """
    Case A: DEPENDS ON A DISPUTED DATE
      It's in time under 1 of the 12 versions of the dates, so it can't be called late.
      The dispute over "decision sent by email" (line 2) changes the answer:
        If Mon 2026-02-23, the span's first day: late
        If Mon 2026-03-02, the span's last day: it depends on the other dates
      The dispute over "review requested" (line 3) changes the answer:
        If Fri 2026-03-20, the span's first day: late
        If Thu 2026-03-26, a day inside the span: it depends on the other dates
        If Fri 2026-04-10, the span's last day: late
      The dispute over "appeal received" (line 4) changes the answer:
        If Wed 2026-06-10, the span's first day: it depends on the other dates
        If Tue 2026-06-30, the span's last day: late
    """
}

// The deadline is 04-01 or 04-02, so the decision's date only matters to an appeal on 04-02.
test "I'm told of a dispute that only matters on a day inside another date's span" with scenarios {
  events = """
    decision sent by email: 2026-03-02 or 2026-03-03
    appeal received: 2026-04-01 to 2026-04-03
    """
  expect outline(events).cut_text("\n  Version").0 == """
    Case A: DEPENDS ON A DISPUTED DATE
      It's in time under 2 of the 4 versions of the dates, so it can't be called late.
      The dispute over "decision sent by email" (line 2) changes the answer:
        If Mon 2026-03-02: it depends on the other dates
        If Tue 2026-03-03: it depends on the other dates
      The dispute over "appeal received" (line 3) changes the answer:
        If Wed 2026-04-01, the span's first day: in time
        If Fri 2026-04-03, the span's last day: late
    """
}

test "a version isn't said to be late while a day that isn't shown would save it" with scenarios {
  events = """
    decision sent by email: 2026-03-02
    review requested: 2026-03-20 to 2026-04-10
    appeal received: 2026-06-01 or 2026-06-16
    """
  printed = outline(events)
  expect printed.contains("If Tue 2026-06-16: it depends on the other dates\n")
  expect printed.contains("in time under 1 of the 4 versions")
}

test "a day inside a span is counted in full when it's shown" with scenarios {
  events = """
    case: TC/45
    decision sent by email: 2026-03-02
    review requested: 2026-03-20 to 2026-04-10 (drop box)
    appeal received: 2026-06-16
    """
  printed = """
    Case TC/45: DEPENDS ON A DISPUTED DATE
      It's in time under 1 of the 3 versions of the dates, so it can't be called late.
      The dispute over "review requested" (line 3) changes the answer:
        If Fri 2026-03-20, the span's first day (drop box): late
        If Wed 2026-04-01, a day inside the span (drop box): in time
        If Fri 2026-04-10, the span's last day (drop box): late

      Version 1 of 3: late
        Taking "review requested" (line 3) as Fri 2026-03-20, the span's first day (drop box)
        Mon 2026-03-02  Decision sent by email
        Mon 2026-03-02  Counts as delivered on the day that it was sent
        Wed 2026-04-01  End of 30 days after delivery
        Wed 2026-04-01  Deadline
        Fri 2026-03-20  Review requested 12 days before the deadline
        Mon 2026-05-04  Clock restarts: review lapsed after 45 days
        Thu 2026-06-04  End of 1 month after the review's end
        Thu 2026-06-04  Deadline
        Tue 2026-06-16  Appeal received 12 days after the deadline

      Version 2 of 3: in time
        Taking "review requested" (line 3) as Wed 2026-04-01, a day inside the span (drop box)
        Mon 2026-03-02  Decision sent by email
        Mon 2026-03-02  Counts as delivered on the day that it was sent
        Wed 2026-04-01  End of 30 days after delivery
        Wed 2026-04-01  Deadline
        Wed 2026-04-01  Review requested on the last day
        Sat 2026-05-16  Clock restarts: review lapsed after 45 days
        Tue 2026-06-16  End of 1 month after the review's end
        Tue 2026-06-16  Deadline
        Tue 2026-06-16  Appeal received on the last day

      Version 3 of 3: late
        Taking "review requested" (line 3) as Fri 2026-04-10, the span's last day (drop box)
        Mon 2026-03-02  Decision sent by email
        Mon 2026-03-02  Counts as delivered on the day that it was sent
        Wed 2026-04-01  End of 30 days after delivery
        Wed 2026-04-01  Deadline
        Fri 2026-04-10  Review requested 9 days after the deadline
        Tue 2026-06-16  Appeal received 76 days after the deadline
    """
  expect run_on(lapsing_rules, events, closures: easter_and_recess)
    == CommandResult { stdout: printed + "\n" }
}
