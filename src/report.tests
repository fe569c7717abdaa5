import server/scenarios { CommandResult }
import ./helpers { case_of, easter_and_recess, run_on, usual_rules, usual_tribunal }

fn report_on(events: Str) -> Text {
  case = case_of(events)
  write(usual_tribunal(), case, verdicts.decide(usual_tribunal(), case))
}

const disputed_decision = "decision sent by email: 2026-03-02 (log) or 2026-03-03\n"

test "each version is counted in full" {
  expect report_on("{disputed_decision}appeal received: 2026-04-02") == """
    Case A: DEPENDS ON A DISPUTED DATE
      It's in time under 1 of the 2 versions of the dates, so it can't be called late.
      The dispute over "decision sent by email" (line 2) changes the answer:
        If Mon 2026-03-02 (log): late
        If Tue 2026-03-03: in time

      Version 1 of 2: late
        Taking "decision sent by email" (line 2) as Mon 2026-03-02 (log)
        Mon 2026-03-02  Decision sent by email
        Mon 2026-03-02  Counts as delivered on the day that it was sent
        Wed 2026-04-01  End of 30 days after delivery
        Wed 2026-04-01  Deadline
        Thu 2026-04-02  Appeal received 1 day after the deadline

      Version 2 of 2: in time
        Taking "decision sent by email" (line 2) as Tue 2026-03-03
        Tue 2026-03-03  Decision sent by email
        Tue 2026-03-03  Counts as delivered on the day that it was sent
        Thu 2026-04-02  End of 30 days after delivery
        Thu 2026-04-02  Deadline
        Thu 2026-04-02  Appeal received on the last day

    """
}

test "versions that agree give a plain verdict" {
  expect report_on("{disputed_decision}appeal received: 2026-04-01")
    .starts_with("Case A: IN TIME\n  It's in time under each of the 2 versions of the dates.\n")
  expect report_on("{disputed_decision}appeal received: 2026-04-03")
    .starts_with("Case A: LATE\n  It's late under each of the 2 versions of the dates.\n")
}

test "each dispute is said to matter, or not to" {
  events = """
    extension until: 2026-03-10 or 2026-03-11
    appeal received: 2026-04-02 (courier) or 2026-04-03 (stamp) or 2026-04-02 (porter)
    """
  expect report_on(disputed_decision + events).cut_text("\n\n").0 == """
    Case A: DEPENDS ON A DISPUTED DATE
      It's in time under 2 of the 8 versions of the dates, so it can't be called late.
      The dispute over "decision sent by email" (line 2) changes the answer:
        If Mon 2026-03-02 (log): late
        If Tue 2026-03-03: it depends on the other dates
      The dispute over "extension until" (line 3) doesn't change the answer.
      The dispute over "appeal received" (line 4) changes the answer:
        If Thu 2026-04-02 (courier; porter): it depends on the other dates
        If Fri 2026-04-03 (stamp): late
    """
}

test "a caution comes straight after the verdict" {
  expect report_on("decision sent by email: 2026-03-02\nappeal received: 2025-06-01")
    .starts_with("Case A: IN TIME\n  Check the dates: the appeal is dated before the decision.\n")
}

test "each version of two disputes is shown with all of its sources" with scenarios {
  events = """
    case: TC/48
    decision sent by email: 2026-03-02 or 2026-03-03
    appeal received: 2026-04-02 (courier) or 2026-04-03 (stamp) or 2026-04-02 (porter)
    """
  printed = """
    Case TC/48: DEPENDS ON A DISPUTED DATE
      It's in time under 1 of the 4 versions of the dates, so it can't be called late.
      The dispute over "decision sent by email" (line 2) changes the answer:
        If Mon 2026-03-02: late
        If Tue 2026-03-03: it depends on the other dates
      The dispute over "appeal received" (line 3) changes the answer:
        If Thu 2026-04-02 (courier; porter): it depends on the other dates
        If Fri 2026-04-03 (stamp): late

      Version 1 of 4: late
        Taking "decision sent by email" (line 2) as Mon 2026-03-02
        Taking "appeal received" (line 3) as Thu 2026-04-02 (courier; porter)
        Mon 2026-03-02  Decision sent by email
        Mon 2026-03-02  Counts as delivered on the day that it was sent
        Wed 2026-04-01  End of 30 days after delivery
        Wed 2026-04-01  Deadline
        Thu 2026-04-02  Appeal received 1 day after the deadline

      Version 2 of 4: late
        Taking "decision sent by email" (line 2) as Mon 2026-03-02
        Taking "appeal received" (line 3) as Fri 2026-04-03 (stamp)
        Mon 2026-03-02  Decision sent by email
        Mon 2026-03-02  Counts as delivered on the day that it was sent
        Wed 2026-04-01  End of 30 days after delivery
        Wed 2026-04-01  Deadline
        Fri 2026-04-03  Appeal received 2 days after the deadline

      Version 3 of 4: in time
        Taking "decision sent by email" (line 2) as Tue 2026-03-03
        Taking "appeal received" (line 3) as Thu 2026-04-02 (courier; porter)
        Tue 2026-03-03  Decision sent by email
        Tue 2026-03-03  Counts as delivered on the day that it was sent
        Thu 2026-04-02  End of 30 days after delivery
        Thu 2026-04-02  Deadline
        Thu 2026-04-02  Appeal received on the last day

      Version 4 of 4: late
        Taking "decision sent by email" (line 2) as Tue 2026-03-03
        Taking "appeal received" (line 3) as Fri 2026-04-03 (stamp)
        Tue 2026-03-03  Decision sent by email
        Tue 2026-03-03  Counts as delivered on the day that it was sent
        Thu 2026-04-02  End of 30 days after delivery
        Thu 2026-04-02  Deadline
        Fri 2026-04-03  Appeal received 1 day after the deadline
    """
  expect run_on(usual_rules, events, closures: easter_and_recess)
    == CommandResult { stdout: printed + "\n" }
}
