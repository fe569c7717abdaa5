import ./helpers { case_of, usual_tribunal }

fn report_on(events: Str) -> Text {
  case = case_of(events)
  write(usual_tribunal(), case, verdicts.decide(usual_tribunal(), case))
}

const disputed_decision = "decision sent by email: 2026-03-02 (log) or 2026-03-03\n"

test "each version is counted in full" {
  expect report_on("{disputed_decision}appeal received: 2026-04-02") == """
    Case A: DEPENDS ON A DISPUTED DATE
      It's in time under 1 of the 2 versions of the dates, so it can't be called late.

      Version 1 of 2: late
        Taking "decision sent by email" (line 2) as Mon 2026-03-02 (log)
        Mon 2026-03-02  Decision sent by email
        Mon 2026-03-02  Counts as delivered on the day that it was sent
        Wed 2026-04-01  End of 30 days after delivery
        Wed 2026-04-01  Deadline
        Thu 2026-04-02  Appeal received 1 day after the deadline

      Version 2 of 2: in time
        Taking "decision sent by email" (line 2) as Tue 2026-03-03
        Tue 2026-03-03  Decision sent by email
        Tue 2026-03-03  Counts as delivered on the day that it was sent
        Thu 2026-04-02  End of 30 days after delivery
        Thu 2026-04-02  Deadline
        Thu 2026-04-02  Appeal received on the last day

    """
}

test "versions that agree give a plain verdict" {
  expect report_on("{disputed_decision}appeal received: 2026-04-01")
    .starts_with("Case A: IN TIME\n  It's in time under each of the 2 versions of the dates.\n")
  expect report_on("{disputed_decision}appeal received: 2026-04-03")
    .starts_with("Case A: LATE\n  It's late under each of the 2 versions of the dates.\n")
}
