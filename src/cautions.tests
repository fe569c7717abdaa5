import ./helpers { case_of, usual_closures, usual_tribunal }

fn cautions(sent: Str, received: Str, changes: Str = "") -> List<Text> {
  case = case_of("decision sent by email: {sent}\nappeal received: {received}\n{changes}")
  find(usual_closures(), verdicts.decide(usual_tribunal(), case))
}

test "an ordinary case has no cautions" {
  expect cautions("2026-03-02", each("2026-03-02", "2027-06-01")).is_empty()
}

test "an event before the decision is pointed out once" {
  expect cautions("2026-03-02 or 2026-03-03", "2025-06-01")
    == ["Check the dates: the appeal is dated before the decision."]
  expect cautions("2026-03-02", "2026-06-01", "review outcome sent by post: 2025-05-20")
    == ["Check the dates: a review is dated before the decision."]
}

test "a late appeal in a year with no closures is pointed out" {
  expect cautions("2026-12-10", "2027-01-12")
    == ["Check the closures: none is listed as beginning in 2027."]
  expect cautions("2026-12-10", "2027-01-11").is_empty()
}
