import ./helpers { refusal, usual_closures, usual_rules }

test "each rule is read" {
  expect parse(usual_rules, usual_closures().listed) == Tribunal {
    time_to_appeal: Period { amount: 30, unit: :days },
    time_after_review: Period { amount: 1, unit: :months },
    day_one: :day_after,
    methods: [
      Method {
        name: "post",
        allowance: Period { amount: 2, unit: :open_days },
        needs_open_day: false,
      },
      Method { name: "email", allowance: none, needs_open_day: false },
      Method {
        name: "courier",
        allowance: Period { amount: 3, unit: :days },
        needs_open_day: true,
      },
    ],
    closures: usual_closures(),
  }
}

test "another tribunal counts in its own way" {
  rules = """
    Closed On: None
    Delivery  by Hand: 0 days
    Day one: The day of delivery
    Time to appeal: 2 Months
    """
  expect parse(rules, []) == Tribunal {
    time_to_appeal: Period { amount: 2, unit: :months },
    time_after_review: Period { amount: 2, unit: :months },
    day_one: :same_day,
    methods: [Method { name: "hand", allowance: none, needs_open_day: false }],
    closures: Closures { weekdays: [], listed: [] },
  }
}

// Reads the usual rules once some of their words are changed.
fn edited_rules(words: Str, changed: Str) -> Tribunal {
  parse(usual_rules.replace(words, changed), [])
}

test "a review may lapse after one period" {
  lapse = "review lapses after: 45 days\n"
  expect parse(lapse + usual_rules, []).review_lapse == Period { amount: 45, unit: :days }
  expect refusal(() => edited_rules("day one", "{lapse}{lapse}day one"))
    == `4: "review lapses after" is given twice`
  expect refusal(() => edited_rules("day one", "review lapses after: never\nday one"))
    == `3: "never" isn't a period of 1 or more days, open days or months`
}

test "a rule that's missing is refused, and not guessed" {
  key = each("time to appeal", "day one", "closed on")
  expect refusal(() => edited_rules(key, "#")) == "0: there's no \"{key}\" line"
  expect refusal(() => edited_rules("delivery by", "#"))
    == `0: there's no "delivery by METHOD" line`
}

test "a rule that's wrong or repeated is refused with its line" {
  expect refusal(() => edited_rules("after review", "after reveiw"))
    == `2: "time after reveiw" isn't a rule`
  expect refusal(() => edited_rules("after review", "to appeal"))
    == `2: "time to appeal" is given twice`
  expect refusal(() => edited_rules("email", "post")) == `6: "delivery by post" is given twice`
  expect refusal(() => edited_rules("30 days", "0 days"))
    == `1: "0 days" isn't a period of 1 or more days, open days or months`
  expect refusal(() => edited_rules("after delivery", "after"))
    == `3: day one is "the day after delivery" or "the day of delivery"`
  expect refusal(() => edited_rules("Sunday", "Sun")) == `4: "Sun" isn't a day of the week`
  expect refusal(
    () => edited_rules("Sunday", "Sunday, Monday, Tuesday, Wednesday, Thursday, Friday")
  ) == "4: the tribunal has to open on some day of the week"
}
