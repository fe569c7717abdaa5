import ./helpers { usual_closures, usual_rules }

test "each rule is read" {
  expect parse(usual_rules, usual_closures().listed) == Tribunal {
    time_to_appeal: Period { amount: 30, unit: :days },
    time_after_review: Period { amount: 1, unit: :months },
    day_one: :day_after,
    methods: [
      Method {
        name: "post",
        allowance: Period { amount: 2, unit: :open_days },
        needs_open_day: false,
      },
      Method { name: "email", allowance: none, needs_open_day: false },
      Method {
        name: "courier",
        allowance: Period { amount: 3, unit: :days },
        needs_open_day: true,
      },
    ],
    closures: usual_closures(),
  }
}

test "another tribunal counts in its own way" {
  rules = """
    Closed On: None
    Delivery  by Hand: 0 days
    Day one: The day of delivery
    Time to appeal: 2 Months
    """
  expect parse(rules, []) == Tribunal {
    time_to_appeal: Period { amount: 2, unit: :months },
    time_after_review: Period { amount: 2, unit: :months },
    day_one: :same_day,
    methods: [Method { name: "hand", allowance: none, needs_open_day: false }],
    closures: Closures { weekdays: [], listed: [] },
  }
}

// Returns why the usual rules are refused once some of their words are changed.
fn refusal(words: Str, changed: Str) -> Text {
  _ = parse(usual_rules.replace(words, changed), []) catch mistake {
    return "{mistake.line else 0}: {mistake.message}"
  }

  "accepted"
}

test "a review may lapse after one period" {
  lapse = "review lapses after: 45 days\n"
  expect parse(lapse + usual_rules, []).review_lapse == Period { amount: 45, unit: :days }
  expect refusal("day one", "{lapse}{lapse}day one") == `4: "review lapses after" is given twice`
  expect refusal("day one", "review lapses after: never\nday one")
    == `3: "never" isn't a period of 1 or more days, open days or months`
}

test "a rule that's missing is refused, and not guessed" {
  key = each("time to appeal", "day one", "closed on")
  expect refusal(key, "#") == "0: there's no \"{key}\" line"
  expect refusal("delivery by", "#") == `0: there's no "delivery by METHOD" line`
}

test "a rule that's wrong or repeated is refused with its line" {
  expect refusal("after review", "after reveiw") == `2: "time after reveiw" isn't a rule`
  expect refusal("after review", "to appeal") == `2: "time to appeal" is given twice`
  expect refusal("email", "post") == `6: "delivery by post" is given twice`
  expect refusal("30 days", "0 days")
    == `1: "0 days" isn't a period of 1 or more days, open days or months`
  expect refusal("after delivery", "after")
    == `3: day one is "the day after delivery" or "the day of delivery"`
  expect refusal("Sunday", "Sun") == `4: "Sun" isn't a day of the week`
  expect refusal("Sunday", "Sunday, Monday, Tuesday, Wednesday, Thursday, Friday")
    == "4: the tribunal has to open on some day of the week"
}
