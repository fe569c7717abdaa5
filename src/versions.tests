import ./helpers { on, recorded }
import ./lines { Mistake }

test "a date that nobody disputes has one version" {
  expect recorded("2026-03-02") == RecordedDate {
    event: "appeal received",
    line: 4,
    versions: [Version { day: on("2026-03-02") }],
  }
}

test "each version may name its source" {
  expect recorded("2026-03-05(log or diary) OR 2026-03-02 or\t2026-03-09 ( café's till )").versions
    == [
      Version { day: on("2026-03-05"), sources: ["log or diary"] },
      Version { day: on("2026-03-02") },
      Version { day: on("2026-03-09"), sources: ["café's till"] },
    ]
}

test "sources that agree are one version" {
  date = recorded("2026-03-02 (log) or 2026-03-02 (postmark)")
  expect date.versions == [Version { day: on("2026-03-02"), sources: ["log", "postmark"] }]
  expect not date.is_disputed()
}

test "no version is skipped because it can't be read" {
  value = each(
    "",
    "2026-03-02 or",
    "2026-03-02 or 2026-02-30",
    "2026-03-02 2026-03-05",
    "2026-03-02, 2026-03-05",
    "2026-03-02 (log) and 2026-03-05",
    "2026-03-02 (log or 2026-03-05",
    "2026-03-02 (log or 2026-03-05 (postmark)",
  )
  expect recorded(value) fails Mistake { line: 4, .. }
}

test "each day of a span is a version, with the span's source" {
  date =
    recorded(each("2028-02-28 to 2028-03-01 (drop box)", "2028-02-28\tTO  2028-03-01(drop box)"))
  expect date.is_span
  expect date.versions == [
    Version { day: on("2028-02-28"), sources: ["drop box"] },
    Version { day: on("2028-02-29"), sources: ["drop box"] },
    Version { day: on("2028-03-01"), sources: ["drop box"] },
  ]
}

test "a span of one day is just that date" {
  source = each("", " (log)", " ()")
  expect recorded("2026-03-02 to 2026-03-02{source}") == recorded("2026-03-02{source}")
}

test "a span may have 90 days, and may end with the calendar" {
  expect recorded(each("2026-01-01 to 2026-03-31", "9999-10-03 to 9999-12-31")).versions.size == 90
}

test "a span that's written wrongly is refused" {
  joined = `a span can't be joined to another version by "or"`
  unreal = "isn't a real date in the form YYYY-MM-DD"
  wrong: List<(Text, Text)> = [
    ("2026-03-02 to 2026-03-01", "the span ends before it begins"),
    ("2026-01-01 to 2026-04-01", "the span has 91 days, and the most allowed is 90"),
    ("0001-01-01 to 9999-12-31", "the span has 3652059 days, and the most allowed is 90"),
    ("2026-03-02 to", "the span has no last day"),
    ("2026-03-02 to (log) 2026-03-06", "the span has no last day"),
    ("to 2026-03-06", "\"to\" {unreal}"),
    ("2026-02-30 to 2026-03-06", "\"2026-02-30\" {unreal}"),
    ("2026-02-23 to 2026-02-30", "\"2026-02-30\" {unreal}"),
    ("2026-03-02 to to 2026-03-06", "\"to\" {unreal}"),
    ("2026-03-02 to 2026-03-04 to 2026-03-06", `the span has a second "to"`),
    ("2026-03-02 to 2026-03-04 (log) To", `the span has a second "to"`),
    ("2026-03-02 (log) to 2026-03-06", "a span's source goes after its last day"),
    ("2026-03-02 () to 2026-03-06", "a span's source goes after its last day"),
    ("2026-03-02 to 2026-03-06 or 2026-03-10", joined),
    ("2026-03-02 to 2026-03-02 (log) OR 2026-03-02", joined),
    ("2026-03-02 or 2026-03-02 to 2026-03-06", joined),
    ("2026-03-02 to 2026-03-06 (a) (b)", `expected nothing after the span, but found "(b)"`),
    ("2026-03-02 to 2026-03-06 (log", `each "(" needs a ")" before the next "("`),
  ]

  (value, message) = wrong[each(0..wrong.size)]
  expect recorded(value) fails Mistake { line: 4, message }
}
