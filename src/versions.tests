import ./helpers { on }
import ./lines { Mistake }

fn recorded(value: Str) -> RecordedDate { parse(Line { number: 4, key: "appeal received", value }) }

test "a date that nobody disputes has one version" {
  expect recorded("2026-03-02") == RecordedDate {
    event: "appeal received",
    line: 4,
    versions: [Version { day: on("2026-03-02") }],
  }
}

test "each version may name its source" {
  expect recorded("2026-03-05(log or diary) OR 2026-03-02 or\t2026-03-09 ( café's till )").versions
    == [
      Version { day: on("2026-03-05"), sources: ["log or diary"] },
      Version { day: on("2026-03-02") },
      Version { day: on("2026-03-09"), sources: ["café's till"] },
    ]
}

test "sources that agree are one version" {
  date = recorded("2026-03-02 (log) or 2026-03-02 (postmark)")
  expect date.versions == [Version { day: on("2026-03-02"), sources: ["log", "postmark"] }]
  expect not date.is_disputed()
}

test "no version is skipped because it can't be read" {
  value = each(
    "",
    "2026-03-02 or",
    "2026-03-02 or 2026-02-30",
    "2026-03-02 2026-03-05",
    "2026-03-02, 2026-03-05",
    "2026-03-02 (log) and 2026-03-05",
    "2026-03-02 (log or 2026-03-05",
    "2026-03-02 (log or 2026-03-05 (postmark)",
  )
  expect recorded(value) fails Mistake { line: 4, .. }
}

test "a version can't be lost in a source" {
  value = each(
    "2026-03-02 (or 2026-03-10)",
    "2026-03-01 or 2026-03-02 (log,OR  2026-03-10, postmark)",
    "2026-03-02 (note or letter of 2026-03-10)",
    "2026-03-02 (café—2026-03-10é) or 2026-03-03",
  )
  expect recorded(value) fails Mistake {
    line: 4,
    message: `2026-03-10 is inside a source (another version goes after "or", and a remark in a comment)`,
  }
}

test "a date that doesn't exist is refused in a source too" {
  expect recorded("2026-03-02 (or 2026-02-30)") fails Mistake {
    line: 4,
    message: `"2026-02-30" isn't a real date in the form YYYY-MM-DD`,
  }
}

test "a source may mention a date that's one of the versions" {
  expect recorded("2026-03-02 (TC/2026/0412, before 2026-03-10) or 2026-03-10").versions == [
    Version { day: on("2026-03-02"), sources: ["TC/2026/0412, before 2026-03-10"] },
    Version { day: on("2026-03-10") },
  ]
}

test "each version of one date meets each version of the others" {
  dates = [
    recorded("1970-01-02 or 1970-01-03"),
    recorded("1970-01-06"),
    recorded("1970-01-09 or 1970-01-08"),
  ]
  expect combinations(dates) == [[1, 5, 8], [1, 5, 7], [2, 5, 8], [2, 5, 7]]
}
