import ./helpers { recorded, refusal_with }

test "each version of one date meets each version of the others" {
  dates = [
    recorded("1970-01-02 or 1970-01-03"),
    recorded("1970-01-06"),
    recorded("1970-01-09 or 1970-01-08"),
  ]
  expect list(dates) == [[1, 5, 8], [1, 5, 7], [2, 5, 8], [2, 5, 7]]
}

const too_many = "1: its dates can be combined in more than 100,000 ways"

test "a case with more versions than memory holds is refused" {
  disputes = "extension until: 2026-05-01 or 2026-05-04\n".repeat(each(24, 64, 1000))
  expect refusal_with(disputes) == too_many
}

test "a case may have just 100,000 versions" {
  ten_versions = List.filled_by(10, digit => "2026-05-1{digit}").join(" or ")
  disputes = "extension until: {ten_versions}\n".repeat(5)
  expect refusal_with(disputes) == "accepted"
  expect refusal_with("{disputes.trim()} or 2026-05-20") == too_many
}

test "each day of a span counts toward the 100,000" {
  spans = "extension until: 2026-05-10 to 2026-05-19\n".repeat(4) + "extension until: 2026-05-10 to"
  expect refusal_with("{spans} 2026-05-19") == "accepted"
  expect refusal_with("{spans} 2026-05-20") == too_many
}
