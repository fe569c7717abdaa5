import ./helpers { on, usual_closures }
import ./lines { Mistake }

test "an open day stays where it is" {
  expect usual_closures().first_open(on("2026-04-02")) == on("2026-04-02")
}

test "holidays and weekends that touch are passed together" {
  closed = each("2026-04-03", "2026-04-04", "2026-04-05", "2026-04-06")
  expect usual_closures().first_open(on(closed)) == on("2026-04-07")
  expect usual_closures().first_open(on("2026-12-24")) == on("2027-01-04")
}

test "a closure to the calendar's end leaves no open day" {
  forever = Closure { first: on("9999-01-01"), last: days.last_day, reason: "Abolished" }
  expect Closures { weekdays: [], listed: [forever] }.first_open(
    on("9999-06-01")
  ) fails days.PastCalendar {}
}

test "a listed closure is named before the weekday" {
  expect usual_closures().reason(on("2026-12-26")) == "Winter recess"
  expect usual_closures().reason(on("2026-04-04")) == "Saturday"
}

test "a file has days and ranges, in any order" {
  text = "\u{feff}# Closures\r\n2026-12-24  TO 2027-01-01 : Recess: winter\r\n\r\n2026-04-03\r\n"
  expect parse(text) == [
    Closure { first: on("2026-12-24"), last: on("2027-01-01"), reason: "Recess: winter" },
    Closure { first: on("2026-04-03"), last: on("2026-04-03"), reason: "a listed closure" },
  ]
  expect parse("").is_empty()
}

test "a wrong closure is refused with its line" {
  expect parse("\n2026-02-30: Storm") fails Mistake {
    line: 2,
    message: `"2026-02-30" isn't a real date in the form YYYY-MM-DD`,
  }

  expect parse("2026-03-02 to 2026-03-01") fails Mistake {
    line: 1,
    message: "the closure ends before it begins",
  }
}

test "no closure is lost, however its lines end" {
  ending = each("\n", "\r\n", "\r", "\x0b", "\x0c", "\u{85}", "\u{2028}", "\u{2029}")
  expect parse("# Easter{ending}2026-04-03: Friday{ending}2026-04-06: Monday").size == 2
  expect parse("2026-04-03{ending}Monday") fails Mistake { line: 2, .. }
}
