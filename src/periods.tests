import ./helpers { on, usual_closures }

fn period(text: Str) -> Period { from_words(text) else panic("the test has a wrong period") }

fn ends(length: Str, start: Str, day_one: DayOne = :day_after) -> Text {
  "{time.Date.from_day_number(period(length).end(on(start), day_one, usual_closures()))}"
}

test "days include closed ones, and may end on one" {
  expect ends("30 days", "2026-03-04") == "2026-04-03"
  expect ends("30 days", "2026-03-04", :same_day) == "2026-04-02"
  expect ends("1 day", "2026-03-04", :same_day) == "2026-03-04"
}

test "open days leave out weekends and closures" {
  expect ends("2 open days", "2026-04-01") == "2026-04-07"
  expect ends("2 open days", "2026-04-01", :same_day) == "2026-04-02"
  expect ends("1 open day", "2026-04-04", each(DayOne.all)) == "2026-04-07"
}

test "months end on the day with the same number" {
  expect ends("1 month", "2026-01-15") == "2026-02-15"
  expect ends("1 month", "2026-02-28") == "2026-03-28"
  expect ends("2 months", "2026-12-31") == "2027-02-28"
  expect ends("2 months", "2026-01-31") == "2026-03-31"
  expect ends("1 month", "2028-01-31") == "2028-02-29"
}

test "months that count their starting day end a day sooner" {
  expect ends("1 month", "2026-01-15", :same_day) == "2026-02-14"
  expect ends("1 month", "2026-03-01", :same_day) == "2026-03-31"
  expect ends("1 month", "2026-01-28", :same_day) == "2026-02-27"
  expect ends("1 month", each("2026-01-29", "2026-01-31"), :same_day) == "2026-02-28"
}

test "a period can't run past the calendar" {
  endless = Period { amount: Int.max_value(), unit: each(Unit.all) }
  expect endless.end(on("9990-01-01"), :day_after, usual_closures()) fails PastCalendar {}
}

test "a period may end on the calendar's last day" {
  expect ends(each("1 month", "31 days"), "9999-12-01", :same_day) == "9999-12-31"
  expect period("1 month").end(on("9999-12-02"), :same_day, usual_closures()) fails PastCalendar {}
  expect period("2 months").end(on("9999-12-01"), :same_day, usual_closures()) fails PastCalendar {}
}

test "a period reads back as it's shown" {
  text = each("1 day", "30 days", "1 open day", "2 open days", "1 month", "18 months")
  expect period(text).show() == text
}

test "anything else isn't a period" {
  text = each("", "30", "0 days", "-1 days", "1.5 months", "2 weeks", "99999999999999999999 days")
  expect from_words(text) is none
}
