// Compares the whole way from the three files to a report with a slow model of the rules. The model
// walks through Stet's own calendar a day at a time, and shares no code with the program.
import time { Date }
import ./cases
import ./closures
import ./report
import ./tribunal
import ./verdicts

type Few = Int where 1 <= it <= 14
type Length = days(Few) | open_days(Few) | months(Few)

// Days after the start of the test's calendar. They're few, so that dates often touch.
type Offset = Int where 0 <= it <= 60

// What one source says of a date. Several may name the same day.
type Source = log | postmark | receipt
data Account { offset: Offset, source: Source? }
type Accounts = List<Account> where 1 <= it.size <= 4

type Route = post | email | courier
data Allowance { length: Length?, moves: Bool }
data Sending { route: Route, accounts: Accounts }

type Happening = review(Sending) | until(Accounts) | by(Length)
type Happenings = List<Happening> where it.size <= 3

// With `more_days`, it's written as a range.
data Holiday { offset: Offset, more_days: MoreDays? }
type MoreDays = Int where 0 <= it <= 20
type Holidays = List<Holiday> where it.size <= 12

// Monday is 1. Rules that close all seven are refused.
type WeekdayNumber = Int where 1 <= it <= 7
type ClosedWeekdays = List<WeekdayNumber> where it.size <= 6

const weekday_names: List<Text> = [
  "Monday", "Tuesday", "Wednesday", "Thursday", "Friday", "Saturday", "Sunday",
]

data World {
  to_appeal: Length,
  after_review: Length?,
  counts_delivery_day: Bool,
  allowances: [Allowance; 3],  // one for each route
  closed_weekdays: ClosedWeekdays,
  holidays: Holidays,
  decision: Sending,
  happenings: Happenings,
  received: Accounts,
  arrives_near_deadline: Bool,  // whether the appeal's offsets start from the earliest deadline
}

fn next(date: Date, count: Int = 1) -> Date { date.plus_days(count) else panic("it's in range") }

// It's just before the end of a long month, and a leap February follows.
const calendar_start = Date { year: 2028, month: 1, day: 25 }

// The different days that the accounts name.
fn dates_of(accounts: [Account], origin: Date = calendar_start) -> List<Date> {
  var dates = List<Date>()
  for account in accounts { dates.push_unique(next(origin, account.offset)) }
  dates
}

fn Holiday.first(self) -> Date { next(calendar_start, @offset) }
fn Holiday.last(self) -> Date { next(@first(), @more_days else 0) }

fn World.is_closed(self, date: Date) -> Bool {
  @closed_weekdays.any(number => number == date.weekday())
    or @holidays.any(holiday => holiday.first() <= date <= holiday.last())
}

fn World.moved(self, date: Date) -> Date {
  if @is_closed(date) { @moved(next(date)) } else { date }
}

fn World.last_day(self, length: Length, start: Date, counts_start: Bool) -> Date {
  var date = if counts_start { next(start, -1) } else { start }
  match length {
    :days(amount) => for _ in 0..amount { date = next(date) }
    :open_days(amount) => for _ in 0..amount { date = @moved(next(date)) }
    :months(amount) => {
      highest = (month_number(start) + amount, if counts_start { start.day - 1 } else { start.day })
      while (month_number(next(date)), Int(next(date).day)) <= highest { date = next(date) }
    }
  }

  date
}

fn month_number(date: Date) -> Int { date.year * 12 + date.month }

fn World.deadline(self, route: Route, sent: Date, length: Length) -> Date {
  allowance = @allowances[Int(route)]
  var delivered = if allowance.length is some(delay) { @last_day(delay, sent, false) } else { sent }
  if allowance.moves { delivered = @moved(delivered) }
  @moved(@last_day(length, delivered, @counts_delivery_day))
}

fn later(a: Date, b: Date) -> Date {
  if a < b { b } else { a }
}

// Returns the deadline under each version. The last date changes fastest.
fn World.deadlines(self) -> List<Date> {
  var deadlines =
    dates_of(@decision.accounts).map(sent => @deadline(@decision.route, sent, @to_appeal))
  for happening in @happenings {
    deadlines = deadlines.flat_map(had => match happening {
      :review(outcome) => dates_of(outcome.accounts)
        .map(sent => later(had, @deadline(outcome.route, sent, @after_review else @to_appeal)))
      :until(granted) => dates_of(granted).map(date => later(had, @moved(date)))
      :by(length) => List.filled(1, @moved(@last_day(length, had, false)))
    })
  }

  deadlines
}

fn World.arrival_origin(self) -> Date {
  if not @arrives_near_deadline { return calendar_start }
  @deadlines().min() else panic("every date has a version")
}

// The three files.

fn Length.written(self) -> Text {
  match self {
    :days(amount) => amount.with_noun("day")
    :open_days(amount) => amount.with_noun("open day")
    :months(amount) => amount.with_noun("month")
  }
}

fn written(accounts: [Account], origin: Date = calendar_start) -> Text {
  accounts
    .map(account => {
      source = if account.source is some(named) { " ({named.name})" } else { "" }
      "{next(origin, account.offset)}{source}"
    })
    .join(" or ")
}

fn World.rules_file(self) -> Text {
  closed = @closed_weekdays.map(number => weekday_names[number - 1]).join(", ")
  var file = """
    time to appeal: {@to_appeal.written()}
    day one: the day {if @counts_delivery_day { "of" } else { "after" }} delivery
    closed on: {if closed.is_empty() { "none" } else { closed }}

    """
  if @after_review is some(length) { file.add("time after review: {length.written()}\n") }
  for route in Route.all {
    allowance = @allowances[Int(route)]
    moves = if allowance.moves { ", or the next open day" } else { "" }
    file.add("delivery by {route.name}: {allowance.length?.written() else "same day"}{moves}\n")
  }

  file
}

fn World.closures_file(self) -> Text {
  var file = ""
  for at, holiday in @holidays {
    range = if holiday.more_days is none { "" } else { " to {holiday.last()}" }
    file.add("{holiday.first()}{range}: Holiday {at}\n")
  }

  file
}

fn World.cases_file(self) -> Text {
  var file = "case: A\ndecision sent by {@decision.route.name}: {written(@decision.accounts)}\n"
  for happening in @happenings {
    file.add(match happening {
      :review(sent) => "review outcome sent by {sent.route.name}: {written(sent.accounts)}\n"
      :until(granted) => "extension until: {written(granted)}\n"
      :by(length) => "extension by: {length.written()}\n"
    })
  }

  file + "appeal received: {written(@received, @arrival_origin())}\n"
}

fn World.report(self) -> Text {
  rules = tribunal.parse(@rules_file(), closures.parse(@closures_file()))
  case = cases.split(@cases_file())[0].parse(rules.methods)
  report.write(rules, case, verdicts.decide(rules, case))
}

// The report that's expected.

// A line of the case that has a date.
data Dated { name: Text, accounts: List<Account>, origin: Date }

fn Dated.new(event: Str, line: Int, accounts: [Account], origin: Date = calendar_start) -> Dated {
  Dated { name: "\"{event}\" (line {line})", accounts, origin }
}

fn Dated.dates(self) -> List<Date> { dates_of(@accounts, @origin) }

fn Dated.version(self, date: Date) -> Text {
  sources = @accounts
    .filter(account => next(@origin, account.offset) == date)
    .filter_map(account => account.source?.name)
  if sources.is_empty() { shown(date) } else { "{shown(date)} ({sources.join("; ")})" }
}

fn shown(date: Date) -> Text { "{weekday_names[date.weekday() - 1][..3]} {date}" }

fn World.dated_lines(self) -> List<Dated> {
  var found: List<Dated> = [Dated("decision sent by {@decision.route.name}", 2, @decision.accounts)]
  for at, happening in @happenings {
    match happening {
      :review(sent) =>
        found.push(Dated("review outcome sent by {sent.route.name}", 3 + at, sent.accounts))
      :until(granted) => found.push(Dated("extension until", 3 + at, granted))
      :by(_) => {}
    }
  }

  found + [Dated("appeal received", 3 + @happenings.size, @received, @arrival_origin())]
}

// One version of each date, and what comes of it.
data Telling { dates: List<Date>, deadline: Date, received: Date }

fn Telling.is_late(self) -> Bool { @deadline < @received }

fn World.tellings(self) -> List<Telling> {
  var choices: List<List<Date>> = [[]]
  for dated in @dated_lines() {
    choices = choices.flat_map(chosen => dated.dates().map(date => chosen + [date]))
  }

  deadlines = @deadlines()
  arrivals = choices.size / deadlines.size
  var tellings = List<Telling>()
  for at, dates in choices {
    tellings.push(Telling {
      dates,
      deadline: deadlines[at / arrivals],
      received: dates[dates.size - 1],
    })
  }

  tellings
}

fn by_answers(tellings: [Telling], in_time: Str, late: Str, mixed: Str) -> Text {
  if tellings.all(telling => telling.is_late()) { return late }
  if tellings.any(telling => telling.is_late()) { mixed } else { in_time }
}

// Says whether two tellings that differ in this date alone have different answers.
fn matters(tellings: [Telling], position: Int) -> Bool {
  tellings.any(
    one => one.is_late() and tellings.any(other => {
      not other.is_late()
        and one.dates[..position] == other.dates[..position]
        and one.dates[position + 1..] == other.dates[position + 1..]
    })
  )
}

fn dispute_lines(tellings: [Telling], position: Int, dated: Dated) -> List<Text> {
  if dated.dates().size == 1 { return [] }
  if not matters(tellings, position) {
    return ["  The dispute over {dated.name} doesn't change the answer."]
  }

  ["  The dispute over {dated.name} changes the answer:"] + dated.dates().map(date => {
    settled = tellings.filter(telling => telling.dates[position] == date)
    answer = by_answers(settled, "in time", "late", "it depends on the other dates")
    "    If {dated.version(date)}: {answer}"
  })
}

// The dated rows and the cautions are left out, but for each version's deadline and arrival.
fn World.expected(self) -> List<Text> {
  tellings = @tellings()
  total = tellings.size
  var lines: List<Text> = [
    "Case A: {by_answers(tellings, "IN TIME", "LATE", "DEPENDS ON A DISPUTED DATE")}",
  ]
  if total == 1 {
    return lines + [shown(tellings[0].deadline), shown(tellings[0].received)]
  }

  in_time = tellings.count(telling => not telling.is_late())
  lines.push(
    by_answers(
      tellings,
      "  It's in time under each of the {total} versions of the dates.",
      "  It's late under each of the {total} versions of the dates.",
      "  It's in time under {in_time} of the {total} versions of the dates, so it can't be called late.",
    )
  )

  dated_lines = @dated_lines()
  for position, dated in dated_lines { lines += dispute_lines(tellings, position, dated) }
  for at, telling in tellings {
    lines += [
      "",
      "  Version {at + 1} of {total}: {if telling.is_late() { "late" } else { "in time" }}",
    ]
    for position, dated in dated_lines {
      if dated.dates().size > 1 {
        lines.push("    Taking {dated.name} as {dated.version(telling.dates[position])}")
      }
    }

    lines += [shown(telling.deadline), shown(telling.received)]
  }

  lines
}

fn without_workings(printed: Str) -> List<Text> {
  var kept = List<Text>()
  rows = printed.lines()
  for at, row in rows {
    is_dated = row.trim().slice(4, 14) is some(date) and Date.parse(date) is not none
    if row.contains("Appeal received") {
      kept += [rows[at - 1].trim()[..14], row.trim()[..14]]
    } else if not is_dated and not row.starts_with("  Check the ") {
      kept.push(row)
    }
  }

  kept
}

test "the verdict, the disputes and each version's deadline match the model" (world: World) {
  expect without_workings(world.report()) == world.expected()
}
