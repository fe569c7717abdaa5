// Compares the whole way from the three files to a report with a slow model of the rules. The model
// walks through Stet's own calendar a day at a time, and shares no code with the program.
import time { Date }
import ./cases
import ./closures
import ./report
import ./tribunal
import ./verdicts

type Few = Int where 1 <= it <= 12
type Length = days(Few) | open_days(Few) | one_month

// Days after the start of the test's calendar. They're few, so that dates often touch.
type Offset = Int where 0 <= it <= 60
data Dispute { first: Offset, second: Offset? }

type Happening = review(Dispute) | until(Dispute) | by(Length)
type Happenings = List<Happening> where it.size <= 3
type Holidays = List<Offset> where it.size <= 12

data World {
  to_appeal: Length,
  after_review: Length,
  counts_delivery_day: Bool,
  allowance: Length?,
  delivery_moves: Bool,
  closes_weekends: Bool,
  holidays: Holidays,
  sent: Dispute,
  happenings: Happenings,
  received: Dispute,
}

fn next(date: Date, count: Int = 1) -> Date { date.plus_days(count) else panic("it's in range") }

// It starts just before the end of a long month, and a leap February follows.
fn date_at(offset: Int) -> Date { next(Date { year: 2028, month: 1, day: 25 }, offset) }

fn Dispute.dates(self) -> List<Date> {
  if @second is some(other) and other != @first {
    [date_at(@first), date_at(other)]
  } else {
    [date_at(@first)]
  }
}

fn World.is_closed(self, date: Date) -> Bool {
  (@closes_weekends and date.weekday() >= 6) or @holidays.any(offset => date_at(offset) == date)
}

fn World.moved(self, date: Date) -> Date {
  if @is_closed(date) { @moved(next(date)) } else { date }
}

fn World.last_day(self, length: Length, start: Date, counts_start: Bool) -> Date {
  var date = if counts_start { next(start, -1) } else { start }
  match length {
    :days(amount) => for _ in 0..amount { date = next(date) }
    :open_days(amount) => for _ in 0..amount { date = @moved(next(date)) }
    :one_month => {
      highest = if counts_start { start.day - 1 } else { start.day }
      month = start.month % 12 + 1
      while next(date).month == start.month
          or (next(date).month == month and next(date).day <= highest) {
        date = next(date)
      }
    }
  }

  date
}

fn World.deadline(self, sent: Date, length: Length) -> Date {
  var delivered = if @allowance is some(allowance) {
    @last_day(allowance, sent, false)
  } else {
    sent
  }

  if @delivery_moves { delivered = @moved(delivered) }
  @moved(@last_day(length, delivered, @counts_delivery_day))
}

fn later(a: Date, b: Date) -> Date {
  if a < b { b } else { a }
}

// Returns the deadline and the day of arrival under each version. The last date changes fastest.
fn World.outcomes(self) -> List<(Date, Date)> {
  var deadlines = @sent.dates().map(sent => @deadline(sent, @to_appeal))
  for happening in @happenings {
    deadlines = deadlines.flat_map(had => match happening {
      :review(sent) => sent.dates().map(date => later(had, @deadline(date, @after_review)))
      :until(granted) => granted.dates().map(date => later(had, @moved(date)))
      :by(length) => List.filled(1, @moved(@last_day(length, had, false)))
    })
  }

  deadlines.flat_map(deadline => @received.dates().map(received => (deadline, received)))
}

fn Length.written(self) -> Text {
  match self {
    :days(amount) => "{amount} days"
    :open_days(amount) => "{amount} open days"
    :one_month => "1 month"
  }
}

fn Dispute.written(self) -> Text { @dates().map(date => "{date}").join(" or ") }

fn World.report(self) -> Text {
  moves = if @delivery_moves { ", or the next open day" } else { "" }
  rules_file = """
    time to appeal: {@to_appeal.written()}
    time after review: {@after_review.written()}
    day one: the day {if @counts_delivery_day { "of" } else { "after" }} delivery
    closed on: {if @closes_weekends { "Saturday, Sunday" } else { "none" }}
    delivery by post: {@allowance?.written() else "same day"}{moves}
    """
  closures_file = @holidays.map(offset => "{date_at(offset)}\n").join("")
  changes = @happenings.map(happening => match happening {
    :review(sent) => "review outcome sent by post: {sent.written()}"
    :until(granted) => "extension until: {granted.written()}"
    :by(length) => "extension by: {length.written()}"
  })

  cases_file = """
    case: A
    decision sent by post: {@sent.written()}
    {changes.join("\n")}
    appeal received: {@received.written()}
    """

  rules = tribunal.parse(rules_file, closures.parse(closures_file))
  case = cases.split(cases_file)[0].parse(rules.methods)
  report.write(rules, case, verdicts.decide(rules, case))
}

// Reads each version's last deadline, and the arrival below it, from a report.
fn printed_outcomes(printed: Str) -> List<(Date, Date)> {
  var outcomes = List<(Date, Date)>()
  rows = printed.lines()
  for at, row in rows {
    if row.contains("Appeal received") { outcomes.push((row_date(rows[at - 1]), row_date(row))) }
  }

  outcomes
}

fn row_date(row: Str) -> Date { Date.parse(row.trim()[4..14]) else panic("a row has a date") }

test "the printed verdict and deadlines match the model" (world: World) {
  outcomes = world.outcomes()
  late = outcomes.count(((deadline, received)) => deadline < received)
  verdict = if late == 0 {
    "IN TIME"
  } else if late == outcomes.size {
    "LATE"
  } else {
    "DEPENDS ON A DISPUTED DATE"
  }

  printed = world.report()
  expect printed.starts_with("Case A: {verdict}\n")
  expect printed_outcomes(printed) == outcomes
  expect printed.contains("changes the answer") == (0 < late < outcomes.size)
}
