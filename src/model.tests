// Compares all that the command prints with a slow model of the rules. The model walks through
// Stet's own calendar a day at a time, and shares no code with the program.
import time { Date }
import server/scenarios { CommandResult }
import ./helpers { run_on }

type Few = Int where 1 <= it <= 14
type Length = days(Few) | open_days(Few) | months(Few)

// Days after the start of the test's calendar. They're few, so that dates often touch.
type Offset = Int where 0 <= it <= 60

// What one source says of a date. Several may name the same day.
type Source = log | postmark | receipt
data Account { offset: Offset, source: Source? }
type Listed = List<Account> where 1 <= it.size <= 4

// A span begins on its account's day.
type Accounts = listed(Listed) | span(Account, more_days: LaterDays)
type LaterDays = Int where 0 <= it <= 4

// A span says of each of its days what a list would.
fn Accounts.day_by_day(self) -> List<(Int, Source?)> {
  match self {
    :listed(accounts) => accounts.map(account => (Int(account.offset), account.source))
    :span(first, more_days) =>
      List.filled_by(more_days + 1, step => (first.offset + step, first.source))
  }
}

type Route = post | email | courier
data Allowance { length: Length?, moves: Bool }
data Sending { route: Route, accounts: Accounts }

type Happening =
  | request(Accounts)
  | acceptance(Accounts)
  | outcome(Sending)
  | withdrawal(Accounts)
  | until(Accounts)
  | by(Length)

type Happenings = List<Happening> where it.size <= 10

// With `more_days`, it's written as a range.
data Holiday { offset: Offset, more_days: MoreDays? }
type MoreDays = Int where 0 <= it <= 20
type Holidays = List<Holiday> where it.size <= 12

// Monday is 1. Rules that close all seven are refused.
type WeekdayNumber = Int where 1 <= it <= 7
type ClosedWeekdays = List<WeekdayNumber> where it.size <= 6

const weekday_names: List<Text> = [
  "Monday", "Tuesday", "Wednesday", "Thursday", "Friday", "Saturday", "Sunday",
]

data World {
  to_appeal: Length,
  after_review: Length?,
  lapse: Length?,
  counts_delivery_day: Bool,
  allowances: [Allowance; 3],  // one for each route
  closed_weekdays: ClosedWeekdays,
  holidays: Holidays,
  decision: Sending,
  happenings: Happenings,
  received: Accounts,
  arrives_near_deadline: Bool,  // whether the appeal's offsets start from the earliest deadline
}

fn next(date: Date, count: Int = 1) -> Date { date.plus_days(count) else panic("it's in range") }

// It's just before the end of a long month, and a leap February follows.
const calendar_start = Date { year: 2028, month: 1, day: 25 }

// The different days that the accounts name.
fn dates_of(accounts: Accounts, origin: Date = calendar_start) -> List<Date> {
  var dates = List<Date>()
  for (offset, _) in accounts.day_by_day() { dates.push_unique(next(origin, offset)) }
  dates
}

fn Holiday.first(self) -> Date { next(calendar_start, @offset) }
fn Holiday.last(self) -> Date { next(@first(), @more_days else 0) }

fn World.is_closed(self, date: Date) -> Bool {
  @closed_weekdays.any(number => number == date.weekday())
    or @holidays.any(holiday => holiday.first() <= date <= holiday.last())
}

fn World.moved(self, date: Date) -> Date {
  if @is_closed(date) { @moved(next(date)) } else { date }
}

fn World.last_day(self, length: Length, start: Date, counts_start: Bool) -> Date {
  var date = if counts_start { next(start, -1) } else { start }
  match length {
    :days(amount) => for _ in 0..amount { date = next(date) }
    :open_days(amount) => for _ in 0..amount { date = @moved(next(date)) }
    :months(amount) => {
      highest = (month_number(start) + amount, if counts_start { start.day - 1 } else { start.day })
      while (month_number(next(date)), Int(next(date).day)) <= highest { date = next(date) }
    }
  }

  date
}

fn month_number(date: Date) -> Int { date.year * 12 + date.month }

// A count in progress, with the rows that show it.
data Sheet { rows: List<Text>, deadline: Date, is_pending: Bool = false }

fn Sheet.add(edit self, date: Date, words: Str) { @rows.push("{shown(date)}  {words}") }

fn Sheet.add_closed(edit self, world: World, from: Date, until: Date) {
  var date = from
  while date < until {
    if world.holidays.find_where(holiday => holiday.first() <= date <= holiday.last()) is some(at) {
      @add(date, "  Closed: Holiday {at}")
    } else if world.is_closed(date) {
      @add(date, "  Closed: {weekday_names[date.weekday() - 1]}")
    }

    date = next(date)
  }
}

fn Sheet.count(edit self, world: World, length: Length, start: Date, counts_start: Bool) -> Date {
  end = world.last_day(length, start, counts_start)
  if length is :open_days(_) {
    @add_closed(world, if counts_start { start } else { next(start) }, end)
  }

  end
}

fn Sheet.deliver(edit self, world: World, route: Route, sent: Date) -> Date {
  allowance = world.allowances[Int(route)]
  var date = sent, timing = "on the day that it was sent"
  if allowance.length is some(length) {
    date = @count(world, length, sent, false)
    timing = "after {length.written()}"
  }

  if not (allowance.moves and world.is_closed(date)) {
    @add(date, "Counts as delivered {timing}")
    return date
  }

  @add(date, "Would count as delivered {timing}")
  @add_closed(world, date, world.moved(date))
  @add(world.moved(date), "Counts as delivered on the next open day")
  world.moved(date)
}

fn Sheet.run_clock(edit self, world: World, title: Str, route: Route, sent: Date, length: Length) {
  @add(sent, "{title} sent by {route.name}")
  delivered = @deliver(world, route, sent)
  end = @count(world, length, delivered, world.counts_delivery_day)
  start = if world.counts_delivery_day { "starting with the day of" } else { "after" }
  @give_time(world, end, "End of {length.written()} {start} delivery")
}

fn Sheet.give_time(edit self, world: World, end: Date, words: Str) {
  @add(end, words)
  if end < @deadline {
    return @add(@deadline, "Deadline unchanged, as it was already later")
  }

  @deadline = world.moved(end)
  @add_closed(world, end, @deadline)
  @add(
    @deadline,
    if @deadline == end { "Deadline" } else { "Deadline, moved to the next open day" },
  )
}

fn Sheet.restart(edit self, world: World, ended: Date, how: Str) {
  length = world.after_review else world.to_appeal
  @add(ended, "Clock restarts: review {how}")
  end = @count(world, length, ended, world.counts_delivery_day)
  start = if world.counts_delivery_day { "starting with" } else { "after" }
  @give_time(world, end, "End of {length.written()} {start} the review's end")
}

fn Sheet.margin(self, date: Date) -> Text {
  days_late = date.day_number() - @deadline.day_number()
  match days_late {
    0 => "on the last day"
    _ if days_late > 0 => "{days_late.with_noun("day")} after the deadline"
    else => "{(-days_late).with_noun("day")} before the deadline"
  }
}

// A review that was asked for, as the positions of its happenings.
data Asking { request: Int, acceptance: Int? = none, end: Int? = none }

// Returns none if a happening is out of order.
fn askings(happenings: [Happening]) -> List<Asking>? {
  var found = List<Asking>()
  for at, happening in happenings {
    is_open = found.last() is some(latest) and latest.end is none
    match happening {
      :request(_) if not is_open => found.push(Asking { request: at })
      :acceptance(_) if is_open and found[found.size - 1].acceptance is none =>
        found[found.size - 1].acceptance = at
      :outcome(_) | :withdrawal(_) if is_open => found[found.size - 1].end = at
      :request(_) | :acceptance(_) | :withdrawal(_) => return none
      :outcome(_) if happenings.any(other => other is :request(_)) => return none
      :outcome(_) | :until(_) | :by(_) => {}
    }
  }

  found
}

fn World.askings(self) -> List<Asking> { askings(@happenings) else panic("they're in order") }

// `dates` has one date for the decision, and one for each happening that has a date.
fn World.date_at(self, at: Int, dates: [Date]) -> Date {
  dates[1 + @happenings[..at].count(above => above is not :by(_))]
}

// Returns whether the request counts.
fn Sheet.ask(edit self, world: World, asking: Asking, dates: [Date]) -> Bool {
  var start = world.date_at(asking.request, dates)
  @add(start, "Review requested {@margin(start)}")
  if asking.acceptance is some(at) {
    accepted = world.date_at(at, dates)
    @add(accepted, "Late request accepted")
    if accepted > start { start = accepted }
  } else if start > @deadline {
    return false
  }

  if asking.end is not none { return true }
  match world.lapse {
    some(length) => {
      lapsed = @count(world, length, start, false)
      @restart(world, lapsed, "lapsed after {length.written()}")
    }
    none => @is_pending = true
  }

  true
}

fn World.sheet(self, dates: [Date]) -> Sheet {
  var sheet = Sheet { rows: [], deadline: calendar_start }, idle_end: Int? = none
  sheet.run_clock(self, "Decision", @decision.route, dates[0], @to_appeal)
  no_restart = "with no restart as the request was late"
  for at, happening in @happenings {
    match happening {
      :request(_) => {
        asking = @askings().first_where(asked => asked.request == at) else panic("it's listed")
        if not sheet.ask(self, asking, dates) { idle_end = asking.end }
      }
      :acceptance(_) => {}
      :outcome(sent) if idle_end == at =>
        sheet.add(@date_at(at, dates), "Review outcome sent by {sent.route.name}, {no_restart}")
      :outcome(sent) => {
        title = "Clock restarts: review outcome"
        sheet.run_clock(self, title, sent.route, @date_at(at, dates), @after_review else @to_appeal)
      }
      :withdrawal(_) if idle_end == at =>
        sheet.add(@date_at(at, dates), "Review withdrawn, {no_restart}")
      :withdrawal(_) => sheet.restart(self, @date_at(at, dates), "withdrawn")
      :until(_) => sheet.give_time(self, @date_at(at, dates), "Extension granted until this day")
      :by(length) => {
        end = sheet.count(self, length, sheet.deadline, false)
        sheet.give_time(self, end, "End of an extension by {length.written()}")
      }
    }
  }

  sheet
}

// Every way to choose one version of each date. The last date changes fastest.
fn choices(dated_lines: [Dated]) -> List<List<Date>> {
  var found: List<List<Date>> = [[]]
  for dated in dated_lines {
    found = found.flat_map(chosen => dated.dates().map(date => chosen + [date]))
  }

  found
}

fn World.arrival_origin(self) -> Date {
  if not @arrives_near_deadline { return calendar_start }
  choices(@lines_before_appeal()).map(dates => @sheet(dates).deadline).min()
    else panic("every date has a version")
}

// The three files.

fn Length.written(self) -> Text {
  match self {
    :days(amount) => amount.with_noun("day")
    :open_days(amount) => amount.with_noun("open day")
    :months(amount) => amount.with_noun("month")
  }
}

fn written(accounts: Accounts, origin: Date = calendar_start) -> Text {
  match accounts {
    :listed(listed) =>
      listed.map(account => "{next(origin, account.offset)}{account.credit()}").join(" or ")
    :span(first, more_days) =>
      "{next(origin, first.offset)} to {next(origin, first.offset + more_days)}{first.credit()}"
  }
}

fn Account.credit(self) -> Text {
  if @source is some(named) { " ({named.name})" } else { "" }
}

fn World.rules_file(self) -> Text {
  closed = @closed_weekdays.map(number => weekday_names[number - 1]).join(", ")
  var file = """
    time to appeal: {@to_appeal.written()}
    day one: the day {if @counts_delivery_day { "of" } else { "after" }} delivery
    closed on: {if closed.is_empty() { "none" } else { closed }}

    """
  if @after_review is some(length) { file.add("time after review: {length.written()}\n") }
  if @lapse is some(length) { file.add("review lapses after: {length.written()}\n") }
  for route in Route.all {
    allowance = @allowances[Int(route)]
    moves = if allowance.moves { ", or the next open day" } else { "" }
    file.add("delivery by {route.name}: {allowance.length?.written() else "same day"}{moves}\n")
  }

  file
}

fn World.closures_file(self) -> Text {
  var file = ""
  for at, holiday in @holidays {
    range = if holiday.more_days is none { "" } else { " to {holiday.last()}" }
    file.add("{holiday.first()}{range}: Holiday {at}\n")
  }

  file
}

fn World.cases_file(self) -> Text {
  var file = "case: A\ndecision sent by {@decision.route.name}: {written(@decision.accounts)}\n"
  for happening in @happenings {
    file.add(match happening {
      :request(arrived) => "review requested: {written(arrived)}\n"
      :acceptance(accepted) => "late request accepted: {written(accepted)}\n"
      :withdrawal(withdrawn) => "review withdrawn: {written(withdrawn)}\n"
      :outcome(sent) => "review outcome sent by {sent.route.name}: {written(sent.accounts)}\n"
      :until(granted) => "extension until: {written(granted)}\n"
      :by(length) => "extension by: {length.written()}\n"
    })
  }

  file + "appeal received: {written(@received, @arrival_origin())}\n"
}

// The report that's expected.

// A line of the case that has a date.
data Dated { name: Text, accounts: Accounts, origin: Date }

fn Dated.new(event: Str, line: Int, accounts: Accounts, origin: Date = calendar_start) -> Dated {
  Dated { name: "\"{event}\" (line {line})", accounts, origin }
}

fn Dated.dates(self) -> List<Date> { dates_of(@accounts, @origin) }

fn Dated.is_inside(self, date: Date) -> Bool {
  @accounts is :span(_, _) and @dates().has(next(date, -1)) and @dates().has(next(date))
}

fn Dated.version(self, date: Date) -> Text {
  sources = @accounts.day_by_day()
    .filter(((offset, _)) => next(@origin, offset) == date)
    .filter_map(((_, source)) => source?.name)
  var words = shown(date)
  if @is_inside(date) {
    words.add(", a day inside the span")
  } else if @accounts is :span(_, _) {
    words.add(", the span's {if @dates().has(next(date)) { "first" } else { "last" }} day")
  }

  if sources.is_empty() { words } else { "{words} ({sources.join("; ")})" }
}

fn shown(date: Date) -> Text { "{weekday_names[date.weekday() - 1][..3]} {date}" }

fn World.lines_before_appeal(self) -> List<Dated> {
  var found: List<Dated> = [Dated("decision sent by {@decision.route.name}", 2, @decision.accounts)]
  for at, happening in @happenings {
    match happening {
      :request(arrived) => found.push(Dated("review requested", 3 + at, arrived))
      :acceptance(accepted) => found.push(Dated("late request accepted", 3 + at, accepted))
      :withdrawal(withdrawn) => found.push(Dated("review withdrawn", 3 + at, withdrawn))
      :outcome(sent) =>
        found.push(Dated("review outcome sent by {sent.route.name}", 3 + at, sent.accounts))
      :until(granted) => found.push(Dated("extension until", 3 + at, granted))
      :by(_) => {}
    }
  }

  found
}

fn World.dated_lines(self) -> List<Dated> {
  @lines_before_appeal()
    + [Dated("appeal received", 3 + @happenings.size, @received, @arrival_origin())]
}

// One version of each date, and what comes of it.
data Telling { dates: List<Date>, sheet: Sheet }

fn Telling.is_late(self) -> Bool {
  not @sheet.is_pending and @dates[@dates.size - 1] > @sheet.deadline
}

fn World.telling(self, dates: [Date]) -> Telling {
  var sheet = @sheet(dates)
  received = dates[dates.size - 1]
  timing = if sheet.is_pending {
    ", with the review still pending"
  } else {
    " {sheet.margin(received)}"
  }

  sheet.add(received, "Appeal received{timing}")
  Telling { dates, sheet }
}

fn World.cautions(self, tellings: [Telling]) -> List<Text> {
  dated_lines = @dated_lines()
  var found = List<Text>()
  for telling in tellings {
    for (position, event) in [(dated_lines.size - 1, "the appeal")] + reviews(dated_lines) {
      if telling.dates[position] < telling.dates[0] {
        found.push_unique("  Check the dates: {event} is dated before the decision.")
      }
    }

    for asking in @askings() {
      requested = @date_at(asking.request, telling.dates)
      if [asking.acceptance, asking.end].any(
        place => place is some(at) and @date_at(at, telling.dates) < requested
      ) {
        found.push_unique("  Check the dates: a review is dated before its request.")
      }
    }

    for at, happening in @happenings {
      if happening is :until(_) and @date_at(at, telling.dates) < telling.dates[0] {
        found.push_unique("  Check the dates: an extension is dated before the decision.")
      }
    }

    // Every holiday begins in 2028, as every count does.
    year = if @holidays.is_empty() { 2028 } else { 2029 }
    if telling.is_late() and telling.sheet.deadline.year >= year {
      found.push_unique("  Check the closures: none is listed as beginning in {year}.")
    }
  }

  found
}

fn reviews(dated_lines: [Dated]) -> List<(Int, Text)> {
  var found = List<(Int, Text)>()
  for position, dated in dated_lines {
    if dated.name.contains("review") or dated.name.contains("request") {
      found.push((position, "a review"))
    }
  }

  found
}

fn by_answers(tellings: [Telling], in_time: Str, late: Str, mixed: Str) -> Text {
  if tellings.all(telling => telling.is_late()) { return late }
  if tellings.any(telling => telling.is_late()) { mixed } else { in_time }
}

// Says whether two tellings that differ in this date alone have different answers.
fn matters(tellings: [Telling], position: Int) -> Bool {
  tellings.any(
    one => one.is_late() and tellings.any(other => {
      not other.is_late()
        and one.dates[..position] == other.dates[..position]
        and one.dates[position + 1..] == other.dates[position + 1..]
    })
  )
}

fn Telling.inner_days(self, dated_lines: [Dated]) -> List<(Int, Date)> {
  List
    .filled_by(dated_lines.size, position => (position, @dates[position]))
    .filter(((position, date)) => dated_lines[position].is_inside(date))
}

// Just the ends of each span are printed, unless they leave out one of the two answers.
fn printed_tellings(dated_lines: [Dated], tellings: [Telling]) -> List<Telling> {
  ends = tellings.filter(telling => telling.inner_days(dated_lines).is_empty())
  saving = tellings
    .filter(telling => ends.all(end => end.is_late() != telling.is_late()))
    .map(telling => telling.inner_days(dated_lines))
    .sorted_by(inner_days => inner_days.size)
  added = saving.first() else return ends
  tellings.filter(telling => telling.inner_days(dated_lines).all(inner => added.has(inner)))
}

fn dispute_lines(
  tellings: [Telling],
  printed: [Telling],
  position: Int,
  dated: Dated,
) -> List<Text> {
  if dated.dates().size == 1 { return [] }
  if not matters(tellings, position) {
    return ["  The dispute over {dated.name} doesn't change the answer."]
  }

  dates = dated.dates().filter(date => printed.any(telling => telling.dates[position] == date))
  ["  The dispute over {dated.name} changes the answer:"] + dates.map(date => {
    settled = tellings.filter(telling => telling.dates[position] == date)
    answer = by_answers(settled, "in time", "late", "it depends on the other dates")
    "    If {dated.version(date)}: {answer}"
  })
}

fn World.report_lines(self) -> List<Text> {
  dated_lines = @dated_lines()
  tellings = choices(dated_lines).map(dates => @telling(dates))
  verdict = by_answers(tellings, "IN TIME", "LATE", "DEPENDS ON A DISPUTED DATE")
  printed = printed_tellings(dated_lines, tellings)
  var lines = ["Case A: {verdict}"] + @cautions(printed + tellings)
  if tellings is [only] { return lines + only.sheet.rows.map(row => "  {row}") }

  total = printed.size
  in_time = printed.count(telling => not telling.is_late())
  lines.push(
    by_answers(
      tellings,
      "  It's in time under each of the {total} versions of the dates.",
      "  It's late under each of the {total} versions of the dates.",
      "  It's in time under {in_time} of the {total} versions of the dates, so it can't be called late.",
    )
  )

  for position, dated in dated_lines { lines += dispute_lines(tellings, printed, position, dated) }
  for at, telling in printed {
    answer = if telling.is_late() { "late" } else { "in time" }
    lines += ["", "  Version {at + 1} of {total}: {answer}"]
    for position, dated in dated_lines {
      if dated.dates().size > 1 {
        lines.push("    Taking {dated.name} as {dated.version(telling.dates[position])}")
      }
    }

    lines += telling.sheet.rows.map(row => "    {row}")
  }

  lines
}

fn expect_model_report(world: World) {
  expect run_on(world.rules_file(), world.cases_file(), closures: world.closures_file())
    == CommandResult { stdout: world.report_lines().join("\n") + "\n" }
}

fn Accounts.undisputed(self) -> Accounts {
  match self {
    :listed(accounts) => :listed([accounts[0]])
    :span(first, _) => :span(first, more_days: 0)
  }
}

fn Happening.undisputed(self) -> Happening {
  match self {
    :request(accounts) => :request(accounts.undisputed())
    :acceptance(accounts) => :acceptance(accounts.undisputed())
    :outcome(sent) => :outcome(Sending { ..sent, accounts: sent.accounts.undisputed() })
    :withdrawal(accounts) => :withdrawal(accounts.undisputed())
    :until(accounts) => :until(accounts.undisputed())
    :by(length) => :by(length)
  }
}

// Leaves out what would be refused. Only the first three keep their disputes, or the model would
// take too long.
fn in_order(drawn: Happenings) -> Happenings {
  var kept = List<Happening>()
  for happening in drawn {
    if askings(kept + [happening]) is none { continue }
    kept.push(if kept.size < 3 { happening } else { happening.undisputed() })
  }

  kept
}

test "the command prints just what the model does" (world: World) with scenarios {
  expect_model_report(World { ..world, happenings: in_order(world.happenings) })
}

fn dispute(first: Offset, second: Offset) -> Accounts {
  :listed([Account { offset: first, source: :log }, Account { offset: second, source: none }])
}

// Few generated cases have this many disputes. As the appeal gets later, they matter in turn.
test "the right ones of five disputes are said to matter" with scenarios {
  arrival = each(10..45)
  expect_model_report(World {
    to_appeal: :days(10),
    after_review: :open_days(5),
    lapse: none,
    counts_delivery_day: false,
    allowances: [
      Allowance { length: :open_days(2), moves: false },
      Allowance { length: none, moves: false },
      Allowance { length: :days(3), moves: true },
    ],
    closed_weekdays: [6, 7],
    holidays: [Holiday { offset: 20, more_days: 2 }],
    decision: Sending { route: :post, accounts: dispute(0, 6) },
    happenings: [
      :until(dispute(28, 13)),
      :outcome(Sending { route: :courier, accounts: dispute(3, 23) }),
      :until(dispute(8, 41)),
    ],
    received: dispute(arrival, arrival + 1),
    arrives_near_deadline: false,
  })
}

// Few generated cases have a whole review. The request is on the last day or the day after, and the
// acceptance and the end are before it or after it.
test "each course that a review can take is counted as the model counts it" with scenarios {
  is_accepted = each(false, true)
  ends: List<Happening> = [
    :outcome(Sending { route: :post, accounts: dispute(9, 24) }),
    :withdrawal(dispute(9, 24)),
  ]

  var happenings: List<Happening> = [:request(dispute(10, 11)), :by(:days(3))]
  if is_accepted { happenings.push(:acceptance(dispute(8, 18))) }
  if ends.get(each(0..=2)) is some(end) { happenings += [end, :by(:days(1))] }

  lapses: List<Length?> = [none, :open_days(4), :months(1)]
  counts_delivery_day = each(false, true)
  expect_model_report(World {
    to_appeal: :days(if counts_delivery_day { 11 } else { 10 }),
    after_review: :open_days(5),
    lapse: lapses[each(0..3)],
    counts_delivery_day,
    allowances: [
      Allowance { length: :open_days(2), moves: false },
      Allowance { length: none, moves: false },
      Allowance { length: :days(3), moves: true },
    ],
    closed_weekdays: [6, 7],
    holidays: [Holiday { offset: 24, more_days: 0 }],
    decision: Sending { route: :email, accounts: :listed([Account { offset: 0, source: none }]) },
    happenings,
    received: dispute(0, 1),
    arrives_near_deadline: true,
  })
}

fn span(first: Offset, more_days: LaterDays) -> Accounts {
  :span(Account { offset: first, source: :receipt }, more_days)
}

// Few generated cases have a span across a deadline. Here the request's moves across the first one,
// and the appeal's across the one that follows the lapse.
test "spans that cross a deadline are reported as the model reports them" with scenarios {
  expect_model_report(World {
    to_appeal: :days(10),
    after_review: :days(5),
    lapse: :days(4),
    counts_delivery_day: false,
    allowances: [Allowance { length: none, moves: false }; 3],
    closed_weekdays: [7],
    holidays: [],
    decision: Sending { route: :email, accounts: span(0, each(0, 2)) },
    happenings: [:request(span(each(6..=11), 4))],
    received: span(each(15..=22), 2),
    arrives_near_deadline: false,
  })
}
