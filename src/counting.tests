import ./helpers { on, usual_tribunal }
import ./periods { Unit }

fn notice(method: Str, sent: Str) -> Notice<Day> {
  Notice {
    sent: on(sent),
    method: usual_tribunal().methods.first_where(known => known.name == method)
      else panic("it's listed"),
  }
}

fn delivered(method: Str, sent: Str) -> Day { deliver(usual_tribunal(), notice(method, sent)).day }

test "each method has its own allowance" {
  expect delivered("email", "2026-04-02") == on("2026-04-02")
  expect delivered("post", "2026-04-02") == on("2026-04-08")
  expect delivered("courier", "2026-03-06") == on("2026-03-09")
}

test "a delivery on a closed day moves only if its method says so" {
  expect delivered("email", "2026-03-07") == on("2026-03-07")
  expect delivered("courier", "2026-03-04") == on("2026-03-09")
}

test "a deadline on Good Friday moves past Easter, and its last day is in time" {
  decision = notice("post", "2026-03-02")
  last_day = count(usual_tribunal(), Timeline { decision, received: on("2026-04-07") })
  expect last_day.stages[0].end == on("2026-04-03") and last_day.deadline == on("2026-04-07")
  expect not last_day.is_late()
  expect count(usual_tribunal(), Timeline { decision, received: on("2026-04-08") }).is_late()
}

test "counting the day of delivery shortens the time, but not the allowance" {
  strict = Tribunal { ..usual_tribunal(), day_one: :same_day }
  counted =
    count(strict, Timeline { decision: notice("post", "2026-03-02"), received: on("2026-04-07") })
  expect counted.stages[0].cause is :decision(delivery) and delivery.day == on("2026-03-04")
  expect counted.deadline == on("2026-04-02")
}

// Without changes, the deadline is Tuesday 2026-04-07.
fn deadline_after(changes: List<Change<Day>>) -> Day {
  timeline = Timeline {
    decision: notice("post", "2026-03-02"),
    changes,
    received: on("2026-04-08"),
  }

  count(usual_tribunal(), timeline).deadline
}

test "an outcome restarts the clock from its own delivery, even after time ran out" {
  expect deadline_after([:outcome(notice("email", "2026-03-20"))]) == on("2026-04-20")
  expect deadline_after([:outcome(notice("post", "2026-05-01"))]) == on("2026-06-05")
}

test "the later of two outcomes sets the deadline, in whichever order they're listed" {
  first: Change<Day> = :outcome(notice("email", "2026-03-20"))
  second: Change<Day> = :outcome(notice("email", "2026-05-20"))
  expect deadline_after([first, second]) == on("2026-06-22")
  expect deadline_after([second, first]) == on("2026-06-22")
}

test "a quick outcome takes no time away" {
  expect deadline_after([:outcome(notice("email", "2026-03-02"))]) == on("2026-04-07")
}

const two_weeks: Change<Day> = :extension_by(Period { amount: 14, unit: :days })

test "an extension until a closed day runs to the next open one" {
  expect deadline_after([:extension_until(on("2026-05-01"))]) == on("2026-05-01")
  expect deadline_after([:extension_until(on("2026-05-02"))]) == on("2026-05-04")
}

test "an extension until an earlier day changes nothing" {
  expect deadline_after([:extension_until(on(each("2025-05-01", "2026-04-02", "2026-04-07")))])
    == on("2026-04-07")
}

test "an extension by a period runs from the deadline in force" {
  outcome: Change<Day> = :outcome(notice("email", "2026-03-27"))
  expect deadline_after([two_weeks]) == on("2026-04-21")
  expect deadline_after([two_weeks, two_weeks]) == on("2026-05-05")
  expect deadline_after([outcome, two_weeks]) == on("2026-05-11")
  expect deadline_after([two_weeks, outcome]) == on("2026-04-27")
}

test "an outcome doesn't cut a long extension short" {
  expect deadline_after([
    :extension_until(on("2026-09-01")),
    :outcome(notice("email", "2026-03-27")),
  ]) == on("2026-09-01")
}

type Few = Int where 1 <= it <= 40
type Happening = outcome(Few) | until(Few) | by(Few, Unit)

fn as_change(happening: Happening) -> Change<Day> {
  match happening {
    :outcome(days_on) =>
      :outcome(Notice { ..notice("post", "2026-03-02"), sent: on("2026-03-02") + days_on })
    :until(days_on) => :extension_until(on("2026-03-25") + days_on)
    :by(amount, unit) => :extension_by(Period { amount, unit })
  }
}

test "one more change, at any point, never makes the final deadline earlier" (
  earlier: List<Happening>,
  extra: Happening,
  later: List<Happening>,
) {
  expect deadline_after((earlier + [extra] + later).map(happening => as_change(happening)))
    >= deadline_after((earlier + later).map(happening => as_change(happening)))
}
