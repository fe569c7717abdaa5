import ./helpers { on, usual_tribunal }

fn notice(method: Str, sent: Str) -> Notice {
  Notice {
    sent: on(sent),
    method: usual_tribunal().methods.first_where(known => known.name == method)
      else panic("it's listed"),
  }
}

fn delivered(method: Str, sent: Str) -> Day { deliver(usual_tribunal(), notice(method, sent)).day }

test "each method has its own allowance" {
  expect delivered("email", "2026-04-02") == on("2026-04-02")
  expect delivered("post", "2026-04-02") == on("2026-04-08")
  expect delivered("courier", "2026-03-06") == on("2026-03-09")
}

test "a delivery on a closed day moves only if its method says so" {
  expect delivered("email", "2026-03-07") == on("2026-03-07")
  expect delivered("courier", "2026-03-04") == on("2026-03-09")
}

test "a deadline on Good Friday moves past Easter, and its last day is in time" {
  decision = notice("post", "2026-03-02")
  last_day = count(usual_tribunal(), Timeline { decision, received: on("2026-04-07") })
  expect last_day.first.end == on("2026-04-03") and last_day.deadline == on("2026-04-07")
  expect not last_day.is_late()
  expect count(usual_tribunal(), Timeline { decision, received: on("2026-04-08") }).is_late()
}

test "counting the day of delivery shortens the time, but not the allowance" {
  strict = Tribunal { ..usual_tribunal(), day_one: :same_day }
  counted =
    count(strict, Timeline { decision: notice("post", "2026-03-02"), received: on("2026-04-07") })
  expect counted.first.delivery.day == on("2026-03-04") and counted.deadline == on("2026-04-02")
}
