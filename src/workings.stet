// Sets out a count as dated rows, so that a reader can check it against a wall calendar.
import ./closures { Closures }
import ./counting { Cause, Count, Delivery, Request, Stage }
import ./days { Day }
import ./periods { DayOne, Period }
import ./tribunal { Tribunal }

pub fn rows(tribunal: Tribunal, count: Count) -> List<Text> {
  var shown = List<Text>(), in_force: Day? = none
  for stage in count.stages {
    shown += cause_rows(tribunal, stage, in_force)
    if gives_time(stage.cause) { shown += deadline_rows(tribunal.closures, stage, in_force) }
    in_force = stage.deadline
  }

  shown + [appeal_row(count)]
}

fn gives_time(cause: Cause) -> Bool {
  match cause {
    :decision(_)
      | :lapse(_, _)
      | :outcome(_)
      | :withdrawal(_)
      | :extension_until
      | :extension_by(_) => true
    :request(_) | :acceptance | :barred_outcome(_) | :barred_withdrawal(_) => false
  }
}

fn appeal_row(count: Count) -> Text {
  received = count.timeline.received
  if count.review is :pending {
    return row(received, "Appeal received, with the review still pending")
  }

  row(received, "Appeal received {margin(received, count.deadline)}")
}

const no_restart = "with no restart as the request was late"

fn cause_rows(tribunal: Tribunal, stage: Stage, in_force: Day?) -> List<Text> {
  match stage.cause {
    :decision(delivery) => {
      clock_rows(tribunal, "Decision", delivery, tribunal.time_to_appeal, stage.end)
    }
    :request(request) => request_rows(request, after_decision(in_force))
    :lapse(request, lapse) => request_rows(request, after_decision(in_force))
      + uncounted_rows(tribunal.closures, lapse.period, lapse.start, :day_after, lapse.day)
      + restart_rows(tribunal, lapse.day, "lapsed after {lapse.period.show()}", stage.end)
    :acceptance => []  // Its row is straight below its request's.
    :outcome(delivery) => {
      title = "Clock restarts: review outcome"
      clock_rows(tribunal, title, delivery, tribunal.time_after_review, stage.end)
    }
    :withdrawal(day) => restart_rows(tribunal, day, "withdrawn", stage.end)
    :barred_outcome(notice) => [
      row(notice.sent, "Review outcome sent by {notice.method.name}, {no_restart}"),
    ]
    :barred_withdrawal(day) => [row(day, "Review withdrawn, {no_restart}")]
    :extension_until => [row(stage.end, "Extension granted until this day")]
    :extension_by(period) => {
      uncounted_rows(tribunal.closures, period, after_decision(in_force), :day_after, stage.end)
        + [row(stage.end, "End of an extension by {period.show()}")]
    }
  }
}

fn after_decision(in_force: Day?) -> Day { in_force else panic("the decision's stage comes first") }

fn request_rows(request: Request, in_force: Day) -> List<Text> {
  requested = row(request.arrived, "Review requested {margin(request.arrived, in_force)}")
  accepted = request.accepted else return [requested]
  [requested, row(accepted, "Late request accepted")]
}

fn row(day: Day, words: Str) -> Text { "{days.show(day)}  {words}" }

// The rows from the sending of a notice to the end of the time that it gives.
fn clock_rows(
  tribunal: Tribunal,
  title: Str,
  delivery: Delivery,
  period: Period,
  end: Day,
) -> List<Text> {
  start = if tribunal.day_one is :same_day {
    "starting with the day of delivery"
  } else {
    "after delivery"
  }

  [row(delivery.notice.sent, "{title} sent by {delivery.notice.method.name}")]
    + delivery_rows(tribunal.closures, delivery)
    + uncounted_rows(tribunal.closures, period, delivery.day, tribunal.day_one, end)
    + [row(end, "End of {period.show()} {start}")]
}

// The rows from the end of a review that has no outcome to the end of the time that it gives.
fn restart_rows(tribunal: Tribunal, ended: Day, how: Str, end: Day) -> List<Text> {
  period = tribunal.time_after_review
  start = if tribunal.day_one is :same_day { "starting with" } else { "after" }
  [row(ended, "Clock restarts: review {how}")]
    + uncounted_rows(tribunal.closures, period, ended, tribunal.day_one, end)
    + [row(end, "End of {period.show()} {start} the review's end")]
}

fn delivery_rows(closures: Closures, delivery: Delivery) -> List<Text> {
  var shown = List<Text>(), timing = "on the day that it was sent"
  if delivery.notice.method.allowance is some(allowance) {
    shown =
      uncounted_rows(closures, allowance, delivery.notice.sent, :day_after, delivery.allowance_end)
    timing = "after {allowance.show()}"
  }

  if delivery.day == delivery.allowance_end {
    return shown + [row(delivery.day, "Counts as delivered {timing}")]
  }

  shown
    + [row(delivery.allowance_end, "Would count as delivered {timing}")]
    + closed_rows(closures, delivery.allowance_end, delivery.day)
    + [row(delivery.day, "Counts as delivered on the next open day")]
}

fn deadline_rows(closures: Closures, stage: Stage, in_force: Day?) -> List<Text> {
  if in_force is some(standing) and stage.end < standing {
    return [row(stage.deadline, "Deadline unchanged, as it was already later")]
  }

  if stage.deadline == stage.end { return [row(stage.deadline, "Deadline")] }
  closed_rows(closures, stage.end, stage.deadline)
    + [row(stage.deadline, "Deadline, moved to the next open day")]
}

// The days that a period of open days leaves out.
fn uncounted_rows(
  closures: Closures,
  period: Period,
  start: Day,
  day_one: DayOne,
  end: Day,
) -> List<Text> {
  if period.unit is :open_days { closed_rows(closures, start + day_one.offset, end) } else { [] }
}

fn closed_rows(closures: Closures, from: Day, until: Day) -> List<Text> {
  var shown = List<Text>()
  for day in from..until {
    if not closures.is_open(day) { shown.push(row(day, "  Closed: {closures.reason(day)}")) }
  }

  shown
}

fn margin(arrived: Day, deadline: Day) -> Text {
  gap = (arrived - deadline).abs()
  if gap == 0 { return "on the last day" }
  "{gap.with_noun("day")} {if arrived > deadline { "after" } else { "before" }} the deadline"
}
