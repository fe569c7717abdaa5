// The counting rules as a calculation of the deadline alone. It never runs.
//
// The code keeps every stage and may fail, which makes two of its counts hard to compare. A
// Standing is a plain value that every case has, and `count` is proved to reach it. So
// promises.stet can compare a case with and without one of its events, and a claim can say just
// when a count fails.
part of counting

// The deadline is `past_calendar` if it can't be counted.
pub spec data Standing { deadline: Int, review: Review } where deadline <= past_calendar

pub spec fn Standing.makes_late(self, received: Day) -> Bool {
  @review is not :pending and received > @deadline
}

pub spec fn final_standing(
  tribunal: Tribunal,
  decision: Notice<Day>,
  changes: [Change<Day>],
) -> Standing {
  standing_after_all(tribunal, changes, first_standing(tribunal, decision))
}

spec fn first_standing(tribunal: Tribunal, decision: Notice<Day>) -> Standing {
  delivered = delivery_day(tribunal, decision)
  end = tribunal.time_to_appeal.last_day(delivered, tribunal.day_one, tribunal.closures)
  Standing { deadline: tribunal.closures.next_open(end), review: :over }
}

spec fn standing_after_all(
  tribunal: Tribunal,
  changes: [Change<Day>],
  start: Standing,
) -> Standing {
  claim start.deadline <= result.deadline

  first = changes.first() else return start
  standing_after_all(
    tribunal,
    changes[1..],
    standing_after_one(tribunal, first, changes[1..], start),
  )
}

spec fn standing_after_one(
  tribunal: Tribunal,
  change: Change<Day>,
  below: [Change<Day>],
  start: Standing,
) -> Standing {
  match change {
    :request(arrived) if arrived > start.deadline and acceptance_in(below) is none => Standing {
      ..start,
      review: :barred,
    }
    :request(arrived) => if tribunal.review_lapse is some(period) and not has_end(below) {
      start.restarted(
        tribunal,
        period.last_day(lapse_start(arrived, below), :day_after, tribunal.closures),
      )
    } else {
      Standing { ..start, review: :pending }
    }
    :acceptance(_) => start
    :outcome(_) | :withdrawal(_) if start.review is :barred => Standing { ..start, review: :over }
    :outcome(notice) => start.restarted(tribunal, delivery_day(tribunal, notice))
    :withdrawal(day) => start.restarted(tribunal, day)
    :extension_until(day) => start.extended(tribunal, day)
    :extension_by(period) =>
      start.extended(tribunal, period.last_day(start.deadline, :day_after, tribunal.closures))
  }
}

spec fn has_end(changes: [Change<Day>]) -> Bool {
  any change in changes { change is :outcome(_) | :withdrawal(_) }
}

spec fn lapse_start(arrived: Day, below: [Change<Day>]) -> Day {
  if acceptance_in(below) is some(accepted) and accepted > arrived { accepted } else { arrived }
}

spec fn acceptance_in(below: [Change<Day>]) -> Day? {
  match try below.first() {
    :acceptance(day) => day
    :outcome(_) | :withdrawal(_) => none
    else => acceptance_in(below[1..])
  }
}

spec fn Standing.extended(self, tribunal: Tribunal, end: Int) -> Standing {
  Standing { ..self, deadline: tribunal.closures.next_open(max(end, @deadline)) }
}

spec fn Standing.restarted(self, tribunal: Tribunal, ended: Int) -> Standing {
  end = tribunal.time_after_review.last_day(ended, tribunal.day_one, tribunal.closures)
  Standing { ..@extended(tribunal, end), review: :over }
}

spec fn delivery_day(tribunal: Tribunal, notice: Notice<Day>) -> Int {
  allowance_end = match notice.method.allowance {
    some(allowance) => allowance.last_day(notice.sent, :day_after, tribunal.closures)
    none => notice.sent
  }

  if notice.method.needs_open_day {
    tribunal.closures.next_open(allowance_end)
  } else {
    allowance_end
  }
}
