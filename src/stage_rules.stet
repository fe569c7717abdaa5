// The counting rules as a test of each stage that a report shows. It never runs.
//
// A Standing has only the deadline, so it leaves out the days on the way there, such as a delivery
// or a lapse. These functions cover those too. They say what makes a day right, as that it's the
// first open one, and not how to find it, so they don't share a slip in the arithmetic. They look
// below a request with the same three functions as standing.stet.
part of counting

pub spec fn Count.follows(self, tribunal: Tribunal) -> Bool {
  changes = @timeline.changes
  @stages.size == changes.size + 1
    and @stages[0].follows_decision(tribunal, @timeline.decision)
    and @deadline == @stages[changes.size].deadline
    and @review == @stages[changes.size].review
    and every at in 0..changes.size {
      @stages[at + 1].follows_change(
        tribunal,
        changes[at],
        changes[at + 1..],
        @stages[at].deadline,
        @stages[at].review,
      )
    }
}

spec fn Stage.follows_decision(self, tribunal: Tribunal, decision: Notice<Day>) -> Bool {
  @cause is :decision(delivery)
    and delivery.follows(tribunal, decision)
    and tribunal.time_to_appeal.ends_on(@end, delivery.day, tribunal.day_one, tribunal.closures)
    and tribunal.closures.is_first_open(@deadline, @end)
    and @review is :over
}

spec fn Stage.follows_change(
  self,
  tribunal: Tribunal,
  change: Change<Day>,
  below: [Change<Day>],
  in_force: Day,
  review: Review,
) -> Bool {
  closures = tribunal.closures
  is_counted = match change {
    :request(arrived) => @follows_request(tribunal, arrived, below, in_force)
    :acceptance(_) => @cause is :acceptance and @end == in_force and @review == review
    :outcome(notice) if review is :barred =>
      @cause == :barred_outcome(notice) and @end == in_force and @review is :over
    :outcome(notice) => @cause is :outcome(delivery)
      and delivery.follows(tribunal, notice)
      and @restarts_on(tribunal, delivery.day)
    :withdrawal(day) if review is :barred =>
      @cause == :barred_withdrawal(day) and @end == in_force and @review is :over
    :withdrawal(day) => @cause == :withdrawal(day) and @restarts_on(tribunal, day)
    :extension_until(day) => @cause is :extension_until and @end == day and @review == review
    :extension_by(period) => @cause is :extension_by(shown)
      and shown == period
      and period.ends_on(@end, in_force, :day_after, closures)
      and @review == review
  }

  is_counted and closures.is_first_open(@deadline, max(@end, in_force))
}

spec fn Stage.follows_request(
  self,
  tribunal: Tribunal,
  arrived: Day,
  below: [Change<Day>],
  in_force: Day,
) -> Bool {
  request = Request { arrived, accepted: acceptance_in(below) }
  if arrived > in_force and request.accepted is none {
    return @cause == :request(request) and @end == in_force and @review is :barred
  }

  if tribunal.review_lapse is some(period) and not has_end(below) {
    return @cause is :lapse(shown, lapse)
      and shown == request
      and lapse.start == lapse_start(arrived, below)
      and lapse.period == period
      and period.ends_on(lapse.day, lapse.start, :day_after, tribunal.closures)
      and @restarts_on(tribunal, lapse.day)
  }

  @cause == :request(request) and @end == in_force and @review is :pending
}

spec fn Stage.restarts_on(self, tribunal: Tribunal, ended: Day) -> Bool {
  tribunal.time_after_review.ends_on(@end, ended, tribunal.day_one, tribunal.closures)
    and @review is :over
}

spec fn Delivery.follows(self, tribunal: Tribunal, notice: Notice<Day>) -> Bool {
  is_allowed_for = match notice.method.allowance {
    some(allowance) => allowance.ends_on(@allowance_end, notice.sent, :day_after, tribunal.closures)
    none => @allowance_end == notice.sent
  }

  is_placed = if notice.method.needs_open_day {
    tribunal.closures.is_first_open(@day, @allowance_end)
  } else {
    @day == @allowance_end
  }

  @notice == notice and is_allowed_for and is_placed
}

// The day on which a stage restarts the clock, if it does.
spec fn restart_day(cause: Cause) -> Day? {
  match cause {
    :lapse(_, lapse) => lapse.day
    :outcome(delivery) => delivery.day
    :withdrawal(day) => day
    else => none
  }
}
