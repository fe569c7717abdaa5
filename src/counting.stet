// Works out an appeal's deadline from its dates, and keeps each stage so that it can be shown.
import ./days { Day, past_calendar }
import ./periods { Period }
import ./tribunal { Method, Tribunal }

pub data Notice<When> { sent: When, method: Method }

// Something that may move the deadline after the decision.
pub type Change<When> =
  | outcome(Notice<When>)  // the notice of the review's outcome
  | extension_until(When)
  | extension_by(Period)  // counted from the deadline in force

// What happened in a case. The changes are in the order in which they were made. `When` is a
// Day once a version of each date has been chosen.
pub data Timeline<When> { decision: Notice<When>, changes: List<Change<When>> = [], received: When }

pub data Delivery { notice: Notice<Day>, allowance_end: Day, day: Day }

pub type Cause = decision(Delivery) | outcome(Delivery) | extension_until | extension_by(Period)

// The time that one event gives.
pub data Stage {
  cause: Cause,
  end: Day,       // the last day of that time, which may be closed
  deadline: Day,  // the deadline in force after the event
}

// It has a stage for the decision, and then one for each change.
pub data Count { timeline: Timeline<Day>, stages: List<Stage>, deadline: Day }

pub fn Count.is_late(self) -> Bool { @timeline.received > @deadline }

pub fn count(tribunal: Tribunal, timeline: Timeline<Day>) -> Count {
  claim if succeeds { result.timeline == timeline and result.follows(tribunal) }

  // It fails only if the deadline would be after the calendar's end.
  spec expected = final_deadline(tribunal, timeline.decision, timeline.changes)
  claim if expected <= days.last_day { succeeds and result.deadline == expected } else { fails }

  // Nobody has to appeal by a day on which the tribunal is closed.
  claim if succeeds { tribunal.closures.is_open(result.deadline) }

  // Time that was once given is never taken away.
  claim if succeeds {
    every stage in result.stages { stage.end <= stage.deadline <= result.deadline }
  }

  // An appeal that arrives by a date that was granted is never late, whatever else happened.
  claim if succeeds {
    every change in timeline.changes {
      if change is :extension_until(granted) and timeline.received <= granted {
        not result.is_late()
      }
    }
  }

  first = start_clock(tribunal, timeline.decision)
  var stages: List<Stage> = [first], deadline = first.deadline
  for at, change in timeline.changes {
    invariant deadline_after_all(tribunal, timeline.changes[at..], deadline) == expected

    stage = apply(tribunal, change, deadline)
    deadline = stage.deadline
    stages.push(stage)
  }

  Count { timeline, stages, deadline }
}

fn start_clock(tribunal: Tribunal, decision: Notice<Day>) -> Stage {
  claim if succeeds { result.follows_decision(tribunal, decision) }
  spec expected = first_deadline(tribunal, decision)
  claim if expected <= days.last_day { succeeds and result.deadline == expected } else { fails }

  delivery = deliver(tribunal, decision)
  end = tribunal.time_to_appeal.end(delivery.day, tribunal.day_one, tribunal.closures)
  Stage { cause: :decision(delivery), end, deadline: tribunal.closures.first_open(end) }
}

fn apply(tribunal: Tribunal, change: Change<Day>, in_force: Day) -> Stage {
  claim if succeeds { result.follows_change(tribunal, change, in_force) }
  claim if succeeds { result.deadline >= in_force }
  spec expected = deadline_after_one(tribunal, change, in_force)
  claim if expected <= days.last_day { succeeds and result.deadline == expected } else { fails }

  closures = tribunal.closures
  (cause, end) = match change {
    :outcome(outcome) => {
      delivery = deliver(tribunal, outcome)
      (
        Cause.outcome(delivery),
        tribunal.time_after_review.end(delivery.day, tribunal.day_one, closures),
      )
    }
    :extension_until(day) => (Cause.extension_until, day)
    :extension_by(period) =>
      (Cause.extension_by(period), period.end(in_force, :day_after, closures))
  }

  Stage { cause, end, deadline: closures.first_open(max(end, in_force)) }
}

fn deliver(tribunal: Tribunal, notice: Notice<Day>) -> Delivery {
  claim if succeeds { result.follows(tribunal, notice) }
  spec expected = delivery_day(tribunal, notice)
  claim if expected <= days.last_day { succeeds and result.day == expected } else { fails }

  closures = tribunal.closures
  allowance_end = match notice.method.allowance {
    some(allowance) => allowance.end(notice.sent, :day_after, closures)
    none => notice.sent
  }

  day = if notice.method.needs_open_day {
    closures.first_open(allowance_end)
  } else {
    allowance_end
  }

  Delivery { notice, allowance_end, day }
}

// One more extension or review, at any point in a case, never makes its final deadline earlier.
pub proof fn no_change_costs_time(
  tribunal: Tribunal,
  decision: Notice<Day>,
  earlier: [Change<Day>],
  extra: Change<Day>,
  later: [Change<Day>],
) {
  claim final_deadline(tribunal, decision, earlier + later)
    <= final_deadline(tribunal, decision, earlier + [extra] + later)

  // Both counts reach the same deadline before the extra change, which can only put it off. From
  // there, the later changes keep the two in order.
  first = first_deadline(tribunal, decision)
  in_force = deadline_after_all(tribunal, earlier, first)
  counts_in_turn(tribunal, earlier, [extra] + later, first)
  changes_keep_order(tribunal, later, in_force, deadline_after_one(tribunal, extra, in_force))
}

proof fn counts_in_turn(
  tribunal: Tribunal,
  earlier: [Change<Day>],
  later: [Change<Day>],
  in_force: Int,
) {
  claim deadline_after_all(tribunal, earlier + later, in_force)
    == deadline_after_all(tribunal, later, deadline_after_all(tribunal, earlier, in_force))
}

proof fn changes_keep_order(tribunal: Tribunal, changes: [Change<Day>], sooner: Int, later: Int) {
  require sooner <= later
  claim deadline_after_all(tribunal, changes, sooner)
    <= deadline_after_all(tribunal, changes, later)

  if changes.first() is some(first) {
    change_keeps_order(tribunal, first, sooner, later)
    changes_keep_order(
      tribunal,
      changes[1..],
      deadline_after_one(tribunal, first, sooner),
      deadline_after_one(tribunal, first, later),
    )
  }
}

proof fn change_keeps_order(tribunal: Tribunal, change: Change<Day>, sooner: Int, later: Int) {
  require sooner <= later
  claim deadline_after_one(tribunal, change, sooner) <= deadline_after_one(tribunal, change, later)

  if change is :extension_by(period) {
    periods.last_day_keeps_order(period, sooner, later, :day_after, tribunal.closures)
  }
}

// The deadline as a value, which is `past_calendar` if it can't be counted.

pub spec fn final_deadline(
  tribunal: Tribunal,
  decision: Notice<Day>,
  changes: [Change<Day>],
) -> Int {
  deadline_after_all(tribunal, changes, first_deadline(tribunal, decision))
}

spec fn first_deadline(tribunal: Tribunal, decision: Notice<Day>) -> Int {
  tribunal.closures.next_open(clock_end(tribunal, decision, tribunal.time_to_appeal))
}

spec fn deadline_after_all(tribunal: Tribunal, changes: [Change<Day>], in_force: Int) -> Int {
  claim min(in_force, past_calendar) <= result <= max(in_force, past_calendar)

  first = changes.first() else return in_force
  deadline_after_all(tribunal, changes[1..], deadline_after_one(tribunal, first, in_force))
}

spec fn deadline_after_one(tribunal: Tribunal, change: Change<Day>, in_force: Int) -> Int {
  end = match change {
    :outcome(notice) => clock_end(tribunal, notice, tribunal.time_after_review)
    :extension_until(day) => day
    :extension_by(period) => period.last_day(in_force, :day_after, tribunal.closures)
  }

  tribunal.closures.next_open(max(end, in_force))
}

spec fn clock_end(tribunal: Tribunal, notice: Notice<Day>, period: Period) -> Int {
  period.last_day(delivery_day(tribunal, notice), tribunal.day_one, tribunal.closures)
}

spec fn delivery_day(tribunal: Tribunal, notice: Notice<Day>) -> Int {
  allowance_end = match notice.method.allowance {
    some(allowance) => allowance.last_day(notice.sent, :day_after, tribunal.closures)
    none => notice.sent
  }

  if notice.method.needs_open_day {
    tribunal.closures.next_open(allowance_end)
  } else {
    allowance_end
  }
}

// The counting rules, as the claims state them of each stage that's shown.

pub spec fn Count.follows(self, tribunal: Tribunal) -> Bool {
  changes = @timeline.changes
  @stages.size == changes.size + 1
    and @stages[0].follows_decision(tribunal, @timeline.decision)
    and @deadline == @stages[changes.size].deadline
    and every at in 0..changes.size {
      @stages[at + 1].follows_change(tribunal, changes[at], @stages[at].deadline)
    }
}

spec fn Stage.follows_decision(self, tribunal: Tribunal, decision: Notice<Day>) -> Bool {
  @cause is :decision(delivery)
    and delivery.follows(tribunal, decision)
    and tribunal.time_to_appeal.ends_on(@end, delivery.day, tribunal.day_one, tribunal.closures)
    and tribunal.closures.is_first_open(@deadline, @end)
}

spec fn Stage.follows_change(self, tribunal: Tribunal, change: Change<Day>, in_force: Day) -> Bool {
  closures = tribunal.closures
  is_counted = match change {
    :outcome(outcome) => @cause is :outcome(delivery)
      and delivery.follows(tribunal, outcome)
      and tribunal.time_after_review.ends_on(@end, delivery.day, tribunal.day_one, closures)
    :extension_until(day) => @cause is :extension_until and @end == day
    :extension_by(period) => @cause is :extension_by(shown)
      and shown == period
      and period.ends_on(@end, in_force, :day_after, closures)
  }

  is_counted and closures.is_first_open(@deadline, max(@end, in_force))
}

spec fn Delivery.follows(self, tribunal: Tribunal, notice: Notice<Day>) -> Bool {
  is_allowed_for = match notice.method.allowance {
    some(allowance) => allowance.ends_on(@allowance_end, notice.sent, :day_after, tribunal.closures)
    none => @allowance_end == notice.sent
  }

  is_placed = if notice.method.needs_open_day {
    tribunal.closures.is_first_open(@day, @allowance_end)
  } else {
    @day == @allowance_end
  }

  @notice == notice and is_allowed_for and is_placed
}
