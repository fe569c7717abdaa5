// Works out an appeal's deadline from its dates, and keeps each stage so that it can be shown.
//
// All the code that runs is in this file, and starts at `count`. Its claims hold it to two other
// statements of the rules, which are kept apart so that one slip can't change them all:
// - stage_rules.stet has the `follows` functions, which say that each stage that's shown is right.
// - standing.stet gives the deadline as a plain value, from which promises.stet proves that no
//   extension or review costs an appellant time.
// A change to a rule has to be made here and in both of those.
part promises, stage_rules, standing

import ./days { Day, past_calendar }
import ./periods { Period }
import ./tribunal { Method, Tribunal }

pub data Notice<When> { sent: When, method: Method }

// Something that may move the deadline after the decision.
pub type Change<When> =
  | request(When)          // opens a review, on the day that the request arrived
  | acceptance(When)       // lets the open review's request in, however late it was
  | outcome(Notice<When>)  // ends the open review, or is a whole review in a case with no request
  | withdrawal(When)       // ends the open review
  | extension_until(When)
  | extension_by(Period)  // counted from the deadline in force

// What happened in a case. The changes are in the order in which they were made. `When` is a
// Day once a version of each date has been chosen.
pub data Timeline<When> { decision: Notice<When>, changes: List<Change<When>> = [], received: When }

pub data Delivery { notice: Notice<Day>, allowance_end: Day, day: Day }

pub data Request { arrived: Day, accepted: Day? }

// The period began on the day after `start`, and `day` is its last.
pub data Lapse { start: Day, period: Period, day: Day }

pub type Cause =
  | decision(Delivery)
  | request(Request)
  | lapse(Request, Lapse)  // a request whose review has no recorded end
  | acceptance
  | outcome(Delivery)
  | withdrawal(Day)
  | barred_outcome(Notice<Day>)
  | barred_withdrawal(Day)
  | extension_until
  | extension_by(Period)

// Where the latest review stands, from the worst for the appellant to the best.
pub type Review =
  | barred  // It's open, but its request doesn't count, so its end will do nothing.
  | over    // It has ended, or there has been none.
  | pending

// The time that one event gives.
pub data Stage {
  cause: Cause,
  end: Day,  // the last day of that time, which may be closed, or the deadline if it gives none
  deadline: Day,  // the deadline in force after the event
  review: Review,
}

// It has a stage for the decision, and then one for each change.
pub data Count { timeline: Timeline<Day>, stages: List<Stage>, deadline: Day, review: Review }

pub fn Count.is_late(self) -> Bool { @review is not :pending and @timeline.received > @deadline }

pub fn count(tribunal: Tribunal, timeline: Timeline<Day>) -> Count {
  claim if succeeds { result.timeline == timeline and result.follows(tribunal) }

  // It fails only if the deadline would be after the calendar's end.
  spec expected = final_standing(tribunal, timeline.decision, timeline.changes)
  claim if expected.deadline <= days.last_day {
    succeeds and result.deadline == expected.deadline and result.review == expected.review
  } else {
    fails
  }

  // Nobody has to appeal by a day on which the tribunal is closed.
  claim if succeeds { tribunal.closures.is_open(result.deadline) }

  // Time that was once given is never taken away.
  claim if succeeds {
    every stage in result.stages { stage.end <= stage.deadline <= result.deadline }
  }

  // An appeal that arrives by a date that was granted is never late, whatever else happened.
  claim if succeeds {
    every change in timeline.changes {
      if change is :extension_until(granted) and timeline.received <= granted {
        not result.is_late()
      }
    }
  }

  // Nor is one that arrives by the day on which a review restarts the clock.
  claim if succeeds {
    every stage in result.stages {
      if restart_day(stage.cause) is some(day) and timeline.received <= day { not result.is_late() }
    }
  }

  first = start_clock(tribunal, timeline.decision)
  var stages: List<Stage> = [first], deadline = first.deadline, review = first.review
  for at, change in timeline.changes {
    invariant standing_after_all(tribunal, timeline.changes[at..], Standing { deadline, review })
      == expected
    invariant every stage in stages {
      if restart_day(stage.cause) is some(day) { day <= deadline }
    }

    stage = apply(tribunal, change, timeline.changes[at + 1..], deadline, review)
    deadline = stage.deadline
    review = stage.review
    stages.push(stage)
  }

  Count { timeline, stages, deadline, review }
}

fn start_clock(tribunal: Tribunal, decision: Notice<Day>) -> Stage {
  claim if succeeds { result.follows_decision(tribunal, decision) }
  spec expected = first_standing(tribunal, decision).deadline
  claim if expected <= days.last_day { succeeds and result.deadline == expected } else { fails }

  delivery = deliver(tribunal, decision)
  end = tribunal.time_to_appeal.end(delivery.day, tribunal.day_one, tribunal.closures)
  Stage {
    cause: :decision(delivery),
    end,
    deadline: tribunal.closures.first_open(end),
    review: :over,
  }
}

// What a request does depends on the changes that are listed below it.
fn apply(
  tribunal: Tribunal,
  change: Change<Day>,
  below: [Change<Day>],
  in_force: Day,
  review: Review,
) -> Stage {
  proved require tribunal.closures.is_open(in_force)
  claim if succeeds {
    result.follows_change(tribunal, change, below, in_force, review)
  }

  claim if succeeds { result.deadline >= in_force }
  claim if succeeds and restart_day(result.cause) is some(day) { result.end >= day }
  spec expected =
    standing_after_one(tribunal, change, below, Standing { deadline: in_force, review })
  claim if expected.deadline <= days.last_day {
    succeeds and result.deadline == expected.deadline and result.review == expected.review
  } else {
    fails
  }

  closures = tribunal.closures
  (cause, end, review_after) = match change {
    :request(arrived) => open_review(tribunal, arrived, below, in_force)
    :acceptance(_) => (Cause.acceptance, in_force, review)
    :outcome(notice) if review is :barred => (Cause.barred_outcome(notice), in_force, Review.over)
    :outcome(notice) => {
      delivery = deliver(tribunal, notice)
      (Cause.outcome(delivery), restart_clock(tribunal, delivery.day), Review.over)
    }
    :withdrawal(day) if review is :barred => (Cause.barred_withdrawal(day), in_force, Review.over)
    :withdrawal(day) => (Cause.withdrawal(day), restart_clock(tribunal, day), Review.over)
    :extension_until(day) => (Cause.extension_until, day, review)
    :extension_by(period) =>
      (Cause.extension_by(period), period.end(in_force, :day_after, closures), review)
  }

  Stage { cause, end, deadline: closures.first_open(max(end, in_force)), review: review_after }
}

fn open_review(
  tribunal: Tribunal,
  arrived: Day,
  below: [Change<Day>],
  in_force: Day,
) -> (Cause, Day, Review) {
  request = Request { arrived, accepted: find_acceptance(below) }
  if not request.counts(in_force) { return (:request(request), in_force, :barred) }

  if tribunal.review_lapse is some(period) and not below.any(change => is_end(change)) {
    start = max(arrived, request.accepted else arrived)
    day = period.end(start, :day_after, tribunal.closures)
    return (:lapse(request, Lapse { start, period, day }), restart_clock(tribunal, day), :over)
  }

  (:request(request), in_force, :pending)
}

fn Request.counts(self, in_force: Day) -> Bool { @arrived <= in_force or @accepted is not none }

// Looks no further than the end of the review that's open.
fn find_acceptance(below: [Change<Day>]) -> Day? {
  claim result == acceptance_in(below)

  for change in below {
    if change is :acceptance(day) { return day }
    if is_end(change) { break }
  }

  none
}

pub fn is_end(change: Change<Day>) -> Bool { change is :outcome(_) | :withdrawal(_) }

// Returns the last day of the time that follows a review.
fn restart_clock(tribunal: Tribunal, ended: Day) -> Day {
  tribunal.time_after_review.end(ended, tribunal.day_one, tribunal.closures)
}

fn deliver(tribunal: Tribunal, notice: Notice<Day>) -> Delivery {
  claim if succeeds { result.follows(tribunal, notice) }
  spec expected = delivery_day(tribunal, notice)
  claim if expected <= days.last_day { succeeds and result.day == expected } else { fails }

  closures = tribunal.closures
  allowance_end = match notice.method.allowance {
    some(allowance) => allowance.end(notice.sent, :day_after, closures)
    none => notice.sent
  }

  day = if notice.method.needs_open_day {
    closures.first_open(allowance_end)
  } else {
    allowance_end
  }

  Delivery { notice, allowance_end, day }
}
