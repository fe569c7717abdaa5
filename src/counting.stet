// Works out an appeal's deadline from its dates, and keeps each stage so that it can be shown.
import ./days { Day }
import ./tribunal { Method, Tribunal }

pub data Notice { sent: Day, method: Method }

// What happened in a case.
pub data Timeline { decision: Notice, received: Day }

pub data Delivery { notice: Notice, allowance_end: Day, day: Day }

// The time that one event gives.
pub data Stage {
  delivery: Delivery,
  end: Day,       // the last day of that time, which may be closed
  deadline: Day,  // the deadline in force after the event
}

pub data Count { timeline: Timeline, first: Stage, deadline: Day }

pub fn Count.is_late(self) -> Bool { @timeline.received > @deadline }

pub fn count(tribunal: Tribunal, timeline: Timeline) -> Count {
  claim if succeeds { result.timeline == timeline and result.follows(tribunal) }

  // Nobody has to appeal by a day on which the tribunal is closed.
  claim if succeeds { tribunal.closures.is_open(result.deadline) }

  delivery = deliver(tribunal, timeline.decision)
  end = tribunal.time_to_appeal.end(delivery.day, tribunal.day_one, tribunal.closures)
  deadline = tribunal.closures.first_open(end)
  Count { timeline, first: Stage { delivery, end, deadline }, deadline }
}

fn deliver(tribunal: Tribunal, notice: Notice) -> Delivery {
  claim if succeeds { result.follows(tribunal, notice) }

  closures = tribunal.closures
  allowance_end = match notice.method.allowance {
    some(allowance) => allowance.end(notice.sent, :day_after, closures)
    none => notice.sent
  }

  day = if notice.method.needs_open_day {
    closures.first_open(allowance_end)
  } else {
    allowance_end
  }

  Delivery { notice, allowance_end, day }
}

// The counting rules, as the claims state them.

pub spec fn Count.follows(self, tribunal: Tribunal) -> Bool {
  @first.delivery.follows(tribunal, @timeline.decision)
    and tribunal.time_to_appeal.ends_on(
      @first.end, @first.delivery.day, tribunal.day_one, tribunal.closures,
    )
    and tribunal.closures.is_first_open(@first.deadline, @first.end)
    and @deadline == @first.deadline
}

spec fn Delivery.follows(self, tribunal: Tribunal, notice: Notice) -> Bool {
  is_allowed_for = match notice.method.allowance {
    some(allowance) => allowance.ends_on(@allowance_end, notice.sent, :day_after, tribunal.closures)
    none => @allowance_end == notice.sent
  }

  is_placed = if notice.method.needs_open_day {
    tribunal.closures.is_first_open(@day, @allowance_end)
  } else {
    @day == @allowance_end
  }

  @notice == notice and is_allowed_for and is_placed
}
