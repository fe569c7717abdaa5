// Counts a case under every version of its dates, and gives the verdict.
import ./cases { Case, DateId }
import ./combinations { is_combination }
import ./counting { Count, Standing, final_standing }
import ./days { Day }
import ./tribunal { Tribunal }

pub type Verdict = in_time | late | depends

// The count under one version of each of the case's dates.
pub data Trial { dates: List<Day>, count: Count }

pub data Finding { verdict: Verdict, trials: List<Trial> }

pub fn decide(tribunal: Tribunal, case: Case) -> Finding {
  // A case gets a verdict unless some version's deadline would be after the calendar's end.
  claim succeeds == every chosen: [Day] {
    if is_combination(chosen, case.dates) {
      standing_under(tribunal, case, chosen).deadline <= days.last_day
    }
  }

  // However many dates a case disputes, only so many counts are kept and printed.
  claim if succeeds { result.trials.size <= 100_000 }

  // Every version is tried.
  claim if succeeds {
    every chosen: [Day] {
      if is_combination(chosen, case.dates) {
        any trial in result.trials { trial.dates == chosen }
      }
    }
  }

  // Only recorded versions are tried, and each is counted by the tribunal's rules.
  claim if succeeds {
    every trial in result.trials {
      is_combination(trial.dates, case.dates)
        and case.reads_as(trial.count.timeline, trial.dates)
        and trial.count.follows(tribunal)
    }
  }

  // The verdict is late, or in time, exactly when all the versions agree.
  claim if succeeds {
    (result.verdict is :late) == every trial in result.trials {
      trial.count.review is not :pending and trial.count.timeline.received > trial.count.deadline
    }
  }

  claim if succeeds {
    (result.verdict is :in_time) == every trial in result.trials {
      trial.count.review is :pending or trial.count.timeline.received <= trial.count.deadline
    }
  }

  // If any version of the dates puts the appeal in time, or leaves a review pending, it isn't
  // called late.
  claim if succeeds and result.verdict is :late {
    every chosen: [Day] {
      if is_combination(chosen, case.dates) {
        standing_under(tribunal, case, chosen).makes_late(case.timeline(chosen).received)
      }
    }
  }

  var trials = List<Trial>()
  for dates in combinations.list(case.dates) {
    // Each trial so far has the timeline and the standing of its own version.
    invariant every trial in trials {
      is_combination(trial.dates, case.dates)
        and trial.count.timeline == case.timeline(trial.dates)
        and trial.count.deadline == standing_under(tribunal, case, trial.dates).deadline
        and trial.count.review == standing_under(tribunal, case, trial.dates).review
    }

    trials.push(Trial { dates, count: counting.count(tribunal, case.timeline(dates)) })
  }

  verdict = Verdict.of(
    some_late: trials.any(trial => trial.count.is_late()),
    some_in_time: trials.any(trial => not trial.count.is_late()),
  )
  Finding { verdict, trials }
}

spec fn standing_under(tribunal: Tribunal, case: Case, chosen: [Day]) -> Standing {
  require is_combination(chosen, case.dates)

  timeline = case.timeline(chosen)
  final_standing(tribunal, timeline.decision, timeline.changes)
}

fn Verdict.of(some_late: Bool, some_in_time: Bool) -> Verdict {
  if not some_late { :in_time } else if some_in_time { :depends } else { :late }
}

// Says whether changing this date, and no other, can turn a late appeal into one that's in time.
pub fn Finding.turns_on(self, id: DateId) -> Bool {
  require every trial in @trials { id < trial.dates.size }
  claim result == any late in @trials {
    late.count.is_late() and any timely in @trials {
      not timely.count.is_late() and all_but(late.dates, id) == all_but(timely.dates, id)
    }
  }

  when_late =
    Set.of(@trials.filter(trial => trial.count.is_late()).map(trial => trial.other_dates(id)))
  @trials.any(trial => not trial.count.is_late() and when_late.has(trial.other_dates(id)))
}

spec fn all_but(dates: [Day], id: DateId) -> [Day] {
  if id < dates.size { dates[..id] + dates[id + 1..] } else { dates }
}

fn Trial.other_dates(self, id: DateId) -> List<Day> {
  require id < @dates.size
  claim result == all_but(@dates, id)

  var others = @dates
  _ = others.remove(id)
  others
}

// Returns what the verdict would be if one date were settled as one of its recorded versions.
pub fn Finding.verdict_if(self, id: DateId, day: Day) -> Verdict {
  spec can_be_late = any trial in @trials { trial.dates.get(id) == day and trial.count.is_late() }
  spec can_be_in_time = any trial in @trials {
    trial.dates.get(id) == day and not trial.count.is_late()
  }

  claim (result is :in_time) == not can_be_late
  claim (result is :depends) == (can_be_late and can_be_in_time)

  Verdict.of(
    some_late: @trials.any(trial => trial.dates[id] == day and trial.count.is_late()),
    some_in_time: @trials.any(trial => trial.dates[id] == day and not trial.count.is_late()),
  )
}
