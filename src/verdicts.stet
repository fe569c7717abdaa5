// Counts a case under every version of its dates, and gives the verdict.
import ./cases { Case }
import ./counting { Count }
import ./days { Day }
import ./tribunal { Tribunal }
import ./versions { is_combination }

pub type Verdict = in_time | late | depends

// The count under one version of each of the case's dates.
pub data Trial { dates: List<Day>, count: Count }

pub data Finding { verdict: Verdict, trials: List<Trial> }

pub fn decide(tribunal: Tribunal, case: Case) -> Finding {
  // Every version is tried.
  claim if succeeds {
    every chosen: [Day] {
      if is_combination(chosen, case.dates) {
        any trial in result.trials { trial.dates == chosen }
      }
    }
  }

  // Only recorded versions are tried, and each is counted by the tribunal's rules.
  claim if succeeds {
    every trial in result.trials {
      is_combination(trial.dates, case.dates)
        and case.reads_as(trial.count.timeline, trial.dates)
        and trial.count.follows(tribunal)
    }
  }

  // The verdict is late, or in time, exactly when all the versions agree.
  claim if succeeds {
    (result.verdict is :late)
      == every trial in result.trials { trial.count.timeline.received > trial.count.deadline }
  }

  claim if succeeds {
    (result.verdict is :in_time)
      == every trial in result.trials { trial.count.timeline.received <= trial.count.deadline }
  }

  var trials = List<Trial>()
  for dates in versions.combinations(case.dates) {
    trials.push(Trial { dates, count: counting.count(tribunal, case.timeline(dates)) })
  }

  Finding { verdict: Verdict.of(trials.count(trial => trial.count.is_late()), trials.size), trials }
}

fn Verdict.of(late: Int, total: Int) -> Verdict {
  if late == 0 { :in_time } else if late == total { :late } else { :depends }
}
