// Chooses which versions of the dates a report goes through. Each day of a span is counted, but its
// first and last are usually enough to show.
import ./days { Day }
import ./verdicts { Trial }
import ./versions { RecordedDate }

// The ends alone can give the wrong verdict. A request on a span's first day may lapse too soon,
// and one on its last day be late, while one between them saves the appeal. So each answer has an
// example, whose days are shown as if they too had been written with "or".
pub fn shown_trials(dates: [RecordedDate], trials: [Trial]) -> List<read Trial> {
  require every trial in trials { trial.dates.size == dates.size }

  // The trials that are shown bear the verdict out.
  claim every trial in trials {
    any seen in result { seen.count.is_late() == trial.count.is_late() }
  }

  claim every seen in result { trials.has(seen) }

  // A trial is only left out if it has a day inside a span.
  claim every trial in trials {
    if has_no_inner_day(dates, trial.dates) { result.has(trial) }
  }

  late = example(dates, trials, is_late: true)
  in_time = example(dates, trials, is_late: false)
  var shown = List<read Trial>()
  for at, trial in trials {
    invariant every done in trials[..at] {
      if is_shown(dates, done.dates, late, in_time) { shown.has(done) }
    }

    if is_shown(dates, trial.dates, late, in_time) { shown.push(trial) }
  }

  shown
}

// Returns the first trial that has this answer, of those with the fewest days inside spans.
fn example(dates: [RecordedDate], trials: [Trial], is_late: Bool) -> read Trial? {
  from trials
  claim if result is some(found) {
    trials.has(found) and found.count.is_late() == is_late
  } else {
    every trial in trials { trial.count.is_late() != is_late }
  }

  var best: read Trial? = none, fewest = dates.size + 1
  for at, trial in trials {
    invariant if best is some(found) {
      trials.has(found) and found.count.is_late() == is_late
    } else {
      fewest > dates.size and every done in trials[..at] { done.count.is_late() != is_late }
    }

    if trial.count.is_late() != is_late { continue }
    inner_days = count_inner_days(dates, trial.dates)
    if inner_days < fewest {
      best = trial
      fewest = inner_days
    }
  }

  best
}

fn count_inner_days(dates: [RecordedDate], chosen: [Day]) -> Int {
  claim result <= dates.size

  var count = 0
  for id, date in dates {
    if date.place_of(chosen[id]) is :inner_day { count += 1 }
  }

  count
}

fn is_shown(dates: [RecordedDate], chosen: [Day], late: read Trial?, in_time: read Trial?) -> Bool {
  claim if has_no_inner_day(dates, chosen) or late?.dates == chosen or in_time?.dates == chosen {
    result
  }

  for id, date in dates {
    day = chosen[id]
    is_example = late?.dates.get(id) == day or in_time?.dates.get(id) == day
    if date.place_of(day) is :inner_day and not is_example { return false }
  }

  true
}

spec fn has_no_inner_day(dates: [RecordedDate], chosen: [Day]) -> Bool {
  chosen.size == dates.size and every id, date in dates {
    not date.is_span
      or chosen[id] == date.versions.first()?.day
      or chosen[id] == date.versions.last()?.day
  }
}
