// Signs that the input is mistyped or out of date. They're shown with a verdict, and don't alter
// it.
import time
import ./closures { Closures }
import ./counting { Count }
import ./days { Day }
import ./verdicts { Finding }

// Lists each caution once, if it applies under any version of the dates.
pub fn find(closures: Closures, finding: Finding) -> List<Text> {
  var found = List<Text>()
  for trial in finding.trials {
    timeline = trial.count.timeline
    decided = timeline.decision.sent
    if timeline.received < decided {
      found.push_unique("Check the dates: the appeal is dated before the decision.")
    }

    if timeline.changes.any(change => change is :outcome(outcome) and outcome.sent < decided) {
      found.push_unique("Check the dates: a review is dated before the decision.")
    }

    // A missing closure can only make a deadline too early, so it only matters to a late appeal.
    if trial.count.is_late() and unlisted_year(closures, trial.count) is some(year) {
      found.push_unique("Check the closures: none is listed as beginning in {year}.")
    }
  }

  found
}

// Returns the first year of the count whose closures seem to be missing. It goes by the day on
// which each begins, since last year's list may well have a recess that runs into January.
fn unlisted_year(closures: Closures, count: Count) -> Int? {
  for year in year_of(count.timeline.decision.sent)..=year_of(count.deadline) {
    if not closures.listed.any(closure => year_of(closure.first) == year) { return year }
  }

  none
}

fn year_of(day: Day) -> Int { time.Date.from_day_number(day).year }
