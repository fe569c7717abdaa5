// Signs that the input is mistyped or out of date. They're shown with a verdict, and don't alter
// it.
import time
import ./closures { Closures }
import ./counting { Change, Count }
import ./days { Day }
import ./verdicts { Finding, Trial }

// Lists each caution once, if it applies under any version of the dates. Those of the versions that
// are shown come first, just as if a span's ends had been written with "or".
pub fn find(closures: Closures, finding: Finding, shown: [read Trial]) -> List<Text> {
  var found = List<Text>()
  for trial in shown { add_cautions(edit found, closures, trial.count) }
  if shown.size < finding.trials.size {
    for trial in finding.trials { add_cautions(edit found, closures, trial.count) }
  }

  found
}

fn add_cautions(edit found: List<Text>, closures: Closures, count: Count) {
  timeline = count.timeline
  decided = timeline.decision.sent
  if timeline.received < decided {
    found.push_unique("Check the dates: the appeal is dated before the decision.")
  }

  if timeline.changes.any(change => review_date(change) is some(day) and day < decided) {
    found.push_unique("Check the dates: a review is dated before the decision.")
  }

  if is_any_before_request(timeline.changes) {
    found.push_unique("Check the dates: a review is dated before its request.")
  }

  if timeline.changes.any(change => change is :extension_until(day) and day < decided) {
    found.push_unique("Check the dates: an extension is dated before the decision.")
  }

  // A missing closure can only make a deadline too early, so it only matters to a late appeal.
  if count.is_late() and unlisted_year(closures, count) is some(year) {
    found.push_unique("Check the closures: none is listed as beginning in {year}.")
  }
}

fn review_date(change: Change<Day>) -> Day? {
  match change {
    :request(day) | :acceptance(day) | :withdrawal(day) => day
    :outcome(notice) => notice.sent
    :extension_until(_) | :extension_by(_) => none
  }
}

fn is_any_before_request(changes: [Change<Day>]) -> Bool {
  var open_since: Day? = none
  for change in changes {
    day = review_date(change) else continue
    if open_since is some(requested) and day < requested { return true }
    if change is :request(_) { open_since = day }
    if counting.is_end(change) { open_since = none }
  }

  false
}

// Returns the first year of the count whose closures seem to be missing. It goes by the day on
// which each begins, since last year's list may well have a recess that runs into January.
fn unlisted_year(closures: Closures, count: Count) -> Int? {
  for year in year_of(count.timeline.decision.sent)..=year_of(count.deadline) {
    if not closures.listed.any(closure => year_of(closure.first) == year) { return year }
  }

  none
}

fn year_of(day: Day) -> Int { time.Date.from_day_number(day).year }
