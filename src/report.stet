// Words a case's verdict, with the counting below it.
import printf
import ./cases { Case, DateId }
import ./cautions
import ./days { Day }
import ./selection
import ./tribunal { Tribunal }
import ./verdicts { Finding, Trial, Verdict }
import ./versions { Place, RecordedDate, Version }
import ./workings

table headline(verdict: Verdict) -> Str {
  :in_time => "IN TIME"
  :late    => "LATE"
  :depends => "DEPENDS ON A DISPUTED DATE"
}

table answer(verdict: Verdict) -> Str {
  :in_time => "in time"
  :late    => "late"
  :depends => "it depends on the other dates"
}

table mark(place: Place) -> Str {
  :alone     => ""
  :first_day => ", the span's first day"
  :inner_day => ", a day inside the span"
  :last_day  => ", the span's last day"
}

pub fn write(tribunal: Tribunal, case: Case, finding: Finding) -> Text {
  claim result.starts_with(indented(0, "Case {case.name}: {headline(finding.verdict)}"))

  shown = selection.shown_trials(case.dates, finding.trials)
  var report = ""
  add_line(edit report, 0, "Case {case.name}: {headline(finding.verdict)}")
  for caution in cautions.find(tribunal.closures, finding, shown) {
    add_line(edit report, 1, caution)
  }

  if finding.trials is [only] {
    for row in workings.rows(tribunal, only.count) { add_line(edit report, 1, row) }
    return report
  }

  add_line(edit report, 1, summary(finding.verdict, shown))
  for id, date in case.dates {
    if date.is_disputed() { add_dispute(edit report, finding, shown, id, date) }
  }

  for at, trial in shown {
    verdict: Verdict = if trial.count.is_late() { :late } else { :in_time }
    report.add("\n")
    add_line(edit report, 1, "Version {at + 1} of {shown.size}: {answer(verdict)}")
    for line in assumptions(case.dates, trial.dates) + workings.rows(tribunal, trial.count) {
      add_line(edit report, 2, line)
    }
  }

  report
}

fn summary(verdict: Verdict, shown: [read Trial]) -> Text {
  total = shown.size
  match verdict {
    :in_time => "It's in time under each of the {total} versions of the dates."
    :late => "It's late under each of the {total} versions of the dates."
    :depends => {
      in_time = shown.count(trial => not trial.count.is_late())
      "It's in time under {in_time} of the {total} versions of the dates, so it can't be called late."
    }
  }
}

// The answers go by every version of the other dates, including those that aren't shown.
fn add_dispute(
  edit report: Text,
  finding: Finding,
  shown: [read Trial],
  id: DateId,
  date: RecordedDate,
) {
  if not finding.turns_on(id) {
    return add_line(edit report, 1, "The dispute over {name(date)} doesn't change the answer.")
  }

  add_line(edit report, 1, "The dispute over {name(date)} changes the answer:")
  for version in date.versions {
    if not shown.any(trial => trial.dates[id] == version.day) { continue }
    add_line(
      edit report,
      2,
      "If {describe(date, version)}: {answer(finding.verdict_if(id, version.day))}",
    )
  }
}

// Says which version of each disputed date was chosen.
fn assumptions(dates: [RecordedDate], chosen: [Day]) -> List<Text> {
  var shown = List<Text>()
  for id, date in dates {
    if not date.is_disputed() { continue }
    version = date.versions.first_where(version => version.day == chosen[id])
      else panic("only recorded versions are tried")
    shown.push("Taking {name(date)} as {describe(date, version)}")
  }

  shown
}

fn name(date: RecordedDate) -> Text { "\"{date.event}\" (line {date.line})" }

fn describe(date: RecordedDate, version: Version) -> Text {
  sources = if version.sources.is_empty() { "" } else { " ({version.sources.join("; ")})" }
  "{days.show(version.day)}{mark(date.place_of(version.day))}{sources}"
}

// Names come from the input, and a control character in one could overwrite a verdict on screen.
fn add_line(edit report: Text, depth: Int, line: Str) { report.add(indented(depth, line)) }

fn indented(depth: Int, line: Str) -> Text {
  "{"  ".repeat(depth)}{printf.replace_control_chars(line)}\n"
}
