// Words a case's verdict, with the counting below it.
import printf
import ./cases { Case, DateId }
import ./cautions
import ./days { Day }
import ./tribunal { Tribunal }
import ./verdicts { Finding, Verdict }
import ./versions { RecordedDate, Version }
import ./workings

table headline(verdict: Verdict) -> Str {
  :in_time => "IN TIME"
  :late    => "LATE"
  :depends => "DEPENDS ON A DISPUTED DATE"
}

table outcome(verdict: Verdict) -> Str {
  :in_time => "in time"
  :late    => "late"
  :depends => "it depends on the other dates"
}

pub fn write(tribunal: Tribunal, case: Case, finding: Finding) -> Text {
  claim result.starts_with(indented(0, "Case {case.name}: {headline(finding.verdict)}"))

  var report = ""
  add_line(edit report, 0, "Case {case.name}: {headline(finding.verdict)}")
  for caution in cautions.find(tribunal.closures, finding) { add_line(edit report, 1, caution) }
  if finding.trials is [only] {
    for row in workings.rows(tribunal, only.count) { add_line(edit report, 1, row) }
    return report
  }

  add_line(edit report, 1, summary(finding))
  for id, date in case.dates {
    if date.is_disputed() { add_dispute(edit report, finding, id, date) }
  }

  for at, trial in finding.trials {
    answer = if trial.count.is_late() { "late" } else { "in time" }
    report.add("\n")
    add_line(edit report, 1, "Version {at + 1} of {finding.trials.size}: {answer}")
    for line in assumptions(case.dates, trial.dates) + workings.rows(tribunal, trial.count) {
      add_line(edit report, 2, line)
    }
  }

  report
}

fn summary(finding: Finding) -> Text {
  total = finding.trials.size
  match finding.verdict {
    :in_time => "It's in time under each of the {total} versions of the dates."
    :late => "It's late under each of the {total} versions of the dates."
    :depends => {
      in_time = finding.trials.count(trial => not trial.count.is_late())
      "It's in time under {in_time} of the {total} versions of the dates, so it can't be called late."
    }
  }
}

fn add_dispute(edit report: Text, finding: Finding, id: DateId, date: RecordedDate) {
  if not finding.turns_on(id) {
    return add_line(edit report, 1, "The dispute over {name(date)} doesn't change the answer.")
  }

  add_line(edit report, 1, "The dispute over {name(date)} changes the answer:")
  for version in date.versions {
    add_line(
      edit report,
      2,
      "If {describe(version)}: {outcome(finding.verdict_if(id, version.day))}",
    )
  }
}

// Says which version of each disputed date was chosen.
fn assumptions(dates: [RecordedDate], chosen: [Day]) -> List<Text> {
  var shown = List<Text>()
  for id, date in dates {
    if not date.is_disputed() { continue }
    version = date.versions.first_where(version => version.day == chosen[id])
      else panic("only recorded versions are tried")
    shown.push("Taking {name(date)} as {describe(version)}")
  }

  shown
}

fn name(date: RecordedDate) -> Text { "\"{date.event}\" (line {date.line})" }

fn describe(version: Version) -> Text {
  sources = if version.sources.is_empty() { "" } else { " ({version.sources.join("; ")})" }
  "{days.show(version.day)}{sources}"
}

// Names come from the input, and a control character in one could overwrite a verdict on screen.
fn add_line(edit report: Text, depth: Int, line: Str) { report.add(indented(depth, line)) }

fn indented(depth: Int, line: Str) -> Text {
  "{"  ".repeat(depth)}{printf.replace_control_chars(line)}\n"
}
