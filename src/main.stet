// in-time RULES CLOSURES CASES
//
// Prints a verdict for each case, with the counting shown. Exits with 1 if some case was refused,
// with 2 if a file couldn't be used at all, and with 3 if output was lost.
import cli
import io
import system
import ./cases
import ./closures
import ./days { PastCalendar }
import ./entries { Entry }
import ./lines { Mistake }
import ./report
import ./tribunal { Tribunal }
import ./verdicts

// Decides whether tax appeals arrived in time.
data Options {
  rules: cli.File,     // the tribunal's counting rules
  closures: cli.File,  // the days on which it's closed
  cases: cli.File,     // each case's events
}

Options is cli.Cli { rules as "RULES", closures as "CLOSURES", cases as "CASES" }

// The ways that a whole run can fail. Each one holds the message for the user.
type Failure = unusable_file(Text) | lost_output(Text)

fn located(file: cli.File, mistake: Mistake) -> Text {
  line = if mistake.line is some(number) { ":{number}" } else { "" }
  "{file.text()}{line}: {mistake.message}"
}

fn load<T: Owned>(file: cli.File, parse: fn(Str) -> T fails Mistake) -> T {
  text = io.read_text(file.path()) catch e { fail Failure.unusable_file(e.unquoted()) }
  parse(text) catch mistake { fail Failure.unusable_file(located(file, mistake)) }
}

fn decide(rules: Tribunal, entry: Entry) -> Text {
  // What's reported is the finding on this entry's own case.
  claim before verdicts.decide(applied, case) {
    applied == rules and case.records(entry, rules.methods)
  }

  claim before report.write(_, case, finding) { verdicts.decide(_, case) returned finding }
  claim if succeeds { report.write returned result }

  // A case is refused only if it can't be read or can't be counted.
  claim fails == (cases.parse failed _ or verdicts.decide failed _)

  case = cases.parse(entry, rules.methods)
  finding = verdicts.decide(rules, case) catch PastCalendar(_) {
    fail entry.heading.mistake("the counting runs past the year 9999")
  }

  report.write(rules, case, finding)
}

fn run(options: Options) -> u8 {
  // Each case is decided under the rules and the closures that were read.
  claim before decide(applied, entry) {
    tribunal.parse returned applied
      and (any closures.parse(_) returned listed { applied.closures.listed == listed })
      and any entries.split(_) returned all { all.has(entry) }
  }

  // What's printed is always the whole of the latest report.
  claim before io.write_stdout(text) {
    last decide returned written and (text == written.bytes or text == ['\n'] + written.bytes)
  }

  listed = load(options.closures, text => closures.parse(text))
  rules = load(options.rules, text => tribunal.parse(text, listed))
  docket = load(options.cases, text => entries.split(text))

  var exit_code: u8 = 0, separator = ""
  for entry in docket {
    invariant separator is "" | "\n"

    verdict = decide(rules, entry) catch mistake {
      exit_code = report_error(
        1,
        "{located(options.cases, mistake)}, so case \"{entry.heading.value}\" has no verdict",
      )
      continue
    }

    io.write_stdout(separator + verdict) catch e {
      fail Failure.lost_output("the output is incomplete: {e.text()}")
    }

    separator = "\n"
  }

  exit_code
}

// Prints the message on standard error, with any control characters escaped, and returns the code.
fn report_error(exit_code: u8, message: Str) -> u8 {
  io.report(exit_code, "in-time: {system.unquoted_line(message)}")
}

fn main() -> u8 {
  options = cli.read<Options>("in-time") catch e { return cli.report(e) }
  run(options) catch failure {
    match failure {
      :unusable_file(message) => report_error(2, message)
      :lost_output(message) => report_error(3, message)
    }
  }
}
