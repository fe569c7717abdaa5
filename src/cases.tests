import server/scenarios { CommandResult }
import ./helpers { BlankGap, easter_and_recess, on, refusal, run_on, usual_rules, usual_tribunal }

const plain_case = """
  case: TC/1
  decision sent by post: 2026-03-02
  appeal received: 2026-04-07
  """

fn read_cases(text: Str) -> List<Case> {
  entries.split(text).map(entry => parse(entry, usual_tribunal().methods))
}

// Reads the plain case once some of its words are changed.
fn edited_case(words: Str, changed: Str) -> List<Case> {
  read_cases(plain_case.replace(words, changed))
}

test "a file holds several cases" {
  found =
    read_cases("{plain_case}\n\n{plain_case.replace("TC/1", "TC/2").replace("post", "Email")}")
  expect found.map(case => case.name) == ["TC/1", "TC/2"]
  expect found.map(case => case.events.decision.method.name) == ["post", "email"]
  expect found[0].dates[found[0].events.decision.sent].versions[0].day == on("2026-03-02")
  expect found[0].dates[found[0].events.received].versions[0].day == on("2026-04-07")
}

test "a case needs a name, a decision and an appeal" {
  expect refusal(() => edited_case("TC/1", "")) == "1: the case has no name"
  expect refusal(() => edited_case("decision", "#"))
    == `1: there's no "decision sent by METHOD" line`
  expect refusal(() => edited_case("appeal", "#")) == `1: there's no "appeal received" line`
}

test "a line that's wrong or repeated is refused" {
  expect refusal(() => edited_case("post", "pigeon")) == `2: the rules have no "delivery by pigeon"`
  expect refusal(() => edited_case("03-02", "02-29"))
    == `2: "2026-02-29" isn't a real date in the form YYYY-MM-DD`
  expect refusal(() => edited_case("received", "posted")) == `3: "appeal posted" isn't an event`
  expect refusal(() => edited_case("appeal received", "decision sent by email"))
    == "3: the case already has a decision"
  expect refusal(() => edited_case("decision sent by post", "appeal received"))
    == `3: "appeal received" is given twice`
}

test "a wrong date is named before a review that's out of order above it" with scenarios {
  events = """
    case: TC/49
    decision sent by email: 2026-01-12
    review withdrawn: 2026-01-20
    appeal received: 2026-02-30
    """
  expect run_on(usual_rules, events, closures: easter_and_recess) == CommandResult {
    exit_code: 1,
    stderr: `in-time: cases:4: "2026-02-30" isn't a real date in the form YYYY-MM-DD, `
      + "so case \"TC/49\" has no verdict\n",
  }
}

// Each step mends the mistake that was just named.
test "of a case's several mistakes, the same one is always named" {
  var text: Text = """
    case: A extension by: 7 days
    review withdrawn: 2026-03-20
    review outcome sent by pigeon: 2026-02-30 (or 10 March, 2026-03-11)
    appeal posted: 2026-04-07
    {"extension until: 2026-05-01 or 2026-05-04\n".repeat(17)}
    """
  steps: List<(Text, Text, Text)> = [
    ("1: the name has an event in it", " extension by: 7 days", ""),
    (`3: "2026-02-30" isn't a real date`, "02-30", "03-30"),
    ("3: 2026-03-11 is inside a source", ", 2026-03-11", ""),
    (`3: a source has "or" before a number`, "or 10 March", "log"),
    (`3: the rules have no "delivery by pigeon"`, "pigeon", "post"),
    (`4: "appeal posted" isn't an event`, "appeal posted", "# appeal received"),
    ("2: no review is open", "review withdrawn", "# decision sent by post"),
    ("1: its dates can be combined in more than", " or 2026-05-04", ""),
    (`1: there's no "decision sent by METHOD" line`, "# decision", "decision"),
    (`1: there's no "appeal received" line`, "# appeal", "appeal"),
  ]

  for (named, wrong, mended) in steps {
    expect refusal(() => read_cases(text)).starts_with(named)
    text = text.replace(wrong, mended)
  }

  expect refusal(() => read_cases(text)) == "accepted"
}

test "each refused case is named with its own mistake, and the next is decided" with scenarios {
  events = """
    case: TC/50
    decision sent by email: 2026-01-01 to 2026-02-16
    extension until: 2026-03-01 to 2026-04-16
    appeal received: 2026-03-01 to 2026-04-16

    case: TC/51
    decision sent by email: 2026-03-02 (ref TO/2026/0412)
    appeal received: 2026-04-01

    case: Decision sent by mistake: Smith
    decision sent by email: 2026-03-02
    appeal received: 2026-04-01

    case: TC/52
    decision sent by email: 2026-03-02
    appeal received: 2026-04-01
    """
  printed = """
    Case TC/52: IN TIME
      Mon 2026-03-02  Decision sent by email
      Mon 2026-03-02  Counts as delivered on the day that it was sent
      Wed 2026-04-01  End of 30 days after delivery
      Wed 2026-04-01  Deadline
      Wed 2026-04-01  Appeal received on the last day
    """
  refusals = [
    `1: its dates can be combined in more than 100,000 ways, so case "TC/50"`,
    `7: a source has "TO" before a number, which may be a date (another version goes outside the `
      + `parentheses, and a remark in a comment), so case "TC/51"`,
    "10: the name has an event in it (each event goes on its own line), "
      + `so case "Decision sent by mistake: Smith"`,
  ]
  expect run_on(usual_rules, events, closures: easter_and_recess) == CommandResult {
    exit_code: 1,
    stdout: printed + "\n",
    stderr: refusals.map(words => "in-time: cases:{words} has no verdict\n").join(""),
  }
}
