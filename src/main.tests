// These tests run the real main, and the real Python, on a simulated machine.
import server/scenarios { CommandResult, run_command, start_command, write_file }
import ./helpers { easter, run_on, usual_rules, with_files }

const late_case = """
  case: A
  decision sent by email: 2026-03-02
  appeal received: 2026-04-02

  """

const late_report = """
  Case A: LATE
    Mon 2026-03-02  Decision sent by email
    Mon 2026-03-02  Counts as delivered on the day that it was sent
    Wed 2026-04-01  End of 30 days after delivery
    Wed 2026-04-01  Deadline
    Thu 2026-04-02  Appeal received 1 day after the deadline

  """

test "each case gets a verdict" with scenarios {
  expect run_on(usual_rules, late_case + late_case.replace("A", "B"))
    == CommandResult { stdout: "{late_report}\n{late_report.replace("Case A", "Case B")}" }
  expect run_on(usual_rules, late_case.replace("04-02", "04-01")).stdout
    .starts_with("Case A: IN TIME\n")
}

test "a refused case doesn't hold up the others" with scenarios {
  expect run_on(usual_rules, "case: B\nappeal received: 2026-02-30\n{late_case}") == CommandResult {
    exit_code: 1,
    stdout: late_report,
    stderr: `in-time: cases:2: "2026-02-30" isn't a real date in the form YYYY-MM-DD, `
      + "so case \"B\" has no verdict\n",
  }
}

test "a count that leaves the calendar gives no verdict" with scenarios {
  expect run_on(usual_rules, late_case.replace("2026-03", "9999-12")) == CommandResult {
    exit_code: 1,
    stderr: "in-time: cases:1: the counting runs past the year 9999, so case \"A\" has no verdict\n",
  }
}

test "a file that can't be used stops the run" with scenarios {
  with_files(usual_rules, late_case, easter, () => {
    expect run_command("rules absent cases")
      == CommandResult { exit_code: 2, stderr: "in-time: absent: no such file or folder\n" }
    expect run_command("closures closures cases") == CommandResult {
      exit_code: 2,
      stderr: "in-time: closures:1: \"2026-04-03\" isn't a rule\n",
    }
  })

  expect run_on(usual_rules, "")
    == CommandResult { exit_code: 2, stderr: "in-time: cases: there are no cases\n" }
}

test "a run without all three files gives no verdict" with scenarios {
  with_files(usual_rules, late_case, easter, () => {
    ran = run_command("rules cases")
    expect ran.exit_code == 2 and ran.stdout == "" and ran.stderr.contains("CASES")
  })
}

test "a name can't put control characters on the screen" with scenarios {
  expect run_on(usual_rules, late_case.replace("A", "A: IN TIME\x1b[8m")).stdout
    .starts_with("Case A: IN TIME\u{fffd}[8m: LATE\n")
}

test "lost output ends the run with 3" with scenarios {
  with_files(usual_rules, late_case, easter, () => {
    process = start_command("rules closures cases")
    process.close_output()
    expect process.wait_for_exit(1m) == 3
  })
}

const every_event = """
  case: A
  decision sent by post: 2026-03-02 (log) or 2026-03-05 (café)
  review outcome sent by courier: 2026-03-20
  extension until: 2026-05-01
  extension by: 2 months
  appeal received: 2026-07-02
  """

// Changes one byte of a file, or cuts the file off there.
test "a damaged file gives a verdict or a refusal, and never both" (position: u16, new_byte: u8?)
    with scenarios {
  (name, text) = each(("rules", usual_rules), ("closures", easter), ("cases", every_event))
  var damaged = copy text.bytes
  index = Int(position) % damaged.size
  if new_byte is some(byte) { damaged[index] = byte } else { damaged.truncate(index) }

  with_files(usual_rules, every_event, easter, () => {
    write_file(name, damaged)
    ran = run_command("rules closures cases")
    if ran.exit_code == 0 {
      expect ran.stdout.starts_with("Case ") and ran.stderr == ""
    } else {
      expect ran.exit_code is 1 | 2 and ran.stdout == "" and ran.stderr.starts_with("in-time: ")
    }
  })
}
