// Capitals don't matter in a method's name or a case's, in any alphabet.
import server/scenarios { CommandResult }
import ./helpers { run_on, usual_rules }

fn rules_with(methods: [Str]) -> Text {
  usual_rules + methods.map(method => "\ndelivery by {method}: same day").join("")
}

// It arrives on the last day, if it's delivered on the day that it's sent.
fn timely_case(name: Str, method: Str = "email") -> Text {
  "case: {name}\ndecision sent by {method}: 2026-03-02\nappeal received: 2026-04-01\n"
}

test "a method is found whatever its capitals, and is shown as the rules have it" with scenarios {
  (listed, typed) = each(
    ("übergabe", "Übergabe"),
    ("Übergabe", "übergabe"),
    ("Übergabe", "Übergabe"),
    ("remise à personne", "REMISE À PERSONNE"),
  )
  printed = """
    Case A: IN TIME
      Mon 2026-03-02  Decision sent by {listed}
      Mon 2026-03-02  Counts as delivered on the day that it was sent
      Wed 2026-04-01  End of 30 days after delivery
      Wed 2026-04-01  Deadline
      Wed 2026-04-01  Appeal received on the last day
    """
  expect run_on(rules_with([listed]), timely_case("A", typed))
    == CommandResult { stdout: printed + "\n" }
}

test "rules that give a method in two spellings are refused" with scenarios {
  expect run_on(rules_with(["Übergabe", "übergabe"]), timely_case("A")) == CommandResult {
    exit_code: 2,
    stderr: "in-time: rules:9: \"delivery by übergabe\" is given twice\n",
  }
}

test "cases whose names differ in a Turkish capital are both refused" with scenarios {
  (first, second) = each(("IŞIK", "Işık"), ("İPEK", "ipek"))
  expect run_on(usual_rules, timely_case(first) + timely_case(second)) == CommandResult {
    exit_code: 1,
    stderr: "in-time: cases:1: another case has the same name, so case \"{first}\" has no verdict\n"
      + "in-time: cases:4: another case has the same name, so case \"{second}\" has no verdict\n",
  }
}

test "other accents make a name different" with scenarios {
  ran = run_on(usual_rules, timely_case("Müller") + timely_case("Muller"))
  expect ran.stdout.count(": IN TIME\n") == 2 and ran.exit_code == 0
}
